// The command line.
pub module

import cli
import time
import unicode
import tanks/operations { Amount, Latitude, Longitude, Metres, Name }

type Tonnes = Decimal(3)

// An amount always has its unit, since tonnes that were read as kilograms would go unnoticed.
pub data Mass { kg: Amount }

Mass is Shown {
  fn text(self) -> Text { "{@kg}kg" }
}

pub Mass is FromText {
  misfit = "must be a whole number of kilograms above zero, such as 1500kg or 1.5t"

  fn read(text: Str) -> Mass? {
    kg = if text.strip_suffix("kg") is some(digits) {
      try digits.to_int()
    } else {
      (try Tonnes.read(try text.strip_suffix("t"))).units
    }

    Mass { kg: try Amount.of(kg) }
  }
}

// An offset can take a time past the years that the book can print.
pub type PrintableTime = Moment
  where time.min_millis <= it.ms() <= time.max_millis, "must be in the years 0 to 9999"

// A Name only rules out ASCII spaces. It can't be made stricter, since books already have names
// with other spaces, and wouldn't open.
pub type NewName = Name
  where has_visible_ends(it), "can't be blank, or start or end with a space or anything invisible"

// The last letter may have an invisible mark of its own, as some scripts need.
fn has_visible_ends(text: Str) -> Bool {
  ends = [text.chars.first(), unicode.graphemes(text).last()?.chars.first()]
  text == unicode.trim(text) and ends.all(end => end is some(c) and not is_invisible(c))
}

const braille_blank: Char = '\u{2800}'

fn is_invisible(c: Char) -> Bool {
  c.is_space() or unicode.is_default_ignorable(c) or c == braille_blank
}

pub type EntryNumber = Int where it >= 1

// The options of every command that records an operation.
pub data EntryOptions {
  at: PrintableTime?,   // when it was done, as in 2027-01-07T08:00:00Z, if that isn't now
  entry: EntryNumber?,  // the number that it should get, which makes the command safe to repeat
  late: Bool,           // --at moves it past others on its tanks, so work those out again
  corrects: Int?,       // the mistaken entry that it strikes out, and takes the place of
  reason: NewName?,     // why that entry is corrected
}
  where not late or at is not none, "--late needs --at",
    corrects is none or reason is not none, "--corrects needs --reason",
    reason is none or corrects is not none, "--reason needs --corrects"

pub data UptakeOptions {
  place: NewName,   // where the ship is
  generator: Bool,  // it's fresh water from the generator, and not coastal water
}

pub data ExchangeOptions {
  lat: Latitude,   // north is positive
  lon: Longitude,  // east is positive
  depth: Metres,   // the depth of the sea
  amount: Mass?,   // how much was exchanged, if not all of the tank's water
}

pub data DischargeOptions {
  place: NewName,  // where the water goes ashore
}

pub data StrikeOptions {
  reason: NewName,      // why it's struck out
  entry: EntryNumber?,  // the number that the strike should get, which makes it safe to repeat
}

pub type Command =
  // add an empty tank, and start the book if it's new
  | add_tank(tank: Name, capacity: Mass, EntryOptions)
  | uptake(tank: Name, amount: Mass, UptakeOptions, EntryOptions)  // record an uptake
  // record a transfer between two tanks
  | transfer(source: Name, destination: Name, amount: Mass, EntryOptions)
  | exchange(tank: Name, ExchangeOptions, EntryOptions)  // record an exchange at sea
  // record a discharge ashore
  | discharge(tank: Name, amount: Mass, DischargeOptions, EntryOptions)
  | strike(number: Int, StrikeOptions)  // strike out a mistaken entry
  // say whether a discharge would release coastal water that was never exchanged
  | check_discharge(tank: Name, amount: Mass)
  | soundings        // print what each tank holds
  | mix(tank: Name)  // print a tank's water by origin
  | book             // print the record book

// Keeps a ballast water record book in the folder BOOK. Write amounts as 1500kg or 1.5t.
pub data Arguments { folder: cli.File, command: Command }
  where has_good_tank_name(command),
    "TANK: can't be blank, or start or end with a space or anything invisible"

// A correction repeats a name that's in the book, even one that a new tank couldn't have.
fn has_good_tank_name(command: Command) -> Bool {
  :add_tank(tank, _, options) = command else return true
  options.corrects is not none or has_visible_ends(tank)
}

pub Arguments is cli.Cli { folder as "BOOK", command as "COMMAND" }

pub EntryOptions is cli.Cli {
  at as "--at TIME",
  entry as "--entry NUMBER",
  corrects as "--corrects NUMBER",
  reason as "--reason TEXT"
}

pub UptakeOptions is cli.Cli { place as "--place NAME" }

pub ExchangeOptions is cli.Cli {
  lat as "--lat DEGREES",
  lon as "--lon DEGREES",
  depth as "--depth METRES",
  amount as "--amount AMOUNT"
}

pub DischargeOptions is cli.Cli { place as "--place NAME" }
pub StrikeOptions is cli.Cli { reason as "--reason TEXT", entry as "--entry NUMBER" }

test "an amount is whole kilograms, with a unit" {
  expect Mass.read(each("1500kg", "1.5t", "1.500t")) == Mass { kg: 1500 }
  expect Mass.read("0.001t") == Mass { kg: 1 }
  expect Mass.read("1000000000000000t") == Mass { kg: 1_000_000_000_000_000_000 }
  expect Mass.read(each("1500", "t", "kg", "", "0kg", "0t", "-1t", "1.5kg", "1.0005t", "1,5t"))
    is none
  expect Mass.read(each("1000000000000000001kg", "99999999999999999999t")) is none
}
