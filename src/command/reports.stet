// The words and tables that the command prints.
pub module

import time
import unicode
import tanks/books { Book }
import tanks/entries { Entry }
import tanks/lines { Line }
import tanks/operations { Degrees, Kind, min_depth }
import tanks/refusals { Refusal }
import tanks/reworking { Rework }
import tanks/ships { Impossible, Ship }
import tanks/striking { Unstrikable }
import tanks/timeline { Passed }
import tanks/warnings
import tanks/water { Mix }

fn kg(amount: Int) -> Text { "{amount.with_commas()} kg" }

fn by_origin(mix: Mix) -> Text {
  coastal = mix.coastal.with_commas()
  exchanged = mix.exchanged.with_commas()
  fresh = mix.fresh.with_commas()
  "{kg(mix.total())} ({coastal} coastal, {exchanged} exchanged, {fresh} fresh)"
}

// This rounds down, so only a full tank shows 100%. A trace shows as more than nothing.
fn percent(part: Int, whole: Int) -> Text {
  if part == 0 { return "0.0%" }
  tenths = part.mul_div(1000, whole, :floor) else panic("a part is no more than its whole")
  if tenths == 0 { "<0.1%" } else { "{tenths / 10}.{tenths % 10}%" }
}

fn utc(moment: Moment) -> Text {
  clock = time.time_of_day(moment)
  "{time.date(moment)} {clock.hour.zero_pad(2)}:{clock.minute.zero_pad(2)} UTC"
}

fn degrees(angle: Degrees, positive: Str, negative: Str) -> Text {
  "{angle.abs().text().without_trailing_zeros()} {if angle < 0 { negative } else { positive }}"
}

fn description(entry: Entry) -> Text {
  match entry.operation {
    :add_tank(tank, capacity) => "New tank {tank}, with a capacity of {kg(capacity)}"
    :uptake(tank, amount, :coastal, place) => "Uptake of {kg(amount)} into {tank} at {place}"
    :uptake(tank, amount, :generator, place) => {
      "Uptake of {kg(amount)} from the generator into {tank} at {place}"
    }
    :transfer(source, destination, amount) =>
      "Transfer of {kg(amount)} from {source} to {destination}"
    :exchange(tank, part, position, depth) => {
      amount = if part is some(amount) { kg(amount) } else { "all the water" }
      latitude = degrees(position.latitude, "N", "S")
      longitude = degrees(position.longitude, "E", "W")
      "Exchange of {amount} in {tank} at {latitude} {longitude}, depth {depth.with_commas()} m"
    }
    :discharge(tank, amount, place) => "Discharge of {kg(amount)} from {tank} at {place}"
    :strike => {
      strike = entry.strikes else never
      "Entry {strike.number} struck out: {strike.reason}"
    }
  }
}

fn heading(line: Line) -> Text {
  "{line.number}. {utc(line.printed_date())}  {description(line.entry)}\n"
}

// What happened to an entry's water. A new tank or a strike has none.
table water_verb(kind: Kind) -> Str? {
  :add_tank  => none
  :uptake    => "took up"
  :transfer  => "moved"
  :exchange  => "replaced"
  :discharge => "released"
  :strike    => none
}

fn delay_warning(done_at: Moment) -> Text {
  "    WARNING: this counts as done at {utc(done_at)} until it's corrected with --at\n"
}

fn shallow_warning(entry: Entry) -> Text {
  if entry.counts_though_shallow() {
    "    WARNING: the depth was less than {min_depth} m, but this counts as an exchange "
      + "until it's corrected\n"
  } else {
    "    WARNING: the depth was less than {min_depth} m, so the water taken in is coastal\n"
  }
}

fn discharge_warning(kind: Kind, water: Mix) -> Str {
  if kind is :discharge and water.coastal > 0 {
    "    WARNING: this released coastal water that was never exchanged\n"
  } else {
    ""
  }
}

// The last row of a NO, if any entries are misleading.
pub fn misleading_warning(numbers: [Int]) -> Text {
  claim numbers.is_empty() or result.starts_with("    WARNING: this may be wrong")

  if numbers.is_empty() { return "" }
  listed = numbers.map(number => "{number}").join(", ")
  "    WARNING: this may be wrong until these entries are corrected: {listed}\n"
}

// One entry of the book, with the figures that an inspector needs to check it against the last.
fn rows_of(line: Line, struck_by: Int?, delayed_to: Moment?) -> Text {
  operation = line.entry.operation
  var text = heading(line)
  if delayed_to is some(done_at) { text += delay_warning(done_at) }

  corrects = if operation is :strike { none } else { line.entry.strikes }
  if line.entry.performed_at is not none or corrects is not none {
    text += "    entered {utc(line.entry.entered_at)}\n"
  }

  if corrects is some(strike) {
    text += "    corrects entry {strike.number}: {strike.reason}\n"
  }

  if water_verb(operation.kind()) is some(verb) { text += "    {verb} {by_origin(line.water)}\n" }
  for sounding in line.soundings {
    text += "    {sounding.tank} holds {by_origin(sounding.contents)}\n"
  }

  if operation.is_shallow_exchange() { text += shallow_warning(line.entry) }
  text += discharge_warning(operation.kind(), line.water)
  if line.rework is some(rework) { text += effects(rework.value) }
  if struck_by is some(by) { text += "    STRUCK OUT by entry {by}\n" }
  text
}

// The rows that follow an entry's own, if the book was worked out again for it.
fn effects(rework: Rework) -> Text {
  var text = ""
  for revision in rework.revisions {
    verb = water_verb(revision.kind) else panic("only an entry with water is revised")
    text += "    entry {revision.number} now {verb} {by_origin(revision.water)}\n"
    text += discharge_warning(revision.kind, revision.water)
  }

  for sounding in rework.soundings {
    text += "    {sounding.tank} now holds {by_origin(sounding.contents)}\n"
  }

  text
}

// What a confirmation shows of one of the book's lines. Its last row gives away a mistyped number.
pub fn confirmed(line: Line, book: Book) -> Text {
  text = rows_of(line, book.struck_by.get(line.number), timeline.delays(book).get(line.number))
  strike = line.entry.strikes else return text
  "{text}Struck out: {heading(book.line(strike.number))}"
}

pub fn record_book(book: Book) -> Text {
  delays = timeline.delays(book)
  book.lines
    .map(line => rows_of(line, book.struck_by.get(line.number), delays.get(line.number)))
    .join("")
}

pub fn soundings(ship: Ship) -> Text {
  var rows: List<List<Text>> = [["Tank", "Holds", "Capacity", "Full"]]
  for name, tank in ship.tanks {
    rows.push([name, kg(tank.level()), kg(tank.capacity), percent(tank.level(), tank.capacity)])
  }

  unicode.format_table(rows, [:left, :right, :right, :right])
}

pub fn origins(mix: Mix) -> Text {
  parts = [("coastal", mix.coastal), ("exchanged", mix.exchanged), ("fresh", mix.fresh)]

  var rows: List<List<Text>> = [["Origin", "Holds", "Share"]]
  for (origin, amount) in parts {
    rows.push([origin, kg(amount), percent(amount, mix.total())])
  }

  rows.push(["total", kg(mix.total())])
  unicode.format_table(rows, [:left, :right, :right])
}

pub fn planned_discharge(tank: Str, released: Mix, book: Book) -> Text {
  figures = "    {tank} would release {by_origin(released)}\n"
  if released.coastal > 0 {
    "YES: it would release {kg(released.coastal)} of coastal water that was never exchanged\n"
      + figures
  } else {
    "NO: it would release no coastal water that was never exchanged\n{figures}"
      + misleading_warning(warnings.misleading_numbers(book))
  }
}

pub fn refusal(reason: Refusal) -> Text {
  match reason {
    :in_future(clock) => "--at is after the ship's clock, which says {utc(clock)}"
    :unstrikable(cause) => unstrikable(cause)
    :needs_late(passed) => lateness(passed)
    :impossible(cause) => impossible(cause)
    :makes_impossible(number, cause) =>
      "entry {number} would then be impossible: {impossible(cause)}"
  }
}

fn impossible(reason: Impossible) -> Text {
  match reason {
    :unknown_tank(tank) => "there's no tank {tank}"
    :duplicate_tank(tank) => "there's already a tank {tank}"
    :same_tank(tank) => "{tank} can't be both the source and the destination"
    :empty_tank(tank) => "{tank} is empty"
    :too_little_water(tank, level) => "{tank} holds only {kg(level)}"
    :too_little_room(tank, room) => "{tank} has room for only {kg(room)}"
  }
}

fn lateness(passed: Passed) -> Text {
  order = match passed.direction {
    :to_earlier => "counts as done after"
    :to_later => "would then count as done before"
  }

  advice = if passed.delayed_to is some(done_at) {
    "It counts as done at {utc(done_at)}, which is later than its date, so correct entry "
      + "{passed.number} with --at instead of adding --late"
  } else {
    "Check the date, and if it's right, add --late"
  }

  "entry {passed.number} is on the same tank, and {order} this one. {advice}"
}

fn unstrikable(reason: Unstrikable) -> Text {
  match reason {
    :not_in_book(number) => "there's no entry {number}"
    :is_strike(number) => "entry {number} is a strike, which can't be struck out or corrected"
    :already_struck(number, by) => "entry {number} is already struck out, by entry {by}"
    :is_tank(number, tank) => "entry {number} adds a tank, so only add-tank {tank} can correct it"
    :is_not_tank(number) => "entry {number} doesn't add a tank, so add-tank can't correct it"
  }
}
