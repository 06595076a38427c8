// The record book: a numbered line for each operation, and the tanks as those lines leave them.
pub module

import bytes { Bytes }
import ./operations { Name, Operation }
import ./ships { Refusal, Ship }
import ./water { Mix }

pub data Entry {
  operation: Operation,
  entered_at: Moment,            // by the ship's clock
  performed_at: Moment? = none,  // if the officer gave a time
}

pub fn Entry.date(self) -> Moment { @performed_at else @entered_at }

pub data Sounding { tank: Name, contents: Mix }

pub data Line {
  number: Size,
  entry: Entry,
  water: Mix,                 // what was taken up, moved or put overboard
  soundings: List<Sounding>,  // what the tanks that it names held afterwards
}

fn Line.brought_coastal_water(self, tank: Name) -> Bool {
  match @entry.operation {
    :uptake(filled, _, _, _) | :transfer(_, filled, _) => filled == tank and @water.coastal > 0
    else => false
  }
}

pub type Book { pub readonly ship: Ship, pub readonly lines: List<Line> }
  claim every index, line in @lines { line.number == index + 1 }
  // Lines are only ever added.
  claim every method { @lines.starts_with(old @lines) }

pub Book is Bytes

pub fn Book.new() -> Book { Book { ship: Ship.new(), lines: [] } }

pub fn Book.next_number(self) -> Int { @lines.size + 1 }

// The line with this number, if it says the same as the entry, whenever it was entered.
pub fn Book.find_repeat(self, number: Int, entry: Entry) -> Line? {
  if not (1 <= number <= @lines.size) { return none }
  line = @lines[number - 1]
  if line.entry == Entry { ..entry, entered_at: line.entry.entered_at } { line } else { none }
}

// An exchange replaces what its tank holds now. If it's dated before some of that coastal water
// came in, this is the number of the line that brought it. `record` doesn't ask, since books
// already have such exchanges, and wouldn't open.
pub fn Book.find_later_coastal_water(self, entry: Entry) -> Int? {
  :exchange(tank, _, _, _) = entry.operation else return none
  performed_at = try entry.performed_at
  for line in reverse @lines {
    sounding = line.soundings.first_where(sounding => sounding.tank == tank) else continue
    if sounding.contents.coastal == 0 { break }
    if line.brought_coastal_water(tank) and line.entry.date() > performed_at { return line.number }
  }

  none
}

// The number of the last earlier line that has one of this line's tanks, and is dated after the
// time that the officer gave. The two were worked out in the wrong order.
pub fn Book.find_out_of_order(self, late: Line) -> Int? {
  performed_at = try late.entry.performed_at
  tanks = late.entry.operation.tanks()
  @lines.last_where(line => {
    line.number < late.number
      and line.entry.date() > performed_at
      and line.entry.operation is not :add_tank(_, _)
      and line.soundings.any(sounding => tanks.has(sounding.tank))
  })?.number
}

// Carries out the entry's operation, and adds its line to the book.
pub fn Book.record(edit self, entry: Entry) -> Line fails Refusal {
  claim if fails { identical(self, old self) }
  claim if succeeds { @lines == old @lines + [result] and result.entry == entry }

  // A transfer is accepted whenever the source has the water and the destination has the room.
  claim if entry.operation is :transfer(source, destination, amount) {
    succeeds == ships.can_transfer(old @ship, source, destination, amount)
  }

  // The line says what really happened to the tanks.
  claim if succeeds {
    result.soundings.map(sounding => sounding.tank) == entry.operation.tanks()
      and every sounding in result.soundings {
        @ship.tanks.get(sounding.tank) is some(tank) and tank.contents == sounding.contents
      }
  }

  claim if succeeds {
    ships.accounts_for(old @ship, @ship, entry.operation, result.water)
  }

  claim if succeeds and entry.operation is :discharge(tank, amount, _) {
    result.water == (old @ship).plan_discharge(tank, amount)
  }

  water = @ship.apply(entry.operation)
  soundings = entry.operation.tanks().map(name => {
    tank = @ship.tanks.get(name) else panic("an accepted operation names only the ship's tanks")
    Sounding { tank: name, contents: tank.contents }
  })

  line = Line { number: @next_number(), entry, water, soundings }
  @lines.push(line)
  line
}
