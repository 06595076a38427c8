// The record book: a numbered line for each operation, and the tanks as those lines leave them.
pub module

import bytes { Bytes }
import ./entries { Entry }
import ./lines { Line, sound }
import ./refusals { Refusal }
import ./reworking { has_effects, shows_changes }
import ./ships { Impossible, Ship }
import ./striking
import ./timeline

pub type Book {
  pub readonly ship: Ship,
  pub readonly lines: List<Line>,
  pub readonly struck_by: Map<Int, Int> = Map(),  // from a line's number to its striker's
}
  claim every index, line in @lines { line.number == index + 1 }
  // A line is marked struck out exactly when one later line gives the reason.
  claim every number, by in @struck_by {
    1 <= number < by <= @lines.size and @lines[by - 1].entry.strikes?.number == number
  }
  claim every line in @lines {
    if line.entry.strikes is some(strike) { @struck_by.get(strike.number) == line.number }
  }
  // A correction is of the same sort as what it strikes out, and has that date unless it has --at.
  claim every line in @lines {
    if line.entry.strikes is some(strike) and line.entry.operation is not :strike {
      @lines.get(strike.number - 1) is some(struck)
        and struck.entry.operation.moves_water() == line.entry.operation.moves_water()
        and line.printed_date() == (line.entry.performed_at else struck.printed_date())
    }
  }
  // Lines are only ever added.
  claim every method { @lines.starts_with(old @lines) }

pub Book is Bytes

pub fn Book.new() -> Book { Book { ship: Ship.new(), lines: [] } }

pub fn Book.next_number(self) -> Int { @lines.size + 1 }

pub fn Book.has_line(self, number: Int) -> Bool { 1 <= number <= @lines.size }

pub fn Book.line(self, number: Int) -> read Line {
  require @has_line(number)

  @lines[number - 1]
}

pub fn Book.is_struck(self, number: Int) -> Bool { @struck_by.has(number) }

// The line with this number, if it says the same as the entry.
pub fn Book.find_repeat(self, number: Int, entry: Entry) -> Line? {
  if @has_line(number) and @line(number).entry.says_same_as(entry) { @line(number) } else { none }
}

// Adds a new entry, unless it's refused. Replay doesn't come this way, since earlier builds took
// entries at any time, and their books wouldn't open.
pub fn Book.enter(edit self, entry: Entry, may_be_late: Bool) -> Line fails Refusal {
  // What it does: nothing, or add one line, whose figures are either `record`'s or a rework's.
  claim if fails { identical(self, old self) }
  claim if succeeds { @lines == old @lines + [result] and result.entry == entry }
  claim if succeeds and result.rework is none { last Book.record returned line and line == result }
  claim if succeeds and result.rework is some(rework) {
    (may_be_late or entry.strikes is not none)
      and has_effects(entry, rework.soundings, old self, @ship)
  }

  // Its date: never after the clock, and printed as it was given unless it's a correction's.
  claim if succeeds { entry.own_date().round_down(1m) <= entry.entered_at }
  claim if succeeds and entry.strikes is none { result.printed_date() == entry.own_date() }

  // What it can strike out: only a line that's in the book, still stands and isn't a strike.
  claim if succeeds and entry.strikes is some(strike) {
    (old @lines).get(strike.number - 1) is some(struck)
      and struck.entry.operation is not :strike
      and not (old @struck_by).has(strike.number)
  }

  // The harms that --late guards against: a forgotten operation that's carried out on water which
  // came later, and a correction whose mistyped date jumps over another operation.
  claim if succeeds and result.rework is none { timeline.follows_all_on_its_tanks(old self, entry) }
  claim if succeeds and not may_be_late {
    timeline.jumps_nothing(old self, timeline.delays(old self), entry)
  }

  // When --late isn't needed: without --at, for the latest entry in the book, or for a struck line.
  claim if entry.strikes is none and entry.performed_at is none { Book.record called }
  claim if entry.strikes is none
      and entry.own_date() <= entry.entered_at
      and (old @lines).all(line => line.printed_date() <= entry.own_date()) {
    Book.record called
  }

  claim if fails Refusal.needs_late(passed) {
    entry.operation.moves_water()
      and entry.performed_at is not none
      and not may_be_late
      and not @struck_by.has(passed.number)
  }

  if timeline.is_in_future(entry) { fail Refusal.in_future(entry.entered_at) }
  if striking.obstacle(self, entry) is some(reason) { fail Refusal.unstrikable(reason) }
  passed = timeline.first_passed(self, entry)
  if passed is some(first) and not may_be_late { fail Refusal.needs_late(first) }

  is_ordinary = passed is none and entry.strikes is none
  if is_ordinary {
    return @record(entry) catch reason { fail Refusal.impossible(reason) }
  }

  line = reworking.new_line(self, entry)
  if not @add_reworked(line) { panic("the line was worked out for this book") }
  line
}

// Adds a line that was late or strikes out another, and gives the tanks the contents that it shows.
// Returns false if it isn't one that could come next.
pub fn Book.add_reworked(edit self, line: Line) -> Bool {
  claim if result { @lines == old @lines + [line] } else { identical(self, old self) }
  claim if result {
    line.rework is some(rework) and has_effects(line.entry, rework.soundings, old self, @ship)
  }

  rework = line.rework else return false
  if line.number != @next_number() or striking.obstacle(self, line.entry) is not none {
    return false
  }

  if rework.kept_date != striking.kept_date(self, line.entry) { return false }

  var ship = @ship
  if line.entry.strikes is some(strike) {
    ship.refit(@line(strike.number).entry.operation, line.entry.operation)
  }

  spec refitted = ship
  for at, sounding in rework.soundings {
    invariant shows_changes(rework.soundings[..at], refitted, ship, refitted: none)

    if not ship.set_contents(sounding.tank, sounding.contents) { return false }
  }

  @ship = ship
  if line.entry.strikes is some(strike) { @struck_by[strike.number] = line.number }
  @lines.push(line)
  true
}

// `add_reworked` takes a line's figures on trust. This checks all that it has added, in one pass.
pub fn Book.reworked_lines_add_up(self) -> Bool {
  @lines.all(line => line.rework is none) or reworking.adds_up(self)
}

// Carries out the entry's operation on the tanks as they are now, and adds its line to the book.
pub fn Book.record(edit self, entry: Entry) -> Line fails Impossible {
  require entry.strikes is none
  claim if fails { identical(self, old self) }
  claim if succeeds { @lines == old @lines + [result] and result.entry == entry }

  // A transfer is accepted whenever the source has the water and the destination has the room.
  claim if entry.operation is :transfer(source, destination, amount) {
    succeeds == ships.can_transfer(old @ship, source, destination, amount)
  }

  // The line says what really happened to the tanks.
  claim if succeeds {
    result.soundings.map(sounding => sounding.tank) == entry.operation.tanks()
      and every sounding in result.soundings {
        @ship.tanks.get(sounding.tank) is some(tank) and tank.contents == sounding.contents
      }
  }

  claim if succeeds {
    ships.accounts_for(old @ship, @ship, entry.operation, entry.build(), result.water)
  }

  claim if succeeds and entry.operation is :discharge(tank, amount, _) {
    result.water == (old @ship).plan_discharge(tank, amount)
  }

  water = @ship.apply(entry.operation, entry.build())
  soundings = sound(@ship, entry.operation.tanks())
  line = Line { number: @next_number(), entry, water, soundings }
  @lines.push(line)
  line
}
