import system { FakeDisk }
import server/wal
import tanks/builds { Build }
import tanks/lines { Sounding }
import tanks/operations { Name, Operation }
import tanks/reworking { Revision, Rework }
import tanks/samples { at_sea, entry, striking_out }
import tanks/water { Mix, max_kg }
import ./journal

with Fs, Disk, FileInfo, FileControl = FakeDisk.new()

fn sample_book() -> Book {
  var book = Book.new()
  _ = book.record(entry(:add_tank("A", 1000)))
  _ = book.record(entry(:uptake("A", 100, :coastal, "Santos")))
  _ = book.record(entry(:uptake("A", 200, :generator, "Santos")))
  book
}

fn replayed(lines: [Line]) -> Book? {
  var book = Book.new()
  for line in lines {
    if not replay(edit book, encode_line(line)) { return none }
  }

  book
}

test "replaying the lines rebuilds the book" {
  expect replayed(sample_book().lines) == sample_book()
}

test "a line is replayed by the rules of the build that made it" {
  var book = sample_book()
  _ = book.record(Entry(:exchange("A", none, at_sea, 12), Moment.epoch(), build: each(Build.all)))
  expect replayed(book.lines) == book
}

test "a line that's missing, repeated or altered stops the replay" {
  [tank, coastal, fresh] = sample_book().lines else panic("the sample has three lines")
  expect replayed([coastal]) is none
  expect replayed([tank, fresh]) is none
  expect replayed([tank, coastal, coastal]) is none
  expect replayed([tank, Line { ..coastal, water: Mix { exchanged: 100 } }]) is none
}

fn an_hour_ago(operation: Operation) -> Entry {
  Entry(operation, entered_at: Moment.epoch(), performed_at: Moment.epoch() - 1h)
}

fn late_book() -> Book {
  var book = sample_book()
  late = an_hour_ago(:uptake("A", 50, :coastal, "Hull"))
  _ = book.enter(late, may_be_late: true)
  _ = book.record(entry(:discharge("A", 70, "Hull")))
  book
}

test "a late line is replayed with its effects, and only in its turn" {
  expect replayed(late_book().lines) == late_book()
  [tank, coastal, fresh, late, _] = late_book().lines else panic("the book has five lines")
  expect late.rework is not none
  expect replayed([tank, coastal, late]) is none
  expect replayed([tank, coastal, fresh, late, late]) is none
}

fn open_lines(lines: [Line]) -> Book {
  var log = wal.open_blocking("book", "ballast", _ => true)
  for line in lines { log.append(encode_line(line)) }
  wal.ended(log)
  journal.read("book")
}

test "a log with a late line opens" { expect open_lines(late_book().lines) == late_book() }

fn leaving(line: Line, tank: Name, contents: Mix, revisions: List<Revision> = []) -> Line {
  Line { ..line, rework: Box.of(Rework { revisions, soundings: [Sounding { tank, contents }] }) }
}

test "a log with a late line whose figures are wrong isn't opened" {
  [tank, coastal, fresh, late, _] = late_book().lines else panic("the book has five lines")
  held = Mix { coastal: 150, fresh: 200 }
  expect leaving(late, "A", held) == late

  altered = each(
    Line { ..late, water: Mix { exchanged: 50 } },
    Line { ..late, entry: an_hour_ago(:discharge("A", 50, "Hull")) },
    leaving(late, "A", Mix { exchanged: 150, fresh: 200 }),
    leaving(late, "A", Mix { coastal: 1001 }),
    leaving(late, "B", held),
    leaving(late, "A", held, [Revision { number: 2, kind: :uptake, water: Mix { fresh: 100 } }]),
  )

  expect open_lines([tank, coastal, fresh, altered]) fails journal.Failure.unavailable(reason)
    and (reason.contains("can't replay its record 4") or reason.contains("don't give the figures"))
}

fn struck_book() -> Book {
  var book = sample_book()
  _ = book.enter(striking_out(2), may_be_late: false)
  book
}

test "a strike is replayed with its effects and its mark, from its line or a checkpoint" {
  var book = Book.new()
  expect replay(edit book, encode_checkpoint(struck_book())) and book == struck_book()
  expect open_lines(struck_book().lines) == struck_book()
}

test "a log with a strike that couldn't have been made isn't opened" {
  [tank, coastal, fresh, strike] = struck_book().lines else panic("the book has four lines")
  ending: List<Line> = each(
    [Line { ..strike, entry: striking_out(0) }],
    [Line { ..strike, entry: striking_out(3) }],
    [Line { ..strike, entry: striking_out(4) }],
    [Line { ..strike, rework: none }],
    [leaving(strike, "A", Mix { exchanged: 200 })],
    [strike, Line { ..strike, number: 5 }],
    [strike, Line { ..strike, number: 5, entry: striking_out(4) }],
  )

  expect open_lines([tank, coastal, fresh].list() + ending) fails journal.Failure.unavailable(
    reason
  ) and (reason.contains("can't replay its record") or reason.contains("don't give the figures"))
}

test "a correction is only replayed with the date that it keeps" {
  var book = sample_book()
  line = book.enter(striking_out(2, :uptake("A", 50, :coastal, "Hull")), may_be_late: false)
  expect replayed(book.lines) == book

  rework = line.rework else panic("a correction works the book out again")
  redated = Box.of(Rework { ..rework.value, kept_date: each(none, Moment.epoch() + 1h) })
  expect replayed(sample_book().lines + [Line { ..line, rework: redated }]) is none
}

test "bytes that aren't a record stop the replay" {
  var book = Book.new()
  expect not replay(edit book, each("", "junk"))
}

test "a checkpoint restores the book, and only at the start of a log" {
  var book = Book.new()
  expect replay(edit book, encode_checkpoint(sample_book())) and book == sample_book()
  expect not replay(edit book, encode_checkpoint(sample_book()))
}

// These are saved just as a checkpoint's types are, but have none of their rules.
data ForgedMix { coastal: Int = 0, exchanged: Int = 0, fresh: Int = 0 }
data ForgedTank { capacity: Int, contents: ForgedMix }
data ForgedShip { tanks: Map<Text, ForgedTank> }
data ForgedBook { ship: ForgedShip, lines: List<Line> }
type ForgedRecord = line(Line) | checkpoint(ForgedBook)

ForgedRecord is Bytes

// Writes a log that has only this checkpoint, with a good checksum, and opens it.
fn open_checkpoint(tank: ForgedTank, lines: List<Line> = sample_book().lines) -> Book {
  ship = ForgedShip { tanks: Map.of_pairs([("A", tank)]) }
  var log = wal.open_blocking("book", "ballast", _ => true)
  log.append(bytes.encode(ForgedRecord.checkpoint(ForgedBook { ship, lines })))
  wal.ended(log)
  journal.read("book")
}

const sample_tank = ForgedTank { capacity: 1000, contents: ForgedMix { coastal: 100, fresh: 200 } }

// Without this, the forgeries below might be refused just for their layout.
test "a forged checkpoint opens if it breaks no rule" {
  brim_full = ForgedTank { capacity: 300, contents: sample_tank.contents }
  expect open_checkpoint(brim_full).ship.tank("A").room() == 0
}

test "a checkpoint with a tank that's overfull or below zero isn't opened" {
  tank = each(
    ForgedTank { capacity: 299, contents: sample_tank.contents },
    ForgedTank { capacity: 1000, contents: ForgedMix { coastal: 1001 } },
    ForgedTank { capacity: 1000, contents: ForgedMix { coastal: 334, exchanged: 334, fresh: 333 } },
    ForgedTank { capacity: 1000, contents: ForgedMix { coastal: -1, fresh: 200 } },
    ForgedTank {
      capacity: max_kg,
      contents: ForgedMix { coastal: max_kg, exchanged: max_kg, fresh: max_kg },
    },
    // These would add up to nothing if the sum wrapped.
    ForgedTank {
      capacity: 1000,
      contents: ForgedMix { coastal: Int.max_value(), exchanged: Int.max_value(), fresh: 2 },
    },
  )

  expect open_checkpoint(tank) fails journal.Failure.unavailable(reason)
    and reason.contains("can't replay its record 1")
}

test "a checkpoint whose lines are out of order isn't opened" {
  [tank, coastal, fresh] = sample_book().lines else panic("the sample has three lines")
  lines: List<Line> = each([tank, fresh], [tank, fresh, coastal], [tank, coastal, coastal])
  expect open_checkpoint(sample_tank, lines) fails journal.Failure.unavailable(reason)
    and reason.contains("can't replay its record 1")
}
