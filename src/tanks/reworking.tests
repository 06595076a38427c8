import ./builds { Build }
import ./operations { Operation }
import ./samples { at_sea, striking_out }

fn on_day(day: Int, operation: Operation, build: Build = :current) -> Entry {
  Entry(
    operation,
    entered_at: Moment.epoch() + 24h * 99,
    performed_at: Moment.epoch() + 24h * day,
    build: build,
  )
}

// Lines 5 to 8 take coastal water into B, exchange it, move some to A and discharge some of that.
// Line 9 has nothing to do with them.
fn voyage() -> Book {
  var book = Book.new()
  for entry in [
    on_day(90, :add_tank("A", 1000)),
    on_day(90, :add_tank("B", 1000)),
    on_day(90, :add_tank("C", 1000)),
    on_day(90, :add_tank("D", 1000)),
    on_day(10, :uptake("B", 600, :coastal, "Santos")),
    on_day(20, :exchange("B", none, at_sea, 4000)),
    on_day(30, :transfer("B", "A", 400)),
    on_day(40, :discharge("A", 100, "Hull")),
    on_day(50, :uptake("C", 7, :coastal, "Hull")),
  ] {
    _ = book.enter(entry, may_be_late: false)
  }

  book
}

test "a late entry changes the water of those after it, from tank to tank" {
  var book = voyage()
  entry = on_day(25, :uptake("B", 200, :coastal, "Suez"))
  line = book.enter(entry, may_be_late: true)
  expect line == Line {
    number: 10,
    entry,
    water: Mix { coastal: 200 },
    soundings: [Sounding { tank: "B", contents: Mix { coastal: 200, exchanged: 600 } }],
    rework: Box.of(Rework {
      revisions: [
        Revision { number: 7, kind: :transfer, water: Mix { coastal: 100, exchanged: 300 } },
        Revision { number: 8, kind: :discharge, water: Mix { coastal: 25, exchanged: 75 } },
      ],
      soundings: [
        Sounding { tank: "A", contents: Mix { coastal: 75, exchanged: 225 } },
        Sounding { tank: "B", contents: Mix { coastal: 100, exchanged: 300 } },
      ],
    }),
  }

  expect book.lines == voyage().lines + [line]
  expect book.ship.tank("A").contents == Mix { coastal: 75, exchanged: 225 }
}

fn revised_by(edit book: Book, entry: Entry) -> List<Int> {
  rework = book.enter(entry, may_be_late: true).rework else panic("the entry is late")
  rework.revisions.map(revision => Int(revision.number))
}

test "water has changed if it differs from its newest figure, even back to its first" {
  var book = voyage()
  expect revised_by(edit book, on_day(25, :uptake("B", 200, :coastal, "Suez"))) == [7, 8]
  expect revised_by(edit book, on_day(45, :uptake("C", 1, :coastal, "Suez"))) == []
  expect revised_by(edit book, on_day(27, :exchange("B", none, at_sea, 4000))) == [7, 8]
  expect book.ship.tank("A").contents == Mix { exchanged: 300 }

  // The late exchange is revised like any other line.
  expect revised_by(edit book, on_day(26, :discharge("B", 8, "Suez"))) == [12]
}

test "a late entry is refused if it or a later one couldn't have been done" {
  var book = voyage()
  expect book.enter(on_day(5, :discharge("B", 1, "Suez")), may_be_late: true) fails :impossible(
    :too_little_water("B", 0)
  )
  expect book.enter(
    on_day(15, :discharge("B", 600, "Suez")),
    may_be_late: true,
  ) fails :makes_impossible(6, :empty_tank("B"))

  // A has room for this both then and now, but not in between.
  expect book.enter(
    on_day(15, :uptake("A", 611, :coastal, "Suez")),
    may_be_late: true,
  ) fails :makes_impossible(7, :too_little_room("A", 389))
  expect book == voyage()
}

test "entries that an earlier build took out of order stay so, around a late one" {
  var book = voyage()

  // This counts as done on day 30, after the exchange and line 7.
  _ = book.record(on_day(15, :transfer("B", "D", 100), :earlier))
  expect revised_by(edit book, on_day(29, :uptake("B", 400, :generator, "Suez"))) == [7, 10, 8]
  expect book.ship.tank("D").contents == Mix { exchanged: 60, fresh: 40 }
}

test "a strike changes the water of those after the struck entry, which stays in the book" {
  var book = voyage()
  line = book.enter(striking_out(6), may_be_late: false)
  expect line == Line {
    number: 10,
    entry: striking_out(6),
    water: Mix {},
    soundings: [],
    rework: Box.of(Rework {
      revisions: [
        Revision { number: 7, kind: :transfer, water: Mix { coastal: 400 } },
        Revision { number: 8, kind: :discharge, water: Mix { coastal: 100 } },
      ],
      soundings: [
        Sounding { tank: "A", contents: Mix { coastal: 300 } },
        Sounding { tank: "B", contents: Mix { coastal: 200 } },
      ],
    }),
  }

  expect book.lines == voyage().lines + [line]
  expect book.struck_by == Map.of_pairs([(6, 10)])
  expect book.ship.tank("A").contents == Mix { coastal: 300 }
}

test "striking out a late entry takes back the figures that it gave" {
  var book = voyage()
  expect revised_by(edit book, on_day(25, :uptake("B", 200, :coastal, "Suez"))) == [7, 8]
  expect revised_by(edit book, striking_out(10)) == [7, 8]
  expect book.ship == voyage().ship and book.reworked_lines_add_up()
}

test "a strike is refused if a standing entry couldn't then have been done" {
  var book = voyage()
  expect book.enter(striking_out(7), false) fails :makes_impossible(8, :too_little_water("A", 0))
  expect book == voyage()
  expect revised_by(edit book, striking_out(8)) == []
  expect revised_by(edit book, striking_out(7)) == []
}
