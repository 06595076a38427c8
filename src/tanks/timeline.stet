// The order in which the book's operations were done, which needn't be the order of its lines.
//
// A line usually counts as done at its date. It's *delayed* if it counts as done later than that,
// as when it was entered by a clock that had gone back.
pub module

import ./books { Book }
import ./entries { Entry }
import ./latest_times { LatestTimes }
import ./lines { Line }
import ./striking

// The book shows times to the minute, so nothing finer may decide their order.
internal fn minute(moment: Moment) -> Moment { moment.round_down(1m) }

internal fn is_in_future(entry: Entry) -> Bool {
  minute(entry.own_date()) > minute(entry.entered_at)
}

// A line, by its number, and when it counts as done. Ties go by rank, which is the number too,
// except that a correction takes the rank of the line that it strikes out.
internal data Event { number: Int, done_at: Moment, rank: Int }

fn Event.order(self) -> (Moment, Int) { (@done_at, @rank) }

// The event of a correction that takes this one's place.
fn Event.corrected(self, number: Int, entry: Entry) -> Event {
  Event {
    ..self,
    number,
    done_at: if entry.performed_at is some(at) { minute(at) } else { @done_at },
  }
}

// The standing lines that move water, in the order done.
internal fn in_order(book: Book) -> List<Event> {
  claim every at in 1..result.size { result[at - 1].done_at <= result[at].done_at }
  claim every event in result {
    is_dated(book.lines, event.done_at)
      and not book.is_struck(event.number)
      and event.rank < book.next_number()
  }

  claim every line in book.lines {
    not line.entry.operation.moves_water() or book.is_struck(line.number) or any event in result {
      event.number == line.number and event.done_at >= minute(line.printed_date())
    }
  }

  // No line counts as done at a time that can't be seen.
  claim every event in result {
    event.done_at == shown_time(book, delays(book), event.number)
  }

  var events = events_of(book)
  events.retain(event => {
    book.line(event.number).entry.operation.moves_water() and not book.is_struck(event.number)
  })

  events.sort_by(event => event.order())
  events
}

// Every line's event, in the order of entry, even if it's struck out or moves no water.
fn events_of(book: Book) -> List<Event> {
  claim result.size == book.lines.size
  claim every at, event in result { is_event_of(book.lines[at], event, book.lines) }

  var events = List<Event>(), latest = LatestTimes.new()
  events.reserve(book.lines.size)
  for done, line in book.lines {
    invariant events.size == done
    invariant every at, event in events { is_event_of(book.lines[at], event, book.lines) }
    invariant every moment: Moment {
      if latest.has(moment) { is_dated(book.lines, moment) }
    }

    var event = Event {
      number: line.number,
      done_at: minute(line.printed_date()),
      rank: line.number,
    }

    if line.entry.operation.moves_water() {
      if line.entry.strikes is some(strike) {
        event = events[strike.number - 1].corrected(line.number, line.entry)
      } else if line.rework is none {
        // It was worked out after those that then stood on its tanks, and so counts as done no
        // earlier. The clock may have gone back, and earlier builds took any --at.
        event.done_at = latest.delay(event.done_at, line)
      }

      latest.add(event.done_at, line, book.struck_by.get(line.number))
    }

    events.push(event)
  }

  events
}

// A line counts as done at its own date, or at a later one that another of the lines has.
spec fn is_event_of(line: Line, event: Event, lines: [Line]) -> Bool {
  event.number == line.number
    and event.rank <= event.number
    and event.done_at >= minute(line.printed_date())
    and is_dated(lines, event.done_at)
}

spec fn is_dated(lines: [Line], moment: Moment) -> Bool {
  any line in lines { minute(line.printed_date()) == moment }
}

// When the event counts as done, if that's later than its line's date.
fn Event.delayed_to(self, book: Book) -> Moment? {
  if @done_at > minute(book.line(@number).printed_date()) { @done_at } else { none }
}

// When each line that's delayed counts as done, by its number, even if it's struck out.
pub fn delays(book: Book) -> Map<Int, Moment> {
  claim every event in events_of(book) { result.get(event.number) == event.delayed_to(book) }

  var times = Map<Int, Moment>()
  events = events_of(book)
  for done, event in events {
    invariant every number, _ in times { number <= done }
    invariant every at in 0..done { times.get(events[at].number) == events[at].delayed_to(book) }

    if event.delayed_to(book) is some(done_at) { times[event.number] = done_at }
  }

  times
}

// The time in a line's warning, or else its date.
spec fn shown_time(book: Book, delayed: Map<Int, Moment>, number: Int) -> Moment? {
  if not book.has_line(number) { return none }
  delayed.get(number) else minute(book.line(number).printed_date())
}

// Where a new entry that moves water goes in the order done. A correction moves there from the
// event that it strikes out, and any other entry from the end of the book.
data Move { from: Event?, to: Event }

fn move_of(entry: Entry, number: Int, events: [Event]) -> Move {
  if events.first_where(event => event.number == entry.strikes?.number) is some(struck) {
    Move { from: struck, to: struck.corrected(number, entry) }
  } else {
    Move { from: none, to: Event { number, done_at: minute(entry.own_date()), rank: number } }
  }
}

fn Move.passes(self, event: Event) -> Bool {
  from = @from else return event.order() > @to.order()
  from.order() < event.order() < @to.order() or @to.order() < event.order() < from.order()
}

// The events that would stand with a new entry, and how many of them count as done before it.
internal fn around(book: Book, entry: Entry) -> (List<Event>, Size) {
  var events = in_order(book)
  move = move_of(entry, book.next_number(), events)
  if move.from is some(struck) { events.retain(event => event.number != struck.number) }

  // A tank is there from the start, and a strike does nothing that needs a place.
  if not entry.operation.moves_water() { return (events, 0) }
  place = events.partition_point(event => event.order() < move.to.order())
  (events, place)
}

// A standing line that a new entry would move past.
pub data Passed {
  number: Int,
  direction: Direction,  // which way the new entry moves
  delayed_to: Moment?,   // when the standing line counts as done, if that's later than its date
}

// Only a correction can move to a later time, since any other entry starts from the end.
pub type Direction = to_earlier | to_later

// The first standing line on its tanks that a new entry's --at would move it past.
internal fn first_passed(book: Book, entry: Entry) -> Passed? {
  claim if result is none and striking.obstacle(book, entry) is none {
    jumps_nothing(book, delays(book), entry)
  }

  if not entry.operation.moves_water() or entry.performed_at is none { return none }
  events = in_order(book)
  move = move_of(entry, book.next_number(), events)
  tanks = entry.operation.tanks()
  first = try events.first_where(event => {
    move.passes(event) and book.line(event.number).soundings.any(held => tanks.has(held.tank))
  })

  Passed {
    number: first.number,
    direction: if move.to.order() < first.order() { :to_earlier } else { :to_later },
    delayed_to: first.delayed_to(book),
  }
}

// Whether the line stands, and both it and the entry move water in the same tank.
spec fn shares_water(book: Book, line: Line, entry: Entry) -> Bool {
  not book.is_struck(line.number)
    and line.entry.operation.moves_water()
    and entry.operation.moves_water()
    and line.soundings.any(held => entry.operation.tanks().has(held.tank))
}

// Whether no standing operation on the entry's tanks is dated in a later minute than its --at.
internal spec fn follows_all_on_its_tanks(book: Book, entry: Entry) -> Bool {
  at = entry.performed_at else return true
  every line in book.lines {
    if shares_water(book, line, entry) { line.printed_date().round_down(1m) <= at }
  }
}

// Whether a correction's --at leaves it on the same side of each standing operation on its tanks,
// going by the times that the book shows.
internal spec fn jumps_nothing(book: Book, delayed: Map<Int, Moment>, entry: Entry) -> Bool {
  strike = entry.strikes else return true
  at = entry.performed_at else return true
  every line in book.lines {
    if shares_water(book, line, entry)
        and shown_time(book, delayed, line.number) is some(other)
        and shown_time(book, delayed, strike.number) is some(from) {
      not (at.round_down(1m) < other < from or from < other < at.round_down(1m))
    }
  }
}
