// The order in which the book's operations were done, which needn't be the order of its lines.
//
// A line usually counts as done at its date. It's *delayed* if it counts as done later than that,
// as when it was entered by a clock that had gone back.
import ./books { Book, Entry, Line, Passed }
import ./latest_times { LatestTimes }

// The book shows times to the minute, so nothing finer may decide their order.
internal fn minute(moment: Moment) -> Moment { moment.round_down(1m) }

internal fn is_in_future(entry: Entry) -> Bool { minute(entry.date()) > minute(entry.entered_at) }

// A line, by its number, and when it counts as done. Ties go by rank, which is the number too,
// except that a correction takes the rank of the line that it strikes out.
internal data Event { number: Int, done_at: Moment, rank: Int }

fn Event.order(self) -> (Moment, Int) { (@done_at, @rank) }

fn Event.is_between(self, a: (Moment, Int), b: (Moment, Int)) -> Bool {
  a < @order() < b or b < @order() < a
}

// The event of a correction that takes this one's place.
fn Event.corrected(self, number: Int, entry: Entry) -> Event {
  Event {
    ..self,
    number,
    done_at: if entry.performed_at is some(at) { minute(at) } else { @done_at },
  }
}

// The standing lines that move water, in the order done.
internal fn in_order(book: Book) -> List<Event> {
  claim every at in 1..result.size { result[at - 1].done_at <= result[at].done_at }
  claim every event in result {
    is_dated(book.lines, event.done_at) and not book.is_struck(event.number)
  }

  claim every line in book.lines {
    not line.entry.operation.moves_water() or book.is_struck(line.number) or any event in result {
      event.number == line.number and event.done_at >= minute(line.date())
    }
  }

  // No line counts as done at a time that can't be seen.
  claim every event in result {
    event.done_at == shown_time(book, delays(book), event.number)
  }

  var events = events_of(book)
  events.retain(event => {
    book.line(event.number).entry.operation.moves_water() and not book.is_struck(event.number)
  })

  events.sort_by(event => event.order())
  events
}

// Every line's event, in the order of entry, even if it's struck out or moves no water.
fn events_of(book: Book) -> List<Event> {
  claim result.size == book.lines.size
  claim every at, event in result { is_event_of(book.lines[at], event, book.lines) }

  var events = List<Event>(), latest = LatestTimes.new()
  events.reserve(book.lines.size)
  for done, line in book.lines {
    invariant events.size == done
    invariant every at, event in events { is_event_of(book.lines[at], event, book.lines) }
    invariant every moment: Moment {
      if latest.has(moment) { is_dated(book.lines, moment) }
    }

    var event = Event { number: line.number, done_at: minute(line.date()), rank: line.number }
    if line.entry.operation.moves_water() {
      if line.entry.strikes is some(strike) {
        event = events[strike.number - 1].corrected(line.number, line.entry)
      } else if line.rework is none {
        // It was worked out after those that then stood on its tanks, and so counts as done no
        // earlier. The clock may have gone back, and earlier builds took any --at.
        event.done_at = latest.delay(event.done_at, line)
      }

      latest.add(event.done_at, line, book.struck_by.get(line.number))
    }

    events.push(event)
  }

  events
}

// A line counts as done at its own date, or at a later one that another of the lines has.
spec fn is_event_of(line: Line, event: Event, lines: [Line]) -> Bool {
  event.number == line.number
    and event.done_at >= minute(line.date())
    and is_dated(lines, event.done_at)
}

spec fn is_dated(lines: [Line], moment: Moment) -> Bool {
  any line in lines { minute(line.date()) == moment }
}

// When the event counts as done, if that's later than its line's date.
fn Event.delayed_to(self, book: Book) -> Moment? {
  if @done_at > minute(book.line(@number).date()) { @done_at } else { none }
}

// When each line that's delayed counts as done, by its number, even if it's struck out.
internal fn delays(book: Book) -> Map<Int, Moment> {
  claim every event in events_of(book) { result.get(event.number) == event.delayed_to(book) }

  var times = Map<Int, Moment>()
  events = events_of(book)
  for done, event in events {
    invariant every number, _ in times { number <= done }
    invariant every at in 0..done { times.get(events[at].number) == events[at].delayed_to(book) }

    if event.delayed_to(book) is some(done_at) { times[event.number] = done_at }
  }

  times
}

// The time in a line's warning, or else its date.
internal spec fn shown_time(book: Book, delayed: Map<Int, Moment>, number: Int) -> Moment? {
  if not book.has_line(number) { return none }
  delayed.get(number) else minute(book.line(number).date())
}

// The events that would stand with a new entry, and how many of them count as done before it.
internal fn around(book: Book, entry: Entry) -> (List<Event>, Size) {
  number = book.next_number()
  var events = in_order(book), new = Event { number, done_at: minute(entry.date()), rank: number }
  if entry.strikes is some(strike) {
    // A new tank has no event, and is there from the start.
    at = events.find_where(event => event.number == strike.number) else return (events, 0)
    new = events.remove(at).corrected(number, entry)
  }

  place = events.partition_point(event => event.order() < new.order())
  (events, place)
}

// Whether both move water, and have a tank in common.
internal spec fn share_water(line: Line, entry: Entry) -> Bool {
  line.entry.operation.moves_water()
    and entry.operation.moves_water()
    and line.soundings.any(held => entry.operation.tanks().has(held.tank))
}

// The first standing line on its tanks that a new entry's --at would move it past. A correction
// moves from the struck line's place, and any other entry from the end of the book.
internal fn first_passed(book: Book, entry: Entry) -> Passed? {
  if not entry.operation.moves_water() { return none }
  done_at = minute(try entry.performed_at)
  tanks = entry.operation.tanks()
  events = in_order(book)
  struck = events.first_where(event => event.number == entry.strikes?.number)
  first = try events.first_where(event => {
    is_passed = if struck is some(from) {
      event.is_between(from.order(), (done_at, from.rank))
    } else {
      event.done_at > done_at
    }

    is_passed and book.line(event.number).soundings.any(held => tanks.has(held.tank))
  })

  Passed {
    number: first.number,
    is_earlier: struck is some(from) and from.done_at < done_at,
    delayed_to: first.delayed_to(book),
  }
}
