// The order in which the book's operations were done, which needn't be the order of its lines.
//
// A line usually counts as done at its date. It's *delayed* if it counts as done later than that,
// as when it was entered by a clock that had gone back.
import ./books { Book, Entry, Line, Passed }
import ./latest_times { LatestTimes }

// The book shows times to the minute, so nothing finer may decide their order.
internal fn minute(moment: Moment) -> Moment { moment.round_down(1m) }

internal fn is_in_future(entry: Entry) -> Bool { minute(entry.date()) > minute(entry.entered_at) }

// A line, by its index in the book, and when it counts as done. Ties go by rank, which is the index
// too, except that a correction takes the rank of the line that it strikes out.
internal data Event { index: Size, done_at: Moment, rank: Size }

fn Event.order(self) -> (Moment, Size) { (@done_at, @rank) }

fn Event.is_between(self, a: (Moment, Size), b: (Moment, Size)) -> Bool {
  a < @order() < b or b < @order() < a
}

// The event of a correction that takes this one's place.
fn Event.corrected(self, index: Size, entry: Entry) -> Event {
  Event {
    ..self,
    index,
    done_at: if entry.performed_at is some(at) { minute(at) } else { @done_at },
  }
}

// The standing lines that move water, in the order done.
internal fn in_order(book: Book) -> List<Event> {
  claim every at in 1..result.size { result[at - 1].done_at <= result[at].done_at }
  claim every event in result {
    is_dated(book.lines, event.done_at) and not book.struck_by.has(event.index + 1)
  }

  claim every index, line in book.lines {
    not line.entry.operation.moves_water()
      or book.struck_by.has(line.number)
      or any event in result {
        event.index == index and event.done_at >= minute(line.date())
      }
  }

  // No line counts as done at a time that can't be seen.
  claim every event in result {
    event.done_at == shown_time(book.lines, delays(book), event.index)
  }

  var events = events_of(book)
  events.retain(event => {
    book.lines[event.index].entry.operation.moves_water()
      and not book.struck_by.has(event.index + 1)
  })

  events.sort_by(event => event.order())
  events
}

// Every line's event, in the order of entry, even if it's struck out or moves no water.
fn events_of(book: Book) -> List<Event> {
  claim result.size == book.lines.size
  claim every index, event in result { is_event_of(book.lines, index, event) }

  var events = List<Event>(), latest = LatestTimes.new()
  events.reserve(book.lines.size)
  for index, line in book.lines {
    invariant events.size == index
    invariant every at, event in events { is_event_of(book.lines, at, event) }
    invariant every moment: Moment {
      if latest.has(moment) { is_dated(book.lines, moment) }
    }

    var event = Event { index, done_at: minute(line.date()), rank: index }
    if line.entry.operation.moves_water() {
      if line.entry.strikes is some(strike) {
        event = events[strike.number - 1].corrected(index, line.entry)
      } else if line.rework is none {
        // It was worked out after those that then stood on its tanks, and so counts as done no
        // earlier. The clock may have gone back, and earlier builds took any --at.
        event.done_at = latest.delay(event.done_at, line)
      }

      latest.add(event.done_at, line, book.struck_by.get(line.number))
    }

    events.push(event)
  }

  events
}

// A line counts as done at its own date, or at a later one that another line has.
spec fn is_event_of(lines: [Line], index: Int, event: Event) -> Bool {
  event.index == index
    and lines.get(index) is some(line)
    and event.done_at >= minute(line.date())
    and is_dated(lines, event.done_at)
}

// When the event counts as done, if that's later than its line's date.
fn Event.delayed_to(self, book: Book) -> Moment? {
  if @done_at > minute(book.lines[@index].date()) { @done_at } else { none }
}

// When each line that's delayed counts as done, by its number, even if it's struck out.
internal fn delays(book: Book) -> Map<Int, Moment> {
  claim every index, event in events_of(book) { result.get(index + 1) == event.delayed_to(book) }

  var times = Map<Int, Moment>()
  events = events_of(book)
  for at, event in events {
    invariant every number, _ in times { number <= at }
    invariant every index in 0..at { times.get(index + 1) == events[index].delayed_to(book) }

    if event.delayed_to(book) is some(done_at) { times[event.index + 1] = done_at }
  }

  times
}

// The time in a line's warning, or else its date.
internal spec fn shown_time(lines: [Line], delayed: Map<Int, Moment>, index: Int) -> Moment? {
  delayed.get(index + 1) else minute((try lines.get(index)).date())
}

// The events that would stand with a new entry, and how many of them count as done before it.
internal fn around(book: Book, entry: Entry) -> (List<Event>, Size) {
  index = book.lines.size
  var events = in_order(book), new = Event { index, done_at: minute(entry.date()), rank: index }
  if entry.strikes is some(strike) {
    // A new tank has no event, and is there from the start.
    at = events.find_where(event => event.index == strike.number - 1) else return (events, 0)
    new = events.remove(at).corrected(index, entry)
  }

  place = events.partition_point(event => event.order() < new.order())
  (events, place)
}

spec fn is_dated(lines: [Line], moment: Moment) -> Bool {
  any line in lines { minute(line.date()) == moment }
}

// Whether both move water, and have a tank in common.
internal spec fn share_water(line: Line, entry: Entry) -> Bool {
  line.entry.operation.moves_water()
    and entry.operation.moves_water()
    and line.soundings.any(held => entry.operation.tanks().has(held.tank))
}

// The first standing line on its tanks that a new entry's --at would move it past. A correction
// moves from the struck line's place, and any other entry from the end of the book.
internal fn first_passed(book: Book, entry: Entry) -> Passed? {
  if not entry.operation.moves_water() { return none }
  done_at = minute(try entry.performed_at)
  tanks = entry.operation.tanks()
  events = in_order(book)
  struck = events.first_where(event => event.index + 1 == entry.strikes?.number)
  first = try events.first_where(event => {
    is_passed = if struck is some(from) {
      event.is_between(from.order(), (done_at, from.rank))
    } else {
      event.done_at > done_at
    }

    is_passed and book.lines[event.index].soundings.any(held => tanks.has(held.tank))
  })

  Passed {
    number: book.lines[first.index].number,
    is_earlier: struck is some(from) and from.done_at < done_at,
    delayed_to: first.delayed_to(book),
  }
}
