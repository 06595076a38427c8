// The order in which the book's operations were done, which needn't be the order of its lines.
import ./books { Book, Entry, Line }
import ./operations { Name }

// The book shows times to the minute, so nothing finer may decide their order.
internal fn minute(moment: Moment) -> Moment { moment.round_down(1m) }

internal fn is_in_future(entry: Entry) -> Bool { minute(entry.date()) > minute(entry.entered_at) }

// A line, by its index in the book, and when it counts as done. Ties go by rank, which is the index
// too, except that a correction takes the rank of the line that it strikes out.
internal data Event { index: Size, done_at: Moment, rank: Size }

fn Event.order(self) -> (Moment, Size) { (@done_at, @rank) }

// The event of a correction that takes this one's place.
fn Event.corrected(self, index: Size, entry: Entry) -> Event {
  Event {
    ..self,
    index,
    done_at: if entry.performed_at is some(at) { minute(at) } else { @done_at },
  }
}

// The standing lines that move water, in the order done.
internal fn in_order(book: Book) -> List<Event> {
  claim every at in 1..result.size { result[at - 1].done_at <= result[at].done_at }
  claim every event in result { is_dated(book.lines, event.done_at) }
  claim every index, line in book.lines {
    not line.entry.operation.moves_water()
      or book.struck_by.has(line.number)
      or any event in result {
        event.index == index and event.done_at >= minute(line.date())
      }
  }

  var events = List<Event>(), struck_events = Map<Int, Event>(), holds = Holds {}
  for index, line in book.lines {
    if not line.entry.operation.moves_water() { continue }

    var event = Event { index, done_at: minute(line.date()), rank: index }
    if line.entry.strikes is some(strike) {
      struck = struck_events.get(strike.number) else panic("both entries move water")
      event = struck.corrected(index, line.entry)
    } else if line.rework is none {
      // It was worked out after those that then stood on its tanks, and so counts as done no
      // earlier. The clock may have gone back, and earlier builds took any --at.
      for sounding in line.soundings {
        event.done_at = holds.delay(event.done_at, sounding.tank, line.number)
      }
    }

    struck_by = book.struck_by.get(line.number)
    for sounding in line.soundings { holds.add(event.done_at, sounding.tank, struck_by) }
    if struck_by is none { events.push(event) } else { struck_events[line.number] = event }
  }

  events.sort_by(event => event.order())
  events
}

// The events that would stand with a new entry, and how many of them count as done before it.
internal fn around(book: Book, entry: Entry) -> (List<Event>, Size) {
  index = book.lines.size
  var events = in_order(book), new = Event { index, done_at: minute(entry.date()), rank: index }
  if entry.strikes is some(strike) {
    // A new tank has no event, and is there from the start.
    at = events.find_where(event => event.index == strike.number - 1) else return (events, 0)
    new = events.remove(at).corrected(index, entry)
  }

  place = events.partition_point(event => event.order() < new.order())
  (events, place)
}

// When the lines so far on each tank count as done. One that's struck out has still held back those
// that were entered while it stood, and their times mustn't change.
type Holds {
  standing: Map<Name, Moment> = Map(),  // only the latest
  struck: Map<Name, Heap<Hold>> = Map(),
}

data Hold { done_at: Moment, struck_by: Int }

fn is_later(a: Hold, b: Hold) -> Bool { a.done_at > b.done_at }

fn Holds.add(edit self, done_at: Moment, tank: Name, struck_by: Int?) {
  if struck_by is some(by) {
    @struck.get_or_insert(tank, Heap<Hold>()).push(Hold { done_at, struck_by: by }, is_later)
  } else {
    @standing[tank] = max(done_at, @standing.get(tank) else done_at)
  }
}

// The earliest time from `moment` on that the line with this number can count as done on the tank.
// The lines have to be taken in the order of entry.
fn Holds.delay(edit self, moment: Moment, tank: Name, number: Int) -> Moment {
  earliest = max(moment, @standing.get(tank) else moment)
  edit holds = @struck.get(tank) else return earliest
  while holds.peek() is some(hold) and hold.struck_by < number { holds.pop(is_later) }
  max(earliest, holds.peek()?.done_at else earliest)
}

spec fn is_dated(lines: [Line], moment: Moment) -> Bool {
  any line in lines { minute(line.date()) == moment }
}

// Whether both move water, and have a tank in common.
internal spec fn share_water(line: Line, entry: Entry) -> Bool {
  line.entry.operation.moves_water()
    and entry.operation.moves_water()
    and line.soundings.any(held => entry.operation.tanks().has(held.tank))
}

// If a new entry is late, the number of the first standing line on its tanks that counts as done
// after it.
internal fn first_after(book: Book, entry: Entry) -> Int? {
  if not entry.operation.moves_water() { return none }
  done_at = minute(try entry.performed_at)
  tanks = entry.operation.tanks()
  first = try in_order(book).first_where(event => {
    event.done_at > done_at and book.lines[event.index].soundings.any(held => tanks.has(held.tank))
  })

  book.lines[first.index].number
}
