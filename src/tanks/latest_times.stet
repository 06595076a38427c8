// The latest time at which any line on each tank counts as done, as the book is read in the order
// of entry. That's what can delay the next line on the tank.
import ./lines { Line }
import ./operations { Name }

// A line that's never struck out can delay every line after it, so only the latest such time
// matters. One that's struck out can only delay those that were entered before its striker. When it
// drops out the next latest takes over, so all of those are kept. A heap finds the latest without a
// search for each line, which would be slow in a long book with many strikes.
internal type LatestTimes {
  standing: Map<Name, Moment> = Map(),
  struck: Map<Name, Heap<StruckTime>> = Map(),
}

data StruckTime { done_at: Moment, struck_by: Int }

fn is_later(a: StruckTime, b: StruckTime) -> Bool { a.done_at > b.done_at }

internal fn LatestTimes.new() -> LatestTimes { LatestTimes {} }

internal spec fn LatestTimes.has(self, moment: Moment) -> Bool {
  (any _, latest in @standing { latest == moment }) or any _, heap in @struck {
    any time in heap.items() { time.done_at == moment }
  }
}

internal fn LatestTimes.add(edit self, done_at: Moment, line: Line, struck_by: Int?) {
  claim every moment: Moment {
    if @has(moment) { moment == done_at or (old self).has(moment) }
  }

  for sounding in line.soundings {
    invariant every moment: Moment {
      if @has(moment) { moment == done_at or (old self).has(moment) }
    }

    if struck_by is some(by) {
      @struck.get_or_insert(sounding.tank, Heap<StruckTime>())
        .push(StruckTime { done_at, struck_by: by }, is_later)
    } else {
      @standing[sounding.tank] = max(done_at, @standing.get(sounding.tank) else done_at)
    }
  }
}

// The earliest time from `date` on that the line can count as done. The lines have to be taken in
// the order of entry.
internal fn LatestTimes.delay(edit self, date: Moment, line: Line) -> Moment {
  claim result == date or result > date and (old self).has(result)
  claim every moment: Moment {
    if @has(moment) { (old self).has(moment) }
  }

  var earliest = date
  for sounding in line.soundings {
    invariant earliest == date or earliest > date and (old self).has(earliest)
    invariant every moment: Moment {
      if @has(moment) { (old self).has(moment) }
    }

    earliest = max(earliest, @standing.get(sounding.tank) else earliest)
    edit heap = @struck.get(sounding.tank) else continue
    earliest = max(earliest, latest_not_yet_struck(edit heap, line.number) else earliest)
  }

  earliest
}

// The latest time of those that still stood when the line with this number was entered. Any later
// ones are dropped, since they can't delay the lines that follow either.
fn latest_not_yet_struck(edit heap: Heap<StruckTime>, number: Int) -> Moment? {
  claim every time in heap.items() { (old heap).items().has(time) }
  claim if result is some(moment) {
    any time in (old heap).items() { time.done_at == moment }
  }

  while heap.peek() is some(time) and time.struck_by < number { heap.pop(is_later) }
  heap.peek()?.done_at
}
