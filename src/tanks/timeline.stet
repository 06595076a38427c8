// The order in which the book's operations were done, which needn't be the order of its lines.
import ./books { Entry, Line }
import ./operations { Name }

// The book shows times to the minute, so nothing finer may decide their order.
internal fn minute(moment: Moment) -> Moment { moment.round_down(1m) }

internal fn is_in_future(entry: Entry) -> Bool { minute(entry.date()) > minute(entry.entered_at) }

// A line, by its index in the book, and when it counts as done.
internal data Event { index: Size, done_at: Moment }

// The lines in the order done, with ties in the order of entry. New tanks play no part.
internal fn in_order(lines: [Line]) -> List<Event> {
  claim every at in 1..result.size { result[at - 1].done_at <= result[at].done_at }
  claim every event in result { is_dated(lines, event.done_at) }
  claim every index, line in lines {
    line.entry.operation is :add_tank(_, _) or any event in result {
      event.index == index and event.done_at >= minute(line.entry.date())
    }
  }

  var events = List<Event>(), latest = Map<Name, Moment>()
  for index, line in lines {
    invariant every event in events { is_dated(lines, event.done_at) }
    invariant every _, moment in latest { is_dated(lines, moment) }

    if line.entry.operation is :add_tank(_, _) { continue }

    // Unless a line was late, it was worked out after the others on its tanks, and so counts as
    // done no earlier. The clock may have gone back, and earlier builds took any --at.
    var done_at = minute(line.entry.date())
    if line.rework is none {
      for sounding in line.soundings {
        done_at = max(done_at, latest.get(sounding.tank) else done_at)
      }
    }

    for sounding in line.soundings {
      latest[sounding.tank] = max(done_at, latest.get(sounding.tank) else done_at)
    }

    events.push(Event { index, done_at })
  }

  events.sort_by_int(event => event.done_at.micros())
  events
}

spec fn is_dated(lines: [Line], moment: Moment) -> Bool {
  any line in lines { minute(line.entry.date()) == moment }
}

// Whether both move water, and have a tank in common.
internal spec fn share_water(line: Line, entry: Entry) -> Bool {
  line.entry.operation is not :add_tank(_, _)
    and entry.operation is not :add_tank(_, _)
    and line.soundings.any(held => entry.operation.tanks().has(held.tank))
}

// If a new entry is late, the number of the first line on its tanks that counts as done after it.
internal fn first_after(lines: [Line], entry: Entry) -> Int? {
  if entry.operation is :add_tank(_, _) { return none }
  done_at = minute(try entry.performed_at)
  tanks = entry.operation.tanks()
  first = try in_order(lines).first_where(event => {
    event.done_at > done_at and lines[event.index].soundings.any(held => tanks.has(held.tank))
  })

  lines[first.index].number
}
