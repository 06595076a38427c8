// Works a book out again from empty tanks, in the order done, to give a late entry or a
// correction its true place, and to leave out an entry that's struck.
pub module

import ./books { Book }
import ./entries { Entry }
import ./lines { Line, Sounding, sound }
import ./operations { Kind, Name }
import ./refusals { Refusal }
import ./ships { Ship }
import ./striking
import ./timeline { Event }
import ./water { Mix }

// What an entry changed, when the book was worked out again for it. Other lines stay as written.
pub data Rework {
  revisions: List<Revision>,  // in the order done
  soundings: List<Sounding>,  // what the tanks that it touched held once it was entered
  kept_date: Moment? = none,  // the struck line's, if it's a correction without --at
}

// The new figure for an earlier line whose water has changed.
pub data Revision { number: Size, kind: Kind, water: Mix }

// The line that the entry would get, with all that it changes.
internal fn new_line(book: Book, entry: Entry) -> Line fails Refusal {
  claim if succeeds { result.entry == entry }

  var ship = book.ship.emptied(), named = Set.of(entry.operation.tanks())
  if entry.strikes is some(strike) {
    struck = book.line(strike.number).entry.operation
    ship.refit(struck, entry.operation)
    named.extend(struck.tanks())
  }

  (events, place) = timeline.around(book, entry)
  var revisions = redo(edit ship, book, events[..place])
  water = if entry.operation.moves_water() {
    ship.apply(entry.operation, entry.build()) catch reason { fail Refusal.impossible(reason) }
  } else {
    Mix {}
  }

  soundings = sound(ship, entry.operation.tanks())
  revisions.append(redo(edit ship, book, events[place..]))

  for revision in revisions {
    named.extend(book.line(revision.number).entry.operation.tanks())
  }

  present = sound(ship, ship.tanks.keys().filter(tank => named.has(tank)))
  rework =
    Box.of(Rework { revisions, soundings: present, kept_date: striking.kept_date(book, entry) })
  Line { number: book.next_number(), entry, water, soundings, rework }
}

// Whether the standing entries, in the order done, give the book's newest figures and its tanks.
internal fn adds_up(book: Book) -> Bool {
  var ship = book.ship.emptied()
  revisions = redo(edit ship, book, timeline.in_order(book)) catch _ { return false }
  revisions.is_empty() and ship == book.ship
}

// Carries out the events again. Returns those whose water isn't what the book last showed for them.
fn redo(edit ship: Ship, book: Book, events: [Event]) -> List<Revision> fails Refusal {
  revised = revised_water(book.lines)
  var revisions = List<Revision>()
  for event in events {
    line = book.line(event.number)
    operation = line.entry.operation
    water = ship.apply_again(operation, line.entry.build()) catch reason {
      fail Refusal.makes_impossible(line.number, reason)
    }

    if water != (revised.get(line.number) else line.water) {
      revisions.push(Revision { number: line.number, kind: operation.kind(), water })
    }
  }

  revisions
}

// The newest figure for each line that another has revised, by its number.
fn revised_water(lines: [Line]) -> Map<Int, Mix> {
  var revised = Map<Int, Mix>()
  for line in lines {
    rework = line.rework else continue
    for revision in rework.revisions { revised[revision.number] = revision.water }
  }

  revised
}

// Whether the tanks are as the soundings show, and a tank whose own line is struck out is gone or
// has its corrected capacity.
internal spec fn has_effects(entry: Entry, soundings: [Sounding], was: Book, now: Ship) -> Bool {
  if entry.strikes is some(strike)
      and was.lines.get(strike.number - 1) is some(struck)
      and struck.entry.operation is :add_tank(name, _) {
    shows_changes(soundings, was.ship, now, refitted: name) and match entry.operation {
      :strike => not now.tanks.has(name)
      :add_tank(again, capacity) => again == name and now.tanks.get(name)?.capacity == capacity
      else => false
    }
  } else {
    shows_changes(soundings, was.ship, now, refitted: none)
  }
}

// Whether each tank holds what's shown for it. Unless it was refitted, it's the size that it was,
// and holds what it held if nothing is shown.
internal spec fn shows_changes(
  soundings: [Sounding],
  was: Ship,
  now: Ship,
  refitted: Name?,
) -> Bool {
  every name: Name {
    if soundings.any(sounding => sounding.tank == name) {
      now.tanks.get(name) is some(tank)
        and (name == refitted or was.tanks.get(name)?.capacity == tank.capacity)
        and soundings.has(Sounding { tank: name, contents: tank.contents })
    } else {
      name == refitted or now.tanks.get(name) == was.tanks.get(name)
    }
  }
}
