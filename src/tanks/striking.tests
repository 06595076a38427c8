// Drawn entries, strikes and corrections, with a clock that jumps, against a plain model of them.
import random
import ./builds { Build }
import ./entries { Strike }
import ./model {
  Step, Tanks, at_any_depth, capacity, draw_step, model_rework, names, operation_for, share_a_tank,
}
import ./operations { Amount, Operation }

type Deed = step(Step) | tank(index: Int, capacity: Amount) | nothing

// The model settles an entry's times once, as it's entered, and forgets one that's struck out.
data Standing { number: Int, deed: Deed, date: Int, done_at: Int, rank: Int }

data Drawn {
  deed: Deed,
  clock: Int,
  at: Int?,
  strikes: Int?,
  may_be_late: Bool,
  build: Build = :current,
}

// A tank that's gone has no capacity, so no step can use it.
fn capacities_of(standing: [Standing]) -> [Int; 3] {
  var capacities = [0; 3]
  for entry in standing {
    if entry.deed is :tank(index, size) { capacities[index] = size }
  }

  capacities
}

fn tanks_from(standing: [Standing], new: Int?) -> Tanks? {
  var tanks: Tanks = [[0; 3]; 3]
  for entry in standing.sorted_by(entry => (entry.done_at, entry.rank)) {
    :step(step) = entry.deed else continue
    if not model_rework(edit tanks, step, entry.number == new, capacities_of(standing)) {
      return none
    }
  }

  tanks
}

// The numbers of the entries on the step's tanks that are done before the one with this number.
fn done_before(standing: [Standing], number: Int, step: Step) -> List<Int> {
  var numbers = List<Int>()
  for entry in standing.sorted_by(entry => (entry.done_at, entry.rank)) {
    if entry.number == number { break }
    if entry.deed is :step(other) and share_a_tank(other, step) { numbers.push(entry.number) }
  }

  numbers
}

// The entries that stand after a new one, unless it's refused before any water is worked out.
fn standing_after(standing: [Standing], drawn: Drawn, number: Int) -> List<Standing>? {
  date = drawn.at else drawn.clock
  if date > drawn.clock { return none }

  var new = Standing { number, deed: drawn.deed, date, done_at: date, rank: number }
  if drawn.build is :earlier and drawn.deed is :step(step) { new.deed = :step(at_any_depth(step)) }
  if drawn.strikes is some(target) {
    struck = try standing.first_where(entry => entry.number == target)
    rest = standing.filter(entry => entry.number != target)
    match (struck.deed, drawn.deed) {
      (_, :nothing) => return rest
      (:step(_), :step(_)) => {}
      (:tank(was, _), :tank(now, _)) if was == now => {}
      else => return none
    }

    new.rank = struck.rank
    if drawn.at is none {
      new = Standing { ..new, date: struck.date, done_at: struck.done_at }
    }

    // Without --late, a correction follows just the entries that the struck one did.
    if drawn.deed is :step(step)
        and not drawn.may_be_late
        and done_before(rest + [new], number, step) != done_before(standing, target, step) {
      return none
    }

    return rest + [new]
  }

  for other in standing {
    match (other.deed, drawn.deed) {
      (:tank(was, _), :tank(now, _)) if was == now => return none
      (:step(a), :step(b)) if share_a_tank(a, b) and other.done_at > new.done_at => {
        if drawn.at is none {
          new.done_at = other.done_at
        } else if not drawn.may_be_late {
          return none
        }
      }
      else => {}
    }
  }

  standing + [new]
}

// The clock drifts forward, so that an entry which is far ahead is often the one to be struck out.
// The first third of the turns are from an earlier build.
fn draw(edit rng: random.Rng, turn: Int, lines: Int) -> Drawn {
  deed: Deed = match rng.below(10) {
    0 | 1 | 2 => :nothing
    3 => :tank(rng.below(3), 40 + rng.below(100))
    else => :step(draw_step(edit rng))
  }

  number = if rng.below(2) == 0 { lines - rng.below(4) } else { rng.below(lines + 2) }
  clock = turn / 4 + rng.below(12) - 15
  Drawn {
    deed,
    clock,
    at: if deed is not :nothing and rng.below(2) == 0 { clock + 1 - rng.below(8) } else { none },
    strikes: if deed is :nothing or rng.below(3) == 0 { number } else { none },
    may_be_late: rng.below(2) == 0,
    build: if turn < 40 { :earlier } else { :current },
  }
}

fn entry_for(drawn: Drawn, edit rng: random.Rng) -> Entry {
  operation: Operation = match drawn.deed {
    :step(step) => operation_for(step)
    :tank(index, size) => :add_tank(names[index], size)
    :nothing => :strike
  }

  seconds = rng.below(60)
  Entry(
    operation,
    entered_at: Moment.from_seconds(drawn.clock * 60 + rng.below(60)),
    performed_at: drawn.at.map(minute => Moment.from_seconds(minute * 60 + seconds)),
    strikes: drawn.strikes.map(number => Strike { number, reason: "typo" }),
    build: drawn.build,
  )
}

fn check_ship(book: Book, standing: [Standing]) {
  tanks = tanks_from(standing, new: none) else panic("the model accepted these")
  var expected = List<(Text, Int, [Int; 3])>()
  for entry in standing.sorted_by(entry => entry.rank) {
    if entry.deed is :tank(index, size) { expected.push((names[index], size, tanks[index])) }
  }

  expect expected == book.ship.tanks.map((name, tank) => {
    held: [Int; 3] = [tank.contents.coastal, tank.contents.exchanged, tank.contents.fresh]
    (Text(name), Int(tank.capacity), held)
  })
}

test "whatever is struck out or corrected, the tanks match the model's standing entries" {
  set_time_limit(120s)
  var rng = random.new(each(1..=300)), book = Book.new(), standing = List<Standing>()
  var marks = Map<Int, Int>()
  for turn in 0..120 {
    drawn = if turn < names.size {
      Drawn { deed: :tank(turn, capacity), clock: 0, at: none, strikes: none, may_be_late: false }
    } else {
      draw(edit rng, turn, book.lines.size)
    }

    number = book.next_number()
    next = standing_after(standing, drawn, number)
    is_accepted = {
      _ = book.enter(entry_for(drawn, edit rng), drawn.may_be_late)
      true
    } catch _ {
      false
    }

    expect is_accepted == (next is some(entries) and tanks_from(entries, new: number) is not none)
    if not is_accepted { continue }
    standing = next else panic("the model accepted it")
    if drawn.strikes is some(target) { marks[target] = number }

    check_ship(book, standing)
    expect book.struck_by == marks and book.reworked_lines_add_up()
    for entry in standing {
      expect book.lines[entry.number - 1].printed_date().seconds().floor_div(60) == entry.date
    }
  }

  expect marks.size >= 3
}
