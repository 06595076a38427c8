// Drawn entries, strikes and corrections, with a clock that jumps, against a plain model of them.
import random
import ./builds { Build }
import ./entries { Strike }
import ./model {
  Standing, Step, Tanks, at_any_depth, capacity, dated, draw_step, earliest_turn, in_order_done,
  names, operation_for, share_a_tank, work_out,
}
import ./operations { Amount, Operation }

type Deed = step(Step) | tank(index: Int, capacity: Amount) | nothing

data Drawn {
  deed: Deed,
  clock: Int,
  at: Int?,
  strikes: Int?,
  may_be_late: Bool,
  build: Build = :current,
}

data AddedTank { number: Int, index: Int, capacity: Int, date: Int, rank: Int }

// The model settles an entry's times once, as it's entered, and forgets one that's struck out.
data Model { added: List<AddedTank> = [], steps: List<Standing> = [] }

// A tank that's gone has no capacity, so no step can use it.
fn Model.tanks(self, new: Int?) -> Tanks? {
  var capacities = [0; 3]
  for tank in @added { capacities[tank.index] = tank.capacity }
  work_out(@steps, new, capacities)?.tanks
}

// The model with a new entry, unless that's refused before any water is worked out.
fn Model.after(self, drawn: Drawn, number: Int) -> Model? {
  if drawn.at is some(at) and at > drawn.clock { return none }
  var next = Model {
    added: @added.filter(tank => tank.number != drawn.strikes),
    steps: @steps.filter(entry => entry.number != drawn.strikes),
  }

  match drawn.deed {
    :step(step) => next.steps.push(try @new_step(drawn, number, step))
    :tank(index, size) => next.added.push(try @new_tank(drawn, number, index, size))
    :nothing => if next == self { return none }
  }

  next
}

fn Model.new_tank(self, drawn: Drawn, number: Int, index: Int, size: Int) -> AddedTank? {
  // A correction has to strike out the tank of its name, and any other needs the name to be free.
  namesake = @added.first_where(tank => tank.index == index)
  if namesake?.number != drawn.strikes { return none }
  date = drawn.at else namesake?.date else drawn.clock
  AddedTank { number, index, capacity: size, date, rank: namesake?.rank else number }
}

fn Model.new_step(self, drawn: Drawn, number: Int, given: Step) -> Standing? {
  step = if drawn.build is :earlier { at_any_depth(given) } else { given }
  var new = dated(number, step, drawn.at else drawn.clock)
  target = drawn.strikes else {
    earliest = earliest_turn(@steps, step, new.date)
    if drawn.at is none { return Standing { ..new, done_at: earliest } }
    return if earliest == new.date or drawn.may_be_late { new } else { none }
  }

  struck = try @steps.first_where(entry => entry.number == target)
  new.rank = struck.rank
  if drawn.at is none {
    new = Standing { ..new, date: struck.date, done_at: struck.done_at }
  }

  // Without --late, a correction follows just the entries that the struck one did.
  rest = @steps.filter(entry => entry.number != target)
  keeps_place = done_before(rest + [new], number, step) == done_before(@steps, target, step)
  if keeps_place or drawn.may_be_late { new } else { none }
}

// The numbers of the entries on the step's tanks that are done before the one with this number.
fn done_before(standing: [Standing], number: Int, step: Step) -> List<Int> {
  var numbers = List<Int>()
  for entry in in_order_done(standing) {
    if entry.number == number { break }
    if share_a_tank(entry.step, step) { numbers.push(entry.number) }
  }

  numbers
}

// The clock drifts forward, so that an entry which is far ahead is often the one to be struck out.
// The first third of the turns are from an earlier build.
fn draw(edit rng: random.Rng, turn: Int, lines: Int) -> Drawn {
  deed: Deed = match rng.below(10) {
    0 | 1 | 2 => :nothing
    3 => :tank(rng.below(3), 40 + rng.below(100))
    else => :step(draw_step(edit rng))
  }

  number = if rng.below(2) == 0 { lines - rng.below(4) } else { rng.below(lines + 2) }
  clock = turn / 4 + rng.below(12) - 15
  Drawn {
    deed,
    clock,
    at: if deed is not :nothing and rng.below(2) == 0 { clock + 1 - rng.below(8) } else { none },
    strikes: if deed is :nothing or rng.below(3) == 0 { number } else { none },
    may_be_late: rng.below(2) == 0,
    build: if turn < 40 { :earlier } else { :current },
  }
}

fn entry_for(drawn: Drawn, edit rng: random.Rng) -> Entry {
  operation: Operation = match drawn.deed {
    :step(step) => operation_for(step)
    :tank(index, size) => :add_tank(names[index], size)
    :nothing => :strike
  }

  seconds = rng.below(60)
  Entry(
    operation,
    entered_at: Moment.from_seconds(drawn.clock * 60 + rng.below(60)),
    performed_at: drawn.at.map(minute => Moment.from_seconds(minute * 60 + seconds)),
    strikes: drawn.strikes.map(number => Strike { number, reason: "typo" }),
    build: drawn.build,
  )
}

fn check_dates(book: Book, model: Model) {
  dates = model.added.map(tank => (tank.number, tank.date))
    + model.steps.map(entry => (entry.number, entry.date))
  for (number, date) in dates {
    expect book.line(number).printed_date().seconds().floor_div(60) == date
  }
}

fn check_ship(book: Book, model: Model) {
  tanks = model.tanks(new: none) else panic("the model accepted these")
  expected = model.added
    .sorted_by(tank => tank.rank)
    .map(tank => (Text(names[tank.index]), tank.capacity, tanks[tank.index]))

  expect expected == book.ship.tanks.map((name, tank) => {
    held: [Int; 3] = [tank.contents.coastal, tank.contents.exchanged, tank.contents.fresh]
    (Text(name), Int(tank.capacity), held)
  })
}

test "whatever is struck out or corrected, the tanks match the model's standing entries" {
  set_time_limit(120s)
  var rng = random.new(each(1..=300)), book = Book.new(), model = Model {}
  var marks = Map<Int, Int>()
  for turn in 0..120 {
    drawn = if turn < names.size {
      Drawn { deed: :tank(turn, capacity), clock: 0, at: none, strikes: none, may_be_late: false }
    } else {
      draw(edit rng, turn, book.lines.size)
    }

    number = book.next_number()
    next = model.after(drawn, number)
    is_accepted = {
      _ = book.enter(entry_for(drawn, edit rng), drawn.may_be_late)
      true
    } catch _ {
      false
    }

    expect is_accepted == (next is some(entered) and entered.tanks(new: number) is not none)
    if not is_accepted { continue }
    model = next else panic("the model accepted it")
    if drawn.strikes is some(target) { marks[target] = number }

    check_ship(book, model)
    check_dates(book, model)
    expect book.struck_by == marks and book.reworked_lines_add_up()
  }

  expect marks.size >= 3
}
