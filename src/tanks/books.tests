import random
import ./lines { Sounding }
import ./model {
  Standing, Step, Tanks, at_any_depth, capacity, dated, draw_step, earliest_turn, model_step, names,
  operation_for, work_out,
}
import ./samples { entry }
import ./water { Mix }

test "a line has its number, the water, and the soundings afterwards" {
  var book = Book.new()
  _ = book.record(entry(:add_tank("A", 1000)))
  _ = book.record(entry(:add_tank("B", 1000)))
  _ = book.record(entry(:uptake("A", 600, :coastal, "Santos")))
  expect book.record(entry(:transfer("A", "B", 601))) fails :too_little_water("A", 600)
  expect book.record(entry(:transfer("A", "B", 100))) == Line {
    number: 4,
    entry: entry(:transfer("A", "B", 100)),
    water: Mix { coastal: 100 },
    soundings: [
      Sounding { tank: "A", contents: Mix { coastal: 500 } },
      Sounding { tank: "B", contents: Mix { coastal: 100 } },
    ],
  }
}

fn check_tanks(book: Book, tanks: Tanks) {
  for index, name in names {
    contents = book.ship.tank(name).contents
    expect tanks[index] == [contents.coastal, contents.exchanged, contents.fresh]
  }
}

test "the tanks match a plain model" (steps: List<Step>) {
  var book = Book.new(), tanks = [[0; 3]; 3], accepted = 0
  for name in names { _ = book.record(entry(:add_tank(name, capacity))) }

  for step in steps {
    is_accepted = {
      _ = book.record(entry(operation_for(step)))
      true
    } catch _ {
      false
    }

    expect is_accepted == model_step(edit tanks, step)
    if is_accepted { accepted += 1 }
    expect book.lines.size == names.size + accepted
    check_tanks(book, tanks)
  }
}

// How an entry gets its date. An earlier build just called `record`, and ignored the depth.
type Dating = by_clock | by_officer | by_earlier_build

test "with any dates, from any build, the tanks match the model's in the order done" {
  var rng = random.new(each(1..=200)), book = Book.new(), standing = List<Standing>()
  for name in names { _ = book.record(entry(:add_tank(name, capacity))) }

  for _ in 0..60 {
    given = draw_step(edit rng)
    dating = Dating.all[rng.below(3)]
    step = if dating is :by_earlier_build { at_any_depth(given) } else { given }

    // Each date is anywhere in half an hour around the start of 1970.
    minute = rng.below(30) - 15
    date = Moment.from_seconds(minute * 60 + rng.below(60))
    made = Entry(
      operation_for(given),
      entered_at: if dating is :by_clock { date } else { Moment.epoch() + 1h },
      performed_at: if dating is :by_clock { none } else { date },
      build: if dating is :by_earlier_build { :earlier } else { :current },
    )

    var new = dated(book.next_number(), step, minute)
    if dating is not :by_officer { new.done_at = earliest_turn(standing, step, minute) }

    is_accepted = {
      _ = if dating is :by_earlier_build { book.record(made) } else { book.enter(made, true) }
      true
    } catch _ {
      false
    }

    worked = work_out(standing + [new], new.number)
    expect is_accepted == (worked is not none)
    tanks = worked?.tanks else continue
    standing.push(new)
    check_tanks(book, tanks)
  }
}
