import ./model { Step, capacity, model_step, names }
import ./operations { Amount, Position }

fn entry(operation: Operation) -> Entry { Entry { operation, entered_at: Moment.epoch() } }

test "a line has its number, the water, and the soundings afterwards" {
  var book = Book.new()
  _ = book.record(entry(:add_tank("A", 1000)))
  _ = book.record(entry(:add_tank("B", 1000)))
  _ = book.record(entry(:uptake("A", 600, :coastal, "Santos")))
  expect book.record(entry(:transfer("A", "B", 601))) fails :too_little_water("A", 600)
  expect book.record(entry(:transfer("A", "B", 100))) == Line {
    number: 4,
    entry: entry(:transfer("A", "B", 100)),
    water: Mix { coastal: 100 },
    soundings: [
      Sounding { tank: "A", contents: Mix { coastal: 500 } },
      Sounding { tank: "B", contents: Mix { coastal: 100 } },
    ],
  }
}

fn operation_for(step: Step) -> Operation {
  match step {
    :take_coastal(tank, amount) => :uptake(names[tank], amount, :coastal, "Santos")
    :take_fresh(tank, amount) => :uptake(names[tank], amount, :generator, "Santos")
    :transfer(source, destination, amount) => :transfer(names[source], names[destination], amount)
    :exchange(tank, amount) => {
      :exchange(
        names[tank],
        amount.map(kg => Amount(kg)),
        Position { latitude: 0, longitude: 0 },
        4000,
      )
    }
    :discharge(tank, amount) => :discharge(names[tank], amount, "Hull")
  }
}

test "the tanks match a plain model" (steps: List<Step>) {
  var book = Book.new(), tanks = [[0; 3]; 3], accepted = 0
  for name in names { _ = book.record(entry(:add_tank(name, capacity))) }

  for step in steps {
    is_accepted = {
      _ = book.record(entry(operation_for(step)))
      true
    } catch _ {
      false
    }

    expect is_accepted == model_step(edit tanks, step)
    if is_accepted { accepted += 1 }
    expect book.lines.size == names.size + accepted
    for index, name in names {
      contents = book.ship.tank(name).contents
      expect tanks[index] == [contents.coastal, contents.exchanged, contents.fresh]
    }
  }
}
