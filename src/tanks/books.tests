import ./operations { Amount, Position }

fn entry(operation: Operation) -> Entry { Entry { operation, entered_at: Moment.epoch() } }

test "a line has its number, the water, and the soundings afterwards" {
  var book = Book.new()
  _ = book.record(entry(:add_tank("A", 1000)))
  _ = book.record(entry(:add_tank("B", 1000)))
  _ = book.record(entry(:uptake("A", 600, :coastal, "Santos")))
  expect book.record(entry(:transfer("A", "B", 601))) fails :too_little_water("A", 600)
  expect book.record(entry(:transfer("A", "B", 100))) == Line {
    number: 4,
    entry: entry(:transfer("A", "B", 100)),
    water: Mix { coastal: 100 },
    soundings: [
      Sounding { tank: "A", contents: Mix { coastal: 500 } },
      Sounding { tank: "B", contents: Mix { coastal: 100 } },
    ],
  }
}

// The tanks are few and small, so that steps often fill, empty and mix them.
type TankIndex = Int where 0 <= it <= 2
type SmallAmount = Int where 1 <= it <= 60

type Step =
  | take_coastal(TankIndex, SmallAmount)
  | take_fresh(TankIndex, SmallAmount)
  | transfer(TankIndex, TankIndex, SmallAmount)
  | exchange(TankIndex, SmallAmount?)
  | discharge(TankIndex, SmallAmount)

const names: List<Name> = ["A", "B", "C"]
const capacity = 100

fn Step.operation(self) -> Operation {
  match self {
    :take_coastal(tank, amount) => :uptake(names[tank], amount, :coastal, "Santos")
    :take_fresh(tank, amount) => :uptake(names[tank], amount, :generator, "Santos")
    :transfer(source, destination, amount) => :transfer(names[source], names[destination], amount)
    :exchange(tank, amount) => {
      :exchange(
        names[tank],
        amount.map(kg => Amount(kg)),
        Position { latitude: 0, longitude: 0 },
        4000,
      )
    }
    :discharge(tank, amount) => :discharge(names[tank], amount, "Hull")
  }
}

// A plain model, from SPEC.md and NOTES.md. Each tank is [coastal, exchanged, fresh]. It returns
// false for a step that has to be refused.
fn model_step(edit tanks: [[Int; 3]; 3], step: Step) -> Bool {
  before = tanks
  levels = tanks.map(tank => tank.sum())
  match step {
    :take_coastal(tank, amount) => {
      if levels[tank] + amount > capacity { return false }
      tanks[tank][0] += amount
    }
    :take_fresh(tank, amount) => {
      if levels[tank] + amount > capacity { return false }
      tanks[tank][2] += amount
    }
    :transfer(source, destination, amount) => {
      if source == destination or amount > levels[source] { return false }
      if levels[destination] + amount > capacity { return false }
      for origin, held in before[source] {
        tanks[source][origin] -= held * amount / levels[source]
        tanks[destination][origin] += held * amount / levels[source]
      }
    }
    :exchange(tank, part) => {
      amount: Int = part else levels[tank]
      if amount == 0 or amount > levels[tank] { return false }
      for origin, held in before[tank] {
        tanks[tank][origin] -= held * amount / levels[tank]
        tanks[tank][1] += held * amount / levels[tank]
      }
    }
    :discharge(tank, amount) => {
      if amount > levels[tank] { return false }

      // Lay the water out by origin, and take kilograms at even steps from the coastal end.
      [coastal, exchanged, _] = before[tank]
      for taken in 0..amount {
        at = taken * levels[tank] / amount
        origin = if at < coastal { 0 } else if at < coastal + exchanged { 1 } else { 2 }
        tanks[tank][origin] -= 1
      }
    }
  }

  true
}

test "the tanks match a plain model" (steps: List<Step>) {
  var book = Book.new(), model = [[0; 3]; 3], accepted = 0
  for name in names { _ = book.record(entry(:add_tank(name, capacity))) }

  for step in steps {
    is_accepted = {
      _ = book.record(entry(step.operation()))
      true
    } catch _ {
      false
    }

    expect is_accepted == model_step(edit model, step)
    if is_accepted { accepted += 1 }
    expect book.lines.size == names.size + accepted
    for index, name in names {
      contents = book.ship.tank(name).contents
      expect model[index] == [contents.coastal, contents.exchanged, contents.fresh]
    }
  }
}
