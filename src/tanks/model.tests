// A plain model of three tanks and their book, for other tests to compare the program with. It
// shares no code with the program, so that one slip can't change both.
pub module

import random
import ./operations { Amount, Name, Operation, Position }

// The tanks are few and small, so that steps often fill, empty and mix them.
pub type TankIndex = Int where 0 <= it <= 2
pub type SmallAmount = Int where 1 <= it <= 60

// About half of the exchanges are shallow.
pub type Depth = Int where 1 <= it <= 400

pub type Step =
  | take_coastal(TankIndex, SmallAmount)
  | take_fresh(TankIndex, SmallAmount)
  | transfer(TankIndex, TankIndex, SmallAmount)
  | exchange(TankIndex, SmallAmount?, Depth)
  | discharge(TankIndex, SmallAmount)

pub const names: List<Name> = ["A", "B", "C"]
pub const capacity = 100

// Each tank is [coastal, exchanged, fresh].
pub type Tanks = [[Int; 3]; 3]

// The tanks that a step names.
pub fn tanks_of(step: Step) -> List<Int> {
  match step {
    :transfer(source, destination, _) => [source, destination]
    :take_coastal(tank, _) | :take_fresh(tank, _) | :discharge(tank, _) => [tank]
    :exchange(tank, _, _) => [tank]
  }
}

pub fn share_a_tank(a: Step, b: Step) -> Bool { tanks_of(a).any(tank => tanks_of(b).has(tank)) }

pub fn operation_for(step: Step) -> Operation {
  match step {
    :take_coastal(tank, amount) => :uptake(names[tank], amount, :coastal, "Santos")
    :take_fresh(tank, amount) => :uptake(names[tank], amount, :generator, "Santos")
    :transfer(source, destination, amount) => :transfer(names[source], names[destination], amount)
    :exchange(tank, amount, depth) => {
      :exchange(
        names[tank],
        amount.map(kg => Amount(kg)),
        Position { latitude: 0, longitude: 0 },
        depth,
      )
    }
    :discharge(tank, amount) => :discharge(names[tank], amount, "Hull")
  }
}

// What an earlier build took a step to be. To it, every exchange was deep enough.
pub fn at_any_depth(step: Step) -> Step {
  if step is :exchange(tank, part, _) { :exchange(tank, part, 400) } else { step }
}

const depths: List<Depth> = [12, 199, 200, 400]

pub fn draw_step(edit rng: random.Rng) -> Step {
  tank = rng.below(3)
  kg = 1 + rng.below(40)
  match rng.below(7) {
    0 => :take_coastal(tank, kg)
    1 => :take_fresh(tank, kg)
    2 => :exchange(tank, if rng.below(4) == 0 { none } else { kg }, depths[rng.below(4)])
    3 | 4 => :discharge(tank, kg)
    else => :transfer(tank, rng.below(3), kg)
  }
}

// A plain model, from SPEC.md and NOTES.md. It returns false for a step that has to be refused.
pub fn model_step(edit tanks: Tanks, step: Step, capacities: [Int; 3] = [capacity; 3]) -> Bool {
  before = tanks
  levels = tanks.map(tank => tank.sum())
  match step {
    :take_coastal(tank, amount) => {
      if levels[tank] + amount > capacities[tank] { return false }
      tanks[tank][0] += amount
    }
    :take_fresh(tank, amount) => {
      if levels[tank] + amount > capacities[tank] { return false }
      tanks[tank][2] += amount
    }
    :transfer(source, destination, amount) => {
      if source == destination or amount > levels[source] { return false }
      if levels[destination] + amount > capacities[destination] { return false }
      for origin, held in before[source] {
        tanks[source][origin] -= held * amount / levels[source]
        tanks[destination][origin] += held * amount / levels[source]
      }
    }
    :exchange(tank, part, depth) => {
      amount: Int = part else levels[tank]
      if amount == 0 or amount > levels[tank] { return false }
      for origin, held in before[tank] {
        tanks[tank][origin] -= held * amount / levels[tank]
        tanks[tank][if depth < 200 { 0 } else { 1 }] += held * amount / levels[tank]
      }
    }
    :discharge(tank, amount) => {
      if amount > levels[tank] { return false }

      // Lay the water out by origin, and take kilograms at even steps from the coastal end.
      [coastal, exchanged, _] = before[tank]
      for taken in 0..amount {
        at = taken * levels[tank] / amount
        origin = if at < coastal { 0 } else if at < coastal + exchanged { 1 } else { 2 }
        tanks[tank][origin] -= 1
      }
    }
  }

  true
}

// The step with a smaller amount, or none if that leaves nothing.
fn cut_by(step: Step, cut: Int) -> Step? {
  match step {
    :take_coastal(tank, kg) => :take_coastal(tank, try SmallAmount.of(kg - cut))
    :take_fresh(tank, kg) => :take_fresh(tank, try SmallAmount.of(kg - cut))
    :transfer(source, destination, kg) =>
      :transfer(source, destination, try SmallAmount.of(kg - cut))
    :exchange(tank, some(kg), depth) => :exchange(tank, try SmallAmount.of(kg - cut), depth)
    :exchange(_, none, _) => step
    :discharge(tank, kg) => :discharge(tank, try SmallAmount.of(kg - cut))
  }
}

// A step as the book is worked out. Unless it's the new one, it's cut by the least that lets it be
// done, up to 10 kg. A tank with no capacity is gone.
fn redo_step(edit tanks: Tanks, step: Step, is_new: Bool, capacities: [Int; 3]) -> Bool {
  if tanks_of(step).any(tank => capacities[tank] == 0) { return false }
  for cut in 0..=(if is_new { 0 } else { 10 }) {
    rest = cut_by(step, cut) else return true
    if model_step(edit tanks, rest, capacities) { return true }
  }

  false
}

// A step that stands in the book. Its times are in whatever unit the test likes. Ties go by rank,
// which is its number, or for a correction, the rank of the entry that it strikes out.
pub data Standing { number: Int, step: Step, date: Int, done_at: Int, rank: Int }

// An entry that counts as done at its date, and corrects nothing.
pub fn dated(number: Int, step: Step, date: Int) -> Standing {
  Standing { number, step, date, done_at: date, rank: number }
}

// The earliest time from `date` on at which a step would follow all that stand on its tanks.
pub fn earliest_turn(standing: [Standing], step: Step, date: Int) -> Int {
  var earliest = date
  for entry in standing {
    if share_a_tank(entry.step, step) { earliest = max(earliest, entry.done_at) }
  }

  earliest
}

pub fn in_order_done(standing: [Standing]) -> List<Standing> {
  standing.sorted_by(entry => (entry.done_at, entry.rank))
}

// What the tanks held on either side of an entry.
pub data Redone { entry: Standing, was: Tanks, now: Tanks }

pub data WorkedOut { tanks: Tanks, entries: List<Redone> }

// Does the standing entries again from empty tanks, in the order done, unless one is impossible.
// `new` is the number of the one that's being entered.
pub fn work_out(
  standing: [Standing],
  new: Int? = none,
  capacities: [Int; 3] = [capacity; 3],
) -> WorkedOut? {
  var tanks: Tanks = [[0; 3]; 3], entries = List<Redone>()
  for entry in in_order_done(standing) {
    was = tanks
    if not redo_step(edit tanks, entry.step, entry.number == new, capacities) { return none }
    entries.push(Redone { entry, was, now: tanks })
  }

  WorkedOut { tanks, entries }
}
