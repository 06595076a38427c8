// The rows that the printed book should have for the plain model's steps.
import tanks/model { Step, Tanks, names, tanks_of }

fn lost(was: [Int; 3], now: [Int; 3]) -> [Int; 3] {
  [was[0] - now[0], was[1] - now[1], was[2] - now[2]]
}

pub fn in_words(water: [Int]) -> Text {
  "{water.sum()} kg ({water[0]} coastal, {water[1]} exchanged, {water[2]} fresh)"
}

// What happened to an accepted step's water.
pub fn water_row(step: Step, was: Tanks, now: Tanks) -> Text {
  match step {
    :take_coastal(tank, _) | :take_fresh(tank, _) =>
      "took up {in_words(lost(now[tank], was[tank]))}"
    :transfer(source, _, _) => "moved {in_words(lost(was[source], now[source]))}"
    :exchange(tank, part, _) => {
      level = was[tank].sum()
      if part is some(kg) and kg < level {
        "replaced {in_words(was[tank].map(held => held * kg / level))}"
      } else {
        "replaced {in_words(was[tank])}"
      }
    }
    :discharge(tank, _) => "released {in_words(lost(was[tank], now[tank]))}"
  }
}

pub fn warning_row(step: Step, was: Tanks) -> Str {
  if not (step is :discharge(tank, _) and was[tank][0] > 0) { return "" }
  "    WARNING: this released coastal water that was never exchanged\n"
}

pub fn heading(step: Step, place: Str) -> Text {
  match step {
    :take_coastal(tank, kg) => "Uptake of {kg} kg into {names[tank]} at {place}"
    :take_fresh(tank, kg) => "Uptake of {kg} kg from the generator into {names[tank]} at {place}"
    :transfer(source, destination, kg) =>
      "Transfer of {kg} kg from {names[source]} to {names[destination]}"
    :exchange(tank, part, depth) => {
      amount = if part is some(kg) { "{kg} kg" } else { "all the water" }
      "Exchange of {amount} in {names[tank]} at 12 N 34 W, depth {depth} m"
    }
    :discharge(tank, kg) => "Discharge of {kg} kg from {names[tank]} at {place}"
  }
}

// The figures and warnings that a step has on its own line.
pub fn own_rows(step: Step, was: Tanks, now: Tanks) -> Text {
  var rows = "    {water_row(step, was, now)}\n"
  for tank in tanks_of(step) { rows += "    {names[tank]} holds {in_words(now[tank])}\n" }
  if step is :exchange(_, _, depth) and depth < 200 {
    rows += "    WARNING: the depth was less than 200 m, so the water taken in is coastal\n"
  }

  rows + warning_row(step, was)
}
