// Whole voyages through the command and its files, with crashes and checkpoints on the way. After
// each turn, the printed book has to be the one that the plain model gives, word for word.
import random
import server/scenarios
import tanks/model { Step, Tanks, capacity, draw_step, model_step, names }
import ./scenes {
  ballast, check_tanks, command_for, cut_power, lines_in_checkpoint, set_clock, with_no_book,
}

// An entry makes about 15 changes to the disk, and 40 with a recovery and a checkpoint.
type Changes = Int where 0 <= it <= 45
type Failing = Int where 1 <= it <= 6
type Seed = Int where 0 <= it <= 9

// Each comes after that many changes. A power cut that's too late for the command follows it.
type Mishap = killed(Changes) | power_cut(Changes, Seed) | bad_disk(Changes, Failing)
type Mishaps = List<Mishap> where it.size <= 3

data Turn {
  step: Step,
  mishaps: Mishaps,      // The officer gives the entry once for each of these,
  is_given_again: Bool,  // and may then give it in peace, or else just looks at the book.
  is_cut_after: Bool,    // The power then fails, which leaves the next turn a recovery to do.
  is_wordy: Bool,        // The place has a long name, which brings on a checkpoint.
}

type Turns = List<Turn> where it.size <= 12

fn in_words(water: [Int]) -> Text {
  "{water.sum()} kg ({water[0]} coastal, {water[1]} exchanged, {water[2]} fresh)"
}

// What the book should say of an accepted step, after its number and date.
fn line_for(step: Step, place: Str, was: Tanks, now: Tanks) -> Text {
  var text = match step {
    :take_coastal(tank, kg) =>
      "Uptake of {kg} kg into {names[tank]} at {place}\n    took up {in_words([kg, 0, 0])}\n"
    :take_fresh(tank, kg) => {
      "Uptake of {kg} kg from the generator into {names[tank]} at {place}\n"
        + "    took up {in_words([0, 0, kg])}\n"
    }
    :transfer(source, destination, kg) => {
      "Transfer of {kg} kg from {names[source]} to {names[destination]}\n"
        + "    moved {in_words(lost(was[source], now[source]))}\n"
    }
    :exchange(tank, part) => {
      level = was[tank].sum()
      amount = if part is some(kg) { "{kg} kg" } else { "all the water" }
      replaced = was[tank].map(held => held * (part else level) / level)
      "Exchange of {amount} in {names[tank]} at 12 N 34 W, depth 560 m\n"
        + "    replaced {in_words(replaced)}\n"
    }
    :discharge(tank, kg) => {
      "Discharge of {kg} kg from {names[tank]} at {place}\n"
        + "    released {in_words(lost(was[tank], now[tank]))}\n"
    }
  }

  named: List<Int> = match step {
    :transfer(source, destination, _) => [source, destination]
    :take_coastal(tank, _) | :take_fresh(tank, _) | :discharge(tank, _) => [tank]
    :exchange(tank, _) => [tank]
  }

  for tank in named { text += "    {names[tank]} holds {in_words(now[tank])}\n" }
  if step is :discharge(tank, _) and was[tank][0] > 0 {
    text += "    WARNING: this released coastal water that was never exchanged\n"
  }

  text
}

fn lost(was: [Int; 3], now: [Int; 3]) -> [Int; 3] {
  [was[0] - now[0], was[1] - now[1], was[2] - now[2]]
}

// What the officer can tell from one try at an entry.
type Told = recorded | not_recorded | nothing

fn try_entry(command: Str, mishap: Mishap) -> Told {
  ship = scenarios.main_host()
  earlier_changes = ship.edit_disk(disk => {
    match mishap {
      :killed(after) => disk.snapshot_at = after
      :power_cut(after, _) => disk.power_loss_after = after
      :bad_disk(after, failing) =>
        disk.failing_changes = List.filled(1, Int(after)) + List.filled(failing - 1, 0)
    }

    disk.changes_tried
  })

  exit_code = ballast(command).exit_code
  expect exit_code is 0 | 1 | 3 | 4
  changes = ship.edit_disk(disk => disk.changes_tried) - earlier_changes

  // The simulated command runs on after a crash, but nobody would have seen what it said.
  match mishap {
    :killed(after) => {
      ship.edit_disk(disk => {
        disk = disk.at_snapshot()
        disk.snapshot_at = -1
      })

      if changes > after { return :nothing }
    }
    :power_cut(after, seed) => {
      cut_power(seed)
      if changes > after { return :nothing }
    }
    :bad_disk(_, _) => ship.edit_disk(disk => disk.failing_changes.clear())
  }

  match exit_code {
    0 => :recorded
    4 => :nothing
    else => :not_recorded
  }
}

// The book as the model has it, and how often the voyage has met each of the hard cases.
type Voyage {
  tanks: Tanks = [[0; 3]; 3],
  book: Text = "",
  entries: Int = 0,
  kept_unseen: Int = 0,
  lost_unseen: Int = 0,
  checkpoints: Set<Int> = Set(),  // how many lines each one held
}

fn Voyage.take_turn(edit self, turn: Turn, clock: Str) {
  set_clock("2027-04-01T{clock}:30Z")
  place = if turn.is_wordy { "x".repeat(9000) } else { "Hull" }
  number = @entries + 1
  command = "{command_for(turn.step, place)} --entry {number}"

  var after = @tanks
  is_allowed = model_step(edit after, turn.step)
  line = if is_allowed {
    "{number}. 2027-04-01 {clock} UTC  {line_for(turn.step, place, @tanks, after)}"
  } else {
    ""
  }

  var told = turn.mishaps.map(mishap => try_entry(command, mishap))
  if turn.is_given_again or told.is_empty() {
    result = ballast(command)
    expect result.exit_code == if is_allowed { 0 } else { 1 }
    expect result.stdout.ends_with(line)
    told.push(if is_allowed { :recorded } else { :not_recorded })
  }

  // Reading syncs the log, and would hide an entry that was confirmed too soon.
  if turn.is_given_again { cut_power(0) }
  printed = ballast("book")
  expect printed.exit_code == 0

  is_kept = if told.has(:recorded) {
    true
  } else if is_allowed and told.has(:nothing) {
    was_kept = printed.stdout != @book
    if was_kept { @kept_unseen += 1 } else { @lost_unseen += 1 }
    was_kept
  } else {
    false
  }

  if is_kept {
    expect is_allowed
    @tanks = after
    @book += line
    @entries = number
  }

  expect printed.stdout == @book
  if lines_in_checkpoint(@entries) is some(count) { @checkpoints.add(count) }
  if turn.is_cut_after { cut_power(0) }
}

// The tanks start with mixed water, so that even a short voyage has steps that are accepted.
const loading: List<Step> = [:take_coastal(0, 37), :take_fresh(0, 23), :take_coastal(1, 50)]

fn sail(turns: [Turn]) -> Voyage {
  var voyage = Voyage {}
  set_clock("2027-03-31T12:00:30Z")
  for name in names {
    expect ballast("add-tank {name} {capacity}kg").exit_code == 0
    voyage.entries += 1
    voyage.book += "{voyage.entries}. 2027-03-31 12:00 UTC  New tank {name}, with a capacity of "
      + "{capacity} kg\n    {name} holds {in_words([0, 0, 0])}\n"
  }

  calm = loading.map(step => Turn {
    step,
    mishaps: [],
    is_given_again: false,
    is_cut_after: false,
    is_wordy: false,
  })

  for minute, turn in calm + turns {
    voyage.take_turn(turn, "{(minute / 60).zero_pad(2)}:{(minute % 60).zero_pad(2)}")
  }

  cut_power(0)
  expect ballast("book").stdout == voyage.book
  check_tanks(voyage.tanks)
  voyage
}

test "a voyage with crashes matches the plain model" (turns: Turns) with scenarios {
  set_time_limit(120s)
  with_no_book(() => { _ = sail(turns) })
}

fn draw_mishap(edit rng: random.Rng) -> Mishap {
  after = rng.below(if rng.below(2) == 0 { 17 } else { 46 })
  match rng.below(3) {
    0 => :killed(after)
    1 => :power_cut(after, rng.below(10))
    else => :bad_disk(after, 1 + rng.below(6))
  }
}

// Generated voyages are short, and nothing says that they reach the hard cases. These do.
test "a long voyage matches it through several checkpoints" with scenarios {
  set_time_limit(120s)
  var rng = random.new(each(1..=6))
  turns = List.filled_by(150, index => Turn {
    step: draw_step(edit rng),
    mishaps: List.filled_by(rng.below(4), _ => draw_mishap(edit rng)),
    is_given_again: rng.below(3) == 0,
    is_cut_after: rng.below(3) == 0,
    is_wordy: index % 10 == 0,
  })

  with_no_book(() => {
    voyage = sail(turns)
    expect voyage.entries >= 50 and voyage.checkpoints.size >= 3
    expect voyage.kept_unseen > 0 and voyage.lost_unseen > 0
  })
}
