// Whole voyages through the command and its files, with crashes and checkpoints on the way. After
// each turn, the printed book has to be the one that the plain model gives, word for word.
import random
import server/scenarios
import tanks/model {
  Standing, Step, Tanks, capacity, draw_step, earliest_turn, in_order_done, names, share_a_tank,
  tanks_of, work_out,
}
import ./scenes {
  ballast, check_tanks, command_for, cut_power, lines_in_checkpoint, set_clock, with_no_book,
}

// An entry makes about 15 changes to the disk, and 40 with a recovery and a checkpoint.
type Changes = Int where 0 <= it <= 45
type Failing = Int where 1 <= it <= 6
type Seed = Int where 0 <= it <= 9

// Each comes after that many changes. A power cut that's too late for the command follows it.
type Mishap = killed(Changes) | power_cut(Changes, Seed) | bad_disk(Changes, Failing)
type Mishaps = List<Mishap> where it.size <= 3
type MinutesAgo = Int where 0 <= it <= 20

// Each names the line that's this many before the last.
type Mend = strike(LinesBack) | correct(LinesBack)
type LinesBack = Int where 0 <= it <= 9

data Turn {
  step: Step,
  behind: MinutesAgo?,   // The ship's clock is slow for this turn.
  ago: MinutesAgo?,      // The entry has --at,
  says_late: Bool,       // and may have --late too.
  mend: Mend?,           // A strike has no use for the step or the time.
  mishaps: Mishaps,      // The officer gives the entry once for each of these,
  is_given_again: Bool,  // and may then give it in peace, or else just looks at the book.
  is_cut_after: Bool,    // The power then fails, which leaves the next turn a recovery to do.
  is_wordy: Bool,        // The place has a long name, which brings on a checkpoint.
}

type Turns = List<Turn> where it.size <= 12

fn in_words(water: [Int]) -> Text {
  "{water.sum()} kg ({water[0]} coastal, {water[1]} exchanged, {water[2]} fresh)"
}

// What happened to an accepted step's water.
fn water_row(step: Step, was: Tanks, now: Tanks) -> Text {
  match step {
    :take_coastal(tank, _) | :take_fresh(tank, _) =>
      "took up {in_words(lost(now[tank], was[tank]))}"
    :transfer(source, _, _) => "moved {in_words(lost(was[source], now[source]))}"
    :exchange(tank, part, _) => {
      level = was[tank].sum()
      if part is some(kg) and kg < level {
        "replaced {in_words(was[tank].map(held => held * kg / level))}"
      } else {
        "replaced {in_words(was[tank])}"
      }
    }
    :discharge(tank, _) => "released {in_words(lost(was[tank], now[tank]))}"
  }
}

fn warning_row(step: Step, was: Tanks) -> Str {
  if not (step is :discharge(tank, _) and was[tank][0] > 0) { return "" }
  "    WARNING: this released coastal water that was never exchanged\n"
}

fn heading(step: Step, place: Str) -> Text {
  match step {
    :take_coastal(tank, kg) => "Uptake of {kg} kg into {names[tank]} at {place}"
    :take_fresh(tank, kg) => "Uptake of {kg} kg from the generator into {names[tank]} at {place}"
    :transfer(source, destination, kg) =>
      "Transfer of {kg} kg from {names[source]} to {names[destination]}"
    :exchange(tank, part, depth) => {
      amount = if part is some(kg) { "{kg} kg" } else { "all the water" }
      "Exchange of {amount} in {names[tank]} at 12 N 34 W, depth {depth} m"
    }
    :discharge(tank, kg) => "Discharge of {kg} kg from {names[tank]} at {place}"
  }
}

// What would follow from a new entry: the row that the book would last have given each entry's
// water, by its number, and the rows of figures that the new line should have.
data Outcome { standing: List<Standing>, tanks: Tanks, water: Map<Int, Text>, rows: Text }

// Returns none if the new entry, or one that stands, would be impossible.
fn Voyage.outcome(self, new: Standing?, struck: Standing?) -> Outcome? {
  var standing = @standing.filter(entry => entry.number != struck?.number), named = List<Int>()
  if new is some(entry) { standing.push(entry) }
  for changed in [new, struck] {
    if changed is some(entry) { named += tanks_of(entry.step) }
  }

  worked = try work_out(standing, new?.number)
  var water = Map<Int, Text>(), rows = "", revised = ""
  for redone in worked.entries {
    Standing { number, step, .. } = redone.entry
    row = water_row(step, redone.was, redone.now)
    if number == new?.number {
      rows = own_rows(step, redone.was, redone.now)
    } else if row != @water.get(number) {
      revised += "    entry {number} now {row}\n{warning_row(step, redone.was)}"
      named += tanks_of(step)
    }

    water[number] = row
  }

  rows += revised
  is_late =
    new is some(entry) and earliest_turn(@standing, entry.step, entry.done_at) > entry.done_at
  if is_late or struck is not none {
    for tank, name in names {
      if named.has(tank) {
        rows += "    {name} now holds {in_words(worked.tanks[tank])}\n"
      }
    }
  }

  Outcome { standing, tanks: worked.tanks, water, rows }
}

// The figures and warnings that a step has on its own line.
fn own_rows(step: Step, was: Tanks, now: Tanks) -> Text {
  var rows = "    {water_row(step, was, now)}\n"
  for tank in tanks_of(step) { rows += "    {names[tank]} holds {in_words(now[tank])}\n" }
  if step is :exchange(_, _, depth) and depth < 200 {
    rows += "    WARNING: the depth was less than 200 m, so the water taken in is coastal\n"
  }

  rows + warning_row(step, was)
}

// The first entry on its tanks that the new one would move past, from where the struck one was or
// else from the end of the book.
fn first_passed(standing: [Standing], new: Standing, struck: Standing?) -> Standing? {
  before = in_order_done(standing)
  others = before.filter(entry => entry.number != struck?.number)
  from = before.find_where(entry => entry.number == struck?.number) else before.size
  to = in_order_done(others + [new]).find(new) else panic("it was just added")
  others[min(from, to)..max(from, to)].first_where(entry => share_a_tank(entry.step, new.step))
}

fn lost(was: [Int; 3], now: [Int; 3]) -> [Int; 3] {
  [was[0] - now[0], was[1] - now[1], was[2] - now[2]]
}

// What the officer can tell from one try at an entry.
type Told = recorded | not_recorded | nothing

fn try_entry(command: Str, mishap: Mishap) -> Told {
  ship = scenarios.main_host()
  earlier_changes = ship.edit_disk(disk => {
    match mishap {
      :killed(after) => disk.snapshot_at = after
      :power_cut(after, _) => disk.power_loss_after = after
      :bad_disk(after, failing) =>
        disk.failing_changes = List.filled(1, Int(after)) + List.filled(failing - 1, 0)
    }

    disk.changes_tried
  })

  exit_code = ballast(command).exit_code
  expect exit_code is 0 | 1 | 3 | 4
  changes = ship.edit_disk(disk => disk.changes_tried) - earlier_changes

  // The simulated command runs on after a crash, but nobody would have seen what it said.
  match mishap {
    :killed(after) => {
      ship.edit_disk(disk => {
        disk = disk.at_snapshot()
        disk.snapshot_at = -1
      })

      if changes > after { return :nothing }
    }
    :power_cut(after, seed) => {
      cut_power(seed)
      if changes > after { return :nothing }
    }
    :bad_disk(_, _) => ship.edit_disk(disk => disk.failing_changes.clear())
  }

  match exit_code {
    0 => :recorded
    4 => :nothing
    else => :not_recorded
  }
}

// The book as the model has it, and how often the voyage has met each of the hard cases.
type Voyage {
  tanks: Tanks = [[0; 3]; 3],
  standing: List<Standing> = [],
  water: Map<Int, Text> = Map(),
  lines: List<Text> = [],
  kept_unseen: Int = 0,
  lost_unseen: Int = 0,
  refused_as_late: Int = 0,
  checkpoints: Set<Int> = Set(),  // how many lines each one held
}

fn clock_at(minute: Int) -> Text { "{(minute / 60).zero_pad(2)}:{(minute % 60).zero_pad(2)}" }

fn Voyage.book(self) -> Text { @lines.join("") }

// The last row of a confirmation, which is the first of the line that it strikes out.
fn Voyage.struck_row(self, target: Int?) -> Text {
  number = target else return ""
  "Struck out: {@lines[number - 1].lines()[0]}\n"
}

// A turn's command, the rows that its line starts with, and the entry that it adds to the model.
data Plan { command: Text, top: Text, new: Standing? }

fn plan_step(turn: Turn, number: Int, now: Int, target: Int?, standing: [Standing]) -> Plan {
  place = if turn.is_wordy { "x".repeat(9000) } else { "Hull" }
  struck = standing.first_where(entry => entry.number == target)
  date = if turn.ago is some(ago) { now - ago } else { struck?.date else now }
  earliest = earliest_turn(standing, turn.step, date)
  minute = if turn.ago is none { struck?.done_at else earliest } else { date }
  var command = command_for(turn.step, place)
  var top = "{number}. 2027-04-01 {clock_at(date)} UTC  {heading(turn.step, place)}\n"
  if minute > date {
    top += "    WARNING: this counts as done at 2027-04-01 {clock_at(minute)} UTC until it's "
      + "corrected with --at\n"
  }

  if turn.ago is not none { command += " --at 2027-04-01T{clock_at(minute)}:00Z" }
  if turn.ago is not none and turn.says_late { command += " --late" }
  if turn.ago is not none or target is not none {
    top += "    entered 2027-04-01 {clock_at(now)} UTC\n"
  }

  if target is some(corrected) {
    command += " --corrects {corrected} --reason typo"
    top += "    corrects entry {corrected}: typo\n"
  }

  Plan {
    command,
    top,
    new: Standing {
      number,
      date,
      done_at: minute,
      rank: struck?.rank else number,
      step: turn.step,
    },
  }
}

fn plan_strike(number: Int, now: Int, target: Int) -> Plan {
  Plan {
    command: "strike {target} --reason twice",
    top: "{number}. 2027-04-01 {clock_at(now)} UTC  Entry {target} struck out: twice\n",
    new: none,
  }
}

// The first turn is an hour into the day, so that a late entry is on the same date.
fn Voyage.take_turn(edit self, turn: Turn, turns_taken: Int) {
  now = 60 + turns_taken - (turn.behind else 0)
  set_clock("2027-04-01T{clock_at(now)}:30Z")
  number = @lines.size + 1

  // The tanks' own entries are left to tanks/striking.tests.
  target = turn.mend.map(mend => match mend {
    :strike(back) | :correct(back) => max(@lines.size - back, names.size + 1)
  })

  struck: Standing? = @standing.filter(entry => entry.number == target).first()
  plan = if turn.mend is some(:strike(_)) and target is some(mistaken) {
    plan_strike(number, now, mistaken)
  } else {
    plan_step(turn, number, now, target, @standing)
  }

  command = "{plan.command} --entry {number}"
  var outcome: Outcome? = none, passed: Standing? = none
  if struck?.number == target {
    if plan.new is some(new) and not turn.says_late {
      passed = first_passed(@standing, new, struck)
    }

    if passed is none { outcome = @outcome(plan.new, struck) }
  }

  is_allowed = outcome is not none
  line = if outcome is some(allowed) { plan.top + allowed.rows } else { "" }

  var told = turn.mishaps.map(mishap => try_entry(command, mishap))
  if turn.is_given_again or told.is_empty() {
    result = ballast(command)
    expect result.exit_code == if is_allowed { 0 } else { 1 }
    expect result.stdout.ends_with(if is_allowed { line + @struck_row(target) } else { "" })
    expect result.stderr.contains("--late") == (passed is not none)
    if passed is some(entry) {
      expect result.stderr.contains("refused: entry {entry.number} is on the same tank")
      expect result.stderr.contains("{clock_at(entry.done_at)} UTC") == (entry.done_at > entry.date)
      @refused_as_late += 1
    }

    told.push(if is_allowed { :recorded } else { :not_recorded })
  }

  // Reading syncs the log, and would hide an entry that was confirmed too soon.
  if turn.is_given_again { cut_power(0) }
  printed = ballast("book")
  expect printed.exit_code == 0

  is_kept = if told.has(:recorded) {
    true
  } else if is_allowed and told.has(:nothing) {
    was_kept = printed.stdout != @book()
    if was_kept { @kept_unseen += 1 } else { @lost_unseen += 1 }
    was_kept
  } else {
    false
  }

  if is_kept {
    kept = outcome else panic("the book has an entry that the model refuses")
    @tanks = kept.tanks
    @standing = kept.standing
    @water = kept.water
    @lines.push(line)
    if target is some(mistaken) { @lines[mistaken - 1] += "    STRUCK OUT by entry {number}\n" }
  }

  expect printed.stdout == @book()
  if lines_in_checkpoint(@lines.size) is some(count) { @checkpoints.add(count) }
  if turn.is_cut_after { cut_power(0) }
}

// The tanks start with mixed water, so that even a short voyage has steps that are accepted.
const loading: List<Step> = [:take_coastal(0, 37), :take_fresh(0, 23), :take_coastal(1, 50)]

fn sail(turns: [Turn]) -> Voyage {
  var voyage = Voyage {}
  set_clock("2027-03-31T12:00:30Z")
  for name in names {
    expect ballast("add-tank {name} {capacity}kg").exit_code == 0
    voyage.lines.push(
      "{voyage.lines.size + 1}. 2027-03-31 12:00 UTC  New tank {name}, with a capacity of "
        + "{capacity} kg\n    {name} holds {in_words([0, 0, 0])}\n"
    )
  }

  calm = loading.map(step => Turn {
    step,
    behind: none,
    ago: none,
    says_late: false,
    mend: none,
    mishaps: [],
    is_given_again: false,
    is_cut_after: false,
    is_wordy: false,
  })

  for index, turn in calm + turns { voyage.take_turn(turn, index) }

  cut_power(0)
  expect ballast("book").stdout == voyage.book()
  check_tanks(voyage.tanks)
  voyage
}

test "a voyage with crashes matches the plain model" (turns: Turns) with scenarios {
  set_time_limit(120s)
  with_no_book(() => { _ = sail(turns) })
}

fn draw_mishap(edit rng: random.Rng) -> Mishap {
  after = rng.below(if rng.below(2) == 0 { 17 } else { 46 })
  match rng.below(3) {
    0 => :killed(after)
    1 => :power_cut(after, rng.below(10))
    else => :bad_disk(after, 1 + rng.below(6))
  }
}

fn draw_mend(edit rng: random.Rng) -> Mend? {
  match rng.below(7) {
    0 => :strike(rng.below(10))
    1 | 2 => :correct(rng.below(10))
    else => none
  }
}

// Generated voyages are short, and nothing says that they reach the hard cases. These do.
test "a long voyage matches it through several checkpoints" with scenarios {
  set_time_limit(120s)
  var rng = random.new(each(1..=6))
  has_mends = each(false, true)

  // The last turns all have --at, and half of them lack --late.
  turns = List.filled_by(190, index => Turn {
    step: draw_step(edit rng),
    behind: if index % 5 == 2 { index % 21 } else { none },
    ago: if rng.below(3) == 0 or index >= 150 { rng.below(21) } else { none },
    says_late: index < 150 or index % 2 == 0,
    mend: if has_mends and index % 10 != 0 { draw_mend(edit rng) } else { none },
    mishaps: List.filled_by(rng.below(4), _ => draw_mishap(edit rng)),
    is_given_again: rng.below(3) == 0,
    is_cut_after: rng.below(3) == 0,
    is_wordy: index % 10 == 0,
  })

  with_no_book(() => {
    voyage = sail(turns)
    expect voyage.lines.size >= 50 and voyage.checkpoints.size >= 3
    expect voyage.kept_unseen > 0 and voyage.lost_unseen > 0 and voyage.refused_as_late > 0
    expect voyage.book().count("\n    entry ") >= 10
    expect voyage.book().contains("WARNING: the depth")
    expect voyage.book().contains("WARNING: this counts as done")
    if has_mends {
      expect voyage.book().count("struck out: ") >= 3 and voyage.book().count("corrects entry") >= 3
    }
  })
}
