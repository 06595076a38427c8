// Whole voyages through the command and its files, with crashes and checkpoints on the way. After
// each turn, the printed book has to be the one that the plain model gives, word for word.
import random
import server/scenarios
import tanks/model {
  Standing, Step, Tanks, capacity, draw_step, earliest_turn, in_order_done, names, share_a_tank,
  tanks_of, work_out,
}
import ./mishaps { Mishap, Told, draw_mishap, try_entry }
import ./model_rows { heading, in_words, own_rows, warning_row, water_row }
import ./scenes {
  ballast, check_tanks, command_for, cut_power, lines_in_checkpoint, set_clock, with_no_book,
}

type Mishaps = List<Mishap> where it.size <= 3
type MinutesAgo = Int where 0 <= it <= 20

// Each names the line that's this many before the last.
type Mend = strike(LinesBack) | correct(LinesBack)
type LinesBack = Int where 0 <= it <= 9

data Turn {
  step: Step,
  behind: MinutesAgo?,   // The ship's clock is slow for this turn.
  ago: MinutesAgo?,      // The entry has --at,
  says_late: Bool,       // and may have --late too.
  mend: Mend?,           // A strike has no use for the step or the time.
  mishaps: Mishaps,      // The officer gives the entry once for each of these,
  is_given_again: Bool,  // and may then give it in peace, or else just looks at the book.
  is_cut_after: Bool,    // The power then fails, which leaves the next turn a recovery to do.
  is_wordy: Bool,        // The place has a long name, which brings on a checkpoint.
}

type Turns = List<Turn> where it.size <= 12

// The book as the model has it, and how often the voyage has met each of the hard cases.
type Voyage {
  tanks: Tanks = [[0; 3]; 3],
  standing: List<Standing> = [],
  water: Map<Int, Text> = Map(),
  lines: List<Text> = [],
  kept_unseen: Int = 0,
  lost_unseen: Int = 0,
  refused_as_late: Int = 0,
  checkpoints: Set<Int> = Set(),  // how many lines each one held
}

fn Voyage.book(self) -> Text { @lines.join("") }

// The first turn is an hour into the day, so that a late entry is on the same date.
fn Voyage.take_turn(edit self, turn: Turn, turns_taken: Int) {
  now = 60 + turns_taken - (turn.behind else 0)
  set_clock("2027-04-01T{clock_at(now)}:30Z")
  plan = @plan(turn, now)
  forecast = @forecast(plan, turn.says_late)

  var told = turn.mishaps.map(mishap => try_entry(plan.command, mishap))
  if turn.is_given_again or told.is_empty() { told.push(@enter_in_peace(plan, forecast)) }

  // Reading syncs the log, and would hide an entry that was confirmed too soon.
  if turn.is_given_again { cut_power(0) }
  @check_book(plan, forecast, told)
  if turn.is_cut_after { cut_power(0) }
}

fn clock_at(minute: Int) -> Text { "{(minute / 60).zero_pad(2)}:{(minute % 60).zero_pad(2)}" }

// What the officer means to enter.
data Plan {
  command: Text,
  top: Text,       // the rows that its line starts with
  new: Standing?,  // the entry that it adds to the model
  target: Int?,    // the number that it strikes out
}

fn Voyage.plan(self, turn: Turn, now: Int) -> Plan {
  // The tanks' own entries are left to tanks/striking.tests.
  match turn.mend {
    some(:strike(back)) => @plan_strike(now, max(@lines.size - back, names.size + 1))
    some(:correct(back)) => @plan_step(turn, now, max(@lines.size - back, names.size + 1))
    none => @plan_step(turn, now, target: none)
  }
}

fn Voyage.find(self, number: Int?) -> Standing? {
  @standing.filter(entry => entry.number == number).first()
}

fn Voyage.plan_step(self, turn: Turn, now: Int, target: Int?) -> Plan {
  number = @lines.size + 1
  place = if turn.is_wordy { "x".repeat(9000) } else { "Hull" }
  struck = @find(target)
  date = if turn.ago is some(ago) { now - ago } else { struck?.date else now }
  earliest = earliest_turn(@standing, turn.step, date)
  done_at = if turn.ago is none { struck?.done_at else earliest } else { date }
  var command = command_for(turn.step, place)
  var top = "{number}. 2027-04-01 {clock_at(date)} UTC  {heading(turn.step, place)}\n"
  if done_at > date {
    top += "    WARNING: this counts as done at 2027-04-01 {clock_at(done_at)} UTC until it's "
      + "corrected with --at\n"
  }

  if turn.ago is not none { command += " --at 2027-04-01T{clock_at(date)}:00Z" }
  if turn.ago is not none and turn.says_late { command += " --late" }
  if turn.ago is not none or target is not none {
    top += "    entered 2027-04-01 {clock_at(now)} UTC\n"
  }

  if target is some(corrected) {
    command += " --corrects {corrected} --reason typo"
    top += "    corrects entry {corrected}: typo\n"
  }

  new = Standing { number, step: turn.step, date, done_at, rank: struck?.rank else number }
  Plan { command: "{command} --entry {number}", top, new, target }
}

fn Voyage.plan_strike(self, now: Int, target: Int) -> Plan {
  number = @lines.size + 1
  Plan {
    command: "strike {target} --reason twice --entry {number}",
    top: "{number}. 2027-04-01 {clock_at(now)} UTC  Entry {target} struck out: twice\n",
    new: none,
    target,
  }
}

// What the model says will come of a plan.
type Forecast = accepted(Outcome) | needs_late(passed: Standing) | refused

fn Voyage.forecast(self, plan: Plan, says_late: Bool) -> Forecast {
  struck = @find(plan.target)
  if struck?.number != plan.target { return :refused }
  if plan.new is some(new)
      and not says_late
      and first_passed(@standing, new, struck) is some(passed) {
    return :needs_late(passed)
  }

  if @outcome(plan.new, struck) is some(outcome) { :accepted(outcome) } else { :refused }
}

// What would follow from a new entry: the row that the book would last have given each entry's
// water, by its number, and the rows of figures that the new line should have.
data Outcome { standing: List<Standing>, tanks: Tanks, water: Map<Int, Text>, rows: Text }

// Returns none if the new entry, or one that stands, would be impossible.
fn Voyage.outcome(self, new: Standing?, struck: Standing?) -> Outcome? {
  var standing = @standing.filter(entry => entry.number != struck?.number), named = List<Int>()
  if new is some(entry) { standing.push(entry) }
  for changed in [new, struck] {
    if changed is some(entry) { named += tanks_of(entry.step) }
  }

  worked = try work_out(standing, new?.number)
  var water = Map<Int, Text>(), rows = "", revised = ""
  for redone in worked.entries {
    Standing { number, step, .. } = redone.entry
    row = water_row(step, redone.was, redone.now)
    if number == new?.number {
      rows = own_rows(step, redone.was, redone.now)
    } else if row != @water.get(number) {
      revised += "    entry {number} now {row}\n{warning_row(step, redone.was)}"
      named += tanks_of(step)
    }

    water[number] = row
  }

  rows += revised
  is_late =
    new is some(entry) and earliest_turn(@standing, entry.step, entry.done_at) > entry.done_at
  if is_late or struck is not none {
    for tank, name in names {
      if named.has(tank) {
        rows += "    {name} now holds {in_words(worked.tanks[tank])}\n"
      }
    }
  }

  Outcome { standing, tanks: worked.tanks, water, rows }
}

// The first entry on its tanks that the new one would move past, from where the struck one was or
// else from the end of the book.
fn first_passed(standing: [Standing], new: Standing, struck: Standing?) -> Standing? {
  before = in_order_done(standing)
  others = before.filter(entry => entry.number != struck?.number)
  from = before.find_where(entry => entry.number == struck?.number) else before.size
  to = in_order_done(others + [new]).find(new) else panic("it was just added")
  others[min(from, to)..max(from, to)].first_where(entry => share_a_tank(entry.step, new.step))
}

// Gives the entry with no mishap, and checks the answer.
fn Voyage.enter_in_peace(edit self, plan: Plan, forecast: Forecast) -> Told {
  result = ballast(plan.command)
  expect result.exit_code == if forecast is :accepted(_) { 0 } else { 1 }
  expect result.stderr.contains("--late") == (forecast is :needs_late(_))
  match forecast {
    :accepted(outcome) => {
      expect result.stdout.ends_with(plan.top + outcome.rows + @struck_row(plan.target))
      :recorded
    }
    :needs_late(passed) => {
      expect result.stderr.contains("refused: entry {passed.number} is on the same tank")
      expect result.stderr.contains("{clock_at(passed.done_at)} UTC")
        == (passed.done_at > passed.date)
      @refused_as_late += 1
      :not_recorded
    }
    :refused => :not_recorded
  }
}

// The last row of a confirmation, which is the first of the line that it strikes out.
fn Voyage.struck_row(self, target: Int?) -> Text {
  number = target else return ""
  "Struck out: {@lines[number - 1].lines()[0]}\n"
}

// The book has to have the entry if the officer was told so, and may have it if told nothing.
fn Voyage.check_book(edit self, plan: Plan, forecast: Forecast, told: [Told]) {
  printed = ballast("book")
  expect printed.exit_code == 0

  var is_kept = told.has(:recorded)
  if not is_kept and told.has(:nothing) and forecast is :accepted(_) {
    is_kept = printed.stdout != @book()
    if is_kept { @kept_unseen += 1 } else { @lost_unseen += 1 }
  }

  if is_kept {
    :accepted(outcome) = forecast else panic("the book has an entry that the model refuses")
    @keep(plan, outcome)
  }

  expect printed.stdout == @book()
  if lines_in_checkpoint(@lines.size) is some(count) { @checkpoints.add(count) }
}

fn Voyage.keep(edit self, plan: Plan, outcome: Outcome) {
  @tanks = outcome.tanks
  @standing = outcome.standing
  @water = outcome.water
  @lines.push(plan.top + outcome.rows)
  if plan.target is some(mistaken) {
    @lines[mistaken - 1] += "    STRUCK OUT by entry {@lines.size}\n"
  }
}

// The tanks start with mixed water, so that even a short voyage has steps that are accepted.
const loading: List<Step> = [:take_coastal(0, 37), :take_fresh(0, 23), :take_coastal(1, 50)]

fn sail(turns: [Turn]) -> Voyage {
  var voyage = Voyage {}
  set_clock("2027-03-31T12:00:30Z")
  for name in names {
    expect ballast("add-tank {name} {capacity}kg").exit_code == 0
    voyage.lines.push(
      "{voyage.lines.size + 1}. 2027-03-31 12:00 UTC  New tank {name}, with a capacity of "
        + "{capacity} kg\n    {name} holds {in_words([0, 0, 0])}\n"
    )
  }

  calm = loading.map(step => Turn {
    step,
    behind: none,
    ago: none,
    says_late: false,
    mend: none,
    mishaps: [],
    is_given_again: false,
    is_cut_after: false,
    is_wordy: false,
  })

  for index, turn in calm + turns { voyage.take_turn(turn, index) }

  cut_power(0)
  expect ballast("book").stdout == voyage.book()
  check_tanks(voyage.tanks)
  voyage
}

test "a voyage with crashes matches the plain model" (turns: Turns) with scenarios {
  set_time_limit(120s)
  with_no_book(() => { _ = sail(turns) })
}

fn draw_mend(edit rng: random.Rng) -> Mend? {
  match rng.below(7) {
    0 => :strike(rng.below(10))
    1 | 2 => :correct(rng.below(10))
    else => none
  }
}

// Generated voyages are short, and nothing says that they reach the hard cases. These do.
test "a long voyage matches it through several checkpoints" with scenarios {
  set_time_limit(120s)
  var rng = random.new(each(1..=6))
  has_mends = each(false, true)

  // The last turns all have --at, and half of them lack --late.
  turns = List.filled_by(190, index => Turn {
    step: draw_step(edit rng),
    behind: if index % 5 == 2 { index % 21 } else { none },
    ago: if rng.below(3) == 0 or index >= 150 { rng.below(21) } else { none },
    says_late: index < 150 or index % 2 == 0,
    mend: if has_mends and index % 10 != 0 { draw_mend(edit rng) } else { none },
    mishaps: List.filled_by(rng.below(4), _ => draw_mishap(edit rng)),
    is_given_again: rng.below(3) == 0,
    is_cut_after: rng.below(3) == 0,
    is_wordy: index % 10 == 0,
  })

  with_no_book(() => {
    voyage = sail(turns)
    expect voyage.lines.size >= 50 and voyage.checkpoints.size >= 3
    expect voyage.kept_unseen > 0 and voyage.lost_unseen > 0 and voyage.refused_as_late > 0
    expect voyage.book().count("\n    entry ") >= 10
    expect voyage.book().contains("WARNING: the depth")
    expect voyage.book().contains("WARNING: this counts as done")
    if has_mends {
      expect voyage.book().count("struck out: ") >= 3 and voyage.book().count("corrects entry") >= 3
    }
  })
}
