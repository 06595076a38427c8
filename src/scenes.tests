// Helpers for the tests that run the real main on a simulated machine.
import time
import server/scenarios { CommandResult, run_command }
import server/wal
import tanks/model { Step, Tanks, names }
import tanks/samples { at_sea }
import ./main

pub fn ballast(command: Str) -> CommandResult { run_command("book {command}") }

pub fn enter_all(commands: [Text]) {
  for command in commands { expect ballast(command).exit_code == 0 }
}

// The lines of a confirmation, without the entry's number and date.
pub fn confirmed(command: Str) -> List<Text> {
  result = ballast(command)
  expect result.exit_code == 0 and result.stdout.starts_with("Confirmed entry ")
  (_, some(rest)) = result.stdout.cut_text(" UTC  ") else panic("an entry has a date")
  rest.lines().map(line => Text(line.trim()))
}

pub fn refusal(message: Str) -> CommandResult {
  CommandResult { exit_code: 1, stderr: "ballast: refused: {message}\n" }
}

// The refusal of an entry whose --at is before the one with this number.
pub fn refused_as_before(number: Int) -> CommandResult {
  refusal(
    "entry {number} is on the same tank, and counts as done after this one. Check the date, and if "
      + "it's right, add --late"
  )
}

// The same, if that one counts as done later than its date.
pub fn refused_as_before_delayed(number: Int, done_at: Str) -> CommandResult {
  refusal(
    "entry {number} is on the same tank, and counts as done after this one. It counts as done at "
      + "{done_at} UTC, which is later than its date, so correct entry {number} with --at instead of "
      + "adding --late"
  )
}

// The command that exchanges a tank at 10.5 S 30 W.
pub fn exchange(tank: Str, depth: Int = 4200) -> Text {
  "exchange {tank} --lat {at_sea.latitude} --lon {at_sea.longitude} --depth {depth}"
}

// The ship's clock stands still unless a test moves it. Otherwise a command that's run again after
// a fault would rightly give its entry a later date than a run with no fault does.
pub fn with_no_book(scene: fn()) {
  scenarios.run(main.main, autostart: false, () => {
    scenarios.main_host().set_clock_speed(0)
    scene()
  })
}

pub const today = "2027-01-07T14:23:30Z"

// A book that has these entries, with the clock at `today`.
pub fn with_entries(commands: [Text], scene: fn()) {
  with_no_book(() => {
    set_clock(today)
    enter_all(commands)
    scene()
  })
}

// Tank 1P holds 200 t of coastal water and 100 t of fresh, and 1S is empty. That's four entries.
pub fn with_ship(scene: fn()) {
  commands: List<Text> = [
    "add-tank 1P 500t",
    "add-tank 1S 200t",
    "uptake 1P 200t --place Santos",
    "uptake 1P 100t --place Santos --generator",
  ]

  with_entries(commands, scene)
}

// The same uptakes were made on 1 and 3 January, and entry 5 then moved 90 t to 1S.
pub fn with_dated_ship(scene: fn()) {
  commands: List<Text> = [
    "add-tank 1P 500t",
    "add-tank 1S 200t",
    "uptake 1P 200t --place Santos --at 2027-01-01T00:00:00Z",
    "uptake 1P 100t --place Santos --generator --at 2027-01-03T00:00:00Z",
    "transfer 1P 1S 90t",
  ]

  with_entries(commands, scene)
}

// On the dated ship, this is before the uptake of fresh water, and changes what the transfer moved.
pub const late_discharge = "book discharge 1P 150t --place Hull --at 2027-01-02T00:00:00Z --late"

// The commands that show what a book has, for a check to compare.
pub const reads: List<Text> = ["book book", "book soundings"]

// The simulated clock only moves by whole milliseconds, so it can end up one short.
pub fn set_clock(date: Str) {
  moment = time.parse(date) else panic("the test's dates are valid")
  scenarios.move_clock(moment - Clock.now())
}

// The seed chooses which of the unsynced writes are lost or torn. With 0, all of them are lost.
pub fn cut_power(seed: Int) { scenarios.main_host().edit_disk(disk => disk.restart(seed)) }

// How many of the book's lines are in a checkpoint, if the log has one. A checkpoint is one record
// for many lines. The files' names don't show it, since a recovery also moves to the other file.
pub fn lines_in_checkpoint(line_count: Int) -> Int? {
  var record_count = 0
  scenarios.main_host().run_function(() => wal.read("book", "ballast", _ => {
    record_count += 1
    true
  }))

  if record_count < line_count { line_count - record_count + 1 } else { none }
}

pub fn command_for(step: Step, place: Str) -> Text {
  match step {
    :take_coastal(tank, kg) => "uptake {names[tank]} {kg}kg --place {place}"
    :take_fresh(tank, kg) => "uptake {names[tank]} {kg}kg --place {place} --generator"
    :transfer(source, destination, kg) => "transfer {names[source]} {names[destination]} {kg}kg"
    :exchange(tank, part, depth) => {
      amount = if part is some(kg) { " --amount {kg}kg" } else { "" }
      "exchange {names[tank]} --lat 12 --lon -34 --depth {depth}{amount}"
    }
    :discharge(tank, kg) => "discharge {names[tank]} {kg}kg --place {place}"
  }
}

// The kilograms in a table's second column.
fn amounts_in(table: Str) -> List<Int> {
  table.lines().filter_map(row => row.words().get(1)?.to_int())
}

// The tanks are saved apart from the lines, so the book could be right and these wrong.
pub fn check_tanks(tanks: Tanks) {
  expect amounts_in(ballast("soundings").stdout) == tanks.map(tank => tank.sum())
  for index, name in names {
    [coastal, exchanged, fresh] = tanks[index]
    level = coastal + exchanged + fresh
    expect amounts_in(ballast("mix {name}").stdout) == [coastal, exchanged, fresh, level]
    expect ballast("check-discharge {name} 1kg").exit_code
      == if level == 0 { 1 } else if coastal > 0 { 5 } else { 0 }
  }
}
