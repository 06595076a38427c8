// These tests run the real main on a simulated machine.
import server/scenarios { CommandResult, run_command }

fn ballast(command: Str) -> CommandResult { run_command("book {command}") }

fn refusal(message: Str) -> CommandResult {
  CommandResult { exit_code: 1, stderr: "ballast: refused: {message}\n" }
}

fn with_no_book(scene: fn()) { scenarios.run(main, autostart: false, scene) }

// Tank 1P holds 200 t of coastal water and 100 t of fresh, and 1S is empty. That's four entries.
fn with_ship(scene: fn()) {
  with_no_book(() => {
    for command in [
      "add-tank 1P 500t",
      "add-tank 1S 200t",
      "uptake 1P 200t --place Santos",
      "uptake 1P 100t --place Santos --generator",
    ] {
      expect ballast(command).exit_code == 0
    }

    scene()
  })
}

test "an uptake is confirmed, and shows in the book and the soundings" with scenarios {
  with_ship(() => {
    result = ballast("uptake 1S 1.5t --place 'Port Said' --at 2027-01-07T10:30:00+02:00")
    expect result.exit_code == 0 and result.stderr == ""
    line = result.stdout.strip_prefix("Confirmed entry ") else panic("it wasn't confirmed")
    expect line.starts_with("5. 2027-01-07 08:30 UTC  Uptake of 1,500 kg into 1S at Port Said\n")
    expect ballast("book").stdout.ends_with(line)
    expect ballast("soundings") == CommandResult {
      stdout: """
        Tank       Holds    Capacity   Full
        1P    300,000 kg  500,000 kg  60.0%
        1S      1,500 kg  200,000 kg   0.7%

        """,
    }
  })
}

table Refused | command: Str                        | message: Str {
  same_name   | "add-tank 1P 1t"                    | "there's already a tank 1P"
  no_tank     | "uptake 2P 1t --place Santos"       | "there's no tank 2P"
  overfilled  | "uptake 1P 200001kg --place Santos" | "1P has room for only 200,000 kg"
}

test "a refused entry says why, and isn't in the book" with scenarios {
  with_ship(() => {
    before = ballast("book")
    for refused in Refused.all { expect ballast(refused.command) == refusal(refused.message) }
    expect ballast("book") == before
  })
}

const wrong_commands: List<Text> = [
  "",
  "uptake 1P 1t",
  "uptake 1P 100 --place Santos",
  "uptake 1P -1t --place Santos",
  "uptake 1P 1t --place Santos --place Hull",
  "uptake 1P 1t --place 'Santos\n6. A forged line'",
  "uptake 1P 1t --place Santos --at yesterday",
  "add-tank '' 1t",
  "add-tank 2P 0t",
]

test "a wrong command line exits with 2, and isn't in the book" with scenarios {
  with_ship(() => {
    before = ballast("book")
    for command in wrong_commands { expect ballast(command).exit_code == 2 }
    expect ballast("book") == before
  })
}

test "a mistyped folder isn't taken for an empty book" with scenarios {
  with_no_book(() => {
    expect ballast(each("soundings", "book", "uptake 1P 1t --place Santos")) == CommandResult {
      exit_code: 1,
      stderr: "ballast: there's no record book in that folder. add-tank starts one\n",
    }
  })
}
