// The examples in README.md run as they're shown.
import server/scenarios { CommandResult, run_command }
import ./scenes { set_clock, today, with_no_book }

const readme: Str = embed "../README.md"

// Each is either a list of commands, or what the last command before it printed.
fn examples() -> List<Text> {
  readme.split_text("\n\n")
    .filter(block => block.starts_with("    "))
    .map(block => block.lines().map(row => "{row.trim_prefix("    ")}\n").join(""))
}

test "each command in the README works, and prints what's shown for it" with scenarios {
  with_no_book(() => {
    set_clock(today)
    var told = CommandResult {}, outputs = 0
    for example in examples() {
      if not example.starts_with("ballast ") {
        expect told.stdout == example
        outputs += 1
        continue
      }

      for command in example.lines() {
        told = run_command(command.trim_prefix("ballast "))
        expect told.exit_code == if told.stdout.starts_with("YES") { 5 } else { 0 }
      }
    }

    expect outputs > 0
  })
}
