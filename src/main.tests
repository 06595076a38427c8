// Ordinary use of the command. Like the other tests in this folder, these run the real main on a
// simulated machine.
import server/scenarios { CommandResult }
import ./scenes { ballast, confirmed, refusal, set_clock, with_no_book, with_ship }

test "an uptake is confirmed, and shows in the book and the soundings" with scenarios {
  with_ship(() => {
    result = ballast("uptake 1S 1.5t --place 'Port Said' --at 2027-01-07T10:30:00+02:00")
    expect result.exit_code == 0 and result.stderr == ""
    line = result.stdout.strip_prefix("Confirmed entry ") else panic("it wasn't confirmed")
    expect line.starts_with("5. 2027-01-07 08:30 UTC  Uptake of 1,500 kg into 1S at Port Said\n")
    expect ballast("book").stdout.ends_with(line)
    expect ballast("soundings") == CommandResult {
      stdout: """
        Tank       Holds    Capacity   Full
        1P    300,000 kg  500,000 kg  60.0%
        1S      1,500 kg  200,000 kg   0.7%

        """,
    }
  })
}

test "an entry is dated by the ship's clock, even one that has gone back" with scenarios {
  with_no_book(() => {
    set_clock("2027-12-31T23:59:59.9Z")
    expect ballast("add-tank 1P 500t").exit_code == 0
    set_clock("2028-02-29T00:00:00.1Z")
    expect ballast("uptake 1P 1t --place Santos --at 2028-02-28T21:15:00-02:00").exit_code == 0
    set_clock("2000-01-01T00:07:30Z")
    expect ballast("discharge 1P 1t --place Hull").exit_code == 0

    // The dates don't depend on when the book is read.
    set_clock("2031-06-15T12:00:00Z")
    expect ballast("book").stdout.lines().filter(line => line.contains(" UTC")) == [
      "1. 2027-12-31 23:59 UTC  New tank 1P, with a capacity of 500,000 kg",
      "2. 2028-02-28 23:15 UTC  Uptake of 1,000 kg into 1P at Santos",
      "    entered 2028-02-29 00:00 UTC",
      "3. 2000-01-01 00:07 UTC  Discharge of 1,000 kg from 1P at Hull",
      "    WARNING: this counts as done at 2028-02-28 23:15 UTC until it's corrected with --at",
    ]
  })
}

test "a voyage with a transfer, two exchanges and a discharge" with scenarios {
  with_ship(() => {
    expect confirmed("transfer 1P 1S 100t") == [
      "Transfer of 100,000 kg from 1P to 1S",
      "moved 99,999 kg (66,666 coastal, 0 exchanged, 33,333 fresh)",
      "1P holds 200,001 kg (133,334 coastal, 0 exchanged, 66,667 fresh)",
      "1S holds 99,999 kg (66,666 coastal, 0 exchanged, 33,333 fresh)",
    ]
    expect confirmed("exchange 1P --lat -10.5 --lon 30.25 --depth 4200") == [
      "Exchange of all the water in 1P at 10.5 S 30.25 E, depth 4,200 m",
      "replaced 200,001 kg (133,334 coastal, 0 exchanged, 66,667 fresh)",
      "1P holds 200,001 kg (0 coastal, 200,001 exchanged, 0 fresh)",
    ]
    expect confirmed("exchange 1S --lat 90 --lon -180 --depth 300 --amount 30t") == [
      "Exchange of 30,000 kg in 1S at 90 N 180 W, depth 300 m",
      "replaced 30,000 kg (20,000 coastal, 0 exchanged, 10,000 fresh)",
      "1S holds 99,999 kg (46,666 coastal, 30,000 exchanged, 23,333 fresh)",
    ]
    expect confirmed("discharge 1P 200t --place Hull") == [
      "Discharge of 200,000 kg from 1P at Hull",
      "released 200,000 kg (0 coastal, 200,000 exchanged, 0 fresh)",
      "1P holds 1 kg (0 coastal, 1 exchanged, 0 fresh)",
    ]
    expect ballast("mix 1S").stdout == """
      Origin         Holds  Share
      coastal    46,666 kg  46.6%
      exchanged  30,000 kg  30.0%
      fresh      23,333 kg  23.3%
      total      99,999 kg

      """
  })
}

test "a planned discharge is flagged until all the coastal water has been exchanged"
    with scenarios {
  with_ship(() => {
    before = ballast("book")
    expect ballast("check-discharge 1P 30t") == CommandResult {
      exit_code: 5,
      stdout: """
        YES: it would release 20,000 kg of coastal water that was never exchanged
            1P would release 30,000 kg (20,000 coastal, 0 exchanged, 10,000 fresh)

        """,
    }

    expect ballast("book") == before

    _ = confirmed("exchange 1P --lat 0 --lon 0 --depth 4200 --amount 299999kg")
    expect ballast("check-discharge 1P 1kg").exit_code == 5

    _ = confirmed("exchange 1P --lat 0 --lon 0 --depth 4200")
    expect ballast("check-discharge 1P 30t") == CommandResult {
      stdout: """
        NO: it would release no coastal water that was never exchanged
            1P would release 30,000 kg (0 coastal, 30,000 exchanged, 0 fresh)

        """,
    }
  })
}

test "coastal water that's transferred into an exchanged tank is flagged there" with scenarios {
  with_ship(() => {
    _ = confirmed("exchange 1P --lat 0 --lon 0 --depth 4200")
    _ = confirmed("uptake 1S 1t --place Santos")
    _ = confirmed("transfer 1S 1P 1kg")
    expect ballast("check-discharge 1P 1t").exit_code == 5
    expect confirmed("discharge 1P 1t --place Hull").last()
      == "WARNING: this released coastal water that was never exchanged"
  })
}

test "a numbered entry can be given again, and is recorded once" with scenarios {
  with_ship(() => {
    command = "transfer 1P 1S 30t --entry 5"
    line = ballast(command).stdout.strip_prefix("Confirmed ").map(rest => Text(rest))
      else panic("it wasn't confirmed")
    _ = confirmed("transfer 1P 1S 30t")
    before = ballast("book")
    scenarios.move_clock(1h)
    expect ballast(command) == CommandResult { stdout: "Already confirmed {line}" }

    for mistake in [
      "transfer 1P 1S 31t --entry 5",
      "transfer 1P 1S 30t --entry 5 --at 2027-01-07T08:00:00Z",
      "transfer 1P 1S 30t --entry 4",
      "transfer 1P 1S 30t --entry 8",
    ] {
      expect ballast(mistake) == refusal("--entry doesn't match the book, whose next entry is 7")
    }

    expect ballast("book") == before
  })
}

table Refused | command: Str                              | message: Str {
  same_name   | "add-tank 1P 1t"                          | "there's already a tank 1P"
  no_tank     | "uptake 2P 1t --place Santos"             | "there's no tank 2P"
  overfilled  | "uptake 1P 200001kg --place Santos"       | "1P has room for only 200,000 kg"
  to_itself   | "transfer 1P 1P 1t"                       | "1P can't be both the source and the destination"
  overflow    | "transfer 1P 1S 201t"                     | "1S has room for only 200,000 kg"
  dry         | "exchange 1S --lat 0 --lon 0 --depth 300" | "1S is empty"
  overdrawn   | "discharge 1P 301t --place Hull"          | "1P holds only 300,000 kg"
  bad_plan    | "check-discharge 1P 301t"                 | "1P holds only 300,000 kg"
  no_mix      | "mix 2P"                                  | "there's no tank 2P"
}

test "a refused entry says why, and isn't in the book" with scenarios {
  with_ship(() => {
    before = ballast("book")
    for refused in Refused.all { expect ballast(refused.command) == refusal(refused.message) }
    expect ballast("book") == before
  })
}

const wrong_commands: List<Text> = [
  "",
  "uptake 1P 1t",
  "uptake 1P 100 --place Santos",
  "uptake 1P -1t --place Santos",
  "uptake 1P 1t --place Santos --place Hull",
  "uptake 1P 1t --place 'Santos\n6. A forged line'",
  "uptake 1P 1t --place Santos --at yesterday",
  "uptake 1P 1t --place Santos --late",
  "add-tank 2P 1t --late",
  "exchange 1P --lat 90.000001 --lon 0 --depth 300",
  "exchange 1P --lat 0 --lon -181 --depth 300",
  "exchange 1P --lat 0 --lon 0 --depth 0",
  "exchange 1P --lat 0 --lon 0",
  "uptake 1P 1t --place Santos --at 9999-12-31T23:59:59-23:00",
  "uptake 1P 1t --place Santos --at 0000-01-01T00:00:00+23:00",
  "discharge 1P 1t",
  "add-tank '' 1t",
  "add-tank '1P\u{a0}' 1t",
  "uptake 1P 1t --place '\u{3000}'",
  "discharge 1P 1t --place '\u{a0}Hull'",
  "discharge 1P 1t --place '\u{200b}'",
  "add-tank '\u{feff}1P' 1t",
  "add-tank '1P\u{200b}' 1t",
  "add-tank '\u{2800}' 1t",
  "add-tank 2P 0t",
  "strike 4",
  "strike --reason twice",
  "strike four --reason twice",
  "strike 4 --reason ''",
  "strike 4 --reason 'twice '",
  "strike 4 --reason '\u{200b}'",
  "strike 4 --reason 'twice\n6. A forged line'",
  "strike 4 --reason twice --at 2020-01-01T00:00:00Z",
  "strike 4 --reason twice --late",
  "strike 4 --reason twice --corrects 3",
  "uptake 1P 1t --place Santos --corrects 4",
  "uptake 1P 1t --place Santos --reason twice",
  "uptake 1P 1t --place Santos --corrects 4 --reason '\u{a0}twice'",
  "uptake 1P 1t --place Santos --corrects 4 --reason twice --late",
  "add-tank 2P 1t --reason twice",
]

test "a wrong command line exits with 2, and isn't in the book" with scenarios {
  with_ship(() => {
    before = ballast("book")
    for command in wrong_commands { expect ballast(command).exit_code == 2 }
    expect ballast("book") == before
  })
}

test "a mistyped folder isn't taken for an empty book" with scenarios {
  with_no_book(() => {
    command = each(
      "soundings",
      "book",
      "uptake 1P 1t --place Santos",
      "strike 1 --reason typo",
      "add-tank 1P 1t --corrects 1 --reason typo",
    )
    expect ballast(command) == CommandResult {
      exit_code: 1,
      stderr: "ballast: there's no record book in that folder. add-tank starts one\n",
    }
  })
}

test "an entry whose confirmation can't be printed is reported" with scenarios {
  with_ship(() => {
    process = scenarios.start_command("book transfer 1P 1S 100t")
    process.close_output()
    expect process.wait_for_exit(1m) == 4
    expect process.stderr().contains("entry 5 is in the book")
    expect ballast("book").stdout.contains("Transfer of 100,000 kg")
  })
}
