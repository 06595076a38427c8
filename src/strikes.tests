// A mistaken entry can be struck out or corrected, and stays legible.
import server/scenarios { CommandResult }
import ./scenes {
  ballast, enter_all, exchange, refusal, refused_as_before, refused_as_before_delayed, set_clock,
  today, with_entries, with_no_book,
}

// Both tanks took up coastal water on 1 December, in entries 3 and 4. Entry 5 says that 1S was
// exchanged on the 3rd, but it was really 1P.
fn with_wrong_tank(scene: fn()) {
  commands: List<Text> = [
    "add-tank 1P 500t",
    "add-tank 1S 500t",
    "uptake 1P 200t --place Santos --at 2026-12-01T08:00:00Z",
    "uptake 1S 500t --place Santos --at 2026-12-01T08:00:00Z",
    "{exchange("1S")} --at 2026-12-03T08:00:00Z",
  ]

  with_entries(commands, scene)
}

test "a struck exchange no longer passes its tank as clean, and stays in the book" with scenarios {
  with_wrong_tank(() => {
    before = ballast("book").stdout
    line = """
      6. 2027-01-07 14:23 UTC  Entry 5 struck out: wrong tank
          1S now holds 500,000 kg (500,000 coastal, 0 exchanged, 0 fresh)

      """

    struck = "Struck out: 5. 2026-12-03 08:00 UTC  Exchange of all the water in 1S at 10.5 S 30 W, depth 4,200 m\n"
    expect ballast("check-discharge 1S 500t").exit_code == 0
    expect ballast("strike 5 --reason 'wrong tank'")
      == CommandResult { stdout: "Confirmed entry {line}{struck}" }
    expect ballast("check-discharge 1S 500t").exit_code == 5
    expect ballast("book").stdout == "{before}    STRUCK OUT by entry 6\n{line}"
  })
}

test "a strike shows each entry whose water it changes, with any warning" with scenarios {
  with_wrong_tank(() => {
    enter_all(["discharge 1S 100t --place Hull"])
    expect ballast("strike 5 --reason 'wrong tank'").stdout == """
      Confirmed entry 7. 2027-01-07 14:23 UTC  Entry 5 struck out: wrong tank
          entry 6 now released 100,000 kg (100,000 coastal, 0 exchanged, 0 fresh)
          WARNING: this released coastal water that was never exchanged
          1S now holds 400,000 kg (400,000 coastal, 0 exchanged, 0 fresh)
      Struck out: 5. 2026-12-03 08:00 UTC  Exchange of all the water in 1S at 10.5 S 30 W, depth 4,200 m

      """
  })
}

test "a refused strike says why, and records nothing" with scenarios {
  with_wrong_tank(() => {
    enter_all(["strike 3 --reason twice"])
    before = ballast("book")
    for (number, message) in [
      (0, "there's no entry 0"),
      (7, "there's no entry 7"),
      (Int.min_value(), "there's no entry -9223372036854775808"),
      (6, "entry 6 is a strike, which can't be struck out or corrected"),
      (3, "entry 3 is already struck out, by entry 6"),
      (4, "entry 5 would then be impossible: 1S is empty"),
    ] {
      expect ballast("strike {number} --reason twice") == refusal(message)
    }

    expect ballast("book") == before
  })
}

test "a numbered strike can be given again, with the same number and reason" with scenarios {
  with_wrong_tank(() => {
    line = Text(ballast("strike 5 --reason twice --entry 6").stdout.trim_prefix("Confirmed "))
    scenarios.move_clock(1h)
    expect ballast("strike 5 --reason twice --entry 6")
      == CommandResult { stdout: "Already confirmed {line}" }
    expect ballast("strike {each("3 --reason twice", "5 --reason thrice")} --entry 6")
      == refusal("--entry doesn't match the book, whose next entry is 7")
  })
}

test "a struck entry that's given again shows its mark, and stays struck out" with scenarios {
  with_wrong_tank(() => {
    enter_all(["strike 5 --reason 'wrong tank'"])
    told = ballast("{exchange("1S")} --at 2026-12-03T08:00:00Z --entry 5").stdout
    expect told.starts_with("Already confirmed entry 5. ")
    expect told.ends_with(" 0 fresh)\n    STRUCK OUT by entry 6\n")
    expect ballast("check-discharge 1S 1t").exit_code == 5
  })
}

test "a struck entry doesn't delay a new one, or make it late" with scenarios {
  with_wrong_tank(() => {
    enter_all(["strike 5 --reason 'wrong tank'"])
    set_clock("2026-12-02T08:00:30Z")
    enter_all(["discharge 1S 1t --place Hull"])
    set_clock(today)
    expect ballast("uptake 1S 1kg --place Suez --at 2026-12-02T07:59:00Z") == refused_as_before(7)
    expect ballast("discharge 1S 1t --place Hull --at 2026-12-02T08:00:00Z").exit_code == 0
  })
}

test "an entry that a struck one delayed still counts as done when it did" with scenarios {
  with_wrong_tank(() => {
    set_clock("2026-12-02T08:00:30Z")
    enter_all(["discharge 1S 1t --place Hull", "strike 5 --reason 'wrong tank'"])
    set_clock(today)
    expect ballast("uptake 1S 1kg --place Suez --at 2026-12-03T07:59:00Z")
      == refused_as_before_delayed(6, "2026-12-03 08:00")
  })
}

test "two forgotten operations can be entered once what's in their way is struck out"
    with scenarios {
  discharge = "discharge 1S 500t --place Hull --at 2026-12-05T08:00:00Z"
  emptied = "discharge 1S 500t --place Suez --at 2026-12-04T08:00:00Z --late"
  refilled = "uptake 1S 500t --place Suez --at 2026-12-04T09:00:00Z --late"
  with_wrong_tank(() => {
    enter_all([discharge])
    expect ballast(emptied).exit_code == 1 and ballast(refilled).exit_code == 1
    enter_all(["strike 6 --reason 'to be entered again'", emptied, refilled])
    expect ballast(discharge).stdout.contains("released 500,000 kg (500,000 coastal")
  })
}

fn tanks_listed() -> List<Text> {
  ballast("soundings").stdout.lines()[1..].map(row => Text(row.cut(' ').0))
}

test "a tank can be struck out once no standing entry uses it, and its name is then free"
    with scenarios {
  with_wrong_tank(() => {
    enter_all(["add-tank 2P 1t", "add-tank 2S 1t"])
    expect ballast("strike 1 --reason 'not a ballast tank'")
      == refusal("entry 3 would then be impossible: there's no tank 1P")

    enter_all(["strike 3 --reason 'not ballast'"])
    expect ballast("strike 1 --reason 'not a ballast tank'").stdout
      == "Confirmed entry 9. 2027-01-07 14:23 UTC  Entry 1 struck out: not a ballast tank\n"
        + "Struck out: 1. 2027-01-07 14:23 UTC  New tank 1P, with a capacity of 500,000 kg\n"
    expect tanks_listed() == ["1S", "2P", "2S"]
    expect ballast("uptake 1P 1t --place Hull") == refusal("there's no tank 1P")

    enter_all(["add-tank 1P 5t", "uptake 1P 5t --place Hull --at 2026-11-01T00:00:00Z"])
    expect tanks_listed() == ["1S", "2P", "2S", "1P"]
    expect ballast("uptake 1P 1kg --place Hull") == refusal("1P has room for only 0 kg")
  })
}

test "a book whose only tank is struck out is still a book" with scenarios {
  with_no_book(() => {
    enter_all(["add-tank 1P 500t", "strike 1 --reason 'wrong ship'"])
    expect tanks_listed() == []
    expect ballast("add-tank 1P 5t").stdout.starts_with("Confirmed entry 3. ")
  })
}

test "a correction and a strike put two mistakes right, and every row stays in the book"
    with scenarios {
  with_no_book(() => {
    set_clock(today)
    enter_all([
      "add-tank 1P 500t",
      "uptake 1P 400t --place Santos --at 2026-12-01T08:00:00Z",
      "discharge 1P 100t --place Santos --at 2026-12-01T08:00:30Z",
      "{exchange("1P")} --at 2026-12-03T08:00:00Z",
    ])

    before = ballast("book").stdout
    expect ballast("strike 2 --reason 'misread gauge'")
      == refusal("entry 3 would then be impossible: 1P holds only 0 kg")
    enter_all(["uptake 1P 450t --place Santos --corrects 2 --reason 'misread gauge'"])
    set_clock("2027-01-07T14:25:30Z")
    enter_all(["strike 4 --reason 'never done'"])
    expect ballast("book").stdout
      == before.replace("\n3. ", "\n    STRUCK OUT by entry 5\n3. ") + """
            STRUCK OUT by entry 6
        5. 2026-12-01 08:00 UTC  Uptake of 450,000 kg into 1P at Santos
            entered 2027-01-07 14:23 UTC
            corrects entry 2: misread gauge
            took up 450,000 kg (450,000 coastal, 0 exchanged, 0 fresh)
            1P holds 450,000 kg (450,000 coastal, 0 exchanged, 0 fresh)
            entry 4 now replaced 350,000 kg (350,000 coastal, 0 exchanged, 0 fresh)
            1P now holds 350,000 kg (0 coastal, 350,000 exchanged, 0 fresh)
        6. 2027-01-07 14:25 UTC  Entry 4 struck out: never done
            1P now holds 350,000 kg (350,000 coastal, 0 exchanged, 0 fresh)

        """

    expect ballast("check-discharge 1P 350t") == CommandResult {
      exit_code: 5,
      stdout: """
        YES: it would release 350,000 kg of coastal water that was never exchanged
            1P would release 350,000 kg (350,000 coastal, 0 exchanged, 0 fresh)

        """,
    }
  })
}

const right_tank = "{exchange("1P")} --corrects 5 --reason 'wrong tank'"

test "a correction shows what its own tanks and the struck entry's now hold" with scenarios {
  with_wrong_tank(() => {
    expect ballast(right_tank).stdout == """
      Confirmed entry 6. 2026-12-03 08:00 UTC  Exchange of all the water in 1P at 10.5 S 30 W, depth 4,200 m
          entered 2027-01-07 14:23 UTC
          corrects entry 5: wrong tank
          replaced 200,000 kg (200,000 coastal, 0 exchanged, 0 fresh)
          1P holds 200,000 kg (0 coastal, 200,000 exchanged, 0 fresh)
          1P now holds 200,000 kg (0 coastal, 200,000 exchanged, 0 fresh)
          1S now holds 500,000 kg (500,000 coastal, 0 exchanged, 0 fresh)
      Struck out: 5. 2026-12-03 08:00 UTC  Exchange of all the water in 1S at 10.5 S 30 W, depth 4,200 m

      """
  })
}

test "a correction can be struck out or corrected, which revives nothing" with scenarios {
  undo = each("strike 6", "discharge 1P 1t --place Hull --corrects 6")
  with_wrong_tank(() => {
    enter_all([right_tank, "{undo} --reason 'never done'"])
    expect ballast("check-discharge {each("1P", "1S")} 1t").exit_code == 5
    expect ballast(right_tank) == refusal("entry 5 is already struck out, by entry 6")
  })
}

test "a refused correction says why, and strikes nothing out" with scenarios {
  with_wrong_tank(() => {
    enter_all(["strike 3 --reason twice"])
    before = ballast("book")
    for (command, message) in [
      ("uptake 1P 1t --place Hull --corrects 7", "there's no entry 7"),
      (
        "uptake 1P 1t --place Hull --corrects 6",
        "entry 6 is a strike, which can't be struck out or corrected",
      ),
      ("uptake 1P 1t --place Hull --corrects 4", "entry 5 would then be impossible: 1S is empty"),
      ("uptake 1S 501t --place Hull --corrects 4", "1S has room for only 500,000 kg"),
      (
        "uptake 1S 1t --place Hull --corrects 4 --at 2026-12-04T00:00:00Z --late",
        "entry 5 would then be impossible: 1S is empty",
      ),
      (
        "uptake 1P 1t --place Hull --corrects 5 --at 2027-01-07T14:24:00Z",
        "--at is after the ship's clock, which says 2027-01-07 14:23 UTC",
      ),
      ("add-tank 2P 1t --corrects 5", "entry 5 doesn't add a tank, so add-tank can't correct it"),
    ] {
      expect ballast("{command} --reason typo") == refusal(message)
    }

    expect ballast("book") == before
  })
}

test "a numbered correction can be given again, if it says just the same" with scenarios {
  with_wrong_tank(() => {
    line = Text(ballast("{right_tank} --entry 6").stdout.trim_prefix("Confirmed "))
    expect ballast("{right_tank} --entry 6") == CommandResult { stdout: "Already confirmed {line}" }
    for other in [
      exchange("1P"),
      "{exchange("1P")} --corrects 4 --reason 'wrong tank'",
      "{exchange("1P")} --corrects 5 --reason typo",
      "{right_tank} --at 2026-12-03T08:00:00Z",
      "strike 5 --reason 'wrong tank'",
    ] {
      expect ballast("{other} --entry 6")
        == refusal("--entry doesn't match the book, whose next entry is 7")
    }
  })
}

test "a correction, and one of that, stand in a tie where the first entry would" with scenarios {
  with_wrong_tank(() => {
    for number in [4, 6] {
      enter_all([
        "uptake 1S 1t --place Hull --corrects {number} --reason typo --at 2026-12-03T08:00:59Z",
      ])
      expect ballast("check-discharge 1S 1t").exit_code == 0
    }
  })
}

test "a far-off date is corrected with --at, and so is each entry that it delayed" with scenarios {
  with_wrong_tank(() => {
    set_clock("2099-01-01T00:00:30Z")
    enter_all(["uptake 1P 1t --place Hull"])
    set_clock(today)
    enter_all([exchange("1P")])

    // Without --at, each keeps its date and the time that it counts as done.
    expect ballast("uptake 1P 2t --place Hull --corrects 6 --reason typo").stdout
      .starts_with("Confirmed entry 8. 2099-01-01 00:00 UTC  ")
    expect ballast("{exchange("1P")} --corrects 7 --reason typo").stdout
      .starts_with("Confirmed entry 9. 2027-01-07 14:23 UTC  ")
    expect ballast("check-discharge 1P 1t").exit_code == 0

    enter_all(["uptake 1P 2t --place Hull --corrects 8 --reason clock --at 2027-01-06T00:00:00Z"])
    expect ballast("uptake 1P 1kg --place Suez --at 2027-01-07T14:23:00Z")
      == refused_as_before_delayed(9, "2099-01-01 00:00")
    enter_all(["{exchange("1P")} --corrects 9 --reason clock --at 2027-01-07T14:23:00Z"])
    enter_all(["discharge 1P 1t --place Hull --at 2027-01-07T14:23:00Z"])
  })
}

test "a tank's corrected capacity holds from the start, and the tank keeps its place"
    with scenarios {
  with_wrong_tank(() => {
    enter_all(["discharge 1P 150t --place Hull"])
    set_clock("2027-01-08T09:00:30Z")
    expect ballast("add-tank 1P 199t --corrects 1 --reason 'wrong plan'")
      == refusal("entry 3 would then be impossible: 1P has room for only 199,000 kg")
    expect ballast("add-tank 1P 200t --corrects 1 --reason 'wrong plan'").stdout == """
      Confirmed entry 7. 2027-01-07 14:23 UTC  New tank 1P, with a capacity of 200,000 kg
          entered 2027-01-08 09:00 UTC
          corrects entry 1: wrong plan
          1P holds 0 kg (0 coastal, 0 exchanged, 0 fresh)
          1P now holds 50,000 kg (50,000 coastal, 0 exchanged, 0 fresh)
      Struck out: 1. 2027-01-07 14:23 UTC  New tank 1P, with a capacity of 500,000 kg

      """

    expect ballast("soundings").stdout == """
      Tank       Holds    Capacity    Full
      1P     50,000 kg  200,000 kg   25.0%
      1S    500,000 kg  500,000 kg  100.0%

      """

    enter_all([
      "add-tank 1P 900t --corrects 7 --reason 'wrong again'",
      "uptake 1P 700t --place Suez --at 2026-11-01T00:00:00Z --late",
    ])
  })
}

test "only add-tank with the same name corrects a tank's entry" with scenarios {
  command = each("add-tank 1S 500t", "add-tank 2P 500t", "uptake 1P 1t --place Hull")
  with_wrong_tank(() => {
    expect ballast("{command} --corrects 1 --reason typo")
      == refusal("entry 1 adds a tank, so only add-tank 1P can correct it")
  })
}

test "striking out a tank's correction takes the tank away" with scenarios {
  with_wrong_tank(() => {
    enter_all([
      "add-tank 2P 1t",
      "add-tank 2P 2t --corrects 6 --reason typo",
      "strike 7 --reason typo",
    ])
    expect tanks_listed() == ["1P", "1S"]
  })
}

test "a correction with a mistyped number shows the entry that it struck out" with scenarios {
  correction = "uptake B 55t --place Hull --corrects 5 --reason gauge --entry 7"
  struck = "\nStruck out: 5. 2026-12-02 08:00 UTC  Uptake of 50,000 kg into A at Hull\n"
  with_no_book(() => {
    set_clock("2026-12-02T08:00:30Z")
    enter_all([
      "add-tank A 500t",
      "add-tank B 500t",
      "uptake A 100t --place Santos --generator",
      "uptake B 100t --place Santos --generator",
      "uptake A 50t --place Hull",
      "uptake B 50t --place Hull",
    ])

    set_clock(today)
    expect ballast(correction).stdout.ends_with(" fresh){struck}")
    expect not ballast("book").stdout.contains("Struck out:")

    // A repeat has it too, even after the correction's own mark.
    enter_all(["strike 7 --reason 'wrong number'"])
    expect ballast(correction).stdout.ends_with("    STRUCK OUT by entry 8{struck}")
  })
}
