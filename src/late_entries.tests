// With --at, an entry can be written up after others that were really done later.
import random
import server/scenarios { CommandResult }
import tanks/model { Standing, Step, capacity, dated, draw_step, names, work_out }
import ./scenes {
  ballast, check_tanks, command_for, enter_all, exchange, refusal, refused_as_before,
  refused_as_before_delayed, set_clock, today, with_entries, with_no_book,
}

// Tank A took up coastal water on 1 January in entry 3, and on 5 January in entry 4. B is empty.
fn with_two_uptakes(scene: fn()) {
  with_no_book(() => {
    set_clock("2027-01-01T12:00:30Z")
    enter_all(["add-tank A 500t", "add-tank B 500t", "uptake A 100t --place Santos"])
    set_clock("2027-01-05T12:00:30Z")
    enter_all(["uptake A 50t --place Hull"])
    set_clock("2027-01-07T12:00:30Z")
    scene()
  })
}

test "an exchange that's written up late doesn't clear water that came aboard after it"
    with scenarios {
  with_two_uptakes(() => {
    part = each("", " --amount 10t")
    expect ballast("{exchange("A")} --at 2027-01-03T12:00:00Z{part}") == refused_as_before(4)
    expect ballast("check-discharge A 10t").exit_code == 5
  })
}

test "an entry of any kind is late if one on either of its tanks was done after it" with scenarios {
  command = each(
    "uptake A 1t --place Hull",
    "transfer A B 10t",
    "transfer B A 10t",
    exchange("A"),
    "discharge A 10t --place Hull",
  )

  with_two_uptakes(() => {
    before = ballast("book")
    expect ballast("{command} --at 2027-01-05T11:59:59Z") == refused_as_before(4)
    expect ballast("{command} --at 2026-12-31T12:00:00Z") == refused_as_before(3)
    expect ballast("book") == before
  })
}

test "the refusal names the entry that was done first, whichever was entered first" with scenarios {
  with_two_uptakes(() => {
    expect ballast("uptake B 1t --place Hull --at 2027-01-04T12:00:00Z").exit_code == 0
    expect ballast("transfer A B 10t --at 2027-01-03T12:00:00Z") == refused_as_before(5)
  })
}

test "an entry isn't late for other tanks, the same minute or a tank that was added later"
    with scenarios {
  command = each(
    "uptake B 1t --place Hull --at 2026-12-01T12:00:00Z",
    "discharge A 1t --place Hull --at 2027-01-05T12:00:00Z",
    "add-tank C 1t --at 2026-12-01T12:00:00Z",
  )

  with_two_uptakes(() => {
    told = ballast(command + each("", " --late"))
    expect told.exit_code == 0 and told.stderr == "" and not told.stdout.contains(" now ")
  })
}

test "an entry by a clock that has gone back counts as done no earlier than those before it"
    with scenarios {
  with_two_uptakes(() => {
    set_clock("2000-01-01T00:00:30Z")
    expect ballast("transfer A B 10t").exit_code == 0
    expect ballast(exchange("B")).exit_code == 0
    set_clock("2027-01-07T12:00:30Z")
    expect ballast("uptake B 1t --place Hull --at 2027-01-05T11:59:00Z")
      == refused_as_before_delayed(5, "2027-01-05 12:00")

    expect ballast("uptake B 1t --place Hull --at 2027-01-05T12:00:00Z").exit_code == 0
  })
}

test "an entry can't be dated after the minute that the ship's clock shows" with scenarios {
  command = each("uptake A 1t --place Hull", "add-tank C 1t")
  flag = each("", " --late")
  with_two_uptakes(() => {
    before = ballast("book")
    for time in ["2027-01-07T12:01:00Z", "2027-01-07T11:01:00-01:00", "9999-12-31T23:59:59Z"] {
      expect ballast("{command} --at {time}{flag}")
        == refusal("--at is after the ship's clock, which says 2027-01-07 12:00 UTC")
    }

    expect ballast("book") == before
    expect ballast("{command} --at 2027-01-07T12:00:59Z").exit_code == 0
  })
}

test "a numbered entry can be given again after a later one, or once the clock has gone back"
    with scenarios {
  command = "transfer A B 10t --at 2027-01-06T12:00:00Z --entry 5"
  with_two_uptakes(() => {
    line = Text(ballast(command).stdout.trim_prefix("Confirmed "))
    expect ballast(exchange("A")).exit_code == 0
    set_clock(each("2027-01-08T00:00:30Z", "2000-01-01T00:00:30Z"))
    expect ballast(command + each("", " --late"))
      == CommandResult { stdout: "Already confirmed {line}" }
  })
}

const four_tanks: List<Text> = ["A", "B", "C", "D"]

// Returns a command, and does it to a model that only knows which tanks have coastal water. The
// amounts are so large that no tank runs dry, and no trace is rounded away.
fn draw_command(edit rng: random.Rng, edit has_coastal: [Bool; 4]) -> Text {
  tank = rng.below(4)
  match rng.below(3) {
    0 => {
      has_coastal[tank] = true
      "uptake {four_tanks[tank]} 1000000000t --place Hull"
    }
    1 => {
      other = (tank + 1 + rng.below(3)) % 4
      has_coastal[other] = has_coastal[other] or has_coastal[tank]
      "transfer {four_tanks[tank]} {four_tanks[other]} 100000000t"
    }
    else => {
      has_coastal[tank] = false
      exchange(four_tanks[tank])
    }
  }
}

test "whichever entries are late, each tank's answer is right" with scenarios {
  set_time_limit(120s)
  var rng = random.new(each(1..=150)), has_coastal = [false; 4], late = List<Text>()
  with_no_book(() => {
    set_clock("2027-01-01T00:00:00Z")
    for tank in four_tanks {
      expect ballast("add-tank {tank} 100000000000t").exit_code == 0
      expect ballast("uptake {tank} 1000000000t --place Hull --generator").exit_code == 0
    }

    for day in 2..=9 {
      date = "2027-01-0{day}T00:00:00Z"
      set_clock(date)
      command = draw_command(edit rng, edit has_coastal)
      if rng.below(5) == 0 {
        late.insert(rng.below(late.size + 1), "{command} --at {date} --late")
      } else {
        told = ballast(command)
        expect told.exit_code == 0 and told.stderr == ""
      }
    }

    set_clock("2027-01-10T00:00:00Z")
    enter_all(late)
    for index, tank in four_tanks {
      expect ballast("check-discharge {tank} 1t").exit_code
        == if has_coastal[index] { 5 } else { 0 }
    }
  })
}

// 1P took up coastal water on 1 December in entry 3, and was exchanged on the 3rd in entry 4.
fn with_exchanged_tank(scene: fn()) {
  commands: List<Text> = [
    "add-tank 1P 500t",
    "add-tank 1S 500t",
    "uptake 1P 200t --place Santos --at 2026-12-01T08:00:00Z",
    "{exchange("1P")} --at 2026-12-03T08:00:00Z",
  ]

  with_entries(commands, scene)
}

const forgotten_transfer = "transfer 1P 1S 50t --at 2026-12-02T08:00:00Z"

test "a forgotten transfer doesn't make coastal water pass as clean" with scenarios {
  with_exchanged_tank(() => {
    expect ballast(forgotten_transfer) == refused_as_before(4)
    before = ballast("book").stdout
    line = """
      5. 2026-12-02 08:00 UTC  Transfer of 50,000 kg from 1P to 1S
          entered 2027-01-07 14:23 UTC
          moved 50,000 kg (50,000 coastal, 0 exchanged, 0 fresh)
          1P holds 150,000 kg (150,000 coastal, 0 exchanged, 0 fresh)
          1S holds 50,000 kg (50,000 coastal, 0 exchanged, 0 fresh)
          entry 4 now replaced 150,000 kg (150,000 coastal, 0 exchanged, 0 fresh)
          1P now holds 150,000 kg (0 coastal, 150,000 exchanged, 0 fresh)
          1S now holds 50,000 kg (50,000 coastal, 0 exchanged, 0 fresh)

      """

    expect ballast("{forgotten_transfer} --late")
      == CommandResult { stdout: "Confirmed entry {line}" }
    expect ballast("discharge 1P 180t --place Santos --at 2026-12-01T12:00:00Z --late")
      == refusal("entry 5 would then be impossible: 1P holds only 20,000 kg")
    expect ballast("discharge 1S 1t --place Santos --at 2026-12-01T12:00:00Z --late")
      == refusal("1S holds only 0 kg")
    expect ballast("uptake 1S 10t --place Santos --at 2026-12-01T12:00:00Z") == refused_as_before(5)
    expect ballast("{forgotten_transfer} --entry 5{each("", " --late")}")
      == CommandResult { stdout: "Already confirmed entry {line}" }
    expect ballast("book").stdout == before + line
    expect ballast("check-discharge 1S 50t") == CommandResult {
      exit_code: 5,
      stdout: """
        YES: it would release 50,000 kg of coastal water that was never exchanged
            1S would release 50,000 kg (50,000 coastal, 0 exchanged, 0 fresh)

        """,
    }
  })
}

test "a discharge that turns out to have released coastal water gets its warning" with scenarios {
  with_exchanged_tank(() => {
    expect ballast("discharge 1P 30t --place Hull").exit_code == 0
    expect ballast("uptake 1P 100t --place Suez --at 2026-12-04T08:00:00Z --late").stdout == """
      Confirmed entry 6. 2026-12-04 08:00 UTC  Uptake of 100,000 kg into 1P at Suez
          entered 2027-01-07 14:23 UTC
          took up 100,000 kg (100,000 coastal, 0 exchanged, 0 fresh)
          1P holds 300,000 kg (100,000 coastal, 200,000 exchanged, 0 fresh)
          entry 5 now released 30,000 kg (10,000 coastal, 20,000 exchanged, 0 fresh)
          WARNING: this released coastal water that was never exchanged
          1P now holds 270,000 kg (90,000 coastal, 180,000 exchanged, 0 fresh)

      """
  })
}

test "a forgotten exchange clears only the water that was there at its time" with scenarios {
  with_two_uptakes(() => {
    expect ballast("{exchange("A")} --at 2027-01-03T12:00:00Z --late").stdout
      .ends_with("    A now holds 150,000 kg (50,000 coastal, 100,000 exchanged, 0 fresh)\n")
    expect ballast("check-discharge A 10t").exit_code == 5
  })
}

// The tanks start with mixed water on the first day, so that most steps are accepted.
const loading: List<(Int, Step)> = [
  (1, :take_coastal(0, 37)),
  (1, :take_fresh(0, 23)),
  (1, :take_coastal(1, 50)),
]

test "in whatever order entries are made, the tanks are worked out in the order done"
    with scenarios {
  set_time_limit(120s)
  var rng = random.new(each(1..=40))

  // There are few days, so that steps often tie.
  diary = List.filled_by(20, _ => (1 + rng.below(9), draw_step(edit rng)))
  with_no_book(() => {
    set_clock("2027-01-10T00:00:30Z")
    enter_all(names.map(name => "add-tank {name} {capacity}kg"))
    var standing = List<Standing>(), tanks = [[0; 3]; 3]
    for number, (day, step) in loading + diary {
      flag = if rng.below(4) == 0 { "" } else { " --late" }
      told = ballast("{command_for(step, "Hull")} --at 2027-01-0{day}T00:00:00Z{flag}")
      new = dated(number, step, day)
      worked = work_out(standing + [new], new.number)
      if flag != "" or standing.all(earlier => earlier.date <= day) {
        expect told.exit_code == if worked is none { 1 } else { 0 }
      }

      if told.exit_code == 0 {
        tanks = worked?.tanks else panic("the book has a step that can't have been done")
        standing.push(new)
      } else {
        expect told.exit_code == 1
      }

      check_tanks(tanks)
    }
  })
}

test "a mistyped year in a correction doesn't wash out an uptake" with scenarios {
  with_exchanged_tank(() => {
    enter_all(["uptake 1P 50t --place Hull --at 2027-01-05T08:00:00Z"])
    correction = "uptake 1P 55t --place Hull --corrects 5 --reason gauge"
    expect ballast("{correction} --at 2026-01-05T08:00:00Z") == refused_as_before(3)
    expect ballast("check-discharge 1P 1t").exit_code == 5
  })
}

test "a correction that moves on past an entry needs --late too" with scenarios {
  correction = "{exchange("A")} --amount 100t --at 2026-12-05T08:00:00Z --corrects 6 --reason day"
  with_no_book(() => {
    set_clock(today)
    enter_all([
      "add-tank A 500t",
      "add-tank B 500t",
      "uptake A 300t --place Santos --at 2026-12-01T08:00:00Z",
      "transfer A B 100t --at 2026-12-03T08:00:00Z",
      "discharge B 100t --place Hull --at 2026-12-04T08:00:00Z",
      "{exchange("A")} --amount 100t --at 2026-12-02T08:00:00Z --late",
    ])

    expect ballast(correction) == refusal(
      "entry 4 is on the same tank, and would then count as done before this one. Check the date, "
        + "and if it's right, add --late"
    )

    expect ballast("check-discharge A 200001kg") == CommandResult {
      exit_code: 5,
      stdout: """
        YES: it would release 133,334 kg of coastal water that was never exchanged
            A would release 200,001 kg (133,334 coastal, 66,667 exchanged, 0 fresh)

        """,
    }

    expect ballast("{correction} --late").stdout.contains("entry 5 now released 100,000 kg")
  })
}

test "a correction needs no --late if it passes nothing on its own tanks" with scenarios {
  correction = each(
    "uptake A 1t --place Hull --corrects 3 --at 2026-01-01T00:00:00Z",
    "uptake A 1t --place Hull --corrects 3 --at 2027-01-05T12:00:59Z",
    "uptake A 1t --place Hull --corrects 4 --at 2027-01-01T12:00:00Z",
    "uptake B 1t --place Hull --corrects 4 --at 2026-01-01T00:00:00Z",
    "add-tank A 400t --corrects 1 --at 2027-01-06T00:00:00Z",
  )

  with_two_uptakes(() => enter_all(["{correction} --reason typo"]))
}
