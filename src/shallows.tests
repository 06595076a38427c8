// An exchange in less than 200 m is recorded, but the water that it takes in is coastal.
import server/scenarios { CommandResult }
import ./scenes { ballast, enter_all, with_entries }

const off_santos = "exchange 1P --lat -24 --lon -46.3"

// Entry 2 put 300 t from the generator into 1P on 1 December.
fn with_clean_tank(scene: fn()) {
  commands: List<Text> = [
    "add-tank 1P 500t",
    "uptake 1P 300t --place Santos --generator --at 2026-12-01T08:00:00Z",
  ]

  with_entries(commands, scene)
}

test "shallow exchanges take in coastal water, also when late, until corrected" with scenarios {
  with_clean_tank(() => {
    enter_all([
      "{off_santos} --depth 199 --amount 100t --at 2026-12-02T08:00:00Z",
      "{off_santos} --depth 200 --amount 150t --at 2026-12-04T08:00:00Z",
    ])

    expect ballast("check-discharge 1P 300t") == CommandResult {
      exit_code: 5,
      stdout: """
        YES: it would release 50,000 kg of coastal water that was never exchanged
            1P would release 300,000 kg (50,000 coastal, 150,000 exchanged, 100,000 fresh)

        """,
    }

    enter_all([
      "{off_santos} --depth 1990 --amount 100t --corrects 3 --reason 'misread depth'",
      "{off_santos} --depth 12 --amount 30t --at 2026-12-03T08:00:00Z --late",
    ])

    expect ballast("check-discharge 1P 300t") == CommandResult {
      exit_code: 5,
      stdout: """
        YES: it would release 15,000 kg of coastal water that was never exchanged
            1P would release 300,000 kg (15,000 coastal, 195,000 exchanged, 90,000 fresh)

        """,
    }
  })
}

test "only the depth decides whether a tank stays clean" with scenarios {
  position = each("--lat -24 --lon -46.3", "--lat 0 --lon -30")
  (depth, exit_code) = each((1, 5), (199, 5), (200, 0), (201, 0))
  with_clean_tank(() => {
    enter_all(["exchange 1P {position} --depth {depth}"])
    expect ballast("check-discharge 1P 1t").exit_code == exit_code
  })
}

test "the warning is there wherever the entry is printed" with scenarios {
  command = "{off_santos} --depth 199 --amount 100t --at 2026-12-02T08:00:00Z --entry 3"
  line = """
    3. 2026-12-02 08:00 UTC  Exchange of 100,000 kg in 1P at 24 S 46.3 W, depth 199 m
        entered 2027-01-07 14:23 UTC
        replaced 100,000 kg (0 coastal, 0 exchanged, 100,000 fresh)
        1P holds 300,000 kg (100,000 coastal, 0 exchanged, 200,000 fresh)
        WARNING: the depth was less than 200 m, so the water taken in is coastal

    """

  with_clean_tank(() => {
    expect ballast(command) == CommandResult { stdout: "Confirmed entry {line}" }
    expect ballast(command) == CommandResult { stdout: "Already confirmed entry {line}" }
    expect ballast("book").stdout.ends_with(line)

    enter_all(["strike 3 --reason 'never done'"])
    expect ballast("book").stdout.contains("{line}    STRUCK OUT by entry 4\n")
    expect ballast("check-discharge 1P 1t").exit_code == 0
  })
}

test "the warning comes before a correction's effects, and not with a revision" with scenarios {
  with_clean_tank(() => {
    enter_all([
      "{off_santos} --depth 1990 --amount 100t --at 2026-12-02T08:00:00Z",
      "{off_santos} --depth 12 --amount 150t --at 2026-12-04T08:00:00Z",
    ])

    expect ballast("{off_santos} --depth 199 --amount 100t --corrects 3 --reason typo").stdout
      == """
        Confirmed entry 5. 2026-12-02 08:00 UTC  Exchange of 100,000 kg in 1P at 24 S 46.3 W, depth 199 m
            entered 2027-01-07 14:23 UTC
            corrects entry 3: typo
            replaced 100,000 kg (0 coastal, 0 exchanged, 100,000 fresh)
            1P holds 300,000 kg (100,000 coastal, 0 exchanged, 200,000 fresh)
            WARNING: the depth was less than 200 m, so the water taken in is coastal
            entry 4 now replaced 150,000 kg (50,000 coastal, 0 exchanged, 100,000 fresh)
            1P now holds 300,000 kg (200,000 coastal, 0 exchanged, 100,000 fresh)
        Struck out: 3. 2026-12-02 08:00 UTC  Exchange of 100,000 kg in 1P at 24 S 46.3 W, depth 1,990 m

        """
  })
}

test "a shallow exchange that replaces nothing has the warning, and a deep one has none"
    with scenarios {
  with_clean_tank(() => {
    expect not ballast("{off_santos} --depth 200 --amount 100t").stdout.contains("WARNING")
    told = ballast("{off_santos} --depth 199 --amount 1kg").stdout
    expect told.contains("replaced 0 kg") and told.contains("WARNING")
  })
}
