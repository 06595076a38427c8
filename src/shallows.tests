// An exchange in less than 200 m is recorded, but the water that it takes in is coastal.
import server/scenarios { CommandResult }
import ./scenes { ballast, set_clock, with_no_book }

const off_santos = "exchange 1P --lat -24 --lon -46.3"

fn enter_all(commands: [Text]) {
  for command in commands { expect ballast(command).exit_code == 0 }
}

// Entry 2 put 300 t from the generator into 1P on 1 December.
fn with_clean_tank(scene: fn()) {
  with_no_book(() => {
    set_clock("2027-01-07T14:23:30Z")
    enter_all([
      "add-tank 1P 500t",
      "uptake 1P 300t --place Santos --generator --at 2026-12-01T08:00:00Z",
    ])

    scene()
  })
}

test "shallow exchanges take in coastal water, also when late, until corrected" with scenarios {
  with_clean_tank(() => {
    enter_all([
      "{off_santos} --depth 199 --amount 100t --at 2026-12-02T08:00:00Z",
      "{off_santos} --depth 200 --amount 150t --at 2026-12-04T08:00:00Z",
    ])

    expect ballast("check-discharge 1P 300t") == CommandResult {
      exit_code: 5,
      stdout: """
        YES: it would release 50,000 kg of coastal water that was never exchanged
            1P would release 300,000 kg (50,000 coastal, 150,000 exchanged, 100,000 fresh)

        """,
    }

    enter_all([
      "{off_santos} --depth 1990 --amount 100t --corrects 3 --reason 'misread depth'",
      "{off_santos} --depth 12 --amount 30t --at 2026-12-03T08:00:00Z --late",
    ])

    expect ballast("check-discharge 1P 300t") == CommandResult {
      exit_code: 5,
      stdout: """
        YES: it would release 15,000 kg of coastal water that was never exchanged
            1P would release 300,000 kg (15,000 coastal, 195,000 exchanged, 90,000 fresh)

        """,
    }
  })
}

test "only the depth decides whether a tank stays clean" with scenarios {
  position = each("--lat -24 --lon -46.3", "--lat 0 --lon -30")
  (depth, exit_code) = each((1, 5), (199, 5), (200, 0), (201, 0))
  with_clean_tank(() => {
    enter_all(["exchange 1P {position} --depth {depth}"])
    expect ballast("check-discharge 1P 1t").exit_code == exit_code
  })
}
