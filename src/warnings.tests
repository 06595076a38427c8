// An entry that doesn't count as it reads has a warning, and so does a NO while that entry stands.
import server/scenarios { CommandResult }
import ./scenes { ballast, enter_all, refusal, set_clock, with_no_book }

const exchange = "exchange A --lat -10.5 --lon -30 --depth 4200"

const in_2099 =
  "    WARNING: this counts as done at 2099-01-01 08:00 UTC until it's corrected with --at\n"

// Entry 2, an uptake, was made with the clock at 2099, and held back entry 3, an exchange on
// 3 January. Entry 4 then corrected the uptake to the 1st.
fn with_held_exchange(scene: fn()) {
  with_no_book(() => {
    set_clock("2099-01-01T08:00:30Z")
    enter_all(["add-tank A 500t", "uptake A 100t --place Santos"])
    set_clock("2027-01-03T08:00:30Z")
    enter_all([
      exchange,
      "uptake A 100t --place Santos --corrects 2 --reason clock --at 2027-01-01T08:00:00Z",
    ])

    set_clock("2027-01-07T14:23:30Z")
    scene()
  })
}

const uptake_at_hull = "uptake A 50t --place Hull --at 2027-01-06T08:00:00Z"

test "an exchange that counts as done in 2099 says so, and is named as the one to correct"
    with scenarios {
  with_held_exchange(() => {
    expect ballast("book").stdout.contains("depth 4,200 m\n{in_2099}    replaced ")
    expect ballast(uptake_at_hull) == refusal(
      "entry 3 is on the same tank, and counts as done after this one. It counts as done at "
        + "2099-01-01 08:00 UTC, which is later than its date, so correct entry 3 with --at instead "
        + "of adding --late"
    )

    enter_all(["{uptake_at_hull} --late"])
    expect ballast("check-discharge A 1t") == CommandResult {
      stdout: """
        NO: it would release no coastal water that was never exchanged
            A would release 1,000 kg (0 coastal, 1,000 exchanged, 0 fresh)
            WARNING: this may be wrong until these entries are corrected: 3

        """,
    }

    enter_all(["{exchange} --corrects 3 --reason clock --at 2027-01-03T08:00:00Z --late"])
    expect ballast("check-discharge A 1t").exit_code == 5
  })
}
