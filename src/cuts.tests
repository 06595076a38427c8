// When the book is worked out again, an entry that lacks a few kilograms is cut to fit.
import server/scenarios { CommandResult }
import ./scenes { ballast, enter_all, exchange, refusal, with_entries }

// Tanks A and B, of 500 t, are entries 1 and 2.
fn with_two_tanks(scene: fn()) { with_entries(["add-tank A 500t", "add-tank B 500t"], scene) }

test "a kilogram of rounding doesn't block the correction of a depth" with scenarios {
  with_two_tanks(() => {
    enter_all([
      "uptake A 300t --place Santos",
      exchange("A"),
      "{exchange("A", depth: 1200)} --amount 100t",
      "transfer A B 100t",
      "discharge B 100t --place Hull",
    ])

    told = ballast("{exchange("A", depth: 12)} --amount 100t --corrects 5 --reason depth")
    expect told.stderr == ""
    expect told.stdout.contains("""
          entry 6 now moved 99,999 kg (33,333 coastal, 66,666 exchanged, 0 fresh)
          entry 7 now released 99,999 kg (33,333 coastal, 66,666 exchanged, 0 fresh)
          WARNING: this released coastal water that was never exchanged
          A now holds 200,001 kg (66,667 coastal, 133,334 exchanged, 0 fresh)
          B now holds 0 kg (0 coastal, 0 exchanged, 0 fresh)

      """)

    expect ballast("check-discharge A 1t").exit_code == 5
  })
}

test "an entry that lacks 10 kg is cut, and one that lacks 11 kg is impossible" with scenarios {
  (command, verb) = each(
    ("discharge A 100kg --place Hull", "released"),
    ("transfer A B 100kg", "moved"),
    ("{exchange("A")} --amount 100kg", "replaced"),
  )

  with_two_tanks(() => {
    enter_all(["uptake A 100kg --place Santos", command])
    expect ballast("uptake A 89kg --place Santos --corrects 3 --reason gauge")
      == refusal("entry 4 would then be impossible: A holds only 89 kg")
    expect ballast("uptake A 90kg --place Santos --corrects 3 --reason gauge").stdout
      .contains("entry 4 now {verb} 90 kg (90 coastal")
  })
}

test "each cut is made afresh, so cuts don't add up, and can be undone" with scenarios {
  with_two_tanks(() => {
    enter_all(["uptake A 500t --place Santos"])
    expect ballast("add-tank A 499994kg --corrects 1 --reason plan").stdout
      .contains("entry 3 now took up 499,994 kg")
    expect ballast("add-tank A 499989kg --corrects 4 --reason plan")
      == refusal("entry 3 would then be impossible: A has room for only 499,989 kg")
    expect ballast("add-tank A 600t --corrects 4 --reason plan").stdout
      .contains("entry 3 now took up 500,000 kg")
  })
}

test "a transfer that's cut to nothing still uses both of its tanks" with scenarios {
  with_two_tanks(() => {
    enter_all(["uptake A 10kg --place Santos", "transfer A B 10kg"])
    expect ballast("strike 3 --reason 'never done'").stdout.contains("entry 4 now moved 0 kg (0 ")
    (number, tank) = each((1, "A"), (2, "B"))
    expect ballast("strike {number} --reason 'no such tank'")
      == refusal("entry 4 would then be impossible: there's no tank {tank}")
  })
}

test "a transfer that could be cut for its water is refused for its room" with scenarios {
  with_two_tanks(() => {
    enter_all(["uptake A 100kg --place Santos", "uptake B 499t --place Hull", "transfer A B 100kg"])
    enter_all(["uptake A 95kg --place Santos --corrects 3 --reason gauge"])
    expect ballast("uptake B 499911kg --place Hull --corrects 4 --reason gauge")
      == refusal("entry 5 would then be impossible: B has room for only 89 kg")
  })
}

test "the new entry is never cut, and nor is an exchange of all of an empty tank" with scenarios {
  with_two_tanks(() => {
    enter_all(["uptake A 5kg --place Santos", exchange("A")])
    expect ballast("discharge A 6kg --place Hull --corrects 4 --reason typo")
      == refusal("A holds only 5 kg")
    expect ballast("strike 3 --reason 'never done'")
      == refusal("entry 4 would then be impossible: A is empty")
  })
}

test "an uptake that's cut to fit a corrected tank can then be exchanged" with scenarios {
  commands: List<Text> = [
    "add-tank 1P 500t",
    "uptake 1P 500t --place Santos --generator --at 2026-12-01T08:00:00Z",
    "add-tank 1P 499990kg --corrects 1 --reason 'wrong plan'",
    "{exchange("1P")} --amount 100t --at 2026-12-03T08:00:00Z --entry 4",
  ]

  with_entries(commands, () => {
    expect ballast("soundings").stdout == """
      Tank       Holds    Capacity    Full
      1P    499,990 kg  499,990 kg  100.0%

      """

    expect ballast("mix 1P").stdout == """
      Origin          Holds  Share
      coastal          0 kg   0.0%
      exchanged  100,000 kg  20.0%
      fresh      399,990 kg  79.9%
      total      499,990 kg

      """

    expect ballast("check-discharge 1P 5t") == CommandResult {
      stdout: """
        NO: it would release no coastal water that was never exchanged
            1P would release 5,000 kg (0 coastal, 1,001 exchanged, 3,999 fresh)

        """,
    }
  })
}
