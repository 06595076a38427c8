// When the book is worked out again, an entry that lacks a few kilograms is cut to fit.
import server/scenarios
import ./scenes { ballast, enter_all, set_clock, with_no_book }

const at_sea = "--lat -10.5 --lon -30"

// Tanks A and B, of 500 t, are entries 1 and 2.
fn with_two_tanks(scene: fn()) {
  with_no_book(() => {
    set_clock("2027-01-07T14:23:30Z")
    enter_all(["add-tank A 500t", "add-tank B 500t"])
    scene()
  })
}

test "a kilogram of rounding doesn't block the correction of a depth" with scenarios {
  with_two_tanks(() => {
    enter_all([
      "uptake A 300t --place Santos",
      "exchange A {at_sea} --depth 4200",
      "exchange A {at_sea} --depth 1200 --amount 100t",
      "transfer A B 100t",
      "discharge B 100t --place Hull",
    ])

    told = ballast("exchange A {at_sea} --depth 12 --amount 100t --corrects 5 --reason depth")
    expect told.stderr == ""
    expect told.stdout.contains("""
          entry 6 now moved 99,999 kg (33,333 coastal, 66,666 exchanged, 0 fresh)
          entry 7 now released 99,999 kg (33,333 coastal, 66,666 exchanged, 0 fresh)
          WARNING: this released coastal water that was never exchanged
          A now holds 200,001 kg (66,667 coastal, 133,334 exchanged, 0 fresh)
          B now holds 0 kg (0 coastal, 0 exchanged, 0 fresh)

      """)

    expect ballast("check-discharge A 1t").exit_code == 5
  })
}
