// With --at, an entry can be written up after others that were really done later.
import server/scenarios
import ./scenes { ballast, set_clock, with_no_book }

const at_sea = "--lat 10 --lon -30 --depth 4200"

// Tank A took up coastal water on 1 January in entry 3, and on 5 January in entry 4. B is empty.
fn with_two_uptakes(scene: fn()) {
  with_no_book(() => {
    set_clock("2027-01-01T12:00:30Z")
    for command in ["add-tank A 500t", "add-tank B 500t", "uptake A 100t --place Santos"] {
      expect ballast(command).exit_code == 0
    }

    set_clock("2027-01-05T12:00:30Z")
    expect ballast("uptake A 50t --place Hull").exit_code == 0
    set_clock("2027-01-07T12:00:30Z")
    scene()
  })
}

test "an exchange that's written up late doesn't clear water that came aboard after it"
    with scenarios {
  with_two_uptakes(() => {
    _ = ballast("exchange A {at_sea} --at 2027-01-03T12:00:00Z")
    expect ballast("check-discharge A 10t").exit_code == 5
  })
}
