// A log can be damaged after its entries were confirmed, by a bad disk or an unfinished copy.
import server/scenarios
import ./scenes { ballast, with_ship }

fn read_log(file: Str) -> List<u8> {
  scenarios.read_file_bytes("book/{file}") else panic("a book has both of the log's files")
}

test "a log that has lost its last uptake doesn't pass the tank as clean" with scenarios {
  with_ship(() => {
    expect ballast("uptake 1S 1t --place Santos --generator").exit_code == 0
    earlier = read_log("ballast.0")
    expect ballast("uptake 1S 1t --place Hull").exit_code == 0
    scenarios.write_file("book/ballast.0", earlier)

    told = ballast("check-discharge 1S 1t")
    expect told.exit_code == 3 and told.stdout == ""
  })
}

// About one entry in 25 has nothing after it in the log to show that it was synced.
test "a wrong bit in the last entry is reported, wherever in the log that entry falls"
    with scenarios {
  with_ship(() => {
    for number in 5..60 {
      place = "Port{number}"
      expect ballast("uptake 1S 1kg --place {place}").exit_code == 0
      sound = scenarios.main_host().edit_disk(disk => disk.at_snapshot())
      for file in ["ballast.0", "ballast.1"] {
        var log = read_log(file)
        at = log.find_bytes(place) else continue
        log[at] ^= 1
        scenarios.write_file("book/{file}", log)
      }

      expect ballast("book").exit_code == 3
      scenarios.main_host().edit_disk(disk => { disk = sound.at_snapshot() })
    }
  })
}
