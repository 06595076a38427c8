// A log can be damaged after its entries were confirmed, by a bad disk or an unfinished copy.
import server/scenarios
import ./scenes { ballast, confirmed, with_ship }

fn read_log(file: Str) -> List<u8> {
  scenarios.read_file_bytes("book/{file}") else panic("a book has both of the log's files")
}

test "a damaged log is reported, and isn't read as a shorter book" with scenarios {
  with_ship(() => {
    // The name's length leaves room for the log's mark that the entry was synced. A test below has
    // the entries that get none.
    _ = confirmed("discharge 1P 1t --place 'Kingston upon Hull'")
    var saved = scenarios.read_file_bytes("book/ballast.0") else panic("the log is there")
    at = saved.find_bytes(each("Santos", "Hull")) else panic("the log has each place")
    saved[at] = 'X'
    scenarios.write_file("book/ballast.0", saved)
    result = ballast(each("book", "add-tank 2P 1t"))
    expect result.exit_code == 3 and result.stdout == "" and result.stderr.contains("damaged")
    expect scenarios.read_file_bytes("book/ballast.0") == saved
  })
}

test "a log that has lost its last uptake doesn't pass the tank as clean" with scenarios {
  with_ship(() => {
    expect ballast("uptake 1S 1t --place Santos --generator").exit_code == 0
    earlier = (read_log("ballast.0"), read_log("ballast.1"))
    expect ballast("uptake 1S 1t --place Hull").exit_code == 0
    scenarios.write_file("book/ballast.0", earlier.0)
    scenarios.write_file("book/ballast.1", earlier.1)

    told = ballast("check-discharge 1S 1t")
    expect told.exit_code == 3 and told.stdout == ""
  })
}

// About one entry in 25 has nothing after it in the log to show that it was synced.
test "a wrong bit in the last entry is reported, wherever in the log that entry falls"
    with scenarios {
  with_ship(() => {
    for number in 5..60 {
      place = "Port{number}"
      expect ballast("uptake 1S 1kg --place {place}").exit_code == 0
      sound = scenarios.main_host().edit_disk(disk => disk.at_snapshot())
      for file in ["ballast.0", "ballast.1"] {
        var log = read_log(file)
        at = log.find_bytes(place) else continue
        log[at] ^= 1
        scenarios.write_file("book/{file}", log)
      }

      expect ballast("book").exit_code == 3
      scenarios.main_host().edit_disk(disk => { disk = sound.at_snapshot() })
    }
  })
}

// Each is at that many thousandths of the way through what has been written to a file.
type Place = Int where 0 <= it <= 1000
type Damage = cut_short(Place) | zeroed_from(Place) | wrong_bit(Place) | removed | older_copy
type Entries = Int where 1 <= it <= 40

fn damage_file(file: Str, damage: Damage, older: [u8]) {
  var log = read_log(file)
  last = log.find_last_where(byte => byte != 0) else 0
  match damage {
    :cut_short(place) => log.truncate(last * place / 1000)
    :zeroed_from(place) => for edit byte in log[last * place / 1000..] { byte = 0 }
    :wrong_bit(place) => log[last * place / 1000] ^= 1
    :older_copy => log = copy older
    :removed => {
      scenarios.remove_file("book/{file}")
      return
    }
  }

  scenarios.write_file("book/{file}", log)
}

test "whatever happens to the log, the book is whole or can't be used" (
  entries: Entries,
  first: Damage?,
  second: Damage?,
) with scenarios {
  set_time_limit(120s)
  with_ship(() => {
    older = (read_log("ballast.0"), read_log("ballast.1"))
    for _ in 0..entries { expect ballast("uptake 1S 1kg --place Hull").exit_code == 0 }
    whole = ballast("book").stdout
    if first is some(damage) { damage_file("ballast.0", damage, older.0) }
    if second is some(damage) { damage_file("ballast.1", damage, older.1) }

    // A second try mustn't find that the first has tidied the damage away.
    seen = ballast("book")
    expect (seen.exit_code, seen.stdout) == (0, whole) or (seen.exit_code, seen.stdout) == (3, "")
    expect ballast("book").stdout == seen.stdout
    told = ballast("add-tank 2P 1t")
    expect told.exit_code == seen.exit_code
    if told.exit_code == 0 {
      expect told.stdout.starts_with("Confirmed entry {entries + 5}. ")
    }
  })
}

test "a book that has lost entries says so, and opens once its count is removed" with scenarios {
  with_ship(() => {
    shorter = ballast("book")
    earlier = read_log("ballast.0")
    expect ballast("uptake 1S 1t --place Hull").exit_code == 0
    scenarios.write_file("book/ballast.0", earlier)
    expect ballast("book").stderr.contains("only 4 of the 5 entries that were confirmed")

    scenarios.remove_file("book/ballast.count")
    expect ballast("book") == shorter
  })
}

test "a zeroed spare file keeps the book shut, until it's emptied" with scenarios {
  with_ship(() => {
    whole = ballast("book")
    expect read_log("ballast.1").size == 64
    scenarios.write_file("book/ballast.1", List.filled(each(65, 4096), u8(0)))
    expect ballast("book").exit_code == 3

    scenarios.write_file("book/ballast.1", "")
    expect ballast("book") == whole
  })
}

test "a damaged count isn't taken for a smaller one" with scenarios {
  with_ship(() => {
    scenarios.write_file("book/ballast.count", each("", "4", "-4\n", "four\n"))
    told = ballast("book")
    expect told.exit_code == 3 and told.stderr.contains("ballast.count")
  })
}
