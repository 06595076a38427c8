// A disk can be full, or fail as an entry is written and go on failing as it's taken back.
import server/scenarios { CommandResult }
import ./scenes { ballast, cut_power, with_ship }

test "an entry that the disk refused isn't confirmed, and isn't in the book" with scenarios {
  with_ship(() => {
    before = ballast("book")
    scenarios.set_disk_fault(each(:full, :error))
    told = ballast("transfer 1P 1S 100t")
    expect told.exit_code == 3 and told.stdout == ""
    scenarios.set_disk_fault(:ok)
    expect ballast("book") == before
  })
}

test "a book that needs no recovery can be read while the disk is full" with scenarios {
  with_ship(() => {
    before = ballast("book")
    scenarios.set_disk_fault(:full, optional: true)
    expect ballast("book") == before
  })
}

const transfer = "transfer 1P 1S 100t --entry 5"

// The disk makes `working` changes, and then fails the next `failing`.
fn transfer_on_bad_disk(working: Int, failing: Int) -> CommandResult {
  scenarios.main_host().edit_disk(disk => {
    disk.failing_changes = List.filled(1, working) + List.filled(failing - 1, 0)
  })

  told = ballast(transfer)
  scenarios.main_host().edit_disk(disk => disk.failing_changes.clear())
  told
}

// The messages for a failed disk, up to the reason that the disk gave.
const nothing_done = "ballast: the book can't be used, so nothing was done: "
const in_doubt = "ballast: the disk failed, so check whether entry 5 is in the book: "
const uncounted = "ballast: entry 5 is in the book, but couldn't be counted: "

test "however long the disk fails for, the officer is told the truth" with scenarios {
  set_time_limit(120s)
  seed = each(0..3)
  with_ship(() => {
    start = scenarios.main_host().edit_disk(disk => disk.at_snapshot())
    without_entry = ballast("book")
    expect ballast(transfer).exit_code == 0
    with_entry = ballast("book")

    var endings = Set<(Int, Bool)>(), uncounted_runs = 0
    for working in 0..16 {
      for failing in 1..=6 {
        scenarios.main_host().edit_disk(disk => { disk = start.at_snapshot() })
        told = transfer_on_bad_disk(working, failing)
        message = told.stderr.lines().last() else ""
        if told.exit_code != 0 { expect told.stdout == "" }
        if told.exit_code == 3 {
          expect message.starts_with(nothing_done) and not message.contains("may or may not")
        }

        // What the officer finds in the book isn't changed by the next power cut.
        seen = ballast("book").stdout
        expect seen == with_entry.stdout or seen == without_entry.stdout
        is_kept = seen == with_entry.stdout
        if message.starts_with(uncounted) {
          expect told.exit_code == 4 and is_kept
          uncounted_runs += 1
        } else {
          if told.exit_code == 4 { expect message.starts_with(in_doubt) }
          endings.add((told.exit_code, is_kept))
        }

        cut_power(seed)
        expect ballast("book").stdout == seen

        // Either way, giving the entry again leaves it in the book once.
        again = ballast(transfer).stdout
        expect again.starts_with(
          if is_kept { "Already confirmed entry 5." } else { "Confirmed entry 5." }
        )
        cut_power(seed)
        expect ballast("book").stdout == with_entry.stdout
        expect scenarios.read_file("book/ballast.count") == "5\n"
      }
    }

    // Only exit code 4 leaves any doubt, and it really can go either way.
    expect endings == Set.of([(0, true), (3, false), (4, true), (4, false)])
    expect uncounted_runs > 0
  })
}

test "an entry in doubt that's given again at once survives a power cut" with scenarios {
  set_time_limit(120s)
  working = each(3..15)
  seed = each(0..3)
  with_ship(() => {
    before = ballast("book").stdout
    _ = transfer_on_bad_disk(working, failing: 99)
    (_, some(line)) =
      ballast(transfer).stdout.cut_text("onfirmed entry ") else panic("it wasn't confirmed")
    cut_power(seed)
    expect ballast("book").stdout == before + line
  })
}
