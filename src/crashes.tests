// A kill, a power cut or a disk error at any file operation leaves an entry whole or absent.
import server/scenarios { check_all_or_nothing }
import ./scenes {
  ballast, confirmed, late_discharge, lines_in_checkpoint, reads, with_dated_ship, with_no_book,
  with_ship,
}

table Change | command: Str {
  add_tank   | "add-tank 2P 100t"
  uptake     | "uptake 1S 10t --place Santos"
  transfer   | "transfer 1P 1S 100t"
  exchange   | "exchange 1P --lat 10 --lon -30 --depth 4200"
  discharge  | "discharge 1P 100t --place Hull"
  strike     | "strike 3 --reason twice"
  correction | "uptake 1S 100t --place Santos --corrects 3 --reason typo"
  resize     | "add-tank 1P 300t --corrects 1 --reason typo"
  removal    | "strike 2 --reason typo"
}

test "whatever fails, an entry is whole or absent, and kept once confirmed" with scenarios {
  set_time_limit(120s)
  change = each(Change.all)
  with_ship(() => check_all_or_nothing("book {change.command} --entry 5", reads: reads))
}

test "whatever fails, a late entry has all its effects or none" with scenarios {
  set_time_limit(120s)
  with_dated_ship(() => {
    check_all_or_nothing("{late_discharge} --entry 6", reads: reads + ["book mix 1S"])
  })
}

test "whatever fails, a strike or a correction has all its effects or none" with scenarios {
  set_time_limit(120s)
  command = each("strike 4", "uptake 1S 10t --place Santos --corrects 4")
  with_dated_ship(() => {
    check_all_or_nothing("book {command} --reason typo --entry 6", reads: reads + ["book mix 1S"])
  })
}

test "whatever fails, the first entry is whole or absent" with scenarios {
  set_time_limit(120s)
  with_no_book(() => check_all_or_nothing("book add-tank 1P 500t --entry 1", reads: reads))
}

fn make_checkpoint_due() { _ = confirmed("uptake 1S 1t --place {"x".repeat(17_000)}") }

test "a checkpoint leaves the printed book as it was" with scenarios {
  with_ship(() => {
    make_checkpoint_due()
    before = ballast("book").stdout
    expect lines_in_checkpoint(5) is none
    told = ballast("transfer 1P 1S 100t").stdout
    expect lines_in_checkpoint(6) == 5
    expect ballast("book").stdout == before + told.trim_prefix("Confirmed entry ")
  })
}

test "whatever fails during a checkpoint, no entry is lost" with scenarios {
  set_time_limit(120s)
  with_ship(() => {
    make_checkpoint_due()
    check_all_or_nothing("book transfer 1P 1S 100t --entry 6", reads: reads)
  })
}

test "whatever fails, the book agrees with what the officer was told" with scenarios {
  set_time_limit(120s)
  with_ship(() => {
    before = ballast("book").stdout
    (told, seen) = simulate(() => (ballast("transfer 1P 1S 100t"), ballast("book")))
    scenarios.power_loss()
    after = ballast("book")
    expect after.exit_code == 0 and after.stdout.starts_with(before)
    if told.stdout.strip_prefix("Confirmed entry ") is some(line) {
      expect after.stdout == before + line
    }

    if told.exit_code is 1 | 3 { expect after.stdout == before }

    // An inspector never sees a line that the next power cut takes back.
    if seen.exit_code == 0 { expect after.stdout == seen.stdout }
  })
}
