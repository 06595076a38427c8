// Books that earlier builds wrote, byte for byte. If a test here fails, a ship's book would no
// longer open, or would say something else. So mend the change, and never make the files again.
import log/journal
import server/scenarios { CommandResult }
import tanks/books { Book }
import ./scenes { ballast, cut_power, lines_in_checkpoint, set_clock, with_no_book }

const saved_files = embed "old_books/"

// Its build counted an exchange at any depth. Entry 11 left 1P clean, though it was made in 12 m.
const shallow_counted = "2027-01-07-shallow-counted"

const old_books: List<Text> = [
  "2027-01-07-short",
  "2027-01-07-recovered",
  "2027-01-07-checkpointed",
  "2027-01-07-counted-short",
  "2027-01-07-late-checkpointed",
  "2027-01-07-struck",
  shallow_counted,
  "2027-01-07-shallow",
  "2027-01-07-cut",
]

fn saved(book: Str, file: Str) -> List<u8> {
  (_, contents) = saved_files.first_where(((name, _)) => name == "{book}/{file}")
    else panic("each old book has its log, and what was printed for it")
  copy contents
}

fn printed(book: Str, file: Str) -> Text { saved(book, file).utf8_lossy() }

// The entries that an earlier build took out of order, and when they count as done.
table delayed_to(book: Str, number: Int) -> Str? {
  "2027-01-07-recovered"    | 14 or 25      => "2027-01-07 13:13"
  "2027-01-07-recovered"    | 28..=32       => "9999-12-31 23:59"
  "2027-01-07-checkpointed" | 14 or 26      => "2027-01-07 13:19"
  "2027-01-07-checkpointed" | 25 or 29..=33 => "9999-12-31 23:59"
  _                         | _             => none
}

const still_counts = "    WARNING: the depth was less than 200 m, but this counts as an exchange until it's corrected\n"

// The shallow exchanges that an earlier build counted.
table is_counted(book: Str, number: Int) -> Bool {
  "2027-01-07-recovered"         | 12               => true
  "2027-01-07-checkpointed"      | 12               => true
  "2027-01-07-late-checkpointed" | 12               => true
  "2027-01-07-shallow-counted"   | 5..=7 or 11..=13 => true
  _                              | _                => false
}

// Every row that the book's own build printed, and the warnings that it has gained since.
fn with_warnings(book: Str) -> Text {
  var text = "", number = 0
  for row in printed(book, "book.txt").lines() {
    text += "{row}\n"
    if row.starts_with("    1P holds") and is_counted(book, number) { text += still_counts }
    number = row.cut('.').0.to_int() else continue
    if delayed_to(book, number) is some(time) {
      text += "    WARNING: this counts as done at {time} UTC until it's corrected with --at\n"
    }
  }

  text
}

fn with_old_book(book: Str, scene: fn()) {
  with_no_book(() => {
    for (name, contents) in saved_files {
      if name.strip_prefix("{book}/ballast.") is some(ending) {
        scenarios.write_file("book/ballast.{ending}", contents)
      }
    }

    scene()
  })
}

test "an old book prints as it did, and only gains warnings" with scenarios {
  book = each(old_books)
  with_old_book(book, () => {
    expect ballast("book") == CommandResult { stdout: with_warnings(book) }
    expect ballast("soundings") == CommandResult { stdout: printed(book, "soundings.txt") }
  })
}

fn line_count(book: Str) -> Int { book.lines().count(line => not line.starts_with(" ")) }

test "one old book has a checkpoint, and then more lines" with scenarios {
  book = "2027-01-07-checkpointed"
  with_old_book(book, () => {
    expect line_count(printed(book, "book.txt")) == 33
    expect lines_in_checkpoint(33) == 25
  })
}

test "an old book takes new entries, and keeps its lines through a checkpoint" with scenarios {
  book = each(old_books)
  with_old_book(book, () => {
    var expected = with_warnings(book)

    // The long name makes a checkpoint due, even after the one that the book may have.
    for command in ["uptake 1S 1t --place {"x".repeat(30_000)}", "transfer 1P 1S 100t"] {
      told = ballast(command)
      expect told.exit_code == 0
      expected += told.stdout.trim_prefix("Confirmed entry ")
    }

    cut_power(0)
    expect ballast("book") == CommandResult { stdout: expected }
    expect lines_in_checkpoint(line_count(expected)) == line_count(expected) - 1
  })
}

// The checkpointed book has entries from the years 0 and 9999, far out of order.
test "an old book takes a late entry, which doesn't put its other entries in order" with scenarios {
  book = each(old_books)
  with_old_book(book, () => {
    set_clock("2027-02-01T00:00:30Z")
    before = ballast("mix 1P").stdout
    for command in [
      "uptake 1P 5t --place Suez --at 2026-12-01T00:00:00Z --late",
      "discharge 1P 5t --place Suez --at 2026-12-02T00:00:00Z --late",
    ] {
      expect ballast(command).stdout.contains("1P now holds")
    }

    cut_power(0)
    expect ballast("book").stdout.starts_with(with_warnings(book))
    expect ballast("soundings") == CommandResult { stdout: printed(book, "soundings.txt") }
    expect ballast("mix 1P").stdout == before
  })
}

test "an old tank can still be used by a name that a new one couldn't have" with scenarios {
  with_old_book("2027-01-07-checkpointed", () => {
    expect ballast("uptake '1P\u{a0}' 1kg --place Santos").exit_code == 0
  })
}

test "an old tank with such a name can be corrected" with scenarios {
  with_old_book("2027-01-07-checkpointed", () => {
    added =
      ballast("book").stdout.lines().filter(row => row.contains("New tank 1P\u{a0},")).join("")
    expect ballast("add-tank '1P\u{a0}' 77t --corrects {added.cut('.').0} --reason typo").exit_code
      == 0
    expect ballast("soundings").stdout.contains("77,000 kg")
  })
}

const off_santos = "exchange 1P --lat -24 --lon -46.3 --depth 12"

test "a repeat of an old shallow exchange finds it with its figures, and warns" with scenarios {
  with_old_book(shallow_counted, () => {
    expect ballast("{off_santos} --at 2027-01-06T08:00:00Z --entry 11").stdout == """
      Already confirmed entry 11. 2027-01-06 08:00 UTC  Exchange of all the water in 1P at 24 S 46.3 W, depth 12 m
          entered 2027-01-07 15:57 UTC
          replaced 400,006 kg (161,115 coastal, 238,891 exchanged, 0 fresh)
          1P holds 400,006 kg (0 coastal, 400,006 exchanged, 0 fresh)
          WARNING: the depth was less than 200 m, but this counts as an exchange until it's corrected

      """
  })
}

test "an old shallow exchange has a warning, and a NO lists those that stand" with scenarios {
  with_old_book(shallow_counted, () => {
    expect ballast("check-discharge 1P 1t") == CommandResult {
      stdout: """
        NO: it would release no coastal water that was never exchanged
            1P would release 1,000 kg (0 coastal, 1,000 exchanged, 0 fresh)
            WARNING: this may be wrong until these entries are corrected: 5, 6, 7, 11, 12, 13

        """,
    }

    set_clock("2027-02-01T00:00:30Z")
    expect ballast("strike 12 --reason 'never done'").exit_code == 0
    expect ballast("check-discharge 1P 1t").stdout.ends_with("corrected: 5, 6, 7, 11, 13\n")
    expect ballast("book").stdout.count(still_counts) == 6
  })
}

test "an old shallow exchange still counts when the book is worked out again" with scenarios {
  change = each(
    "uptake 1P 1t --place Santos --at 2027-01-05T12:00:00Z --late",
    "strike 12 --reason 'never done'",
    "add-tank 1S 800t --corrects 2 --reason typo",
  )

  with_old_book(shallow_counted, () => {
    set_clock("2027-02-01T00:00:30Z")
    expect ballast(change).exit_code == 0
    expect ballast("check-discharge 1P 1t").exit_code == 0
  })
}

test "an old shallow exchange stops counting once it's corrected" with scenarios {
  with_old_book(shallow_counted, () => {
    set_clock("2027-02-01T00:00:30Z")
    expect ballast("{off_santos} --corrects 11 --reason 'too shallow'").stdout.contains(
      "    1P now holds 400,006 kg (400,006 coastal, 0 exchanged, 0 fresh)\nStruck out: 11. "
    )
    expect ballast("check-discharge 1P 1t").exit_code == 5
  })
}

// Opening doesn't carry out the lines in a checkpoint. But on another ship, any of them could come
// after its last one.
test "each entry of an old book still gives the figures that were confirmed" with scenarios {
  with_old_book(each(old_books), () => {
    opened = scenarios.main_host().run_function(() => journal.read("book"))
    var again = Book.new()
    for line in opened.lines {
      expect line
        == if line.rework is none {
          again.record(line.entry)
        } else {
          again.enter(line.entry, true)
        }
    }

    expect again == opened
  })
}
