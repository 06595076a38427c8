// An entry that doesn't count as it reads has a warning, and so does a NO while that entry stands.
import random
import log/journal
import server/scenarios { CommandResult }
import tanks/builds { Build }
import tanks/entries { Entry, Strike }
import tanks/model { Standing, Step, capacity, dated, draw_step, names, operation_for, work_out }
import ./scenes {
  ballast, enter_all, exchange, refused_as_before_delayed, set_clock, today, with_no_book,
}

const in_2099 =
  "    WARNING: this counts as done at 2099-01-01 08:00 UTC until it's corrected with --at\n"

// Entry 2, an uptake, was made with the clock at 2099, and delayed entry 3, an exchange on
// 3 January. Entry 4 then corrected the uptake to the 1st.
fn with_delayed_exchange(scene: fn()) {
  with_no_book(() => {
    set_clock("2099-01-01T08:00:30Z")
    enter_all(["add-tank A 500t", "uptake A 100t --place Santos"])
    set_clock("2027-01-03T08:00:30Z")
    enter_all([
      exchange("A"),
      "uptake A 100t --place Santos --corrects 2 --reason clock --at 2027-01-01T08:00:00Z",
    ])

    set_clock(today)
    scene()
  })
}

const uptake_at_hull = "uptake A 50t --place Hull --at 2027-01-06T08:00:00Z"

test "an exchange that counts as done in 2099 says so, and is named as the one to correct"
    with scenarios {
  with_delayed_exchange(() => {
    expect ballast("book").stdout.contains("depth 4,200 m\n{in_2099}    replaced ")
    expect ballast(uptake_at_hull) == refused_as_before_delayed(3, "2099-01-01 08:00")

    enter_all(["{uptake_at_hull} --late"])
    expect ballast("check-discharge A 1t") == CommandResult {
      stdout: """
        NO: it would release no coastal water that was never exchanged
            A would release 1,000 kg (0 coastal, 1,000 exchanged, 0 fresh)
            WARNING: this may be wrong until these entries are corrected: 3

        """,
    }

    enter_all(["{exchange("A")} --corrects 3 --reason clock --at 2027-01-03T08:00:00Z --late"])
    expect ballast("check-discharge A 1t").exit_code == 5
  })
}

test "the warning follows the heading wherever it's printed, and outlasts a strike" with scenarios {
  correction = "{exchange("A")} --corrects 3 --reason typo --entry 5"
  with_delayed_exchange(() => {
    // Without --at, the correction counts as done in 2099 too.
    for start in ["Confirmed", "Already confirmed"] {
      told = ballast(correction).stdout
      expect told.starts_with(start) and told.contains("depth 4,200 m\n{in_2099}    entered ")
    }

    enter_all(["add-tank B 1t", "uptake B 1t --place Hull --generator"])
    expect ballast("check-discharge B 1t").stdout.ends_with("are corrected: 5\n")

    enter_all(["strike 5 --reason 'never done'"])
    expect ballast("book").stdout.count(in_2099) == 2
    expect not ballast("check-discharge B 1t").stdout.contains("WARNING")
  })
}

// Enters a step by a clock that shows `date`, or corrects an entry to it with --at and --late.
// `standing` has each entry as an inspector reads it, so it counts as done at its printed date.
fn try_step(
  edit standing: List<Standing>,
  step: Step,
  date: Int,
  build: Build,
  corrects: Standing? = none,
) {
  moment = Moment.from_seconds(date * 60 + 30)
  entry = Entry(
    operation_for(step),
    entered_at: moment,
    performed_at: corrects.map(_ => moment),
    strikes: corrects.map(struck => Strike { number: struck.number, reason: "warned" }),
    build: build,
  )

  accepted: Int? = scenarios.main_host().run_function(() => {
    _ = journal.record("book", entry, may_be_late: true) catch _ { return none }
    journal.read("book").lines.size
  })

  number = accepted else return
  standing.retain(other => other.number != corrects?.number)
  standing.push(Standing { ..dated(number, step, date), rank: corrects?.rank else number })
}

// The standing entries that have a warning in the printed book until they're corrected.
fn warned_in(book: Str) -> List<Int> {
  var warned = List<Int>(), number = 0
  for row in book.lines() {
    if not row.starts_with(" ") {
      number = row.cut('.').0.to_int() else panic("it's a heading")
    }

    if row.contains("until it's corrected") { warned.push_unique(number) }
    if row.contains("STRUCK OUT") { warned.retain(other => other != number) }
  }

  warned
}

// Nothing here knows when an entry counts as done, or that a shallow exchange can count. The
// officer only goes by the warnings.
test "a NO lists the entries that have a warning, or else is true of the book as it reads"
    with scenarios {
  set_time_limit(120s)
  var rng = random.new(each(1..=40)), standing = List<Standing>(), warned = List<Int>()
  old_minutes = each(0, 20)  // An earlier build makes the entries until then.
  with_no_book(() => {
    enter_all(names.map(name => "add-tank {name} {capacity}kg"))
    for minute in 0..40 {
      build: Build = if minute < old_minutes { :earlier } else { :current }
      if not warned.is_empty() and rng.below(2) == 0 {
        chosen = warned[rng.below(warned.size)]
        entry: Standing =
          standing.first_where(entry => entry.number == chosen) else panic("it stands")
        try_step(edit standing, entry.step, entry.date, build, corrects: entry)
      } else {
        slip = if rng.below(6) == 0 { rng.below(21) - 10 } else { 0 }
        try_step(edit standing, draw_step(edit rng), minute + slip, build)
      }

      warned = warned_in(ballast("book").stdout)
      for index, name in names {
        told = ballast("check-discharge {name} 1kg")
        if told.exit_code == 0 and not warned.is_empty() {
          expect told.stdout.ends_with(" corrected: {warned.map(n => "{n}").join(", ")}\n")
        } else {
          expect not told.stdout.contains("WARNING")
          if told.exit_code == 0 {
            expect work_out(standing) is some(as_printed) and as_printed.tanks[index][0] == 0
          }
        }
      }
    }
  })
}
