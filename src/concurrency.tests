// Commands that run at once take turns.
import server/scenarios { check_concurrent }
import ./scenes { late_discharge, reads, with_dated_ship, with_no_book, with_ship }

// 1S has room for only one of the first two.
table Rival | command: Str {
  transfer  | "book transfer 1P 1S 150t"
  uptake    | "book uptake 1S 150t --place Santos"
  soundings | "book soundings"
}

test "two commands at once act as if one ran after the other" with scenarios {
  set_time_limit(120s)
  first = each(Rival.all)
  second = each(Rival.all)
  with_ship(() => check_concurrent(first.command, second.command, reads: reads))
}

// 1P has too little water for the late discharge and either of these.
test "a late entry takes turns with another on its tank" with scenarios {
  set_time_limit(120s)
  rival = each(late_discharge, "book transfer 1P 1S 100t")
  with_dated_ship(() => check_concurrent(late_discharge, rival, reads: reads))
}

test "two officers can't both strike out an entry, or use a tank as it's struck out"
    with scenarios {
  set_time_limit(120s)
  (first, second) = each(
    ("book strike 3 --reason twice", "book uptake 1P 1t --place Hull --corrects 3 --reason typo"),
    ("book strike 2 --reason twice", "book transfer 1P 1S 1t"),
  )

  with_ship(() => check_concurrent(first, second, reads: reads))
}

test "two commands can start the book at once" with scenarios {
  with_no_book(() => check_concurrent("book add-tank 1P 1t", "book add-tank 1S 1t", reads: reads))
}
