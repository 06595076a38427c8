import tanks/operations { Operation, Position }

fn voyage() -> Book {
  operations: List<Operation> = [
    :add_tank("1P", 9000),
    :add_tank("Fore peak", 2000),
    :uptake("1P", 2000, :coastal, "Santos"),
    :uptake("1P", 1000, :generator, "Santos"),
    :transfer("1P", "Fore peak", 1000),
    :exchange("1P", none, Position { latitude: -10.5, longitude: -30 }, 4200),
    :exchange("Fore peak", 333, Position { latitude: 0, longitude: 179.000001 }, 900),
    :discharge("1P", 2001, "Hull"),
    :discharge("Fore peak", 9, "Hull"),
  ]

  var book = Book.new()
  for hour, operation in operations {
    _ = book.record(Entry(operation, entered_at: Moment.epoch() + 1h * hour))
  }

  book
}

test "the book shows each kind of operation" {
  expect record_book(voyage()) == """
    1. 1970-01-01 00:00 UTC  New tank 1P, with a capacity of 9,000 kg
        1P holds 0 kg (0 coastal, 0 exchanged, 0 fresh)
    2. 1970-01-01 01:00 UTC  New tank Fore peak, with a capacity of 2,000 kg
        Fore peak holds 0 kg (0 coastal, 0 exchanged, 0 fresh)
    3. 1970-01-01 02:00 UTC  Uptake of 2,000 kg into 1P at Santos
        took up 2,000 kg (2,000 coastal, 0 exchanged, 0 fresh)
        1P holds 2,000 kg (2,000 coastal, 0 exchanged, 0 fresh)
    4. 1970-01-01 03:00 UTC  Uptake of 1,000 kg from the generator into 1P at Santos
        took up 1,000 kg (0 coastal, 0 exchanged, 1,000 fresh)
        1P holds 3,000 kg (2,000 coastal, 0 exchanged, 1,000 fresh)
    5. 1970-01-01 04:00 UTC  Transfer of 1,000 kg from 1P to Fore peak
        moved 999 kg (666 coastal, 0 exchanged, 333 fresh)
        1P holds 2,001 kg (1,334 coastal, 0 exchanged, 667 fresh)
        Fore peak holds 999 kg (666 coastal, 0 exchanged, 333 fresh)
    6. 1970-01-01 05:00 UTC  Exchange of all the water in 1P at 10.5 S 30 W, depth 4,200 m
        replaced 2,001 kg (1,334 coastal, 0 exchanged, 667 fresh)
        1P holds 2,001 kg (0 coastal, 2,001 exchanged, 0 fresh)
    7. 1970-01-01 06:00 UTC  Exchange of 333 kg in Fore peak at 0 N 179.000001 E, depth 900 m
        replaced 333 kg (222 coastal, 0 exchanged, 111 fresh)
        Fore peak holds 999 kg (444 coastal, 333 exchanged, 222 fresh)
    8. 1970-01-01 07:00 UTC  Discharge of 2,001 kg from 1P at Hull
        released 2,001 kg (0 coastal, 2,001 exchanged, 0 fresh)
        1P holds 0 kg (0 coastal, 0 exchanged, 0 fresh)
    9. 1970-01-01 08:00 UTC  Discharge of 9 kg from Fore peak at Hull
        released 9 kg (4 coastal, 3 exchanged, 2 fresh)
        Fore peak holds 990 kg (440 coastal, 330 exchanged, 220 fresh)
        WARNING: this released coastal water that was never exchanged

    """
}

test "an entry that was made later shows both times" {
  var book = Book.new()
  line = book.record(
    Entry(:add_tank("1P", 9), entered_at: Moment.epoch() + 25h, performed_at: Moment.epoch() + 90m)
  )

  expect confirmed(line, book) == """
    1. 1970-01-01 01:30 UTC  New tank 1P, with a capacity of 9 kg
        entered 1970-01-02 01:00 UTC
        1P holds 0 kg (0 coastal, 0 exchanged, 0 fresh)

    """
}

test "the soundings list each tank" {
  expect soundings(voyage().ship) == """
    Tank        Holds  Capacity   Full
    1P           0 kg  9,000 kg   0.0%
    Fore peak  990 kg  2,000 kg  49.5%

    """
}

test "a trace of an origin doesn't show as none" {
  expect origins(Mix { coastal: 1, exchanged: 9999 }) == """
    Origin         Holds  Share
    coastal         1 kg  <0.1%
    exchanged   9,999 kg  99.9%
    fresh           0 kg   0.0%
    total      10,000 kg

    """
}

test "an empty tank has no shares" { expect origins(Mix {}).count("0.0%") == 3 }
