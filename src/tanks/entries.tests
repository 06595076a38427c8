import ./samples { at_sea }

// An entry as earlier builds declared it, before and after they had the 200 m rule.
data Unflagged is Bytes { operation: Operation, entered_at: Moment }

data Flagged is Bytes {
  operation: Operation,
  entered_at: Moment,
  performed_at: Moment? = none,
  strikes: Box<Strike>? = none,
  heeds_depth: Bool = false,
}

const exchange: Operation = :exchange("A", none, at_sea, 12)

test "an entry's build is saved as the Bool that books already have" {
  (build, heeds_depth) = each((Build.earlier, false), (Build.current, true))
  entry = Entry(exchange, Moment.epoch(), build: build)
  flagged = Flagged { operation: exchange, entered_at: Moment.epoch(), heeds_depth }
  expect bytes.try_decode<Entry>(bytes.encode(flagged)) == entry
  expect bytes.encode(entry) == bytes.encode(flagged)
}

test "a saved entry that doesn't give its build is an earlier build's, and a new one isn't" {
  saved = bytes.encode(Unflagged { operation: exchange, entered_at: Moment.epoch() })
  expect bytes.try_decode<Entry>(saved)?.build() == :earlier
  expect Entry(exchange, Moment.epoch()).build() == :current
}
