import tanks/operations { Operation }
import tanks/water { Mix }

fn entry(operation: Operation) -> Entry { Entry { operation, entered_at: Moment.epoch() } }

fn sample_book() -> Book {
  var book = Book.new()
  _ = book.record(entry(:add_tank("A", 1000)))
  _ = book.record(entry(:uptake("A", 100, :coastal, "Santos")))
  _ = book.record(entry(:uptake("A", 200, :generator, "Santos")))
  book
}

fn replayed(lines: [Line]) -> Book? {
  var book = Book.new()
  for line in lines {
    if not replay(edit book, encode_line(line)) { return none }
  }

  book
}

test "replaying the lines rebuilds the book" {
  expect replayed(sample_book().lines) == sample_book()
}

test "a line that's missing, repeated or altered stops the replay" {
  [tank, coastal, fresh] = sample_book().lines else panic("the sample has three lines")
  expect replayed([coastal]) is none
  expect replayed([tank, fresh]) is none
  expect replayed([tank, coastal, coastal]) is none
  expect replayed([tank, Line { ..coastal, water: Mix { exchanged: 100 } }]) is none
}

test "bytes that aren't a record stop the replay" {
  var book = Book.new()
  expect not replay(edit book, each("", "junk"))
}

test "a checkpoint restores the book, and only at the start of a log" {
  var book = Book.new()
  expect replay(edit book, encode_checkpoint(sample_book())) and book == sample_book()
  expect not replay(edit book, encode_checkpoint(sample_book()))
}
