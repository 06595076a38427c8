import system { FakeDisk }
import tanks/operations { Operation }
import tanks/water { Mix }

with Fs, Disk, FileInfo, FileControl = FakeDisk.new()

fn enter(operation: Operation) -> Line {
  :added(line) = record("book", Entry { operation, entered_at: Moment.epoch() })
    else panic("an entry with no number is always new")
  line
}

test "confirmed entries outlast a power cut, and a refused one leaves no line" {
  tank = enter(:add_tank("A", 1000))
  expect enter(:uptake("A", 1001, :coastal, "Santos")) fails :refused(:too_little_room("A", 1000))
  uptake = enter(:uptake("A", 600, :coastal, "Santos"))
  Disk.restart(each(0..10))
  expect read("book").lines == [tank, uptake]
  expect read("book").ship.tank("A").contents == Mix { coastal: 600 }
}

test "only a new tank starts a book" {
  expect read("book") fails :no_book
  expect enter(:uptake("A", 1, :coastal, "Santos")) fails :no_book
  expect Fs.files.is_empty()
}
