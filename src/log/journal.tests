import random
import system { FakeDisk }
import tanks/operations { Name, Operation }
import tanks/samples { at_sea }
import tanks/water { Mix }

with Fs, Disk, FileInfo, FileControl = FakeDisk.new()

fn enter(operation: Operation) -> Line {
  :added(line, _) = record("book", Entry(operation, entered_at: Moment.epoch()))
    else panic("an entry with no number is always new")
  line
}

test "confirmed entries outlast a power cut, and a refused one leaves no line" {
  tank = enter(:add_tank("A", 1000))
  expect enter(:uptake("A", 1001, :coastal, "Santos")) fails :refused(
    :impossible(:too_little_room("A", 1000))
  )
  uptake = enter(:uptake("A", 600, :coastal, "Santos"))
  Disk.restart(each(0..10))
  expect read("book").lines == [tank, uptake]
  expect read("book").ship.tank("A").contents == Mix { coastal: 600 }
}

test "only a new tank starts a book" {
  expect read("book") fails :no_book
  expect enter(:uptake("A", 1, :coastal, "Santos")) fails :no_book
  expect Fs.files.is_empty()
}

test "checkpoints keep every line, and every tank's contents" {
  var expected = Book.new()
  operations: List<Operation> = [:add_tank("A", 1_000_000), :add_tank("B", 1_000_000)]
  place = "a long name ".repeat(100) + "for a port"
  round: List<Operation> = [
    :uptake("A", 700, :coastal, place),
    :uptake("A", 300, :generator, place),
    :transfer("A", "B", 101),
  ]

  for operation in operations + List.filled(30, round).flat_map(each_round => each_round) {
    line = enter(operation)
    expect line == expected.record(line.entry)
  }

  var record_count = 0
  wal.read("book", log_name, _ => {
    record_count += 1
    true
  })

  expect record_count < expected.lines.size / 2

  Disk.restart(0)
  expect read("book") == expected
}

test "with the disk full, the book is read whole or not at all" {
  var lines = [enter(:add_tank("A", 1000))].list(), refusals = 0
  for _ in 0..60 {
    lines.push(enter(:uptake("A", 1, :coastal, "Santos")))
    room = replace(edit Fs.free_bytes, 0)
    seen = read("book").lines catch failure {
      expect failure == :unavailable("the disk needs room for a second copy of the log")
      refusals += 1
      lines
    }

    expect seen == lines
    Fs.free_bytes = room
  }

  expect 0 < refusals < 10
  expect read("book").lines == lines
}

const tanks: List<Name> = ["A", "B", "C"]

// The amounts are so large that no tank runs dry, and no trace of coastal water is rounded away.
const load = 1_000_000_000_000

fn draw_operation(edit rng: random.Rng) -> Operation {
  at = rng.below(3)
  match rng.below(6) {
    0 => :uptake(tanks[at], load, :coastal, "Santos")
    1 => :uptake(tanks[at], load, :generator, "Santos")
    2 | 3 => :transfer(tanks[at], tanks[(at + 1 + rng.below(2)) % 3], load / 20)
    else => :exchange(tanks[at], none, at_sea, 4200)
  }
}

// One operation is done each hour. Some exchanges are only entered at the end, in any order.
test "a late exchange never makes a tank with coastal water look clean" {
  set_time_limit(120s)
  var rng = random.new(each(1..=300)), really = Book.new(), late = List<Entry>()
  may_be_late = each(false, true)
  for tank in tanks {
    _ = really.record(enter(:add_tank(tank, load * 100)).entry)
    _ = really.record(enter(:uptake(tank, load, :generator, "Santos")).entry)
  }

  for hour in 1..=12 {
    entry = Entry(draw_operation(edit rng), entered_at: Moment.epoch() + 1h * hour)
    _ = really.record(entry)
    if entry.operation is :exchange(_, _, _, _) and rng.below(3) > 0 {
      written_up = Entry(entry.operation, Moment.epoch() + 24h, performed_at: entry.entered_at)
      late.insert(rng.below(late.size + 1), written_up)
    } else {
      _ = record("book", entry)
    }
  }

  for entry in late {
    _ = record("book", entry, may_be_late: may_be_late) catch _ { continue }
  }

  for tank in tanks {
    if really.ship.tank(tank).contents.coastal > 0 {
      expect read("book").ship.tank(tank).contents.coastal > 0
    }
  }
}
