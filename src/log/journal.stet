// Keeps the book in a folder, as a write-ahead log. Each call opens the log and closes it again, so
// nothing is locked while the command prints.
pub module

import io
import server/wal
import tanks/books { Book }
import tanks/entries { Entry }
import tanks/lines { Line }
import tanks/refusals { Refusal }
import ./counts
import ./records

const log_name = "ballast"

// A checkpoint is due after this much growth, which is about 150 entries, or after a recovery.
const checkpoint_bytes = 16_384

pub type Failure =
  | no_book
  | refused(Refusal)
  | wrong_number(next: Int)
  | unavailable(reason: Text)             // Nothing was recorded.
  | in_doubt(number: Int, reason: Text)   // The disk failed, and the entry may be on it.
  | uncounted(number: Int, reason: Text)  // The entry is on disk, but the count isn't.

unique type OpenBook { book: Book, count: Int, log: wal.BlockingLog, lock: io.Lock }

// Waits for any other command, and replays the log.
fn open(folder: Path, may_create: Bool) -> OpenBook fails Failure {
  // A book that lacks an entry which was counted is never opened.
  claim if succeeds {
    last counts.read returned count and result.count == count <= result.book.lines.size
  }

  lock = lock_folder(folder, may_create) catch io.Error(e) { fail Failure.unavailable("{e}") }
  count = counts.read(folder) catch e {
    fail Failure.unavailable("its count of entries can't be read: {e}")
  }

  var book = Book.new()
  log = wal.open_blocking(folder, log_name, saved => records.replay(edit book, saved)) catch e {
    fail Failure.unavailable(e.operator_message())
  }

  if book.lines.size < count {
    fail Failure.unavailable(
      "the log is damaged, and has only {book.lines.size} of the {count} entries that were "
        + "confirmed. Restore a backup, or remove {counts.file_name} to go on without the rest"
    )
  }

  if not book.reworked_lines_add_up() {
    fail Failure.unavailable("its entries, in the order done, don't give the figures that it has")
  }

  // The log copies itself whenever it can't tell that its end was synced, and not only after a
  // crash. Until that copy is made, a power cut could still take the last entry back.
  if not log.is_ok() {
    fail Failure.unavailable("the disk needs room for a second copy of the log")
  }

  // A crash during the very first entry leaves an empty log.
  if book.lines.is_empty() and not may_create { fail Failure.no_book }
  OpenBook { book, count, log, lock }
}

fn lock_folder(folder: Path, may_create: Bool) -> io.Lock {
  files = ["{log_name}.0", "{log_name}.1", Text(counts.file_name)]
  if may_create {
    io.make_folders(folder)
  } else if not files.any(file => io.exists("{folder}/{file}")) {
    fail Failure.no_book
  }

  io.lock("{folder}/")
}

// This opens the log as a writer does, and so finishes any recovery. `wal.read` could return an
// entry that a killed command never synced, which the next power cut would take back.
pub fn read(folder: Path) -> Book fails Failure { open(folder, may_create: false).book }

// An entry's line, and the book that it's in, which has its marks and warnings.
pub type Receipt =
  | added(Line, Book)
  | found(Line, Book)  // An earlier run had recorded it.

// Whether no record can have stayed in the log. The log has to vouch for each append that failed,
// either in its failure or by a repair.
pub spec fn has_left_no_record() -> Bool {
  wal.BlockingLog.append never returned _ and after wal.BlockingLog.append(_, _) failed e {
    e.had_no_effect() or last wal.BlockingLog.repair returned true
  }
}

// Adds the entry to the book, and returns its line once that's safe on disk. Only a new tank can
// start a book, so that a mistyped folder is noticed.
//
// With a `number`, the entry can only go on that line. So an officer who doesn't know whether a
// crash came before or after the entry was saved can give it again, whatever the clock then says.
pub fn record(folder: Path, entry: Entry, number: Int? = none, may_be_late: Bool = false) -> Receipt
    fails Failure {
  claim if succeeds and result is :added(line, _) {
    line.entry == entry
      and any wal.BlockingLog.append(_, saved) returned _ { saved == records.encode_line(line) }
  }

  // A new line has met the rules about its time.
  claim if succeeds and result is :added(line, _) {
    any Book.enter(_, _, is_allowed) returned entered {
      entered == line and is_allowed == may_be_late
    }
  }

  // It comes with the book that it was entered in, so that its warnings are that book's.
  claim if succeeds and result is :added(line, book) {
    any open returned opened { book.lines == opened.book.lines + [line] }
  }

  // A line is only returned once it's counted.
  claim if succeeds and result is :added(line, _) | :found(line, _) {
    any counts.save(_, count) returned _ { line.number <= count }
      or any open returned opened { line.number <= opened.count }
  }

  // The count never goes down, and never runs ahead of the log.
  claim before counts.save(_, count) {
    any open returned opened {
      opened.count < count
        and (count <= opened.book.lines.size
          or count == opened.book.lines.size + 1 and wal.BlockingLog.append returned _)
    }
  }

  // A numbered entry is only ever on that line, and is only found there if it says the same.
  claim if succeeds and result is :added(line, _) { number is none or number == line.number }
  claim if succeeds and result is :found(line, book) {
    number == line.number
      and line.entry.operation == entry.operation
      and line.entry.performed_at == entry.performed_at
      and line.entry.strikes == entry.strikes
      and any open returned opened { opened.book.lines.has(line) and identical(book, opened.book) }
  }

  // A checkpoint has the book as it was replayed, and so nothing that hasn't been confirmed.
  claim before records.encode_checkpoint(book) {
    any open returned opened { identical(book, opened.book) }
  }

  claim if succeeds and result is :found(_, _) { wal.BlockingLog.append never called }
  claim if fails failure and failure is :refused(_) | :wrong_number(_) {
    wal.BlockingLog.append never called
  }

  claim wal.BlockingLog.append.calls.size <= 1

  // Only these two failures can leave the entry in the log.
  claim if fails failure and failure is not (:in_doubt(_, _) | :uncounted(_, _)) {
    has_left_no_record()
  }

  // A doubt names the line that was being written.
  claim if fails Failure.in_doubt(doubted, _) {
    last Book.enter returned line
      and line.number == doubted
      and any wal.BlockingLog.append(_, saved) failed _ { saved == records.encode_line(line) }
  }

  var opened =
    open(folder, may_create: entry.operation is :add_tank(_, _) and entry.strikes is none)
  next = opened.book.next_number()
  if number is some(wanted) and wanted != next {
    found = opened.book.find_repeat(wanted, entry) else fail Failure.wrong_number(next)
    if opened.count < found.number { count_up_to(folder, found.number) }
    return :found(found, take opened.book)
  }

  // A checkpoint goes before the entry, so that it can't hold up the confirmation.
  opened.log.set_checkpoint_size(checkpoint_bytes)
  opened.log.checkpoint_if_due(put => put(records.encode_checkpoint(opened.book)))

  line = opened.book.enter(entry, may_be_late) catch reason { fail Failure.refused(reason) }
  opened.log.append(records.encode_line(line)) catch e {
    if e.had_no_effect() { fail Failure.unavailable(e.operator_message()) }

    // The log's own message says that the entry may have been saved, which a repair makes untrue.
    if opened.log.repair() {
      fail Failure.unavailable("the disk failed, and the entry was taken back")
    }

    fail Failure.in_doubt(line.number, e.operator_message())
  }

  count_up_to(folder, line.number)
  :added(line, take opened.book)
}

fn count_up_to(folder: Path, number: Int) fails Failure {
  counts.save(folder, number) catch e { fail Failure.uncounted(number, "{e}") }
}
