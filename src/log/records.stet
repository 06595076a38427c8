// The log's records as bytes, and how replaying them rebuilds the book.
import bytes { Bytes }
import tanks/books { Book }
import tanks/entries { Entry }
import tanks/lines { Line }

type Record =
  | line(Line)
  // This takes the place of all earlier records, so it has every line as well as the tanks.
  | checkpoint(Book)

Record is Bytes { is_saved = true }

internal fn encode_line(line: Line) -> List<u8> { bytes.encode(Record.line(line)) }

internal fn encode_checkpoint(book: Book) -> List<u8> { bytes.encode(Record.checkpoint(book)) }

// Applies one record. Returns false if it can't be read or doesn't follow from the book so far, and
// the book mustn't be used after that.
internal fn replay(edit book: Book, saved: [u8]) -> Bool {
  // No record, whatever its bytes, can change or remove a line that has been replayed.
  claim book.lines.starts_with(old book.lines)

  record = bytes.try_decode<Record>(saved) else return false
  match record {
    // Working the whole book out again for each of these would make it slow to open, so
    // `journal.open` does that once for all of them.
    :line(line) if line.rework is not none or line.entry.strikes is not none =>
      book.add_reworked(line)
    // The operation is carried out again, and has to give the figures that were confirmed. So a
    // later change to the rules can't quietly rewrite the book.
    :line(line) => {
      again = book.record(line.entry) catch _ { return false }
      again == line
    }
    :checkpoint(checkpointed) => {
      if not book.lines.is_empty() { return false }
      book = checkpointed
      true
    }
  }
}

// For any book and entry, replaying the entry's record gives the same book as recording it did.
// That includes the entries out of order that earlier builds took.
internal fn replay_repeats_recording(before: Book, entry: Entry) -> ProofOnly<Bool> {
  require entry.strikes is none
  claim result

  var live = copy before, replayed = copy before
  line = live.record(entry) catch _ { return proof_only(true) }
  is_accepted = replay(edit replayed, encode_line(line))
  proof_only(is_accepted and identical(replayed, live))
}

// So it does for any new entry, even one that's late or strikes out another.
internal fn replay_repeats_entering(
  before: Book,
  entry: Entry,
  may_be_late: Bool,
) -> ProofOnly<Bool> {
  claim result

  var live = copy before, replayed = copy before
  line = live.enter(entry, may_be_late) catch _ { return proof_only(true) }
  is_accepted = replay(edit replayed, encode_line(line))
  proof_only(is_accepted and identical(replayed, live))
}

// For any book, replaying its checkpoint gives the same book.
internal fn checkpoint_restores_book(book: Book) -> Bool {
  claim result

  var replayed = Book.new()
  replay(edit replayed, encode_checkpoint(book)) and replayed == book
}
