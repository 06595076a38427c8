// The number of entries that have been confirmed, which is kept in a file beside the log. The log
// alone can't tell an end that was lost later from one that a crash never let it finish.
pub module

import io

pub const file_name = "ballast.count"

// A book from an earlier build has no count until it next takes an entry.
pub fn read(folder: Path) -> Int fails io.Error {
  path: Path = "{folder}/{file_name}"
  text = io.read_text(path) catch io.Error { reason: :missing, .. } { return 0 }
  text.strip_suffix("\n")?.parse_digits(10) else fail io.error(path, :invalid)
}

pub fn save(folder: Path, count: Int) fails io.Error {
  claim if succeeds { io.save returned _ }

  io.save("{folder}/{file_name}", "{count}\n")
}
