// ballast BOOK COMMAND: keeps a ship's ballast water record book in the folder BOOK.
import cli
import io
import command/arguments { Arguments }
import command/commands
import log/counts
import log/journal
import server/wal

// Only `journal.record` can add to the log or replace it, so its claims cover every command.
claim never uses wal.BlockingLog.append except [journal.record]
claim never uses wal.BlockingLog.checkpoint_if_due except [journal.record]
claim never uses counts.save except [journal.record]

// Nothing else writes or removes the book's files.
claim never uses files except [
  files.read,
  io.make_folders,
  io.lock,
  counts.save,
  wal.open_blocking,
  wal.BlockingLog.append,
  wal.BlockingLog.checkpoint_if_due,
  wal.BlockingLog.repair,
]

fn main() -> u8 {
  given = cli.read<Arguments>("ballast", reject_repeats: true) catch e { return cli.report(e) }
  commands.run(given.folder.path(), given.command)
}
