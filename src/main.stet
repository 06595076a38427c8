// ballast BOOK COMMAND: keeps a ship's ballast water record book in the folder BOOK.
import cli
import command/arguments { Arguments }
import command/commands

fn main() -> u8 {
  given = cli.read<Arguments>("ballast", reject_repeats: true) catch e { return cli.report(e) }
  commands.run(given.folder.path(), given.command)
}
