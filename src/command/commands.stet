// Carries out a command, and prints its answer.
pub module

import io
import system
import log/journal
import tanks/books { Book }
import tanks/entries { Entry, Strike }
import tanks/operations { Amount, Name, Operation, Position, Supply }
import tanks/ships
import tanks/warnings
import ./arguments { Command, EntryOptions, StrikeOptions }
import ./reports

// How a command ends. A wrong command line exits with 2, before it gets here.
table Exit    | code: u8 {
  done        | 0
  refused     | 1
  unavailable | 3
  in_doubt    | 4
  coastal     | 5  // The planned discharge would release coastal water.
}

// Returns the exit code.
pub fn run(folder: Path, command: Command) -> u8 {
  // The codes that say that nothing was recorded are never given for an entry that may have been.
  claim if result != 0 and result != 4 { journal.has_left_no_record() }

  // A question never adds an entry, and any other command only succeeds once it has one.
  claim if is_question(command) {
    journal.record never called
  } else {
    result != 0 or journal.record returned _
  }

  // Nothing is confirmed before it's on disk.
  claim before io.write_stdout(_) { is_question(command) or journal.record returned _ }

  // The code for a planned discharge is true of the book that was read.
  claim if command is :check_discharge(name, _) and result is 0 | 5 {
    any journal.read(_) returned book {
      book.ship.tanks.get(name) is some(tank) and (tank.contents.coastal > 0) == (result == 5)
    }
  }

  exit = carry_out(folder, command) catch e {
    match e {
      journal.Failure(failure) => explain(failure)
      ships.Impossible(reason) => explain(:refused(:impossible(reason)))
    }
  }

  exit.code
}

spec fn is_question(command: Command) -> Bool {
  command is :check_discharge(_, _) | :mix(_) | :soundings | :book
}

fn carry_out(folder: Path, command: Command) -> Exit {
  match command {
    :add_tank(tank, capacity, options) => enter(folder, :add_tank(tank, capacity.kg), options)
    :uptake(tank, amount, uptake, options) => {
      supply: Supply = if uptake.generator { :generator } else { :coastal }
      enter(folder, :uptake(tank, amount.kg, supply, uptake.place), options)
    }
    :transfer(source, destination, amount, options) =>
      enter(folder, :transfer(source, destination, amount.kg), options)
    :exchange(tank, exchange, options) => {
      position = Position { latitude: exchange.lat, longitude: exchange.lon }
      enter(folder, :exchange(tank, exchange.amount?.kg, position, exchange.depth), options)
    }
    :discharge(tank, amount, discharge, options) =>
      enter(folder, :discharge(tank, amount.kg, discharge.place), options)
    :strike(number, options) => strike_out(folder, number, options)
    :check_discharge(tank, amount) => check_discharge(journal.read(folder), tank, amount.kg)
    :mix(tank) => print(reports.origins(journal.read(folder).ship.tank(tank).contents))
    :soundings => print(reports.soundings(journal.read(folder).ship))
    :book => print(reports.record_book(journal.read(folder)))
  }
}

fn enter(folder: Path, operation: Operation, options: EntryOptions) -> Exit {
  claim before journal.record(_, entry, number, may_be_late) {
    is_made_now(entry)
      and entry.operation == operation
      and entry.performed_at == options.at
      and entry.strikes?.number == options.corrects
      and entry.strikes?.reason == options.reason
      and number == options.entry
      and may_be_late == options.late
  }

  strikes = options.corrects.map(number => Strike { number, reason: options.reason else never })
  confirm(folder, Entry(operation, Clock.now(), options.at, strikes), options.entry, options.late)
}

fn strike_out(folder: Path, mistaken: Int, options: StrikeOptions) -> Exit {
  claim before journal.record(_, entry, number, may_be_late) {
    is_made_now(entry)
      and entry.operation is :strike
      and entry.performed_at is none
      and entry.strikes?.number == mistaken
      and entry.strikes?.reason == options.reason
      and number == options.entry
      and not may_be_late
  }

  strike = Strike { number: mistaken, reason: options.reason }
  confirm(folder, Entry(:strike, Clock.now(), strikes: strike), options.entry, may_be_late: false)
}

// Whether the entry has the clock's time, and comes under this build's rules.
spec fn is_made_now(entry: Entry) -> Bool {
  last Clock.now returned now and entry.entered_at == now and entry.build() is :current
}

// Records the entry, and tells the officer.
fn confirm(folder: Path, entry: Entry, wanted_number: Int?, may_be_late: Bool) -> Exit {
  (number, answer) = match journal.record(folder, entry, wanted_number, may_be_late) {
    :added(line, book) => (line.number, "Confirmed entry {reports.confirmed(line, book)}")
    :found(line, book) => (line.number, "Already confirmed entry {reports.confirmed(line, book)}")
  }

  io.write_stdout(answer) catch e {
    return complain(:in_doubt, "entry {number} is in the book, but couldn't be printed: {e}")
  }

  :done
}

fn check_discharge(book: Book, name: Name, amount: Amount) -> Exit {
  // It never passes a tank that has any coastal water in it, and never flags one that has none.
  claim if succeeds and book.ship.tanks.get(name) is some(tank) {
    result is :unavailable or result == if tank.contents.coastal > 0 { :coastal } else { :done }
  }

  claim if succeeds and result is :unavailable { io.write_stdout failed _ }

  // So does the printed answer, which is what the officer reads.
  claim before io.write_stdout(answer) {
    book.ship.tanks.get(name) is some(tank)
      and answer.starts_with(if tank.contents.coastal > 0 { "YES" } else { "NO" })
  }

  // A NO always ends with its warning while a misleading entry stands.
  claim before io.write_stdout(answer) {
    every number: Int {
      if answer.starts_with("NO") and warnings.is_misleading(book, number) {
        warnings.misleading_numbers(book).has(number)
          and answer.ends_with(reports.misleading_warning(warnings.misleading_numbers(book)))
      }
    }
  }

  released = book.ship.plan_discharge(name, amount)
  exit = print(reports.planned_discharge(name, released, book))
  if exit is :done and released.coastal > 0 { :coastal } else { exit }
}

fn print(text: Str) -> Exit {
  io.write_stdout(text) catch e {
    return complain(:unavailable, "the output is incomplete: {e}")
  }

  :done
}

fn explain(failure: journal.Failure) -> Exit {
  match failure {
    :no_book => complain(:refused, "there's no record book in that folder. add-tank starts one")
    :refused(reason) => complain(:refused, "refused: {reports.refusal(reason)}")
    :wrong_number(next) =>
      complain(:refused, "refused: --entry doesn't match the book, whose next entry is {next}")
    :unavailable(reason) =>
      complain(:unavailable, "the book can't be used, so nothing was done: {reason}")
    :in_doubt(number, reason) => {
      complain(
        :in_doubt,
        "the disk failed, so check whether entry {number} is in the book: {reason}",
      )
    }
    :uncounted(number, reason) =>
      complain(:in_doubt, "entry {number} is in the book, but couldn't be counted: {reason}")
  }
}

fn complain(exit: Exit, message: Str) -> Exit {
  _ = io.report(exit.code, "ballast: {system.unquoted_line(message)}")
  exit
}
