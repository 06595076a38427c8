// Which entries can be struck out, and what a correction keeps of them.
pub module

import ./books { Book }
import ./entries { Entry }
import ./operations { Name }

// Why an entry can't be struck out. Each has that entry's number.
pub type Unstrikable =
  | not_in_book(number: Int)
  | is_strike(number: Int)
  | already_struck(number: Int, by: Int)
  | is_tank(number: Int, tank: Name)  // Only a tank of that name can take its place.
  | is_not_tank(number: Int)

// Why a new entry can't strike out the line that it names, whatever that would do to the tanks.
internal fn obstacle(book: Book, entry: Entry) -> Unstrikable? {
  number = (try entry.strikes).number
  if not book.has_line(number) { return :not_in_book(number) }
  if book.struck_by.get(number) is some(by) { return :already_struck(number, by) }
  match (book.line(number).entry.operation, entry.operation) {
    (:strike, _) => :is_strike(number)
    (_, :strike) => none
    (:add_tank(tank, _), :add_tank(again, _)) if again == tank => none
    (:add_tank(tank, _), _) => :is_tank(number, tank)
    (_, :add_tank(_, _)) => :is_not_tank(number)
    else => none
  }
}

// The date that a correction without --at takes from the line that it strikes out.
internal fn kept_date(book: Book, entry: Entry) -> Moment? {
  strike = try entry.strikes
  if entry.operation is :strike or entry.performed_at is not none { return none }
  book.line(strike.number).printed_date()
}
