// Which entries can be struck out.
pub module

import ./books { Book }

// Why an entry can't be struck out. Each has that entry's number.
pub type Unstrikable =
  | not_in_book(number: Int)
  | is_strike(number: Int)
  | already_struck(number: Int, by: Int)

// Why a new entry can't strike out the line with this number, whatever that would do to the tanks.
internal fn refusal(book: Book, number: Int) -> Unstrikable? {
  if not (1 <= number <= book.lines.size) { return :not_in_book(number) }
  if book.struck_by.get(number) is some(by) { return :already_struck(number, by) }
  if book.lines[number - 1].entry.operation is :strike { return :is_strike(number) }
  none
}
