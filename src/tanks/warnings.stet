// Which entries a NO has to warn of. An entry is *misleading* if it stands, and doesn't count as it
// reads, so that it may hide coastal water.
pub module

import ./books { Book }
import ./timeline

pub fn misleading_numbers(book: Book) -> List<Int> {
  claim every number: Int { result.has(number) == is_misleading(book, number) }
  claim every at in 1..result.size { result[at - 1] < result[at] }

  delays = timeline.delays(book)
  var numbers = List<Int>()
  for line in book.lines {
    has_warning = delays.has(line.number) or line.entry.counts_though_shallow()
    if has_warning and not book.is_struck(line.number) { numbers.push(line.number) }
  }

  numbers
}

// Whether the line stands, and either is delayed or counted as an exchange in less than 200 m.
pub spec fn is_misleading(book: Book, number: Int) -> Bool {
  book.lines.get(number - 1) is some(line)
    and not book.struck_by.has(number)
    and (timeline.delays(book).has(number)
      or line.entry.operation is :exchange(_, _, _, depth)
        and depth < 200
        and line.entry.build() is :earlier)
}
