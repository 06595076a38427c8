// An entry is what the officer gives. Once it's accepted, the book keeps it in a line.
pub module

import ./operations { Name, Operation }

pub data Entry {
  operation: Operation,
  entered_at: Moment,            // by the ship's clock
  performed_at: Moment? = none,  // if the officer gave a time
  strikes: Box<Strike>? = none,  // boxed, since few entries strike out another
  // Every new entry does. Earlier builds counted an exchange at any depth, and their entries keep
  // the figures that were confirmed.
  heeds_depth: Bool = false,
} where operation is not :strike or strikes is not none

// The number of the entry that's struck out, and why.
pub data Strike { number: Int, reason: Name }

// Its --at, or else the clock's time. A correction's line may be printed with another date.
internal fn Entry.own_date(self) -> Moment { @performed_at else @entered_at }

// Whether it's an exchange that an earlier build counted, though it was too shallow.
pub fn Entry.counts_though_shallow(self) -> Bool {
  not @heeds_depth and @operation.is_shallow_exchange()
}
