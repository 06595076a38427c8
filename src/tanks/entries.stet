// An entry is what the officer gives. Once it's accepted, the book keeps it in a line.
pub module

import bytes { Bytes }
import ./builds { Build }
import ./operations { Name, Operation }

pub type Entry {
  pub operation: Operation,
  pub entered_at: Moment,            // by the ship's clock
  pub performed_at: Moment? = none,  // if the officer gave a time
  pub strikes: Box<Strike>? = none,  // boxed, since few entries strike out another
  // This is how books save an entry's Build. The default is only for reading those that lack it.
  is_from_current_build: Bool = false,
} where operation is not :strike or strikes is not none

pub Entry is Equal
pub Entry is Bytes { is_from_current_build as "heeds_depth" }

// The number of the entry that's struck out, and why.
pub data Strike { number: Int, reason: Name }

pub fn Entry.new(
  take operation: Operation,
  entered_at: Moment,
  performed_at: Moment? = none,
  take strikes: Strike? = none,
  build: Build = :current,
) -> Entry {
  require operation is not :strike or strikes is not none

  Entry {
    operation,
    entered_at,
    performed_at,
    strikes: strikes.map(strike => Box.of(strike)),
    is_from_current_build: build is :current,
  }
}

pub fn Entry.build(self) -> Build {
  if @is_from_current_build { :current } else { :earlier }
}

// Whether the officer gave the same for both, whenever they were entered and by whichever build.
internal fn Entry.says_same_as(self, other: Entry) -> Bool {
  self == Entry { ..other, entered_at: @entered_at, is_from_current_build: @is_from_current_build }
}

// Its --at, or else the clock's time. A correction's line may be printed with another date.
internal fn Entry.own_date(self) -> Moment { @performed_at else @entered_at }

// Whether it's an exchange that an earlier build counted, though it was too shallow.
pub fn Entry.counts_though_shallow(self) -> Bool {
  @build() is :earlier and @operation.is_shallow_exchange()
}
