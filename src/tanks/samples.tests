// Values for tests to make entries from. Each entry is the current build's.
pub module

import ./entries { Entry, Strike }
import ./operations { Operation, Position }

pub const at_sea: Position = Position { latitude: -10.5, longitude: -30 }

pub fn entry(operation: Operation) -> Entry { Entry(operation, entered_at: Moment.epoch()) }

// A strike, or with an operation, a correction.
pub fn striking_out(number: Int, operation: Operation = :strike) -> Entry {
  Entry(operation, entered_at: Moment.epoch(), strikes: Strike { number, reason: "never done" })
}
