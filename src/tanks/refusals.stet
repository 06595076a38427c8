// The reasons that the book can give for refusing a new entry.
pub module

import ./ships { Impossible }
import ./striking { Unstrikable }
import ./timeline { Passed }

pub type Refusal =
  | in_future(clock: Moment)
  | unstrikable(Unstrikable)
  | needs_late(Passed)
  | impossible(Impossible)
  | makes_impossible(number: Int, reason: Impossible)  // That standing line couldn't then be done.
