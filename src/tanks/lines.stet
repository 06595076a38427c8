// A line of the book is an entry that was accepted, with its number and its figures.
pub module

import ./entries { Entry }
import ./operations { Name }
import ./reworking { Rework }
import ./ships { Ship }
import ./water { Mix }

pub data Line {
  number: Size,
  entry: Entry,
  water: Mix,                   // what was taken up, moved or put overboard
  soundings: List<Sounding>,    // what the tanks that it names held afterwards
  rework: Box<Rework>? = none,  // if it was late or struck out another, and boxed since few do
}

// The entry's own date, except that a correction without --at keeps that of the line it strikes
// out.
pub fn Line.printed_date(self) -> Moment { @rework?.kept_date else @entry.own_date() }

pub data Sounding { tank: Name, contents: Mix }

internal fn sound(ship: Ship, tanks: [Name]) -> List<Sounding> {
  tanks.map(name => {
    tank = ship.tanks.get(name) else panic("an accepted operation names only the ship's tanks")
    Sounding { tank: name, contents: tank.contents }
  })
}
