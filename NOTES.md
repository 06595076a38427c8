# Notes

## Open questions about the spec

1. **When is an entry confirmed?** Here it's the moment that the whole entry is safe on disk, and the
   command prints `Confirmed` straight afterwards. Power can fail between the two, and no program
   can close that gap. The entry is then in the book although the officer saw no message. So after a
   crash, read the book before entering it again, or number entries with `--entry`.
2. **Does every exchange count?** The spec asks for a position and a depth, and sets no minimum.
   They're recorded as given, for the inspector to judge, and the water counts as exchanged.
3. **How is a mistaken entry corrected?** The spec has no corrections, so there are none.

## Rules that must always hold

1. A transfer neither makes nor loses water: the kilograms of each origin that leave the source
   arrive in the destination, in proportion, and rounding remainders stay in the source.
2. No tank is ever below zero or above its capacity.
3. A confirmed entry survives any crash, and the tanks then hold exactly what they held before it.
4. An entry that was refused, or never confirmed, isn't in the book and changes no tank.
5. A discharge is never called clean if the tank holds coastal water that was never exchanged.
6. A line of the book never changes once it's written.
