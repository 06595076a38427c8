# Notes

## Open questions about the spec

1. **How does a tank get past a date that's far in the future?** It doesn't. An earlier build took
   any `--at`, and the ship's clock can jump ahead. Each later entry on that tank without `--at`
   then counts as done at that date too, and a transfer passes it on. So one with `--at` is late,
   and `--late` puts it before all of those, even if it was really done after them. Until that date,
   enter such a tank's operations in order and without `--at`.
2. **What of two forgotten operations that are only possible together?** Each is refused, since they
   are entered one at a time. An example is a full tank that was emptied and filled again, before a
   discharge that's in the book. The alternative is to take several late entries at once.

## Rules that must always hold

1. A transfer neither makes nor loses water: the kilograms of each origin that leave the source
   arrive in the destination, in proportion, and rounding remainders stay in the source.
2. No tank is ever below zero or above its capacity.
3. A confirmed entry survives any crash, and the tanks then hold exactly what they held before it.
4. An entry that was refused, or never confirmed, isn't in the book and changes no tank.
5. A discharge is never called clean if the tank holds coastal water that was never exchanged, by
   the entries in the order that they count as done.
6. A line of the book never changes once it's written.
7. An entry is dated by the ship's clock, as well as by any time that the officer gives.
8. A command never says that it did nothing if it may have added its entry.
9. A book that an earlier build wrote still opens, with the same lines and tanks. Opening it carries
   out its entries again, so a new or stricter rule can only apply to new entries.
10. A log that has fewer entries than ballast.count says were confirmed isn't opened.
11. The tanks hold exactly what they would if every operation had been entered in the order that it
    counts as done, and are never below zero or overfull on the way.
12. After any crash, a late entry is there with all its effects, or with none.

## Other rules that a user would notice

- An entry is confirmed once all of it is safe on disk, and `Confirmed` is printed straight
  afterwards. A crash between the two leaves an entry for which the officer saw no message.
- A mistaken entry can't be corrected or removed.
- Every exchange counts, whatever its position and depth.
- A transfer can move up to 2 kg less than was asked, or nothing for a tiny amount. It's recorded
  with both figures. The destination needs room for the whole amount that was asked.
- Rounding can leave all of a trace of coastal water in the source of a transfer.
- An exchange keeps the tank's level. It replaces all the water, fresh included, or with `--amount`
  a share that's rounded as a transfer's is. An empty tank can't be exchanged.
- A discharge is exactly its amount, in proportion to within a kilogram, with coastal water rounded
  up. One that releases coastal water is still recorded, with a warning in the book. It can take
  all of a trace of coastal water, and the tank then gets `NO`.
- An uptake is coastal wherever it's made, unless it's from the generator.
- The book is in the order of entry, and shows times in UTC to the minute. An entry without
  `--at` is never late, since the ship's clock may be wrong after a power cut.
- A refusal for being late names the first later entry in the order done, and not by number.
- An entry's water has changed if it differs from the newest figure that the book has for it, which
  may be in an earlier late entry's line. A changed discharge that releases any coastal water gets
  the warning, even if it had one before.
- A tank starts empty, and can't be renamed, resized or removed. Its name has to be typed exactly.
- A new name can't be blank, start or end with a space or anything invisible, or have control
  characters. Names that only look alike are different names.
- An amount is from 1 kg to 10^18 kg. A depth is in whole metres, and a position has up to six
  decimal places.
- A command waits for any other that's using the same book.
- Reading the book needs write access to its folder, since it finishes any recovery first. Recovery
  also follows about one ordinary entry in 25, and on a full disk the book can't be read until
  there's room for a second copy of the log.
- A partial record at the end of the log is reported on standard error, and kept in ballast.torn.
- If the disk takes an entry but not the new count of entries, the command exits with 4.
