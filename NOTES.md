# Notes

## Open questions about the spec

1. **When is an entry confirmed?** Here it's the moment that the whole entry is safe on disk, and the
   command prints `Confirmed` straight afterwards. A crash can come between writing an entry and
   printing that, and the next run can't tell whether the message was seen. It keeps an entry that's
   whole, since dropping it could lose a confirmed one. So the book can have an entry for which the
   officer saw no message. After a crash, read the book first, or number entries with `--entry`.
2. **Does every exchange count?** The spec asks for a position and a depth, and sets no minimum.
   They're recorded as given, for the inspector to judge, and the water counts as exchanged.
3. **How is a mistaken entry corrected?** The spec has no corrections, so there are none.
4. **What should a forgotten operation do to the lines after it?** Nothing, for now. A transfer
   that's dated before an exchange but entered after it moves exchanged water, so `check-discharge`
   can say `NO` for a tank that really got coastal water. The officer is warned once, and the book
   shows both times. A forgotten exchange can't be recorded at its true time once more coastal water
   has come in. The alternative is a correcting entry that works the tanks out again in date order.
5. **Must the book be readable where it can't be written?** It isn't on a read-only copy, nor at
   times on a full disk (see below). The alternative is to print it without finishing the recovery,
   and risk showing a line that a power cut then takes back.
6. **Can rounding make a tank clean?** Here it can. With 1 kg of coastal water in 30 t, a discharge
   of 1 kg takes all of it, with a warning in the book, and the tank then gets `NO`. The alternative
   is to flag a tank until it's emptied or fully exchanged.
7. **Should tanks whose names look alike be refused?** They aren't, so `1P` with a Cyrillic letter
   or an invisible joiner is a second tank. The alternative is to allow only ASCII for new tanks.
8. **Must the book show tampering?** It doesn't. Its checksums catch accidents, but someone who can
   write the folder can replace it, or forge a checkpoint whose tanks don't follow from its lines.

## Rules that must always hold

1. A transfer neither makes nor loses water: the kilograms of each origin that leave the source
   arrive in the destination, in proportion, and rounding remainders stay in the source.
2. No tank is ever below zero or above its capacity.
3. A confirmed entry survives any crash, and the tanks then hold exactly what they held before it.
4. An entry that was refused, or never confirmed, isn't in the book and changes no tank.
5. A discharge is never called clean if the tank holds coastal water that was never exchanged, by
   the entries in the order that they were made (see question 4).
6. A line of the book never changes once it's written.
7. An entry is dated by the ship's clock, as well as by any time that the officer gives.
8. A command never says that it did nothing if it may have added its entry.
9. A book that an earlier build wrote still opens, with the same lines and tanks. Replay carries out
   each entry again, so a new or stricter rule can only apply to new entries.
10. A log that has fewer entries than ballast.count says were confirmed isn't opened.

## Other rules that a user would notice

- A transfer can move up to 2 kg less than was asked, or nothing for a tiny amount. It's recorded
  with both figures. The destination needs room for the whole amount that was asked.
- Rounding can leave all of a trace of coastal water in the source of a transfer.
- An exchange keeps the tank's level. It replaces all the water, fresh included, or with `--amount`
  a share that's rounded as a transfer's is. An empty tank can't be exchanged.
- A discharge is exactly its amount, in proportion to within a kilogram, with coastal water rounded
  up. One that releases coastal water is still recorded, with a warning in the book.
- An uptake is coastal wherever it's made, unless it's from the generator.
- The book is in the order of entry, and shows times in UTC to the minute. Times needn't be in
  order, since the ship's clock may be wrong after a power cut.
- An exchange is refused if its `--at` is before an entry that has brought coastal water into the
  tank since it last had none.
- The warning for an entry that's out of order goes to standard error, and isn't in the book.
- A tank starts empty, and can't be renamed, resized or removed. Its name has to be typed exactly.
- A new name can't be blank, start or end with a space or anything invisible, or have control
  characters. Names that only look alike are different names.
- An amount is from 1 kg to 10^18 kg. A depth is in whole metres, and a position has up to six
  decimal places.
- A command waits for any other that's using the same book.
- Reading the book needs write access to its folder, since it finishes any recovery first. Recovery
  also follows about one ordinary entry in 25, and on a full disk the book can't be read until
  there's room for a second copy of the log.
- A partial record at the end of the log is reported on standard error, and kept in ballast.torn.
- If the disk takes an entry but not the new count of entries, the command exits with 4.
