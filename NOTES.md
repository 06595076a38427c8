# Notes

## Open questions about the spec

None.

## Rules that must always hold

1. A transfer neither makes nor loses water: the kilograms of each origin that leave the source
   arrive in the destination, in proportion, and rounding remainders stay in the source.
2. The tanks hold exactly what the standing entries give in the order that they count as done, and
   are never below zero or above their capacity on the way. An entry stands until it's struck out.
3. An entry may be cut to fit, but never by more than 10 kg of the amount entered. A new entry is
   never cut.
4. An exchange leaves the tank's level as it was. In less than 200 m, it never leaves less coastal
   water or more exchanged water than there was, unless an earlier build counted it (rule 11).
5. A discharge is never called clean if the tank holds coastal water that was never exchanged. A
   `NO` always has its warning while an entry stands that counts as done later than its date, or
   that's a shallow exchange which an earlier build counted.
6. An entry is dated by the ship's clock, as well as by any time that the officer gives. When it
   counts as done is settled as it's entered, and no later entry changes that.
7. Nothing leaves the book. Every row that was written still prints, and an entry is marked struck
   out exactly when one later line gives the reason.
8. After any crash, each entry is there with all its effects or with none. A confirmed entry is
   always there, and one that was refused, or never confirmed, isn't in the book and changes no tank.
9. A command never says that it did nothing if it may have added its entry.
10. A log that has fewer entries than ballast.count says were confirmed isn't opened.
11. A book that an earlier build wrote still opens, with the same lines and tanks, and only gains
    warnings. Opening it carries out its entries again, so a new or stricter rule can only apply to
    new entries.

## Other rules that a user would notice

- An entry is confirmed once all of it is safe on disk, and `Confirmed` is printed straight
  afterwards. A crash between the two leaves an entry for which the officer saw no message.
- Any whole number can be given to `strike` or `--corrects`. Zero isn't in the book, so it exits
  with 1.
- A correction without `--at` keeps even a date that's after the clock. A repeat of it by `--entry`
  has to leave `--at` out too.
- A correction moves from where the struck entry counts as done, and can pass an entry in a tie.
  Only its own tanks count, and not the struck entry's. A tank's correction never needs `--late`.
- A correction of a correction stands in a tie where the first entry would.
- A corrected tank's own "holds" row shows it empty, as it was at the start.
- Only its depth makes an exchange shallow, and not its position. Its line has the warning even if
  its share rounds down to nothing. An "entry N now replaced" row has none.
- A repeat by `--entry` finds an entry whichever build made it.
- A transfer can move up to 2 kg less than was asked, or nothing for a tiny amount. It's recorded
  with both figures. The destination needs room for the whole amount that was asked. Rounding can
  leave all of a trace of coastal water in the source.
- A transfer that lacks both water and room is cut by the larger lack, and then rounded as usual.
  One that's cut to nothing still uses its tanks, so they can't be struck out.
- A coastal uptake that's cut to nothing leaves no trace, so its tank can get a plain `NO`.
- An exchange replaces all the water, fresh included, or with `--amount` a share that's rounded as a
  transfer's is. An empty tank can't be exchanged.
- A discharge is exactly its amount, in proportion to within a kilogram, with coastal water rounded
  up. One that releases coastal water is still recorded, with a warning in the book. It can take
  all of a trace of coastal water, and the tank then gets `NO`.
- An uptake is coastal wherever it's made, unless it's from the generator.
- The book is in the order of entry, and shows times in UTC to the minute. An entry without
  `--at` is never late, since the ship's clock may be wrong after a power cut.
- A refusal for want of `--late` names the first entry passed in the order done, and not by number.
- An entry's water has changed if it differs from the newest figure that the book has for it, which
  may be in another entry's line, even one that's struck out. A changed discharge that releases any
  coastal water gets the warning, even if it had one before. A cut that leaves an entry's water as
  it was gets no row.
- A tank starts empty, and can't be renamed. Its name has to be typed exactly. One that's struck out
  and added again comes last in the soundings.
- A new name can't be blank, start or end with a space or anything invisible, or have control
  characters. Names that only look alike are different names. The name in a tank's correction isn't
  new, so an older tank can be corrected whatever it's called.
- An amount is from 1 kg to 10^18 kg. A depth is in whole metres, and a position has up to six
  decimal places.
- A command waits for any other that's using the same book.
- Reading the book finishes any recovery first. Recovery also follows about one ordinary entry in
  25, and on a full disk the book can't then be read until there's room for a second copy of the log.
- A partial record at the end of the log is reported on standard error, and kept in ballast.torn.
- If the disk takes an entry but not the new count of entries, the command exits with 4.
