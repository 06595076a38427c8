# Notes

## Open questions about the spec

None.

## Rules that must always hold

1. A transfer neither makes nor loses water: the kilograms of each origin that leave the source
   arrive in the destination, in proportion, and rounding remainders stay in the source.
2. No tank is ever below zero or above its capacity.
3. A confirmed entry survives any crash, and the tanks then hold exactly what they held before it.
4. An entry that was refused, or never confirmed, isn't in the book and changes no tank.
5. A discharge is never called clean if the tank holds coastal water that was never exchanged, by
   the standing entries in the order that they count as done.
6. Nothing leaves the book. Every row that was written still prints, and an entry is marked struck
   out exactly when one later line gives the reason.
7. An entry is dated by the ship's clock, as well as by any time that the officer gives.
8. A command never says that it did nothing if it may have added its entry.
9. A book that an earlier build wrote still opens, with the same lines and tanks, and only gains
   warnings. Opening it carries out its entries again, so a new or stricter rule can only apply to
   new entries.
10. A log that has fewer entries than ballast.count says were confirmed isn't opened.
11. The tanks hold exactly what the standing entries give in the order that they count as done, and
    are never below zero or overfull on the way. An entry stands until it's struck out, and may be
    cut to fit, but never by more than 10 kg of the amount entered. A new entry is never cut.
12. After any crash, a late entry, a strike or a correction is there with all its effects, or with
    none.
13. When an entry counts as done is settled as it's entered. No later entry changes that.
14. An exchange in less than 200 m never leaves a tank with less coastal water, or more exchanged
    water, than it had. By rule 9, that leaves out those that an earlier build counted.
15. An exchange at any depth leaves the tank's level as it was.
16. A `NO` always has its warning while an entry stands that counts as done later than its date, or
    that's a shallow exchange which an earlier build counted.

## Other rules that a user would notice

- An entry is confirmed once all of it is safe on disk, and `Confirmed` is printed straight
  afterwards. A crash between the two leaves an entry for which the officer saw no message.
- Any whole number can be given to `strike` or `--corrects`. Zero isn't in the book, so it exits
  with 1.
- A correction without `--at` keeps even a date that's after the clock. A repeat of it by `--entry`
  has to leave `--at` out too.
- A correction moves from where the struck entry counts as done, and can pass an entry in a tie.
  Only its own tanks count, and not the struck entry's. A tank's correction never needs `--late`.
- A correction of a correction stands in a tie where the first entry would.
- A corrected tank's own "holds" row shows it empty, as it was at the start.
- An exchange in less than 200 m takes in coastal water, wherever it's made. Its line has a warning,
  even if its share rounds down to nothing. An "entry N now replaced" row has none.
- A shallow exchange that an earlier build counted still counts when the book is worked out again,
  and a repeat of it by `--entry` finds it. A correction of it is a new entry, so its depth decides.
- A transfer can move up to 2 kg less than was asked, or nothing for a tiny amount. It's recorded
  with both figures. The destination needs room for the whole amount that was asked.
- A transfer that lacks both water and room is cut by the larger lack, and then rounded as usual.
  One that's cut to nothing still uses its tanks, so they can't be struck out.
- A coastal uptake that's cut to nothing leaves no trace, so its tank can get a plain `NO`.
- Rounding can leave all of a trace of coastal water in the source of a transfer.
- An exchange at any depth replaces all the water, fresh included, or with `--amount` a share that's
  rounded as a transfer's is. An empty tank can't be exchanged.
- A discharge is exactly its amount, in proportion to within a kilogram, with coastal water rounded
  up. One that releases coastal water is still recorded, with a warning in the book. It can take
  all of a trace of coastal water, and the tank then gets `NO`.
- An uptake is coastal wherever it's made, unless it's from the generator.
- The book is in the order of entry, and shows times in UTC to the minute. An entry without
  `--at` is never late, since the ship's clock may be wrong after a power cut.
- A refusal for want of `--late` names the first entry passed in the order done, and not by number.
- An entry's water has changed if it differs from the newest figure that the book has for it, which
  may be in another entry's line, even one that's struck out. A changed discharge that releases any
  coastal water gets the warning, even if it had one before. A cut that leaves an entry's water as
  it was gets no row.
- A tank starts empty, and can't be renamed. Its name has to be typed exactly. One that's struck out
  and added again comes last in the soundings.
- A new name can't be blank, start or end with a space or anything invisible, or have control
  characters. Names that only look alike are different names. The name in a tank's correction isn't
  new, so an older tank can be corrected whatever it's called.
- An amount is from 1 kg to 10^18 kg. A depth is in whole metres, and a position has up to six
  decimal places.
- A command waits for any other that's using the same book.
- Reading the book needs write access to its folder, since it finishes any recovery first. Recovery
  also follows about one ordinary entry in 25, and on a full disk the book can't be read until
  there's room for a second copy of the log.
- A partial record at the end of the log is reported on standard error, and kept in ballast.torn.
- If the disk takes an entry but not the new count of entries, the command exits with 4.
