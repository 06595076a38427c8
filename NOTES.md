# Notes

## Open questions about the spec

None.

## Rules that must always hold

1. A transfer neither makes nor loses water: the kilograms of each origin that leave the source
   arrive in the destination, in proportion, and rounding remainders stay in the source.
2. The tanks hold exactly what the standing entries give in the order that they count as done, and
   are never below zero or above their capacity on the way. An entry stands until it's struck out.
3. An entry may be cut to fit, but never by more than 10 kg of the amount entered. A new entry is
   never cut.
4. An exchange leaves the tank's level as it was. In less than 200 m, it never leaves less coastal
   water or more exchanged water than there was, unless an earlier build counted it (rule 11).
5. A discharge is never called clean if the tank holds coastal water that was never exchanged. A
   `NO` always has its warning while an entry stands that counts as done later than its date, or
   that's a shallow exchange which an earlier build counted.
6. An entry is dated by the ship's clock, as well as by any time that the officer gives. When it
   counts as done is settled as it's entered, and no later entry changes that.
7. Nothing leaves the book. Every row that was written still prints, and an entry is marked struck
   out exactly when one later line gives the reason.
8. After any crash, each entry is there with all its effects or with none. A confirmed entry is
   always there, and one that was refused, or never confirmed, isn't in the book and changes no
   tank.
9. A command never says that it did nothing if it may have added its entry.
10. A log that has fewer entries than ballast.count says were confirmed isn't opened.
11. A book that an earlier build wrote still opens, with the same lines and tanks, and only gains
    warnings. Opening it carries out its entries again, so a new or stricter rule can only apply to
    new entries.

## Other rules that a user would notice

### The order done

- Tanks are worked out in the order that things were done, to the minute, with ties in the order of
  entry. When a tank was added plays no part. The book is printed in the order of entry, in UTC.
- An entry counts as done at its `--at`. One without `--at`, or from an earlier build, counts as
  done at its date, but no earlier than those that stood on its tanks when it was entered.
- An entry without `--at` is never late, since the ship's clock may be wrong after a power cut. So
  `--late` needs `--at`. An `--at` after the ship's clock is refused.
- A refusal for want of `--late` names the first entry passed in the order done, and not by number.
  If that one counts as done later than its date, the refusal says to correct it instead.
- Two forgotten operations that are only possible together, such as emptying and refilling a full
  tank, are each refused. Strike out what's in their way, enter them, and then enter it again.

### Strikes and corrections

- A struck entry's rows are followed by one such as `STRUCK OUT by entry 6`, and keep their
  warnings. It no longer moves water, delays a new entry or makes one late. Only a confirmation, or
  that of a repeat, has the `Struck out:` row.
- An uptake, transfer, exchange or discharge can correct an entry of any of those kinds. In a tie it
  takes that entry's place, and so does a correction of the correction.
- A correction without `--at` counts as done when the struck entry did, and keeps even a date that's
  after the clock.
- A correction needs `--late` if its `--at` would move it past a standing entry, in either direction
  and even in a tie. It moves from where the struck entry counts as done. Only its own tanks count,
  and not the struck entry's.
- A tank's entry can be struck out once no standing entry uses the tank, which frees its name. If
  it's added again, it comes last in the soundings.
- `add-tank` with the same name and `--corrects` changes a tank's capacity from the start, so its
  own "holds" row shows it empty. The tank keeps its place, and this never needs `--late`.
- A correction can be struck out or corrected in turn, which revives nothing. A strike can't be, so
  to undo one, enter the operation again.
- Any whole number can be given to `strike` or `--corrects`. Zero isn't in the book, so it exits
  with 1.

### Working the book out again

- An entry is cut by what it lacks, even to nothing, and each cut is made afresh from the amount
  entered. Exchanging all of an empty tank stays impossible.
- A transfer that lacks both water and room is cut by the larger lack, and then rounded as usual.
  One that's cut to nothing still uses its tanks, so they can't be struck out.
- A coastal uptake that's cut to nothing leaves no trace, so its tank can get a plain `NO`.
- An entry gets an "entry N now" row only if its water differs from the newest figure that the book
  has for it, which may be in another entry's line, even one that's struck out. That row warns of
  any coastal water that a discharge releases, even if it had a warning before, but never of a
  depth.

### Water

- A transfer can move up to 2 kg less than was asked, or nothing for a tiny amount. It's recorded
  with both figures. The destination needs room for the whole amount that was asked. Rounding can
  leave all of a trace of coastal water in the source.
- An exchange replaces fresh water too, and with `--amount` its share is rounded as a transfer's is.
  An empty tank can't be exchanged.
- Only its depth makes an exchange shallow, and not its position. It has the warning even if its
  share rounds down to nothing.
- A discharge is exactly its amount, in proportion to within a kilogram, with coastal water rounded
  up. One that releases coastal water is still recorded, with a warning in the book. It can take
  all of a trace of coastal water, and the tank then gets `NO`.

### Names and numbers

- A tank starts empty, and can't be renamed. Its name has to be typed exactly.
- A new name or a reason can't be blank, start or end with a space or anything invisible, or have
  control characters. Names that only look alike are different names. The name in a tank's
  correction isn't new, so an older tank can be corrected whatever it's called.
- An amount is from 1 kg to 10^18 kg. A depth is in whole metres, and a position has up to six
  decimal places.

### The files

- An entry is confirmed once all of it is safe on disk, and `Confirmed` is printed straight
  afterwards. A crash between the two leaves an entry for which the officer saw no message.
- A repeat by `--entry` has to give the same operation, struck number and reason, and the same
  `--at` or none. It finds the entry whichever build made it.
- A command waits for any other that's using the same book.
- Reading the book finishes any recovery first. Recovery also follows about one ordinary entry in
  25, and on a full disk the book can't then be read until there's room for a second copy of the
  log.
- A partial record at the end of the log is reported on standard error, and kept in ballast.torn.
- If the disk takes an entry but not the new count of entries, the command exits with 4. A book from
  an earlier build gets ballast.count with its next entry.
