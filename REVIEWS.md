# Reviews

## 2027-01-07, at ae1b013

**No bug found.** Six cases follow README.md and NOTES.md but could still hurt, and are listed below
for the owner.

### What was tried, on the built program

- About 58,000 drawn commands in 240 books, against a separate model written from README.md and
  NOTES.md. They had late entries, strikes, corrections, ties, repeats by `--entry`, depths of 199
  and 200 m, huge amounts and a clock that went backwards. Exit codes, dates and figures all agreed.
- A kill, a disk error or a full disk at each call that opens, reads, writes, syncs or renames a
  file, about 2,100 runs in all: in a first entry, a late one, and one that rewrites the log. No
  confirmed entry was lost, exit 3 never left one behind, and `--entry` recorded each just once.
  Real power cuts weren't tried.
- About 3,700 logs that were cut short, partly zeroed or had a bit flipped. Each gave the whole book
  or exit 3.
- Missing, empty and older files, links, a book inside another, a folder replaced while in use, a
  full or closed output, and the program piped into itself.
- Odd amounts, times, positions and names, and names that look like rows of the book.
- Twenty callers with the same `--entry`, and four who entered 20,000 entries between them. After 20
  late exchanges under all of those, `soundings` took 0.04 s and `book` 0.2 s.

### For the owner to decide, worst first

In 1 to 4, `check-discharge` says `NO` and exits with 0 for a tank that really has coastal water.
Tank A holds up to 500 t.

1. **A shallow exchange from an earlier build still counts.** In a copy of
   src/old_books/2027-01-07-shallow-counted, 1P was last exchanged in 12 m. `check-discharge 1P 1t`
   says `NO`, and nothing warns of the depth. This is the ticket's own case, and NOTES.md's open
   question. Correcting entry 11, as README.md says, turns it to `YES`. Should such an exchange stop
   counting, or the check at least warn of it?
2. **After a clock jumps forward, an entry can count as done at a time that the book never shows.**
   - With the clock at 2099: `uptake A 100t --place Santos` (entry 2).
   - With the clock put right, on 3 January 2027: exchange all of A in 4,000 m (entry 3).
   - Correct entry 2 with `--at 2027-01-01T00:00:00Z`. Every standing line now has its true date.
   - `uptake A 50t --place Hull --at 2027-01-06T00:00:00Z` is refused: "Check the date, and if it's
     right, add --late". It is right, so add `--late`.

   The exchange of the 3rd then washes out the uptake of the 6th, as it still counts as done in 2099.
   The check says `NO`, where the printed dates give 50 t of coastal water. README.md's remedy of
   correcting entry 3 too works, but nothing marks the entries that need it. Should the book, or
   the refusal, show when an entry counts as done?
3. **After a clock falls back, a forgotten exchange can wash out later water, with no `--late`.**
   Take up 100 t with `--at` 1 December. Days later, with the clock reset to 2000 by a power cut, take
   up 50 t at Hull. Put the clock right, and enter a full exchange in 4,000 m with `--at` 3 December.
   It's accepted, replaces all 150 t, and the check says `NO`. Should an entry get a warning when the
   clock is behind the book?
4. **Seconds are taken, and then ignored.** Enter an uptake at 08:00:50, and then a full exchange in
   4,000 m at 08:00:10 that day. It needs no `--late`, counts as after the uptake, and the check says
   `NO`. Should an `--at` with seconds be refused?
5. **An entry can be in the book though the officer never saw `Confirmed`.** Kill an uptake of 7 t
   just before it saves ballast.count. `book` prints it, and entering it again without `--entry`
   makes 14 t. SPEC.md says that an entry that was never confirmed doesn't appear, and NOTES.md takes
   "confirmed" to mean "safe on disk". No program can close that gap. Should a line that's the same
   as the last one need `--entry`?
6. **A kilogram of rounding can keep a true entry out.** Take up 300 t into A, transfer 100 t to an
   empty B, and discharge those 100 t. A forgotten exchange of 100 t in A in 4,000 m, before the
   transfer, is refused: "entry 5 would then be impossible: B holds only 99,999 kg". The officer has
   to correct the discharge to that figure first. It follows from SPEC.md's rule for remainders.
