# Reviews

## 2027-01-07, at ae1b013

**No bug found.** Six cases follow README.md and NOTES.md but could still hurt, and are listed below
for the owner.

### What was tried, on the built program

- About 58,000 drawn commands in 240 books, against a separate model written from README.md and
  NOTES.md. They had late entries, strikes, corrections, ties, repeats by `--entry`, depths of 199
  and 200 m, huge amounts and a clock that went backwards. Exit codes, dates and figures all agreed.
- A kill, a disk error or a full disk at each call that opens, reads, writes, syncs or renames a
  file, about 2,100 runs in all: in a first entry, a late one, and one that rewrites the log. No
  confirmed entry was lost, exit 3 never left one behind, and `--entry` recorded each just once.
  Real power cuts weren't tried.
- About 3,700 logs that were cut short, partly zeroed or had a bit flipped. Each gave the whole book
  or exit 3.
- Missing, empty and older files, links, a book inside another, a folder replaced while in use, a
  full or closed output, and the program piped into itself.
- Odd amounts, times, positions and names, and names that look like rows of the book.
- Twenty callers with the same `--entry`, and four who entered 20,000 entries between them. After 20
  late exchanges under all of those, `soundings` took 0.04 s and `book` 0.2 s.

### For the owner to decide, worst first

In 1 to 4, `check-discharge` says `NO` and exits with 0 for a tank that really has coastal water.
Tank A holds up to 500 t.

1. **A shallow exchange from an earlier build still counts.** In a copy of
   src/old_books/2027-01-07-shallow-counted, 1P was last exchanged in 12 m. `check-discharge 1P 1t`
   says `NO`, and nothing warns of the depth. This is the ticket's own case, and NOTES.md's open
   question. Correcting entry 11, as README.md says, turns it to `YES`. Should such an exchange stop
   counting, or the check at least warn of it?
2. **After a clock jumps forward, an entry can count as done at a time that the book never shows.**
   - With the clock at 2099: `uptake A 100t --place Santos` (entry 2).
   - With the clock put right, on 3 January 2027: exchange all of A in 4,000 m (entry 3).
   - Correct entry 2 with `--at 2027-01-01T00:00:00Z`. Every standing line now has its true date.
   - `uptake A 50t --place Hull --at 2027-01-06T00:00:00Z` is refused: "Check the date, and if it's
     right, add --late". It is right, so add `--late`.

   The exchange of the 3rd then washes out the uptake of the 6th, as it still counts as done in 2099.
   The check says `NO`, where the printed dates give 50 t of coastal water. README.md's remedy of
   correcting entry 3 too works, but nothing marks the entries that need it. Should the book, or
   the refusal, show when an entry counts as done?
3. **After a clock falls back, a forgotten exchange can wash out later water, with no `--late`.**
   Take up 100 t with `--at` 1 December. Days later, with the clock reset to 2000 by a power cut, take
   up 50 t at Hull. Put the clock right, and enter a full exchange in 4,000 m with `--at` 3 December.
   It's accepted, replaces all 150 t, and the check says `NO`. Should an entry get a warning when the
   clock is behind the book?
4. **Seconds are taken, and then ignored.** Enter an uptake at 08:00:50, and then a full exchange in
   4,000 m at 08:00:10 that day. It needs no `--late`, counts as after the uptake, and the check says
   `NO`. Should an `--at` with seconds be refused?
5. **An entry can be in the book though the officer never saw `Confirmed`.** Kill an uptake of 7 t
   just before it saves ballast.count. `book` prints it, and entering it again without `--entry`
   makes 14 t. SPEC.md says that an entry that was never confirmed doesn't appear, and NOTES.md takes
   "confirmed" to mean "safe on disk". No program can close that gap. Should a line that's the same
   as the last one need `--entry`?
6. **A kilogram of rounding can keep a true entry out.** Take up 300 t into A, transfer 100 t to an
   empty B, and discharge those 100 t. A forgotten exchange of 100 t in A in 4,000 m, before the
   transfer, is refused: "entry 5 would then be impossible: B holds only 99,999 kg". The officer has
   to correct the discharge to that figure first. It follows from SPEC.md's rule for remainders.

## 2027-01-07, second review, at 0d24367

**No bug found.** Seven more cases are listed for the owner, numbered on from the six above.

### What was tried, on the built program

- 120,000 power cuts, rebuilt from the program's own system calls, with any mix of its unsynced
  sectors and names lost. They came among 8,000 kills, and each book went on from the wreck, so
  recoveries were cut short too. Every book opened, with all of its confirmed entries. That's on a
  model of a disk that shortens a file in one step (see 11), and not on real hardware.
- 300 books that were handed on through up to four of five real earlier builds and then to this one,
  in about 90,000 commands. Each printed the same after an upgrade, and `--entry` found the old
  entries. An earlier build refused a book that this one had added to, and did it no harm.
- An inspector's audit of those books, from the printed text alone. Warnings and `STRUCK OUT` marks
  were in their places, and the newest figures added up to what `mix` and `check-discharge` said.
- A million entries, where README.md's times and memory held. 50,000 tanks, and 1,000 late entries
  under 3,000 others, were quick too.
- Ctrl-C and other signals during a write, syncs that took 70 s with a second officer waiting, limits
  on file size and open files, and closed standard error during a recovery.
- Options with their values left out, names that look like options or commands, and 30 ways to spell
  the book's folder.

### For the owner to decide, worst first

In 7 to 10, `check-discharge` says `NO` and exits with 0 for a tank that really has coastal water.

7. **The remedy for an old shallow exchange can be refused,** though NOTES.md says that it's enough.
   With the build at 60547a3, add A and B of 300 t, take up 300 t into A, and exchange it all in
   4,000 m. Exchange 100 t of it in 12 m (entry 5), transfer 100 t to B, and discharge those 100 t.
   With this build, give entry 5 again with `--corrects 5`. It's refused, by the rounding in case 6:
   "entry 7 would then be impossible: B holds only 99,999 kg". So A still passes, until the officer
   corrects a true discharge to 99,999 kg and tries again. Correcting a new entry's depth from
   1,200 m to 12 m is refused in the same way. Should a kilogram be able to block such a correction?
8. **A mistyped date in a correction isn't questioned.** Exchange all of A on 3 December 2026, and
   take up 50 t at Hull on 5 January 2027. Correct that uptake to 55 t with
   `--at 2026-01-05T08:00:00Z`, which has last year by mistake. It's confirmed, and the exchange
   washes it out. A new entry with that slip would be refused until it had `--late`. Should a
   correction need it too, when its `--at` moves it past another entry?
9. **An exchange that an earlier build took out of order still washes out later water.** With the
   build at 5b5d754, take up water on 1 and 5 December, and then enter a full exchange with `--at`
   3 December. README.md says that such entries stay so, but nothing marks them, and it gives no
   remedy. Correcting the exchange only helps with `--at`, even though the date is the same. Should
   the book mark them, along with those in case 2?
10. **A mistyped number in `--corrects` can strike out another tank's entry.** A and B each hold
    fresh water, and each takes up 50 t at Hull (entries 5 and 6). `uptake B 55t --place Hull
    --corrects 5 --reason gauge`, meant for 6, takes away A's uptake and gives B a second one. The
    only sign is a row "A now holds". Should the confirmation show the line that it strikes out?
11. **Zeros in the spare log file lock a book that's whole.** If the start of the one of ballast.0
    and ballast.1 that isn't in use is zeroed, the book isn't opened, and the message says to restore
    a backup. That would lose the newer entries, where emptying the spare file brings them all back.
    Power cuts did this only when the model let a file that was being emptied keep its length and
    lose its bytes. Should README.md give that remedy, or ask for a disk with a journal?
12. **The log is private to the account that started the book.** ballast.0 and ballast.1 get mode 600
    whatever the umask, unlike the folder and ballast.count. That would keep out a relief officer's
    account or a backup job, though no second account was tried. A `chmod` lasts. Should README.md
    say so?
13. **`voyage/.` isn't taken as the book's folder,** though `voyage/` and `.` are. It exits with 3 and
    "the book can't be used", and changes nothing.
