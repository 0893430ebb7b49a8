# Notes

## Open questions about the spec
- **Which marks are valid?** Diving uses 0 to 10 in half points, but the spec gives no scale. So any
  number from 0 up with at most two decimal places is accepted, and a slip such as 75 for 7.5 has to
  be corrected by the scorekeeper.
- **Is "how many go from each end" one number or two?** It's taken as two, which may be equal. They
  are chosen for each event, and can be changed after marks have been entered.
- **Does a competitor have several dives in an event?** The spec speaks of one mark from each judge,
  so no. A meet with rounds can make each round an event.
- **Should a whole line past the head be kept?** A head.json that's put back from just one change ago
  leaves the same files as a crash before that change was committed. It's taken as a crash, so rule 7
  misses this case: `show` leaves that change out, and the next change erases it, even a refused one.
  No crash does this, only restoring one file without the other. Keeping the line would cover it, but
  would also save changes that had failed, and each line would need a checksum of its own.
- **Should an event have a list of its judges?** The spec has none, so any name that doesn't match is a
  new judge, whose mark counts. That includes a typo, a doubled space, a look-alike letter from another
  script, and Turkish capitals, as in IŞIK for Işık. With a list, those could be refused.

## Rules that must always hold
1. Once I've been told that a change is saved, it's there after any crash, even one during recovery.
2. A mark and its effect on the average are saved together or not at all.
3. Every average is the mean of the marks that count now, and there's none while too few are in.
4. Just as many marks as I chose are dropped from each end, and they're the lowest and the highest.
5. A judge has one mark for a competitor in an event, and only a correction changes it.
6. A change touches no mark but the one that I named, and a refused change touches nothing.
7. If the files are damaged I'm told so. I'm never shown wrong or missing marks as if all were well.

## Other rules
- Averages are rounded to two decimal places, and halves go up. A mark with more places is refused.
- Tied marks are ranked by the judge's name, byte by byte. So the first name is dropped at the low
  end and the last at the high end, whatever order they were entered in.
- An average appears as soon as one mark is left after trimming. Until then no mark shows as dropped.
- Only `trim` makes a meet or an event, so a mistyped one is refused when a mark is entered.
- Recording the same mark again succeeds. Withdrawing a mark that isn't there is refused.
- A competitor is listed from their first mark until their last is withdrawn. Events and competitors
  are shown in the order that they were entered.
- Names match whatever their case, the spaces around them and any invisible characters in them, such
  as U+200B, and keep their first spelling. Any kind of space, such as a no-break one, matches a plain
  one. Names can't have control characters or be blank, which includes any that shows as nothing.
- `withdraw` can still remove a mark that an earlier version saved under an invisible name, or under
  one of two names that now match, if that name is typed exactly. Once one of two such marks has
  gone, no other spelling withdraws the second, so that running the command again can't.
