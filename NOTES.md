# Notes

## Rules that must always hold
1. Once I've been told that a change is saved, it's there after any crash, even one during recovery.
2. A mark and its effect on the average are saved together or not at all.
3. Every average is the mean of the marks that count now, and there's none while too few are in.
4. Just as many marks as I chose are dropped from each end, and they're the lowest and the highest.
5. A judge has one mark for a dive, and only a correction changes it.
6. A change touches no mark but those that I named, a change to one dive touches no other dive,
   and a refused command changes no byte of my meet's files.
7. If the files are damaged I'm told so. I'm never shown wrong or missing marks as if all were well.
   The one exception is a head.json that's exactly one change old, which is taken for a crash, since
   the files can't tell the two apart.
8. In an event with a panel, every mark is from a judge on that panel, after any commands and any
   crash.
9. Setting a panel, the rounds or a difficulty changes no mark and no average.
10. A meet that an earlier version saved opens with the same marks and averages, even if its panel
    has two names that now match, or a rename joined their marks in one row. Marks from before there
    were rounds are in round 1.
11. Every total is the sum of that competitor's points, from the marks, difficulties, trim and panel
    as they now stand, after any change and any crash.
12. A higher total always has a better place.
13. A rename is saved in every round or in none, whenever the process is killed.
14. After a rename, every average and total matches the marks and difficulties now under that name.
15. A rename touches no third competitor's dives, and no other event.
16. A backup that's made and restored as README.md says has every change that was saved before it
    was made.

## Other rules
- A mark above 10 that's already saved shows and counts until it's corrected or withdrawn.
- The two ends have separate counts. They're chosen for each event, and can be changed at any time.
- An event has 1 to 20 rounds, and starts with one. Its trim and its panel cover them all. A round
  that has a mark or a difficulty can't be removed.
- `--round 1` is accepted in an event with one round. Any whole number past the last round is a
  refusal and not a usage error, however large it is.
- A refusal names the dive's round if `--round` was given, or if it isn't the first. One for a
  rename's two different marks always does.
- A difficulty is read as a mark is, by its value, so 2.40 is 2.4 and 2.45 is refused. `none` has to
  be in lower case.
- A dive has points only while it has a difficulty, an average and a mark from every judge on any
  panel. They're the exact mean of the marks that count, times 3, times the difficulty, rounded once.
- Equal totals share a place, even at 0.00, and are listed by name, byte by byte.
- Averages are rounded to two decimal places, and halves go up. A mark with more places is refused.
- Tied marks are ranked by the judge's name, byte by byte. So the first name is dropped at the low
  end and the last at the high end, whatever order they were entered in.
- An average appears as soon as one mark is left after trimming. Until then no mark shows as dropped.
- Only `trim` makes a meet or an event, so a mistyped one is refused when a mark is entered.
- Recording the same mark again succeeds. Withdrawing a mark that isn't there is refused.
- A dive is listed while it has a mark or a difficulty. Events, and the dives in each round, are
  shown in the order that they were entered.
- A competitor keeps one spelling in an event for as long as they have a listed dive in any round,
  unless they're renamed. A judge's spelling is kept for each dive.
- A renamed row keeps its place, and two rows that join take NEW's. If a judge gave both the same
  mark, it counts once, with the judge spelled as in NEW's row.
- A rename is refused whole, with exit 1, if one judge gave OLD and NEW different marks in a round.
- `rename` takes any EVENT and OLD that `withdraw` would, so it can mend an invisible name.
- Names match whatever their case, the spaces around them and any invisible characters in them, such
  as U+200B, and keep their first spelling. A run of spaces of any kind, such as no-break ones,
  matches one plain space. Once any direction marks are left out, names can't have control characters
  or be blank, which includes any that shows as nothing.
- An i's other accents, as in í and î, make a different name. So do Greek breathings, the grave and
  the circumflex.
- Two names that an earlier version saved, and that now match, stay apart, in the standings too.
  Each is reached by its exact spelling, in every round. Another spelling means one with the same
  kind of i and the same Greek accents, if there is one, so `yılmaz` is `Yılmaz` and not `YILMAZ`.
- Two names on a saved panel that now match are still two judges. Each has its own mark or `?`, points
  wait for both, and a rename keeps both marks. Setting a panel with just one of them ends that.
- `withdraw` can still remove a mark that an earlier version saved under an invisible name, or under
  one of two names that now match, if that name is typed exactly. Once one of two such marks has
  gone, no other spelling withdraws the second, so that running the command again can't. The same goes
  for removing their difficulties in one round, and both still hold after a rename.
- `rename` can join two such competitors: a NEW that matches both means the other one, unless it's
  OLD's exact spelling. Once one of them has been renamed, giving the second a matching NEW needs its
  exact spelling as OLD, so that running the command again can't take it too.
- A panel is kept in the order and spelling typed, less outer spaces, and `trim` leaves it alone. It
  needs at least one judge, each with a name that `record` would take, and no two that match. So it
  can be replaced, but not removed.
- Names match the panel's as they match elsewhere. A new mark takes the panel's spelling, and earlier
  marks keep theirs. One name on it covers every saved spelling that matches, even two in one row.
- A row's `?` cells come after its marks, in the panel's order.
