# Notes

## Rules that must always hold
1. Once I've been told that a change is saved, it's there after any crash, even one during recovery.
2. A change is saved whole or not at all, whenever the process is killed. So a mark is saved together
   with its effect on the average, and a rename is saved in every round or in none.
3. Every average is the mean of the marks that count now, and there's none while too few are in. Just
   as many marks as I chose are dropped from each end, and they're the lowest and the highest.
4. Every total is the sum of that competitor's points, from the marks, difficulties, trim and panel
   as they now stand. That and rule 3 hold after any change, including a rename, and any crash.
5. A higher total always has a better place.
6. A judge has one mark for a dive, and only a correction changes it.
7. In an event with a panel, every mark is from a judge on that panel, after any commands and any
   crash.
8. A change touches only what I named. A change to one dive touches no other dive, and a rename no
   third competitor or other event. Setting a panel, the rounds or a difficulty changes no mark and no
   average.
9. A refused command changes no byte of my meet's files.
10. If the files are damaged I'm told so. I'm never shown wrong or missing marks as if all were well.
    The one exception is a head.json that's exactly one change old, which is taken for a crash, since
    the files can't tell the two apart.
11. A meet that an earlier version saved opens with the same marks and averages, even if its panel
    has two names that now match, or a rename joined their marks in one row.
12. A backup that's made and restored as README.md says has every change that was saved before it
    was made.

## Other rules

### Marks and averages
- Only `trim` makes a meet or an event, so any other command refuses a mistyped one.
- Recording the same mark again succeeds. Correcting or withdrawing a mark that isn't there is refused.
- Averages and points are rounded to two decimal places, and halves go up.
- Tied marks are ranked by the judge's name, byte by byte. So the first name is dropped at the low
  end and the last at the high end, whatever order they were entered in.
- No mark shows as dropped until its dive has an average.
- A dive is listed while it has a mark or a difficulty. Events, and the dives in each round, are
  shown in the order that they were entered.

### Rounds, difficulty and standings
- An event's trim and its panel cover all of its rounds.
- `--round 1` is accepted in an event with one round. Any whole number past the last round is a
  refusal and not a usage error, however large it is.
- A refusal names the dive's round if `--round` was given, or if it isn't the first. One for a
  rename's two different marks always does.
- A difficulty has one decimal place, and is read by its value, as a mark is. So 2.40 is 2.4 and 2.45
  is refused. `none` has to be in lower case.
- A place is one more than the number of higher totals. So equal totals share one, even at 0.00, and
  they're listed by name, byte by byte.

### Panels
- A panel is kept in the order and spelling typed, less outer spaces. It needs at least one judge,
  each with a name that `record` would take, and no two that match. So it can't be removed.
- A row's `?` cells come after its marks, in the panel's order.

### Names
- A name can't be blank, which includes any that shows as nothing.
- A run of spaces of any kind, such as no-break ones, matches one plain space.
- An i's accents other than its dot, as in í and î, make a different name. So do Greek breathings, the
  grave and the circumflex.
- An event keeps its first spelling. So does a competitor in it, for as long as they have a listed
  dive in any round, unless they're renamed.
- A mark keeps the spelling of its judge that it was recorded with, which is the panel's if there was
  one.

### Renames
- Renaming a competitor who has no dive in the event is refused.
- A renamed row keeps its place, and two rows that join take NEW's. A judge who gave both the same
  mark is spelled as in NEW's row.

### Names that an earlier version saved
*Twins* are two saved names that now match.
- `withdraw` takes invisible names, and `rename` takes them as EVENT and OLD, so that they can be
  mended.
- Twins stay apart in every round, and in the standings. A spelling that's neither one's means the
  one with the same kind of i and the same Greek accents, if there is one, so `yılmaz` is `Yılmaz` and
  not `YILMAZ`.
- One name on a panel covers every saved spelling that matches it, even two in one row. Twins that are
  both on a panel each have their own mark or `?`, until a panel is set with just one of them.
- `rename` can join twins: a NEW that matches both means the other one, unless it's OLD's exact
  spelling.
- A command that's run again never goes on to a second twin. So once one twin's mark has been
  withdrawn, or its difficulty in a round removed, the other's needs its exact spelling, even after a
  rename. Once one twin has been renamed, giving the other a matching NEW needs its exact spelling as
  OLD.
