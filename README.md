# scores

A crash-safe store for a diving meet's marks, and each competitor's trimmed average.

## Using it
`stet build` makes tmp/main, which is called `scores` below. Its first argument is the meet's folder.

    scores meet trim 3m --lowest 1 --highest 1    # opens the event, or changes what it drops
    scores meet record 3m Ann J1 7                # event, competitor, judge, mark
    scores meet record 3m Ann J2 6
    scores meet record 3m Ann J3 9.5
    scores meet record 3m Bo J1 8
    scores meet record 3m Bob J2 8
    scores meet withdraw 3m Bob J2                # removes a mark that's in the wrong place
    scores meet correct 3m Ann J1 5               # now J2's 6 counts again
    scores meet show                              # or `show 3m` for one event

The last command prints each average and then the marks, lowest first, with the dropped ones in
parentheses:

    3m (drops 1 lowest, 1 highest)
    Ann            6.00  (J1=5.00)  J2=6.00  (J3=9.50)
    Bo   no average yet  J1=8.00

Marks run from 0 to 10, with at most two decimal places.

An event takes any judge until it has a panel. After `scores meet panel 3m J1 J2 J3`, `record` refuses
anyone else, and a `?` shows each mark that isn't in, so that row's average isn't final:

    3m (drops 1 lowest, 1 highest; panel J1, J2, J3)
    Ann            6.00  (J1=5.00)  J2=6.00  (J3=9.50)
    Bo   no average yet  J1=8.00    J2=?     J3=?

Run `panel` again to replace the list. It has to include every judge who has a mark in the event.

A change prints `saved` once it's on the disk. If you didn't see that, run the command again, which
does no harm: a `withdraw` that had been saved is then refused. Several commands can run at once.

| Exit code | Meaning |
|-|-|
| 0 | Done |
| 1 | Refused, and nothing has changed |
| 2 | The command line is wrong |
| 3 | The files are damaged, or the disk failed. After a disk failure, the change may or may not be saved |
| 4 | Done, but the output was lost |

## The files
- `changes.jsonl` has a line of JSON for each change, which also holds the averages that it led to.
  A version without `panel` takes a meet that has one for damaged, and leaves it alone.
- `head.json` has the size and the CRC-32 of the part of that log that's committed.

A change is added to the log and synced, and is then committed by replacing the head atomically.
So a crash leaves at most one change past the head's size: `show` ignores it, and the next change
cuts it off. A second change there means that head.json is an old one. That's damage, as is anything
wrong before the head's size, and every command then refuses to go on.

To back up a meet, copy both files while no change is running, as `flock meet cp -r meet backup`
does, and restore them together. A head that's just one change old looks like a crash, and loses
that change. If an older one is reported, put the right head back, or write one with the size and
the CRC-32 of the log's whole lines.

Each command reads the whole log, and checks every stored average against the marks. That took 3 ms
for 2,000 marks, and 0.6 s and 230 MB for a million.

In src/, sheets.stet has the averages, meets.stet the changes, names.stet the matching of names and
journal.stet the files. store.stet is the engine that joins them, and history.stet says what a log
means, for its claims.

## What's proved
Each proof is about calls that end without a panic or running out of memory.

- Every average in memory is the mean of the marks that remain once the event's numbers of lowest
  and highest are dropped, to the nearest hundredth. There's none exactly when no mark would remain.
  It's never outside the range of the marks that count.
- A judge has at most one mark for a competitor in an event. Recording never replaces a mark with
  another, and correcting or withdrawing needs one to be there.
- In an event with a panel, every mark's judge matches a name on it, in any meet that loads. A new
  mark takes the panel's spelling. Setting a panel changes no mark and no average, and is refused in
  memory just if the event is unknown or a judge who has a mark there is left out.
- No change gives an event, a competitor in it or one of their judges a second spelling, if the meet
  had none before. A new meet has none. Which spellings count as one name is only tested, and a log
  from an earlier version isn't checked for them. A panel may spell a judge unlike their marks.
- Once the command line has been parsed, the change that's saved has the kind, the mark and the counts
  that were typed, and names that match the typed ones. That mark is from 0 to 10. A panel has the
  typed names in their order, less outer spaces.
- In memory, a change does just what it names and leaves every other mark, trim and panel alone. A
  refused one changes nothing.
- A change is written as one line, which reads back as that change with its averages. Each of those
  is the trimmed average of that competitor's marks, and every average that moved is among them.
- The line goes just past the committed ones, and the new head has the size and the checksum of them
  all. The line is synced before the head is saved, and `saved` is printed after both.
- The meet that's loaded is the one that the committed lines make, in order, so each mark, trim and
  panel is as the last change to name it left it. With a change's line added, they always load, as the
  meet that the change left. That the disk gives back what was written is only tested.
- Recovery only cuts the log at the end of the committed lines, and never if it found a second change
  past them. Finding that one is only tested. It removes and rewrites nothing else, and syncs the
  folder before a line is added.
- A change takes the folder's lock, for itself alone, before it reads the head. That it keeps the lock
  to the end is only tested.
- Committed lines with one byte changed never match their head.
- `show` writes no file.

## What's checked on every run
The log's size and checksum, that no second change lies past the head, that each change fits the ones
before it, and that each stored average matches the marks. A typed name is checked for being blank, a
typed mark for its range, and a typed panel for two names that match.

## What's only tested
- That this order of writes really survives a crash, and that what a crash leaves isn't taken for
  damage. A simulated disk tries kills, power cuts and errors at each file operation, including those
  of recovery, and test/kill.py kills the real program.
- That commands which run at once don't disturb each other, and that damage and an old head are
  reported.
- That a meet from an earlier version opens with the same marks and averages.
- That a valid command is accepted, and that one which is run again does nothing more.
- Parsing the command line, which names match or are blank, breaking ties, and all that's printed,
  including the `?` cells. Generated commands, in varied spellings, are run beside the model in
  src/model.tests. Each one's exit code, output and refusal are compared with the model's, as is the
  table after it.
