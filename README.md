# scores

A crash-safe store for a diving meet's marks, and each competitor's trimmed average.

## Using it
`stet build` makes tmp/main, which is called `scores` below. Its first argument is the meet's folder.

    scores meet trim 3m --lowest 1 --highest 1    # opens the event, or changes what it drops
    scores meet record 3m Ann J1 7                # event, competitor, judge, mark
    scores meet record 3m Ann J2 6
    scores meet record 3m Ann J3 9.5
    scores meet record 3m Bo J1 8
    scores meet record 3m Bob J2 8
    scores meet withdraw 3m Bob J2                # removes a mark that's in the wrong place
    scores meet correct 3m Ann J1 5               # now J2's 6 counts again
    scores meet show                              # or `show 3m` for one event

The last command prints each average and then the marks, lowest first, with the dropped ones in
parentheses:

    3m (drops 1 lowest, 1 highest)
    Ann            6.00  (J1=5.00)  J2=6.00  (J3=9.50)
    Bo   no average yet  J1=8.00

A change prints `saved` once it's on the disk. If you didn't see that, run the command again, which
does no harm. Several commands can run at once.

| Exit code | Meaning |
|-|-|
| 0 | Done |
| 1 | Refused, and nothing has changed |
| 2 | The command line is wrong |
| 3 | The files are damaged, or the disk failed. After a disk failure, the change may or may not be saved |
| 4 | Done, but the output was lost |

## The files
- `changes.jsonl` has a line of JSON for each change, which also holds the averages that it led to.
- `head.json` has the size and the CRC-32 of the part of that log that's committed.

A change is added to the log and synced, and is then committed by replacing the head atomically.
So a crash leaves at most one change past the head's size: `show` ignores it, and the next change
cuts it off. A second change there means that head.json is an old one. That's damage, as is anything
wrong before the head's size, and every command then refuses to go on and leaves the files alone.

To back up a meet, copy both files while no change is running, as `flock meet cp -r meet backup`
does, and restore them together. A head that's just one change old looks like a crash, and loses
that change. If an older one is reported, put the right head back, or write one with the size and
the CRC-32 of the log's whole lines.

Each command reads the whole log, and checks every stored average against the marks. That took 3 ms
for 2,000 marks, and 0.6 s and 230 MB for a million.

In src/, sheets.stet has the averages, meets.stet the changes, journal.stet the files, and store.stet
is the engine that joins them.

## What's proved
- Every average in memory is the mean of the marks that remain once the event's numbers of lowest
  and highest are dropped, to the nearest hundredth. There's none exactly when no mark would remain.
  It's never outside the range of the marks that count.
- A judge has at most one mark for a competitor in an event. Recording never replaces a mark with
  another, and correcting or withdrawing needs one to be there.
- In memory, a change does just what it names and leaves every other mark and trim alone. A refused
  one changes nothing.
- A change is written as one line, which reads back as that change with its averages, and goes just
  past the committed ones. It's synced before the head is saved, and `saved` is printed after both.
- `show` writes no file.

## What's checked on every run
The log's size and checksum, and that each stored average matches the marks.

## What's only tested
- That this order of writes really survives a crash. A simulated disk tries kills, power cuts and
  errors at each file operation, including those of recovery, and test/kill.py kills the real program.
- That commands which run at once don't disturb each other, and that damage is reported.
- Which averages go in a change's line, what goes in the head, rebuilding the meet from the log,
  matching names, breaking ties and the printed table. Generated commands are compared with the model
  in src/model.tests.
