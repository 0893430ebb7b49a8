# scores

A crash-safe store for a diving meet's marks, each dive's trimmed average and points, and the
standings.

## Using it
`stet build` makes tmp/main, which is called `scores` below. Its first argument is the meet's folder.

    scores meet trim 3m --lowest 1 --highest 1    # opens the event, or changes what it drops
    scores meet record 3m Ann J1 7                # event, competitor, judge, mark
    scores meet record 3m Ann J2 6
    scores meet record 3m Ann J3 9.5
    scores meet record 3m Bo J1 8
    scores meet record 3m Bob J2 8
    scores meet withdraw 3m Bob J2                # removes a mark that's in the wrong place
    scores meet correct 3m Ann J1 5               # now J2's 6 counts again
    scores meet show                              # or `show 3m` for one event

The last command prints each average and then the marks, lowest first, with the dropped ones in
parentheses:

    3m (drops 1 lowest, 1 highest)
    Ann            6.00  (J1=5.00)  J2=6.00  (J3=9.50)
    Bo   no average yet  J1=8.00

Marks run from 0 to 10, with at most two decimal places.

An event takes any judge until it has a panel. After `scores meet panel 3m J1 J2 J3`, `record` refuses
anyone else, and a `?` shows each mark that isn't in, so that row's average isn't final:

    3m (drops 1 lowest, 1 highest; panel J1, J2, J3)
    Ann            6.00  (J1=5.00)  J2=6.00  (J3=9.50)
    Bo   no average yet  J1=8.00    J2=?     J3=?

Run `panel` again to replace the list. It has to include every judge who has a mark in the event.

### Names
Names match whatever their case, the spaces around and between their words, and any invisible
characters. I, İ, ı and i count as one letter, and a Greek letter matches with or without its accent
(tonos) or diaeresis. So `Yılmaz` is `YILMAZ`, `İpek` is `ipek`, and `Νίκος` is `ΝΙΚΟΣ`. Other accents
and punctuation still count: `José` and `JOSE` are two people, and so are `O'Neil` and `O’Neil`.

If an earlier version saved two names that now match, even on one panel, they stay apart. Type either
one exactly to reach it.

The direction marks U+200E, U+200F and U+061C, which pasted text often has, are left out of every
event, competitor and judge that you type. Other control characters, such as U+202E, are refused.

### Rounds, difficulty and standings
An event starts with one round, and can have up to 20. Once it has several, `record`, `correct`,
`withdraw` and `difficulty` need `--round`, and `show` prints a table for each round.

    scores meet rounds 3m 2
    scores meet difficulty 3m Ann 2.4 --round 1   # from 1 to 9.9, or `none` to remove it
    scores meet difficulty 3m Ann 2 --round 2     # it can come before the marks
    scores meet show

    3m, round 1 of 2 (drops 1 lowest, 1 highest; panel J1, J2, J3)
    Ann            6.00  DD 2.4: 43.20  (J1=5.00)  J2=6.00  (J3=9.50)
    Bo   no average yet  no DD          J1=8.00    J2=?     J3=?

    3m, round 2 of 2 (drops 1 lowest, 1 highest; panel J1, J2, J3)
    Ann  no average yet  DD 2.0: ?  J1=?  J2=?  J3=?

A dive's points are the exact mean of the marks that count, times 3, times its difficulty, rounded
once. It has none until it has a difficulty, an average and a mark from every judge on any panel.
`scores meet standings 3m` prints each competitor's place, total, and points in each round:

    3m standings
    1  Ann  43.20  43.20  ?
    2  Bo    0.00      ?  ?

### Renaming a competitor
    scores meet rename 3m Bo "Bo Li"              # event, old name, new name

This moves Bo's marks and difficulties to the new name in every round, and prints the event. It can
also change a spelling, such as `ann` to `Ann`. The old name isn't remembered.

If the new name is another competitor's, the two become one, with that one's spelling. Where both have
a row, the marks join the new name's row, and its difficulty stands if it has one. A judge who gave
both rows the same mark counts once. If the two marks differ, the rename is refused and says where:
`correct` or `withdraw` one of them, and run it again.

### Saving and exit codes
A change prints `saved` once it's on the disk. If you didn't see that, run the command again, which
does no harm: a `withdraw` or a `none` that had been saved is then refused, and a `rename` is refused
or changes nothing. Several commands can run at once.

| Exit code | Meaning |
|-|-|
| 0 | Done |
| 1 | Refused, and nothing has changed |
| 2 | The command line is wrong |
| 3 | The files are damaged, or the disk failed. After a disk failure, the change may or may not be saved |
| 4 | Done, but the output was lost |

### Backing up
    flock meet/ sh -ec '
      if [ backup -ef meet ]; then rm backup; fi   # a link to the meet is no backup
      mkdir -p backup/.new
      cp meet/changes.jsonl meet/head.json backup/.new
      sync backup/.new/*
      mv backup/.new/* backup
      rmdir backup/.new
      sync backup .'

This waits for any running change, and leaves a separate copy of the meet as it now stands in the
folder `backup`, even if `meet` is a symbolic link. The last backup is replaced only once both files
have been copied. If it's interrupted, run it again.

Hard links, such as `cp -al` makes, aren't a backup. They share the meet's log, so a change made
through them can erase the meet's last mark and leave it damaged.

### Restoring
    mkdir -p meet && flock meet/ sh -ec '
      mkdir -p meet/.new
      cp backup/changes.jsonl backup/head.json meet/.new
      sync meet/.new/*
      mv meet/.new/* meet
      rmdir meet/.new
      sync meet .'

This waits for any running change, and keeps new ones waiting until both files are back. It discards
whatever was saved after the backup, including a change that it waited for. If it's interrupted, run
it again before any other command. `show` and `standings` don't wait, so one that runs during a
restore may report damage, and can just be run again.

Swapping the meet's folder for another while a command is running isn't safe. The lock belongs to the
folder, so that command can print `saved`, lose its change and damage the folder that you put in.

## The files
- `changes.jsonl` has a line of JSON for each change, which also holds the averages that it led to.
  Points and totals aren't saved, but worked out each time. A version without `panel`, `rounds`,
  `difficulty` or `rename` takes a meet in which that command was used for damaged, and leaves it
  alone. A rename's line says how it matched judges' names, so that it always joins the same marks.
  Earlier versions ignore that, so don't go back to one after joining marks from `Yılmaz` and `YILMAZ`.
- `head.json` has the size and the CRC-32 of the part of that log that's committed.

A change is added to the log and synced, and is then committed by replacing the head atomically.
So a crash leaves at most one change past the head's size: `show` ignores it, and the next change
that's accepted cuts it off. A second change there means that head.json is an old one. That's damage,
as is anything wrong before the head's size, and every command then refuses to go on. A refused
command leaves both files byte for byte as they were.

The two files have to be kept together. A head that's just one change old looks like a crash, so that
change is hidden, and is lost once another is saved. If an older one is reported, put the right head
back, or write one with the size and the CRC-32 of the log's whole lines.

Each command reads the whole log, and checks every stored average against the marks. That took 3 ms
for 2,000 marks, and 0.6 to 0.8 s and 230 MB for a million.

In src/, sheets.stet has the averages, points.stet the points, standings.stet the places, meets.stet
the changes, names.stet the matching of names and journal.stet the files. store.stet is the engine
that joins them, twins.stet keeps a repeated command off a second name that matches, and history.stet
says what a log means, for the engine's claims.

## What's proved
These limits apply to all the rules below:
- They hold for commands that end without a panic or running out of memory.
- Which spellings count as one name is only tested. Two spellings that don't match are two people,
  so a judge who's entered under both has two marks.
- A rename that an earlier version saved, or one in an event whose panel has two names that now match,
  still takes `Yılmaz` and `YILMAZ` for two judges. Which of two such saved names a third spelling
  means is only tested.
- The numbers are proved, but printing them is only tested.

### Averages, points and standings
- Every average is the mean of the marks that remain once the event's numbers of lowest and highest
  are dropped, to the nearest hundredth. There's none exactly when no mark would remain. It's never
  outside the range of the marks that count.
- A dive has points exactly when it has a difficulty, an average and a mark from each judge on any
  panel. They're the exact mean times 3 times the difficulty, to the nearest hundredth, halves up.
- The standings have one row for each competitor with a dive in the event, with each round's points
  and their total. A place is one more than the number of higher totals, so a higher total always has
  a better place. Rows are in order of total, and then of name.

### Changes
- Once the command line has been parsed, the change that's saved is the one that was typed, with the
  same numbers and matching names. Its mark is from 0 to 10. A panel has the typed names in their
  order, less outer spaces.
- A change does what it names, and leaves every other mark, difficulty, trim, panel and number of
  rounds alone. A change to one dive touches no other dive. Setting a panel, the rounds or a
  difficulty changes no mark and no average.
- A change that doesn't fit the meet leaves it as it was, and writes to no file.
- Recording never replaces a mark with another, and correcting or withdrawing needs one to be there.
- In a meet that this version started, a judge has at most one mark for a dive, an event has one
  spelling, and so does each competitor in it and each judge on its panel. An earlier version may
  have saved one name in two spellings. They stay apart, and the marks under both count.
- Every listed dive has a mark or a difficulty, and is in one of its event's rounds. A change to a
  dive without `--round` only succeeds in an event with one round.
- In an event with a panel, every mark is from a judge on it. A newly recorded mark takes the panel's
  spelling, and earlier marks keep theirs.
- A rename moves the old name's marks and difficulties to the new name in every round. Where both
  have a difficulty, the new name's stands. Where one judge gave both the same mark, it counts once.
  No other mark is lost, none changes in value, and no third competitor's dive or other event is
  touched. Which spelling the new name gets is only tested.
- The changes below are always refused. That valid commands are accepted is only tested.
  - Removing a round that has a listed dive.
  - Setting a panel that leaves out a judge who has a mark in the event.
  - Renaming a competitor who has no dive in the event, or joining two to whom one judge gave
    different marks in the same round.

### Saving and loading
The *committed* lines are the part of the log that head.json covers. The proofs trust that head.json
is the latest one, and that the disk gives back what was written. That a saved change survives a
crash is only tested.

- A change is written as one line, which reads back as that change with its averages. Each of those
  is the trimmed average of that dive's marks, and every average that moved is among them.
- The line goes just past the committed ones, and the new head has the size and the checksum of them
  all. The line is synced before the head is saved, and `saved` is printed after both.
- Loading follows the committed lines in order, so each mark, difficulty, trim, panel and number of
  rounds is as the last change to it left it. Once a change is committed, the log loads as the meet
  which that change left.
- Recovery only cuts off what's past the committed lines, and syncs the folder before a line is added.
  It cuts nothing if it finds more than one change there. Finding them is only tested.
- A change takes the folder's lock, for itself alone, before it reads the head. That it keeps the lock
  to the end is only tested.
- Committed lines with one byte changed never match their head.
- `show` and `standings` write no file.

## What's checked on every run
The log's size and checksum, that no second change lies past the head, that each change fits the ones
before it, and that each stored average matches the marks. A typed name is checked for being blank, a
typed mark, difficulty or number of rounds for its range, and a typed panel for two names that
match.

## What's only tested
- That this order of writes really survives a crash, and that what a crash leaves isn't taken for
  damage. A simulated disk tries kills, power cuts and errors at each file operation, including those
  of recovery, and test/kill.py kills the real program.
- That commands which run at once don't disturb each other, and that damage and an old head are
  reported.
- Backing up and restoring. test/backup.py runs both commands as they're written above.
- That a meet from an earlier version opens with the same marks and averages.
- That a valid command is accepted, and that one which is run again does nothing more.
- Parsing the command line, which names match or are blank, breaking ties between marks, the order
  of a round's rows, and all that's printed, including the `?` cells and the digits of points.
  Generated commands, in varied spellings, are run beside the model in src/model.tests. Each one's
  exit code, output and refusal are compared with the model's, as are the tables and the first
  event's standings after it.
