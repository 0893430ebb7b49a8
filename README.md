# scores

`scores` is a command for the scorekeeper at a diving meet. It records each judge's marks, takes
corrections, and shows each dive's trimmed average and points, and the standings. It keeps the meet in
a folder, so that a change that it has called saved is still there after a crash.

## A first example
To get the command, run `stet build && cp tmp/main tmp/scores && PATH="$PWD/tmp:$PATH"` in this
project's folder. Then go to any empty folder, and score an event called 3m:

    scores meet trim 3m --lowest 1 --highest 1   # open the event, and drop a mark from each end
    scores meet panel 3m J1 J2 J3                # name its judges
    scores meet difficulty 3m Ann 2.0
    scores meet record 3m Ann J1 7               # event, competitor, judge, mark
    scores meet record 3m Ann J2 6
    scores meet record 3m Ann J3 9.5
    scores meet difficulty 3m Bo 2.0
    scores meet record 3m Bo J1 6.5
    scores meet record 3m Bo J2 6
    scores meet record 3m Bo J3 7
    scores meet correct 3m Ann J1 5              # J1's 7 should have been a 5
    scores meet show
    scores meet standings 3m

The first argument, `meet`, is the meet's folder, which `trim` makes. Each change prints `saved` and
what it changed. The last two commands print this:

    3m (drops 1 lowest, 1 highest; panel J1, J2, J3)
    Ann  6.00  DD 2.0: 36.00  (J1=5.00)  J2=6.00  (J3=9.50)
    Bo   6.50  DD 2.0: 39.00  (J2=6.00)  J1=6.50  (J3=7.00)
    3m standings
    1  Bo   39.00  39.00
    2  Ann  36.00  36.00

A row of `show` has the average, the degree of difficulty (DD) and the points. Then come the marks,
lowest first, with the dropped ones in parentheses. Ann's 6 had been dropped, but it counts again
after the correction, so Bo takes the lead. A row of the standings has the place, the total, and the
points in each round.

## Using it
`scores --help` lists the commands.

### Marks and averages
`trim` opens an event, and says how many of the lowest and of the highest marks it drops. Run it again
at any time to change those numbers. A dive has no average until a mark is left after trimming.

Marks run from 0 to 10, with at most two decimal places. `record` never replaces a mark with another,
so use `correct` to change one that's there. To remove one that's in the wrong place, run
`scores meet withdraw 3m Ann J2`. `show` prints every event, and `show 3m` prints just that one.

### Panels
An event takes any judge until it has a panel. After that, `record` refuses anyone else, and a cell
such as `J3=?` shows each mark that isn't in, so you can see that the row's average isn't final. Run
`panel` again to replace the list, which has to include every judge who has a mark in the event.

**Without a panel, the standings don't show that marks are missing.** A dive gets points as soon as it
has an average and a difficulty, and a later mark can still change the places.

### Rounds, difficulty and points
An event starts with one round, and can have up to 20. Once it has several, `record`, `correct`,
`withdraw` and `difficulty` need `--round`, and `show` prints a table for each round. A round that has
a mark or a difficulty can't be removed.

    scores meet rounds 3m 2
    scores meet difficulty 3m Ann 2.4 --round 2
    scores meet record 3m Ann J1 8 --round 2

A difficulty runs from 1 to 9.9, and `none` removes it. It can come before or after the marks. A
dive's points are the exact mean of the marks that count, times 3, times its difficulty, rounded once.
They show as `?` until it has a difficulty, an average and a mark from every judge on any panel.

### Names
Names match whatever their case, the spaces around and between their words, and any invisible
characters. I, İ, ı and i count as one letter, and a Greek letter matches with or without its accent
(tonos) or diaeresis. So `Yılmaz` is `YILMAZ`, `İpek` is `ipek`, and `Νίκος` is `ΝΙΚΟΣ`. Other accents
and punctuation still count: `José` and `JOSE` are two people, and so are `O'Neil` and `O’Neil`.

The direction marks U+200E, U+200F and U+061C, which pasted text often has, are left out of every
event, competitor and judge that you type. Other control characters, such as U+202E, are refused.

### Renaming a competitor
`scores meet rename 3m Bo "Bo Li"` moves Bo's marks and difficulties to the new name in every round,
and prints the event. It can also change a spelling, such as `ann` to `Ann`. The old name isn't
remembered.

If the new name is another competitor's, the two become one, with that one's spelling. Where both have
a row, the marks join the new name's row, and its difficulty stands if it has one. A judge who gave
both rows the same mark counts once. If the two marks differ, the whole rename is refused and says
where. Then `correct` or `withdraw` one of them, and run it again.

### Saving and exit codes
A change prints `saved` once it's on the disk. If you didn't see that, run the command again, which
does no harm: a `withdraw` or a `none` that had been saved is then refused, and a `rename` is refused
or changes nothing.

Several commands can run at once, since changes take turns by locking the meet's folder. **On a
network folder, such as NFS or SMB, that lock may not keep out other machines.** So change a meet from
just one machine.

| Exit code | Meaning |
|-|-|
| 0 | The command was done. |
| 1 | It was refused, and nothing has changed. |
| 2 | The command line is wrong. |
| 3 | The files are damaged, or the disk failed. After a disk failure, the change may or may not be saved. |
| 4 | It was done, but the output was lost. |

### Backing up
Run this command from the folder that holds `meet`:

    flock meet/ sh -ec '
      if [ backup -ef meet ]; then rm backup; fi   # a link to the meet is no backup
      mkdir -p backup/.new
      cp meet/changes.jsonl meet/head.json backup/.new
      sync backup/.new/*
      mv backup/.new/* backup
      rmdir backup/.new
      sync backup .'

This waits for any running change, and leaves a separate copy of the meet as it now stands in the
folder `backup`, even if `meet` is a symbolic link. The last backup is replaced only once both files
have been copied. If it's interrupted, run it again.

Hard links, such as `cp -al` makes, aren't a backup. They share the meet's log, so a change made
through them can erase the meet's last mark and leave it damaged.

### Restoring
Run this command from the same folder:

    mkdir -p meet && flock meet/ sh -ec '
      mkdir -p meet/.new
      cp backup/changes.jsonl backup/head.json meet/.new
      sync meet/.new/*
      mv meet/.new/* meet
      rmdir meet/.new
      sync meet .'

This waits for any running change, and keeps new ones waiting until both files are back. It discards
whatever was saved after the backup, including a change that it waited for. If it's interrupted, run
it again before any other command. `show` and `standings` don't wait, so one that runs during a
restore may report damage, and can just be run again.

Swapping the meet's folder for another while a command is running isn't safe. The lock belongs to the
folder, so that command can print `saved`, lose its change and damage the folder that you put in.

## The files
A meet's folder has two files, which have to be kept together.
- `changes.jsonl` is the log. It has a line of JSON for each change, which also holds the averages that
  it led to. Points and totals aren't saved, but are worked out each time.
- `head.json` has the size and the CRC-32 of the part of that log that's committed.

A change is added to the log and synced, and is then committed by replacing the head atomically.
So a crash leaves at most one change past the head's size: `show` ignores it, and the next change
that's accepted cuts it off. A second change there means that head.json is an old one. That's damage,
as is anything wrong before the head's size, and every command then refuses to go on.

A head that's just one change old looks like a crash, so that change is hidden, and is lost once
another is saved. If an older one is reported, put the right head back, or write one with the size and
the CRC-32 of the log's whole lines.

Each command reads the whole log. That took 3 ms for 2,000 marks, and 0.6 to 0.8 s and 230 MB for a
million.

## Earlier versions
A meet that an earlier version saved opens with the same marks and averages. It may hold things that
this version wouldn't save:
- Marks from before there were rounds are in round 1, and a mark above 10 counts until it's corrected
  or withdrawn.
- Two saved names that now match, such as `Yılmaz` and `YILMAZ`, stay apart, and the marks under both
  count. Type either one exactly to reach it.
- Two such names on one panel are still two judges, so points wait for both.
- A rename that an earlier version saved still takes `Yılmaz` and `YILMAZ` for two judges, and keeps
  both marks. So does a new rename in an event whose panel has two names that now match.

Don't go back to an earlier version. One that lacks `panel`, `rounds`, `difficulty` or `rename` can't
read a meet in which that command was used. Nor can an earlier version read a line that says how a
rename matched names, which this version saves even for `rename 3m Ann Bo`. In each case it calls the
meet damaged, exits with 3 and leaves the files alone.

## What's proved
- **Averages.** Each is the mean of the marks that remain once the chosen numbers of lowest and highest
  are dropped, to the nearest hundredth. There's none exactly when no mark would remain.
- **Points.** A dive has them exactly when it has a difficulty, an average and a mark from every judge
  on any panel. They're the exact mean times 3 times the difficulty, to the nearest hundredth.
- **Standings.** Each competitor with a dive has one row, whose total is the sum of their points. A
  higher total always has a better place.
- **Changes.** The change that's saved is the one that was typed, with the same numbers and matching
  names. It does what it names and nothing else, and a refused one writes to no file.
- **Judges.** In an event with a panel, every mark is from a judge on it. In a meet that this version
  started, a judge has at most one mark for a dive, and a competitor has one spelling in an event.
- **Renames.** A rename moves the old name's marks and difficulties in every round. It loses no judge's
  mark, and touches no third competitor or other event.
- **Saving.** A change takes the folder's lock, and is written in one line with every average that it
  moved. The line is synced, then the head is saved, and only then is `saved` printed.
- **Loading.** The meet that's loaded is the one that the committed changes make. Recovery cuts off
  none of them, and changing any one of their bytes is noticed. `show` and `standings` write no file.

The proofs have these limits:
- They cover commands that end without a panic or running out of memory.
- They trust that head.json is the latest one, and that the disk gives back what was written.
- They start once the command line has been parsed, and cover the numbers but not how they're printed.
- They don't say which spellings match. Two that don't match are two people, so a judge who's entered
  under both has two marks. An earlier version's names have the exceptions that are listed above.
- They don't show that a valid command is accepted, or that the order of writes survives a real crash.

## What's checked on every run
Loading checks the log's size and checksum, that no second change lies past the head, that each change
fits the ones before it, and that each stored average matches the marks. A typed name is checked for
being blank, a typed mark, difficulty or number of rounds for its range, and a typed panel for two
names that match.

## What's only tested
- A saved change survives a crash, and what a crash leaves isn't taken for damage. A simulated disk
  tries kills, power cuts and errors at each file operation, including those of recovery, and
  test/kill.py kills the real program.
- Commands that run at once keep the lock to the end, and don't disturb each other.
- Damage and an old head are found and reported.
- A valid command is accepted, and one that's run again does nothing more.
- Names match as this page says, and a renamed competitor gets the right spelling.
- A meet from an earlier version opens as it did, and each spelling reaches the right one of two saved
  names that now match.
- The command line is parsed, tied marks are ranked, and rows are ordered and printed as they should
  be. Generated commands, in varied spellings, are run beside the model in src/model.tests, and their
  exit codes and all that they print are compared with the model's.
- The first example and the backup and restore commands work. The scripts in test/ run them as they're
  written here.

## The code
`stet prove` proves the claims, and `stet test --scripts` runs the tests. NOTES.md has the rules that
must always hold, and the finer ones that this page leaves out. These are the files in src/:

| Files | What they hold |
|-|-|
| main | The commands. Start reading here. |
| arguments, refusals, report | How arguments are read, and how refusals and tables are worded. |
| store, journal | The engine that loads a meet and commits a change, and the two files under it. |
| meets, renames | A meet in memory, and each change to it. |
| sheets, points, standings | A dive's average, its points, and an event's places. |
| names, spellings | When two names match, and how a typed change is spelled the meet's way. |
| twins | How an earlier version's names that now match are kept apart. |
| change_rules, rename_rules, distinct_names, history | The terms that the claims use, and their proofs. None of it runs. |
| end_to_end/ | Tests of the whole command, by subject. Their helpers are in main.tests. |
