# Reviews

## 2027-01-06, of 154ace0

### Bugs
1. **README.md's backup command keeps the old backup when it's run again, so a restore loses marks.**

       scores meet trim 3m --lowest 0 --highest 0
       scores meet record 3m Ann J1 7
       flock meet cp -r meet backup
       scores meet record 3m Bo J1 8
       flock meet cp -r meet backup
       cp backup/changes.jsonl backup/head.json meet/
       scores meet show

   This should show Ann and Bo, since both were saved before the last backup. It shows only Ann, and
   every command exits with 0. The newer copy is in backup/meet/, which README.md doesn't mention.
   And if `meet` is a symbolic link, `backup` is just another link to the live meet.

2. **A Turkish name in another case is another person, so one judge's mark can count twice.**

       scores meet trim 3m --lowest 1 --highest 1
       scores meet record 3m Ann Yılmaz 9
       scores meet record 3m Ann J2 5
       scores meet record 3m Ann J3 6
       scores meet record 3m Ann YILMAZ 9

   The average should stay 6.00: NOTES.md says that names match whatever their case, and that a judge
   has one mark for a dive. The program prints
   `Ann  7.50  (J2=5.00)  J3=6.00  YILMAZ=9.00  (Yılmaz=9.00)`. A panel refuses the second judge, but
   competitors have no such list, and `İpek` and `ipek` get two rows in the standings. This was seen
   before there were panels, but NOTES.md makes no exception for it.

### For the owner to decide
- **A head.json that's one change old loses that change**, as NOTES.md allows. `show` leaves out the
  saved mark, with exit 0. Then even a refused `withdraw` erases it from the log, though exit 1 means
  "nothing has changed". Putting the right head back after that gives a damaged meet.
- **Restoring a backup while a change is running can damage it.** I swapped a large meet's folder for
  a copy during a `record`. It printed `saved`, but its mark showed in neither folder, and the copy was
  then refused as damaged. README.md gives a lock for backing up, but none for restoring.
- **An earlier version's two spellings of one judge both count**, as NOTES.md allows. A 7 from `Jo Li`
  and an 8 from that name with a doubled space average 7.50, with no warning.
- **Names that look alike stay apart**, such as `O'Neil` and `O’Neil`. Each gets a row.
- **Joining the wrong two divers can't be undone by a command.** If their marks don't clash, `rename`
  prints `saved` as usual, without saying that it joined two people or dropped OLD's difficulty. The
  ticket asks for that output.

### Tried, with nothing wrong
- 20,000 random commands in varied spellings, beside a separate model in exact fractions. They had
  694 saved renames, 372 joined rows and 642 renames refused for clashing marks. Every exit code,
  table and standing agreed.
- 11,200 commands, each run twice, on 800 logs with old names that now match. No repeat did more.
- Meets saved by builds of b50e731 and f940351, the first with an invisible name and a mark of 75.
- 1,000 renames of 20 rounds, each sent SIGKILL at a random moment. Each was saved in every round or
  in none, and none that had printed `saved` was lost.
- 1,320 marks, renames and standings, 40 at a time.
- Each file cut at every length, and changed at every byte. All were reported and left alone, except
  that head.json loads without its last newline. A log replaced during a change gave exit 3.
- The edges of marks, difficulties, rounds and trims, names that look like the log's JSON or like
  options, linked folders and files, a meet inside another, and full or closed output.
- 400 divers, 20 rounds and 7 judges: `show`, `standings`, `rename` and `withdraw` took about 0.1 s.

Power cuts weren't tried.

## 2027-01-06, a second review, of cf51a04

No new bug was found. The code and the backup command haven't changed, so the two above still stand.

### For the owner to decide
- **A refused command in a hard-linked backup can damage the live meet.**

      scores meet trim 3m --lowest 0 --highest 0
      scores meet record 3m Ann J1 7
      cp -al meet snap
      scores meet record 3m Bo J1 8
      scores snap withdraw 3m Cy J1
      scores meet show

  The `withdraw` exits with 1, but Bo's saved mark is then in neither folder, and `show` calls the
  live meet damaged. The backup's head is one change old, which is NOTES.md's exception. README.md
  says to copy the files, but doesn't warn that a snapshot made of hard links isn't a copy.
- **Without a panel, the standings don't show that marks are missing.** With one mark dropped from
  each end and a difficulty of 2, Ann's 9, 9 and 5 lead Bo's five 7s by 54.00 to 42.00, with no `?`.
  A fourth mark of 5 takes her to 42.00. The ticket for standings asks for this.
- **A Greek name in capitals is another person**, since capitals are written without accents. `Νίκος`
  and `ΝΙΚΟΣ` get a row each. Whoever fixes bug 2 above should decide this too.
- **A pasted name with an invisible direction mark is refused.** `Ann` followed by U+200E or U+200F
  gives exit 2, for "control characters", though NOTES.md says that names match whatever invisible
  characters they have. Such marks are common in Hebrew and Arabic text.
- **A mistyped event in `trim` stays for good.** `trim 3n`, meant for 3m, prints `saved`, and 3m keeps
  its old trim. No command removes or renames 3n, so `show` always lists it.

### Tried, with nothing wrong
- 2,952 runs of the built program with one of its file calls failed by strace, with EIO, ENOSPC or
  EINTR, or killed there. They covered all seven kinds of change, a new meet and recovery from a torn
  line. Each change was whole or absent, none that printed `saved` was lost, and running it again
  gave the right meet and left no stray file.
- 54 runs of `show`, each paused at a file call while other commands cut off a torn line or added
  marks. Each printed a state that the meet had been in.
- 150 meets handed through builds of 5a285a1, dc56082, e9329b1, d3e3f0e and this one, with 18,750
  random commands in varied spellings. This build's `show` matched each earlier build's, byte for
  byte. An earlier build that refused a newer meet left its files alone.
- 200 pairs of marks at once, through a folder and a symbolic link to it. Both always counted. A
  folder of symbolic links to another meet's files is refused.
- README.md's way to mend an old head by hand, with a torn line at the log's end.
- Meets called `trim`, `.` and `-`, a meet and a diver whose names aren't UTF-8, a diver called `help`,
  a judge called `none`, repeated and misplaced options, and marks such as `7,5`, `.5` and `1e1`.
- A long history of renames. After all of 400 divers in 20 rounds were renamed, commands took 0.8 to
  1.7 s, up from 0.1 s. With 60 divers in 6 rounds they took at most 0.02 s.

Power cuts and network folders weren't tried. `stet doc io.lock` warns that on NFS and SMB a folder's
lock may not keep out other machines, and README.md's "Several commands can run at once" doesn't.
