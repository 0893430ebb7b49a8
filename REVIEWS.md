# Reviews

## 2027-01-06, of 154ace0

### Bugs
1. **README.md's backup command keeps the old backup when it's run again, so a restore loses marks.**

       scores meet trim 3m --lowest 0 --highest 0
       scores meet record 3m Ann J1 7
       flock meet cp -r meet backup
       scores meet record 3m Bo J1 8
       flock meet cp -r meet backup
       cp backup/changes.jsonl backup/head.json meet/
       scores meet show

   This should show Ann and Bo, since both were saved before the last backup. It shows only Ann, and
   every command exits with 0. The newer copy is in backup/meet/, which README.md doesn't mention.
   And if `meet` is a symbolic link, `backup` is just another link to the live meet.

2. **A Turkish name in another case is another person, so one judge's mark can count twice.**

       scores meet trim 3m --lowest 1 --highest 1
       scores meet record 3m Ann Yılmaz 9
       scores meet record 3m Ann J2 5
       scores meet record 3m Ann J3 6
       scores meet record 3m Ann YILMAZ 9

   The average should stay 6.00: NOTES.md says that names match whatever their case, and that a judge
   has one mark for a dive. The program prints
   `Ann  7.50  (J2=5.00)  J3=6.00  YILMAZ=9.00  (Yılmaz=9.00)`. A panel refuses the second judge, but
   competitors have no such list, and `İpek` and `ipek` get two rows in the standings. This was seen
   before there were panels, but NOTES.md makes no exception for it.

### For the owner to decide
- **A head.json that's one change old loses that change**, as NOTES.md allows. `show` leaves out the
  saved mark, with exit 0. Then even a refused `withdraw` erases it from the log, though exit 1 means
  "nothing has changed". Putting the right head back after that gives a damaged meet.
- **Restoring a backup while a change is running can damage it.** I swapped a large meet's folder for
  a copy during a `record`. It printed `saved`, but its mark showed in neither folder, and the copy was
  then refused as damaged. README.md gives a lock for backing up, but none for restoring.
- **An earlier version's two spellings of one judge both count**, as NOTES.md allows. A 7 from `Jo Li`
  and an 8 from that name with a doubled space average 7.50, with no warning.
- **Names that look alike stay apart**, such as `O'Neil` and `O’Neil`. Each gets a row.
- **Joining the wrong two divers can't be undone by a command.** If their marks don't clash, `rename`
  prints `saved` as usual, without saying that it joined two people or dropped OLD's difficulty. The
  ticket asks for that output.

### Tried, with nothing wrong
- 20,000 random commands in varied spellings, beside a separate model in exact fractions. They had
  694 saved renames, 372 joined rows and 642 renames refused for clashing marks. Every exit code,
  table and standing agreed.
- 11,200 commands, each run twice, on 800 logs with old names that now match. No repeat did more.
- Meets saved by builds of b50e731 and f940351, the first with an invisible name and a mark of 75.
- 1,000 renames of 20 rounds, each sent SIGKILL at a random moment. Each was saved in every round or
  in none, and none that had printed `saved` was lost.
- 1,320 marks, renames and standings, 40 at a time.
- Each file cut at every length, and changed at every byte. All were reported and left alone, except
  that head.json loads without its last newline. A log replaced during a change gave exit 3.
- The edges of marks, difficulties, rounds and trims, names that look like the log's JSON or like
  options, linked folders and files, a meet inside another, and full or closed output.
- 400 divers, 20 rounds and 7 judges: `show`, `standings`, `rename` and `withdraw` took about 0.1 s.

Power cuts weren't tried.
