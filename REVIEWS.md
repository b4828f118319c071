# Reviews

## 2027-01-06, of commit 56b0560
One bug, of speed. No schedule broke a rule of the rows that were read, and no "impossible" or
"fewest" was false.

### What was tried
- About 2,500 small replans with a stand-in, some with `--now`, against a separate script that tries
  everything: the schedule, cancellations, handovers, CHANGED marks and saved file. 3,300 more fairs
  were rightly called impossible.
- About 3,000 tight fairs of 12 to 200 projects, each replanned in four ways, and two of 1,500. The
  large ones take about as long as README.md says.
- Files that are empty, cut short, linked or piped, or have a BOM, CRs or stray quotes. A full disk
  for the output, the same replan twice, odd names saved and read back, and the edges of `--now`
  and of the numbers.

### Bug: a small replan spends all its effort, and then asks for more in vain
**Input.** Ten slots, S1 to S10. Judges J1 to J4 have `art,all,10,`. Projects P1 to P20 have
`art,K1,all,2` and so on, each with its own student, all from one school. Run with
`--save plan.csv`, which sends J1 to P1 in S1. Then give J1 no slots, add the judge
`Zoe,art,all,10,` and the tie `Zoe,K1,mentor`, and run with
`--from plan.csv --replace J1 --with Zoe`.

**Right answer.** 11 cancelled, in a second or so, with no warning. J1's 10 visits have to go. Zoe
can't take P1, and the other judges are full, so one of them has to give up a visit.

**What it did.** It cancels 11 at any effort, but always with `Fewer changes may be possible. Try a
larger --effort.` That took 1 second at `--effort 1`, 25 at the default and 248 at `--effort 200`.
So an organizer who follows the advice waits minutes on the day, for a fair of 20 projects. It's the
same without `--replace`. Fifteen of the drawn fairs, of 30 to 200 projects, also ended with the
warning, in 13 to 22 seconds. Each had a stand-in with a conflict, and all but one had no workload
to spare.

### For the owner to decide
Each of these was seen, and could hurt a user, but the spec and tickets allow it or don't say.
1. **A second stand-in silently displaces the first.** With `--replace J1 --with Zoe --replace J2
   --with Yan`, only the last pair counts, and the exit code is 0. In a fair of 12 projects, 3 of
   J1's 6 visits moved to new times. Once that's saved over the plan, Zoe is refused as a stand-in,
   since she has visits. Should a repeated option be refused, or several pairs be allowed?
2. **Moving a slot marks nothing as CHANGED.** Save example/, move slot C from 10:00 to 11:00, and
   replan. It says `0 cancelled, 0 added, 6 kept`, though a judge and a project are now due an hour
   later. Whoever reprints only what's marked leaves them with the old time. README.md now warns of
   it. Should the saved file hold the times?
3. **Stray quotes can still hide a conflict,** if a row between them lacks its last comma. With this
   ties.csv in example/, the last two ties are read as a note, and both mentors are sent to their
   own students, with no warning. Should a note that has any line like a row be refused?

       judge,student,tie,notes
       Mr. Ruiz,Ben Ruiz,relative,"
       Mr. Ruiz,Dev Shah,mentor
       Prof. Adams,Cleo Park,mentor,"

4. **`--save` overwrites the fair's own files.** Saving to the folder's ties.csv exits with 0, and
   the ties are gone. Should the six files be refused?
5. **Three projects can be too hard.** Their teams are K1 and K2, K2 and K3, and K3 and K1. Each
   needs 3 reviews, from 6 judges who can attend all 8 slots. No two can share a slot, so 9 slots
   are needed. It ends UNDECIDED after 32 seconds, or 155 at `--effort 100`. README.md names the
   gap. Should this be reported as a shortage?
6. **One school can still be listed twice,** and its teacher is then sent to its student: "St Mary"
   and "Saint Mary", "A & B" and "A and B", or "Oak" with a Latin and a Cyrillic O. The limit is
   documented. Is it enough?
7. **An earlier file that has lost whole rows is taken as complete.** With `--now`, the lost visits
   count as never made. With only its first two visits, example/'s plan gives IMPOSSIBLE at 10:00.
   Should the report say how many past visits it counted?
