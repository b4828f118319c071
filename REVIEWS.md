# Reviews

## 2027-01-06, of commit 56b0560
One bug, of speed. No schedule broke a rule of the rows that were read, and no "impossible" or
"fewest" was false.

### What was tried
- About 2,500 small replans with a stand-in, some with `--now`, against a separate script that tries
  everything: the schedule, cancellations, handovers, CHANGED marks and saved file. 3,300 more fairs
  were rightly called impossible.
- About 3,000 tight fairs of 12 to 200 projects, each replanned in four ways, and two of 1,500. The
  large ones take about as long as README.md says.
- Files that are empty, cut short, linked or piped, or have a BOM, CRs or stray quotes. A full disk
  for the output, the same replan twice, odd names saved and read back, and the edges of `--now`
  and of the numbers.

### Bug: a small replan spends all its effort, and then asks for more in vain
**Input.** Ten slots, S1 to S10. Judges J1 to J4 have `art,all,10,`. Projects P1 to P20 have
`art,K1,all,2` and so on, each with its own student, all from one school. Run with
`--save plan.csv`, which sends J1 to P1 in S1. Then give J1 no slots, add the judge
`Zoe,art,all,10,` and the tie `Zoe,K1,mentor`, and run with
`--from plan.csv --replace J1 --with Zoe`.

**Right answer.** 11 cancelled, in a second or so, with no warning. J1's 10 visits have to go. Zoe
can't take P1, and the other judges are full, so one of them has to give up a visit.

**What it did.** It cancels 11 at any effort, but always with `Fewer changes may be possible. Try a
larger --effort.` That took 1 second at `--effort 1`, 25 at the default and 248 at `--effort 200`.
So an organizer who follows the advice waits minutes on the day, for a fair of 20 projects. It's the
same without `--replace`. Fifteen of the drawn fairs, of 30 to 200 projects, also ended with the
warning, in 13 to 22 seconds. Each had a stand-in with a conflict, and all but one had no workload
to spare.

### For the owner to decide
Each of these was seen, and could hurt a user, but the spec and tickets allow it or don't say.
1. **A second stand-in silently displaces the first.** With `--replace J1 --with Zoe --replace J2
   --with Yan`, only the last pair counts, and the exit code is 0. In a fair of 12 projects, 3 of
   J1's 6 visits moved to new times. Once that's saved over the plan, Zoe is refused as a stand-in,
   since she has visits. Should a repeated option be refused, or several pairs be allowed?
2. **Moving a slot marks nothing as CHANGED.** Save example/, move slot C from 10:00 to 11:00, and
   replan. It says `0 cancelled, 0 added, 6 kept`, though a judge and a project are now due an hour
   later. Whoever reprints only what's marked leaves them with the old time. README.md now warns of
   it. Should the saved file hold the times?
3. **Stray quotes can still hide a conflict,** if a row between them lacks its last comma. With this
   ties.csv in example/, the last two ties are read as a note, and both mentors are sent to their
   own students, with no warning. Should a note that has any line like a row be refused?

       judge,student,tie,notes
       Mr. Ruiz,Ben Ruiz,relative,"
       Mr. Ruiz,Dev Shah,mentor
       Prof. Adams,Cleo Park,mentor,"

4. **`--save` overwrites the fair's own files.** Saving to the folder's ties.csv exits with 0, and
   the ties are gone. Should the six files be refused?
5. **Three projects can be too hard.** Their teams are K1 and K2, K2 and K3, and K3 and K1. Each
   needs 3 reviews, from 6 judges who can attend all 8 slots. No two can share a slot, so 9 slots
   are needed. It ends UNDECIDED after 32 seconds, or 155 at `--effort 100`. README.md names the
   gap. Should this be reported as a shortage?
6. **One school can still be listed twice,** and its teacher is then sent to its student: "St Mary"
   and "Saint Mary", "A & B" and "A and B", or "Oak" with a Latin and a Cyrillic O. The limit is
   documented. Is it enough?
7. **An earlier file that has lost whole rows is taken as complete.** With `--now`, the lost visits
   count as never made. With only its first two visits, example/'s plan gives IMPOSSIBLE at 10:00.
   Should the report say how many past visits it counted?

## 2027-01-06, of commit fb5a8a9
The code is the same as above. Two bugs: small fairs that are plainly impossible get minutes of
search, and no shortage is named. No schedule broke a rule of the rows that were read, and nothing
crashed.

### What was tried
The review above was mostly of stand-ins and files, so this one began with first schedules. A
separate script checked the drawn fairs' schedules.
- 1,200 fairs of 12 to 300 projects, each built around a known schedule with no workload to spare.
  All were scheduled at `--effort 1`. Also 54 regular fairs of up to 60 slots.
- About 1,270 fairs of 6 to 80 projects, with part-day judges and often students on two projects,
  adding one judge at a time until there was a schedule. At `--effort 1`, 84 were UNDECIDED on the
  way. A separate search found no schedule for the last such step of any of them.
- About 1,700 replans for a lost slot, more or fewer reviews, lower maximums, merged teams, new
  conflicts and late projects. 236 whole days, replanned at each slot from the file that was last
  saved, checking the past, the counts and the CHANGED marks.
- 1,500 projects with eight to a student, odd paths and options, UTF-16, a file pasted in twice,
  files with only headers, the saved file's permissions, and two replans at once.

### Bug 1: six projects that are one review short end as UNDECIDED
**Input.** Eight slots, S1 to S8. Projects P1 to P6 have `art,K1,all,3` and so on, each with its own
student, all from one school. Nine judges know art, and have a maximum of 8 and no school or tie. J1
can attend S1 to S7, J2 S1 to S5, and J3 to J9 only S8.

**Right answer.** IMPOSSIBLE at once, with the shortage, as SPEC.md asks: 18 reviews are needed, and
at most 17 can be given. J1 can see each project once (6), J2 has 5 slots, and each project can see
one judge in S8 (6). Lower J2's maximum to 5, which takes nothing away, and the program reports
those figures even at `--effort 0`.

**What it did.** UNDECIDED after 16 seconds, and after 155 at `--effort 200`. It names one project
and no shortage, and advises more effort. README.md warns that a fair with almost nothing to spare
can end so, but this is a count of the limits that its reports already use. Six of the 84 drawn
fairs had no shared student either.

### Bug 2: two students who need the same judge in one slot end as UNDECIDED
**Input.** Six slots, S1 to S6. Students K1 and K3 are from one school, and there are no ties.

    judge,subjects,slots,max_reviews,schools      project,subject,students,slots,reviews
    J1,art,all,6,                                 P1,art,K1,all,3
    J2,art,S1;S2;S3;S4;S5,6,                      P2,art,K1,all,3
    J3,art,S1;S2;S3;S4;S5,6,                      P3,art,K3,all,3
    J4,art,S1;S2;S3;S4;S5,6,                      P4,art,K3,all,3

**Right answer.** IMPOSSIBLE at once, naming the four projects. Each student needs a judge in all
six slots, and only J1 is there in S6. If J2 stays for S6, it's scheduled at once.

**What it did.** UNDECIDED after 21 seconds, and after 197 at `--effort 200`. It names one project,
and neither the students nor S6. It advises adding judges, but with 99 like J2 it's still UNDECIDED.
Unlike question 5 above, no teams overlap. 78 of the 84 drawn fairs had a student on two projects.

### More on the bug in the review above
It needs no stand-in or new conflict. In a drawn fair of 120 projects, lower maximums left the
judges 20 visits over in all, with no workload to spare. The replan, with `--now`, cancelled just
20, but warned at the default effort (13 seconds) and at 200 (89). Three more fairs of 120, in which
a quarter of the projects came late, ended with the warning in 20 to 29 seconds.

### For the owner to decide
These go on from the seven above, which are still open. Each was seen.

8. **A person who is listed twice hides a conflict.** Add `Mr Ruiz,chemistry,all,2,` to example/,
   which has `Mr. Ruiz`, and he's sent to his relative's Lemon Battery in B, while also due at Ant
   Highways. List `Ben Ruíz` beside `Ben Ruiz` and give him Paper Bridges, and Mr. Ruiz reviews it.
   Neither gets a warning. Should people's names that are so alike be refused, as schools' are?
9. **A change of team marks nothing as CHANGED.** Save example/, add a student Eve to Paper Bridges,
   and replan. The visitor list's heading now names her, but isn't marked, so it isn't reprinted.
   Should README.md warn of that, as it does of a moved slot?
10. **Of two replans at once, the last to finish wins.** One that dropped J1 was held up by a paused
    terminal, while a second dropped J2 too and saved. The first then saved over it, so the plan had
    J2's visits again, and both exited with 0. Should a save be refused if the file has changed
    since it was read?
