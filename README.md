# Judge Panel Assigner

This command helps the organizer of a science fair decide which judge visits which project, and
when. You give it six CSV files about the judges, the projects and the day's time slots. It prints a
timetable for each judge and a visitor list for each project, or else says what's in the way.

Every project gets its full number of reviews, from different judges who know its subject. Nobody
reviews a project if they share a school with one of its students, are related to one or have
mentored one. If plans change, it can replan and cancel as few visits as possible.

The first sections are an organizer's directions. After them come the [known limits](#known-limits),
[what's proved and what's only tested](#how-sure-it-is), and [how it works](#for-programmers).

## A first schedule
From the top of this project, build the program and run it on the small fair in example/:

    stet build
    tmp/main example

The second command prints:

    SCHEDULED: 6 reviews of 3 projects, with 4 judges.

    Judges' timetables

    Dr. Lin (1 review, at most 2)
      09:00-09:20  A  Lemon Battery

    Mr. Ruiz (2 reviews, at most 2)
      09:00-09:20  A  Paper Bridges
      09:20-09:40  B  Ant Highways

    Ms. Novak (2 reviews, at most 2)
      09:20-09:40  B  Lemon Battery
      10:00-10:20  C  Ant Highways

    Prof. Adams (1 review, at most 2)
      09:20-09:40  B  Paper Bridges

    Projects' visitors

    Ant Highways (biology), by Ada Okafor
      09:20-09:40  B  Mr. Ruiz
      10:00-10:20  C  Ms. Novak

    Lemon Battery (chemistry), by Ben Ruiz, Cleo Park
      09:00-09:20  A  Dr. Lin
      09:20-09:40  B  Ms. Novak

    Paper Bridges (physics), by Dev Shah
      09:00-09:20  A  Mr. Ruiz
      09:20-09:40  B  Prof. Adams

The first word of the output and the exit code say which kind of answer it is.

| First word | Exit code | Meaning |
|-|-|-|
| SCHEDULED | 0 | The timetables and visitor lists follow. |
| IMPOSSIBLE | 1 | No schedule exists. The projects and shortages in the way follow. |
| UNDECIDED | 3 | The search gave up. There may or may not be a schedule, so try more `--effort`. |

A mistake in the files or options exits with 2, and an answer that couldn't be printed or saved
with 4. Giving an option twice is a mistake, even with the same value.

| Option | What it does |
|-|-|
| `--effort N` | Sets how long it searches, very roughly in seconds. The default is 20. |
| `--save FILE` | Also writes the schedule to a CSV file. |
| `--from FILE` | Replans from a file that was saved, with as few changes as possible. |
| `--now TIME` | In a replan, leaves the past alone. |
| `--replace OLD --with NEW` | In a replan, hands a judge's visits to a stand-in. |

## The files
Put six CSV files in a folder, in UTF-8 and with commas between cells. Copy example/ to start. All
six are required, even if ties.csv has only its header.

| File | Columns |
|-|-|
| slots.csv | `slot`, `start`, `end` (on the 24-hour clock; slots can't overlap) |
| schools.csv | `school` |
| students.csv | `student`, `schools` (at least one) |
| judges.csv | `judge`, `subjects`, `slots`, `max_reviews`, `schools` (may be blank) |
| projects.csv | `project`, `subject`, `students`, `slots`, `reviews` |
| ties.csv | `judge`, `student`, `tie` (`relative` or `mentor`) |

- Put semicolons between the items of a list, as in `biology; chemistry`. `slots` may be `all`, or
  blank for no slots.
- Subjects have no file of their own, so a misspelled one is a subject of its own. So is
  `"art, music"`, with a comma for the semicolon.
- A time from `1:00` to `6:59` is refused if its hour has one digit, so write `13:00` or `01:00`.
- Case doesn't matter. Nor do extra spaces, invisible characters, full-width letters or the style of
  quotes and dashes, but accents do.
- A school, student, judge or slot has to be in its own file before another file can name it, so a
  misspelling is refused and doesn't hide a conflict.
- List each school, judge and student once. Two in one file whose names differ only in spaces,
  punctuation or accents on Latin letters are refused, such as "St. Mary's" and "St Marys", or
  "Ben Ruiz" and "Ben Ruíz". Other files still need the spelling that's listed.
- To tell two real people apart, add a word, an initial or a digit, as in "Ben Ruiz (grade 7)" or
  "Ben A. Ruiz", and use that name in every file, including a saved schedule. A judge and a student
  may share a name.
- A student may be on several projects, which are then never visited in the same slot.
- Any file may also have a `notes` column, which is ignored. So is a column whose heading and cells
  are all blank. Other columns are refused, even if they have no heading.
- In ties.csv, a cell with a line break is refused, even a real note, since two stray quotes such as
  ditto marks make one cell of all the rows between them. The other files may have line breaks.

## When there's no schedule
The report names each shortage, with the projects in it and what limits them. If Mr. Ruiz had
mentored Dev Shah in the example, it would have:

    Shortage 1: 2 reviews are needed, but at most 1 can be given.
      Projects:
        Paper Bridges (physics) needs 2 reviews
      What limits them:
        1 review: Prof. Adams can give only one review to Paper Bridges
      Judges of the subject who can't help:
        Mr. Ruiz, for Paper Bridges: mentored Dev Shah

There's no need to lower a maximum to the judge's number of slots, or with `--now` their slots to
come. If that would bring a shortage to light, one is reported anyway, at any `--effort`, with a
limit such as `2 reviews: Ann can see one project per slot, in A, B`.

A student whose projects need more reviews than they have slots is a shortage too, with a limit such
as `2 reviews: Ada can see one judge per slot, in A, B`. Where counting can't show what's
wrong, the report is a deadlock: it lists all that its projects could get, and each student whom
they share. If the effort runs out before each project is shown to be at fault, it warns that some
may not be.

Either report ends by listing any subjects that only the judges or only the projects have, since a
slip such as `biolgy`, or a comma for a semicolon, looks like a lack of judges.

## Replanning
`--save FILE` writes the schedule as CSV, with the columns `slot`, `judge` and `project`. The file
is replaced whole, and only on SCHEDULED. If it's one of the fair's six files, by any path or link,
the run is refused before it searches. Other files in that folder are fine.

To try it, copy the example and save its schedule:

    cp -r example tmp/fair
    tmp/main tmp/fair --save tmp/plan.csv

When something changes, edit the six files and run again with `--from FILE`. Suppose that Prof.
Adams can now only come for slot C. Change `all` to `C` in that row of tmp/fair/judges.csv, and run:

    tmp/main tmp/fair --from tmp/plan.csv --save tmp/plan.csv

The new schedule keeps every rule, and cancels as few visits as possible. The changes are listed
above the timetables:

    Changes: 1 cancelled, 1 added, 5 kept.
      Cancel B: Prof. Adams at Paper Bridges
      Add C: Prof. Adams at Paper Bridges

Reprint the timetables and visitor lists whose headings end with CHANGED, and any that have a moved
slot or a changed team (see the [known limits](#known-limits)). Workloads are only evened out among
the added visits. Unless it has been shown that no schedule cancels fewer, the list begins with the
warning `Fewer changes may be possible. Try a larger --effort.`

The earlier file is read like the others, and a repeated row or an unlisted name is refused. So
don't delete or rename anyone who is in it.

### During the day
Once the fair has begun, add `--now TIME`, as in `--now 9:20`. A slot that starts before TIME is
past, and nothing is added to it.
- An earlier visit in a past slot stands, and counts toward the project's reviews and the judge's
  maximum. But if it has a conflict, the wrong subject or a slot that either can't attend, it's
  cancelled and made up for.
- If the visits that stand break a rule together, or give a project too many reviews, the file is
  refused.
- IMPOSSIBLE means that no schedule keeps the past, and its report counts only what's left.

| To record | Give them | As in |
|-|-|-|
| A judge who never came | no slots | `Ann,art,,4,` |
| A judge who leaves early | the slots until they leave | `Ann,art,A; B,4,` |
| A project that arrives late | the slots from then on | `Ants,art,Ada,C; D,2` |
| A project that's entered late | a new row, and rows for its students | `Dunes,art,Dev,C; D,2` |
| A withdrawn project | no slots and 0 reviews | `Ants,art,Ada,,0` |
| One that's withdrawn after a review | the slot and the review that it had | `Ants,art,Ada,A,1` |

Keep the past slots of anyone who was there, or their visits are cancelled as if they never took
place.

### A stand-in
Suppose next that Dr. Lin sends Dr. Osei in her place. In tmp/fair/judges.csv, take away Dr. Lin's
slots, and give Dr. Osei a row with her own schools. Any relatives or mentees of hers go in
ties.csv.

    Dr. Lin,biology; chemistry,,2,Northgate
    Dr. Osei,biology; chemistry,all,2,

Then name them both in the replan:

    tmp/main tmp/fair --from tmp/plan.csv --save tmp/plan.csv --replace "Dr. Lin" --with "Dr. Osei"

Each of Dr. Lin's visits in a slot that she can't attend goes to Dr. Osei, at the same project in
the same slot:

    Changes: 1 cancelled, 1 added, 5 kept.
      Cancel A: Dr. Lin at Lemon Battery
      Add A: Dr. Osei at Lemon Battery
    Handed over: 1 of 1, from Dr. Lin to Dr. Osei.

- A handover keeps every rule, so there's none with a conflict of interest, or in a slot that's
  past. Nor is there one that would cancel more visits, or leave no schedule. Such a visit still
  counts in the total, and is replanned like any other, perhaps to the stand-in at another time.
- A stand-in who can't take them all takes the earliest. Evening out never moves them.
- If the effort runs out before a handover is made or ruled out, the list begins with the warning.
- The two options need each other and `--from`, and two different judges who are in judges.csv. A
  stand-in who has a visit in the earlier file is refused, so leave them out of later replans.

For two stand-ins, edit judges.csv for one, replan and save, and then do the same for the other.
Reprint what either run marks as CHANGED.

If a stand-in has already begun, hand over with `--now` at the time when she arrived, since nothing
is added to a slot that's past. Once that's saved, her visits stand in later replans.

## Known limits

### Mistakes in the files
- A school or a person who is listed twice in different words isn't caught, and could hide a
  conflict. Examples are "St. Mary's" and "Saint Mary's", or "Ben Ruiz" and "Benjamin Ruiz".
- A slip that spells another listed name can't be noticed.
- A misspelled subject isn't refused, and is only pointed out if there's no schedule.
- `01:00` and `7:00` mean the morning, even if you meant otherwise.
- A row can be lost without notice if a file is cut short, or if stray quotes outside ties.csv make
  it part of a note.
- A file whose lines end with CR alone is refused. So is reading one of the six files through a link
  that leads out of their folder.

### Searches that don't finish
- A fair with almost nothing to spare can end as UNDECIDED. So can one whose teams overlap so much
  that the slots run out, though no one student's do.
- Students who are each on two projects, and need the same judge in one slot, can leave a small fair
  UNDECIDED.
- If the effort runs out, a deadlock's report may name projects that aren't at fault, and warns of
  that.
- A tight replan, even of 20 projects, can use all its effort and warn that fewer changes may be
  possible when they aren't. More effort may not help.

### Replans
- The saved file doesn't hold the slots' times, so moving a slot marks nothing as CHANGED. Reprint
  every timetable and list that has the slot.
- A change of team marks nothing as CHANGED. Reprint that project's visitor list.
- An earlier file that has lost whole rows is taken as complete, so with `--now` those visits count
  as never made.
- Of two replans that save to one file at once, the last to finish wins.
- Each run takes only one stand-in.

### Time and memory
- A fair of 1,500 projects, 700 judges, 24 slots and 20 subjects takes about 2 seconds and 150 MB.
  If every judge can visit every project in every slot, it takes about 20 seconds and 2.5 GB,
  whatever the `--effort`.
- Replanning for a lost judge takes well under a second with 120 projects, and about as long as a
  new run with 1,500. If all of those can get every judge in every slot, and visits have to move, it
  takes up to 5 GB and may end with the warning.
- Handing over a whole timetable takes about as long as any replan. If the stand-in is needed
  elsewhere, a fair of 1,500 projects can take twice as long, and the densest takes 40 seconds and
  5 GB.

## How sure it is
In short, it's proved that a schedule which passes the program's own check keeps every rule, and
that a fair is only called impossible if no schedule exists. Splitting the files into cells, wording
the output and whether a search finishes are only tested.

The proofs are about runs that finish. They begin at the rows and cells of the files, and end just
before the answer is laid out as text. So they can't notice a row that's lost before then.

### Reading the files
If the files are accepted, these are proved (src/reading.stet, src/load.stet):
- The fair has a slot, judge or project for each row, with the subjects, slots and numbers in it.
- A judge has a conflict with a project exactly when the rows give them a school or a tie in common
  with one of its students.
- Two projects share a student exactly when their rows list the same one.
- Every school, student and judge that a row names is in its own file.
- No two schools, two judges or two students have names that are equal once spaces, punctuation and
  accents on Latin letters are taken out. Taking them out is only tested.
- The slots are in order of time, and none overlap.
- An earlier schedule has a different visit for each row, with the names in it (src/saved.stet).

### A schedule
These rules are checked on every run before anything is printed, and the check is proved to pass
exactly the schedules that keep them (src/rules.stet):
- Nobody reviews a project if they share a school with any of its students, are related to one or
  have mentored one.
- Every project gets exactly its number of reviews, from different judges who know its subject.
- No judge or project is booked twice in a slot, or in one that they can't attend.
- No student is due at two projects in one slot, even as one of a team.
- No judge goes over their maximum.

These are proved, and need no check:
- No single review could go to a judge who has at least two fewer, in any slot, without breaking a
  rule (src/solver.stet). In a replan, that's said of the slots to come, and of added reviews that
  weren't handed over.
- The timetable that's drawn up for each judge, and the list for each project, has their name and
  exactly their visits, in order of time (src/report/timetables.stet). Laying those out is only
  tested.

### "Impossible"
When the solver gives this answer, these are proved (src/solver.stet):
- No schedule exists.
- It names at least one group of projects, and each group can't get its reviews even if all the
  others are dropped. The groups are shortages, or else one deadlock, which has no figures.
- If it finds that all of a deadlock's projects are at fault, then without any one of them the rest
  could get their reviews. That every other deadlock is printed with the warning, and that a
  shortage has no bystanders, is only tested.
- A shortage's "needed" is what its projects need, and its "at most" is less than that.
- Nothing that keeps the rules gives them more than "at most", though the best may be fewer still.
  Every visit that they could get counts against one of the shortage's limits.

Those proofs rest on checks that run on every call: of each shortage, and of the visits that show a
project to be at fault. If one of them or the check of a schedule ever failed, the program would
crash and print no answer.

### A replan
Whatever the earlier file holds, a replanned schedule passes the same check. It's also checked to
keep the past, which means that its past slots hold exactly the visits that stand. These are proved
(src/replan.stet, src/changes.stet):
- The visits that are cancelled and added are exactly the difference. Slots are compared by name, so
  a change to a slot's times doesn't count.
- "Impossible" means that no schedule keeps the past, however the other visits were moved. All
  that's said above of its report is true of what's left, which has just the reviews still needed,
  what remains of each maximum and the slots to come.
- The past is refused exactly when the visits that stand break a rule together, or give a project
  too many reviews.
- Running out of effort while looking for fewer changes never loses the schedule that was found.

These are proved only if the search finishes. That `Fewer changes may be possible` is printed
whenever it doesn't is only tested.
- No schedule that keeps the past cancels fewer visits.
- A stand-in gets each visit that the judge can't attend, unless that would break a rule, change the
  past, leave no schedule, cancel more visits, or displace a handover in the same or an earlier
  slot.
- If the handovers and the earlier visits that are still allowed make a full schedule that keeps the
  past, then nothing else changes.

The proofs take as given which slots are past, and which visits are the stand-in's to take. Working
those out from `--now`, `--replace` and `--with` is only tested.

### The command
It's proved that the solver gets the fair and the earlier visits that were read, that nothing but
the report on its answer or the help goes to standard output, and that the exit code matches the
answer, unless that couldn't be printed or saved (src/main.stet). A file is only written when the
answer is a schedule, and its path has passed the check against the fair's six files. That the check
knows them by any path or link is only tested (test/saving.py).

### Only tested
- **From files to cells:** opening the six files, splitting CSV, reading times of day, which
  spellings count as the same name, and that good files are accepted. 500 drawn fairs are typed into
  untidy files and have to read back exactly, down to each team's names and each kind of tie. Two
  stray quotes are tried in every two places of a ties.csv, and never lose a tie.
- **From the answer to text:** its first word, the layout of timetables, and the wording of figures,
  limits and reasons, and the lists of shared students and unmatched subjects. What's printed for
  5,000 drawn fairs is read back and checked against the fair, by trying everything
  (src/printed.tests). A separate script checks two very large schedules.
- **Saving and replanning:** that what's saved is what's printed and reads back, the order and
  wording of changes and refusals, and the CHANGED marks. Replans of 4,000 small fairs match trying
  everything, with no warning, and what's printed for 1,000 more is read back. test/replans.py
  checks the time and the changes for fairs of 120 and 1,500 projects.
- **Stand-ins:** that a whole timetable is handed over with no warning at any `--effort`, the
  `Handed over` line, and which options are refused. 4,300 small fairs match trying everything, and
  what's printed for 1,000 more is read back. test/replans.py has the large ones.
- **That lowering maximums to the slots brings no shortage to light** where none was reported, on
  drawn fairs of part-day judges, some with `--now`.
- **That the searches reach an answer,** and that evening out ends. They match trying everything on
  4,000 small fairs, but some fairs are too hard, as the known limits say.
- **That `--effort` limits the time spent searching,** on five hard fairs (test/large.py, which
  needs the optimized build of `stet test --thorough --scripts`).
- **That the same files and `--effort` give the same output.**

## For programmers
SPEC.md is the owner's brief, and NOTES.md has the rules that must always hold. A change has to pass
`stet prove --thorough`, and then `stet test --thorough --scripts`.

### How the searches work
The problem is NP-hard, so it takes several searches. Each schedule or shortage that one of them
proposes has to pass a small proved check.
1. Maximum flows look for shortages (src/flows.stet).
2. If there are none, a local search looks for a schedule (src/placer.stet). It takes turns with a
   complete search, which tries to rule one out for the hardest projects (src/cases.stet).
3. In a replan, the local search begins with the earlier visits. If it has to move any, another
   search looks for the fewest, with linear programs as its bounds (src/fewest.stet). A stand-in's
   handovers are then tried, earliest first (src/handover.stet).
4. The workloads are evened out (src/balance.stet), and the schedule is checked (src/rules.stet).

src/solver.stet runs those steps for a new schedule, and src/replan.stet for a replan. Before them,
src/load.stet reads the fair, and after them, src/report.stet words the answer.

### Where the tests are
A module's tests are beside it, and its longer proofs are in src/proofs/. The tests in src/command/
run the whole command on a simulated machine. The three scripts in test/ (large.py, replans.py and
saving.py) run the built program, and share the other files there.
