# Notes

## Rules that must always hold
1. Nobody reviews a project if they share a school with any of its students, are related to one or
   have mentored one, however short of judges the fair is.
2. No slip of these kinds hides a conflict. A name that isn't in its own file is refused. So are two
   schools, two judges or two students whose names differ only in spaces, punctuation or accents on
   Latin letters. No quotes in ties.csv hide a tie, since no cell there has a line break.
3. In every schedule, whatever an earlier file holds, each project gets exactly its number of
   reviews, from different judges who know its subject, and no judge goes over their maximum. No
   judge or project is booked twice at once, or in a slot that they can't attend. No student is due
   at two projects in one slot, even as one of a team.
4. A fair is called impossible only if no schedule exists, or with `--now` none that keeps the past.
   It's never because a visit that isn't past would have to move, and a search that gives up says
   that it gave up.
5. An impossible fair's report names the projects and shortages in the way. Its figures and limits
   are true of the files as written, and with `--now` count only what's left. Without the warning,
   a deadlock names only projects that are at fault: without any one of them, the rest could get
   their reviews.
6. With `--now`, the past slots hold exactly the visits that stand.
7. A replan's listed changes are exactly the difference, and without the warning, no schedule
   cancels fewer. Running out of effort never loses a schedule that was found.
8. Keeping visits comes before handing them over. Without the warning, a visit that a judge can't
   attend goes to their stand-in unless that would break a rule, leave no schedule, cancel more
   visits or displace a handover that's no later. Evening out never moves one that was handed over.
   When a stand-in takes all of a judge's visits and nothing else has changed, no project's times
   change, and nor does any other judge's timetable.
9. The file that's saved is replaced whole, only on SCHEDULED, and reads back. No run changes any of
   the fair's six files.
10. No option's value is silently dropped. The first option that repeats is refused by name.

## Other rules

### Reading the files
- Reading stops at the first mistake. Only mistakes go to standard error, and all three kinds of
  answer go to standard output.
- Every row needs as many cells as the header, even if the last columns are blank.
- Outside ties.csv, a row with line breaks is refused as stray quotes if each of its lines has the
  commas of a whole row. That doesn't go for schools.csv, or for the names in an earlier schedule.
- In ties.csv, a line break is a CR or an LF, even in a heading or a cell that's otherwise blank.
- In telling names apart, the stroke in ø, ł, đ, ħ and ŧ is an accent, and a symbol such as + isn't
  punctuation. The Turkish İ and ı count as i. Latin and Cyrillic letters that look alike are
  different letters.
- Direction marks are dropped from every cell, even a number or a time. A name is otherwise printed
  and saved as its own file spells it, even if a spreadsheet would take it for a formula. Subjects
  are printed as they're compared, in plain lower case.
- A project's reviews and a judge's maximum can each be from 0 to 1,000,000,000.
- One slot may start at the minute that another ends, so no time is left for walking or breaks.
  24:00 is refused, so the latest that a slot can end is 23:59.

### Scheduling
- A conflict doesn't pass from person to person. A judge is kept from the students that the files
  tie them to, but not from those students' siblings, or from the students whom a colleague
  mentored.
- Workloads are evened out by number of reviews, and not as a share of each maximum. The result
  isn't always the most even schedule. In a replan, the kept, past and handed-over visits count
  toward a workload.
- With `--effort 0`, it only looks for shortages, and sees whether the earlier visits and handovers
  are enough as they are.

### When there's no schedule
- A fair that can't be fully scheduled gets no partial timetable, so that nobody hands out one that
  leaves a project short.
- No two shortages in a report share a project. A student's shortage is hidden by any other of the
  same projects until that's mended.
- A shortage that only shows once maximums are lowered to the judges' slots is reported if the fair
  has no other. In it, a judge whose maximum equals their number of slots is limited by the slots.
- If a fair has several deadlocks, one is reported. It's narrowed to the projects at fault with the
  effort that's left.

### Replanning
- A replan finds a schedule whenever a new run of what's left would. With the work of keeping visits
  on top, it can search for two or three times as long at the same `--effort`, or four with a
  stand-in.
- Of the schedules that cancel fewest and hand over the same visits, any one may be given, even if
  another marks fewer headings.
- A stand-in gets an earlier visit even if two later ones could be had in its place. Within a slot,
  the order is that of projects.csv.
- A past visit by a judge whose maximum is 0, or to a project that needs 0 reviews, still stands, so
  the file is refused.

### Saving
- A schedule is saved only if all of it was printed, so that a list of changes can't be lost. If the
  file can't be opened, nothing is printed. A pipe or a terminal can't be saved to.
- A hard link to one of the six files counts as that file, so it can't be saved to. `--save` is also
  refused if a disk error leaves it unknown whether its file is one of them.
