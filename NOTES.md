# Notes

## Open questions
None.

## Rules that must always hold
1. Nobody reviews a project if they share a school with any of its students, are related to one or
   have mentored one, however short of judges the fair is.
2. Every project gets exactly its number of reviews, from different judges who know its subject.
3. No judge or project is booked twice at once, or in a slot that they can't attend. No student
   is due at two projects in one slot, even as one of a team.
4. No judge gets more reviews than their maximum.
5. A fair is called impossible only if no schedule exists, and then the projects and shortages in
   the way are named, with figures and limits that are true of the files as written. A search that
   gives up says that it gave up.
6. A name that isn't in its own file is refused, so that a misspelling doesn't hide a conflict. So
   are two schools, two judges or two students whose names differ only in spaces, punctuation or
   accents on Latin letters. No quotes in ties.csv hide a tie, since no cell there has a line break.
7. A deadlock's report without the warning names only projects that are at fault: without any one
   of them, the rest could get their reviews.
8. Whatever the earlier file holds, a replanned schedule keeps all these rules, and a fair is never
   called impossible because a visit that isn't past would have to move.
9. The changes listed are exactly the difference, and without the warning, no schedule cancels
   fewer. Running out of effort never loses a schedule that was found.
10. With `--now`, the past slots hold exactly the visits that stand. "Impossible" then means that no
    schedule keeps the past, and its figures count only what's left.
11. The file that's saved is replaced whole, only on SCHEDULED, and reads back. No run changes any
    of the fair's six files.
12. When a stand-in takes all of a judge's visits and nothing else has changed, no project's times
    change, and nor does any other judge's timetable.
13. Keeping visits comes before handing them over. Without the warning, a visit that a judge can't
    attend goes to their stand-in unless that would break a rule, leave no schedule, cancel more
    visits or displace a handover that's no later. Evening out never moves one that was handed over.
14. No option's value is silently dropped. The first option that repeats is refused by name.

## Other rules
- A conflict doesn't pass from person to person. A judge is kept from the students that the files
  tie them to, but not from those students' siblings, or from the students whom a colleague
  mentored.
- A fair that can't be fully scheduled gets no partial timetable, so that nobody hands out one that
  leaves a project short.
- There's no file of subjects. A misspelled one is a subject of its own, and so is `"art, music"`
  with a comma for the semicolon.
- 24:00 is refused, so the latest that a slot can end is 23:59.
- Workloads are evened out by number of reviews, and not as a share of each maximum, until no single
  review can go to a judge who has at least two fewer. That isn't always the most even schedule.
  In a replan, kept, past and handed-over visits aren't moved, but count toward a workload.
- The same files and `--effort` always give the same output. With `--effort 0`, it only looks for
  shortages, and sees whether the earlier visits and handovers are enough as they are.
- A replan finds a schedule whenever a new run of what's left would. With the work of keeping visits
  on top, it can search for two or three times as long at the same `--effort`, or four with a
  stand-in.
- Of the schedules that cancel fewest and hand over the same visits, any one may be given, even if
  another marks fewer headings.
- Whatever keeps a stand-in from taking every visit, the earliest comes first, even if two later
  ones could be had in its place. Within a slot, the order is that of projects.csv.
- The warning is also printed if the effort runs out before it's known whether a visit can be handed
  over.
- No two shortages in a report share a project. A student's is looked for last, so another shortage
  of the same projects hides it until that's mended.
- A shortage that only shows once maximums are lowered to the judges' slots is reported if the fair
  has no other. In it, a judge whose maximum equals their number of slots is limited by the slots.
- A deadlock is narrowed to the projects at fault with the effort that's left. If a fair has several
  deadlocks, one is reported.
- All three kinds of answer go to standard output. Only mistakes go to standard error, and reading
  stops at the first one.
- All six files are required, even if ties.csv has only its header.
- Every row needs as many cells as the header, even if the last columns are blank.
- Outside ties.csv, a quoted cell may have line breaks. But if each of its row's lines has the
  commas of a whole row, that's refused as stray quotes, except in schools.csv and in the names of
  an earlier schedule.
- In ties.csv, a line break is a CR or an LF, even in a heading or a cell that's otherwise blank.
- In telling names apart, the stroke in ø, ł, đ, ħ and ŧ is an accent, and a symbol such as +
  isn't punctuation. Latin and Cyrillic letters that look alike are different letters.
- Direction marks are dropped from every cell, even a number or a time. A name is otherwise printed
  as its own file spells it.
- The Turkish İ and ı count as i. Subjects are printed as they're compared, in plain lower case.
- A blank `slots` means no slots. A project may need 0 reviews, and a judge's maximum may be 0. Both
  numbers can be up to 1,000,000,000.
- One slot may start at the minute that another ends. No time is left for walking or breaks.
- A schedule is saved only if all of it was printed, so that a list of changes can't be lost. If the
  file can't be opened, nothing is printed. A pipe or a terminal can't be saved to.
- A hard link to one of the six files counts as that file, so it can't be saved to. `--save` is also
  refused if a disk error leaves it unknown whether its file is one of them.
- A saved name is spelled as in its own file, even if a spreadsheet would take it for a formula.
- A past visit by a judge whose maximum is 0, or to a project that needs 0 reviews, still stands, so
  the file is refused.
