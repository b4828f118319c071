# Notes

## Open questions
- **Can a student be on two projects?** The spec doesn't say. It's allowed, and the two projects
  may be visited in the same slot, since only judges and projects can be "booked twice". To keep
  them apart, give them different slots.
- **Does a conflict pass from one person to another?** It doesn't here. A judge is kept from the
  students that the files tie them to, but not from those students' siblings, or from the students
  whom a colleague mentored.
- **Should a fair that can't be fully scheduled get a partial timetable?** It doesn't here, so that
  nobody hands out one that leaves a project short.

## Rules that must always hold
1. Nobody reviews a project if they share a school with any of its students, are related to one or
   have mentored one, however short of judges the fair is.
2. Every project gets exactly its number of reviews, from different judges who know its subject.
3. No judge or project is booked twice at once, or in a slot that they can't attend.
4. No judge gets more reviews than their maximum.
5. A fair is called impossible only if no schedule exists, and then the projects and shortages in
   the way are named. A search that gives up says that it gave up.
6. A misspelled name in the files never hides a conflict of interest.
