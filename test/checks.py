"""Checks a printed schedule against the fair's rows, using none of the program's code."""
import re
from collections import Counter

from fairs import clock


def read_lists(text):
    """Returns (owner, slot, other) for each line of each timetable in the text."""
    found = []
    for block in text.strip().split("\n\n"):
        heading, *lines = block.split("\n")
        for line in lines:
            hours, slot, other = line.split()
            assert hours == f"{clock(int(slot[1:]))}-{clock(int(slot[1:]) + 1)}"
            found.append((heading.split()[0], slot, other))
    return found


def check_schedule(fair, output):
    _, timetables, visitors = re.split("Judges' timetables|Projects' visitors", output)
    visits = read_lists(timetables)
    assert sorted(visits) == sorted((j, s, p) for p, s, j in read_lists(visitors))
    for pair in (lambda j, s, p: (j, s), lambda j, s, p: (p, s), lambda j, s, p: (j, p)):
        assert len({pair(*visit) for visit in visits}) == len(visits)

    judges = {row[0]: row[1:] for row in fair["judges"]}
    projects = {row[0]: row[1:] for row in fair["projects"]}
    due = [(student, slot) for _, slot, project in visits for student in projects[project][1]]
    assert len(set(due)) == len(due)

    schools_of = dict(fair["students"])
    ties = {(judge, student) for judge, student, _ in fair["ties"]}
    workloads = Counter(judge for judge, _, _ in visits)
    for judge, slot, project in visits:
        known, judge_slots, most, schools = judges[judge]
        subject, team, project_slots, _ = projects[project]
        assert subject in known and slot in judge_slots and slot in project_slots
        assert workloads[judge] <= most
        for student in team:
            assert (judge, student) not in ties and not set(schools) & set(schools_of[student])
    assert Counter(p for _, _, p in visits) == {name: row[3] for name, row in projects.items()}
