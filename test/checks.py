"""Checks a printed schedule against the fair's rows, using none of the program's code."""
import re
from collections import Counter

from fairs import clock, slot_number


def read_lists(text):
    """Returns (owner, slot, other) for each line of each timetable in the text."""
    found = []
    for block in text.strip().split("\n\n"):
        heading, *lines = block.split("\n")
        for line in lines:
            hours, slot, other = line.split()
            assert hours == f"{clock(slot_number(slot))}-{clock(slot_number(slot) + 1)}"
            found.append((heading.split()[0], slot, other))
    return found


def check_schedule(fair, output):
    _, timetables, visitors = re.split("Judges' timetables|Projects' visitors", output)
    visits = read_lists(timetables)
    assert sorted(visits) == sorted((j, s, p) for p, s, j in read_lists(visitors))
    for pair in (lambda j, s, p: (j, s), lambda j, s, p: (p, s), lambda j, s, p: (j, p)):
        assert len({pair(*visit) for visit in visits}) == len(visits)

    judges = {judge.name: judge for judge in fair.judges}
    projects = {project.name: project for project in fair.projects}
    due = [(student, slot) for _, slot, project in visits for student in projects[project].students]
    assert len(set(due)) == len(due)

    schools_of = {student.name: student.schools for student in fair.students}
    ties = {(tie.judge, tie.student) for tie in fair.ties}
    workloads = Counter(judge for judge, _, _ in visits)
    for judge_name, slot, project_name in visits:
        judge, project = judges[judge_name], projects[project_name]
        assert project.subject in judge.subjects and slot in judge.slots and slot in project.slots
        assert workloads[judge.name] <= judge.max_reviews
        for student in project.students:
            assert (judge.name, student) not in ties
            assert not set(judge.schools) & set(schools_of[student])
    assert Counter(p for _, _, p in visits) == {p.name: p.reviews for p in fair.projects}
