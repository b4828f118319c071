"""Builds fairs for the scripts, and writes their files."""
import csv
import os
import random
from dataclasses import dataclass, field

HEADERS = {
    "slots.csv": "slot,start,end",
    "schools.csv": "school",
    "students.csv": "student,schools",
    "judges.csv": "judge,subjects,slots,max_reviews,schools",
    "projects.csv": "project,subject,students,slots,reviews",
    "ties.csv": "judge,student,tie",
}


# Each of these is a row, with its fields in the order of the file's columns.
@dataclass
class Slot:
    name: str
    start: str
    end: str


@dataclass
class Student:
    name: str
    schools: list


@dataclass
class Judge:
    name: str
    subjects: list
    slots: list
    max_reviews: int
    schools: list = field(default_factory=list)


@dataclass
class Project:
    name: str
    subject: str
    students: list
    slots: list
    reviews: int


@dataclass
class Tie:
    judge: str
    student: str
    kind: str


@dataclass
class Fair:
    slots: list
    schools: list  # Just their names.
    students: list = field(default_factory=list)
    judges: list = field(default_factory=list)
    projects: list = field(default_factory=list)
    ties: list = field(default_factory=list)

    def slot_names(self):
        return [slot.name for slot in self.slots]


def clock(slot):
    return f"{9 + slot // 4:02}:{slot % 4 * 15:02}"


def empty_fair(slot_count, school_count):
    """Its slots are S0, S1 and so on, of 15 minutes each from 09:00."""
    slots = [Slot(f"S{i}", clock(i), clock(i + 1)) for i in range(slot_count)]
    return Fair(slots, schools=[f"School {i}" for i in range(school_count)])


def slot_number(name):
    return int(name[1:])


def make_fair(project_count=1500, judge_count=700, slot_count=24, subject_count=20, seed=1):
    rng = random.Random(seed)
    fair = empty_fair(slot_count, school_count=25)
    slots = fair.slot_names()
    subjects = [f"subject {i}" for i in range(subject_count)]
    for p in range(project_count):
        team = [f"Student {p}{letter}" for letter in "abc"[: rng.randint(1, 3)]]
        fair.students += [Student(name, rng.sample(fair.schools, 1)) for name in team]
        free = rng.sample(slots, slot_count * 3 // 4)
        subject = rng.choice(subjects)
        fair.projects.append(Project(f"P{p}", subject, team, free, reviews=rng.randint(3, 5)))
    for j in range(judge_count):
        free = rng.sample(slots, rng.randint(slot_count // 2, slot_count))
        known = rng.sample(subjects, rng.randint(1, 3))
        most = rng.randint(6, 12)
        fair.judges.append(Judge(f"J{j}", known, free, most, rng.sample(fair.schools, 2)))
        for student in rng.sample(fair.students, project_count // 30):
            fair.ties.append(Tie(f"J{j}", student.name, rng.choice(["relative", "mentor"])))
    return fair


def add_project(fair, name, subject, slots, reviews):
    """Adds a project with a student of its own."""
    student = f"Student of {name}"
    assert all(student != other.name for other in fair.students)
    fair.students.append(Student(student, ["School 0"]))
    fair.projects.append(Project(name, subject, [student], slots, reviews))


def share_students(fair, group_size):
    """Puts the first student of each group of projects on all the others."""
    for p, project in enumerate(fair.projects):
        if p % group_size:
            project.students.append(fair.projects[p - p % group_size].students[0])


def write_files(fair):
    """Writes the six files in fair/."""
    os.makedirs("fair", exist_ok=True)
    write_rows("slots.csv", map(cells, fair.slots))
    write_rows("schools.csv", ([school] for school in fair.schools))
    write_rows("students.csv", map(cells, fair.students))
    write_rows("judges.csv", map(cells, fair.judges))
    write_rows("projects.csv", map(cells, fair.projects))
    write_rows("ties.csv", map(cells, fair.ties))


def cells(row):
    return [";".join(value) if isinstance(value, list) else value for value in vars(row).values()]


def write_rows(name, rows):
    with open(f"fair/{name}", "w", newline="") as file:
        csv.writer(file).writerows([HEADERS[name].split(","), *rows])
