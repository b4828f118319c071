"""Builds fairs for the scripts, and writes their files."""
import csv
import os
import random

HEADERS = {
    "slots": "slot,start,end",
    "schools": "school",
    "students": "student,schools",
    "judges": "judge,subjects,slots,max_reviews,schools",
    "projects": "project,subject,students,slots,reviews",
    "ties": "judge,student,tie",
}


def clock(slot):
    return f"{9 + slot // 4:02}:{slot % 4 * 15:02}"


def make_fair(project_count=1500, judge_count=700, slot_count=24, subject_count=20, seed=1):
    rng = random.Random(seed)
    slots = [f"S{i}" for i in range(slot_count)]
    schools = [f"School {i}" for i in range(25)]
    subjects = [f"subject {i}" for i in range(subject_count)]
    fair = {name: [] for name in HEADERS}
    fair["slots"] = [[slot, clock(i), clock(i + 1)] for i, slot in enumerate(slots)]
    fair["schools"] = [[school] for school in schools]
    for p in range(project_count):
        team = [f"Student {p}{letter}" for letter in "abc"[: rng.randint(1, 3)]]
        fair["students"] += [[student, rng.sample(schools, 1)] for student in team]
        free = rng.sample(slots, slot_count * 3 // 4)
        fair["projects"].append([f"P{p}", rng.choice(subjects), team, free, rng.randint(3, 5)])
    for j in range(judge_count):
        free = rng.sample(slots, rng.randint(slot_count // 2, slot_count))
        known = rng.sample(subjects, rng.randint(1, 3))
        fair["judges"].append([f"J{j}", known, free, rng.randint(6, 12), rng.sample(schools, 2)])
        for student, _ in rng.sample(fair["students"], project_count // 30):
            fair["ties"].append([f"J{j}", student, rng.choice(["relative", "mentor"])])
    return fair


def add_project(fair, name, subject, slots, reviews):
    """Adds a project with a student of its own."""
    student = f"Student of {name}"
    assert all(student != other for other, _ in fair["students"])
    fair["students"].append([student, ["School 0"]])
    fair["projects"].append([name, subject, [student], slots, reviews])


def share_students(fair, group_size):
    """Puts the first student of each group of projects on all the others."""
    for p, project in enumerate(fair["projects"]):
        if p % group_size:
            project[2].append(fair["projects"][p - p % group_size][2][0])


def write_files(fair):
    """Writes the six files in fair/."""
    os.makedirs("fair", exist_ok=True)
    for name, rows in fair.items():
        with open(f"fair/{name}.csv", "w", newline="") as file:
            writer = csv.writer(file)
            writer.writerow(HEADERS[name].split(","))
            for row in rows:
                writer.writerow(";".join(cell) if isinstance(cell, list) else cell for cell in row)
