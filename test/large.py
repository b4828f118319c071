#!/usr/bin/env python3
"""Runs the built program on a fair as large as an international one, and checks what it prints
against the files, using none of the program's code."""
import csv
import itertools
import os
import random
import re
import subprocess
from collections import Counter

HEADERS = {
    "slots": "slot,start,end",
    "schools": "school",
    "students": "student,schools",
    "judges": "judge,subjects,slots,max_reviews,schools",
    "projects": "project,subject,students,slots,reviews",
    "ties": "judge,student,tie",
}


def clock(slot):
    return f"{9 + slot // 4:02}:{slot % 4 * 15:02}"


def make_fair(project_count=1500, judge_count=700, slot_count=24, subject_count=20, seed=1):
    rng = random.Random(seed)
    slots = [f"S{i}" for i in range(slot_count)]
    schools = [f"School {i}" for i in range(25)]
    subjects = [f"subject {i}" for i in range(subject_count)]
    fair = {name: [] for name in HEADERS}
    fair["slots"] = [[slot, clock(i), clock(i + 1)] for i, slot in enumerate(slots)]
    fair["schools"] = [[school] for school in schools]
    for p in range(project_count):
        team = [f"Student {p}{letter}" for letter in "abc"[: rng.randint(1, 3)]]
        fair["students"] += [[student, rng.sample(schools, 1)] for student in team]
        free = rng.sample(slots, slot_count * 3 // 4)
        fair["projects"].append([f"P{p}", rng.choice(subjects), team, free, rng.randint(3, 5)])
    for j in range(judge_count):
        free = rng.sample(slots, rng.randint(slot_count // 2, slot_count))
        known = rng.sample(subjects, rng.randint(1, 3))
        fair["judges"].append([f"J{j}", known, free, rng.randint(6, 12), rng.sample(schools, 2)])
        for student, _ in rng.sample(fair["students"], project_count // 30):
            fair["ties"].append([f"J{j}", student, rng.choice(["relative", "mentor"])])
    return fair


def add_project(fair, name, subject, slots, reviews):
    """Adds a project with a student of its own."""
    student = f"Student of {name}"
    assert all(student != other for other, _ in fair["students"])
    fair["students"].append([student, ["School 0"]])
    fair["projects"].append([name, subject, [student], slots, reviews])


def run(fair, *options):
    os.makedirs("fair", exist_ok=True)
    for name, rows in fair.items():
        with open(f"fair/{name}.csv", "w", newline="") as file:
            writer = csv.writer(file)
            writer.writerow(HEADERS[name].split(","))
            for row in rows:
                writer.writerow(";".join(cell) if isinstance(cell, list) else cell for cell in row)
    command = [os.environ["PROGRAM"], "fair", *options]
    done = subprocess.run(command, capture_output=True, text=True)
    assert done.stderr == "", done.stderr
    return done.returncode, done.stdout


def read_lists(text):
    """Returns (owner, slot, other) for each line of each timetable in the text."""
    found = []
    for block in text.strip().split("\n\n"):
        heading, *lines = block.split("\n")
        for line in lines:
            hours, slot, other = line.split()
            assert hours == f"{clock(int(slot[1:]))}-{clock(int(slot[1:]) + 1)}"
            found.append((heading.split()[0], slot, other))
    return found


def check_schedule(fair, output):
    _, timetables, visitors = re.split("Judges' timetables|Projects' visitors", output)
    visits = read_lists(timetables)
    assert sorted(visits) == sorted((j, s, p) for p, s, j in read_lists(visitors))
    for pair in (lambda j, s, p: (j, s), lambda j, s, p: (p, s), lambda j, s, p: (j, p)):
        assert len({pair(*visit) for visit in visits}) == len(visits)

    judges = {row[0]: row[1:] for row in fair["judges"]}
    projects = {row[0]: row[1:] for row in fair["projects"]}
    due = [(student, slot) for _, slot, project in visits for student in projects[project][1]]
    assert len(set(due)) == len(due)

    schools_of = dict(fair["students"])
    ties = {(judge, student) for judge, student, _ in fair["ties"]}
    workloads = Counter(judge for judge, _, _ in visits)
    for judge, slot, project in visits:
        known, judge_slots, most, schools = judges[judge]
        subject, team, project_slots, _ = projects[project]
        assert subject in known and slot in judge_slots and slot in project_slots
        assert workloads[judge] <= most
        for student in team:
            assert (judge, student) not in ties and not set(schools) & set(schools_of[student])
    assert Counter(p for _, _, p in visits) == {name: row[3] for name, row in projects.items()}


def test_schedule():
    fair = make_fair()
    code, output = run(fair)
    assert code == 0, output[:500]
    check_schedule(fair, output)


def share_students(fair, group_size):
    """Puts the first student of each group of projects on all the others."""
    for p, project in enumerate(fair["projects"]):
        if p % group_size:
            project[2].append(fair["projects"][p - p % group_size][2][0])


def test_shared_students():
    fair = make_fair()
    share_students(fair, 4)
    code, output = run(fair)
    assert code == 0, output[:500]
    check_schedule(fair, output)

    for project in fair["projects"][4:12]:
        project[2].append("Student 20a")
    code, output = run(fair, "--effort", "0")
    assert code == 1 and "24 reviews: Student 20a can see one judge per slot" in output, output[:500]


def test_shortage():
    fair = make_fair()
    for project in fair["projects"][:30]:
        project[1] = "robots"
    for j in range(8):
        fair["judges"].append([f"R{j}", ["robots"], ["all"], 5, []])
    code, output = run(fair)
    assert code == 1 and "but at most 40 can be given" in output, output[:500]
    assert re.findall(r"(\w+) \(.*\) needs", output) == [f"P{p}" for p in range(30)]


def test_part_day_shortage():
    fair = make_fair()
    slots = [slot for slot, _, _ in fair["slots"]]
    for p in range(20):
        add_project(fair, f"Robot{p}", "robots", slots, 3)
    for j, free in enumerate([slots[:23], slots[:19]] + [slots[23:]] * 21):
        fair["judges"].append([f"R{j}", ["robots"], free, 24, []])
    code, output = run(fair, "--effort", "0")
    assert code == 1 and "60 reviews are needed, but at most 59" in output, output[:500]
    assert "19 reviews: R1 can see one project per slot" in output
    assert re.findall(r"(\w+) \(.*\) needs", output) == [f"Robot{p}" for p in range(20)]


def test_deadlock():
    fair = make_fair()
    fair["judges"].append(["Ann", ["art"], ["S0", "S1"], 4, []])
    fair["judges"].append(["Bob", ["art"], ["S0", "S2"], 1, []])
    add_project(fair, "Ants", "art", ["S0", "S1"], 2)
    add_project(fair, "Bees", "art", ["S1", "S2"], 1)
    code, output = run(fair)
    assert code == 1 and re.findall(r"(\w+) \(.*\) needs", output) == ["Ants", "Bees"], output[:500]


def add_chain(fair, length):
    """Adds a deadlock that needs every one of its projects, and returns their names. The links are
    one judge short, so they take one of Bob's two reviews, and Ants and Bees need both."""
    fair["judges"].append(["Ann", ["art"], ["S0", "S1"], 4, []])
    fair["judges"].append(["Bob", ["art", "craft 0"], ["S0", "S2", "S3"], 2, []])
    add_project(fair, "Ants", "art", ["S0", "S1"], 2)
    add_project(fair, "Bees", "art", ["S1", "S2"], 1)
    for i in range(length):
        add_project(fair, f"Link{i}", f"craft {i}", ["S3"], 1)
    for i in range(1, length):
        fair["judges"].append([f"C{i}", [f"craft {i - 1}", f"craft {i}"], ["S3"], 1, []])
    return ["Ants", "Bees"] + [f"Link{i}" for i in range(length)]


def test_long_deadlock():
    fair = make_fair()
    culprits = add_chain(fair, 35)
    code, output = run(fair)
    named = re.findall(r"(\w+) \(.*\) needs", output)
    assert code == 1 and named == culprits, f"{len(named)} named, {len(culprits)} at fault"


def test_deadlock_with_bystanders():
    warning = "Some of these projects may not be at fault. A larger --effort may name fewer."
    fair = make_fair()
    culprits = add_chain(fair, 64)
    code, output = run(fair, "--effort", "1")
    assert code == 1 and set(re.findall(r"(\w+) \(.*\) needs", output)) > set(culprits)
    assert output.splitlines()[2] == warning, output[:500]

    code, output = run(fair)
    assert code == 1 and re.findall(r"(\w+) \(.*\) needs", output) == culprits
    assert warning not in output


def seconds_searching(fair):
    """Returns the processor time that --effort 1 adds to reading the fair and finding shortages."""
    times = [os.times().children_user]
    for effort in "01":
        code, _ = run(fair, "--effort", effort)
        assert code in (0, 1, 3)
        times.append(os.times().children_user)
    return (times[2] - times[1]) - (times[1] - times[0])


def long_chain():
    fair = make_fair(project_count=3, judge_count=100, subject_count=3)
    add_chain(fair, 1500)
    return fair


def chain_among_idle_judges():
    fair = make_fair(project_count=3, judge_count=10_000)
    add_chain(fair, 500)
    return fair


def chain_in_a_large_fair():
    fair = make_fair()
    add_chain(fair, 140)
    return fair


def crowded_chain():
    """Each link can get any of the chain's judges, in any of 21 slots."""
    fair = make_fair(project_count=3, judge_count=100, subject_count=3)
    add_chain(fair, 150)
    free = [slot for slot, _, _ in fair["slots"][3:]]
    for project in fair["projects"][-150:]:
        project[1], project[3] = "craft 0", free
    for judge in fair["judges"][-149:]:
        judge[1], judge[2] = ["craft 0"], free
    return fair


def crowded_teams():
    """Any two of 13 projects share a student, so they need 26 slots, and there are 24."""
    fair = make_fair()
    teams = fair["projects"][:13]
    for team in teams:
        team[3], team[4] = ["all"], 2
    for a, b in itertools.combinations(teams, 2):
        student = f"Student of {a[0]} and {b[0]}"
        fair["students"].append([student, ["School 0"]])
        a[2].append(student)
        b[2].append(student)
    return fair


def test_effort():
    """A unit of effort is very roughly a second. The rest is room for a slow machine."""
    chains = (chain_among_idle_judges, long_chain, chain_in_a_large_fair, crowded_chain)
    for make in (*chains, crowded_teams):
        seconds = seconds_searching(make())
        assert seconds < 10, f"{make.__name__} took {seconds:.0f} s"


if __name__ == "__main__":
    test_schedule()
    test_shared_students()
    test_shortage()
    test_part_day_shortage()
    test_deadlock()
    test_long_deadlock()
    test_deadlock_with_bystanders()
    test_effort()
