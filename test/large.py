#!/usr/bin/env python3
"""Runs the built program on fairs as large as an international one, and checks what it prints."""
import itertools
import os
import re

from checks import check_schedule
from fairs import Judge, Student, add_project, make_fair, share_students
from program import run_fair


def projects_named(output):
    """Returns the projects that an impossible fair's report says are in the way."""
    return re.findall(r"(\w+) \(.*\) needs", output)


def test_schedule():
    fair = make_fair()
    code, output = run_fair(fair)
    assert code == 0, output[:500]
    check_schedule(fair, output)


def test_shared_students():
    fair = make_fair()
    share_students(fair, 4)
    code, output = run_fair(fair)
    assert code == 0, output[:500]
    check_schedule(fair, output)

    for project in fair.projects[4:12]:
        project.students.append("Student 20a")
    code, output = run_fair(fair, "--effort", "0")
    limit = "24 reviews: Student 20a can see one judge per slot"
    assert code == 1 and limit in output, output[:500]


def test_shortage():
    fair = make_fair()
    for project in fair.projects[:30]:
        project.subject = "robots"
    for j in range(8):
        fair.judges.append(Judge(f"R{j}", ["robots"], ["all"], max_reviews=5))
    code, output = run_fair(fair)
    assert code == 1 and "but at most 40 can be given" in output, output[:500]
    assert projects_named(output) == [f"P{p}" for p in range(30)]


def test_part_day_shortage():
    fair = make_fair()
    slots = fair.slot_names()
    for p in range(20):
        add_project(fair, f"Robot{p}", "robots", slots, reviews=3)
    for j, free in enumerate([slots[:23], slots[:19]] + [slots[23:]] * 21):
        fair.judges.append(Judge(f"R{j}", ["robots"], free, max_reviews=24))
    code, output = run_fair(fair, "--effort", "0")
    assert code == 1 and "60 reviews are needed, but at most 59" in output, output[:500]
    assert "19 reviews: R1 can see one project per slot" in output
    assert projects_named(output) == [f"Robot{p}" for p in range(20)]


def test_deadlock():
    fair = make_fair()
    fair.judges.append(Judge("Ann", ["art"], ["S0", "S1"], max_reviews=4))
    fair.judges.append(Judge("Bob", ["art"], ["S0", "S2"], max_reviews=1))
    add_project(fair, "Ants", "art", ["S0", "S1"], reviews=2)
    add_project(fair, "Bees", "art", ["S1", "S2"], reviews=1)
    code, output = run_fair(fair)
    assert code == 1 and projects_named(output) == ["Ants", "Bees"], output[:500]


def add_chain(fair, length):
    """Adds a deadlock that needs every one of its projects, and returns their names. The links are
    one judge short, so they take one of Bob's two reviews, and Ants and Bees need both."""
    fair.judges.append(Judge("Ann", ["art"], ["S0", "S1"], max_reviews=4))
    fair.judges.append(Judge("Bob", ["art", "craft 0"], ["S0", "S2", "S3"], max_reviews=2))
    add_project(fair, "Ants", "art", ["S0", "S1"], reviews=2)
    add_project(fair, "Bees", "art", ["S1", "S2"], reviews=1)
    for i in range(length):
        add_project(fair, f"Link{i}", f"craft {i}", ["S3"], reviews=1)
    for i in range(1, length):
        crafts = [f"craft {i - 1}", f"craft {i}"]
        fair.judges.append(Judge(f"C{i}", crafts, ["S3"], max_reviews=1))
    return ["Ants", "Bees"] + [f"Link{i}" for i in range(length)]


def test_long_deadlock():
    fair = make_fair()
    culprits = add_chain(fair, 35)
    code, output = run_fair(fair)
    named = projects_named(output)
    assert code == 1 and named == culprits, f"{len(named)} named, {len(culprits)} at fault"


def test_deadlock_with_bystanders():
    warning = "Some of these projects may not be at fault. A larger --effort may name fewer."
    fair = make_fair()
    culprits = add_chain(fair, 64)
    code, output = run_fair(fair, "--effort", "1")
    assert code == 1 and set(projects_named(output)) > set(culprits)
    assert output.splitlines()[2] == warning, output[:500]

    code, output = run_fair(fair)
    assert code == 1 and projects_named(output) == culprits
    assert warning not in output


def seconds_searching(fair):
    """Returns the processor time that --effort 1 adds to reading the fair and finding shortages."""
    times = [os.times().children_user]
    for effort in "01":
        code, _ = run_fair(fair, "--effort", effort)
        assert code in (0, 1, 3)
        times.append(os.times().children_user)
    return (times[2] - times[1]) - (times[1] - times[0])


def long_chain():
    fair = make_fair(project_count=3, judge_count=100, subject_count=3)
    add_chain(fair, 1500)
    return fair


def chain_among_idle_judges():
    fair = make_fair(project_count=3, judge_count=10_000)
    add_chain(fair, 500)
    return fair


def chain_in_a_large_fair():
    fair = make_fair()
    add_chain(fair, 140)
    return fair


def crowded_chain():
    """Each link can get any of the chain's judges, in any of 21 slots."""
    fair = make_fair(project_count=3, judge_count=100, subject_count=3)
    add_chain(fair, 150)
    free = fair.slot_names()[3:]
    for project in fair.projects[-150:]:
        project.subject, project.slots = "craft 0", free
    for judge in fair.judges[-149:]:
        judge.subjects, judge.slots = ["craft 0"], free
    return fair


def crowded_teams():
    """Any two of 13 projects share a student, so they need 26 slots, and there are 24."""
    fair = make_fair()
    teams = fair.projects[:13]
    for team in teams:
        team.slots, team.reviews = ["all"], 2
    for a, b in itertools.combinations(teams, 2):
        student = f"Student of {a.name} and {b.name}"
        fair.students.append(Student(student, ["School 0"]))
        a.students.append(student)
        b.students.append(student)
    return fair


def test_effort():
    """A unit of effort is very roughly a second. The rest is room for a slow machine."""
    chains = (chain_among_idle_judges, long_chain, chain_in_a_large_fair, crowded_chain)
    for make in (*chains, crowded_teams):
        seconds = seconds_searching(make())
        assert seconds < 10, f"{make.__name__} took {seconds:.0f} s"


if __name__ == "__main__":
    test_schedule()
    test_shared_students()
    test_shortage()
    test_part_day_shortage()
    test_deadlock()
    test_long_deadlock()
    test_deadlock_with_bystanders()
    test_effort()
