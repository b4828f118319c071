#!/usr/bin/env python3
"""Replans fairs of real size with the built program, and checks what it prints and saves."""
import csv
import os
import random
from collections import namedtuple
from dataclasses import replace

from checks import check_schedule
from fairs import (
    Judge,
    Project,
    Student,
    add_project,
    empty_fair,
    make_fair,
    share_students,
    slot_number,
    write_files,
)
from program import run_fair, run_program

WARNING = "Fewer changes may be possible. Try a larger --effort."

Visit = namedtuple("Visit", ["slot", "judge", "project"])


def school_fair(judge_count, most, seed):
    """120 projects that need 3 reviews each, in 10 slots."""
    rng = random.Random(seed)
    fair = empty_fair(slot_count=10, school_count=12)
    slots = fair.slot_names()
    for p in range(120):
        fair.students.append(Student(f"Student {p}", [rng.choice(fair.schools)]))
        free = rng.sample(slots, 6)
        fair.projects.append(Project(f"P{p}", f"art {p % 6}", [f"Student {p}"], free, reviews=3))
    for j in range(judge_count):
        known = [f"art {j % 6}", f"art {rng.randrange(6)}"]
        free = rng.sample(slots, 9)
        fair.judges.append(Judge(f"J{j}", known, free, most, [rng.choice(fair.schools)]))
    return fair


def read_plan(name):
    with open(name, newline="") as file:
        return [Visit(*row) for row in csv.reader(file)][1:]


def hand_out(fair):
    assert run_fair(fair, "--save", "plan.csv")[0] == 0
    return read_plan("plan.csv")


def replan(fair, *options):
    """Returns the visits that were cancelled and added, whether it warned, and its seconds."""
    start = os.times().children_user
    code, output = run_fair(fair, "--from", "plan.csv", "--save", "new.csv", *options)
    seconds = os.times().children_user - start
    assert code == 0, output[:500]
    check_schedule(fair, output)

    before, after = read_plan("plan.csv"), read_plan("new.csv")
    kept = set(before) & set(after)
    cancelled, added = ([visit for visit in own if visit not in kept] for own in (before, after))
    counts, *lines = output.split("\n\n")[1].split("\n")
    assert counts == f"Changes: {len(cancelled)} cancelled, {len(added)} added, {len(kept)} kept."
    if "--replace" in options:
        old, new = (options[options.index(name) + 1] for name in ("--replace", "--with"))
        free = next(judge.slots for judge in fair.judges if judge.name == old)
        due = {(s, new, p) for s, judge, p in before if judge == old and s not in free}
        made = due & set(after)
        assert lines.pop() == f"Handed over: {len(made)} of {len(due)}, from {old} to {new}."
    has_warning = lines[:1] == [WARNING]
    assert lines[has_warning:] == [
        f"  {verb} {slot}: {judge} at {project}"
        for verb, visits in (("Cancel", cancelled), ("Add", added))
        for slot, judge, project in visits
    ]
    return cancelled, added, has_warning, seconds


def lose_each_judge(fair, count):
    """Yields how many other judges' visits are cancelled, and the seconds that it took."""
    hand_out(fair)
    for judge in fair.judges[:count]:
        slots, judge.slots = judge.slots, []
        cancelled, _, has_warning, seconds = replan(fair)
        assert not has_warning
        yield sum(visit.judge != judge.name for visit in cancelled), seconds
        judge.slots = slots


def test_judges_to_spare():
    for others, seconds in lose_each_judge(school_fair(60, 10, seed=1), 12):
        assert others == 0 and seconds < 1, (others, seconds)


def test_few_judges_to_spare():
    """Without their own judge, most projects can only get one who has to give up another visit."""
    others = [count for count, _ in lose_each_judge(school_fair(42, 9, seed=1), 12)]
    assert 0 < max(others) <= 12, others


def test_large_fair_at_noon():
    fair = make_fair()
    share_students(fair, 4)
    hand_out(fair)
    for judge in fair.judges[:10]:
        judge.slots = [slot for slot in judge.slots if slot_number(slot) < 12]
    add_project(fair, "Late", "subject 0", ["S11", "S12", "S13", "S14"], reviews=3)
    cancelled, added, has_warning, _ = replan(fair, "--now", "12:00")
    assert not has_warning and len(added) == len(cancelled) + 3
    assert all(slot_number(visit.slot) >= 12 for visit in cancelled + added)


def send_stand_in(fair, at):
    """Returns the fair with Zoe in place of this judge, and the options that say so."""
    absent = fair.judges[at]
    judges = [*fair.judges, replace(absent, name="Zoe")]
    judges[at] = replace(absent, slots=[])
    return replace(fair, judges=judges), "--replace", absent.name, "--with", "Zoe"


def cut_to_two_slots(judge):
    judge.slots = judge.slots[:2]


def test_stand_in_alone():
    fair = school_fair(42, 9, seed=1)
    before = hand_out(fair)
    for at in range(42):
        cancelled, added, has_warning, seconds = replan(*send_stand_in(fair, at))
        assert cancelled == [visit for visit in before if visit.judge == f"J{at}"]
        assert added == [(slot, "Zoe", project) for slot, _, project in cancelled]
        assert not has_warning and seconds < 1, seconds


def test_stand_in_with_few_to_spare():
    """A second judge is all but lost, so Zoe is needed elsewhere too."""
    hand_out(school_fair(42, 9, seed=1))
    for at in range(12):
        fair = school_fair(42, 9, seed=1)
        cut_to_two_slots(fair.judges[at + 6])
        changed, *options = send_stand_in(fair, at)
        cancelled, _, has_warning, _ = replan(changed, *options)
        cancelled_anyway, _, _, _ = replan(changed)
        assert not has_warning and len(cancelled) == len(cancelled_anyway)


def test_stand_in_at_a_large_fair():
    """So many judges leave that others' visits move. A search for each handover would need more
    effort than this."""
    fair = make_fair()
    share_students(fair, 4)
    before = hand_out(fair)
    for judge in fair.judges[10:45]:
        cut_to_two_slots(judge)
    _, added, has_warning, _ = replan(*send_stand_in(fair, 2), "--effort", "8")
    assert not has_warning
    assert all((slot, "Zoe", project) in added for slot, judge, project in before if judge == "J2")


def test_effort():
    """These visits were drawn at random, so it's hard to tell how many of them can be kept."""
    fair, rng = school_fair(44, 9, seed=2), random.Random(1)
    share_students(fair, 2)
    visits = [
        Visit(slot, judge.name, project.name)
        for judge in fair.judges
        for project in fair.projects
        for slot in project.slots
        if project.subject in judge.subjects
    ]
    rows = sorted(rng.sample(visits, 1500), key=lambda row: [int(name[1:]) for name in row])
    with open("plan.csv", "w", newline="") as file:
        csv.writer(file).writerows([Visit._fields, *rows])
    _, _, has_warning, seconds = replan(fair, "--effort", "1")
    assert has_warning and seconds < 10, seconds


def test_lost_output():
    """The list of changes can only be printed again if the earlier file is still there."""
    fair = school_fair(60, 10, seed=1)
    before = hand_out(fair)
    fair.judges[0].slots = []
    write_files(fair)
    reader, writer = os.pipe()
    os.close(reader)
    done = run_program("fair", "--from", "plan.csv", "--save", "plan.csv", stdout=writer)
    assert done.returncode == 4 and read_plan("plan.csv") == before, done


if __name__ == "__main__":
    test_judges_to_spare()
    test_few_judges_to_spare()
    test_large_fair_at_noon()
    test_stand_in_alone()
    test_stand_in_with_few_to_spare()
    test_stand_in_at_a_large_fair()
    test_effort()
    test_lost_output()
