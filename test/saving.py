#!/usr/bin/env python3
"""Checks that the built program leaves the fair's six files alone, on a real disk with links."""
import os
from pathlib import Path

from fairs import HEADERS, Fair, Judge, Slot, add_project, write_files
from program import run_program

FILES = list(HEADERS)


def one_judge_fair(reviews):
    """It's impossible with more than one review."""
    fair = Fair([Slot("A", "09:00", "09:20")], schools=["School 0"])
    fair.judges.append(Judge("Ann", ["art"], ["A"], max_reviews=1))
    add_project(fair, "Ants", "art", ["A"], reviews)
    return fair


def save(folder, path, *options):
    before = [Path("fair", name).read_bytes() for name in FILES]
    done = run_program(folder, "--save", path, *options)
    assert [Path("fair", name).read_bytes() for name in FILES] == before, f"{path} was replaced"
    return done


def check_refused(name, *arguments):
    done = save(*arguments)
    assert (done.returncode, done.stdout) == (2, ""), done
    assert done.stderr == f"judges: --save would replace the fair's own {name}\n", done


def paths_to(name):
    os.symlink(name, f"fair/beside-{name}")
    os.symlink(f"fair/{name}", f"link-{name}")
    os.symlink(os.path.abspath(f"link-{name}"), f"chain-{name}")
    os.link(f"fair/{name}", f"hard-{name}")
    folders = ["fair/", "./fair/..//fair/./", f"{os.getcwd()}/fair/", "alias/", "below/../"]
    return [start + name for start in folders + ["fair/beside-", "link-", "chain-", "hard-"]]


def test_any_path():
    os.symlink("fair", "alias")
    os.mkdir("fair/old")
    os.symlink("fair/old", "below")
    for name in FILES:
        for path in paths_to(name):
            for folder in ("fair", "alias/"):
                check_refused(name, folder, path)


def test_file_that_is_a_link():
    os.rename("fair/ties.csv", "fair/ties-2.csv")
    os.symlink("ties-2.csv", "fair/ties.csv")
    for path in ("fair/ties.csv", "fair/ties-2.csv"):
        check_refused("ties.csv", "fair", path)


def test_file_that_is_kept_elsewhere():
    os.rename("fair/judges.csv", "all-judges.csv")
    for target in ("../all-judges.csv", os.path.abspath("all-judges.csv")):
        os.symlink(target, "fair/judges.csv")
        check_refused("judges.csv", "fair", "fair/judges.csv")

        # Unless --save names the link, the program may not even read through it.
        done = save("fair", "all-judges.csv")
        assert (done.returncode, done.stdout) == (2, "") and "fair/judges.csv" in done.stderr, done
        os.remove("fair/judges.csv")


def test_any_answer():
    """A path that leads nowhere isn't refused, and only matters if there's a schedule to save."""
    os.symlink("loop", "loop")
    dead_ends = ["loop", "fair/ties.csv/", "fair/ties.csv/.", "fair/ties.csv/x", "x" * 300]
    dead_ends += ["none/../fair/ties.csv", "fair/none/../ties.csv", "fair/slots.csv/../ties.csv"]
    answers = [(1, [], 0), (1, ["--from", "plan.csv"], 0), (1, ["--effort", "0"], 3), (2, [], 1)]
    for reviews, options, code in answers:
        write_files(one_judge_fair(reviews))
        assert save("fair", "plan.csv", *options).returncode == code
        check_refused("judges.csv", "fair", "fair/judges.csv", *options)
        for path in dead_ends:
            done = save("fair", path, *options)
            assert done.returncode == (4 if code == 0 else code), done


if __name__ == "__main__":
    write_files(one_judge_fair(1))
    test_any_path()
    test_any_answer()
    test_file_that_is_a_link()
    test_file_that_is_kept_elsewhere()
