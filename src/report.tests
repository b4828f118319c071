import ./samples { deadlocked_fair, fair_of, judge, project, share, visit }
import ./shortage { Limit, Shortage }
import ./solver { Deadlock }

test "each judge gets a timetable and each project a list, in order of time" {
  judges = [judge("Ann", [0, 1], 2), judge("Bob", [0, 1], 5), judge("Cy", [], 1)]
  fair = fair_of(2, judges, [project("Ants", [0, 1], 2), project("Bees", [0], 1)])
  expect describe(fair, :scheduled([visit(0, 0, 1), visit(1, 0, 0), visit(0, 1, 0)])) == """
    SCHEDULED: 3 reviews of 2 projects, with 3 judges.

    Judges' timetables

    Ann (2 reviews, at most 2)
      09:00-09:10  S0  Bees
      09:10-09:20  S1  Ants

    Bob (1 review, at most 5)
      09:00-09:10  S0  Ants

    Cy (0 reviews, at most 1)

    Projects' visitors

    Ants (biology), by Ants's student
      09:00-09:10  S0  Bob
      09:10-09:20  S1  Ann

    Bees (biology), by Bees's student
      09:00-09:10  S0  Ann

    """
}

test "giving up names the projects that were short, and isn't called impossible" {
  fair = fair_of(1, [], [project("Ants", [0], 1), project("Bees", [0], 1)])
  text = describe(fair, :gave_up([1]))
  expect text.starts_with("UNDECIDED: ") and text.ends_with(":\n  Bees (biology)\n")
  expect not text.lower_ascii().contains("impossible")
}

test "a name can't forge a line or drive the terminal" {
  fair = fair_of(1, [judge("Ann\nBob\u{1b}[2J", [0], 1)], [project("Ants", [0], 1)])
  text = describe(fair, :scheduled([visit(0, 0, 0)]))
  expect not text.contains("\nBob") and not text.contains("\u{1b}")
}

test "a shortage lists its projects and each kind of limit" {
  judges = [judge("Ann", [0], 2), judge("Bob", [0, 1], 9), judge("Cy", [0], 9)]
  fair = fair_of(2, judges, [project("Ants", [0, 1], 6), project("Bees", [0, 1], 3)])
  limits: List<Limit> = [
    :student_slot("Ants's student", 1),
    :judge_slot(1, 1),
    :project_slot(1, 0),
    :pairing(2, 0),
    :student_slot("Ants's student", 0),
    :workload(0),
    :judge_slot(1, 0),
  ]
  expect describe(fair, :short([Shortage { projects: [0, 1], limits }])) == """
    IMPOSSIBLE: no schedule exists. Each shortage below is enough to rule one out,
    and mending them may bring others to light.

    Shortage 1: 9 reviews are needed, but at most 8 can be given.
      Projects:
        Ants (biology) needs 6 reviews
        Bees (biology) needs 3 reviews
      What limits them:
        2 reviews: the maximum workload of Ann
        2 reviews: Bob can see one project per slot, in S0, S1
        1 review: Cy can give only one review to Ants
        1 review: Bees can see one judge per slot, in S0
        2 reviews: Ants's student can see one judge per slot, in S0, S1

    """
}

test "a shortage says why the subject's other judges can't help" {
  var judges = ["Ann", "Bob", "Cy", "Dee", "Eve"].map(name => judge(name, [0], 1))
  judges[0].schools = ["North"]
  judges[1].relatives = ["Ants's student"]
  judges[2].mentees = ["Ants's student"]
  judges[3].slots = [1]
  judges[4].subjects = ["physics"]
  fair = fair_of(2, judges, [project("Ants", [0], 1)])
  expect describe(fair, :short([Shortage { projects: [0], limits: [] }])).ends_with("""
    Shortage 1: 1 review is needed, but at most 0 can be given.
      Projects:
        Ants (biology) needs 1 review
      What limits them:
        No judge can visit.
      Judges of the subject who can't help:
        Ann, for Ants: shares North with Ants's student
        Bob, for Ants: related to Ants's student
        Cy, for Ants: mentored Ants's student
        Dee, for Ants: no slot in common

    Check the spelling of these subjects:
      "physics": no project has it

    """)
}

test "a judge who is used to the full isn't also listed as unable to help" {
  projects = [project("Ants", [0], 1), project("Bees", [1], 1)]
  found = Shortage { projects: [0, 1], limits: [:workload(0)] }
  text = describe(fair_of(2, [judge("Ann", [0], 1)], projects), :short([found]))
  expect text.ends_with("1 review: the maximum workload of Ann\n")
}

test "a deadlock lists all that its projects could get" {
  expect describe(deadlocked_fair(), :deadlocked(Deadlock { projects: [0, 1], is_exact: true }))
    == """
      IMPOSSIBLE: no schedule exists. These projects are short of judges who are free at the right
      times. Every way to give them all their reviews fails, even if the other projects are dropped.

        Ants (biology) needs 2 reviews, and can only get:
          Ann (at most 4 reviews in all), in S0, S1
          Bob (at most 1 review in all), in S0
        Bees (biology) needs 1 review, and can only get:
          Ann (at most 4 reviews in all), in S1
          Bob (at most 1 review in all), in S2

      """
}

test "a deadlock names each student whom its own projects share" {
  judges = ["Ann", "Bob"].map(name => judge(name, [0, 1], 9))
  var fair =
    fair_of(2, judges, ["Ants", "Bees", "Cats", "Dogs"].map(name => project(name, [0, 1], 1)))
  share(edit fair, "Ada", 0, 1)
  share(edit fair, "Ben", 1, 2)
  share(edit fair, "Cleo", 0, 2)
  share(edit fair, "Dev", 2, 3)
  expect describe(fair, solver.solve(fair, 100_000_000)).ends_with("""
        Bob (at most 9 reviews in all), in S0, S1
      Students who can be at only one project per slot:
        Ada, for Ants, Bees
        Cleo, for Ants, Cats
        Ben, for Bees, Cats

    """)
}

test "a deadlock that isn't exact has a warning below its opening, and is otherwise the same" {
  exact = Deadlock { projects: [0, 1], is_exact: true }
  var lines = describe(deadlocked_fair(), :deadlocked(exact)).lines().map(line => "{line}\n")
  lines.insert(2, "Some of these projects may not be at fault. A larger --effort may name fewer.\n")
  expect describe(deadlocked_fair(), :deadlocked(Deadlock { ..exact, is_exact: false }))
    == lines.join("")
}

test "changes are listed in order, below any warning" {
  judges = ["Zed", "Ann"].map(name => judge(name, [0, 1], 2))
  fair = fair_of(2, judges, [project("Ants", [0, 1], 1), project("Bees", [0, 1], 1)])
  earlier = Earlier { visits: Set.of([visit(0, 0, 1), visit(1, 0, 0), visit(0, 1, 0)]) }
  replanned = Replanned {
    outcome: :scheduled([visit(1, 0, 1), visit(1, 1, 0)]),
    left: fair,
    is_fewest: false,
  }

  expect describe_replan(fair, earlier, replanned).starts_with("""
    SCHEDULED: 2 reviews of 2 projects, with 2 judges.

    Changes: 3 cancelled, 2 added, 0 kept.
    Fewer changes may be possible. Try a larger --effort.
      Cancel S0: Zed at Bees
      Cancel S0: Ann at Ants
      Cancel S1: Zed at Ants
      Add S0: Ann at Bees
      Add S1: Ann at Ants

    Judges' timetables

    Zed (0 reviews, at most 2) CHANGED

    """)
}

test "a deadlock says what's counted after its opening, and before its warning" {
  fair = deadlocked_fair()
  outcome = Outcome.deadlocked(Deadlock { projects: [0, 1], is_exact: false })
  var lines = describe(fair, outcome).lines().map(line => "{line}\n")
  lines.insert(2, "Only what's left from 09:00 is counted.\n")
  earlier = Earlier { now: fair.slots[0].start }
  expect describe_replan(fair, earlier, Replanned { outcome, left: fair }) == lines.join("")
}
