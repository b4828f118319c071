import ./samples { fair_of, judge, project, visit }

test "each judge gets a timetable and each project a list, in order of time" {
  judges = [judge("Ann", [0, 1], 2), judge("Bob", [0, 1], 5), judge("Cy", [], 1)]
  fair = fair_of(2, judges, [project("Ants", [0, 1], 2), project("Bees", [0], 1)])
  expect describe(fair, :scheduled([visit(0, 0, 1), visit(1, 0, 0), visit(0, 1, 0)])) == """
    SCHEDULED: 3 reviews of 2 projects, with 3 judges.

    Judges' timetables

    Ann (2 reviews, at most 2)
      09:00-09:10  S0  Bees
      09:10-09:20  S1  Ants

    Bob (1 review, at most 5)
      09:00-09:10  S0  Ants

    Cy (0 reviews, at most 1)

    Projects' visitors

    Ants (biology), by Ants's student
      09:00-09:10  S0  Bob
      09:10-09:20  S1  Ann

    Bees (biology), by Bees's student
      09:00-09:10  S0  Ann

    """
}

test "giving up names the projects that were short, and isn't called impossible" {
  fair = fair_of(1, [], [project("Ants", [0], 1), project("Bees", [0], 1)])
  text = describe(fair, :gave_up([1]))
  expect text.starts_with("UNDECIDED: ") and text.ends_with(":\n  Bees (biology)\n")
  expect not text.lower_ascii().contains("impossible")
}

test "a name can't forge a line or drive the terminal" {
  fair = fair_of(1, [judge("Ann\nBob\u{1b}[2J", [0], 1)], [project("Ants", [0], 1)])
  text = describe(fair, :scheduled([visit(0, 0, 0)]))
  expect not text.contains("\nBob") and not text.contains("\u{1b}")
}
