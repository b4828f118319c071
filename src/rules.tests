import ./samples { fair_of, judge, project, visit }

fn two_by_two() -> Fair {
  judges = [judge("Ann", [0, 1, 2], 2), judge("Bob", [0, 1, 3], 2)]
  fair_of(4, judges, [project("Ants", [0, 1, 3], 2), project("Bees", [0, 1], 1)])
}

fn good_visits() -> List<Visit> { [visit(0, 0, 0), visit(1, 0, 1), visit(0, 1, 1)] }

test "a conflict with any student of a team counts" {
  var team = project("Ants", [0], 1)
  team.students.push(Student { name: "Zoe", schools: ["East", "West"] })
  ann = judge("Ann", [0], 1)
  expect find_conflict(Judge { ..ann, schools: ["South"], mentees: ["Max"] }, team) is none
  expect find_conflict(Judge { ..ann, schools: ["South", "West"] }, team) == :school("Zoe", "West")
  expect find_conflict(Judge { ..ann, relatives: ["Zoe"] }, team) == :relative("Zoe")
  expect find_conflict(Judge { ..ann, mentees: ["Zoe"] }, team) == :mentor("Zoe")
}

test "the check accepts a schedule, and refuses each kind of wrong visit" {
  fair = two_by_two()
  expect check_schedule(fair, good_visits())
  wrong: List<Visit> = each(
    [visit(0, 0, 0), visit(1, 0, 1), visit(0, 1, 0)],  // Ann is booked twice.
    [visit(0, 0, 0), visit(1, 0, 0), visit(0, 1, 1)],  // Ants is booked twice.
    [visit(0, 0, 0), visit(0, 0, 1), visit(1, 1, 1)],  // Ann sees Ants twice.
    [visit(0, 0, 3), visit(1, 0, 1), visit(0, 1, 1)],  // Ann is away.
    [visit(0, 0, 2), visit(1, 0, 1), visit(0, 1, 1)],  // Ants is away.
    [visit(0, 0, 0), visit(1, 0, 1), visit(2, 1, 1)],  // There's no such judge.
    [visit(0, 0, 0), visit(1, 0, 1), visit(1, 1, 1)],  // Bob is booked twice.
  )
  expect not check_schedule(fair, wrong)
}

test "the check refuses too few reviews and too many" {
  expect not check_schedule(two_by_two(), good_visits()[..2])
  expect not check_schedule(two_by_two(), good_visits() + [visit(1, 1, 0)])
}

test "the check refuses a judge who is overworked, in another field or conflicted" {
  var fair = two_by_two()
  match each(0..3) {
    0 => fair.judges[0].max_reviews = 1
    1 => fair.judges[0].subjects = ["physics"]
    else => fair.judges[0].schools = ["North"]
  }

  expect not check_schedule(fair, good_visits())
}

test "a project can be visited in the slots that it shares with a judge" {
  expect possible_visits(two_by_two(), 0)
    == [visit(0, 0, 0), visit(0, 0, 1), visit(1, 0, 0), visit(1, 0, 1), visit(1, 0, 3)]
}

test "the check refuses two visits at once to a student, even as one of a team" {
  var fair = two_by_two()
  fair.projects[1].students.push(fair.projects[0].students[0])
  expect not check_schedule(fair, good_visits())
  expect check_schedule(fair, [visit(0, 0, 0), visit(1, 0, 3), visit(0, 1, 1)])
}
