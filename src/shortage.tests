import ./samples { fair_of, judge, project, share }

// Ann can give one review and Bob is there for one slot, but the projects need three.
fn holds(projects: [Size], limits: [Limit]) -> Bool {
  judges = [judge("Ann", [0, 1], 1), judge("Bob", [0], 9)]
  fair = fair_of(2, judges, [project("Ants", [0, 1], 2), project("Bees", [0, 1], 1)])
  open = rules.possible_visits(fair, 0) + rules.possible_visits(fair, 1)
  Shortage { projects, limits }.holds(fair, open)
}

test "a true shortage holds" { expect holds([0, 1], [:workload(0), :judge_slot(1, 0)]) }

test "a shortage doesn't hold if some visit counts against none of its limits" {
  expect not holds([0, 1], [:workload(0), :pairing(1, 0)])
}

test "a shortage doesn't hold if the limits are enough" {
  expect not holds([0], [:workload(0), :judge_slot(1, 0)])
  expect not holds([0, 1], [:workload(0), :workload(1)])
  expect not holds([], [])
}

test "a shortage can't count a project twice, or one that doesn't exist" {
  expect not holds([0, 0], [:workload(0), :judge_slot(1, 0)])
  expect not holds([0, 1, 2], [:workload(0), :judge_slot(1, 0)])
}

test "a student's slot only limits the projects that they're on" {
  judges = [judge("Ann", [0], 1), judge("Bob", [0], 1)]
  var fair = fair_of(1, judges, [project("Ants", [0], 1), project("Bees", [0], 1)])
  share(edit fair, "Ada", 0, 1)
  student = each("Ada", "Ants's student", "Nobody")
  found = Shortage { projects: [0, 1], limits: [:student_slot(student, 0)] }
  expect found.holds(fair, rules.visits_to(fair, [0, 1])) == (student == "Ada")
}
