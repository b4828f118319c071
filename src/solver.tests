import ./samples { deadlocked_fair, fair_of, judge, project, tight_fair }

const plenty = 100_000_000

test "a fair with no projects is scheduled" {
  expect solve(fair_of(0, [], []), each(0, plenty)) == :scheduled([])
}

test "a huge number of reviews is a shortage like any other" {
  fair = fair_of(1, [judge("Ann", [0], 1_000_000_000)], [project("Ants", [0], 1_000_000_000)])
  expect solve(fair, plenty) is :short([_])
}

test "a deadlock in a larger fair is narrowed to the projects in it" {
  var fair = tight_fair(1, 6, 30, 0.2)
  fair.judges.append(deadlocked_fair().judges)
  fair.projects.append(deadlocked_fair().projects)
  expect solve(fair, plenty) == :deadlocked([30, 31])
}

test "narrowing drops a project that has nothing to do with it" {
  var fair = deadlocked_fair()
  fair.projects.push(project("Cats", [0], 1))
  expect search_suspects(fair, [2, 0, 1], plenty) == :deadlocked([0, 1])
}

test "with too little work for a fair that has a schedule, it gives up" {
  expect solve(tight_fair(1, 6, 30, 0.2), each(0, 1, 1_000)) is :gave_up([_, ..])
}
