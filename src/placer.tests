import ./samples { fair_of, judge, project, tight_fair, visit }

test "a fair with nothing to spare is scheduled" {
  fair = tight_fair(u64(each(0..3)), 6, 20, each(0.0, 0.1, 0.5))
  var placer = Placer(fair)
  expect placer.run(fair, 10_000_000)
  expect rules.check_schedule(fair, placer.board.visits())
}

test "it stops when the work is used up, and can be resumed" {
  fair = tight_fair(1, 6, 20, 0.5)
  var placer = Placer(fair)
  expect not placer.run(fair, 100)
  expect placer.run(fair, 10_000_000)
}

test "a judge who has a conflict, or takes no reviews, is never used" {
  var judges = [judge("Ann", [0], 1), judge("Bob", [0], 0)]
  judges[0].schools = ["North"]
  fair = fair_of(1, judges, [project("Ants", [0], 1)])
  var placer = Placer(fair)
  expect not placer.run(fair, 10_000)
  expect placer.board.visits().is_empty()
}

test "it begins with the given visits that fit, and moves them if it has to" {
  judges = [judge("Ann", [0, 1], 2), judge("Bob", [1], 1)]
  fair = fair_of(2, judges, [project("Ants", [0, 1], 1), project("Bees", [0], 1)])
  var placer = Placer(fair, [visit(0, 0, 0), visit(0, 1, 0), visit(1, 0, 1)])
  expect placer.board.visits() == [visit(0, 0, 0)] and placer.short_projects() == [1]
  expect placer.run(fair, 10_000) and rules.check_schedule(fair, placer.board.visits())
}

// Late needs a judge in S0, where all eight are busy. Only one of their projects can move.
test "of many earlier visits that could make way, it moves the one that displaces no other" {
  movable = Size(each(0..8))
  judges = List.filled_by(8, j => judge("J{j}", [0, 1], 2))
  projects = List.filled_by(8, p => project("P{p}", if p == movable { [0, 1] } else { [0] }, 1))
  fair = fair_of(2, judges, projects + [project("Late", [0], 1)])
  wanted = List.filled_by(8, at => visit(Size(at), Size(at), 0))
  var placer = Placer(fair, wanted)
  expect placer.run(fair, 100_000) and rules.check_schedule(fair, placer.board.visits())
  expect wanted.filter(one => not placer.board.visits().has(one)) == [wanted[movable]]
}
