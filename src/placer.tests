import ./samples { fair_of, judge, project, tight_fair }

test "a fair with nothing to spare is scheduled" {
  fair = tight_fair(u64(each(0..3)), 6, 20, each(0.0, 0.1, 0.5))
  var placer = Placer(fair)
  expect placer.run(fair, 10_000_000)
  expect rules.check_schedule(fair, placer.board.visits())
}

test "it stops when the work is used up, and can be resumed" {
  fair = tight_fair(1, 6, 20, 0.5)
  var placer = Placer(fair)
  expect not placer.run(fair, 100)
  expect placer.run(fair, 10_000_000)
}

test "a judge who has a conflict, or takes no reviews, is never used" {
  var judges = [judge("Ann", [0], 1), judge("Bob", [0], 0)]
  judges[0].schools = ["North"]
  fair = fair_of(1, judges, [project("Ants", [0], 1)])
  var placer = Placer(fair)
  expect not placer.run(fair, 10_000)
  expect placer.board.visits().is_empty()
}
