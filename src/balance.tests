import ./fair { Judge, StandIn }
import ./samples { fair_of, judge, project, share, visit }

const day: [Size; 6] = [0, 1, 2, 3, 4, 5]

// Returns each judge's workload, after a schedule in which Ann reviews all six projects is
// balanced.
fn workloads_with(others: [Judge]) -> List<Int> {
  fair = fair_of(6, [judge("Ann", day, 6)] + others, day.map(p => project("P{p}", day, 1)))
  visits = balance(fair, Earlier {}, day.map(p => visit(0, p, p)))
  expect rules.check_schedule(fair, visits)
  List.filled_by(fair.judges.size, j => Int(visits.count(one => one.judge == j)))
}

test "judges who are alike get the same work" {
  expect workloads_with([judge("Bob", day, 6), judge("Cy", day, 6)]) == [2, 2, 2]
}

test "a judge's maximum and slots come first" {
  expect workloads_with([judge("Bob", day, 1), judge("Cy", [3], 6)]) == [4, 1, 1]
}

test "a conflict comes first" {
  expect workloads_with([Judge { ..judge("Bob", day, 6), schools: ["North"] }]) == [6, 0]
}

test "a review isn't moved to a slot in which its student is at another project" {
  judges = [judge("Ann", [0, 1], 2), judge("Bob", [0], 2)]
  var fair = fair_of(2, judges, [project("Bees", [0, 1], 1), project("Ants", [0], 1)])
  share(edit fair, "Ada", 0, 1)
  expect balance(fair, Earlier {}, [visit(0, 0, 1), visit(0, 1, 0)])
    == [visit(0, 0, 1), visit(1, 1, 0)]
}

test "earlier visits stay, but count toward a workload" {
  fair =
    fair_of(6, [judge("Ann", day, 6), judge("Bob", day, 6)], day.map(p => project("P{p}", day, 1)))
  visits = day.map(p => visit(0, p, p))
  balanced = balance(fair, Earlier { visits: Set.of(visits[..4]) }, visits)
  expect balanced[..4] == visits[..4] and balanced[4..].all(one => one.judge == 1)
}

test "a review isn't moved to a past slot" {
  judges = [judge("Ann", day, 6), judge("Bob", [0], 6)]
  fair = fair_of(6, judges, [project("Ants", day, 1), project("Bees", day, 1)])
  visits = [visit(0, 0, 1), visit(0, 1, 2)]
  expect balance(fair, Earlier { now: fair.slots[1].start }, visits) == visits
  expect balance(fair, Earlier { now: fair.slots[0].start }, visits) != visits
}

test "handovers stay too, but a stand-in's other visits are evened out" {
  judges = [judge("Zoe", day, 6), judge("Bob", day, 6), judge("Ann", [], 6)]
  fair = fair_of(6, judges, day.map(p => project("P{p}", day, 1)))
  visits = day.map(p => visit(0, p, p))
  earlier = Earlier {
    visits: Set.of(visits[..4].map(one => Visit { ..one, judge: 2 })),
    stand_in: StandIn { old_judge: 2, new_judge: 0 },
  }

  balanced = balance(fair, earlier, visits)
  expect balanced[..4] == visits[..4] and balanced[4..].all(one => one.judge == 1)
}
