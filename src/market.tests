import ./rules
import ./samples { fair_of, judge, project, share, visit }

fn settled(fair: Fair, earlier: Earlier, made: [Visit], open: [Visit]) -> Market {
  var market = Market(fair, earlier, rules.visits_to(fair, fair.every_project()))
  market.restrict(made, open)
  for _ in 0..50 { _ = market.run_round() }
  market
}

// Returns what the market's prices show.
fn most_kept(fair: Fair, handed_out: [Visit], made: [Visit] = []) -> Int {
  earlier = Earlier { visits: Set.of(handed_out) }
  open = rules.visits_to(fair, fair.every_project())
  settled(fair, earlier, made, open).prices(fair).most_kept(fair, earlier, made, open)
}

// Only J0 can see Late, and each other judge can only take over from the one before.
test "prices show that a whole chain of visits has to move" {
  length = each(1, 2, 5)
  judges = List.filled_by(length + 1, j => judge("J{j}", [Size(j)], 1))
  projects = List.filled_by(length, p => project("P{p}", [Size(p), Size(p + 1)], 1))
  handed_out = List.filled_by(length, at => visit(Size(at), Size(at), Size(at)))
  expect most_kept(fair_of(6, judges, projects), handed_out) == length
  expect most_kept(fair_of(6, judges, projects + [project("Late", [0], 1)]), handed_out) == 0
}

test "prices take in shared students, spare reviews and visits that have to be made" {
  judges = ["Ann", "Bob"].map(name => judge(name, [0, 1], 2))
  var fair = fair_of(2, judges, ["Ants", "Bees"].map(name => project(name, [0, 1], 1)))
  handed_out = [visit(0, 0, 0), visit(1, 1, 0), visit(1, 0, 0)]
  expect most_kept(fair, handed_out) == 2
  expect most_kept(fair, handed_out, made: [visit(0, 1, 1)]) == 1
  share(edit fair, "Ada", 0, 1)
  expect most_kept(fair, handed_out) == 1
}

test "a visit that isn't open gets no share" {
  fair = fair_of(2, [judge("Ann", [0, 1], 2)], [project("Ants", [0, 1], 1)])
  market = settled(fair, Earlier { visits: Set.of([visit(0, 0, 0)]) }, [], [visit(0, 0, 1)])
  expect market.shares() is [only] and only.visit == visit(0, 0, 1) and only.size > 0.99
}
