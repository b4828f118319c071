import ./samples { fair_of, judge, project, visit }

// Only Ann can see Ants, and she has one review to give. She was to visit Bees, which Bob can too.
fn most_with(prices: Prices, made: [Visit] = []) -> Int {
  judges = [judge("Ann", [0, 1], 1), judge("Bob", [1], 1)]
  fair = fair_of(2, judges, [project("Ants", [0], 1), project("Bees", [1], 1)])
  earlier = Earlier { visits: Set.of([visit(0, 1, 1)]) }
  prices.most_kept(fair, earlier, made, rules.visits_to(fair, [0, 1]))
}

test "if all is free, every earlier visit that's open might be kept" {
  expect most_with(Prices { by_limit: Map(), by_project: [0, 0] }) == 1
}

test "a price on a judge's workload shows that their visit has to go" {
  by_limit = Map.of_pairs([(Limit.workload(0), Size(reward))])
  expect most_with(Prices { by_limit, by_project: [-reward, 0] }) == 0
}

test "a visit that has to be made counts even at a loss" {
  prices = Prices { by_limit: Map(), by_project: [0, reward] }
  expect most_with(prices) == 1 and most_with(prices, [visit(1, 1, 1)]) == 0
}
