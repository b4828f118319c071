import ./samples { deadlocked_fair, tight_fair }

fn verdict_on(fair: Fair, projects: [Size], limit: Int) -> Verdict {
  var work = limit
  search(fair, projects, edit work)
}

test "a fair that has no shortage can still be refuted" {
  expect flows.find_shortages(deadlocked_fair()).is_empty()
  expect verdict_on(deadlocked_fair(), [0, 1], 1_000_000) == :refuted
}

test "either of its projects could be served alone" {
  expect verdict_on(deadlocked_fair(), [Size(each(0, 1))], 1_000_000) is :served(_)
}

test "running out of work isn't a refutation" {
  expect verdict_on(deadlocked_fair(), [0, 1], each(0, 1, 3_000)) == :unknown
}

test "it finds a schedule where there's nothing to spare" (seed: u64) {
  fair = tight_fair(seed, 3, 4, 0.4)
  verdict = verdict_on(fair, fair.every_project(), 100_000_000)
  expect verdict is :served(visits) and rules.check_schedule(fair, visits)
}
