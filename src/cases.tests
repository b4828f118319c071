import ./fair { Judge, Project }
import ./samples { deadlocked_fair, fair_of, judge, project, share, tight_fair }

fn verdict_on(fair: Fair, projects: [Size], limit: Int) -> Verdict {
  var work = limit
  search(fair, projects, edit work)
}

test "a fair that has no shortage can still be refuted" {
  expect flows.find_shortages(deadlocked_fair()).is_empty()
  expect verdict_on(deadlocked_fair(), [0, 1], 1_000_000) == :refuted
}

test "either of a deadlock's projects could be served alone" {
  expect verdict_on(deadlocked_fair(), [Size(each(0, 1))], 1_000_000) is :served(_)
}

test "running out of work isn't a refutation" {
  expect verdict_on(deadlocked_fair(), [0, 1], each(0, 1, 3_000)) == :unknown
}

test "it finds a schedule where there's nothing to spare" (seed: u64) {
  fair = tight_fair(seed, 3, 4, 0.4)
  verdict = verdict_on(fair, fair.every_project(), 100_000_000)
  expect verdict is :served(visits) and rules.check_schedule(fair, visits)
}

// Ada's nine projects need all nine slots, but the only judge in S0 is needed at Clay.
test "it doesn't try every order of a student's projects" {
  day = List.filled_by(9, at => Size(at))
  bob = Judge { ..judge("Bob", [0], 9), subjects: ["art", "biology"] }
  clay = Project { ..project("Clay", [0], 1), subject: "art" }
  judges = [bob, judge("Ann", day[1..], 9), judge("Cy", day[1..], 9)]
  var fair = fair_of(9, judges, day.map(p => project("P{p}", day, 1)) + [clay])
  for p in day { share(edit fair, "Ada", 0, p) }
  expect flows.find_shortages(fair).is_empty()
  expect verdict_on(fair, fair.every_project(), 10_000_000) == :refuted
}
