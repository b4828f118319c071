import random
import ./fair { Judge, Project }
import ./samples { chained_fair, deadlocked_fair, fair_of, judge, project, tight_fair }

const plenty = 100_000_000
const default_work = 2_000_000_000  // What main gives the solver without --effort.

fn exactly(projects: [Size]) -> Outcome { :deadlocked(Deadlock { projects, is_exact: true }) }

test "a fair with no projects is scheduled" {
  expect solve(fair_of(0, [], []), each(0, plenty)) == :scheduled([])
}

test "a huge number of reviews is a shortage like any other" {
  fair = fair_of(1, [judge("Ann", [0], 1_000_000_000)], [project("Ants", [0], 1_000_000_000)])
  expect solve(fair, plenty) is :short([_])
}

test "a deadlock in a larger fair is narrowed to the projects in it" {
  var fair = tight_fair(1, 6, 30, 0.2)
  fair.judges.append(deadlocked_fair().judges)
  fair.projects.append(deadlocked_fair().projects)
  expect solve(fair, plenty) == exactly([30, 31])
}

test "exactly the projects in a deadlock are named, however many choices the others have" {
  set_time_limit(120s)
  length = each(1, 3, 8, 15, 40)
  (judge_count, slot_count) = each((3, 20), (20, 10), (70, 24))
  stuck = chained_fair(Size(length))
  day = List.filled_by(Size(slot_count), at => Size(at))
  var fair = fair_of(day.size, stuck.judges, stuck.projects), rng = random.new(u64(length))
  for j in 0..judge_count {
    fair.judges.push(Judge { ..judge("J{j}", day, 20), subjects: ["art"] })
  }

  for p in 0..24 {
    fair.projects.push(Project { ..project("P{p}", day, 2), subject: "art" })
  }

  rng.shuffle(edit fair.projects)
  culprits = fair.every_project().filter(p => stuck.projects.has(fair.projects[p]))
  expect solve(fair, default_work) == exactly(culprits)
}

test "narrowing drops a project that has nothing to do with it" {
  var fair = deadlocked_fair()
  fair.projects.push(project("Cats", [0], 1))
  expect search_suspects(fair, [2, 0, 1], plenty, plenty) == exactly([0, 1])
}

test "with too little work for a fair that has a schedule, it gives up" {
  expect solve(tight_fair(1, 6, 30, 0.2), each(0, 1, 1_000)) is :gave_up([_, ..])
}

// The chain's projects, in any order among bystanders who have plenty of judges.
fn chain_among_bystanders(length: Size, seed: u64) -> (Fair, List<Size>) {
  stuck = chained_fair(length)
  var fair = copy stuck, rng = random.new(seed)
  for p in 0..6 {
    fair.judges.push(Judge { ..judge("J{p}", [0, 1, 2, 3], 4), subjects: ["art"] })
    fair.projects.push(Project { ..project("P{p}", [0, 1, 2, 3], 2), subject: "art" })
  }

  rng.shuffle(edit fair.projects)
  (fair, fair.every_project().filter(p => stuck.projects.has(fair.projects[p])))
}

test "wherever the work runs out, a deadlock is only called exact if it has no bystander" {
  (fair, culprits) = chain_among_bystanders(Size(each(1, 2, 5)), u64(each(0..3)))
  var exact = 0, with_bystanders = 0
  for work in 0..1_000_000 by 10_000 {
    found = narrow(fair, fair.every_project(), plenty, work)
    expect culprits.all(project => found.projects.has(project))
    expect not found.is_exact or found.projects == culprits
    exact += Int(found.is_exact)
    with_bystanders += Int(found.projects != culprits)
  }

  expect exact > 0 and with_bystanders > 0
}

test "more work settles a deadlock, however little it took to find" {
  (fair, culprits) = chain_among_bystanders(5, u64(each(0..3)))
  expect narrow(fair, fair.every_project(), each(1, 5_000, 20_000), plenty)
    == Deadlock { projects: culprits, is_exact: true }
}

test "earlier visits don't keep it from scheduling a fair with nothing to spare" {
  fair = tight_fair(u64(each(0..3)), 6, 20, each(0.0, 0.1, 0.5))
  outcome = find(fair, rules.visits_to(fair, fair.every_project()), plenty)
  expect outcome is :scheduled(visits) and rules.check_schedule(fair, visits)
}

test "earlier visits don't change what makes a fair impossible" {
  (fair, culprits) = chain_among_bystanders(3, u64(each(0..3)))
  expect find(fair, rules.visits_to(fair, fair.every_project()), plenty) == exactly(culprits)
}
