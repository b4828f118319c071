// Compares replans with trying everything, on small random fairs. Like model.tests, this is written
// from the rules in README.md and NOTES.md.
import ./fair { Count, Judge, StandIn }
import ./model {
  can_be_evened, draw_earlier, draw_stand_in, handovers_of, is_refused, is_schedule, may_add,
  past_of, random_fair,
}
import ./samples { part_day_fair, tight_fair, visit }

const plenty = 100_000_000

// Lower is better: the visits that are cancelled, then whether each handover is missed, in order.
type Rank = (Int, List<Bool>)

fn rank(fair: Fair, earlier: Earlier, visits: [Visit]) -> Rank {
  missed = handovers_of(fair, earlier).map(one => not visits.has(one))
  (earlier.visits.count(one => not visits.has(one)), missed)
}

// Returns the best rank of any schedule, or none if there is no schedule. It tries each way to give
// the project a review from the judge `first` or a later one, in a slot from `from` on.
fn best_rank(
  fair: Fair,
  earlier: Earlier,
  from: Size,
  booked: [Visit],
  project: Size = 0,
  first: Size = 0,
) -> Rank? {
  if project == fair.projects.size { return rank(fair, earlier, booked) }
  if booked.count(one => one.project == project) == fair.projects[project].reviews {
    return best_rank(fair, earlier, from, booked, project + 1)
  }

  var ranks = List<Rank>()
  for judge in first..fair.judges.size {
    for slot in from..fair.slots.size {
      next = visit(judge, project, slot)
      if may_add(fair, booked, next)
          and best_rank(fair, earlier, from, booked + [next], project, judge + 1) is some(best) {
        ranks.push(best)
      }
    }
  }

  ranks.min()
}

// Returns what kind of answer it checked.
fn check_replan(fair: Fair, earlier: Earlier, work: Int) -> Str {
  (from, stood) = past_of(fair, earlier)
  replanned = replan(fair, earlier, work) catch _ {
    expect is_refused(fair, stood)
    return "refused"
  }

  expect not is_refused(fair, stood)
  least = best_rank(fair, earlier, from, stood)
  visits = match replanned.outcome {
    :scheduled(found) => found
    :short(_) | :deadlocked(_) => {
      expect least is none
      return "impossible"
    }
    :gave_up(_) => return "undecided"
  }

  fixed = earlier.visits.keys() + handovers_of(fair, earlier)
  expect is_schedule(fair, visits) and not can_be_evened(fair, visits, fixed, from)
  expect Set.of(visits.filter(one => one.slot < from)) == Set.of(stood)
  if not replanned.is_fewest { return "warned" }
  expect least == rank(fair, earlier, visits)
  has_moved = earlier.visits.any(one => may_add(fair, [], one) and not visits.has(one))
  if has_moved { "moved" } else { "kept" }
}

test "every small fair is replanned with the fewest changes, and no warning" {
  has_sharing = each(false, true)
  var counts = Map<Text, Int>()
  for seed in u64(0)..2_000 {
    fair = random_fair(seed, has_sharing)
    counts.increment(check_replan(fair, draw_earlier(fair, seed + 1), plenty))
  }

  expect counts.keys().sorted() == ["impossible", "kept", "moved", "refused"]
  expect counts.all((_, count) => count > 100)
}

test "a fair whose schedules are far apart is replanned with the fewest changes, and no warning" {
  for seed in u64(0)..150 {
    fair = tight_fair(seed, 4, 4, 0.4)
    earlier = Earlier { ..draw_earlier(fair, seed), now: none }
    expect check_replan(fair, earlier, plenty) is "kept" | "moved"
  }
}

test "wherever the work runs out, what's said is true and no schedule is lost" {
  has_stand_in = each(false, true)
  var warned = 0
  for seed in u64(0)..200 {
    var fair = random_fair(seed, false)
    earlier = if has_stand_in {
      draw_stand_in(edit fair, seed + 1)
    } else {
      draw_earlier(fair, seed + 1)
    }

    var was_found = false
    for work in [0, 300, 1_000, 3_000, 10_000, 30_000] {
      kind = check_replan(fair, earlier, work)
      expect not (was_found and kind == "undecided")
      was_found = kind != "undecided"
      warned += Int(kind == "warned")
    }
  }

  expect warned > 20
}

test "a stand-in gets the earliest visits that any schedule with the fewest changes allows" {
  has_sharing = each(false, true)
  var counts = Map<Text, Int>()
  for seed in u64(0)..2_000 {
    var fair = random_fair(seed, has_sharing)
    earlier = draw_stand_in(edit fair, seed + 1)
    counts.increment(check_replan(fair, earlier, plenty))
  }

  expect counts.keys().sorted() == ["impossible", "kept", "moved", "refused"]
  expect counts.all((_, count) => count > 50)
}

// The stand-in knows every subject, so others' projects compete for their time.
test "a stand-in gets the earliest visits in a tight fair, where a second judge may lose a slot" {
  var scheduled = 0
  for seed in u64(0)..300 {
    var fair = tight_fair(seed, 3, 4, 0.5)
    subjects = fair.projects.map(one => one.subject)
    fair.judges.push(Judge { name: "Zoe", subjects, slots: [0, 1, 2], max_reviews: 3 })
    earlier = Earlier { ..draw_stand_in(edit fair, seed), now: none }
    if seed % 2 == 0 { _ = fair.judges[3].slots.pop() }
    kind = check_replan(fair, earlier, plenty)
    expect kind is "kept" | "moved" | "impossible"
    scheduled += Int(kind != "impossible")
  }

  expect scheduled > 100
}

test "a judge's double takes all their visits and nothing else changes, at any effort" (seed: u64) {
  var fair = tight_fair(seed, 4, 6, 0.5)
  :scheduled(before) = solver.solve(fair, plenty) else panic("it's built around a schedule")
  fair.judges.push(Judge { ..fair.judges[0], name: "Zoe" })
  fair.judges.push(Judge { ..fair.judges[0], name: "Idle" })
  fair.judges[0].slots = []
  earlier = Earlier { visits: Set.of(before), stand_in: StandIn { old_judge: 0, new_judge: 6 } }
  replanned = replan(fair, earlier, each(0, plenty))
  after = before.map(one => if one.judge == 0 { Visit { ..one, judge: 6 } } else { one })
  expect replanned.outcome is :scheduled(visits) and in_order(visits) == in_order(after)
  expect replanned.is_fewest
}

test "lowering each maximum to the judge's slots to come brings no shortage to light" {
  var short = 0
  for seed in u64(0)..1_000 {
    fair = part_day_fair(seed, Size(2 + seed % 5))
    earlier = draw_earlier(fair, seed + 1)
    (from, stood) = past_of(fair, earlier)
    if is_refused(fair, stood) { continue }
    var lowered = copy fair
    for j, edit judge in lowered.judges {
      most = stood.count(one => one.judge == j) + judge.slots.count(slot => slot >= from)
      judge.max_reviews = Count(min(judge.max_reviews, most))
    }

    is_short = replan(fair, earlier, 0).outcome is :short(_)
    expect is_short == (replan(lowered, earlier, 0).outcome is :short(_))
    short += Int(is_short)
  }

  expect 200 < short < 800
}
