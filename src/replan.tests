// Compares replans with trying everything, on small random fairs. Like model.tests, this is written
// from the rules in README.md and NOTES.md.
import ./model {
  can_be_evened, draw_earlier, is_refused, is_schedule, may_add, past_of, random_fair,
}
import ./samples { tight_fair, visit }

const plenty = 100_000_000

// Returns the fewest visits that a schedule cancels, or none if there is no schedule. It tries each
// way to give the project a review from the judge `first` or a later one, in a slot from `from` on.
fn fewest_cancelled(
  fair: Fair,
  earlier: Earlier,
  from: Size,
  booked: [Visit],
  project: Size = 0,
  first: Size = 0,
) -> Int? {
  if project == fair.projects.size { return earlier.visits.count(one => not booked.has(one)) }
  if booked.count(one => one.project == project) == fair.projects[project].reviews {
    return fewest_cancelled(fair, earlier, from, booked, project + 1)
  }

  var counts = List<Int>()
  for judge in first..fair.judges.size {
    for slot in from..fair.slots.size {
      next = visit(judge, project, slot)
      if may_add(fair, booked, next)
          and fewest_cancelled(fair, earlier, from, booked + [next], project, judge + 1)
            is some(n) {
        counts.push(n)
      }
    }
  }

  counts.min()
}

// Returns what kind of answer it checked.
fn check_replan(fair: Fair, earlier: Earlier, work: Int) -> Str {
  (from, stood) = past_of(fair, earlier)
  replanned = replan(fair, earlier, work) catch _ {
    expect is_refused(fair, stood)
    return "refused"
  }

  expect not is_refused(fair, stood)
  least = fewest_cancelled(fair, earlier, from, stood)
  visits = match replanned.outcome {
    :scheduled(found) => found
    :short(_) | :deadlocked(_) => {
      expect least is none
      return "impossible"
    }
    :gave_up(_) => return "undecided"
  }

  expect is_schedule(fair, visits) and not can_be_evened(fair, visits, earlier.visits.keys(), from)
  expect Set.of(visits.filter(one => one.slot < from)) == Set.of(stood)
  if not replanned.is_fewest { return "warned" }
  expect least == earlier.visits.count(one => not visits.has(one))
  has_moved = earlier.visits.any(one => may_add(fair, [], one) and not visits.has(one))
  if has_moved { "moved" } else { "kept" }
}

test "every small fair is replanned with the fewest changes, and no warning" {
  has_sharing = each(false, true)
  var counts = Map<Text, Int>()
  for seed in u64(0)..2_000 {
    fair = random_fair(seed, has_sharing)
    counts.increment(check_replan(fair, draw_earlier(fair, seed + 1), plenty))
  }

  expect counts.keys().sorted() == ["impossible", "kept", "moved", "refused"]
  expect counts.all((_, count) => count > 100)
}

test "so is one with nothing to spare, whose schedules are far apart" {
  for seed in u64(0)..150 {
    fair = tight_fair(seed, 4, 4, 0.4)
    earlier = Earlier { ..draw_earlier(fair, seed), now: none }
    expect check_replan(fair, earlier, plenty) is "kept" | "moved"
  }
}

test "wherever the work runs out, what's said is true and no schedule is lost" {
  var warned = 0
  for seed in u64(0)..200 {
    fair = random_fair(seed, false)
    earlier = draw_earlier(fair, seed + 1)
    var was_found = false
    for work in [0, 300, 1_000, 3_000, 10_000, 30_000] {
      kind = check_replan(fair, earlier, work)
      expect not (was_found and kind == "undecided")
      was_found = kind != "undecided"
      warned += Int(kind == "warned")
    }
  }

  expect warned > 20
}
