// Compares replans with trying everything, on small random fairs. Like model.tests, this is written
// from the rules in README.md and NOTES.md.
import random
import ./model { can_be_evened, is_schedule, may_add, offers_to, random_fair }
import ./samples { some_of, tight_fair, visit }

const plenty = 100_000_000

// Returns the fewest visits that a schedule cancels, or none if there is no schedule. It tries each
// way to give the project a review from the judge `first` or a later one, in a slot from `from` on.
pub fn fewest_cancelled(
  fair: Fair,
  earlier: Earlier,
  from: Size,
  booked: [Visit],
  project: Size = 0,
  first: Size = 0,
) -> Int? {
  if project == fair.projects.size { return earlier.visits.count(one => not booked.has(one)) }
  if booked.count(one => one.project == project) == fair.projects[project].reviews {
    return fewest_cancelled(fair, earlier, from, booked, project + 1)
  }

  var counts = List<Int>()
  for judge in first..fair.judges.size {
    for slot in from..fair.slots.size {
      next = visit(judge, project, slot)
      if may_add(fair, booked, next)
          and fewest_cancelled(fair, earlier, from, booked + [next], project, judge + 1)
            is some(n) {
        counts.push(n)
      }
    }
  }

  counts.min()
}

// The visits are any at all, or allowed ones, or ones that keep the rules together.
pub fn draw_earlier(fair: Fair, seed: u64) -> Earlier {
  var rng = random.new(seed), visits = List<Visit>()
  var offers = offers_to(fair, fair.every_project())
  rng.shuffle(edit offers)
  is_tidy = rng.chance(0.6)
  for offer in some_of(edit rng, offers, 0.4) {
    is_needed =
      visits.count(one => one.project == offer.project) < fair.projects[offer.project].reviews
    if not is_tidy or (is_needed and may_add(fair, visits, offer)) { visits.push(offer) }
  }

  for _ in 0..rng.below(3) {
    visits.push(visit(rng.below(fair.judges.size), rng.below(fair.projects.size), rng.below(4)))
  }

  now = fair.slots[rng.below(4)].start.plus(1m * rng.below(2))
  Earlier { visits: Set.of(visits), now: if rng.chance(0.5) { now } else { none } }
}

// Returns the first slot that isn't past, and the visits that stand.
pub fn model_past(fair: Fair, earlier: Earlier) -> (Size, List<Visit>) {
  from = Size(fair.slots.count(slot => earlier.now is some(now) and slot.start < now))
  var unlimited = copy fair  // A maximum isn't among the rules that a visit can break by itself.
  for edit judge in unlimited.judges { judge.max_reviews = 1 }
  (from, earlier.visits.keys().filter(one => one.slot < from and may_add(unlimited, [], one)))
}

pub fn is_refused(fair: Fair, stood: [Visit]) -> Bool {
  for at, one in stood {
    reviews = stood.count(other => other.project == one.project)
    if reviews > fair.projects[one.project].reviews or not may_add(fair, stood[..at], one) {
      return true
    }
  }

  false
}

// Returns what kind of answer it checked.
fn check_replan(fair: Fair, earlier: Earlier, work: Int) -> Str {
  (from, stood) = model_past(fair, earlier)
  replanned = replan(fair, earlier, work) catch _ {
    expect is_refused(fair, stood)
    return "refused"
  }

  expect not is_refused(fair, stood)
  least = fewest_cancelled(fair, earlier, from, stood)
  visits = match replanned.outcome {
    :scheduled(found) => found
    :short(_) | :deadlocked(_) => {
      expect least is none
      return "impossible"
    }
    :gave_up(_) => return "undecided"
  }

  expect is_schedule(fair, visits) and not can_be_evened(fair, visits, earlier.visits.keys(), from)
  expect Set.of(visits.filter(one => one.slot < from)) == Set.of(stood)
  if not replanned.is_fewest { return "warned" }
  expect least == earlier.visits.count(one => not visits.has(one))
  has_moved = earlier.visits.any(one => may_add(fair, [], one) and not visits.has(one))
  if has_moved { "moved" } else { "kept" }
}

test "every small fair is replanned with the fewest changes, and no warning" {
  has_sharing = each(false, true)
  var counts = Map<Text, Int>()
  for seed in u64(0)..2_000 {
    fair = random_fair(seed, has_sharing)
    counts.increment(check_replan(fair, draw_earlier(fair, seed + 1), plenty))
  }

  expect counts.keys().sorted() == ["impossible", "kept", "moved", "refused"]
  expect counts.all((_, count) => count > 100)
}

test "so is one with nothing to spare, whose schedules are far apart" {
  for seed in u64(0)..150 {
    fair = tight_fair(seed, 4, 4, 0.4)
    earlier = Earlier { ..draw_earlier(fair, seed), now: none }
    expect check_replan(fair, earlier, plenty) is "kept" | "moved"
  }
}

test "wherever the work runs out, what's said is true and no schedule is lost" {
  var warned = 0
  for seed in u64(0)..200 {
    fair = random_fair(seed, false)
    earlier = draw_earlier(fair, seed + 1)
    var was_found = false
    for work in [0, 300, 1_000, 3_000, 10_000, 30_000] {
      kind = check_replan(fair, earlier, work)
      expect not (was_found and kind == "undecided")
      was_found = kind != "undecided"
      warned += Int(kind == "warned")
    }
  }

  expect warned > 20
}
