// Decides a fair whose schedule has been handed out, and cancels as few of its visits as it can.
// Here and in the searches that it calls:
// - `earlier` is the schedule that was handed out, with the time and any stand-in.
// - `stood` has its past visits that stand, and `left` is what's left of the fair after them.
// - `wanted` has the earlier visits that `left` allows, which are the ones to try to keep.
// - `handovers` has the stand-in's copies of the absent judge's visits, where `left` allows them.
// - `work` and `unspent` measure effort.
part proofs/replan

import ./fair { Earlier, Fair, Visit, are_by_time, in_order }
import ./fewest
import ./handover
import ./past
import ./rules
import ./solver { Outcome }

pub data Replanned {
  outcome: Outcome,  // A schedule is for the whole day. Any other outcome is about `left`.
  left: Fair,        // What's left of the fair, after the visits that stand.
  // Whether it has been shown that no schedule cancels fewer visits, and no handover was missed.
  is_fewest: Bool = false,
}

// A schedule that keeps all the rules, and whose past slots hold exactly the visits that stand.
spec fn is_replan(fair: Fair, earlier: Earlier, visits: [Visit]) -> Bool {
  rules.is_schedule(fair, visits) and past.is_kept(fair, earlier, visits)
}

// For each handover that only `other` has, `visits` has one that's no later, which `other` lacks.
spec fn hands_over_as_early(fair: Fair, earlier: Earlier, visits: [Visit], other: [Visit]) -> Bool {
  every missed in other {
    if earlier.is_handover(fair, missed) and not visits.has(missed) {
      any made in visits {
        earlier.is_handover(fair, made) and made.slot <= missed.slot and not other.has(made)
      }
    }
  }
}

// The stand-in has all that the old judge can't attend, each earlier visit that's still allowed is
// as it was, and there's nothing else.
spec fn is_only_handed_over(fair: Fair, earlier: Earlier, visits: [Visit]) -> Bool {
  every visit: Visit {
    visits.has(visit)
      == (earlier.is_handover(fair, visit)
        or (earlier.visits.has(visit) and rules.is_allowed(fair, visit)))
  }
}

// Finding a schedule may take about this much work, and so may cancelling fewer visits, and handing
// more over.
pub fn replan(fair: Fair, earlier: Earlier, work: Int) -> Replanned {
  // It only refuses a past whose visits break a rule together.
  claim fails == not past.fit_together(fair, past.standing(fair, earlier))
  claim if succeeds and result.outcome is :scheduled(visits) {
    is_replan(fair, earlier, visits) and rules.is_even(fair, earlier, visits)
  }

  claim if succeeds and result.outcome is :scheduled(visits) and result.is_fewest {
    every other: List<Visit> {
      if is_replan(fair, earlier, other) { earlier.cancelled(visits) <= earlier.cancelled(other) }
    }
  }

  // A handover is only missed for the sake of a kept visit, or of a handover that's no later.
  claim if succeeds and result.outcome is :scheduled(visits) and result.is_fewest {
    every other: List<Visit> {
      if is_replan(fair, earlier, other) and earlier.cancelled(other) <= earlier.cancelled(visits) {
        hands_over_as_early(fair, earlier, visits, other)
      }
    }
  }

  // If handing the timetable over is enough, nobody else's day changes.
  claim if succeeds and result.outcome is :scheduled(visits) and result.is_fewest {
    every other: List<Visit> {
      if is_replan(fair, earlier, other) and is_only_handed_over(fair, earlier, other) {
        is_only_handed_over(fair, earlier, visits)
      }
    }
  }

  // No visit that isn't past can make a fair impossible, and the figures are true of what's left.
  claim if succeeds and result.outcome.is_impossible() {
    every visits: List<Visit> { not is_replan(fair, earlier, visits) }
  }

  claim if succeeds {
    past.is_left(fair, earlier, past.standing(fair, earlier), result.left)
      and result.outcome.is_explained(result.left)
  }

  // A schedule that was found is never lost.
  claim if succeeds and solver.find returned :scheduled(_) { result.outcome is :scheduled(_) }

  stood = past.standing(fair, earlier)
  if past.find_breach(fair, stood) is some(breach) { fail breach }
  left = past.what_is_left(fair, earlier, stood)
  wanted = in_order(earlier.visits.keys().filter(visit => rules.check_visit(left, visit)))
  handovers = allowed_handovers(fair, earlier, left)

  // First find any schedule for what's left.
  outcome = solver.find(left, wanted, work, handovers)
  if outcome is :short(_) | :deadlocked(_) {
    proof no_replan_exists(fair, earlier, stood, left)
    return Replanned { outcome, left }
  }

  // Then keep the most visits. Even if the first search gave up, this one may find a schedule.
  first: List<Visit>? = if outcome is :scheduled(found) { found } else { none }
  var unspent = work
  best = fewest.search(left, earlier, wanted, first, edit unspent, enough: wanted.size)
  rest = best.visits else return Replanned { outcome, left }

  // Last, hand over all that can be without cancelling more, and put the past back.
  handed = handover.search(left, earlier, wanted, handovers, rest, work)
  spec proposed = handed.visits
  visits = solver.finish(fair, earlier, stood + handed.visits)
  if not past.check_kept(fair, earlier, visits) { panic("the search's schedule changes the past") }
  is_fewest = handed.is_decided and earlier.count_kept(visits) >= stood.size + best.most
  if is_fewest {
    proof none_cancels_fewer(fair, earlier, stood, left, best.most, visits)
    proof none_hands_over_earlier(fair, earlier, stood, left, handovers, rest, proposed, visits)
    proof nothing_else_changes(fair, earlier, visits)
  }

  Replanned { outcome: :scheduled(visits), left, is_fewest }
}

// These are the handovers that what's left of the fair allows, earliest first.
spec fn are_allowed_handovers(
  fair: Fair,
  earlier: Earlier,
  left: Fair,
  handovers: [Visit],
) -> Bool {
  are_by_time(handovers)
    and (every visit: Visit {
      handovers.has(visit) == (earlier.is_handover(fair, visit) and rules.is_allowed(left, visit))
    })
}

fn allowed_handovers(fair: Fair, earlier: Earlier, left: Fair) -> List<Visit> {
  claim are_allowed_handovers(fair, earlier, left, result) and result.all_distinct(visit => visit)

  earlier.handovers(fair).filter(visit => rules.check_visit(left, visit))
}
