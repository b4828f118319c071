// Decides a fair whose schedule has been handed out, and cancels as few of its visits as it can.
import ./fair { Earlier, Fair, Visit, in_order }
import ./fewest
import ./past
import ./rules
import ./solver { Outcome }

pub data Replanned {
  outcome: Outcome,         // A schedule is for the whole day. Any other outcome is about `left`.
  left: Fair,               // What's left of the fair, after the visits that stand.
  is_fewest: Bool = false,  // Whether it has been shown that no schedule cancels fewer visits.
}

// Fails if the visits that stand break a rule together.
pub fn replan(fair: Fair, earlier: Earlier, work: Int) -> Replanned {
  stood = past.standing(fair, earlier)
  if past.find_breach(fair, stood) is some(breach) { fail breach }
  left = past.what_is_left(fair, earlier, stood)
  wanted = in_order(earlier.visits.keys().filter(visit => rules.check_visit(left, visit)))
  outcome = solver.find(left, wanted, work)
  if outcome is :short(_) | :deadlocked(_) { return Replanned { outcome, left } }
  first: List<Visit>? = if outcome is :scheduled(found) { found } else { none }
  best = fewest.search(left, earlier, wanted, first, work)
  rest = best.visits else return Replanned { outcome, left }
  visits = solver.finish(fair, earlier, stood + rest)
  if not past.check_kept(fair, earlier, visits) { panic("the search's schedule changes the past") }
  is_fewest = earlier.kept(visits) >= stood.size + best.most
  Replanned { outcome: :scheduled(visits), left, is_fewest }
}
