// Decides a fair whose schedule has been handed out, and cancels as few of its visits as it can.
import ./fair { Earlier, Fair, Visit, in_order }
import ./rules
import ./solver { Outcome }

// It's only the fewest once it has been shown that no schedule cancels fewer visits.
pub data Replanned { outcome: Outcome, is_fewest: Bool = false }

pub fn replan(fair: Fair, earlier: Earlier, work: Int) -> Replanned {
  claim if result.outcome is :scheduled(visits) {
    rules.is_schedule(fair, visits) and rules.is_even(fair, earlier, visits)
  }

  claim result.outcome.is_explained(fair)
  claim if result.outcome.is_impossible() {
    every visits: List<Visit> { not rules.is_schedule(fair, visits) }
  }

  wanted = in_order(earlier.visits.keys().filter(visit => rules.check_visit(fair, visit)))
  outcome = solver.find(fair, wanted, work)
  :scheduled(found) = outcome else return Replanned { outcome }
  visits = solver.finish(fair, earlier, found)
  Replanned { outcome: :scheduled(visits), is_fewest: earlier.kept(visits) >= wanted.size }
}
