// Evens out the judges' workloads in a finished schedule.
part proofs/balance

import ./board { Board }
import ./fair { Earlier, Fair, Visit }
import ./rules

// The visits as they were when a round began. Only the proof uses them.
type RoundStart = ProofOnly<List<Visit>>

// Moves reviews, one at a time, until none can go to a judge who has at least two fewer. That ends,
// since each move lowers the sum of the workloads' squares. Earlier visits and handovers stay, and
// nothing moves to a past slot.
pub fn balance(fair: Fair, earlier: Earlier, visits: [Visit]) -> List<Visit> {
  claim rules.is_even(fair, earlier, result)
  claim every visit in visits { result.has(visit) or not earlier.is_fixed(fair, visit) }

  var board = Board(fair)
  for at, visit in visits {
    invariant every seen in visits[..at] { board.has(seen) }

    board.book(visit)
  }

  spec first = board
  loop {
    invariant keeps_fixed(fair, earlier, first, board)

    spec before = board.by_project.flat_map(own => own)
    proof board.shows_joined_visits()
    var has_changed = false
    for project in 0..fair.projects.size {
      invariant has_changed or board.shows(before)
      invariant has_changed or every visit in before {
        if visit.project < project { is_settled(fair, earlier, before, visit) }
      }

      if balance_project(fair, earlier, edit board, project, proof_only(before)) {
        has_changed = true
      }
    }

    if not has_changed {
      balanced = board.visits()
      proof settled_is_even(fair, earlier, board, before, balanced)
      return balanced
    }
  }
}

// Returns whether any of the project's reviews was moved.
fn balance_project(
  fair: Fair,
  earlier: Earlier,
  edit board: Board,
  project: Size,
  before: RoundStart,
) -> Bool {
  claim keeps_fixed(fair, earlier, old board, board)
  claim if (old board).shows(before) and not result {
    board.shows(before)
      and (every visit in before {
        visit.project != project or is_settled(fair, earlier, before, visit)
      })
  }

  possible = rules.possible_visits(fair, project)
  booked = copy board.by_project[project]
  proof board.lists_visits_to(project)
  var has_changed = false
  for at, visit in booked {
    invariant if (old board).shows(before) and not has_changed {
      board.shows(before)
        and (every seen in booked[..at] { is_settled(fair, earlier, before, seen) })
    }

    if reassign(fair, earlier, edit board, visit, possible, before) { has_changed = true }
  }

  has_changed
}

// Replaces the visit with one from the least busy judge who can take it, if that's more even.
fn reassign(
  fair: Fair,
  earlier: Earlier,
  edit board: Board,
  visit: Visit,
  possible: [Visit],
  before: RoundStart,
) -> Bool {
  proved require every other: Visit {
    if other.project == visit.project and rules.is_allowed(fair, other) { possible.has(other) }
  }

  claim keeps_fixed(fair, earlier, old board, board)
  claim if (old board).shows(before) and not result {
    board.shows(before) and is_settled(fair, earlier, before, visit)
  }

  if earlier.is_fixed(fair, visit) { return false }
  board.cancel(visit)
  var best = visit
  for at, other in possible {
    invariant best == visit or board.workload(best.judge) < board.workload(visit.judge)
    invariant if (old board).shows(before) and best == visit {
      every seen in possible[..at] { not can_take_over(fair, earlier, before, visit, seen) }
    }

    is_lighter = board.workload(other.judge) < board.workload(best.judge)
    if is_lighter and not earlier.is_past(fair, other.slot) and board.has_room(fair, other) {
      best = other
    }
  }

  board.book(best)
  best != visit
}
