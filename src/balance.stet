// Evens out the judges' workloads in a finished schedule.
import ./board { Board }
import ./fair { Fair, Visit }
import ./rules

// Hands reviews over, one at a time, until none can go to a judge who has at least two fewer. That
// ends, since each handover lowers the sum of the workloads' squares.
pub fn balance(fair: Fair, visits: [Visit]) -> List<Visit> {
  var board = Board(fair)
  for visit in visits { board.book(visit) }
  loop {
    var has_changed = false
    for project in fair.every_project() {
      possible = rules.possible_visits(fair, project)
      for visit in copy board.by_project[project] {
        if hand_over(fair, edit board, visit, possible) { has_changed = true }
      }
    }

    if not has_changed { return board.visits() }
  }
}

// Replaces the visit with one from the least busy judge who can take it, if that's more even.
fn hand_over(fair: Fair, edit board: Board, visit: Visit, possible: [Visit]) -> Bool {
  board.cancel(visit)
  var best = visit
  for other in possible {
    is_lighter = board.workload(other.judge) < board.workload(best.judge)
    if is_lighter and has_room(fair, board, other) { best = other }
  }

  board.book(best)
  best != visit
}

fn has_room(fair: Fair, board: Board, visit: Visit) -> Bool {
  board.workload(visit.judge) < fair.judges[visit.judge].max_reviews
    and board.host(visit.judge, visit.slot) is none
    and not board.by_project[visit.project].any(other => rules.clashes(visit, other))
}
