// A schedule in the making, which can say quickly who is where.
import ./fair { Fair, Visit }

pub type Board {
  slot_count: Size,
  hosts: List<Size?>,  // For each judge and slot, the project that the judge is at.
  pub readonly by_judge: List<List<Visit>>,
  pub readonly by_project: List<List<Visit>>,
}

pub fn Board.new(fair: Fair) -> Board {
  Board {
    slot_count: fair.slots.size,
    hosts: List.filled(fair.judges.size * fair.slots.size, none),
    by_judge: List.filled(fair.judges.size, List<Visit>()),
    by_project: List.filled(fair.projects.size, List<Visit>()),
  }
}

// Returns the project that the judge visits in the slot.
pub fn Board.host(self, judge: Size, slot: Size) -> Size? { @hosts[judge * @slot_count + slot] }

pub fn Board.workload(self, judge: Size) -> Size { @by_judge[judge].size }

pub fn Board.book(edit self, visit: Visit) {
  require @host(visit.judge, visit.slot) is none

  @hosts[visit.judge * @slot_count + visit.slot] = visit.project
  @by_judge[visit.judge].push(visit)
  @by_project[visit.project].push(visit)
}

pub fn Board.cancel(edit self, visit: Visit) {
  require @host(visit.judge, visit.slot) == visit.project

  @hosts[visit.judge * @slot_count + visit.slot] = none
  @by_judge[visit.judge].retain(other => other != visit)
  @by_project[visit.project].retain(other => other != visit)
}

pub fn Board.visits(self) -> List<Visit> { @by_project.flat_map(visits => visits) }
