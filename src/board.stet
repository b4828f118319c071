// A schedule in the making, which can say quickly who is where.
part proofs/board

import ./fair { Fair, Visit }
import ./rules
import ./sharing

pub type Board {
  slot_count: Size,
  hosts: List<Size?>,        // For each judge and slot, the project that the judge is at.
  rivals: List<List<Size>>,  // For each project, the others that its students are on.
  pub readonly by_judge: List<List<Visit>>,
  pub readonly by_project: List<List<Visit>>,
}
  // The three tables hold the same visits, each once.
  claim @hosts.size == @by_judge.size * @slot_count
  claim every project, visits in @by_project {
    every visit: Visit {
      visits.count_of(visit) == Int(visit.project == project and @has(visit))
    }
  }

  claim every judge, visits in @by_judge {
    every visit: Visit {
      visits.count_of(visit) == Int(visit.judge == judge and @has(visit))
    }
  }

  claim every visit: Visit {
    if @has(visit) { visit.project < @by_project.size }
  }

  claim every judge, visits in @by_judge {
    visits.size == @by_project.sum(own => rules.workload(own, judge))
  }

pub spec fn Board.has(self, visit: Visit) -> Bool {
  visit.judge < @by_judge.size
    and visit.slot < @slot_count
    and @hosts.get(visit.judge * @slot_count + visit.slot) is some(some(project))
    and project == visit.project
}

// These are the board's visits, in any order.
pub spec fn Board.shows(self, visits: [Visit]) -> Bool {
  opaque
  (every visit: Visit { visits.has(visit) == @has(visit) })
    and (every judge: Size {
      rules.workload(visits, judge) == (@by_judge.get(judge)?.size else 0)
    })
}

pub fn Board.new(fair: Fair) -> Board {
  Board {
    slot_count: fair.slots.size,
    hosts: List.filled(fair.judges.size * fair.slots.size, none),
    rivals: sharing.rivals(fair, fair.every_project()),
    by_judge: List.filled(fair.judges.size, List<Visit>()),
    by_project: List.filled(fair.projects.size, List<Visit>()),
  }
}

// Returns the project that the judge visits in the slot.
pub fn Board.host(self, judge: Size, slot: Size) -> Size? {
  require slot < @slot_count  // A later one would be read from the next judge's slots.
  claim if result is some(project) { @has(Visit { judge, project, slot }) }

  @hosts[judge * @slot_count + slot]
}

pub fn Board.workload(self, judge: Size) -> Size { @by_judge[judge].size }

// Returns the visits that keep this project's students at their other projects.
pub fn Board.rival_visits(self, project: Size) -> List<Visit> {
  claim every visit in result { @has(visit) }

  @rivals[project].flat_map(rival => @by_project[rival])
}

pub fn Board.book(edit self, visit: Visit) {
  require @host(visit.judge, visit.slot) is none
  claim every other: Visit { @has(other) == ((old self).has(other) or other == visit) }

  @hosts[visit.judge * @slot_count + visit.slot] = visit.project
  @by_judge[visit.judge].push(visit)
  @by_project[visit.project].push(visit)
}

pub fn Board.cancel(edit self, visit: Visit) {
  require @host(visit.judge, visit.slot) == visit.project
  claim every other: Visit { @has(other) == ((old self).has(other) and other != visit) }
  claim @workload(visit.judge) == (old self).workload(visit.judge) - 1

  proof removing_one(@by_judge[visit.judge], visit)
  proof removing_one(@by_project[visit.project], visit)
  @hosts[visit.judge * @slot_count + visit.slot] = none
  @by_judge[visit.judge].retain(other => other != visit)
  @by_project[visit.project].retain(other => other != visit)
}

pub fn Board.visits(self) -> List<Visit> {
  claim @shows(result) by { @shows_joined_visits() }

  @by_project.flat_map(visits => visits)
}
