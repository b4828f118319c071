// A schedule in the making, which can say quickly who is where.
part proofs/board

import ./fair { Fair, Visit }
import ./rules
import ./sharing

pub type Board {
  slot_count: Size,
  hosts: List<Size?>,        // For each judge and slot, the project that the judge is at.
  rivals: List<List<Size>>,  // For each project, the others that its students are on.
  pub readonly by_judge: List<List<Visit>>,
  pub readonly by_project: List<List<Visit>>,
}
  // The three tables hold the same visits, each once.
  claim @hosts.size == @by_judge.size * @slot_count
  claim every project, visits in @by_project {
    every visit: Visit {
      visits.count_of(visit) == Int(visit.project == project and @has(visit))
    }
  }

  claim every judge, visits in @by_judge {
    every visit: Visit {
      visits.count_of(visit) == Int(visit.judge == judge and @has(visit))
    }
  }

  claim every visit: Visit {
    if @has(visit) { visit.project < @by_project.size }
  }

  claim every judge, visits in @by_judge {
    visits.size == @by_project.sum(own => rules.workload(own, judge))
  }

pub spec fn Board.has(self, visit: Visit) -> Bool {
  visit.judge < @by_judge.size
    and visit.slot < @slot_count
    and @hosts.get(visit.judge * @slot_count + visit.slot) is some(some(project))
    and project == visit.project
}

// These are the board's visits, in any order.
pub spec fn Board.shows(self, visits: [Visit]) -> Bool {
  opaque
  (every visit: Visit { visits.has(visit) == @has(visit) })
    and (every judge: Size {
      rules.workload(visits, judge) == (@by_judge.get(judge)?.size else 0)
    })
}

pub fn Board.new(fair: Fair) -> Board {
  Board {
    slot_count: fair.slots.size,
    hosts: List.filled(fair.judges.size * fair.slots.size, none),
    rivals: sharing.rivals(fair, fair.every_project()),
    by_judge: List.filled(fair.judges.size, List<Visit>()),
    by_project: List.filled(fair.projects.size, List<Visit>()),
  }
}

// Returns the project that the judge visits in the slot.
pub fn Board.host(self, judge: Size, slot: Size) -> Size? {
  require slot < @slot_count  // A later one would be read from the next judge's slots.
  claim if result is some(project) { @has(Visit { judge, project, slot }) }

  @hosts[judge * @slot_count + slot]
}

pub fn Board.workload(self, judge: Size) -> Size { @by_judge[judge].size }

// Returns the visits that keep this project's students at their other projects.
pub fn Board.rival_visits(self, project: Size) -> List<Visit> {
  claim every visit in result { @has(visit) }

  @rivals[project].flat_map(rival => @by_project[rival])
}

pub fn Board.has_room(self, fair: Fair, visit: Visit) -> Bool {
  claim result
    or @workload(visit.judge) >= fair.judges[visit.judge].max_reviews
    or any other: Visit { @has(other) and rules.clash(fair, visit, other) }

  @workload(visit.judge) < fair.judges[visit.judge].max_reviews
    and @host(visit.judge, visit.slot) is none
    and not @by_project[visit.project].any(other => rules.clashes(fair, visit, other))
    and not @rival_visits(visit.project).any(other => rules.clashes(fair, visit, other))
}

// Returns how many more reviews the project needs.
pub fn Board.missing(self, fair: Fair, project: Size) -> Int {
  fair.projects[project].reviews - @by_project[project].size
}

// Books each of these allowed visits in turn, if it's still needed and there's room for it.
pub fn Board.book_what_fits(edit self, fair: Fair, visits: [Visit]) {
  for visit in visits {
    if @missing(fair, visit.project) > 0 and @has_room(fair, visit) { @book(visit) }
  }
}

pub fn Board.book(edit self, visit: Visit) {
  require @host(visit.judge, visit.slot) is none
  claim every other: Visit { @has(other) == ((old self).has(other) or other == visit) }

  @hosts[visit.judge * @slot_count + visit.slot] = visit.project
  @by_judge[visit.judge].push(visit)
  @by_project[visit.project].push(visit)
}

pub fn Board.cancel(edit self, visit: Visit) {
  require @host(visit.judge, visit.slot) == visit.project
  claim every other: Visit { @has(other) == ((old self).has(other) and other != visit) }
  claim @workload(visit.judge) == (old self).workload(visit.judge) - 1

  proof removing_one(@by_judge[visit.judge], visit)
  proof removing_one(@by_project[visit.project], visit)
  @hosts[visit.judge * @slot_count + visit.slot] = none
  @by_judge[visit.judge].retain(other => other != visit)
  @by_project[visit.project].retain(other => other != visit)
}

pub fn Board.visits(self) -> List<Visit> {
  claim @shows(result) by { @shows_joined_visits() }

  @by_project.flat_map(visits => visits)
}
