// A shortage shows by counting that some projects can't all get their reviews: each visit that they
// could get counts against one of its limits, and those add up to less than the projects need.
part proofs/shortage

import ./fair { Fair, Visit }
import ./rules

pub type Limit =
  | workload(judge: Size)                    // A judge has a maximum.
  | pairing(judge: Size, project: Size)      // A judge reviews a project only once.
  | judge_slot(judge: Size, slot: Size)      // A judge sees one project at a time.
  | project_slot(project: Size, slot: Size)  // A project sees one judge at a time.
  | student_slot(student: Text, slot: Size)  // So does a student, whatever projects they're on.

pub data Shortage { projects: List<Size>, limits: List<Limit> }

pub spec fn counts_against(fair: Fair, limit: Limit, visit: Visit) -> Bool {
  match limit {
    :workload(judge) => visit.judge == judge
    :pairing(judge, project) => visit.judge == judge and visit.project == project
    :judge_slot(judge, slot) => visit.judge == judge and visit.slot == slot
    :project_slot(project, slot) => visit.project == project and visit.slot == slot
    :student_slot(student, slot) => rules.is_on(fair, student, visit.project) and visit.slot == slot
  }
}

spec fn is_limited(fair: Fair, limits: [Limit], visit: Visit) -> Bool {
  any limit in limits { counts_against(fair, limit, visit) }
}

// Every visit that the projects could get counts against one of the limits.
pub spec fn Shortage.is_explained(self, fair: Fair) -> Bool {
  every visit: Visit {
    if @projects.has(visit.project) and rules.is_allowed(fair, visit) {
      is_limited(fair, @limits, visit)
    }
  }
}

pub fn Limit.capacity(self, fair: Fair) -> Size {
  match self {
    :workload(judge) => fair.judges.get(judge)?.max_reviews else 0
    :pairing(_, _) | :judge_slot(_, _) | :project_slot(_, _) | :student_slot(_, _) => 1
  }
}

// Returns the limits that a visit counts against, apart from its students'.
pub fn limits_on(visit: Visit) -> [Limit; 4] {
  [
    :workload(visit.judge),
    :pairing(visit.judge, visit.project),
    :judge_slot(visit.judge, visit.slot),
    :project_slot(visit.project, visit.slot),
  ]
}

pub fn Shortage.needed(self, fair: Fair) -> Int {
  @projects.sum(p => Int(fair.projects[p].reviews))
}

pub fn Shortage.available(self, fair: Fair) -> Int { @limits.sum(limit => limit.capacity(fair)) }

// The projects get only visits that are among the open ones.
pub spec fn stays_within(open: [Visit], projects: [Size], visits: [Visit]) -> Bool {
  every visit in visits {
    if projects.has(visit.project) { open.has(visit) }
  }
}

spec fn is_all_open(fair: Fair, projects: [Size], open: [Visit]) -> Bool {
  every visit: Visit {
    if projects.has(visit.project) and rules.is_allowed(fair, visit) { open.has(visit) }
  }
}

// Checks that this really is a shortage, if the projects can only get the open visits.
pub fn Shortage.holds(self, fair: Fair, open: [Visit]) -> Bool {
  claim if result {
    every project in @projects { project < fair.projects.size }
  }

  claim if result {
    every visits: List<Visit> {
      not (rules.serves(fair, @projects, visits) and stays_within(open, @projects, visits))
    }
  }

  claim if result { rules.need_exactly(fair, @projects, @needed(fair)) }
  claim if result { @available(fair) < @needed(fair) }
  claim if result and is_all_open(fair, @projects, open) {
    @is_explained(fair) and rules.can_get_at_most(fair, @projects, @available(fair))
  }

  var projects = Set<Size>()
  for at, project in @projects {
    invariant every other: Size { projects.has(other) == @projects[..at].has(other) }
    invariant @projects[..at].all_distinct(other => other)

    if project >= fair.projects.size or projects.has(project) { return false }
    projects.add(project)
  }

  if @available(fair) >= @needed(fair) { return false }
  limits = Set.of(@limits)
  for at, visit in open {
    invariant every seen in open[..at] {
      if @projects.has(seen.project) { is_limited(fair, @limits, seen) }
    }

    if not projects.has(visit.project) or limits_on(visit).any(limit => limits.has(limit)) {
      continue
    }

    team = fair.projects[visit.project].students
    if not team.any(student => limits.has(:student_slot(student.name, visit.slot))) { return false }
  }

  prove every visits: List<Visit> {
    if rules.serves(fair, @projects, visits) { not stays_within(open, @projects, visits) }
  } by {
    need_fits_limits(fair, @projects, @limits, visits)
  }

  prove if @is_explained(fair) { rules.can_get_at_most(fair, @projects, @available(fair)) } by {
    limits_bound_reviews(fair, self)
  }

  true
}
