// What has already happened on the day of the fair, and what's left to schedule.
import ./fair { Count, Earlier, Fair, Judge, Project, Visit, in_order }
import ./rules

// A rule that the visits which stand break together.
pub type Breach = clash(Visit, Visit) | overworked(judge: Size) | overreviewed(project: Size)

pub spec fn stands(fair: Fair, earlier: Earlier, visit: Visit) -> Bool {
  earlier.visits.has(visit) and earlier.is_past(fair, visit.slot) and rules.is_allowed(fair, visit)
}

// The past slots hold exactly the visits that stand.
pub spec fn is_kept(fair: Fair, earlier: Earlier, visits: [Visit]) -> Bool {
  every visit: Visit {
    if earlier.is_past(fair, visit.slot) { visits.has(visit) == stands(fair, earlier, visit) }
  }
}

pub fn standing(fair: Fair, earlier: Earlier) -> List<Visit> {
  claim every visit: Visit { result.count_of(visit) == Int(stands(fair, earlier, visit)) }

  in_order(earlier.visits.keys().filter(visit => {
    earlier.is_past(fair, visit.slot) and rules.check_visit(fair, visit)
  }))
}

pub fn check_kept(fair: Fair, earlier: Earlier, visits: [Visit]) -> Bool {
  claim result == is_kept(fair, earlier, visits)

  held = visits.filter(visit => earlier.is_past(fair, visit.slot))
  stood = standing(fair, earlier)
  held.all(visit => stood.has(visit)) and stood.all(visit => held.has(visit))
}

pub spec fn Breach.is_in(self, fair: Fair, visits: [Visit]) -> Bool {
  match self {
    :clash(a, b) => any i in 0..visits.size {
      any j in 0..i {
        visits[i] == a and visits[j] == b and rules.clash(fair, a, b)
      }
    }
    :overworked(judge) =>
      judge < fair.judges.size and rules.workload(visits, judge) > fair.judges[judge].max_reviews
    :overreviewed(project) => project < fair.projects.size
      and visits.count(visit => visit.project == project) > fair.projects[project].reviews
  }
}

pub fn find_breach(fair: Fair, stood: [Visit]) -> Breach? {
  claim if result is some(breach) { breach.is_in(fair, stood) }

  for i, visit in stood {
    for other in stood[..i] {
      if rules.clashes(fair, visit, other) { return :clash(visit, other) }
    }
  }

  for j, judge in fair.judges {
    if stood.count(visit => visit.judge == j) > judge.max_reviews { return :overworked(j) }
  }

  for p, project in fair.projects {
    if stood.count(visit => visit.project == p) > project.reviews { return :overreviewed(p) }
  }

  none
}

// Returns the fair with only the reviews still needed, what remains of each maximum, and the slots
// to come. The visits that stand must have no breach.
pub fn what_is_left(fair: Fair, earlier: Earlier, stood: [Visit]) -> Fair {
  var judges = List<Judge>(), projects = List<Project>()
  for j, judge in fair.judges {
    done = stood.count(visit => visit.judge == j)
    judges.push(Judge { ..judge, max_reviews: Count(judge.max_reviews - done) })
  }

  for p, project in fair.projects {
    own = stood.filter(visit => visit.project == p)
    projects.push(Project {
      ..project,
      slots: project.slots.filter(slot => not earlier.is_past(fair, slot)),
      reviews: Count(project.reviews - own.size),
      visitors: project.visitors + own.map(visit => visit.judge),
    })
  }

  Fair { slots: fair.slots, judges, projects }
}
