// What has already happened on the day of the fair, and what's left to schedule.
part proofs/past

import ./fair { Count, Earlier, Fair, Judge, Project, Visit }
import ./rules

// A rule that the visits which stand break together.
pub type Breach = clash(Visit, Visit) | overworked(judge: Size) | overreviewed(project: Size)

pub spec fn stands(fair: Fair, earlier: Earlier, visit: Visit) -> Bool {
  earlier.visits.has(visit) and earlier.is_past(fair, visit.slot) and rules.is_allowed(fair, visit)
}

// The past slots hold exactly the visits that stand.
pub spec fn is_kept(fair: Fair, earlier: Earlier, visits: [Visit]) -> Bool {
  every visit: Visit {
    if earlier.is_past(fair, visit.slot) { visits.has(visit) == stands(fair, earlier, visit) }
  }
}

pub spec fn are_standing(fair: Fair, earlier: Earlier, stood: [Visit]) -> Bool {
  stood.all_distinct(visit => visit)
    and (every visit: Visit { stood.has(visit) == stands(fair, earlier, visit) })
}

pub fn standing(fair: Fair, earlier: Earlier) -> List<Visit> {
  claim are_standing(fair, earlier, result)

  earlier.visits.keys().filter(visit => {
    earlier.is_past(fair, visit.slot) and rules.check_visit(fair, visit)
  })
}

pub fn check_kept(fair: Fair, earlier: Earlier, visits: [Visit]) -> Bool {
  claim result == is_kept(fair, earlier, visits)

  held = visits.filter(visit => earlier.is_past(fair, visit.slot))
  stood = standing(fair, earlier)
  held.all(visit => stood.has(visit)) and stood.all(visit => held.has(visit))
}

pub spec fn Breach.is_in(self, fair: Fair, visits: [Visit]) -> Bool {
  match self {
    :clash(a, b) => any i in 0..visits.size {
      any j in 0..i {
        visits[i] == a and visits[j] == b and rules.clash(fair, a, b)
      }
    }
    :overworked(judge) =>
      judge < fair.judges.size and rules.workload(visits, judge) > fair.judges[judge].max_reviews
    :overreviewed(project) => project < fair.projects.size
      and visits.count(visit => visit.project == project) > fair.projects[project].reviews
  }
}

// The visits break no rule together, and give no project too many reviews.
pub spec fn fit_together(fair: Fair, visits: [Visit]) -> Bool {
  rules.keeps_rules(fair, visits)
    and (every p, project in fair.projects {
      visits.count(visit => visit.project == p) <= project.reviews
    })
}

pub fn find_breach(fair: Fair, stood: [Visit]) -> Breach? {
  proved require every visit in stood { rules.is_allowed(fair, visit) }
  claim (result is none) == fit_together(fair, stood)
  claim if result is some(breach) { breach.is_in(fair, stood) }

  for i, visit in stood {
    for other in stood[..i] {
      if rules.clashes(fair, visit, other) { return :clash(visit, other) }
    }
  }

  for j, judge in fair.judges {
    if stood.count(visit => visit.judge == j) > judge.max_reviews { return :overworked(j) }
  }

  for p, project in fair.projects {
    if stood.count(visit => visit.project == p) > project.reviews { return :overreviewed(p) }
  }

  none
}

spec fn is_left_of_judge(
  fair: Fair,
  earlier: Earlier,
  j: Int,
  stood: [Visit],
  left: Judge,
) -> Bool {
  whole = fair.judges.get(j) else return false
  left == Judge { ..whole, slots: left.slots, max_reviews: left.max_reviews }
    and left.max_reviews == whole.max_reviews - rules.workload(stood, j)
    and (every slot: Size {
      left.slots.has(slot) == (whole.slots.has(slot) and not earlier.is_past(fair, slot))
    })
}

spec fn is_left_of_project(
  fair: Fair,
  earlier: Earlier,
  p: Int,
  stood: [Visit],
  left: Project,
) -> Bool {
  whole = fair.projects.get(p) else return false
  (left.name, left.subject, left.students) == (whole.name, whole.subject, whole.students)
    and left.reviews == whole.reviews - stood.count(visit => visit.project == p)
    and (every slot: Size {
      left.slots.has(slot) == (whole.slots.has(slot) and not earlier.is_past(fair, slot))
    })
    and (every judge: Size {
      left.visitors.has(judge)
        == (whole.visitors.has(judge)
          or any visit in stood { visit.project == p and visit.judge == judge })
    })
}

// `left` has only the reviews still needed, what remains of each maximum, and the slots to come.
pub spec fn is_left(fair: Fair, earlier: Earlier, stood: [Visit], left: Fair) -> Bool {
  left.slots == fair.slots
    and left.judges.size == fair.judges.size
    and left.projects.size == fair.projects.size
    and (every j, judge in left.judges { is_left_of_judge(fair, earlier, j, stood, judge) })
    and (every p, project in left.projects { is_left_of_project(fair, earlier, p, stood, project) })
}

pub fn what_is_left(fair: Fair, earlier: Earlier, stood: [Visit]) -> Fair {
  proved require fit_together(fair, stood)
  claim is_left(fair, earlier, stood, result)

  var judges = List<Judge>(), projects = List<Project>()
  for j, judge in fair.judges {
    invariant judges.size == j
      and every at, seen in judges { is_left_of_judge(fair, earlier, at, stood, seen) }

    done = stood.count(visit => visit.judge == j)
    judges.push(Judge {
      ..judge,
      slots: judge.slots.filter(slot => not earlier.is_past(fair, slot)),
      max_reviews: Count(judge.max_reviews - done),
    })
  }

  for p, project in fair.projects {
    invariant projects.size == p
      and every at, seen in projects { is_left_of_project(fair, earlier, at, stood, seen) }

    own = stood.filter(visit => visit.project == p)
    projects.push(Project {
      ..project,
      slots: project.slots.filter(slot => not earlier.is_past(fair, slot)),
      reviews: Count(project.reviews - own.size),
      visitors: project.visitors + own.map(visit => visit.judge),
    })
  }

  Fair { slots: fair.slots, judges, projects }
}
