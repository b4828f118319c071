// Why a schedule that keeps the past has, after it, a schedule for what's left.
part of past

pub spec fn to_come(fair: Fair, earlier: Earlier, visits: [Visit]) -> [Visit] {
  visits.filter(visit => not earlier.is_past(fair, visit.slot))
}

proof fn counts_split(
  fair: Fair,
  earlier: Earlier,
  stood: [Visit],
  visits: [Visit],
  is_counted: fn(Visit) -> Bool,
) {
  require are_standing(fair, earlier, stood), is_kept(fair, earlier, visits)
  require visits.all_distinct(visit => visit)
  claim visits.count(is_counted)
    == stood.count(is_counted) + to_come(fair, earlier, visits).count(is_counted)

  gone = visits.filter(visit => earlier.is_past(fair, visit.slot))
  prove is_permutation(gone, stood)
  prove gone.count(is_counted) == stood.count(is_counted)
}

pub proof fn rest_is_a_schedule(
  fair: Fair,
  earlier: Earlier,
  stood: [Visit],
  left: Fair,
  visits: [Visit],
) {
  require are_standing(fair, earlier, stood), is_left(fair, earlier, stood, left)
  require rules.is_schedule(fair, visits), is_kept(fair, earlier, visits)

  spec rest = to_come(fair, earlier, visits)
  claim rules.is_schedule(left, rest)
  claim earlier.kept(visits) <= stood.size + earlier.kept(rest)

  prove visits.all_distinct(visit => visit)
  counts_split(fair, earlier, stood, visits, visit => earlier.visits.has(visit))
  prove every j, judge in left.judges {
    rest.count(visit => visit.judge == j) <= judge.max_reviews
  } by {
    counts_split(fair, earlier, stood, visits, visit => visit.judge == j)
  }

  prove every p in 0..left.projects.size { rules.is_reviewed(left, rest, p) } by {
    counts_split(fair, earlier, stood, visits, visit => visit.project == p)
  }

  prove every a in visits {
    every b in visits { a == b or not rules.clash(fair, a, b) }
  }

  prove every visit in rest { rules.is_allowed(left, visit) } by {
    prove every done in stood { visits.has(done) and done != visit }
    prove every done in stood { not rules.clash(fair, visit, done) }
    prove is_left_of_project(fair, earlier, visit.project, stood, left.projects[visit.project])
  }

  prove every a in rest {
    every b in rest { a == b or not rules.clash(left, a, b) }
  }

  prove rest.all_distinct(visit => visit)
}
