// Why a shortage rules out every schedule.
part of shortage

// Two visits that count against the same limit of one would clash.
pub proof fn limit_is_kept(fair: Fair, limit: Limit, visits: [Visit]) {
  require rules.keeps_rules(fair, visits)
  claim visits.count(visit => counts_against(fair, limit, visit)) <= limit.capacity(fair)
}

proof fn limits_are_kept(fair: Fair, limits: [Limit], visits: [Visit]) {
  require rules.keeps_rules(fair, visits)
  claim visits.count(visit => is_limited(fair, limits, visit))
    <= limits.sum(limit => limit.capacity(fair))

  if limits.size > 0 {
    limits_are_kept(fair, limits[..limits.size - 1], visits)
    limit_is_kept(fair, limits[limits.size - 1], visits)
  }
}

proof fn needs_are_met(fair: Fair, projects: [Size], visits: [Visit]) {
  require projects.all_distinct(project => project)
  require every project in projects { rules.is_reviewed(fair, visits, project) }
  claim visits.count(visit => projects.has(visit.project))
    >= projects.sum(p => Int(fair.projects[p].reviews))

  if projects.size > 0 { needs_are_met(fair, projects[..projects.size - 1], visits) }
}

// If all of the projects' visits count against the limits, then the limits cover what they need.
proof fn need_fits_limits(fair: Fair, projects: [Size], limits: [Limit], visits: [Visit]) {
  require projects.all_distinct(project => project), rules.serves(fair, projects, visits)
  claim if (every visit in visits {
    if projects.has(visit.project) { is_limited(fair, limits, visit) }
  }) {
    projects.sum(p => Int(fair.projects[p].reviews)) <= limits.sum(limit => limit.capacity(fair))
  }

  needs_are_met(fair, projects, visits)
  limits_are_kept(fair, limits, visits)
}

proof fn limits_bound_reviews(fair: Fair, found: Shortage) {
  require found.is_explained(fair)
  claim rules.can_get_at_most(fair, found.projects, found.limits.sum(limit => limit.capacity(fair)))

  prove every visits: List<Visit> {
    if rules.keeps_rules(fair, visits) {
      visits.count(visit => found.projects.has(visit.project))
        <= found.limits.sum(limit => limit.capacity(fair))
    }
  } by {
    limits_are_kept(fair, found.limits, visits)
  }
}
