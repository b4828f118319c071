// Why any prices limit the earlier visits that a schedule keeps.
part of prices

spec fn Prices.due(self, fair: Fair, limit: Limit, visit: Visit) -> Int {
  if shortage.counts_against(fair, limit, visit) { @by_limit.get(limit) else 0 } else { 0 }
}

spec fn Prices.limits_due(self, fair: Fair, visit: Visit) -> Int {
  @by_limit.keys().sum(limit => @due(fair, limit, visit))
}

spec fn Prices.project_due(self, project: Int) -> Int { @by_project.get(project) else 0 }

spec fn Prices.exact_profit(self, fair: Fair, earlier: Earlier, visit: Visit) -> Int {
  reward * Int(earlier.visits.has(visit)) - @project_due(visit.project) - @limits_due(fair, visit)
}

spec fn Prices.gain(self, fair: Fair, earlier: Earlier, visit: Visit) -> Int {
  max(@exact_profit(fair, earlier, visit), 0)
}

spec fn Prices.loss(self, fair: Fair, earlier: Earlier, visit: Visit) -> Int {
  max(-@exact_profit(fair, earlier, visit), 0)
}

spec fn Prices.limits_worth(self, fair: Fair) -> Int {
  @by_limit.keys().sum(limit => @of(limit) * limit.capacity(fair))
}

// What the first `count` projects' reviews pay.
spec fn Prices.projects_worth(self, fair: Fair, count: Int) -> Int {
  if count <= 0 or count > fair.projects.size { return 0 }
  @projects_worth(fair, count - 1) + @project_due(count - 1) * fair.projects[count - 1].reviews
}

// Some of a list's items add up to no more than all of them, if none is below 0.
pub proof fn part_of_sum<T: Exact>(part: [T], whole: [T], f: fn(T) -> Int) {
  require part.all_distinct(item => item)
  require every item in whole { f(item) >= 0 }
  require every item in part { whole.has(item) or f(item) == 0 }
  claim part.sum(f) <= whole.sum(f)

  if part.size > 0 {
    rest = part[..part.size - 1]
    if whole.find(part[part.size - 1]) is some(at) {
      part_of_sum(rest, whole.without(at), f)
    } else {
      part_of_sum(rest, whole, f)
    }
  }
}

proof fn Prices.pays_no_more(self, fair: Fair, visit: Visit, own: [Limit]) {
  require own.all_distinct(limit => limit)
  require every limit in own { shortage.counts_against(fair, limit, visit) }
  claim own.sum(limit => @of(limit)) <= @limits_due(fair, visit)

  part_of_sum(own, @by_limit.keys(), limit => @due(fair, limit, visit))
}

proof fn Prices.limit_is_paid_per_visit(self, fair: Fair, limit: Limit, visits: [Visit]) {
  claim visits.sum(visit => @due(fair, limit, visit))
    == @of(limit) * visits.count(visit => shortage.counts_against(fair, limit, visit))
}

proof fn Prices.limits_bound_dues(self, fair: Fair, visits: [Visit]) {
  require rules.keeps_rules(fair, visits)
  claim visits.sum(visit => @limits_due(fair, visit)) <= @limits_worth(fair)

  limits = @by_limit.keys()
  sum_by_rows_or_columns(
    visits,
    limits,
    (visit, limit) => @due(fair, limit, visit),
    visit => @limits_due(fair, visit),
    limit => visits.sum(visit => @due(fair, limit, visit)),
  )
  prove every limit in limits {
    visits.sum(visit => @due(fair, limit, visit)) <= @of(limit) * limit.capacity(fair)
  } by {
    @limit_is_paid_per_visit(fair, limit, visits)
    shortage.limit_is_kept(fair, limit, visits)
  }
}

spec fn Prices.dues_below(self, visits: [Visit], count: Int) -> Int {
  visits.sum(visit => if visit.project < count { @project_due(visit.project) } else { 0 })
}

proof fn Prices.project_is_paid_per_visit(self, visits: [Visit], project: Int) {
  claim @dues_below(visits, project + 1)
    == @dues_below(visits, project)
      + @project_due(project) * visits.count(visit => visit.project == project)
}

proof fn Prices.projects_fix_dues(self, fair: Fair, visits: [Visit], count: Int) {
  require rules.is_schedule(fair, visits), 0 <= count <= fair.projects.size
  claim @dues_below(visits, count) == @projects_worth(fair, count)

  if count > 0 {
    @projects_fix_dues(fair, visits, count - 1)
    @project_is_paid_per_visit(visits, count - 1)
  }
}

proof fn Prices.earnings_are_shared(self, fair: Fair, earlier: Earlier, visits: [Visit]) {
  require every visit in visits { visit.project < fair.projects.size }
  claim reward * visits.count(visit => earlier.visits.has(visit))
    == visits.sum(visit => @limits_due(fair, visit))
      + @dues_below(visits, fair.projects.size)
      + visits.sum(visit => @gain(fair, earlier, visit))
      - visits.sum(visit => @loss(fair, earlier, visit))
}

proof fn Prices.bound_earnings(
  self,
  fair: Fair,
  earlier: Earlier,
  made: [Visit],
  open: [Visit],
  visits: [Visit],
) {
  require rules.is_schedule(fair, visits), lies_between(made, open, visits)
  require made.all_distinct(visit => visit)
  claim reward * visits.count(visit => earlier.visits.has(visit))
    <= @limits_worth(fair)
      + @projects_worth(fair, fair.projects.size)
      + open.sum(visit => @gain(fair, earlier, visit))
      - made.sum(visit => @loss(fair, earlier, visit))

  @earnings_are_shared(fair, earlier, visits)
  @limits_bound_dues(fair, visits)
  @projects_fix_dues(fair, visits, fair.projects.size)
  part_of_sum(visits, open, visit => @gain(fair, earlier, visit))
  part_of_sum(made, visits, visit => @loss(fair, earlier, visit))
}
