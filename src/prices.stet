// Prices show by counting how many earlier visits a schedule can keep at most. Keeping one earns
// `reward`, and each visit pays the price of its project and of the limits that it counts against.
// A schedule can't pay more than the limits allow, or profit by more than all the visits that do.
part proofs/prices

import ./fair { Earlier, Fair, Visit }
import ./rules
import ./shortage { Limit }

pub const reward = 1 << 24

// A project gets exactly its reviews, so its price may be below 0. A limit that isn't here is free.
pub data Prices { by_limit: Map<Limit, Size>, by_project: List<Int> }

// Returns all the limits that a visit counts against.
pub fn limits_on(fair: Fair, visit: Visit) -> List<Limit> {
  claim result.all_distinct(limit => limit)
  claim every limit in result { shortage.counts_against(fair, limit, visit) }

  var limits = copy shortage.limits_on(visit)[..]
  for student in fair.projects[visit.project].students {
    limits.push_unique(:student_slot(student.name, visit.slot))
  }

  limits
}

fn Prices.of(self, limit: Limit) -> Size { @by_limit.get(limit) else 0 }

fn Prices.profit(self, fair: Fair, earlier: Earlier, visit: Visit) -> Int {
  claim result >= @exact_profit(fair, earlier, visit)

  own = limits_on(fair, visit)
  proof @pays_no_more(fair, visit, own)
  earned = if earlier.visits.has(visit) { reward } else { 0 }
  earned - @by_project[visit.project] - own.sum(limit => @of(limit))
}

// This is true of any prices, for the schedules that have all the `made` visits and only open ones.
// Good prices give a low figure.
pub fn Prices.most_kept(self, fair: Fair, earlier: Earlier, made: [Visit], open: [Visit]) -> Int {
  require @by_project.size == fair.projects.size
  claim every visits: List<Visit> {
    if rules.is_schedule(fair, visits) and lies_between(made, open, visits) {
      earlier.kept(visits) <= result
    }
  }

  var total = @by_limit.keys().sum(limit => @of(limit) * limit.capacity(fair))
  for p, project in fair.projects {
    invariant total == @limits_worth(fair) + @projects_worth(fair, p)

    total += @by_project[p] * project.reviews
  }

  spec paid = total
  for at, visit in open {
    invariant total >= paid + open[..at].sum(seen => @gain(fair, earlier, seen))

    total += max(@profit(fair, earlier, visit), 0)
  }

  spec before_losses = total
  forced = Set.of(made).keys()
  for at, visit in forced {
    invariant total >= before_losses - forced[..at].sum(seen => @loss(fair, earlier, seen))

    total += min(@profit(fair, earlier, visit), 0)
  }

  prove every visits: List<Visit> {
    if rules.is_schedule(fair, visits) and lies_between(made, open, visits) {
      reward * earlier.kept(visits) <= total
    }
  } by {
    @bound_earnings(fair, earlier, forced, open, visits)
  }

  total.floor_div(reward)
}

pub spec fn lies_between(made: [Visit], open: [Visit], visits: [Visit]) -> Bool {
  (every visit in made { visits.has(visit) }) and (every visit in visits { open.has(visit) })
}
