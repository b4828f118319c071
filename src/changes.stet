// The difference between an earlier schedule and a new one.
import ./fair { Earlier, Visit, in_order }

pub data Changes { cancelled: List<Visit> = [], added: List<Visit> = [] }

pub fn between(earlier: Earlier, visits: [Visit]) -> Changes {
  claim every visit: Visit {
    result.cancelled.has(visit) == (earlier.visits.has(visit) and not visits.has(visit))
      and result.added.has(visit) == (visits.has(visit) and not earlier.visits.has(visit))
  }

  claim result.cancelled.size == earlier.cancelled(visits)
  claim result.added.size == visits.size - earlier.kept(visits)

  current = Set.of(visits)
  Changes {
    cancelled: in_order(earlier.visits.keys().filter(visit => not current.has(visit))),
    added: in_order(visits.filter(visit => not earlier.visits.has(visit))),
  }
}
