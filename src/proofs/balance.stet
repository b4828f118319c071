// Why a schedule is even once a whole round has moved nothing.
part of balance

spec fn keeps_fixed(fair: Fair, earlier: Earlier, before: Board, after: Board) -> Bool {
  every visit: Visit {
    if before.has(visit) and earlier.is_fixed(fair, visit) { after.has(visit) }
  }
}

spec fn can_take_over(
  fair: Fair,
  earlier: Earlier,
  visits: [Visit],
  visit: Visit,
  other: Visit,
) -> Bool {
  rules.is_allowed(fair, other)
    and other.project == visit.project
    and not earlier.is_fixed(fair, visit)
    and not earlier.is_past(fair, other.slot)
    and rules.workload(visits, other.judge) + 2 <= rules.workload(visits, visit.judge)
    and rules.workload(visits, other.judge) < fair.judges[other.judge].max_reviews
    and (every kept in visits { kept == visit or not rules.clash(fair, other, kept) })
}

spec fn is_settled(fair: Fair, earlier: Earlier, visits: [Visit], visit: Visit) -> Bool {
  every other: Visit { not can_take_over(fair, earlier, visits, visit, other) }
}

// What has to be true of `other`, if it can replace the visit at this position.
proof fn replacement_has_room(fair: Fair, visits: [Visit], at: Int, other: Visit) {
  require 0 <= at < visits.size, other.judge != visits[at].judge
  require rules.keeps_rules(fair, visits.with_item_at(at, other))
  claim rules.is_allowed(fair, other)
  claim rules.workload(visits, other.judge) < fair.judges[other.judge].max_reviews
  claim every kept in visits { kept == visits[at] or not rules.clash(fair, other, kept) }
}

// A round may reorder the visits, so `before` and `after` needn't be the same list.
proof fn settled_is_even(
  fair: Fair,
  earlier: Earlier,
  board: Board,
  before: [Visit],
  after: [Visit],
) {
  require board.shows(before), board.shows(after)
  require every visit in before { is_settled(fair, earlier, before, visit) }
  claim rules.is_even(fair, earlier, after)

  prove every at, visit in after {
    every other: Visit {
      if other.project == visit.project
          and not earlier.is_fixed(fair, visit)
          and not earlier.is_past(fair, other.slot)
          and rules.workload(after, other.judge) + 2 <= rules.workload(after, visit.judge)
          and rules.keeps_rules(fair, after.with_item_at(at, other)) {
        before.has(visit) and can_take_over(fair, earlier, before, visit, other)
      }
    }
  } by {
    replacement_has_room(fair, after, at, other)
  }
}
