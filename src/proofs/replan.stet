// Why what the searches show about the rest of the day holds for all of it.
part of replan

proof fn kept_or_cancelled(earlier: Earlier, visits: [Visit]) {
  require visits.all_distinct(visit => visit)
  claim earlier.kept(visits) + earlier.cancelled(visits) == earlier.visits.size

  ours = visits.filter(visit => earlier.visits.has(visit))
  theirs = earlier.visits.keys().filter(visit => visits.has(visit))
  pigeonhole(ours, visit => visit, theirs)
  pigeonhole(theirs, visit => visit, ours)
}

proof fn handovers_decide_the_day(
  fair: Fair,
  earlier: Earlier,
  left: Fair,
  handovers: [Visit],
  handed: [Visit],
  visits: [Visit],
  other: [Visit],
) {
  spec rest = past.to_come(fair, earlier, other)

  require are_allowed_handovers(fair, earlier, left, handovers)
  require past.is_kept(fair, earlier, visits), past.is_kept(fair, earlier, other)
  require every visit in rest { rules.is_allowed(left, visit) }
  require every at in 0..handovers.size { handover.is_not_missed(handovers, at, handed, rest) }
  require every visit in handed { visits.has(visit) or not earlier.is_fixed(fair, visit) }

  claim hands_over_as_early(fair, earlier, visits, other)

  prove every missed in other {
    if earlier.is_handover(fair, missed) and not visits.has(missed) {
      any made in visits {
        earlier.is_handover(fair, made) and made.slot <= missed.slot and not other.has(made)
      }
    }
  } by {
    prove rest.has(missed)
    prove handovers.has(missed)
    if handovers.find(missed) is some(at) {
      prove handover.is_not_missed(handovers, at, handed, rest)
    }
  }
}

// No other schedule cancels as few and hands over as early as one that only hands over.
proof fn handing_over_is_best(fair: Fair, earlier: Earlier, visits: [Visit], other: [Visit]) {
  require rules.is_schedule(fair, visits), rules.is_schedule(fair, other)
  require is_only_handed_over(fair, earlier, other)
  require earlier.cancelled(visits) <= earlier.cancelled(other)
  claim earlier.cancelled(other) <= earlier.cancelled(visits)
  claim if hands_over_as_early(fair, earlier, visits, other) {
    is_only_handed_over(fair, earlier, visits)
  }

  kept_or_cancelled(earlier, visits)
  kept_or_cancelled(earlier, other)
  ours = visits.filter(visit => earlier.visits.has(visit))
  theirs = other.filter(visit => earlier.visits.has(visit))
  pigeonhole(ours, visit => visit, theirs)
  if hands_over_as_early(fair, earlier, visits, other) {
    prove every visit in visits { other.has(visit) } by {
      if not other.has(visit) { handover.schedule_has_room(fair, visits, other, visit) }
    }
  }
}
