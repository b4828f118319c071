// Why what the searches show about the rest of the day holds for all of it.
part of replan

spec fn is_split(fair: Fair, earlier: Earlier, stood: [Visit], left: Fair) -> Bool {
  past.are_standing(fair, earlier, stood) and past.is_left(fair, earlier, stood, left)
}

proof fn no_replan_exists(fair: Fair, earlier: Earlier, stood: [Visit], left: Fair) {
  require is_split(fair, earlier, stood, left)
  require every rest: List<Visit> { not rules.is_schedule(left, rest) }
  claim every other: List<Visit> { not is_replan(fair, earlier, other) } by {
    if is_replan(fair, earlier, other) {
      past.rest_is_a_schedule(fair, earlier, stood, left, other)
    }
  }
}

proof fn none_cancels_fewer(
  fair: Fair,
  earlier: Earlier,
  stood: [Visit],
  left: Fair,
  most: Int,
  visits: [Visit],
) {
  require is_split(fair, earlier, stood, left), is_replan(fair, earlier, visits)
  require every rest: List<Visit> {
    if rules.is_schedule(left, rest) { earlier.kept(rest) <= most }
  }

  require earlier.kept(visits) >= stood.size + most
  claim every other: List<Visit> {
    if is_replan(fair, earlier, other) { earlier.cancelled(visits) <= earlier.cancelled(other) }
  } by {
    past.rest_is_a_schedule(fair, earlier, stood, left, other)
    kept_or_cancelled(earlier, visits)
    kept_or_cancelled(earlier, other)
  }
}

// The search for handovers turned `found` into `handed`, and `visits` is the whole day with those.
proof fn none_hands_over_earlier(
  fair: Fair,
  earlier: Earlier,
  stood: [Visit],
  left: Fair,
  handovers: [Visit],
  found: [Visit],
  handed: [Visit],
  visits: [Visit],
) {
  require is_split(fair, earlier, stood, left), is_replan(fair, earlier, visits)
  require are_allowed_handovers(fair, earlier, left, handovers)
  require every rest: List<Visit> {
    if handover.keeps_as_many(left, earlier, earlier.kept(found), rest) {
      every at in 0..handovers.size { handover.is_not_missed(handovers, at, handed, rest) }
    }
  }

  require every visit in handed { visits.has(visit) or not earlier.is_fixed(fair, visit) }
  require earlier.kept(visits) >= stood.size + earlier.kept(found)
  claim every other: List<Visit> {
    if is_replan(fair, earlier, other) and earlier.cancelled(other) <= earlier.cancelled(visits) {
      hands_over_as_early(fair, earlier, visits, other)
    }
  } by {
    past.rest_is_a_schedule(fair, earlier, stood, left, other)
    kept_or_cancelled(earlier, visits)
    kept_or_cancelled(earlier, other)
    handovers_decide_the_day(fair, earlier, left, handovers, handed, visits, other)
  }
}

// If handing the timetable over is enough, then that's all that the best schedule does.
proof fn nothing_else_changes(fair: Fair, earlier: Earlier, visits: [Visit]) {
  require is_replan(fair, earlier, visits)
  require every other: List<Visit> {
    if is_replan(fair, earlier, other) {
      earlier.cancelled(visits) <= earlier.cancelled(other)
        and (earlier.cancelled(visits) < earlier.cancelled(other)
          or hands_over_as_early(fair, earlier, visits, other))
    }
  }

  claim every other: List<Visit> {
    if is_replan(fair, earlier, other) and is_only_handed_over(fair, earlier, other) {
      is_only_handed_over(fair, earlier, visits)
    }
  } by {
    handing_over_is_best(fair, earlier, visits, other)
  }
}

proof fn kept_or_cancelled(earlier: Earlier, visits: [Visit]) {
  require visits.all_distinct(visit => visit)
  claim earlier.kept(visits) + earlier.cancelled(visits) == earlier.visits.size

  ours = visits.filter(visit => earlier.visits.has(visit))
  theirs = earlier.visits.keys().filter(visit => visits.has(visit))
  pigeonhole(ours, visit => visit, theirs)
  pigeonhole(theirs, visit => visit, ours)
}

proof fn handovers_decide_the_day(
  fair: Fair,
  earlier: Earlier,
  left: Fair,
  handovers: [Visit],
  handed: [Visit],
  visits: [Visit],
  other: [Visit],
) {
  spec rest = past.to_come(fair, earlier, other)

  require are_allowed_handovers(fair, earlier, left, handovers)
  require past.is_kept(fair, earlier, visits), past.is_kept(fair, earlier, other)
  require every visit in rest { rules.is_allowed(left, visit) }
  require every at in 0..handovers.size { handover.is_not_missed(handovers, at, handed, rest) }
  require every visit in handed { visits.has(visit) or not earlier.is_fixed(fair, visit) }

  claim hands_over_as_early(fair, earlier, visits, other)

  prove every missed in other {
    if earlier.is_handover(fair, missed) and not visits.has(missed) {
      any made in visits {
        earlier.is_handover(fair, made) and made.slot <= missed.slot and not other.has(made)
      }
    }
  } by {
    prove rest.has(missed)
    prove handovers.has(missed)
    if handovers.find(missed) is some(at) {
      prove handover.is_not_missed(handovers, at, handed, rest)
    }
  }
}

// No other schedule cancels as few and hands over as early as one that only hands over.
proof fn handing_over_is_best(fair: Fair, earlier: Earlier, visits: [Visit], other: [Visit]) {
  require rules.is_schedule(fair, visits), rules.is_schedule(fair, other)
  require is_only_handed_over(fair, earlier, other)
  require earlier.cancelled(visits) <= earlier.cancelled(other)
  claim earlier.cancelled(other) <= earlier.cancelled(visits)
  claim if hands_over_as_early(fair, earlier, visits, other) {
    is_only_handed_over(fair, earlier, visits)
  }

  kept_or_cancelled(earlier, visits)
  kept_or_cancelled(earlier, other)
  ours = visits.filter(visit => earlier.visits.has(visit))
  theirs = other.filter(visit => earlier.visits.has(visit))
  pigeonhole(ours, visit => visit, theirs)
  if hands_over_as_early(fair, earlier, visits, other) {
    prove every visit in visits { other.has(visit) } by {
      if not other.has(visit) { handover.schedule_has_room(fair, visits, other, visit) }
    }
  }
}
