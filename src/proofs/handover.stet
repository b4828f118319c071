// Why a handover that the search rules out can't be had without losing something that comes first.
part of handover

proof fn part_counts_no_more(part: [Visit], whole: [Visit], is_counted: fn(Visit) -> Bool) {
  require part.all_distinct(visit => visit), every visit in part { whole.has(visit) }
  claim part.count(is_counted) <= whole.count(is_counted)

  pigeonhole(part.filter(is_counted), visit => visit, whole.filter(is_counted))
}

pub proof fn schedule_has_room(fair: Fair, visits: [Visit], held: [Visit], handover: Visit) {
  require rules.is_schedule(fair, visits), visits.has(handover), not held.has(handover)
  require held.all_distinct(visit => visit), every visit in held { visits.has(visit) }
  claim has_room(fair, held, handover)

  part_counts_no_more(held + [handover], visits, visit => visit.judge == handover.judge)
  part_counts_no_more(held + [handover], visits, visit => visit.project == handover.project)
  prove every a in visits {
    every b in visits { a == b or not rules.clash(fair, a, b) }
  }
}

proof fn keeps_all_wanted(fair: Fair, earlier: Earlier, wanted: [Visit], visits: [Visit]) {
  require are_wanted(fair, earlier, wanted), rules.is_schedule(fair, visits)
  claim if earlier.kept(visits) >= wanted.size {
    wanted.all_distinct(visit => visit) and (every visit in wanted { visits.has(visit) })
  }

  pigeonhole(visits.filter(visit => earlier.visits.has(visit)), visit => visit, wanted)
}

proof fn handovers_add_to_kept(earlier: Earlier, widened: Earlier, made: [Visit], visits: [Visit]) {
  require made.all_distinct(visit => visit)
  require every visit in made {
    visits.has(visit) and widened.visits.has(visit) and not earlier.visits.has(visit)
  }

  require every visit in visits { widened.visits.has(visit) or not earlier.visits.has(visit) }
  claim widened.kept(visits) >= earlier.kept(visits) + made.size

  extra = visits.filter(visit => widened.visits.has(visit) and not earlier.visits.has(visit))
  pigeonhole(made, visit => visit, extra)
}
