import ./samples { fair_of, judge, project, visit }

const plenty = 100_000_000

// Returns the schedule that the search decides on. The stand-in is the first judge.
fn decide(
  fair: Fair,
  wanted: [Visit],
  handovers: [Visit],
  found: [Visit],
  work: Int,
) -> Set<Visit> {
  handed = search(fair, Earlier { visits: Set.of(wanted) }, wanted, handovers, found, work)
  expect handed.is_decided
  Set.of(handed.visits)
}

test "it takes no search to see that a project no longer needs the review" {
  fair = fair_of(2, [judge("Zoe", [0], 1), judge("Bob", [1], 1)], [project("Ants", [0, 1], 1)])
  kept = [visit(1, 0, 1)]
  expect decide(fair, kept, [visit(0, 0, 0)], kept, work: 0) == Set.of(kept)
}

test "a handover that would leave no schedule gives way to a later one" {
  projects = [project("Ants", [0], 1), project("Bees", [1], 1)]
  fair = fair_of(2, [judge("Zoe", [0, 1], 1), judge("Bob", [0], 1)], projects)
  found = [visit(1, 0, 0), visit(0, 1, 1)]
  expect decide(fair, [], [visit(0, 0, 0), visit(0, 1, 1)], found, plenty) == Set.of(found)
}

// If Zoe saw Ants in S0, Bob would have to move Bees to see Late.
test "a visit isn't handed over if another would have to be cancelled" {
  projects = [project("Ants", [0, 1], 1), project("Bees", [0, 1], 1), project("Late", [0], 1)]
  fair = fair_of(2, [judge("Zoe", [0, 1], 2), judge("Bob", [0, 1], 2)], projects)
  (kept, handover) = (visit(1, 1, 0), visit(0, 0, 0))
  found = [visit(0, 0, 1), kept, visit(0, 2, 0)]
  expect decide(fair, [kept], [handover], found, plenty) == Set.of(found)
  expect decide(fair, [], [handover], found, plenty).has(handover)
  earlier = Earlier { visits: Set.of([kept]) }
  expect not search(fair, earlier, [kept], [handover], found, 0).is_decided
}

test "if either of two visits can be cancelled, it's the one that's in a handover's way" {
  judges = [judge("Zoe", [0], 1), judge("Bob", [1, 2], 1)]
  fair = fair_of(3, judges, [project("Ants", [0, 1], 1), project("Bees", [0, 2], 1)])
  (wanted, handover) = ([visit(1, 0, 1), visit(1, 1, 2)], visit(0, 0, 0))
  expect decide(fair, wanted, [handover], [wanted[0], visit(0, 1, 0)], plenty)
    == Set.of([handover, wanted[1]])
}

test "handovers that only displace added visits are taken together, with no search" {
  day: List<Size> = [0, 1, 2]
  fair = fair_of(3, [judge("Zoe", day, 3)], day.map(p => project("P{p}", day, 1)))
  handovers = day.map(p => visit(0, p, p))
  found = day.map(p => visit(0, p, (p + 1) % 3))
  expect decide(fair, [], handovers, found, work: 0) == Set.of(handovers)
}
