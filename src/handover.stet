// Gives a stand-in each visit that they can take, earliest first, without cancelling any more.
part proofs/handover

import ./board { Board }
import ./cases { Verdict }
import ./fair { Earlier, Fair, Visit }
import ./fewest
import ./placer { Placer }
import ./rules

// The try at all the handovers together gets one part in this many of the work.
const shortcut_parts = 100

// The schedule is only a proposal. It's decided if each handover that it lacks has been ruled out.
pub data Handed { visits: List<Visit>, is_decided: Bool }

// These are the earlier visits that the fair allows.
pub spec fn are_wanted(fair: Fair, earlier: Earlier, wanted: [Visit]) -> Bool {
  every visit: Visit {
    wanted.has(visit) == (earlier.visits.has(visit) and rules.is_allowed(fair, visit))
  }
}

// If `other` has this handover and `visits` lacks it, there's one before it where it's the reverse.
pub spec fn is_not_missed(handovers: [Visit], at: Int, visits: [Visit], other: [Visit]) -> Bool {
  if 0 <= at < handovers.size and other.has(handovers[at]) and not visits.has(handovers[at]) {
    any before in 0..at {
      visits.has(handovers[before]) and not other.has(handovers[before])
    }
  } else {
    true
  }
}

// The fair has to allow each of the handovers, and `found` is the schedule to improve.
pub fn search(
  fair: Fair,
  earlier: Earlier,
  wanted: [Visit],
  handovers: [Visit],
  found: [Visit],
  work: Int,
) -> Handed {
  proved require are_wanted(fair, earlier, wanted), handovers.all_distinct(handover => handover)
  proved require every handover in handovers { not earlier.visits.has(handover) }
  claim earlier.kept(result.visits) >= earlier.kept(found)
  claim every other: List<Visit> {
    if result.is_decided and keeps_as_many(fair, earlier, earlier.kept(found), other) {
      every at in 0..handovers.size { is_not_missed(handovers, at, result.visits, other) }
    }
  }

  kept = earlier.count_kept(found)
  turn = work / shortcut_parts
  var best = take_together(fair, earlier, handovers, found, turn)
  var is_decided = true, unspent = work - turn
  for at, handover in handovers {
    invariant every other: List<Visit> {
      if is_decided and keeps_as_many(fair, earlier, kept, other) {
        every seen in 0..at { is_not_missed(handovers, seen, best, other) }
      }
    }

    if best.has(handover) { continue }
    taken = handovers[..at].filter(visit => best.has(visit))
    match try_handover(fair, earlier, wanted, kept, taken, handover, best, edit unspent) {
      :served(visits) => best = visits
      :refuted => {}
      :unknown => is_decided = false
    }
  }

  Handed { visits: best, is_decided }
}

pub spec fn keeps_as_many(fair: Fair, earlier: Earlier, kept: Int, other: [Visit]) -> Bool {
  rules.is_schedule(fair, other) and earlier.kept(other) >= kept
}

// Looks for a schedule that keeps this many visits, and has the handover as well as those taken. It
// takes what it does from `work`.
fn try_handover(
  fair: Fair,
  earlier: Earlier,
  wanted: [Visit],
  kept: Int,
  taken: [Visit],
  handover: Visit,
  found: [Visit],
  edit work: Int,
) -> Verdict {
  proved require are_wanted(fair, earlier, wanted), not earlier.visits.has(handover)
  proved require taken.all_distinct(visit => visit), not taken.has(handover)
  proved require every visit in taken { not earlier.visits.has(visit) }
  claim if result is :served(visits) {
    earlier.kept(visits) >= kept
      and visits.has(handover)
      and (every visit in taken { visits.has(visit) })
  }

  claim every other: List<Visit> {
    if result is :refuted and keeps_as_many(fair, earlier, kept, other) and other.has(handover) {
      any visit in taken { not other.has(visit) }
    }
  }

  held = if kept >= wanted.size { wanted + taken } else { copy taken }
  made = taken + [handover]
  prove every other: List<Visit> {
    if keeps_as_many(fair, earlier, kept, other) and (every visit in made { other.has(visit) }) {
      has_room(fair, held, handover)
    }
  } by {
    keeps_all_wanted(fair, earlier, wanted, other)
    schedule_has_room(fair, other, held, handover)
  }

  if not check_room(fair, held, handover) { return :refuted }
  if work <= 0 { return :unknown }

  // If those that are made count as earlier visits, a schedule with this handover keeps one more.
  goal = wanted + made
  widened = Earlier { visits: Set.of(goal) }
  enough = kept + made.size
  prove every other: List<Visit> {
    if keeps_as_many(fair, earlier, kept, other) and (every visit in made { other.has(visit) }) {
      widened.kept(other) >= enough
    }
  } by {
    handovers_add_to_kept(earlier, widened, made, other)
  }

  best = fewest.search(fair, widened, goal, found, edit work, enough)
  if best.most < enough { return :refuted }
  visits = best.visits else panic("a schedule is never lost")
  is_served = earlier.count_kept(visits) >= kept and made.all(visit => visits.has(visit))
  if is_served { :served(visits) } else { :unknown }
}

// A search for each handover is slow in a large fair, and most only need added visits to make way.
// So this books all that fit beside the kept visits, and has the local search mend the rest.
fn take_together(
  fair: Fair,
  earlier: Earlier,
  handovers: [Visit],
  found: [Visit],
  work: Int,
) -> List<Visit> {
  if handovers.all(handover => found.has(handover)) { return found }
  var board = Board(fair)
  board.book_what_fits(fair, found.filter(visit => earlier.visits.has(visit)) + handovers)
  fitting = handovers.filter(handover => board.by_judge[handover.judge].has(handover))
  if fitting.all(handover => found.has(handover)) { return found }

  var placer = Placer(fair, board.visits(), found)
  if not placer.run(fair, work) { return found }
  mended = placer.board.visits()
  is_better = earlier.count_kept(mended) >= earlier.count_kept(found)
    and fitting.count(visit => mended.has(visit)) > fitting.count(visit => found.has(visit))
  if is_better { mended } else { found }
}

// The handover could be booked beside these visits, and its project would still need it.
pub spec fn has_room(fair: Fair, held: [Visit], handover: Visit) -> Bool {
  handover.judge < fair.judges.size
    and handover.project < fair.projects.size
    and (every visit in held { not rules.clash(fair, visit, handover) })
    and rules.workload(held, handover.judge) < fair.judges[handover.judge].max_reviews
    and held.count(visit => visit.project == handover.project)
      < fair.projects[handover.project].reviews
}

fn check_room(fair: Fair, held: [Visit], handover: Visit) -> Bool {
  claim result == has_room(fair, held, handover)

  held.count(visit => visit.judge == handover.judge) < fair.judges[handover.judge].max_reviews
    and held.count(visit => visit.project == handover.project)
      < fair.projects[handover.project].reviews
    and not held.any(visit => rules.clashes(fair, visit, handover))
}
