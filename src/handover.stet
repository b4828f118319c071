// Gives a stand-in each visit that they can take, earliest first, without cancelling any more.
import ./board { Board }
import ./fair { Earlier, Fair, Visit }
import ./fewest
import ./placer { Placer }
import ./rules

// The try at all the offers together gets one part in this many of the work.
const shortcut_parts = 100

// The schedule is only a proposal. It's decided if each offer that it lacks has been ruled out.
pub data Handed { visits: List<Visit>, is_decided: Bool }

// `wanted` and `offers` have the earlier visits and the handovers that the fair allows, and `found`
// is the schedule to improve.
pub fn search(
  fair: Fair,
  earlier: Earlier,
  wanted: [Visit],
  offers: [Visit],
  found: [Visit],
  work: Int,
) -> Handed {
  turn = work / shortcut_parts
  var best = take_together(fair, earlier, offers, found, turn)
  var is_decided = true, left = work - turn
  for at, offer in offers {
    if best.has(offer) { continue }
    taken = offers[..at].filter(visit => best.has(visit))
    kept = earlier.count_kept(best)
    if is_crowded_out(fair, if kept >= wanted.size { wanted + taken } else { taken }, offer) {
      continue
    }

    if left <= 0 { return Handed { visits: best, is_decided: false } }

    // If these handovers count as earlier visits, a schedule that adds the offer keeps one more.
    goal = wanted + taken + [offer]
    enough = kept + taken.size + 1
    tried = fewest.search(fair, Earlier { visits: Set.of(goal) }, goal, best, edit left, enough)
    best = tried.visits else panic("a schedule is never lost")
    is_decided = is_decided
      and taken.all(visit => best.has(visit))
      and (best.has(offer) or tried.most < enough)
  }

  Handed { visits: best, is_decided }
}

// A search for each offer is slow in a large fair, and most offers only need added visits to make
// way. So this books all that fit beside the kept visits, and has the local search mend the rest.
fn take_together(
  fair: Fair,
  earlier: Earlier,
  offers: [Visit],
  found: [Visit],
  work: Int,
) -> List<Visit> {
  if offers.all(offer => found.has(offer)) { return found }
  var board = Board(fair)
  board.book_what_fits(fair, found.filter(visit => earlier.visits.has(visit)) + offers)
  fitting = offers.filter(offer => board.by_judge[offer.judge].has(offer))
  if fitting.all(offer => found.has(offer)) { return found }

  var placer = Placer(fair, board.visits(), found)
  if not placer.run(fair, work) { return found }
  mended = placer.board.visits()
  is_better = earlier.count_kept(mended) >= earlier.count_kept(found)
    and fitting.count(offer => mended.has(offer)) > fitting.count(offer => found.has(offer))
  if is_better { mended } else { found }
}

// Whether these visits plainly leave no room for the offer, which isn't among them.
fn is_crowded_out(fair: Fair, held: [Visit], offer: Visit) -> Bool {
  held.any(visit => rules.clashes(fair, visit, offer))
    or held.count(visit => visit.judge == offer.judge) >= fair.judges[offer.judge].max_reviews
    or held.count(visit => visit.project == offer.project) >= fair.projects[offer.project].reviews
}
