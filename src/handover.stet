// Gives a stand-in each visit that they can take, earliest first, without cancelling any more.
import ./fair { Earlier, Fair, Visit }
import ./fewest
import ./rules

// The schedule is only a proposal. It's decided if each offer that it lacks has been ruled out.
pub data Handed { visits: List<Visit>, is_decided: Bool }

// `wanted` and `offers` have the earlier visits and the handovers that the fair allows, and `found`
// is the schedule to improve.
pub fn search(
  fair: Fair,
  earlier: Earlier,
  wanted: [Visit],
  offers: [Visit],
  take found: List<Visit>,
  work: Int,
) -> Handed {
  var best = found, is_decided = true, left = work
  for at, offer in offers {
    if best.has(offer) { continue }
    taken = offers[..at].filter(visit => best.has(visit))
    kept = earlier.count_kept(best)
    if is_crowded_out(fair, if kept >= wanted.size { wanted + taken } else { taken }, offer) {
      continue
    }

    if left <= 0 { return Handed { visits: best, is_decided: false } }

    // If these handovers count as earlier visits, a schedule that adds the offer keeps one more.
    goal = wanted + taken + [offer]
    enough = kept + taken.size + 1
    tried = fewest.search(fair, Earlier { visits: Set.of(goal) }, goal, best, edit left, enough)
    best = tried.visits else panic("a schedule is never lost")
    is_decided = is_decided
      and taken.all(visit => best.has(visit))
      and (best.has(offer) or tried.most < enough)
  }

  Handed { visits: best, is_decided }
}

// Whether these visits plainly leave no room for the offer, which isn't among them.
fn is_crowded_out(fair: Fair, held: [Visit], offer: Visit) -> Bool {
  held.any(visit => rules.clashes(fair, visit, offer))
    or held.count(visit => visit.judge == offer.judge) >= fair.judges[offer.judge].max_reviews
    or held.count(visit => visit.project == offer.project) >= fair.projects[offer.project].reviews
}
