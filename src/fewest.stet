// Looks for the schedule that keeps the most earlier visits. Like the complete search, it splits
// the possibilities by whether some visit is made. In each case the market's shares suggest a
// schedule, and its prices limit what any could keep. Cases that can't do better are dropped.
import ./cases { Case }
import ./fair { Earlier, Fair, Visit }
import ./market { Market, Share }
import ./placer { Placer }
import ./prices
import ./rules

// The work that a case takes, and that each possible visit adds to a case and to a check of prices.
const case_work = 2_000
const visit_work = 3
const check_work = 30

// A case is split after this many rounds, even if its shares haven't settled.
const max_rounds = 30

// Shares and figures that differ by less than this are taken to be the same.
const tolerance = 0.05

// The best schedule that was found is only a proposal, but no schedule keeps more than `most`.
pub data Best { visits: List<Visit>?, most: Int }

// None of the case's schedules keeps more than `most`.
type Pending { case: Case, most: Int }

// `wanted` has the earlier visits that the fair allows, and `found` is the schedule to beat. It
// takes what it does from `work`, and stops early if a schedule keeps `enough`.
pub fn search(
  fair: Fair,
  earlier: Earlier,
  wanted: [Visit],
  take found: List<Visit>?,
  edit work: Int,
  enough: Int,
) -> Best {
  proved require every visit: Visit {
    if earlier.visits.has(visit) and rules.is_allowed(fair, visit) { wanted.has(visit) }
  }

  claim every visits: List<Visit> {
    if rules.is_schedule(fair, visits) { earlier.kept(visits) <= result.most }
  }

  claim if result.visits is some(last) { earlier.kept(last) <= result.most }

  // Running out of work never loses a schedule.
  claim if old found is some(first) {
    result.visits is some(last) and earlier.kept(last) >= earlier.kept(first)
  }

  prove every visits: List<Visit> {
    if rules.is_schedule(fair, visits) { earlier.kept(visits) <= wanted.size }
  } by {
    pigeonhole(visits.filter(visit => earlier.visits.has(visit)), visit => visit, wanted)
  }

  var best = found, kept = if best is some(visits) { earlier.count_kept(visits) } else { -1 }
  if kept >= wanted.size { return Best { visits: best, most: kept } }
  possible = rules.visits_to(fair, fair.every_project())
  work -= possible.size * market.offer_work
  if work <= 0 { return Best { visits: best, most: wanted.size } }

  var trade = Market(fair, earlier, possible), placer = Placer(fair, wanted)
  var pending: List<Pending> = [Pending { case: Case {}, most: wanted.size }]
  loop {
    // No case is dropped that has a better schedule in it.
    invariant every visits: List<Visit> {
      if rules.is_schedule(fair, visits) and earlier.kept(visits) > kept {
        any one in pending {
          one.case.includes(visits) and earlier.kept(visits) <= one.most
        }
      }
    }

    invariant if best is some(last) { earlier.kept(last) == kept }
    invariant if old found is some(first) { best is not none and kept >= earlier.kept(first) }

    // Of the cases that promise most, the newest is the nearest to a schedule.
    most = pending.map(one => one.most).max() else kept
    if most <= kept or kept >= enough or work <= 0 {
      return Best { visits: best, most: max(most, kept) }
    }

    at = pending.find_last_where(one => one.most == most) else panic("one case promises most")
    case = pending.remove(at).case
    open = open_visits(fair, case, possible)
    work -= case_work + pending.size + possible.size * (visit_work + case.depth())

    before = work
    trade.restrict(case.made, open)
    if settle(edit trade, most, edit work) {
      work -= possible.size * check_work
      lower = trade.prices(fair).most_kept(fair, earlier, case.made, open)
      if lower < most {
        if lower > kept { pending.push(Pending { case, most: lower }) }
        continue
      }
    }

    shares = trade.shares().sorted_by(share => -share.size)
    turn = min((before - work) / 2, max(work, 0))
    work -= turn
    placer.start_from(fair, shares.map(share => share.visit))
    if placer.run(fair, turn) and earlier.count_kept(placer.board.visits()) > kept {
      best = placer.board.visits()
      kept = earlier.count_kept(placer.board.visits())
    }

    pending.append(split(case, shares).map(half => Pending { case: half, most }))
  }
}

fn open_visits(fair: Fair, case: Case, possible: [Visit]) -> List<Visit> {
  proved require every visit: Visit { possible.has(visit) or not rules.is_allowed(fair, visit) }
  claim every visits: List<Visit> {
    if rules.is_schedule(fair, visits) and case.includes(visits) {
      prices.lies_between(case.made, result, visits)
    }
  }

  possible.filter(visit => case.allows(fair, visit))
}

// Runs the market until its shares settle, and takes that from `work`. It returns true as soon as
// the prices seem to show that fewer than `most` visits can be kept.
fn settle(edit trade: Market, most: Int, edit work: Int) -> Bool {
  for _ in 0..max_rounds {
    if work <= 0 { break }
    work -= trade.run_round()
    ceiling = trade.most_kept()
    if ceiling < F64(most) - tolerance { return true }
    (kept, miss) = trade.progress()
    if miss < tolerance and ceiling < kept + tolerance { break }
  }

  false
}

// Splits on the visit that's most in doubt, preferring earlier ones. The likelier half comes last.
fn split(case: Case, shares: [Share]) -> List<Case> {
  claim every visits: List<Visit> {
    if case.includes(visits) {
      any half in result { half.includes(visits) }
    }
  }

  chosen = shares.filter(share => not case.made.has(share.visit)).min_by(share => {
    certainty = (share.size - 0.5).abs()
    (not (share.is_earlier and certainty < 0.5 - tolerance), certainty)
  }) else return [case]

  with_it = Case { ..case, made: case.made + [chosen.visit] }
  without_it = Case { ..case, skipped: case.skipped + [chosen.visit] }
  if chosen.size > 0.5 { [without_it, with_it] } else { [with_it, without_it] }
}
