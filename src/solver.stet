// Decides a fair. The searches only propose, and nothing is returned before it has been checked.
import ./balance
import ./cases
import ./fair { Earlier, Fair, Visit }
import ./flows
import ./placer { Placer }
import ./rules
import ./shortage { Shortage }

pub type Outcome =
  | scheduled(List<Visit>)
  | short(List<Shortage>)          // Impossible, as each of these shows.
  | deadlocked(Deadlock)           // Impossible: no way to serve these projects together works.
  | gave_up(stubborn: List<Size>)  // Nothing is known. These projects were short at the end.

// It's exact once each of the projects has been shown to be at fault.
pub data Deadlock { projects: List<Size>, is_exact: Bool }

const first_turn_work = 1_000_000

pub spec fn is_true_shortage(fair: Fair, found: Shortage, needed: Int, most: Int) -> Bool {
  not found.projects.is_empty()
    and found.is_explained(fair)
    and rules.need_exactly(fair, found.projects, needed)
    and rules.can_get_at_most(fair, found.projects, most)
    and most < needed
}

pub spec fn is_true_deadlock(fair: Fair, found: Deadlock) -> Bool {
  not found.projects.is_empty()
    and rules.cannot_be_served(fair, found.projects)
    and (not found.is_exact
      or (every project in found.projects { rules.is_at_fault(fair, found.projects, project) }))
}

pub spec fn Outcome.is_impossible(self) -> Bool { self is :short(_) | :deadlocked(_) }

// "Impossible" always names what's in the way, and the figures that it gives are true.
pub spec fn Outcome.is_explained(self, fair: Fair) -> Bool {
  match self {
    :short(shortages) => not shortages.is_empty()
      and (every found in shortages {
        rules.cannot_be_served(fair, found.projects)
          and is_true_shortage(fair, found, found.needed(fair), found.available(fair))
      })
    :deadlocked(found) => is_true_deadlock(fair, found)
    :scheduled(_) | :gave_up(_) => true
  }
}

// Gives up after about this much work. A unit is a look at one possible visit.
pub fn solve(fair: Fair, work: Int) -> Outcome {
  claim if result is :scheduled(visits) { rules.is_schedule(fair, visits) }
  claim if result is :scheduled(visits) { rules.is_even(fair, Earlier {}, visits) }
  claim result.is_explained(fair)
  claim if result.is_impossible() {
    every visits: List<Visit> { not rules.is_schedule(fair, visits) }
  }

  outcome = find(fair, [], work)
  if outcome is :scheduled(found) { :scheduled(finish(fair, Earlier {}, found)) } else { outcome }
}

// Tries to keep the wanted visits, and starts with the handovers too. The fair has to allow each of
// them. A schedule that it returns is only a proposal, for `finish`.
pub fn find(fair: Fair, wanted: [Visit], work: Int, handovers: [Visit] = []) -> Outcome {
  claim result.is_explained(fair)
  claim if result.is_impossible() {
    every visits: List<Visit> { not rules.is_schedule(fair, visits) }
  }

  shortages = flows.find_shortages(fair)
  if not shortages.is_empty() {
    for found in shortages { confirm(fair, found) }

    // Any one of the shortages rules out a schedule.
    prove rules.cannot_be_served(fair, shortages[0].projects)
    return :short(shortages)
  }

  // The two searches take turns, which double in length, since either may be the one that can tell.
  // Wanted visits can help or hinder, so a placer that keeps them gets a turn of its own.
  var placer = Placer(fair), unspent = work, turn = first_turn_work
  is_fresh = wanted.is_empty() and handovers.is_empty()
  var keeper: Placer? = if is_fresh { none } else { Placer(fair, wanted, handovers) }
  loop {
    turn = min(turn, unspent.ceil_div(2))
    if edit keeper is some(own) and own.run(fair, turn) { return :scheduled(own.board.visits()) }
    if placer.run(fair, turn) { return :scheduled(placer.board.visits()) }
    if unspent <= 0 { return :gave_up(placer.short_projects()) }
    suspects = fair.every_project().sorted_by(project => -placer.bumps[project])
    if search_suspects(fair, suspects, turn, unspent) is some(outcome) { return outcome }
    unspent -= 2 * turn
    turn *= 2
  }
}

// The complete search can only finish on a few projects, so it begins with the two most suspect,
// and takes twice as many each time. If any of them can't be served together, there's no schedule.
// That ends the run, so all the `spare` work can then go to finding which of them are at fault.
fn search_suspects(fair: Fair, suspects: [Size], work: Int, spare: Int) -> Outcome? {
  claim result is none | some(:scheduled(_)) | some(:deadlocked(_))
  claim if result is some(:deadlocked(found)) { is_true_deadlock(fair, found) }

  var unspent = work, count = 2
  loop {
    projects = suspects.first_items(count).sorted()
    is_everyone = projects.size == suspects.size
    share = if is_everyone { unspent } else { unspent / 2 }
    var unspent_share = share
    match cases.search(fair, projects, edit unspent_share) {
      :refuted => return :deadlocked(narrow(fair, projects, work, spare))
      :served(visits) if is_everyone => return :scheduled(visits)
      :served(_) | :unknown => if is_everyone { return none }
    }

    // If the work didn't stretch to one case, it won't with more projects.
    if unspent_share == share { return none }
    unspent -= share - unspent_share
    count *= 2
  }
}

// Leaves out each project without which the rest are still deadlocked, as far as the work allows.
// A try may need as much work as finding the deadlock did, so it leaves out large batches first.
// Projects that are still in doubt after that are tried again, with twice the work each time.
fn narrow(fair: Fair, projects: [Size], first_limit: Int, work: Int) -> Deadlock {
  require first_limit > 0
  proved require rules.cannot_be_served(fair, projects)
  claim is_true_deadlock(fair, result)

  var culprits = copy projects, at_fault = List<Size>(), batch_size = projects.size, unspent = work
  var work_per_try = first_limit
  loop {
    // A project is only left out once the rest have been refuted without it.
    invariant rules.cannot_be_served(fair, culprits)
    invariant every project in at_fault { rules.is_at_fault(fair, culprits, project) }

    batch_size = max(batch_size / 2, 1)
    candidates = copy culprits
    for batch in candidates.chunks(batch_size) {
      invariant rules.cannot_be_served(fair, culprits)
      invariant every project in at_fault { rules.is_at_fault(fair, culprits, project) }

      if batch.any(project => at_fault.has(project)) { continue }
      others = culprits.filter(other => not batch.has(other))
      share = min(work_per_try, unspent)
      var unspent_share = share
      match cases.search(fair, others, edit unspent_share) {
        :refuted => culprits = others
        :served(visits) => if batch is [only] {
          if not rules.check_serves(fair, others, visits) {
            panic("the search's visits break a rule")
          }

          at_fault.push(only)
        }
        :unknown => {}
      }

      if unspent_share == share { break }  // The work doesn't stretch to one case.
      unspent -= share - unspent_share
    }

    if batch_size > 1 { continue }
    is_exact = culprits.all(project => at_fault.has(project))
    if is_exact or work_per_try >= unspent {
      prove if culprits.is_empty() { rules.serves(fair, culprits, List<Visit>()) }
      return Deadlock { projects: culprits, is_exact }
    }

    work_per_try *= 2
  }
}

// Evens out a schedule that was found, and checks it.
pub fn finish(fair: Fair, earlier: Earlier, found: [Visit]) -> List<Visit> {
  claim rules.is_schedule(fair, result)
  claim rules.is_even(fair, earlier, result)
  claim every visit in found { result.has(visit) or not earlier.is_fixed(fair, visit) }

  visits = balance.balance(fair, earlier, found)
  if not rules.check_schedule(fair, visits) { panic("the search's schedule breaks a rule") }
  visits
}

fn confirm(fair: Fair, found: Shortage) {
  claim rules.cannot_be_served(fair, found.projects)
  claim is_true_shortage(fair, found, found.needed(fair), found.available(fair))

  open = rules.visits_to(fair, found.projects)
  if not found.holds(fair, open) { panic("a shortage that was found doesn't hold") }
}
