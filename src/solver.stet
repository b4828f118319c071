// Decides a fair. The searches only propose, and nothing is returned before it has been checked.
import ./fair { Fair, Visit }
import ./flows
import ./placer { Placer }
import ./rules
import ./shortage { Shortage }

pub type Outcome =
  | scheduled(List<Visit>)
  | short(List<Shortage>)          // Impossible, as each of these shows.
  | gave_up(stubborn: List<Size>)  // Nothing is known. These projects were short at the end.

// Gives up after about this much work. A unit is a look at one possible visit.
pub fn solve(fair: Fair, work: Int) -> Outcome {
  claim if result is :scheduled(visits) { rules.is_schedule(fair, visits) }
  claim if result is :short(shortages) {
    every found in shortages { rules.cannot_be_served(fair, found.projects) }
  }

  claim if result is :short(_) {
    every visits: List<Visit> { not rules.is_schedule(fair, visits) }
  }

  shortages = flows.find_shortages(fair)
  if not shortages.is_empty() {
    for found in shortages { confirm(fair, found) }
    prove rules.cannot_be_served(fair, shortages[0].projects)
    return :short(shortages)
  }

  var placer = Placer(fair)
  if placer.run(fair, work) { return scheduled(fair, placer.board.visits()) }
  :gave_up(placer.short_projects())
}

fn scheduled(fair: Fair, take visits: List<Visit>) -> Outcome {
  claim result is :scheduled(checked) and rules.is_schedule(fair, checked)

  if not rules.check_schedule(fair, visits) { panic("the search's schedule breaks a rule") }
  :scheduled(visits)
}

fn confirm(fair: Fair, found: Shortage) {
  claim rules.cannot_be_served(fair, found.projects)

  open = rules.visits_to(fair, found.projects)
  if not found.holds(fair, open) { panic("a shortage that was found doesn't hold") }
}
