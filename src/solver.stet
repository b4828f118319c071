// Decides a fair. The searches only propose, and nothing is returned before it has been checked.
import ./fair { Fair, Visit }
import ./placer { Placer }
import ./rules

pub type Outcome =
  | scheduled(List<Visit>)
  | gave_up(stubborn: List<Size>)  // Nothing is known. These projects were short at the end.

// Gives up after about this much work. A unit is a look at one possible visit.
pub fn solve(fair: Fair, work: Int) -> Outcome {
  claim if result is :scheduled(visits) { rules.is_schedule(fair, visits) }

  var placer = Placer(fair)
  if placer.run(fair, work) { return scheduled(fair, placer.board.visits()) }
  :gave_up(placer.short_projects())
}

fn scheduled(fair: Fair, take visits: List<Visit>) -> Outcome {
  claim result is :scheduled(checked) and rules.is_schedule(fair, checked)

  if not rules.check_schedule(fair, visits) { panic("the search's schedule breaks a rule") }
  :scheduled(visits)
}
