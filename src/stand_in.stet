// Finds the two judges that --replace and --with name.
import ./fair { Fair, StandIn, Visit }
import ./sheet { is_same_name }
import ./spelling

pub type Refusal = unlisted(name: Text) | same_judge(name: Text) | has_visit(name: Text)

pub fn identify(fair: Fair, earlier: Set<Visit>, old_name: Str, new_name: Str) -> StandIn {
  old_judge = find_judge(fair, old_name)
  new_judge = find_judge(fair, new_name)
  name = fair.judges[new_judge].name
  if old_judge == new_judge { fail Refusal.same_judge(name) }
  if earlier.any(visit => visit.judge == new_judge) { fail Refusal.has_visit(name) }
  StandIn { old_judge, new_judge }
}

fn find_judge(fair: Fair, name: Str) -> Size {
  key = spelling.key(name)
  fair.judges.find_where(judge => spelling.key(judge.name) == key)
    else fail Refusal.unlisted(sheet.tidy(name))
}
