// Finds the two judges that --replace and --with name.
import ./fair { Earlier, Fair, StandIn }
import ./sheet { is_same_name }
import ./spelling

pub type Refusal = unlisted(name: Text) | same_judge(name: Text) | has_visit(name: Text)

spec fn is_called(fair: Fair, judge: Size, name: Str) -> Bool {
  judge < fair.judges.size and is_same_name(fair.judges[judge].name, name)
}

pub fn identify(fair: Fair, earlier: Earlier, old_name: Str, new_name: Str) -> StandIn {
  claim if succeeds {
    is_called(fair, result.old_judge, old_name)
      and is_called(fair, result.new_judge, new_name)
      and result.old_judge != result.new_judge
      and (every visit in earlier.visits { visit.judge != result.new_judge })
  }

  old_judge = find_judge(fair, old_name)
  new_judge = find_judge(fair, new_name)
  name = fair.judges[new_judge].name
  if old_judge == new_judge { fail Refusal.same_judge(name) }
  if earlier.visits.any(visit => visit.judge == new_judge) { fail Refusal.has_visit(name) }
  StandIn { old_judge, new_judge }
}

fn find_judge(fair: Fair, name: Str) -> Size {
  key = spelling.key(name)
  fair.judges.find_where(judge => spelling.key(judge.name) == key)
    else fail Refusal.unlisted(sheet.tidy(name))
}
