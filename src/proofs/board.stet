// Facts about lists of visits, which show that a board's tables stay in step.
part of board

proof fn removing_one(visits: [Visit], gone: Visit) {
  claim visits.filter(other => other != gone).size == visits.size - visits.count_of(gone)
  claim every judge: Int {
    rules.workload(visits.filter(other => other != gone), judge)
      == rules.workload(visits, judge) - if gone.judge == judge { visits.count_of(gone) } else { 0 }
  }

  if visits.size > 0 { removing_one(visits[..visits.size - 1], gone) }
}

proof fn joining_keeps_visits(lists: [List<Visit>], visit: Visit) {
  claim lists.flat_map(visits => visits).has(visit) == any visits in lists { visits.has(visit) }
}

proof fn joining_adds_workloads(lists: [List<Visit>], judge: Int) {
  claim rules.workload(lists.flat_map(visits => visits), judge)
    == lists.sum(own => rules.workload(own, judge))
}

pub proof fn Board.shows_joined_visits(self) {
  spec joined = @by_project.flat_map(visits => visits)
  claim @shows(joined)

  prove every visit: Visit { joined.has(visit) == @has(visit) } by {
    joining_keeps_visits(@by_project, visit)
    prove every own in @by_project { own.has(visit) == (own.count_of(visit) > 0) }
    prove if @has(visit) { @by_project[visit.project].has(visit) }
  }

  prove every judge, own in @by_judge { rules.workload(joined, judge) == own.size } by {
    joining_adds_workloads(@by_project, judge)
  }

  prove every visit in joined { visit.judge < @by_judge.size }
  prove every judge: Size {
    if judge >= @by_judge.size { rules.workload(joined, judge) == 0 }
  }
}

pub proof fn Board.lists_visits_to(self, project: Size) {
  claim if @by_project.get(project) is some(own) {
    every visit: Visit { own.has(visit) == (visit.project == project and @has(visit)) }
  }

  if @by_project.get(project) is some(own) {
    prove every visit: Visit { own.has(visit) == (own.count_of(visit) > 0) }
  }
}
