// Facts about lists of visits, which show that a board's tables stay in step.
part of board

proof fn removing_one(visits: [Visit], gone: Visit) {
  claim visits.filter(other => other != gone).size == visits.size - visits.count_of(gone)
  claim every judge: Int {
    rules.workload(visits.filter(other => other != gone), judge)
      == rules.workload(visits, judge) - if gone.judge == judge { visits.count_of(gone) } else { 0 }
  }

  if visits.size > 0 { removing_one(visits[..visits.size - 1], gone) }
}

proof fn joining_adds_workloads(lists: [List<Visit>], judge: Int) {
  claim rules.workload(lists.flat_map(visits => visits), judge)
    == lists.sum(own => rules.workload(own, judge))
}

pub proof fn Board.shows_joined_visits(self) {
  spec joined = @by_project.flat_map(visits => visits)
  claim @shows(joined)

  prove every visit: Visit { joined.has(visit) == @has(visit) } by {
    prove if @has(visit) { @by_project[visit.project].has(visit) }
  }

  prove every judge, own in @by_judge { rules.workload(joined, judge) == own.size } by {
    joining_adds_workloads(@by_project, judge)
  }
}

pub proof fn Board.lists_visits_to(self, project: Size) {
  claim if @by_project.get(project) is some(own) {
    every visit: Visit { own.has(visit) == (visit.project == project and @has(visit)) }
  }
}
