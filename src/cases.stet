// A complete search, for the fairs that have no schedule although no shortage shows it. It splits
// the possibilities in two, by whether some visit is made, until each case has a shortage.
import ./fair { Fair, Visit }
import ./flows
import ./rules
import ./sharing { Shared }
import ./shortage { Limit, Shortage }

// The work that a case takes, and that each of its open visits adds.
const case_work = 2_000
const visit_work = 60

pub type Verdict = served(List<Visit>) | refuted | unknown

pub data Case { made: List<Visit> = [], skipped: List<Visit> = [] }

pub spec fn Case.includes(self, visits: [Visit]) -> Bool {
  (every visit in @made { visits.has(visit) })
    and (every visit in @skipped { not visits.has(visit) })
}

pub fn Case.depth(self) -> Int { @made.size + @skipped.size }

pub fn Case.allows(self, fair: Fair, visit: Visit) -> Bool {
  not @skipped.has(visit)
    and @made.all(made => made == visit or not rules.clashes(fair, made, visit))
}

fn Case.open_visits(self, fair: Fair, projects: [Size], possible: [Visit]) -> List<Visit> {
  proved require every visit: Visit {
    if projects.has(visit.project) and rules.is_allowed(fair, visit) { possible.has(visit) }
  }

  claim every visits: List<Visit> {
    if rules.keeps_rules(fair, visits) and @includes(visits) {
      shortage.stays_within(result, projects, visits)
    }
  }

  possible.filter(visit => @allows(fair, visit))
}

// Decides whether these projects could all get their reviews if the others were dropped. It takes
// what it does from `work`, and the verdict is unknown if that runs out.
pub fn search(fair: Fair, projects: [Size], edit work: Int) -> Verdict {
  require every project in projects { project < fair.projects.size }
  claim if result is :refuted { rules.cannot_be_served(fair, projects) }

  possible = rules.visits_to(fair, projects)
  shared = sharing.among(fair, projects)
  rivals = sharing.rivals(fair, projects)
  var pending: List<Case> = [Case {}]
  while not pending.is_empty() {
    // No case that has a schedule in it is ever dropped.
    invariant every visits: List<Visit> {
      if rules.serves(fair, projects, visits) {
        any case in pending { case.includes(visits) }
      }
    }

    case = pending.pop() else panic("a case is pending")
    open = case.open_visits(fair, projects, possible)
    depth = case.depth()

    // The first case also pays for listing the visits, which tried every judge for each project.
    listing = if depth == 0 { projects.size * fair.judges.size } else { 0 }
    flow_work = case_work + open.size * visit_work + student_work(fair, shared, open)
    needed = listing + flow_work + possible.size * depth
    if needed > work { return :unknown }
    work -= needed
    match examine(fair, projects, shared, rivals, open) {
      :dead_end => {}
      :served(visits) => return :served(visits)
      :split(visit) => {
        pending.push(Case { ..case, skipped: case.skipped + [visit] })
        pending.push(Case { ..case, made: case.made + [visit] })
      }
    }
  }

  :refuted
}

// Returns how many of the open visits each project has.
fn count_choices(fair: Fair, open: [Visit]) -> List<Int> {
  var choices = List.filled(fair.projects.size, 0)
  for visit in open { choices[visit.project] += 1 }
  choices
}

// Each shared student adds one flow to a case's three, once their own visits are picked out.
fn student_work(fair: Fair, shared: [Shared], open: [Visit]) -> Int {
  if shared.is_empty() { return 0 }
  choices = count_choices(fair, open)
  shared.sum(busy => open.size + (case_work + busy.projects.sum(p => choices[p]) * visit_work) / 3)
}

type Finding = dead_end | served(List<Visit>) | split(Visit)

fn examine(
  fair: Fair,
  projects: [Size],
  shared: [Shared],
  rivals: [List<Size>],
  open: [Visit],
) -> Finding {
  claim if result is :dead_end {
    every visits: List<Visit> {
      not (rules.serves(fair, projects, visits) and shortage.stays_within(open, projects, visits))
    }
  }

  var contested = List<Visit>()
  for relaxation in flows.general_relaxations {
    match flows.relax(fair, projects, open, relaxation) {
      :short(shortages) => {
        confirm(fair, projects, open, shortages[0])
        return :dead_end
      }
      :enough(visits) => {
        clashing = clashing_visits(visits, rivals)
        if clashing.is_empty() { return :served(visits) }
        contested.append(clashing)
      }
    }
  }

  // Without this, a student who is a slot short would have every order of their projects tried.
  for busy in shared {
    own = open.filter(visit => busy.projects.has(visit.project))
    if flows.student_shortages(fair, busy, own).first() is some(found) {
      confirm(fair, projects, open, found)
      return :dead_end
    }
  }

  // A visit that clashes with another leaves fewer open whether it's made or skipped, so the search
  // ends. It ends sooner if the project has few other choices.
  choices = count_choices(fair, open)
  :split(contested.min_by(visit => choices[visit.project]) else panic("some visits clash"))
}

fn confirm(fair: Fair, projects: [Size], open: [Visit], found: Shortage) {
  claim every visits: List<Visit> {
    not (rules.serves(fair, projects, visits) and shortage.stays_within(open, projects, visits))
  }

  is_sound = found.holds(fair, open) and found.projects.all(project => projects.has(project))
  if not is_sound { panic("a shortage that was found doesn't hold") }
}

fn clashing_visits(visits: [Visit], rivals: [List<Size>]) -> List<Visit> {
  var uses = Map<Limit, Int>()
  for visit in visits {
    for limit in shortage.limits_on(visit) {
      if limit is not :workload(_) { uses.increment(limit) }
    }
  }

  visits.filter(visit => {
    shortage.limits_on(visit).any(limit => uses.get(limit) is some(n) and n > 1)
      or rivals[visit.project].any(rival => uses.has(:project_slot(rival, visit.slot)))
  })
}
