// Finds shortages with maximum flows. Scheduling is a hard problem, but it becomes a flow problem
// if any one of the three rules against clashes is ignored. Reviews flow from each project, through
// the other two kinds of limit, to a judge's workload. If too few get through, the limits at the
// narrowest place are a shortage. Those flows ignore students, so each student who is on several
// projects gets one more, through just those projects' judges and the student's own slots.
// The flow that ignores the judges' slots would let a part-day judge work a maximum that they have
// too few slots for, so it's also run with such maximums lowered.
import graph
import ./fair { Count, Fair, Judge, Visit }
import ./rules
import ./sharing { Shared }
import ./shortage { Limit, Shortage }

// The rule that's ignored, or the student whose time counts in place of the judges'.
pub type Relaxation = pairings | judge_slots | project_slots | student(Text)

pub const general_relaxations: List<Relaxation> = [:pairings, :judge_slots, :project_slots]

pub type Answer =
  | short(List<Shortage>)  // At least one, and no two share a project.
  | enough(List<Visit>)    // Every review is given, but the visits may break the ignored rule.

// Returns the limits that a visit flows through: first its project's own, and then a shared one.
fn Relaxation.limits_on(self, visit: Visit) -> (Limit, Limit) {
  Visit { judge, project, slot } = visit
  match self {
    :pairings => (:project_slot(project, slot), :judge_slot(judge, slot))
    :judge_slots => (:project_slot(project, slot), :pairing(judge, project))
    :project_slots => (:pairing(judge, project), :judge_slot(judge, slot))
    :student(name) => (:pairing(judge, project), :student_slot(name, slot))
  }
}

const source = 0
const sink = 1

// This is more than can reach a visit's own edge, so the narrowest place is always at the limits.
const unlimited = 2

type PairingNode { judge: Size, project: Size, node: Size }

type Pipes {
  node_count: Size = 2,
  project_nodes: Map<Size, Size> = Map(),
  limit_nodes: Map<Limit, Size> = Map(),
  newest_pairing: PairingNode? = none,
  edges: List<(Int, Int)> = [],
  capacities: List<u32> = [],
  visit_edges: List<Size> = [],
}

fn Pipes.connect(edit self, from: Size, to: Size, capacity: Int) {
  @edges.push((from, to))
  @capacities.push(u32(capacity))
}

fn Pipes.add_project(edit self, fair: Fair, project: Size) {
  @project_nodes[project] = @node_count
  @connect(source, @node_count, fair.projects[project].reviews)
  @node_count += 1
}

// Returns the limit's node, and whether it's new.
fn Pipes.node_for(edit self, limit: Limit) -> (Size, Bool) {
  // A judge's visits to a project come in a row, so this saves a third of the lookups.
  if @newest_pairing is some(newest) and limit == :pairing(newest.judge, newest.project) {
    return (newest.node, false)
  }

  if @limit_nodes.get(limit) is some(node) { return (node, false) }
  if limit is :pairing(judge, project) {
    @newest_pairing = PairingNode { judge, project, node: @node_count }
  }

  @limit_nodes[limit] = @node_count
  @node_count += 1
  (@node_count - 1, true)
}

fn Pipes.add_visit(edit self, fair: Fair, visit: Visit, relaxation: Relaxation) {
  (near_limit, far_limit) = relaxation.limits_on(visit)
  (near, is_near_new) = @node_for(near_limit)
  if is_near_new {
    @connect(@project_node(visit.project), near, near_limit.capacity(fair))
  }

  (far, is_far_new) = @node_for(far_limit)
  if is_far_new and relaxation is :student(_) {
    @connect(far, sink, far_limit.capacity(fair))
  } else if is_far_new {
    workload = Limit.workload(visit.judge)
    (judge, is_judge_new) = @node_for(workload)
    if is_judge_new { @connect(judge, sink, workload.capacity(fair)) }
    @connect(far, judge, far_limit.capacity(fair))
  }

  @visit_edges.push(@edges.size)
  @connect(near, far, unlimited)
}

fn Pipes.project_node(self, project: Size) -> Size {
  @project_nodes.get(project) else panic("every open visit is to one of the projects")
}

// Returns the full limit that stops more reviews from flowing through this visit.
fn Pipes.bottleneck(self, flow: graph.Flow, visit: Visit, relaxation: Relaxation) -> Limit {
  (near, far) = relaxation.limits_on(visit)
  if not @is_reached(flow, near) { return near }
  if relaxation is :student(_) { return far }
  if @is_reached(flow, :workload(visit.judge)) { :workload(visit.judge) } else { far }
}

fn Pipes.is_reached(self, flow: graph.Flow, limit: Limit) -> Bool {
  flow.is_source_side[@limit_nodes.get(limit) else panic("a visit's limits have nodes")]
}

// Tries to give the projects their reviews from the open visits, which all have to be to them.
pub fn relax(fair: Fair, projects: [Size], open: [Visit], relaxation: Relaxation) -> Answer {
  var pipes = Pipes {}
  for project in projects { pipes.add_project(fair, project) }
  for visit in open { pipes.add_visit(fair, visit, relaxation) }
  network = graph.Network.from_edges(pipes.node_count, pipes.edges)
    else panic("a fair that fits in memory has fewer than 2^30 possible visits")
  flow = network.max_flow(source, sink, pipes.capacities)

  starved = projects.filter(project => flow.is_source_side[pipes.project_node(project)])
  if starved.is_empty() {
    var used = List<Visit>()
    for at, visit in open {
      if flow.edge_flows[pipes.visit_edges[at]] > 0 { used.push(visit) }
    }

    return :enough(used)
  }

  // Projects that compete for a limit belong to the same shortage.
  var groups = graph.UnionFind.new(), first_user = Map<Limit, Size>()
  for visit in open {
    if not flow.is_source_side[pipes.project_node(visit.project)] { continue }
    rival = first_user.get_or_insert(pipes.bottleneck(flow, visit, relaxation), visit.project)
    _ = groups.union(rival, visit.project)
  }

  var shortages = Map<Size, Shortage>()
  empty = Shortage { projects: [], limits: [] }
  for project in starved {
    shortages.get_or_insert(groups.find(project), empty).projects.push(project)
  }

  for limit, project in first_user {
    shortages.get_or_insert(groups.find(project), empty).limits.push(limit)
  }

  :short(shortages.values())
}

fn Answer.shortages(take self) -> List<Shortage> {
  match take self {
    :short(shortages) => shortages
    :enough(_) => []
  }
}

// The shortages so far. Each search leaves out the projects that they name, so no two share one.
type Findings { shortages: List<Shortage> = [], named: Set<Size> = Set() }

fn Findings.add(edit self, take shortages: List<Shortage>) {
  for shortage in shortages { @named.extend(shortage.projects) }
  @shortages.append(shortages)
}

fn Findings.unnamed(self, projects: [Size]) -> List<Size> {
  projects.filter(project => not @named.has(project))
}

// Returns shortages that share no project. If there are none, there may still be no schedule.
pub fn find_shortages(fair: Fair) -> List<Shortage> {
  projects = fair.every_project()
  var found = Findings {}
  for project in projects { found.add(lone_shortages(fair, project)) }
  found.add(shortages_among(fair, found.unnamed(projects), :pairings))

  // Only projects that are short with lower maximums can be short with the real ones, so the others
  // needn't flow twice.
  part_day = part_day_shortages(fair, found.unnamed(projects))
  suspects = part_day.flat_map(shortage => shortage.projects).sorted()
  found.add(shortages_among(fair, suspects, :judge_slots))

  found.add(shortages_among(fair, found.unnamed(projects), :project_slots))
  for busy in sharing.among(fair, projects) {
    found.add(shortages_among(fair, found.unnamed(busy.projects), :student(busy.student)))
  }

  // The searches after the part-day one were free to name its projects, so the two can't be listed
  // together. The others come first, since they show with the maximums as the organizer wrote them.
  if found.shortages.is_empty() { part_day } else { found.shortages }
}

// A project that's short even by itself is the easiest to explain. It can't meet a judge's other
// visits there, so this relaxation loses nothing.
fn lone_shortages(fair: Fair, project: Size) -> List<Shortage> {
  relax(fair, [project], rules.possible_visits(fair, project), :judge_slots).shortages()
}

fn shortages_among(fair: Fair, projects: [Size], relaxation: Relaxation) -> List<Shortage> {
  relax(fair, projects, rules.visits_to(fair, projects), relaxation).shortages()
}

// Returns the shortages that come of the student's having to be at all these projects.
pub fn student_shortages(fair: Fair, busy: Shared, open: [Visit]) -> List<Shortage> {
  relax(fair, busy.projects, open, :student(busy.student)).shortages()
}

// Ignoring the judges' slots lets each work their whole maximum, even if they have too few slots
// for it. Returns the shortages that this relaxation has once such maximums are lowered.
fn part_day_shortages(fair: Fair, projects: [Size]) -> List<Shortage> {
  judges = fair.judges.map(judge => {
    Judge { ..judge, max_reviews: Count(min(judge.max_reviews, judge.slots.size)) }
  })

  open = rules.visits_to(fair, projects)
  relax(Fair { ..fair, judges }, projects, open, :judge_slots).shortages().map(found => {
    Shortage { ..found, limits: found.limits.flat_map(limit => as_written(fair, limit)) }
  })
}

// Puts the judge's slots in place of a maximum that it wouldn't help to raise.
fn as_written(fair: Fair, limit: Limit) -> List<Limit> {
  if limit is :workload(j) and fair.judges[j].slots.size <= fair.judges[j].max_reviews {
    return fair.judges[j].slots.map(slot => Limit.judge_slot(j, slot))
  }

  [limit]
}
