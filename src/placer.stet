// Looks for a schedule by local search. It books one missing review at a time, and when nothing is
// free it bumps other visits, whose projects then wait their turn again. It's quick to find a
// schedule, but can never tell that there's none. In a replan it's given the wanted visits, which
// are the earlier ones that are still allowed. It's slow to bump one and quick to put one back, so
// it tries many short chains of moves before any long one.
import random
import ./board { Board }
import ./fair { Fair, Visit }
import ./rules

// One booking in this many that has to bump something is picked blindly, to get out of a rut.
const blind_odds = 2_000

// The work that a booking takes, beyond the one unit for each visit that's considered.
const booking_work = 30

// A visit takes one more unit to consider for this many visits to its students' other projects.
const rival_visits_per_unit = 16

// Bumping a wanted visit weighs as much as this many tries, and so does putting one back.
const wanted_weight = 4

// How many times as much work a visit takes to consider in a replan.
const replan_factor = 4

// Its wear is the step at which it was last booked, or in a replan, how often it has been.
type Choice { visit: Visit, wear: Int = 0 }

pub type Placer {
  pub readonly board: Board,
  wanted: Set<Visit>,
  choices: List<List<Choice>>,    // By project.
  waiting: List<Size>,            // A project is here once for each review that it lacks.
  pub readonly bumps: List<Int>,  // How often each project has found nothing free.
  step: Int = 0,
  rng: random.Rng,
}

// It begins with as many of the wanted visits as fit, and then of the others, which it bumps
// as readily as any new visit. The fair has to allow each of them.
pub fn Placer.new(fair: Fair, wanted: [Visit] = [], others: [Visit] = []) -> Placer {
  var rng = random.new(1), choices = List<List<Choice>>()
  for project in fair.every_project() {
    var visits = rules.possible_visits(fair, project)
    visits.retain(visit => fair.judges[visit.judge].max_reviews > 0)
    rng.shuffle(edit visits)
    choices.push(visits.map(visit => Choice { visit }))
  }

  bumps = List.filled(fair.projects.size, 0)
  var placer = Placer {
    board: Board(fair),
    wanted: Set.of(wanted),
    choices,
    waiting: [],
    bumps,
    rng,
  }

  placer.start_from(fair, wanted + others)
  placer
}

// Clears the board, and books as many of these allowed visits as fit.
pub fn Placer.start_from(edit self, fair: Fair, visits: [Visit]) {
  for visit in @board.visits() { @board.cancel(visit) }
  @board.book_what_fits(fair, visits)
  @waiting.clear()
  for project in fair.every_project() {
    @waiting.grow_by(@board.missing(fair, project), project)
    for edit choice in @choices[project] { choice.wear = 0 }
  }
}

fn Placer.is_replan(self) -> Bool { not @wanted.is_empty() }

// Carries on for about this much work, and returns whether every project has its reviews.
pub fn Placer.run(edit self, fair: Fair, work: Int) -> Bool {
  var done = 0
  while not @waiting.is_empty() and done < work {
    at = @rng.below(@waiting.size)
    project = @waiting[at]
    elsewhere = @board.rival_visits(project)
    looks = @choices[project].size * (1 + elsewhere.size / rival_visits_per_unit)
    done += booking_work + looks * if @is_replan() { replan_factor } else { 1 }
    if @choose(fair, project, elsewhere) is some(choice) {
      _ = @waiting.swap_remove(at)
      @book(fair, project, choice)
    }
  }

  @waiting.is_empty()
}

pub fn Placer.short_projects(self) -> List<Size> { Set.of(@waiting).keys().sorted() }

// Prefers a free visit, from the least busy judge. Next best is one that bumps the fewest others,
// and of those the one that's least worn, so that the search doesn't go in circles.
fn Placer.choose(edit self, fair: Fair, project: Size, elsewhere: [Visit]) -> Size? {
  var best: Size? = none, best_rank = (Int.max_value(), 0)
  for at, choice in @choices[project] {
    bumped = count_bumped(fair, @board, choice.visit, elsewhere) else continue
    if bumped > best_rank.0 { continue }
    var tie_break: Int = if bumped == 0 { @board.workload(choice.visit.judge) } else { choice.wear }
    if @is_replan() {
      tie_break += wanted_weight * @count_lost(fair, choice.visit, elsewhere)
    }

    if (bumped, tie_break) < best_rank {
      best = at
      best_rank = (bumped, tie_break)
    }
  }

  if best_rank.0 == 0 { return best }
  @bumps[project] += 1
  if best is not none and @rng.below(blind_odds) == 0 {
    blind = @rng.below(@choices[project].size)
    if count_bumped(fair, @board, @choices[project][blind].visit, elsewhere) is not none {
      return blind
    }
  }

  best
}

// Returns how many visits would have to make way for this one, or none if it's booked already.
// `elsewhere` has the visits to its students' other projects.
fn count_bumped(fair: Fair, board: Board, visit: Visit, elsewhere: [Visit]) -> Int? {
  host = board.host(visit.judge, visit.slot)
  if host == visit.project { return none }
  var of_judge = Int(host is not none), of_others = 0
  for other in board.by_project[visit.project] {
    of_judge += Int(other.judge == visit.judge)
    of_others += Int(other.slot == visit.slot)
  }

  of_others += elsewhere.count(other => other.slot == visit.slot and other.judge != visit.judge)
  is_full = board.workload(visit.judge) == fair.judges[visit.judge].max_reviews
  max(of_judge, Int(is_full)) + of_others
}

// Returns how many fewer wanted visits would be on the board once this visit was booked.
fn Placer.count_lost(self, fair: Fair, visit: Visit, elsewhere: [Visit]) -> Int {
  own = @board.by_judge[visit.judge]
  var lost = 0, is_full = own.size == fair.judges[visit.judge].max_reviews
  for other in own {
    if other.slot == visit.slot or other.project == visit.project {
      lost += Int(@wanted.has(other))
      is_full = false
    }
  }

  for others in [@board.by_project[visit.project][..], elsewhere] {
    lost += others.count(other => {
      other.slot == visit.slot and other.judge != visit.judge and @wanted.has(other)
    })
  }

  lost + Int(is_full and own.all(other => @wanted.has(other))) - Int(@wanted.has(visit))
}

fn Placer.book(edit self, fair: Fair, project: Size, choice: Size) {
  visit = @choices[project][choice].visit
  for other in @board.by_project[project] + @board.rival_visits(project) {
    if rules.clashes(fair, visit, other) { @bump(other) }
  }

  if @board.host(visit.judge, visit.slot) is some(host) { @bump(Visit { ..visit, project: host }) }
  if @board.workload(visit.judge) == fair.judges[visit.judge].max_reviews {
    @bump(@pick_visit_of(visit.judge))
  }

  @board.book(visit)
  @step += 1
  wear = if @is_replan() { @choices[project][choice].wear + 1 } else { @step }
  @choices[project][choice].wear = wear
}

// Picks a visit at random, but draws again a few times if it's a wanted one.
fn Placer.pick_visit_of(edit self, judge: Size) -> Visit {
  own = @board.by_judge[judge]
  var draws = wanted_weight * own.size
  loop {
    visit = @rng.choice(own) else panic("a judge who is full has a visit")
    draws -= 1
    if draws == 0 or not @wanted.has(visit) { return visit }
  }
}

fn Placer.bump(edit self, visit: Visit) {
  @board.cancel(visit)
  @waiting.push(visit.project)
}
