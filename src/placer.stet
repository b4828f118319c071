// Looks for a schedule by local search. It books one missing review at a time, and when nothing is
// free it bumps other visits, whose projects then wait their turn again. It's quick to find a
// schedule, but can never tell that there's none.
import random
import ./board { Board }
import ./fair { Fair, Visit }
import ./rules

// One booking in this many that has to bump something is picked blindly, to get out of a rut.
const blind_odds = 2_000

// The work that a booking takes, beyond the one unit for each visit that's considered.
const booking_work = 30

// A visit takes one more unit to consider for this many visits to its students' other projects.
const rival_visits_per_unit = 16

type Choice { visit: Visit, last_booked: Int = 0 }

pub type Placer {
  pub readonly board: Board,
  choices: List<List<Choice>>,    // By project.
  waiting: List<Size>,            // A project is here once for each review that it lacks.
  pub readonly bumps: List<Int>,  // How often each project has found nothing free.
  step: Int = 0,
  rng: random.Rng,
}

// It begins with as many of these allowed visits as fit.
pub fn Placer.new(fair: Fair, start: [Visit] = []) -> Placer {
  var board = Board(fair)
  board.book_what_fits(fair, start)
  var rng = random.new(1), choices = List<List<Choice>>(), waiting = List<Size>()
  for p in 0..fair.projects.size {
    var visits = rules.possible_visits(fair, p)
    visits.retain(visit => fair.judges[visit.judge].max_reviews > 0)
    rng.shuffle(edit visits)
    choices.push(visits.map(visit => Choice { visit }))
    waiting.grow_by(board.missing(fair, p), p)
  }

  Placer { board, choices, waiting, bumps: List.filled(fair.projects.size, 0), rng }
}

// Carries on for about this much work, and returns whether every project has its reviews.
pub fn Placer.run(edit self, fair: Fair, work: Int) -> Bool {
  var done = 0
  while not @waiting.is_empty() and done < work {
    at = @rng.below(@waiting.size)
    project = @waiting[at]
    elsewhere = @board.rival_visits(project)
    done += booking_work + @choices[project].size * (1 + elsewhere.size / rival_visits_per_unit)
    if @choose(fair, project, elsewhere) is some(choice) {
      _ = @waiting.swap_remove(at)
      @book(fair, project, choice)
    }
  }

  @waiting.is_empty()
}

pub fn Placer.short_projects(self) -> List<Size> { Set.of(@waiting).keys().sorted() }

// Prefers a free visit, from the least busy judge. Next best is one that bumps the fewest others,
// and of those the one that was tried longest ago, so that the search doesn't go in circles.
fn Placer.choose(edit self, fair: Fair, project: Size, elsewhere: [Visit]) -> Size? {
  var best: Size? = none, best_rank = (Int.max_value(), 0)
  for at, choice in @choices[project] {
    bumped = count_bumped(fair, @board, choice.visit, elsewhere) else continue
    tie_break = if bumped == 0 { @board.workload(choice.visit.judge) } else { choice.last_booked }
    if (bumped, tie_break) < best_rank {
      best = at
      best_rank = (bumped, tie_break)
    }
  }

  if best_rank.0 == 0 { return best }
  @bumps[project] += 1
  if best is not none and @rng.below(blind_odds) == 0 {
    blind = @rng.below(@choices[project].size)
    if count_bumped(fair, @board, @choices[project][blind].visit, elsewhere) is not none {
      return blind
    }
  }

  best
}

// Returns how many visits would have to make way for this one, or none if it's booked already.
// `elsewhere` has the visits to its students' other projects.
fn count_bumped(fair: Fair, board: Board, visit: Visit, elsewhere: [Visit]) -> Int? {
  host = board.host(visit.judge, visit.slot)
  if host == visit.project { return none }
  var of_judge = Int(host is not none), of_others = 0
  for other in board.by_project[visit.project] {
    of_judge += Int(other.judge == visit.judge)
    of_others += Int(other.slot == visit.slot)
  }

  of_others += elsewhere.count(other => other.slot == visit.slot and other.judge != visit.judge)
  is_full = board.workload(visit.judge) == fair.judges[visit.judge].max_reviews
  max(of_judge, Int(is_full)) + of_others
}

fn Placer.book(edit self, fair: Fair, project: Size, choice: Size) {
  visit = @choices[project][choice].visit
  for other in @board.by_project[project] + @board.rival_visits(project) {
    if rules.clashes(fair, visit, other) { @bump(other) }
  }

  if @board.host(visit.judge, visit.slot) is some(host) { @bump(Visit { ..visit, project: host }) }
  if @board.workload(visit.judge) == fair.judges[visit.judge].max_reviews {
    @bump(@rng.choice(@board.by_judge[visit.judge]) else panic("a judge who is full has a visit"))
  }

  @board.book(visit)
  @step += 1
  @choices[project][choice].last_booked = @step
}

fn Placer.bump(edit self, visit: Visit) {
  @board.cancel(visit)
  @waiting.push(visit.project)
}
