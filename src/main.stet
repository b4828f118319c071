// judges FOLDER [--effort N] [--save FILE] [--from FILE [--now TIME] [--replace OLD --with NEW]]
import cli
import io
import system
import ./fair { Earlier, Fair }
import ./load
import ./replan
import ./report
import ./report/refusals
import ./saved
import ./sheet
import ./solver
import ./stand_in

// Effort is counted in work and not by the clock, so that a run gives the same answer anywhere.
const work_per_effort = 100_000_000

type Effort = Int where 0 <= it <= 1_000_000

// Schedules a science fair's judges, with no conflicts of interest.
data Options {
  // holds slots.csv, schools.csv, students.csv, judges.csv, projects.csv and ties.csv
  folder: cli.File,
  effort: Effort = 20,  // how long to search before giving up, very roughly in seconds
  save: cli.File?,      // also write the schedule to this CSV file
  from: cli.File?,      // replan from a file that was saved, with as few changes as possible
  now: Text?,           // with --from, leave alone the slots that start before this time
  old_judge: Text?,     // with --from, hand over the visits that this judge can't attend
  new_judge: Text?,     // the stand-in who takes them, at the same times
}
  where from is not none or now is none, "--now needs --from",
    old_judge is none or (new_judge is not none and from is not none),
    "--replace needs --with and --from",
    new_judge is none or old_judge is not none, "--with needs --replace and --from"

Options is cli.Cli {
  folder as "FOLDER",
  effort as "--effort N",
  save as "--save FILE",
  from as "--from FILE",
  now as "--now TIME",
  old_judge as "--replace OLD",
  new_judge as "--with NEW"
}

table Exit    | code: u8 {
  scheduled   | 0
  impossible  | 1
  bad_input   | 2
  gave_up     | 3
  output_lost | 4
}

table exit_for(outcome: solver.Outcome) -> Exit {
  :scheduled(_)               => :scheduled
  :short(_) or :deadlocked(_) => :impossible
  :gave_up(_)                 => :gave_up
}

fn read_files(folder: Path) -> load.Files {
  load.Files {
    slots: io.read_text("{folder}/slots.csv"),
    schools: io.read_text("{folder}/schools.csv"),
    students: io.read_text("{folder}/students.csv"),
    judges: io.read_text("{folder}/judges.csv"),
    projects: io.read_text("{folder}/projects.csv"),
    ties: io.read_text("{folder}/ties.csv"),
  }
}

// Returns the name of the fair's file that this path leads to, if any.
fn own_file_at(folder: Path, path: Path) -> Text? {
  // A path that can't be followed can't be saved to either, which is said if it comes to that.
  _ = io.stat(path) catch io.Error { reason: :invalid | :denied, .. } { return none }

  // Each path is written out as in read_files, since one with a name from data follows fewer links.
  own: List<(Text, Path)> = [
    ("slots.csv", "{folder}/slots.csv"),
    ("schools.csv", "{folder}/schools.csv"),
    ("students.csv", "{folder}/students.csv"),
    ("judges.csv", "{folder}/judges.csv"),
    ("projects.csv", "{folder}/projects.csv"),
    ("ties.csv", "{folder}/ties.csv"),
  ]

  for (name, file) in own {
    if io.is_same_file(path, file) { return name }
  }

  none
}

fn stop(exit: Exit, message: Str) -> u8 {
  io.report(exit.code, "judges: {system.unquoted_line(message)}")
}

fn refuse(mistake: sheet.Mistake) -> u8 {
  stop(:bad_input, "{mistake.file}, line {mistake.line}: {mistake.message}")
}

// Prints the report, and saves the schedule if there is one.
fn deliver(fair: Fair, outcome: solver.Outcome, text: Str, save: cli.File?) -> u8 {
  claim never uses Stdout except [io.write_stdout]
  claim never uses files except [io.save_with]
  claim before io.write_stdout(bytes) { bytes == text.bytes }
  claim before io.save_with(_, _, _) { outcome is :scheduled(_) }
  claim before saved.format(given, visits) {
    given == fair and outcome is :scheduled(answer) and visits == answer
  }

  // The exit code matches the answer, unless the output was lost.
  claim if io.write_stdout returned _ and io.save_with never failed {
    result == match outcome {
      :scheduled(_) => 0
      :short(_) | :deadlocked(_) => 1
      :gave_up(_) => 3
    }
  } else {
    result == 4
  }

  if save is some(file) and outcome is :scheduled(visits) {
    // Nothing is printed if the file can't be opened, and it's only replaced once all is printed.
    io.save_with(file.path(), add => {
      add(saved.format(fair, visits))
      io.write_stdout(text)
    }) catch e {
      return stop(:output_lost, "the schedule wasn't saved: {e}")
    }
  } else {
    io.write_stdout(text) catch e { return stop(:output_lost, "the output is incomplete: {e}") }
  }

  exit_for(outcome).code
}

fn main() -> u8 {
  // The solver gets the fair that's in the files, and all that's printed is its answer's report.
  claim before load.parse_fair(given) { last read_files returned read and given == read }
  claim before solver.solve(given, _) { last load.parse_fair returned read and given == read }
  claim before report.describe(given, shown) {
    last solver.solve(solved, _) returned answer and given == solved and shown == answer
  }

  // The same goes for a replan, with the visits that are in the earlier file.
  claim before saved.parse(given, _, text) {
    last load.parse_fair returned read
      and given == read
      and last io.read_text returned contents
      and text == contents
  }

  claim before replan.replan(given, earlier, _) {
    last load.parse_fair returned read
      and given == read
      and last saved.parse returned visits
      and identical(earlier.visits, visits)
  }

  claim before replan.replan(_, earlier, _) {
    if earlier.stand_in is some(pair) {
      last stand_in.identify returned named and pair == named
    } else {
      stand_in.identify never called
    }
  }

  claim before report.describe_replan(given, earlier, shown) {
    last replan.replan(solved, from, _) returned answer
      and given == solved
      and identical(earlier, from)
      and shown == answer
  }

  claim before deliver(given, outcome, text, _) {
    (last report.describe(solved, shown) returned words
        and given == solved
        and outcome == shown
        and text == words)
      or (last report.describe_replan(solved, _, shown) returned words
        and given == solved
        and outcome == shown.outcome
        and text == words)
  }

  // A path is only saved to once it's known not to lead to a file of the fair that was read.
  claim before deliver(_, _, _, save) {
    if save is some(file) {
      last read_files(read) returned _
        and last own_file_at(folder, path) returned none
        and identical(folder, read)
        and identical(path, file.path())
    }
  }

  claim never uses Stdout except [deliver, cli.read, cli.report]  // cli prints the help.
  claim never uses files except [files.read, deliver]

  // The exit code is the answer's, unless the files were refused.
  claim deliver called or (solver.solve never called and replan.replan never returned _)
  claim if cli.read<Options> returned _ and deliver never called { result == 2 }
  claim every deliver returned code { result == code }

  options = cli.read<Options>("judges", reject_repeats: true) catch e { return cli.report(e) }
  now = options.now.map(typed => sheet.parse_time(sheet.tidy(typed))) catch e {
    return stop(:bad_input, "--now {e.advice}")
  }

  files = read_files(options.folder.path()) catch e { return stop(:bad_input, "{e}") }
  if options.save is some(file) {
    own = own_file_at(options.folder.path(), file.path()) catch e { return stop(:bad_input, "{e}") }

    if own is some(name) {
      return stop(:bad_input, "--save would replace the fair's own {name}")
    }
  }

  fair = load.parse_fair(files) catch e { return refuse(e) }
  work = options.effort * work_per_effort
  from = options.from else {
    outcome = solver.solve(fair, work)
    return deliver(fair, outcome, report.describe(fair, outcome), options.save)
  }

  rows = io.read_text(from.path()) catch e { return stop(:bad_input, "{e}") }
  visits = saved.parse(fair, from.text(), rows) catch e { return refuse(e) }
  var earlier = Earlier { visits, now }
  if options.old_judge is some(old_name) and options.new_judge is some(new_name) {
    earlier.stand_in = stand_in.identify(fair, earlier, old_name, new_name) catch refusal {
      return stop(:bad_input, refusals.describe_refusal(refusal, from.text()))
    }
  }

  replanned = replan.replan(fair, earlier, work) catch breach {
    return stop(:bad_input, "{from.text()}: {refusals.describe_breach(fair, breach)}")
  }

  deliver(fair, replanned.outcome, report.describe_replan(fair, earlier, replanned), options.save)
}
