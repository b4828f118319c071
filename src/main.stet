// judges FOLDER [--effort N] [--save FILE]
import cli
import io
import system
import ./load
import ./report
import ./saved
import ./sheet
import ./solver

// Effort is counted in work and not by the clock, so that a run gives the same answer anywhere.
const work_per_effort = 100_000_000

type Effort = Int where 0 <= it <= 1_000_000

// Schedules a science fair's judges, with no conflicts of interest.
data Options {
  // holds slots.csv, schools.csv, students.csv, judges.csv, projects.csv and ties.csv
  folder: cli.File,
  effort: Effort = 20,  // how long to search before giving up, very roughly in seconds
  save: cli.File?,      // also write the schedule to this CSV file
}

Options is cli.Cli {
  folder as "FOLDER", effort as "--effort N", save as "--save FILE"
}

table Exit    | code: u8 {
  scheduled   | 0
  impossible  | 1
  bad_input   | 2
  gave_up     | 3
  output_lost | 4
}

table exit_for(outcome: solver.Outcome) -> Exit {
  :scheduled(_)               => :scheduled
  :short(_) or :deadlocked(_) => :impossible
  :gave_up(_)                 => :gave_up
}

fn read_files(folder: Path) -> load.Files {
  load.Files {
    slots: io.read_text("{folder}/slots.csv"),
    schools: io.read_text("{folder}/schools.csv"),
    students: io.read_text("{folder}/students.csv"),
    judges: io.read_text("{folder}/judges.csv"),
    projects: io.read_text("{folder}/projects.csv"),
    ties: io.read_text("{folder}/ties.csv"),
  }
}

fn stop(exit: Exit, message: Str) -> u8 {
  io.report(exit.code, "judges: {system.unquoted_line(message)}")
}

fn main() -> u8 {
  // The solver gets the fair that's in the files, and all that's printed is its answer's report.
  claim before load.parse_fair(given) { last read_files returned read and given == read }
  claim before solver.solve(given, _) { last load.parse_fair returned read and given == read }
  claim before report.describe(given, shown) {
    last solver.solve(solved, _) returned answer and given == solved and shown == answer
  }

  claim before io.write_stdout(bytes) {
    last report.describe returned words and bytes == words.bytes
  }

  claim never uses Stdout except [io.write_stdout, cli.read, cli.report]  // cli prints the help.

  // The only file that's written is the schedule that the solver gave.
  claim never uses files except [files.read, io.save_with]
  claim before io.save_with(_, _, _) { last solver.solve returned :scheduled(_) }

  // The exit code matches the answer, unless the files were refused or the output was lost.
  claim if cli.read<Options> returned _ and solver.solve never called { result == 2 }
  claim every solver.solve returned answer {
    if io.write_stdout returned _ and io.save_with never failed {
      result == match answer {
        :scheduled(_) => 0
        :short(_) | :deadlocked(_) => 1
        :gave_up(_) => 3
      }
    } else {
      result == 4
    }
  }

  options = cli.read<Options>("judges") catch e { return cli.report(e) }
  files = read_files(options.folder.path()) catch e { return stop(:bad_input, "{e}") }
  fair = load.parse_fair(files) catch sheet.Mistake(e) {
    return stop(:bad_input, "{e.file}, line {e.line}: {e.message}")
  }

  outcome = solver.solve(fair, options.effort * work_per_effort)
  text = report.describe(fair, outcome)
  if options.save is some(file) and outcome is :scheduled(visits) {
    // Nothing is printed if the file can't be opened, and it's only replaced once all is printed.
    io.save_with(file.path(), add => {
      add(saved.format(fair, visits))
      io.write_stdout(text)
    }) catch e {
      return stop(:output_lost, "the schedule wasn't saved: {e}")
    }
  } else {
    io.write_stdout(text) catch e { return stop(:output_lost, "the output is incomplete: {e}") }
  }

  exit_for(outcome).code
}
