// judges FOLDER
import cli
import io
import system
import ./load
import ./sheet

// Schedules a science fair's judges, with no conflicts of interest.
data Options {
  // holds slots.csv, schools.csv, students.csv, judges.csv, projects.csv and ties.csv
  folder: cli.File,
}

Options is cli.Cli { folder as "FOLDER" }

table Exit    | code: u8 {
  scheduled   | 0
  bad_input   | 2
  output_lost | 4
}

fn read_files(folder: Path) -> load.Files {
  load.Files {
    slots: io.read_text("{folder}/slots.csv"),
    schools: io.read_text("{folder}/schools.csv"),
    students: io.read_text("{folder}/students.csv"),
    judges: io.read_text("{folder}/judges.csv"),
    projects: io.read_text("{folder}/projects.csv"),
    ties: io.read_text("{folder}/ties.csv"),
  }
}

fn stop(exit: Exit, message: Str) -> u8 {
  io.report(exit.code, "judges: {system.unquoted_line(message)}")
}

fn main() -> u8 {
  options = cli.read<Options>("judges") catch e { return cli.report(e) }
  files = read_files(options.folder.path()) catch e { return stop(:bad_input, "{e}") }
  fair = load.parse_fair(files) catch sheet.Mistake(e) {
    return stop(:bad_input, "{e.file}, line {e.line}: {e.message}")
  }

  text = "{fair.projects.size} projects, {fair.judges.size} judges\n"
  io.write_stdout(text) catch e { return stop(:output_lost, "the output is incomplete: {e}") }
  Exit.scheduled.code
}
