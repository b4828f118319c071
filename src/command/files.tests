// How the command reads the six files, and what it refuses in them.
import server/scenarios { CommandResult, read_file, run_command, write_file }
import ../main { FairFiles, example, with_empty_disk, with_example, with_fair, write_files }

test "bad input is refused, with its file and line" with scenarios {
  with_example(() => {
    missing = "judges: \"other/slots.csv\": no such file or folder\n"
    expect run_command("other") == CommandResult { exit_code: 2, stderr: missing }
    expect run_command("").exit_code == 2

    write_file("fair/ties.csv", "judge,student,tie\nDr. Lim,Ben Ruiz,mentor\n")
    misspelled = "judges: ties.csv, line 2: \"Dr. Lim\" isn't in judges.csv\n"
    expect run_command("fair") == CommandResult { exit_code: 2, stderr: misspelled }
  })
}

test "each of the six files is required" with scenarios {
  absent = example[each(0..6)].0
  with_empty_disk(() => {
    for (name, contents) in example {
      if name != absent { write_file("fair/{name}", contents) }
    }

    missing = "judges: \"fair/{absent}\": no such file or folder\n"
    expect run_command("fair") == CommandResult { exit_code: 2, stderr: missing }
  })
}

test "empty columns are ignored, unless something is in one" with scenarios {
  fair = FairFiles { judges: ["Lin,biology,all,2,"], projects: ["Ants,biology,Ada,all,1"] }
  with_fair(fair, () => {
    tidy = run_command("fair")
    write_files(FairFiles {
      ..fair,
      more_judge_columns: ["", ""],
      judges: ["Lin,biology,all,2,,,"],
    })

    expect tidy.exit_code == 0 and run_command("fair") == tidy

    judges: List<Text> = ["Ruiz,biology,all,2,,", "Lin,biology,all,2,,North"]
    write_files(FairFiles { ..fair, more_judge_columns: [""], judges })
    stderr = "judges: judges.csv, line 3: column 6 has something in it, but no heading\n"
    expect run_command("fair") == CommandResult { exit_code: 2, stderr }
  })
}

test "a slot that starts at 1:00 is refused, and isn't taken as night" with scenarios {
  fair = FairFiles {
    slots: ["A,12:50,13:10", "B,1:00,1:20"],
    judges: ["Lin,biology,all,2,"],
    projects: ["Ants,biology,Ada,A,1", "Bees,biology,Ben,B,1"],
  }

  with_fair(fair, () => {
    stderr = "judges: slots.csv, line 3: \"start\" could be 13:00 or 01:00, so write one of those\n"
    expect run_command("fair") == CommandResult { exit_code: 2, stderr }
  })
}

test "a pasted name is printed without its direction marks" with scenarios {
  fair = FairFiles {
    slots: ["A,06:40,7:00", "B,7:00,7:20"],
    schools: ["PS 11", "PS 12"],
    students: ["Ada,PS 11", "Ben,PS 11"],
    more_judge_columns: ["", ""],
    judges: ["\u{202a}Lin\u{202c},biology; art,all,2,PS 12,,"],
    projects: ["Ants\u{200e},biology,Ada,A,1", "Bees,biology,Ben,B,1"],
  }

  with_fair(fair, () => {
    stdout = """
      SCHEDULED: 2 reviews of 2 projects, with 1 judge.

      Judges' timetables

      Lin (2 reviews, at most 2)
        06:40-07:00  A  Ants
        07:00-07:20  B  Bees

      Projects' visitors

      Ants (biology), by Ada
        06:40-07:00  A  Lin

      Bees (biology), by Ben
        07:00-07:20  B  Lin

      """
    expect run_command("fair") == CommandResult { exit_code: 0, stdout }

    write_files(FairFiles { ..fair, ties: ["\u{202a}Lim\u{202c},Ada,mentor"] })
    expect run_command("fair").stderr == "judges: ties.csv, line 2: \"Lim\" isn't in judges.csv\n"
  })
}

test "a no-break space in a subject doesn't make a fair impossible" with scenarios {
  fair = FairFiles {
    judges: ["Kim,earth\u{a0}science,all,1,"],
    projects: ["Rocks,earth science,Ada,all,1"],
  }

  with_fair(fair, () => {
    expect run_command("fair").stdout.starts_with("SCHEDULED: 1 review ")
  })
}

test "a school that's pasted in a second time can't hide a conflict" with scenarios {
  pasted = each("St. Mary’s", "St.\u{a0}Mary's", "St.  Mary's", "St. Mary's\u{200b}")
  fair = FairFiles {
    schools: ["St. Mary's"],
    students: ["Ada,St. Mary's"],
    judges: ["Kim,art,all,1,{pasted}"],
    projects: ["Ants,art,Ada,all,1"],
  }

  with_fair(fair, () => {
    run = run_command("fair")
    expect run.exit_code == 1 and run.stdout.contains("Kim, for Ants: shares St. Mary's with Ada")

    write_files(FairFiles { ..fair, schools: ["St. Mary's", pasted] })
    twice = run_command("fair")
    expect twice.exit_code == 2 and twice.stderr.ends_with("is listed twice\n")
  })
}

test "a school that's listed again with other punctuation can't hide a conflict" with scenarios {
  fair = FairFiles {
    schools: ["St. Mary's", "Eastfield", "St Marys"],
    students: ["Ada,St. Mary's"],
    judges: ["Lin,biology,all,2,St Marys"],
    projects: ["Ants,biology,Ada,all,1"],
  }

  with_fair(fair, () => {
    stderr =
      "judges: schools.csv, line 4: \"St Marys\" is too like \"St. Mary's\" to be another school\n"
    expect run_command("fair") == CommandResult { exit_code: 2, stderr }
  })
}

fn add_row(file: Str, row: Str) {
  rows = read_file(file) else panic("the example has {file}")
  write_file(file, "{rows}{row}\n")
}

test "a judge who is listed again with other punctuation can't hide a conflict" with scenarios {
  with_example(() => {
    add_row("fair/judges.csv", "Mr Ruiz,chemistry,all,2,")
    stderr =
      "judges: judges.csv, line 6: \"Mr Ruiz\" is too like \"Mr. Ruiz\" to be another judge\n"
    expect run_command("fair") == CommandResult { exit_code: 2, stderr }
  })
}

test "a student who is listed again with an accent can't hide a conflict" with scenarios {
  with_example(() => {
    add_row("fair/students.csv", "Ben Ruíz,Eastfield")
    add_row("fair/projects.csv", "Kites,physics,Ben Ruíz,all,1")
    stderr =
      "judges: students.csv, line 6: \"Ben Ruíz\" is too like \"Ben Ruiz\" to be another student\n"
    expect run_command("fair") == CommandResult { exit_code: 2, stderr }
  })
}

test "ditto marks in the notes can't swallow a tie" with scenarios {
  with_example(() => {
    write_file(
      "fair/ties.csv",
      """
        judge,student,tie,notes
        Mr. Ruiz,Ben Ruiz,relative,told us by email
        Prof. Adams,Cleo Park,mentor,"
        Mr. Ruiz,Dev Shah,mentor,"

        """,
    )
    run = run_command("fair")
    expect run.exit_code == 2 and run.stderr.starts_with("judges: ties.csv, line 3: a quote ")
  })
}

test "ditto marks can't swallow a tie whose row lacks its last comma" with scenarios {
  with_example(() => {
    write_file(
      "fair/ties.csv",
      """
        judge,student,tie,notes
        Mr. Ruiz,Ben Ruiz,relative,"
        Mr. Ruiz,Dev Shah,mentor
        Prof. Adams,Cleo Park,mentor,"

        """,
    )
    message = "a quote here puts a line break in a cell, which this file can't have"
    expect run_command("fair")
      == CommandResult { exit_code: 2, stderr: "judges: ties.csv, line 2: {message}\n" }
  })
}

test "ditto marks in the notes can't swallow a judge" with scenarios {
  fair = FairFiles {
    more_judge_columns: ["notes"],
    judges: [`Ann,art,all,2,,"`, `Bob,art,all,2,,"`],
    projects: ["Ants,art,Ada,A,1"],
  }

  with_fair(fair, () => {
    stderr = "judges: judges.csv, line 2: a quote here takes in the row below it\n"
    expect run_command("fair") == CommandResult { exit_code: 2, stderr }
  })
}

test "a note may have line breaks, and in schools.csv even a comma on each line" with scenarios {
  fair = FairFiles {
    more_school_columns: ["notes"],
    schools: ["North,\"Ask for Lee, the head\nor Kim, her deputy\"", "South,"],
    more_judge_columns: ["notes"],
    judges: ["Ann,art,all,2,South,\"Needs parking\nand lunch\""],
    projects: ["Ants,art,Ada,A,1"],
  }

  with_fair(fair, () => {
    stdout = """
      SCHEDULED: 1 review of 1 project, with 1 judge.

      Judges' timetables

      Ann (1 review, at most 2)
        09:00-09:20  A  Ants

      Projects' visitors

      Ants (art), by Ada
        09:00-09:20  A  Ann

      """
    expect run_command("fair") == CommandResult { exit_code: 0, stdout }
  })
}
