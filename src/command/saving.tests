// What --save writes, and when it doesn't. test/saving.py tries links, on a real disk.
import server/scenarios { CommandResult, read_file, run_command, write_file }
import ../main { FairFiles, with_example, with_fair }

// A project's name has to be quoted in the file that's saved.
const quoted_fair = FairFiles {
  judges: ["Ann,art,A; B,2,", "Bob,art,B,1,"],
  projects: [`"Ants, ""Big"" Ones",art,Ada,A; B,2`, "Bees,art,Ben,A; B,1"],
}

const quoted_plan = """
  slot,judge,project
  A,Ann,"Ants, ""Big"" Ones"
  B,Ann,Bees
  B,Bob,"Ants, ""Big"" Ones"

  """

const quoted_timetables = """
  Judges' timetables

  Ann (2 reviews, at most 2)
    09:00-09:20  A  Ants, "Big" Ones
    09:20-09:40  B  Bees

  Bob (1 review, at most 1)
    09:20-09:40  B  Ants, "Big" Ones

  Projects' visitors

  Ants, "Big" Ones (art), by Ada
    09:00-09:20  A  Ann
    09:20-09:40  B  Bob

  Bees (art), by Ben
    09:20-09:40  B  Ann

  """

test "--save replaces a file with the schedule that's printed" with scenarios {
  with_fair(quoted_fair, () => {
    write_file("plan.csv", "longer than the schedule\n".repeat(20))
    stdout = "SCHEDULED: 3 reviews of 2 projects, with 2 judges.\n\n{quoted_timetables}"
    expect run_command("fair --save plan.csv") == CommandResult { exit_code: 0, stdout }
    expect read_file("plan.csv") == quoted_plan
  })
}

test "a saved schedule that still works is kept whole, at any effort" with scenarios {
  with_fair(quoted_fair, () => {
    write_file("plan.csv", quoted_plan)
    opening = "SCHEDULED: 3 reviews of 2 projects, with 2 judges."
    stdout = "{opening}\n\nChanges: 0 cancelled, 0 added, 3 kept.\n\n{quoted_timetables}"
    expect run_command("fair --from plan.csv --save plan.csv{each("", " --effort 0")}")
      == CommandResult { exit_code: 0, stdout }
    expect read_file("plan.csv") == quoted_plan
  })
}

test "nothing is saved without a schedule" with scenarios {
  with_example(() => {
    write_file("plan.csv", "as it was")
    expect run_command("fair --save plan.csv --effort 0").exit_code == 3
    write_file("fair/ties.csv", "judge,student,tie\nMr. Ruiz,Dev Shah,mentor\n")
    expect run_command("fair --save plan.csv").exit_code == 1
    expect run_command("other --save plan.csv").exit_code == 2
    expect read_file("plan.csv") == "as it was"
  })
}

test "a file that can't be written exits with 4, and no schedule is printed" with scenarios {
  with_example(() => {
    run = run_command("fair --save {each("nowhere/plan.csv", "fair")}")
    expect run.exit_code == 4 and run.stdout == ""
    expect run.stderr.starts_with("judges: the schedule wasn't saved: ")
  })
}

// Each judge is tied to one student, and one of them shares that student's name.
const tied_fair = FairFiles {
  more_judge_columns: ["notes"],
  judges: ["Ann,art,all,2,,\"Needs parking\nand lunch\"", "Ben,art,all,2,,"],
  projects: ["Ants,art,Ada,A,1", "Bees,art,Ben,B,1"],
  more_tie_columns: ["notes"],
  ties: [`Ben,Ben,relative,"father, and son"`, "Ann,Ada,mentor,"],
}

test "--save refuses one of the fair's own files" with scenarios {
  with_fair(tied_fair, () => {
    ties = read_file("fair/ties.csv")
    stderr = "judges: --save would replace the fair's own ties.csv\n"
    expect run_command("fair --save {each("fair/ties.csv", "./fair/../fair/ties.csv")}")
      == CommandResult { exit_code: 2, stderr }
    expect read_file("fair/ties.csv") == ties
  })
}

test "--save takes another file in the fair's folder, or a ties.csv elsewhere" with scenarios {
  file = each("ties.csv", "fair/plan.csv")
  with_fair(tied_fair, () => {
    stdout = """
      SCHEDULED: 2 reviews of 2 projects, with 2 judges.

      Judges' timetables

      Ann (1 review, at most 2)
        09:20-09:40  B  Bees

      Ben (1 review, at most 2)
        09:00-09:20  A  Ants

      Projects' visitors

      Ants (art), by Ada
        09:00-09:20  A  Ben

      Bees (art), by Ben
        09:20-09:40  B  Ann

      """
    expect run_command("fair --save {file}") == CommandResult { exit_code: 0, stdout }
    expect read_file(file) == "slot,judge,project\nA,Ben,Ants\nB,Ann,Bees\n"
  })
}
