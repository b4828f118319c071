// These tests run the real main on a simulated machine, where fair/ is a copy of example/.
import server/scenarios { CommandResult, read_file, run_command, write_file }

const example: [(Str, [u8])] = embed "../example/"

fn with_example(scene: fn()) {
  scenarios.run(main, autostart: false, () => {
    for (name, contents) in example { write_file("fair/{name}", contents) }
    scene()
  })
}

test "the example is scheduled" with scenarios {
  with_example(() => {
    run = run_command("fair")
    expect run.exit_code == 0 and run.stderr == ""
    expect run.stdout.starts_with("SCHEDULED: 6 reviews of 3 projects, with 4 judges.\n")
    expect run_command("fair") == run
  })
}

test "a conflict is honored even when that leaves no schedule" with scenarios {
  with_example(() => {
    write_file("fair/ties.csv", "judge,student,tie\nMr. Ruiz,Dev Shah,mentor\n")
    run = run_command(each("fair", "fair --effort 0"))
    expect run.exit_code == 1 and run.stdout.starts_with("IMPOSSIBLE: ")
    expect run.stdout.ends_with("""
      Shortage 1: 2 reviews are needed, but at most 1 can be given.
        Projects:
          Paper Bridges (physics) needs 2 reviews
        What limits them:
          1 review: Prof. Adams can give only one review to Paper Bridges
        Judges of the subject who can't help:
          Mr. Ruiz, for Paper Bridges: mentored Dev Shah

      """)
  })
}

test "a deadlock is only called impossible once the search has finished" with scenarios {
  with_example(() => {
    judges = "Ann,art,A;B,4,\nBob,art,A;C,1,\n"
    projects = "Ants,art,Ada Okafor,A;B,2\nBees,art,Ben Ruiz,B;C,1\n"
    write_file("fair/judges.csv", "judge,subjects,slots,max_reviews,schools\n{judges}")
    write_file("fair/projects.csv", "project,subject,students,slots,reviews\n{projects}")
    write_file("fair/ties.csv", "judge,student,tie\n")
    finished = run_command("fair")
    expect finished.exit_code == 1 and finished.stdout.starts_with("IMPOSSIBLE: ")
    cut_short = run_command("fair --effort 0")
    expect cut_short.exit_code == 3 and cut_short.stdout.starts_with("UNDECIDED: ")
  })
}

test "a search that gives up says so, with its own exit code" with scenarios {
  with_example(() => {
    run = run_command("fair --effort 0")
    expect run.exit_code == 3 and run.stdout.starts_with("UNDECIDED: ")
  })
}

test "bad input is refused, with its file and line" with scenarios {
  with_example(() => {
    missing = "judges: \"other/slots.csv\": no such file or folder\n"
    expect run_command("other") == CommandResult { exit_code: 2, stderr: missing }
    expect run_command("").exit_code == 2

    write_file("fair/ties.csv", "judge,student,tie\nDr. Lim,Ben Ruiz,mentor\n")
    misspelled = "judges: ties.csv, line 2: \"Dr. Lim\" isn't in judges.csv\n"
    expect run_command("fair") == CommandResult { exit_code: 2, stderr: misspelled }
  })
}

test "each of the six files is required" with scenarios {
  absent = example[each(0..6)].0
  scenarios.run(main, autostart: false, () => {
    for (name, contents) in example {
      if name != absent { write_file("fair/{name}", contents) }
    }

    missing = "judges: \"fair/{absent}\": no such file or folder\n"
    expect run_command("fair") == CommandResult { exit_code: 2, stderr: missing }
  })
}

test "a school that's pasted in a second time can't hide a conflict" with scenarios {
  pasted = each("St. Mary’s", "St.\u{a0}Mary's", "St.  Mary's", "St. Mary's\u{200b}")
  with_example(() => {
    write_pair(judge: "Kim,art,all,1,{pasted}", project: "Ants,art,Ada,all,1")
    run = run_command("fair")
    expect run.exit_code == 1 and run.stdout.contains("Kim, for Ants: shares St. Mary's with Ada")

    write_file("fair/schools.csv", "school\nSt. Mary's\n{pasted}\n")
    twice = run_command("fair")
    expect twice.exit_code == 2 and twice.stderr.ends_with("is listed twice\n")
  })
}

test "a no-break space in a subject doesn't make a fair impossible" with scenarios {
  with_example(() => {
    write_pair(judge: "Kim,earth\u{a0}science,all,1,", project: "Rocks,earth science,Ada,all,1")
    expect run_command("fair").stdout.starts_with("SCHEDULED: 1 review ")
  })
}

// Leaves the fair with one judge and one project. Its only student is Ada, of St. Mary's.
fn write_pair(judge: Str, project: Str) {
  write_file("fair/schools.csv", "school\nSt. Mary's\n")
  write_file("fair/students.csv", "student,schools\nAda,St. Mary's\n")
  write_file("fair/judges.csv", "judge,subjects,slots,max_reviews,schools\n{judge}\n")
  write_file("fair/projects.csv", "project,subject,students,slots,reviews\n{project}\n")
  write_file("fair/ties.csv", "judge,student,tie\n")
}

test "ditto marks in the notes can't swallow a tie" with scenarios {
  with_example(() => {
    write_file(
      "fair/ties.csv",
      """
        judge,student,tie,notes
        Mr. Ruiz,Ben Ruiz,relative,told us by email
        Prof. Adams,Cleo Park,mentor,"
        Mr. Ruiz,Dev Shah,mentor,"

        """,
    )
    run = run_command("fair")
    expect run.exit_code == 2 and run.stderr.starts_with("judges: ties.csv, line 3: a quote ")
  })
}

test "nor can they if a row between them lacks its last comma" with scenarios {
  with_example(() => {
    write_file(
      "fair/ties.csv",
      """
        judge,student,tie,notes
        Mr. Ruiz,Ben Ruiz,relative,"
        Mr. Ruiz,Dev Shah,mentor
        Prof. Adams,Cleo Park,mentor,"

        """,
    )
    message = "a quote here puts a line break in a cell, which this file can't have"
    expect run_command("fair")
      == CommandResult { exit_code: 2, stderr: "judges: ties.csv, line 2: {message}\n" }
  })
}

test "a school that's listed again with other punctuation can't hide a conflict" with scenarios {
  with_example(() => {
    write_pair(judge: "Lin,biology,all,2,St Marys", project: "Ants,biology,Ada,all,1")
    write_file("fair/schools.csv", "school\nSt. Mary's\nEastfield\nSt Marys\n")
    stderr =
      "judges: schools.csv, line 4: \"St Marys\" is too like \"St. Mary's\" to be another school\n"
    expect run_command("fair") == CommandResult { exit_code: 2, stderr }
  })
}

fn add_row(file: Str, row: Str) {
  rows = read_file(file) else panic("the example has {file}")
  write_file(file, "{rows}{row}\n")
}

test "a judge who is listed again with other punctuation can't hide a conflict" with scenarios {
  with_example(() => {
    add_row("fair/judges.csv", "Mr Ruiz,chemistry,all,2,")
    stderr =
      "judges: judges.csv, line 6: \"Mr Ruiz\" is too like \"Mr. Ruiz\" to be another judge\n"
    expect run_command("fair") == CommandResult { exit_code: 2, stderr }
  })
}

test "nor can a student who is listed again with an accent" with scenarios {
  with_example(() => {
    add_row("fair/students.csv", "Ben Ruíz,Eastfield")
    add_row("fair/projects.csv", "Kites,physics,Ben Ruíz,all,1")
    stderr =
      "judges: students.csv, line 6: \"Ben Ruíz\" is too like \"Ben Ruiz\" to be another student\n"
    expect run_command("fair") == CommandResult { exit_code: 2, stderr }
  })
}

// Leaves the fair with these rows, the slots A and B, and Ada and Ben of Eastfield.
fn write_small_fair(judges: Str, projects: Str) {
  write_file("fair/slots.csv", "slot,start,end\nA,9:00,9:20\nB,9:20,9:40\n")
  write_file("fair/students.csv", "student,schools\nAda,Eastfield\nBen,Eastfield\n")
  write_file("fair/judges.csv", "judge,subjects,slots,max_reviews,schools\n{judges}\n")
  write_file("fair/projects.csv", "project,subject,students,slots,reviews\n{projects}\n")
  write_file("fair/ties.csv", "judge,student,tie\n")
}

test "a student's two projects are visited in different slots" with scenarios {
  with_example(() => {
    write_small_fair(
      judges: "Lin,biology,all,2,\nRuiz,physics,A,2,",
      projects: "Ants,biology,Ada,all,1\nBridges,physics,Ada; Ben,all,1",
    )
    stdout = """
      SCHEDULED: 2 reviews of 2 projects, with 2 judges.

      Judges' timetables

      Lin (1 review, at most 2)
        09:20-09:40  B  Ants

      Ruiz (1 review, at most 2)
        09:00-09:20  A  Bridges

      Projects' visitors

      Ants (biology), by Ada
        09:20-09:40  B  Lin

      Bridges (physics), by Ada, Ben
        09:00-09:20  A  Ruiz

      """
    expect run_command("fair") == CommandResult { exit_code: 0, stdout }
  })
}

test "a student with more reviews than slots is a shortage, at any effort" with scenarios {
  with_example(() => {
    write_small_fair(
      judges: "Lin,biology,all,2,\nRuiz,biology,all,2,\nNovak,biology,all,2,",
      projects: "Ants,biology,Ada,all,2\nBees,biology,Ada,all,1",
    )
    stdout = """
      IMPOSSIBLE: no schedule exists. Each shortage below is enough to rule one out,
      and mending them may bring others to light.

      Shortage 1: 3 reviews are needed, but at most 2 can be given.
        Projects:
          Ants (biology) needs 2 reviews
          Bees (biology) needs 1 review
        What limits them:
          2 reviews: Ada can see one judge per slot, in A, B

      """
    expect run_command(each("fair", "fair --effort 0")) == CommandResult { exit_code: 1, stdout }
  })
}

test "1:00 isn't taken as night" with scenarios {
  with_example(() => {
    write_small_fair(
      judges: "Lin,biology,all,2,",
      projects: "Ants,biology,Ada,A,1\nBees,biology,Ben,B,1",
    )
    write_file("fair/slots.csv", "slot,start,end\nA,12:50,13:10\nB,1:00,1:20\n")
    stderr = "judges: slots.csv, line 3: \"start\" could be 13:00 or 01:00, so write one of those\n"
    expect run_command("fair") == CommandResult { exit_code: 2, stderr }
  })
}

test "a mistyped subject is pointed out" with scenarios {
  with_example(() => {
    write_small_fair(
      judges: "Lin,\"Biology, Physics\",all,2,\nRuiz,biolgy,all,2,\nNovak,Biolgy,all,2,",
      projects: "Ants,biology,Ada,all,1",
    )
    stdout = """
      IMPOSSIBLE: no schedule exists. Each shortage below is enough to rule one out,
      and mending them may bring others to light.

      Shortage 1: 1 review is needed, but at most 0 can be given.
        Projects:
          Ants (biology) needs 1 review
        What limits them:
          No judge can visit.

      Check the spelling of these subjects:
        "biology": no judge lists it
        "biology, physics": no project has it
        "biolgy": no project has it

      """
    expect run_command("fair") == CommandResult { exit_code: 1, stdout }
  })
}

test "empty columns are ignored, unless something is in one" with scenarios {
  with_example(() => {
    write_small_fair(judges: "Lin,biology,all,2,", projects: "Ants,biology,Ada,all,1")
    tidy = run_command("fair")
    header = "judge,subjects,slots,max_reviews,schools"
    write_file("fair/judges.csv", "{header},,\nLin,biology,all,2,,,\n")
    expect tidy.exit_code == 0 and run_command("fair") == tidy

    write_file("fair/judges.csv", "{header},\nRuiz,biology,all,2,,\nLin,biology,all,2,,Eastfield\n")
    stderr = "judges: judges.csv, line 3: column 6 has something in it, but no heading\n"
    expect run_command("fair") == CommandResult { exit_code: 2, stderr }
  })
}

test "a pasted name is printed without its direction marks" with scenarios {
  with_example(() => {
    write_small_fair(judges: "", projects: "Ants\u{200e},biology,Ada,A,1\nBees,biology,Ben,B,1")
    write_file("fair/slots.csv", "slot,start,end\nA,06:40,7:00\nB,7:00,7:20\n")
    write_file("fair/schools.csv", "school\nPS 11\nPS 12\n")
    write_file("fair/students.csv", "student,schools\nAda,PS 11\nBen,PS 11\n")
    write_file(
      "fair/judges.csv",
      "judge,subjects,slots,max_reviews,schools,,\n\u{202a}Lin\u{202c},biology; art,all,2,PS 12,,\n",
    )
    stdout = """
      SCHEDULED: 2 reviews of 2 projects, with 1 judge.

      Judges' timetables

      Lin (2 reviews, at most 2)
        06:40-07:00  A  Ants
        07:00-07:20  B  Bees

      Projects' visitors

      Ants (biology), by Ada
        06:40-07:00  A  Lin

      Bees (biology), by Ben
        07:00-07:20  B  Lin

      """
    expect run_command("fair") == CommandResult { exit_code: 0, stdout }

    write_file("fair/ties.csv", "judge,student,tie\n\u{202a}Lim\u{202c},Ada,mentor\n")
    expect run_command("fair").stderr == "judges: ties.csv, line 2: \"Lim\" isn't in judges.csv\n"
  })
}

// Writes a fair with this many slots, of 20 minutes each from 09:00, and four students of North.
fn write_fair(slot_count: Size, judges: Str, projects: Str) {
  slots = ["A,09:00,09:20", "B,09:20,09:40", "C,09:40,10:00", "D,10:00,10:20"]
  write_file("fair/slots.csv", "slot,start,end\n{slots[..slot_count].join("\n")}\n")
  write_file("fair/schools.csv", "school\nNorth\n")
  write_file("fair/students.csv", "student,schools\nAda,North\nBen,North\nCleo,North\nDev,North\n")
  write_file("fair/judges.csv", "judge,subjects,slots,max_reviews,schools\n{judges}\n")
  write_file("fair/projects.csv", "project,subject,students,slots,reviews\n{projects}\n")
  write_file("fair/ties.csv", "judge,student,tie\n")
}

fn write_quoted_fair() {
  write_fair(
    2,
    judges: "Ann,art,A; B,2,\nBob,art,B,1,",
    projects: `"Ants, ""Big"" Ones",art,Ada,A; B,2` + "\nBees,art,Ben,A; B,1",
  )
}

const quoted_plan = """
  slot,judge,project
  A,Ann,"Ants, ""Big"" Ones"
  B,Ann,Bees
  B,Bob,"Ants, ""Big"" Ones"

  """

const quoted_timetables = """
  Judges' timetables

  Ann (2 reviews, at most 2)
    09:00-09:20  A  Ants, "Big" Ones
    09:20-09:40  B  Bees

  Bob (1 review, at most 1)
    09:20-09:40  B  Ants, "Big" Ones

  Projects' visitors

  Ants, "Big" Ones (art), by Ada
    09:00-09:20  A  Ann
    09:20-09:40  B  Bob

  Bees (art), by Ben
    09:20-09:40  B  Ann

  """

test "--save replaces a file with the schedule that's printed" with scenarios {
  with_example(() => {
    write_quoted_fair()
    write_file("plan.csv", "longer than the schedule\n".repeat(20))
    stdout = "SCHEDULED: 3 reviews of 2 projects, with 2 judges.\n\n{quoted_timetables}"
    expect run_command("fair --save plan.csv") == CommandResult { exit_code: 0, stdout }
    expect read_file("plan.csv") == quoted_plan
  })
}

test "nothing is saved without a schedule" with scenarios {
  with_example(() => {
    write_file("plan.csv", "as it was")
    expect run_command("fair --save plan.csv --effort 0").exit_code == 3
    write_file("fair/ties.csv", "judge,student,tie\nMr. Ruiz,Dev Shah,mentor\n")
    expect run_command("fair --save plan.csv").exit_code == 1
    expect run_command("other --save plan.csv").exit_code == 2
    expect read_file("plan.csv") == "as it was"
  })
}

// Each judge is tied to one student, and one of them shares that student's name.
fn write_tied_fair() {
  write_fair(2, judges: "", projects: "Ants,art,Ada,A,1\nBees,art,Ben,B,1")
  judges = "Ann,art,all,2,,\"Needs parking\nand lunch\"\nBen,art,all,2,,\n"
  write_file("fair/judges.csv", "judge,subjects,slots,max_reviews,schools,notes\n{judges}")
  ties = "Ben,Ben,relative,\"father, and son\"\nAnn,Ada,mentor,\n"
  write_file("fair/ties.csv", "judge,student,tie,notes\n{ties}")
}

test "--save refuses one of the fair's own files" with scenarios {
  with_example(() => {
    write_tied_fair()
    ties = read_file("fair/ties.csv")
    stderr = "judges: --save would replace the fair's own ties.csv\n"
    expect run_command("fair --save {each("fair/ties.csv", "./fair/../fair/ties.csv")}")
      == CommandResult { exit_code: 2, stderr }
    expect read_file("fair/ties.csv") == ties
  })
}

test "--save takes another file in that folder, or a ties.csv elsewhere" with scenarios {
  file = each("ties.csv", "fair/plan.csv")
  with_example(() => {
    write_tied_fair()
    stdout = """
      SCHEDULED: 2 reviews of 2 projects, with 2 judges.

      Judges' timetables

      Ann (1 review, at most 2)
        09:20-09:40  B  Bees

      Ben (1 review, at most 2)
        09:00-09:20  A  Ants

      Projects' visitors

      Ants (art), by Ada
        09:00-09:20  A  Ben

      Bees (art), by Ben
        09:20-09:40  B  Ann

      """
    expect run_command("fair --save {file}") == CommandResult { exit_code: 0, stdout }
    expect read_file(file) == "slot,judge,project\nA,Ben,Ants\nB,Ann,Bees\n"
  })
}

test "a file that can't be written exits with 4, and no schedule is printed" with scenarios {
  with_example(() => {
    run = run_command("fair --save {each("nowhere/plan.csv", "fair")}")
    expect run.exit_code == 4 and run.stdout == ""
    expect run.stderr.starts_with("judges: the schedule wasn't saved: ")
  })
}

test "a schedule that still works is kept whole, at any effort" with scenarios {
  with_example(() => {
    write_quoted_fair()
    write_file("plan.csv", quoted_plan)
    opening = "SCHEDULED: 3 reviews of 2 projects, with 2 judges."
    stdout = "{opening}\n\nChanges: 0 cancelled, 0 added, 3 kept.\n\n{quoted_timetables}"
    expect run_command("fair --from plan.csv --save plan.csv{each("", " --effort 0")}")
      == CommandResult { exit_code: 0, stdout }
    expect read_file("plan.csv") == quoted_plan
  })
}

test "a late project's visit goes to the judge who has kept fewer" with scenarios {
  with_example(() => {
    write_fair(
      4,
      judges: "Ann,art,A; B; C; D,4,\nBob,art,A; B; C; D,4,",
      projects: "Ants,art,Ada,all,1\nBees,art,Ben,all,1\nCaves,art,Cleo,all,1\nDunes,art,Dev,D,1",
    )
    write_file("plan.csv", "slot,judge,project\nA,Ann,Caves\nB,Ann,Bees\nC,Ann,Ants\n")
    stdout = """
      SCHEDULED: 4 reviews of 4 projects, with 2 judges.

      Changes: 0 cancelled, 1 added, 3 kept.
        Add D: Bob at Dunes

      Judges' timetables

      Ann (3 reviews, at most 4)
        09:00-09:20  A  Caves
        09:20-09:40  B  Bees
        09:40-10:00  C  Ants

      Bob (1 review, at most 4) CHANGED
        10:00-10:20  D  Dunes

      Projects' visitors

      Ants (art), by Ada
        09:40-10:00  C  Ann

      Bees (art), by Ben
        09:20-09:40  B  Ann

      Caves (art), by Cleo
        09:00-09:20  A  Ann

      Dunes (art), by Dev CHANGED
        10:00-10:20  D  Bob

      """
    expect run_command("fair --from plan.csv") == CommandResult { exit_code: 0, stdout }
  })
}

test "an earlier file that's missing, or has an unlisted name, is refused" with scenarios {
  with_example(() => {
    write_quoted_fair()
    missing = "judges: \"plan.csv\": no such file or folder\n"
    expect run_command("fair --from plan.csv") == CommandResult { exit_code: 2, stderr: missing }

    write_file("plan.csv", "slot,judge,project\nA,Ann,Bees\nB,Zed,Bees\n")
    stderr = "judges: plan.csv, line 3: \"Zed\" isn't in judges.csv\n"
    expect run_command("fair --from plan.csv") == CommandResult { exit_code: 2, stderr }
  })
}

test "with --now, an impossible fair's report counts only what's left" with scenarios {
  with_example(() => {
    write_fair(2, judges: "Ann,art,A; B,2,\nBob,art,A,2,", projects: "Ants,art,Ada,A; B,2")
    write_file("plan.csv", "slot,judge,project\nA,Ann,Ants\nB,Bob,Ants\n")
    stdout = """
      IMPOSSIBLE: no schedule exists. Each shortage below is enough to rule one out,
      and mending them may bring others to light.
      Only what's left from 09:05 is counted.

      Shortage 1: 1 review is needed, but at most 0 can be given.
        Projects:
          Ants (art) needs 1 review
        What limits them:
          No judge can visit.
        Judges of the subject who can't help:
          Ann, for Ants: already visited it
          Bob, for Ants: no slot in common

      """
    now = each("9:05", "09:05", "09:05:00", "\u{200e}9:05\u{a0}")
    expect run_command("fair --from plan.csv --now {now}") == CommandResult { exit_code: 1, stdout }
    expect run_command("fair --from plan.csv").exit_code == 0
  })
}

test "past visits that break a rule together are refused" with scenarios {
  with_example(() => {
    write_fair(
      3,
      judges: "Ann,art,A; B; C,1,\nBob,art,A; B; C,2,",
      projects: "Ants,art,Ada,A; B; C,1\nBees,art,Ben,A; B; C,1",
    )
    write_file("plan.csv", "slot,judge,project\nA,Ann,Ants\nB,Ann,Bees\n")
    stderr = "judges: plan.csv: the past visits take Ann over their maximum of 1 review\n"
    expect run_command("fair --from plan.csv --now 9:40") == CommandResult { exit_code: 2, stderr }
    expect run_command("fair --from plan.csv --now 9:20").stdout.contains("Cancel B: Ann at Bees")
  })
}

test "--now needs --from, and a time that slots.csv could have" with scenarios {
  with_example(() => {
    alone = run_command("fair --now 9:20")
    expect alone.exit_code == 2
      and alone.stdout == ""
      and alone.stderr.contains("--now needs --from")

    write_file("plan.csv", "slot,judge,project\n")
    stderr = "judges: --now could be 13:20 or 01:20, so write one of those\n"
    expect run_command("fair --from plan.csv --now 1:20") == CommandResult { exit_code: 2, stderr }
    odd = run_command("fair --from plan.csv --now {each("24:00", "9:20:30", "noon")}")
    expect odd.exit_code == 2 and odd.stderr.starts_with("judges: --now has to be a time ")
  })
}

test "when a judge drops out, another's visit moves only because it has to" with scenarios {
  with_example(() => {
    write_fair(
      2,
      judges: "Ann,art,,1,\nBob,art; bio,A,1,\nCy,bio,B,1,\nDi,geo,A; B,2,",
      projects: "Ants,art,Ada,A; B,1\nBees,bio,Ben,A; B,1\nCaves,geo,Cleo,A; B,1",
    )
    write_file("plan.csv", "slot,judge,project\nA,Ann,Ants\nA,Bob,Bees\nB,Di,Caves\n")
    stdout = """
      SCHEDULED: 3 reviews of 3 projects, with 4 judges.

      Changes: 2 cancelled, 2 added, 1 kept.
        Cancel A: Ann at Ants
        Cancel A: Bob at Bees
        Add A: Bob at Ants
        Add B: Cy at Bees

      Judges' timetables

      Ann (0 reviews, at most 1) CHANGED

      Bob (1 review, at most 1) CHANGED
        09:00-09:20  A  Ants

      Cy (1 review, at most 1) CHANGED
        09:20-09:40  B  Bees

      Di (1 review, at most 2)
        09:20-09:40  B  Caves

      Projects' visitors

      Ants (art), by Ada CHANGED
        09:00-09:20  A  Bob

      Bees (bio), by Ben CHANGED
        09:20-09:40  B  Cy

      Caves (geo), by Cleo
        09:20-09:40  B  Di

      """
    expect run_command("fair --from plan.csv") == CommandResult { exit_code: 0, stdout }
  })
}

test "a past visit with a conflict that was found late is made up for" with scenarios {
  with_example(() => {
    write_fair(
      3,
      judges: "Ann,art,A; B; C,2,\nBob,art,A; B,2,\nCy,art,A,1,",
      projects: "Ants,art,Ada,A; B; C,1\nBees,art,Ben,A; B,1\nCaves,art,Cleo,A; B; C,1",
    )
    write_file("fair/ties.csv", "judge,student,tie\nAnn,Ada,mentor\n")
    write_file("plan.csv", "slot,judge,project\nA,Ann,Ants\nA,Cy,Caves\nB,Bob,Bees\n")
    stdout = """
      SCHEDULED: 3 reviews of 3 projects, with 3 judges.

      Changes: 2 cancelled, 2 added, 1 kept.
        Cancel A: Ann at Ants
        Cancel B: Bob at Bees
        Add B: Ann at Bees
        Add B: Bob at Ants

      Judges' timetables

      Ann (1 review, at most 2) CHANGED
        09:20-09:40  B  Bees

      Bob (1 review, at most 2) CHANGED
        09:20-09:40  B  Ants

      Cy (1 review, at most 1)
        09:00-09:20  A  Caves

      Projects' visitors

      Ants (art), by Ada CHANGED
        09:20-09:40  B  Bob

      Bees (art), by Ben CHANGED
        09:20-09:40  B  Ann

      Caves (art), by Cleo
        09:00-09:20  A  Cy

      """
    expect run_command("fair --from plan.csv --now 09:20") == CommandResult { exit_code: 0, stdout }
  })
}

const three_projects = "Ants,art,Ada,A; B; C,1\nBees,art,Ben,A; B; C,1\nCaves,art,Cleo,A; B; C,1"
const ann_to_zoe = "fair --from plan.csv --replace Ann --with Zoe"

// In the earlier schedule, Ann visits Bees, Caves and then Ants.
fn write_anns_day(judges: Str, projects: Str = three_projects) {
  write_fair(3, judges, projects)
  write_file("plan.csv", "slot,judge,project\nC,Ann,Ants\nA,Ann,Bees\nB,Ann,Caves\n")
}

test "--replace and --with need each other, and --from" with scenarios {
  (options, message) = each(
    ("--replace Ann --with Zoe", "--replace needs --with and --from"),
    ("--replace Ann --from plan.csv", "--replace needs --with and --from"),
    ("--with Zoe --from plan.csv", "--with needs --replace and --from"),
    ("--with Zoe", "--with needs --replace and --from"),
  )
  with_example(() => {
    write_anns_day("Ann,art,,3,\nBob,art,A; B; C,3,\nZoe,art,A; B; C,3,")
    run = run_command("fair {options}")
    expect run.exit_code == 2 and run.stdout == "" and run.stderr.contains(message)
  })
}

test "a stand-in has to be another listed judge, with no earlier visit" with scenarios {
  (options, message) = each(
    ("--replace Ann --with Zed", "\"Zed\" isn't in judges.csv"),
    ("--replace Anne --with Zoe", "\"Anne\" isn't in judges.csv"),
    ("--replace zoe --with ZOE", "--replace and --with both name Zoe"),
    ("--replace Bob --with ann", "Ann already has a visit in plan.csv, so can't be a stand-in"),
  )
  with_example(() => {
    write_anns_day("Ann,art,,3,\nBob,art,A; B; C,3,\nZoe,art,A; B; C,3,")
    expect run_command("fair --from plan.csv --save new.csv {options}")
      == CommandResult { exit_code: 2, stderr: "judges: {message}\n" }
    expect read_file("new.csv") is none
  })
}

test "a judge who can still attend hands nothing over" with scenarios {
  with_example(() => {
    write_anns_day("Ann,art,all,3,\nZoe,art,all,3,")
    run = run_command("fair --from plan.csv --replace \u{200e}ANN\u{a0} --with ｚoe")
    expect run.exit_code == 0
    expect run.stdout.split_text("\n\n").get(1)
      == "Changes: 0 cancelled, 0 added, 3 kept.\nHanded over: 0 of 0, from Ann to Zoe."
  })
}

test "a stand-in takes over a whole timetable, at any effort, and it's saved" with scenarios {
  with_example(() => {
    write_anns_day("Ann,art,,3,\nBob,art,A; B; C,3,\nZoe,art,A; B; C,3,")
    stdout = """
      SCHEDULED: 3 reviews of 3 projects, with 3 judges.

      Changes: 3 cancelled, 3 added, 0 kept.
        Cancel A: Ann at Bees
        Cancel B: Ann at Caves
        Cancel C: Ann at Ants
        Add A: Zoe at Bees
        Add B: Zoe at Caves
        Add C: Zoe at Ants
      Handed over: 3 of 3, from Ann to Zoe.

      Judges' timetables

      Ann (0 reviews, at most 3) CHANGED

      Bob (0 reviews, at most 3)

      Zoe (3 reviews, at most 3) CHANGED
        09:00-09:20  A  Bees
        09:20-09:40  B  Caves
        09:40-10:00  C  Ants

      Projects' visitors

      Ants (art), by Ada CHANGED
        09:40-10:00  C  Zoe

      Bees (art), by Ben CHANGED
        09:00-09:20  A  Zoe

      Caves (art), by Cleo CHANGED
        09:20-09:40  B  Zoe

      """
    expect run_command("{ann_to_zoe} --save plan.csv{each("", " --effort 0")}")
      == CommandResult { exit_code: 0, stdout }

    opening = "SCHEDULED: 3 reviews of 3 projects, with 3 judges."
    days = stdout.split_text("\n\n").list()[2..].join("\n\n").replace(" CHANGED", "")
    unchanged = "{opening}\n\nChanges: 0 cancelled, 0 added, 3 kept.\n\n{days}"
    expect run_command("fair --from plan.csv") == CommandResult { exit_code: 0, stdout: unchanged }

    stderr = "judges: Zoe already has a visit in plan.csv, so can't be a stand-in\n"
    expect run_command(ann_to_zoe) == CommandResult { exit_code: 2, stderr }
  })
}

test "a visit in another subject, or a slot that the stand-in lacks, is replanned" with scenarios {
  with_example(() => {
    write_anns_day(
      judges: "Ann,art; bio,,3,\nBob,bio,A,3,\nZoe,art,B; C,3,",
      projects: three_projects.replace("Caves,art", "Caves,bio"),
    )
    stdout = """
      SCHEDULED: 3 reviews of 3 projects, with 3 judges.

      Changes: 3 cancelled, 3 added, 0 kept.
        Cancel A: Ann at Bees
        Cancel B: Ann at Caves
        Cancel C: Ann at Ants
        Add A: Bob at Caves
        Add B: Zoe at Bees
        Add C: Zoe at Ants
      Handed over: 1 of 3, from Ann to Zoe.

      Judges' timetables

      Ann (0 reviews, at most 3) CHANGED

      Bob (1 review, at most 3) CHANGED
        09:00-09:20  A  Caves

      Zoe (2 reviews, at most 3) CHANGED
        09:20-09:40  B  Bees
        09:40-10:00  C  Ants

      Projects' visitors

      Ants (art), by Ada CHANGED
        09:40-10:00  C  Zoe

      Bees (art), by Ben CHANGED
        09:20-09:40  B  Zoe

      Caves (bio), by Cleo CHANGED
        09:00-09:20  A  Bob

      """
    expect run_command(ann_to_zoe) == CommandResult { exit_code: 0, stdout }
  })
}

test "a stand-in whose maximum is too small takes the earliest visits by the clock" with scenarios {
  with_example(() => {
    write_anns_day("Ann,art,,3,\nBob,art,A,1,\nZoe,art,A; B; C,2,")
    write_file("fair/slots.csv", "slot,start,end\nC,09:40,10:00\nA,09:00,09:20\nB,09:20,09:40\n")
    stdout = """
      SCHEDULED: 3 reviews of 3 projects, with 3 judges.

      Changes: 3 cancelled, 3 added, 0 kept.
        Cancel A: Ann at Bees
        Cancel B: Ann at Caves
        Cancel C: Ann at Ants
        Add A: Bob at Ants
        Add A: Zoe at Bees
        Add B: Zoe at Caves
      Handed over: 2 of 3, from Ann to Zoe.

      Judges' timetables

      Ann (0 reviews, at most 3) CHANGED

      Bob (1 review, at most 1) CHANGED
        09:00-09:20  A  Ants

      Zoe (2 reviews, at most 2) CHANGED
        09:00-09:20  A  Bees
        09:20-09:40  B  Caves

      Projects' visitors

      Ants (art), by Ada CHANGED
        09:00-09:20  A  Bob

      Bees (art), by Ben CHANGED
        09:00-09:20  A  Zoe

      Caves (art), by Cleo CHANGED
        09:20-09:40  B  Zoe

      """
    expect run_command("fair --from plan.csv --replace ANN --with zoe")
      == CommandResult { exit_code: 0, stdout }
  })
}

test "a judge who leaves early hands over the rest of the day" with scenarios {
  with_example(() => {
    write_anns_day("Ann,art,A,3,\nBob,art,A; B; C,3,\nZoe,art,B; C,3,")
    stdout = """
      SCHEDULED: 3 reviews of 3 projects, with 3 judges.

      Changes: 2 cancelled, 2 added, 1 kept.
        Cancel B: Ann at Caves
        Cancel C: Ann at Ants
        Add B: Zoe at Caves
        Add C: Zoe at Ants
      Handed over: 2 of 2, from Ann to Zoe.

      Judges' timetables

      Ann (1 review, at most 3) CHANGED
        09:00-09:20  A  Bees

      Bob (0 reviews, at most 3)

      Zoe (2 reviews, at most 3) CHANGED
        09:20-09:40  B  Caves
        09:40-10:00  C  Ants

      Projects' visitors

      Ants (art), by Ada CHANGED
        09:40-10:00  C  Zoe

      Bees (art), by Ben
        09:00-09:20  A  Ann

      Caves (art), by Cleo CHANGED
        09:20-09:40  B  Zoe

      """
    expect run_command("{ann_to_zoe} --now 09:20") == CommandResult { exit_code: 0, stdout }
  })
}

test "a visit isn't handed over in a past slot, or despite a conflict of interest" with scenarios {
  with_example(() => {
    write_anns_day(
      judges: "Ann,art,,3,\nBob,art,B,1,\nZoe,art,all,3,",
      projects: three_projects.replace("Ben,A; B; C", "Ben,A; C"),
    )
    write_file("fair/ties.csv", "judge,student,tie\nZoe,Ada,{each("relative", "mentor")}\n")
    expect run_command("{ann_to_zoe} --now 09:20").stdout.split_text("\n\n").get(1) == """
      Changes: 3 cancelled, 3 added, 0 kept.
        Cancel A: Ann at Bees
        Cancel B: Ann at Caves
        Cancel C: Ann at Ants
        Add B: Bob at Ants
        Add B: Zoe at Caves
        Add C: Zoe at Bees
      Handed over: 1 of 3, from Ann to Zoe.
      """
  })
}

// In the earlier schedule, Ann visits Ants and then Bob visits Bees.
fn write_two_visits(judges: Str) {
  write_fair(2, judges, projects: "Ants,art,Ada,A,1\nBees,art,Ben,B,1")
  write_file("plan.csv", "slot,judge,project\nA,Ann,Ants\nB,Bob,Bees\n")
}

// Gives every option once, and then these.
fn check_repeat(more: Str, named: Str) {
  write_two_visits("Ann,art,,2,\nBob,art,,2,\nZoe,art,A; B,2,\nYan,art,A; B,2,")
  plan = read_file("plan.csv")
  run = run_command("{ann_to_zoe} --save plan.csv --now 9:00 --effort 1 {more}")
  expect run.exit_code == 2 and run.stdout == ""
  expect run.stderr.starts_with("judges: {named} was given twice")
  expect read_file("plan.csv") == plan and read_file("new.csv") is none
}

test "a second stand-in is refused, by the first option that repeats" with scenarios {
  with_example(() => {
    check_repeat("--replace Bob --with Yan", named: "--replace")
    check_repeat("--with Yan --replace Bob", named: "--with")
  })
}

test "so is any option that's given twice, even with the same value" with scenarios {
  repeats = [
    ("--effort", "1"),
    ("--save", "plan.csv"),
    ("--save", "new.csv"),
    ("--from", "plan.csv"),
    ("--now", "9:00"),
    ("--replace", "Ann"),
    ("--with", "Zoe"),
  ]

  (name, value) = repeats[each(0..repeats.size)]
  with_example(() => {
    check_repeat("{name}={value}", name)
    for (next, its_value) in repeats { check_repeat("{name} {value} {next} {its_value}", name) }
  })
}

test "two stand-ins are recorded one after the other" with scenarios {
  with_example(() => {
    write_two_visits("Ann,art,,2,\nBob,art,all,2,\nZoe,art,all,2,")
    first = run_command("{ann_to_zoe} --save plan.csv")
    judges = "Ann,art,,2,\nBob,art,,2,\nZoe,art,all,2,\nYan,art,all,2,\n"
    write_file("fair/judges.csv", "judge,subjects,slots,max_reviews,schools\n{judges}")
    second = run_command("fair --from plan.csv --save plan.csv --replace Bob --with Yan")
    expect read_file("plan.csv") == "slot,judge,project\nA,Zoe,Ants\nB,Yan,Bees\n"

    printed = first.stdout + second.stdout
    marked = printed.lines().filter(line => line.ends_with(" CHANGED"))
    expect marked.map(line => line.cut(' ').0) == ["Ann", "Zoe", "Ants", "Bob", "Yan", "Bees"]
  })
}

test "a stand-in who has already begun is recorded from the time when she arrived" with scenarios {
  with_example(() => {
    write_anns_day("Ann,art,A,3,\nBob,art,A; B; C,3,\nZoe,art,B; C,3,")
    expect run_command("{ann_to_zoe} --save plan.csv --now 9:20").exit_code == 0
    expect read_file("plan.csv") == "slot,judge,project\nA,Ann,Bees\nB,Zoe,Caves\nC,Zoe,Ants\n"
    later = run_command("fair --from plan.csv --now 9:50")
    expect later.stdout.contains("Changes: 0 cancelled, 0 added, 3 kept.")
  })
}

// Six projects need 3 reviews each. The slots are of 20 minutes, from S0 at 08:40 to S8. J1 can
// attend S1 to S7, and seven more judges only S8. Every maximum but J2's is 8.
fn write_part_day_fair(j2_slots: Str, j2_maximum: Int) {
  write_fair(0, "J1,art,S1;S2;S3;S4;S5;S6;S7,8,\nJ2,art,{j2_slots},{j2_maximum},", projects: "")
  for j in 3..=9 { add_row("fair/judges.csv", "J{j},art,S8,8,") }
  times = ["8:40", "9:00", "9:20", "9:40", "10:00", "10:20", "10:40", "11:00", "11:20", "11:40"]
  for s in 0..=8 { add_row("fair/slots.csv", "S{s},{times[s]},{times[s + 1]}") }
  for p in 1..=6 {
    add_row("fair/students.csv", "K{p},North")
    add_row("fair/projects.csv", "P{p},art,K{p},all,3")
  }
}

const one_review_short = """
  IMPOSSIBLE: no schedule exists. Each shortage below is enough to rule one out,
  and mending them may bring others to light.

  Shortage 1: 18 reviews are needed, but at most 17 can be given.
    Projects:
      P1 (art) needs 3 reviews
      P2 (art) needs 3 reviews
      P3 (art) needs 3 reviews
      P4 (art) needs 3 reviews
      P5 (art) needs 3 reviews
      P6 (art) needs 3 reviews
    What limits them:
      5 reviews: J2 can see one project per slot, in S1, S2, S3, S4, S5
      6 reviews: J1 can give only one review to P1, P2, P3, P4, P5, P6
      1 review: P1 can see one judge per slot, in S8
      1 review: P2 can see one judge per slot, in S8
      1 review: P3 can see one judge per slot, in S8
      1 review: P4 can see one judge per slot, in S8
      1 review: P5 can see one judge per slot, in S8
      1 review: P6 can see one judge per slot, in S8

  """

test "a maximum that a judge has too few slots for doesn't hide a shortage" with scenarios {
  with_example(() => {
    write_part_day_fair("S1;S2;S3;S4;S5", 8)
    expect run_command("fair --effort 0")
      == CommandResult { exit_code: 1, stdout: one_review_short }
  })
}

test "with --now, only that judge's slots to come are counted" with scenarios {
  with_example(() => {
    write_part_day_fair("S0;S1;S2;S3;S4;S5", each(6, 8))
    write_file("plan.csv", "slot,judge,project\n")
    stdout = one_review_short.replace("\n\n", "\nOnly what's left from 09:00 is counted.\n\n")
    expect run_command("fair --effort 0 --from plan.csv --now 9:00")
      == CommandResult { exit_code: 1, stdout }
  })
}

test "a shortage that the maximums show as they are is given by those" with scenarios {
  with_example(() => {
    write_part_day_fair("S1;S2;S3;S4;S5", 5)
    stdout = one_review_short.replace(
      "J2 can see one project per slot, in S1, S2, S3, S4, S5",
      "the maximum workload of J2",
    )
    expect run_command("fair --effort 0") == CommandResult { exit_code: 1, stdout }
  })
}
