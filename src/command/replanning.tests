// What --from keeps and changes, and what --now leaves alone.
import server/scenarios { CommandResult, run_command }
import ../main { FairFiles, three_slots, with_fair, write_plan }

test "an earlier file that's missing, or has an unlisted name, is refused" with scenarios {
  with_fair(FairFiles { judges: ["Ann,art,all,2,"], projects: ["Bees,art,Ben,all,1"] }, () => {
    missing = "judges: \"plan.csv\": no such file or folder\n"
    expect run_command("fair --from plan.csv") == CommandResult { exit_code: 2, stderr: missing }

    write_plan(["A,Ann,Bees", "B,Zed,Bees"])
    stderr = "judges: plan.csv, line 3: \"Zed\" isn't in judges.csv\n"
    expect run_command("fair --from plan.csv") == CommandResult { exit_code: 2, stderr }
  })
}

test "a late project's visit goes to the judge who has kept fewer" with scenarios {
  fair = FairFiles {
    slots: three_slots + ["D,10:00,10:20"],
    judges: ["Ann,art,A; B; C; D,4,", "Bob,art,A; B; C; D,4,"],
    projects: [
      "Ants,art,Ada,all,1", "Bees,art,Ben,all,1", "Caves,art,Cleo,all,1", "Dunes,art,Dev,D,1",
    ],
  }

  with_fair(fair, () => {
    write_plan(["A,Ann,Caves", "B,Ann,Bees", "C,Ann,Ants"])
    stdout = """
      SCHEDULED: 4 reviews of 4 projects, with 2 judges.

      Changes: 0 cancelled, 1 added, 3 kept.
        Add D: Bob at Dunes

      Judges' timetables

      Ann (3 reviews, at most 4)
        09:00-09:20  A  Caves
        09:20-09:40  B  Bees
        09:40-10:00  C  Ants

      Bob (1 review, at most 4) CHANGED
        10:00-10:20  D  Dunes

      Projects' visitors

      Ants (art), by Ada
        09:40-10:00  C  Ann

      Bees (art), by Ben
        09:20-09:40  B  Ann

      Caves (art), by Cleo
        09:00-09:20  A  Ann

      Dunes (art), by Dev CHANGED
        10:00-10:20  D  Bob

      """
    expect run_command("fair --from plan.csv") == CommandResult { exit_code: 0, stdout }
  })
}

test "when a judge drops out, another's visit moves only because it has to" with scenarios {
  fair = FairFiles {
    judges: ["Ann,art,,1,", "Bob,art; bio,A,1,", "Cy,bio,B,1,", "Di,geo,A; B,2,"],
    projects: ["Ants,art,Ada,A; B,1", "Bees,bio,Ben,A; B,1", "Caves,geo,Cleo,A; B,1"],
  }

  with_fair(fair, () => {
    write_plan(["A,Ann,Ants", "A,Bob,Bees", "B,Di,Caves"])
    stdout = """
      SCHEDULED: 3 reviews of 3 projects, with 4 judges.

      Changes: 2 cancelled, 2 added, 1 kept.
        Cancel A: Ann at Ants
        Cancel A: Bob at Bees
        Add A: Bob at Ants
        Add B: Cy at Bees

      Judges' timetables

      Ann (0 reviews, at most 1) CHANGED

      Bob (1 review, at most 1) CHANGED
        09:00-09:20  A  Ants

      Cy (1 review, at most 1) CHANGED
        09:20-09:40  B  Bees

      Di (1 review, at most 2)
        09:20-09:40  B  Caves

      Projects' visitors

      Ants (art), by Ada CHANGED
        09:00-09:20  A  Bob

      Bees (bio), by Ben CHANGED
        09:20-09:40  B  Cy

      Caves (geo), by Cleo
        09:20-09:40  B  Di

      """
    expect run_command("fair --from plan.csv") == CommandResult { exit_code: 0, stdout }
  })
}

test "a past visit with a conflict that was found late is made up for" with scenarios {
  fair = FairFiles {
    slots: three_slots,
    judges: ["Ann,art,A; B; C,2,", "Bob,art,A; B,2,", "Cy,art,A,1,"],
    projects: ["Ants,art,Ada,A; B; C,1", "Bees,art,Ben,A; B,1", "Caves,art,Cleo,A; B; C,1"],
    ties: ["Ann,Ada,mentor"],
  }

  with_fair(fair, () => {
    write_plan(["A,Ann,Ants", "A,Cy,Caves", "B,Bob,Bees"])
    stdout = """
      SCHEDULED: 3 reviews of 3 projects, with 3 judges.

      Changes: 2 cancelled, 2 added, 1 kept.
        Cancel A: Ann at Ants
        Cancel B: Bob at Bees
        Add B: Ann at Bees
        Add B: Bob at Ants

      Judges' timetables

      Ann (1 review, at most 2) CHANGED
        09:20-09:40  B  Bees

      Bob (1 review, at most 2) CHANGED
        09:20-09:40  B  Ants

      Cy (1 review, at most 1)
        09:00-09:20  A  Caves

      Projects' visitors

      Ants (art), by Ada CHANGED
        09:20-09:40  B  Bob

      Bees (art), by Ben CHANGED
        09:20-09:40  B  Ann

      Caves (art), by Cleo
        09:00-09:20  A  Cy

      """
    expect run_command("fair --from plan.csv --now 09:20") == CommandResult { exit_code: 0, stdout }
  })
}

test "past visits that break a rule together are refused" with scenarios {
  fair = FairFiles {
    slots: three_slots,
    judges: ["Ann,art,A; B; C,1,", "Bob,art,A; B; C,2,"],
    projects: ["Ants,art,Ada,A; B; C,1", "Bees,art,Ben,A; B; C,1"],
  }

  with_fair(fair, () => {
    write_plan(["A,Ann,Ants", "B,Ann,Bees"])
    stderr = "judges: plan.csv: the past visits take Ann over their maximum of 1 review\n"
    expect run_command("fair --from plan.csv --now 9:40") == CommandResult { exit_code: 2, stderr }
    expect run_command("fair --from plan.csv --now 9:20").stdout.contains("Cancel B: Ann at Bees")
  })
}

test "with --now, an impossible fair's report counts only what's left" with scenarios {
  fair = FairFiles {
    judges: ["Ann,art,A; B,2,", "Bob,art,A,2,"],
    projects: ["Ants,art,Ada,A; B,2"],
  }

  with_fair(fair, () => {
    write_plan(["A,Ann,Ants", "B,Bob,Ants"])
    stdout = """
      IMPOSSIBLE: no schedule exists. Each shortage below is enough to rule one out,
      and mending them may bring others to light.
      Only what's left from 09:05 is counted.

      Shortage 1: 1 review is needed, but at most 0 can be given.
        Projects:
          Ants (art) needs 1 review
        What limits them:
          No judge can visit.
        Judges of the subject who can't help:
          Ann, for Ants: already visited it
          Bob, for Ants: no slot in common

      """
    now = each("9:05", "09:05", "09:05:00", "\u{200e}9:05\u{a0}")
    expect run_command("fair --from plan.csv --now {now}") == CommandResult { exit_code: 1, stdout }
    expect run_command("fair --from plan.csv").exit_code == 0
  })
}
