// What --replace and --with hand over to a stand-in.
import server/scenarios { CommandResult, read_file, run_command }
import ../main { FairFiles, three_slots, with_fair, write_files, write_plan }

const ann_to_zoe = "fair --from plan.csv --replace Ann --with Zoe"

// Ann is absent, and either Bob or Zoe could make any of her visits.
const without_ann = FairFiles {
  slots: three_slots,
  judges: ["Ann,art,,3,", "Bob,art,A; B; C,3,", "Zoe,art,A; B; C,3,"],
  projects: ["Ants,art,Ada,A; B; C,1", "Bees,art,Ben,A; B; C,1", "Caves,art,Cleo,A; B; C,1"],
}

// Ann leaves after A, and Zoe arrives then.
const ann_leaves_early = FairFiles {
  ..without_ann,
  judges: ["Ann,art,A,3,", "Bob,art,A; B; C,3,", "Zoe,art,B; C,3,"],
}

// In the earlier schedule, Ann visits Bees, Caves and then Ants.
fn with_anns_plan(fair: FairFiles, scene: fn()) {
  with_fair(fair, () => {
    write_plan(["C,Ann,Ants", "A,Ann,Bees", "B,Ann,Caves"])
    scene()
  })
}

test "a stand-in has to be another listed judge, with no earlier visit" with scenarios {
  (options, message) = each(
    ("--replace Ann --with Zed", "\"Zed\" isn't in judges.csv"),
    ("--replace Anne --with Zoe", "\"Anne\" isn't in judges.csv"),
    ("--replace zoe --with ZOE", "--replace and --with both name Zoe"),
    ("--replace Bob --with ann", "Ann already has a visit in plan.csv, so can't be a stand-in"),
  )
  with_anns_plan(without_ann, () => {
    expect run_command("fair --from plan.csv --save new.csv {options}")
      == CommandResult { exit_code: 2, stderr: "judges: {message}\n" }
    expect read_file("new.csv") is none
  })
}

test "a judge who can still attend hands nothing over" with scenarios {
  with_anns_plan(FairFiles { ..without_ann, judges: ["Ann,art,all,3,", "Zoe,art,all,3,"] }, () => {
    run = run_command("fair --from plan.csv --replace \u{200e}ANN\u{a0} --with ｚoe")
    expect run.exit_code == 0
    expect run.stdout.split_text("\n\n").get(1)
      == "Changes: 0 cancelled, 0 added, 3 kept.\nHanded over: 0 of 0, from Ann to Zoe."
  })
}

test "a stand-in takes over a whole timetable, at any effort, and it's saved" with scenarios {
  with_anns_plan(without_ann, () => {
    stdout = """
      SCHEDULED: 3 reviews of 3 projects, with 3 judges.

      Changes: 3 cancelled, 3 added, 0 kept.
        Cancel A: Ann at Bees
        Cancel B: Ann at Caves
        Cancel C: Ann at Ants
        Add A: Zoe at Bees
        Add B: Zoe at Caves
        Add C: Zoe at Ants
      Handed over: 3 of 3, from Ann to Zoe.

      Judges' timetables

      Ann (0 reviews, at most 3) CHANGED

      Bob (0 reviews, at most 3)

      Zoe (3 reviews, at most 3) CHANGED
        09:00-09:20  A  Bees
        09:20-09:40  B  Caves
        09:40-10:00  C  Ants

      Projects' visitors

      Ants (art), by Ada CHANGED
        09:40-10:00  C  Zoe

      Bees (art), by Ben CHANGED
        09:00-09:20  A  Zoe

      Caves (art), by Cleo CHANGED
        09:20-09:40  B  Zoe

      """
    expect run_command("{ann_to_zoe} --save plan.csv{each("", " --effort 0")}")
      == CommandResult { exit_code: 0, stdout }

    opening = "SCHEDULED: 3 reviews of 3 projects, with 3 judges."
    days = stdout.split_text("\n\n").list()[2..].join("\n\n").replace(" CHANGED", "")
    unchanged = "{opening}\n\nChanges: 0 cancelled, 0 added, 3 kept.\n\n{days}"
    expect run_command("fair --from plan.csv") == CommandResult { exit_code: 0, stdout: unchanged }

    stderr = "judges: Zoe already has a visit in plan.csv, so can't be a stand-in\n"
    expect run_command(ann_to_zoe) == CommandResult { exit_code: 2, stderr }
  })
}

test "a visit in another subject, or a slot that the stand-in lacks, is replanned" with scenarios {
  fair = FairFiles {
    slots: three_slots,
    judges: ["Ann,art; bio,,3,", "Bob,bio,A,3,", "Zoe,art,B; C,3,"],
    projects: ["Ants,art,Ada,A; B; C,1", "Bees,art,Ben,A; B; C,1", "Caves,bio,Cleo,A; B; C,1"],
  }

  with_anns_plan(fair, () => {
    stdout = """
      SCHEDULED: 3 reviews of 3 projects, with 3 judges.

      Changes: 3 cancelled, 3 added, 0 kept.
        Cancel A: Ann at Bees
        Cancel B: Ann at Caves
        Cancel C: Ann at Ants
        Add A: Bob at Caves
        Add B: Zoe at Bees
        Add C: Zoe at Ants
      Handed over: 1 of 3, from Ann to Zoe.

      Judges' timetables

      Ann (0 reviews, at most 3) CHANGED

      Bob (1 review, at most 3) CHANGED
        09:00-09:20  A  Caves

      Zoe (2 reviews, at most 3) CHANGED
        09:20-09:40  B  Bees
        09:40-10:00  C  Ants

      Projects' visitors

      Ants (art), by Ada CHANGED
        09:40-10:00  C  Zoe

      Bees (art), by Ben CHANGED
        09:20-09:40  B  Zoe

      Caves (bio), by Cleo CHANGED
        09:00-09:20  A  Bob

      """
    expect run_command(ann_to_zoe) == CommandResult { exit_code: 0, stdout }
  })
}

test "a stand-in whose maximum is too small takes the earliest visits by the clock" with scenarios {
  fair = FairFiles {
    ..without_ann,
    slots: ["C,09:40,10:00", "A,09:00,09:20", "B,09:20,09:40"],
    judges: ["Ann,art,,3,", "Bob,art,A,1,", "Zoe,art,A; B; C,2,"],
  }

  with_anns_plan(fair, () => {
    stdout = """
      SCHEDULED: 3 reviews of 3 projects, with 3 judges.

      Changes: 3 cancelled, 3 added, 0 kept.
        Cancel A: Ann at Bees
        Cancel B: Ann at Caves
        Cancel C: Ann at Ants
        Add A: Bob at Ants
        Add A: Zoe at Bees
        Add B: Zoe at Caves
      Handed over: 2 of 3, from Ann to Zoe.

      Judges' timetables

      Ann (0 reviews, at most 3) CHANGED

      Bob (1 review, at most 1) CHANGED
        09:00-09:20  A  Ants

      Zoe (2 reviews, at most 2) CHANGED
        09:00-09:20  A  Bees
        09:20-09:40  B  Caves

      Projects' visitors

      Ants (art), by Ada CHANGED
        09:00-09:20  A  Bob

      Bees (art), by Ben CHANGED
        09:00-09:20  A  Zoe

      Caves (art), by Cleo CHANGED
        09:20-09:40  B  Zoe

      """
    expect run_command("fair --from plan.csv --replace ANN --with zoe")
      == CommandResult { exit_code: 0, stdout }
  })
}

test "a judge who leaves early hands over the rest of the day" with scenarios {
  with_anns_plan(ann_leaves_early, () => {
    stdout = """
      SCHEDULED: 3 reviews of 3 projects, with 3 judges.

      Changes: 2 cancelled, 2 added, 1 kept.
        Cancel B: Ann at Caves
        Cancel C: Ann at Ants
        Add B: Zoe at Caves
        Add C: Zoe at Ants
      Handed over: 2 of 2, from Ann to Zoe.

      Judges' timetables

      Ann (1 review, at most 3) CHANGED
        09:00-09:20  A  Bees

      Bob (0 reviews, at most 3)

      Zoe (2 reviews, at most 3) CHANGED
        09:20-09:40  B  Caves
        09:40-10:00  C  Ants

      Projects' visitors

      Ants (art), by Ada CHANGED
        09:40-10:00  C  Zoe

      Bees (art), by Ben
        09:00-09:20  A  Ann

      Caves (art), by Cleo CHANGED
        09:20-09:40  B  Zoe

      """
    expect run_command("{ann_to_zoe} --now 09:20") == CommandResult { exit_code: 0, stdout }
  })
}

test "a stand-in who has already begun is recorded from the time when she arrived" with scenarios {
  with_anns_plan(ann_leaves_early, () => {
    expect run_command("{ann_to_zoe} --save plan.csv --now 9:20").exit_code == 0
    expect read_file("plan.csv") == "slot,judge,project\nA,Ann,Bees\nB,Zoe,Caves\nC,Zoe,Ants\n"
    later = run_command("fair --from plan.csv --now 9:50")
    expect later.stdout.contains("Changes: 0 cancelled, 0 added, 3 kept.")
  })
}

test "a visit isn't handed over in a past slot, or despite a conflict of interest" with scenarios {
  fair = FairFiles {
    slots: three_slots,
    judges: ["Ann,art,,3,", "Bob,art,B,1,", "Zoe,art,all,3,"],
    projects: ["Ants,art,Ada,A; B; C,1", "Bees,art,Ben,A; C,1", "Caves,art,Cleo,A; B; C,1"],
    ties: ["Zoe,Ada,{each("relative", "mentor")}"],
  }

  with_anns_plan(fair, () => {
    expect run_command("{ann_to_zoe} --now 09:20").stdout.split_text("\n\n").get(1) == """
      Changes: 3 cancelled, 3 added, 0 kept.
        Cancel A: Ann at Bees
        Cancel B: Ann at Caves
        Cancel C: Ann at Ants
        Add B: Bob at Ants
        Add B: Zoe at Caves
        Add C: Zoe at Bees
      Handed over: 1 of 3, from Ann to Zoe.
      """
  })
}

test "a visit that the stand-in has a conflict with goes to another judge" with scenarios {
  fair = FairFiles {
    judges: ["Ann,art,,2,", "Bob,art,all,2,", "Zoe,art,all,2,"],
    projects: ["Ants,art,Ada,A,1", "Bees,art,Ben,B,1"],
    ties: ["Zoe,Ada,mentor"],
  }

  with_fair(fair, () => {
    write_plan(["A,Ann,Ants", "B,Ann,Bees"])
    stdout = """
      SCHEDULED: 2 reviews of 2 projects, with 3 judges.

      Changes: 2 cancelled, 2 added, 0 kept.
        Cancel A: Ann at Ants
        Cancel B: Ann at Bees
        Add A: Bob at Ants
        Add B: Zoe at Bees
      Handed over: 1 of 2, from Ann to Zoe.

      Judges' timetables

      Ann (0 reviews, at most 2) CHANGED

      Bob (1 review, at most 2) CHANGED
        09:00-09:20  A  Ants

      Zoe (1 review, at most 2) CHANGED
        09:20-09:40  B  Bees

      Projects' visitors

      Ants (art), by Ada CHANGED
        09:00-09:20  A  Bob

      Bees (art), by Ben CHANGED
        09:20-09:40  B  Zoe

      """
    expect run_command(ann_to_zoe) == CommandResult { exit_code: 0, stdout }
  })
}

test "two stand-ins are recorded one after the other" with scenarios {
  fair = FairFiles {
    judges: ["Ann,art,,2,", "Bob,art,all,2,", "Zoe,art,all,2,"],
    projects: ["Ants,art,Ada,A,1", "Bees,art,Ben,B,1"],
  }

  with_fair(fair, () => {
    write_plan(["A,Ann,Ants", "B,Bob,Bees"])
    first = run_command("{ann_to_zoe} --save plan.csv")
    judges: List<Text> = ["Ann,art,,2,", "Bob,art,,2,", "Zoe,art,all,2,", "Yan,art,all,2,"]
    write_files(FairFiles { ..fair, judges })
    second = run_command("fair --from plan.csv --save plan.csv --replace Bob --with Yan")
    expect read_file("plan.csv") == "slot,judge,project\nA,Zoe,Ants\nB,Yan,Bees\n"

    printed = first.stdout + second.stdout
    marked = printed.lines().filter(line => line.ends_with(" CHANGED"))
    expect marked.map(line => line.cut(' ').0) == ["Ann", "Zoe", "Ants", "Bob", "Yan", "Bees"]
  })
}
