// Runs the real main on a simulated machine, which has a fair's six files in fair/. The tests that
// use this are in command/, by subject.
import server/scenarios { write_file }

pub const example: [(Str, [u8])] = embed "../example/"

pub const two_slots: List<Text> = ["A,09:00,09:20", "B,09:20,09:40"]
pub const three_slots: List<Text> = two_slots + ["C,09:40,10:00"]

// The rows below each file's header.
pub data FairFiles {
  slots: List<Text> = two_slots,
  schools: List<Text> = ["North"],
  students: List<Text> = ["Ada,North", "Ben,North", "Cleo,North", "Dev,North"],
  judges: List<Text>,
  projects: List<Text>,
  ties: List<Text> = [],
  // The headings that follow a file's required ones.
  more_school_columns: List<Text> = [],
  more_judge_columns: List<Text> = [],
  more_tie_columns: List<Text> = [],
}

pub fn with_empty_disk(scene: fn()) { scenarios.run(main, autostart: false, scene) }

pub fn with_example(scene: fn()) {
  with_empty_disk(() => {
    for (name, contents) in example { write_file("fair/{name}", contents) }
    scene()
  })
}

pub fn with_fair(fair: FairFiles, scene: fn()) {
  with_empty_disk(() => {
    write_files(fair)
    scene()
  })
}

// Replaces all six files, as when the organizer edits them between two runs.
pub fn write_files(fair: FairFiles) {
  write_rows("fair/slots.csv", ["slot", "start", "end"], fair.slots)
  write_rows("fair/schools.csv", ["school"] + fair.more_school_columns, fair.schools)
  write_rows("fair/students.csv", ["student", "schools"], fair.students)
  write_rows(
    "fair/judges.csv",
    ["judge", "subjects", "slots", "max_reviews", "schools"] + fair.more_judge_columns,
    fair.judges,
  )
  write_rows(
    "fair/projects.csv",
    ["project", "subject", "students", "slots", "reviews"],
    fair.projects,
  )
  write_rows("fair/ties.csv", ["judge", "student", "tie"] + fair.more_tie_columns, fair.ties)
}

// Writes an earlier schedule to plan.csv.
pub fn write_plan(visits: [Text]) { write_rows("plan.csv", ["slot", "judge", "project"], visits) }

fn write_rows(file: Str, columns: [Text], rows: [Text]) {
  write_file(file, "{columns.join(",")}\n{rows.map(row => "{row}\n").join("")}")
}
