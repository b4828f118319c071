// The CSV file in which a schedule is saved, with a row for each visit.
import csv
import ./fair { Fair, Visit, in_order }

pub fn format(fair: Fair, visits: [Visit]) -> Text {
  // A writer for people would put a mark before some names, which then wouldn't read back.
  var writer = csv.Writer.for_programs(',', line_ending: :lf)
  writer.write_row(["slot", "judge", "project"])
  for Visit { judge, project, slot } in in_order(visits) {
    writer.write_row([fair.slots[slot].name, fair.judges[judge].name, fair.projects[project].name])
  }

  writer.take_text()
}
