// The CSV file in which a schedule is saved, with a row for each visit.
import csv
import ./fair { Fair, Visit, in_order }
import ./sheet { Roster, Row, is_same_name }

pub fn format(fair: Fair, visits: [Visit]) -> Text {
  // A writer for people would put a mark before some names, which then wouldn't read back.
  var writer = csv.Writer.for_programs(',', line_ending: :lf)
  writer.write_row(["slot", "judge", "project"])
  for Visit { judge, project, slot } in in_order(visits) {
    writer.write_row([fair.slots[slot].name, fair.judges[judge].name, fair.projects[project].name])
  }

  writer.take_text()
}

// Each name only refers to another file, so what stray quotes make of one is refused as unlisted.
fn read_rows(file: Str, text: Str) -> List<Row> {
  sheet.rows(file, text, ["slot", "judge", "project"], :no_rows_in_notes)
}

spec fn is_row_of(fair: Fair, row: Row, visit: Visit) -> Bool {
  visit.slot < fair.slots.size
    and visit.judge < fair.judges.size
    and visit.project < fair.projects.size
    and is_same_name(row.text("slot"), fair.slots[visit.slot].name)
    and is_same_name(row.text("judge"), fair.judges[visit.judge].name)
    and is_same_name(row.text("project"), fair.projects[visit.project].name)
}

// Reads the visits, whatever rules they break.
pub fn parse(fair: Fair, file: Str, text: Str) -> Set<Visit> {
  claim if succeeds {
    rows = read_rows(file, text)
    result.size == rows.size and (every at, row in rows { is_row_of(fair, row, result.keys()[at]) })
  }

  slots = Roster.of("slots.csv", fair.slots.map(slot => slot.name))
  judges = Roster.of("judges.csv", fair.judges.map(judge => judge.name))
  projects = Roster.of("projects.csv", fair.projects.map(project => project.name))
  var visits = Set<Visit>()
  for row in read_rows(file, text) {
    visit = Visit {
      slot: slots.find(row, row.name("slot")),
      judge: judges.find(row, row.name("judge")),
      project: projects.find(row, row.name("project")),
    }

    if not visits.add(visit) { fail row.mistake("this visit is listed twice") }
  }

  visits
}
