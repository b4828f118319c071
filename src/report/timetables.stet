// Draws up a timetable for each judge and a visitor list for each project, and lays them out.
import unicode
import ../fair { Fair, Slot, Visit }
import ./words { clock, reviews, title }

// Every visit is printed twice, once from each side.
table Side | title: Str {
  judges   | "Judges' timetables"
  projects | "Projects' visitors"
}

// A judge's or a project's day. Each entry names the project or the judge that they meet.
data Timetable { heading: Text, entries: List<Entry> }
data Entry { slot: Slot, name: Text }

pub fn day_lines(fair: Fair, visits: [Visit], moved: [Visit]) -> List<Text> {
  var lines = List<Text>()
  for side in Side.all {
    lines.extend(["", side.title])
    for owner, timetable in timetables(fair, visits, side) {
      lines.append(timetable.lines(has_changed: moved.any(visit => side.owner(visit) == owner)))
    }
  }

  lines
}

// Each judge or project has a timetable under their name, with an entry for each of their visits
// and no others. The claims don't use Side's methods, so that a slip in one can't change both.
fn timetables(fair: Fair, visits: [Visit], side: Side) -> List<Timetable> {
  spec is_judges = side is :judges

  claim result.size == if is_judges { fair.judges.size } else { fair.projects.size }
  claim every owner, timetable in result {
    name = if is_judges { fair.judges[owner].name } else { fair.projects[owner].name }
    timetable.heading.starts_with("{name} (")
  }

  claim every owner, timetable in result {
    own = visits
      .sorted_by(visit => visit.slot)
      .filter(visit => owner == if is_judges { visit.judge } else { visit.project })
    timetable.entries.size == own.size
      and (every at, entry in timetable.entries {
        Visit { judge, project, slot } = own[at]
        met = if is_judges {
          fair.projects.get(project)?.name
        } else {
          fair.judges.get(judge)?.name
        }

        fair.slots.get(slot) == entry.slot and met == entry.name
      })
  }

  by_time = visits.sorted_by(visit => visit.slot)
  var found = List<Timetable>()
  for owner in 0..side.count(fair) {
    own = by_time.filter(visit => side.owner(visit) == owner)
    found.push(Timetable {
      heading: side.heading(fair, owner, own.size),
      entries: own.map(visit => Entry {
        slot: fair.slots[visit.slot],
        name: side.met(fair, visit),
      }),
    })
  }

  found
}

fn Side.count(self, fair: Fair) -> Size {
  match self {
    :judges => fair.judges.size
    :projects => fair.projects.size
  }
}

// Returns the position of the judge or project whose timetable has the visit.
fn Side.owner(self, visit: Visit) -> Size {
  match self {
    :judges => visit.judge
    :projects => visit.project
  }
}

// Returns the name of whoever the owner meets.
fn Side.met(self, fair: Fair, visit: Visit) -> Text {
  match self {
    :judges => fair.projects[visit.project].name
    :projects => fair.judges[visit.judge].name
  }
}

fn Side.heading(self, fair: Fair, owner: Size, visit_count: Size) -> Text {
  match self {
    :judges => {
      judge = fair.judges[owner]
      "{judge.name} ({reviews(visit_count)}, at most {judge.max_reviews})"
    }
    :projects => {
      project = fair.projects[owner]
      "{title(project)}, by {project.students.map(student => student.name).join(", ")}"
    }
  }
}

fn Timetable.lines(self, has_changed: Bool) -> List<Text> {
  rows: List<List<Text>> = @entries.map(entry => [hours(entry.slot), entry.slot.name, entry.name])
  mark = if has_changed { " CHANGED" } else { "" }
  ["", "{@heading}{mark}"] + unicode.format_table(rows, []).lines().map(line => "  {line}")
}

fn hours(slot: Slot) -> Text { "{clock(slot.start)}-{clock(slot.end)}" }
