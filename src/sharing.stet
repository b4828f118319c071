// Finds the students who are on several projects, and so can't be at all of them at once.
import ./fair { Fair }

pub data Shared { student: Text, projects: List<Size> }

// Lists the students who are on two or more of these projects, in the order that they first appear.
pub fn among(fair: Fair, projects: [Size]) -> List<Shared> {
  var by_student = Map<Text, List<Size>>()
  for project in projects {
    for student in fair.projects[project].students {
      by_student.get_or_insert(student.name, []).push(project)
    }
  }

  var found = List<Shared>()
  for student, own in by_student {
    if own.size > 1 { found.push(Shared { student, projects: own }) }
  }

  found
}

// Returns, by project, the others among these that compete with it for a student's time.
pub fn rivals(fair: Fair, projects: [Size]) -> List<List<Size>> {
  var found = List.filled(fair.projects.size, List<Size>())
  for one in among(fair, projects.filter(project => fair.projects[project].reviews > 0)) {
    for project in one.projects {
      for other in one.projects {
        if other != project { found[project].push_unique(other) }
      }
    }
  }

  found
}
