// Says why a stand-in, or the past that's in an earlier file, is refused.
import ../fair { Fair, Visit }
import ../past { Breach }
import ../sharing
import ../stand_in { Refusal }
import ./words { reviews }

pub fn describe_refusal(refusal: Refusal, earlier_file: Str) -> Text {
  match refusal {
    :unlisted(name) => "\"{name}\" isn't in judges.csv"
    :same_judge(name) => "--replace and --with both name {name}"
    :has_visit(name) => "{name} already has a visit in {earlier_file}, so can't be a stand-in"
  }
}

pub fn describe_breach(fair: Fair, breach: Breach) -> Text {
  match breach {
    :clash(a, b) => "the past visits {clash_text(fair, a, b)}"
    :overworked(j) => {
      judge = fair.judges[j]
      "the past visits take {judge.name} over their maximum of {reviews(judge.max_reviews)}"
    }
    :overreviewed(p) => {
      project = fair.projects[p]
      "the past visits give {project.name} more than its {reviews(project.reviews)}"
    }
  }
}

fn clash_text(fair: Fair, a: Visit, b: Visit) -> Text {
  (judge, project) = (fair.judges[a.judge].name, fair.projects[a.project].name)
  slot = fair.slots[a.slot].name
  if a.slot != b.slot { return "send {judge} to {project} twice" }
  if a.judge == b.judge { return "book {judge} twice in {slot}" }
  if a.project == b.project { return "book {project} twice in {slot}" }
  students = sharing.among(fair, [a.project, b.project]).map(busy => busy.student)
  "have {students.join(", ")} at two projects in {slot}"
}
