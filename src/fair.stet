// A science fair, as its files describe it. Schools, students and subjects are compared by their
// text, so whoever builds a Fair has to spell each of them in one way.
import time

pub type Count = Int where 0 <= it <= 1_000_000_000

// One slot is the time for one review. No two of a fair's slots overlap.
pub data Slot { name: Text, start: time.TimeOfDay, end: time.TimeOfDay }

pub spec fn Slot.covers(self, ms: Int) -> Bool {
  @start.ms_since_midnight() <= ms < @end.ms_since_midnight()
}

// Each slot ends after it starts, and no later than the next ones start.
pub spec fn are_in_sequence(slots: [Slot]) -> Bool {
  every at, slot in slots {
    slot.start < slot.end and (every earlier in 0..at { slots[earlier].end <= slot.start })
  }
}

pub data Student { name: Text, schools: List<Text> }

pub data Judge {
  name: Text,
  subjects: List<Text>,
  slots: List<Size>,  // Positions in the fair's slots.
  max_reviews: Count,
  schools: List<Text> = [],
  relatives: List<Text> = [],  // Names of students.
  mentees: List<Text> = [],    // Names of students.
}

pub data Project {
  name: Text,
  subject: Text,
  students: List<Student>,
  slots: List<Size>,  // Positions in the fair's slots.
  reviews: Count,
  visitors: List<Size> = [],  // In what's left of a fair, the judges who have already come.
}

// The slots are in order of time.
pub data Fair { slots: List<Slot>, judges: List<Judge>, projects: List<Project> }

pub fn Fair.every_project(self) -> List<Size> {
  claim every project: Size { result.has(project) == (project < @projects.size) }

  List.filled_by(@projects.size, at => Size(at))
}

// One judge reviews one project in one slot. Each is a position in the fair's lists.
pub data Visit { judge: Size, project: Size, slot: Size }

// Orders visits by time, then as judges.csv does, then as projects.csv does.
pub fn in_order(visits: [Visit]) -> List<Visit> {
  visits.sorted_by(visit => (visit.slot, visit.judge, visit.project))
}

// The schedule that has been handed out, if any. Its visits may break any rule.
pub data Earlier { visits: Set<Visit> = Set(), now: time.TimeOfDay? = none }

pub fn Earlier.is_past(self, fair: Fair, slot: Size) -> Bool {
  @now is some(now) and slot < fair.slots.size and fair.slots[slot].start < now
}

// Returns how many of these visits are earlier ones.
pub spec fn Earlier.kept(self, visits: [Visit]) -> Int { visits.count(visit => @visits.has(visit)) }

pub fn Earlier.count_kept(self, visits: [Visit]) -> Int {
  claim result == @kept(visits)

  visits.count(visit => @visits.has(visit))
}

pub spec fn Earlier.cancelled(self, visits: [Visit]) -> Int {
  @visits.keys().count(visit => not visits.has(visit))
}
