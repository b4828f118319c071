// A science fair, as its files describe it. Schools, students and subjects are compared by their
// text, so whoever builds a Fair has to spell each of them in one way.
import time

pub type Count = Int where 0 <= it <= 1_000_000_000

// One slot is the time for one review. No two of a fair's slots overlap.
pub data Slot { name: Text, start: time.TimeOfDay, end: time.TimeOfDay }

pub spec fn Slot.covers(self, ms: Int) -> Bool {
  @start.ms_since_midnight() <= ms < @end.ms_since_midnight()
}

// Each slot ends after it starts, and no later than the next ones start.
pub spec fn are_in_sequence(slots: [Slot]) -> Bool {
  every at, slot in slots {
    slot.start < slot.end and (every earlier in 0..at { slots[earlier].end <= slot.start })
  }
}

pub data Student { name: Text, schools: List<Text> }

pub data Judge {
  name: Text,
  subjects: List<Text>,
  slots: List<Size>,  // Positions in the fair's slots.
  max_reviews: Count,
  schools: List<Text> = [],
  relatives: List<Text> = [],  // Names of students.
  mentees: List<Text> = [],    // Names of students.
}

pub data Project {
  name: Text,
  subject: Text,
  students: List<Student>,
  slots: List<Size>,  // Positions in the fair's slots.
  reviews: Count,
  visitors: List<Size> = [],  // In what's left of a fair, the judges who have already come.
}

// The slots are in order of time.
pub data Fair { slots: List<Slot>, judges: List<Judge>, projects: List<Project> }

pub fn Fair.every_project(self) -> List<Size> {
  claim every project: Size { result.has(project) == (project < @projects.size) }

  List.filled_by(@projects.size, at => Size(at))
}

// One judge reviews one project in one slot. Each is a position in the fair's lists.
pub data Visit { judge: Size, project: Size, slot: Size }

pub spec fn are_by_time(visits: [Visit]) -> Bool {
  every i in 0..visits.size {
    every j in 0..i { visits[j].slot <= visits[i].slot }
  }
}

// Orders visits by time, then as judges.csv does, then as projects.csv does.
pub fn in_order(visits: [Visit]) -> List<Visit> {
  visits.sorted_by(visit => (visit.slot, visit.judge, visit.project))
}

// The new judge takes over what the old one can't attend. Each is a position in the fair's judges.
pub data StandIn { old_judge: Size, new_judge: Size }

// The schedule that has been handed out, if any. Its visits may break any rule.
pub data Earlier {
  visits: Set<Visit> = Set(),
  now: time.TimeOfDay? = none,
  stand_in: StandIn? = none,
}

// Whether this is the stand-in's copy of an earlier visit that the old judge can't attend. It may
// break any rule.
pub fn Earlier.is_handover(self, fair: Fair, visit: Visit) -> Bool {
  @stand_in is some(pair)
    and visit.judge == pair.new_judge
    and not @visits.has(visit)
    and @visits.has(Visit { ..visit, judge: pair.old_judge })
    and fair.judges.get(pair.old_judge) is some(absent)
    and not absent.slots.has(visit.slot)
}

// Lists all such visits, earliest first.
pub fn Earlier.handovers(self, fair: Fair) -> List<Visit> {
  claim every visit: Visit { result.has(visit) == @is_handover(fair, visit) }
  claim result.all_distinct(visit => visit) and are_by_time(result)

  pair = @stand_in else return []
  own = @visits.keys().filter(visit => visit.judge == pair.old_judge)
  copies = own.map(visit => Visit { ..visit, judge: pair.new_judge })
  in_order(copies.filter(visit => @is_handover(fair, visit)))
}

// Whether evening out has to leave the visit alone.
pub fn Earlier.is_fixed(self, fair: Fair, visit: Visit) -> Bool {
  @visits.has(visit) or @is_handover(fair, visit)
}

pub fn Earlier.is_past(self, fair: Fair, slot: Size) -> Bool {
  @now is some(now) and slot < fair.slots.size and fair.slots[slot].start < now
}

// Returns how many of these visits are earlier ones.
pub spec fn Earlier.kept(self, visits: [Visit]) -> Int { visits.count(visit => @visits.has(visit)) }

pub fn Earlier.count_kept(self, visits: [Visit]) -> Int {
  claim result == @kept(visits)

  visits.count(visit => @visits.has(visit))
}

pub spec fn Earlier.cancelled(self, visits: [Visit]) -> Int {
  @visits.keys().count(visit => not visits.has(visit))
}
