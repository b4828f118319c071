import ./samples { fair_of, judge, project, share, visit }

fn sample() -> Fair {
  judges = [judge("Ann", [0, 1, 2], 2), judge("Bob", [0, 1, 2], 1), judge("Cy", [2], 1)]
  fair_of(3, judges, [project("Ants", [0, 1, 2], 2), project("Bees", [1, 2], 1)])
}

// It's this many minutes after the first slot's start.
fn after(minutes: Int, visits: [Visit]) -> Earlier {
  Earlier { visits: Set.of(visits), now: sample().slots[0].start.plus(1m * minutes) }
}

test "a slot is past once it has started" {
  visits = [visit(0, 0, 0), visit(0, 1, 1)]
  expect standing(sample(), after(each(-1, 0), visits)) == []
  expect standing(sample(), after(each(1, 10), visits)) == [visit(0, 0, 0)]
  expect standing(sample(), after(each(11, 600), visits)) == visits
  expect standing(sample(), Earlier { visits: Set.of(visits) }) == []
}

test "a visit that breaks a rule by itself doesn't stand" {
  var fair = sample()
  expect standing(fair, after(30, [visit(2, 0, 0), visit(0, 1, 0)])) == []
  fair.judges[0].mentees = ["Ants's student"]
  fair.judges[1].subjects = ["art"]
  expect standing(fair, after(30, [visit(0, 0, 0), visit(1, 0, 1)])) == []
}

test "visits that break a rule together are a breach" {
  var fair = sample()
  expect find_breach(fair, [visit(0, 0, 0), visit(0, 1, 1), visit(1, 0, 1)]) is none
  expect find_breach(fair, [visit(1, 0, 0), visit(1, 1, 1)]) == :overworked(1)
  expect find_breach(fair, [visit(0, 1, 1), visit(1, 1, 2)]) == :overreviewed(1)
  share(edit fair, "Ada", 0, 1)
  other = each(visit(0, 0, 0), visit(0, 1, 1), visit(1, 0, 1), visit(1, 1, 1))
  expect find_breach(fair, [visit(0, 0, 1), other]) == :clash(other, visit(0, 0, 1))
}

test "what's left has less to do, and no judge goes back to a project" {
  left = what_is_left(sample(), after(10, []), [visit(0, 0, 0)])
  expect left.judges.map(one => one.max_reviews) == [1, 1, 1]
  expect left.judges.map(one => one.slots) == [[1, 2], [1, 2], [2]]
  expect left.projects.map(one => one.reviews) == [1, 1]
  expect rules.possible_visits(left, 0) == [visit(1, 0, 1), visit(1, 0, 2), visit(2, 0, 2)]
  expect not rules.check_visit(left, visit(0, 0, 1)) and rules.check_visit(left, visit(0, 1, 1))
  expect what_is_left(sample(), Earlier {}, []) == sample()
}
