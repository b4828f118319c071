import ../samples { fair_of, judge, project, share, visit }

test "a breach names the judge, the project or the student" {
  judges = ["Ann", "Bob"].map(name => judge(name, [0, 1], 1))
  var fair = fair_of(2, judges, ["Ants", "Bees"].map(name => project(name, [0, 1], 2)))
  share(edit fair, "Ada", 0, 1)
  (breach, wording) = each(
    (Breach.clash(visit(1, 1, 1), visit(1, 1, 0)), "send Bob to Bees twice"),
    (Breach.clash(visit(1, 1, 1), visit(1, 0, 1)), "book Bob twice in S1"),
    (Breach.clash(visit(1, 1, 1), visit(0, 1, 1)), "book Bees twice in S1"),
    (Breach.clash(visit(1, 1, 1), visit(0, 0, 1)), "have Ada at two projects in S1"),
    (Breach.overworked(1), "take Bob over their maximum of 1 review"),
    (Breach.overreviewed(1), "give Bees more than its 2 reviews"),
  )
  expect describe_breach(fair, breach) == "the past visits {wording}"
}
