import ./samples { fair_of, judge, project, visit }

test "rows are in order of time, and then as the files list them" {
  judges = ["Zed", "Ann"].map(name => judge(name, [0, 1], 2))
  fair = fair_of(2, judges, ["Bees", "Ants"].map(name => project(name, [0, 1], 2)))
  expect format(fair, [visit(0, 0, 1), visit(1, 0, 0), visit(0, 1, 0), visit(0, 0, 0)])
    == "slot,judge,project\nS0,Zed,Bees\nS0,Zed,Ants\nS0,Ann,Bees\nS1,Zed,Bees\n"
}
