import ./drawn { Typist, draw }
import ./load
import ./samples { fair_of, judge, project, visit }

test "rows are in order of time, and then as the files list them" {
  judges = ["Zed", "Ann"].map(name => judge(name, [0, 1], 2))
  fair = fair_of(2, judges, ["Bees", "Ants"].map(name => project(name, [0, 1], 2)))
  expect format(fair, [visit(0, 0, 1), visit(1, 0, 0), visit(0, 1, 0), visit(0, 0, 0)])
    == "slot,judge,project\nS0,Zed,Bees\nS0,Zed,Ants\nS0,Ann,Bees\nS1,Zed,Bees\n"
}

// Returns the visits that were read, or else the mistake.
fn reading(text: Str) -> Text {
  fair = fair_of(2, [judge("Ann", [], 0), judge("Bob", [], 0)], [project("Ants", [], 0)])
  visits = parse(fair, "plan.csv", text) catch e { return "{e.file}:{e.line}: {e.message}" }
  "{visits.map(one => (one.judge, one.project, one.slot))}"
}

test "an earlier schedule is read like the other files" {
  expect reading("slot,judge,project\n") == "[]"
  expect reading(
    "\u{feff}Project, JUDGE,notes,slot,\r\nants ,bob,late,s1,\r\n,,,,\r\nAnts,Ann,,S0,"
  ) == "[(1, 0, 1), (0, 0, 0)]"
  expect reading("") == `plan.csv:1: there's no column called "slot"`
}

test "a repeated row, an unlisted name and a blank are refused" {
  start = "slot,judge,project\nS0,Ann,Ants\n"
  expect reading("{start}S1,Bob,Ants\ns0, ANN,ants") == "plan.csv:4: this visit is listed twice"
  expect reading("{start}all,Bob,Ants") == `plan.csv:3: "all" isn't in slots.csv`
  expect reading("{start}S1,Zed,Ants") == `plan.csv:3: "Zed" isn't in judges.csv`
  expect reading("{start}S1,Bob,Bees") == `plan.csv:3: "Bees" isn't in projects.csv`
  expect reading("{start}S1,,Ants") == `plan.csv:3: "judge" is blank`
}

test "ditto marks can't swallow a visit" {
  expect reading("slot,judge,project,notes\nS0,Ann,Ants,\"\nS1,Bob,Ants,\"\n")
    == "plan.csv:2: a quote here takes in the row below it"
  expect reading("slot,judge,project\nS0,Ann,\"\nS1,Bob,\"\n").ends_with("isn't in projects.csv")
}

test "a project's name reads back, whatever projects.csv could hold" (typed: Text) {
  name = each(typed, "Ants\nBees, Cats, Dogs", "a\rb", "a\r\nb", "=1+1", "'=1", "-3", "\"", "#1")
  var files = Typist(0).files(draw(0)), writer = csv.Writer.for_programs(',')
  writer.write_row([name, "art", "Ada", "all", "1"])
  files.projects = "project,subject,students,slots,reviews\n{writer.take_text()}"
  fair = load.parse_fair(files) catch _ {
    expect name == typed
    return
  }

  visits = List.filled_by(fair.judges.size, j => visit(Size(j), 0, 1))
  expect parse(fair, "plan.csv", format(fair, visits)) == Set.of(visits)
}

test "every visit of a drawn fair reads back" (seed: u64) {
  var typist = Typist(seed), visits = List<Visit>()
  fair = load.parse_fair(typist.files(draw(seed)))
  for slot in 0..fair.slots.size {
    for j in 0..fair.judges.size {
      visits.append(fair.every_project().map(p => visit(j, p, slot)))
    }
  }

  expect parse(fair, "plan.csv", format(fair, visits)).keys() == visits
}
