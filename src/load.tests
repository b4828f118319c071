import csv
import ./drawn { Typist, draw, lookalikes }

fn sample() -> Files {
  Files {
    slots: "slot,start,end\nLate,10:00,10:30\nEarly,9:30,10:00\n",
    schools: "school\nNorth\nSouth\n",
    students: "student,schools\nAda,north\nBen,South; North\n",
    judges: "judge,subjects,slots,max_reviews,schools\nLin,Biology;art,ALL,3,\n",
    projects: "project,subject,students,slots,reviews\nAnts,BIOLOGY,ben;Ada,late,1\n",
    ties: "judge,student,tie\n",
  }
}

// Returns the sample with one more row in a file.
fn adding(file: Str, row: Str) -> Files {
  var files = sample()
  match file {
    "slots" => files.slots += row
    "schools" => files.schools += row
    "students" => files.students += row
    "judges" => files.judges += row
    "projects" => files.projects += row
    else => files.ties += row
  }

  files
}

fn refusal(file: Str, row: Str) -> Text {
  _ = parse_fair(adding(file, row)) catch e { return "{e.file}:{e.line}: {e.message}" }
  "accepted"
}

test "slots are put in order of time, and names are spelled one way" {
  fair = parse_fair(sample())
  expect fair.slots.map(slot => slot.name) == ["Early", "Late"]
  expect fair.judges
    == [Judge { name: "Lin", subjects: ["biology", "art"], slots: [0, 1], max_reviews: 3 }]
  students: List<Student> = [
    Student { name: "Ada", schools: ["North"] },
    Student { name: "Ben", schools: ["North", "South"] },
  ]

  expect fair.projects
    == [Project { name: "Ants", subject: "biology", students, slots: [1], reviews: 1 }]
}

fn last_judges_conflict(file: Str, row: Str) -> rules.Conflict? {
  fair = parse_fair(adding(file, row))
  rules.find_conflict(fair.judges[fair.judges.size - 1], fair.projects[0])
}

test "a conflict is found however its names are capitalized" {
  expect last_judges_conflict("ties", "") is none
  expect last_judges_conflict("ties", "LIN, ben ,Relative") == :relative("Ben")
  expect last_judges_conflict("ties", "lin,ADA,mentor") == :mentor("Ada")
  expect last_judges_conflict("judges", "Kim,biology,all,1, SOUTH") == :school("Ben", "South")
}

test "a slip that could hide a conflict is refused" {
  expect refusal("ties", "Lyn,Ada,mentor") == `ties.csv:2: "Lyn" isn't in judges.csv`
  expect refusal("ties", "Lin,Adda,mentor") == `ties.csv:2: "Adda" isn't in students.csv`
  expect refusal("ties", "Lin,Ada,aunt") == `ties.csv:2: "tie" has to be relative or mentor`
  expect refusal("judges", "Kim,art,all,1,Nort") == `judges.csv:3: "Nort" isn't in schools.csv`
  expect refusal("judges", "LIN,art,all,1,") == `judges.csv:3: "LIN" is listed twice`
  expect refusal("schools", "north") == `schools.csv:4: "north" is listed twice`
  expect refusal("students", "Cy,Sud") == `students.csv:4: "Sud" isn't in schools.csv`
  expect refusal("students", "Cy,") == "students.csv:4: a student needs a school"
  expect refusal("students", "ada,South") == `students.csv:4: "ada" is listed twice`
  expect refusal("projects", "Bees,art,Cy,all,1") == `projects.csv:3: "Cy" isn't in students.csv`
  expect refusal("projects", "Bees,art,,all,1") == "projects.csv:3: a project needs a student"
  expect refusal("projects", "ants,art,Ada,all,1") == `projects.csv:3: "ants" is listed twice`
}

test "slots have to be known, and apart" {
  expect refusal("slots", "Mid,9:45,9:50") == `slots.csv:4: the slot "Mid" overlaps "Early"`
  expect refusal("slots", "Long,8:00,11:00") == `slots.csv:3: the slot "Early" overlaps "Long"`
  expect refusal("slots", "Noon,12:00,12:00") == "slots.csv:4: a slot has to end after it starts"
  expect refusal("slots", "All,12:00,12:30") == `slots.csv:4: a slot can't be called "all"`
  expect refusal("slots", "late,12:00,12:30") == `slots.csv:4: "late" is listed twice`
  expect refusal("judges", "Kim,art,Noon,1,") == `judges.csv:3: "Noon" isn't in slots.csv`
}

test "any row is either read or refused" (cells: List<Text>) {
  file = each("slots", "schools", "students", "judges", "projects", "ties")
  _ = refusal(file, cells.join(","))
}

test "a drawn fair is read back exactly, however untidily it's typed" {
  for seed in 0..500 {
    original = draw(u64(seed))
    var typist = Typist(u64(seed))
    expect parse_fair(typist.files(original)) == original.fair
  }
}

test "a misspelling is refused wherever it is" (seed: u64) {
  original = draw(seed)
  var careful = Typist(seed)
  expect parse_fair(careful.files(original)) == original.fair
  for slip in 0..careful.references {
    var careless = Typist(seed, slip)
    expect parse_fair(careless.files(original)) fails mistake
      and mistake.message.contains("x\" isn't in ")
  }
}

test "any three slots are accepted exactly when each has some time and none is shared" {
  var spans = List<(Int, Int)>()
  for start in 8..12 {
    for end in 9..13 { spans.push((start, end)) }
  }

  for a in spans {
    for b in spans {
      for c in spans { check_slots([a, b, c]) }
    }
  }
}

fn check_slots(spans: [(Int, Int)]) {
  var files = Files { ..sample(), slots: "slot,start,end\n" }
  for at, (start, end) in spans {
    files.slots += "{["Early", "Mid", "Late"][at]},{start}:00,{end}:00\n"
  }

  var are_apart = spans.all(((start, end)) => start < end)
  for hour in 0..24 {
    if spans.count(((start, end)) => start <= hour < end) > 1 { are_apart = false }
  }

  if are_apart {
    expect parse_fair(files).slots.map(slot => (Int(slot.start.hour), Int(slot.end.hour)))
      == spans.sorted()
  } else {
    expect parse_fair(files) fails sheet.Mistake { file: "slots.csv", .. }
  }
}

// Each list has one school, with other spaces, punctuation or accents on its Latin letters.
const school_spellings: List<List<Text>> = [
  ["St. Mary's", "St Marys", "St.Mary's", "(St) «Marys»!"],
  ["Saint Mary's", "Saint-Marys"],
  ["San José High", "San Jose High", "SanJose, High"],
  ["Łódź", "Lodz"],
  ["Tromsø", "Tromso"],
  ["Đà Nẵng", "Danang"],
  ["Işık", "Isik"],
  ["PS 11", "P.S. #11"],
  ["PS 12"],
  ["PS"],
  ["PS+"],
  ["Школа «Май»", "Школа Май"],
  ["Школа Маи"],
  ["かき・高校", "かき高校"],
  ["かぎ高校"],
  ["कुल"],
  ["कल"],
]

fn with_schools(first: Str, second: Str) -> Files {
  var writer = csv.Writer.for_programs(',')
  for name in ["school", first, "North", "South", second] { writer.write_row([name]) }
  Files { ..sample(), schools: writer.take_text() }
}

test "two spellings of a school are refused by name, and two schools never are" {
  for i, spellings in school_spellings {
    for j, others in school_spellings {
      for first in spellings {
        for second in others.filter(other => other != first) {
          files = with_schools(first, second)
          if i != j {
            expect parse_fair(files) == parse_fair(sample())
            continue
          }

          expect parse_fair(files) fails mistake
            and (mistake.file, mistake.line) == ("schools.csv", 5)
            and [first, second].all(name => mistake.message.contains("\"{name}\""))
          for typed in lookalikes(second) {
            expect parse_fair(with_schools(first, typed)) fails sheet.Mistake { line: 5, .. }
          }
        }
      }
    }
  }
}

// Returns the sample with these two as more judges or students, and someone else between them.
fn with_people(file: Str, first: Str, second: Str) -> Files {
  rest = if file == "judges" { "art,all,1," } else { "North" }
  adding(file, "\"{first}\",{rest}\nKim,{rest}\n\"{second}\",{rest}\n")
}

test "two people's names are refused, by name, exactly when two schools' would be" {
  (file, line) = each(("judges", 5), ("students", 6))
  for i, spellings in school_spellings {
    for j, others in school_spellings {
      for first in spellings {
        for second in others.filter(other => other != first) {
          files = with_people(file, first, second)
          if i != j {
            expect parse_fair(files).projects == parse_fair(sample()).projects
            continue
          }

          expect parse_fair(files) fails mistake
            and mistake.file == "{file}.csv"
            and mistake.line == line
            and [first, second].all(name => mistake.message.contains("\"{name}\""))
        }
      }
    }
  }
}

test "a judge and a student may share a name, or nearly" {
  expect refusal("judges", "{each("Ada", "Adá")},art,all,1,") == "accepted"
  expect refusal("students", "{each("Lin", "Lin.")},North") == "accepted"
}

test "other files need the spelling that's listed" {
  expect refusal("students", "Cy,Nörth") == `students.csv:4: "Nörth" isn't in schools.csv`
  expect refusal("judges", "Kim,art,all,1,North.") == `judges.csv:3: "North." isn't in schools.csv`
  expect refusal("ties", "Lin,Adá,mentor") == `ties.csv:2: "Adá" isn't in students.csv`
  expect refusal("ties", "Lin.,Ada,mentor") == `ties.csv:2: "Lin." isn't in judges.csv`
}

test "wherever two quotes stray into ties.csv, every tie is read or the file is refused" {
  (first, second, third) = ("Lin,Ada,relative", "Lin,Ben,mentor", "Lin,Ada,mentor")
  tied = parse_fair(adding("ties", "{first}\n{second}\n{third}"))
  line_end = each("\n", "\r\n", "\r")

  // The notes come first or last, and the middle row may have too few commas or too many.
  commas = each("", ",", ",,")
  lines: List<Text> = if each(false, true) {
    ["notes,judge,student,tie\n,{first}", "{commas}{second}", ",{third}\n"]
  } else {
    ["judge,student,tie,notes\n{first},", "{second}{commas}", "{third},\n"]
  }

  text = lines.join(line_end)
  for close in 0..=text.size {
    for open in 0..=close {
      ties = "{text[..open]}\"{text[open..close]}\"{text[close..]}"
      read = parse_fair(Files { ..sample(), ties }) catch mistake {
        expect mistake.file == "ties.csv"
        continue
      }

      expect read.judges == tied.judges
    }
  }
}

test "a line break in any cell of ties.csv is refused, on the line where its row begins" {
  rows: List<List<Text>> = [
    ["judge", "student", "tie", "notes", ""],
    ["Lin", "Ada", "mentor", "since \"May\", she says", ""],
    ["", "", "", "", ""],
  ]

  line_break = each("", "\n", "\r\n", "\r")
  for at, row in rows {
    for column in 0..row.size {
      var broken = copy rows, writer = csv.Writer.for_programs(',')
      broken[at][column] += line_break
      for cells in broken { writer.write_row(cells) }
      files = Files { ..sample(), ties: writer.take_text() }
      if line_break == "" {
        expect parse_fair(files).judges[0].mentees == ["Ada"]
      } else {
        expect parse_fair(files) fails mistake
          and (mistake.file, mistake.line) == ("ties.csv", at + 1)
          and mistake.message.contains("line break")
      }
    }
  }
}
