import ./drawn

fn row_with(cell: Str) -> Row {
  rows("a.csv", "x,notes\n{cell},note\n", ["x"], :unguarded)[0]
}

fn rows_in(text: Str) -> List<Row> { rows("a.csv", text, ["x", "y"], :no_rows_in_cells) }

fn mistake_in(text: Str) -> Text {
  _ = rows_in(text) catch e { return "{e.line}: {e.message}" }
  "none"
}

test "a spreadsheet's export is read" {
  found = rows_in("\u{feff}Y, X \r\n1,\"Lee, Ann\"\r\n,\r\n\r\n2, Bob \r\n")
  expect found.map(row => (row.line, row.name("x"))) == [(2, "Lee, Ann"), (5, "Bob")]
}

test "a missing column, an unknown one and a ragged row are refused" {
  expect mistake_in("") == `1: there's no column called "x"`
  expect mistake_in("x\n") == `1: there's no column called "y"`
  expect mistake_in("x,y,relatives\n") == `1: the column "relatives" isn't one of x, y and notes`
  expect mistake_in("x,y\n1,2\n1,2,3\n").starts_with("3: ")
  expect mistake_in("x,y\n1,2\n1\n").starts_with("3: ")
}

test "columns with no heading are ignored if they're blank, and refused if any cell isn't" {
  blank = each("", " ", "\u{a0}", "\u{200b}")
  at = each(0..3)
  filled_line = each(0, 2, 3)
  var text = ""
  for line, (x, y) in [("x", "y"), ("1", "2"), ("", "")] {
    var cells: List<Text> = [x, y, blank]
    cells.insert(at, if line + 1 == filled_line { "North" } else { blank })
    text += "{cells.join(",")}\n"
  }

  if filled_line == 0 {
    expect rows_in(text) == rows_in("x,y\n1,2\n")
  } else {
    expect mistake_in(text) == "{filled_line}: column {at + 1} has something in it, but no heading"
  }
}

test "a mistake in the header is reported on the header's line" {
  blank_lines = each(0..3)
  header = each("x", "x,y,z", "x,y,x", "x,y, X")
  expect mistake_in("{"\n".repeat(blank_lines)}{header}\n").starts_with("{blank_lines + 1}: ")
}

test "a repeated column or an open quote is refused, since either could hide a cell" {
  expect mistake_in(each("x,y,x\n1,2,3\n", "x,y, X\n1,2,3\n")).starts_with("1: ")
  expect mistake_in("x,y,notes\n1,2,\"oops\n3,4,\n").starts_with("2: ")
}

test "whatever is typed in the notes, every row is read or the file is refused" {
  notes_at = each(0..3)
  line_end = each("\n", "\r\n", "\n\n", ",,\n")
  notes = ["", "ok", `"`, `"oops`, `12"`, `"a, b"`, `"a, b`]
  typed = [("a", "1"), ("b", "2"), ("c", "3")]
  for first in notes {
    for second in notes {
      for third in notes {
        var text = ""
        for at, note in ["notes", first, second, third] {
          (x, y) = if at == 0 { ("x", "y") } else { typed[at - 1] }
          var cells: List<Text> = [x, y]
          cells.insert(notes_at, note)
          text += "{cells.join(",")}{line_end}"
        }

        found = rows_in(text) catch _ {
          expect text.lines().any(line => line.count("\"") == 1)
          continue
        }

        expect found.map(row => "{row.name("x")}{row.name("y")}") == ["a1", "b2", "c3"]
      }
    }
  }
}

test "a note may have line breaks and commas" {
  note = each("Ask Ada, Ben, Cy or\nDee", "Ask Ada\nor Ben, by Monday", "Ask Ada\n")
  expect rows_in("x,y,notes\n1,2,\"{note}\"\n3,4,\n").size == 2
}

test "a cell holds one name or a list" {
  expect row_with("a; b c;;").names("x") == ["a", "b c"]
  expect row_with(each(" ", "a;b")).name("x") fails Mistake { line: 2, .. }
}

test "what's invisible is blank" {
  expect row_with("a;\u{200b}").names("x") == ["a"]
  expect row_with("\u{200e}\u{feff}").name("x") fails Mistake { message: `"x" is blank`, .. }
  expect rows_in("x,y\n\u{200b},\n").is_empty()
}

test "a name keeps the invisible characters that shape its letters" {
  name = each("علی\u{200c}رضا", "ශ්\u{200d}රී")
  expect row_with("\u{202b}{name}\u{202c}").name("x") == name
}

test "counts" {
  expect row_with("0").count("x") == 0
  expect row_with("1000000000").count("x") == 1_000_000_000
  expect row_with(each("", "-1", "2.5", "1000000001", "99999999999999999999"))
    .count("x") fails Mistake { .. }
}

test "times" {
  expect row_with(each("9:30", "09:30", "9:30:00")).time_of_day("x") == time.TimeOfDay.of(9, 30, 0)
  expect row_with(each("", "9", "24:00", "25:00", "9:30 PM", "9:30:15"))
    .time_of_day("x") fails Mistake { .. }
}

test "every minute of the day is read, with or without a leading zero, unless it needs one" {
  for hour in 0..24 {
    for minute in 0..60 {
      for typed in ["{hour}", hour.zero_pad(2)] {
        if ["1", "2", "3", "4", "5", "6"].has(typed) { continue }
        row = row_with("{typed}:{minute.zero_pad(2)}")
        expect row.time_of_day("x") == time.TimeOfDay.of(hour, minute, 0)
      }
    }
  }
}

test "any afternoon time that's typed on the 12-hour clock is refused, with both readings" {
  seconds = each("", ":00")
  for hour in 13..19 {
    for minute in 0..60 {
      minutes = minute.zero_pad(2)
      expect row_with("{hour - 12}:{minutes}{seconds}").time_of_day("x") fails mistake
        and mistake.message.contains("{hour}:{minutes} or 0{hour - 12}:{minutes}")
    }
  }
}

test "a roster ignores case, and refuses repeats and strangers" {
  row = row_with("BOB; zoë; Bob")
  var roster = Roster("people.csv")
  for name in ["Zoe\u{308}", "Ann", "Bob"] { roster.add(row, name) }
  expect roster.find_all(row, "x") == [0, 2]
  expect roster.add(row, "ann") fails Mistake { message: `"ann" is listed twice`, .. }
  expect roster.find(row, "Anne") fails Mistake { message: `"Anne" isn't in people.csv`, .. }
}

test "names that look alike are one name, and names that don't stay apart" {
  names = [
    "St. Mary's",
    "St. Marys",
    "Li Na",
    "Lina",
    "Li-Na",
    "René",
    "Rene",
    "Işık Lisesi",
    "Dev \"D\" Shah",
    "A3",
    "李明",
    "李朋",
  ]

  row = row_with("x")
  var roster = Roster("people.csv")
  for name in names { roster.add(row, name) }
  for at, name in names {
    for once in drawn.lookalikes(name) {
      for twice in drawn.lookalikes(once) {
        expect roster.find(row, twice) == at
        expect roster.add(row, twice) fails Mistake { .. }
      }
    }
  }
}
