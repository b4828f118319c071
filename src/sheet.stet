// Reads the rows of the CSV files that organizers type, and the names and numbers in their cells.
import csv
import time
import unicode
import ./fair { Count }
import ./spelling

pub data Mistake { file: Text, line: Size, message: Text }

pub type Row { file: Text, line: Size, cells: Map<Text, Text> }

// Two stray quotes, such as ditto marks, are valid CSV, and make one cell of all the rows between
// them. Each file says how it's guarded from that.
pub type QuoteGuard =
  | no_line_breaks    // No cell may have a line break, even a real note.
  | no_rows_in_cells  // A cell may have line breaks, unless its lines look like rows.
  | no_rows_in_notes  // The same, but only the notes are looked at.
  | unguarded

// Returns the rows below the header, without blank rows or columns. Any other column but these and
// "notes" is refused, since it might hold conflicts that the organizer thinks are being honored.
pub fn rows(file: Str, text: Str, columns: [Str], guard: QuoteGuard) -> List<Row> {
  read_rows(file, text, columns, guard) catch csv.ParseError(e) {
    fail Mistake { file, line: e.line, message: "{e.kind.message()}" }
  }
}

// A csv.named_reader won't do, since it refuses two blank headings if each has a space in it.
fn read_rows(file: Str, text: Str, columns: [Str], guard: QuoteGuard) -> List<Row> {
  var reader = csv.reader(text, ',')
  headings: List<Text> = if reader.next() { reader.row.map(cell => spelling.key(cell)) } else { [] }
  header = Row { file, line: reader.line, cells: Map() }
  if guard is :no_line_breaks { check_one_line(file, reader) }
  check_headings(header, headings.filter(name => not name.is_empty()), columns)

  var found = List<Row>()
  while reader.next() {
    if guard is :no_line_breaks { check_one_line(file, reader) }
    if reader.row.size != headings.size {
      fail csv.ParseError { line: reader.line, kind: :wrong_cell_count }
    }

    var row = Row { file, line: reader.line, cells: Map() }, searched = List<Str>()
    for at, cell in reader.row {
      if not headings[at].is_empty() {
        row.cells[headings[at]] = tidy(cell)
        searched.push(if guard.looks_for_rows_in(headings[at]) { cell } else { "" })
      } else if not spelling.is_blank(cell) {
        fail row.mistake("column {at + 1} has something in it, but no heading")
      }
    }

    if hides_rows(searched) { fail row.mistake("a quote here takes in the row below it") }
    if row.cells.any((_, cell) => not spelling.is_blank(cell)) { found.push(row) }
  }

  found
}

pub fn tidy(cell: Str) -> Text { unicode.trim(spelling.without_direction_marks(cell)) }

fn check_headings(header: Row, names: [Text], columns: [Str]) {
  if Set.of(names).size < names.size {
    fail csv.ParseError { line: header.line, kind: :duplicate_column }
  }

  for column in columns {
    if not names.any(name => name == column) {
      fail header.mistake("there's no column called \"{column}\"")
    }
  }

  for name in names {
    if name != "notes" and not columns.any(column => column == name) {
      fail header.mistake("the column \"{name}\" isn't one of {columns.join(", ")} and notes")
    }
  }
}

fn check_one_line(file: Str, reader: csv.Reader) {
  if reader.row.any(cell => cell.has('\n') or cell.has('\r')) {
    message = "a quote here puts a line break in a cell, which this file can't have"
    fail Mistake { file, line: reader.line, message }
  }
}

fn QuoteGuard.looks_for_rows_in(self, column: Str) -> Bool {
  match self {
    :no_rows_in_cells => true
    :no_rows_in_notes => column == "notes"
    :no_line_breaks | :unguarded => false
  }
}

// Unlike a note with a line break, stray quotes leave a whole row's commas on each of the lines.
fn hides_rows(cells: [Str]) -> Bool {
  outline = cells.map(cell => if cell.has('\n') { cell } else { "" }).join(",")
  lines = outline.lines().filter(line => not line.is_blank())
  lines.size > 1 and lines.all(line => line.count(",") >= cells.size - 1)
}

pub fn Row.mistake(self, message: Str) -> Mistake { Mistake { file: @file, line: @line, message } }

pub spec fn is_same_name(a: Str, b: Str) -> Bool { spelling.key(a) == spelling.key(b) }

pub spec fn Row.text(self, column: Str) -> Str { @cells.get(column) else "" }

pub spec fn Row.lists(self, column: Str, name: Str) -> Bool {
  opaque
  any item in @names(column) { is_same_name(item, name) }
}

fn Row.cell(self, column: Str) -> Str {
  @cells.get(column) else panic("only the columns that were asked for are read")
}

// Reads a cell that holds exactly one name.
pub fn Row.name(self, column: Str) -> Text {
  claim if succeeds { result == @text(column) }

  cell = @cell(column)
  if spelling.is_blank(cell) { fail @mistake("\"{column}\" is blank") }
  if cell.has(';') {
    fail @mistake("\"{column}\" takes one name, with no semicolon")
  }

  cell
}

// Reads a cell that holds any number of names, with semicolons between them.
pub fn Row.names(self, column: Str) -> List<Text> {
  claim result == @cell(column)
    .split(';')
    .map(part => unicode.trim(part))
    .filter(name => not spelling.is_blank(name))

  var names = List<Text>()
  for part in @cell(column).split(';') {
    name = unicode.trim(part)
    if not spelling.is_blank(name) { names.push(name) }
  }

  names
}

pub fn Row.count(self, column: Str) -> Count {
  claim if succeeds { parsed_int(@text(column)) == result }

  if @cell(column).parse_digits(10) is some(number) and Count.of(number) is some(count) {
    return count
  }

  fail @mistake("\"{column}\" has to be a whole number from 0 to 1,000,000,000")
}

pub fn Row.time_of_day(self, column: Str) -> time.TimeOfDay {
  parse_time(@cell(column)) catch e { fail @mistake("\"{column}\" {e.advice}") }
}

pub data BadTime { advice: Text }

// Spreadsheets save 09:30 as 9:30 or as 09:30:00, so those are read too. But 1:00 to 6:59 are more
// likely to mean the afternoon, and a slot that's put at night would escape the test for overlaps.
pub fn parse_time(cell: Str) -> time.TimeOfDay {
  has_one_digit = cell.find(':') == 1
  padded: Text = if has_one_digit { "0{cell}" } else { cell }
  if time.TimeOfDay.parse(padded) is some(at) and at.second == 0 and at.ms == 0 {
    if has_one_digit and 1 <= at.hour <= 6 {
      minutes = at.minute.zero_pad(2)
      readings = "{at.hour + 12}:{minutes} or 0{at.hour}:{minutes}"
      fail BadTime { advice: "could be {readings}, so write one of those" }
    }

    return at
  }

  fail BadTime { advice: "has to be a time on the 24-hour clock, such as 9:30 or 14:00" }
}

// Whether a roster takes two names that differ only in spaces, punctuation or accents on Latin
// letters. If one school or person passed for two, a conflict that's recorded under one name would
// be missed under the other. The noun says what the names are, as in "judge".
pub type AlikeNames = allowed | refused(noun: Text)

// The names that one file introduces, for other files to refer to in any equivalent spelling.
pub type Roster {
  file: Text,
  pub readonly alike: AlikeNames,
  pub readonly names: List<Text> = [],
  positions: Map<Text, Size> = Map(),
  by_loose_key: Map<Text, Text> = Map(),  // Only filled if alike names are refused.
}
  claim every at, name in @names { @positions.get(spelling.key(name)) == at }
  claim every key, at in @positions { at < @names.size and spelling.key(@names[at]) == key }
  claim every key, name in @by_loose_key { @names.has(name) and spelling.loose_key(name) == key }
  claim if @alike is :refused(_) {
    are_unalike(@names) and (every name in @names { @by_loose_key.has(spelling.loose_key(name)) })
  }

spec fn are_unalike(names: [Text]) -> Bool {
  every at, name in names {
    every before in 0..at {
      spelling.loose_key(names[before]) != spelling.loose_key(name)
    }
  }
}

spec fn is_like_any(name: Str, names: [Text]) -> Bool {
  any other in names { spelling.loose_key(other) == spelling.loose_key(name) }
}

pub spec fn is_among(name: Str, names: [Text]) -> Bool {
  any other in names { is_same_name(name, other) }
}

pub fn Roster.new(file: Str, alike: AlikeNames = :allowed) -> Roster { Roster { file, alike } }

// Takes names that were read from the file earlier.
pub fn Roster.of(file: Str, names: [Text]) -> Roster {
  claim result.names == names

  var roster = Roster(file)
  for name in names {
    roster.add(Row { file, line: 0, cells: Map() }, name) catch _ { panic("a file's names differ") }
  }

  roster
}

pub fn Roster.add(edit self, row: Row, name: Str) {
  claim fails
    == (is_among(name, old @names) or (@alike is :refused(_) and is_like_any(name, old @names)))
  claim if succeeds { @names == old @names + [name] }

  key = spelling.key(name)
  if @positions.has(key) { fail row.mistake("\"{name}\" is listed twice") }
  if @alike is :refused(noun) {
    loose_key = spelling.loose_key(name)
    if @by_loose_key.get(loose_key) is some(other) {
      fail row.mistake("\"{name}\" is too like \"{other}\" to be another {noun}")
    }

    @by_loose_key[loose_key] = name
  }

  @positions[key] = @names.size
  @names.push(name)
}

// Returns the position of a name that the row refers to.
pub fn Roster.find(self, row: Row, name: Str) -> Size {
  claim succeeds == is_among(name, @names)
  claim if succeeds { result < @names.size and is_same_name(name, @names[result]) }

  @positions.get(spelling.key(name)) else fail row.mistake("\"{name}\" isn't in {@file}")
}

// Returns the positions of the names in a cell, in order and without repeats.
pub fn Roster.find_all(self, row: Row, column: Str) -> List<Size> {
  claim succeeds == every item in row.names(column) { is_among(item, @names) }
  claim if succeeds {
    every at: Size {
      result.has(at) == (at < @names.size and row.lists(column, @names[at]))
    }
  }

  var found = List<Size>()
  for name in row.names(column) { found.push(@find(row, name)) }
  found.sort()
  found.dedup()
  found
}
