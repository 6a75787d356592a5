// Reads CSV files that were made by hand or saved from a spreadsheet.
import csv
import ./mistakes { Mistake }
import ./spelling

const separators: [csv.Separator] = [',', ';', '\t', '|']

pub type Row { reader: csv.Reader, separator: csv.Separator, names: List<Text> }

// Calls `handle` for each row below the header, apart from those whose cells are all blank.
pub fn each_row(text: Str, columns: [Str], handle: fn(Row) fails Mistake) fails Mistake {
  var row = open(text, find_separator(text, columns))
  _ = row.next()  // The header can hide a row too.
  for column in columns {
    match row.names.count(name => name == column) {
      0 => fail Mistake { message: "the first row has no column called {column}" }
      1 => {}
      else => fail Mistake { message: "the first row has two columns called {column}" }
    }
  }

  while row.next() { handle(row) }
}

// Returns the separator that gives the header these columns. If none does, the file is refused, and
// a guess gives the best message.
fn find_separator(text: Str, columns: [Str]) -> csv.Separator {
  for separator in separators {
    header = open(text, separator) catch _ { continue }
    if columns.all(column => header.names.has(column)) { return separator }
  }

  csv.guess_separator(text)
}

// Returns the header's cells as they're written, for a file that `each_row` is to read.
pub fn headings(text: Str, columns: [Str]) -> List<Text> {
  read_header(text, find_separator(text, columns))
}

// The header is still the next row.
fn open(text: Str, separator: csv.Separator) -> Row {
  names = read_header(text, separator).map(name => name.trim().lower_ascii().replace(" ", "_"))
  Row { reader: csv.reader(text, separator), separator, names }
}

// `csv.named_reader` would refuse two columns with one name, even if neither is needed.
fn read_header(text: Str, separator: csv.Separator) -> List<Text> {
  var reader = csv.reader(text, separator)
  while advance(edit reader) and is_blank(reader.row) {}
  reader.row
}

fn advance(edit reader: csv.Reader) -> Bool {
  reader.next() catch e { fail Mistake { message: "{e}" } }
}

fn is_blank(cells: [Text]) -> Bool { cells.all(cell => spelling.trim(cell).is_empty()) }

// Goes to the next row that has anything in it. Returns false if there's none.
fn Row.next(edit self) -> Bool {
  while advance(edit @reader) {
    if @may_hide_another() {
      fail @mistake(
        "this row spans lines and may hide another, so look for a stray \" such as a ditto mark"
      )
    }

    if is_blank(@reader.row) { continue }
    if @reader.row.size != @names.size {
      fail Mistake { message: "{csv.ParseError { line: @reader.line, kind: :wrong_cell_count }}" }
    }

    return true
  }

  false
}

// Two stray quotes make one cell of all that's between them, so a row that's swallowed leaves its
// separators in the text. They're counted across the cells, since it may be split between two.
fn Row.may_hide_another(self) -> Bool {
  @reader.row.any(cell => cell.has('\n') or cell.has('\r'))
    and @reader.row.sum(cell => cell.bytes.count(byte => byte == @separator)) >= @names.size - 1
}

// `column` has to be one of those that were passed to `each_row`.
pub fn Row.optional(self, column: Str) -> Str? {
  at = @names.find_where(name => name == column) else panic("each_row checks the header")
  cell = spelling.trim(@reader.row[at])
  if cell.is_empty() { none } else { cell }
}

pub fn Row.required(self, column: Str) -> Str {
  @optional(column) else fail @mistake("{column} is blank")
}

pub fn Row.mistake(self, reason: Str) -> Mistake {
  Mistake { message: "line {@reader.line}: {reason}" }
}

fn names_in(text: Str) -> List<Text> {
  var names = List<Text>()
  each_row(text, ["full_name"], row => names.push(row.required("full_name")))
  names
}

expect names_in("\u{feff}id, Full Name\r\n1, Ann \r\n,\r\n2,\"Bo, Jr\"\r\n") == ["Ann", "Bo, Jr"]

test "cells may also be separated by semicolons, tabs or bars" {
  separator = each(";", "\t", "|")
  expect names_in("id{separator}full_name\n1{separator}Ann\n") == ["Ann"]
}

expect names_in("id,full_name\n1,Ann\n2, \n") fails Mistake {
  message: "line 3: full_name is blank",
}

expect names_in("id\n1\n") fails Mistake { message: "the first row has no column called full_name" }
expect names_in("") fails Mistake { .. }

test "a row with too many cells or too few is refused" {
  expect names_in("id,full_name\n1,Ann\n{each("2,Bo,extra", "2")}\n") fails Mistake {
    message: "a row has a different number of cells than the header, on line 3",
  }
}

expect names_in("id,full_name\n1,Ann\n \n") == ["Ann"]

test "a row that looks blank is skipped, wherever it is and however many cells it has" {
  separator = each(",", ";", "\t", "|")
  var lines: List<Text> = ["id{separator}full_name", "1{separator}Ann", "2{separator}Bo"]
  cell = each("", " ", "\u{a0}", "\u{200b}")
  lines.insert(each(0..=3), List.filled(each(1..=3), copy cell).join(separator))
  expect names_in(lines.join("\n")) == ["Ann", "Bo"]
}

test "the other columns are ignored, even if they share a name" {
  expect names_in("{each("note,note", "Note,note")},full_name\n1,2,Ann\n") == ["Ann"]
}

expect names_in("full_name,Full Name\nAnn,Bo\n") fails Mistake {
  message: "the first row has two columns called full_name",
}
