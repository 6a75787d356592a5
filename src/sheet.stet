// Reads CSV files that were made by hand or saved from a spreadsheet.
import csv
import ./mistakes { Mistake }
import ./spelling

const separators: [csv.Separator] = [',', ';', '\t', '|']

// A file whose separator and header have been found.
pub type Sheet {
  text: Str,
  separator: csv.Separator,
  columns: [Str],                     // The columns that it has to have.
  pub readonly headings: List<Text>,  // The header's cells, as they're written.
  names: List<Text>,                  // The same, spelled as `columns` are.
}

// One row below the header. `line` is where it begins.
pub type Row { line: Size, names: [Text], cells: [Text] }

// Uses the separator that gives the header these columns. If none does, `each_row` will refuse the
// file, and a guess gives the best message.
pub fn open(text: Str, columns: [Str]) -> Sheet {
  for separator in separators {
    found = open_with(separator, text, columns) catch _ { continue }
    if columns.all(column => found.names.has(column)) { return found }
  }

  open_with(csv.guess_separator(text), text, columns)
}

// `csv.named_reader` would refuse two columns with one name, even if neither is needed.
fn open_with(separator: csv.Separator, text: Str, columns: [Str]) -> Sheet {
  var reader = csv.reader(text, separator)
  while advance(edit reader) and is_blank(reader.row) {}
  names = reader.row.map(name => name.trim().lower_ascii().replace(" ", "_"))
  Sheet { text, separator, columns, headings: reader.row, names }
}

fn advance(edit reader: csv.Reader) -> Bool {
  reader.next() catch e { fail Mistake { message: "{e}" } }
}

fn is_blank(cells: [Text]) -> Bool { cells.all(cell => spelling.trim(cell).is_empty()) }

// Calls `handle` for each row below the header, apart from those whose cells are all blank.
pub fn Sheet.each_row(self, handle: fn(Row) fails Mistake) fails Mistake {
  // It starts from the top, since the header, or a blank row above it, can hide a row too.
  var reader = csv.reader(@text, @separator)
  _ = @next_row(edit reader)
  for column in @columns {
    match @names.count(name => name == column) {
      0 => fail Mistake { message: "the first row has no column called {column}" }
      1 => {}
      else => fail Mistake { message: "the first row has two columns called {column}" }
    }
  }

  while @next_row(edit reader) {
    handle(Row { line: reader.line, names: @names, cells: reader.row })
  }
}

// Goes to the next row that has anything in it. Returns false if there's none.
fn Sheet.next_row(self, edit reader: csv.Reader) -> Bool {
  while advance(edit reader) {
    if @may_hide_a_row(reader.row) {
      fail mistake_on(
        reader.line,
        "this row spans lines and may hide another, so look for a stray \" such as a ditto mark",
      )
    }

    if is_blank(reader.row) { continue }
    if reader.row.size != @names.size {
      fail Mistake { message: "{csv.ParseError { line: reader.line, kind: :wrong_cell_count }}" }
    }

    return true
  }

  false
}

// Two stray quotes make one cell of all that's between them, so a row that's swallowed leaves its
// separators in the text. They're counted across the cells, since it may be split between two.
fn Sheet.may_hide_a_row(self, cells: [Text]) -> Bool {
  cells.any(cell => cell.has('\n') or cell.has('\r'))
    and cells.sum(cell => cell.bytes.count(byte => byte == @separator)) >= @names.size - 1
}

// `column` has to be one of those that were passed to `open`.
pub fn Row.optional(self, column: Str) -> Str? {
  at = @names.find_where(name => name == column) else panic("each_row checks the header")
  cell = spelling.trim(@cells[at])
  if cell.is_empty() { none } else { cell }
}

pub fn Row.required(self, column: Str) -> Str {
  @optional(column) else fail @mistake("{column} is blank")
}

pub fn Row.mistake(self, reason: Str) -> Mistake { mistake_on(@line, reason) }

fn mistake_on(line: Size, reason: Str) -> Mistake { Mistake { message: "line {line}: {reason}" } }
