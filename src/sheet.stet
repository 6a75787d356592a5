// Reads CSV files that were made by hand or saved from a spreadsheet.
import csv
import unicode

// Something in an input file that its author has to mend. The message says where it is.
pub data Mistake { message: Text }

pub type Row { reader: csv.Reader }

// Calls `handle` for each row below the header, apart from those whose cells are all blank.
pub fn each_row(text: Str, columns: [Str], handle: fn(Row) fails Mistake) fails Mistake {
  var row = Row { reader: open(text) catch e { fail Mistake { message: "{e}" } } }
  for column in columns {
    if not row.reader.names.has(column) {
      fail Mistake { message: "the first row has no column called {column}" }
    }
  }

  while row.reader.next() catch e { fail Mistake { message: "{e}" } } {
    if not row.reader.row.all(cell => cell.is_blank()) { handle(row) }
  }
}

fn open(text: Str) -> csv.Reader {
  var reader = csv.named_reader(text, csv.guess_separator(text))
  reader.rename_columns(name => name.trim().lower_ascii().replace(" ", "_"))
  reader
}

// `column` has to be one of those that were passed to `each_row`.
pub fn Row.optional(self, column: Str) -> Str? {
  cell = unicode.trim(@reader.get(column) else panic("each_row checks the header"))
  if cell.is_empty() { none } else { cell }
}

pub fn Row.required(self, column: Str) -> Str {
  @optional(column) else fail @mistake("{column} is blank")
}

pub fn Row.mistake(self, reason: Str) -> Mistake {
  Mistake { message: "line {@reader.line}: {reason}" }
}

fn names_in(text: Str) -> List<Text> {
  var names = List<Text>()
  each_row(text, ["full_name"], row => names.push(row.required("full_name")))
  names
}

expect names_in("\u{feff}id, Full Name\r\n1, Ann \r\n,\r\n2,\"Bo, Jr\"\r\n") == ["Ann", "Bo, Jr"]
expect names_in("id;full_name\n1;Ann\n") == ["Ann"]

expect names_in("id,full_name\n1,Ann\n2, \n") fails Mistake {
  message: "line 3: full_name is blank",
}

expect names_in("id\n1\n") fails Mistake { message: "the first row has no column called full_name" }
expect names_in("") fails Mistake { .. }
expect names_in("id,full_name\n1,Ann,extra\n") fails Mistake { .. }
