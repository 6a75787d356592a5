// The files that a run may write, and so the only ones that a later run may replace.
import csv
import ./trades { Trade }

// The new software imports a table, so its cells are spelled exactly. People open a list in a
// spreadsheet, where no cell may run as a formula.
type Style = import_table | list

// Each is saved as its name and ".csv". If a header changes, a folder of earlier reports is
// refused.
pub table Kind | style: Style  | columns: Str {
  plumbing     | :import_table | "postal_code,depot"
  heating      | :import_table | "postal_code,depot"
  electrical   | :import_table | "postal_code,depot"
  changes      | :list         | "trade,customer,postal_code,contract,change,from,to"
  exceptions   | :list         | "trade,customer,postal_code,served_today_by,cause"
  pockets      | :list         | "trade,postal_codes,customers,depot,moved_to,stays_because"
  codes        | :list         | "trade,postal_code,depot,basis,customers,served_today"
  loads        | :list         | "trade,depot,today,gained,lost,after,capacity"
  gaps         | :list         | "trade,postal_code,gap_size,customers,depot,left_because"
}

pub table table_for(trade: Trade) -> Kind {
  :plumbing   => :plumbing
  :heating    => :heating
  :electrical => :electrical
}

pub fn Kind.file_name(self) -> Text { "{@name}.csv" }

// Every report of this kind begins with this text.
pub fn Kind.header(self) -> Text {
  @text_with((edit _out) => {})
}

pub data Report { name: Text, text: Text }

pub fn Kind.write(self, add_rows: fn(edit csv.Writer)) -> Report {
  Report { name: @file_name(), text: @text_with(add_rows) }
}

fn Kind.text_with(self, add_rows: fn(edit csv.Writer)) -> Text {
  var out = if @style is :list { csv.Writer.for_people(',') } else { csv.Writer.for_programs(',') }
  out.write_row(@columns.split(',').map(column => copy column))
  add_rows(edit out)

  // Without a byte-order mark, Excel garbles accented letters.
  if @style is :list { "\u{feff}{out.take_text()}" } else { out.take_text() }
}
