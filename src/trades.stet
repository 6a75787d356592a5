import ./sheet { Row }

pub type Trade = plumbing | heating | electrical

pub fn Trade.read(text: Str) -> Trade? { Trade.from_name(text.trim().lower_ascii()) }

// Reads a cell of a CSV file, or refuses its row.
pub fn Trade.from_cell(cell: Str, row: Row) -> Trade {
  Trade.read(cell)
    else fail row.mistake("the trade is \"{cell}\", but has to be plumbing, heating or electrical")
}

expect Trade.read(" Heating") == :heating and Trade.read("roofing") is none
