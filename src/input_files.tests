// The program's input files, for the tests that write them or read them whole.
import ./conversion { Inputs }
import ./customers
import ./depots
import ./drawing
import ./overrides
import ./postal_codes
import ./samples { collection }

// What's in each file: the drawing's features, and the rows below each CSV file's header.
pub data InputRows {
  shapes: List<Text>,
  depots: List<Text>,
  customers: List<Text>,
  neighbors: List<Text>,
  overrides: List<Text> = [],
}

// Replaces some text in every row.
pub fn InputRows.replace(self, from: Str, to: Str) -> InputRows {
  InputRows {
    shapes: @shapes.map(row => row.replace(from, to)),
    depots: @depots.map(row => row.replace(from, to)),
    customers: @customers.map(row => row.replace(from, to)),
    neighbors: @neighbors.map(row => row.replace(from, to)),
    overrides: @overrides.map(row => row.replace(from, to)),
  }
}

pub data InputFiles {
  shapes: Text,
  depots: Text,
  customers: Text,
  neighbors: Text,
  overrides: Text,
}

pub fn InputRows.files(self) -> InputFiles {
  InputFiles {
    shapes: collection(@shapes),
    depots: csv_file("depot,trade,capacity", @depots),
    customers: csv_file("customer,trade,postal_code,latitude,longitude,contract", @customers),
    neighbors: csv_file("postal_code,neighbor", @neighbors),
    overrides: csv_file("trade,postal_code,depot", @overrides),
  }
}

fn csv_file(header: Str, rows: [Text]) -> Text { "{header}\n{rows.map(row => "{row}\n").join("")}" }

// Reads them as the program does.
pub fn InputFiles.read(self, max_transfers: Size = 10, max_gap_size: Size? = none) -> Inputs {
  known = depots.read(@depots)
  Inputs {
    drawing: drawing.read(@shapes, known),
    customers: customers.read(@customers),
    neighbors: postal_codes.read_neighbors(@neighbors),
    overrides: overrides.read(@overrides, known),
    depots: known,
    max_transfers,
    max_gap_size,
  }
}
