// Reads the input files, converts each trade, and saves the reports.
import cli
import io
import system
import ./conversion { Inputs }
import ./customers
import ./depots
import ./drawing
import ./mistakes { Mistake }
import ./output
import ./overrides { Overrides }
import ./postal_codes
import ./reports
import ./summary
import ./trades { Trade }

// Converts drawn territories into whole postal codes, with one depot for each trade.
data Options {
  shapes: cli.File,     // GeoJSON polygons, with the properties depot and trade
  depots: cli.File,     // CSV: depot, trade, capacity
  customers: cli.File,  // CSV: customer, trade, postal_code, latitude, longitude, contract
  neighbors: cli.File,  // CSV: postal_code, neighbor
  out: cli.File,        // the folder for the tables and lists

  // the most customers that moving one pocket may transfer
  max_transfers: Limit = Limit { count: 10 },

  // fill each gap of at most N codes from its neighbors, and list all gaps in gaps.csv
  fill_gaps: Limit?,

  // CSV: trade, postal_code, depot, for the codes whose depots are set by hand
  overrides: cli.File?,
}

Options is cli.Cli {
  out as "--out FOLDER",
  max_transfers as "--max-transfers N",
  fill_gaps as "--fill-gaps N",
  overrides as "--overrides PATH"
}

fn Options.input_files(self) -> List<cli.File> {
  var files: List<cli.File> = [@shapes, @depots, @customers, @neighbors]
  if @overrides is some(file) { files.push(file) }
  files
}

// Any whole number from 0 up. No list is longer than the largest Size, so a larger limit is the
// same.
data Limit { count: Size }

Limit is Shown {
  fn text(self) -> Text { "{@count}" }
}

Limit is FromText {
  misfit = "must be a whole number from 0 up"
  fn read(text: Str) -> Limit? { Limit { count: try text.bytes.parse_size_clamped() } }
}

// Nothing else is written or removed.
claim never uses files except [files.read, output.save]
claim never uses output.save except [run]

table Trouble | exit_code: u8 {
  bad_input   | 1
  bad_path    | 2
  not_written | 3
}

data Failure { trouble: Trouble, message: Text }

fn read_input<T: Owned>(file: cli.File, parse: fn(Str) -> T fails Mistake) -> T fails Failure {
  text = io.read_text(file.path()) catch e {
    fail Failure {
      trouble: if e.reason is :not_utf8 { :bad_input } else { :bad_path },
      message: e.unquoted(),
    }
  }

  parse(text) catch e {
    fail Failure { trouble: :bad_input, message: "{file.setting()}: {e.message}" }
  }
}

fn read_inputs(options: Options) -> Inputs {
  known = read_input(options.depots, text => depots.read(text))
  Inputs {
    drawing: read_input(options.shapes, text => drawing.read(text, known)),
    customers: read_input(options.customers, text => customers.read(text)),
    neighbors: read_input(options.neighbors, text => postal_codes.read_neighbors(text)),
    depots: known,
    max_transfers: options.max_transfers.count,
    max_gap_size: options.fill_gaps?.count,
    overrides: match options.overrides {
      some(file) => read_input(file, text => overrides.read(text, known))
      none => Overrides {}
    },
  }
}

// Saving replaces the whole folder, so it may hold nothing but an earlier run's reports, and may
// have no access list.
fn check_replaceable(options: Options) {
  folder = options.out
  inputs = options.input_files()
  for at, input in inputs {
    invariant every earlier in inputs[..at] { is_found_outside(earlier, folder.path()) }

    if io.is_within(input.path(), folder.path()) { fail holds(folder, input.text()) }
  }

  if output.find_stranger(folder.path()) is some(name) { fail holds(folder, name) }
  if output.has_access_list(folder.path()) {
    fail Failure {
      trouble: :bad_path,
      message: "{folder.text()} has an access list, which saving would drop, so give --out a "
        + "new folder inside one that has that list and no default list",
    }
  }
}

spec fn is_found_outside(input: cli.File, folder: Path) -> Bool {
  io.is_within(input.path(), folder) returned false
}

fn holds(folder: cli.File, name: Str) -> Failure {
  Failure {
    trouble: :bad_path,
    message: "{folder.text()} holds {name}, so give --out a folder of its own",
  }
}

fn run(options: Options) {
  // It saves at most once, to --out, and only after finding no input and no stranger's file there.
  claim output.save.calls.size <= 1
  claim before output.save(folder, _) {
    folder == options.out.path()
      and is_found_outside(options.shapes, folder)
      and is_found_outside(options.depots, folder)
      and is_found_outside(options.customers, folder)
      and is_found_outside(options.neighbors, folder)
      and (if options.overrides is some(file) { is_found_outside(file, folder) })
      and output.find_stranger(folder) returned none
  }

  // Saving would drop an access list, so it has to have found none.
  claim before output.save(folder, _) { output.has_access_list(folder) returned false }

  // A run that succeeds has saved the reports.
  claim if succeeds {
    any output.save(_, saved) returned _ { reports.every_report returned saved }
  }

  inputs = read_inputs(options)
  conversions = Trade.all.map(trade => conversion.convert(inputs, trade))
  files = reports.every_report(conversions)
  check_replaceable(options) catch io.Error(e) {
    fail Failure { trouble: :bad_path, message: e.unquoted() }
  }

  output.save(options.out.path(), files) catch e {
    fail Failure {
      trouble: :not_written,
      message: "the reports couldn't be saved in {options.out.text()}: {e}",
    }
  }

  for warning in summary.warnings(conversions, inputs.neighbors) {
    io.print_error("postalize: warning: {system.unquoted_line(warning)}")
  }

  Console.print(summary.overview(conversions).trim_end())
}

fn main() -> u8 {
  // A refused run leaves the earlier reports as they were.
  claim if result == 1 or result == 2 { output.save never called }

  options = cli.read<Options>("postalize", reject_repeats: true) catch e { return cli.report(e) }
  run(options) catch failure {
    message = system.unquoted_line(failure.message)
    return io.report(failure.trouble.exit_code, "postalize: {message}")
  }

  0
}
