// Compares all that's written with a slow model, on small random companies.
import csv
import ./companies { Company, company_with_gaps, company_with_overrides, random_company }
import ./conversion { Inputs }
import ./input_files { InputRows }
import ./model { Model }
import ./samples { box, feature }
import ./trades { Trade }

fn text_of(files: [Report], name: Str) -> Text {
  (files.first_where(each => each.name == name) else panic("every run writes {name}")).text
}

// The rows below a list's header, however their cells are quoted.
fn rows_of(files: [Report], name: Str) -> List<Text> {
  csv.rows(text_of(files, name), ',')[1..].map(cells => cells.join(","))
}

fn convert_all(inputs: Inputs) -> List<Conversion> {
  Trade.all.map(trade => conversion.convert(inputs, trade))
}

fn check_overview(overview: Str, models: [Model]) {
  columns = models.map(each => each.figures())
  var expected: List<Text> = ["plumbing heating electrical"]
  for at, (label, _) in columns[0] {
    expected.push("{label} {columns.map(column => "{column[at].1}").join(" ")}")
  }

  expect overview.lines().map(line => line.words().list().join(" ")) == expected
}

// Returns the text of each report and each warning, once they've been checked.
fn check_against_model(company: Company) -> List<Text> {
  models = Trade.all.map(trade => Model(company, trade))
  inputs = company.inputs()
  conversions = convert_all(inputs)
  files = every_report(conversions)
  for at, trade in Trade.all {
    expect text_of(files, "{trade}.csv") == models[at].table_text()
  }

  expect rows_of(files, "changes.csv") == models.flat_map(each => each.change_rows())
  expect rows_of(files, "exceptions.csv") == models.flat_map(each => each.exception_rows())
  expect rows_of(files, "pockets.csv") == models.flat_map(each => each.pocket_rows())
  expect rows_of(files, "codes.csv") == models.flat_map(each => each.code_rows())
  expect rows_of(files, "loads.csv") == models.flat_map(each => each.load_rows())
  if company.max_gap_size is none {
    expect not files.any(file => file.name == "gaps.csv")
  } else {
    expect rows_of(files, "gaps.csv") == models.flat_map(each => each.gap_rows())
  }

  warnings = summary.warnings(conversions, inputs.neighbors)
  expect warnings
    == models.flat_map(each => each.depot_warnings())
      + models.flat_map(each => each.override_warnings())
      + models[0].code_warnings()
  check_overview(summary.overview(conversions), models)
  files.map(file => file.text) + warnings
}

// Checks 1,500 companies. Each of `kinds` is part of a row or a warning that at least 100 of them
// have to produce, or they're too tame to test it. Returns how many produced each.
fn check_companies(company_for: fn(Int) -> Company, kinds: [Str]) -> Map<Text, Int> {
  var company_counts = Map.of(kinds, kind => (copy kind, 0))
  for seed in 0..1500 {
    texts = check_against_model(company_for(seed))
    for kind in kinds {
      if texts.any(text => text.contains(kind)) { company_counts.increment(kind) }
    }
  }

  expect company_counts.filter((_, count) => count < 100).is_empty()
  company_counts
}

const kinds_of_row: [Str] = [
  ",settled,",
  ",transferred,",
  ",gained,",
  ",lost,",
  ",outside,",
  ",has no postal code",
  ",postal code isn't in the list",
  ",is outside every shape",
  ",today's depot doesn't offer",
  ",it touches no other",
  ",it has a code whose",
  ",it would transfer too many",
  ",no neighboring depot",
  ",pocket repair,",
  ",location,",
  ",tie,",
  ",all served customers,",
  ",most customers,",
  ",no customers,",
  ",outside every shape,",
  ",trade not offered,",
  ",not offered",
]

test "the reports, the overview and the warnings match a model" {
  set_time_limit(120s)
  company_counts = check_companies(random_company, kinds_of_row)
  expect company_counts[",pocket repair,"] >= 200
}

const kinds_of_gap_row: [Str] = [
  ",filled from neighbors,",
  ",pocket repair,",
  ",its gap is too large",
  ",it touches no depot's codes",
  ",no neighboring depot has room",
]

test "with gaps filled, they match the model too" {
  set_time_limit(120s)
  _ = check_companies(company_with_gaps, kinds_of_gap_row)
}

const kinds_with_overrides: [Str] = [
  ",override,",
  ",it has an overridden code",
  ",pocket repair,",
  ",filled from neighbors,",
  "skipped: the code isn't",
  "skipped: the depot doesn't",
  "skipped: the code's customers",
]

test "with overrides, they match the model too" {
  set_time_limit(120s)
  _ = check_companies(company_with_overrides, kinds_with_overrides)
}

test "a run with gaps writes each kind of report, with the header that a later run looks for" {
  files = every_report(convert_all(company_with_gaps(1).inputs()))
  expect files.map(file => file.name) == Kind.all.map(kind => kind.file_name())
  for at, kind in Kind.all { expect "{files[at].text.cut('\n').0}\n" == kind.header() }
}

fn reports_for(company: Company, trade: Trade) -> List<Report> {
  every_report([conversion.convert(company.inputs(), trade)])
}

test "the reports on a trade depend only on its own overrides that were applied" (seed: u32) {
  company = company_with_overrides(seed)
  trade = each(Trade.all)
  skipped = conversion.convert(company.inputs(), trade).skipped
  applied = company.requests.filter(row => row.trade == trade and not skipped.has("{row.code}"))
  expect reports_for(company, trade) == reports_for(Company { ..company, requests: applied }, trade)
}

// This lets `stet test --for` go on past those companies.
test "any other company matches the model" (seed: u32) {
  _ = check_against_model(random_company(seed))
  _ = check_against_model(company_with_gaps(seed))
  _ = check_against_model(company_with_overrides(seed))
}

test "the order of the rows doesn't change the tables" (seed: u16) {
  company = each(random_company(seed), company_with_gaps(seed), company_with_overrides(seed))
  turned = Company {
    ..company,
    homes: company.homes.reversed(),
    borders: company.borders.reversed(),
    requests: company.requests.reversed(),
  }

  expect convert_all(company.inputs()).map(assignment_table)
    == convert_all(turned.inputs()).map(assignment_table)
}

// Changes one byte of a valid file, or cuts the file there.
fn damage(edit text: Text, position: u16, new_byte: u8?) {
  var bytes = copy text.bytes
  index = Int(position) % bytes.size
  if new_byte is some(byte) { bytes[index] = byte } else { bytes.truncate(index) }
  text = bytes.utf8_lossy()
}

test "damaged input is refused or converted, without a panic" (position: u16, new_byte: u8?) {
  valid = InputRows {
    shapes: [feature("A", "heating", "[{box(0, 0, 4, 4)},{box(2, 2, 3, 3)}]")],
    depots: ["A,heating,1", "B,,"],
    customers: ["c,heating,1,1.5,1,yes"],
    neighbors: ["1,2"],
    overrides: ["heating,2,A"],
  }

  var files = valid.files()
  match each(0..5) {
    0 => damage(edit files.depots, position, new_byte)
    1 => damage(edit files.shapes, position, new_byte)
    2 => damage(edit files.customers, position, new_byte)
    3 => damage(edit files.neighbors, position, new_byte)
    else => damage(edit files.overrides, position, new_byte)
  }

  inputs = files.read() catch _ { return }
  expect every_report([conversion.convert(inputs, :heating)])[0].name == "heating.csv"
}
