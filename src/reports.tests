// Compares all that's written with a slow model, on small random companies.
import ./companies { Company, random_company }
import ./conversion { Inputs }
import ./customers
import ./drawing
import ./model { Model }
import ./postal_codes
import ./samples { box, collection, feature }
import ./trades { Trade }

fn text_of(files: [Report], name: Str) -> Text {
  (files.first_where(each => each.name == name) else panic("every run writes {name}")).text
}

// The rows below a list's header, however their cells are quoted.
fn rows_of(files: [Report], name: Str) -> List<Text> {
  csv.rows(text_of(files, name), ',')[1..].map(cells => cells.join(","))
}

fn convert_all(inputs: Inputs) -> List<Conversion> {
  Trade.all.map(trade => conversion.convert(inputs, trade))
}

// Returns whether any pocket was repaired.
fn check_against_model(company: Company) -> Bool {
  models = Trade.all.map(trade => Model(company, trade))
  files = every_report(convert_all(company.inputs()))
  for at, trade in Trade.all {
    expect text_of(files, "{trade}.csv") == models[at].table_text()
  }

  expect rows_of(files, "changes.csv") == models.flat_map(each => each.change_rows())
  expect rows_of(files, "exceptions.csv") == models.flat_map(each => each.exception_rows())
  models.any(each => each.move_count > 0)
}

test "the reports match a model" {
  set_time_limit(120s)
  var repaired_count = 0
  for seed in 0..1000 {
    if check_against_model(random_company(seed)) { repaired_count += 1 }
  }

  expect repaired_count >= 200  // Otherwise the companies are too tame to test the repairs.
}

test "the order of the rows doesn't change the tables" (seed: u16) {
  company = random_company(seed)
  turned = Company {
    ..company,
    homes: company.homes.reversed(),
    borders: company.borders.reversed(),
  }

  expect convert_all(company.inputs()).map(assignment_table)
    == convert_all(turned.inputs()).map(assignment_table)
}

// Changes one byte of a valid file, or cuts the file there.
fn damaged(text: Str, position: u16, new_byte: u8?) -> Text {
  var bytes = copy text.bytes
  index = Int(position) % bytes.size
  if new_byte is some(byte) { bytes[index] = byte } else { bytes.truncate(index) }
  bytes.utf8_lossy()
}

test "damaged input is refused or converted, without a panic" (position: u16, new_byte: u8?) {
  var texts: List<Text> = [
    "depot,trade,capacity\nA,heating,1\nB,,\n",
    collection([feature("A", "heating", "[{box(0, 0, 4, 4)},{box(2, 2, 3, 3)}]")]),
    "customer,trade,postal_code,latitude,longitude,contract\nc,heating,1,1.5,1,yes\n",
    "postal_code,neighbor\n1,2\n",
  ]
  edit text = texts[each(0..4)]
  text = damaged(text, position, new_byte)
  known = depots.read(texts[0]) catch _ { return }
  inputs = Inputs {
    drawing: drawing.read(texts[1], known),
    customers: customers.read(texts[2]),
    neighbors: postal_codes.read_neighbors(texts[3]),
    depots: known,
  } catch _ {
    return
  }

  expect every_report([conversion.convert(inputs, :heating)])[0].name == "heating.csv"
}
