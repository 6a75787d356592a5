import ./geometry { Point }
import ./postal_codes { PostalCode }
import ./sheet
import ./trades { Trade }

// A customer in one trade. Someone who uses two trades appears twice, with the same id.
pub data Customer { id: Text, trade: Trade, code: PostalCode?, location: Point, has_contract: Bool }

const columns: [Str] = ["customer", "trade", "postal_code", "latitude", "longitude", "contract"]

pub fn read(text: Str) -> List<Customer> {
  var customers = List<Customer>(), seen = Set<(Text, Trade)>()
  sheet.open(text, columns).each_row(row => {
    customer = read_customer(row)
    if not seen.add((customer.id, customer.trade)) {
      fail row.mistake("{customer.id} is listed twice for {customer.trade}")
    }

    customers.push(customer)
  })

  customers
}

fn read_customer(row: sheet.Row) -> Customer {
  trade = row.required("trade")
  Customer {
    id: row.required("customer"),
    trade: Trade.from_cell(trade, row),
    code: row.optional("postal_code").map(code => postal_codes.normalize(code)),
    location: read_location(row),
    has_contract: read_contract(row),
  }
}

fn read_location(row: sheet.Row) -> Point {
  Point.from_degrees(read_degrees(row, "longitude"), read_degrees(row, "latitude"))
    else fail row.mistake("latitude has to be from -90 to 90, and longitude from -180 to 180")
}

// Spreadsheets in many countries write a decimal comma.
fn read_degrees(row: sheet.Row, column: Str) -> F64 {
  cell = row.required(column)
  cell.replace(",", ".").to_float()
    else fail row.mistake("{column} is \"{cell}\", but has to be a number of degrees")
}

// A blank isn't taken for "no", since that could drop a customer from the exceptions unnoticed.
fn read_contract(row: sheet.Row) -> Bool {
  cell = row.required("contract")
  match cell.lower_ascii() {
    "yes" | "y" | "true" | "1" => true
    "no" | "n" | "false" | "0" => false
    else => fail row.mistake("contract is \"{cell}\", but has to be yes or no")
  }
}
