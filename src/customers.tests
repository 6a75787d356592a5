import ./samples { mistake_in }

fn read_rows(rows: Str) -> List<Customer> {
  read("customer,trade,postal_code,latitude,longitude,contract\n{rows}")
}

test "a customer has a row for each trade, and may lack a postal code" {
  location = Point { x: -712_500_000, y: 425_000_000 }
  expect read_rows("c1,heating,k1a,42.5,-71.25,Yes\nc1,plumbing,,\"42,5\",-71.25,0\n") == [
    Customer { id: "c1", trade: :heating, code: "K1A", location, has_contract: true },
    Customer { id: "c1", trade: :plumbing, code: none, location, has_contract: false },
  ]
}

fn only_customer(row: Str) -> Customer { read_rows(row)[0] }

test "each way to say yes or no to a contract is understood" {
  expect only_customer("c,heating,1,0,0,{each("yes", "Y", "TRUE", "1")}").has_contract
  expect not only_customer("c,heating,1,0,0,{each("No", "n", "false", "0")}").has_contract
}

test "a location is rounded to seven decimal places" {
  expect only_customer("c,heating,1,0.00000014,-0.00000016,no").location == Point { x: -2, y: 1 }
  expect only_customer("c,heating,1,0.00000016,-0.00000014,no").location == Point { x: -1, y: 2 }
}

expect mistake_in(read_rows, "c,heating,1,0,0,no\nc,heating,2,0,0,no")
  == "line 3: c is listed twice for heating"

expect mistake_in(read_rows, "c,heating,1,0,0,") == "line 2: contract is blank"
expect mistake_in(read_rows, "c,heating,1,0,0,soon").starts_with("line 2: contract is \"soon\"")
expect mistake_in(read_rows, "c,roofs,1,0,0,no").starts_with("line 2: the trade is \"roofs\"")
expect mistake_in(read_rows, "c,heating,1,,0,no") == "line 2: latitude is blank"
expect mistake_in(read_rows, "c,heating,1,0,71W,no").starts_with("line 2: longitude is \"71W\"")

test "of two mistakes in a row, a blank trade is named first, and then a blank id" {
  expect mistake_in(read_rows, ",,1,0,0,no") == "line 2: trade is blank"
  expect mistake_in(read_rows, ",roofs,1,0,0,no") == "line 2: customer is blank"
}

test "a location has to be on Earth" {
  latitude = each("90.1", "-91", "1e300", "nan", "inf")
  expect mistake_in(read_rows, "c,heating,1,{latitude},0,no").starts_with("line 2: latitude")
}
