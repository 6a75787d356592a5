// Compares the written tables and lists with a slow model, on small random companies. The model
// works from the company itself, and the program from the text of its input files.
import random
import ./conversion { Inputs }
import ./customers
import ./drawing
import ./postal_codes
import ./samples { box, collection, feature }

const code_count = 9
const depot_names: [Str] = ["A", "B", "C"]

// Everything lies along one parallel, so a shape is a range of longitudes.
data Office { west: Int, east: Int, offers: Bool, capacity: Int }
data Home { code: Int?, x: Int, is_heating: Bool, has_contract: Bool }
data Company { offices: List<Office>, homes: List<Home>, borders: List<(Int, Int)> }

fn random_company(seed: Int) -> Company {
  var rng = random.new(u64(seed))
  offices = List.filled_by(depot_names.size, at => {
    west = at * 3 + rng.below(2)
    Office {
      west,
      east: west + 1 + rng.below(4),
      offers: rng.below(8) > 0,
      capacity: rng.below(25),
    }
  })

  homes = List.filled_by(rng.below(45), _ => Home {
    code: if rng.below(20) > 0 { rng.below(code_count) } else { none },
    x: rng.below(11),
    is_heating: rng.below(5) > 0,
    has_contract: rng.below(2) == 0,
  })

  borders = List.filled_by(6 + rng.below(8), _ => (rng.below(code_count), rng.below(code_count)))
  Company { offices, homes, borders }
}

fn Home.code_text(self) -> Text {
  if @code is some(code) { "{code}" } else { "" }
}

fn Home.contract_text(self) -> Str {
  if @has_contract { "yes" } else { "no" }
}

fn Company.inputs(self) -> Inputs {
  var depot_rows = "depot,trade,capacity\n", shapes = List<Text>()
  for at, office in @offices {
    trade = if office.offers { "heating" } else { "plumbing" }
    depot_rows += "{depot_names[at]},{trade},{office.capacity}\n"
    shapes.push(feature(depot_names[at], "heating", "[{box(office.west, 0, office.east, 2)}]"))
  }

  var customer_rows = "customer,trade,postal_code,latitude,longitude,contract\n"
  for id, home in @homes {
    trade = if home.is_heating { "heating" } else { "plumbing" }
    customer_rows += "c{id},{trade},{home.code_text()},1,{home.x},{home.contract_text()}\n"
  }

  border_rows = @borders.map(((a, b)) => "{a},{b}\n").join("")
  known = depots.read(depot_rows)
  Inputs {
    drawing: drawing.read(collection(shapes), known),
    customers: customers.read(customer_rows),
    neighbors: postal_codes.read_neighbors("postal_code,neighbor\n{border_rows}"),
    depots: known,
  }
}

// The model. Depots and codes are numbers, and `owners` has each code's depot.

fn Company.serving(self, home: Home) -> List<Int> {
  [0, 1, 2].filter(depot => @offices[depot].west <= home.x <= @offices[depot].east)
}

fn Company.served(self, homes: [Home], depot: Int) -> Int {
  homes.count(home => @serving(home).has(depot))
}

fn Company.heating_in(self, codes: [Int]) -> List<Home> {
  @homes.filter(home => home.is_heating and home.code is some(code) and codes.has(code))
}

fn Company.award(self, code: Int) -> Int? {
  var voters = @heating_in([code]), best: Int? = none, best_score = (0, 0)
  if voters.is_empty() { voters = @homes.filter(home => home.code == code) }
  for depot, office in @offices {
    score = (@served(voters, depot), @served(voters.filter(home => home.has_contract), depot))
    if office.offers and score > best_score {
      best = depot
      best_score = score
    }
  }

  best
}

fn codes_where(test_code: fn(Int) -> Bool) -> List<Int> {
  List.filled_by(code_count, code => code).filter(test_code)
}

fn Company.contacts(self, these: [Int], those: [Int]) -> Int {
  these.sum(a => those.count(b => @borders.has((a, b)) or @borders.has((b, a))))
}

fn Company.piece_of(self, start: Int, owners: [Int?]) -> List<Int> {
  var piece: List<Int> = [start]
  for _ in 0..code_count {
    piece = codes_where(code => {
      piece.has(code) or (owners[code] == owners[start] and @contacts([code], piece) > 0)
    })
  }

  piece
}

fn Company.rank(self, piece: [Int]) -> (Int, Int, Int) {
  (@heating_in(piece).size, piece.size, piece[0])
}

fn Company.main_territory(self, depot: Int, owners: [Int?]) -> List<Int> {
  pieces = codes_where(code => owners[code] == depot).map(code => @piece_of(code, owners))
  pieces.max_by(piece => @rank(piece)) else []
}

fn Company.is_isolated(self, code: Int, owners: [Int?]) -> Bool {
  owners[code] is some(depot) and not @main_territory(depot, owners).has(code)
}

fn Company.can_take(self, taker: Int, pocket: [Int], owners: [Int?]) -> Bool {
  for code in pocket {
    served = @heating_in([code]).filter(home => not @serving(home).is_empty())
    sole =
      [0, 1, 2].filter(depot => @offices[depot].offers and @served(served, depot) == served.size)
    if not sole.is_empty() and not sole.has(taker) { return false }
  }

  incoming = @heating_in(pocket).size
  load = @heating_in(codes_where(code => owners[code] == taker)).size
  @contacts(pocket, @main_territory(taker, owners)) > 0
    and (incoming == 0 or load + incoming <= @offices[taker].capacity)
}

fn Company.repair(self, edit owners: List<Int?>) {
  loop {
    before = copy owners
    pockets = codes_where(code => @is_isolated(code, owners)).map(code => @piece_of(code, owners))
    for pocket in Set.of(pockets).keys().sorted_by(piece => @rank(piece)) {
      if not @is_isolated(pocket[0], owners) { continue }
      takers = [0, 1, 2].filter(depot => @can_take(depot, pocket, owners))
      taker = takers.max_by(depot => {
        (
          @served(@heating_in(pocket), depot),
          @contacts(pocket, @main_territory(depot, owners)),
          -depot,
        )
      }) else continue

      for code in pocket { owners[code] = taker }
    }

    if owners == before { return }
  }
}

fn heating_rows(files: [Report], name: Str) -> List<Text> {
  file = files.first_where(each => each.name == name) else panic("every run writes {name}")
  file.text.lines().filter_map(line => line.strip_prefix("heating,").map(rest => copy rest))
}

// Returns whether any pocket was repaired.
fn check_against_model(company: Company) -> Bool {
  awarded = List.filled_by(code_count, code => company.award(code))
  var owners = copy awarded
  company.repair(edit owners)

  var expected_table = "postal_code,depot\r\n"
  for code, owner in owners {
    if owner is some(depot) { expected_table += "{code},{depot_names[depot]}\r\n" }
  }

  var expected_changes = List<Text>(), expected_exceptions = List<Text>()
  for id, home in company.homes {
    if not home.is_heating { continue }
    today = company.serving(home)
    after = if home.code is some(code) { owners[code] } else { none }
    if home.has_contract and after is none { expected_exceptions.push("c{id}") }
    change = match after {
      none => if today.is_empty() { "outside" } else { "lost" }
      some(depot) if today == [depot] => continue
      some(depot) if today.has(depot) => "settled"
      some(_) => if today.is_empty() { "gained" } else { "transferred" }
    }

    from = today.map(depot => depot_names[depot]).join(" | ")
    to = if after is some(depot) { depot_names[depot] } else { "" }
    expected_changes.push("c{id},{home.code_text()},{home.contract_text()},{change},{from},{to}")
  }

  files = every_report([conversion.convert(company.inputs(), :heating)])
  expect files[0].text == expected_table
  expect heating_rows(files, "changes.csv") == expected_changes
  expect heating_rows(files, "exceptions.csv").map(row => copy row.cut(',').0)
    == expected_exceptions
  owners != awarded
}

test "the table, the changes and the exceptions match a model" {
  set_time_limit(120s)
  var repaired_count = 0
  for seed in 0..1000 {
    if check_against_model(random_company(seed)) { repaired_count += 1 }
  }

  expect repaired_count >= 200  // Otherwise the companies are too tame to test the repairs.
}

test "the order of the rows doesn't change the table" (seed: u16) {
  company = random_company(seed)
  turned = Company {
    ..company,
    homes: company.homes.reversed(),
    borders: company.borders.reversed(),
  }

  expect assignment_table(conversion.convert(company.inputs(), :heating))
    == assignment_table(conversion.convert(turned.inputs(), :heating))
}

// Changes one byte of a valid file, or cuts the file there.
fn damaged(text: Str, position: u16, new_byte: u8?) -> Text {
  var bytes = copy text.bytes
  index = Int(position) % bytes.size
  if new_byte is some(byte) { bytes[index] = byte } else { bytes.truncate(index) }
  bytes.utf8_lossy()
}

test "damaged input is refused or converted, without a panic" (position: u16, new_byte: u8?) {
  var texts: List<Text> = [
    "depot,trade,capacity\nA,heating,1\nB,,\n",
    collection([feature("A", "heating", "[{box(0, 0, 4, 4)},{box(2, 2, 3, 3)}]")]),
    "customer,trade,postal_code,latitude,longitude,contract\nc,heating,1,1.5,1,yes\n",
    "postal_code,neighbor\n1,2\n",
  ]
  edit text = texts[each(0..4)]
  text = damaged(text, position, new_byte)
  known = depots.read(texts[0]) catch _ { return }
  inputs = Inputs {
    drawing: drawing.read(texts[1], known),
    customers: customers.read(texts[2]),
    neighbors: postal_codes.read_neighbors(texts[3]),
    depots: known,
  } catch _ {
    return
  }

  expect every_report([conversion.convert(inputs, :heating)])[0].name == "heating.csv"
}
