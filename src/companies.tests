// Small random companies, and the input files that describe them.
import random
import ./conversion { Inputs }
import ./depots { Capacity }
import ./input_files { InputRows }
import ./samples { box, feature }
import ./trades { Trade }

// Depots and codes are numbers, which sort as their names do in the alphabet. By their bytes, the
// depots' names are in another order.
pub const code_count = 9
pub const depot_names: [Str] = ["ash", "Élm", "Oak"]

// A depot in one trade. Everything lies along one parallel, so a shape is a range of longitudes.
// `capacity` is none if the depot doesn't offer the trade.
pub data Office { shape: (Int, Int)?, capacity: Capacity? }

pub data Home { id: Text, trade: Trade, code: Int?, x: Int, has_contract: Bool }

pub data Request { trade: Trade, code: Int, depot: Int }

pub data Company {
  offices: Map<Trade, List<Office>>,
  homes: List<Home>,
  borders: List<(Int, Int)>,
  max_transfers: Size,
  max_gap_size: Size? = none,
  requests: List<Request> = [],
}

// One trade has most of the customers, so it has crowded codes and the others have empty ones.
pub fn random_company(seed: Int) -> Company {
  var rng = random.new(u64(seed)), offices = Map<Trade, List<Office>>()
  for trade in Trade.all {
    offices[trade] = List.filled_by(depot_names.size, depot => random_office(edit rng, depot))
  }

  busiest = Trade.all[rng.below(3)]
  var homes = List<Home>()
  for _ in 0..rng.below(45) {
    trade = if rng.below(10) < 7 { busiest } else { Trade.all[rng.below(3)] }
    homes.push(Home {
      id: "c{homes.count(home => home.trade == trade)}",  // The trades share their ids.
      trade,
      code: if rng.below(20) > 0 { rng.below(code_count) } else { none },
      x: rng.below(11),
      has_contract: rng.below(2) == 0,
    })
  }

  borders = List.filled_by(6 + rng.below(8), _ => (rng.below(code_count), rng.below(code_count)))
  max_transfers = if rng.below(2) == 0 { rng.below(3) } else { rng.below(12) }
  Company { offices, homes, borders, max_transfers }
}

// This one fills its gaps. Several of its codes are outside every shape, so that their customers
// compete for room, and it has more borders, so that depots compete for them.
pub fn company_with_gaps(seed: Int) -> Company {
  var company = random_company(seed), rng = random.new(u64(seed) + 1)
  remote = List.filled_by(rng.below(9), _ => rng.below(code_count))
  for edit home in company.homes {
    if home.code is some(code) and remote.has(code) { home.x = 20 }
  }

  for _ in 0..rng.below(5) {
    company.borders.push((rng.below(code_count), rng.below(code_count)))
  }

  company.max_gap_size = rng.below(code_count + 1)
  company
}

// This one has overrides, for any code and any depot, so that many can't be applied.
pub fn company_with_overrides(seed: Int) -> Company {
  var rng = random.new(u64(seed) + 2)
  var company = if rng.below(2) == 0 { random_company(seed) } else { company_with_gaps(seed) }
  for _ in 0..rng.below(12) {
    (trade, code) = (Trade.all[rng.below(3)], rng.below(code_count))
    if not company.requests.any(other => other.trade == trade and other.code == code) {
      company.requests.push(Request { trade, code, depot: rng.below(depot_names.size) })
    }
  }

  company
}

fn random_office(edit rng: random.Rng, depot: Int) -> Office {
  west = depot * 3 + rng.below(2)
  Office {
    shape: if rng.below(20) > 0 { (west, west + 1 + rng.below(4)) } else { none },
    capacity: match rng.below(8) {
      0 => none
      1 => Capacity.unlimited
      2..=4 => Capacity.at_most(rng.below(6))  // A tight limit, which often blocks a repair.
      else => Capacity.at_most(rng.below(25))
    },
  }
}

pub fn Home.code_text(self) -> Text {
  if @code is some(code) { "{code}" } else { "" }
}

pub fn Home.contract_text(self) -> Str {
  if @has_contract { "yes" } else { "no" }
}

// Writes the input files, and reads them as the program does.
pub fn Company.inputs(self) -> Inputs {
  var depot_rows = depot_names.map(name => "{name},,"), shapes = List<Text>()
  for trade, offices in @offices {
    for depot, office in offices {
      if office.shape is some((west, east)) {
        shapes.push(feature(depot_names[depot], trade.name, "[{box(west, 0, east, 2)}]"))
      }

      capacity = office.capacity else continue
      limit = if capacity is :at_most(count) { "{count}" } else { "" }
      depot_rows.push("{depot_names[depot]},{trade},{limit}")
    }
  }

  rows = InputRows {
    shapes,
    depots: depot_rows,
    customers: @homes.map(home => {
      "{home.id},{home.trade},{home.code_text()},1,{home.x},{home.contract_text()}"
    }),
    neighbors: @borders.map(((a, b)) => "{a},{b}"),
    overrides: @requests.map(row => "{row.trade},{row.code},{depot_names[row.depot]}"),
  }

  rows.files().read(@max_transfers, @max_gap_size)
}
