// A slow model of one trade's conversion. It works from the company itself and not from its files,
// and calls none of the program's code.
import ./companies { Company, Home, Office, code_count, depot_names }
import ./trades { Trade }

// `owners` has each code's depot.
pub type Model {
  trade: Trade,
  offices: List<Office>,
  homes: List<Home>,
  borders: List<(Int, Int)>,
  owners: List<Int?> = [],
  pub readonly move_count: Int = 0,
}

pub fn Model.new(company: Company, trade: Trade) -> Model {
  var model = Model {
    trade,
    offices: company.offices[trade],
    homes: company.homes,
    borders: company.borders,
  }

  model.owners = List.filled_by(code_count, code => model.award(code))
  model.repair()
  model
}

fn depots_where(test_depot: fn(Int) -> Bool) -> List<Int> { [0, 1, 2].filter(test_depot) }

fn codes_where(test_code: fn(Int) -> Bool) -> List<Int> {
  List.filled_by(code_count, code => code).filter(test_code)
}

fn Model.offers(self, depot: Int) -> Bool { @offices[depot].capacity is not none }

fn Model.serving(self, home: Home) -> List<Int> {
  depots_where(depot => @offices[depot].shape is some((west, east)) and west <= home.x <= east)
}

fn Model.served(self, homes: [Home], depot: Int) -> Int {
  homes.count(home => @serving(home).has(depot))
}

fn Model.customers(self) -> List<Home> { @homes.filter(home => home.trade == @trade) }

fn Model.customers_in(self, codes: [Int]) -> List<Home> {
  @customers().filter(home => home.code is some(code) and codes.has(code))
}

fn Model.award(self, code: Int) -> Int? {
  var voters = @customers_in([code]), best: Int? = none, best_score = (0, 0)
  if voters.is_empty() { voters = @homes.filter(home => home.code == code) }
  for depot in depots_where(each => @offers(each)) {
    score = (@served(voters, depot), @served(voters.filter(home => home.has_contract), depot))
    if score > best_score {
      best = depot
      best_score = score
    }
  }

  best
}

fn Model.contacts(self, these: [Int], those: [Int]) -> Int {
  these.sum(a => those.count(b => @borders.has((a, b)) or @borders.has((b, a))))
}

fn Model.piece_of(self, start: Int) -> List<Int> {
  var piece: List<Int> = [start]
  loop {
    grown = codes_where(code => {
      piece.has(code) or (@owners[code] == @owners[start] and @contacts([code], piece) > 0)
    })

    if grown == piece { return piece }
    piece = grown
  }
}

fn Model.rank(self, piece: [Int]) -> (Int, Int, Int) {
  (@customers_in(piece).size, piece.size, piece[0])
}

fn Model.main_territory(self, depot: Int) -> List<Int> {
  pieces = codes_where(code => @owners[code] == depot).map(code => @piece_of(code))
  pieces.max_by(piece => @rank(piece)) else []
}

fn Model.is_isolated(self, code: Int) -> Bool {
  @owners[code] is some(depot) and not @main_territory(depot).has(code)
}

fn Model.pockets(self) -> List<List<Int>> {
  pieces = codes_where(code => @is_isolated(code)).map(code => @piece_of(code))
  Set.of(pieces).keys().sorted_by(piece => @rank(piece))
}

fn Model.load(self, depot: Int) -> Int {
  @customers_in(codes_where(code => @owners[code] == depot)).size
}

fn Model.may_hold(self, taker: Int, code: Int) -> Bool {
  served = @customers_in([code]).filter(home => not @serving(home).is_empty())
  sole = depots_where(depot => @offers(depot) and @served(served, depot) == served.size)
  sole.is_empty() or sole.has(taker)
}

fn Model.has_room(self, taker: Int, pocket: [Int]) -> Bool {
  incoming = @customers_in(pocket).size
  some(:at_most(limit)) = @offices[taker].capacity else return true
  incoming == 0 or @load(taker) + incoming <= limit
}

fn Model.taker_of(self, pocket: [Int]) -> Int? {
  touching = depots_where(depot => @contacts(pocket, @main_territory(depot)) > 0)
  allowed = touching.filter(depot => pocket.all(code => @may_hold(depot, code)))
  allowed.filter(depot => @has_room(depot, pocket)).max_by(depot => {
    (@served(@customers_in(pocket), depot), @contacts(pocket, @main_territory(depot)), -depot)
  })
}

fn Model.repair(edit self) {
  loop {
    before = copy @owners
    for pocket in @pockets() {
      if not @is_isolated(pocket[0]) { continue }
      taker = @taker_of(pocket) else continue
      for code in pocket { @owners[code] = taker }
      @move_count += 1
    }

    if @owners == before { return }
  }
}

fn Model.depot_after(self, home: Home) -> Int? { @owners[try home.code] }

fn Model.outcome(self, home: Home) -> Str {
  today = @serving(home)
  match @depot_after(home) {
    none => if today.is_empty() { "outside" } else { "lost" }
    some(depot) if today == [depot] => "kept"
    some(depot) if today.has(depot) => "settled"
    some(_) => if today.is_empty() { "gained" } else { "transferred" }
  }
}

// What the program should write. A row is its cells with commas between them, and no cell has one.

fn name_of(depot: Int?) -> Str { depot_names[depot else return ""] }

fn Model.today_text(self, home: Home) -> Text {
  @serving(home).map(depot => depot_names[depot]).join(" | ")
}

pub fn Model.table_text(self) -> Text {
  assigned = codes_where(code => @owners[code] is not none)
  "postal_code,depot\r\n{assigned.map(code => "{code},{name_of(@owners[code])}\r\n").join("")}"
}

pub fn Model.change_rows(self) -> List<Text> {
  @customers().filter(home => @outcome(home) != "kept").map(home => {
    change = "{@outcome(home)},{@today_text(home)},{name_of(@depot_after(home))}"
    "{@trade},{home.id},{home.code_text()},{home.contract_text()},{change}"
  })
}

pub fn Model.exception_rows(self) -> List<Text> {
  @customers().filter(home => home.has_contract and @depot_after(home) is none).map(home => {
    cause = if home.code is none {
      "has no postal code"
    } else if @serving(home).is_empty() {
      "is outside every shape"
    } else {
      "today's depot doesn't offer the trade"
    }

    "{@trade},{home.id},{home.code_text()},{@today_text(home)},{cause}"
  })
}
