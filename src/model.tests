// A slow model of one trade's conversion. It works from the company itself and not from its files,
// and calls none of the program's code.
import ./companies { Company, Home, Office, code_count, depot_names }
import ./trades { Trade }

data Move { pocket: List<Int>, giver: Int?, taker: Int }

// `owners` has each code's depot. `gap_sizes` has the codes that were in a gap before filling, and
// `reasons` those that were left.
pub type Model {
  trade: Trade,
  offices: List<Office>,
  homes: List<Home>,
  borders: List<(Int, Int)>,
  max_transfers: Int,
  max_gap_size: Int?,
  owners: List<Int?> = [],
  set_by_hand: List<Int> = [],
  skipped: List<(Int, Text)> = [],
  gap_sizes: Map<Int, Int> = Map(),
  reasons: Map<Int, Text> = Map(),
  moves: List<Move> = [],
}

pub fn Model.new(company: Company, trade: Trade) -> Model {
  var model = Model {
    trade,
    offices: company.offices[trade],
    homes: company.homes,
    borders: company.borders,
    max_transfers: company.max_transfers,
    max_gap_size: company.max_gap_size,
  }

  model.owners = List.filled_by(code_count, code => model.award(code))
  for request in company.requests {
    if request.trade == trade { model.override(request.code, request.depot) }
  }

  if company.max_gap_size is some(limit) { model.fill(limit) }
  model.repair()
  model
}

fn depots_where(test_depot: fn(Int) -> Bool) -> List<Int> { [0, 1, 2].filter(test_depot) }

fn codes_where(test_code: fn(Int) -> Bool) -> List<Int> {
  List.filled_by(code_count, code => code).filter(test_code)
}

fn Model.offers(self, depot: Int) -> Bool { @offices[depot].capacity is not none }

fn Model.serving(self, home: Home) -> List<Int> {
  depots_where(depot => @offices[depot].shape is some((west, east)) and west <= home.x <= east)
}

fn Model.served(self, homes: [Home], depot: Int) -> Int {
  homes.count(home => @serving(home).has(depot))
}

fn Model.customers(self) -> List<Home> { @homes.filter(home => home.trade == @trade) }

fn Model.customers_in(self, codes: [Int]) -> List<Home> {
  @customers().filter(home => home.code is some(code) and codes.has(code))
}

fn Model.is_listed(self, code: Int) -> Bool { @borders.any(((a, b)) => code == a or code == b) }

fn Model.award(self, code: Int) -> Int? {
  if not @is_listed(code) { return none }
  var voters = @customers_in([code]), best: Int? = none, best_score = (0, 0)
  if voters.is_empty() { voters = @homes.filter(home => home.code == code) }
  for depot in depots_where(each => @offers(each)) {
    score = (@served(voters, depot), @served(voters.filter(home => home.has_contract), depot))
    if score > best_score {
      best = depot
      best_score = score
    }
  }

  best
}

fn Model.contacts(self, these: [Int], those: [Int]) -> Int {
  these.sum(a => those.count(b => @borders.has((a, b)) or @borders.has((b, a))))
}

fn Model.piece_of(self, start: Int) -> List<Int> {
  var piece: List<Int> = [start]
  loop {
    grown = codes_where(code => {
      piece.has(code) or (@owners[code] == @owners[start] and @contacts([code], piece) > 0)
    })

    if grown == piece { return piece }
    piece = grown
  }
}

fn Model.rank(self, piece: [Int]) -> (Int, Int, Int) {
  (@customers_in(piece).size, piece.size, piece[0])
}

fn Model.main_territory(self, depot: Int) -> List<Int> {
  pieces = codes_where(code => @owners[code] == depot).map(code => @piece_of(code))
  pieces.max_by(piece => @rank(piece)) else []
}

fn Model.is_isolated(self, code: Int) -> Bool {
  @owners[code] is some(depot) and not @main_territory(depot).has(code)
}

fn Model.pockets(self) -> List<List<Int>> {
  pieces = codes_where(code => @is_isolated(code)).map(code => @piece_of(code))
  Set.of(pieces).keys().sorted_by(piece => @rank(piece))
}

fn Model.load(self, depot: Int) -> Int {
  @customers_in(codes_where(code => @owners[code] == depot)).size
}

fn Model.may_hold(self, taker: Int, code: Int) -> Bool {
  served = @customers_in([code]).filter(home => not @serving(home).is_empty())
  sole = depots_where(depot => @offers(depot) and @served(served, depot) == served.size)
  sole.is_empty() or sole.has(taker)
}

fn Model.has_room(self, taker: Int, pocket: [Int]) -> Bool {
  incoming = @customers_in(pocket).size
  some(:at_most(limit)) = @offices[taker].capacity else return true
  incoming == 0 or @load(taker) + incoming <= limit
}

fn Model.override(edit self, code: Int, depot: Int) {
  if not @is_listed(code) {
    @skipped.push((code, "the code isn't in the list of neighbors"))
  } else if not @offers(depot) {
    @skipped.push((code, "the depot doesn't offer the trade"))
  } else if not @may_hold(depot, code) {
    @skipped.push((code, "the code's customers all belong to another depot"))
  } else {
    @owners[code] = depot
    @set_by_hand.push(code)
  }
}

fn Model.is_fixed(self, pocket: [Int]) -> Bool { @set_by_hand.any(code => pocket.has(code)) }

fn Model.empty_codes(self) -> List<Int> {
  codes_where(code => @is_listed(code) and @owners[code] is none)
}

fn Model.fill(edit self, limit: Int) {
  for code in @empty_codes() { @gap_sizes[code] = @piece_of(code).size }
  loop {
    before = copy @owners
    held = List.filled_by(depot_names.size, depot => codes_where(code => before[code] == depot))
    waiting = @empty_codes().filter(code => @gap_sizes[code] <= limit)
    for code in waiting.sorted_by(
      each => (-@customers_in([each]).count(home => home.has_contract), each)
    ) {
      takers =
        depots_where(depot => @contacts([code], held[depot]) > 0 and @has_room(depot, [code]))
      @owners[code] = takers.max_by(depot => (@contacts([code], held[depot]), -depot))
    }

    if @owners == before { break }
  }

  for code in @empty_codes() {
    @reasons[code] = if @gap_sizes[code] > limit {
      "its gap is too large"
    } else if @contacts([code], codes_where(other => @owners[other] is not none)) == 0 {
      "it touches no depot's codes"
    } else {
      "no neighboring depot has room"
    }
  }
}

fn Model.was_filled(self, code: Int) -> Bool { @gap_sizes.has(code) and not @reasons.has(code) }

fn Model.touching(self, pocket: [Int]) -> List<Int> {
  depots_where(depot => @contacts(pocket, @main_territory(depot)) > 0)
}

fn Model.allowed(self, pocket: [Int]) -> List<Int> {
  @touching(pocket).filter(depot => pocket.all(code => @may_hold(depot, code)))
}

fn Model.within_limit(self, pocket: [Int]) -> List<Int> {
  served = @customers_in(pocket).filter(home => not @serving(home).is_empty())
  @allowed(pocket).filter(depot => served.size - @served(served, depot) <= @max_transfers)
}

fn Model.taker_of(self, pocket: [Int]) -> Int? {
  @within_limit(pocket).filter(depot => @has_room(depot, pocket)).max_by(depot => {
    (@served(@customers_in(pocket), depot), @contacts(pocket, @main_territory(depot)), -depot)
  })
}

fn Model.repair(edit self) {
  loop {
    before = copy @owners
    for pocket in @pockets() {
      if not @is_isolated(pocket[0]) or @is_fixed(pocket) { continue }
      taker = @taker_of(pocket) else continue
      @moves.push(Move { pocket, giver: @owners[pocket[0]], taker })
      for code in pocket { @owners[code] = taker }
    }

    if @owners == before { return }
  }
}

fn Model.depot_after(self, home: Home) -> Int? { @owners[try home.code] }

fn Model.outcome(self, home: Home) -> Str {
  today = @serving(home)
  match @depot_after(home) {
    none => if today.is_empty() { "outside" } else { "lost" }
    some(depot) if today == [depot] => "kept"
    some(depot) if today.has(depot) => "settled"
    some(_) => if today.is_empty() { "gained" } else { "transferred" }
  }
}

// What the program should write. A row is its cells with commas between them, and no cell has one.

fn name_of(depot: Int?) -> Str { depot_names[depot else return ""] }

fn Model.today_text(self, home: Home) -> Text {
  @serving(home).map(depot => depot_names[depot]).join(" | ")
}

pub fn Model.table_text(self) -> Text {
  assigned = codes_where(code => @owners[code] is not none)
  "postal_code,depot\r\n{assigned.map(code => "{code},{name_of(@owners[code])}\r\n").join("")}"
}

pub fn Model.change_rows(self) -> List<Text> {
  @customers().filter(home => @outcome(home) != "kept").map(home => {
    change = "{@outcome(home)},{@today_text(home)},{name_of(@depot_after(home))}"
    "{@trade},{home.id},{home.code_text()},{home.contract_text()},{change}"
  })
}

pub fn Model.exception_rows(self) -> List<Text> {
  @customers().filter(home => home.has_contract and @depot_after(home) is none).map(home => {
    cause = if home.code is none {
      "has no postal code"
    } else if home.code is some(code) and not @is_listed(code) {
      "postal code isn't in the list of neighbors"
    } else if @serving(home).is_empty() {
      "is outside every shape"
    } else {
      "today's depot doesn't offer the trade"
    }

    "{@trade},{home.id},{home.code_text()},{@today_text(home)},{cause}"
  })
}

fn Model.pocket_text(self, pocket: [Int], depot: Int?) -> Text {
  codes = pocket.map(code => "{code}").join(" | ")
  "{@trade},{codes},{@customers_in(pocket).size},{name_of(depot)}"
}

fn Model.obstacle(self, pocket: [Int]) -> Str {
  if @is_fixed(pocket) { return "it has an overridden code" }
  if @touching(pocket).is_empty() { return "it touches no other depot's main territory" }
  if @allowed(pocket).is_empty() {
    return "it has a code whose customers all belong to one depot"
  }

  if @within_limit(pocket).is_empty() { return "it would transfer too many customers" }
  "no neighboring depot that may take it has room"
}

pub fn Model.pocket_rows(self) -> List<Text> {
  moved = @moves.map(move => "{@pocket_text(move.pocket, move.giver)},{name_of(move.taker)},")
  left = @pockets().map(pocket => "{@pocket_text(pocket, @owners[pocket[0]])},,{@obstacle(pocket)}")
  moved + left
}

fn Model.basis(self, code: Int) -> Str {
  homes = @customers_in([code])
  served_count = homes.count(home => not @serving(home).is_empty())
  if @set_by_hand.has(code) { return "override" }
  if @moves.any(move => move.pocket.has(code)) { return "pocket repair" }
  if @was_filled(code) { return "filled from neighbors" }
  if homes.is_empty() {
    return if @owners[code] is none { "no customers" } else { "location" }
  }

  if served_count == 0 { return "outside every shape" }
  most = @served(homes, @owners[code] else return "trade not offered")
  if depots_where(depot => @offers(depot) and @served(homes, depot) == most).size > 1 {
    return "tie"
  }

  if most == served_count { "all served customers" } else { "most customers" }
}

pub fn Model.code_rows(self) -> List<Text> {
  codes_where(code => @is_listed(code)).map(code => {
    homes = @customers_in([code])
    serving = depots_where(depot => @served(homes, depot) > 0)
    counts = serving.map(depot => "{name_of(depot)} {@served(homes, depot)}").join(" | ")
    "{@trade},{code},{name_of(@owners[code])},{@basis(code)},{homes.size},{counts}"
  })
}

pub fn Model.gap_rows(self) -> List<Text> {
  codes_where(code => @gap_sizes.has(code)).map(code => {
    counts = "{@gap_sizes[code]},{@customers_in([code]).size}"
    "{@trade},{code},{counts},{name_of(@owners[code])},{@reasons.get(code) else ""}"
  })
}

fn Model.active_depots(self) -> List<Int> {
  depots_where(depot => @offers(depot) or @offices[depot].shape is not none)
}

pub fn Model.load_rows(self) -> List<Text> {
  @active_depots().map(depot => {
    today = @served(@customers(), depot)
    kept = @served(@customers().filter(home => @depot_after(home) == depot), depot)
    after = @load(depot)
    capacity = match @offices[depot].capacity {
      some(:at_most(limit)) => "{limit}"
      some(:unlimited) => ""
      none => "not offered"
    }

    "{@trade},{name_of(depot)},{today},{after - kept},{today - kept},{after},{capacity}"
  })
}

pub fn Model.depot_warnings(self) -> List<Text> {
  @active_depots().filter_map(depot => match @offices[depot].capacity {
    none => "{name_of(depot)} has a shape for {@trade}, but doesn't offer it"
    some(:at_most(limit)) if @load(depot) > limit =>
      "{name_of(depot)} is over its capacity for {@trade}: {@load(depot)} of {limit}"
    some(_) => none
  })
}

pub fn Model.override_warnings(self) -> List<Text> {
  @skipped.map(((code, reason)) => "the override of {code} for {@trade} is skipped: {reason}")
}

// These are the same for every trade.
pub fn Model.code_warnings(self) -> List<Text> {
  unlisted = codes_where(code => not @is_listed(code) and @homes.any(home => home.code == code))
  unlisted.map(code => "{code} isn't in the list of neighbors")
}

// This trade's column of the overview, with each figure's label.
pub fn Model.figures(self) -> List<(Text, Int)> {
  var figures: List<(Text, Int)> = [("codes assigned", @owners.count(owner => owner is not none))]
  if @max_gap_size is not none {
    figures.push(("codes filled", codes_where(code => @was_filled(code)).size))
    figures.push(("codes left empty", @reasons.size))
  }

  figures.push(("pockets repaired", @moves.size))
  figures.push(("pockets left", @pockets().size))
  for outcome in ["kept", "settled", "transferred", "gained", "lost", "outside"] {
    figures.push(("customers {outcome}", @customers().count(home => @outcome(home) == outcome)))
  }

  figures.push(("contract exceptions", @exception_rows().size))
  figures
}
