// Takes one trade from its drawing to its plan.
import ./awards
import ./changes
import ./customers { Customer }
import ./depots { Depot, Depots }
import ./drawing { Drawing, Placed }
import ./gaps { Gaps }
import ./overrides { Overrides, Requests, Skipped }
import ./plan { Plan }
import ./pockets { Ruling }
import ./postal_codes { Neighbors, PostalCode }
import ./trades { Trade }

pub data Inputs {
  depots: Depots,
  drawing: Drawing,
  customers: List<Customer>,
  neighbors: Neighbors,
  max_transfers: Size,         // How many customers moving one pocket may leave transferred.
  max_gap_size: Size? = none,  // The largest gap to fill. If it's none, gaps aren't looked for.
  overrides: Overrides = Overrides {},
}

pub data Conversion {
  trade: Trade,
  drawn: Set<Depot>,  // The depots that have a shape for the trade.
  customers: List<Placed>,
  awarded: ProofOnly<Plan>,   // The plan before any override was applied.
  adjusted: ProofOnly<Plan>,  // The plan before any gap was filled.
  filled: ProofOnly<Plan>,    // The plan before any pocket was repaired.
  plan: Plan,
  skipped: Skipped,
  gaps: Gaps?,  // It's none if gaps weren't looked for.
  rulings: List<Ruling>,
}

pub fn Conversion.moves(self) -> List<Ruling> {
  @rulings.filter(ruling => ruling.verdict is :move_to(_))
}

pub fn Conversion.was_filled(self, name: PostalCode) -> Bool {
  @gaps is some(found) and found.get(name) is some(code) and code.left_because is none
}

pub fn convert(inputs: Inputs, trade: Trade) -> Conversion {
  convert_with(inputs.overrides.in_trade(trade), inputs, trade)
}

// It reads no overrides but `requests`, so those of other trades can't matter. For the prover to
// see that, it passes on only parts of `inputs`.
fn convert_with(requests: Requests, inputs: Inputs, trade: Trade) -> Conversion {
  // The plan's rules are about this trade's real offers, and each code's real customers.
  claim result.plan.offers == inputs.depots.offers(trade)
  claim every name, code in result.plan.codes {
    code.customers == result.customers.filter(each => each.customer.code == name)
  }

  // The plan has every code that's in the list of neighbors, and no other.
  claim every name: PostalCode { result.plan.codes.has(name) == inputs.neighbors.has(name) }

  // No customer is dropped.
  claim result.customers.map(each => each.customer)
    == inputs.customers.filter(customer => customer.trade == trade)

  // Each is served today by the depots whose shapes for this trade cover them.
  claim every each in result.customers { inputs.drawing.agrees_with(each, trade) }

  // Each code is first awarded by its counts, or if it has no customers, by its landmarks.
  claim every name, code in result.awarded.codes {
    awards.is_award(voters_of(name, code, inputs, trade), result.plan.offers, code.depot)
  }

  // Then this trade's overrides are applied or skipped, and no other code is touched.
  claim overrides.account_for(requests, result.skipped, result.awarded, result.adjusted)

  // Only a rule that always holds can stop an override, and no filling or repair undoes one.
  claim every name, depot in requests {
    result.skipped.get(name) == plan.refusal_of(result.plan, name, depot)
  }

  claim every name, depot in requests {
    result.skipped.has(name) or result.plan.depot_of(name) == depot
  }

  // Unless there are overrides, filling starts from those awards.
  claim if requests.is_empty() { identical(result.adjusted, result.awarded) }

  // Unless gaps are filled, the repairs start from there too.
  claim if inputs.max_gap_size is none {
    identical(result.filled, result.adjusted) and result.gaps is none
  }

  // Only small gaps are filled, from their edges and within capacity, and every gap is listed.
  claim plan.is_safe_change(result.adjusted, result.filled)
  claim if inputs.max_gap_size is some(limit) {
    gaps.fills_only_small_gaps(result.adjusted, result.filled, inputs.neighbors, limit)
      and gaps.starts_no_island(result.adjusted, result.filled, inputs.neighbors)
      and result.gaps is some(listed)
      and gaps.account_for(listed, result.adjusted, result.filled, inputs.neighbors, limit)
  }

  // After that only the listed pockets move, each to a depot that it touches, that has room
  // and that's within the limit on transfers.
  claim pockets.account_for(result.rulings, result.filled, result.plan, inputs.neighbors)
  claim every ruling in result.rulings {
    pockets.is_sound(ruling, result.plan, inputs.neighbors, inputs.max_transfers)
  }

  claim plan.is_safe_change(result.filled, result.plan)
  claim plan.is_safe_change(result.adjusted, result.plan)

  // Every pocket that's still there is listed, and no neighbor may take it within those limits.
  claim pockets.is_finished(result.rulings, result.plan, inputs.neighbors, inputs.max_transfers)

  placed = inputs.customers
    .filter(customer => customer.trade == trade)
    .map(customer => inputs.drawing.place(customer, trade))
  var draft = Plan(placed, inputs.neighbors.codes(), inputs.depots.offers(trade))
  award_empty_codes(edit draft, inputs.customers, inputs.drawing, trade)
  awarded: ProofOnly<Plan> = proof_only(draft)
  skipped = overrides.apply(edit draft, requests)
  adjusted: ProofOnly<Plan> = proof_only(draft)
  var found: Gaps? = none
  if inputs.max_gap_size is some(limit) { found = gaps.fill(edit draft, inputs.neighbors, limit) }
  filled: ProofOnly<Plan> = proof_only(draft)
  rulings = pockets.repair(edit draft, inputs.neighbors, inputs.max_transfers)
  drawn = inputs.drawing.depots_in(trade)
  Conversion {
    trade,
    drawn,
    customers: placed,
    awarded,
    adjusted,
    filled,
    plan: draft,
    skipped,
    gaps: found,
    rulings,
  }
}

spec fn voters_of(name: PostalCode, code: plan.Code, inputs: Inputs, trade: Trade) -> [Placed] {
  if code.customers.is_empty() {
    landmarks_of(name, inputs.customers, inputs.drawing, trade)
  } else {
    code.customers
  }
}

// The harm that a conversion must never do, whatever the rules for awards and repairs may be.
pub proof fn spares_customers(inputs: Inputs, trade: Trade, placed: Placed, depot: Depot) {
  spec converted = convert(inputs, trade)
  spec after = changes.depot_after(placed, converted.plan)
  spec in_code = converted.customers.filter(each => each.customer.code == placed.customer.code)

  require converted.customers.has(placed)
  require placed.customer.code is some(listed) and inputs.neighbors.has(listed)
  require placed.today.has(depot) and inputs.depots.offers(trade).has(depot)

  // Someone whose postal code is listed, and whose depot offers the trade, is never left without
  // one.
  claim after is some(next) and inputs.depots.offers(trade).has(next)

  // If their depot serves everyone in the code that anyone serves, they aren't transferred.
  claim if every each in in_code { each.today.is_empty() or each.today.has(depot) } {
    after is some(next) and placed.today.has(next)
  }

  if placed.customer.code is some(name) {
    prove converted.plan.codes.has(name)
    prove converted.plan.codes[name].customers == in_code
    prove in_code.has(placed)
    prove converted.plan.offers.has(depot)
    prove awards.served_count(converted.plan.codes[name].customers, depot) > 0
    prove converted.plan.codes[name].depot is not none
    prove after == converted.plan.codes[name].depot
  }
}

// The new software only has the listed codes, so a depot for any other would serve nobody.
pub proof fn covers_or_names(inputs: Inputs, trade: Trade, placed: Placed) {
  spec converted = convert(inputs, trade)

  require converted.customers.has(placed) and placed.customer.has_contract

  claim changes.list_exceptions(converted.customers, converted.plan).has(placed)
    or (placed.customer.code is some(name)
      and inputs.neighbors.has(name)
      and converted.plan.depot_of(name) is some(depot)
      and inputs.depots.offers(trade).has(depot))
}

// A dispatcher who looks up a real code finds a depot, or else the reason that there's none.
pub proof fn fills_or_explains(inputs: Inputs, trade: Trade, name: PostalCode) {
  spec converted = convert(inputs, trade)

  require inputs.max_gap_size is not none and converted.plan.codes.has(name)

  claim (converted.plan.depot_of(name) is none)
    == (converted.gaps is some(listed)
      and listed.get(name) is some(code)
      and code.left_because is not none)

  prove (converted.plan.depot_of(name) is none) == (converted.filled.depot_of(name) is none)
}

// Whatever the overrides in the other trades are, this one comes out the same.
pub proof fn ignores_other_trades(inputs: Inputs, others: Overrides, trade: Trade) {
  require identical(others.in_trade(trade), inputs.overrides.in_trade(trade))

  claim if convert(inputs, trade) returns first {
    if convert(Inputs { ..inputs, overrides: others }, trade) returns second {
      identical(first, second)
    }
  }
}

// How many customers in these codes the list of changes calls transferred.
spec fn transferred_in(names: [PostalCode], all: [Placed], after: Plan) -> Int {
  all.count(placed => {
    placed.customer.code is some(name)
      and names.has(name)
      and changes.outcome(placed.today, changes.depot_after(placed, after)) is :transferred
  })
}

// However much a move tidies the map, it uproots no more customers than the limit.
pub proof fn limits_transfers(inputs: Inputs, trade: Trade, ruling: Ruling) {
  spec converted = convert(inputs, trade)

  require converted.rulings.has(ruling) and ruling.verdict is :move_to(_)

  claim transferred_in(ruling.pocket.codes, converted.customers, converted.plan)
    <= inputs.max_transfers

  if ruling.verdict is :move_to(taker) {
    transfers_add_up(converted.customers, converted.plan, ruling.pocket.codes, taker)
  }
}

// Counting a pocket's transfers code by code misses none of them.
proof fn transfers_add_up(all: [Placed], after: Plan, names: [PostalCode], taker: Depot) {
  require every name in names { after.depot_of(name) == taker }
  require every name, code in after.codes {
    code.customers == all.filter(each => each.customer.code == name)
  }

  claim transferred_in(names, all, after) <= plan.transfers_in(after, names, taker)

  if names.size > 0 { transfers_add_up(all, after, names[..names.size - 1], taker) }
}

// Every customer in the code, whatever their trade, placed by this trade's shapes.
spec fn landmarks_of(name: PostalCode, all: [Customer], drawn: Drawing, trade: Trade) -> [Placed] {
  all.filter(customer => customer.code == name).map(customer => drawn.place(customer, trade))
}

// A code with no customers in this trade would be a hole in a drawn territory, and could cut it in
// two. The codes' outlines aren't given, but customers in other trades show where such a code lies,
// so it's awarded by which of this trade's shapes they're in.
fn award_empty_codes(edit draft: Plan, all: [Customer], drawn: Drawing, trade: Trade) {
  proved require every _, code in draft.codes {
    not code.customers.is_empty() or code.depot is none
  }

  claim plan.is_safe_change(old draft, draft)

  // An empty code goes by its landmarks, and no other code is touched.
  claim every name, code in (old draft).codes {
    if code.customers.is_empty() {
      awards.is_award(landmarks_of(name, all, drawn, trade), draft.offers, draft.depot_of(name))
    } else {
      draft.depot_of(name) == code.depot
    }
  }

  landmarks = find_landmarks(draft, all, drawn, trade)
  for name, others in landmarks {
    invariant plan.is_safe_change(old draft, draft)
    invariant every other: PostalCode {
      if landmarks.get(other) is some(found) and not _rest.has(other) {
        awards.is_award(found, draft.offers, draft.depot_of(other))
      } else {
        draft.depot_of(other) == (old draft).depot_of(other)
      }
    }

    depot = awards.winner(others, draft.offers) else continue
    prove plan.can_take(draft, [name], depot)  // So the transfer is never refused.
    if not draft.transfer([name], depot) { panic("any depot in the trade may take an empty code") }
  }
}

fn find_landmarks(
  draft: Plan,
  all: [Customer],
  drawn: Drawing,
  trade: Trade,
) -> Map<PostalCode, List<Placed>> {
  claim every name, _ in result {
    draft.codes.get(name) is some(code) and code.customers.is_empty()
  }

  claim every name, code in draft.codes {
    if code.customers.is_empty() {
      (result.get(name) else []) == landmarks_of(name, all, drawn, trade)
    }
  }

  var landmarks = Map<PostalCode, List<Placed>>()
  for at, customer in all {
    invariant every name, _ in landmarks {
      draft.codes.get(name) is some(code) and code.customers.is_empty()
    }

    invariant every name, code in draft.codes {
      if code.customers.is_empty() {
        (landmarks.get(name) else []) == landmarks_of(name, all[..at], drawn, trade)
      }
    }

    name = customer.code else continue
    if draft.codes.get(name) is some(code) and code.customers.is_empty() {
      landmarks.get_or_insert(name, []).push(drawn.place(customer, trade))
    }
  }

  landmarks
}
