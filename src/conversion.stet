// Takes one trade from its drawing to its plan.
part proofs/conversion

import ./awards
import ./changes
import ./customers { Customer }
import ./depots { Depot, Depots }
import ./drawing { Drawing, Placed }
import ./gaps { Gaps }
import ./landmarks
import ./overrides { Overrides, Skipped }
import ./plan { Plan }
import ./pockets { Ruling }
import ./postal_codes { Neighbors, PostalCode }
import ./trades { Trade }

pub data Inputs {
  depots: Depots,
  drawing: Drawing,
  customers: List<Customer>,
  neighbors: Neighbors,
  max_transfers: Size,         // How many customers moving one pocket may leave transferred.
  max_gap_size: Size? = none,  // The largest gap to fill. If it's none, gaps aren't looked for.
  overrides: Overrides = Overrides {},
}

pub data Conversion {
  trade: Trade,
  drawn: Set<Depot>,  // The depots that have a shape for the trade.
  customers: List<Placed>,
  awarded: ProofOnly<Plan>,   // The plan before any override was applied.
  adjusted: ProofOnly<Plan>,  // The plan before any gap was filled.
  filled: ProofOnly<Plan>,    // The plan before any pocket was repaired.
  plan: Plan,
  skipped: Skipped,
  gaps: Gaps?,  // It's none if gaps weren't looked for.
  rulings: List<Ruling>,
}

pub fn Conversion.moves(self) -> List<Ruling> {
  @rulings.filter(ruling => ruling.verdict is :move_to(_))
}

pub fn Conversion.was_filled(self, name: PostalCode) -> Bool {
  @gaps is some(found) and found.get(name) is some(code) and code.left_because is none
}

// Its steps are given only the parts of `inputs` that they need. That's how the prover sees, in
// `ignores_other_trades`, that the other trades' overrides can't matter.
pub fn convert(inputs: Inputs, trade: Trade) -> Conversion {
  spec requests = inputs.overrides.in_trade(trade)

  // The plan's rules are about this trade's real offers, and each code's real customers.
  claim result.plan.offers == inputs.depots.offers(trade)
  claim every name, code in result.plan.codes {
    code.customers == result.customers.filter(each => each.customer.code == name)
  }

  // The plan has every code that's in the list of neighbors, and no other.
  claim every name: PostalCode { result.plan.codes.has(name) == inputs.neighbors.has(name) }

  // No customer is dropped.
  claim result.customers.map(each => each.customer)
    == inputs.customers.filter(customer => customer.trade == trade)

  // Each is served today by the depots whose shapes for this trade cover them.
  claim every each in result.customers { inputs.drawing.agrees_with(each, trade) }

  // Each code is first awarded by its counts, or if it has no customers, by its landmarks.
  claim every name, code in result.awarded.codes {
    awards.is_award(voters_of(name, code, inputs, trade), result.plan.offers, code.depot)
  }

  // Then this trade's overrides are applied or skipped, and no other code is touched.
  claim overrides.account_for(requests, result.skipped, result.awarded, result.adjusted)

  // Only a rule that always holds can stop an override, and no filling or repair undoes one.
  claim every name, depot in requests {
    result.skipped.get(name) == plan.refusal_of(result.plan, name, depot)
  }

  claim every name, depot in requests {
    result.skipped.has(name) or result.plan.depot_of(name) == depot
  }

  // Unless there are overrides, filling starts from those awards.
  claim if requests.is_empty() { identical(result.adjusted, result.awarded) }

  // Unless gaps are filled, the repairs start from there too.
  claim if inputs.max_gap_size is none {
    identical(result.filled, result.adjusted) and result.gaps is none
  }

  // Only small gaps are filled, from their edges and within capacity, and every gap is listed.
  claim plan.is_safe_change(result.adjusted, result.filled)
  claim if inputs.max_gap_size is some(limit) {
    gaps.fills_only_small_gaps(result.adjusted, result.filled, inputs.neighbors, limit)
      and gaps.starts_no_island(result.adjusted, result.filled, inputs.neighbors)
      and result.gaps is some(listed)
      and gaps.account_for(listed, result.adjusted, result.filled, inputs.neighbors, limit)
  }

  // After that only the listed pockets move, each to a depot that it touches, that has room
  // and that's within the limit on transfers.
  claim pockets.account_for(result.rulings, result.filled, result.plan, inputs.neighbors)
  claim every ruling in result.rulings {
    pockets.is_sound(ruling, result.plan, inputs.neighbors, inputs.max_transfers)
  }

  claim plan.is_safe_change(result.filled, result.plan)
  claim plan.is_safe_change(result.adjusted, result.plan)

  // Every pocket that's still there is listed, and no neighbor may take it within those limits.
  claim pockets.is_finished(result.rulings, result.plan, inputs.neighbors, inputs.max_transfers)

  placed = inputs.customers
    .filter(customer => customer.trade == trade)
    .map(customer => inputs.drawing.place(customer, trade))
  var draft = Plan(placed, inputs.neighbors.codes(), inputs.depots.offers(trade))
  landmarks.award_empty_codes(edit draft, inputs.customers, inputs.drawing, trade)
  awarded: ProofOnly<Plan> = proof_only(draft)
  skipped = overrides.apply(edit draft, inputs.overrides.in_trade(trade))
  adjusted: ProofOnly<Plan> = proof_only(draft)
  var found: Gaps? = none
  if inputs.max_gap_size is some(limit) { found = gaps.fill(edit draft, inputs.neighbors, limit) }
  filled: ProofOnly<Plan> = proof_only(draft)
  rulings = pockets.repair(edit draft, inputs.neighbors, inputs.max_transfers)
  drawn = inputs.drawing.depots_in(trade)
  Conversion {
    trade,
    drawn,
    customers: placed,
    awarded,
    adjusted,
    filled,
    plan: draft,
    skipped,
    gaps: found,
    rulings,
  }
}

spec fn voters_of(name: PostalCode, code: plan.Code, inputs: Inputs, trade: Trade) -> [Placed] {
  if code.customers.is_empty() {
    landmarks.in_code(name, inputs.customers, inputs.drawing, trade)
  } else {
    code.customers
  }
}
