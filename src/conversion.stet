// Takes one trade from its drawing to its plan.
import ./awards
import ./customers { Customer }
import ./depots { Depots }
import ./drawing { Drawing, Placed }
import ./plan { Plan }
import ./pockets { Ruling }
import ./postal_codes { Neighbors, PostalCode }
import ./trades { Trade }

pub data Inputs {
  depots: Depots,
  drawing: Drawing,
  customers: List<Customer>,
  neighbors: Neighbors,
}

pub data Conversion { trade: Trade, customers: List<Placed>, plan: Plan, rulings: List<Ruling> }

pub fn Conversion.moves(self) -> List<Ruling> {
  @rulings.filter(ruling => ruling.verdict is :move_to(_))
}

pub fn convert(inputs: Inputs, trade: Trade) -> Conversion {
  // The plan's rules are about this trade's real offers, and each code's real customers.
  claim result.plan.offers == inputs.depots.offers(trade)
  claim every name, code in result.plan.codes {
    code.customers == result.customers.filter(each => each.customer.code == name)
  }

  // No customer is dropped.
  claim result.customers.map(each => each.customer)
    == inputs.customers.filter(customer => customer.trade == trade)

  // Each is served today by the depots whose shapes for this trade cover them.
  claim every each in result.customers { inputs.drawing.agrees_with(each, trade) }

  placed = inputs.customers
    .filter(customer => customer.trade == trade)
    .map(customer => inputs.drawing.place(customer, trade))
  var draft = Plan(placed, known_codes(inputs), inputs.depots.offers(trade))
  award_empty_codes(edit draft, inputs, trade)
  rulings = pockets.repair(edit draft, inputs.neighbors)
  Conversion { trade, customers: placed, plan: draft, rulings }
}

fn known_codes(inputs: Inputs) -> List<PostalCode> {
  var codes = Set.of(inputs.neighbors.codes())
  for customer in inputs.customers {
    if customer.code is some(name) { codes.add(name) }
  }

  codes.keys()
}

// A code with no customers in this trade would be a hole in a drawn territory, and could cut it in
// two. The codes' outlines aren't given, but customers in other trades show where such a code lies,
// so it's awarded by which of this trade's shapes they're in.
fn award_empty_codes(edit draft: Plan, inputs: Inputs, trade: Trade) {
  claim plan.is_safe_change(old draft, draft)

  var landmarks = Map<PostalCode, List<Placed>>()
  for customer in inputs.customers {
    if customer.code is some(name) and draft.codes[name].customers.is_empty() {
      landmarks.get_or_insert(name, []).push(inputs.drawing.place(customer, trade))
    }
  }

  for name, others in landmarks {
    depot = awards.winner(others, draft.offers) else continue
    if not draft.transfer([name], depot) { panic("any depot in the trade may take an empty code") }
  }
}
