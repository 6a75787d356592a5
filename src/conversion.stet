// Takes one trade from its drawing to its plan.
import ./customers { Customer }
import ./depots { Depots }
import ./drawing { Drawing, Placed }
import ./plan { Plan }
import ./pockets { Ruling }
import ./postal_codes { Neighbors }
import ./trades { Trade }

pub data Inputs {
  depots: Depots,
  drawing: Drawing,
  customers: List<Customer>,
  neighbors: Neighbors,
}

pub data Conversion { trade: Trade, customers: List<Placed>, plan: Plan, rulings: List<Ruling> }

pub fn convert(inputs: Inputs, trade: Trade) -> Conversion {
  // The plan's rules are about this trade's real offers, and each code's real customers.
  claim result.plan.offers == inputs.depots.offers(trade)
  claim every name, code in result.plan.codes {
    code.customers == result.customers.filter(each => each.customer.code == name)
  }

  // No customer is dropped.
  claim result.customers.map(each => each.customer)
    == inputs.customers.filter(customer => customer.trade == trade)

  placed = inputs.customers
    .filter(customer => customer.trade == trade)
    .map(customer => inputs.drawing.place(customer, trade))
  var draft = Plan(placed, inputs.neighbors.codes(), inputs.depots.offers(trade))
  rulings = pockets.repair(edit draft, inputs.neighbors)
  Conversion { trade, customers: placed, plan: draft, rulings }
}
