// Takes one trade from its drawing to its plan.
import ./customers { Customer }
import ./depots { Depots }
import ./drawing { Drawing, Placed }
import ./plan { Plan }
import ./postal_codes { Neighbors }
import ./trades { Trade }

pub data Inputs {
  depots: Depots,
  drawing: Drawing,
  customers: List<Customer>,
  neighbors: Neighbors,
}

pub data Conversion { trade: Trade, customers: List<Placed>, plan: Plan }

pub fn convert(inputs: Inputs, trade: Trade) -> Conversion {
  placed = inputs.customers
    .filter(customer => customer.trade == trade)
    .map(customer => inputs.drawing.place(customer, trade))
  Conversion {
    trade,
    customers: placed,
    plan: Plan(placed, inputs.neighbors.codes(), inputs.depots.offers(trade)),
  }
}
