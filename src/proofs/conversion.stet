// What follows from the claims on `convert`, put as a dispatcher or a customer would see it.
part of conversion

// The harm that a conversion must never do, whatever the rules for awards and repairs may be.
pub proof fn spares_customers(inputs: Inputs, trade: Trade, placed: Placed, depot: Depot) {
  spec converted = convert(inputs, trade)
  spec after = changes.depot_after(placed, converted.plan)
  spec in_code = converted.customers.filter(each => each.customer.code == placed.customer.code)

  require converted.customers.has(placed)
  require placed.customer.code is some(listed) and inputs.neighbors.has(listed)
  require placed.today.has(depot) and inputs.depots.offers(trade).has(depot)

  // Someone whose postal code is listed, and whose depot offers the trade, is never left without
  // one.
  claim after is some(next) and inputs.depots.offers(trade).has(next)

  // If their depot serves everyone in the code that anyone serves, they aren't transferred.
  claim if every each in in_code { each.today.is_empty() or each.today.has(depot) } {
    after is some(next) and placed.today.has(next)
  }

  if placed.customer.code is some(name) {
    prove converted.plan.codes.has(name)
    prove converted.plan.codes[name].customers == in_code
    prove in_code.has(placed)
    prove converted.plan.offers.has(depot)
    prove awards.served_count(converted.plan.codes[name].customers, depot) > 0
    prove converted.plan.codes[name].depot is not none
    prove after == converted.plan.codes[name].depot
  }
}

// The new software only has the listed codes, so a depot for any other would serve nobody.
pub proof fn covers_or_names(inputs: Inputs, trade: Trade, placed: Placed) {
  spec converted = convert(inputs, trade)

  require converted.customers.has(placed) and placed.customer.has_contract

  claim changes.list_exceptions(converted.customers, converted.plan).has(placed)
    or (placed.customer.code is some(name)
      and inputs.neighbors.has(name)
      and converted.plan.depot_of(name) is some(depot)
      and inputs.depots.offers(trade).has(depot))
}

// A dispatcher who looks up a real code finds a depot, or else the reason that there's none.
pub proof fn fills_or_explains(inputs: Inputs, trade: Trade, name: PostalCode) {
  spec converted = convert(inputs, trade)

  require inputs.max_gap_size is not none and converted.plan.codes.has(name)

  claim (converted.plan.depot_of(name) is none)
    == (converted.gaps is some(listed)
      and listed.get(name) is some(code)
      and code.left_because is not none)

  prove (converted.plan.depot_of(name) is none) == (converted.filled.depot_of(name) is none)
}

// Whatever the overrides in the other trades are, this one comes out the same.
pub proof fn ignores_other_trades(inputs: Inputs, others: Overrides, trade: Trade) {
  require identical(others.in_trade(trade), inputs.overrides.in_trade(trade))

  claim if convert(inputs, trade) returns first {
    if convert(Inputs { ..inputs, overrides: others }, trade) returns second {
      identical(first, second)
    }
  }
}

// How many customers in these codes the list of changes calls transferred.
spec fn transferred_in(names: [PostalCode], all: [Placed], after: Plan) -> Int {
  all.count(placed => {
    placed.customer.code is some(name)
      and names.has(name)
      and changes.outcome(placed.today, changes.depot_after(placed, after)) is :transferred
  })
}

// However much a move tidies the map, it uproots no more customers than the limit.
pub proof fn limits_transfers(inputs: Inputs, trade: Trade, ruling: Ruling) {
  spec converted = convert(inputs, trade)

  require converted.rulings.has(ruling) and ruling.verdict is :move_to(_)

  claim transferred_in(ruling.pocket.codes, converted.customers, converted.plan)
    <= inputs.max_transfers

  if ruling.verdict is :move_to(taker) {
    transfers_add_up(converted.customers, converted.plan, ruling.pocket.codes, taker)
  }
}

// Counting a pocket's transfers code by code misses none of them.
proof fn transfers_add_up(all: [Placed], after: Plan, names: [PostalCode], taker: Depot) {
  require every name in names { after.depot_of(name) == taker }
  require every name, code in after.codes {
    code.customers == all.filter(each => each.customer.code == name)
  }

  claim transferred_in(names, all, after) <= plan.transfers_in(after, names, taker)

  if names.size > 0 { transfers_add_up(all, after, names[..names.size - 1], taker) }
}
