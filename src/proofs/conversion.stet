// Why counting a pocket's transfers code by code misses none of them.
part of conversion

proof fn transfers_add_up(all: [Placed], after: Plan, names: [PostalCode], taker: Depot) {
  require every name in names { after.depot_of(name) == taker }
  require every name, code in after.codes {
    code.customers == all.filter(each => each.customer.code == name)
  }

  claim transferred_in(names, all, after) <= plan.transfers_in(after, names, taker)

  if names.size > 0 {
    transfers_add_up(all, after, names[..names.size - 1], taker)
    one_more_code(all, after, names, taker)
  }
}

proof fn one_more_code(all: [Placed], after: Plan, names: [PostalCode], taker: Depot) {
  require names.size > 0 and after.depot_of(names[names.size - 1]) == taker
  claim transferred_in(names, all, after)
    <= transferred_in(names[..names.size - 1], all, after)
      + awards.transfers(all.filter(each => each.customer.code == names[names.size - 1]), taker)

  if all.size > 0 { one_more_code(all[..all.size - 1], after, names, taker) }
}
