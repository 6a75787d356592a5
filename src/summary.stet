// What the conversion means for each depot, and the overview that's printed after a run.
import unicode
import ./changes { Outcome }
import ./conversion { Conversion }
import ./depots { Capacity, Depot }
import ./plan { Refusal }
import ./postal_codes { Neighbors, PostalCode }
import ./trades { Trade }

// A depot's customers in one trade. A customer in an overlap counts in each of their depots'
// `today`. `capacity` is none if the depot has a shape for the trade but doesn't offer it.
pub data Balance {
  depot: Depot,
  capacity: Capacity?,
  today: Int = 0,
  gained: Int = 0,
  lost: Int = 0,
}

pub fn Balance.after(self) -> Int { @today + @gained - @lost }

pub fn balances(converted: Conversion) -> List<Balance> {
  var by_depot = Map<Depot, Balance>()
  for depot in converted.drawn { by_depot[depot] = Balance { depot, capacity: none } }
  for depot, capacity in converted.plan.offers { by_depot[depot] = Balance { depot, capacity } }
  for placed in converted.customers {
    after = changes.depot_after(placed, converted.plan)
    for depot in placed.today {
      edit balance = by_depot[depot]
      balance.today += 1
      if after != depot { balance.lost += 1 }
    }

    if after is some(depot) and not placed.today.has(depot) { by_depot[depot].gained += 1 }
  }

  by_depot.values().sorted_by(balance => depots.sort_key(balance.depot))
}

// A table with a column for each trade.
pub fn overview(conversions: [Conversion]) -> Text {
  var rows: List<List<Text>> = [
    row("", conversions, each => each.trade.name),
    row(
      "codes assigned",
      conversions,
      each => "{each.plan.codes.count((_, code) => code.depot is not none)}",
    ),
  ]
  if conversions.any(each => each.gaps is not none) {
    rows.push(row("codes filled", conversions, each => "{count_filled(each)}"))
    rows.push(row("codes left empty", conversions, each => "{count_empty(each)}"))
  }

  rows.push(row("pockets repaired", conversions, each => "{each.moves().size}"))
  rows.push(row("pockets left", conversions, each => "{each.rulings.size - each.moves().size}"))
  for outcome in Outcome.all {
    rows.push(row("customers {outcome}", conversions, each => "{count_outcome(each, outcome)}"))
  }

  rows.push(
    row(
      "contract exceptions",
      conversions,
      each => "{changes.list_exceptions(each.customers, each.plan).size}",
    )
  )
  unicode.format_table(rows, [:left, :right, :right, :right])
}

fn row(label: Str, conversions: [Conversion], cell: fn(Conversion) -> Text) -> List<Text> {
  var cells: List<Text> = [label]
  cells.append(conversions.map(cell))
  cells
}

fn count_filled(converted: Conversion) -> Int {
  converted.plan.codes.count((name, _) => converted.was_filled(name))
}

fn count_empty(converted: Conversion) -> Int {
  converted.plan.codes.count((_, code) => code.depot is none)
}

fn count_outcome(converted: Conversion, outcome: Outcome) -> Size {
  converted.customers.count(placed => {
    changes.outcome(placed.today, changes.depot_after(placed, converted.plan)) == outcome
  })
}

// Things that don't stop the conversion, but that someone should look at before it's imported.
pub fn warnings(conversions: [Conversion], neighbors: Neighbors) -> List<Text> {
  claim every converted in conversions {
    every code, refusal in converted.skipped {
      result.has(describe_skip(converted.trade, code, refusal))
    }
  }

  var found = List<Text>()
  for converted in conversions {
    for balance in balances(converted) {
      if balance.capacity is none {
        found.push("{balance.depot} has a shape for {converted.trade}, but doesn't offer it")
      } else if balance.capacity is some(:at_most(limit)) and balance.after() > limit {
        found.push(
          "{balance.depot} is over its capacity for {converted.trade}: {balance.after()} of {limit}"
        )
      }
    }
  }

  for converted in conversions {
    for code, refusal in converted.skipped {
      found.push(describe_skip(converted.trade, code, refusal))
    }
  }

  // This is often a code that lost its leading zero in a spreadsheet.
  var unlisted = Set<PostalCode>()
  for converted in conversions {
    for placed in converted.customers {
      if placed.customer.code is some(code) and not neighbors.has(code) { unlisted.add(code) }
    }
  }

  for code in unlisted.keys().sorted() { found.push("{code} isn't in the list of neighbors") }

  found
}

fn describe_skip(trade: Trade, code: PostalCode, refusal: Refusal) -> Text {
  "the override of {code} for {trade} is skipped: {refusal.text}"
}
