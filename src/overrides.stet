// The codes whose depots the dispatchers have set by hand.
import ./depots { Depot, Depots }
import ./plan { Plan, Refusal }
import ./postal_codes { PostalCode }
import ./sheet
import ./trades { Trade }

// The depot that's asked for each code, in one trade.
pub type Requests = Map<PostalCode, Depot>

// Why each request that wasn't applied was skipped.
pub type Skipped = Map<PostalCode, Refusal>

pub data Overrides { by_trade: Map<Trade, Requests> = Map() }

pub fn Overrides.in_trade(self, trade: Trade) -> Requests { @by_trade.get(trade) else Map() }

// Whether a row can be applied isn't known until its trade is converted.
pub fn read(text: Str, known: Depots) -> Overrides {
  var overrides = Overrides {}
  sheet.each_row(text, ["trade", "postal_code", "depot"], row => overrides.add(row, known))
  overrides
}

fn Overrides.add(edit self, row: sheet.Row, known: Depots) {
  trade_name = row.required("trade")
  trade = Trade.read(trade_name) else fail row.mistake(trades.describe_unknown(trade_name))
  code = postal_codes.normalize(row.required("postal_code"))
  name = row.required("depot")
  depot = known.find(name) else fail row.mistake("{name} isn't in the list of depots")
  edit requests = @by_trade.get_or_insert(trade, Map())
  if requests.has(code) { fail row.mistake("{code} is listed twice for {trade}") }
  requests[code] = depot
}

// Gives each code to the depot that's asked for it, unless a rule that always holds forbids that.
pub fn apply(edit current: Plan, requests: Requests) -> Skipped {
  proved require current.overridden.is_empty()

  var skipped = Skipped()
  for name, depot in requests {
    if current.override(name, depot) is some(refusal) { skipped[name] = refusal }
  }

  skipped
}
