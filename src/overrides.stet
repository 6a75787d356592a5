// The codes whose depots the dispatchers have set by hand.
import ./depots { Depot, Depots }
import ./plan { Plan, Refusal }
import ./postal_codes { PostalCode }
import ./sheet
import ./trades { Trade }

// The depot that's asked for each code, in one trade.
pub type Requests = Map<PostalCode, Depot>

// Why each request that wasn't applied was skipped.
pub type Skipped = Map<PostalCode, Refusal>

pub data Overrides { by_trade: Map<Trade, Requests> = Map() }

pub fn Overrides.in_trade(self, trade: Trade) -> Requests { @by_trade.get(trade) else Map() }

// Whether a row can be applied isn't known until its trade is converted.
pub fn read(text: Str, known: Depots) -> Overrides {
  var overrides = Overrides {}
  sheet.open(text, ["trade", "postal_code", "depot"]).each_row(row => overrides.add(row, known))
  overrides
}

fn Overrides.add(edit self, row: sheet.Row, known: Depots) {
  trade = Trade.from_cell(row.required("trade"), row)
  code = postal_codes.normalize(row.required("postal_code"))
  name = row.required("depot")
  depot = known.find(name) else fail row.mistake("{name} isn't in the list of depots")
  edit requests = @by_trade.get_or_insert(trade, Map())
  if requests.has(code) { fail row.mistake("{code} is listed twice for {trade}") }
  requests[code] = depot
}

// A code that has no request is left alone, and so is one whose request is skipped with its reason.
// Any other is fixed with the depot that was asked for.
spec fn is_settled(
  name: PostalCode,
  asked: Depot?,
  skipped: Skipped,
  before: Plan,
  after: Plan,
) -> Bool {
  is_untouched = not after.overridden.has(name) and after.depot_of(name) == before.depot_of(name)
  depot = asked else return is_untouched and not skipped.has(name)
  skipped.get(name) == plan.refusal_of(before, name, depot)
    and if skipped.has(name) { is_untouched } else { after.overridden.get(name) == depot }
}

pub spec fn account_for(requests: Requests, skipped: Skipped, before: Plan, after: Plan) -> Bool {
  plan.has_same_facts(before, after)
    and every name: PostalCode { is_settled(name, requests.get(name), skipped, before, after) }
}

// Gives each code to the depot that's asked for it, unless a rule that always holds forbids that.
pub fn apply(edit current: Plan, requests: Requests) -> Skipped {
  proved require current.overridden.is_empty()
  claim account_for(requests, result, old current, current)
  claim if requests.is_empty() { identical(current, old current) }

  var skipped = Skipped()
  for name, depot in requests {
    invariant plan.has_same_facts(old current, current)
    invariant if requests.is_empty() { identical(current, old current) }
    invariant every other: PostalCode {
      is_settled(
        other,
        if _rest.has(other) { none } else { requests.get(other) },
        skipped,
        old current,
        current,
      )
    }

    if current.override(name, depot) is some(refusal) { skipped[name] = refusal }
  }

  skipped
}
