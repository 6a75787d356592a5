// What a plan does to each customer.
import ./depots { Depot }
import ./drawing { Placed }
import ./plan { Plan }

pub type Outcome =
  | kept         // The one depot that serves them today still does.
  | settled      // Several depots serve them today, and one of those keeps them.
  | transferred  // They go to a depot that doesn't serve them today.
  | gained       // Nobody serves them today, and a depot will.
  | lost         // A depot serves them today, and nobody will.
  | outside      // Nobody serves them today, and nobody will.

pub fn outcome(today: [Depot], after: Depot?) -> Outcome {
  claim (result is :gained) == (today.is_empty() and after is not none)
  claim (result is :lost) == (not today.is_empty() and after is none)
  claim (result is :transferred)
    == (not today.is_empty() and after is some(next) and not today.has(next))
  claim (result is :settled) == (today.size > 1 and after is some(next) and today.has(next))
  claim (result is :outside) == (today.is_empty() and after is none)

  depot = after else return if today.is_empty() { :outside } else { :lost }
  if today.is_empty() { return :gained }
  if not today.has(depot) { return :transferred }
  if today.size == 1 { :kept } else { :settled }
}

// The depot that the new software will send, which goes by the postal code alone.
pub fn depot_after(placed: Placed, in_force: Plan) -> Depot? {
  claim every depot: Depot { (result == depot) == has_depot(placed, in_force, depot) }

  in_force.depot_of(try placed.customer.code)
}

spec fn has_depot(placed: Placed, in_force: Plan, depot: Depot) -> Bool {
  placed.customer.code is some(name)
    and in_force.codes.get(name) is some(code)
    and code.depot == depot
}

pub fn list_changes(customers: [Placed], in_force: Plan) -> List<Placed> {
  // A customer is left out only if one depot serves them today, and that depot has their code.
  claim every placed in customers {
    result.has(placed)
      == not (placed.today.size == 1 and has_depot(placed, in_force, placed.today[0]))
  }

  customers.filter(placed => outcome(placed.today, depot_after(placed, in_force)) is not :kept)
}

spec fn is_covered(placed: Placed, in_force: Plan) -> Bool {
  placed.customer.code is some(name)
    and in_force.codes.get(name) is some(code)
    and code.depot is not none
}

pub fn list_exceptions(customers: [Placed], in_force: Plan) -> List<Placed> {
  // Every customer under contract is covered or named, and nobody else is named.
  claim every placed in customers {
    result.has(placed) == (placed.customer.has_contract and not is_covered(placed, in_force))
  }

  customers.filter(placed => placed.customer.has_contract and depot_after(placed, in_force) is none)
}

pub table Cause | text: Str {
  no_code       | "has no postal code"
  not_listed    | "postal code isn't in the list of neighbors"
  not_drawn     | "is outside every shape"
  not_offered   | "today's depot doesn't offer the trade"
}

// Why a customer has no depot in a plan. By Plan's claims, there are no other causes.
pub fn why_uncovered(placed: Placed, in_force: Plan) -> Cause {
  name = placed.customer.code else return :no_code
  if not in_force.codes.has(name) { return :not_listed }
  if placed.today.is_empty() { :not_drawn } else { :not_offered }
}
