// The depot of each postal code, in one trade. Only this module can change a plan, so the claims on
// `Plan` hold for every table that's written.
import ./awards
import ./depots { Capacity, Depot, Offers }
import ./drawing { Placed }
import ./postal_codes { PostalCode }

pub data Code { customers: List<Placed>, depot: Depot? }

pub type Plan {
  pub readonly offers: Offers,
  pub readonly codes: Map<PostalCode, Code>,
  pub readonly overridden: Map<PostalCode, Depot> = Map(),  // The codes that were set by hand.
  loads: Map<Depot, Int>,
}
  claim every depot: Depot { (@loads.get(depot) else 0) == customers_of(@codes, depot) }
  // A code's depot offers the trade, and a code whose customers all belong to one depot is with it.
  claim every _, code in @codes {
    if code.depot is some(depot) { awards.is_lawful(code.customers, @offers, depot) }
  }
  // A code has a depot if any of its customers is served by one that offers the trade.
  claim every _, code in @codes {
    code.depot is not none
      or every depot, _ in @offers { awards.served_count(code.customers, depot) == 0 }
  }
  // A code that was set by hand has that depot.
  claim every name, depot in @overridden { @codes.get(name) is some(code) and code.depot == depot }

// How many customers are in the depot's codes.
pub spec fn customers_of(codes: Map<PostalCode, Code>, depot: Depot) -> Int {
  codes.values().sum(code => if code.depot == depot { code.customers.size } else { 0 })
}

// Awards each of the `known` codes by its counts. A customer in any other code is left out.
pub fn Plan.new(customers: [Placed], known: [PostalCode], take offers: Offers) -> Plan {
  claim result.offers == old offers and result.overridden.is_empty()
  claim every name, code in result.codes {
    code.customers == customers.filter(placed => placed.customer.code == name)
  }

  claim every name: PostalCode { result.codes.has(name) == known.has(name) }
  claim every _, code in result.codes { awards.is_award(code.customers, result.offers, code.depot) }

  groups = group_by_code(customers, known)
  var codes = Map<PostalCode, Code>()
  for name, group in groups {
    // Each code that's done has gone by its counts.
    invariant every _, code in codes { awards.is_award(code.customers, offers, code.depot) }

    codes[name] = Code { customers: group, depot: awards.winner(group, offers) }
  }

  loads = count_loads(codes.values())
  Plan { offers, codes, loads }
}

fn count_loads(codes: [Code]) -> Map<Depot, Int> {
  claim every depot: Depot {
    (result.get(depot) else 0)
      == codes.sum(code => if code.depot == depot { code.customers.size } else { 0 })
  }

  var loads = Map<Depot, Int>()
  for code in codes {
    if code.depot is some(depot) { loads.get_or_insert(depot, 0) += code.customers.size }
  }

  loads
}

fn group_by_code(customers: [Placed], known: [PostalCode]) -> Map<PostalCode, List<Placed>> {
  claim every name: PostalCode { result.has(name) == known.has(name) }
  claim every name, group in result {
    group == customers.filter(placed => placed.customer.code == name)
  }

  var groups = Map<PostalCode, List<Placed>>()
  for name in known { groups[name] = [] }
  for at, placed in customers {
    invariant every name, group in groups {
      group == customers[..at].filter(earlier => earlier.customer.code == name)
    }

    name = placed.customer.code else continue
    if edit groups.get(name) is some(group) { group.push(placed) }
  }

  groups
}

pub fn Plan.depot_of(self, name: PostalCode) -> Depot? { (try @codes.get(name)).depot }

pub fn Plan.load(self, depot: Depot) -> Int { @loads.get(depot) else 0 }

// `after` has the same offers, and the same customers in each code.
pub spec fn has_same_facts(before: Plan, after: Plan) -> Bool {
  identical(after.offers, before.offers) and every name: PostalCode {
    after.codes.get(name)?.customers == before.codes.get(name)?.customers
  }
}

// `after` also has the same overrides, and any depot that has gained customers is within its
// capacity.
pub spec fn is_safe_change(before: Plan, after: Plan) -> Bool {
  has_same_facts(before, after)
    and identical(after.overridden, before.overridden)
    and every depot, capacity in before.offers {
      if capacity is :at_most(limit) {
        customers_of(after.codes, depot) <= max(limit, customers_of(before.codes, depot))
      }
    }
}

pub spec fn lowers_no_load(before: Plan, after: Plan) -> Bool {
  every depot: Depot {
    customers_of(after.codes, depot) >= customers_of(before.codes, depot)
  }
}

spec fn is_lawful_for(plan: Plan, names: [PostalCode], depot: Depot) -> Bool {
  every name in names {
    plan.codes.get(name) is some(code) and awards.is_lawful(code.customers, plan.offers, depot)
  }
}

pub spec fn customers_in(plan: Plan, names: [PostalCode]) -> Int {
  names.sum(name => if plan.codes.get(name) is some(code) { code.customers.size } else { 0 })
}

pub spec fn transfers_in(plan: Plan, names: [PostalCode], depot: Depot) -> Int {
  names.sum(name => {
    if plan.codes.get(name) is some(code) { awards.transfers(code.customers, depot) } else { 0 }
  })
}

pub spec fn is_within_capacity(plan: Plan, depot: Depot) -> Bool {
  some(:at_most(limit)) = plan.offers.get(depot) else return true
  customers_of(plan.codes, depot) <= limit
}

// The depot offers the trade, and these codes would add no customers or leave it within capacity.
pub spec fn fits(plan: Plan, names: [PostalCode], depot: Depot) -> Bool {
  some(:at_most(limit)) = plan.offers.get(depot) else return plan.offers.has(depot)
  customers_in(plan, names) == 0
    or customers_of(plan.codes, depot) + customers_in(plan, names) <= limit
}

pub spec fn can_take(plan: Plan, names: [PostalCode], depot: Depot) -> Bool {
  (every name in names { not plan.overridden.has(name) })
    and is_lawful_for(plan, names, depot)
    and fits(plan, names, depot)
}

pub fn Plan.has_override(self, names: [PostalCode]) -> Bool {
  names.any(name => @overridden.has(name))
}

pub fn Plan.may_hold(self, names: [PostalCode], depot: Depot) -> Bool {
  claim result == is_lawful_for(self, names, depot)

  names.all(name => awards.may_hold(@codes[name].customers, @offers, depot))
}

pub fn Plan.customer_count(self, names: [PostalCode]) -> Int {
  claim result == customers_in(self, names)

  names.sum(name => @codes[name].customers.size)
}

// How many customers in these codes would be transferred if the depot had them.
pub fn Plan.transfer_count(self, names: [PostalCode], depot: Depot) -> Int {
  claim result == transfers_in(self, names, depot)

  names.sum(name => awards.transfer_count(@codes[name].customers, depot))
}

// Even a depot that's over its capacity has room for codes with no customers.
pub fn Plan.has_room(self, names: [PostalCode], depot: Depot) -> Bool {
  claim result == fits(self, names, depot)

  incoming = @customer_count(names)
  capacity = @offers.get(depot) else return false
  match capacity {
    :unlimited => true
    :at_most(limit) => incoming == 0 or @load(depot) + incoming <= limit
  }
}

// Gives all of the codes to the depot, or returns false and changes nothing.
pub fn Plan.transfer(edit self, names: [PostalCode], depot: Depot) -> Bool {
  claim is_safe_change(old self, self)
  claim result or identical(self, old self)
  claim result == can_take(old self, names, depot)
  claim if result and customers_in(old self, names) > 0 { is_within_capacity(self, depot) }
  claim if every name in names { (old self).depot_of(name) is none } {
    lowers_no_load(old self, self)
  }

  // The named codes end up with the depot, and every other code keeps its own.
  claim every name: PostalCode {
    @depot_of(name) == if result and names.has(name) { depot } else { (old self).depot_of(name) }
  }

  if @has_override(names) or not @may_hold(names, depot) or not @has_room(names, depot) {
    return false
  }

  spec before = self
  for at, name in names {
    invariant identical(@offers, before.offers) and identical(@overridden, before.overridden)
    invariant every other: PostalCode {
      @codes.get(other)?.customers == before.codes.get(other)?.customers
    }

    invariant every other: PostalCode {
      @depot_of(other) == if names[..at].has(other) { depot } else { before.depot_of(other) }
    }

    invariant every other: Depot { other == depot or @load(other) <= before.load(other) }
    invariant if every taken in names { before.depot_of(taken) is none } {
      every other: Depot { @load(other) >= before.load(other) }
    }

    invariant @load(depot)
      <= before.load(depot) + names[..at].sum(done => before.codes[done].customers.size)

    @assign(name, depot)
  }

  prove @load(depot) <= before.load(depot) + before.customer_count(names)
  true
}

// Why a code can't be given to a depot, even by hand.
pub table Refusal | text: Str {
  not_listed      | "the code isn't in the list of neighbors"
  not_offered     | "the depot doesn't offer the trade"
  one_depot       | "the code's customers all belong to another depot"
}

// The first reason that applies, or none if the depot may have the code.
pub spec fn refusal_of(plan: Plan, name: PostalCode, depot: Depot) -> Refusal? {
  code = plan.codes.get(name) else return :not_listed
  if not plan.offers.has(depot) { return :not_offered }
  if awards.is_lawful(code.customers, plan.offers, depot) { none } else { :one_depot }
}

// Gives the code to the depot for good, whatever its capacity, or says why not and changes nothing.
pub fn Plan.override(edit self, name: PostalCode, depot: Depot) -> Refusal? {
  proved require not @overridden.has(name)
  claim result == refusal_of(old self, name, depot) and has_same_facts(old self, self)
  claim every other: PostalCode {
    if other == name and result is none {
      @overridden.get(other) == depot
    } else {
      @overridden.get(other) == (old @overridden).get(other)
        and @depot_of(other) == (old self).depot_of(other)
    }
  }

  if not @codes.has(name) { return :not_listed }
  if not @offers.has(depot) { return :not_offered }
  if not @may_hold([name], depot) { return :one_depot }
  @assign(name, depot)
  @overridden[name] = depot
  none
}

fn Plan.assign(edit self, name: PostalCode, depot: Depot) {
  proved require @codes.get(name) is some(held) and awards.is_lawful(held.customers, @offers, depot)
  proved require not @overridden.has(name)
  claim identical(@offers, old @offers) and identical(@overridden, old @overridden)
  claim every other: PostalCode {
    @codes.get(other)?.customers == (old @codes).get(other)?.customers
  }

  claim every other: PostalCode {
    @depot_of(other) == if other == name { depot } else { (old self).depot_of(other) }
  }

  claim every other: Depot { other == depot or @load(other) <= (old self).load(other) }
  claim every other: Depot {
    (other != depot and (old self).depot_of(name) == other)
      or @load(other) >= (old self).load(other)
  }

  claim @load(depot) <= (old self).load(depot) + (old @codes)[name].customers.size

  edit code = @codes[name]
  if code.depot is some(giver) { @loads.get_or_insert(giver, 0) -= code.customers.size }
  @loads.get_or_insert(depot, 0) += code.customers.size
  code.depot = depot
}
