// The depot of each postal code, in one trade. Only this module can change a plan, so the claims on
// `Plan` hold for every table that's written.
import ./awards
import ./depots { Depot, Offers }
import ./drawing { Placed }
import ./postal_codes { PostalCode }

pub data Code { customers: List<Placed>, depot: Depot? }

pub type Plan { pub readonly offers: Offers, pub readonly codes: Map<PostalCode, Code> }
  // A code's depot offers the trade, and a code whose customers all belong to one depot is with it.
  claim every _, code in @codes {
    if code.depot is some(depot) { awards.is_lawful(code.customers, @offers, depot) }
  }
  // A code has a depot if any of its customers is served by one that offers the trade.
  claim every _, code in @codes {
    code.depot is not none
      or every depot, _ in @offers { awards.served_count(code.customers, depot) == 0 }
  }

// Awards each code by its counts. `known` may name codes that have no customers.
pub fn Plan.new(customers: [Placed], known: [PostalCode], take offers: Offers) -> Plan {
  claim result.offers == old offers
  claim every placed in customers {
    if placed.customer.code is some(name) { result.codes.has(name) }
  }

  claim every name, code in result.codes {
    code.customers == customers.filter(placed => placed.customer.code == name)
  }

  var codes = Map<PostalCode, Code>()
  for name, group in group_by_code(customers, known) {
    codes[name] = Code { customers: group, depot: awards.winner(group, offers) }
  }

  Plan { offers, codes }
}

fn group_by_code(customers: [Placed], known: [PostalCode]) -> Map<PostalCode, List<Placed>> {
  var groups = Map<PostalCode, List<Placed>>()
  for name in known { groups[name] = [] }
  for at, placed in customers {
    invariant every earlier in customers[..at] {
      if earlier.customer.code is some(name) { groups.has(name) }
    }

    invariant every name, group in groups {
      group == customers[..at].filter(earlier => earlier.customer.code == name)
    }

    if placed.customer.code is some(name) { groups.get_or_insert(name, []).push(placed) }
  }

  groups
}

pub fn Plan.depot_of(self, name: PostalCode) -> Depot? { (try @codes.get(name)).depot }
