// The rules for one postal code in one trade. Each function takes that code's customers.
import ./depots { Depot, Offers }
import ./drawing { Placed }

pub fn served_count(customers: [Placed], depot: Depot) -> Size {
  customers.count(placed => placed.today.has(depot))
}

fn contract_count(customers: [Placed], depot: Depot) -> Size {
  customers.count(placed => placed.customer.has_contract and placed.today.has(depot))
}

// How many of these customers are served today, but not by the depot.
pub fn transfer_count(customers: [Placed], depot: Depot) -> Size {
  customers.count(placed => not placed.today.is_empty() and not placed.today.has(depot))
}

// Whether the depot serves every customer here that anyone serves.
pub fn serves_all(customers: [Placed], depot: Depot) -> Bool {
  customers.all(placed => placed.today.is_empty() or placed.today.has(depot))
}

// The depots that serve a customer here and offer the trade.
fn contenders(customers: [Placed], offers: Offers) -> Set<Depot> {
  claim every depot: Depot {
    result.has(depot) == (offers.has(depot) and served_count(customers, depot) > 0)
  }

  var found = Set<Depot>()
  for at, placed in customers {
    invariant every depot: Depot {
      found.has(depot) == (offers.has(depot) and served_count(customers[..at], depot) > 0)
    }

    found.extend(placed.today.filter(depot => offers.has(depot)))
  }

  found
}

// The counts give the code to the depot that serves the most of these customers, of those that
// offer the trade. They give it to nobody only if none of those serves any.
pub spec fn is_award(customers: [Placed], offers: Offers, awarded: Depot?) -> Bool {
  depot = awarded else return every rival, _ in offers { votes(customers, rival) == 0 }
  offers.has(depot)
    and votes(customers, depot) > 0
    and every rival, _ in offers { rival == depot or beats(customers, depot, rival) }
}

// A tie goes to the depot with more customers under contract, and then to the first by name.
spec fn beats(customers: [Placed], depot: Depot, rival: Depot) -> Bool {
  lead = votes(customers, depot) - votes(customers, rival)
  contract_lead = contract_votes(customers, depot) - contract_votes(customers, rival)
  if lead != 0 { return lead > 0 }
  if contract_lead != 0 { return contract_lead > 0 }
  depots.sort_key(depot) < depots.sort_key(rival)
}

// The claims count for themselves, so that a slip in the code's counting can't hide in them.
spec fn votes(customers: [Placed], depot: Depot) -> Int {
  customers.count(placed => placed.today.has(depot))
}

spec fn contract_votes(customers: [Placed], depot: Depot) -> Int {
  customers.count(placed => placed.customer.has_contract and placed.today.has(depot))
}

pub spec fn transfers(customers: [Placed], depot: Depot) -> Int {
  customers.count(placed => placed.today.size > 0 and not placed.today.has(depot))
}

pub fn winner(customers: [Placed], offers: Offers) -> Depot? {
  claim is_award(customers, offers, result)
  claim if result is some(depot) { is_lawful(customers, offers, depot) }

  best = try contenders(customers, offers).keys().min_by(depot => {
    (-served_count(customers, depot), -contract_count(customers, depot), depots.sort_key(depot))
  })

  prove every rival, _ in offers {
    if all_belong_to(customers, rival) { all_belong_to(customers, best) }
  } by {
    only_all_can_match_all(customers, rival, best)
  }

  best
}

// Whether another depot that offers the trade serves just as many customers here.
pub fn is_tied(customers: [Placed], offers: Offers, depot: Depot) -> Bool {
  count = served_count(customers, depot)
  contenders(customers, offers)
    .any(rival => rival != depot and served_count(customers, rival) == count)
}

// The depot offers the trade. And if the customers all belong to a depot that offers it, then they
// all belong to this one.
pub spec fn is_lawful(customers: [Placed], offers: Offers, depot: Depot) -> Bool {
  offers.has(depot) and every rival, _ in offers {
    if all_belong_to(customers, rival) { all_belong_to(customers, depot) }
  }
}

// A customer who's outside every shape belongs to nobody, and is left out.
pub spec fn all_belong_to(customers: [Placed], depot: Depot) -> Bool {
  every placed in customers { placed.today.is_empty() or placed.today.has(depot) }
}

// Whether the depot may be given this code.
pub fn may_hold(customers: [Placed], offers: Offers, depot: Depot) -> Bool {
  claim result == is_lawful(customers, offers, depot)

  offers.has(depot)
    and (serves_all(customers, depot) or not offers.any((rival, _) => serves_all(customers, rival)))
}

// If one depot serves everyone, another can match its count only by serving everyone too.
proof fn only_all_can_match_all(customers: [Placed], whole: Depot, other: Depot) {
  claim if all_belong_to(customers, whole) {
    served_count(customers, other) <= served_count(customers, whole)
      and (all_belong_to(customers, other)
        or served_count(customers, other) < served_count(customers, whole))
  }

  if customers.size > 0 {
    only_all_can_match_all(customers[..customers.size - 1], whole, other)
  }
}
