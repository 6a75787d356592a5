// A code with no customers in a trade would be a hole in a drawn territory, and could cut it in
// two. The codes' outlines aren't given, but customers in other trades show where such a code lies.
// They are its landmarks, and it's awarded by which of this trade's shapes they're in.
import ./awards
import ./customers { Customer }
import ./drawing { Drawing, Placed }
import ./plan { Plan }
import ./postal_codes { PostalCode }
import ./trades { Trade }

// Every customer in the code, whatever their trade, placed by this trade's shapes.
pub spec fn in_code(name: PostalCode, all: [Customer], drawn: Drawing, trade: Trade) -> [Placed] {
  all.filter(customer => customer.code == name).map(customer => drawn.place(customer, trade))
}

pub fn award_empty_codes(edit draft: Plan, all: [Customer], drawn: Drawing, trade: Trade) {
  proved require every _, code in draft.codes {
    not code.customers.is_empty() or code.depot is none
  }

  claim plan.is_safe_change(old draft, draft)

  // An empty code goes by its landmarks, and no other code is touched.
  claim every name, code in (old draft).codes {
    if code.customers.is_empty() {
      awards.is_award(in_code(name, all, drawn, trade), draft.offers, draft.depot_of(name))
    } else {
      draft.depot_of(name) == code.depot
    }
  }

  landmarks = find(draft, all, drawn, trade)
  for name, others in landmarks {
    invariant plan.is_safe_change(old draft, draft)
    invariant every other: PostalCode {
      if landmarks.get(other) is some(found) and not _rest.has(other) {
        awards.is_award(found, draft.offers, draft.depot_of(other))
      } else {
        draft.depot_of(other) == (old draft).depot_of(other)
      }
    }

    depot = awards.winner(others, draft.offers) else continue
    prove plan.can_take(draft, [name], depot)  // So the transfer is never refused.
    if not draft.transfer([name], depot) { panic("any depot in the trade may take an empty code") }
  }
}

fn find(
  draft: Plan,
  all: [Customer],
  drawn: Drawing,
  trade: Trade,
) -> Map<PostalCode, List<Placed>> {
  claim every name, _ in result {
    draft.codes.get(name) is some(code) and code.customers.is_empty()
  }

  claim every name, code in draft.codes {
    if code.customers.is_empty() {
      (result.get(name) else []) == in_code(name, all, drawn, trade)
    }
  }

  var landmarks = Map<PostalCode, List<Placed>>()
  for at, customer in all {
    invariant every name, _ in landmarks {
      draft.codes.get(name) is some(code) and code.customers.is_empty()
    }

    invariant every name, code in draft.codes {
      if code.customers.is_empty() {
        (landmarks.get(name) else []) == in_code(name, all[..at], drawn, trade)
      }
    }

    name = customer.code else continue
    if draft.codes.get(name) is some(code) and code.customers.is_empty() {
      landmarks.get_or_insert(name, []).push(drawn.place(customer, trade))
    }
  }

  landmarks
}
