// The rows of each report. Their names and headers are in report_kinds.stet.
import ./awards
import ./changes
import ./conversion { Conversion }
import ./depots { Offers }
import ./drawing { Placed }
import ./plan { Code }
import ./report_kinds { Kind, Report }
import ./summary

pub fn every_report(conversions: [Conversion]) -> List<Report> {
  var files = conversions.map(assignment_table)
  files.push(change_list(conversions))
  files.push(exception_list(conversions))
  files.push(pocket_list(conversions))
  files.push(code_list(conversions))
  files.push(load_list(conversions))
  if conversions.any(each => each.gaps is not none) { files.push(gap_list(conversions)) }
  files
}

// The new software imports this, so it has just the codes that have a depot.
fn assignment_table(converted: Conversion) -> Report {
  report_kinds.table_for(converted.trade).write((edit out) => {
    for name in converted.plan.codes.keys().sorted() {
      if converted.plan.depot_of(name) is some(depot) { out.write_row([name, depot]) }
    }
  })
}

fn change_list(conversions: [Conversion]) -> Report {
  Kind.changes.write((edit out) => {
    for converted in conversions {
      for placed in changes.list_changes(converted.customers, converted.plan) {
        after = changes.depot_after(placed, converted.plan)
        out.write_row([
          converted.trade.name,
          placed.customer.id,
          placed.customer.code else "",
          if placed.customer.has_contract { "yes" } else { "no" },
          changes.outcome(placed.today, after).name,
          placed.today.join(" | "),
          after else "",
        ])
      }
    }
  })
}

fn exception_list(conversions: [Conversion]) -> Report {
  Kind.exceptions.write((edit out) => {
    for converted in conversions {
      for placed in changes.list_exceptions(converted.customers, converted.plan) {
        out.write_row([
          converted.trade.name,
          placed.customer.id,
          placed.customer.code else "",
          placed.today.join(" | "),
          changes.why_uncovered(placed, converted.plan).text,
        ])
      }
    }
  })
}

fn pocket_list(conversions: [Conversion]) -> Report {
  Kind.pockets.write((edit out) => {
    for converted in conversions {
      for ruling in converted.rulings {
        out.write_row([
          converted.trade.name,
          ruling.pocket.codes.join(" | "),
          "{ruling.pocket.customer_count}",
          ruling.pocket.depot,
          if ruling.verdict is :move_to(taker) { taker } else { "" },
          if ruling.verdict is :leave(obstacle) { obstacle.text } else { "" },
        ])
      }
    }
  })
}

fn gap_list(conversions: [Conversion]) -> Report {
  Kind.gaps.write((edit out) => {
    for converted in conversions {
      gaps = converted.gaps else continue
      for name in gaps.keys().sorted() {
        code = converted.plan.codes[name]
        out.write_row([
          converted.trade.name,
          name,
          "{gaps[name].gap_size}",
          "{code.customers.size}",
          code.depot else "",
          if gaps[name].left_because is some(obstacle) { obstacle.text } else { "" },
        ])
      }
    }
  })
}

// Shows the counts behind each award, and the codes that got no depot.
fn code_list(conversions: [Conversion]) -> Report {
  Kind.codes.write((edit out) => {
    for converted in conversions {
      moved = Set.of(converted.moves().flat_map(ruling => ruling.pocket.codes))
      for name in converted.plan.codes.keys().sorted() {
        code = converted.plan.codes[name]
        out.write_row([
          converted.trade.name,
          name,
          code.depot else "",
          if converted.plan.overridden.has(name) {
            "override"
          } else if moved.has(name) {
            "pocket repair"
          } else if converted.was_filled(name) {
            "filled from neighbors"
          } else {
            award_basis(code, converted.plan.offers)
          },
          "{code.customers.size}",
          describe_counts(code.customers),
        ])
      }
    }
  })
}

fn award_basis(code: Code, offers: Offers) -> Str {
  depot = code.depot else {
    if code.customers.is_empty() { return "no customers" }
    is_outside = code.customers.all(placed => placed.today.is_empty())
    return if is_outside { "outside every shape" } else { "trade not offered" }
  }

  if code.customers.is_empty() { return "location" }
  if awards.is_tied(code.customers, offers, depot) { return "tie" }
  if awards.serves_all(code.customers, depot) { "all served customers" } else { "most customers" }
}

// Returns text such as "East 3 | West 2".
fn describe_counts(customers: [Placed]) -> Text {
  serving = Set.of(customers.flat_map(placed => placed.today)).keys().sorted_by(depots.sort_key)
  serving.map(depot => "{depot} {awards.served_count(customers, depot)}").join(" | ")
}

fn load_list(conversions: [Conversion]) -> Report {
  Kind.loads.write((edit out) => {
    for converted in conversions {
      for balance in summary.balances(converted) {
        out.write_row([
          converted.trade.name,
          balance.depot,
          "{balance.today}",
          "{balance.gained}",
          "{balance.lost}",
          "{balance.after()}",
          match balance.capacity {
            some(:at_most(limit)) => "{limit}"
            some(:unlimited) => ""
            none => "not offered"
          },
        ])
      }
    }
  })
}
