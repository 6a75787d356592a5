// The text of each output file.
import csv
import ./awards
import ./changes
import ./conversion { Conversion }
import ./depots { Offers }
import ./drawing { Placed }
import ./plan { Code }
import ./summary

pub data Report { name: Text, text: Text }

pub fn every_report(conversions: [Conversion]) -> List<Report> {
  var files =
    conversions.map(each => Report { name: "{each.trade}.csv", text: assignment_table(each) })
  files.push(Report { name: "changes.csv", text: change_list(conversions) })
  files.push(Report { name: "exceptions.csv", text: exception_list(conversions) })
  files.push(Report { name: "pockets.csv", text: pocket_list(conversions) })
  files.push(Report { name: "codes.csv", text: code_list(conversions) })
  files.push(Report { name: "loads.csv", text: load_list(conversions) })
  if conversions.any(each => each.gaps is not none) { files.push(gap_report(conversions)) }
  files
}

// Only a run with --fill-gaps writes this one.
pub fn gap_report(conversions: [Conversion]) -> Report {
  Report { name: "gaps.csv", text: gap_list(conversions) }
}

// The new software imports this, so it has just the codes that have a depot, spelled exactly.
fn assignment_table(converted: Conversion) -> Text {
  var out = csv.Writer.for_programs(',')
  out.write_row(["postal_code", "depot"])
  for name in converted.plan.codes.keys().sorted() {
    if converted.plan.depot_of(name) is some(depot) { out.write_row([name, depot]) }
  }

  out.take_text()
}

// Writes a list that people will open in a spreadsheet, where no cell may run as a formula.
fn spreadsheet(header: [Text], add_rows: fn(edit csv.Writer)) -> Text {
  var out = csv.Writer.for_people(',')
  out.write_row(header)
  add_rows(edit out)
  "\u{feff}{out.take_text()}"  // Without this mark, Excel garbles accented letters.
}

fn change_list(conversions: [Conversion]) -> Text {
  spreadsheet(
    ["trade", "customer", "postal_code", "contract", "change", "from", "to"],
    (edit out) => {
      for converted in conversions {
        for placed in changes.list_changes(converted.customers, converted.plan) {
          after = changes.depot_after(placed, converted.plan)
          out.write_row([
            converted.trade.name,
            placed.customer.id,
            placed.customer.code else "",
            if placed.customer.has_contract { "yes" } else { "no" },
            changes.outcome(placed.today, after).name,
            placed.today.join(" | "),
            after else "",
          ])
        }
      }
    },
  )
}

fn exception_list(conversions: [Conversion]) -> Text {
  spreadsheet(["trade", "customer", "postal_code", "served_today_by", "cause"], (edit out) => {
    for converted in conversions {
      for placed in changes.list_exceptions(converted.customers, converted.plan) {
        out.write_row([
          converted.trade.name,
          placed.customer.id,
          placed.customer.code else "",
          placed.today.join(" | "),
          changes.why_uncovered(placed, converted.plan).text,
        ])
      }
    }
  })
}

fn pocket_list(conversions: [Conversion]) -> Text {
  header: List<Text> = ["trade", "postal_codes", "customers", "depot", "moved_to", "stays_because"]
  spreadsheet(header, (edit out) => {
    for converted in conversions {
      for ruling in converted.rulings {
        out.write_row([
          converted.trade.name,
          ruling.pocket.codes.join(" | "),
          "{ruling.pocket.customer_count}",
          ruling.pocket.depot,
          if ruling.verdict is :move_to(taker) { taker } else { "" },
          if ruling.verdict is :leave(obstacle) { obstacle.text } else { "" },
        ])
      }
    }
  })
}

fn gap_list(conversions: [Conversion]) -> Text {
  header: List<Text> = ["trade", "postal_code", "gap_size", "customers", "depot", "left_because"]
  spreadsheet(header, (edit out) => {
    for converted in conversions {
      gaps = converted.gaps else continue
      for name in gaps.keys().sorted() {
        code = converted.plan.codes[name]
        out.write_row([
          converted.trade.name,
          name,
          "{gaps[name].gap_size}",
          "{code.customers.size}",
          code.depot else "",
          if gaps[name].left_because is some(obstacle) { obstacle.text } else { "" },
        ])
      }
    }
  })
}

// Shows the counts behind each award, and the codes that got no depot.
fn code_list(conversions: [Conversion]) -> Text {
  spreadsheet(
    ["trade", "postal_code", "depot", "basis", "customers", "served_today"],
    (edit out) => {
      for converted in conversions {
        moved = Set.of(converted.moves().flat_map(ruling => ruling.pocket.codes))
        for name in converted.plan.codes.keys().sorted() {
          code = converted.plan.codes[name]
          out.write_row([
            converted.trade.name,
            name,
            code.depot else "",
            if converted.plan.overridden.has(name) {
              "override"
            } else if moved.has(name) {
              "pocket repair"
            } else if converted.was_filled(name) {
              "filled from neighbors"
            } else {
              award_basis(code, converted.plan.offers)
            },
            "{code.customers.size}",
            describe_counts(code.customers),
          ])
        }
      }
    },
  )
}

fn award_basis(code: Code, offers: Offers) -> Str {
  depot = code.depot else {
    if code.customers.is_empty() { return "no customers" }
    is_outside = code.customers.all(placed => placed.today.is_empty())
    return if is_outside { "outside every shape" } else { "trade not offered" }
  }

  if code.customers.is_empty() { return "location" }
  if awards.is_tied(code.customers, offers, depot) { return "tie" }
  if awards.serves_all(code.customers, depot) { "all served customers" } else { "most customers" }
}

// Returns text such as "East 3 | West 2".
fn describe_counts(customers: [Placed]) -> Text {
  serving = Set.of(customers.flat_map(placed => placed.today)).keys().sorted_by(depots.sort_key)
  serving.map(depot => "{depot} {awards.served_count(customers, depot)}").join(" | ")
}

fn load_list(conversions: [Conversion]) -> Text {
  spreadsheet(["trade", "depot", "today", "gained", "lost", "after", "capacity"], (edit out) => {
    for converted in conversions {
      for balance in summary.balances(converted) {
        out.write_row([
          converted.trade.name,
          balance.depot,
          "{balance.today}",
          "{balance.gained}",
          "{balance.lost}",
          "{balance.after()}",
          match balance.capacity {
            some(:at_most(limit)) => "{limit}"
            some(:unlimited) => ""
            none => "not offered"
          },
        ])
      }
    }
  })
}
