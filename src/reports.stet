// The text of each output file.
import csv
import ./conversion { Conversion }

pub data Report { name: Text, text: Text }

pub fn every_report(conversions: [Conversion]) -> List<Report> {
  conversions.map(each => Report { name: "{each.trade}.csv", text: assignment_table(each) })
}

// The new software imports this, so it has just the codes that have a depot, spelled exactly.
fn assignment_table(converted: Conversion) -> Text {
  var out = csv.Writer.for_programs(',')
  out.write_row(["postal_code", "depot"])
  for name in converted.plan.codes.keys().sorted() {
    if converted.plan.depot_of(name) is some(depot) { out.write_row([name, depot]) }
  }

  out.take_text()
}
