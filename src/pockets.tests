// The maps are written as `samples.award` describes.
import ./samples { award }

// Repairs a row of codes. Returns each code's depot, or a dash if it has none, and the verdicts.
fn repair_row(
  row: Str,
  limits: [(Str, Int)] = [],
  max_transfers: Size = 10,
  by_hand: [(Str, Str)] = [],
) -> (Text, List<Verdict>) {
  var (repaired, neighbors) = award(row, limits: limits)
  for (code, depot) in by_hand { expect repaired.override(code, depot) is none }
  verdicts = repair(edit repaired, neighbors, max_transfers).map(ruling => ruling.verdict)
  (neighbors.codes().map(code => repaired.depot_of(code) else "-").join(""), verdicts)
}

test "a mixed pocket goes to its neighbor, if there's room for all of its customers" {
  expect repair_row("AAAAA BB AAB", [("B", 5)]) == ("ABB", [Verdict.move_to("B")])
  expect repair_row("AAAAA BB AAB", [("B", 4)]) == ("ABA", [Verdict.leave(:no_room)])
}

test "a pocket stays if a code's customers all belong to its depot" {
  expect repair_row("AAAAA BB A") == ("ABA", [Verdict.leave(:one_depot)])
  expect repair_row("AAAAA BB AAB A") == ("ABAA", [Verdict.leave(:one_depot)])
}

test "a code that two depots cover completely may go to either, but not to a third" {
  expect repair_row("AAAAA BB **").0 == "ABB"
  expect repair_row("AAAAA CC **").0 == "ACA"
}

test "a pocket that touches no main territory stays" {
  expect repair_row("AAAAA ? AAB") == ("A-A", [Verdict.leave(:no_neighbor)])
  expect repair_row("BBBBB AAAAA ? B AAB").0 == "BA-BA"
}

test "the depot that serves more of the pocket takes it, unless it's full" {
  expect repair_row("AAAAA B AAC C").0 == "ABCC"
  expect repair_row("AAAAA B AAC C", [("C", 3)]).0 == "ABBC"
}

test "the limit on transfers is for the whole pocket, and counts those that the award moved" {
  expect repair_row("AAAAAAAA BB AAB AAC", max_transfers: 5).0 == "ABBB"
  expect repair_row("AAAAAAAA BB AAB AAC", max_transfers: 4) == ("ABAA", [Verdict.leave(:too_many)])
}

test "a depot with room can't take a pocket if only a full one is within the limit" {
  expect repair_row("AAAAA B AAC C", [("C", 3)], max_transfers: 3).0 == "ABBC"
  expect repair_row("AAAAA B AAC C", [("C", 3)], max_transfers: 2).1 == [Verdict.leave(:no_room)]
  expect repair_row("AAAAA B AAC C", [("C", 3)], max_transfers: 1).1 == [Verdict.leave(:too_many)]
}

test "a move reconnects the pocket behind it, which then stays" {
  expect repair_row("BBBBBB AAB BBBA AAAAAA") == ("BBBA", [Verdict.move_to("B")])
}

test "a move frees room for a pocket that was refused" {
  (depots_after, verdicts) = repair_row("BBBBBB AAAAAA BBA ? CCC AAAC", [("A", 10)])
  expect depots_after == "BAA-CC" and verdicts == [Verdict.move_to("C"), :move_to("A")]
}

test "a pocket with an overridden code stays whole" {
  expect repair_row("AAAAAAA BB AAB AAB").0 == "ABBB"
  expect repair_row("AAAAAAA BB AAB AAB", by_hand: [(each("2", "3"), "A")])
    == ("ABAA", [Verdict.leave(:overridden)])
}

test "an overridden code comes before every other reason to stay" {
  row = each("AAAAA ? AAB", "AAAAA BB A", "AAAAA BB AAB")
  expect repair_row(row, [("B", 2)], each(0, 10), [("2", "A")]).1 == [Verdict.leave(:overridden)]
}

test "a move may reconnect an overridden code, which is then in no pocket" {
  expect repair_row("BBBBBB AAB AAB AAAAAA", by_hand: [("2", "B")])
    == ("BBBA", [Verdict.move_to("B")])
}
