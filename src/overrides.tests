import ./samples { mistake_in }

fn read_rows(rows: Str) -> Overrides {
  known = depots.read("depot,trade,capacity\nNorth,plumbing,\nSouth,heating,\nOld,,\n")
  read("trade,postal_code,depot\n{rows}", known)
}

test "each trade has its own overrides, spelled as in the other files" {
  found = read_rows("plumbing,k1,north\n Heating ,K1,SOUTH\n,,\nplumbing,02,Old\n")
  expect found.in_trade(:plumbing) == Map.of_pairs([("K1", "North"), ("02", "Old")])
  expect found.in_trade(:heating) == Map.of_pairs([("K1", "South")])
  expect found.in_trade(:electrical).is_empty()
}

expect read_rows("") == Overrides {}

expect mistake_in(read_rows, ",01,North") == "line 2: trade is blank"
expect mistake_in(read_rows, "heating,\u{200b},North") == "line 2: postal_code is blank"
expect mistake_in(read_rows, "heating,01,") == "line 2: depot is blank"
expect mistake_in(read_rows, "roofs,01,North").starts_with("line 2: the trade is \"roofs\"")
expect mistake_in(read_rows, "heating,01,Zed") == "line 2: Zed isn't in the list of depots"

test "a code can't be listed twice for one trade, however it's spelled and whoever is to get it" {
  again = "heating,{each("K-1", "k\u{2011}1")},{each("South", "North")}"
  expect mistake_in(read_rows, "heating,K-1,South\n\n{again}")
    == "line 4: K-1 is listed twice for heating"
}
