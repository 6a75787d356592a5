import ./samples { mistake_in }

fn read_rows(rows: Str) -> Depots { read("depot,trade,capacity\n{rows}") }

test "a depot offers just the trades that it's listed for" {
  depots = read_rows("North,plumbing,10\nNORTH,Heating,\nSouth,plumbing,0\nOld,,\n")
  expect depots.offers(:plumbing)
    == Map.of_pairs([("North", Capacity.at_most(10)), ("South", Capacity.at_most(0))])
  expect depots.offers(:heating) == Map.of_pairs([("North", Capacity.unlimited)])
  expect depots.offers(:electrical).is_empty()
  expect depots.find(" old") == "Old" and depots.find("West") is none
}

expect mistake_in(read_rows, "A,heating,1\na,heating,2") == "line 3: A is listed twice for heating"
expect mistake_in(read_rows, ",heating,1") == "line 2: depot is blank"
expect mistake_in(read_rows, "A,,1") == "line 2: there's a capacity, but the trade is blank"
expect mistake_in(read_rows, "A,roofs,1").starts_with("line 2: the trade is \"roofs\"")

test "a capacity is a whole number that isn't negative" {
  capacity = each("-1", "1.5", "many", "99999999999999999999")
  expect mistake_in(read_rows, "A,heating,{capacity}").starts_with("line 2: the capacity is")
}
