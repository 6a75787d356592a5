import ./samples { placed, unlimited }

expect outcome(["A"], "A") == :kept
expect outcome(["A", "B"], "B") == :settled
expect outcome(["A", "B"], "C") == :transferred
expect outcome([], "A") == :gained
expect outcome(["A"], none) == :lost
expect outcome([], none) == :outside

test "everyone who isn't simply kept is listed" {
  customers = [placed("A", "1"), placed("AB", "1"), placed("C", "1"), placed("", "1"), placed("A")]
  expect list_changes(customers, Plan(customers, ["1"], unlimited("ABC"))) == customers[1..]
}

test "a customer under contract who has no depot is an exception, with the cause" {
  customers = [
    placed("A", none, has_contract: true),
    placed("A", "9", has_contract: true),
    placed("", "1", has_contract: true),
    placed("X", "2", has_contract: true),
    placed("X", "2"),
    placed("A", "3", has_contract: true),
    placed("", "3", has_contract: true),
  ]
  in_force = Plan(customers, ["1", "2", "3"], unlimited("A"))
  named = list_exceptions(customers, in_force)
  expect named == customers[..4]
  expect named.map(each => why_uncovered(each, in_force))
    == [Cause.no_code, :not_listed, :not_drawn, :not_offered]
}
