import ./samples { placed, unlimited }

expect outcome(["A"], "A") == :kept
expect outcome(["A", "B"], "B") == :settled
expect outcome(["A", "B"], "C") == :transferred
expect outcome([], "A") == :gained
expect outcome(["A"], none) == :lost
expect outcome([], none) == :outside

test "everyone who isn't simply kept is listed" {
  customers = [placed("A", "1"), placed("AB", "1"), placed("C", "1"), placed("", "1"), placed("A")]
  expect list_changes(customers, Plan(customers, [], unlimited("ABC"))) == customers[1..]
}

test "a customer under contract who has no depot is an exception, with the cause" {
  customers = [
    placed("A", none, has_contract: true),
    placed("", "1", has_contract: true),
    placed("X", "2", has_contract: true),
    placed("X", "2"),
    placed("A", "3", has_contract: true),
    placed("", "3", has_contract: true),
  ]
  named = list_exceptions(customers, Plan(customers, [], unlimited("A")))
  expect named == customers[..3]
  expect named.map(why_uncovered) == [Cause.no_code, :not_drawn, :not_offered]
}
