import ./samples { placed, unlimited }

test "each known code is awarded by its own customers" {
  customers = [
    placed("A", "1"),
    placed("B", "2"),
    placed("B", "1"),
    placed("B", "1"),
    placed("A", "3"),
    placed("", "4"),
    placed("A"),
    placed("A", "6"),
  ]
  plan = Plan(customers, ["1", "2", "3", "4", "5"], unlimited("AB"))
  expect plan.codes.keys().sorted() == ["1", "2", "3", "4", "5"]
  expect plan.depot_of("1") == "B" and plan.depot_of("2") == "B" and plan.depot_of("3") == "A"
  expect plan.depot_of(each("4", "5", "6")) is none
}

// A has 1 and 2, which are mixed, and 3, which isn't. B has 4. Nobody lives in 5.
fn plan_with_capacity(limit: Size) -> Plan {
  var offers = unlimited("A")
  offers["B"] = :at_most(limit)
  customers = [
    placed("A", "1"),
    placed("B", "1"),
    placed("A", "2"),
    placed("B", "2"),
    placed("A", "3"),
    placed("B", "4"),
  ]
  Plan(customers, ["1", "2", "3", "4", "5"], offers)
}

test "a transfer may fill a depot exactly" {
  var plan = plan_with_capacity(5)
  expect plan.transfer(["1", "2"], "B")
  expect plan.depot_of("1") == "B" and plan.depot_of("2") == "B"
  expect plan.load("A") == 1 and plan.load("B") == 5
}

test "a transfer is refused whole if it breaks a rule" {
  var plan = plan_with_capacity(4)
  expect not plan.transfer(["1", "2"], "B")
  expect not plan.transfer(["1", "3"], "B")
  expect not plan.transfer(["1"], "C")
  expect plan == plan_with_capacity(4)
}

test "a full depot can still take a code with no customers" {
  var plan = plan_with_capacity(0)
  expect plan.transfer(["5"], "B") and plan.depot_of("5") == "B"
}

test "an override ignores capacity, and moves the code's load" {
  var plan = plan_with_capacity(0)
  expect plan.override("1", "B") is none and plan.depot_of("1") == "B"
  expect plan.load("A") == 3 and plan.load("B") == 3
}

test "an override is refused for the first rule that it would break" {
  var plan = plan_with_capacity(9)
  expect plan.override("6", each("B", "C")) == :not_listed
  expect plan.override(each("1", "3", "5"), "C") == :not_offered
  expect plan.override("3", "B") == :one_depot
  expect plan == plan_with_capacity(9)
}

test "an overridden code can't be transferred, even if its award was the same" {
  var plan = plan_with_capacity(9)
  expect plan.override("1", "A") is none
  expect not plan.transfer(["1", "2"], "B")
  expect plan.depot_of("1") == "A" and plan.depot_of("2") == "A"
}
