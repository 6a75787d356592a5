import ./samples { placed, unlimited }

test "each code is awarded by its own customers" {
  customers = [
    placed("A", "1"),
    placed("B", "2"),
    placed("B", "1"),
    placed("B", "1"),
    placed("A", "3"),
    placed("", "4"),
    placed("A"),
  ]
  plan = Plan(customers, ["2", "5"], unlimited("AB"))
  expect plan.codes.keys().sorted() == ["1", "2", "3", "4", "5"]
  expect plan.depot_of("1") == "B" and plan.depot_of("2") == "B" and plan.depot_of("3") == "A"
  expect plan.depot_of(each("4", "5", "6")) is none
}
