import ./samples { placed, unlimited }

test "the depot with the most customers wins, and a shared customer counts for each" {
  expect winner([placed("A", has_contract: true), placed("B"), placed("B")], unlimited("AB")) == "B"
  expect winner([placed("A"), placed("BC"), placed("C")], unlimited("ABC")) == "C"
}

test "a tie goes by contracts, and then by name" {
  expect winner([placed("A"), placed("B", has_contract: true)], unlimited("AB")) == "B"
  expect winner([placed("B"), placed("A")], unlimited("BA")) == "A"
}

test "the first by name is first in the alphabet, whatever its case or accents" {
  expect winner([placed("W"), placed("e")], unlimited("We")) == "e"
  expect winner([placed("W"), placed("É")], unlimited("WÉ")) == "É"
}

test "a depot that doesn't offer the trade can't win" {
  expect winner([placed("A"), placed("A"), placed("B")], unlimited("B")) == "B"
  expect winner([placed("A")], unlimited("B")) is none
}

test "nobody wins a code in which nobody is served" {
  expect winner([placed("")], unlimited("A")) is none
  expect winner([], unlimited("A")) is none
}

test "a code whose customers all belong to one depot can't go to another" {
  offers = unlimited("ABC")
  expect not may_hold([placed("A"), placed("AB"), placed("")], offers, "B")
  expect may_hold([placed("AB")], offers, each("A", "B"))
  expect not may_hold([placed("AB")], offers, "C")
  expect may_hold([placed("A"), placed("B")], offers, "C")
  expect not may_hold([placed("A"), placed("B")], offers, "D")
}
