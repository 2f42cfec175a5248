fn listed(first: Penalty, last: Penalty, step: Step) -> Text {
  var texts = List<Text>(), next: Penalty? = first
  while next is some(penalty) {
    texts.push(penalty_text(penalty))
    next = Range { first, last, step }.after(penalty)
  }

  texts.join(" ")
}

test "a range has both its ends, if the steps land on the last" {
  expect listed(0, 0.3, 0.1) == "0 0.1 0.2 0.3"
  expect listed(0, 1, 0.4) == "0 0.4 0.8"
  expect listed(-10, 10, 10) == "-10 0 10"
  expect listed(5, 5, 1) == "5"
}

test "a step past the largest number ends the range" {
  largest = Penalty.units(Int.max_value())
  expect listed(1, largest, largest) == "1"
}
