fn accepted(owed: Total, credited: Total, deductions: [Withheld]) -> List<Money> {
  divide(owed, credited, deductions).map(parts => parts.accepted)
}

test "what the evidence doesn't support is open" {
  expect divide(40, 0, [Withheld { amount: 100, recovered: 25.50, written_off: 4.50 }])
    == [Parts { accepted: 40, recovered: 25.50, written_off: 4.50, open: 30 }]
}

test "deductions are served in order until nothing is owed" {
  same = Withheld { amount: 30 }
  expect accepted(50, 0, [same, same, same]) == [30, 20, 0]
  expect accepted(50, 0, []).is_empty()
}

test "credits come first, even if they're more than was owed" {
  expect accepted(50, 20, [Withheld { amount: 50 }]) == [30]
  expect accepted(50, 70, [Withheld { amount: 50 }]) == [0]
}

test "money that was written off has paid for the shortage, and money that was repaid hasn't" {
  again = Withheld { amount: 50 }
  expect accepted(50, 0, [Withheld { amount: 50, written_off: 50 }, again]) == [0, 0]
  expect accepted(50, 0, [Withheld { amount: 50, recovered: 50 }, again]) == [0, 50]
}
