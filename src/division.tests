fn accepted(owed: Total, credited: Total, deductions: [Withheld]) -> List<Money> {
  divide(owed, credited, deductions).map(parts => parts.accepted)
}

test "what the evidence doesn't support is open" {
  expect divide(40, 0, [Withheld { amount: 100, recovered: 25.50, written_off: 4.50 }])
    == [Parts { accepted: 40, recovered: 25.50, written_off: 4.50, open: 30 }]
}

test "deductions are served in order until nothing is owed" {
  same = Withheld { amount: 30 }
  expect accepted(50, 0, [same, same, same]) == [30, 20, 0]
  expect accepted(50, 0, []).is_empty()
}

test "credits come first, even if they're more than was owed" {
  expect accepted(50, 20, [Withheld { amount: 50 }]) == [30]
  expect accepted(50, 70, [Withheld { amount: 50 }]) == [0]
}

test "money that was written off has paid for the shortage, and money that was repaid hasn't" {
  again = Withheld { amount: 50 }
  expect accepted(50, 0, [Withheld { amount: 50, written_off: 50 }, again]) == [0, 0]
  expect accepted(50, 0, [Withheld { amount: 50, recovered: 50 }, again]) == [0, 50]
}

test "a billback gets what credits and earlier deductions leave, and never less than nothing" {
  expect left_after(20, 5, [Withheld { amount: 10, recovered: 4, written_off: 1 }]) == 9
  expect left_after(20, 25, []) == 0 and left_after(20, 0, [Withheld { amount: 30 }]) == 0
}

test "an allowance is used up by the first deduction that leaves none of it, or by credits" {
  (same, repaid) = (Withheld { amount: 10 }, Withheld { amount: 10, recovered: 10 })
  expect count_to_use_up(20, 0, [same, repaid, same, same]) == 3
  expect count_to_use_up(20, 0, [same, repaid]) is none and count_to_use_up(20, 25, [same]) == 0
}

test "each gives what it has in turn, until there's enough or nothing is left" {
  expect take_in_order(100, [75, 0, 40, 32]) == [75, 0, 25, 0]
  expect take_in_order(200, [75, 0, 40, 32]) == [75, 0, 40, 32]
  expect take_in_order(100, []).is_empty()
}

test "a billback uses its invoices in order, until it has what the retailer kept" {
  billback = spread(Withheld { amount: 40, recovered: 10, written_off: 25 }, [0, 20, 20, 20])
  expect billback.used == [0, 20, 10, 0]
  expect billback.parts == Parts { accepted: 5, recovered: 10, written_off: 25, open: 0 }
  expect spread(Withheld { amount: 40 }, []).parts.open == 40
}

test "a billback's invoices may have more on them than a Money can hold" {
  most: Total = 1_000_000_000_000_000
  expect spread(Withheld { amount: 40 }, List.filled(100, most)).parts.accepted == 40
}
