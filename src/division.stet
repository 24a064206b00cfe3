// Shares out what the supplier owes on one ground among the deductions that cite it, and spreads a
// billback over the invoices that it covers.
//
// References play no part here. That's why a shortage can't be accepted again under a new one.
import json { Json }
import sql { Row }
import ./values { Money, Total }

// What has happened to a deduction, apart from the evidence. On one of its invoices, a billback is
// a deduction of what it uses there, which may be nothing.
pub data Withheld { amount: Total, recovered: Total = 0, written_off: Total = 0 }
  where written_off <= amount - recovered

// What the retailer still has. That includes what was written off: if evidence for it turns up
// later, the retailer has had that money, and can't have it again by another deduction.
pub fn Withheld.kept(self) -> Total { @amount - @recovered }

pub data Parts is Json, Row { accepted: Total, recovered: Total, written_off: Total, open: Total }

// What the evidence still supports once credits and earlier deductions have had their share.
spec fn left_for(owed: Money, credited: Money, earlier: [Withheld]) -> Money {
  max(owed - credited - earlier.sum(each => each.amount - each.recovered), 0)
}

spec fn is_divided(withheld: Withheld, parts: Parts, supported: Money) -> Bool {
  parts.accepted + parts.recovered + parts.written_off + parts.open == withheld.amount
    and parts.recovered == withheld.recovered
    and parts.written_off == withheld.written_off
    and parts.accepted <= supported
    and (parts.open == 0 or parts.accepted == supported)
}

fn Withheld.divide(self, supported: Total) -> Parts {
  unsettled = @kept() - @written_off
  accepted = min(supported, unsettled)
  Parts { accepted, recovered: @recovered, written_off: @written_off, open: unsettled - accepted }
}

// `deductions` are in the order that they were entered, so a new one never disturbs the others.
pub fn divide(owed: Total, credited: Total, deductions: [Withheld]) -> List<Parts> {
  claim result.size == deductions.size
  claim every at in 0..deductions.size {
    is_divided(deductions[at], result[at], left_for(owed, credited, deductions[..at]))
  }

  // The harm: however many deductions there are, the supplier never concedes more than it owes.
  claim result.sum(parts => parts.accepted) <= max(owed - credited, 0)

  var left: Total = max(owed - credited, 0), divided = List<Parts>()
  for at, withheld in deductions {
    invariant divided.size == at and left == left_for(owed, credited, deductions[..at])
    invariant divided.sum(parts => parts.accepted) + left <= max(owed - credited, 0)

    divided.push(withheld.divide(left))
    left -= min(left, withheld.kept())
  }

  divided
}

// What is available on one invoice to a billback that was entered after those deductions.
pub fn left_after(owed: Total, credited: Total, earlier: [Withheld]) -> Total {
  claim result == left_for(owed, credited, earlier)

  max(owed - credited - earlier.sum(each => Money(each.kept())), 0)
}

// How many of the deductions it takes to leave nothing, or none if all of them leave something.
pub fn count_to_use_up(owed: Total, credited: Total, deductions: [Withheld]) -> Size? {
  claim (result is none) == (left_for(owed, credited, deductions) > 0)
  claim if result is some(count) {
    count <= deductions.size
      and left_for(owed, credited, deductions[..count]) == 0
      and (count == 0 or left_for(owed, credited, deductions[..count - 1]) > 0)
  }

  var left: Total = max(owed - credited, 0)
  if left == 0 { return 0 }
  for at, withheld in deductions {
    if withheld.kept() >= left { return at + 1 }
    left -= withheld.kept()
  }

  none
}

// Takes what it can from each in turn, until it has what's wanted. It never adds them up, since
// many large invoices have more than a Money can hold.
pub fn take_in_order(wanted: Total, available: [Total]) -> List<Total> {
  claim result.size == available.size
  claim every at in 0..available.size {
    result[at] == min(available[at], max(wanted - available[..at].sum(each => Money(each)), 0))
  }

  claim result.sum(each => Money(each)) == min(wanted, available.sum(each => Money(each)))

  var rest = wanted, taken = List<Total>()
  for at, left in available {
    invariant taken.size == at and rest == max(wanted - available[..at].sum(each => Money(each)), 0)
    invariant taken.sum(each => Money(each)) + rest == wanted

    here = min(left, rest)
    taken.push(here)
    rest -= here
  }

  taken
}

pub data Spread { parts: Parts, used: List<Total> }

// `available` has what is left on each of a billback's invoices, in the order that it uses them.
pub fn spread(billback: Withheld, available: [Total]) -> Spread {
  spec kept = billback.amount - billback.recovered
  claim is_divided(billback, result.parts, available.sum(each => Money(each)))
  claim result.used.size == available.size
  claim every at in 0..available.size {
    result.used[at] == min(available[at], max(kept - available[..at].sum(each => Money(each)), 0))
  }

  // The harm: money is accepted that no invoice gives up, so that it can be accepted again.
  claim result.parts.accepted <= result.used.sum(each => Money(each))

  // The other harm: a later deduction is denied support that the retailer hasn't had.
  claim result.used.sum(each => Money(each)) <= kept

  used = take_in_order(billback.kept(), available)
  Spread { parts: billback.divide(used.sum(each => Money(each))), used }
}
