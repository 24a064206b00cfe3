// Shares out what the supplier owes on one ground among the deductions that cite it.
//
// References play no part here. That's why a shortage can't be accepted again under a new one.
import json { Json }
import sql { Row }
import ./values { Amount, Money, Total }

// What has happened to a deduction, apart from the evidence.
pub data Withheld { amount: Amount, recovered: Total = 0, written_off: Total = 0 }
  where written_off <= amount - recovered

// What the retailer still has. That includes what was written off: if evidence for it turns up
// later, the retailer has had that money, and can't have it again by another deduction.
pub fn Withheld.kept(self) -> Total { @amount - @recovered }

pub data Parts is Json, Row { accepted: Total, recovered: Total, written_off: Total, open: Total }

// What the evidence still supports once credits and earlier deductions have had their share.
spec fn left_for(owed: Money, credited: Money, earlier: [Withheld]) -> Money {
  max(owed - credited - earlier.sum(each => each.amount - each.recovered), 0)
}

spec fn is_divided(withheld: Withheld, parts: Parts, supported: Money) -> Bool {
  parts.accepted + parts.recovered + parts.written_off + parts.open == withheld.amount
    and parts.recovered == withheld.recovered
    and parts.written_off == withheld.written_off
    and parts.accepted <= supported
    and (parts.open == 0 or parts.accepted == supported)
}

fn Withheld.divide(self, supported: Total) -> Parts {
  unsettled = @kept() - @written_off
  accepted = min(supported, unsettled)
  Parts { accepted, recovered: @recovered, written_off: @written_off, open: unsettled - accepted }
}

// `deductions` are in the order that they were entered, so a new one never disturbs the others.
pub fn divide(owed: Total, credited: Total, deductions: [Withheld]) -> List<Parts> {
  claim result.size == deductions.size
  claim every at in 0..deductions.size {
    is_divided(deductions[at], result[at], left_for(owed, credited, deductions[..at]))
  }

  // The harm: however many deductions there are, the supplier never concedes more than it owes.
  claim result.sum(parts => parts.accepted) <= max(owed - credited, 0)

  var left: Total = max(owed - credited, 0), divided = List<Parts>()
  for at, withheld in deductions {
    invariant divided.size == at and left == left_for(owed, credited, deductions[..at])
    invariant divided.sum(parts => parts.accepted) + left <= max(owed - credited, 0)

    divided.push(withheld.divide(left))
    left -= min(left, withheld.kept())
  }

  divided
}
