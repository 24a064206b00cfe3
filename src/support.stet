// Works out what the evidence shows that the supplier owes on each ground, before any credits or
// deductions are counted against it.
import json { Json }
import ./values { Code, Day, FeeRate, Money, Price, Total, Units, UnitsOrNone }

// What one or more signed receipts say of one product.
pub data Arrival { delivered_on: Day, units: Size }

// One product on an invoice. It has no arrivals only if the invoice has no receipts.
pub data Item { sku: Code, units: Units, unit_price: Price, arrivals: List<Arrival> = [] }

pub data Shipment {
  shipped_on: Day,
  deliver_by: Day?,
  late_fee_percent: FeeRate,
  items: List<Item>,
}

// A promotion's rate for each unit of some products. Both of its dates are included.
pub data Deal { starts_on: Day, ends_on: Day, rates: Map<Code, Price> }

pub type Finding =
  | no_receipt
  | not_on_invoice
  | delivered_in_full
  | delivered_short
  | unknown_promotion
  | shipped_outside_dates
  | no_qualifying_units
  | qualifies
  | no_delivery_date
  | delivered_on_time
  | delivered_late

pub Finding is Json

// `units` are the ones that are missing, that qualify or that were late.
pub data Support { finding: Finding, units: Int = 0, owed: Total = 0 }

// ## Shortages

spec fn signed_for(item: Item) -> Int { item.arrivals.sum(arrival => arrival.units) }

// Only a receipt can show that something is missing.
spec fn shown_missing(item: Item) -> Int {
  if item.arrivals.is_empty() { 0 } else { max(item.units - signed_for(item), 0) }
}

spec fn shortage_finding(item: Item) -> Finding {
  if item.arrivals.is_empty() { return :no_receipt }
  if signed_for(item) < item.units { :delivered_short } else { :delivered_in_full }
}

fn Item.missing(self) -> UnitsOrNone {
  claim result == shown_missing(self) and result <= @units

  if @arrivals.is_empty() { return 0 }
  max(@units - @arrivals.sum(arrival => arrival.units), 0)
}

pub fn for_shortage(shipment: Shipment, sku: Code) -> Support {
  claim match shipment.items.first_where(item => item.sku == sku) {
    some(item) => result.units == shown_missing(item)
      and result.owed == item.unit_price * shown_missing(item)
      and result.finding == shortage_finding(item)
    none => result == Support { finding: :not_on_invoice }
  }

  // The harm: paying for goods that were signed for.
  claim if shipment.items.all(item => item.sku != sku or signed_for(item) >= item.units) {
    result.owed == 0
  }

  item = shipment.items.first_where(item => item.sku == sku)
    else return Support { finding: :not_on_invoice }
  if item.arrivals.is_empty() { return Support { finding: :no_receipt } }

  units = item.missing()
  if units == 0 { return Support { finding: :delivered_in_full } }
  Support { finding: :delivered_short, units, owed: item.unit_price * units }
}

// ## Promotions

spec fn allowance_earned(item: Item, deal: Deal) -> Money {
  (deal.rates.get(item.sku) else 0) * (item.units - shown_missing(item))
}

spec fn units_promoted(item: Item, deal: Deal) -> Int {
  if deal.rates.get(item.sku) is none { 0 } else { item.units - shown_missing(item) }
}

spec fn promotion_finding(shipment: Shipment, agreed: Deal?) -> Finding {
  deal = agreed else return :unknown_promotion
  if not (deal.starts_on <= shipment.shipped_on <= deal.ends_on) { return :shipped_outside_dates }
  if shipment.items.any(item => units_promoted(item, deal) > 0) {
    :qualifies
  } else {
    :no_qualifying_units
  }
}

// A unit that never arrived doesn't qualify, since its whole price is owed as a shortage.
fn Deal.qualifying_units(self, item: Item) -> UnitsOrNone {
  claim result == units_promoted(item, self)

  if @rates.has(item.sku) { item.units - item.missing() } else { 0 }
}

fn Deal.earned_by(self, item: Item) -> Total {
  claim result == allowance_earned(item, self)

  per_unit = @rates.get(item.sku) else return 0
  per_unit * @qualifying_units(item)
}

// `agreed` is none if sales staff have entered no such promotion.
pub fn for_promotion(shipment: Shipment, agreed: Deal?) -> Support {
  claim result.finding == promotion_finding(shipment, agreed)
  claim if agreed is some(deal) and deal.starts_on <= shipment.shipped_on <= deal.ends_on {
    result.units == shipment.items.sum(item => units_promoted(item, deal))
      and result.owed == shipment.items.sum(item => allowance_earned(item, deal))
  } else {
    result.units == 0 and result.owed == 0
  }

  // The harm: paying for a promotion that none of the invoice's products were in.
  claim if agreed is some(deal) and shipment.items.all(item => not deal.rates.has(item.sku)) {
    result.owed == 0
  }

  deal = agreed else return Support { finding: :unknown_promotion }
  if shipment.shipped_on < deal.starts_on or shipment.shipped_on > deal.ends_on {
    return Support { finding: :shipped_outside_dates }
  }

  units = shipment.items.sum(item => deal.qualifying_units(item))
  Support {
    finding: if units == 0 { :no_qualifying_units } else { :qualifies },
    units,
    owed: shipment.items.sum(item => deal.earned_by(item)),
  }
}

// ## Late delivery

spec fn signed_for_by(item: Item, due: Day) -> Int {
  item.arrivals.sum(arrival => if arrival.delivered_on <= due { arrival.units } else { 0 })
}

// The invoiced units that have been signed for, less those that had been by the day they were due.
spec fn shown_late(item: Item, due: Day) -> Int {
  min(signed_for(item), item.units) - min(signed_for_by(item, due), item.units)
}

spec fn lateness_finding(shipment: Shipment) -> Finding {
  due = shipment.deliver_by else return :no_delivery_date
  if not shipment.items.any(item => item.arrivals.size > 0) { return :no_receipt }
  if shipment.items.any(item => shown_late(item, due) > 0) {
    :delivered_late
  } else {
    :delivered_on_time
  }
}

// Whether `fee` is that percentage of `worth`, rounded down to the cent.
spec fn is_share(fee: Money, percent: FeeRate, worth: Money) -> Bool {
  fee.units * 100_00 <= worth.units * percent.units < (fee.units + 1) * 100_00
}

// Units beyond those that were invoiced don't count, and the ones that came on time count first.
fn Item.late_units(self, deliver_by: Day) -> UnitsOrNone {
  claim result == shown_late(self, deliver_by)
  claim if @arrivals.all(arrival => arrival.delivered_on <= deliver_by) { result == 0 }

  late = @arrivals.sum(arrival => if arrival.delivered_on > deliver_by { arrival.units } else { 0 })
  on_time =
    @arrivals.sum(arrival => if arrival.delivered_on > deliver_by { 0 } else { arrival.units })
  min(late, max(@units - on_time, 0))
}

pub fn for_late_delivery(shipment: Shipment) -> Support {
  claim result.finding == lateness_finding(shipment)
  claim result.units == match shipment.deliver_by {
    some(due) => shipment.items.sum(item => shown_late(item, due))
    none => 0
  }

  claim match shipment.deliver_by {
    some(due) => is_share(
      result.owed,
      shipment.late_fee_percent,
      shipment.items.sum(item => item.unit_price * shown_late(item, due)),
    )
    none => result.owed == 0
  }

  // The harm: paying a fee on goods that never came, or on more than were invoiced.
  claim result.owed.units * 100_00
    <= shipment.late_fee_percent.units
      * shipment.items.sum(item => item.unit_price * min(signed_for(item), item.units)).units

  // The harm: paying a fee when no receipt is dated after the day that the goods were due.
  claim if result.owed > 0 {
    shipment.deliver_by is some(due)
      and shipment.items.any(item => { item.arrivals.any(arrival => arrival.delivered_on > due) })
  }

  deliver_by = shipment.deliver_by else return Support { finding: :no_delivery_date }
  if shipment.items.all(item => item.arrivals.is_empty()) {
    return Support { finding: :no_receipt }
  }

  units = shipment.items.sum(item => item.late_units(deliver_by))
  if units == 0 { return Support { finding: :delivered_on_time } }

  worth = shipment.items.sum(item => item.unit_price * item.late_units(deliver_by))
  prove every item in shipment.items {
    item.unit_price * item.late_units(deliver_by)
      <= item.unit_price * min(signed_for(item), item.units)
  }

  prove worth <= shipment.items.sum(item => item.unit_price * min(signed_for(item), item.units))

  fee = worth.mul_div(shipment.late_fee_percent.units, 100_00, :down)
    else panic("a fee is at most the worth of the goods")
  Support { finding: :delivered_late, units, owed: fee }
}

// ## The grounds together

// The harm: telling a retailer that a unit is missing, and also that it came late or earned an
// allowance, and so paying for it on two grounds.
pub proof fn missing_units_count_once(item: Item, due: Day, deal: Deal) {
  claim item.missing() + item.late_units(due) <= item.units
  claim item.missing() + deal.qualifying_units(item) <= item.units
}
