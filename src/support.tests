import time { Date }

fn code(text: Str) -> Code { Code.read(text) else panic("that's a code") }

fn february(day: Int) -> Day { Date.of(2027, 2, day) else panic("that's a date") }

// 100 units of TEA at 2.50, which left on the 10th and were due on the 15th. Each delivery is a day
// and a number of units.
fn tea(deliveries: [(Int, UnitsOrNone)]) -> Shipment {
  arrivals = deliveries.map(((day, units)) => Arrival { delivered_on: february(day), units })
  Shipment {
    shipped_on: february(10),
    deliver_by: february(15),
    late_fee_percent: 3,
    items: [Item { sku: code("TEA"), units: 100, unit_price: 2.50, arrivals }],
  }
}

fn deal(first: Int, last: Int, sku: Str = "TEA") -> Deal {
  Deal {
    starts_on: february(first),
    ends_on: february(last),
    rates: Map.of_pairs([(code(sku), 0.20)]),
  }
}

test "a shortage is what the receipts together leave out" {
  expect for_shortage(tea([(12, 60), (13, 30)]), code("TEA"))
    == Support { finding: :delivered_short, units: 10, owed: 25 }
  expect for_shortage(tea([(12, 0)]), code("TEA")).owed == 250
  expect for_shortage(tea([(12, each(100, 120))]), code("TEA"))
    == Support { finding: :delivered_in_full }
}

test "nothing is short without a receipt, or if it wasn't invoiced" {
  expect for_shortage(tea([]), code("TEA")) == Support { finding: :no_receipt }
  expect for_shortage(tea([(12, 0)]), code("JAM")) == Support { finding: :not_on_invoice }
}

test "a promotion includes its first and last days" {
  expect for_promotion(tea([]), each(deal(10, 20), deal(1, 10), deal(10, 10)))
    == Support { finding: :qualifies, units: 100, owed: 20 }
  expect for_promotion(tea([(12, 100)]), each(deal(11, 20), deal(1, 9)))
    == Support { finding: :shipped_outside_dates }
}

test "only the promoted units that weren't lost qualify" {
  expect for_promotion(tea([(12, 90)]), deal(1, 20))
    == Support { finding: :qualifies, units: 90, owed: 18 }
  expect for_promotion(tea([(12, 120)]), deal(1, 20)).units == 100
  expect for_promotion(tea([]), deal(1, 20, "JAM")) == Support { finding: :no_qualifying_units }
  expect for_promotion(tea([]), none) == Support { finding: :unknown_promotion }
}

test "a late fee is a share of what came late, rounded down" {
  expect for_late_delivery(tea([(16, 33), (15, 60)]))
    == Support { finding: :delivered_late, units: 33, owed: 2.47 }
  expect for_late_delivery(tea([(16, 500)])).owed == 7.50
}

test "there's no fee for goods on time, for extra goods or without a date" {
  expect for_late_delivery(tea([(15, 100), (20, 5)])) == Support { finding: :delivered_on_time }
  expect for_late_delivery(tea([])) == Support { finding: :no_receipt }
  expect for_late_delivery(Shipment { ..tea([(20, 100)]), deliver_by: none })
    == Support { finding: :no_delivery_date }
}

test "a late fee is rounded once for the invoice, and not for each product" {
  late = Arrival { delivered_on: february(16), units: 1 }
  items =
    ["TEA", "JAM"].map(sku => Item { sku: code(sku), units: 1, unit_price: 2.50, arrivals: [late] })
  expect for_late_delivery(Shipment { ..tea([]), items }).owed == 0.15
}
