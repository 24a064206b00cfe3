import json
import keys
import server/db
import server/scenarios
import server/test_db
import ./matters
import ./office { Office, created, late, tea_short, test_keys, under, with_office }
import ./values { Money }

with scenarios
with Keys, keys.KeyChecks = test_keys()

// A request is stopped if it takes long over one statement's rows. That needs more rows than a
// scene has time for, so this allows a result about as large as one promotion below.
fn owed_in_small_results(invoice: Int) -> List<Money> {
  var database = test_db.of_scene()
  database.set_max_result_bytes(10_000)
  with db.Db = database {
    db.snapshot(tx => matters.from_evidence(edit tx, [invoice])).map(each => Money(each.owed))
  }
}

test "no statement's result grows with an invoice's receipts" {
  with_office(office => {
    invoice = office.ship()
    for n in 0..90 {
      _ = created(office.receive(invoice, "POD-{n}", tea: 1, jam: 0, on: "2027-02-{10 + n % 9}"))
    }

    for ground in [tea_short, late] { _ = created(office.deduct(invoice, "D", ground, 1)) }
    expect owed_in_small_results(invoice) == [25, 2.25]
  })
}

data Line is json.Json { sku: Text, allowance_per_unit: Money }

fn agree_on_50_products(office: Office, code: Str) {
  lines = List.filled_by(50, n => Line {
    sku: if n == 0 { "TEA" } else { "{n}" },
    allowance_per_unit: 0.20,
  })

  body = json.object()
    .put("retailer_id", 1)
    .put("code", code)
    .put("starts_on", "2027-02-01")
    .put("ends_on", "2027-02-28")
    .put("lines", lines)
  _ = created(office.sales.post("/promotions", body.finish()))
}

test "no statement's result has the lines of all the promotions that an invoice cites" {
  with_office(office => {
    invoice = office.ship()
    for n in 0..10 {
      agree_on_50_products(office, "P-{n}")
      _ = created(office.deduct(invoice, "D", under("P-{n}"), 1))
    }

    expect owed_in_small_results(invoice) == List.filled(10, Money(20))
  })
}
