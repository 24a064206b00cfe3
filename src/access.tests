import keys
import server/access_test { Customer }
import server/request_search
import server/scenarios
import ./office {
  Office, admin, created, february_deal, hire, late, tea_short, test_keys, with_server,
}

with scenarios
with Keys, keys.KeyChecks = test_keys()

const analyst_writes: Str = "/deductions/* /billbacks /memo-repayments /settlements/* /filings/* "
  + "/invoices/:invoice_id/credits /credits/*"

const sales_writes: Str = "/retailers/* /promotions/*"

const shipping_writes: Str =
  "/invoices /invoices/:id/void /invoices/:invoice_id/receipts /receipts/*"

fn writes_except(allowed: Str) -> Text { "POST PUT PATCH DELETE /* except {allowed}" }

// A retailer with one of each kind of entry.
fn set_up_trade(name: Str) -> Customer {
  office = Office {
    analyst: hire("{name} ann", "analyst"),
    sales: hire("{name} sam", "sales"),
    shipping: hire("{name} shay", "shipping"),
  }

  terms = json.object()
    .put("name", name)
    .put("dispute_window_days", 30)
    .put("late_fee_percent", 3)
    .finish()
  retailer = created(office.sales.post("/retailers", terms))
  _ = office.sales.put("/retailers/{retailer}", terms)
  _ = created(office.agree("FEB", retailer: retailer))

  invoice = office.ship(name)
  _ = created(office.receive(invoice, "POD-1", tea: 98, on: "2027-02-16"))
  for ground in [tea_short, february_deal, late] {
    _ = created(office.credit(invoice, "CM-1", ground, 1))
    id = created(office.deduct(invoice, "D-1", ground, 30, dispute_by: "2027-04-01"))
    _ = created(office.file(id))
    _ = created(office.repay(id, "R-1", 2))
    _ = created(office.repay(id, "R-2", 1, include_accepted: true))
    _ = created(office.write_off(id, "W-1", 1))
    _ = created(office.write_off(id, "W-2", 1, include_accepted: false))
  }

  expect office.repay_memo("D-1", name, 25, note: "a cheque").status() == 201

  // Other deductions have no list of invoices. Without this example, the search takes minutes a run
  // to look for one that has.
  billback = created(office.bill_back(name, 30, dispute_by: "2027-04-01"))
  expect office.analyst.get("/deductions/{billback}/invoices").status() == 200

  // These have nothing that would stop them from being voided.
  office.void(:deduction, created(office.deduct(invoice, "D-2", late, 1)))
  office.void(:invoice, office.ship("{name} 2"))

  Customer {
    people: [office.analyst, office.sales, office.shipping],
    staff: [admin()],
    staff_only: ["/accounts/*"],
    refused: [
      (office.analyst, writes_except(analyst_writes)),
      (office.sales, writes_except(sales_writes)),
      (office.shipping, writes_except(shipping_writes)),
      (admin(), writes_except("/accounts/*")),
    ],
  }
}

// This finds each route by itself, including any that are added later.
test "each role is refused every write but its own" {
  set_time_limit(5m)
  access_test.run(with_server, set_up_trade, [:shared("/*")])
}

test "no sequence of requests breaks a rule or gets a 500" (seed: request_search.Seed) {
  set_time_limit(5m)
  request_search.run(with_server, seed, set_up_trade)
}
