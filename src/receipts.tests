import json
import keys
import server/scenarios
import ./office { created, is_invalid, is_refused, receipt_body, test_keys, with_office }

with scenarios
with Keys, keys.KeyChecks = test_keys()

test "a receipt is kept with its lines, and entered once" {
  with_office(office => {
    invoice = office.ship()
    id = created(office.receive(invoice, "POD-1", tea: 90))
    shown = office.analyst.get("/receipts/{id}")
    expect shown.json_at("lines") == `[{"sku":"JAM","units":40},{"sku":"TEA","units":90}]`
    expect shown.text_at("signed_by") == "R. Dock"
    expect is_refused(office.receive(invoice, "pod-1", tea: 90), 409, "duplicate")

    office.void(:receipt, id)
    _ = created(office.receive(invoice, "POD-1", tea: 95))
    expect office.analyst.get("/invoices/{invoice}/receipts").int_at("items.size") == 2
  })
}

test "a receipt has to match its invoice" {
  with_office(office => {
    invoice = office.ship()
    expect is_invalid(office.receive(invoice, "A", tea: 1, on: "2027-02-09"), "delivered_on")
    expect is_invalid(office.receive(invoice, "A", tea: 1, on: "2027-03-03"), "delivered_on")
    expect office.receive(invoice + 1, "A", tea: 1).status() == 404

    for skus in ["TEA", "TEA TEA", "TEA OIL", "TEA JAM OIL", "TEA JAM JAM"] {
      lines = skus.words().map(sku => json.object().put("sku", sku).put("units", 1).finish())
      body = receipt_body("A", "2027-02-12", "[{lines.join(",")}]")
      expect is_invalid(office.shipping.post("/invoices/{invoice}/receipts", body), "lines")
    }
  })
}

test "an invoice is voided only after its receipts, and then takes no more" {
  with_office(office => {
    invoice = office.ship()
    id = created(office.receive(invoice, "POD-1", tea: 90))
    expect office.try_void(:invoice, invoice).status() == 409
    office.void(:receipt, id)
    office.void(:invoice, invoice)
    expect is_refused(office.receive(invoice, "POD-2", tea: 90), 409, "void")
  })
}
