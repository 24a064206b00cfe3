import keys
import server/scenarios
import ./office { created, invoice_body, is_invalid, is_refused, test_keys, with_office }

with scenarios
with Keys, keys.KeyChecks = test_keys()

test "an invoice is kept with its lines and the retailer's late fee" {
  with_office(office => {
    id = created(office.shipping.post("/invoices", invoice_body("inv-1")))
    shown = office.analyst.get("/invoices/{id}")
    expect shown.text_at("number") == "INV-1" and shown.json_at("late_fee_percent") == "3.00"
    expect shown.json_at("lines.1") == `{"sku":"TEA","units":100,"unit_price":2.50}`
    expect shown.int_at("audit.entered_by") == 4
    expect office.analyst.get("/invoices?retailer_id=1&number=inv-1").int_at("items.0.id") == id
    expect office.analyst.get("/invoices?number=inv-2").int_at("items.size") == 0
  })
}

test "an invoice's number is used once, until it's voided" {
  with_office(office => {
    id = office.ship("INV-1")
    expect is_refused(office.shipping.post("/invoices", invoice_body(" inv-1")), 409, "duplicate")
    expect office.shipping.post("/invoices/{id}/void", "").status() == 204
    expect office.analyst.get("/invoices/{id}").int_at("audit.voided_by") == 4
    expect office.ship("INV-1") != id
  })
}

test "an invoice that makes no sense is refused" {
  with_office(office => {
    for (from, to, field) in [
      ("JAM", "tea", "lines"),
      ("2.50", "2.505", "lines[0].unit_price"),
      ("100", "0", "lines[0].units"),
      ("2027-02-10", "2027-03-03", "shipped_on"),
      ("2027-02-10", "0000-02-10", "shipped_on"),
    ] {
      expect is_invalid(
        office.shipping.post("/invoices", invoice_body("A").replace(from, to)),
        field,
      )
    }

    unknown = invoice_body("A").replace(`"retailer_id":1`, `"retailer_id":9`)
    expect office.shipping.post("/invoices", unknown).status() == 404
  })
}
