import keys
import server/scenarios
import ./office {
  created, is_invalid, is_refused, test_keys, with_office, tea_short, jam_short, february_deal,
  late,
}
import ./values { Money }

with scenarios
with Keys, keys.KeyChecks = test_keys()

test "a deduction with no evidence is open until the retailer's deadline" {
  with_office(office => {
    id = created(office.deduct(office.ship(), "d-1", tea_short, 25))
    expect office.parts(id) == (0, 0, 0, 25)
    shown = office.sales.get("/deductions/{id}")
    expect shown.text_at("dispute_by") == "2027-03-22" and shown.json_at("ground") == tea_short
    expect office.sales.get("/deductions?invoice_id=1&reference=D-1").int_at("items.0.id") == id
  })
}

test "a reference is entered once for each ground, until it's voided" {
  with_office(office => {
    invoice = office.ship()
    for ground in [tea_short, jam_short, february_deal, late] {
      id = created(office.deduct(invoice, "D-1", ground, 25))
      expect is_refused(office.deduct(invoice, "d-1", ground, 30), 409, "duplicate")
      office.void(:deduction, id)
      _ = created(office.deduct(invoice, "D-1", ground, 30))
    }

    expect office.analyst.get("/deductions").int_at("items.size") == 4
    expect office.analyst.get("/deductions?include_void=true").int_at("items.size") == 8
    expect office.try_void(:invoice, invoice).status() == 409
  })
}

test "a deduction that makes no sense is refused" {
  with_office(office => {
    invoice = office.ship()
    for amount in [Money(0), -1, 1_000_000_000.01] {
      expect is_invalid(office.deduct(invoice, "D", late, amount), "amount")
    }

    for ground in [`{"reason":"shortage"}`, `{"reason":"late_delivery","sku":"TEA"}`] {
      expect is_invalid(office.deduct(invoice, "D", ground, 1), "ground")
    }

    expect is_invalid(office.deduct(invoice, "D", late, 1, on: "2027-02-09"), "deducted_on")
    expect is_invalid(office.deduct(invoice, "D", late, 1, on: "2027-03-03"), "deducted_on")
    expect is_invalid(office.deduct(invoice, "D", late, 1, dispute_by: "2027-02-19"), "dispute_by")
    expect office.deduct(invoice + 1, "D", late, 1).status() == 404
  })
}
