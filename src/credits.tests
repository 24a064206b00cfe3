import keys
import server/scenarios
import ./office {
  created, hire_office, is_invalid, is_refused, jam_short, late, tea_short, test_keys, under,
  with_office, with_upgrade,
}

with scenarios
with Keys, keys.KeyChecks = test_keys()

test "what was credited can't be deducted too, whichever is entered first" {
  with_office(office => {
    invoice = office.ship()
    _ = created(office.receive(invoice, "POD-1", tea: 90, jam: 30))
    first = created(office.credit(invoice, "CM-1", tea_short, 10))
    tea = created(office.deduct(invoice, "D-1", tea_short, 25))
    jam = created(office.deduct(invoice, "D-1", jam_short, 50))
    expect office.parts(tea) == (15, 0, 0, 10)

    _ = created(office.credit(invoice, "CM-2", tea_short, 20))
    expect office.parts(tea) == (0, 0, 0, 25) and office.parts(jam) == (50, 0, 0, 0)

    office.void(:credit, first)
    expect office.parts(tea) == (5, 0, 0, 20)
    expect office.sales.get("/invoices/{invoice}/credits").int_at("items.size") == 2
  })
}

test "a credit is entered once, for a product that was invoiced" {
  with_office(office => {
    invoice = office.ship()
    _ = created(office.credit(invoice, "CM-1", late, 10))
    expect is_refused(office.credit(invoice, "cm-1", late, 10), 409, "duplicate")
    oil_short = `{"reason":"shortage","sku":"OIL"}`
    expect is_invalid(office.credit(invoice, "CM-2", oil_short, 10), "ground.sku")
    expect office.try_void(:invoice, invoice).status() == 409
  })
}

test "a promotion's credit needs the code of one that stands, for the invoice's retailer" {
  with_office(office => {
    other = office.add_retailer("ValueCo")
    _ = created(office.agree("THEIRS", retailer: other))
    promotion = created(office.agree("Q4"))
    invoice = office.ship()
    for code in ["Q44", "THEIRS"] {
      expect is_invalid(office.credit(invoice, "CM-1", under(code), 20), "ground.promotion_code")
    }

    _ = created(office.credit(invoice, "CM-1", under(" q4 "), 20))
    id = created(office.deduct(invoice, "D-1", under("Q4"), 20))
    expect office.parts(id) == (0, 0, 0, 20)

    // The credit outlasts its promotion, and counts again when that code is entered again.
    office.void(:promotion, promotion)
    expect is_invalid(office.credit(invoice, "CM-2", under("Q4"), 20), "ground.promotion_code")
    _ = created(office.agree("Q4", allowance: 0.30))
    expect office.parts(id) == (10, 0, 0, 10)
  })
}

const saved_credit: Sql = """
  insert into retailer (name, dispute_window_days, late_fee_percent) values ('BigMart', 30, 0);
  insert into invoice (retailer_id, number, shipped_on, late_fee_percent, entered_by)
  values (1, 'INV-1', '2027-02-10', 0, 1);
  insert into invoice_line values (1, 'TEA', 100, 2.50);
  insert into credit (invoice_id, reference, reason, promotion_code, amount, issued_on, entered_by)
  values (1, 'CM-1', 'promotion', 'Q44', 15, '2027-02-18', 1)
  """

test "a credit that was saved with no promotion stays, counts once there is one, and can be voided" {
  with_upgrade(:before_invoice_and_credit_checks, saved_credit, () => {
    office = hire_office()
    _ = created(office.agree("Q44"))
    id = created(office.deduct(1, "D-1", under("Q44"), 20))
    expect office.parts(id) == (5, 0, 0, 15)
    office.void(:credit, 1)
    expect office.parts(id) == (20, 0, 0, 0)
  })
}
