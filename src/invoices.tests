import keys
import tasks
import time { Date }
import server/scenarios { Reply }
import ./office {
  Office, created, hire_office, invoice_body, is_invalid, is_refused, late, tea_short, test_keys,
  with_office, with_upgrade,
}

with scenarios
with Keys, keys.KeyChecks = test_keys()

test "an invoice is kept with its lines and the retailer's late fee" {
  with_office(office => {
    id = created(office.try_ship(invoice_body("inv-1")))
    shown = office.analyst.get("/invoices/{id}")
    expect shown.text_at("number") == "INV-1" and shown.json_at("late_fee_percent") == "3.00"
    expect shown.json_at("lines.1") == `{"sku":"TEA","units":100,"unit_price":2.50}`
    expect shown.int_at("audit.entered_by") == 4
    expect office.analyst.get("/invoices?retailer_id=1&number=inv-1").int_at("items.0.id") == id
    expect office.analyst.get("/invoices?number=inv-2").int_at("items.size") == 0
  })
}

test "an invoice's number is used once, until it's voided" {
  with_office(office => {
    id = office.ship("INV-1")
    expect is_refused(office.try_ship(invoice_body(" inv-1")), 409, "duplicate")
    office.void(:invoice, id)
    expect office.analyst.get("/invoices/{id}").int_at("audit.voided_by") == 4
    expect office.ship("INV-1") != id
  })
}

test "an invoice that makes no sense is refused" {
  with_office(office => {
    for (from, to, field) in [
      ("JAM", "tea", "lines"),
      ("2.50", "2.505", "lines[0].unit_price"),
      ("100", "0", "lines[0].units"),
      ("2027-02-10", "2027-03-03", "shipped_on"),
      ("2027-02-10", "0000-02-10", "shipped_on"),
    ] {
      expect is_invalid(office.try_ship(invoice_body("A").replace(from, to)), field)
    }

    unknown = invoice_body("A").replace(`"retailer_id":1`, `"retailer_id":9`)
    expect office.try_ship(unknown).status() == 404
  })
}

// ## One number under two retailers

fn enter(office: Office, number: Str, retailer: Int) -> Reply {
  office.try_ship(invoice_body(number, retailer: retailer))
}

fn is_held_by(reply: Reply, retailer: Str) -> Bool {
  is_refused(reply, 409, "duplicate") and reply.text_at("error").contains(retailer)
}

test "a number that any retailer has is refused, until that invoice is void" {
  with_office(office => {
    corner_shop = office.add_retailer("CornerShop")
    id = office.ship("INV-7")
    expect is_held_by(enter(office, "inv-7", corner_shop), "BigMart")
    office.void(:invoice, id)
    _ = created(enter(office, "inv-7", corner_shop))
    expect is_held_by(enter(office, "INV-7", 1), "CornerShop")
  })
}

test "the refusal has the retailer's name just as it was entered" {
  name = each(`Müller & "Söhne" \ {retailers}`, "店".repeat(100)[..])
  with_office(office => {
    _ = created(enter(office, "INV-7", office.add_retailer(name)))
    expect is_held_by(enter(office, "INV-7", 1), name)
  })
}

test "of those who enter one number at once, one succeeds, and the other is told who has it" {
  second = each(1, 2)
  head_start = each(0us, 100us, 1ms, 3ms)
  with_office(office => {
    _ = office.add_retailer("CornerShop")
    replies = tasks.map_index(2, i => {
      if i == 0 { return enter(office, "INV-7", 1) }
      _ = tasks.sleep(head_start)
      enter(office, "INV-7", second)
    })

    expect replies.map(reply => reply.status()).sorted() == [201, 409]
    holder = office.analyst.get("/invoices").int_at("items.0.retailer_id")
    expect replies.any(
      reply => is_held_by(reply, if holder == 1 { "BigMart" } else { "CornerShop" })
    )
  })
}

const saved_twins: Sql = """
  insert into retailer (name, dispute_window_days, late_fee_percent)
  values ('BigMart', 30, 0), ('CornerShop', 30, 0), ('ValueCo', 30, 0);
  insert into invoice (retailer_id, number, shipped_on, late_fee_percent, entered_by)
  values (1, 'INV-8', '2027-02-10', 0, 1), (2, 'INV-8', '2027-02-10', 0, 1);
  insert into invoice_line
  values (1, 'TEA', 100, 2.50), (1, 'JAM', 40, 5), (2, 'TEA', 100, 2.50), (2, 'JAM', 40, 5)
  """

test "twins that were saved before go on working" {
  with_upgrade(:before_invoice_and_credit_checks, saved_twins, () => {
    office = hire_office()
    for invoice in [1, 2] {
      expect office.analyst.get("/invoices/{invoice}").text_at("number") == "INV-8"
      _ = created(office.receive(invoice, "POD-1", tea: 90))
      expect office.parts(created(office.deduct(invoice, "D-1", tea_short, 100))) == (25, 0, 0, 75)
    }

    expect is_held_by(enter(office, "INV-8", 3), "BigMart, CornerShop")
  })
}

test "a number that twins have is free only once both are void" {
  (first, second, name) = each((1, 2, "CornerShop"), (2, 1, "BigMart"))
  with_upgrade(:before_invoice_and_credit_checks, saved_twins, () => {
    office = hire_office()
    office.void(:invoice, first)
    for retailer in 1..=3 { expect is_held_by(enter(office, "INV-8", retailer), name) }
    office.void(:invoice, second)
    _ = created(enter(office, "INV-8", 3))
  })
}

// ## Due long before it was shipped

test "an invoice that was due over 90 days before it was shipped is refused" {
  with_office(office => {
    for day in ["2026-01-09", "2026-10-03"] {
      body = invoice_body("A", "2027-01-02", deliver_by: day)
      expect is_invalid(office.try_ship(body), "deliver_by")
    }

    expect office.shipping.get("/invoices").int_at("items.size") == 0
    _ = office.ship_tea("A", "2027-01-02", deliver_by: "2026-10-04")
  })
}

// These are drawn from the last two years, so that they span the ends of months and years.
type DaysAgo = Int where 0 <= it <= 730
type DaysOverdue = Int where -400 <= it <= 400

fn days_ago(days: Int) -> Text {
  "{Date.of(2027, 3, 1)?.plus_days(-days) else panic("that's a date")}"
}

test "any due date is taken, unless it's over 90 days before shipping" (
  shipped: DaysAgo,
  drawn: DaysOverdue,
) {
  with_office(office => {
    for at, overdue in [drawn, 90, 91] {
      due = days_ago(shipped + overdue)
      reply = office.try_ship(invoice_body("INV-{at}", days_ago(shipped), deliver_by: due))
      if overdue <= 90 { _ = created(reply) } else { expect is_invalid(reply, "deliver_by") }
    }
  })
}

const saved_overdue: Sql = """
  insert into retailer (name, dispute_window_days, late_fee_percent) values ('BigMart', 30, 3);
  insert into invoice (retailer_id, number, shipped_on, deliver_by, late_fee_percent, entered_by)
  values (1, 'OLD', '2027-01-02', '2026-01-09', 3, 1);
  insert into invoice_line values (1, 'TEA', 100, 2.50)
  """

test "a saved invoice with last year's date goes on working, as if due the day before it shipped" {
  with_upgrade(:before_cheque_totals_and_allowances, saved_overdue, () => {
    office = hire_office()
    expect office.analyst.get("/invoices/1").text_at("deliver_by") == "2026-01-09"

    for invoice in [1, office.ship_tea("NEW", "2027-01-02", deliver_by: "2027-01-01")] {
      _ = office.receive_tea(invoice, 100, on: "2027-01-02")
      expect office.parts(created(office.deduct(invoice, "D-1", late, 10))) == (7.50, 0, 0, 2.50)
    }
  })
}
