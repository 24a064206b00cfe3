import keys
import tasks
import server/scenarios { Reply, move_clock }
import ./office {
  Office, created, hire, hire_office, is_invalid, is_refused, listed, money_at, references,
  test_keys, under, with_office, with_upgrade,
}
import ./values { Money }

with scenarios
with Keys, keys.KeyChecks = test_keys()

// ## The fourth quarter

const taken_on: Str = "2026-12-20"

fn agree(office: Office, code: Str, allowance: Money = 0.20) -> Int {
  created(office.agree(code, from: "2026-10-01", to: "2026-11-30", allowance: allowance))
}

// These are the invoices' ids, since they're entered latest first.
const invoice_d = 1
const invoice_c = 2
const invoice_b = 3

// Q4 allows 20.00 on each of B, C and D. A was shipped the day before it began.
fn with_quarter(scene: fn(Office)) {
  with_office(office => {
    _ = agree(office, "Q4")
    for (number, day) in [("D", "11-30"), ("C", "10-31"), ("B", "10-01"), ("A", "09-30")] {
      _ = office.ship_tea(number, "2026-{day}")
    }

    scene(office)
  })
}

fn bill_back(
  office: Office,
  reference: Str,
  amount: Money,
  code: Str = "Q4",
  from: Str = "2026-09-01",
  to: Str = "2026-12-15",
) -> Reply {
  office.bill_back(reference, amount, code, from, to, on: taken_on)
}

fn deduct(office: Office, invoice: Int, reference: Str, amount: Money, code: Str = "Q4") -> Int {
  created(office.deduct(invoice, reference, under(code), amount, on: taken_on))
}

// Each covered invoice's number, and what it's owed, has available and gives to this billback.
fn covered(office: Office, id: Int) -> List<(Text, Money, Money, Money)> {
  listed(office.sales, "/deductions/{id}/invoices?limit=3", (page, item) => {
    (
      page.text_at("{item}.number"),
      money_at(page, "{item}.owed"),
      money_at(page, "{item}.available"),
      money_at(page, "{item}.used"),
    )
  })
}

fn used(office: Office, id: Int) -> List<(Text, Money)> {
  covered(office, id).filter(each => each.3 > 0).map(each => (each.0, each.3))
}

// ## Entering one

test "a billback is a deduction that has a retailer and a period in place of an invoice" {
  with_quarter(office => {
    reply = bill_back(office, "bb", 100)
    for shown in [reply, office.sales.get("/deductions/{created(reply)}")] {
      expect shown.json_at("ground") == under("Q4") and shown.int_at("retailer_id") == 1
      expect shown.text_at("shipped_from") == "2026-09-01"
      expect shown.text_at("shipped_to") == "2026-12-15" and not shown.contains("invoice_id")
    }

    work = office.analyst.get("/work-list?retailer_id=1")
    expect work.text_at("items.0.reference") == "BB" and not work.contains("invoice_number")
    expect work.text_at("items.0.retailer") == "BigMart"
    expect work.text_at("items.0.dispute_by") == "2027-01-19"

    plain = office.sales.get("/deductions/{deduct(office, invoice_b, "D1", 5)}")
    expect plain.int_at("invoice_id") == invoice_b
    expect not plain.contains("retailer_id") and not plain.contains("shipped_")
  })
}

test "a billback that makes no sense is refused" {
  with_quarter(office => {
    backward = bill_back(office, "BB", 100, from: "2026-10-02", to: "2026-10-01")
    expect is_invalid(backward, "shipped_to")
    expect is_invalid(bill_back(office, "BB", 100, to: "2026-12-21"), "shipped_to")
    expect is_invalid(bill_back(office, "BB", 0), "amount")
    expect is_invalid(office.bill_back("BB", 100, on: "2027-03-03"), "deducted_on")
    expect is_invalid(office.bill_back("BB", 100, dispute_by: "2027-02-19"), "dispute_by")
    expect office.bill_back("BB", 100, retailer: 2).status() == 404
    expect bill_back(Office { ..office, analyst: office.sales }, "BB", 100).status() == 403

    _ = created(bill_back(office, "BB", 100, from: taken_on, to: taken_on))
    expect office.bill_back("BB", 100, dispute_by: "2027-02-20").text_at("dispute_by")
      == "2027-02-20"
  })
}

test "a billback's reference is entered once for a retailer, code and period, until it's voided" {
  with_quarter(office => {
    id = created(bill_back(office, "BB", 100))
    expect is_refused(bill_back(office, " bb ", 100), 409, "duplicate")
    _ = created(bill_back(office, " bb ", 100, from: "2026-09-02"))
    _ = created(bill_back(office, " bb ", 100, to: "2026-12-14"))
    _ = created(bill_back(office, " bb ", 100, code: "Q5"))
    other = office.add_retailer("ValueCo")
    _ = created(office.bill_back("BB", 100, "Q4", "2026-09-01", "2026-12-15", retailer: other))

    office.void(:deduction, id)
    _ = created(bill_back(office, "BB", 100))
  })
}

test "deductions of both kinds are listed by retailer and by promotion" {
  with_quarter(office => {
    other = office.add_retailer("ValueCo")
    _ = created(bill_back(office, "BB-5", 30, code: "Q5"))
    _ = deduct(office, invoice_c, "D-5", 20, code: "Q5")
    _ = deduct(office, invoice_c, "D-4", 20)
    _ = created(office.bill_back("THEIR-BB", 30, "Q5", retailer: other))
    _ = deduct(office, office.ship_tea("E", "2026-11-15", other), "THEIR-D", 20, code: "Q5")

    expect references(office.sales, "/deductions?retailer_id=1&promotion_code=q5")
      == ["BB-5", "D-5"]
    expect references(office.sales, "/deductions?retailer_id={other}") == ["THEIR-BB", "THEIR-D"]
    expect references(office.sales, "/deductions?promotion_code=Q4") == ["D-4"]
    expect references(office.sales, "/deductions?invoice_id={invoice_c}") == ["D-5", "D-4"]
    expect references(office.sales, "/deductions").size == 5
  })
}

// ## What supports it

test "a billback follows its invoices, their receipts and credits, and its promotion" {
  with_quarter(office => {
    id = created(bill_back(office, "BB", 100))
    expect office.parts(id) == (60, 0, 0, 40)
    _ = office.receive_tea(invoice_b, 90)
    expect office.parts(id) == (58, 0, 0, 42)
    _ = created(office.credit(invoice_c, "CM", under("Q4"), 25))
    expect office.parts(id) == (38, 0, 0, 62)
    expect office.letter(id).contains("We have already credited 20.00 of that allowance.")

    office.void(:invoice, invoice_d)
    expect office.parts(id) == (18, 0, 0, 82)
    _ = office.ship_tea("E", "2026-11-15")
    expect office.parts(id) == (38, 0, 0, 62)
    _ = office.ship_tea("F", "2026-12-01")
    _ = office.ship_tea("G", "2026-11-15", office.add_retailer("ValueCo"))
    expect office.parts(id) == (38, 0, 0, 62)

    office.void(:promotion, 1)
    expect office.parts(id) == (0, 0, 0, 100)
    _ = agree(office, "Q4", 0.30)
    expect office.parts(id) == (62, 0, 0, 38)
  })
}

test "billbacks and deductions get an allowance in the order that they were entered" {
  with_quarter(office => {
    first = deduct(office, invoice_b, "D1", 30)
    id = created(bill_back(office, "BB", 30))
    second = deduct(office, invoice_d, "D2", 20)
    expect [first, id, second].map(each => office.parts(each))
      == [(20, 0, 0, 10), (30, 0, 0, 0), (10, 0, 0, 10)]
    expect used(office, id) == [("C", 20), ("D", 10)]
    expect office.letter(second).contains("You have already withheld 10.00 for this, under BB.")
    expect not office.letter(first).contains("BB")

    // It's the deduction that keeps the invoice from being voided.
    expect office.try_void(:invoice, invoice_d).status() == 409

    office.void(:deduction, first)
    expect office.parts(id) == (30, 0, 0, 0) and office.parts(second) == (20, 0, 0, 0)
    expect used(office, id) == [("B", 20), ("C", 10)]
    expect references(office.sales, "/work-list").is_empty()
  })
}

test "what a billback repays, or used before it was voided, goes to the next" {
  with_quarter(office => {
    october = created(bill_back(office, "OCT", 50, from: "2026-10-01", to: "2026-10-31"))
    id = created(bill_back(office, "BB", 60))
    expect office.parts(october) == (40, 0, 0, 10) and office.parts(id) == (20, 0, 0, 40)
    expect office.letter(id)
      .contains("withheld 40.00 of that allowance.\nThat includes 40.00 under OCT.")

    repayment = created(office.repay(october, "R-1", 25, include_accepted: true))
    expect office.parts(october) == (25, 25, 0, 0) and office.parts(id) == (35, 0, 0, 25)
    expect office.try_void(:deduction, october).status() == 409

    office.void(:settlement, repayment)
    expect office.parts(october) == (40, 0, 0, 10) and office.parts(id) == (20, 0, 0, 40)

    for _ in 0..2 {
      office.void(:deduction, october)
      expect office.parts(id) == (60, 0, 0, 0)
    }
  })
}

test "a void billback frees just its own promotion's allowance, and voiding it again changes nothing" {
  with_office(office => {
    for code in ["Q4", "Q5"] { _ = agree(office, code) }
    _ = office.ship_tea("A")
    first = created(bill_back(office, "B1", 30, "Q4", "2026-10-01", "2026-11-30"))
    other = created(bill_back(office, "B2", 30, "Q5", "2026-10-01", "2026-11-30"))
    last = created(bill_back(office, "B3", 15, "Q4", "2026-10-01", "2026-11-30"))
    expect office.parts(last) == (0, 0, 0, 15)

    office.void(:deduction, first)
    audit = office.analyst.get("/deductions/{first}").json_at("audit")
    move_clock(1h)
    Office { ..office, analyst: hire("abe", "analyst") }.void(:deduction, first)
    expect office.analyst.get("/deductions/{first}").json_at("audit") == audit
    expect [first, other, last].map(id => office.parts(id))
      == [(20, 0, 0, 10), (20, 0, 0, 10), (15, 0, 0, 0)]
  })
}

test "voiding a void billback's repayment again changes nothing" {
  with_quarter(office => {
    first = created(bill_back(office, "B1", 100))
    second = created(bill_back(office, "B2", 50))
    repayment = created(office.repay(first, "R-1", 10))
    office.void(:settlement, repayment)
    office.void(:deduction, first)

    office.void(:settlement, repayment)
    expect office.parts(first) == (60, 0, 0, 40) and office.parts(second) == (50, 0, 0, 0)
  })
}

test "a billback that was written off uses support that turns up later" {
  with_quarter(office => {
    id = created(bill_back(office, "BB", 30, code: "Q5"))
    expect office.parts(id) == (0, 0, 0, 30)
    _ = created(office.write_off(id, "W-1", 30))
    _ = agree(office, "Q5")
    expect office.parts(id) == (0, 0, 30, 0) and used(office, id) == [("B", 20), ("C", 10)]

    expect office.parts(deduct(office, invoice_c, "D-5", 20, code: "Q5")) == (10, 0, 0, 10)
    expect office.parts(deduct(office, invoice_c, "D-4", 20)) == (20, 0, 0, 0)
  })
}

test "a deduction that a billback left open is accepted once the billback is entered again" {
  with_quarter(office => {
    id = created(bill_back(office, "BB", 40))
    early = deduct(office, invoice_b, "D1", 20)
    expect office.parts(early) == (0, 0, 0, 20)

    office.void(:deduction, id)
    expect office.parts(created(bill_back(office, "BB", 40))) == (40, 0, 0, 0)
    expect office.parts(early) == (20, 0, 0, 0)
  })
}

test "an allowance is accepted once when billbacks and a deduction are entered at once" {
  deduction_at = each(0..3)
  with_quarter(office => {
    ids = tasks.map_index(3, at => {
      if at == deduction_at { return deduct(office, invoice_b, "D1", 20) }
      created(bill_back(office, "BB-{at}", 60))
    })

    expect ids.sum(id => office.parts(id).0) == 60
  })
}

test "an allowance is used once when a credit, billbacks and an earlier invoice come at once" {
  turn = each(0..4)
  with_quarter(office => {
    _ = created(bill_back(office, "FIRST", 30))
    _ = tasks.map_index(4, at => match (at + turn) % 4 {
      0 => created(office.credit(invoice_b, "CM", under("Q4"), 5))
      1 => office.ship_tea("E", "2026-10-02")
      else => created(bill_back(office, "BB-{at}", 30))
    })

    expect listed(
      office.analyst,
      "/deductions",
      (page, item) => money_at(page, "{item}.parts.accepted"),
    ) == [30, 30, 15]
  })
}

test "new evidence reaches a billback through others, though it doesn't cover that invoice" {
  with_quarter(office => {
    ids = [("10-01", "10-31"), ("10-31", "11-30"), ("11-01", "11-30")].map(((from, to)) => {
      created(bill_back(office, "BB", 20, from: "2026-{from}", to: "2026-{to}"))
    })

    receipt = office.receive_tea(invoice_b, 90)
    expect used(office, ids[1]) == [("C", 18), ("D", 2)] and office.parts(ids[2]) == (18, 0, 0, 2)
    office.void(:receipt, receipt)
    expect used(office, ids[1]) == [("C", 20)] and office.parts(ids[2]) == (20, 0, 0, 0)
  })
}

test "a billback covers the invoices that are entered at the same moment" {
  with_quarter(office => {
    ids = tasks.map_index(5, at => {
      if at == 2 { return created(bill_back(office, "BB", 200)) }
      office.ship_tea("E-{at}", "2026-11-15")
    })

    expect office.parts(ids[2]) == (140, 0, 0, 60)
  })
}

// ## Showing the retailer

test "a billback lists its invoices, earliest shipped first and then as they were entered" {
  with_quarter(office => {
    id = created(bill_back(office, "BB", 100))
    expect covered(office, id)
      == [("A", 0, 0, 0), ("B", 20, 20, 20), ("C", 20, 20, 20), ("D", 20, 20, 20)]

    _ = office.receive_tea(invoice_b, 90)
    _ = created(office.credit(invoice_b, "CM", under("Q4"), 3))
    expect office.shipping.get("/deductions/{id}/invoices").json_at("items.1")
      == `{"invoice_id":3,"number":"B","shipped_on":"2026-10-01","units":90,`
        + `"owed":18.00,"available":15.00,"used":15.00}`

    for number in ["Z", "Y"] { _ = office.ship_tea(number, "2026-10-31") }
    _ = office.ship_tea("TOO LATE", "2026-12-16")
    office.void(:invoice, invoice_d)
    expect covered(office, id).map(each => each.0) == ["A", "B", "C", "Z", "Y"]
  })
}

test "only a billback that isn't void has a list of invoices" {
  with_quarter(office => {
    (plain, id) = (deduct(office, invoice_b, "D1", 5), created(bill_back(office, "BB", 100)))
    expect office.analyst.get("/deductions/{plain}/invoices").status() == 404
    expect office.analyst.get("/deductions/{id + 1}/invoices").status() == 404

    for each_id in [plain, id] { office.void(:deduction, each_id) }
    expect office.analyst.get("/deductions/{plain}/invoices").status() == 404
    expect is_refused(office.analyst.get("/deductions/{id}/invoices"), 409, "void")
    expect is_refused(office.analyst.get("/deductions/{id}/dispute"), 409, "void")
  })
}

test "a billback is disputed, filed for and settled like any other deduction" {
  with_quarter(office => {
    id = created(bill_back(office, "BB", 100))
    sent = office.letter(id)
    expect sent == """
      To: BigMart
      Dispute of deduction BB for shipments from 2026-09-01 to 2026-12-15

      On 2026-12-20 you withheld 100.00 for promotion Q4.
      It ran from 2026-10-01 to 2026-11-30.
      It covers 300 units on 3 invoices, for an allowance of 60.00.
      We have already credited 0.00 of that allowance.
      You have already withheld 0.00 of that allowance.

      We accept 60.00.
      Please repay 40.00.
      """
    expect office.analyst.get("/deductions/{id}/dispute").json_at("facts.support")
      == `{"invoices":3,"units":300,"owed":60.00,"credited":0.00,"withheld":0.00}`

    expect is_refused(office.file(id, on: "2027-01-20"), 409, "missed_deadline")
    expect office.file(id, on: "2027-01-19").text_at("letter") == sent
    _ = created(office.repay(id, "R-1", 10))
    _ = created(office.write_off(id, "W-1", 5))
    expect is_refused(office.write_off(id, "W-2", 25.01), 409, "more_than_open")
    expect office.parts(id) == (60, 10, 5, 25)
    expect references(office.sales, "/work-list?retailer_id=1&stage=filed") == ["BB"]
  })
}

test "a billback's letter names just the earlier billbacks that used its invoices' allowance" {
  with_quarter(office => {
    _ = agree(office, "Q5")
    _ = office.receive_tea(invoice_c, 100)
    _ = deduct(office, invoice_d, "D1", 7)
    _ = created(bill_back(office, "OTHER DEAL", 60, code: "Q5"))
    _ = created(bill_back(office, "ONLY B", 15))
    _ = created(bill_back(office, "B AND C", 8))
    id = created(bill_back(office, "BB", 100, from: "2026-10-02"))
    _ = created(bill_back(office, "LATER", 100))

    expect office.letter(id).lines()[5..] == [
      "It covers 200 units on 2 invoices, for an allowance of 40.00.",
      "We have already credited 0.00 of that allowance.",
      "You have already withheld 10.00 of that allowance.",
      "That includes 3.00 under B AND C.",
      "",
      "We accept 30.00.",
      "Please repay 70.00.",
    ]
  })
}

test "a billback with no promotion and no invoices has a letter that says so" {
  with_office(office => {
    id = created(bill_back(office, "BB", 30))
    expect covered(office, id).is_empty()
    expect office.letter(id).lines()[4..6] == [
      "We have no record of agreeing that promotion.",
      "It covers 0 units on 0 invoices, for an allowance of 0.00.",
    ]
  })
}

// ## Data from before billbacks

const saved_quarter: Sql = """
  insert into retailer (name, dispute_window_days, late_fee_percent) values ('BigMart', 30, 0);
  insert into promotion (retailer_id, code, starts_on, ends_on, entered_by)
  values (1, 'Q4', '2026-10-01', '2026-11-30', 1);
  insert into promotion_line values (1, 'TEA', 0.20);
  insert into invoice (retailer_id, number, shipped_on, late_fee_percent, entered_by)
  select 1, 'INV-' || n, '2026-10-15', 0, 1 from generate_series(1, 2000) n;
  insert into invoice_line select id, 'TEA', 100, 2.50 from invoice;
  insert into deduction (invoice_id, reference, reason, promotion_code, amount, deducted_on,
    dispute_by, accepted, recovered, written_off, open, entered_by)
  values (1, 'OLD', 'promotion', 'Q4', 20, '2026-12-20', '2027-01-19', 20, 0, 0, 0, 1)
  """

test "a billback covers 2,000 invoices that were saved before, and leaves their deduction alone" {
  set_time_limit(2m)
  with_upgrade(:before_billbacks, saved_quarter, () => {
    office = hire_office()
    id = created(bill_back(office, "BB", 50_000))
    expect office.parts(id) == (39_980, 0, 0, 10_020) and office.parts(1) == (20, 0, 0, 0)

    _ = office.receive_tea(2000, 90)
    expect office.parts(id) == (39_978, 0, 0, 10_022)
    expect office.letter(id).contains("You have already withheld 20.00 of that allowance.")
  })
}

// ## Data from before allowances

// A to D are each owed 20.00, and D's is all credited. Deduction 1 has 5.00 of A. Billback 2 uses
// the rest of that and 10.00 of B, and billback 3 the rest of B and 5.00 of C.
const saved_billbacks: Sql = """
  insert into retailer (name, dispute_window_days, late_fee_percent) values ('BigMart', 30, 0);
  insert into promotion (retailer_id, code, starts_on, ends_on, entered_by)
  values (1, 'Q4', '2026-10-01', '2026-11-30', 1);
  insert into promotion_line values (1, 'TEA', 0.20);
  insert into invoice (retailer_id, number, shipped_on, late_fee_percent, entered_by)
  select 1, unnest(array['A', 'B', 'C', 'D']), '2026-10-15', 0, 1;
  insert into invoice_line select id, 'TEA', 100, 2.50 from invoice;
  insert into credit (invoice_id, reference, reason, promotion_code, amount, issued_on, entered_by)
  values (4, 'CM', 'promotion', 'Q4', 25, '2026-12-01', 1);
  insert into deduction (invoice_id, reference, reason, promotion_code, amount, deducted_on,
    dispute_by, accepted, recovered, written_off, open, entered_by)
  values (1, 'D1', 'promotion', 'Q4', 5, '2026-12-20', '2027-01-19', 5, 0, 0, 0, 1);
  with added as (
    insert into deduction (retailer_id, shipped_from, shipped_to, reference, reason, promotion_code,
      amount, deducted_on, dispute_by, accepted, recovered, written_off, open, entered_by)
    select 1, '2026-10-01', '2026-11-30', 'BB-' || amount, 'promotion', 'Q4', amount, '2026-12-20',
      '2027-01-19', amount, 0, 0, 0, 1
    from unnest(array[25, 15]) amount)
  insert into share
  select billback, invoice, 'Q4', '2026-10-15', 100, 20, credited, available, used
  from (values
    (2, 1, 0, 15, 15), (2, 2, 0, 20, 10), (2, 3, 0, 20, 0), (2, 4, 20, 0, 0),
    (3, 1, 0, 0, 0), (3, 2, 0, 10, 10), (3, 3, 0, 20, 5), (3, 4, 20, 0, 0)
  ) saved (billback, invoice, credited, available, used)
  """

test "billbacks that were saved with a share of every invoice read the same, and go on working" {
  with_upgrade(:before_cheque_totals_and_allowances, saved_billbacks, () => {
    office = hire_office()
    expect covered(office, 2)
      == [("A", 20, 15, 15), ("B", 20, 20, 10), ("C", 20, 20, 0), ("D", 20, 0, 0)]
    expect covered(office, 3)
      == [("A", 20, 0, 0), ("B", 20, 10, 10), ("C", 20, 20, 5), ("D", 20, 0, 0)]

    _ = office.receive_tea(2, 0)
    expect office.parts(2) == (25, 0, 0, 0) and office.parts(3) == (10, 0, 0, 5)
    office.void(:deduction, 2)
    expect used(office, 3) == [("A", 15)]
  })
}
