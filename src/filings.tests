import keys
import tasks
import server/scenarios { move_clock }
import server/test_db
import ./office {
  Office, admin, created, is_invalid, is_refused, late, listed, tea_short, test_keys, with_office,
  with_upgrade,
}

with scenarios
with Keys, keys.KeyChecks = test_keys()

fn stage(office: Office) -> Text { office.analyst.get("/work-list").text_at("items.0.stage") }

test "a filing keeps its letter, and covers what's open as that is repaid" {
  with_office(office => {
    id = created(office.deduct(office.ship(), "D-1", late, 50))
    filing = created(office.file(id))
    expect is_refused(office.file(id), 409, "duplicate")

    _ = created(office.repay(id, "R-1", 20))
    expect stage(office) == "filed"
    filings = office.sales.get("/deductions/{id}/filings")
    expect filings.text_at("items.0.letter").contains("Please repay 50.00.")

    office.void(:filing, filing)
    expect stage(office) == "to_file"
    _ = created(office.repay(id, "R-2", 30))
    expect is_refused(office.file(id), 409, "nothing_open")
  })
}

test "money that reopens after a filing has to be filed for, even if the first is repaid" {
  with_office(office => {
    invoice = office.ship()
    _ = created(office.receive(invoice, "POD-1", tea: 90))
    id = created(office.deduct(invoice, "D-1", tea_short, 100))
    expect office.file(id).json_at("amount") == "75.00"

    _ = created(office.credit(invoice, "CM-1", tea_short, 25))
    expect stage(office) == "to_file"
    _ = created(office.repay(id, "R-1", 75))
    expect stage(office) == "to_file"
    expect office.file(id).json_at("amount") == "25.00" and stage(office) == "filed"
  })
}

test "a dispute is filed by its deadline, though that may be recorded later" {
  with_office(office => {
    id = created(office.deduct(office.ship(), "D-1", late, 50, dispute_by: "2027-02-25"))
    expect stage(office) == "missed_deadline"
    expect is_refused(office.file(id, on: "2027-02-26"), 409, "missed_deadline")
    expect is_invalid(office.file(id, on: "2027-02-19"), "filed_on")
    _ = created(office.file(id, on: "2027-02-25"))
    expect stage(office) == "filed"
  })
}

test "money that a void repayment reopens has to be filed for, even if the first is repaid" {
  with_office(office => {
    id = created(office.deduct(office.ship(), "D-1", late, 100))
    mistaken = created(office.repay(id, "R-1", 30, on: "2027-02-22"))
    expect office.file(id, on: "2027-02-24").json_at("amount") == "70.00"
    _ = created(office.repay(id, "R-2", 70, on: each("2027-02-24", "2027-03-01")))

    office.void(:settlement, mistaken)
    expect stage(office) == "to_file"
    expect office.file(id).json_at("amount") == "30.00" and stage(office) == "filed"
  })
}

test "a filing that's recorded late covers what is open then" {
  with_office(office => {
    id = created(office.deduct(office.ship(), "D-1", late, 100))
    _ = created(office.repay(id, "R-1", 30, on: "2027-02-26"))
    expect office.file(id, on: "2027-02-24").json_at("amount") == "70.00"
      and stage(office) == "filed"
  })
}

test "filed money that no longer shows as filed is mended by recording its filing again" {
  is_corrected = each(true, false)
  with_office(office => {
    invoice = office.ship()
    _ = created(office.receive(invoice, "POD-1", tea: 90))
    id = created(office.deduct(invoice, "D-1", tea_short, 100, dispute_by: "2027-02-25"))
    earlier = created(office.repay(id, "R-1", 30, on: "2027-02-24"))
    _ = created(office.file(id, on: "2027-02-24"))

    if is_corrected {
      office.void(:settlement, earlier)
      _ = created(office.repay(id, "R-2", 30, on: "2027-02-24"))
    } else {
      _ = created(office.credit(invoice, "CM-1", tea_short, 25))
      _ = created(office.write_off(id, "W-1", 25))
    }

    expect stage(office) == "missed_deadline"
    expect office.file(id, on: "2027-02-24").json_at("amount") == "45.00"
    expect stage(office) == "filed"
  })
}

test "analysts who file at once record one filing" {
  with_office(office => {
    id = created(office.deduct(office.ship(), "D-1", late, 50))
    expect tasks.map_index(3, _ => office.file(id).status()).sorted() == [201, 409, 409]
  })
}

test "money that reopens after a filing has to be filed for, even if the first is written off" {
  with_office(office => {
    invoice = office.ship()
    _ = created(office.receive(invoice, "POD-1", tea: 90))
    id = created(office.deduct(invoice, "D-1", tea_short, 100))
    expect office.file(id).text_at("letter").contains("We accept 25.00.")
    _ = created(office.write_off(id, "W-1", 75))

    _ = created(office.credit(invoice, "CM-1", tea_short, 25))
    expect stage(office) == "to_file"
    expect office.file(id).json_at("amount") == "25.00" and stage(office) == "filed"
  })
}

test "a repayment that's entered while a filing is recorded counts against that filing" {
  with_office(office => {
    id = created(office.deduct(office.ship(), "D-1", late, 100))
    mistaken = created(office.repay(id, "R-1", 30, on: "2027-02-22"))
    head_start = each(0us, 100us, 1ms, 3ms)
    statuses = tasks.map_index(2, i => {
      if i == 0 { return office.repay(id, "R-2", 70).status() }
      _ = tasks.sleep(head_start)
      office.file(id).status()
    })

    expect statuses[0] == 201

    // A filing that got in first asked for the 70, and none asked for the 30.
    office.void(:settlement, mistaken)
    expect stage(office) == "to_file"
  })
}

// It's 2027-01-07, and a shortage of 100.00 is open until 2027-01-19.
fn with_open_shortage(scene: fn(Office, Int)) {
  with_office(office => {
    move_clock(-24h * 53)
    invoice = office.ship(shipped_on: "2026-10-15")
    scene(office, created(office.deduct(invoice, "D-1", tea_short, 100, on: "2026-12-20")))
  })
}

test "money that reopens has to be filed for, even if a repayment crossed the letter in the post" {
  (is_write_off, is_voided_first) = (each(false, true), each(false, true))
  with_open_shortage((office, id) => {
    first = created(
      if is_write_off {
        office.write_off(id, "R1", 30, on: "2026-12-21")
      } else {
        office.repay(id, "R1", 30, on: "2026-12-21")
      }
    )
    _ = created(office.file(id, on: "2026-12-28"))

    if is_voided_first { office.void(:settlement, first) }
    _ = created(office.repay(id, "R2", 70, on: "2026-12-27"))
    if not is_voided_first { office.void(:settlement, first) }

    expect office.parts(id) == (0, 70, 0, 30) and stage(office) == "to_file"
    expect office.file(id, on: "2027-01-04").json_at("amount") == "30.00"
    expect stage(office) == "filed"
  })
}

test "a repayment that's corrected after a filing counts against it, until that's recorded again" {
  with_open_shortage((office, id) => {
    first = created(office.repay(id, "R1", 30, on: "2026-12-21"))
    _ = created(office.file(id, on: "2026-12-28"))
    office.void(:settlement, first)
    _ = created(office.repay(id, "R1", 30, on: "2026-12-21"))
    expect office.parts(id) == (0, 30, 0, 70) and stage(office) == "to_file"

    _ = created(office.file(id, on: "2026-12-28"))
    expect stage(office) == "filed"
  })
}

test "what's left of a filing stays filed when a repayment crosses it in the post" {
  with_open_shortage((office, id) => {
    _ = created(office.file(id, on: "2026-12-28"))
    _ = created(office.repay(id, "R1", 30, on: "2026-12-27"))
    expect office.parts(id) == (0, 30, 0, 70) and stage(office) == "filed"
  })
}

test "a filing keeps its note and its letter when the retailer is renamed" {
  with_open_shortage((office, id) => {
    expect is_invalid(office.file(id, on: "2026-12-28", note: "x".repeat(2001)), "note")
    _ = created(office.file(id, on: "2026-12-28", note: "By portal"))
    terms = `{"name":"MegaMart","dispute_window_days":30}`
    expect office.sales.put("/retailers/1", terms).status() == 200

    filings = office.analyst.get("/deductions/{id}/filings")
    expect filings.text_at("items.0.note") == "By portal"
    expect filings.text_at("items.0.letter").starts_with("To: BigMart\n")
    expect office.letter(id).starts_with("To: MegaMart\n")
    expect office.analyst.get("/work-list").text_at("items.0.retailer") == "MegaMart"
    expect stage(office) == "filed"
  })
}

// Each deduction of 100 had a write-off voided, 30 written off, and then 70 filed for. Since then,
// the first has had 20 more written off. The second has had 70, and its 30 voided.
const saved_filings: Sql = """
  insert into retailer (name, dispute_window_days, late_fee_percent) values ('BigMart', 30, 0);
  insert into invoice (retailer_id, number, shipped_on, late_fee_percent, entered_by)
  values (1, 'INV-1', '2027-02-10', 0, 1);
  insert into invoice_line values (1, 'TEA', 100, 2.50);
  with added as (
    insert into deduction (invoice_id, reference, reason, amount, deducted_on, dispute_by,
      accepted, recovered, written_off, open, entered_by)
    values (1, 'D-1', 'late_delivery', 100, '2027-02-20', '2027-03-22', 0, 0, 50, 50, 1),
      (1, 'D-2', 'late_delivery', 100, '2027-02-20', '2027-03-22', 0, 0, 70, 30, 1))
  insert into settlement
    (deduction_id, kind, reference, amount, settled_on, entered_by, entered_at, voided_at)
  select id, 'write_off', reference, amount, day::date, 1, day::date, voided::date
  from (values
    (1, 'W-1', 40, '2027-02-21', '2027-02-22'), (2, 'W-1', 40, '2027-02-21', '2027-02-22'),
    (1, 'W-2', 30, '2027-02-23', null), (2, 'W-2', 30, '2027-02-23', '2027-02-26'),
    (1, 'W-3', 20, '2027-02-25', null), (2, 'W-3', 70, '2027-02-25', null)
  ) saved (id, reference, amount, day, voided);
  insert into filing (deduction_id, filed_on, amount, recovered_before, letter, entered_by, entered_at)
  select id, '2027-02-23', 70, 0, '', 1, '2027-02-24' from deduction
  """

test "filings that were saved before write-offs counted still cover what they asked for" {
  with_upgrade(:before_filings_counted_write_offs, saved_filings, () => {
    expect listed(admin(), "/work-list", (page, item) => page.text_at("{item}.stage"))
      == ["filed", "to_file"]
    expect test_db.rows("select written_off_before, last_settlement_id from filing order by id")
      == [[some("30.00"), some("3")], [some("30.00"), some("4")]]
  })
}
