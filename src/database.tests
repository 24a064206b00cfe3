import keys
import sql
import server/row
import server/scenarios
import server/test_db
import ./office { created, february_deal, jam_short, late, tea_short, test_keys, with_office }
import ./values { Money }

with scenarios
with Keys, keys.KeyChecks = test_keys()

// `by` is the whole name of a rule or a constraint. A refusal for any other reason, such as a typo
// in the statement, fails the test.
fn is_rejected(statement: sql.Statement, by: Str = "parts_match_evidence_left") -> Bool {
  with db.Db = test_db.of_scene() {
    db.transaction(tx => tx.execute(statement)) catch e {
      expect ["it broke the rule {by}", "a value is invalid (violates {by})"].has("{e.detail()}")
      return true
    }
  }

  false
}

test "the database refuses a write that would break a rule, whichever program sends it" {
  with_office(office => {
    invoice = office.ship()
    _ = created(office.receive(invoice, "POD-1", tea: 90))
    _ = created(office.credit(invoice, "CM-1", tea_short, 5))
    _ = created(office.deduct(invoice, "D-1", tea_short, 20))
    _ = created(office.repay(created(office.deduct(invoice, "D-2", tea_short, 20)), "R-1", 5))
    expect not is_rejected("update deduction set accepted = 20, open = 0 where id = 1")

    // Supported money is left open.
    expect is_rejected("update deduction set accepted = 19, open = 1 where id = 1")

    // The parts don't add up, or don't match the settlements.
    expect is_rejected("update deduction set open = 14 where id = 2", by: "divides_exactly")
    expect is_rejected(
      "update deduction set recovered = 6, open = 14 where id = 2",
      by: "parts_match_settlements",
    )
    expect is_rejected(
      "update deduction set written_off = 1, open = 14 where id = 2",
      by: "parts_match_settlements",
    )

    // More is accepted than was short and not yet credited.
    expect is_rejected("update deduction set accepted = 0.01, open = 14.99 where id = 2")
    expect is_rejected("update credit set amount = 6")
    expect is_rejected("update receipt_line set units = 91 where sku = 'TEA'")
    expect is_rejected("update receipt set voided_at = now()")
  })
}

test "the database refuses a shortage that's left open, or accepted for another product" {
  with_office(office => {
    invoice = office.ship()
    _ = created(office.receive(invoice, "POD-1", tea: 90))
    _ = created(office.deduct(invoice, "D-1", tea_short, 20))
    _ = created(office.deduct(invoice, "D-2", tea_short, 20))
    _ = created(office.deduct(invoice, "D-3", jam_short, 20))
    expect [1, 2, 3].map(id => office.parts(id).0) == [20, 5, 0]

    expect is_rejected("update deduction set accepted = 4.99, open = 15.01 where id = 2")
    expect is_rejected("update deduction set accepted = 0.01, open = 19.99 where id = 3")
    expect is_rejected("update deduction set sku = 'NOT INVOICED' where id = 2")

    // The total is right, but the later deduction has the earlier one's share.
    expect is_rejected(
      "update deduction set accepted = 25 - accepted, open = 15 - open where id < 3"
    )

    // These are what routes would do if they forgot to reassess.
    expect is_rejected("update deduction set voided_at = now() where id = 1")
    expect is_rejected("update receipt_line set units = 39 where sku = 'JAM'")
    expect not is_rejected("update deduction set voided_at = now() where id = 2")
  })
}

test "the database refuses an allowance that's outside its dates, doubled or left open" {
  with_office(office => {
    _ = office.add_retailer("ValueCo")
    invoice = office.ship()
    _ = created(office.receive(invoice, "POD-1", tea: 90))
    _ = created(office.agree("FEB", from: "2027-02-10", to: "2027-02-10"))
    _ = created(office.credit(invoice, "CM-1", february_deal, 3))
    _ = created(office.deduct(invoice, "D-1", february_deal, 30))
    _ = created(office.deduct(invoice, "D-2", february_deal, 15))
    expect office.parts(1) == (15, 0, 0, 15) and office.parts(2) == (0, 0, 0, 15)

    expect is_rejected("update deduction set accepted = 15, open = 0 where id = 2")
    expect is_rejected("update deduction set accepted = 15.01, open = 14.99 where id = 1")
    expect is_rejected("update deduction set accepted = 14.99, open = 15.01 where id = 1")

    expect is_rejected("update promotion set starts_on = '2027-02-11', ends_on = '2027-02-11'")
    expect is_rejected("update promotion set starts_on = '2027-02-09', ends_on = '2027-02-09'")
    expect is_rejected("update invoice set shipped_on = '2027-02-11'")
    expect is_rejected("update promotion set retailer_id = 2")
    expect is_rejected("update promotion set code = 'MAR'")
    expect is_rejected("update promotion set voided_at = now()")
    expect is_rejected("update promotion_line set sku = 'JAM'")
    expect is_rejected("update promotion_line set allowance_per_unit = 0.21")
    expect is_rejected("update receipt_line set units = 89 where sku = 'TEA'")
    expect is_rejected("update credit set voided_at = now()")
    expect is_rejected("update credit set promotion_code = 'MAR'")
    expect not is_rejected("update promotion set starts_on = '2027-02-01', ends_on = '2027-02-28'")
  })
}

test "the database refuses a promotion that's added without the deductions that wait for it" {
  with_office(office => {
    _ = created(office.deduct(office.ship(), "D-1", february_deal, 30))
    _ = created(office.agree("MAR"))
    expect is_rejected("""
      with added as (
        insert into promotion (retailer_id, code, starts_on, ends_on, entered_by)
        values (1, 'FEB', '2027-02-01', '2027-02-10', 1) returning id)
      insert into promotion_line select id, 'TEA', 0.20 from added
      """)
    expect is_rejected("update promotion set code = 'FEB'")
    expect not is_rejected("update promotion set code = 'FEB', ends_on = '2027-02-09'")
  })
}

fn credit_under(code: Str) -> sql.Statement {
  """
    insert into credit (invoice_id, reference, reason, promotion_code, amount, issued_on, entered_by)
    values (1, 'CM-1', 'promotion', {code}, 20, '2027-02-18', 1)
    """
}

test "the database refuses a credit for a promotion that the retailer doesn't have" {
  with_office(office => {
    other = office.add_retailer("ValueCo")
    _ = office.ship()
    _ = created(office.agree("FEB"))
    _ = created(office.agree("THEIRS", retailer: other))
    office.void(:promotion, created(office.agree("VOID")))

    for code in ["FEBB", "THEIRS", "VOID"] {
      expect is_rejected(credit_under(code), by: "credit_has_promotion")
    }

    expect not is_rejected(credit_under("FEB"))
  })
}

test "the database refuses a late fee that's the wrong size, doubled or left open" {
  with_office(office => {
    invoice = office.ship()
    _ = created(office.receive(invoice, "POD-1", tea: 60, on: "2027-02-15"))
    _ = created(office.receive(invoice, "POD-2", tea: 33, jam: 5, on: "2027-02-16"))
    _ = created(office.deduct(invoice, "D-1", late, 5))
    _ = created(office.deduct(invoice, "D-2", late, 2))
    expect office.parts(1) == (2.47, 0, 0, 2.53)

    expect is_rejected("update deduction set accepted = 2, open = 0 where id = 2")
    expect is_rejected("update deduction set accepted = 2.48, open = 2.52 where id = 1")
    expect is_rejected("update deduction set accepted = 2.46, open = 2.54 where id = 1")

    expect is_rejected("update receipt set delivered_on = '2027-02-15' where id = 2")
    expect is_rejected("update receipt set delivered_on = '2027-02-16' where id = 1")
    expect is_rejected("update receipt set voided_at = now() where id = 2")
    expect is_rejected("update invoice set deliver_by = null")
    expect is_rejected("update invoice set late_fee_percent = 4")
    expect is_rejected("update invoice_line set unit_price = 3 where sku = 'TEA'")
    expect not is_rejected("update receipt set delivered_on = '2027-02-20' where id = 2")
  })
}

// What a route would send if it didn't look at how much is open.
fn settle(kind: Str, amount: Money, include_accepted: Bool = false) -> sql.Statement {
  """
    with added as (
      insert into settlement
        (deduction_id, kind, reference, amount, settled_on, include_accepted, entered_by)
      values (1, {kind}, 'S-1', {amount}, '2027-03-01', {include_accepted}, 1)
      returning kind, amount)
    update deduction set open = 0, accepted = accepted + open - added.amount,
      recovered = recovered + case kind when 'repayment' then added.amount else 0 end,
      written_off = written_off + case kind when 'write_off' then added.amount else 0 end
    from added
    """
}

test "the database refuses a repayment or a write-off of more than is open" {
  kind = each("repayment", "write_off")
  with_office(office => {
    invoice = office.ship()
    _ = created(office.receive(invoice, "POD-1", tea: 90))
    expect office.parts(created(office.deduct(invoice, "D-1", tea_short, 30))) == (25, 0, 0, 5)

    expect is_rejected(settle(kind, 5.01), by: "settled_from_open_unless_told")
    expect not is_rejected(settle(kind, 5))
  })
}

test "the database lets accepted money go only to a repayment that says so" {
  with_office(office => {
    invoice = office.ship()
    _ = created(office.receive(invoice, "POD-1", tea: 90))
    id = created(office.deduct(invoice, "D-1", tea_short, 30))
    _ = created(office.repay(id, "R-1", 10, include_accepted: true))
    expect office.parts(id) == (20, 10, 0, 0)

    // That the earlier repayment said so doesn't count.
    expect is_rejected(
      settle(each("repayment", "write_off"), 10),
      by: "settled_from_open_unless_told",
    )
    expect is_rejected(settle("write_off", 10, true), by: "write_off_leaves_accepted")
    expect is_rejected(settle("repayment", 20.01, true), by: "deduction_accepted_check")
    expect not is_rejected(settle("repayment", 20, true))
  })
}

fn repay_singly(line: Int, amount: Money) -> sql.Statement {
  """
    with added as (
      insert into settlement (deduction_id, kind, reference, amount, settled_on, entered_by)
      values ({line}, 'repayment', 'CHK-1', {amount}, '2027-03-01', 1))
    update deduction set recovered = {amount}, open = open - {amount} where id = {line}
    """
}

test "the database refuses a repayment that takes its memo past a cheque's amount" {
  with_office(office => {
    invoice = office.ship()
    _ = created(office.deduct(invoice, "M", late, 50))
    line = created(office.bill_back("M", 50))
    other_memo = created(office.deduct(invoice, "N", late, 50))
    theirs = created(office.bill_back("M", 50, retailer: office.add_retailer("ValueCo")))
    mistake = office.repay_memo("M", "CHK-1", 80).int_at("repayments.1.id")
    office.void(:settlement, mistake)

    expect is_rejected(repay_singly(line, 30.01), by: "repayment_within_cheque")
    for id in [other_memo, theirs] { expect not is_rejected(repay_singly(id, 50)) }
    expect not is_rejected(repay_singly(line, 30))
  })
}

fn invoice_numbered(number: Str) -> sql.Statement {
  """
    insert into invoice (retailer_id, number, shipped_on, late_fee_percent, entered_by)
    values (2, {number}, '2027-02-10', 0, 1)
    """
}

test "the database refuses an invoice's number that another retailer has, however it gets there" {
  with_office(office => {
    _ = office.add_retailer("CornerShop")
    first = office.ship("INV-7")
    expect is_rejected(invoice_numbered("INV-7"), by: "invoice_number_is_new")

    office.void(:invoice, first)
    expect not is_rejected(invoice_numbered("INV-7"))
    _ = office.ship("INV-9")
    expect is_rejected("update invoice set voided_at = null", by: "invoice_number_stays_unique")
    expect is_rejected(
      "update invoice set number = 'INV-7' where number = 'INV-9'",
      by: "invoice_number_stays_unique",
    )
    expect not is_rejected("update invoice set number = 'INV-10' where number = 'INV-9'")
  })
}

// ## Billbacks

// Invoice 1 is owed 18.00, of which 3.00 is credited and deduction 1 has 5.00. Billback 2 uses the
// other 10.00, and 5.00 of invoice 2. Billback 3 uses 10.00 more of that, and deduction 4 has the
// last 5.00.
fn with_billbacks(scene: fn()) {
  with_office(office => {
    (first, second) = (office.ship("A", "2027-02-09"), office.ship("B"))
    _ = office.add_retailer("ValueCo")
    _ = created(office.agree("FEB"))
    _ = created(office.receive(first, "POD-1", tea: 90))
    _ = created(office.credit(first, "CM-1", february_deal, 3))
    _ = created(office.deduct(first, "D-1", february_deal, 5))
    _ = created(office.bill_back("BB-2", 15))
    _ = created(office.bill_back("BB-3", 10))
    _ = created(office.deduct(second, "D-4", february_deal, 20))
    expect [1, 2, 3, 4].map(id => office.parts(id).0) == [5, 15, 10, 5]
    scene()
  })
}

fn share_of(billback: Int, invoice: Int, used: Int) -> sql.Statement {
  """
    insert into share (billback_id, invoice_id, promotion_code, shipped_on, used)
    select {billback}, id, 'FEB', shipped_on, {used}::bigint from invoice where id = {invoice}
    """
}

test "the database refuses an allowance that a billback doubles, leaves open or takes out of turn" {
  with_billbacks(() => {
    by = "shares_taken_in_order"
    expect is_rejected("update deduction set accepted = 14.99, open = 0.01 where id = 2", by)
    expect is_rejected("update deduction set amount = 16, accepted = 16 where id = 3", by)
    expect is_rejected(
      "update share set used = 9 where billback_id = 2 and invoice_id = 1",
      "allowance_used_once",
    )
    expect is_rejected(share_of(3, 1, used: 1), "allowance_used_once")
    expect is_rejected(share_of(3, 1, used: 0), "share_is_used")
    expect is_rejected("update deduction set accepted = 5.01, open = 14.99 where id = 4")
    expect is_rejected("update deduction set accepted = 4.99, open = 15.01 where id = 4")
    expect not is_rejected("update deduction set accepted = 15, open = 0 where id = 2")
  })
}

// Saves what billbacks 2 and 3 use of each invoice, with all else made to agree with that.
fn is_division_taken(second: [Int; 2], third: [Int; 2]) -> Bool {
  with db.Db = test_db.of_scene() {
    db.transaction(tx => {
      tx.execute("delete from share")
      for at, left in [10, 20] {
        if second[at] > 0 { tx.execute(share_of(2, at + 1, second[at])) }
        if third[at] > 0 { tx.execute(share_of(3, at + 1, third[at])) }

        last: Int? = if second[at] >= left {
          2
        } else if second[at] + third[at] >= left {
          3
        } else if at == 1 {
          4
        } else {
          none
        }

        tx.execute("update allowance set used_up_by = {last} where invoice_id = {at + 1}")
      }

      for (id, most) in [
        (2, second.sum()),
        (3, third.sum()),
        (4, max(20 - second[1] - third[1], 0)),
      ] {
        tx.execute("""
          update deduction
          set accepted = least(amount, {most}::bigint), open = amount - least(amount, {most}::bigint)
          where id = {id}
          """)
      }
    }) catch e {
      expect "{e.detail()}".contains("it broke the rule")
      return false
    }
  }

  true
}

test "of all the ways to divide two invoices between two billbacks, the database takes one" {
  with_billbacks(() => {
    uses = [0, 5, 10, 15].flat_map(first => [0, 5, 10, 15].map(second => [first, second]))
    for second in uses {
      for third in uses {
        expect is_division_taken(second, third) == (second == [10, 5] and third == [0, 10])
      }
    }
  })
}

test "the database refuses an allowance that doesn't match its invoice's evidence" {
  with_billbacks(() => {
    by = "allowance_matches_evidence"
    expect is_rejected("update allowance set units = 100", by)
    expect is_rejected("update allowance set owed = 20", by)
    expect is_rejected("update allowance set credited = 0", by)

    // These are what routes would do if they forgot to reassess.
    expect is_rejected("update receipt_line set units = 89 where sku = 'TEA'", by)
    expect is_rejected("update receipt set voided_at = now()", by)
    expect is_rejected("update credit set voided_at = now()", by)
    expect is_rejected("update deduction set voided_at = now() where id = 1", "allowance_used_once")
    expect not is_rejected("""
      with freed as (update allowance set used_up_by = null where invoice_id = 2)
      update deduction set voided_at = now() where id = 4
      """)

    // Now only billbacks have the second invoice's allowance.
    expect is_rejected("update promotion set ends_on = '2027-02-09'", by)
    expect not is_rejected("update promotion set ends_on = '2027-02-11'")
  })
}

test "the database refuses an allowance that's wrong about who used it up" {
  with_billbacks(() => {
    for (invoice, wrong) in [(1, some(1)), (1, some(3)), (1, none), (2, some(0)), (2, some(5))] {
      statement: sql.Statement =
        "update allowance set used_up_by = {wrong} where invoice_id = {invoice}"
      expect is_rejected(statement, by: "allowance_used_once")
    }

    expect not is_rejected("update allowance set used_up_by = 2 * invoice_id")
  })
}

test "the database refuses a billback that doesn't have just the invoices of its period" {
  with_billbacks(() => {
    by = "share_is_covered"
    expect is_rejected("update deduction set shipped_to = '2027-02-09' where id = 2", by)
    expect is_rejected("update deduction set shipped_from = '2027-02-10' where id = 2", by)
    expect is_rejected("update deduction set retailer_id = 2 where id = 2", by)
    expect is_rejected("update deduction set voided_at = now() where id = 2", by)
    expect is_rejected("update share set shipped_on = '2027-02-08' where invoice_id = 1", by)
    expect not is_rejected(
      "update deduction set shipped_from = '2027-02-09', shipped_to = '2027-02-10' where id = 2"
    )

    periods = "allowances_match_periods"
    expect is_rejected("update deduction set promotion_code = 'MAR' where id = 2", periods)
    expect is_rejected("delete from allowance where invoice_id = 1", periods)
    expect is_rejected("update allowance set shipped_on = '2027-02-08'", periods)
    expect is_rejected("update allowance set retailer_id = 2", periods)
    expect not is_rejected(invoice_numbered("THEIRS"))
    expect is_rejected("update invoice set retailer_id = 1", periods)
  })
}

test "checking a deduction on one invoice doesn't read the others" {
  with_office(office => {
    for n in 0..100 { _ = office.ship("INV-{n}") }

    with db.Db = test_db.of_scene() {
      db.transaction(tx => {
        before = invoices_read(edit tx)
        _ = tx.execute("""
          insert into deduction (invoice_id, reference, reason, amount, deducted_on, dispute_by,
            accepted, recovered, written_off, open, entered_by)
          values (1, 'D-1', 'late_delivery', 5, '2027-02-20', '2027-03-20', 0, 0, 0, 5, 1)
          """)
        _ = tx.execute("set constraints all immediate")
        expect 0 < invoices_read(edit tx) - before < 20
      })
    }
  })
}

fn invoices_read(edit tx: db.Tx) -> Int {
  row.required(
    tx.one<Int>(
      "select seq_tup_read + idx_tup_fetch from pg_stat_xact_user_tables where relname = 'invoice'"
    )
  )
}
