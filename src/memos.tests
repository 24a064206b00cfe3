import keys
import sql
import tasks
import server/scenarios { Reply }
import ./office {
  Office, created, hire_office, is_invalid, is_refused, late, listed, money_at, references,
  tea_short, test_keys, under, with_office, with_upgrade,
}
import ./values { Money }

with scenarios
with Keys, keys.KeyChecks = test_keys()

const taken_on: Str = "2026-12-20"
const paid_on: Str = "2027-01-04"

const invoice_a = 1
const invoice_b = 2

// Q4 allows 0.20 on each unit. Ten units of A were short, and B has no receipt.
fn with_invoices(scene: fn(Office)) {
  with_office(office => {
    _ = created(office.agree("Q4", from: "2026-10-01", to: "2026-11-30"))
    for number in ["A", "B"] { _ = office.ship_tea(number) }
    _ = office.receive_tea(invoice_a, 90, on: "2026-10-17")
    scene(office)
  })
}

// Returns the lines of M-1, which have 75.00, nothing, 40.00 and 32.00 open.
fn enter_memo(office: Office) -> [Int; 4] {
  [
    created(office.deduct(invoice_a, "M-1", tea_short, 100, on: taken_on)),
    created(office.deduct(invoice_b, "M-1", under("Q4"), 20, on: taken_on)),
    created(office.deduct(invoice_b, "M-1", tea_short, 40, on: taken_on)),
    created(office.bill_back("M-1", 50, "Q4", "2026-10-01", "2026-11-30", on: taken_on)),
  ]
}

fn with_memo(scene: fn(Office, [Int; 4])) {
  with_invoices(office => scene(office, enter_memo(office)))
}

fn pay(office: Office, amount: Money, cheque: Str = "CHK-1", memo: Str = "M-1") -> Reply {
  office.repay_memo(memo, cheque, amount, on: paid_on)
}

// Each repayment's line and amount.
fn repaid(reply: Reply) -> List<(Int, Money)> {
  expect reply.status() == 201
  List.filled_by(reply.int_at("repayments.size"), at => {
    (reply.int_at("repayments.{at}.deduction_id"), money_at(reply, "repayments.{at}.amount"))
  })
}

fn count_settlements(office: Office, lines: [Int]) -> Int {
  lines.map(line => references(office.sales, "/deductions/{line}/settlements").size).sum()
}

fn work_list(office: Office) -> List<Int> {
  listed(office.sales, "/work-list", (page, item) => page.int_at("{item}.deduction_id"))
}

test "a cheque for all that's open on a memo is an ordinary repayment on each open line" {
  with_memo((office, lines) => {
    [l1, l2, l3, l4] = lines
    reply = office.repay_memo("M-1", " chk-1 ", 147, on: paid_on, note: "January run")
    expect repaid(reply) == [(l1, 75), (l3, 40), (l4, 32)]
    for at, line in [l1, l3, l4] {
      shown = office.sales.get("/deductions/{line}/settlements")
      expect shown.json_at("items") == "[{reply.json_at("repayments.{at}")}]"
      expect ["kind", "reference", "settled_on", "note"].map(
        name => shown.text_at("items.0.{name}")
      ) == ["repayment", "CHK-1", "2027-01-04", "January run"]
    }

    expect lines.map(line => office.parts(line))
      == [(25, 75, 0, 0), (20, 0, 0, 0), (0, 40, 0, 0), (18, 32, 0, 0)]
    expect count_settlements(office, [l2]) == 0 and work_list(office).is_empty()
  })
}

test "a second cheque carries on where the first was used up" {
  with_memo((office, lines) => {
    [l1, _, l3, l4] = lines
    expect repaid(pay(office, 100, memo: " m-1 ")) == [(l1, 75), (l3, 25)]
    expect repaid(pay(office, 20, "CHK-2")) == [(l3, 15), (l4, 5)]
    expect work_list(office) == [l4] and office.parts(l4) == (18, 5, 0, 27)
  })
}

test "a cheque that's refused records nothing" {
  with_memo((office, lines) => {
    too_much = pay(office, 147.01)
    expect is_refused(too_much, 409, "more_than_open")
    expect too_much.text_at("error").contains(" 147.00 ")

    for day in ["2026-12-19", "2027-03-03"] {
      expect is_invalid(office.repay_memo("M-1", "CHK-1", 147, on: day), "settled_on")
    }

    expect is_invalid(pay(office, 0), "amount")
    expect pay(office, 147, memo: "M-9").status() == 404
    expect office.repay_memo("M-1", "CHK-1", 147, retailer: 9).status() == 404
    expect pay(Office { ..office, analyst: office.sales }, 147).status() == 403

    with_accepted = `{"retailer_id":1,"memo":"M-1","reference":"CHK-1","amount":150,`
      + `"settled_on":"2027-01-04","include_accepted":true}`
    expect office.analyst.post("/memo-repayments", with_accepted).status() == 400
    expect count_settlements(office, lines) == 0
  })
}

test "a cheque passes over void lines and money that was written off" {
  with_memo((office, lines) => {
    [l1, _, l3, l4] = lines
    _ = created(office.write_off(l1, "W-1", 70))
    office.void(:deduction, l3)
    expect repaid(pay(office, 37)) == [(l1, 5), (l4, 32)]
    expect office.parts(l1) == (25, 5, 70, 0)
  })
}

test "a memo with nothing open takes no cheque, and one whose lines are all void isn't found" {
  with_invoices(office => {
    line = created(office.deduct(invoice_a, "M-1", tea_short, 25, on: taken_on))
    refusal = pay(office, 0.01)
    expect is_refused(refusal, 409, "more_than_open")
      and refusal.text_at("error").contains(" 0.00 ")

    office.void(:deduction, line)
    expect pay(office, 0.01).status() == 404
  })
}

test "a cheque leaves other retailers and other memos alone, and may pay another memo too" {
  with_invoices(office => {
    elsewhere = office.ship_tea("C", retailer: office.add_retailer("ValueCo"))
    theirs = created(office.deduct(elsewhere, "M-1", tea_short, 10, on: taken_on))
    other = created(office.deduct(invoice_a, "M-2", late, 10, on: taken_on))
    [l1, _, l3, l4] = enter_memo(office)

    expect repaid(pay(office, 147)) == [(l1, 75), (l3, 40), (l4, 32)]
    expect office.parts(theirs) == (0, 0, 0, 10) and office.parts(other) == (0, 0, 0, 10)

    expect repaid(pay(office, 10, memo: "M-2")) == [(other, 10)]
    expect office.parts(other) == (0, 10, 0, 0)
  })
}

test "a line's repayment counts against its filing, is in its letter, and is voided by itself" {
  with_memo((office, lines) => {
    [l1, _, l3, _] = lines
    _ = created(office.file(l3, on: "2026-12-22"))
    reply = pay(office, 100)

    filed = office.sales.get("/work-list?stage=filed")
    expect filed.int_at("items.0.deduction_id") == l3 and money_at(filed, "items.0.open") == 15
    letter = office.sales.get("/deductions/{l3}/dispute").text_at("letter")
    expect letter.contains("You have repaid 25.00.") and letter.contains("Please repay 15.00.")

    office.void(:settlement, reply.int_at("repayments.0.id"))
    expect office.parts(l1) == (25, 0, 0, 75) and office.parts(l3) == (0, 25, 0, 15)
  })
}

test "a cheque's date has to suit just the lines that get money" {
  with_invoices(office => {
    _ = created(office.deduct(invoice_b, "M-1", under("Q4"), 20, on: "2027-01-09"))
    first = created(office.deduct(invoice_a, "M-1", late, 10, on: paid_on))
    second = created(office.deduct(invoice_b, "M-1", late, 10, on: "2027-01-05"))
    third = created(office.deduct(invoice_b, "M-1", tea_short, 10, on: taken_on))

    for amount in [Money(10.01), 30] { expect is_invalid(pay(office, amount), "settled_on") }
    expect count_settlements(office, [first, second, third]) == 0
    expect repaid(pay(office, 10)) == [(first, 10)]
    expect repaid(office.repay_memo("M-1", "CHK-2", 20, on: "2027-01-05"))
      == [(second, 10), (third, 10)]
  })
}

test "cheques that are sent at once never take more than is open on the memo" {
  with_memo((office, lines) => {
    replies = tasks.map_index(2, i => pay(office, 100, "CHK-{i + 1}"))
    expect replies.count(reply => reply.status() == 201) == 1
    expect replies.count(
      reply => reply.status() == 409 and is_refused(reply, 409, "more_than_open")
    ) == 1
    expect lines.map(line => office.parts(line).3) == [0, 0, 15, 32]
  })
}

// ## The same cheque again

test "a cheque that's sent again is refused, even if it would now go to other lines" {
  with_memo((office, lines) => {
    [l1, _, l3, _] = lines
    _ = created(office.repay(l1, "R-1", 45))
    expect repaid(pay(office, 30)) == [(l1, 30)]

    for amount in [Money(30), 1, 72.01] {
      expect is_refused(pay(office, amount, " chk-1 "), 409, "duplicate")
    }

    expect count_settlements(office, lines) == 2
    expect is_over_cheque(office.repay(l3, "CHK-1", 10), "30.00")
  })
}

test "a cheque that was entered on one line can't be entered for its memo too" {
  with_memo((office, lines) => {
    _ = created(office.repay(lines[each(0, 3)], "CHK-1", 32))
    expect is_refused(pay(office, 32), 409, "duplicate")
    expect count_settlements(office, lines) == 1
  })
}

test "a cheque can be entered again once all of its repayments on the memo are void" {
  with_memo((office, lines) => {
    [l1, _, l3, _] = lines
    _ = created(office.write_off(l1, "CHK-1", 5))
    mistake = pay(office, 100)
    for at in 0..2 {
      expect is_refused(pay(office, 10), 409, "duplicate")
      office.void(:settlement, mistake.int_at("repayments.{at}.id"))
    }

    expect repaid(pay(office, 80)) == [(l1, 70), (l3, 10)]
  })
}

test "a cheque is counted once when several analysts send it at once" {
  with_memo((office, lines) => {
    _ = created(office.repay(lines[0], "R-1", 45))
    statuses = tasks.map_index(3, _ => pay(office, 30).status())
    expect statuses.sorted() == [201, 409, 409]
    expect lines.map(line => office.parts(line).3) == [0, 0, 40, 32]
  })
}

test "a cheque is recorded whole and once, whatever fails before it's sent again" {
  set_time_limit(120s)
  with_memo((office, lines) => {
    [l1, _, l3, l4] = lines
    retrying = Office { ..office, analyst: office.analyst.with_header("idempotency-key", "k") }
    _ = simulate(() => pay(retrying, 120))
    expect repaid(pay(retrying, 120)) == [(l1, 75), (l3, 40), (l4, 5)]
    expect lines.map(line => office.parts(line).1) == [75, 0, 40, 5]
  })
}

// ## The same cheque on one line

// Returns the lines of a memo, each of 50.00 on an invoice of its own.
fn enter_fifties(office: Office, memo: Str) -> List<Int> {
  List.filled_by(3, at => {
    created(office.deduct(office.ship_tea("{memo}-{at}"), memo, tea_short, 50, on: taken_on))
  })
}

fn is_over_cheque(reply: Reply, amount: Str) -> Bool {
  is_refused(reply, 409, "duplicate") and reply.text_at("error").contains(amount)
}

test "a cheque that a memo has used up can't be entered again on one of its lines" {
  with_office(office => {
    lines = enter_fifties(office, "M")
    expect repaid(pay(office, 50, memo: "M")) == [(lines[0], 50)]

    for line in lines {
      expect is_over_cheque(office.repay(line, "CHK-1", 50, paid_on), "50.00")
      for include_accepted in [none, some(true)] {
        reply = office.repay(line, " chk-1 ", 0.01, paid_on, include_accepted)
        expect is_over_cheque(reply, "50.00")
      }
    }

    expect office.parts(lines[1]) == (0, 0, 0, 50)
    _ = created(office.repay(lines[1], "CHK-2", 10, paid_on))
    _ = created(office.write_off(lines[1], "CHK-1", 10, paid_on))
    _ = created(office.repay(enter_fifties(office, "N")[0], "CHK-1", 50, paid_on))

    elsewhere = office.ship_tea("THEIRS", retailer: office.add_retailer("ValueCo"))
    theirs = created(office.deduct(elsewhere, "M", tea_short, 50, on: taken_on))
    _ = created(office.repay(theirs, "CHK-1", 50, paid_on))
  })
}

test "a line that's added later is refused a bad date, then a used cheque, then too much" {
  with_office(office => {
    line = created(office.deduct(office.ship_tea("A"), "M", tea_short, 50, on: taken_on))
    expect repaid(pay(office, 50, memo: "M")) == [(line, 50)]
    billback = created(office.bill_back("M", 40, "NONE", "2026-10-01", "2026-11-30", on: taken_on))

    expect is_over_cheque(office.repay(billback, "CHK-1", 60, paid_on), "50.00")
    expect is_invalid(office.repay(billback, "CHK-1", 60, "2026-12-19"), "settled_on")
    expect is_refused(office.repay(billback, "CHK-2", 60, paid_on), 409, "more_than_open")
  })
}

test "part of a cheque can be moved to one other line, even if two analysts try at once" {
  with_office(office => {
    lines = enter_fifties(office, "M")
    cheque = pay(office, 80, memo: "M")
    expect repaid(cheque) == [(lines[0], 50), (lines[1], 30)]
    office.void(:settlement, cheque.int_at("repayments.1.id"))
    expect is_over_cheque(office.repay(lines[2], "CHK-1", 30.01, paid_on), "80.00")

    replies = tasks.map_index(2, i => office.repay(lines[i + 1], "CHK-1", 30, paid_on))
    expect replies.map(reply => reply.status()).sorted() == [201, 409]
    expect lines.sum(line => office.parts(line).1) == 80

    for reply in replies {
      if reply.status() == 201 {
        office.void(:settlement, created(reply))
      } else {
        expect is_over_cheque(reply, "80.00")
      }
    }

    // With none of its own repayments left, the cheque has no total.
    office.void(:settlement, cheque.int_at("repayments.0.id"))
    for line in lines { _ = created(office.repay(line, "CHK-1", 50, paid_on)) }
  })
}

test "a cheque is counted once when it's sent for a memo and for a line at once" {
  head_start = each(0us, 100us, 1ms, 3ms)
  with_office(office => {
    lines = enter_fifties(office, "M")
    statuses = tasks.map_index(2, i => {
      if i == 0 { return pay(office, 50, memo: "M").status() }
      _ = tasks.sleep(head_start)
      office.repay(lines[1], "CHK-1", 50, paid_on).status()
    })

    expect statuses.sorted() == [201, 409] and lines.sum(line => office.parts(line).1) == 50
  })
}

// CHK-1 paid the first of a memo's two lines.
const saved_cheque: Sql = """
  insert into retailer (name, dispute_window_days, late_fee_percent) values ('BigMart', 30, 0);
  insert into invoice (retailer_id, number, shipped_on, late_fee_percent, entered_by)
  values (1, 'A', '2026-10-15', 0, 1), (1, 'B', '2026-10-15', 0, 1);
  insert into invoice_line select id, 'TEA', 100, 2.50 from invoice;
  with added as (
    insert into deduction (invoice_id, reference, reason, amount, deducted_on, dispute_by,
      accepted, recovered, written_off, open, entered_by)
    values (1, 'M', 'late_delivery', 50, '2026-12-20', '2027-01-19', 0, 50, 0, 0, 1),
      (2, 'M', 'late_delivery', 50, '2026-12-20', '2027-01-19', 0, 0, 0, 50, 1))
  insert into settlement (deduction_id, kind, reference, amount, settled_on, entered_by)
  values (1, 'repayment', 'CHK-1', 50, '2027-01-04', 1)
  """

test "a cheque that was saved without its amount is like one that was entered singly" {
  with_upgrade(:before_cheque_totals_and_allowances, saved_cheque, () => {
    office = hire_office()
    expect is_refused(pay(office, 10, memo: "M"), 409, "duplicate")
    _ = created(office.repay(2, "CHK-1", 10))
  })
}
