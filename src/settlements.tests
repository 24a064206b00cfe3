import keys
import tasks
import server/scenarios
import ./office { Office, created, is_invalid, is_refused, test_keys, with_office, tea_short }

with scenarios
with Keys, keys.KeyChecks = test_keys()

// A deduction of 100, of which the receipt supports 25.
fn partly_supported(office: Office) -> Int {
  invoice = office.ship()
  _ = created(office.receive(invoice, "POD-1", tea: 90))
  created(office.deduct(invoice, "D-1", tea_short, 100))
}

test "repayments and write-offs settle what's open in parts, and no more" {
  with_office(office => {
    id = partly_supported(office)
    _ = created(office.repay(id, "R-1", 30))
    _ = created(office.repay(id, "R-2", 20.01))
    expect office.parts(id) == (25, 50.01, 0, 24.99)

    expect is_refused(office.repay(id, "R-3", 25), 409, "more_than_open")
    expect is_refused(office.write_off(id, "W-1", 25), 409, "more_than_open")
    _ = created(office.write_off(id, "W-1", 24.99))
    expect office.parts(id) == (25, 50.01, 24.99, 0)

    expect is_refused(office.repay(id, "r-1", 30), 409, "duplicate")
    expect is_invalid(office.repay(id, "R-4", 1, on: "2027-02-19"), "settled_on")
    expect office.sales.get("/deductions/{id}/settlements").int_at("items.size") == 3
  })
}

test "voiding a write-off reopens its money, which can then be repaid" {
  with_office(office => {
    id = partly_supported(office)
    write_off = created(office.write_off(id, "W-1", 75))
    office.void(:settlement, write_off)
    _ = created(office.repay(id, "R-1", 75))
    expect office.parts(id) == (25, 75, 0, 0)
  })
}

test "a deduction is voided only after its settlements, and then takes no more" {
  with_office(office => {
    id = partly_supported(office)
    repayment = created(office.repay(id, "R-1", 5))
    expect office.try_void(:deduction, id).status() == 409
    office.void(:settlement, repayment)
    office.void(:deduction, id)
    expect is_refused(office.repay(id, "R-2", 5), 409, "void")
  })
}

test "a shortage that was written off before its receipt came isn't accepted again" {
  with_office(office => {
    invoice = office.ship()
    first = created(office.deduct(invoice, "D-1", tea_short, 25))
    _ = created(office.write_off(first, "W-1", 25))
    _ = created(office.receive(invoice, "POD-1", tea: 90))
    expect office.parts(first) == (0, 0, 25, 0)
    expect office.parts(created(office.deduct(invoice, "D-2", tea_short, 25))) == (0, 0, 0, 25)
  })
}

test "repayments that are entered at once never take more than is open" {
  with_office(office => {
    id = partly_supported(office)
    statuses = tasks.map_index(4, i => office.repay(id, "R-{i}", 30).status())
    expect statuses.sorted() == [201, 201, 409, 409] and office.parts(id) == (25, 60, 0, 15)
  })
}

test "a repayment is counted once, whatever fails before it's sent again" {
  set_time_limit(120s)
  with_office(office => {
    id = partly_supported(office)
    retrying = Office { ..office, analyst: office.analyst.with_header("idempotency-key", "k") }
    _ = simulate(() => retrying.repay(id, "R-1", 30))
    expect retrying.repay(id, "R-1", 30).status() == 201
    expect office.parts(id) == (25, 30, 0, 45)
  })
}

test "a repayment that was refused is run again under the same key, until it succeeds" {
  with_office(office => {
    invoice = office.ship_tea("A")
    receipt = office.receive_tea(invoice, 90)
    id = created(office.deduct(invoice, "D-1", tea_short, 100, on: "2026-12-20"))
    retrying = Office { ..office, analyst: office.analyst.with_header("idempotency-key", "k") }
    expect is_refused(retrying.repay(id, "R-1", 90, "2027-01-04"), 409, "more_than_open")

    office.void(:receipt, receipt)
    second = retrying.repay(id, "R-1", 90, "2027-01-04")
    third = retrying.repay(id, "R-1", 90, "2027-01-04")
    expect second.status() == 201 and third.status() == 201 and third.body == second.body
    expect office.parts(id) == (0, 90, 0, 10)
  })
}

// ## Repaying money that was accepted

test "a repayment of money that has since been accepted is recorded, if the analyst says so" {
  with_office(office => {
    invoice = office.ship()
    id = created(office.deduct(invoice, "D-1", tea_short, 100))
    _ = created(office.file(id))
    _ = created(office.receive(invoice, "POD-1", tea: 90))
    expect office.parts(id) == (25, 0, 0, 75)

    refusal = office.repay(id, "R-1", 100, include_accepted: each(none, some(false)))
    expect is_refused(refusal, 409, "more_than_open")
    expect ["25.00", "include_accepted"].all(words => refusal.text_at("error").contains(words))

    _ = created(office.repay(id, "R-1", 100, include_accepted: true))
    expect office.parts(id) == (0, 100, 0, 0)
    expect office.analyst.get("/work-list").int_at("items.size") == 0
  })
}

test "a repayment takes open money before accepted money" {
  with_office(office => {
    id = partly_supported(office)
    first = created(office.repay(id, "R-1", 40, include_accepted: true))
    expect office.parts(id) == (25, 40, 0, 35)
    _ = created(office.repay(id, "R-2", 45, include_accepted: true))
    expect office.parts(id) == (15, 85, 0, 0)
    expect is_refused(office.repay(id, "R-2", 45, include_accepted: true), 409, "duplicate")

    office.void(:settlement, first)
    expect office.parts(id) == (25, 45, 0, 30)
  })
}

test "support that a repayment frees goes to a later deduction, until the repayment is voided" {
  with_office(office => {
    invoice = office.ship()
    _ = created(office.receive(invoice, "POD-1", tea: 90))
    first = created(office.deduct(invoice, "D-1", tea_short, 25))
    second = created(office.deduct(invoice, "D-2", tea_short, 25))
    _ = created(office.file(second))

    repayment = created(office.repay(first, "R-1", 25, include_accepted: true))
    expect office.parts(first) == (0, 25, 0, 0) and office.parts(second) == (25, 0, 0, 0)
    expect office.analyst.get("/work-list").int_at("items.size") == 0

    office.void(:settlement, repayment)
    expect office.parts(first) == (25, 0, 0, 0) and office.parts(second) == (0, 0, 0, 25)
    expect office.analyst.get("/work-list").text_at("items.0.stage") == "filed"
  })
}

test "a write-off never takes accepted money, nor a repayment what was written off" {
  with_office(office => {
    id = partly_supported(office)
    _ = created(office.write_off(id, "W-1", 10))
    expect office.parts(id) == (25, 0, 10, 65)
    expect is_refused(office.write_off(id, "W-2", 66), 409, "more_than_open")
    expect is_invalid(office.write_off(id, "W-2", 1, include_accepted: true), "include_accepted")

    expect is_refused(office.repay(id, "R-1", 90.01, include_accepted: true), 409, "more_than_held")
    _ = created(office.repay(id, "R-1", 90, include_accepted: true))
    expect office.parts(id) == (0, 90, 10, 0)
    expect office.parts(created(office.deduct(1, "D-2", tea_short, 25))) == (15, 0, 0, 10)
  })
}

test "repayments that are entered at once never take more than the retailer holds" {
  with_office(office => {
    id = partly_supported(office)
    statuses =
      tasks.map_index(4, i => office.repay(id, "R-{i}", 30, include_accepted: true).status())
    expect statuses.sorted() == [201, 201, 201, 409] and office.parts(id) == (10, 90, 0, 0)
  })
}
