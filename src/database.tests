import keys
import sql
import server/scenarios
import server/test_db
import ./office { created, test_keys, with_office, tea_short }

with scenarios
with Keys, keys.KeyChecks = test_keys()

fn is_rejected(statement: sql.Statement) -> Bool {
  with db.Db = test_db.of_scene() {
    db.transaction(tx => tx.execute(statement)) catch _ { return true }
  }

  false
}

test "the database refuses a write that would break a rule, whichever program sends it" {
  with_office(office => {
    invoice = office.ship()
    _ = created(office.receive(invoice, "POD-1", tea: 90))
    _ = created(office.credit(invoice, "CM-1", tea_short, 5))
    _ = created(office.deduct(invoice, "D-1", tea_short, 20))
    _ = created(office.repay(created(office.deduct(invoice, "D-2", tea_short, 20)), "R-1", 5))
    expect not is_rejected("update deduction set accepted = 19, open = 1 where id = 1")
    expect not is_rejected("update deduction set accepted = 20, open = 0 where id = 1")

    // The parts don't add up, or don't match the settlements.
    expect is_rejected("update deduction set open = 14 where id = 2")
    expect is_rejected("update deduction set recovered = 6, open = 14 where id = 2")
    expect is_rejected("update deduction set written_off = 1, open = 14 where id = 2")

    // More is accepted than was short and not yet credited.
    expect is_rejected("update deduction set accepted = 0.01, open = 14.99 where id = 2")
    expect is_rejected("update credit set amount = 6")
    expect is_rejected("update receipt_line set units = 91 where sku = 'TEA'")
    expect is_rejected("update receipt set voided_at = now()")
  })
}
