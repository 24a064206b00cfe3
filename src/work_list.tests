import keys
import server/scenarios { kill, start, wait }
import ./office { Office, created, late, references, tea_short, test_keys, with_office }

with scenarios
with Keys, keys.KeyChecks = test_keys()

// The references on the work list, read two at a time.
fn work_list(office: Office, filter: Str = "") -> List<Text> {
  references(office.analyst, "/work-list?limit=2&{filter}")
}

test "the work list has all the open money, by deadline and then as it was entered" {
  with_office(office => {
    invoice = office.ship()
    _ = created(office.receive(invoice, "POD-1", tea: 90))
    _ = created(office.deduct(invoice, "FAR", late, 900, dispute_by: "2999-12-31"))
    _ = created(office.deduct(invoice, "SMALL", late, 9))
    _ = created(office.deduct(invoice, "TIED", late, 9))
    _ = created(office.deduct(invoice, "LARGE", late, 10))
    _ = created(office.deduct(invoice, "SOON", late, 1, on: "2027-02-19"))
    _ = created(office.deduct(invoice, "ACCEPTED", tea_short, 25))
    _ = created(office.repay(created(office.deduct(invoice, "REPAID", late, 5)), "R", 5))
    office.void(:deduction, created(office.deduct(invoice, "VOID", late, 5)))

    expect work_list(office) == ["SOON", "SMALL", "TIED", "LARGE", "FAR"]
    expect work_list(office, "retailer_id=1").size == 5
      and work_list(office, "retailer_id=2").is_empty()
  })
}

test "an unknown filter is ignored" {
  with_office(office => {
    _ = created(office.deduct(office.ship(), "D-1", late, 5))
    expect work_list(office, "retailer=2") == ["D-1"]
  })
}

test "a deadline includes its day, and money stays listed after it" {
  with_office(office => {
    _ = created(office.deduct(office.ship(), "D-1", late, 5, dispute_by: "2027-03-01"))
    expect office.analyst.get("/work-list?stage=to_file").int_at("items.0.days_left") == 0

    kill()
    wait(24h)
    start([])
    expect work_list(office, "stage=to_file").is_empty()
    expect office.analyst.get("/work-list?stage=missed_deadline").int_at("items.0.days_left") == -1
  })
}
