import keys
import server/scenarios
import ./office {
  admin, created, is_invalid, is_refused, late, listed, tea_short, test_keys, with_office,
  with_upgrade,
}

with scenarios
with Keys, keys.KeyChecks = test_keys()

test "new terms apply to the invoices and deductions that are entered afterward" {
  with_office(office => {
    earlier = office.ship("A")
    first = created(office.deduct(earlier, "D-1", late, 100))
    terms = `{"name":"BigMart","dispute_window_days":10,"late_fee_percent":10}`
    expect office.sales.put("/retailers/1", terms).status() == 200
    expect office.analyst.get("/retailers").int_at("items.0.dispute_window_days") == 10

    later = office.ship("B")
    second = created(office.deduct(later, "D-2", late, 100))
    for invoice in [earlier, later] {
      _ = created(office.receive(invoice, "POD", tea: 100, on: "2027-02-16"))
    }

    expect office.parts(first).0 == 13.50 and office.parts(second).0 == 45
    expect office.analyst.get("/deductions/{first}").text_at("dispute_by") == "2027-03-22"
    expect office.analyst.get("/deductions/{second}").text_at("dispute_by") == "2027-03-02"
  })
}

test "an invoice and a deduction that are entered again get today's terms" {
  with_office(office => {
    mistake = office.ship_tea("A")
    first = office.deduct(mistake, "D-1", tea_short, 25, on: "2026-12-20")
    expect first.text_at("dispute_by") == "2027-01-19"
    terms = `{"name":"BigMart","dispute_window_days":90,"late_fee_percent":10}`
    expect office.sales.put("/retailers/1", terms).status() == 200

    office.void(:deduction, created(first))
    office.void(:invoice, mistake)
    invoice = office.ship_tea("A")
    second = office.deduct(invoice, "D-1", tea_short, 25, on: "2026-12-20")
    expect second.text_at("dispute_by") == "2027-03-20"
    expect [mistake, invoice].map(
      id => office.sales.get("/invoices/{id}").json_at("late_fee_percent")
    ) == ["3.00", "10.00"]
  })
}

test "new terms that leave out the late fee keep it" {
  with_office(office => {
    changed = office.sales.put("/retailers/1", `{"name":"BigMart","dispute_window_days":45}`)
    expect changed.status() == 200 and changed.json_at("late_fee_percent") == "3.00"

    invoice = office.ship_tea("A", deliver_by: "2026-10-16")
    _ = office.receive_tea(invoice, 100, on: "2026-10-17")
    fee = created(office.deduct(invoice, "D-1", late, 7.50, on: "2026-12-20"))
    expect office.parts(fee) == (7.50, 0, 0, 0)
  })
}

test "a late fee is 0 if that's sent, or if a new retailer has none" {
  with_office(office => {
    terms = `{"name":"BigMart","dispute_window_days":45,"late_fee_percent":0}`
    expect office.sales.put("/retailers/1", terms).json_at("late_fee_percent") == "0.00"
    unclear = office.sales.put("/retailers/1", terms.replace(":0", ":null"))
    expect is_invalid(unclear, "late_fee_percent")

    added = office.sales.post("/retailers", `{"name":"ValueCo","dispute_window_days":60}`)
    expect added.json_at("late_fee_percent") == "0.00"
  })
}

test "a retailer can't take another's name" {
  with_office(office => {
    id = created(office.sales.post("/retailers", `{"name":"ValueCo","dispute_window_days":60}`))
    terms = `{"name":"bigmart","dispute_window_days":60}`
    expect office.sales.put("/retailers/{id}", terms).status() == 409
    expect office.sales.put("/retailers/9", terms).status() == 404
    expect office.analyst.get("/retailers/{id}").text_at("name") == "ValueCo"
  })
}

test "a stray space doesn't make a second retailer" {
  with_office(office => {
    again = office.sales.post("/retailers", `{"name":"BigMart ","dispute_window_days":30}`)
    expect is_refused(again, 409, "duplicate")
  })
}

const saved_retailers: Sql = """
  insert into retailer (name, dispute_window_days, late_fee_percent)
  select unnest(array['BigMart ', 'BigMart', ' Value\u{a0} Co', 'value  co']), 30, 0
  """

test "names that were saved with stray spaces lose them, unless that would make two alike" {
  with_upgrade(:before_names_were_respaced, saved_retailers, () => {
    expect listed(admin(), "/retailers", (page, item) => page.text_at("{item}.name"))
      == ["BigMart ", "BigMart", "Value Co", "value  co"]
  })
}
