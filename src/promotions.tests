import keys
import server/scenarios
import ./office { created, is_invalid, is_refused, test_keys, with_office }

with scenarios
with Keys, keys.KeyChecks = test_keys()

test "a promotion is kept with its allowances, and its code is used once until it's voided" {
  with_office(office => {
    id = created(office.agree("feb"))
    shown = office.analyst.get("/promotions/{id}")
    expect shown.json_at("lines") == `[{"sku":"TEA","allowance_per_unit":0.20}]`
    expect is_refused(office.agree("FEB"), 409, "duplicate")

    office.void(:promotion, id)
    _ = created(office.agree("FEB"))
    _ = created(office.agree("OTHER"))
    expect office.analyst.get("/promotions?retailer_id=1&code=feb").int_at("items.size") == 2
  })
}

test "a promotion may last one day or lie ahead, but not end before it starts" {
  with_office(office => {
    _ = created(office.agree("A", from: "2028-01-01", to: "2028-01-01"))
    expect is_invalid(office.agree("B", from: "2027-02-02", to: "2027-02-01"), "ends_on")
    expect office.agree("C", retailer: 9).status() == 404
  })
}
