// Scenes about the server as a whole. Each module's routes have their scenes beside it.
import server/scenarios { anonymous }
import ./office { admin, hire, is_refused, test_keys, with_office, with_server }

with scenarios
with Keys, KeyChecks = test_keys()

const other_retailer: Str = `{"name":"ValueCo","dispute_window_days":60}`

test "only an admin hands out tokens, and a new token ends the last one" {
  with_server(() => {
    sam = hire("sam", "sales")
    expect anonymous().post("/retailers", other_retailer).status() == 401
    expect sam.post("/retailers", other_retailer).status() == 201
    expect sam.post("/accounts/2/token", "").status() == 403
    expect admin().post("/accounts/2/token", "").status() == 201
    expect sam.post("/retailers", other_retailer).status() == 401
  })
}

test "only sales staff enter a retailer, and only once" {
  with_office(office => {
    for other in [office.analyst, office.shipping, admin()] {
      expect other.post("/retailers", other_retailer).status() == 403
    }

    again = office.sales.post("/retailers", `{"name":"BIGMART","dispute_window_days":60}`)
    expect is_refused(again, 409, "duplicate")
  })
}

test "someone whose token is revoked can no longer read anything" {
  with_office(office => {
    expect admin().get("/accounts").json_at("items.1") == `{"id":2,"name":"ann","role":"analyst"}`
    expect admin().delete("/accounts/2/token").status() == 204
    expect office.analyst.get("/work-list").status() == 401
    expect office.sales.get("/work-list").status() == 200
  })
}
