// What the scenes share: the real server beside an empty database, on a simulated network and
// clock, and someone in each role. The clock starts on 2027-03-01.
import json
import keys { FakeKeys }
import server/db { Schema }
import server/scenarios { Reply, TestClient, as_user }
import server/test_db
import ./database
import ./main

const admin_token: Str = "the admin's token for tests"

// The test database accepts any client, so its password is empty.
pub fn test_keys() -> FakeKeys {
  FakeKeys.with_keys([("DATABASE_URL", "".bytes), ("ADMIN_TOKEN", admin_token.bytes)])
}

pub fn with_server(scene: fn()) { test_db.run(main.main, database.Migrations.steps, scene) }

fn with_token(name: Str, token: Str) -> TestClient {
  as_user(name).with_header("authorization", "Bearer {token}")
}

pub fn admin() -> TestClient { with_token("admin", admin_token) }

pub fn hire(name: Str, role: Str) -> TestClient {
  id = created(
    admin().post("/accounts", json.object().put("name", name).put("role", role).finish())
  )
  with_token(name, admin().post("/accounts/{id}/token", "").text_at("token"))
}

// Returns the id of what a request has added.
pub fn created(reply: Reply) -> Int {
  expect reply.status() == 201
  reply.int_at("id")
}

pub fn is_refused(reply: Reply, status: Int, code: Str) -> Bool {
  reply.status() == status and reply.text_at("code") == code
}

pub data Office { analyst: TestClient, sales: TestClient, shipping: TestClient }

// Retailer 1 allows 30 days for a dispute, and charges 3% of what arrives late.
pub fn with_office(scene: fn(Office)) {
  with_server(() => {
    office = Office {
      analyst: hire("ann", "analyst"),
      sales: hire("sam", "sales"),
      shipping: hire("shay", "shipping"),
    }

    terms = `{"name":"BigMart","dispute_window_days":30,"late_fee_percent":3}`
    _ = created(office.sales.post("/retailers", terms))
    scene(office)
  })
}
