// What the scenes share: the real server beside an empty database, on a simulated network and
// clock, and someone in each role. The clock starts on 2027-03-01.
import json
import keys { FakeKeys }
import sql
import server/db { Schema }
import server/scenarios { Reply, TestClient, as_user }
import server/test_db
import ./database
import ./main
import ./values { Money }

const admin_token: Str = "the admin's token for tests"

// The test database accepts any client, so its password is empty.
pub fn test_keys() -> FakeKeys {
  FakeKeys.with_keys([("DATABASE_URL", "".bytes), ("ADMIN_TOKEN", admin_token.bytes)])
}

pub fn with_server(scene: fn()) { test_db.run(main.main, database.Migrations.steps, scene) }

// Older versions of the program, and how many of the migrations each had.
pub table Version                     | steps_run: Size {
  before_filings_counted_write_offs   | 22
  before_names_were_respaced          | 23
  before_invoice_and_credit_checks    | 24
  before_billbacks                    | 30
  before_cheque_totals_and_allowances | 38
}

// Starts the server on rows that an older version saved.
pub fn with_upgrade(from: Version, saved: Sql, scene: fn()) {
  test_db.run(main.main, database.Migrations.steps[..from.steps_run], inserts: [saved], scene)
}

fn with_token(name: Str, token: Str) -> TestClient {
  as_user(name).with_header("authorization", "Bearer {token}")
}

pub fn admin() -> TestClient { with_token("admin", admin_token) }

pub fn hire(name: Str, role: Str) -> TestClient {
  id = created(
    admin().post("/accounts", json.object().put("name", name).put("role", role).finish())
  )
  with_token(name, admin().post("/accounts/{id}/token", "").text_at("token"))
}

// Returns the id of what a request has added.
pub fn created(reply: Reply) -> Int {
  expect reply.status() == 201
  reply.int_at("id")
}

pub fn is_refused(reply: Reply, status: Int, code: Str) -> Bool {
  reply.status() == status and reply.text_at("code") == code
}

pub fn is_invalid(reply: Reply, field: Str) -> Bool {
  reply.status() == 400 and reply.text_at("field") == field
}

pub data Office { analyst: TestClient, sales: TestClient, shipping: TestClient }

pub fn hire_office() -> Office {
  Office {
    analyst: hire("ann", "analyst"),
    sales: hire("sam", "sales"),
    shipping: hire("shay", "shipping"),
  }
}

// Retailer 1 allows 30 days for a dispute, and charges 3% of what arrives late.
pub fn with_office(scene: fn(Office)) {
  with_server(() => {
    office = hire_office()
    terms = `{"name":"BigMart","dispute_window_days":30,"late_fee_percent":3}`
    _ = created(office.sales.post("/retailers", terms))
    scene(office)
  })
}

pub fn Office.add_retailer(self, name: Str) -> Int {
  terms = json.object().put("name", name).put("dispute_window_days", 30)
  created(@sales.post("/retailers", terms.finish()))
}

const only_tea: Str = `[{"sku":"TEA","units":100,"unit_price":2.50}]`

const tea_and_jam: Str =
  `[{"sku":"TEA","units":100,"unit_price":2.50},{"sku":"JAM","units":40,"unit_price":5}]`

pub fn invoice_body(
  number: Str,
  shipped_on: Str = "2027-02-10",
  retailer: Int = 1,
  deliver_by: Str? = "2027-02-15",
  lines: Str = tea_and_jam,
) -> Text {
  var body = json.object()
    .put("retailer_id", retailer)
    .put("number", number)
    .put("shipped_on", shipped_on)
    .raw("lines", lines)
  if deliver_by is some(day) { body = body.put("deliver_by", day) }
  body.finish()
}

pub fn Office.try_ship(self, body: Str) -> Reply { @shipping.post("/invoices", body) }

// 100 of TEA at 2.50 and 40 of JAM at 5.00, due on 15 February.
pub fn Office.ship(self, number: Str = "INV-1", shipped_on: Str = "2027-02-10") -> Int {
  created(@try_ship(invoice_body(number, shipped_on)))
}

// Just the TEA, with no due date unless it's given one.
pub fn Office.ship_tea(
  self,
  number: Str,
  on: Str = "2026-10-15",
  retailer: Int = 1,
  deliver_by: Str? = none,
) -> Int {
  created(@try_ship(invoice_body(number, on, retailer, deliver_by, only_tea)))
}

pub fn receipt_body(reference: Str, on: Str, lines: Str) -> Text {
  json.object()
    .put("reference", reference)
    .put("delivered_on", on)
    .put("signed_by", "R. Dock")
    .raw("lines", lines)
    .finish()
}

pub fn Office.receive(
  self,
  invoice: Int,
  reference: Str,
  tea: Int,
  jam: Int = 40,
  on: Str = "2027-02-12",
) -> Reply {
  lines = "[\{\"sku\":\"TEA\",\"units\":{tea}},\{\"sku\":\"JAM\",\"units\":{jam}}]"
  @shipping.post("/invoices/{invoice}/receipts", receipt_body(reference, on, lines))
}

// For an invoice that has just TEA.
pub fn Office.receive_tea(self, invoice: Int, units: Int, on: Str = "2026-12-01") -> Int {
  body = receipt_body("POD", on, "[\{\"sku\":\"TEA\",\"units\":{units}}]")
  created(@shipping.post("/invoices/{invoice}/receipts", body))
}

// A promotion that allows so much on each unit of TEA.
pub fn Office.agree(
  self,
  code: Str,
  from: Str = "2027-02-01",
  to: Str = "2027-02-10",
  retailer: Int = 1,
  allowance: Money = 0.20,
) -> Reply {
  body = json.object()
    .put("retailer_id", retailer)
    .put("code", code)
    .put("starts_on", from)
    .put("ends_on", to)
    .raw("lines", "[\{\"sku\":\"TEA\",\"allowance_per_unit\":{allowance}}]")
  @sales.post("/promotions", body.finish())
}

pub const tea_short: Str = `{"reason":"shortage","sku":"TEA"}`
pub const jam_short: Str = `{"reason":"shortage","sku":"JAM"}`
pub const february_deal: Str = `{"reason":"promotion","promotion_code":"FEB"}`
pub const late: Str = `{"reason":"late_delivery"}`

// The ground of a promotion.
pub fn under(code: Str) -> Text {
  json.object().put("reason", "promotion").put("promotion_code", code).finish()
}

pub fn Office.deduct(
  self,
  invoice: Int,
  reference: Str,
  ground: Str,
  amount: Money,
  on: Str = "2027-02-20",
  dispute_by: Str? = none,
) -> Reply {
  var body = json.object()
    .put("invoice_id", invoice)
    .put("reference", reference)
    .raw("ground", ground)
    .put("amount", amount)
    .put("deducted_on", on)
  if dispute_by is some(day) { body = body.put("dispute_by", day) }
  @analyst.post("/deductions", body.finish())
}

pub fn Office.bill_back(
  self,
  reference: Str,
  amount: Money,
  code: Str = "FEB",
  from: Str = "2027-02-01",
  to: Str = "2027-02-15",
  on: Str = "2027-02-20",
  dispute_by: Str? = none,
  retailer: Int = 1,
) -> Reply {
  var body = json.object()
    .put("retailer_id", retailer)
    .put("promotion_code", code)
    .put("reference", reference)
    .put("amount", amount)
    .put("deducted_on", on)
    .put("shipped_from", from)
    .put("shipped_to", to)
  if dispute_by is some(day) { body = body.put("dispute_by", day) }
  @analyst.post("/billbacks", body.finish())
}

pub fn money_at(reply: Reply, path: Str) -> Money {
  Money.read(reply.json_at(path)) else panic("that isn't an amount")
}

// Reads every page of a list. `read_item` is given a page, and the path of one item in it.
pub fn listed<T: Owned>(by: TestClient, path: Str, read_item: fn(Reply, Str) -> T) -> List<T> {
  var items = List<T>(), page = by.get(path)
  loop {
    for at in 0..page.int_at("items.size") { items.push(read_item(page, "items.{at}")) }
    if not page.contains(`"next":"`) { return items }
    page = by.get("{path}{if path.has('?') { "&" } else { "?" }}after={page.text_at("next")}")
  }
}

pub fn references(by: TestClient, path: Str) -> List<Text> {
  listed(by, path, (page, item) => page.text_at("{item}.reference"))
}

// A deduction's accepted, recovered, written off and open amounts.
pub fn Office.parts(self, id: Int) -> (Money, Money, Money, Money) {
  shown = @analyst.get("/deductions/{id}")
  (
    money_at(shown, "parts.accepted"),
    money_at(shown, "parts.recovered"),
    money_at(shown, "parts.written_off"),
    money_at(shown, "parts.open"),
  )
}

pub fn Office.letter(self, id: Int) -> Text {
  @analyst.get("/deductions/{id}/dispute").text_at("letter")
}

pub fn Office.credit(self, invoice: Int, reference: Str, ground: Str, amount: Money) -> Reply {
  body = json.object()
    .put("reference", reference)
    .raw("ground", ground)
    .put("amount", amount)
    .put("issued_on", "2027-02-18")
  @analyst.post("/invoices/{invoice}/credits", body.finish())
}

fn settlement_body(reference: Str, amount: Money, on: Str, include_accepted: Bool?) -> Text {
  var body = json.object().put("reference", reference).put("amount", amount).put("settled_on", on)
  if include_accepted is some(flag) { body = body.put("include_accepted", flag) }
  body.finish()
}

pub fn Office.repay(
  self,
  id: Int,
  reference: Str,
  amount: Money,
  on: Str = "2027-03-01",
  include_accepted: Bool? = none,
) -> Reply {
  body = settlement_body(reference, amount, on, include_accepted)
  @analyst.post("/deductions/{id}/repayments", body)
}

pub fn Office.repay_memo(
  self,
  memo: Str,
  reference: Str,
  amount: Money,
  on: Str = "2027-03-01",
  note: Str? = none,
  retailer: Int = 1,
) -> Reply {
  var body = json.object()
    .put("retailer_id", retailer)
    .put("memo", memo)
    .put("reference", reference)
    .put("amount", amount)
    .put("settled_on", on)
  if note is some(text) { body = body.put("note", text) }
  @analyst.post("/memo-repayments", body.finish())
}

pub fn Office.write_off(
  self,
  id: Int,
  reference: Str,
  amount: Money,
  on: Str = "2027-03-01",
  include_accepted: Bool? = none,
) -> Reply {
  body = settlement_body(reference, amount, on, include_accepted)
  @analyst.post("/deductions/{id}/write-offs", body)
}

pub fn Office.file(self, id: Int, on: Str = "2027-03-01", note: Str? = none) -> Reply {
  var body = json.object().put("filed_on", on)
  if note is some(text) { body = body.put("note", text) }
  @analyst.post("/deductions/{id}/filings", body.finish())
}

pub type Kind = invoice | receipt | promotion | credit | deduction | settlement | filing

// The role that enters that kind of entry asks to void it.
pub fn Office.try_void(self, kind: Kind, id: Int) -> Reply {
  by = match kind {
    :invoice | :receipt => @shipping
    :promotion => @sales
    :credit | :deduction | :settlement | :filing => @analyst
  }

  by.post("/{kind}s/{id}/void", "")
}

pub fn Office.void(self, kind: Kind, id: Int) { expect @try_void(kind, id).status() == 204 }
