// Shipping staff enter each invoice as its goods leave. Everything else cites an invoice.
import error
import json { Json }
import sql { Row }
import time
import server/db { Page, Tx }
import server/http { Created, SignedIn }
import server/row
import server/row_ids { Id }
import server/verbs { Verbs }
import ./access { Invoices, Shipping }
import ./assessment
import ./entries { Audit, Paging, are_distinct, require_that }
import ./retailers
import ./values { Code, Day, FeeRate, Price, Units, max_lines }

pub fn add_routes(edit router: http.Router<Text>) {
  router.with_errors(name_retailers, naming => naming.change("POST /invoices", add_invoice))
  router.read("GET /invoices", list_invoices)
  router.query("GET /invoices/:id", show_invoice)
  router.change("POST /invoices/:id/void", void_invoice)
}

pub data Line is Json, Row { sku: Code, units: Units, unit_price: Price }

pub data Invoice {
  id: Id<Invoices>,
  retailer_id: Int,
  number: Code,
  shipped_on: Day,
  deliver_by: Day?,
  late_fee_percent: FeeRate,  // The retailer's, when the invoice was entered.
  lines: List<Line>? = none,  // A list of invoices leaves these out.
  audit: Audit,
}

pub Invoice is Json
pub Invoice is Row { skip lines }
pub Invoice is row_ids.Searchable { skip lines }

pub fn find(edit tx: Tx, id: Int) -> Invoice {
  error.found(tx.find<Invoice>(access.invoices(), id))
}

// Nothing happens to an invoice before its goods are shipped.
pub fn Invoice.check_day(self, edit tx: Tx, field: Str, day: Day) {
  require_that(day >= @shipped_on, field, "can't be before the invoice was shipped")
  entries.refuse_future(edit tx, field, day)
}

pub fn lines_of(edit tx: Tx, id: Int) -> List<Line> {
  tx.all<Line>("select * from {access.invoice_lines()} where invoice_id = {id} order by sku")
}

type Lines = List<Line>
  where 1 <= it.size <= max_lines and are_distinct(it.map(line => line.sku)),
    "must list 1 to 1000 products, each once"

data NewInvoice is Json {
  retailer_id: Int,
  number: Code,
  shipped_on: Day,
  deliver_by: Day?,
  lines: Lines,
}

data LineRow is Row { invoice_id: Int, line: Line }

fn add_invoice(shipping: Shipping, edit tx: Tx, new: NewInvoice) -> Created<Invoice> {
  retailer = retailers.find(edit tx, new.retailer_id)
  entries.refuse_future(edit tx, "shipped_on", new.shipped_on)

  // A due date in the wrong year would concede a late fee, which nobody would then look at.
  if new.deliver_by is some(due) {
    is_recent = time.days_between(due, new.shipped_on) <= 90
    require_that(is_recent, "deliver_by", "can't be more than 90 days before shipped_on")
  }

  refuse_if_taken(edit tx, new.number)

  id = row.required(tx.execute_one<Int>("""
    insert into {access.invoices_for(shipping)}
      (retailer_id, number, shipped_on, deliver_by, late_fee_percent, entered_by)
    values ({retailer.id}, {new.number}, {new.shipped_on}, {new.deliver_by},
      {retailer.late_fee_percent}, {shipping.id})
    returning id
    """))

  rows = new.lines.map(line => LineRow { invoice_id: id, line })
  _ = tx.insert_all(access.invoice_lines_for(shipping), rows)
  assessment.add_invoice(edit tx, id)
  Created(with_lines(edit tx, id))
}

// We number our own invoices, so a number means one shipment. Several retailers have one only if
// they did before that was checked.
fn refuse_if_taken(edit tx: Tx, number: Code) {
  names = tx.all<Text>("""
    select retailer.name
    from {access.invoices()} join {access.retailers()} on retailer.id = retailer_id
    where number = {number} and voided_at is null order by invoice.id
    """)
  if names.is_empty() { return }

  fail error.with_sentence(
    error.conflict("That invoice is already entered.", code: "duplicate"),
    `That invoice is already entered for {retailers}.`,
    [("retailers", names.join(", "))],
  )
}

// An error's own message is logged, so it can't hold a name. This puts the names in the reply.
fn name_retailers(_: http.Request, e: error.Error) -> http.Response {
  some((sentence, [("retailers", names)])) = e.sentence() else fail e
  message = sentence.replace(`{retailers}`, names)
  http.json(e.status, json.object().put("error", message).put("code", e.client_code()).finish())
}

fn with_lines(edit tx: Tx, id: Int) -> Invoice {
  Invoice { ..find(edit tx, id), lines: lines_of(edit tx, id) }
}

data Filter is http.Query { retailer_id: Int?, number: Code? }

fn list_invoices(_: SignedIn<Text>, filter: Filter, paging: Paging) -> Page<Invoice> {
  var rows = access.invoices()
  if filter.retailer_id is some(id) { rows = rows.where("retailer_id = {id}") }
  if filter.number is some(number) { rows = rows.where("number = {number}") }
  db.page<Invoice>(rows, "id", paging.page())
}

fn show_invoice(_: SignedIn<Text>, edit tx: Tx, id: Int) -> Invoice { with_lines(edit tx, id) }

// The database's rules refuse this while anything that cites the invoice stands.
fn void_invoice(shipping: Shipping, edit tx: Tx, id: Int) {
  void = entries.voided<Invoices>(shipping.id)
  tx.must_change("update {access.invoices_for(shipping)} set {void} where id = {id}")
  assessment.remove_invoice(edit tx, id)
}
