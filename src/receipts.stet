// Shipping staff enter the receipts that a retailer signed. An invoice has one for each delivery.
import error
import json { Json }
import sql { Row }
import server/db { Page, Tx }
import server/http { Created, SignedIn }
import server/row_ids { Id }
import server/verbs { Verbs }
import ./access { Receipts, Shipping }
import ./assessment
import ./entries { Audit, Paging, require_that }
import ./invoices
import ./values { Code, Day, Name, UnitsOrNone }

pub fn add_routes(edit router: http.Router<Text>) {
  router.change("POST /invoices/:invoice_id/receipts", add_receipt)
  router.query("GET /invoices/:invoice_id/receipts", list_receipts)
  router.query("GET /receipts/:id", show_receipt)
  router.change("POST /receipts/:id/void", void_receipt)
}

data Line is Json, Row { sku: Code, units: UnitsOrNone }

pub data Receipt {
  id: Id<Receipts>,
  invoice_id: Int,
  reference: Code,
  delivered_on: Day,
  signed_by: Text,
  lines: List<Line>? = none,  // A list of receipts leaves these out.
  audit: Audit,
}

pub Receipt is Json
pub Receipt is Row { skip lines }
pub Receipt is row_ids.Searchable { skip lines }

fn find(edit tx: Tx, id: Int) -> Receipt { error.found(tx.find<Receipt>(access.receipts(), id)) }

data NewReceipt is Json { reference: Code, delivered_on: Day, signed_by: Name, lines: List<Line> }
data LineRow is Row { receipt_id: Int, line: Line }

fn add_receipt(
  shipping: Shipping,
  edit tx: Tx,
  invoice_id: Int,
  new: NewReceipt,
) -> Created<Receipt> {
  invoice = invoices.find(edit tx, invoice_id)
  invoice.audit.refuse_if_void()
  invoice.check_day(edit tx, "delivered_on", new.delivered_on)

  // A product that was left out by mistake would otherwise count as wholly missing.
  invoiced = invoices.lines_of(edit tx, invoice_id).map(line => line.sku)
  require_that(
    new.lines.size == invoiced.size and Set.of(new.lines.map(line => line.sku)) == Set.of(invoiced),
    "lines",
    "must list each of the invoice's products once, with 0 units if none came",
  )

  added = tx.execute_one<Int>("""
    insert into {access.receipts_for(shipping)}
      (invoice_id, reference, delivered_on, signed_by, entered_by)
    values ({invoice_id}, {new.reference}, {new.delivered_on}, {new.signed_by}, {shipping.id})
    on conflict do nothing returning id
    """)
  id = added else fail error.conflict("That receipt is already entered.", code: "duplicate")

  rows = new.lines.map(line => LineRow { receipt_id: id, line })
  _ = tx.insert_all(access.receipt_lines_for(shipping), rows)
  assessment.reassess(edit tx, [invoice_id])
  Created(with_lines(edit tx, id))
}

fn with_lines(edit tx: Tx, id: Int) -> Receipt {
  receipt = find(edit tx, id)
  lines =
    tx.all<Line>("select * from {access.receipt_lines()} where receipt_id = {id} order by sku")
  Receipt { ..receipt, lines }
}

fn list_receipts(_: SignedIn<Text>, edit tx: Tx, invoice_id: Int, paging: Paging) -> Page<Receipt> {
  invoice = invoices.find(edit tx, invoice_id)
  tx.page<Receipt>(access.receipts().where("invoice_id = {invoice.id}"), "id", paging.page())
}

fn show_receipt(_: SignedIn<Text>, edit tx: Tx, id: Int) -> Receipt { with_lines(edit tx, id) }

fn void_receipt(shipping: Shipping, edit tx: Tx, id: Int) {
  void = entries.voided<Receipts>(shipping.id)
  tx.must_change("update {access.receipts_for(shipping)} set {void} where id = {id}")
  assessment.reassess(edit tx, [find(edit tx, id).invoice_id])
}
