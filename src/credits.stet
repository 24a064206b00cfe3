// Analysts enter the credits that a retailer has already been given, so that it can't also deduct
// the same money.
import error
import json { Json }
import sql { Row }
import server/db { Page, Tx }
import server/http { Created, SignedIn }
import server/row_ids { Id }
import server/verbs { Verbs }
import ./access { Analyst, Credits }
import ./assessment
import ./entries { Audit, Paging, require_that }
import ./grounds { Ground }
import ./invoices
import ./promotions
import ./values { Amount, Code, Day }

pub fn add_routes(edit router: http.Router<Text>) {
  router.change("POST /invoices/:invoice_id/credits", add_credit)
  router.query("GET /invoices/:invoice_id/credits", list_credits)
  router.change("POST /credits/:id/void", void_credit)
}

data Credit {
  id: Id<Credits>,
  invoice_id: Int,
  reference: Code,
  ground: Ground,
  amount: Amount,
  issued_on: Day,
  audit: Audit,
}

Credit is Json
Credit is Row
Credit is row_ids.Searchable { skip ground }

data NewCredit is Json { reference: Code, ground: Ground, amount: Amount, issued_on: Day }

fn add_credit(analyst: Analyst, edit tx: Tx, invoice_id: Int, new: NewCredit) -> Created<Credit> {
  invoice = invoices.find(edit tx, invoice_id)
  invoice.audit.refuse_if_void()
  invoice.check_day(edit tx, "issued_on", new.issued_on)

  // A credit under a mistyped product or promotion would count against nothing.
  match new.ground {
    :shortage(sku) => {
      is_invoiced = invoices.lines_of(edit tx, invoice_id).any(line => line.sku == sku)
      require_that(is_invoiced, "ground.sku", "must be one of the invoice's products")
    }
    :promotion(code) => {
      is_agreed = promotions.is_agreed(edit tx, invoice.retailer_id, code)
      require_that(is_agreed, "ground.promotion_code", "must be one of the retailer's promotions")
    }
    :late_delivery => {}
  }

  ground = new.ground.stand_in()
  added = tx.execute_one<Credit>("""
    insert into {access.credits_for(analyst)}
      (invoice_id, reference, reason, sku, promotion_code, amount, issued_on, entered_by)
    values ({invoice_id}, {new.reference}, {ground.reason}, {ground.sku}, {ground.promotion_code},
      {new.amount}, {new.issued_on}, {analyst.id})
    on conflict do nothing returning *
    """)
  credit = added else fail error.conflict("That credit is already entered.", code: "duplicate")

  assessment.reassess(edit tx, [invoice_id])
  Created(credit)
}

fn list_credits(_: SignedIn<Text>, edit tx: Tx, invoice_id: Int, paging: Paging) -> Page<Credit> {
  invoice = invoices.find(edit tx, invoice_id)
  tx.page<Credit>(access.credits().where("invoice_id = {invoice.id}"), "id", paging.page())
}

fn void_credit(analyst: Analyst, edit tx: Tx, id: Int) {
  credit = error.found(tx.find<Credit>(access.credits(), id))
  void = entries.voided<Credits>(analyst.id)
  tx.must_change("update {access.credits_for(analyst)} set {void} where id = {id}")
  assessment.reassess(edit tx, [credit.invoice_id])
}
