// Analysts enter each amount that a retailer withheld.
import error
import json { Json }
import sql { Row }
import time { Date }
import server/db { Page, Tx }
import server/http { Created, SignedIn }
import server/row_ids { Id }
import server/verbs { Verbs }
import ./access { Analyst, Deductions }
import ./assessment
import ./division { Parts }
import ./entries { Audit, Paging, require_that }
import ./grounds { Ground }
import ./invoices
import ./retailers
import ./values { Amount, Code, Day }

pub fn add_routes(edit router: http.Router<Text>) {
  router.change("POST /deductions", add_deduction)
  router.read("GET /deductions", list_deductions)
  router.query("GET /deductions/:id", show_deduction)
  router.change("POST /deductions/:id/void", void_deduction)
}

pub data Deduction {
  id: Id<Deductions>,
  invoice_id: Int,
  reference: Code,
  ground: Ground,
  amount: Amount,
  deducted_on: Day,
  dispute_by: Date,
  parts: Parts,  // A void deduction keeps the ones that it had.
  audit: Audit,
}

pub Deduction is Json
pub Deduction is Row
pub Deduction is row_ids.Searchable { skip ground }

pub fn find(edit tx: Tx, id: Int) -> Deduction {
  error.found(tx.find<Deduction>(access.deductions(), id))
}

// Nothing happens to a deduction before it's taken.
pub fn Deduction.check_day(self, edit tx: Tx, field: Str, day: Day) {
  require_that(day >= @deducted_on, field, "can't be before the deduction was taken")
  entries.refuse_future(edit tx, field, day)
}

data NewDeduction is Json {
  invoice_id: Int,
  reference: Code,
  ground: Ground,
  amount: Amount,
  deducted_on: Day,
  dispute_by: Day?,  // For a notice that has a deadline of its own.
}

fn add_deduction(analyst: Analyst, edit tx: Tx, new: NewDeduction) -> Created<Deduction> {
  invoice = invoices.find(edit tx, new.invoice_id)
  invoice.audit.refuse_if_void()
  invoice.check_day(edit tx, "deducted_on", new.deducted_on)

  window = retailers.find(edit tx, invoice.retailer_id).dispute_window_days
  usual = new.deducted_on.plus_days(window) else panic("a Day is far from the last Date")
  dispute_by: Date = new.dispute_by else usual
  require_that(dispute_by >= new.deducted_on, "dispute_by", "can't be before deducted_on")

  ground = new.ground.stand_in()
  added = tx.execute_one<Int>("""
    insert into {access.deductions_for(analyst)}
      (invoice_id, reference, reason, sku, promotion_code, amount, deducted_on, dispute_by,
        accepted, recovered, written_off, open, entered_by)
    values ({invoice.id}, {new.reference}, {ground.reason}, {ground.sku}, {ground.promotion_code},
      {new.amount}, {new.deducted_on}, {dispute_by}, 0, 0, 0, {new.amount}, {analyst.id})
    on conflict do nothing returning id
    """)
  id = added else fail error.conflict("That deduction is already entered.", code: "duplicate")

  assessment.reassess(edit tx, [new.invoice_id])
  Created(find(edit tx, id))
}

// Void deductions are left out unless they're asked for, so that nobody adds them up by mistake.
data Filter is http.Query { invoice_id: Int?, reference: Code?, include_void: Bool = false }

fn list_deductions(_: SignedIn<Text>, filter: Filter, paging: Paging) -> Page<Deduction> {
  var rows = access.deductions()
  if not filter.include_void { rows = rows.where("voided_at is null") }
  if filter.invoice_id is some(id) { rows = rows.where("invoice_id = {id}") }
  if filter.reference is some(reference) { rows = rows.where("reference = {reference}") }
  db.page<Deduction>(rows, "id", paging.page())
}

fn show_deduction(_: SignedIn<Text>, edit tx: Tx, id: Int) -> Deduction { find(edit tx, id) }

// The database's rules refuse this while any of its settlements stands.
fn void_deduction(analyst: Analyst, edit tx: Tx, id: Int) {
  void = entries.voided<Deductions>(analyst.id)
  tx.must_change("update {access.deductions_for(analyst)} set {void} where id = {id}")
  assessment.reassess(edit tx, [find(edit tx, id).invoice_id])
}
