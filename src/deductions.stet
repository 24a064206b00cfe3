// Analysts enter each amount that a retailer withheld.
import error
import json { Json }
import sql { Row }
import time { Date }
import server/db { Page, Tx }
import server/http { Created, SignedIn }
import server/row_ids { Id }
import server/verbs { Verbs }
import ./access { Analyst, Deductions }
import ./assessment
import ./division { Parts }
import ./entries { Audit, Paging, require_that }
import ./grounds { Ground }
import ./invoices
import ./periods { Period }
import ./retailers { Retailer }
import ./values { Amount, Code, Day }

pub fn add_routes(edit router: http.Router<Text>) {
  router.change("POST /deductions", add_deduction)
  router.read("GET /deductions", list_deductions)
  router.query("GET /deductions/:id", show_deduction)

  // Voiding a billback reassesses every invoice that it used.
  router.with(http.Options { time_limit: 2m }, patient => {
    patient.change("POST /deductions/:id/void", void_deduction)
  })
}

pub data Deduction {
  id: Id<Deductions>,
  scope: Scope,
  reference: Code,
  ground: Ground,
  amount: Amount,
  deducted_on: Day,
  dispute_by: Date,
  parts: Parts,  // A void deduction keeps the ones that it had.
  audit: Audit,
}

// The shipments that a deduction is taken on. One that has a period is a billback.
pub type Scope = invoice(id: Int) | period(Period)

// A deduction as JSON and the table have it.
pub data Fields is Json, Row {
  id: Id<Deductions>,
  invoice_id: Int? = none,
  retailer_id: Int? = none,
  shipped_from: Day? = none,
  shipped_to: Day? = none,
  reference: Code,
  ground: Ground,
  amount: Amount,
  deducted_on: Day,
  dispute_by: Date,
  parts: Parts,
  audit: Audit,
}

pub Fields is row_ids.Searchable { skip ground }

pub Deduction is StandIn {
  fn stand_in(self) -> Fields {
    Deduction { id, scope, reference, ground, amount, deducted_on, dispute_by, parts, audit } = self
    common = Fields { id, reference, ground, amount, deducted_on, dispute_by, parts, audit }
    match scope {
      :invoice(invoice_id) => Fields { ..common, invoice_id }
      :period(Period { retailer_id, shipped_from, shipped_to, .. }) => Fields {
        ..common,
        retailer_id,
        shipped_from,
        shipped_to,
      }
    }
  }

  fn from_stand_in(take fields: Fields) -> Deduction? {
    scope = try fields.scope()
    Fields { id, reference, ground, amount, deducted_on, dispute_by, parts, audit, .. } =
      take fields
    Deduction { id, scope, reference, ground, amount, deducted_on, dispute_by, parts, audit }
  }
}

// The table's `cites_invoice_or_period` sees to it that each row has one.
fn Fields.scope(self) -> Scope? {
  if @invoice_id is some(id) { return :invoice(id) }
  :promotion(promotion_code) = @ground else return none
  :period(Period {
    retailer_id: try @retailer_id,
    promotion_code,
    shipped_from: try @shipped_from,
    shipped_to: try @shipped_to,
  })
}

pub fn find(edit tx: Tx, id: Int) -> Deduction {
  error.found(tx.find<Deduction>(access.deductions(), id))
}

pub fn of_retailer(rows: sql.Rows<Deductions>, id: Int) -> sql.Rows<Deductions> {
  rows.where("""
    {id} = coalesce(deduction.retailer_id,
      (select invoice.retailer_id from {access.invoices()} where invoice.id = deduction.invoice_id))
    """)
}

// A debit memo's lines are a retailer's deductions under one reference.
pub fn on_memo(retailer_id: Int, memo: Code) -> sql.Rows<Deductions> {
  of_retailer(access.deductions(), retailer_id).where("reference = {memo} and voided_at is null")
}

pub fn Deduction.retailer(self, edit tx: Tx) -> Int {
  match @scope {
    :invoice(id) => invoices.find(edit tx, id).retailer_id
    :period(period) => period.retailer_id
  }
}

// Nothing happens to a deduction before it's taken.
pub fn Deduction.check_day(self, edit tx: Tx, field: Str, day: Day) {
  require_that(day >= @deducted_on, field, "can't be before the deduction was taken")
  entries.refuse_future(edit tx, field, day)
}

// Call this after voiding deductions, or changing their settlements. It loads each invoice's
// evidence once, however many of them cite it.
pub fn reassess(edit tx: Tx, changed: [Deduction]) {
  var invoice_ids = Set<Int>(), disturbed = List<Period>()
  for deduction in changed {
    match deduction.scope {
      :invoice(id) => invoice_ids.add(id)
      :period(period) if deduction.audit.voided_at is none => disturbed.push(period)
      :period(period) => assessment.remove_billback(edit tx, deduction.id.value, period)
    }
  }

  assessment.reassess(edit tx, invoice_ids.keys())
  assessment.reassess_billbacks(edit tx, disturbed)
}

// A notice may have a deadline of its own.
pub fn deadline(retailer: Retailer, deducted_on: Day, given: Day?) -> Date {
  usual = deducted_on.plus_days(retailer.dispute_window_days)
    else panic("a Day is far from the last Date")
  dispute_by: Date = given else usual
  require_that(dispute_by >= deducted_on, "dispute_by", "can't be before deducted_on")
  dispute_by
}

data NewDeduction is Json {
  invoice_id: Int,
  reference: Code,
  ground: Ground,
  amount: Amount,
  deducted_on: Day,
  dispute_by: Day?,
}

fn add_deduction(analyst: Analyst, edit tx: Tx, new: NewDeduction) -> Created<Deduction> {
  invoice = invoices.find(edit tx, new.invoice_id)
  invoice.audit.refuse_if_void()
  invoice.check_day(edit tx, "deducted_on", new.deducted_on)

  retailer = retailers.find(edit tx, invoice.retailer_id)
  dispute_by = deadline(retailer, new.deducted_on, new.dispute_by)

  ground = new.ground.stand_in()
  added = tx.execute_one<Int>("""
    insert into {access.deductions_for(analyst)}
      (invoice_id, reference, reason, sku, promotion_code, amount, deducted_on, dispute_by,
        accepted, recovered, written_off, open, entered_by)
    values ({invoice.id}, {new.reference}, {ground.reason}, {ground.sku}, {ground.promotion_code},
      {new.amount}, {new.deducted_on}, {dispute_by}, 0, 0, 0, {new.amount}, {analyst.id})
    on conflict do nothing returning id
    """)
  id = added else fail error.conflict("That deduction is already entered.", code: "duplicate")

  assessment.reassess(edit tx, [new.invoice_id])
  Created(find(edit tx, id))
}

// Void deductions are left out unless they're asked for, so that nobody adds them up by mistake.
data Filter is http.Query {
  invoice_id: Int?,
  retailer_id: Int?,
  promotion_code: Code?,
  reference: Code?,
  include_void: Bool = false,
}

fn list_deductions(_: SignedIn<Text>, filter: Filter, paging: Paging) -> Page<Deduction> {
  var rows = access.deductions()
  if not filter.include_void { rows = rows.where("voided_at is null") }
  if filter.invoice_id is some(id) { rows = rows.where("invoice_id = {id}") }
  if filter.reference is some(reference) { rows = rows.where("reference = {reference}") }
  if filter.promotion_code is some(code) { rows = rows.where("promotion_code = {code}") }
  if filter.retailer_id is some(id) { rows = of_retailer(rows, id) }

  db.page<Deduction>(rows, "id", paging.page())
}

fn show_deduction(_: SignedIn<Text>, edit tx: Tx, id: Int) -> Deduction { find(edit tx, id) }

// The database's rules refuse this while any of its settlements stands.
fn void_deduction(analyst: Analyst, edit tx: Tx, id: Int) {
  void = entries.voided<Deductions>(analyst.id)
  tx.must_change("update {access.deductions_for(analyst)} set {void} where id = {id}")
  reassess(edit tx, [find(edit tx, id)])
}
