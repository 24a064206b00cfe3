// Analysts enter an allowance that a retailer took as one amount, for all of a period's shipments.
// Once it's entered, a billback is a deduction like any other.
import error
import json { Json }
import sql { Row }
import server/db { Page, Tx }
import server/http { Created, SignedIn }
import server/verbs { Verbs }
import ./access { Analyst }
import ./assessment
import ./deductions { Deduction }
import ./entries { Paging, require_that }
import ./matters
import ./periods { Period }
import ./retailers
import ./values { Amount, Code, Day, Total }

pub fn add_routes(edit router: http.Router<Text>) {
  // It loads the evidence of every invoice in the period, and may need several tries.
  router.with(http.Options { time_limit: 2m }, patient => {
    patient.change("POST /billbacks", add_billback)
  })

  router.query("GET /deductions/:id/invoices", list_invoices)
}

data NewBillback is Json {
  retailer_id: Int,
  promotion_code: Code,
  reference: Code,
  amount: Amount,
  deducted_on: Day,
  shipped_from: Day,
  shipped_to: Day,
  dispute_by: Day?,
}

fn add_billback(analyst: Analyst, edit tx: Tx, new: NewBillback) -> Created<Deduction> {
  retailer = retailers.find(edit tx, new.retailer_id)
  require_that(new.shipped_to >= new.shipped_from, "shipped_to", "can't be before shipped_from")
  require_that(new.shipped_to <= new.deducted_on, "shipped_to", "can't be after deducted_on")
  entries.refuse_future(edit tx, "deducted_on", new.deducted_on)
  dispute_by = deductions.deadline(retailer, new.deducted_on, new.dispute_by)

  added = tx.execute_one<Int>("""
    insert into {access.deductions_for(analyst)}
      (retailer_id, shipped_from, shipped_to, reference, reason, promotion_code, amount, deducted_on,
        dispute_by, accepted, recovered, written_off, open, entered_by)
    values ({retailer.id}, {new.shipped_from}, {new.shipped_to}, {new.reference}, 'promotion',
      {new.promotion_code}, {new.amount}, {new.deducted_on}, {dispute_by}, 0, 0, 0, {new.amount},
      {analyst.id})
    on conflict do nothing returning id
    """)
  id = added else fail error.conflict("That billback is already entered.", code: "duplicate")

  NewBillback { retailer_id, promotion_code, shipped_from, shipped_to, .. } = new
  period = Period { retailer_id, promotion_code, shipped_from, shipped_to }
  assessment.add_billback(edit tx, id, period)
  Created(deductions.find(edit tx, id))
}

// What an invoice had for a billback when its turn came, and what that used.
pub data Turn is Row {
  invoice_id: Int,
  shipped_on: Day,
  units: Int,
  owed: Total,
  credited: Total,
  available: Total,
  used: Total,
}

// There's one for each invoice that it covers. They aren't saved, since that would take a row for
// every pair of a billback and an invoice.
pub fn turns_of(id: Int, period: Period) -> sql.Rows<Turn> {
  """
    select invoice_id, shipped_on, units, owed, credited,
      greatest(0, owed - credited
        - (select coalesce(sum(amount - recovered), 0) from {access.deductions()}
          where deduction.invoice_id = allowance.invoice_id and voided_at is null
            and deduction.promotion_code = allowance.promotion_code and deduction.id < {id})
        - (select coalesce(sum(used), 0) from {access.shares()}
          where share.invoice_id = allowance.invoice_id
            and share.promotion_code = allowance.promotion_code and billback_id < {id})
      ) as available,
      (select coalesce(sum(used), 0) from {access.shares()}
        where share.invoice_id = allowance.invoice_id and billback_id = {id}) as used
    from {matters.allowances_in(period)}
    """
}

data Covered is Json, Row {
  invoice_id: Int,
  number: Code,
  shipped_on: Day,
  units: Int,
  owed: Total,
  available: Total,
  used: Total,
}

// They're in the order that the billback uses them.
fn list_invoices(_: SignedIn<Text>, edit tx: Tx, id: Int, paging: Paging) -> Page<Covered> {
  billback = deductions.find(edit tx, id)
  :period(period) = billback.scope else fail error.not_found()
  billback.audit.refuse_if_void()

  rows: sql.Rows<Covered> = """
    select invoice_id, number, turn.shipped_on, units, owed, available, used
    from {turns_of(id, period)} turn join {access.invoices()} on invoice.id = invoice_id
    """
  tx.page<Covered>(rows, "shipped_on, invoice_id", paging.page())
}
