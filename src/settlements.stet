// Analysts settle a deduction's open money in parts, as the retailer repays it or as it's given up.
import error
import json { Json }
import sql { Row }
import server/db { Page, Tx }
import server/http { Created, SignedIn }
import server/row_ids { Id }
import server/verbs { Verbs }
import ./access { Analyst, Settlements }
import ./assessment
import ./deductions
import ./entries { Audit, Paging }
import ./values { Amount, Code, Day, Note }

pub fn add_routes(edit router: http.Router<Text>) {
  router.change("POST /deductions/:deduction_id/repayments", add_repayment)
  router.change("POST /deductions/:deduction_id/write-offs", add_write_off)
  router.query("GET /deductions/:deduction_id/settlements", list_settlements)
  router.change("POST /settlements/:id/void", void_settlement)
}

type Kind = repayment | write_off
Kind is Row

data Settlement is Json, Row {
  id: Id<Settlements>,
  deduction_id: Int,
  kind: Kind,
  reference: Code,
  amount: Amount,
  settled_on: Day,
  note: Text?,
  audit: Audit,
}

// The reference is the retailer's remittance, or the journal entry of a write-off.
data NewSettlement is Json { reference: Code, amount: Amount, settled_on: Day, note: Note? }

fn add_repayment(
  analyst: Analyst,
  edit tx: Tx,
  deduction_id: Int,
  new: NewSettlement,
) -> Created<Settlement> {
  Created(settle(analyst, edit tx, deduction_id, :repayment, new))
}

fn add_write_off(
  analyst: Analyst,
  edit tx: Tx,
  deduction_id: Int,
  new: NewSettlement,
) -> Created<Settlement> {
  Created(settle(analyst, edit tx, deduction_id, :write_off, new))
}

fn settle(
  analyst: Analyst,
  edit tx: Tx,
  deduction_id: Int,
  kind: Kind,
  new: NewSettlement,
) -> Settlement {
  deduction = deductions.find(edit tx, deduction_id)
  deduction.audit.refuse_if_void()
  deduction.check_day(edit tx, "settled_on", new.settled_on)

  // This comes before the test of the amount, so that a repeat is told that it's a repeat.
  added = tx.execute_one<Settlement>("""
    insert into {access.settlements_for(analyst)}
      (deduction_id, kind, reference, amount, settled_on, note, entered_by)
    values ({deduction_id}, {kind}, {new.reference}, {new.amount}, {new.settled_on}, {new.note},
      {analyst.id})
    on conflict do nothing returning *
    """)
  settlement = added else fail error.conflict("That is already entered.", code: "duplicate")

  if new.amount > deduction.parts.open {
    fail error.conflict("Only {deduction.parts.open} is open.", code: "more_than_open")
  }

  assessment.reassess(edit tx, [deduction.invoice_id])
  settlement
}

fn list_settlements(
  _: SignedIn<Text>,
  edit tx: Tx,
  deduction_id: Int,
  paging: Paging,
) -> Page<Settlement> {
  deduction = deductions.find(edit tx, deduction_id)
  rows = access.settlements().where("deduction_id = {deduction.id}")
  tx.page<Settlement>(rows, "id", paging.page())
}

fn void_settlement(analyst: Analyst, edit tx: Tx, id: Int) {
  settlement = error.found(tx.find<Settlement>(access.settlements(), id))
  void = entries.voided<Settlements>(analyst.id)
  tx.must_change("update {access.settlements_for(analyst)} set {void} where id = {id}")
  assessment.reassess(edit tx, [deductions.find(edit tx, settlement.deduction_id).invoice_id])
}
