// Analysts settle a deduction in parts, as the retailer repays its money or as that's given up.
import error
import json { Json }
import sql { Row }
import server/db { Page, Tx }
import server/http { Created, SignedIn }
import server/row_ids { Id }
import server/verbs { Verbs }
import ./access { Analyst, Settlements }
import ./cheques
import ./deductions
import ./division { Parts }
import ./entries { Audit, Paging, require_that }
import ./values { Amount, Code, Day, Note }

pub fn add_routes(edit router: http.Router<Text>) {
  router.change("POST /deductions/:deduction_id/write-offs", add_write_off)
  router.query("GET /deductions/:deduction_id/settlements", list_settlements)

  // A repayment can change what a billback uses of every invoice in its period.
  router.with(http.Options { time_limit: 2m }, patient => {
    patient.change("POST /deductions/:deduction_id/repayments", add_repayment)
    patient.change("POST /settlements/:id/void", void_settlement)
  })
}

pub type Kind = repayment | write_off
pub Kind is Row

pub data Settlement is Json, Row {
  id: Id<Settlements>,
  deduction_id: Int,
  kind: Kind,
  reference: Code,
  amount: Amount,
  settled_on: Day,
  note: Text?,
  audit: Audit,
}

// The reference is the retailer's remittance, or the journal entry of a write-off.
data NewSettlement is Json {
  reference: Code,
  amount: Amount,
  settled_on: Day,
  note: Note?,
  include_accepted: Bool = false,
}

fn add_repayment(
  analyst: Analyst,
  edit tx: Tx,
  deduction_id: Int,
  new: NewSettlement,
) -> Created<Settlement> {
  Created(settle(analyst, edit tx, deduction_id, :repayment, new))
}

fn add_write_off(
  analyst: Analyst,
  edit tx: Tx,
  deduction_id: Int,
  new: NewSettlement,
) -> Created<Settlement> {
  require_that(not new.include_accepted, "include_accepted", "is only for a repayment")
  Created(settle(analyst, edit tx, deduction_id, :write_off, new))
}

fn settle(
  analyst: Analyst,
  edit tx: Tx,
  deduction_id: Int,
  kind: Kind,
  new: NewSettlement,
) -> Settlement {
  deduction = deductions.find(edit tx, deduction_id)
  deduction.audit.refuse_if_void()
  deduction.check_day(edit tx, "settled_on", new.settled_on)

  // These come before the test of the amount, so that a repeat is told that it's a repeat.
  if kind == :repayment {
    cheques.refuse_past_cheque(edit tx, deduction, new.reference, new.amount)
  }

  added = tx.execute_one<Settlement>("""
    insert into {access.settlements_for(analyst)}
      (deduction_id, kind, reference, amount, settled_on, note, include_accepted, entered_by)
    values ({deduction_id}, {kind}, {new.reference}, {new.amount}, {new.settled_on}, {new.note},
      {new.include_accepted}, {analyst.id})
    on conflict do nothing returning *
    """)
  settlement = added else fail error.conflict("That is already entered.", code: "duplicate")

  check_amount(kind, new, deduction.parts)
  deductions.reassess(edit tx, [deduction])
  settlement
}

fn check_amount(kind: Kind, new: NewSettlement, parts: Parts) {
  // The harm: money is taken that the retailer doesn't hold, or that we accept and didn't ask for.
  claim if succeeds { new.amount <= parts.open + parts.accepted }
  claim if succeeds and new.amount > parts.open { kind == :repayment and new.include_accepted }

  // The other harm: cash that came back can't be recorded.
  claim if new.amount <= parts.open { succeeds }
  claim if kind == :repayment
      and new.include_accepted
      and new.amount <= parts.open + parts.accepted {
    succeeds
  }

  Parts { open, accepted, .. } = parts
  if new.amount <= open { return }
  if kind == :repayment and new.include_accepted {
    held = open + accepted
    if new.amount <= held { return }
    fail error.conflict("Only {held} is open or accepted.", code: "more_than_held")
  }

  if kind == :repayment and accepted > 0 {
    fail error.conflict(
      "Only {open} is open. To repay any of the {accepted} that is accepted, set include_accepted.",
      code: "more_than_open",
    )
  }

  fail error.conflict("Only {open} is open.", code: "more_than_open")
}

fn list_settlements(
  _: SignedIn<Text>,
  edit tx: Tx,
  deduction_id: Int,
  paging: Paging,
) -> Page<Settlement> {
  deduction = deductions.find(edit tx, deduction_id)
  rows = access.settlements().where("deduction_id = {deduction.id}")
  tx.page<Settlement>(rows, "id", paging.page())
}

fn void_settlement(analyst: Analyst, edit tx: Tx, id: Int) {
  settlement = error.found(tx.find<Settlement>(access.settlements(), id))
  void = entries.voided<Settlements>(analyst.id)
  tx.must_change("update {access.settlements_for(analyst)} set {void} where id = {id}")
  deductions.reassess(edit tx, [deductions.find(edit tx, settlement.deduction_id)])
}
