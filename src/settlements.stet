// Analysts settle a deduction in parts, as the retailer repays its money or as that's given up.
import error
import json { Json }
import sql { Row }
import server/db { Page, Tx }
import server/http { Created, SignedIn }
import server/row_ids { Id }
import server/verbs { Verbs }
import ./access { Analyst, Settlements }
import ./deductions { Deduction }
import ./division { Parts }
import ./entries { Audit, Paging, require_that }
import ./values { Amount, Code, Day, Money, Note }

pub fn add_routes(edit router: http.Router<Text>) {
  router.change("POST /deductions/:deduction_id/write-offs", add_write_off)
  router.query("GET /deductions/:deduction_id/settlements", list_settlements)

  // A repayment can change what a billback uses of every invoice in its period.
  router.with(http.Options { time_limit: 2m }, patient => {
    patient.change("POST /deductions/:deduction_id/repayments", add_repayment)
    patient.change("POST /settlements/:id/void", void_settlement)
  })
}

pub type Kind = repayment | write_off
pub Kind is Row

pub data Settlement is Json, Row {
  id: Id<Settlements>,
  deduction_id: Int,
  kind: Kind,
  reference: Code,
  amount: Amount,
  settled_on: Day,
  note: Text?,
  audit: Audit,
}

// The reference is the retailer's remittance, or the journal entry of a write-off.
pub data NewSettlement is Json {
  reference: Code,
  amount: Amount,
  settled_on: Day,
  note: Note?,
  include_accepted: Bool = false,
}

fn add_repayment(
  analyst: Analyst,
  edit tx: Tx,
  deduction_id: Int,
  new: NewSettlement,
) -> Created<Settlement> {
  Created(settle(analyst, edit tx, deduction_id, :repayment, new))
}

fn add_write_off(
  analyst: Analyst,
  edit tx: Tx,
  deduction_id: Int,
  new: NewSettlement,
) -> Created<Settlement> {
  require_that(not new.include_accepted, "include_accepted", "is only for a repayment")
  Created(settle(analyst, edit tx, deduction_id, :write_off, new))
}

fn settle(
  analyst: Analyst,
  edit tx: Tx,
  deduction_id: Int,
  kind: Kind,
  new: NewSettlement,
) -> Settlement {
  deduction = deductions.find(edit tx, deduction_id)
  deduction.audit.refuse_if_void()
  deduction.check_day(edit tx, "settled_on", new.settled_on)

  // These come before the test of the amount, so that a repeat is told that it's a repeat.
  if kind == :repayment { refuse_past_cheque(edit tx, deduction, new) }
  settlement = record(analyst, edit tx, deduction_id, kind, new)

  check_amount(kind, new, deduction.parts)
  deductions.reassess(edit tx, [deduction])
  settlement
}

data ChequeUse is Row { sent: Amount, entered: Money }

// A line's own test for a repeat can't see what a memo's cheque has paid on the other lines. With
// `in` or a join, Postgres may read all of a long memo's lines for each of their repayments.
fn refuse_past_cheque(edit tx: Tx, line: Deduction, new: NewSettlement) {
  lines = deductions.on_memo(line.retailer(edit tx), line.reference)
  cheque = tx.one<ChequeUse>("""
    select min(cheque_amount) as sent, sum(amount) as entered from {access.settlements()}
    where kind = 'repayment' and reference = {new.reference} and voided_at is null
      and deduction_id = (select deduction.id from {lines} where deduction.id = settlement.deduction_id)
    having count(cheque_amount) > 0
    """)
  ChequeUse { sent, entered } = cheque else return
  if new.amount > sent - entered {
    fail error.conflict(
      "That cheque was for {sent} on this memo, and {entered} of it is already entered.",
      code: "duplicate",
    )
  }
}

// The caller has to test the date and the amount, and then reassess the deduction. `cheque_amount`
// is what was sent for the whole memo, if this is part of that.
pub fn record(
  analyst: Analyst,
  edit tx: Tx,
  deduction_id: Int,
  kind: Kind,
  new: NewSettlement,
  cheque_amount: Amount? = none,
) -> Settlement {
  added = tx.execute_one<Settlement>("""
    insert into {access.settlements_for(analyst)}
      (deduction_id, kind, reference, amount, settled_on, note, include_accepted, cheque_amount,
        entered_by)
    values ({deduction_id}, {kind}, {new.reference}, {new.amount}, {new.settled_on}, {new.note},
      {new.include_accepted}, {cheque_amount}, {analyst.id})
    on conflict do nothing returning *
    """)
  added else fail error.conflict("That is already entered.", code: "duplicate")
}

fn check_amount(kind: Kind, new: NewSettlement, parts: Parts) {
  // The harm: money is taken that the retailer doesn't hold, or that we accept and didn't ask for.
  claim if succeeds { new.amount <= parts.open + parts.accepted }
  claim if succeeds and new.amount > parts.open { kind == :repayment and new.include_accepted }

  // The other harm: cash that came back can't be recorded.
  claim if new.amount <= parts.open { succeeds }
  claim if kind == :repayment
      and new.include_accepted
      and new.amount <= parts.open + parts.accepted {
    succeeds
  }

  Parts { open, accepted, .. } = parts
  if new.amount <= open { return }
  if kind == :repayment and new.include_accepted {
    held = open + accepted
    if new.amount <= held { return }
    fail error.conflict("Only {held} is open or accepted.", code: "more_than_held")
  }

  if kind == :repayment and accepted > 0 {
    fail error.conflict(
      "Only {open} is open. To repay any of the {accepted} that is accepted, set include_accepted.",
      code: "more_than_open",
    )
  }

  fail error.conflict("Only {open} is open.", code: "more_than_open")
}

fn list_settlements(
  _: SignedIn<Text>,
  edit tx: Tx,
  deduction_id: Int,
  paging: Paging,
) -> Page<Settlement> {
  deduction = deductions.find(edit tx, deduction_id)
  rows = access.settlements().where("deduction_id = {deduction.id}")
  tx.page<Settlement>(rows, "id", paging.page())
}

fn void_settlement(analyst: Analyst, edit tx: Tx, id: Int) {
  settlement = error.found(tx.find<Settlement>(access.settlements(), id))
  void = entries.voided<Settlements>(analyst.id)
  tx.must_change("update {access.settlements_for(analyst)} set {void} where id = {id}")
  deductions.reassess(edit tx, [deductions.find(edit tx, settlement.deduction_id)])
}
