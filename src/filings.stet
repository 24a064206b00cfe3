// Analysts record that they've sent a dispute to the retailer. A filing keeps the letter as it was.
import error
import json { Json }
import sql { Row }
import server/db { Page, Tx }
import server/http { Created, SignedIn }
import server/row
import server/row_ids { Id }
import server/verbs { Verbs }
import ./access { Analyst, Filings }
import ./deductions
import ./disputes
import ./entries { Audit, Paging }
import ./values { Amount, Day, Note }
import ./work_list

pub fn add_routes(edit router: http.Router<Text>) {
  router.change("POST /deductions/:deduction_id/filings", add_filing)
  router.query("GET /deductions/:deduction_id/filings", list_filings)
  router.change("POST /filings/:id/void", void_filing)
}

data Filing is Json, Row {
  id: Id<Filings>,
  deduction_id: Int,
  filed_on: Day,
  amount: Amount,
  letter: Text,
  note: Text?,
  audit: Audit,
}

data NewFiling is Json { filed_on: Day, note: Note? }

fn add_filing(analyst: Analyst, edit tx: Tx, deduction_id: Int, new: NewFiling) -> Created<Filing> {
  deduction = deductions.find(edit tx, deduction_id)
  dispute = disputes.build(edit tx, deduction)
  deduction.check_day(edit tx, "filed_on", new.filed_on)

  letter = dispute.letter else fail error.conflict("Nothing is open.", code: "nothing_open")
  if work_list.is_filed(edit tx, deduction_id) {
    fail error.conflict("All that is open has been filed for.", code: "duplicate")
  }

  if new.filed_on > deduction.dispute_by {
    fail error.conflict("That is after the deadline.", code: "missed_deadline")
  }

  // Each settlement changes its deduction's row, so any that this doesn't see gets a higher id.
  last_settlement_id = row.required(
    tx.one<Int>(
      "select coalesce(max(id), 0) from {access.settlements()} where deduction_id = {deduction_id}"
    )
  )

  parts = deduction.parts
  Created(row.required(tx.execute_one<Filing>("""
    insert into {access.filings_for(analyst)}
      (deduction_id, filed_on, amount, recovered_before, written_off_before, last_settlement_id,
        letter, note, entered_by)
    values ({deduction_id}, {new.filed_on}, {parts.open}, {parts.recovered}, {parts.written_off},
      {last_settlement_id}, {letter}, {new.note}, {analyst.id})
    returning *
    """)))
}

fn list_filings(_: SignedIn<Text>, edit tx: Tx, deduction_id: Int, paging: Paging) -> Page<Filing> {
  deduction = deductions.find(edit tx, deduction_id)
  tx.page<Filing>(access.filings().where("deduction_id = {deduction.id}"), "id", paging.page())
}

fn void_filing(analyst: Analyst, edit tx: Tx, id: Int) {
  void = entries.voided<Filings>(analyst.id)
  tx.must_change("update {access.filings_for(analyst)} set {void} where id = {id}")
}
