// A memo's cheque is counted once, whether it comes again for the memo or for one of its lines.
//
// A line's own test for a repeat isn't enough for that, since it can't see the other lines. So each
// repayment that a cheque records has all that was sent as its `cheque_amount`, and one that's
// entered singly has none.
import error
import sql { Row }
import server/db { Tx }
import ./access
import ./deductions { Deduction }
import ./values { Amount, Code, Money }

// Call this before a cheque is recorded for a memo. One that's sent again would pass over the lines
// that it has paid, and be counted again on the next ones.
pub fn refuse_repeat(edit tx: Tx, lines: [Deduction], reference: Code) {
  ids = lines.map(line => line.id.value)
  repaid = tx.one<Int>("""
    select deduction_id from {access.settlements()}
    where deduction_id = any({ids}) and kind = 'repayment' and reference = {reference}
      and voided_at is null
    order by deduction_id limit 1
    """)
  if repaid is some(id) {
    fail error.conflict("That is already entered, on deduction {id}.", code: "duplicate")
  }
}

data ChequeUse is Row { sent: Amount, entered: Money }

// Call this before a repayment is recorded on one line. While any repayment that a cheque recorded
// stands, those with its reference on the memo can't add up to more than was sent.
pub fn refuse_past_cheque(edit tx: Tx, line: Deduction, reference: Code, amount: Amount) {
  lines = deductions.on_memo(line.retailer(edit tx), line.reference)

  // With `in` or a join, Postgres may read all of a long memo's lines for each of their repayments.
  cheque = tx.one<ChequeUse>("""
    select min(cheque_amount) as sent, sum(amount) as entered from {access.settlements()}
    where kind = 'repayment' and reference = {reference} and voided_at is null
      and deduction_id = (select deduction.id from {lines} where deduction.id = settlement.deduction_id)
    having count(cheque_amount) > 0
    """)
  ChequeUse { sent, entered } = cheque else return
  if amount > sent - entered {
    fail error.conflict(
      "That cheque was for {sent} on this memo, and {entered} of it is already entered.",
      code: "duplicate",
    )
  }
}
