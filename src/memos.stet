// Analysts enter one cheque for a whole debit memo, which is a retailer's deductions under one
// reference. Each line that gets some of it has an ordinary repayment.
import error
import json { Json }
import server/db { Tx }
import server/http { Created }
import server/verbs { Verbs }
import ./access { Analyst }
import ./cheques
import ./deductions { Deduction }
import ./division
import ./settlements { Settlement }
import ./values { Amount, Code, Day, Money, Note, Total }

pub fn add_routes(edit router: http.Router<Text>) {
  // A memo may have any number of lines, and some may be billbacks over many invoices.
  router.with(http.Options { time_limit: 2m }, patient => {
    patient.change("POST /memo-repayments", repay_memo)
  })
}

data Cheque is Json {
  retailer_id: Int,
  memo: Code,
  reference: Code,
  amount: Amount,
  settled_on: Day,
  note: Note?,
}

data Repaid is Json { repayments: List<Settlement> }

fn repay_memo(analyst: Analyst, edit tx: Tx, cheque: Cheque) -> Created<Repaid> {
  lines = lines_of(edit tx, cheque.retailer_id, cheque.memo)
  if lines.is_empty() { fail error.not_found() }
  cheques.refuse_repeat(edit tx, lines, cheque.reference)

  // Repaying open money frees no support, so no line's payment changes what's open on another.
  open = lines.map(line => line.parts.open)
  var payments = List<(Deduction, Amount)>()
  for at, amount in division.take_in_order(cheque.amount, open) {
    if amount > 0 { payments.push((lines[at], amount)) }
  }

  paid = payments.map(((line, _)) => line)
  if paid.max_by(line => line.deducted_on) is some(latest) {
    latest.check_day(edit tx, "settled_on", cheque.settled_on)
  }

  check_amount(cheque.amount, open)

  repayments = payments.map(((line, amount)) => record_part(analyst, edit tx, cheque, line, amount))
  deductions.reassess(edit tx, paid)
  Created(Repaid { repayments })
}

// They're in the order that they were entered.
fn lines_of(edit tx: Tx, retailer_id: Int, memo: Code) -> List<Deduction> {
  tx.all<Deduction>("select * from {deductions.on_memo(retailer_id, memo)} order by id")
}

fn record_part(
  analyst: Analyst,
  edit tx: Tx,
  cheque: Cheque,
  line: Deduction,
  amount: Amount,
) -> Settlement {
  added = tx.execute_one<Settlement>("""
    insert into {access.settlements_for(analyst)}
      (deduction_id, kind, reference, amount, settled_on, note, cheque_amount, entered_by)
    values ({line.id}, 'repayment', {cheque.reference}, {amount}, {cheque.settled_on}, {cheque.note},
      {cheque.amount}, {analyst.id})
    on conflict do nothing returning *
    """)
  added else fail error.conflict("That is already entered.", code: "duplicate")
}

fn check_amount(amount: Amount, open: [Total]) {
  claim succeeds == (amount <= open.sum(each => Money(each)))

  // The harm: a cheque passes, and some of its money is on no line.
  claim if succeeds {
    division.take_in_order(amount, open).sum(each => Money(each)) == amount
  }

  total = open.sum(each => Money(each))
  if amount > total {
    fail error.conflict("Only {total} is open.", code: "more_than_open")
  }
}
