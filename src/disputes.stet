// Builds the dispute for whatever is open on a deduction, from the evidence as it stands now.
import error
import json { Json }
import server/db { Tx }
import server/http { SignedIn }
import server/verbs { Verbs }
import ./access
import ./assessment
import ./deductions { Deduction }
import ./invoices
import ./letters { CitedAmount, CitedPromotion, CitedReceipt, Facts }
import ./retailers
import ./values { Total }

pub fn add_routes(edit router: http.Router<Text>) {
  router.query("GET /deductions/:id/dispute", show_dispute)
}

data Dispute is Json { amount: Total, letter: Text?, facts: Facts }

// One with nothing open has no letter, but its facts still say why.
fn show_dispute(_: SignedIn<Text>, edit tx: Tx, id: Int) -> Dispute {
  facts = facts_of(edit tx, id)
  Dispute { amount: facts.deduction.parts.open, letter: facts.letter(), facts }
}

pub fn facts_of(edit tx: Tx, id: Int) -> Facts {
  deduction = deductions.find(edit tx, id)
  deduction.audit.refuse_if_void()
  invoice_id = deduction.invoice_id else fail error.not_found()
  invoice = invoices.find(edit tx, invoice_id)

  matters = assessment.matters_of(edit tx, [invoice_id])
  matter = matters.first_where(each => each.takers.any(taker => taker.id() == id))
    else panic("a deduction that isn't void is part of a matter")

  earlier_deductions = matter.deductions()
    .filter(other => other.id < id and other.kept() > 0)
    .map(other => CitedAmount { id: other.id, reference: other.reference, amount: other.kept() })
  credits = matter.credits.map(credit => {
    CitedAmount { id: credit.id, reference: credit.reference, amount: credit.amount }
  })

  receipts = tx.all<CitedReceipt>("""
    select * from {access.receipts()} where invoice_id = {invoice.id} and voided_at is null
    order by delivered_on, id
    """)

  Facts {
    retailer: retailers.find(edit tx, invoice.retailer_id).name,
    promotion: promotion_cited_by(edit tx, deduction, invoice.retailer_id),
    invoice,
    deduction,
    support: matter.support,
    receipts,
    credits,
    earlier_deductions,
  }
}

fn promotion_cited_by(edit tx: Tx, deduction: Deduction, retailer_id: Int) -> CitedPromotion? {
  :promotion(code) = deduction.ground else return none
  tx.one<CitedPromotion>("""
    select * from {access.promotions()}
    where retailer_id = {retailer_id} and code = {code} and voided_at is null
    """)
}
