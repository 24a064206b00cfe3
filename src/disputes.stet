// Builds the dispute for whatever is open on a deduction, from the evidence as it stands now.
import json { Json }
import sql
import server/db { Tx }
import server/http { SignedIn }
import server/row
import server/verbs { Verbs }
import ./access { Shares }
import ./billbacks
import ./deductions { Deduction }
import ./evidence
import ./invoices
import ./letters {
  BillbackSupport, BillbackFacts, CitedAmount, CitedPromotion, CitedReceipt, Facts,
}
import ./matters
import ./periods { Period }
import ./retailers
import ./values { Code, Total }

pub fn add_routes(edit router: http.Router<Text>) {
  router.query("GET /deductions/:id/dispute", show_dispute)
}

// One with nothing open has no letter, but its facts still say why. A billback's are of another
// shape.
pub data Dispute is Json { amount: Total, letter: Text?, facts: json.RawJson }

fn show_dispute(_: SignedIn<Text>, edit tx: Tx, id: Int) -> Dispute {
  build(edit tx, deductions.find(edit tx, id))
}

pub fn build(edit tx: Tx, deduction: Deduction) -> Dispute {
  deduction.audit.refuse_if_void()
  amount = deduction.parts.open
  match deduction.scope {
    :invoice(invoice_id) => {
      facts = facts_of(edit tx, deduction, invoice_id)
      Dispute { amount, letter: facts.letter(), facts: json.encode_raw(facts) }
    }
    :period(period) => {
      facts = facts_of_billback(edit tx, deduction, period)
      Dispute { amount, letter: facts.letter(period), facts: json.encode_raw(facts) }
    }
  }
}

fn facts_of(edit tx: Tx, deduction: Deduction, invoice_id: Int) -> Facts {
  (id, ground) = (deduction.id.value, deduction.ground)
  invoice = invoices.find(edit tx, invoice_id)
  support = evidence.load(edit tx, [invoice_id], [ground]).support_for(invoice_id, ground)

  earlier_deductions = matters.deductions_on(edit tx, [invoice_id])
    .filter(other => other.ground == ground and other.id < id and other.kept() > 0)
    .map(other => CitedAmount { id: other.id, reference: other.reference, amount: other.kept() })
  earlier_billbacks = match ground {
    :promotion(code) =>
      billbacks_before(edit tx, id, code, access.shares().where("invoice_id = {invoice_id}"))
    :shortage(_) | :late_delivery => []
  }

  credits = matters.credits_on(edit tx, [invoice_id])
    .filter(credit => credit.ground == ground)
    .map(credit => CitedAmount {
      id: credit.id,
      reference: credit.reference,
      amount: credit.amount,
    })

  receipts = tx.all<CitedReceipt>("""
    select * from {access.receipts()} where invoice_id = {invoice.id} and voided_at is null
    order by delivered_on, id
    """)

  Facts {
    retailer: retailers.find(edit tx, invoice.retailer_id).name,
    promotion: promotion_cited_by(edit tx, deduction, invoice.retailer_id),
    invoice,
    deduction,
    support,
    receipts,
    credits,
    earlier_deductions: (earlier_deductions + earlier_billbacks).sorted_by(each => each.id),
  }
}

fn facts_of_billback(edit tx: Tx, billback: Deduction, period: Period) -> BillbackFacts {
  (id, retailer_id) = (billback.id.value, period.retailer_id)
  support = row.required(tx.one<BillbackSupport>("""
    select count(*) filter (where units > 0) as invoices, coalesce(sum(units), 0)::bigint as units,
      coalesce(sum(owed), 0.00)::text as owed, coalesce(sum(credited), 0) as credited,
      coalesce(sum(owed - credited - available), 0) as withheld
    from {billbacks.turns_of(id, period)}
    """))
  shares = access.shares()
    .where("invoice_id in (select allowance.invoice_id from {matters.allowances_in(period)})")

  BillbackFacts {
    retailer: retailers.find(edit tx, retailer_id).name,
    promotion: promotion_cited_by(edit tx, billback, retailer_id),
    earlier_billbacks: billbacks_before(edit tx, id, period.promotion_code, shares),
    deduction: billback,
    support,
  }
}

// What each billback that was entered before a deduction has used of a promotion's allowance, among
// these shares.
fn billbacks_before(
  edit tx: Tx,
  later_id: Int,
  code: Code,
  shares: sql.Rows<Shares>,
) -> List<CitedAmount> {
  tx.all<CitedAmount>("""
    select deduction.id, reference, sum(used) as amount
    from {shares} join {access.deductions()} on deduction.id = billback_id
    where share.promotion_code = {code} and billback_id < {later_id}
    group by deduction.id, reference order by deduction.id
    """)
}

fn promotion_cited_by(edit tx: Tx, deduction: Deduction, retailer_id: Int) -> CitedPromotion? {
  :promotion(code) = deduction.ground else return none
  tx.one<CitedPromotion>("""
    select * from {access.promotions()}
    where retailer_id = {retailer_id} and code = {code} and voided_at is null
    """)
}
