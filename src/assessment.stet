// Tests deductions against the evidence, and saves how each divides.
//
// A deduction's parts are worked out afresh from everything that stands, and never adjusted. So
// each change to what an invoice's deductions depend on has to end with a call to `reassess`.
import sql { Row }
import server/db { Tx }
import ./access
import ./division { Parts, Withheld }
import ./evidence
import ./grounds { Ground }
import ./support { Support }
import ./values { Amount, Code, Money, Total }

// A deduction that isn't void.
pub data Standing is Row {
  id: Int,
  invoice_id: Int,
  reference: Code,
  ground: Ground,
  amount: Amount,
  parts: Parts,
}

pub fn Standing.kept(self) -> Money { @amount - @parts.recovered }

pub data Credited is Row {
  id: Int,
  invoice_id: Int,
  ground: Ground,
  reference: Code,
  amount: Amount,
}

// All that bears on one ground of one invoice. Its deductions are in the order they were entered.
pub data Matter { support: Support, credits: List<Credited>, deductions: List<Standing> }

pub fn Matter.credited(self) -> Total { @credits.sum(credit => Money(credit.amount)) }

pub fn matters_of(edit tx: Tx, invoice_ids: [Int]) -> List<Matter> {
  standing = tx.all<Standing>("""
    select * from {access.deductions()}
    where invoice_id = any({invoice_ids}) and voided_at is null order by id
    """)
  if standing.is_empty() { return [] }

  credited = tx.all<Credited>("""
    select * from {access.credits()}
    where invoice_id = any({invoice_ids}) and voided_at is null order by id
    """)
  var credits = credited.group_by(each => (each.invoice_id, each.ground))

  known = evidence.load(edit tx, invoice_ids)
  standing
    .group_by(each => (each.invoice_id, each.ground))
    .map(((invoice_id, ground), deductions) => {
      Matter {
        support: known.support_for(invoice_id, ground),
        credits: credits.swap_remove((invoice_id, ground)) else [],
        deductions,
      }
    })
}

// This bounds what's in memory when a promotion is cited on thousands of invoices.
const invoices_at_once = 50

pub fn reassess(edit tx: Tx, invoice_ids: [Int]) {
  for some_ids in invoice_ids.chunks(invoices_at_once) {
    withheld = withheld_on(edit tx, some_ids)
    for matter in matters_of(edit tx, some_ids) {
      amounts = matter.deductions.map(each => withheld.get(each.id) else panic("it was loaded"))
      for at, parts in division.divide(matter.support.owed, matter.credited(), amounts) {
        before = matter.deductions[at]
        save_parts(edit tx, before.id, before.parts, parts)
      }
    }
  }
}

data PartsRow is Row { id: Int, parts: Parts }

fn save_parts(edit tx: Tx, id: Int, before: Parts, parts: Parts) {
  tx.save(access.deductions_to_reassess(), PartsRow { id, parts: before }, PartsRow { id, parts })
}

data WithheldRow is Row { id: Int, withheld: Withheld }

// Each deduction's amount and the totals of its settlements, by its id.
fn withheld_on(edit tx: Tx, invoice_ids: [Int]) -> Map<Int, Withheld> {
  rows = tx.all<WithheldRow>("""
    select deduction.id, deduction.amount,
      coalesce(sum(settlement.amount) filter (where kind = 'repayment'), 0) as recovered,
      coalesce(sum(settlement.amount) filter (where kind = 'write_off'), 0) as written_off
    from {access.deductions()}
      left join {access.settlements()} on deduction_id = deduction.id and settlement.voided_at is null
    where invoice_id = any({invoice_ids})
    group by deduction.id, deduction.amount
    """)
  Map.of(rows, row => (row.id, row.withheld))
}

pub fn reassess_promotion(edit tx: Tx, retailer_id: Int, code: Code) {
  citing = tx.all<Int>("""
    select distinct invoice.id
    from {access.deductions()} join {access.invoices()} on invoice.id = invoice_id
    where promotion_code = {code} and invoice.retailer_id = {retailer_id}
      and deduction.voided_at is null
    order by invoice.id
    """)
  reassess(edit tx, citing)
}
