// Tests deductions against the evidence, and saves how each divides. Only this module and its parts
// may write a deduction's parts, a share or an allowance.
//
// A deduction's parts are worked out afresh from everything that stands, and never adjusted. So
// each change to what they depend on has to end with a call to one of this module's functions.
part assessment/coverage, assessment/dividing, assessment/spreading

import sql { Row }
import server/db { Tx }
import ./access
import ./division { Parts, Spread, Withheld }
import ./matters { Allowance, Matter, Share, UsedUpBy }
import ./periods { Period }
import ./values { Code }

// `only` is a promotion's code, if no other ground of these invoices has changed.
pub fn reassess(edit tx: Tx, invoice_ids: [Int], only: Code? = none) {
  var disturbed = List<Period>()
  for_each_divided(edit tx, invoice_ids, only, (same, divided) => {
    divided.save(edit same)
    if divided.disturbed_day() is some(day) { disturbed.push(day) }
  })

  reassess_billbacks(edit tx, disturbed)
}

pub fn reassess_promotion(edit tx: Tx, retailer_id: Int, code: Code) {
  citing = tx.all<Int>("""
    select id from {access.invoices()}
    where retailer_id = {retailer_id} and id in (
      select invoice_id from {access.deductions()}
      where promotion_code = {code} and deduction.voided_at is null
      union all
      select invoice_id from {access.allowances()}
      where allowance.retailer_id = {retailer_id} and promotion_code = {code})
    order by id
    """)
  reassess(edit tx, citing, code)
}

// ## What dividing and spreading share

data PartsRow is Row { id: Int, parts: Parts }

fn save_parts(edit tx: Tx, id: Int, before: Parts, parts: Parts) {
  tx.save(access.deductions_to_reassess(), PartsRow { id, parts: before }, PartsRow { id, parts })
}

data WithheldRow is Row { id: Int, withheld: Withheld }

// Each deduction's amount and the totals of its settlements, by its id.
fn withheld_by(edit tx: Tx, ids: [Int]) -> Map<Int, Withheld> {
  if ids.is_empty() { return Map() }
  rows = tx.all<WithheldRow>("""
    select deduction.id, deduction.amount,
      coalesce(sum(settlement.amount) filter (where kind = 'repayment'), 0) as recovered,
      coalesce(sum(settlement.amount) filter (where kind = 'write_off'), 0) as written_off
    from {access.deductions()}
      left join {access.settlements()} on deduction_id = deduction.id and settlement.voided_at is null
    where deduction.id = any({ids})
    group by deduction.id, deduction.amount
    """)
  Map.of(rows, each => (each.id, each.withheld))
}
