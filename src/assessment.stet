// Tests deductions against the evidence, and saves how each divides.
//
// A deduction's parts are worked out afresh from everything that stands, and never adjusted. So
// each change to what an invoice's deductions depend on has to end with a call to `reassess`.
//
// A billback has a saved share of each invoice that it covers. So new evidence for one invoice is
// all that has to be loaded, however many others the billback covers.
import sql { Row }
import server/db { Tx }
import server/row
import ./access
import ./division { Parts, Spread, Withheld }
import ./evidence
import ./grounds { Ground }
import ./support { Support }
import ./values { Amount, Code, Day, Money, Total }

// A deduction on an invoice, that isn't void.
pub data Standing is Row {
  id: Int,
  invoice_id: Int,
  reference: Code,
  ground: Ground,
  amount: Amount,
  parts: Parts,
}

pub fn Standing.kept(self) -> Money { @amount - @parts.recovered }

pub data Credited is Row {
  id: Int,
  invoice_id: Int,
  ground: Ground,
  reference: Code,
  amount: Amount,
}

// What an invoice is owed under a promotion's code. It's saved while any billback covers it.
pub data Allowance {
  invoice_id: Int,
  promotion_code: Code,
  retailer_id: Int,
  shipped_on: Day,
  units: Int,
  owed: Total,
  credited: Total,  // No more than is owed.

  // The deduction or billback that took the last of it. It's 0 if credits left nothing, and none
  // while some is left. With this, the database can tell that no billback passed over any.
  used_up_by: Int?,
}

pub Allowance is Row { keyed_by = ["invoice_id", "promotion_code"] }

// What one invoice has for a billback that covers it. Neither is void.
data Share {
  billback_id: Int,
  invoice_id: Int,
  promotion_code: Code,
  units: Int,
  owed: Total,
  credited: Total,  // No more than is owed.
  available: Total,
  used: Total,
}

Share is Row { keyed_by = ["invoice_id", "billback_id"] }

pub type Taker = deduction(Standing) | billback(Share)

pub fn Taker.id(self) -> Int {
  match self {
    :deduction(deduction) => deduction.id
    :billback(share) => share.billback_id
  }
}

fn Taker.after(self) -> (Int, Ground) {
  match self {
    :deduction(deduction) => (deduction.invoice_id, deduction.ground)
    :billback(share) => (share.invoice_id, :promotion(share.promotion_code))
  }
}

// `only` is a promotion's code, if the other grounds aren't wanted. They're in the order that they
// were entered.
fn takers_on(edit tx: Tx, invoice_ids: [Int], only: Code?) -> List<Taker> {
  standing = tx.all<Standing>("""
    select * from {access.deductions()}
    where invoice_id = any({invoice_ids}) and voided_at is null
      and ({only}::text is null or promotion_code = {only})
    """)
  shares = tx.all<Share>("""
    select * from {access.shares()}
    where invoice_id = any({invoice_ids}) and ({only}::text is null or promotion_code = {only})
    """)
  takers = standing.map(each => Taker.deduction(each)) + shares.map(each => Taker.billback(each))
  takers.sorted_by(each => each.id())
}

// All that bears on one ground of one invoice. Its takers are in the order they were entered.
pub data Matter {
  support: Support,
  credits: List<Credited>,
  takers: List<Taker>,
  allowance: Allowance?,
}

pub fn Matter.credited(self) -> Total { @credits.sum(credit => Money(credit.amount)) }

pub fn Matter.deductions(self) -> List<Standing> {
  @takers.filter_map(taker => if taker is :deduction(deduction) { some(deduction) } else { none })
}

// There's one for each ground that a deduction cites or a billback covers.
pub fn matters_of(edit tx: Tx, invoice_ids: [Int], only: Code? = none) -> List<Matter> {
  var takers = takers_on(edit tx, invoice_ids, only).group_by(each => each.after())
  covered = tx.all<Allowance>("""
    select * from {access.allowances()}
    where invoice_id = any({invoice_ids}) and ({only}::text is null or promotion_code = {only})
    """)
  var allowances =
    Map.of(covered, each => ((each.invoice_id, Ground.promotion(each.promotion_code)), each))
  subjects = Set.of(takers.keys() + allowances.keys()).keys()
  if subjects.is_empty() { return [] }

  credited = tx.all<Credited>("""
    select * from {access.credits()}
    where invoice_id = any({invoice_ids}) and voided_at is null order by id
    """)
  var credits = credited.group_by(each => (each.invoice_id, each.ground))

  cited = Set.of(subjects.filter_map(((_, ground)) => ground.stand_in().promotion_code))
  known = evidence.load(edit tx, invoice_ids, cited.keys())
  subjects.map(subject => {
    Matter {
      support: known.support_for(subject.0, subject.1),
      credits: credits.swap_remove(subject) else [],
      takers: takers.swap_remove(subject) else [],
      allowance: allowances.swap_remove(subject),
    }
  })
}

pub fn reassess(edit tx: Tx, invoice_ids: [Int], only: Code? = none) {
  reassess_billbacks(edit tx, divide_on(edit tx, invoice_ids, only))
}

// Spreading a billback can only disturb later ones, so each is spread once.
pub fn reassess_billbacks(edit tx: Tx, ids: Set<Int>) {
  var waiting = copy ids
  while waiting.keys().min() is some(earliest) {
    _ = waiting.swap_remove(earliest)
    waiting.add_all(spread(edit tx, earliest))
  }
}

// This bounds what's in memory when a promotion is cited on thousands of invoices.
const invoices_at_once = 50

// Divides the deductions on these invoices, and saves what each invoice has for its billbacks.
// Returns the billbacks for which that has changed, since they have to be spread again.
fn divide_on(edit tx: Tx, invoice_ids: [Int], only: Code?) -> Set<Int> {
  var disturbed = Set<Int>()
  for some_ids in invoice_ids.chunks(invoices_at_once) {
    matters = matters_of(edit tx, some_ids, only)
    withheld =
      withheld_by(edit tx, matters.flat_map(each => each.deductions()).map(each => each.id))
    for matter in matters {
      (units, owed, credited) = (matter.support.units, matter.support.owed, matter.credited())
      amounts = matter.takers.map(taker => match taker {
        :deduction(deduction) => withheld.get(deduction.id) else panic("it was loaded")
        :billback(share) => Withheld { amount: share.used }
      })

      for at, parts in division.divide(owed, credited, amounts) {
        match matter.takers[at] {
          :deduction(before) => save_parts(edit tx, before.id, before.parts, parts)
          :billback(before) => {
            available = division.left_after(owed, credited, amounts[..at])
            after = Share { ..before, units, owed, credited: min(credited, owed), available }
            tx.save(access.shares_to_reassess(), before, after)
            if available != before.available { disturbed.add(before.billback_id) }
          }
        }
      }

      before = matter.allowance else continue
      used_up_by = division.count_to_use_up(owed, credited, amounts)
        .map(count => matter.takers[..count].last()?.id() else 0)
      after = Allowance { ..before, units, owed, credited: min(credited, owed), used_up_by }
      tx.save(access.allowances_to_reassess(), before, after)
    }
  }

  disturbed
}

data Billback is Row { id: Int, promotion_code: Code?, parts: Parts }

data Use { billback_id: Int, invoice_id: Int, available: Total, used: Total }
Use is Row { keyed_by = ["invoice_id", "billback_id"] }

// Divides a billback, and saves what it uses of each invoice. Returns the billbacks that this
// disturbs.
fn spread(edit tx: Tx, id: Int) -> Set<Int> {
  billback = row.required(tx.find<Billback>(access.deductions(), id))
  withheld = withheld_by(edit tx, [id]).get(id) else panic("it was loaded")
  uses = tx.all<Use>("""
    select billback_id, invoice_id, available, used from {access.shares()}
    where billback_id = {id} order by shipped_on, invoice_id
    """)

  Spread { parts, used } = division.spread(withheld, uses.map(each => each.available))
  save_parts(edit tx, id, billback.parts, parts)

  var changed = List<Int>()
  for at, before in uses {
    if used[at] == before.used { continue }
    tx.save(access.shares_to_reassess(), before, Use { ..before, used: used[at] })
    changed.push(before.invoice_id)
  }

  divide_on(edit tx, changed, billback.promotion_code)
}

data PartsRow is Row { id: Int, parts: Parts }

fn save_parts(edit tx: Tx, id: Int, before: Parts, parts: Parts) {
  tx.save(access.deductions_to_reassess(), PartsRow { id, parts: before }, PartsRow { id, parts })
}

data WithheldRow is Row { id: Int, withheld: Withheld }

// Each deduction's amount and the totals of its settlements, by its id.
fn withheld_by(edit tx: Tx, ids: [Int]) -> Map<Int, Withheld> {
  if ids.is_empty() { return Map() }
  rows = tx.all<WithheldRow>("""
    select deduction.id, deduction.amount,
      coalesce(sum(settlement.amount) filter (where kind = 'repayment'), 0) as recovered,
      coalesce(sum(settlement.amount) filter (where kind = 'write_off'), 0) as written_off
    from {access.deductions()}
      left join {access.settlements()} on deduction_id = deduction.id and settlement.voided_at is null
    where deduction.id = any({ids})
    group by deduction.id, deduction.amount
    """)
  Map.of(rows, each => (each.id, each.withheld))
}

pub fn reassess_promotion(edit tx: Tx, retailer_id: Int, code: Code) {
  citing = tx.all<Int>("""
    select id from {access.invoices()}
    where retailer_id = {retailer_id} and id in (
      select invoice_id from {access.deductions()}
      where promotion_code = {code} and deduction.voided_at is null
      union all
      select invoice_id from {access.allowances()}
      where allowance.retailer_id = {retailer_id} and promotion_code = {code})
    order by id
    """)
  reassess(edit tx, citing, code)
}

// ## Which invoices a billback covers

// Adds a share for each pair of a billback and an invoice that's chosen, if the one covers the
// other. Returns their invoices.
fn add_shares(edit tx: Tx, chosen: sql.Fragment<Share>) -> List<Int> {
  tx.execute_all<Int>("""
    insert into {access.shares_to_reassess()} (billback_id, invoice_id, promotion_code, shipped_on)
    select deduction.id, invoice.id, promotion_code, shipped_on
    from {access.deductions()} join {access.invoices()} on invoice.retailer_id = deduction.retailer_id
    where {chosen} and shipped_on between shipped_from and shipped_to
      and deduction.voided_at is null and invoice.voided_at is null
    returning invoice_id
    """)
}

// Adds an allowance for each pair of a billback and an invoice that's chosen, if the one covers the
// other and there's none yet. Returns their invoices.
fn add_allowances(edit tx: Tx, chosen: sql.Fragment<Allowance>) -> List<Int> {
  tx.execute_all<Int>("""
    insert into {access.allowances_to_reassess()} (invoice_id, promotion_code, retailer_id, shipped_on)
    select invoice.id, promotion_code, invoice.retailer_id, shipped_on
    from {access.deductions()} join {access.invoices()} on invoice.retailer_id = deduction.retailer_id
    where {chosen} and shipped_on between shipped_from and shipped_to
      and deduction.voided_at is null and invoice.voided_at is null
    on conflict do nothing returning invoice_id
    """)
}

pub fn add_billback(edit tx: Tx, id: Int, code: Code) {
  _ = add_allowances(edit tx, "deduction.id = {id}")
  reassess(edit tx, add_shares(edit tx, "deduction.id = {id}"), code)
}

pub fn add_invoice(edit tx: Tx, id: Int) {
  _ = add_allowances(edit tx, "invoice.id = {id}")
  if not add_shares(edit tx, "invoice.id = {id}").is_empty() { reassess(edit tx, [id]) }
}

data Removed is Row { billback_id: Int, invoice_id: Int, used: Total }

pub fn remove_billback(edit tx: Tx, id: Int, code: Code?) {
  removed = tx.execute_all<Removed>(
    "delete from {access.shares_to_reassess()} where billback_id = {id} returning *"
  )
  tx.execute("""
    delete from {access.allowances_to_reassess()}
    where promotion_code = {code}
      and retailer_id = (select deduction.retailer_id from {access.deductions()} where id = {id})
      and not exists (
        select 1 from {access.deductions()}
        where deduction.retailer_id = allowance.retailer_id and deduction.promotion_code = {code}
          and voided_at is null and allowance.shipped_on between shipped_from and shipped_to)
    """)
  reassess(edit tx, removed.filter(each => each.used > 0).map(each => each.invoice_id), code)
}

pub fn remove_invoice(edit tx: Tx, id: Int) {
  billbacks = tx.execute_all<Int>(
    "delete from {access.shares_to_reassess()} where invoice_id = {id} returning billback_id"
  )
  tx.execute("delete from {access.allowances_to_reassess()} where invoice_id = {id}")
  if billbacks.is_empty() { return }

  // An invoice that still has deductions is refused at the commit. That has to be for having them,
  // and not for how they're divided.
  reassess(edit tx, [id])
  reassess_billbacks(edit tx, Set.of(billbacks))
}
