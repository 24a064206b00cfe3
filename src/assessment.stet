// Tests deductions against the evidence, and saves how each divides.
//
// A deduction's parts are worked out afresh from everything that stands, and never adjusted. So
// each change to what an invoice's deductions depend on has to end with a call to `reassess`.
import sql { Row }
import server/db { Tx }
import ./access
import ./division { Parts, Spread, Withheld }
import ./matters { Allowance, Matter, Share, UsedUpBy }
import ./periods { Period }
import ./values { Code, Total }

pub fn reassess(edit tx: Tx, invoice_ids: [Int], only: Code? = none) {
  spread_over(edit tx, divide_on(edit tx, invoice_ids, only))
}

pub fn reassess_billbacks(edit tx: Tx, ids: [Int]) {
  spread_over(edit tx, tx.all<periods.Period>("select * from {billbacks()} where id = any({ids})"))
}

// This bounds what's in memory when a promotion is cited on thousands of invoices.
const invoices_at_once = 50

// Divides the deductions on these invoices, and saves their allowances. Returns the days on which
// billbacks have to be spread again.
fn divide_on(edit tx: Tx, invoice_ids: [Int], only: Code?) -> List<periods.Period> {
  var disturbed = List<periods.Period>()
  for some_ids in invoice_ids.chunks(invoices_at_once) {
    loaded = matters.from_evidence(edit tx, some_ids, only)
    withheld = withheld_by(edit tx, loaded.flat_map(each => each.deductions()).map(each => each.id))
    for matter in loaded {
      Matter { units, owed, credited, .. } = matter
      amounts = matter.takers.map(taker => match taker {
        :deduction(deduction) => withheld.get(deduction.id) else panic("it was loaded")
        :billback(share) => Withheld { amount: share.used }
      })

      var is_overdrawn = false
      for at, parts in division.divide(owed, credited, amounts) {
        match matter.takers[at] {
          :deduction(before) => save_parts(edit tx, before.id, before.parts, parts)
          :billback(_) => if parts.open > 0 { is_overdrawn = true }
        }
      }

      before = matter.allowance else continue
      used_up_by: UsedUpBy = match division.count_to_use_up(owed, credited, amounts) {
        some(0) => :credits
        some(count) => :taker(matter.takers[count - 1].id())
        none => :nobody
      }

      after = Allowance { ..before, units, owed, credited, used_up_by }
      tx.save(access.allowances_to_reassess(), before, after)

      // The shares are still right, unless one no longer fits or some billback could now have more.
      if is_overdrawn or used_up_by.is_later_than(before.used_up_by) { disturbed.push(after.day()) }
    }
  }

  disturbed
}

data PartsRow is Row { id: Int, parts: Parts }

fn save_parts(edit tx: Tx, id: Int, before: Parts, parts: Parts) {
  tx.save(access.deductions_to_reassess(), PartsRow { id, parts: before }, PartsRow { id, parts })
}

data WithheldRow is Row { id: Int, withheld: Withheld }

// Each deduction's amount and the totals of its settlements, by its id.
fn withheld_by(edit tx: Tx, ids: [Int]) -> Map<Int, Withheld> {
  if ids.is_empty() { return Map() }
  rows = tx.all<WithheldRow>("""
    select deduction.id, deduction.amount,
      coalesce(sum(settlement.amount) filter (where kind = 'repayment'), 0) as recovered,
      coalesce(sum(settlement.amount) filter (where kind = 'write_off'), 0) as written_off
    from {access.deductions()}
      left join {access.settlements()} on deduction_id = deduction.id and settlement.voided_at is null
    where deduction.id = any({ids})
    group by deduction.id, deduction.amount
    """)
  Map.of(rows, each => (each.id, each.withheld))
}

pub fn reassess_promotion(edit tx: Tx, retailer_id: Int, code: Code) {
  citing = tx.all<Int>("""
    select id from {access.invoices()}
    where retailer_id = {retailer_id} and id in (
      select invoice_id from {access.deductions()}
      where promotion_code = {code} and deduction.voided_at is null
      union all
      select invoice_id from {access.allowances()}
      where allowance.retailer_id = {retailer_id} and promotion_code = {code})
    order by id
    """)
  reassess(edit tx, citing, code)
}

// ## Spreading billbacks

// Spreads each promotion's billbacks once, however many of its days were disturbed.
fn spread_over(edit tx: Tx, disturbed: [periods.Period]) {
  var periods = Map<(Int, Code), periods.Period>()
  for period in disturbed {
    periods.get_or_insert((period.retailer_id, period.promotion_code), period).extend_to(period)
  }

  for _, period in periods { spread(edit tx, period) }
}

data Billback is Row { id: Int, period: periods.Period, parts: Parts }

// Those that aren't void.
fn billbacks() -> sql.Rows<Billback> {
  """
    select * from {access.deductions()}
    where retailer_id is not null and promotion_code is not null and shipped_from is not null
      and shipped_to is not null and voided_at is null
    """
}

// Returns the billbacks that a change on those days can reach, in the order that they were entered,
// and a period that holds all of theirs. Each can disturb only later ones, on its own days.
fn reached_from(edit tx: Tx, disturbed: periods.Period) -> (List<Billback>, periods.Period) {
  var reached = List<Billback>(), period = copy disturbed
  for billback in tx.all<Billback>("""
    select * from {billbacks()}
    where retailer_id = {disturbed.retailer_id} and promotion_code = {disturbed.promotion_code}
    order by id
    """) {
    if not billback.period.meets(period) { continue }
    period.extend_to(billback.period)
    reached.push(billback)
  }

  (reached, period)
}

// Divides the billbacks that are reached, and saves what they use. It's all worked out in memory
// first, since one early invoice can move every billback along by one.
fn spread(edit tx: Tx, disturbed: periods.Period) {
  (reached, period) = reached_from(edit tx, disturbed)
  ids = Set.of(reached.map(each => each.id))

  var covered = matters.from_allowances(edit tx, period)
  var before = List<Share>()
  var after = List<Share>()
  for edit matter in covered {
    for taker in matter.takers {
      if taker is :billback(share) and ids.has(share.billback_id) { before.push(share) }
    }

    matter.takers.retain(taker => not ids.has(taker.id()))
  }

  for billback in reached {
    // A statement for each also keeps the request from computing for too long without a wait.
    withheld = withheld_by(edit tx, [billback.id]).get(billback.id) else panic("it was loaded")
    first = covered.partition_point(matter => matter.shipped_on < billback.period.shipped_from)
    end = covered.partition_point(matter => matter.shipped_on <= billback.period.shipped_to)
    Spread { parts, used } =
      division.spread(withheld, covered[first..end].map(matter => matter.left_for(billback.id)))
    save_parts(edit tx, billback.id, billback.parts, parts)

    for at, edit matter in covered[first..end] {
      if used[at] == 0 { continue }
      share = Share {
        billback_id: billback.id,
        invoice_id: matter.invoice_id,
        promotion_code: period.promotion_code,
        shipped_on: matter.shipped_on,
        used: used[at],
      }

      matter.takers.push(:billback(share))
      after.push(share)
    }
  }

  // Every billback that these invoices could disturb has just been spread.
  _ = divide_on(edit tx, save_shares(edit tx, before, after), period.promotion_code)
}

// Returns the invoices whose shares have changed.
fn save_shares(edit tx: Tx, before: [Share], after: [Share]) -> List<Int> {
  (kept, wanted) = (Set.of(before), Set.of(after))
  (dropped, added) = (kept.difference(wanted).keys(), wanted.difference(kept).keys())
  for share in dropped { tx.delete(access.shares_to_reassess(), share) }
  _ = tx.insert_all(access.shares_to_reassess(), added)
  Set.of((dropped + added).map(each => each.invoice_id)).keys()
}

// ## Which invoices a billback covers

// Adds an allowance for each pair of a billback and an invoice that's chosen, if the one covers the
// other and there's none yet. Returns their invoices.
fn add_allowances(edit tx: Tx, chosen: sql.Fragment<Allowance>) -> List<Int> {
  tx.execute_all<Int>("""
    insert into {access.allowances_to_reassess()} (invoice_id, promotion_code, retailer_id, shipped_on)
    select invoice.id, promotion_code, invoice.retailer_id, shipped_on
    from {access.deductions()} join {access.invoices()} on invoice.retailer_id = deduction.retailer_id
    where {chosen} and shipped_on between shipped_from and shipped_to
      and deduction.voided_at is null and invoice.voided_at is null
    on conflict do nothing returning invoice_id
    """)
}

pub fn add_billback(edit tx: Tx, id: Int, code: Code) {
  // No other billback covers the new allowances, so they can only disturb this one.
  _ = divide_on(edit tx, add_allowances(edit tx, "deduction.id = {id}"), code)
  reassess_billbacks(edit tx, [id])
}

pub fn add_invoice(edit tx: Tx, id: Int) {
  if not add_allowances(edit tx, "invoice.id = {id}").is_empty() { reassess(edit tx, [id]) }
}

pub fn remove_billback(edit tx: Tx, id: Int, code: Code?) {
  freed = tx.execute_all<Int>(
    "delete from {access.shares_to_reassess()} where billback_id = {id} returning invoice_id"
  )
  tx.execute("""
    delete from {access.allowances_to_reassess()}
    where promotion_code = {code}
      and retailer_id = (select deduction.retailer_id from {access.deductions()} where id = {id})
      and not exists (
        select 1 from {access.deductions()}
        where deduction.retailer_id = allowance.retailer_id and deduction.promotion_code = {code}
          and voided_at is null and allowance.shipped_on between shipped_from and shipped_to)
    """)
  reassess(edit tx, freed, code)
}

pub fn remove_invoice(edit tx: Tx, id: Int) {
  tx.execute("delete from {access.allowances_to_reassess()} where invoice_id = {id}")
  users = tx.execute_all<Int>(
    "delete from {access.shares_to_reassess()} where invoice_id = {id} returning billback_id"
  )
  if users.is_empty() { return }

  // An invoice that still has deductions is refused at the commit. That has to be for having them,
  // and not for how they're divided.
  reassess(edit tx, [id])
  reassess_billbacks(edit tx, users)
}
