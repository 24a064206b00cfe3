// Tests deductions against the evidence, and saves how each divides.
//
// A deduction's parts are worked out afresh from everything that stands, and never adjusted. So
// each change to what an invoice's deductions depend on has to end with a call to `reassess`.
//
// Each invoice that billbacks cover has its allowance saved. So new evidence for one invoice is all
// that has to be loaded, however many others they cover. Nothing is saved for every pair of a
// billback and an invoice, since hundreds of each would make too many rows to rewrite and check.
import sql { Row }
import server/db { Tx }
import ./access
import ./division { Parts, Spread, Withheld }
import ./evidence
import ./grounds { Ground }
import ./support { Support }
import ./values { Amount, Code, Day, Money, Total }

// One ground of one invoice. All who cite it are after the same money.
data Subject { invoice_id: Int, ground: Ground }

// A deduction on an invoice, that isn't void.
pub data Standing is Row {
  id: Int,
  invoice_id: Int,
  reference: Code,
  ground: Ground,
  amount: Amount,
  parts: Parts,
}

pub fn Standing.kept(self) -> Money { @amount - @parts.recovered }

pub data Credited is Row {
  id: Int,
  invoice_id: Int,
  ground: Ground,
  reference: Code,
  amount: Amount,
}

// What an invoice is owed under a promotion's code. It's saved while any billback covers it.
pub data Allowance {
  invoice_id: Int,
  promotion_code: Code,
  retailer_id: Int,
  shipped_on: Day,
  units: Int,
  owed: Total,
  credited: Total,  // No more than is owed.

  // With this, the database can tell that no billback passed over any.
  used_up_by: UsedUpBy,
}

pub Allowance is Row { keyed_by = ["invoice_id", "promotion_code"] }

fn Allowance.subject(self) -> Subject {
  Subject { invoice_id: @invoice_id, ground: :promotion(@promotion_code) }
}

// Who took the last of an allowance.
pub type UsedUpBy =
  | credits  // Nothing was left for any taker, which is also so if nothing is owed.
  | taker(id: Int)
  | nobody

// The database's rules count credits as number 0.
pub UsedUpBy is StandIn {
  fn stand_in(self) -> Int? {
    match self {
      :credits => 0
      :taker(id) => id
      :nobody => none
    }
  }

  fn from_stand_in(take column: Int?) -> UsedUpBy? {
    match column {
      some(0) => :credits
      some(id) => :taker(id)
      none => :nobody
    }
  }
}

// Whether some is left after the turn that `other` says left none.
table UsedUpBy.is_later_than(self, other: UsedUpBy) -> Bool {
  _          | :nobody     => false
  :nobody    | _           => true
  :credits   | _           => false
  :taker(_)  | :credits    => true
  :taker(id) | :taker(was) => id > was
}

// What a billback uses of one allowance. There's none where it uses nothing.
data Share { billback_id: Int, invoice_id: Int, promotion_code: Code, shipped_on: Day, used: Total }
Share is Row { keyed_by = ["invoice_id", "billback_id"] }

pub type Taker = deduction(Standing) | billback(Share)

pub fn Taker.id(self) -> Int {
  match self {
    :deduction(deduction) => deduction.id
    :billback(share) => share.billback_id
  }
}

fn Taker.kept(self) -> Total {
  match self {
    :deduction(deduction) => deduction.kept()
    :billback(share) => share.used
  }
}

fn Taker.subject(self) -> Subject {
  match self {
    :deduction(deduction) => Subject { invoice_id: deduction.invoice_id, ground: deduction.ground }
    :billback(share) => Subject {
      invoice_id: share.invoice_id,
      ground: :promotion(share.promotion_code),
    }
  }
}

// `only` is a promotion's code, if the other grounds aren't wanted. They're in the order that they
// were entered.
fn takers_on(edit tx: Tx, invoice_ids: [Int], only: Code?) -> List<Taker> {
  standing = tx.all<Standing>("""
    select * from {access.deductions()}
    where invoice_id = any({invoice_ids}) and voided_at is null
      and ({only}::text is null or promotion_code = {only})
    """)
  shares = tx.all<Share>("""
    select * from {access.shares()}
    where invoice_id = any({invoice_ids}) and ({only}::text is null or promotion_code = {only})
    """)
  takers = standing.map(each => Taker.deduction(each)) + shares.map(each => Taker.billback(each))
  takers.sorted_by(each => each.id())
}

// All that bears on one ground of one invoice. Its takers are in the order they were entered.
pub data Matter {
  support: Support,
  credits: List<Credited>,
  takers: List<Taker>,
  allowance: Allowance?,
}

pub fn Matter.credited(self) -> Total { @credits.sum(credit => Money(credit.amount)) }

pub fn Matter.deductions(self) -> List<Standing> {
  @takers.filter_map(taker => if taker is :deduction(deduction) { some(deduction) } else { none })
}

// There's one for each ground that a deduction cites or a billback covers.
pub fn matters_of(edit tx: Tx, invoice_ids: [Int], only: Code? = none) -> List<Matter> {
  var takers = takers_on(edit tx, invoice_ids, only).group_by(each => each.subject())
  covered = tx.all<Allowance>("""
    select * from {access.allowances()}
    where invoice_id = any({invoice_ids}) and ({only}::text is null or promotion_code = {only})
    """)
  var allowances = Map.of(covered, each => (each.subject(), each))
  subjects = Set.of(takers.keys() + allowances.keys()).keys()
  if subjects.is_empty() { return [] }

  credited = tx.all<Credited>("""
    select * from {access.credits()}
    where invoice_id = any({invoice_ids}) and voided_at is null order by id
    """)
  var credits =
    credited.group_by(each => Subject { invoice_id: each.invoice_id, ground: each.ground })

  cited = Set.of(subjects.filter_map(each => each.ground.stand_in().promotion_code))
  known = evidence.load(edit tx, invoice_ids, cited.keys())
  subjects.map(subject => {
    Matter {
      support: known.support_for(subject.invoice_id, subject.ground),
      credits: credits.swap_remove(subject) else [],
      takers: takers.swap_remove(subject) else [],
      allowance: allowances.swap_remove(subject),
    }
  })
}

pub fn reassess(edit tx: Tx, invoice_ids: [Int], only: Code? = none) {
  spread_over(edit tx, divide_on(edit tx, invoice_ids, only))
}

pub fn reassess_billbacks(edit tx: Tx, ids: [Int]) {
  spread_over(edit tx, tx.all<Period>("select * from {billbacks()} where id = any({ids})"))
}

// This bounds what's in memory when a promotion is cited on thousands of invoices.
const invoices_at_once = 50

// Divides the deductions on these invoices, and saves their allowances. Returns the days on which
// billbacks have to be spread again.
fn divide_on(edit tx: Tx, invoice_ids: [Int], only: Code?) -> List<Period> {
  var disturbed = List<Period>()
  for some_ids in invoice_ids.chunks(invoices_at_once) {
    matters = matters_of(edit tx, some_ids, only)
    withheld =
      withheld_by(edit tx, matters.flat_map(each => each.deductions()).map(each => each.id))
    for matter in matters {
      (units, owed, credited) = (matter.support.units, matter.support.owed, matter.credited())
      amounts = matter.takers.map(taker => match taker {
        :deduction(deduction) => withheld.get(deduction.id) else panic("it was loaded")
        :billback(share) => Withheld { amount: share.used }
      })

      var is_overdrawn = false
      for at, parts in division.divide(owed, credited, amounts) {
        match matter.takers[at] {
          :deduction(before) => save_parts(edit tx, before.id, before.parts, parts)
          :billback(_) => if parts.open > 0 { is_overdrawn = true }
        }
      }

      before = matter.allowance else continue
      used_up_by: UsedUpBy = match division.count_to_use_up(owed, credited, amounts) {
        some(0) => :credits
        some(count) => :taker(matter.takers[count - 1].id())
        none => :nobody
      }

      after = Allowance { ..before, units, owed, credited: min(credited, owed), used_up_by }
      tx.save(access.allowances_to_reassess(), before, after)

      // The shares are still right, unless one no longer fits or some billback could now have more.
      if is_overdrawn or used_up_by.is_later_than(before.used_up_by) { disturbed.push(after.day()) }
    }
  }

  disturbed
}

data PartsRow is Row { id: Int, parts: Parts }

fn save_parts(edit tx: Tx, id: Int, before: Parts, parts: Parts) {
  tx.save(access.deductions_to_reassess(), PartsRow { id, parts: before }, PartsRow { id, parts })
}

data WithheldRow is Row { id: Int, withheld: Withheld }

// Each deduction's amount and the totals of its settlements, by its id.
fn withheld_by(edit tx: Tx, ids: [Int]) -> Map<Int, Withheld> {
  if ids.is_empty() { return Map() }
  rows = tx.all<WithheldRow>("""
    select deduction.id, deduction.amount,
      coalesce(sum(settlement.amount) filter (where kind = 'repayment'), 0) as recovered,
      coalesce(sum(settlement.amount) filter (where kind = 'write_off'), 0) as written_off
    from {access.deductions()}
      left join {access.settlements()} on deduction_id = deduction.id and settlement.voided_at is null
    where deduction.id = any({ids})
    group by deduction.id, deduction.amount
    """)
  Map.of(rows, each => (each.id, each.withheld))
}

pub fn reassess_promotion(edit tx: Tx, retailer_id: Int, code: Code) {
  citing = tx.all<Int>("""
    select id from {access.invoices()}
    where retailer_id = {retailer_id} and id in (
      select invoice_id from {access.deductions()}
      where promotion_code = {code} and deduction.voided_at is null
      union all
      select invoice_id from {access.allowances()}
      where allowance.retailer_id = {retailer_id} and promotion_code = {code})
    order by id
    """)
  reassess(edit tx, citing, code)
}

// ## Spreading billbacks

// Some days of a retailer's shipments, under one promotion's code.
data Period is Row { retailer_id: Int, promotion_code: Code, shipped_from: Day, shipped_to: Day }

fn Period.meets(self, other: Period) -> Bool {
  @shipped_from <= other.shipped_to and other.shipped_from <= @shipped_to
}

fn Period.extend_to(edit self, other: Period) {
  @shipped_from = min(@shipped_from, other.shipped_from)
  @shipped_to = max(@shipped_to, other.shipped_to)
}

fn Allowance.day(self) -> Period {
  Allowance { retailer_id, promotion_code, shipped_on, .. } = self
  Period { retailer_id, promotion_code, shipped_from: shipped_on, shipped_to: shipped_on }
}

// Spreads each promotion's billbacks once, however many of its days were disturbed.
fn spread_over(edit tx: Tx, disturbed: [Period]) {
  var periods = Map<(Int, Code), Period>()
  for period in disturbed {
    periods.get_or_insert((period.retailer_id, period.promotion_code), period).extend_to(period)
  }

  for _, period in periods { spread(edit tx, period) }
}

data Billback is Row { id: Int, period: Period, parts: Parts }

// Those that aren't void.
fn billbacks() -> sql.Rows<Billback> {
  """
    select * from {access.deductions()}
    where retailer_id is not null and promotion_code is not null and shipped_from is not null
      and shipped_to is not null and voided_at is null
    """
}

// Returns the billbacks that a change on those days can reach, in the order that they were entered,
// and a period that holds all of theirs. Each can disturb only later ones, on its own days.
fn reached_from(edit tx: Tx, disturbed: Period) -> (List<Billback>, Period) {
  var reached = List<Billback>(), period = copy disturbed
  for billback in tx.all<Billback>("""
    select * from {billbacks()}
    where retailer_id = {disturbed.retailer_id} and promotion_code = {disturbed.promotion_code}
    order by id
    """) {
    if not billback.period.meets(period) { continue }
    period.extend_to(billback.period)
    reached.push(billback)
  }

  (reached, period)
}

// An allowance, and those who have a part of it.
data Pot { allowance: Allowance, takers: List<Taker> }

fn Pot.left_for(self, billback_id: Int) -> Total {
  earlier = @takers.filter_map(taker => {
    if taker.id() < billback_id { some(Withheld { amount: taker.kept() }) } else { none }
  })

  division.left_after(@allowance.owed, @allowance.credited, earlier)
}

// They're in the order that billbacks use them.
fn pots_in(edit tx: Tx, period: Period) -> List<Pot> {
  allowances = tx.all<Allowance>("""
    select * from {access.allowances()}
    where retailer_id = {period.retailer_id} and promotion_code = {period.promotion_code}
      and shipped_on between {period.shipped_from} and {period.shipped_to}
    order by shipped_on, invoice_id
    """)
  var takers = takers_on(edit tx, allowances.map(each => each.invoice_id), period.promotion_code)
    .group_by(each => each.subject().invoice_id)
  allowances.map(allowance => {
    Pot { allowance, takers: takers.swap_remove(allowance.invoice_id) else [] }
  })
}

// Divides the billbacks that are reached, and saves what they use. It's all worked out in memory
// first, since one early invoice can move every billback along by one.
fn spread(edit tx: Tx, disturbed: Period) {
  (reached, period) = reached_from(edit tx, disturbed)
  ids = Set.of(reached.map(each => each.id))

  var pots = pots_in(edit tx, period), before = List<Share>(), after = List<Share>()
  for edit pot in pots {
    for taker in pot.takers {
      if taker is :billback(share) and ids.has(share.billback_id) { before.push(share) }
    }

    pot.takers.retain(taker => not ids.has(taker.id()))
  }

  for billback in reached {
    // A statement for each also keeps the request from computing for too long without a wait.
    withheld = withheld_by(edit tx, [billback.id]).get(billback.id) else panic("it was loaded")
    first = pots.partition_point(pot => pot.allowance.shipped_on < billback.period.shipped_from)
    end = pots.partition_point(pot => pot.allowance.shipped_on <= billback.period.shipped_to)
    Spread { parts, used } =
      division.spread(withheld, pots[first..end].map(pot => pot.left_for(billback.id)))
    save_parts(edit tx, billback.id, billback.parts, parts)

    for at, edit pot in pots[first..end] {
      if used[at] == 0 { continue }
      Allowance { invoice_id, promotion_code, shipped_on, .. } = pot.allowance
      share = Share {
        billback_id: billback.id,
        invoice_id,
        promotion_code,
        shipped_on,
        used: used[at],
      }

      pot.takers.push(:billback(share))
      after.push(share)
    }
  }

  // Every billback that these invoices could disturb has just been spread.
  _ = divide_on(edit tx, save_shares(edit tx, before, after), period.promotion_code)
}

// Returns the invoices whose shares have changed.
fn save_shares(edit tx: Tx, before: [Share], after: [Share]) -> List<Int> {
  (kept, wanted) = (Set.of(before), Set.of(after))
  (dropped, added) = (kept.difference(wanted).keys(), wanted.difference(kept).keys())
  for share in dropped { tx.delete(access.shares_to_reassess(), share) }
  _ = tx.insert_all(access.shares_to_reassess(), added)
  Set.of((dropped + added).map(each => each.invoice_id)).keys()
}

// ## Which invoices a billback covers

// Adds an allowance for each pair of a billback and an invoice that's chosen, if the one covers the
// other and there's none yet. Returns their invoices.
fn add_allowances(edit tx: Tx, chosen: sql.Fragment<Allowance>) -> List<Int> {
  tx.execute_all<Int>("""
    insert into {access.allowances_to_reassess()} (invoice_id, promotion_code, retailer_id, shipped_on)
    select invoice.id, promotion_code, invoice.retailer_id, shipped_on
    from {access.deductions()} join {access.invoices()} on invoice.retailer_id = deduction.retailer_id
    where {chosen} and shipped_on between shipped_from and shipped_to
      and deduction.voided_at is null and invoice.voided_at is null
    on conflict do nothing returning invoice_id
    """)
}

pub fn add_billback(edit tx: Tx, id: Int, code: Code) {
  // No other billback covers the new allowances, so they can only disturb this one.
  _ = divide_on(edit tx, add_allowances(edit tx, "deduction.id = {id}"), code)
  reassess_billbacks(edit tx, [id])
}

pub fn add_invoice(edit tx: Tx, id: Int) {
  if not add_allowances(edit tx, "invoice.id = {id}").is_empty() { reassess(edit tx, [id]) }
}

pub fn remove_billback(edit tx: Tx, id: Int, code: Code?) {
  freed = tx.execute_all<Int>(
    "delete from {access.shares_to_reassess()} where billback_id = {id} returning invoice_id"
  )
  tx.execute("""
    delete from {access.allowances_to_reassess()}
    where promotion_code = {code}
      and retailer_id = (select deduction.retailer_id from {access.deductions()} where id = {id})
      and not exists (
        select 1 from {access.deductions()}
        where deduction.retailer_id = allowance.retailer_id and deduction.promotion_code = {code}
          and voided_at is null and allowance.shipped_on between shipped_from and shipped_to)
    """)
  reassess(edit tx, freed, code)
}

pub fn remove_invoice(edit tx: Tx, id: Int) {
  tx.execute("delete from {access.allowances_to_reassess()} where invoice_id = {id}")
  users = tx.execute_all<Int>(
    "delete from {access.shares_to_reassess()} where invoice_id = {id} returning billback_id"
  )
  if users.is_empty() { return }

  // An invoice that still has deductions is refused at the commit. That has to be for having them,
  // and not for how they're divided.
  reassess(edit tx, [id])
  reassess_billbacks(edit tx, users)
}
