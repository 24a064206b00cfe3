// Loads what's owed on each ground of an invoice, and who is after that money. It writes nothing.
//
// Each invoice that billbacks cover has its allowance saved. So new evidence for one invoice is all
// that has to be loaded, however many others they cover. Nothing is saved for every pair of a
// billback and an invoice, since hundreds of each would make too many rows to rewrite and check.
import sql { Row }
import server/db { Tx }
import ./access
import ./division { Parts, Withheld }
import ./evidence
import ./grounds { Ground }
import ./periods { Period }
import ./support { Support }
import ./values { Amount, Code, Day, Money, Total }

// All that decides how one ground of one invoice is divided.
pub data Matter {
  invoice_id: Int,
  shipped_on: Day,
  units: Int,
  owed: Total,
  credited: Total,  // No more than is owed.
  takers: List<Taker>,
  allowance: Allowance?,  // As it was last saved, if a billback covers this.
}

pub fn Matter.deductions(self) -> List<Standing> {
  @takers.filter_map(taker => if taker is :deduction(deduction) { some(deduction) } else { none })
}

// What credits and earlier takers leave for a billback.
pub fn Matter.left_for(self, billback_id: Int) -> Total {
  earlier = @takers.filter_map(taker => {
    if taker.id() < billback_id { some(Withheld { amount: taker.kept() }) } else { none }
  })

  division.left_after(@owed, @credited, earlier)
}

// One ground of one invoice. All who cite it are after the same money.
data Subject { invoice_id: Int, ground: Ground }

// A deduction on an invoice, that isn't void.
pub data Standing is Row {
  id: Int,
  invoice_id: Int,
  reference: Code,
  ground: Ground,
  amount: Amount,
  parts: Parts,
}

pub fn Standing.kept(self) -> Money { @amount - @parts.recovered }

pub data Credited is Row {
  id: Int,
  invoice_id: Int,
  ground: Ground,
  reference: Code,
  amount: Amount,
}

fn Credited.subject(self) -> Subject { Subject { invoice_id: @invoice_id, ground: @ground } }

// What an invoice is owed under a promotion's code. It's saved while any billback covers it.
pub data Allowance {
  invoice_id: Int,
  promotion_code: Code,
  retailer_id: Int,
  shipped_on: Day,
  units: Int,
  owed: Total,
  credited: Total,  // No more than is owed.

  // With this, the database can tell that no billback passed over any.
  used_up_by: UsedUpBy,
}

pub Allowance is Row { keyed_by = ["invoice_id", "promotion_code"] }

fn Allowance.subject(self) -> Subject {
  Subject { invoice_id: @invoice_id, ground: :promotion(@promotion_code) }
}

// The day that it was shipped, as a period.
pub fn Allowance.day(self) -> Period {
  Allowance { retailer_id, promotion_code, shipped_on, .. } = self
  Period { retailer_id, promotion_code, shipped_from: shipped_on, shipped_to: shipped_on }
}

// Who took the last of an allowance.
pub type UsedUpBy =
  | credits  // Nothing was left for any taker, which is also so if nothing is owed.
  | taker(id: Int)
  | nobody

// The database's rules count credits as number 0.
pub UsedUpBy is StandIn {
  fn stand_in(self) -> Int? {
    match self {
      :credits => 0
      :taker(id) => id
      :nobody => none
    }
  }

  fn from_stand_in(take column: Int?) -> UsedUpBy? {
    match column {
      some(0) => :credits
      some(id) => :taker(id)
      none => :nobody
    }
  }
}

// Whether some is left after the turn that `other` says left none.
pub table UsedUpBy.is_later_than(self, other: UsedUpBy) -> Bool {
  _          | :nobody     => false
  :nobody    | _           => true
  :credits   | _           => false
  :taker(_)  | :credits    => true
  :taker(id) | :taker(was) => id > was
}

// What a billback uses of one allowance. There's none where it uses nothing.
pub data Share {
  billback_id: Int,
  invoice_id: Int,
  promotion_code: Code,
  shipped_on: Day,
  used: Total,
}

pub Share is Row { keyed_by = ["invoice_id", "billback_id"] }

// A deduction on the invoice, or a billback that uses some of its allowance.
pub type Taker = deduction(Standing) | billback(Share)

pub fn Taker.id(self) -> Int {
  match self {
    :deduction(deduction) => deduction.id
    :billback(share) => share.billback_id
  }
}

fn Taker.invoice_id(self) -> Int {
  match self {
    :deduction(deduction) => deduction.invoice_id
    :billback(share) => share.invoice_id
  }
}

fn Taker.kept(self) -> Total {
  match self {
    :deduction(deduction) => deduction.kept()
    :billback(share) => share.used
  }
}

fn Taker.subject(self) -> Subject {
  match self {
    :deduction(deduction) => Subject { invoice_id: deduction.invoice_id, ground: deduction.ground }
    :billback(share) => Subject {
      invoice_id: share.invoice_id,
      ground: :promotion(share.promotion_code),
    }
  }
}

// ## Loading them

// There's one for each ground that a deduction cites or a billback covers. `only` is a promotion's
// code, if the other grounds aren't wanted.
pub fn from_evidence(edit tx: Tx, invoice_ids: [Int], only: Code? = none) -> List<Matter> {
  var takers = takers_on(edit tx, invoice_ids, only).group_by(each => each.subject())
  covered = tx.all<Allowance>("""
    select * from {access.allowances()}
    where invoice_id = any({invoice_ids}) and ({only}::text is null or promotion_code = {only})
    """)
  var allowances = Map.of(covered, each => (each.subject(), each))
  subjects = Set.of(takers.keys() + allowances.keys()).keys()
  if subjects.is_empty() { return [] }

  var credits = credits_on(edit tx, invoice_ids).group_by(each => each.subject())
  known = evidence.load(edit tx, invoice_ids, subjects.map(each => each.ground))
  subjects.map(subject => {
    Subject { invoice_id, ground } = subject
    Support { units, owed, .. } = known.support_for(invoice_id, ground)
    credited = (credits.swap_remove(subject) else []).sum(credit => Money(credit.amount))
    Matter {
      invoice_id,
      shipped_on: known.shipped_on(invoice_id),
      units,
      owed,
      credited: min(credited, owed),
      takers: takers.swap_remove(subject) else [],
      allowance: allowances.swap_remove(subject),
    }
  })
}

// There's one for each allowance that's saved for the period, in the order that billbacks use them.
// This loads no evidence, so the allowances have to be up to date.
pub fn from_allowances(edit tx: Tx, period: Period) -> List<Matter> {
  allowances =
    tx.all<Allowance>("select * from {allowances_in(period)} order by shipped_on, invoice_id")
  var takers = takers_on(edit tx, allowances.map(each => each.invoice_id), period.promotion_code)
    .group_by(each => each.invoice_id())

  var covered = List<Matter>()
  covered.reserve(allowances.size)
  for allowance in take allowances {
    (invoice_id, shipped_on) = (allowance.invoice_id, allowance.shipped_on)
    (units, owed, credited) = (allowance.units, allowance.owed, allowance.credited)
    own = takers.swap_remove(invoice_id) else []
    covered.push(Matter { invoice_id, shipped_on, units, owed, credited, takers: own, allowance })
  }

  covered
}

pub fn allowances_in(period: Period) -> sql.Rows<access.Allowances> {
  access.allowances().where("""
    retailer_id = {period.retailer_id} and promotion_code = {period.promotion_code}
      and shipped_on between {period.shipped_from} and {period.shipped_to}
    """)
}

// They're in the order that they were entered.
fn takers_on(edit tx: Tx, invoice_ids: [Int], only: Code?) -> List<Taker> {
  standing = deductions_on(edit tx, invoice_ids, only)
  shares = tx.all<Share>("""
    select * from {access.shares()}
    where invoice_id = any({invoice_ids}) and ({only}::text is null or promotion_code = {only})
    """)
  takers = standing.map(each => Taker.deduction(each)) + shares.map(each => Taker.billback(each))
  takers.sorted_by(each => each.id())
}

pub fn deductions_on(edit tx: Tx, invoice_ids: [Int], only: Code? = none) -> List<Standing> {
  tx.all<Standing>("""
    select * from {access.deductions()}
    where invoice_id = any({invoice_ids}) and voided_at is null
      and ({only}::text is null or promotion_code = {only})
    """)
}

pub fn credits_on(edit tx: Tx, invoice_ids: [Int]) -> List<Credited> {
  tx.all<Credited>("""
    select * from {access.credits()}
    where invoice_id = any({invoice_ids}) and voided_at is null order by id
    """)
}
