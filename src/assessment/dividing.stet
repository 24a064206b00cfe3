// Divides what's owed on each ground of an invoice, taking its billbacks' shares as they are.
part of assessment

// A matter, and how it divides now. `parts` has one for each of its takers.
data Divided { matter: Matter, parts: List<Parts>, used_up_by: UsedUpBy }

// `withheld` has each of the matter's deductions, by its id.
fn divide(take matter: Matter, withheld: Map<Int, Withheld>) -> Divided {
  amounts = matter.takers.map(taker => match taker {
    :deduction(deduction) => withheld.get(deduction.id) else panic("it was loaded")
    :billback(share) => Withheld { amount: share.used }
  })

  parts = division.divide(matter.owed, matter.credited, amounts)
  used_up_by: UsedUpBy = match division.count_to_use_up(matter.owed, matter.credited, amounts) {
    some(0) => :credits
    some(count) => :taker(matter.takers[count - 1].id())
    none => :nobody
  }

  Divided { matter, parts, used_up_by }
}

// Saves its deductions' parts, and its allowance if it has one.
fn Divided.save(self, edit tx: Tx) {
  for at, taker in @matter.takers {
    if taker is :deduction(before) { save_parts(edit tx, before.id, before.parts, @parts[at]) }
  }

  before = @matter.allowance else return
  Matter { units, owed, credited, .. } = @matter
  after = Allowance { ..before, units, owed, credited, used_up_by: @used_up_by }
  tx.save(access.allowances_to_reassess(), before, after)
}

// The day on which billbacks have to be spread again. Their shares are still right, unless one no
// longer fits or some billback could now have more.
fn Divided.disturbed_day(self) -> Period? {
  before = try @matter.allowance
  is_overdrawn = any at in 0..@parts.size {
    @matter.takers[at] is :billback(_) and @parts[at].open > 0
  }

  if is_overdrawn or @used_up_by.is_later_than(before.used_up_by) { before.day() } else { none }
}

// This bounds what's in memory when a promotion is cited on thousands of invoices.
const invoices_at_once = 50

fn for_each_divided(edit tx: Tx, invoice_ids: [Int], only: Code?, visit: fn(edit Tx, Divided)) {
  for some_ids in invoice_ids.chunks(invoices_at_once) {
    loaded = matters.from_evidence(edit tx, some_ids, only)
    withheld = withheld_by(edit tx, loaded.flat_map(each => each.deductions()).map(each => each.id))
    for matter in take loaded { visit(edit tx, divide(matter, withheld)) }
  }
}

// Like `reassess`, for a caller that spreads the promotion's billbacks itself.
fn reassess_without_spreading(edit tx: Tx, invoice_ids: [Int], code: Code) {
  for_each_divided(edit tx, invoice_ids, code, (same, divided) => divided.save(edit same))
}
