// Spreads billbacks over the allowances that they cover, and saves their shares and parts.
part of assessment

// Spreads each promotion's billbacks once, however many of its days were disturbed.
pub fn reassess_billbacks(edit tx: Tx, disturbed: [Period]) {
  var widest = Map<(Int, Code), Period>()
  for period in disturbed {
    widest.get_or_insert((period.retailer_id, period.promotion_code), period).extend_to(period)
  }

  for _, period in widest { spread(edit tx, period) }
}

data Billback is Row { id: Int, period: Period, parts: Parts }

// Those that aren't void.
fn billbacks() -> sql.Rows<Billback> {
  """
    select * from {access.deductions()}
    where retailer_id is not null and promotion_code is not null and shipped_from is not null
      and shipped_to is not null and voided_at is null
    """
}

// Returns the billbacks that a change on those days can reach, in the order that they were entered,
// and a period that holds all of theirs. Each can disturb only later ones, on its own days.
fn reached_from(edit tx: Tx, disturbed: Period) -> (List<Billback>, Period) {
  var reached = List<Billback>(), period = copy disturbed
  for billback in tx.all<Billback>("""
    select * from {billbacks()}
    where retailer_id = {disturbed.retailer_id} and promotion_code = {disturbed.promotion_code}
    order by id
    """) {
    if not billback.period.meets(period) { continue }
    period.extend_to(billback.period)
    reached.push(billback)
  }

  (reached, period)
}

// Divides the billbacks that are reached, and saves what they use. It's all worked out in memory
// first, since one early invoice can move every billback along by one.
fn spread(edit tx: Tx, disturbed: Period) {
  (reached, period) = reached_from(edit tx, disturbed)
  ids = Set.of(reached.map(each => each.id))

  var covered = matters.from_allowances(edit tx, period)
  var before = List<Share>()
  var after = List<Share>()
  for edit matter in covered {
    for taker in matter.takers {
      if taker is :billback(share) and ids.has(share.billback_id) { before.push(share) }
    }

    matter.takers.retain(taker => not ids.has(taker.id()))
  }

  for billback in reached {
    // A statement for each also keeps the request from computing for too long without a wait.
    withheld = withheld_by(edit tx, [billback.id]).get(billback.id) else panic("it was loaded")
    first = covered.partition_point(matter => matter.shipped_on < billback.period.shipped_from)
    end = covered.partition_point(matter => matter.shipped_on <= billback.period.shipped_to)
    Spread { parts, used } =
      division.spread(withheld, covered[first..end].map(matter => matter.left_for(billback.id)))
    save_parts(edit tx, billback.id, billback.parts, parts)

    for at, edit matter in covered[first..end] {
      if used[at] == 0 { continue }
      share = Share {
        billback_id: billback.id,
        invoice_id: matter.invoice_id,
        promotion_code: period.promotion_code,
        shipped_on: matter.shipped_on,
        used: used[at],
      }

      matter.takers.push(:billback(share))
      after.push(share)
    }
  }

  // Every billback that these invoices could disturb has just been spread.
  reassess_without_spreading(edit tx, save_shares(edit tx, before, after), period.promotion_code)
}

// Returns the invoices whose shares have changed.
fn save_shares(edit tx: Tx, before: [Share], after: [Share]) -> List<Int> {
  (kept, wanted) = (Set.of(before), Set.of(after))
  (dropped, added) = (kept.difference(wanted).keys(), wanted.difference(kept).keys())
  for share in dropped { tx.delete(access.shares_to_reassess(), share) }
  _ = tx.insert_all(access.shares_to_reassess(), added)
  Set.of((dropped + added).map(each => each.invoice_id)).keys()
}
