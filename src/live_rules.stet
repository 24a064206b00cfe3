// Every rule that the database checks today, at each commit. The tables in database.stet also have
// constraints: a deduction's four parts add up and none is negative, it has an invoice or a period,
// and each `_entered_once` index refuses a repeat.
//
// The rules work from the tables alone. So they catch a change that forgets to reassess, or a slip
// in loading the evidence, which the proofs can't see. No route should break one that has no
// message.
//
// Each is a migration, so never edit one. Add another under a new name, drop the old one in
// database.stet, and move it to dropped_rules.stet.
import server/db_rules

// ## Entering and voiding

// No two invoices that stand have one number. A unique index would say this, but couldn't be added
// to a database that already has twins.
pub const invoice_number_is_new = db_rules.on_insert(
  "invoice_number_is_new",
  "invoice",
  """
    not exists (
      select 1 from invoice where number = new.number and id <> new.id and voided_at is null)
    """,
)

pub const invoice_number_stays_unique = db_rules.on_update(
  "invoice_number_stays_unique",
  "invoice",
  """
    new.voided_at is not null or (old.voided_at is null and new.number = old.number) or not exists (
      select 1 from invoice where number = new.number and id <> new.id and voided_at is null)
    """,
)

// A credit cites a promotion that stands. It's only for new credits, since one may outlast its
// promotion.
pub const credit_has_promotion = db_rules.on_insert(
  "credit_has_promotion",
  "credit",
  """
    new.promotion_code is null or exists (
      select 1 from invoice join promotion on promotion.retailer_id = invoice.retailer_id
      where invoice.id = new.invoice_id and promotion.code = new.promotion_code
        and promotion.voided_at is null)
    """,
)

pub const void_invoice_has_no_receipts = db_rules.always(
  "void_invoice_has_no_receipts",
  "invoice",
  """
    voided_at is null
      or not exists (select 1 from receipt where invoice_id = invoice.id and voided_at is null)
    """,
  message: "Void the invoice's receipts first.",
)

pub const void_invoice_has_no_credits = db_rules.always(
  "void_invoice_has_no_credits",
  "invoice",
  """
    voided_at is null
      or not exists (select 1 from credit where invoice_id = invoice.id and voided_at is null)
    """,
  message: "Void the invoice's credits first.",
)

pub const void_invoice_has_no_deductions = db_rules.always(
  "void_invoice_has_no_deductions",
  "invoice",
  """
    voided_at is null
      or not exists (select 1 from deduction where invoice_id = invoice.id and voided_at is null)
    """,
  message: "Void the invoice's deductions first.",
)

pub const void_deduction_has_no_settlements = db_rules.always(
  "void_deduction_has_no_settlements",
  "deduction",
  """
    voided_at is null or not exists (
      select 1 from settlement where deduction_id = deduction.id and voided_at is null)
    """,
  message: "Void the deduction's repayments and write-offs first.",
)

// ## Repayments and write-offs

pub const parts_match_settlements = db_rules.always(
  "parts_match_settlements",
  "deduction",
  """
    recovered = (select coalesce(sum(amount), 0) from settlement
      where deduction_id = deduction.id and kind = 'repayment' and voided_at is null)
    and written_off = (select coalesce(sum(amount), 0) from settlement
      where deduction_id = deduction.id and kind = 'write_off' and voided_at is null)
    """,
)

// More than was open can only be taken by the newest settlement, alone, and if it says so. The
// other rules would let a repayment or a write-off take money that was accepted.
pub const settled_from_open_unless_told = db_rules.on_update(
  "settled_from_open_unless_told",
  "deduction",
  """
    new.recovered + new.written_off <= old.recovered + old.written_off + old.open
      or (new.written_off = old.written_off and exists (
        select 1 from settlement
        where deduction_id = new.id and include_accepted
          and amount = new.recovered - old.recovered
          and id = (select max(id) from settlement where deduction_id = new.id)))
    """,
)

// A repayment that's entered singly doesn't take its memo past the amount of a cheque that stands.
// A cheque's own repayments are left out, since each would add up all the others. Lines are looked
// up by key, since a join that's planned just after a long memo is paid can take seconds.
pub const repayment_within_cheque = db_rules.on_insert(
  "repayment_within_cheque",
  "settlement",
  """
    new.kind <> 'repayment' or new.cheque_amount is not null or not exists (
      select 1 from settlement
      where reference = new.reference and kind = 'repayment' and voided_at is null
        and (select row(line.reference, coalesce(line.retailer_id, invoice.retailer_id))
          from deduction line left join invoice on invoice.id = line.invoice_id
          where line.id = settlement.deduction_id)
        = (select row(own.reference, coalesce(own.retailer_id, invoice.retailer_id))
          from deduction own left join invoice on invoice.id = own.invoice_id
          where own.id = new.deduction_id)
      having sum(amount) > min(cheque_amount))
    """,
)

// ## Deductions on an invoice

// On each ground of an invoice, no more is accepted than credits, earlier deductions and earlier
// billbacks have left of what's owed, and nothing is open while any of that is left for it. That
// allows just one division of each deduction.
//
// Its shape keeps it quick. With a union in place of a join on the product, an invoice is checked
// once for all of a receipt's lines. The join from `deduction` to `promotion` has a change to a
// promotion check only the invoices that cite it, and `limit 1` keeps that join to lookups by key.
pub const parts_match_evidence_left = db_rules.always(
  "parts_match_evidence_left",
  "invoice",
  """
    not exists (
      -- What is conceded by a deduction is its accepted part, all that earlier ones have kept, and
      -- all that earlier billbacks have used here.
      with standing as (
        select id, reason, coalesce(sku, promotion_code, '') as subject, accepted, open,
          sum(amount - recovered) over (partition by reason, sku, promotion_code order by id)
            - written_off - open
            + (select coalesce(sum(used), 0) from share
              where share.invoice_id = invoice.id and share.promotion_code = deduction.promotion_code
                and share.billback_id < deduction.id) as conceded
        from deduction where invoice_id = invoice.id and voided_at is null

      -- least() skips a null, so with no receipt, every unit counts as arrived and on time.
      ), line as (
        select counted.sku, max(counted.unit_price) as unit_price, max(counted.invoiced) as invoiced,
          least(max(counted.invoiced), sum(counted.signed_for)) as arrived,
          least(max(counted.invoiced), sum(counted.on_time)) as on_time
        from (
          select sku, unit_price, units as invoiced, null as signed_for, null as on_time
          from invoice_line where invoice_id = invoice.id
          union all
          select receipt_line.sku, null, null, receipt_line.units,
            case when receipt.delivered_on > invoice.deliver_by then 0 else receipt_line.units end
          from receipt join receipt_line on receipt_line.receipt_id = receipt.id
          where receipt.invoice_id = invoice.id and receipt.voided_at is null) counted
        group by counted.sku having max(counted.invoiced) is not null

      -- The rows of a ground add up to what is owed on it, less its credits.
      ), owed as (
        select 'shortage' as reason, line.sku as subject,
          line.unit_price * (line.invoiced - line.arrived) as amount
        from line
        union all
        select 'promotion', cited.code, line.arrived * deal.allowance_per_unit
        from (
          select standing.subject as code, min(standing.id) as first_id from standing
          where standing.reason = 'promotion' group by standing.subject) cited
        cross join line
        cross join lateral (
          select promotion_line.allowance_per_unit
          from deduction
            join promotion on promotion.code = deduction.promotion_code
            join promotion_line on promotion_line.promotion_id = promotion.id
          where deduction.id = cited.first_id and deduction.invoice_id = invoice.id
            and promotion.code = cited.code and promotion.retailer_id = invoice.retailer_id
            and promotion.voided_at is null
            and invoice.shipped_on between promotion.starts_on and promotion.ends_on
            and promotion_line.sku = line.sku
          limit 1) deal
        union all
        select 'late_delivery', '', trunc(
          sum(line.unit_price * (line.arrived - line.on_time)) * invoice.late_fee_percent * 0.01, 2)
        from line
        union all
        select reason, coalesce(sku, promotion_code, ''), -amount
        from credit where invoice_id = invoice.id and voided_at is null
      )

      -- A ground that owes less than its deductions concede, or more than one with open money does.
      select 1
      from (
        select owed.reason, owed.subject, owed.amount, null as at_least, null as at_most from owed
        union all
        select standing.reason, standing.subject, 0,
          case when standing.accepted > 0 then standing.conceded end,
          case when standing.open > 0 then standing.conceded end
        from standing) ground
      where exists (select 1 from standing)
      group by ground.reason, ground.subject
      having sum(ground.amount) < max(ground.at_least) or sum(ground.amount) > min(ground.at_most))
    """,
)

// ## Billbacks

// Together, these five allow just one division of each billback. A billback has a share only of the
// allowances that it uses.

// An invoice has an allowance for the code of each billback that covers it, and no other.
pub const allowances_match_periods = db_rules.always(
  "allowances_match_periods",
  "invoice",
  """
    not exists (
      select 1
      from (
        select distinct promotion_code, retailer_id, invoice.shipped_on from deduction
        where retailer_id = invoice.retailer_id and voided_at is null and invoice.voided_at is null
          and invoice.shipped_on between shipped_from and shipped_to
        union all
        select promotion_code, retailer_id, shipped_on from allowance
        where invoice_id = invoice.id) paired
      group by paired.promotion_code, paired.retailer_id, paired.shipped_on having count(*) <> 2)
    """,
)

// An allowance has what its invoice is owed, and as much of that as was credited. It's shaped as
// `parts_match_evidence_left` is, for the same reasons.
pub const allowance_matches_evidence = db_rules.always(
  "allowance_matches_evidence",
  "allowance",
  """
    exists (
      with line as (
        select counted.sku, least(max(counted.invoiced), sum(counted.signed_for)) as arrived
        from (
          select sku, units as invoiced, null as signed_for
          from invoice_line where invoice_id = allowance.invoice_id
          union all
          select receipt_line.sku, null, receipt_line.units
          from receipt join receipt_line on receipt_line.receipt_id = receipt.id
          where receipt.invoice_id = allowance.invoice_id and receipt.voided_at is null) counted
        group by counted.sku having max(counted.invoiced) is not null

      ), earned as (
        select coalesce(sum(line.arrived), 0) as units,
          coalesce(sum(line.arrived * deal.allowance_per_unit), 0) as owed
        from line cross join lateral (
          select promotion_line.allowance_per_unit
          from promotion join promotion_line on promotion_line.promotion_id = promotion.id
          where promotion.retailer_id = allowance.retailer_id
            and promotion.code = allowance.promotion_code and promotion.voided_at is null
            and allowance.shipped_on between promotion.starts_on and promotion.ends_on
            and promotion_line.sku = line.sku
          limit 1) deal
      )

      select 1 from earned
      where allowance.units = earned.units and allowance.owed = earned.owed
        and allowance.credited = least(earned.owed, (
          select coalesce(sum(amount), 0) from credit
          where invoice_id = allowance.invoice_id and promotion_code = allowance.promotion_code
            and voided_at is null)))
    """,
)

// No billback uses more of an allowance than credits and all that came before it have left, and
// `used_up_by` is whichever first left nothing. Credits come first, as number 0.
pub const allowance_used_once = db_rules.always(
  "allowance_used_once",
  "allowance",
  """
    exists (
      select 1
      from (
        select taker.id, taker.is_share, taker.kept, sum(taker.kept) over (order by taker.id) as so_far
        from (
          select 0 as id, false as is_share, allowance.credited as kept
          union all
          select id, false, amount - recovered from deduction
          where invoice_id = allowance.invoice_id and promotion_code = allowance.promotion_code
            and voided_at is null
          union all
          select billback_id, true, used from share
          where invoice_id = allowance.invoice_id and promotion_code = allowance.promotion_code) taker
      ) turn
      having not bool_or(turn.is_share and turn.kept > 0 and turn.so_far > allowance.owed)
        and allowance.used_up_by
          is not distinct from min(turn.id) filter (where turn.so_far >= allowance.owed))
    """,
)

// A share is of an allowance that its billback covers.
pub const share_is_covered = db_rules.always(
  "share_is_covered",
  "share",
  """
    exists (
      select 1 from deduction join allowance on allowance.retailer_id = deduction.retailer_id
      where deduction.id = share.billback_id and deduction.voided_at is null
        and allowance.invoice_id = share.invoice_id and allowance.promotion_code = share.promotion_code
        and deduction.promotion_code = share.promotion_code and allowance.shipped_on = share.shipped_on
        and share.shipped_on between deduction.shipped_from and deduction.shipped_to)
    """,
)

// A billback is accepted for what it uses, which is no more than the retailer has kept. Once it
// leaves any of an allowance, it has all of that, and uses no later invoice.
//
// Only a retailer and a code tie an allowance to its billbacks here. So however many allowances a
// transaction changes, each billback is checked once for all of them.
pub const shares_taken_in_order = db_rules.always(
  "shares_taken_in_order",
  "deduction",
  """
    invoice_id is not null or voided_at is not null or exists (
      select 1
      from (select coalesce(sum(used), 0) as used from share where billback_id = deduction.id) total
        left join (
          select shipped_on, invoice_id from allowance
          where retailer_id = deduction.retailer_id and promotion_code = deduction.promotion_code
            and shipped_on between deduction.shipped_from and deduction.shipped_to
            and (used_up_by is null or used_up_by > deduction.id)
          order by shipped_on, invoice_id limit 1) spared on true
      where deduction.accepted
          = least(deduction.amount - deduction.recovered - deduction.written_off, total.used)
        and total.used <= deduction.amount - deduction.recovered
        and (spared.invoice_id is null or (
          total.used = deduction.amount - deduction.recovered
          and not exists (
            select 1 from share where billback_id = deduction.id
              and (share.shipped_on, share.invoice_id) > (spared.shipped_on, spared.invoice_id)))))
    """,
)
