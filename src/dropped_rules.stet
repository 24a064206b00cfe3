// None of these rules is in force. They're kept, word for word, because the migrations add each one
// before they drop it. live_rules.stet has what the database checks today.
import server/db_rules

// `parts_match_evidence` replaced this, which was most of a large receipt's cost.
pub const shortage_accepted_once = db_rules.always(
  "shortage_accepted_once",
  "invoice_line",
  """
    (select coalesce(sum(accepted), 0) from deduction
      where invoice_id = invoice_line.invoice_id and sku = invoice_line.sku
        and voided_at is null)
    <= greatest(0,
      unit_price * (units - coalesce(
        (select sum(receipt_line.units)
          from receipt join receipt_line on receipt_line.receipt_id = receipt.id
          where receipt.invoice_id = invoice_line.invoice_id
            and receipt_line.sku = invoice_line.sku and receipt.voided_at is null),
        units))
      - (select coalesce(sum(amount), 0) from credit
        where invoice_id = invoice_line.invoice_id and sku = invoice_line.sku
          and voided_at is null))
    """,
)

// `parts_match_evidence_left` replaced this, to count what billbacks have used.
pub const parts_match_evidence = db_rules.always(
  "parts_match_evidence",
  "invoice",
  """
    not exists (
      -- What is conceded by a deduction is its accepted part, and all that earlier ones have kept.
      with standing as (
        select id, reason, coalesce(sku, promotion_code, '') as subject, accepted, open,
          sum(amount - recovered) over (partition by reason, sku, promotion_code order by id)
            - written_off - open as conceded
        from deduction where invoice_id = invoice.id and voided_at is null

      -- least() skips a null, so with no receipt, every unit counts as arrived and on time.
      ), line as (
        select counted.sku, max(counted.unit_price) as unit_price, max(counted.invoiced) as invoiced,
          least(max(counted.invoiced), sum(counted.signed_for)) as arrived,
          least(max(counted.invoiced), sum(counted.on_time)) as on_time
        from (
          select sku, unit_price, units as invoiced, null as signed_for, null as on_time
          from invoice_line where invoice_id = invoice.id
          union all
          select receipt_line.sku, null, null, receipt_line.units,
            case when receipt.delivered_on > invoice.deliver_by then 0 else receipt_line.units end
          from receipt join receipt_line on receipt_line.receipt_id = receipt.id
          where receipt.invoice_id = invoice.id and receipt.voided_at is null) counted
        group by counted.sku having max(counted.invoiced) is not null

      -- The rows of a ground add up to what is owed on it, less its credits.
      ), owed as (
        select 'shortage' as reason, line.sku as subject,
          line.unit_price * (line.invoiced - line.arrived) as amount
        from line
        union all
        select 'promotion', cited.code, line.arrived * deal.allowance_per_unit
        from (
          select standing.subject as code, min(standing.id) as first_id from standing
          where standing.reason = 'promotion' group by standing.subject) cited
        cross join line
        cross join lateral (
          select promotion_line.allowance_per_unit
          from deduction
            join promotion on promotion.code = deduction.promotion_code
            join promotion_line on promotion_line.promotion_id = promotion.id
          where deduction.id = cited.first_id and deduction.invoice_id = invoice.id
            and promotion.code = cited.code and promotion.retailer_id = invoice.retailer_id
            and promotion.voided_at is null
            and invoice.shipped_on between promotion.starts_on and promotion.ends_on
            and promotion_line.sku = line.sku
          limit 1) deal
        union all
        select 'late_delivery', '', trunc(
          sum(line.unit_price * (line.arrived - line.on_time)) * invoice.late_fee_percent * 0.01, 2)
        from line
        union all
        select reason, coalesce(sku, promotion_code, ''), -amount
        from credit where invoice_id = invoice.id and voided_at is null
      )

      -- A ground that owes less than its deductions concede, or more than one with open money does.
      select 1
      from (
        select owed.reason, owed.subject, owed.amount, null as at_least, null as at_most from owed
        union all
        select standing.reason, standing.subject, 0,
          case when standing.accepted > 0 then standing.conceded end,
          case when standing.open > 0 then standing.conceded end
        from standing) ground
      where exists (select 1 from standing)
      group by ground.reason, ground.subject
      having sum(ground.amount) < max(ground.at_least) or sum(ground.amount) > min(ground.at_most))
    """,
)

// `settled_from_open_unless_told` replaced this, so that accepted money could be repaid.
pub const settled_from_open = db_rules.on_update(
  "settled_from_open",
  "deduction",
  "new.recovered + new.written_off <= old.recovered + old.written_off + old.open",
)

// The last three were for a share of every invoice that a billback covered, which made too many
// rows. The five live rules about allowances and shares replaced them.

pub const shares_match_periods = db_rules.always(
  "shares_match_periods",
  "invoice",
  """
    not exists (
      select 1
      from (
        select id as billback_id, promotion_code, invoice.shipped_on from deduction
        where retailer_id = invoice.retailer_id and voided_at is null and invoice.voided_at is null
          and invoice.shipped_on between shipped_from and shipped_to
        union all
        select billback_id, promotion_code, shipped_on from share where invoice_id = invoice.id) paired
      group by paired.billback_id, paired.promotion_code, paired.shipped_on having count(*) <> 2)
    """,
)

pub const share_matches_evidence = db_rules.always(
  "share_matches_evidence",
  "share",
  """
    exists (
      with line as (
        select counted.sku, least(max(counted.invoiced), sum(counted.signed_for)) as arrived
        from (
          select sku, units as invoiced, null as signed_for
          from invoice_line where invoice_id = share.invoice_id
          union all
          select receipt_line.sku, null, receipt_line.units
          from receipt join receipt_line on receipt_line.receipt_id = receipt.id
          where receipt.invoice_id = share.invoice_id and receipt.voided_at is null) counted
        group by counted.sku having max(counted.invoiced) is not null

      ), earned as (
        select coalesce(sum(line.arrived), 0) as units,
          coalesce(sum(line.arrived * deal.allowance_per_unit), 0) as owed
        from line cross join lateral (
          select promotion_line.allowance_per_unit
          from invoice
            join promotion on promotion.retailer_id = invoice.retailer_id
            join promotion_line on promotion_line.promotion_id = promotion.id
          where invoice.id = share.invoice_id and promotion.code = share.promotion_code
            and promotion.voided_at is null
            and invoice.shipped_on between promotion.starts_on and promotion.ends_on
            and promotion_line.sku = line.sku
          limit 1) deal

      ), taken as (
        select
          (select coalesce(sum(amount), 0) from credit
            where invoice_id = share.invoice_id and promotion_code = share.promotion_code
              and voided_at is null) as credited,
          (select coalesce(sum(amount - recovered), 0) from deduction
            where invoice_id = share.invoice_id and promotion_code = share.promotion_code
              and voided_at is null and id < share.billback_id)
          + (select coalesce(sum(earlier.used), 0) from share earlier
            where earlier.invoice_id = share.invoice_id
              and earlier.promotion_code = share.promotion_code
              and earlier.billback_id < share.billback_id) as withheld
      )

      select 1 from earned cross join taken
      where share.units = earned.units and share.owed = earned.owed
        and share.credited = least(taken.credited, earned.owed)
        and share.available = greatest(earned.owed - taken.credited - taken.withheld, 0))
    """,
)

pub const parts_match_shares = db_rules.always(
  "parts_match_shares",
  "deduction",
  """
    invoice_id is not null or voided_at is not null or (
      accepted = least(
        amount - recovered - written_off,
        (select coalesce(sum(available), 0) from share where billback_id = deduction.id))
      and not exists (
        select 1
        from (
          select available, used,
            sum(available) over (order by shipped_on, invoice_id) - available as earlier
          from share where billback_id = deduction.id) turn
        where turn.used
          <> least(turn.available, greatest(deduction.amount - deduction.recovered - turn.earlier, 0))))
    """,
)
