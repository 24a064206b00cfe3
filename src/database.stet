// The tables. The tests check every statement in the program against them.
import server/db
import server/db_rules
import server/idempotency_sql

pub type Migrations {}

// At startup the server runs any of these that it hasn't run before. To change a table, add a step
// at the end, and never edit one that has run.
pub Migrations is db.Schema {
  steps = [
    // Another app has another id, so neither starts on the other's database.
    db.app_id("62a3823922b0b9b1"),
    idempotency_sql.create_table,
    db.step(
      "create_account",
      """
        create table account (
          id bigserial primary key,
          name text not null,
          role text not null,
          token_hash bytea unique);
        insert into account (name, role) values ('admin', 'admin')
        """,
    ),
    db.step(
      "create_retailer",
      """
        create table retailer (
          id bigserial primary key,
          name text not null,
          dispute_window_days integer not null check (dispute_window_days > 0),
          late_fee_percent numeric(5, 2) not null check (late_fee_percent between 0 and 100));
        create unique index retailer_entered_once on retailer (lower(name))
        """,
    ),
    db.step(
      "create_invoice",
      """
        create table invoice (
          id bigserial primary key,
          retailer_id bigint not null references retailer,
          number text not null,
          shipped_on date not null,
          deliver_by date,
          late_fee_percent numeric(5, 2) not null check (late_fee_percent between 0 and 100),
          entered_by bigint not null references account,
          entered_at timestamptz not null default now(),
          voided_by bigint references account,
          voided_at timestamptz);
        create unique index invoice_entered_once on invoice (retailer_id, number)
          where voided_at is null;
        create index invoice_by_number on invoice (number);
        create table invoice_line (
          invoice_id bigint not null references invoice,
          sku text not null,
          units integer not null check (units > 0),
          unit_price numeric(18, 2) not null check (unit_price >= 0),
          primary key (invoice_id, sku))
        """,
    ),
    db.step(
      "create_receipt",
      """
        create table receipt (
          id bigserial primary key,
          invoice_id bigint not null references invoice,
          reference text not null,
          delivered_on date not null,
          signed_by text not null,
          entered_by bigint not null references account,
          entered_at timestamptz not null default now(),
          voided_by bigint references account,
          voided_at timestamptz);
        create unique index receipt_entered_once on receipt (invoice_id, reference)
          where voided_at is null;
        create index receipt_by_invoice on receipt (invoice_id, id);
        create table receipt_line (
          receipt_id bigint not null references receipt,
          sku text not null,
          units integer not null check (units >= 0),
          primary key (receipt_id, sku))
        """,
    ),
    db_rules.always(
      "void_invoice_has_no_receipts",
      "invoice",
      """
        voided_at is null
          or not exists (select 1 from receipt where invoice_id = invoice.id and voided_at is null)
        """,
      message: "Void the invoice's receipts first.",
    ),
    db.step(
      "create_promotion",
      """
        create table promotion (
          id bigserial primary key,
          retailer_id bigint not null references retailer,
          code text not null,
          starts_on date not null,
          ends_on date not null check (ends_on >= starts_on),
          entered_by bigint not null references account,
          entered_at timestamptz not null default now(),
          voided_by bigint references account,
          voided_at timestamptz);
        create unique index promotion_entered_once on promotion (retailer_id, code)
          where voided_at is null;
        create table promotion_line (
          promotion_id bigint not null references promotion,
          sku text not null,
          allowance_per_unit numeric(18, 2) not null check (allowance_per_unit >= 0),
          primary key (promotion_id, sku))
        """,
    ),
    db.step(
      "create_deduction",
      """
        create table deduction (
          id bigserial primary key,
          invoice_id bigint not null references invoice,
          reference text not null,
          reason text not null,
          sku text check ((sku is not null) = (reason = 'shortage')),
          promotion_code text check ((promotion_code is not null) = (reason = 'promotion')),
          amount numeric(18, 2) not null check (amount > 0),
          deducted_on date not null,
          dispute_by date not null,
          accepted numeric(18, 2) not null check (accepted >= 0),
          recovered numeric(18, 2) not null check (recovered >= 0),
          written_off numeric(18, 2) not null check (written_off >= 0),
          open numeric(18, 2) not null check (open >= 0),
          entered_by bigint not null references account,
          entered_at timestamptz not null default now(),
          voided_by bigint references account,
          voided_at timestamptz,
          constraint divides_exactly check (amount = accepted + recovered + written_off + open));
        create unique index deduction_entered_once
          on deduction (invoice_id, reference, reason, coalesce(sku, promotion_code, ''))
          where voided_at is null;
        create index deduction_by_invoice on deduction (invoice_id, sku);
        create index deduction_by_reference on deduction (reference)
        """,
    ),
    db_rules.always(
      "void_invoice_has_no_deductions",
      "invoice",
      """
        voided_at is null
          or not exists (select 1 from deduction where invoice_id = invoice.id and voided_at is null)
        """,
      message: "Void the invoice's deductions first.",
    ),
    db.step(
      "index_deduction_by_promotion",
      """
        create index deduction_by_promotion on deduction (promotion_code)
        """,
    ),
    db.step(
      "create_credit",
      """
        create table credit (
          id bigserial primary key,
          invoice_id bigint not null references invoice,
          reference text not null,
          reason text not null,
          sku text check ((sku is not null) = (reason = 'shortage')),
          promotion_code text check ((promotion_code is not null) = (reason = 'promotion')),
          amount numeric(18, 2) not null check (amount > 0),
          issued_on date not null,
          entered_by bigint not null references account,
          entered_at timestamptz not null default now(),
          voided_by bigint references account,
          voided_at timestamptz);
        create unique index credit_entered_once
          on credit (invoice_id, reference, reason, coalesce(sku, promotion_code, ''))
          where voided_at is null;
        create index credit_by_invoice on credit (invoice_id, sku)
        """,
    ),
    db_rules.always(
      "void_invoice_has_no_credits",
      "invoice",
      """
        voided_at is null
          or not exists (select 1 from credit where invoice_id = invoice.id and voided_at is null)
        """,
      message: "Void the invoice's credits first.",
    ),
    db.step(
      "create_settlement",
      """
        create table settlement (
          id bigserial primary key,
          deduction_id bigint not null references deduction,
          kind text not null,
          reference text not null,
          amount numeric(18, 2) not null check (amount > 0),
          settled_on date not null,
          note text,
          entered_by bigint not null references account,
          entered_at timestamptz not null default now(),
          voided_by bigint references account,
          voided_at timestamptz);
        create unique index settlement_entered_once on settlement (deduction_id, kind, reference)
          where voided_at is null;
        create index settlement_by_deduction on settlement (deduction_id, id)
        """,
    ),
    db_rules.always(
      "void_deduction_has_no_settlements",
      "deduction",
      """
        voided_at is null or not exists (
          select 1 from settlement where deduction_id = deduction.id and voided_at is null)
        """,
      message: "Void the deduction's repayments and write-offs first.",
    ),
    // No route should break these two. They catch a change that forgets to reassess, or a slip in
    // loading the evidence, which the proofs can't see.
    db_rules.always(
      "parts_match_settlements",
      "deduction",
      """
        recovered = (select coalesce(sum(amount), 0) from settlement
          where deduction_id = deduction.id and kind = 'repayment' and voided_at is null)
        and written_off = (select coalesce(sum(amount), 0) from settlement
          where deduction_id = deduction.id and kind = 'write_off' and voided_at is null)
        """,
    ),
    db_rules.always(
      "shortage_accepted_once",
      "invoice_line",
      """
        (select coalesce(sum(accepted), 0) from deduction
          where invoice_id = invoice_line.invoice_id and sku = invoice_line.sku
            and voided_at is null)
        <= greatest(0,
          unit_price * (units - coalesce(
            (select sum(receipt_line.units)
              from receipt join receipt_line on receipt_line.receipt_id = receipt.id
              where receipt.invoice_id = invoice_line.invoice_id
                and receipt_line.sku = invoice_line.sku and receipt.voided_at is null),
            units))
          - (select coalesce(sum(amount), 0) from credit
            where invoice_id = invoice_line.invoice_id and sku = invoice_line.sku
              and voided_at is null))
        """,
    ),
    db.step(
      "index_open_deductions",
      """
        create index deduction_by_deadline on deduction (dispute_by, id)
          where open > 0 and voided_at is null
        """,
    ),
    db.step(
      "create_filing",
      """
        create table filing (
          id bigserial primary key,
          deduction_id bigint not null references deduction,
          filed_on date not null,
          amount numeric(18, 2) not null check (amount > 0),
          recovered_before numeric(18, 2) not null,
          letter text not null,
          note text,
          entered_by bigint not null references account,
          entered_at timestamptz not null default now(),
          voided_by bigint references account,
          voided_at timestamptz);
        create index filing_by_deduction on filing (deduction_id, id)
        """,
    ),
    db_rules.always("parts_match_evidence", "invoice", parts_match_evidence).ignorable(),
    // The rule above says all that this one did, and this one was most of a large receipt's cost.
    db_rules.drop("shortage_accepted_once").ignorable(),
    // The other rules would let a repayment or a write-off take money that was accepted.
    db_rules.on_update(
      "settled_from_open",
      "deduction",
      "new.recovered + new.written_off <= old.recovered + old.written_off + old.open",
    ).ignorable(),
    // With the defaults, a filing by an older build covers too little and never too much.
    db.step(
      "add_filing_settled_before",
      """
        alter table filing
          add column written_off_before numeric(18, 2) not null default 0,
          add column last_settlement_id bigint not null default 0;
        update filing set (written_off_before, last_settlement_id) = (
          select
            coalesce(sum(amount) filter (
              where kind = 'write_off' and (voided_at is null or voided_at > filing.entered_at)), 0),
            coalesce(max(id), 0)
          from settlement where deduction_id = filing.deduction_id and entered_at <= filing.entered_at)
        """,
    ).ignorable(),
    // A saved name has to be spaced as `values.Name` would read it, or typing it again would add a
    // twin. Of those that are twins already, only one can have that spelling.
    db.step(
      "respace_retailer_names",
      """
        update retailer set name = chosen.spaced
        from (
          select distinct on (lower(spaced)) id, spaced
          from retailer, btrim(regexp_replace(name,
            '[\\s\\x85\\xa0\\u1680\\u2000-\\u200a\\u2028\\u2029\\u202f\\u205f\\u3000]+', ' ', 'g')) spaced
          order by lower(spaced), name <> spaced, id) chosen
        where retailer.id = chosen.id and name <> chosen.spaced
        """,
    ).ignorable(),
    db.step(
      "add_settlement_include_accepted",
      """
        alter table settlement
          add column include_accepted boolean not null default false,
          add constraint write_off_leaves_accepted check (kind = 'repayment' or not include_accepted)
        """,
    ).ignorable(),
    // More than was open can only be taken by the newest settlement, alone, and if it says so.
    db_rules.on_update(
      "settled_from_open_unless_told",
      "deduction",
      """
        new.recovered + new.written_off <= old.recovered + old.written_off + old.open
          or (new.written_off = old.written_off and exists (
            select 1 from settlement
            where deduction_id = new.id and include_accepted
              and amount = new.recovered - old.recovered
              and id = (select max(id) from settlement where deduction_id = new.id)))
        """,
    ).ignorable(),
    db_rules.drop("settled_from_open").ignorable(),
    // It's only for new credits, since one may outlast its promotion.
    db_rules.on_insert(
      "credit_has_promotion",
      "credit",
      """
        new.promotion_code is null or exists (
          select 1 from invoice join promotion on promotion.retailer_id = invoice.retailer_id
          where invoice.id = new.invoice_id and promotion.code = new.promotion_code
            and promotion.voided_at is null)
        """,
    ).ignorable(),
    // A unique index would say this, but couldn't be added to a database that already has twins.
    db_rules.on_insert(
      "invoice_number_is_new",
      "invoice",
      """
        not exists (
          select 1 from invoice where number = new.number and id <> new.id and voided_at is null)
        """,
    ).ignorable(),
    db_rules.on_update(
      "invoice_number_stays_unique",
      "invoice",
      """
        new.voided_at is not null or (old.voided_at is null and new.number = old.number) or not exists (
          select 1 from invoice where number = new.number and id <> new.id and voided_at is null)
        """,
    ).ignorable(),
    // A billback is a deduction that has a retailer and a period in place of an invoice. An older
    // build would leave it off the work list, so it must not start.
    db.step(
      "add_deduction_period",
      """
        alter table deduction
          alter column invoice_id drop not null,
          add column retailer_id bigint references retailer,
          add column shipped_from date,
          add column shipped_to date,
          add constraint cites_invoice_or_period check (
            case when invoice_id is null
              then num_nulls(retailer_id, shipped_from, shipped_to) = 0 and reason = 'promotion'
                and shipped_to between shipped_from and deducted_on
              else num_nonnulls(retailer_id, shipped_from, shipped_to) = 0 end);
        create unique index billback_entered_once
          on deduction (retailer_id, shipped_to, shipped_from, promotion_code, reference)
          where voided_at is null and retailer_id is not null
        """,
    ).block_rollback(),
    // There's a share for each billback and each invoice that it covers.
    db.step(
      "create_share",
      """
        create table share (
          billback_id bigint not null references deduction,
          invoice_id bigint not null references invoice,
          promotion_code text not null,
          shipped_on date not null,
          units bigint not null default 0,
          owed numeric(18, 2) not null default 0,
          credited numeric(18, 2) not null default 0,
          available numeric(18, 2) not null default 0,
          used numeric(18, 2) not null default 0,
          primary key (invoice_id, billback_id));
        create index share_in_order on share (billback_id, shipped_on, invoice_id);
        create index share_by_promotion on share (promotion_code, invoice_id);
        create index invoice_by_day on invoice (retailer_id, shipped_on) where voided_at is null
        """,
    ),
    db_rules.always("parts_match_evidence_left", "invoice", parts_match_evidence_left),
    db_rules.drop("parts_match_evidence"),
    // Together, these three allow just one division of each billback.
    db_rules.always("shares_match_periods", "invoice", shares_match_periods),
    db_rules.always("share_matches_evidence", "share", share_matches_evidence),
    db_rules.always("parts_match_shares", "deduction", parts_match_shares),
    // `shares_match_periods` looks up invoices by a deduction's retailer, even if it has none. That
    // includes void ones, so with only a partial index, each new deduction read them all.
    db.step(
      "index_invoice_by_retailer",
      """
        create index invoice_by_retailer on invoice (retailer_id, shipped_on);
        drop index invoice_by_day
        """,
    ).ignorable(),
    // Each repayment that a memo's cheque records has the amount that was sent. Those that were
    // saved before have none, like any that's entered singly.
    db.step(
      "add_settlement_cheque_amount",
      """
        alter table settlement add column cheque_amount numeric(18, 2);
        create index settlement_by_reference on settlement (reference) where voided_at is null
        """,
    ).ignorable(),
    db_rules.on_insert("repayment_within_cheque", "settlement", repayment_within_cheque)
      .ignorable(),
    // An invoice has one allowance for each promotion code that billbacks cite on it, however many
    // they are. An older build wouldn't keep these up, so it must not start.
    db.step(
      "create_allowance",
      """
        create table allowance (
          invoice_id bigint not null references invoice,
          promotion_code text not null,
          retailer_id bigint not null,
          shipped_on date not null,
          units bigint not null default 0,
          owed numeric(18, 2) not null default 0,
          credited numeric(18, 2) not null default 0,
          used_up_by bigint default 0,
          primary key (invoice_id, promotion_code));
        create index allowance_in_order
          on allowance (retailer_id, promotion_code, shipped_on, invoice_id);
        insert into allowance
        select distinct invoice_id, promotion_code, retailer_id, share.shipped_on, units, owed, credited
        from share join invoice on invoice.id = invoice_id;
        update allowance set used_up_by = (
          select min(id) from (
            select id, sum(kept) over (order by id) as so_far
            from (
              select id, amount - recovered as kept from deduction
              where invoice_id = allowance.invoice_id and promotion_code = allowance.promotion_code
                and voided_at is null
              union all
              select billback_id, used from share
              where invoice_id = allowance.invoice_id and promotion_code = allowance.promotion_code) taker
          ) turn
          where so_far >= owed - credited)
        where owed > credited
        """,
    ).block_rollback(),
    db_rules.always("allowances_match_periods", "invoice", allowances_match_periods),
    db_rules.always("allowance_matches_evidence", "allowance", allowance_matches_evidence),
    db_rules.always("allowance_used_once", "allowance", allowance_used_once),
    // A share is now saved only where a billback uses something. With the rules about allowances,
    // the two new ones allow just one division of each billback, as these three did.
    db_rules.drop("shares_match_periods"),
    db_rules.drop("share_matches_evidence"),
    db_rules.drop("parts_match_shares"),
    db.step(
      "drop_unused_shares",
      """
        alter table share
          drop column units, drop column owed, drop column credited, drop column available,
          alter column used drop default;
        drop index share_by_promotion;
        delete from share where used = 0
        """,
    ).block_rollback(),
    db.step("share_is_used", "alter table share add constraint share_is_used check (used > 0)"),
    db.step(
      "index_billback_by_promotion",
      """
        create index billback_by_promotion on deduction (retailer_id, promotion_code)
          where retailer_id is not null
        """,
    ),
    db_rules.always("share_is_covered", "share", share_is_covered),
    db_rules.always("shares_taken_in_order", "deduction", shares_taken_in_order),
  ]
}

// A repayment that's entered singly doesn't take its memo past the amount of a cheque that stands.
// A cheque's own repayments are left out, since each would add up all the others. Lines are looked
// up by key, since a join that's planned just after a long memo is paid can take seconds.
const repayment_within_cheque: Literal = """
  new.kind <> 'repayment' or new.cheque_amount is not null or not exists (
    select 1 from settlement
    where reference = new.reference and kind = 'repayment' and voided_at is null
      and (select row(line.reference, coalesce(line.retailer_id, invoice.retailer_id))
        from deduction line left join invoice on invoice.id = line.invoice_id
        where line.id = settlement.deduction_id)
      = (select row(own.reference, coalesce(own.retailer_id, invoice.retailer_id))
        from deduction own left join invoice on invoice.id = own.invoice_id
        where own.id = new.deduction_id)
    having sum(amount) > min(cheque_amount))
  """

// On each ground of an invoice, no more is accepted than is owed and not yet credited, and nothing
// is open while any of that is left for it. That allows just one division of each deduction. It's
// worked out from the tables alone, so it catches a change that forgets to reassess, and a slip in
// loading the evidence. This is a migration, so never edit it: drop it, and add another.
//
// Its shape keeps it quick. With a union in place of a join on the product, an invoice is checked
// once for all of a receipt's lines. The join from `deduction` to `promotion` has a change to a
// promotion check only the invoices that cite it, and `limit 1` keeps that join to lookups by key.
const parts_match_evidence: Literal = """
  not exists (
    -- What is conceded by a deduction is its accepted part, and all that earlier ones have kept.
    with standing as (
      select id, reason, coalesce(sku, promotion_code, '') as subject, accepted, open,
        sum(amount - recovered) over (partition by reason, sku, promotion_code order by id)
          - written_off - open as conceded
      from deduction where invoice_id = invoice.id and voided_at is null

    -- least() skips a null, so with no receipt, every unit counts as arrived and on time.
    ), line as (
      select counted.sku, max(counted.unit_price) as unit_price, max(counted.invoiced) as invoiced,
        least(max(counted.invoiced), sum(counted.signed_for)) as arrived,
        least(max(counted.invoiced), sum(counted.on_time)) as on_time
      from (
        select sku, unit_price, units as invoiced, null as signed_for, null as on_time
        from invoice_line where invoice_id = invoice.id
        union all
        select receipt_line.sku, null, null, receipt_line.units,
          case when receipt.delivered_on > invoice.deliver_by then 0 else receipt_line.units end
        from receipt join receipt_line on receipt_line.receipt_id = receipt.id
        where receipt.invoice_id = invoice.id and receipt.voided_at is null) counted
      group by counted.sku having max(counted.invoiced) is not null

    -- The rows of a ground add up to what is owed on it, less its credits.
    ), owed as (
      select 'shortage' as reason, line.sku as subject,
        line.unit_price * (line.invoiced - line.arrived) as amount
      from line
      union all
      select 'promotion', cited.code, line.arrived * deal.allowance_per_unit
      from (
        select standing.subject as code, min(standing.id) as first_id from standing
        where standing.reason = 'promotion' group by standing.subject) cited
      cross join line
      cross join lateral (
        select promotion_line.allowance_per_unit
        from deduction
          join promotion on promotion.code = deduction.promotion_code
          join promotion_line on promotion_line.promotion_id = promotion.id
        where deduction.id = cited.first_id and deduction.invoice_id = invoice.id
          and promotion.code = cited.code and promotion.retailer_id = invoice.retailer_id
          and promotion.voided_at is null
          and invoice.shipped_on between promotion.starts_on and promotion.ends_on
          and promotion_line.sku = line.sku
        limit 1) deal
      union all
      select 'late_delivery', '', trunc(
        sum(line.unit_price * (line.arrived - line.on_time)) * invoice.late_fee_percent * 0.01, 2)
      from line
      union all
      select reason, coalesce(sku, promotion_code, ''), -amount
      from credit where invoice_id = invoice.id and voided_at is null
    )

    -- A ground that owes less than its deductions concede, or more than one with open money does.
    select 1
    from (
      select owed.reason, owed.subject, owed.amount, null as at_least, null as at_most from owed
      union all
      select standing.reason, standing.subject, 0,
        case when standing.accepted > 0 then standing.conceded end,
        case when standing.open > 0 then standing.conceded end
      from standing) ground
    where exists (select 1 from standing)
    group by ground.reason, ground.subject
    having sum(ground.amount) < max(ground.at_least) or sum(ground.amount) > min(ground.at_most))
  """

// This replaces the rule above, and differs only in counting what billbacks have used. It's a
// migration too.
const parts_match_evidence_left: Literal = """
  not exists (
    -- What is conceded by a deduction is its accepted part, all that earlier ones have kept, and
    -- all that earlier billbacks have used here.
    with standing as (
      select id, reason, coalesce(sku, promotion_code, '') as subject, accepted, open,
        sum(amount - recovered) over (partition by reason, sku, promotion_code order by id)
          - written_off - open
          + (select coalesce(sum(used), 0) from share
            where share.invoice_id = invoice.id and share.promotion_code = deduction.promotion_code
              and share.billback_id < deduction.id) as conceded
      from deduction where invoice_id = invoice.id and voided_at is null

    -- least() skips a null, so with no receipt, every unit counts as arrived and on time.
    ), line as (
      select counted.sku, max(counted.unit_price) as unit_price, max(counted.invoiced) as invoiced,
        least(max(counted.invoiced), sum(counted.signed_for)) as arrived,
        least(max(counted.invoiced), sum(counted.on_time)) as on_time
      from (
        select sku, unit_price, units as invoiced, null as signed_for, null as on_time
        from invoice_line where invoice_id = invoice.id
        union all
        select receipt_line.sku, null, null, receipt_line.units,
          case when receipt.delivered_on > invoice.deliver_by then 0 else receipt_line.units end
        from receipt join receipt_line on receipt_line.receipt_id = receipt.id
        where receipt.invoice_id = invoice.id and receipt.voided_at is null) counted
      group by counted.sku having max(counted.invoiced) is not null

    -- The rows of a ground add up to what is owed on it, less its credits.
    ), owed as (
      select 'shortage' as reason, line.sku as subject,
        line.unit_price * (line.invoiced - line.arrived) as amount
      from line
      union all
      select 'promotion', cited.code, line.arrived * deal.allowance_per_unit
      from (
        select standing.subject as code, min(standing.id) as first_id from standing
        where standing.reason = 'promotion' group by standing.subject) cited
      cross join line
      cross join lateral (
        select promotion_line.allowance_per_unit
        from deduction
          join promotion on promotion.code = deduction.promotion_code
          join promotion_line on promotion_line.promotion_id = promotion.id
        where deduction.id = cited.first_id and deduction.invoice_id = invoice.id
          and promotion.code = cited.code and promotion.retailer_id = invoice.retailer_id
          and promotion.voided_at is null
          and invoice.shipped_on between promotion.starts_on and promotion.ends_on
          and promotion_line.sku = line.sku
        limit 1) deal
      union all
      select 'late_delivery', '', trunc(
        sum(line.unit_price * (line.arrived - line.on_time)) * invoice.late_fee_percent * 0.01, 2)
      from line
      union all
      select reason, coalesce(sku, promotion_code, ''), -amount
      from credit where invoice_id = invoice.id and voided_at is null
    )

    -- A ground that owes less than its deductions concede, or more than one with open money does.
    select 1
    from (
      select owed.reason, owed.subject, owed.amount, null as at_least, null as at_most from owed
      union all
      select standing.reason, standing.subject, 0,
        case when standing.accepted > 0 then standing.conceded end,
        case when standing.open > 0 then standing.conceded end
      from standing) ground
    where exists (select 1 from standing)
    group by ground.reason, ground.subject
    having sum(ground.amount) < max(ground.at_least) or sum(ground.amount) > min(ground.at_most))
  """

// An invoice has a share for each billback that covers it, and no other.
const shares_match_periods: Literal = """
  not exists (
    select 1
    from (
      select id as billback_id, promotion_code, invoice.shipped_on from deduction
      where retailer_id = invoice.retailer_id and voided_at is null and invoice.voided_at is null
        and invoice.shipped_on between shipped_from and shipped_to
      union all
      select billback_id, promotion_code, shipped_on from share where invoice_id = invoice.id) paired
    group by paired.billback_id, paired.promotion_code, paired.shipped_on having count(*) <> 2)
  """

// A share has available what its invoice is owed, less credits, all that earlier deductions have
// kept, and all that earlier billbacks have used. It's shaped as `parts_match_evidence` is, for the
// same reasons.
const share_matches_evidence: Literal = """
  exists (
    with line as (
      select counted.sku, least(max(counted.invoiced), sum(counted.signed_for)) as arrived
      from (
        select sku, units as invoiced, null as signed_for
        from invoice_line where invoice_id = share.invoice_id
        union all
        select receipt_line.sku, null, receipt_line.units
        from receipt join receipt_line on receipt_line.receipt_id = receipt.id
        where receipt.invoice_id = share.invoice_id and receipt.voided_at is null) counted
      group by counted.sku having max(counted.invoiced) is not null

    ), earned as (
      select coalesce(sum(line.arrived), 0) as units,
        coalesce(sum(line.arrived * deal.allowance_per_unit), 0) as owed
      from line cross join lateral (
        select promotion_line.allowance_per_unit
        from invoice
          join promotion on promotion.retailer_id = invoice.retailer_id
          join promotion_line on promotion_line.promotion_id = promotion.id
        where invoice.id = share.invoice_id and promotion.code = share.promotion_code
          and promotion.voided_at is null
          and invoice.shipped_on between promotion.starts_on and promotion.ends_on
          and promotion_line.sku = line.sku
        limit 1) deal

    ), taken as (
      select
        (select coalesce(sum(amount), 0) from credit
          where invoice_id = share.invoice_id and promotion_code = share.promotion_code
            and voided_at is null) as credited,
        (select coalesce(sum(amount - recovered), 0) from deduction
          where invoice_id = share.invoice_id and promotion_code = share.promotion_code
            and voided_at is null and id < share.billback_id)
        + (select coalesce(sum(earlier.used), 0) from share earlier
          where earlier.invoice_id = share.invoice_id
            and earlier.promotion_code = share.promotion_code
            and earlier.billback_id < share.billback_id) as withheld
    )

    select 1 from earned cross join taken
    where share.units = earned.units and share.owed = earned.owed
      and share.credited = least(taken.credited, earned.owed)
      and share.available = greatest(earned.owed - taken.credited - taken.withheld, 0))
  """

// A billback is accepted for what its shares have available, and uses them in order until it has
// what the retailer has kept.
const parts_match_shares: Literal = """
  invoice_id is not null or voided_at is not null or (
    accepted = least(
      amount - recovered - written_off,
      (select coalesce(sum(available), 0) from share where billback_id = deduction.id))
    and not exists (
      select 1
      from (
        select available, used,
          sum(available) over (order by shipped_on, invoice_id) - available as earlier
        from share where billback_id = deduction.id) turn
      where turn.used
        <> least(turn.available, greatest(deduction.amount - deduction.recovered - turn.earlier, 0))))
  """

// An invoice has an allowance for the code of each billback that covers it, and no other.
const allowances_match_periods: Literal = """
  not exists (
    select 1
    from (
      select distinct promotion_code, retailer_id, invoice.shipped_on from deduction
      where retailer_id = invoice.retailer_id and voided_at is null and invoice.voided_at is null
        and invoice.shipped_on between shipped_from and shipped_to
      union all
      select promotion_code, retailer_id, shipped_on from allowance
      where invoice_id = invoice.id) paired
    group by paired.promotion_code, paired.retailer_id, paired.shipped_on having count(*) <> 2)
  """

// An allowance has what its invoice is owed, and as much of that as was credited. It's shaped as
// `parts_match_evidence` is, for the same reasons.
const allowance_matches_evidence: Literal = """
  exists (
    with line as (
      select counted.sku, least(max(counted.invoiced), sum(counted.signed_for)) as arrived
      from (
        select sku, units as invoiced, null as signed_for
        from invoice_line where invoice_id = allowance.invoice_id
        union all
        select receipt_line.sku, null, receipt_line.units
        from receipt join receipt_line on receipt_line.receipt_id = receipt.id
        where receipt.invoice_id = allowance.invoice_id and receipt.voided_at is null) counted
      group by counted.sku having max(counted.invoiced) is not null

    ), earned as (
      select coalesce(sum(line.arrived), 0) as units,
        coalesce(sum(line.arrived * deal.allowance_per_unit), 0) as owed
      from line cross join lateral (
        select promotion_line.allowance_per_unit
        from promotion join promotion_line on promotion_line.promotion_id = promotion.id
        where promotion.retailer_id = allowance.retailer_id
          and promotion.code = allowance.promotion_code and promotion.voided_at is null
          and allowance.shipped_on between promotion.starts_on and promotion.ends_on
          and promotion_line.sku = line.sku
        limit 1) deal
    )

    select 1 from earned
    where allowance.units = earned.units and allowance.owed = earned.owed
      and allowance.credited = least(earned.owed, (
        select coalesce(sum(amount), 0) from credit
        where invoice_id = allowance.invoice_id and promotion_code = allowance.promotion_code
          and voided_at is null)))
  """

// No billback uses more of an allowance than credits and all that came before it have left, and
// `used_up_by` is whichever first left nothing. Credits come first, as number 0.
const allowance_used_once: Literal = """
  exists (
    select 1
    from (
      select taker.id, taker.is_share, taker.kept, sum(taker.kept) over (order by taker.id) as so_far
      from (
        select 0 as id, false as is_share, allowance.credited as kept
        union all
        select id, false, amount - recovered from deduction
        where invoice_id = allowance.invoice_id and promotion_code = allowance.promotion_code
          and voided_at is null
        union all
        select billback_id, true, used from share
        where invoice_id = allowance.invoice_id and promotion_code = allowance.promotion_code) taker
    ) turn
    having not bool_or(turn.is_share and turn.kept > 0 and turn.so_far > allowance.owed)
      and allowance.used_up_by
        is not distinct from min(turn.id) filter (where turn.so_far >= allowance.owed))
  """

// A share is of an allowance that its billback covers.
const share_is_covered: Literal = """
  exists (
    select 1 from deduction join allowance on allowance.retailer_id = deduction.retailer_id
    where deduction.id = share.billback_id and deduction.voided_at is null
      and allowance.invoice_id = share.invoice_id and allowance.promotion_code = share.promotion_code
      and deduction.promotion_code = share.promotion_code and allowance.shipped_on = share.shipped_on
      and share.shipped_on between deduction.shipped_from and deduction.shipped_to)
  """

// A billback is accepted for what it uses, which is no more than the retailer has kept. Once it
// leaves any of an allowance, it has all of that, and uses no later invoice.
//
// Only a retailer and a code tie an allowance to its billbacks here. So however many allowances a
// transaction changes, each billback is checked once for all of them.
const shares_taken_in_order: Literal = """
  invoice_id is not null or voided_at is not null or exists (
    select 1
    from (select coalesce(sum(used), 0) as used from share where billback_id = deduction.id) total
      left join (
        select shipped_on, invoice_id from allowance
        where retailer_id = deduction.retailer_id and promotion_code = deduction.promotion_code
          and shipped_on between deduction.shipped_from and deduction.shipped_to
          and (used_up_by is null or used_up_by > deduction.id)
        order by shipped_on, invoice_id limit 1) spared on true
    where deduction.accepted
        = least(deduction.amount - deduction.recovered - deduction.written_off, total.used)
      and total.used <= deduction.amount - deduction.recovered
      and (spared.invoice_id is null or (
        total.used = deduction.amount - deduction.recovered
        and not exists (
          select 1 from share where billback_id = deduction.id
            and (share.shipped_on, share.invoice_id) > (spared.shipped_on, spared.invoice_id)))))
  """
