// The migrations, in the order that they run. The tests check every statement in the program
// against the tables that they leave. live_rules.stet has the rules that the database checks today.
import server/db
import server/db_rules
import server/idempotency_sql
import ./dropped_rules
import ./live_rules

pub type Migrations {}

// At startup the server runs any of these that it hasn't run before. To change a table, add a step
// at the end, and never edit one that has run.
pub Migrations is db.Schema {
  steps = [
    // Another app has another id, so neither starts on the other's database.
    db.app_id("62a3823922b0b9b1"),
    idempotency_sql.create_table,
    db.step(
      "create_account",
      """
        create table account (
          id bigserial primary key,
          name text not null,
          role text not null,
          token_hash bytea unique);
        insert into account (name, role) values ('admin', 'admin')
        """,
    ),
    db.step(
      "create_retailer",
      """
        create table retailer (
          id bigserial primary key,
          name text not null,
          dispute_window_days integer not null check (dispute_window_days > 0),
          late_fee_percent numeric(5, 2) not null check (late_fee_percent between 0 and 100));
        create unique index retailer_entered_once on retailer (lower(name))
        """,
    ),
    db.step(
      "create_invoice",
      """
        create table invoice (
          id bigserial primary key,
          retailer_id bigint not null references retailer,
          number text not null,
          shipped_on date not null,
          deliver_by date,
          late_fee_percent numeric(5, 2) not null check (late_fee_percent between 0 and 100),
          entered_by bigint not null references account,
          entered_at timestamptz not null default now(),
          voided_by bigint references account,
          voided_at timestamptz);
        create unique index invoice_entered_once on invoice (retailer_id, number)
          where voided_at is null;
        create index invoice_by_number on invoice (number);
        create table invoice_line (
          invoice_id bigint not null references invoice,
          sku text not null,
          units integer not null check (units > 0),
          unit_price numeric(18, 2) not null check (unit_price >= 0),
          primary key (invoice_id, sku))
        """,
    ),
    db.step(
      "create_receipt",
      """
        create table receipt (
          id bigserial primary key,
          invoice_id bigint not null references invoice,
          reference text not null,
          delivered_on date not null,
          signed_by text not null,
          entered_by bigint not null references account,
          entered_at timestamptz not null default now(),
          voided_by bigint references account,
          voided_at timestamptz);
        create unique index receipt_entered_once on receipt (invoice_id, reference)
          where voided_at is null;
        create index receipt_by_invoice on receipt (invoice_id, id);
        create table receipt_line (
          receipt_id bigint not null references receipt,
          sku text not null,
          units integer not null check (units >= 0),
          primary key (receipt_id, sku))
        """,
    ),
    live_rules.void_invoice_has_no_receipts,
    db.step(
      "create_promotion",
      """
        create table promotion (
          id bigserial primary key,
          retailer_id bigint not null references retailer,
          code text not null,
          starts_on date not null,
          ends_on date not null check (ends_on >= starts_on),
          entered_by bigint not null references account,
          entered_at timestamptz not null default now(),
          voided_by bigint references account,
          voided_at timestamptz);
        create unique index promotion_entered_once on promotion (retailer_id, code)
          where voided_at is null;
        create table promotion_line (
          promotion_id bigint not null references promotion,
          sku text not null,
          allowance_per_unit numeric(18, 2) not null check (allowance_per_unit >= 0),
          primary key (promotion_id, sku))
        """,
    ),
    db.step(
      "create_deduction",
      """
        create table deduction (
          id bigserial primary key,
          invoice_id bigint not null references invoice,
          reference text not null,
          reason text not null,
          sku text check ((sku is not null) = (reason = 'shortage')),
          promotion_code text check ((promotion_code is not null) = (reason = 'promotion')),
          amount numeric(18, 2) not null check (amount > 0),
          deducted_on date not null,
          dispute_by date not null,
          accepted numeric(18, 2) not null check (accepted >= 0),
          recovered numeric(18, 2) not null check (recovered >= 0),
          written_off numeric(18, 2) not null check (written_off >= 0),
          open numeric(18, 2) not null check (open >= 0),
          entered_by bigint not null references account,
          entered_at timestamptz not null default now(),
          voided_by bigint references account,
          voided_at timestamptz,
          constraint divides_exactly check (amount = accepted + recovered + written_off + open));
        create unique index deduction_entered_once
          on deduction (invoice_id, reference, reason, coalesce(sku, promotion_code, ''))
          where voided_at is null;
        create index deduction_by_invoice on deduction (invoice_id, sku);
        create index deduction_by_reference on deduction (reference)
        """,
    ),
    live_rules.void_invoice_has_no_deductions,
    db.step(
      "index_deduction_by_promotion",
      """
        create index deduction_by_promotion on deduction (promotion_code)
        """,
    ),
    db.step(
      "create_credit",
      """
        create table credit (
          id bigserial primary key,
          invoice_id bigint not null references invoice,
          reference text not null,
          reason text not null,
          sku text check ((sku is not null) = (reason = 'shortage')),
          promotion_code text check ((promotion_code is not null) = (reason = 'promotion')),
          amount numeric(18, 2) not null check (amount > 0),
          issued_on date not null,
          entered_by bigint not null references account,
          entered_at timestamptz not null default now(),
          voided_by bigint references account,
          voided_at timestamptz);
        create unique index credit_entered_once
          on credit (invoice_id, reference, reason, coalesce(sku, promotion_code, ''))
          where voided_at is null;
        create index credit_by_invoice on credit (invoice_id, sku)
        """,
    ),
    live_rules.void_invoice_has_no_credits,
    db.step(
      "create_settlement",
      """
        create table settlement (
          id bigserial primary key,
          deduction_id bigint not null references deduction,
          kind text not null,
          reference text not null,
          amount numeric(18, 2) not null check (amount > 0),
          settled_on date not null,
          note text,
          entered_by bigint not null references account,
          entered_at timestamptz not null default now(),
          voided_by bigint references account,
          voided_at timestamptz);
        create unique index settlement_entered_once on settlement (deduction_id, kind, reference)
          where voided_at is null;
        create index settlement_by_deduction on settlement (deduction_id, id)
        """,
    ),
    live_rules.void_deduction_has_no_settlements,
    live_rules.parts_match_settlements,
    dropped_rules.shortage_accepted_once,
    db.step(
      "index_open_deductions",
      """
        create index deduction_by_deadline on deduction (dispute_by, id)
          where open > 0 and voided_at is null
        """,
    ),
    db.step(
      "create_filing",
      """
        create table filing (
          id bigserial primary key,
          deduction_id bigint not null references deduction,
          filed_on date not null,
          amount numeric(18, 2) not null check (amount > 0),
          recovered_before numeric(18, 2) not null,
          letter text not null,
          note text,
          entered_by bigint not null references account,
          entered_at timestamptz not null default now(),
          voided_by bigint references account,
          voided_at timestamptz);
        create index filing_by_deduction on filing (deduction_id, id)
        """,
    ),
    dropped_rules.parts_match_evidence.ignorable(),
    db_rules.drop("shortage_accepted_once").ignorable(),
    dropped_rules.settled_from_open.ignorable(),
    // With the defaults, a filing by an older build covers too little and never too much.
    db.step(
      "add_filing_settled_before",
      """
        alter table filing
          add column written_off_before numeric(18, 2) not null default 0,
          add column last_settlement_id bigint not null default 0;
        update filing set (written_off_before, last_settlement_id) = (
          select
            coalesce(sum(amount) filter (
              where kind = 'write_off' and (voided_at is null or voided_at > filing.entered_at)), 0),
            coalesce(max(id), 0)
          from settlement where deduction_id = filing.deduction_id and entered_at <= filing.entered_at)
        """,
    ).ignorable(),
    // A saved name has to be spaced as `values.Name` would read it, or typing it again would add a
    // twin. Of those that are twins already, only one can have that spelling.
    db.step(
      "respace_retailer_names",
      """
        update retailer set name = chosen.spaced
        from (
          select distinct on (lower(spaced)) id, spaced
          from retailer, btrim(regexp_replace(name,
            '[\\s\\x85\\xa0\\u1680\\u2000-\\u200a\\u2028\\u2029\\u202f\\u205f\\u3000]+', ' ', 'g')) spaced
          order by lower(spaced), name <> spaced, id) chosen
        where retailer.id = chosen.id and name <> chosen.spaced
        """,
    ).ignorable(),
    db.step(
      "add_settlement_include_accepted",
      """
        alter table settlement
          add column include_accepted boolean not null default false,
          add constraint write_off_leaves_accepted check (kind = 'repayment' or not include_accepted)
        """,
    ).ignorable(),
    live_rules.settled_from_open_unless_told.ignorable(),
    db_rules.drop("settled_from_open").ignorable(),
    live_rules.credit_has_promotion.ignorable(),
    live_rules.invoice_number_is_new.ignorable(),
    live_rules.invoice_number_stays_unique.ignorable(),
    // A billback is a deduction that has a retailer and a period in place of an invoice. An older
    // build would leave it off the work list, so it must not start.
    db.step(
      "add_deduction_period",
      """
        alter table deduction
          alter column invoice_id drop not null,
          add column retailer_id bigint references retailer,
          add column shipped_from date,
          add column shipped_to date,
          add constraint cites_invoice_or_period check (
            case when invoice_id is null
              then num_nulls(retailer_id, shipped_from, shipped_to) = 0 and reason = 'promotion'
                and shipped_to between shipped_from and deducted_on
              else num_nonnulls(retailer_id, shipped_from, shipped_to) = 0 end);
        create unique index billback_entered_once
          on deduction (retailer_id, shipped_to, shipped_from, promotion_code, reference)
          where voided_at is null and retailer_id is not null
        """,
    ).block_rollback(),
    // A share is what a billback uses of one invoice. `drop_unused_shares` gives it today's
    // columns.
    db.step(
      "create_share",
      """
        create table share (
          billback_id bigint not null references deduction,
          invoice_id bigint not null references invoice,
          promotion_code text not null,
          shipped_on date not null,
          units bigint not null default 0,
          owed numeric(18, 2) not null default 0,
          credited numeric(18, 2) not null default 0,
          available numeric(18, 2) not null default 0,
          used numeric(18, 2) not null default 0,
          primary key (invoice_id, billback_id));
        create index share_in_order on share (billback_id, shipped_on, invoice_id);
        create index share_by_promotion on share (promotion_code, invoice_id);
        create index invoice_by_day on invoice (retailer_id, shipped_on) where voided_at is null
        """,
    ),
    live_rules.parts_match_evidence_left,
    db_rules.drop("parts_match_evidence"),
    dropped_rules.shares_match_periods,
    dropped_rules.share_matches_evidence,
    dropped_rules.parts_match_shares,
    // A rule that looks up invoices by a deduction's retailer, as `allowances_match_periods` does,
    // includes void ones. So with only a partial index, each new deduction read them all.
    db.step(
      "index_invoice_by_retailer",
      """
        create index invoice_by_retailer on invoice (retailer_id, shipped_on);
        drop index invoice_by_day
        """,
    ).ignorable(),
    // Each repayment that a memo's cheque records has the amount that was sent. Those that were
    // saved before have none, like any that's entered singly.
    db.step(
      "add_settlement_cheque_amount",
      """
        alter table settlement add column cheque_amount numeric(18, 2);
        create index settlement_by_reference on settlement (reference) where voided_at is null
        """,
    ).ignorable(),
    live_rules.repayment_within_cheque.ignorable(),
    // An invoice has one allowance for each promotion code that billbacks cite on it, however many
    // they are. An older build wouldn't keep these up, so it must not start.
    db.step(
      "create_allowance",
      """
        create table allowance (
          invoice_id bigint not null references invoice,
          promotion_code text not null,
          retailer_id bigint not null,
          shipped_on date not null,
          units bigint not null default 0,
          owed numeric(18, 2) not null default 0,
          credited numeric(18, 2) not null default 0,
          used_up_by bigint default 0,
          primary key (invoice_id, promotion_code));
        create index allowance_in_order
          on allowance (retailer_id, promotion_code, shipped_on, invoice_id);
        insert into allowance
        select distinct invoice_id, promotion_code, retailer_id, share.shipped_on, units, owed, credited
        from share join invoice on invoice.id = invoice_id;
        update allowance set used_up_by = (
          select min(id) from (
            select id, sum(kept) over (order by id) as so_far
            from (
              select id, amount - recovered as kept from deduction
              where invoice_id = allowance.invoice_id and promotion_code = allowance.promotion_code
                and voided_at is null
              union all
              select billback_id, used from share
              where invoice_id = allowance.invoice_id and promotion_code = allowance.promotion_code) taker
          ) turn
          where so_far >= owed - credited)
        where owed > credited
        """,
    ).block_rollback(),
    live_rules.allowances_match_periods,
    live_rules.allowance_matches_evidence,
    live_rules.allowance_used_once,
    // From here on, a share is saved only where a billback uses something.
    db_rules.drop("shares_match_periods"),
    db_rules.drop("share_matches_evidence"),
    db_rules.drop("parts_match_shares"),
    db.step(
      "drop_unused_shares",
      """
        alter table share
          drop column units, drop column owed, drop column credited, drop column available,
          alter column used drop default;
        drop index share_by_promotion;
        delete from share where used = 0
        """,
    ).block_rollback(),
    db.step("share_is_used", "alter table share add constraint share_is_used check (used > 0)"),
    db.step(
      "index_billback_by_promotion",
      """
        create index billback_by_promotion on deduction (retailer_id, promotion_code)
          where retailer_id is not null
        """,
    ),
    live_rules.share_is_covered,
    live_rules.shares_taken_in_order,
  ]
}
