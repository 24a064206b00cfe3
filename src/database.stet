// The tables. The tests check every statement in the program against them.
import server/db
import server/db_rules
import server/idempotency_sql

pub type Migrations {}

// At startup the server runs any of these that it hasn't run before. To change a table, add a step
// at the end, and never edit one that has run.
pub Migrations is db.Schema {
  steps = [
    // Another app has another id, so neither starts on the other's database.
    db.app_id("62a3823922b0b9b1"),
    idempotency_sql.create_table,
    db.step(
      "create_account",
      """
        create table account (
          id bigserial primary key,
          name text not null,
          role text not null,
          token_hash bytea unique);
        insert into account (name, role) values ('admin', 'admin')
        """,
    ),
    db.step(
      "create_retailer",
      """
        create table retailer (
          id bigserial primary key,
          name text not null,
          dispute_window_days integer not null check (dispute_window_days > 0),
          late_fee_percent numeric(5, 2) not null check (late_fee_percent between 0 and 100));
        create unique index retailer_entered_once on retailer (lower(name))
        """,
    ),
    db.step(
      "create_invoice",
      """
        create table invoice (
          id bigserial primary key,
          retailer_id bigint not null references retailer,
          number text not null,
          shipped_on date not null,
          deliver_by date,
          late_fee_percent numeric(5, 2) not null check (late_fee_percent between 0 and 100),
          entered_by bigint not null references account,
          entered_at timestamptz not null default now(),
          voided_by bigint references account,
          voided_at timestamptz);
        create unique index invoice_entered_once on invoice (retailer_id, number)
          where voided_at is null;
        create index invoice_by_number on invoice (number);
        create table invoice_line (
          invoice_id bigint not null references invoice,
          sku text not null,
          units integer not null check (units > 0),
          unit_price numeric(18, 2) not null check (unit_price >= 0),
          primary key (invoice_id, sku))
        """,
    ),
    db.step(
      "create_receipt",
      """
        create table receipt (
          id bigserial primary key,
          invoice_id bigint not null references invoice,
          reference text not null,
          delivered_on date not null,
          signed_by text not null,
          entered_by bigint not null references account,
          entered_at timestamptz not null default now(),
          voided_by bigint references account,
          voided_at timestamptz);
        create unique index receipt_entered_once on receipt (invoice_id, reference)
          where voided_at is null;
        create index receipt_by_invoice on receipt (invoice_id, id);
        create table receipt_line (
          receipt_id bigint not null references receipt,
          sku text not null,
          units integer not null check (units >= 0),
          primary key (receipt_id, sku))
        """,
    ),
    db_rules.always(
      "void_invoice_has_no_receipts",
      "invoice",
      """
        voided_at is null
          or not exists (select 1 from receipt where invoice_id = invoice.id and voided_at is null)
        """,
      message: "Void the invoice's receipts first.",
    ),
    db.step(
      "create_promotion",
      """
        create table promotion (
          id bigserial primary key,
          retailer_id bigint not null references retailer,
          code text not null,
          starts_on date not null,
          ends_on date not null check (ends_on >= starts_on),
          entered_by bigint not null references account,
          entered_at timestamptz not null default now(),
          voided_by bigint references account,
          voided_at timestamptz);
        create unique index promotion_entered_once on promotion (retailer_id, code)
          where voided_at is null;
        create table promotion_line (
          promotion_id bigint not null references promotion,
          sku text not null,
          allowance_per_unit numeric(18, 2) not null check (allowance_per_unit >= 0),
          primary key (promotion_id, sku))
        """,
    ),
    db.step(
      "create_deduction",
      """
        create table deduction (
          id bigserial primary key,
          invoice_id bigint not null references invoice,
          reference text not null,
          reason text not null,
          sku text check ((sku is not null) = (reason = 'shortage')),
          promotion_code text check ((promotion_code is not null) = (reason = 'promotion')),
          amount numeric(18, 2) not null check (amount > 0),
          deducted_on date not null,
          dispute_by date not null,
          accepted numeric(18, 2) not null check (accepted >= 0),
          recovered numeric(18, 2) not null check (recovered >= 0),
          written_off numeric(18, 2) not null check (written_off >= 0),
          open numeric(18, 2) not null check (open >= 0),
          entered_by bigint not null references account,
          entered_at timestamptz not null default now(),
          voided_by bigint references account,
          voided_at timestamptz,
          constraint divides_exactly check (amount = accepted + recovered + written_off + open));
        create unique index deduction_entered_once
          on deduction (invoice_id, reference, reason, coalesce(sku, promotion_code, ''))
          where voided_at is null;
        create index deduction_by_invoice on deduction (invoice_id, sku);
        create index deduction_by_reference on deduction (reference)
        """,
    ),
    db_rules.always(
      "void_invoice_has_no_deductions",
      "invoice",
      """
        voided_at is null
          or not exists (select 1 from deduction where invoice_id = invoice.id and voided_at is null)
        """,
      message: "Void the invoice's deductions first.",
    ),
    db.step(
      "index_deduction_by_promotion",
      """
        create index deduction_by_promotion on deduction (promotion_code)
        """,
    ),
    db.step(
      "create_credit",
      """
        create table credit (
          id bigserial primary key,
          invoice_id bigint not null references invoice,
          reference text not null,
          reason text not null,
          sku text check ((sku is not null) = (reason = 'shortage')),
          promotion_code text check ((promotion_code is not null) = (reason = 'promotion')),
          amount numeric(18, 2) not null check (amount > 0),
          issued_on date not null,
          entered_by bigint not null references account,
          entered_at timestamptz not null default now(),
          voided_by bigint references account,
          voided_at timestamptz);
        create unique index credit_entered_once
          on credit (invoice_id, reference, reason, coalesce(sku, promotion_code, ''))
          where voided_at is null;
        create index credit_by_invoice on credit (invoice_id, sku)
        """,
    ),
    db_rules.always(
      "void_invoice_has_no_credits",
      "invoice",
      """
        voided_at is null
          or not exists (select 1 from credit where invoice_id = invoice.id and voided_at is null)
        """,
      message: "Void the invoice's credits first.",
    ),
    db.step(
      "create_settlement",
      """
        create table settlement (
          id bigserial primary key,
          deduction_id bigint not null references deduction,
          kind text not null,
          reference text not null,
          amount numeric(18, 2) not null check (amount > 0),
          settled_on date not null,
          note text,
          entered_by bigint not null references account,
          entered_at timestamptz not null default now(),
          voided_by bigint references account,
          voided_at timestamptz);
        create unique index settlement_entered_once on settlement (deduction_id, kind, reference)
          where voided_at is null;
        create index settlement_by_deduction on settlement (deduction_id, id)
        """,
    ),
    db_rules.always(
      "void_deduction_has_no_settlements",
      "deduction",
      """
        voided_at is null or not exists (
          select 1 from settlement where deduction_id = deduction.id and voided_at is null)
        """,
      message: "Void the deduction's repayments and write-offs first.",
    ),
    // No route should break these two. They catch a change that forgets to reassess, or a slip in
    // loading the evidence, which the proofs can't see.
    db_rules.always(
      "parts_match_settlements",
      "deduction",
      """
        recovered = (select coalesce(sum(amount), 0) from settlement
          where deduction_id = deduction.id and kind = 'repayment' and voided_at is null)
        and written_off = (select coalesce(sum(amount), 0) from settlement
          where deduction_id = deduction.id and kind = 'write_off' and voided_at is null)
        """,
    ),
    db_rules.always(
      "shortage_accepted_once",
      "invoice_line",
      """
        (select coalesce(sum(accepted), 0) from deduction
          where invoice_id = invoice_line.invoice_id and sku = invoice_line.sku
            and voided_at is null)
        <= greatest(0,
          unit_price * (units - coalesce(
            (select sum(receipt_line.units)
              from receipt join receipt_line on receipt_line.receipt_id = receipt.id
              where receipt.invoice_id = invoice_line.invoice_id
                and receipt_line.sku = invoice_line.sku and receipt.voided_at is null),
            units))
          - (select coalesce(sum(amount), 0) from credit
            where invoice_id = invoice_line.invoice_id and sku = invoice_line.sku
              and voided_at is null))
        """,
    ),
    db.step(
      "index_open_deductions",
      """
        create index deduction_by_deadline on deduction (dispute_by, id)
          where open > 0 and voided_at is null
        """,
    ),
    db.step(
      "create_filing",
      """
        create table filing (
          id bigserial primary key,
          deduction_id bigint not null references deduction,
          filed_on date not null,
          amount numeric(18, 2) not null check (amount > 0),
          recovered_before numeric(18, 2) not null,
          letter text not null,
          note text,
          entered_by bigint not null references account,
          entered_at timestamptz not null default now(),
          voided_by bigint references account,
          voided_at timestamptz);
        create index filing_by_deduction on filing (deduction_id, id)
        """,
    ),
  ]
}
