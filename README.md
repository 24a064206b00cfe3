# Retailer Deduction Disputes

A supplier's HTTP service, on Postgres, that tests each amount a retailer withheld against
promotions, signed delivery receipts and earlier credits. It accepts what the evidence supports,
builds a dispute for the rest, tracks repayments, and ranks the open money by its deadline.
NOTES.md has the finer rules.

## Running it
It needs Postgres 14 or later. Build it with `stet release`, and give it an empty database:

    export ADMIN_TOKEN=$(openssl rand -hex 16)
    DATABASE_URL=postgres://app:secret@localhost/disputes out/main

It creates its tables, and listens on 127.0.0.1:8080 unless HOST or PORT says otherwise. Behind a
domain name, list that in HOSTS. Several copies may share a database. Stop them all before you start
a newer version, which may change how billbacks are saved.

## An example
With the same ADMIN_TOKEN, in another shell:

```sh
post() { curl -s "127.0.0.1:8080$2" -H "Authorization: Bearer $1" --json "$3"; echo; }
get() { curl -s "127.0.0.1:8080$2" -H "Authorization: Bearer $1"; echo; }
token() { post "$ADMIN_TOKEN" "/accounts/$1/token" '' | cut -d'"' -f4; }

post "$ADMIN_TOKEN" /accounts '{"name": "Ann", "role": "analyst"}'
post "$ADMIN_TOKEN" /accounts '{"name": "Sam", "role": "sales"}'
post "$ADMIN_TOKEN" /accounts '{"name": "Shay", "role": "shipping"}'
ANN=$(token 2) SAM=$(token 3) SHAY=$(token 4)

post "$SAM" /retailers '{"name": "BigMart", "dispute_window_days": 60, "late_fee_percent": 3}'
post "$SHAY" /invoices '{"retailer_id": 1, "number": "INV-1", "shipped_on": "2026-12-01",
  "lines": [{"sku": "TEA", "units": 100, "unit_price": 2.50}]}'
post "$SHAY" /invoices/1/receipts '{"reference": "POD-1", "delivered_on": "2026-12-03",
  "signed_by": "R. Dock", "lines": [{"sku": "TEA", "units": 90}]}'

# Ten units were short, so 25.00 is accepted and 75.00 is open.
post "$ANN" /deductions '{"invoice_id": 1, "reference": "D-1", "amount": 100,
  "deducted_on": "2026-12-20", "ground": {"reason": "shortage", "sku": "TEA"}}'
get "$ANN" /deductions/1/dispute
post "$ANN" /deductions/1/filings '{"filed_on": "2026-12-22"}'
post "$ANN" /deductions/1/repayments '{"reference": "R-1", "amount": 30, "settled_on": "2027-01-04"}'
get "$ANN" /work-list
```

## Routes
Requests and replies are JSON, and a `?` marks an optional field.

| Role | Write | Body |
|-|-|-|
| admin | `POST /accounts` | name, role |
| admin | `POST` or `DELETE /accounts/:id/token` | |
| sales | `POST /retailers`, `PUT /retailers/:id` | name, dispute_window_days, late_fee_percent? |
| sales | `POST /promotions` | retailer_id, code, starts_on, ends_on, lines of sku and allowance_per_unit |
| shipping | `POST /invoices` | retailer_id, number, shipped_on, deliver_by?, lines of sku, units and unit_price |
| shipping | `POST /invoices/:id/receipts` | reference, delivered_on, signed_by, lines of sku and units |
| analyst | `POST /invoices/:id/credits` | reference, ground, amount, issued_on |
| analyst | `POST /deductions` | invoice_id, reference, ground, amount, deducted_on, dispute_by? |
| analyst | `POST /billbacks` | retailer_id, promotion_code, reference, amount, deducted_on, shipped_from, shipped_to, dispute_by? |
| analyst | `POST /deductions/:id/filings` | filed_on, note? |
| analyst | `POST /deductions/:id/repayments` | reference, amount, settled_on, note?, include_accepted? (false) |
| analyst | `POST /memo-repayments` | retailer_id, memo, reference, amount, settled_on, note? |
| analyst | `POST /deductions/:id/write-offs` | reference, amount, settled_on, note? |

A ground is `{"reason": "shortage", "sku": "TEA"}`, `{"reason": "promotion", "promotion_code": "FEB"}`
or `{"reason": "late_delivery"}`. A filing records that you sent the dispute. The service sends nothing.

A new retailer with no `late_fee_percent` gets 0. A PUT that leaves it out keeps the fee, so send 0 to
end one.

An invoice's `deliver_by` can't be more than 90 days before its `shipped_on`, since that's usually the
wrong year. For an order that really is so overdue, use the day before it shipped: the fee is the
same. Invoices that an older version saved keep their dates.

A repayment or a write-off takes open money. If the retailer also repays money that was accepted, send
`"include_accepted": true`, and the repayment takes that once the open money is used up.

To correct a mistake, the role that entered it voids it and enters it again: `POST /KIND/:id/void`,
where KIND is promotions, invoices, receipts, credits, deductions, filings or settlements (which are
repayments and write-offs). A write that's repeated with the same `Idempotency-Key` header gets its
first reply, unless that hands out a token or is over 1 MiB.

Every repayment or write-off that's recorded after a filing counts against it, whatever its date,
since nothing tells a correction from a new payment. So correcting a settlement, or writing off only
money that reopened, can make filed money show as to_file or missed_deadline. The analyst then records
the filing again, with its original date. A filing that's recorded late covers all that's open when
it's recorded, so check that amount first.

Anyone who's signed in may read these, and an admin may also `GET /accounts`. A list takes `limit`,
of up to 100, and `after`, which is the last page's `next`.

| `GET` | Shows |
|-|-|
| `/work-list?retailer_id=&stage=` | Open money, earliest deadline first. A stage is to_file, filed or missed_deadline |
| `/deductions?invoice_id=&retailer_id=&promotion_code=&reference=&include_void=true`, `/deductions/:id` | Deductions and billbacks, each with its four `parts` |
| `/deductions/:id/invoices` | A billback's invoices, with each one's qualifying `units`, and what was `owed`, `available` and `used` |
| `/deductions/:id/dispute` | The open amount, the evidence, and a letter if anything is open |
| `/deductions/:id/settlements`, `/deductions/:id/filings` | What has been done about it |
| `/invoices?retailer_id=&number=`, `/invoices/:id`, `/invoices/:id/receipts`, `/invoices/:id/credits`, `/receipts/:id` | Shipments and their evidence |
| `/promotions?retailer_id=&code=`, `/promotions/:id`, `/retailers`, `/retailers/:id` | Deals and terms |

A refusal has an `error`. Most 400s also name the `field`, and most 409s have a `code`: duplicate, void,
more_than_open, more_than_held, nothing_open or missed_deadline. `GET /healthz` needs no token, and
doesn't test the database.

## Billbacks
A billback is a promotion's allowance that a retailer took as one amount, for all that was shipped in
a period. Once it's entered, it's a deduction like any other, under `/deductions/:id`, with a retailer
and a period in place of an invoice. It uses what credits and earlier deductions have left on the
period's invoices, earliest shipped first.

Earliest first is only our guess at what the retailer meant. So a billback for part of an allowance can
use up an early invoice, and leave a later deduction on that invoice open, while other invoices have
allowance to spare. That deduction's dispute names the billback. The remedy is to void the billback and
enter it again, with the same `dispute_by`. It then comes after the deduction, and moves on to the
invoices that are left. Void its repayments and write-offs first, and afterward enter them and any
filing again, with their original dates.

## Repaying a whole memo
A debit memo's lines are one retailer's deductions and billbacks under one reference, apart from void
ones. If a cheque cites only the memo, send it to `POST /memo-repayments`, with the lines' reference as
`memo` and the cheque's as `reference`. It goes to the lines in the order that they were entered, and
each takes up to its open money. The reply's `repayments` has one for each line that got any. They're
ordinary repayments, so each is listed, shown in letters and voided by itself.

That order is only our guess at what the retailer meant. When the retailer says which lines it's paying,
repay them singly. Do that too if it repays accepted money, since there's no `include_accepted` here.

A cheque is refused, and nothing is recorded, if:
- the memo has no lines (404)
- any of its lines already has a repayment with the cheque's reference (409 `duplicate`)
- a line that would get money would refuse its `settled_on` (400)
- it's for more than is open on the whole memo (409 `more_than_open`, with that total)

To move part of a cheque to another line, void that part and enter it there singly, with the same
reference. While any repayment that the cheque recorded stands, the repayments with its reference on
the memo's lines can't add up to more than was sent. One that would gets 409 `duplicate`, with the
cheque's amount. So to correct the amount itself, void all of the memo's repayments with that
reference, and send the cheque again.

A cheque that's entered only singly has no total to check, so nothing stops it from being entered in
full on several lines. The same goes for one that an older version saved, and for one whose own
repayments are all void.

## What's proved, and what isn't
**Proved,** of the calculations in src/division.stet, src/support.stet, src/settlements.stet and
src/memos.stet, for any entries they're given. What a retailer has *kept* of a deduction is its amount
less repayments, so that includes money that was written off.
- A deduction's accepted, recovered, written off and open amounts add up to exactly its amount. So do
  a billback's.
- The deductions on one ground of an invoice are together never accepted for more than is owed on it,
  less its credits.
- What's left for a deduction, or for a billback on one invoice, is what's owed there, less credits and
  what earlier deductions have kept. It's never less than nothing. Neither has money open unless it's
  accepted for all that was left for it.
- A billback uses what's left on each of its invoices in turn, until it has used what the retailer
  kept. It's never accepted for more than it uses.
- A repayment or a write-off may be for any amount up to what's open. Only a repayment with
  `include_accepted` may be for more, up to what's open and accepted together.
- A memo's cheque may be for any amount up to what's open on its lines together, and no more. Each line
  in turn gets what it has open or the rest of the cheque, whichever is less. Those amounts add up to
  exactly the cheque.
- A shortage is worth the invoiced price of the units that the receipts leave out, and nothing if
  there's no receipt.
- A promotion is worth its allowance on each promoted unit that was shipped and isn't shown missing,
  and nothing if the invoice was shipped outside its dates.
- A late fee is the agreed percentage of the invoiced price of the units that were signed for after
  they were due, rounded down to the cent once for the invoice. With no due date, there's no fee.
- On each ground, the finding (such as "delivered in full") and the count of missing, qualifying or late
  units match the evidence. No unit counts as missing and also as late or qualifying.

The proofs stop at those calculations. They show that an answer is right, but not that there always is
one: a request may still fail or run out of time. These parts aren't proved:
- That each route loads the right entries, adds up the receipts, does the calculation and saves its
  answer. The database checks the amounts that are saved.
- Which invoices a billback covers, their order, and that billbacks and deductions together use an
  invoice's allowance only once. The database checks those too.
- What a billback's list of invoices and its letter show as available or already withheld. That's added
  up from the checked amounts when it's read, and the sum is only tested.
- Finding a memo's lines, their order, recording a cheque's amounts as repayments, refusing a cheque
  that's sent twice, and what a letter says. Those are only tested.

**Checked by the database at each commit,** whichever route or program made the change. A change
that breaks one of these is rolled back:
- The four parts add up, none is negative, and they match the repayments and write-offs.
- On all three grounds, each deduction that isn't void is accepted for exactly what the saved
  evidence supports, after credits and earlier deductions. So nothing is accepted twice or outside a
  promotion's dates, and no supported money is open. The database works this out for itself.
- That goes for billbacks too. Each covers just its retailer's invoices that were shipped in its period
  and aren't void, and uses them in order. What it uses counts against every later deduction.
- No one update of a deduction adds more repayments and write-offs than it had open, unless it adds
  just the newest repayment, and that has `include_accepted`. A program that first moved accepted
  money to open, in the same transaction, would get past this. No route does.
- No single repayment is added that takes a memo past the amount of its cheque, while any repayment
  that the cheque recorded stands.
- No credit is added for a promotion unless its retailer has one with that code that isn't void.
- No reference is entered twice where NOTES.md says that it's unique, and nothing is voided while a
  receipt, credit, deduction, repayment or write-off of its stands. Invoices that an older version
  saved with one number under several retailers stay, and each is checked by itself.

**Only tested:**
- Against a plain model, with two retailers and changing terms, promotions and dates: that valid
  entries are accepted and divided rightly, the finding, units and amount in a dispute and its letter,
  a billback's list of invoices, the earlier deductions that a letter names, deadlines, filings, the
  work list's order, stages, filters and pages, and the refusals of settlements, credits and invoice
  numbers. Also which lines of a memo a cheque repays and by how much, and that one that's refused,
  as a repeat or for any other reason, changes no deduction. Also the refusal of a single repayment
  that would take a memo past its cheque.
- By examples: the rest of a letter, roles on every route, data that an older version saved, retries
  after crashes, and races, including those between two real servers.
- By a script: that a billback over 2,000 invoices, a receipt under it, its dispute and a page of its
  invoices each take under 10 seconds, and so does a cheque for a memo of 200 lines. With 400 invoices
  under 400 billbacks, of even and of uneven sizes, so does entering a receipt or a credit, and entering
  or voiding an invoice, a billback or their promotion. NOTES.md says when that gets slow.
- On generated text: that a name is one line, and the same however it's spaced.
- By a script that takes about a quarter of an hour, and that the gate doesn't run: promotions over very
  many receipts and invoices, while others are working, and billbacks over 20,000 invoices. Run it after
  changing how evidence is loaded or checked:

      stet build && DATA=$(mktemp -d) PROGRAM=tmp/main PORT=8090 kit/bin/with-database slow/large_books.py
