# Retailer Deduction Disputes

Large retailers often pay a supplier less than its invoice, and cite a shortage, a promotion or a late
delivery. This HTTP service, which keeps its data in Postgres, tests each such amount against the
supplier's own evidence. It accepts what the evidence supports, writes a letter that asks for the rest,
tracks repayments, and lists the money that's still to be pursued by its deadline.

## The words it uses
A **deduction** is one amount that a retailer withheld on one invoice. Its **ground** is the reason that
the retailer gave, which is a shortage of one product, one promotion, or late delivery.

The **evidence** is the invoice, the delivery receipts that the retailer signed, the promotions that were
agreed, and any credits that the retailer was already given. What that shows to be owed on a ground is
the deduction's **support**. For a promotion, what one invoice is owed is its **allowance**.

Every deduction divides exactly into four **parts**:
- **Accepted** money is supported by the evidence, so the retailer may keep it.
- **Recovered** money has been repaid by the retailer.
- **Written off** money has been given up by the supplier.
- **Open** money is the rest, which is still to be pursued.

Repayments and write-offs are both called **settlements**. A **filing** records that you sent a dispute's
letter, since the service sends nothing itself. A retailer allows a **window** of so many days for that,
and the **work list** ranks the open money by that deadline. To **void** an entry is to cancel it while
keeping it on record, and an entry **stands** until then.

## Running it
It needs Postgres 14 or later. Build it with `stet release`, and give it an empty database:

    export ADMIN_TOKEN=$(openssl rand -hex 16)
    DATABASE_URL=postgres://app:secret@localhost/disputes out/main

It creates its tables, and listens on 127.0.0.1:8080 unless HOST or PORT says otherwise. If it's behind
a domain name, list that name in HOSTS. Several copies may share a database.

## An example
Run this in another shell that has the same ADMIN_TOKEN, curl and jq. BigMart was sent 100 units of tea
at 2.50, signed for 90, and withheld 100.00.

```sh
post() { curl -s "127.0.0.1:8080$2" -H "Authorization: Bearer $1" --json "$3"; echo; }
get() { curl -s "127.0.0.1:8080$2" -H "Authorization: Bearer $1"; echo; }
token() { post "$ADMIN_TOKEN" "/accounts/$1/token" '' | jq -r .token; }

post "$ADMIN_TOKEN" /accounts '{"name": "Ann", "role": "analyst"}'
post "$ADMIN_TOKEN" /accounts '{"name": "Sam", "role": "sales"}'
post "$ADMIN_TOKEN" /accounts '{"name": "Shay", "role": "shipping"}'
ANN=$(token 2) SAM=$(token 3) SHAY=$(token 4)

post "$SAM" /retailers '{"name": "BigMart", "dispute_window_days": 60, "late_fee_percent": 3}'
post "$SHAY" /invoices '{"retailer_id": 1, "number": "INV-1", "shipped_on": "2026-12-01",
  "lines": [{"sku": "TEA", "units": 100, "unit_price": 2.50}]}'
post "$SHAY" /invoices/1/receipts '{"reference": "POD-1", "delivered_on": "2026-12-03",
  "signed_by": "R. Dock", "lines": [{"sku": "TEA", "units": 90}]}'
post "$ANN" /deductions '{"invoice_id": 1, "reference": "D-1", "amount": 100,
  "deducted_on": "2026-12-20", "ground": {"reason": "shortage", "sku": "TEA"}}'
get "$ANN" /deductions/1/dispute | jq -r .letter
```

Ten units were short, so 25.00 is accepted and 75.00 is open. The last command prints this letter:

```text
To: BigMart
Dispute of deduction D-1 on invoice INV-1

On 2026-12-20 you withheld 100.00 for a shortage of TEA.
The signed receipts show 10 units missing, worth 25.00.

We accept 25.00.
Please repay 75.00.

Delivery receipts:
- POD-1, signed by R. Dock on 2026-12-03
```

Ann sends the letter and records that, and BigMart later repays 30.00. The work list then shows 45.00
open, at the stage `filed`.

```sh
post "$ANN" /deductions/1/filings '{"filed_on": "2026-12-22"}'
post "$ANN" /deductions/1/repayments '{"reference": "R-1", "amount": 30, "settled_on": "2027-01-04"}'
get "$ANN" /work-list
```

## Routes
Requests and replies are JSON, and a `?` marks an optional field. NOTES.md has the finer rules.

| Role | Write | Body |
|-|-|-|
| admin | `POST /accounts` | name, role |
| admin | `POST` or `DELETE /accounts/:id/token` | |
| sales | `POST /retailers`, `PUT /retailers/:id` | name, dispute_window_days, late_fee_percent? |
| sales | `POST /promotions` | retailer_id, code, starts_on, ends_on, lines of sku and allowance_per_unit |
| shipping | `POST /invoices` | retailer_id, number, shipped_on, deliver_by?, lines of sku, units and unit_price |
| shipping | `POST /invoices/:id/receipts` | reference, delivered_on, signed_by, lines of sku and units |
| analyst | `POST /invoices/:id/credits` | reference, ground, amount, issued_on |
| analyst | `POST /deductions` | invoice_id, reference, ground, amount, deducted_on, dispute_by? |
| analyst | `POST /billbacks` | retailer_id, promotion_code, reference, amount, deducted_on, shipped_from, shipped_to, dispute_by? |
| analyst | `POST /deductions/:id/filings` | filed_on, note? |
| analyst | `POST /deductions/:id/repayments` | reference, amount, settled_on, note?, include_accepted? (false) |
| analyst | `POST /memo-repayments` | retailer_id, memo, reference, amount, settled_on, note? |
| analyst | `POST /deductions/:id/write-offs` | reference, amount, settled_on, note? |

A ground is written as `{"reason": "shortage", "sku": "TEA"}`,
`{"reason": "promotion", "promotion_code": "FEB"}` or `{"reason": "late_delivery"}`.

A new retailer with no `late_fee_percent` gets 0. A PUT that leaves it out keeps the fee, so send 0 to
end one.

A repayment or a write-off takes open money. If the retailer also repays money that was accepted, send
`"include_accepted": true`, and the repayment takes that once the open money is used up.

To correct a mistake, the role that entered it voids it with `POST /KIND/:id/void`, and enters it again.
KIND is promotions, invoices, receipts, credits, deductions, filings or settlements.

If a write succeeded and is repeated with the same `Idempotency-Key` header, the repeat gets the first
reply, unless that hands out a token or is over 1 MiB.

Anyone who's signed in may read these, and an admin may also `GET /accounts`. A list takes `limit`,
of up to 100, and `after`, which is the last page's `next`.

| `GET` | Shows |
|-|-|
| `/work-list?retailer_id=&stage=` | Open money, earliest deadline first. A stage is to_file, filed or missed_deadline |
| `/deductions?invoice_id=&retailer_id=&promotion_code=&reference=&include_void=true`, `/deductions/:id` | Deductions and billbacks, each with its four `parts` |
| `/deductions/:id/invoices` | A billback's invoices, with each one's qualifying `units`, and what was `owed`, `available` and `used` |
| `/deductions/:id/dispute` | The open amount, the evidence, and a letter if anything is open |
| `/deductions/:id/settlements`, `/deductions/:id/filings` | What has been done about it |
| `/invoices?retailer_id=&number=`, `/invoices/:id`, `/invoices/:id/receipts`, `/invoices/:id/credits`, `/receipts/:id` | Shipments and their evidence |
| `/promotions?retailer_id=&code=`, `/promotions/:id`, `/retailers`, `/retailers/:id` | Deals and terms |

A refusal has an `error`. Most 400s also name the `field`, and most 409s have a `code`: duplicate, void,
more_than_open, more_than_held, nothing_open or missed_deadline. `GET /healthz` needs no token, and
doesn't test the database.

### Billbacks
A **billback** is one amount that a retailer took under a promotion, for all that was shipped in a
period. Once it's entered, it's a deduction like any other, under `/deductions/:id`, with a retailer and
a period in place of an invoice. It uses what credits and earlier deductions have left of the allowances
of the period's invoices, earliest shipped first.

### Repaying a whole memo
A debit **memo** is a retailer's notice of several deductions under one reference. Enter each as a
deduction or a billback with that reference, and those that aren't void are the memo's **lines**.

If a cheque cites only the memo, send it to `POST /memo-repayments`, with the lines' reference as `memo`
and the cheque's as `reference`. It goes to the lines in the order that they were entered, and each takes
up to its open money. The reply's `repayments` has one for each line that got any. They're ordinary
repayments, so each is listed, shown in letters and voided by itself. One cheque may pay several memos.

A cheque is refused for the first of these that's true:
1. The memo has no lines (404).
2. One of its lines has a repayment with the cheque's reference that isn't void, however that was entered
   (409 `duplicate`).
3. A line that would get money would refuse its `settled_on` (400).
4. It's for more than is open on the whole memo (409 `more_than_open`, with that total).

While any repayment that the cheque recorded stands, a single repayment with its reference can't take the
memo past the amount that was sent. One that would gets 409 `duplicate`, with the cheque's amount.

## Limits, and what to do about them
### Entering and correcting
- **Support goes by order of entry.** So a deduction that's corrected or entered late goes behind a later
  duplicate, and its money may then be open past its deadline. Void the later one and enter it again.
- **A corrected invoice or deduction gets today's terms.** An invoice takes the retailer's late fee, and a
  deduction its window, when it's entered. To keep a deadline, send it as `dispute_by`. To keep a fee, have
  sales staff put the old one back while the invoice is entered.
- **Until all of a split delivery is entered, the rest counts as short.** So its deduction may be accepted
  and leave the work list, and come back only after its deadline. Enter a delivery's receipts together.
- **A retailer's promotion code can't be used again while the first stands.** So next year's promotion
  needs its own, such as XMAS-27. Voiding the old one would reopen what was accepted under it.
- **An invoice's `deliver_by` can't be more than 90 days before its `shipped_on`,** since that's usually the
  wrong year. For an order that really is so overdue, use the day before it shipped, which gives the same
  fee.
- **A credit counts even if it was issued after the deduction.** So if a credit memo only clears an
  accepted deduction in the books, don't enter it as a credit.
- **A billback may use the wrong invoice,** since earliest first is only our guess at what the retailer
  meant. It can use up an early invoice and leave a later deduction on that invoice open, while others have
  allowance to spare. That deduction's letter names the billback. Void the billback and enter it again
  with the same `dispute_by`, so that it comes after the deduction. Void its settlements first, and
  afterward enter them and any filing again, with their original dates.

### Filings and cheques
- **Filed money can show as to_file or missed_deadline again.** Every settlement that's recorded after a
  filing counts against it, whatever its date, since nothing tells a correction from a new payment. So this
  happens if you correct a settlement, or write off only money that reopened. Record the filing again,
  with its original date.
- **A filing that's recorded late covers all that's open when it's recorded.** Its amount and letter may
  differ from what was sent, so check the open amount first.
- **A memo's cheque may pay the wrong line,** since the order of entry is only our guess too. If the retailer
  says which lines it's paying, or repays accepted money, repay the lines singly. To move part of a cheque,
  void that part and enter it singly on the other line, with the same reference. To correct the cheque's
  amount, void all of the memo's repayments with that reference, and send it again.
- **A cheque that's entered only singly has no total to check,** so nothing stops it from being entered in
  full on several lines. The same goes for one that an older version saved, and for one whose own
  repayments are all void. Look at the other lines' settlements before you enter it.

### Requests and running the service
- **An unknown filter is ignored.** So `/work-list?retailer=2` lists every retailer's work. Spell each
  filter as the table above does.
- **A refused write is run again under the same `Idempotency-Key`.** So a repeat may succeed once whatever
  refused it has changed. Repeat a write only if you still want it done.
- **A very large write can hold others up, or get 503.** While a promotion that thousands of invoices cite
  is entered or voided, other writes may wait for up to 15 s. One that takes longer (over about 10,000
  invoices), or that follows another within a minute, may get 503 while others are writing. The same goes
  for entering, repaying or voiding a billback over that many invoices, and for a cheque for that many
  lines. Each has two minutes in all. Send it again at a quiet time.
- **Billbacks for one promotion get slow as their number times their invoices' number grows.** With 400 of
  each, entering or voiding an invoice, a receipt, a credit or a billback takes about 1 s. It takes 3 s
  with 1,000 of each, and 10 s with about 2,000 of each, or with 10,000 invoices under 400. Past about
  3,000 of each, shipping's work and credits may get 503, since they have 30 s. Where you can, enter a
  period's invoices and evidence before its billbacks.
- **No route can revoke ADMIN_TOKEN.** Change the setting instead, and revoke account 1's token too if one
  was issued.
- **A newer version may change how billbacks are saved.** Stop every old copy before you start one.

## What's proved, and what isn't
### Proved
These are proved of the calculations in src/division.stet, src/support.stet, src/settlements.stet and
src/memos.stet, for any entries that they're given. What a retailer has *kept* of a deduction is its
amount less repayments, so that includes money that was written off.
- A deduction's accepted, recovered, written off and open amounts add up to exactly its amount. So do
  a billback's.
- The deductions on one ground of an invoice are together never accepted for more than is owed on it,
  less its credits.
- What's left for a deduction, or for a billback on one invoice, is what's owed there, less credits and
  what earlier deductions have kept. It's never less than nothing. Neither has money open unless it's
  accepted for all that was left for it.
- A billback uses what's left on each of its invoices in turn, until it has used what the retailer
  kept. It's never accepted for more than it uses.
- A repayment or a write-off may be for any amount up to what's open. Only a repayment with
  `include_accepted` may be for more, up to what's open and accepted together.
- A memo's cheque may be for any amount up to what's open on its lines together, and no more. Each line
  in turn gets what it has open or the rest of the cheque, whichever is less. Those amounts add up to
  exactly the cheque.
- A shortage is worth the invoiced price of the units that the receipts leave out, and nothing if
  there's no receipt.
- A promotion is worth its `allowance_per_unit` on each promoted unit that was shipped and isn't shown
  missing, and nothing if the invoice was shipped outside its dates.
- A late fee is the agreed percentage of the invoiced price of the units that were signed for after
  they were due, rounded down to the cent once for the invoice. With no due date, there's no fee.
- On each ground, the finding (such as "delivered in full") and the count of missing, qualifying or late
  units match the evidence. No unit counts as missing and also as late or qualifying.

The proofs stop at those calculations. They show that an answer is right, but not that there always is
one, since a request may still fail or run out of time. The rest isn't proved:
- Each route has to load the right entries, add up the receipts, do the calculation and save its answer.
  The database checks the amounts that are saved.
- The database also checks which invoices a billback covers, their order, and that billbacks and
  deductions together use an invoice's allowance only once.
- What a billback's list of invoices and its letter show as available or already withheld is added up
  from the checked amounts when it's read, and that sum is only tested.
- Finding a memo's lines in order, recording a cheque's amounts as repayments, refusing a cheque that's
  sent twice, and what a letter says are only tested.

### Checked by the database
The database checks these at each commit, whichever route or program made the change, and rolls back a
change that breaks one. Its rules are in src/live_rules.stet, and its constraints in src/database.stet.
- The four parts add up, none is negative, and they match the repayments and write-offs.
- On all three grounds, each deduction that isn't void is accepted for exactly what the saved
  evidence supports, after credits and earlier deductions. So nothing is accepted twice or outside a
  promotion's dates, and no supported money is open. The database works this out for itself.
- That goes for billbacks too. Each covers just its retailer's invoices that were shipped in its period
  and aren't void, and uses them in order. What it uses counts against every later deduction.
- No one update of a deduction adds more repayments and write-offs than it had open, unless it adds
  just the newest repayment, and that has `include_accepted`. A program that first moved accepted
  money to open, in the same transaction, would get past this. No route does.
- No single repayment is added that takes a memo past the amount of its cheque, while any repayment
  that the cheque recorded stands.
- No credit is added for a promotion unless its retailer has one with that code that isn't void.
- No promotion's code is entered twice for a retailer, and no number or reference where NOTES.md says
  that it's unique.
- No invoice is voided while a receipt, credit or deduction of its stands, and no deduction while a
  settlement does.

### Only tested
- The server is compared with a plain model, with two retailers and changing terms, promotions and dates.
  That tests that valid entries are accepted and divided rightly, and the finding, units, amount and
  earlier deductions in a dispute and its letter. It tests a billback's list of invoices, deadlines,
  filings, and the work list's order, stages, filters and pages. It tests which lines a cheque repays and
  by how much, and the refusals of cheques, settlements, credits and invoice numbers, and that a refusal
  changes no deduction.
- Examples test the rest of a letter, the roles on every route, data that an older version saved, retries
  after crashes, and races, including those between two real servers.
- Generated text tests that a name is one line, and the same however it's spaced.
- Scripts test that a billback over 2,000 invoices, a receipt under it, its dispute and a page of its
  invoices each take under 10 seconds, and so does a cheque for a memo of 200 lines. With 400 invoices
  under 400 billbacks, of even and of uneven sizes, so does entering a receipt or a credit, and entering
  or voiding an invoice, a billback or their promotion.
- One more script tests promotions over very many receipts and invoices while others are working, and
  billbacks over 20,000 invoices. It takes about a quarter of an hour, so the gate doesn't run it. Run it
  after changing how evidence is loaded or checked:

      stet build && DATA=$(mktemp -d) PROGRAM=tmp/main PORT=8090 kit/bin/with-database slow/large_books.py
