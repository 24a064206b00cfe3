# Reviews

## 2027-01-07, at fc768f1
One bug, which needs hundreds of billbacks for one promotion. No wrong amount or lost entry was found.

### Bug: an invoice can't be entered or voided under many billbacks for one promotion
A retailer bills back a promotion store by store, and shipping then enters an invoice that was missed.

**Input,** for one retailer, with nobody else working:
1. Promotion Q4 allows 0.20 on TEA from 2026-10-01 to 2026-11-30.
2. Enter 400 invoices, each of 100 TEA at 2.50, shipped on 2026-10-15.
3. Enter 400 billbacks for Q4 over those dates, STORE-1 to STORE-400, each of 20.00 and deducted on
   2026-12-20. Each gets 201.
4. `POST /invoices` one more like the others, but shipped on 2026-10-14.

**The right answer** is 201, in a few seconds. NOTES.md says that a billback covers its period's
invoices "whenever they're entered", and that it "doesn't stop an invoice from being voided". It sets no
limit on billbacks, and only warns of a 503 for promotions, billbacks and cheques, over thousands of
invoices or lines and while others are writing.

**What the program did:** 503 after 30 s, on all three tries, and the invoice wasn't saved. Voiding the
second invoice also got 503 after 30 s, and it stayed. A receipt for 90 on the first took 26 s.

It grows quickly. These are the times for step 4 with 300 invoices, on four cores:

| Billbacks | 50 | 100 | 200 | 300 |
|-|-|-|-|-|
| Entering the invoice | 1 s | 3 s | 15 s | 503 on four tries of five, and 29 s on the other |

With 300 of each, a receipt or a credit took 9 to 16 s, and one receipt held up a write for another
retailer for 12 s. With 48 billbacks over 2,000 invoices, voiding the first took 28 s, and entering
their promotion again took 47 s. NOTES.md expects over 15 s only past about 10,000 invoices.

### For the owner to decide
Each of these was tried. They follow from rules that look deliberate, but could cost a user money.
1. **A cheque that was entered for a memo can be entered again on one line.** M has two lines of 50.00.
   CHK-1 of 50.00 for M pays the first. CHK-1 of 50.00 on the second then gets 201, so 100.00 shows as
   recovered. In the other order it's 409 `duplicate`. README.md needs this for entering a missing
   part, but rule 5 says that no repayment is counted twice.
2. **A bounced repayment can show as filed, though no letter asked for it.** On an open 100.00, enter R1
   of 30.00 dated 12-21, and file for 70.00 on 12-28. Then enter R2 of 70.00 dated 12-27, which crossed
   the letter in the post, and void R1. The 30.00 is `filed`, and filing for it gets 409 `duplicate`.
   The only letter says that it was repaid. R2 is treated as a correction of R1, because of its date.
   NOTES.md says that the work list "doesn't hide unfiled money".
3. **Half of a split delivery takes a deduction off the work list.** With a receipt for 60 of 100 TEA, a
   shortage of 100.00 is all accepted. If the receipt for the other 40 is entered after the deadline,
   the 100.00 first appears as `missed_deadline`.
4. **Correcting an invoice gives it today's terms.** A late fee of 25.00 was accepted for 7.50, at 3%.
   After the terms rose to 10% and 90 days, the invoice, receipt and deduction were voided and entered
   again unchanged. All 25.00 was accepted, and the deadline moved from 2027-01-01 to 2027-03-02.
5. **A cheque can pay a line whose evidence is only late.** M has two shortages of 25.00, with no
   receipts, and a cheque of 25.00 pays the first. A receipt then supports that one. It stays recovered,
   the second is still pursued, and a new deduction for the first shortage is accepted.
6. **The rest of a cheque is refused for its memo** once any of it is on a line. That's the open
   question in NOTES.md. It also happens after voiding just one of a cheque's repayments.
7. **A billback can use the wrong invoice.** One of 20.00 used October's invoice, so a later deduction on
   that was disputed while November's allowance was unused. README.md gives the remedy.
8. **A filing that's recorded late covers money that opened since.** With 75.00 open, a receipt was
   voided, and a filing was then recorded with an earlier date. All 100.00 went from `missed_deadline`
   to `filed`. README.md warns of this.
9. **Names that look the same can be two retailers,** as with "Édeka" typed with a combining accent, or
   with a zero-width space.

### What else was tried, and held
- About 18,000 random steps against a separate model, written for this review: evidence, credits,
  deductions, billbacks, settlements, cheques and voids. Each deduction's parts agreed after every step,
  and so did the refusals, billbacks' invoices and the work list.
- A cheque's edge amounts, dates, references and notes, bad cursors and filters, other roles, a stranger
  and a revoked token.
- A cheque repeated with and without an Idempotency-Key, and 25 rounds of eight writes at once on one
  memo, including cheques, a write-off, a void and a receipt.
- Killing the server at eight moments in or after a cheque for 500 lines. It was recorded whole or not
  at all, and just once after a retry.
- Cheques for 3,000 lines, and for 200 lines on invoices of 1,000 products, took about 3 s each. With 24
  billbacks for different promotions over 2,000 invoices, nothing that was timed took over 2 s.

Data that an older version saved wasn't tried.

## 2027-01-07, a second review, at d584fa7
No new bug was found. The code hasn't changed since the review above, so its bug still stands. This one
looked at upgrades, restores, large books, letters and corrections.

### For the owner to decide
Each of these was tried. They follow from rules that look deliberate, but could cost a user money. The
numbers go on from the list above. Invoices have 100 TEA at 2.50, and the window is 30 days.

10. **Correcting a deduction can lose a dispute that was filed in time.** Ten units are short. D1 of
    25.00, taken on 2026-11-01, is accepted. D2 takes it again on 12-20, and is filed for. Void D1 and
    enter it again, to mend its reference. D2 is now accepted, and D1's 25.00 is `missed_deadline`, so
    filing for it today gets 409. Its letter says that the money was "already withheld" under D2, which
    was taken seven weeks later. Just entering D2 before D1 divides them the same way. Support goes by
    order of entry, and README.md's advice on correcting a mistake doesn't warn of that.
11. **A promotion's code can't be used again the next year.** XMAS ran in December 2025, and 20.00 was
    accepted under it. Entering XMAS for December 2026 gets 409 `duplicate`, so this year's valid 20.00 is
    disputed with last year's dates. Voiding the old one to make room reopens last year's 20.00, as
    `missed_deadline`. Sales and analysts have to agree on a code of their own, such as XMAS-26.
12. **A mistyped `deliver_by` concedes a late fee.** An invoice shipped on 2027-01-02 was taken with a
    `deliver_by` of 2026-01-09, which is last year's. It was signed for on 01-04, and a late fee of 7.50
    was accepted in full, so it never reached the work list. Goods can be shipped after they're due, but
    nothing questions a date that's a year before.
13. **Changing a retailer's window can drop its late fee.** A `PUT /retailers/:id` with just the name and
    window sets the fee to 0, as README.md's table says. An invoice that's entered then keeps 0% after
    the fee is put back. Its valid fee of 7.50 was disputed, and the letter said "At the agreed 0.00%".
14. **One receipt under two spellings hides a shortage.** A receipt for 90 was entered as POD-1 and as
    POD1, so 180 of 100 units were signed for. The accepted 25.00 reopened, and the letter said "Every
    invoiced unit of that product was signed for."
15. **A misspelt filter is ignored.** `GET /work-list?retailer=2` lists every retailer's work, and
    `GET /deductions?memo=M-1` or `?reference=` lists every deduction. A misspelt field in a body gets 400.
16. **Number 2 also happens with a write-off.** Write off 30.00 of an open 100.00, and file for 70.00 on
    12-28. Enter a repayment of 70.00 dated 12-27, and void the write-off. The 30.00 is `filed`, and
    filing for it gets 409 `duplicate`, though the only letter says "We are not pursuing 30.00."

Smaller things:
- A write that was refused is run again if it's repeated with the same Idempotency-Key. A repayment got
  409, and then 201 once more was open. README.md says that a repeat "gets its first reply".
- A copy from before billbacks that's still running gets 500 for the work list, and for an invoice or a
  receipt under a billback, once a newer copy has entered one. It saved nothing wrong. README.md says
  that copies may share a database, and doesn't say to stop the old ones.
- A signer's name that the first version saved with a line break still adds a line to a letter.

### What else was tried, and held
- Eight upgrades of random books that the first version (03e3de0) saved, four of them by way of b703437,
  with 500 more random steps on each later version. No amount, letter or entry changed. Eight deductions
  changed stage, seven from `filed` to `to_file` and one the other way. The three that were traced
  follow from write-offs now counting against a filing.
- A dump and restore. Everything read the same, and the database's rules still held.
- Twelve writers on two servers, for 14,400 random steps on 25 invoice numbers, a third of them while
  database connections were being cut. None got 500. At the end of each run, every deduction's parts,
  the amount in its letter and the work list matched a separate calculation. With no cuts, under 1% got
  503 for conflicts. Up to 16 writers on separate invoices under one billback got none.
- 29 direct changes in SQL that would each make a division wrong. The database refused them all.
- Books of 200,000 invoices, each with a receipt and a deduction. Lists and single entries took under
  2 s, and a small billback took 3 s once its retailer had 900 others. A billback over 30,000 invoices
  took 40 s. One over 100,000 got 503 after the two minutes that NOTES.md allows.
- A billback over 1,000 invoices of 1,000 products took 10 s, and entering its promotion again took
  19 s. A receipt under 1,000 deductions on one invoice took 1 s, and so did one under 100 billbacks for
  different promotions.
- README.md's example, a letter on each ground, the largest invoice as indented JSON, odd ids and names,
  and an Idempotency-Key that's reused by another account, for another request or for a reply over 1 MiB.

Upgrading large books wasn't tried.
