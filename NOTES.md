# Notes

## Open questions for the owner
The spec is silent on these. Each says what the program does today.

1. **Does a promoted unit that never arrived earn the allowance?** No. The retailer may already
   withhold its whole price as a shortage. With no receipt yet, every shipped unit counts.
2. **Does a credit count if it was issued after the deduction?** Yes, since the retailer would
   otherwise have the money twice. So a credit memo that only clears an accepted deduction in the
   books must not be entered as a credit.
3. **What supports a deduction for late delivery?** The retailer's agreed percentage of the value of
   the units that were signed for after the invoice's `deliver_by`, rounded down to the cent.
4. **May one deduction cover several invoices or products?** No. It cites one invoice and one
   ground, so a debit memo with several lines is entered as several deductions with one reference.
5. **What if a retailer repays money that we've since accepted?** The repayment is refused, so cash
   that came in can't be recorded. That can also block a correction: repay 100, enter a receipt that
   supports 25, void the repayment to mend a typo, and only 75 can be entered again. The alternative
   is to record it, and accept that much less.
6. **Which money does a settlement after a filing settle?** What that filing asked for. So the work
   list may ask for a needless filing, or show a missed deadline, rather than hide unfiled money. That
   happens if you write off just the part that reopened, or correct an earlier settlement that's dated
   on or after the filing's day. The alternative is for the analyst to say which it is.
7. **May a filing that's recorded late cover money that opened after its date?** Yes. It keeps the
   amount and the letter of the day that it's recorded, which may not be what was sent. The
   alternative is for the analyst to enter the amount.
8. **Is an invoice's number unique across retailers?** No. So if one retailer is entered under two
   names, an invoice can be entered under both, and its shortage accepted twice. The alternative is
   to refuse a number that any retailer has.
9. **Must a credit's promotion be entered first?** No, so a credit under a mistyped code counts
   against nothing, and the allowance can be accepted as well. The alternative is to refuse it.
10. **Should an admin be kept from acting as someone else?** They aren't: an admin can issue any
    account's token and use it, and the entries then name that account. Preventing that needs a
    sign-in that the admin doesn't hand out.

## Rules that must always hold
1. Every deduction divides exactly into accepted, recovered, written off and open amounts, and none
   of them is negative.
2. The same shortage is never accepted twice, even under different references, and nor is one that
   was already credited. That goes for allowances and late fees too.
3. A promotion supports a deduction only for qualifying units shipped within its dates.
4. Nothing is accepted without evidence, and nothing that the evidence supports is left open,
   whichever of the two was entered first.
5. No repayment or write-off is counted twice, or takes more than is open.
6. All open money is on the work list, with the earliest deadline first.
7. Analysts enter deductions, sales staff enter deals and shipping staff enter receipts. No account
   can do another role's job, and that includes an admin's.

## Other rules
- Deductions on the same ground of an invoice get its support in the order that they were entered.
- Evidence that's entered or voided later changes what's accepted, in either direction. Money that
  reopens keeps its deadline.
- Evidence never changes a repayment or a write-off. Money that was written off counts as money that
  the retailer has had, so a later deduction can't be accepted for it.
- Only open money can be repaid. If a retailer repays what was written off, void the write-off first.
  A repayment of money that was accepted is refused. A repayment needs no filing.
- An invoice's receipts are added together, so until the rest of a split delivery is entered, it counts
  as short. A receipt lists every product on its invoice, and extra units offset nothing.
- A deduction may cite a product that wasn't invoiced or a promotion that isn't entered, and then has
  no support. A credit has to be for an invoiced product. Credit beyond what's owed on its ground
  isn't carried to another.
- A deduction's deadline is its `dispute_by`, or else its date plus the retailer's window, and includes
  that day. A filing can't be dated later, but may be recorded later. The money stays on the work list.
- If more is open than a filing asked for, less what has been repaid or written off since, the
  deduction has to be filed again. Voiding an earlier repayment or write-off and entering it again,
  dated before the filing, doesn't count as one since.
- New terms for a retailer apply to the invoices (late fee) and deductions (window) entered afterward.
- Codes, numbers and references are up to 64 ASCII characters, and ignore case and surrounding spaces.
  Among entries that aren't void, an invoice's number and a promotion's code are unique for a retailer,
  a receipt's reference for an invoice, a deduction's or a credit's for a ground of an invoice, and a
  repayment's or a write-off's for a deduction.
- A name is one line of up to 100 printable characters, and each run of spaces in it is read as one.
  Spaces around it are dropped. A retailer's name is unique, ignoring case.
- An invoice can't be voided while a receipt, credit or deduction of its stands, nor a deduction while
  a repayment or write-off does. Void entries stay in lists, apart from deductions.
- "Today" is in UTC. Something that has happened may be dated a day ahead of that, but not before its
  invoice was shipped or its deduction taken.
- All amounts are in one currency, with two decimal places. An amount is at most 1,000,000,000. An
  invoice or a promotion has up to 1,000 lines, with units, prices and allowances of up to 1,000,000.
- While a promotion that thousands of invoices cite is entered or voided, other writes may wait for up
  to 15 s. One that takes longer (over about 10,000 invoices), or that follows another within a
  minute, may get 503 while others are writing, and has to be sent again at a quiet time.
- The first admin signs in with ADMIN_TOKEN, which no route can revoke. Change the setting instead,
  and revoke account 1's token too if one was issued.
