# Notes

## Open questions for the owner
The spec is silent on these. Each says what the program does today.

1. **Does a promoted unit that never arrived earn the allowance?** No. The retailer may already
   withhold its whole price as a shortage. With no receipt yet, every shipped unit counts.
2. **Does a credit count if it was issued after the deduction?** Yes, since the retailer would
   otherwise have the money twice. So a credit memo that only clears an accepted deduction in the
   books must not be entered as a credit.
3. **What supports a deduction for late delivery?** The retailer's agreed percentage of the value of
   the units that were signed for after the invoice's `deliver_by`, rounded down to the cent.
4. **May one deduction cover several invoices or products?** No. It cites one invoice and one
   ground, so a debit memo with several lines is entered as several deductions with one reference.

## Rules that must always hold
1. Every deduction divides exactly into accepted, recovered, written off and open amounts, and none
   of them is negative.
2. The same shortage is never accepted twice, even under different references, and nor is one that
   was already credited. That goes for allowances and late fees too.
3. A promotion supports a deduction only for qualifying units shipped within its dates.
4. Nothing is accepted without evidence, and nothing that the evidence supports is left open,
   whichever of the two was entered first.
5. No repayment or write-off is counted twice, or takes more than is open.
6. All open money is on the work list, with the earliest deadline first.
7. Analysts enter deductions, sales staff enter deals and shipping staff enter receipts. Nobody can
   do another's job, so nobody can both enter a deduction and the deal or receipt that excuses it.
