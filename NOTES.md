# Notes

## Rules that must always hold
1. Every deduction divides exactly into accepted, recovered, written off and open amounts, and none
   of them is negative.
2. The same shortage is never accepted twice, even under different references, and nor is one that
   was already credited. That goes for allowances and late fees too. Each invoice's allowance is used
   at most once, across credits, deductions and billbacks, even if they're entered at the same moment.
3. A promotion supports a deduction only for qualifying units shipped within its dates. For a
   billback, they have to be shipped within its period too.
4. Nothing is accepted without evidence, and nothing that the evidence supports is left open,
   whichever of the two was entered first.
5. No repayment or write-off is counted twice, even when requests arrive at the same moment. No
   repayment takes more than the retailer still holds, or takes accepted money unless the analyst said
   so. No write-off takes more than is open.
6. All open money is on the work list, with the earliest deadline first. None of it shows as filed
   unless a filing asked for it.
7. Analysts enter deductions, sales staff enter deals and shipping staff enter receipts. No account
   can do another role's job, and that includes an admin's. But an admin hands out every token, so
   they could use another account's, and the entries would then name that account.
8. A billback is a deduction, so all of these rules hold for it too.
9. The repayments that are recorded for a memo's cheque add up to exactly the amount that was sent.
   While any of them stands, the standing repayments with its reference on that memo's lines add up to
   no more than that. A request that's refused records nothing.

## Other rules
These are the ones that neither SPEC.md nor README.md gives.

### Evidence
- An invoice's receipts are added together. Each lists every product on its invoice, and extra units
  offset nothing. With no receipt yet, every shipped unit counts toward an allowance.
- A deduction may cite a product that wasn't invoiced or a promotion that isn't entered, and then has
  no support.
- Evidence that's entered or voided later changes what's accepted, in either direction, but never a
  repayment or a write-off. Money that reopens keeps its deadline.

### Credits
- Credit beyond what's owed on its ground isn't carried to another ground or invoice.
- A new credit for a shortage has to be for an invoiced product. The promotion that a new credit needs
  may have any dates and products.
- A promotion that has credits may be voided. A credit whose code has no promotion counts once that
  code is entered.

### Billbacks
- A billback's period includes both days, and can't end before it starts or after the billback was
  taken. It covers invoices that are entered after it too, and uses those of one day in the order that
  they were entered.
- Its letter counts an invoice's credits first and then earlier deductions, and only up to that
  invoice's allowance. It names each earlier billback for the same promotion that used any of its
  invoices, with what was used on those. So does the letter of a later deduction on one invoice.

### Settlements
- Support that a repayment frees goes to the later deductions on its ground, until it's voided.
- If a retailer repays what was written off, void the write-off first. A repayment needs no filing.
- A write-off with `"include_accepted": true` is refused, and one with false is like any other.
- A single repayment that would take a memo past its cheque is refused for that, even if it's also a
  repeat on its line or more than is open. A bad date is refused first.

### Deadlines and filings
- A deduction's deadline is its `dispute_by`, or else its date plus the retailer's window, and includes
  that day. A filing can't be dated later, but may be recorded later. The money stays on the work list.
- A deduction is filed while no more is open than one of its filings asked for, less the standing
  settlements that count against that filing.
- A filing keeps its amount and its letter, whatever changes afterward.

### Entries
- Codes, numbers and references are up to 64 ASCII characters, and ignore case and surrounding spaces.
  Among entries that aren't void, an invoice's number is unique across all retailers. A receipt's
  reference is unique for an invoice, a deduction's or a credit's for a ground of an invoice, a
  billback's for a retailer, code and period, and a repayment's or a write-off's for a deduction.
- The refusal of an invoice's number names each retailer that has it. If an older version saved one
  number under several retailers, each of those invoices can have the same shortage accepted, and the
  number can't be entered again until all of them are void.
- A name is one line of up to 100 printable characters, and each run of spaces in it is read as one.
  Spaces around it are dropped. A retailer's name is unique, ignoring case.
- A billback doesn't stop an invoice from being voided. Void entries stay in lists, apart from
  deductions.
- "Today" is in UTC. Something that has happened may be dated a day ahead of that, but not before its
  invoice was shipped or its deduction taken.
- All amounts are in one currency, with two decimal places. An amount is at most 1,000,000,000. An
  invoice or a promotion has up to 1,000 lines, with units, prices and allowances per unit of up to
  1,000,000. A note has up to 2,000 characters.
