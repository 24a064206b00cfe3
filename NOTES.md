# Notes

## Rules that must always hold
1. Every deduction divides exactly into accepted, recovered, written off and open amounts, and none
   of them is negative.
2. The same shortage is never accepted twice, even under different references, and nor is one that
   was already credited. That goes for allowances and late fees too. Each invoice's allowance is used
   at most once, across credits, deductions and billbacks, even if they're entered at the same moment.
3. A promotion supports a deduction only for qualifying units shipped within its dates. For a
   billback, they have to be shipped within its period too.
4. Nothing is accepted without evidence, and nothing that the evidence supports is left open,
   whichever of the two was entered first.
5. No repayment or write-off is counted twice, even when requests arrive at the same moment. No
   repayment takes more than the retailer still holds, or takes accepted money unless the analyst said
   so. No write-off takes more than is open.
6. All open money is on the work list, with the earliest deadline first. None of it shows as filed
   unless a filing asked for it.
7. Analysts enter deductions, sales staff enter deals and shipping staff enter receipts. No account
   can do another role's job, and that includes an admin's. But an admin hands out every token, so
   they could use another account's, and the entries would then name that account.
8. A billback is a deduction, so all of these rules hold for it too.
9. The repayments that are recorded for a memo's cheque add up to exactly the amount that was sent.
   While any of them stands, the standing repayments with its reference on that memo's lines add up to
   no more than that. A request that's refused records nothing.

## Other rules
- A deduction cites one ground, and one invoice unless it's a billback. So a debit memo with several
  lines is entered as several deductions with one reference.
- A promoted unit that never arrived earns no allowance, since the retailer may withhold its whole
  price as a shortage. With no receipt yet, every shipped unit counts.
- Late delivery supports the retailer's agreed percentage of the value of the units that were signed
  for after the invoice's `deliver_by`, rounded down to the cent.
- A credit counts even if it was issued after the deduction. So a credit memo that only clears an
  accepted deduction in the books must not be entered as a credit.
- Deductions on the same ground of an invoice get its support in the order that they were entered,
  and that includes the billbacks that cover the invoice.
- A billback's period includes both days, and can't end before it starts or after the billback was
  taken. It covers the retailer's invoices that were shipped then and aren't void, whenever they're
  entered. Each is owed its allowance less its own credits, and an excess on one takes nothing from
  another.
- A billback uses what's left on its invoices, earliest shipped first and then in the order entered,
  until it has used its amount less repayments. It's accepted for what was left on them, up to its
  amount less repayments and write-offs.
- A billback's letter counts an invoice's credits first and then earlier deductions, and only up to
  that invoice's allowance. It names each earlier billback for the same promotion that used any of its
  invoices, with what was used on those. So does the dispute of a later deduction on one invoice.
- Evidence that's entered or voided later changes what's accepted, in either direction. Money that
  reopens keeps its deadline.
- Evidence never changes a repayment or a write-off. Money that was written off counts as money that
  the retailer has had, so a later deduction can't be accepted for it.
- Support that a repayment frees goes to the later deductions on its ground, until it's voided.
- If a retailer repays what was written off, void the write-off first. A repayment needs no filing.
- A memo's lines are a retailer's deductions and billbacks under one reference that aren't void. A cheque
  for it goes to them in the order that they were entered, and each takes up to its open money.
- A cheque is refused for a memo while any of its lines has a repayment with that reference that isn't
  void, however that was entered. The same cheque may pay other memos.
- A single repayment that would take a memo past its cheque is refused for that, even if it's also a
  repeat on its line or more than is open. A cheque that an older version saved has no total to check.
- A cheque's date is tested only against the lines that would get money. A repeat is refused first, then
  a bad date, and then an amount that's more than is open.
- A write-off with `"include_accepted": true` is refused, and one with false is like any other.
- An invoice's receipts are added together, so until the rest of a split delivery is entered, it counts
  as short. A receipt lists every product on its invoice, and extra units offset nothing.
- A deduction may cite a product that wasn't invoiced or a promotion that isn't entered, and then has
  no support. Credit beyond what's owed on its ground isn't carried to another.
- A new credit for a shortage has to be for an invoiced product. One for a promotion needs the
  invoice's retailer to have that code on a promotion that isn't void, whatever its dates and products.
- A promotion that has credits may be voided. A saved credit whose code has no promotion stays, and
  counts once that code is entered.
- A deduction's deadline is its `dispute_by`, or else its date plus the retailer's window, and includes
  that day. A filing can't be dated later, but may be recorded later. The money stays on the work list.
- If more is open than a filing asked for, less each standing repayment or write-off that was recorded
  after it, the deduction has to be filed again. Their dates play no part.
- A settlement after a filing settles what that filing asked for. So the work list may ask for a
  needless filing, or show a missed deadline, but doesn't hide unfiled money.
- A filing keeps the amount and the letter of the day that it's recorded. If that's late, it may
  cover money that opened after its date, and differ from what was sent.
- New terms for a retailer apply to the invoices (late fee) and deductions (window) entered afterward.
- Codes, numbers and references are up to 64 ASCII characters, and ignore case and surrounding spaces.
  Among entries that aren't void, an invoice's number is unique across all retailers. A promotion's
  code is unique for a retailer, a receipt's reference for an invoice, a deduction's or a credit's for
  a ground of an invoice, a billback's for a retailer, code and period, and a repayment's or a
  write-off's for a deduction.
- The refusal of an invoice's number names each retailer that has it. Invoices that were saved with
  one number under several retailers go on working as separate shipments, so each can have the same
  shortage accepted. Their number can't be entered again until all of them are void.
- A name is one line of up to 100 printable characters, and each run of spaces in it is read as one.
  Spaces around it are dropped. A retailer's name is unique, ignoring case.
- An invoice can't be voided while a receipt, credit or deduction of its stands, nor a deduction while
  a repayment or write-off does. A billback doesn't stop an invoice from being voided. Void entries
  stay in lists, apart from deductions.
- "Today" is in UTC. Something that has happened may be dated a day ahead of that, but not before its
  invoice was shipped or its deduction taken.
- All amounts are in one currency, with two decimal places. An amount is at most 1,000,000,000. An
  invoice or a promotion has up to 1,000 lines, with units, prices and allowances of up to 1,000,000.
- While a promotion that thousands of invoices cite is entered or voided, other writes may wait for up
  to 15 s. One that takes longer (over about 10,000 invoices), or that follows another within a
  minute, may get 503 while others are writing, and has to be sent again at a quiet time. The same goes
  for entering, repaying or voiding a billback over that many invoices, and for a cheque for that many
  lines of a memo. Each has two minutes in all.
- Billbacks for one promotion get slow as their number times their invoices' number grows. With 400
  invoices under 400 billbacks, entering or voiding an invoice, a receipt, a credit or a billback has
  to take under 10 s, and takes about 1 s. It takes 3 s with 1,000 of each, and reaches 10 s at about
  2,000 of each, or 10,000 invoices under 400. Past about 3,000 of each, shipping's work and credits
  may get 503, since they have 30 s.
- The first admin signs in with ADMIN_TOKEN, which no route can revoke. Change the setting instead,
  and revoke account 1's token too if one was issued.
