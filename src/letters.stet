// The facts of a dispute, and the letter that puts them to the retailer.
import json { Json }
import sql { Row }
import ./deductions { Deduction }
import ./division { Parts }
import ./grounds { Ground }
import ./invoices { Invoice }
import ./periods { Period }
import ./support { Support }
import ./values { Code, Day, Money, Total }

pub data CitedReceipt is Row { id: Int, reference: Code, delivered_on: Day, signed_by: Text }
pub data CitedPromotion is Row { id: Int, starts_on: Day, ends_on: Day }
pub data CitedAmount is Row { id: Int, reference: Code, amount: Money }

pub data Facts is Json {
  retailer: Text,
  invoice: Invoice,
  deduction: Deduction,
  support: Support,
  receipts: List<CitedReceipt>,
  promotion: CitedPromotion?,
  credits: List<CitedAmount>,

  // What the retailer has kept of each, or for a billback, what it has used of this invoice.
  earlier_deductions: List<CitedAmount>,
}

// Returns none if nothing is open.
pub fn Facts.letter(self) -> Text? {
  deduction = @deduction
  if deduction.parts.open == 0 { return none }

  var lines = opening(@retailer, deduction, "on invoice {@invoice.number}")
  lines.push(@finding_in_words())
  for credit in @credits {
    lines.push("We have already credited {credit.amount} for this, under {credit.reference}.")
  }

  for earlier in @earlier_deductions {
    lines.push("You have already withheld {earlier.amount} for this, under {earlier.reference}.")
  }

  lines.append(closing(deduction.parts))
  if not @receipts.is_empty() { lines.extend(["", "Delivery receipts:"]) }
  for receipt in @receipts {
    lines.push("- {receipt.reference}, signed by {receipt.signed_by} on {receipt.delivered_on}")
  }

  lines.join("\n")
}

fn opening(retailer: Str, deduction: Deduction, subject: Str) -> List<Text> {
  ground = in_words(deduction.ground)
  [
    "To: {retailer}",
    "Dispute of deduction {deduction.reference} {subject}",
    "",
    "On {deduction.deducted_on} you withheld {deduction.amount} for {ground}.",
  ]
}

fn closing(parts: Parts) -> List<Text> {
  var lines: List<Text> = [""]
  if parts.accepted > 0 { lines.push("We accept {parts.accepted}.") }
  if parts.recovered > 0 { lines.push("You have repaid {parts.recovered}.") }
  if parts.written_off > 0 { lines.push("We are not pursuing {parts.written_off}.") }
  lines.push("Please repay {parts.open}.")
  lines
}

fn in_words(ground: Ground) -> Text {
  match ground {
    :shortage(sku) => "a shortage of {sku}"
    :promotion(code) => "promotion {code}"
    :late_delivery => "late delivery"
  }
}

const no_such_promotion: Str = "We have no record of agreeing that promotion."

fn Facts.finding_in_words(self) -> Text {
  (units, owed) = (@support.units.with_noun("unit", "units"), @support.owed)
  match @support.finding {
    :no_receipt => "We hold no signed delivery receipt that shows this."
    :not_on_invoice => "That product is not on the invoice."
    :delivered_in_full => "Every invoiced unit of that product was signed for."
    :delivered_short => "The signed receipts show {units} missing, worth {owed}."
    :unknown_promotion => no_such_promotion
    :shipped_outside_dates => {
      deal = @promotion else panic("only a promotion that was agreed has dates")
      "It ran from {deal.starts_on} to {deal.ends_on}, and we shipped on {@invoice.shipped_on}."
    }
    :no_qualifying_units => "No unit on the invoice qualifies for it."
    :qualifies => "It covers {units} on the invoice, for an allowance of {owed}."
    :no_delivery_date => "No delivery date was agreed for the invoice."
    :delivered_on_time => "The signed receipts show no invoiced unit arriving late."
    :delivered_late => "The signed receipts show {units} late. At the agreed {@invoice.late_fee_percent}%, the fee is {owed}."
  }
}

// ## Billbacks

// The totals over a billback's invoices.
pub data BillbackSupport is Row {
  invoices: Int,  // Those that have qualifying units.
  units: Int,
  owed: json.AsText<json.RawJson>,  // Many large invoices are owed more than a Money can hold.
  credited: Total,
  withheld: Total,
}

pub data BillbackFacts is Json {
  retailer: Text,
  deduction: Deduction,
  support: BillbackSupport,
  promotion: CitedPromotion?,
  earlier_billbacks: List<CitedAmount>,  // What each has used of these invoices.
}

// Returns none if nothing is open.
pub fn BillbackFacts.letter(self, period: Period) -> Text? {
  (deduction, support) = (@deduction, @support)
  if deduction.parts.open == 0 { return none }

  (from, to) = (period.shipped_from, period.shipped_to)
  var lines = opening(@retailer, deduction, "for shipments from {from} to {to}")
  lines.push(match @promotion {
    some(deal) => "It ran from {deal.starts_on} to {deal.ends_on}."
    none => no_such_promotion
  })

  (units, invoices) = (support.units.with_noun("unit"), support.invoices.with_noun("invoice"))
  lines.extend([
    "It covers {units} on {invoices}, for an allowance of {support.owed.value.text()}.",
    "We have already credited {support.credited} of that allowance.",
    "You have already withheld {support.withheld} of that allowance.",
  ])
  for earlier in @earlier_billbacks {
    lines.push("That includes {earlier.amount} under {earlier.reference}.")
  }

  lines.append(closing(deduction.parts))
  lines.join("\n")
}
