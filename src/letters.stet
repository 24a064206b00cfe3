// The facts of a dispute, and the letter that puts them to the retailer.
import json { Json }
import sql { Row }
import ./deductions { Deduction }
import ./invoices { Invoice }
import ./support { Support }
import ./values { Code, Day, Money }

pub data CitedReceipt is Row { id: Int, reference: Code, delivered_on: Day, signed_by: Text }
pub data CitedPromotion is Row { id: Int, starts_on: Day, ends_on: Day }
pub data CitedAmount { id: Int, reference: Code, amount: Money }

pub data Facts is Json {
  retailer: Text,
  invoice: Invoice,
  deduction: Deduction,
  support: Support,
  receipts: List<CitedReceipt>,
  promotion: CitedPromotion?,
  credits: List<CitedAmount>,
  earlier_deductions: List<CitedAmount>,  // What the retailer has kept of each.
}

// Returns none if nothing is open.
pub fn Facts.letter(self) -> Text? {
  (deduction, parts) = (@deduction, @deduction.parts)
  if parts.open == 0 { return none }

  var lines: List<Text> = [
    "To: {@retailer}",
    "Dispute of deduction {deduction.reference} on invoice {@invoice.number}",
    "",
    "On {deduction.deducted_on} you withheld {deduction.amount} for {@ground_in_words()}.",
    @finding_in_words(),
  ]

  for credit in @credits {
    lines.push("We have already credited {credit.amount} for this, under {credit.reference}.")
  }

  for earlier in @earlier_deductions {
    lines.push("You have already withheld {earlier.amount} for this, under {earlier.reference}.")
  }

  lines.push("")
  if parts.accepted > 0 { lines.push("We accept {parts.accepted}.") }
  if parts.recovered > 0 { lines.push("You have repaid {parts.recovered}.") }
  if parts.written_off > 0 { lines.push("We are not pursuing {parts.written_off}.") }
  lines.push("Please repay {parts.open}.")

  if not @receipts.is_empty() { lines.extend(["", "Delivery receipts:"]) }
  for receipt in @receipts {
    lines.push("- {receipt.reference}, signed by {receipt.signed_by} on {receipt.delivered_on}")
  }

  lines.join("\n")
}

fn Facts.ground_in_words(self) -> Text {
  match @deduction.ground {
    :shortage(sku) => "a shortage of {sku}"
    :promotion(code) => "promotion {code}"
    :late_delivery => "late delivery"
  }
}

fn Facts.finding_in_words(self) -> Text {
  (units, owed) = (@support.units.with_noun("unit", "units"), @support.owed)
  match @support.finding {
    :no_receipt => "We hold no signed delivery receipt that shows this."
    :not_on_invoice => "That product is not on the invoice."
    :delivered_in_full => "Every invoiced unit of that product was signed for."
    :delivered_short => "The signed receipts show {units} missing, worth {owed}."
    :unknown_promotion => "We have no record of agreeing that promotion."
    :shipped_outside_dates => {
      deal = @promotion else panic("only a promotion that was agreed has dates")
      "It ran from {deal.starts_on} to {deal.ends_on}, and we shipped on {@invoice.shipped_on}."
    }
    :no_qualifying_units => "No unit on the invoice qualifies for it."
    :qualifies => "It covers {units} on the invoice, for an allowance of {owed}."
    :no_delivery_date => "No delivery date was agreed for the invoice."
    :delivered_on_time => "The signed receipts show no invoiced unit arriving late."
    :delivered_late => "The signed receipts show {units} late. At the agreed {@invoice.late_fee_percent}%, the fee is {owed}."
  }
}
