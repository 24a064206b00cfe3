// What a billback covers, and what a change to its invoices can disturb.
import sql { Row }
import ./values { Code, Day }

// Some days of a retailer's shipments, under one promotion's code.
pub data Period is Row {
  retailer_id: Int,
  promotion_code: Code,
  shipped_from: Day,
  shipped_to: Day,
}

pub fn Period.meets(self, other: Period) -> Bool {
  @shipped_from <= other.shipped_to and other.shipped_from <= @shipped_to
}

pub fn Period.extend_to(edit self, other: Period) {
  @shipped_from = min(@shipped_from, other.shipped_from)
  @shipped_to = max(@shipped_to, other.shipped_to)
}
