// What a deduction is for. Two on one invoice with the same ground are after the same money.
import json { Json }
import sql { Row }
import ./values { Code }

pub type Ground = shortage(Code) | promotion(Code) | late_delivery

pub type Reason = shortage | promotion | late_delivery
pub Reason is Json
pub Reason is Row

// A ground as JSON and the tables have it.
pub data Fields is Json, Row { reason: Reason, sku: Code? = none, promotion_code: Code? = none }

pub Ground is StandIn {
  is_lossless = true
  rejection = "needs a sku for a shortage, a promotion_code for a promotion, and otherwise neither"

  fn stand_in(self) -> Fields {
    match self {
      :shortage(sku) => Fields { reason: :shortage, sku }
      :promotion(code) => Fields { reason: :promotion, promotion_code: code }
      :late_delivery => Fields { reason: :late_delivery }
    }
  }

  fn from_stand_in(take fields: Fields) -> Ground? {
    match (fields.reason, fields.sku, fields.promotion_code) {
      (:shortage, some(sku), none) => :shortage(sku)
      (:promotion, none, some(code)) => :promotion(code)
      (:late_delivery, none, none) => :late_delivery
      else => none
    }
  }
}
