// Sales staff enter each retailer, with the terms that were agreed with it.
import error
import json { Json }
import sql { Row }
import server/db { Tx }
import server/http { Created }
import server/row_ids { Id }
import server/verbs { Verbs }
import ./access { Retailers, Sales }
import ./values { FeeRate, Name, WindowDays }

pub fn add_routes(edit router: http.Router<Text>) { router.change("POST /retailers", add_retailer) }

pub data Retailer is Json, Row {
  id: Id<Retailers>,
  name: Text,
  dispute_window_days: WindowDays,
  late_fee_percent: FeeRate,
}

pub fn find(edit tx: Tx, id: Int) -> Retailer {
  error.found(tx.find<Retailer>(access.retailers(), id))
}

data NewRetailer is Json {
  name: Name,
  dispute_window_days: WindowDays,
  late_fee_percent: FeeRate = 0,
}

fn add_retailer(sales: Sales, edit tx: Tx, new: NewRetailer) -> Created<Retailer> {
  Created(
    tx.execute_one<Retailer>("""
      insert into {access.retailers_for(sales)} (name, dispute_window_days, late_fee_percent)
      values ({new.name}, {new.dispute_window_days}, {new.late_fee_percent})
      on conflict do nothing returning *
      """)
      else fail error.conflict("A retailer already has that name.", code: "duplicate")
  )
}
