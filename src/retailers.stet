// Sales staff enter each retailer, with the terms that were agreed with it.
import error
import json { Json }
import sql { Row }
import server/db { Page, Tx }
import server/http { Created, SignedIn }
import server/row_ids { Id }
import server/verbs { Verbs }
import ./access { Retailers, Sales }
import ./entries { Paging }
import ./values { FeeRate, Name, WindowDays }

pub fn add_routes(edit router: http.Router<Text>) {
  router.change("POST /retailers", add_retailer)
  router.read("GET /retailers", list_retailers)
  router.query("GET /retailers/:id", show_retailer)
  router.change("PUT /retailers/:id", change_terms)
}

pub data Retailer is Json, Row {
  id: Id<Retailers>,
  name: Text,
  dispute_window_days: WindowDays,
  late_fee_percent: FeeRate,
}

pub fn find(edit tx: Tx, id: Int) -> Retailer {
  error.found(tx.find<Retailer>(access.retailers(), id))
}

data Terms { name: Name, dispute_window_days: WindowDays, late_fee_percent: FeeRate? }

// A null is refused, since it could mean no fee or no change.
Terms is Json { null_is_none = false }

fn add_retailer(sales: Sales, edit tx: Tx, new: Terms) -> Created<Retailer> {
  Created(
    tx.execute_one<Retailer>("""
      insert into {access.retailers_for(sales)} (name, dispute_window_days, late_fee_percent)
      values ({new.name}, {new.dispute_window_days}, {new.late_fee_percent else 0})
      on conflict do nothing returning *
      """)
      else fail error.conflict("A retailer already has that name.", code: "duplicate")
  )
}

fn list_retailers(_: SignedIn<Text>, paging: Paging) -> Page<Retailer> {
  db.page<Retailer>(access.retailers(), "id", paging.page())
}

fn show_retailer(_: SignedIn<Text>, edit tx: Tx, id: Int) -> Retailer { find(edit tx, id) }

// Invoices keep the late fee, and deductions the deadline, that they were entered with.
fn change_terms(sales: Sales, edit tx: Tx, id: Int, new: Terms) -> Retailer {
  error.found(tx.execute_one<Retailer>("""
    update {access.retailers_for(sales)}
    set name = {new.name}, dispute_window_days = {new.dispute_window_days},
      late_fee_percent = coalesce({new.late_fee_percent}, late_fee_percent)
    where id = {id} returning *
    """))
}
