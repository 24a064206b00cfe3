// Sales staff enter the deals that they agreed: an allowance on each unit of some products.
import error
import json { Json }
import sql { Row }
import server/db { Page, Tx }
import server/http { Created, SignedIn }
import server/row_ids { Id }
import server/verbs { Verbs }
import ./access { Promotions, Sales }
import ./assessment
import ./entries { Audit, Paging, are_distinct, require_that }
import ./retailers
import ./values { Code, Day, Price, max_lines }

pub fn add_routes(edit router: http.Router<Text>) {
  router.read("GET /promotions", list_promotions)
  router.query("GET /promotions/:id", show_promotion)

  // These reassess every invoice that cites the promotion, and may need several tries.
  router.with(http.Options { time_limit: 2m }, patient => {
    patient.change("POST /promotions", add_promotion)
    patient.change("POST /promotions/:id/void", void_promotion)
  })
}

data Line is Json, Row { sku: Code, allowance_per_unit: Price }

data Promotion {
  id: Id<Promotions>,
  retailer_id: Int,
  code: Code,
  starts_on: Day,
  ends_on: Day,
  lines: List<Line>? = none,  // A list of promotions leaves these out.
  audit: Audit,
}

Promotion is Json
Promotion is Row { skip lines }
Promotion is row_ids.Searchable { skip lines }

fn find(edit tx: Tx, id: Int) -> Promotion {
  error.found(tx.find<Promotion>(access.promotions(), id))
}

// Whether the retailer has a promotion with this code that isn't void.
pub fn is_agreed(edit tx: Tx, retailer_id: Int, code: Code) -> Bool {
  standing = tx.one<Int>("""
    select id from {access.promotions()}
    where retailer_id = {retailer_id} and code = {code} and voided_at is null
    """)
  standing is not none
}

type Lines = List<Line>
  where 1 <= it.size <= max_lines and are_distinct(it.map(line => line.sku)),
    "must list 1 to 1000 products, each once"

data NewPromotion is Json {
  retailer_id: Int,
  code: Code,
  starts_on: Day,
  ends_on: Day,
  lines: Lines,
}

data LineRow is Row { promotion_id: Int, line: Line }

fn add_promotion(sales: Sales, edit tx: Tx, new: NewPromotion) -> Created<Promotion> {
  retailer = retailers.find(edit tx, new.retailer_id)
  require_that(new.ends_on >= new.starts_on, "ends_on", "can't be before starts_on")

  added = tx.execute_one<Int>("""
    insert into {access.promotions_for(sales)} (retailer_id, code, starts_on, ends_on, entered_by)
    values ({retailer.id}, {new.code}, {new.starts_on}, {new.ends_on}, {sales.id})
    on conflict do nothing returning id
    """)
  id = added else fail error.conflict("That promotion is already entered.", code: "duplicate")

  rows = new.lines.map(line => LineRow { promotion_id: id, line })
  _ = tx.insert_all(access.promotion_lines_for(sales), rows)
  assessment.reassess_promotion(edit tx, new.retailer_id, new.code)
  Created(with_lines(edit tx, id))
}

fn with_lines(edit tx: Tx, id: Int) -> Promotion {
  promotion = find(edit tx, id)
  lines =
    tx.all<Line>("select * from {access.promotion_lines()} where promotion_id = {id} order by sku")
  Promotion { ..promotion, lines }
}

data Filter is http.Query { retailer_id: Int?, code: Code? }

fn list_promotions(_: SignedIn<Text>, filter: Filter, paging: Paging) -> Page<Promotion> {
  var rows = access.promotions()
  if filter.retailer_id is some(id) { rows = rows.where("retailer_id = {id}") }
  if filter.code is some(code) { rows = rows.where("code = {code}") }
  db.page<Promotion>(rows, "id", paging.page())
}

fn show_promotion(_: SignedIn<Text>, edit tx: Tx, id: Int) -> Promotion { with_lines(edit tx, id) }

fn void_promotion(sales: Sales, edit tx: Tx, id: Int) {
  void = entries.voided<Promotions>(sales.id)
  tx.must_change("update {access.promotions_for(sales)} set {void} where id = {id}")
  promotion = find(edit tx, id)
  assessment.reassess_promotion(edit tx, promotion.retailer_id, promotion.code)
}
