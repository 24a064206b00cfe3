// Ranks the open money by its deadline for challenge.
import json { Json }
import sql { Row }
import time { Date }
import server/db { Page, Tx }
import server/http { SignedIn }
import server/verbs { Verbs }
import ./access
import ./entries { Paging }
import ./grounds { Ground }
import ./values { Code, Total }

pub fn add_routes(edit router: http.Router<Text>) { router.query("GET /work-list", list_work) }

pub type Stage = to_file | filed | missed_deadline
pub Stage is Json
pub Stage is Row

pub data Work is Json, Row {
  deduction_id: Int,
  retailer_id: Int,
  retailer: Text,
  invoice_number: Code?,  // A billback has none.
  reference: Code,
  ground: Ground,
  open: Total,
  dispute_by: Date,
  days_left: Int,  // It's 0 on the last day, and negative after that.
  stage: Stage,
}

// Every deduction that has money open. It's filed if a filing asked for all of that money, on top
// of each settlement that was recorded after it, whatever its date: nothing tells a correction from
// a new payment. For the oldest filings, which those are was worked out from the clock, so they
// count for no less than the rise in the settled parts.
//
// Postgres can't tell how many rows a `coalesce` matches. With a filter or a join on one, it reads
// every invoice to show a page of one retailer's work.
fn open_work(today: Date, retailer_id: Int? = none) -> sql.Rows<Work> {
  """
    select deduction.id as deduction_id,
      coalesce(invoice.retailer_id, deduction.retailer_id) as retailer_id,
      (select name from {access.retailers()}
        where retailer.id = coalesce(invoice.retailer_id, deduction.retailer_id)) as retailer,
      invoice.number as invoice_number, reference, reason, sku, promotion_code, open, dispute_by,
      dispute_by - {today}::date as days_left,
      case
        when exists (
          select 1 from {access.filings()}
          where filing.deduction_id = deduction.id and filing.voided_at is null
            and filing.amount >= deduction.open + greatest(
              deduction.recovered + deduction.written_off
                - filing.recovered_before - filing.written_off_before,
              (select coalesce(sum(settlement.amount), 0) from {access.settlements()}
                where settlement.deduction_id = deduction.id and settlement.voided_at is null
                  and settlement.id > filing.last_settlement_id)))
          then 'filed'
        when dispute_by < {today}::date then 'missed_deadline'
        else 'to_file'
      end as stage
    from {access.deductions()} left join {access.invoices()} on invoice.id = invoice_id
    where open > 0 and deduction.voided_at is null
      and ({retailer_id}::bigint is null
        or {retailer_id} in (invoice.retailer_id, deduction.retailer_id))
    """
}

pub fn is_filed(edit tx: Tx, deduction_id: Int) -> Bool {
  rows = open_work(entries.today(edit tx)).where("deduction_id = {deduction_id}")
  tx.one<Work>("select * from {rows}") is some(work) and work.stage == :filed
}

data Filter is http.Query { retailer_id: Int?, stage: Stage? }

// Neither sort key ever changes, so paging misses nothing while others are working.
fn list_work(_: SignedIn<Text>, edit tx: Tx, filter: Filter, paging: Paging) -> Page<Work> {
  var rows = open_work(entries.today(edit tx), filter.retailer_id)
  if filter.stage is some(stage) { rows = rows.where("stage = {stage}") }
  tx.page<Work>(rows, "dispute_by, deduction_id", paging.page())
}
