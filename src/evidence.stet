// Loads the invoices, receipts and promotions that deductions are tested against. Void entries
// aren't evidence.
import sql { Row }
import server/db { Tx }
import ./access
import ./grounds { Ground }
import ./support { Arrival, Deal, Item, Shipment, Support }
import ./values { Code, Day, FeeRate, Price, Units }

// Retailers choose their own promotion codes, so two of them may use the same one.
data DealKey { retailer_id: Int, code: Code }
data Invoiced { retailer_id: Int, shipment: Shipment }

pub type Evidence { invoices: Map<Int, Invoiced>, deals: Map<DealKey, Deal> }

// A request is stopped if it takes long over one statement's rows. So receipts are added up in the
// database, and each promotion's lines are fetched by themselves.
pub fn load(edit tx: Tx, invoice_ids: [Int], grounds: [Ground]) -> Evidence {
  codes = Set.of(grounds.filter_map(ground => ground.stand_in().promotion_code))
  Evidence {
    invoices: load_invoices(edit tx, invoice_ids),
    deals: load_deals(edit tx, invoice_ids, codes.keys()),
  }
}

fn Evidence.invoice(self, id: Int) -> read Invoiced {
  @invoices.get(id) else panic("that invoice was loaded")
}

pub fn Evidence.shipped_on(self, invoice_id: Int) -> Day {
  @invoice(invoice_id).shipment.shipped_on
}

pub fn Evidence.support_for(self, invoice_id: Int, ground: Ground) -> Support {
  invoice = @invoice(invoice_id)
  match ground {
    :shortage(sku) => support.for_shortage(invoice.shipment, sku)
    :promotion(code) => {
      deal = @deals.get(DealKey { retailer_id: invoice.retailer_id, code })
      support.for_promotion(invoice.shipment, deal)
    }
    :late_delivery => support.for_late_delivery(invoice.shipment)
  }
}

data InvoiceRow is Row {
  id: Int,
  retailer_id: Int,
  shipped_on: Day,
  deliver_by: Day?,
  late_fee_percent: FeeRate,
}

data ItemRow is Row { invoice_id: Int, sku: Code, units: Units, unit_price: Price }
data ArrivalRow is Row { invoice_id: Int, sku: Code, delivered_on: Day, units: Size }

fn load_invoices(edit tx: Tx, ids: [Int]) -> Map<Int, Invoiced> {
  // A product has one arrival for the receipts that were on time, and one for those that were late.
  var arrivals = Map<(Int, Code), List<Arrival>>()
  for row in tx.all<ArrivalRow>("""
    select invoice_id, sku, max(delivered_on) as delivered_on, sum(units) as units
    from {access.receipts()}
      join {access.receipt_lines()} on receipt_id = receipt.id
      join {access.invoices()} on invoice.id = invoice_id
    where invoice_id = any({ids}) and receipt.voided_at is null
    group by invoice_id, sku, delivered_on > deliver_by
    """) {
    arrival = Arrival { delivered_on: row.delivered_on, units: row.units }
    arrivals.get_or_insert((row.invoice_id, row.sku), []).push(arrival)
  }

  var items = Map<Int, List<Item>>()
  for row in tx.all<ItemRow>(
    "select * from {access.invoice_lines()} where invoice_id = any({ids})"
  ) {
    items.get_or_insert(row.invoice_id, []).push(Item {
      sku: row.sku,
      units: row.units,
      unit_price: row.unit_price,
      arrivals: arrivals.swap_remove((row.invoice_id, row.sku)) else [],
    })
  }

  var invoices = Map<Int, Invoiced>()
  for row in tx.all<InvoiceRow>("select * from {access.invoices()} where id = any({ids})") {
    shipment = Shipment {
      shipped_on: row.shipped_on,
      deliver_by: row.deliver_by,
      late_fee_percent: row.late_fee_percent,
      items: items.swap_remove(row.id) else panic("an invoice has a line"),
    }

    invoices[row.id] = Invoiced { retailer_id: row.retailer_id, shipment }
  }

  invoices
}

data DealRow is Row { id: Int, retailer_id: Int, code: Code, starts_on: Day, ends_on: Day }
data RateRow is Row { sku: Code, allowance_per_unit: Price }

fn load_deals(edit tx: Tx, invoice_ids: [Int], codes: [Code]) -> Map<DealKey, Deal> {
  cited = tx.all<DealRow>("""
    select * from {access.promotions()}
    where voided_at is null and code = any({codes}) and retailer_id in (
      select invoice.retailer_id from {access.invoices()} where invoice.id = any({invoice_ids}))
    """)

  var deals = Map<DealKey, Deal>()
  for row in cited {
    lines =
      tx.all<RateRow>("select * from {access.promotion_lines()} where promotion_id = {row.id}")
    deals[DealKey { retailer_id: row.retailer_id, code: row.code }] = Deal {
      starts_on: row.starts_on,
      ends_on: row.ends_on,
      rates: Map.of(lines, line => (line.sku, line.allowance_per_unit)),
    }
  }

  deals
}
