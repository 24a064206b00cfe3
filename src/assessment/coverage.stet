// Keeps an allowance saved for just the invoices that a billback covers, as billbacks and invoices
// are entered and voided.
part of assessment

// Adds an allowance for each pair of a billback and an invoice that's chosen, if the one covers the
// other and there's none yet. Returns their invoices.
fn add_allowances(edit tx: Tx, chosen: sql.Fragment<Allowance>) -> List<Int> {
  tx.execute_all<Int>("""
    insert into {access.allowances_to_reassess()} (invoice_id, promotion_code, retailer_id, shipped_on)
    select invoice.id, promotion_code, invoice.retailer_id, shipped_on
    from {access.deductions()} join {access.invoices()} on invoice.retailer_id = deduction.retailer_id
    where {chosen} and shipped_on between shipped_from and shipped_to
      and deduction.voided_at is null and invoice.voided_at is null
    on conflict do nothing returning invoice_id
    """)
}

pub fn add_billback(edit tx: Tx, id: Int, period: Period) {
  // No other billback covers the new allowances, so they can only disturb this one.
  added = add_allowances(edit tx, "deduction.id = {id}")
  reassess_without_spreading(edit tx, added, period.promotion_code)
  spread(edit tx, period)
}

pub fn add_invoice(edit tx: Tx, id: Int) {
  if not add_allowances(edit tx, "invoice.id = {id}").is_empty() { reassess(edit tx, [id]) }
}

pub fn remove_billback(edit tx: Tx, id: Int, period: Period) {
  Period { retailer_id, promotion_code: code, .. } = period
  freed = tx.execute_all<Int>(
    "delete from {access.shares_to_reassess()} where billback_id = {id} returning invoice_id"
  )
  tx.execute("""
    delete from {access.allowances_to_reassess()}
    where promotion_code = {code} and retailer_id = {retailer_id}
      and not exists (
        select 1 from {access.deductions()}
        where deduction.retailer_id = allowance.retailer_id and deduction.promotion_code = {code}
          and voided_at is null and allowance.shipped_on between shipped_from and shipped_to)
    """)
  reassess(edit tx, freed, code)
}

pub fn remove_invoice(edit tx: Tx, id: Int) {
  tx.execute("delete from {access.allowances_to_reassess()} where invoice_id = {id}")
  users = tx.execute_all<Int>(
    "delete from {access.shares_to_reassess()} where invoice_id = {id} returning billback_id"
  )
  if users.is_empty() { return }

  // An invoice that still has deductions is refused at the commit. That has to be for having them,
  // and not for how they're divided.
  reassess(edit tx, [id])
  disturbed = tx.all<Period>("select * from {billbacks()} where id = any({users})")
  reassess_billbacks(edit tx, disturbed)
}
