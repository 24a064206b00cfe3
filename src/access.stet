// Who is calling, and which tables they may write. All accounts work for one supplier and may read
// everything. A statement takes each table from one of these functions, so a handler can't write
// to a table unless it has a caller of the right role.

import error
import json { Json }
import keys
import sql { Row, Rows, Writable }
import server/auth
import server/http { SignedIn, Staff }
import server/row_ids { Id }
import server/tables
import server/verbs { NoDatabase }

// ## Callers

// The library knows a role by its number, and takes the last for `Staff`. The others aren't ranks.
pub type Role = analyst | sales | shipping | admin
pub Role is Json
pub Role is Row

// The first migration adds this account.
const admin_id: Str = "1"

data TokenOwner is Row { id: Int, role: Role }

// The first admin's token is a setting. Every other is stored, as its hash.
pub fn sign_in(request: http.SignInRequest, admin_token: keys.Key) -> auth.SignIn<Text> {
  proof = auth.verify_key("ADMIN_TOKEN", request.bearer(), admin_token) catch e {
    return auth.key_unavailable(e)
  }

  if proof is not none {
    return auth.by_proof_lookup(proof, _ => :found(copy admin_id, Int(Role.admin)))
  }

  auth.by_hash(request.bearer(), hash => {
    owner = Accounts.whole().find_by_token<TokenOwner>("token_hash", hash) else return :unknown
    :found("{owner.id}", Int(owner.role))
  })
}

// Returns the caller's account, or fails with 403 unless they have exactly this role.
fn account_with(role: Role, caller: SignedIn<Text>) -> Int {
  claim succeeds == (caller.role == Int(role))

  if caller.role != Int(role) { fail error.forbidden("This is for the {role} role.") }
  caller.id.to_int() else panic("sign_in gives each caller a number")
}

fn roles_other_than(allowed: Role) -> List<Str> {
  Role.all.filter(role => role != allowed).map(role => role.name)
}

pub check Sales { pub readonly id: Int }

pub Sales is verbs.Caller<Text> {
  checks = roles_other_than(:sales)
  fn admit(take by: SignedIn<Text>, _: (), edit _tx: NoDatabase) -> Sales {
    Sales { id: account_with(:sales, by) }
  }
}

pub check Shipping { pub readonly id: Int }

pub Shipping is verbs.Caller<Text> {
  checks = roles_other_than(:shipping)
  fn admit(take by: SignedIn<Text>, _: (), edit _tx: NoDatabase) -> Shipping {
    Shipping { id: account_with(:shipping, by) }
  }
}

pub check Analyst { pub readonly id: Int }

pub Analyst is verbs.Caller<Text> {
  checks = roles_other_than(:analyst)
  fn admit(take by: SignedIn<Text>, _: (), edit _tx: NoDatabase) -> Analyst {
    Analyst { id: account_with(:analyst, by) }
  }
}

// ## Tables

pub type Accounts {}
Accounts is tables.Shared { name = "account" }

pub fn accounts_for(_: Staff<Text>) -> Writable<Accounts, sql.Everyone> { Accounts.rows() }

pub type Retailers {}
Retailers is tables.Shared { name = "retailer" }

pub Retailers is row_ids.Table {
  Key = Int
  fn column() -> row_ids.Column { Retailers.whole().ids_in("id") }
}

pub fn retailers() -> Rows<Retailers> { Retailers.rows().read_only() }
pub fn retailers_for(_: Sales) -> Writable<Retailers, sql.Everyone> { Retailers.rows() }

pub type Invoices {}
Invoices is tables.Shared { name = "invoice" }

pub Invoices is row_ids.Table {
  Key = Int
  fn column() -> row_ids.Column { Invoices.whole().ids_in("id") }
}

pub fn invoices() -> Rows<Invoices> { Invoices.rows().read_only() }
pub fn invoices_for(_: Shipping) -> Writable<Invoices, sql.Everyone> { Invoices.rows() }

pub type InvoiceLines {}
InvoiceLines is tables.Shared { name = "invoice_line" }

pub fn invoice_lines() -> Rows<InvoiceLines> { InvoiceLines.rows().read_only() }

pub fn invoice_lines_for(_: Shipping) -> Writable<InvoiceLines, sql.Everyone> {
  InvoiceLines.rows()
}

pub type Receipts {}
Receipts is tables.Shared { name = "receipt" }

pub Receipts is row_ids.Table {
  Key = Int
  fn column() -> row_ids.Column { Receipts.whole().ids_in("id") }
}

pub fn receipts() -> Rows<Receipts> { Receipts.rows().read_only() }
pub fn receipts_for(_: Shipping) -> Writable<Receipts, sql.Everyone> { Receipts.rows() }

pub type ReceiptLines {}
ReceiptLines is tables.Shared { name = "receipt_line" }

pub fn receipt_lines() -> Rows<ReceiptLines> { ReceiptLines.rows().read_only() }

pub fn receipt_lines_for(_: Shipping) -> Writable<ReceiptLines, sql.Everyone> {
  ReceiptLines.rows()
}

pub type Promotions {}
Promotions is tables.Shared { name = "promotion" }

pub Promotions is row_ids.Table {
  Key = Int
  fn column() -> row_ids.Column { Promotions.whole().ids_in("id") }
}

pub fn promotions() -> Rows<Promotions> { Promotions.rows().read_only() }
pub fn promotions_for(_: Sales) -> Writable<Promotions, sql.Everyone> { Promotions.rows() }

pub type PromotionLines {}
PromotionLines is tables.Shared { name = "promotion_line" }

pub fn promotion_lines() -> Rows<PromotionLines> { PromotionLines.rows().read_only() }

pub fn promotion_lines_for(_: Sales) -> Writable<PromotionLines, sql.Everyone> {
  PromotionLines.rows()
}

pub type Deductions {}
Deductions is tables.Shared { name = "deduction" }

pub Deductions is row_ids.Table {
  Key = Int
  fn column() -> row_ids.Column { Deductions.whole().ids_in("id") }
}

pub fn deductions() -> Rows<Deductions> { Deductions.rows().read_only() }
pub fn deductions_for(_: Analyst) -> Writable<Deductions, sql.Everyone> { Deductions.rows() }

// Anyone's evidence changes how deductions divide. package.stet lets only assessment.stet call
// this.
pub fn deductions_to_reassess() -> Writable<Deductions, sql.Everyone> { Deductions.rows() }

pub type Shares {}
Shares is tables.Shared { name = "share" }

pub fn shares() -> Rows<Shares> { Shares.rows().read_only() }

// Like a deduction's parts, these follow from anyone's evidence, and only assessment.stet writes
// them.
pub fn shares_to_reassess() -> Writable<Shares, sql.Everyone> { Shares.rows() }

pub type Allowances {}
Allowances is tables.Shared { name = "allowance" }

pub fn allowances() -> Rows<Allowances> { Allowances.rows().read_only() }

// As with shares, only assessment.stet writes these.
pub fn allowances_to_reassess() -> Writable<Allowances, sql.Everyone> { Allowances.rows() }

pub type Credits {}
Credits is tables.Shared { name = "credit" }

pub Credits is row_ids.Table {
  Key = Int
  fn column() -> row_ids.Column { Credits.whole().ids_in("id") }
}

pub fn credits() -> Rows<Credits> { Credits.rows().read_only() }
pub fn credits_for(_: Analyst) -> Writable<Credits, sql.Everyone> { Credits.rows() }

pub type Settlements {}
Settlements is tables.Shared { name = "settlement" }

pub Settlements is row_ids.Table {
  Key = Int
  fn column() -> row_ids.Column { Settlements.whole().ids_in("id") }
}

pub fn settlements() -> Rows<Settlements> { Settlements.rows().read_only() }
pub fn settlements_for(_: Analyst) -> Writable<Settlements, sql.Everyone> { Settlements.rows() }

pub type Filings {}
Filings is tables.Shared { name = "filing" }

pub Filings is row_ids.Table {
  Key = Int
  fn column() -> row_ids.Column { Filings.whole().ids_in("id") }
}

pub fn filings() -> Rows<Filings> { Filings.rows().read_only() }
pub fn filings_for(_: Analyst) -> Writable<Filings, sql.Everyone> { Filings.rows() }
