// A plain model of the books, which model_driver.tests compares with the server. It counts cents,
// units and days. It shares no code with the server, so don't import any.
import time { Date }

// ## What staff enter

// Days are counted from the start of February, so 29 is 1 March.
pub fn date(day: Int) -> Text {
  "{Date.of(2027, 1, 31)?.plus_days(day) else panic("that's a date")}"
}

// A deduction's or a credit's ground. Every invoice has 100 of TEA at 2.50 and 40 of JAM at 5.00,
// and none has OIL. A deal and a coupon are two promotions.
pub type About = tea | jam | oil | deal | coupon | delay

// The ranges are narrow, so that entries often meet.
pub type Retailer = Int where 1 <= it <= 2
pub type ShippingDay = Int where 9 <= it <= 12
pub type Days = Int where 0 <= it <= 2
type Window = Int where 7 <= it <= 12
pub type Cents = Int where 1 <= it <= 4000
pub type Few = Int where 0 <= it <= 12
type Rate = Int where 0 <= it <= 30  // Cents for each unit.
type BasisPoints = Int where 0 <= it <= 1000
pub type Memo = Int where 1 <= it <= 2
type ChequeDay = Int where 20 <= it <= 29

pub data Terms { retailer: Retailer, window: Window, fee: BasisPoints? }
pub data Shipment { retailer: Retailer, day: ShippingDay, has_no_due_date: Bool = false }

// A small delivery brings just those few units, and any other brings all but those.
pub data Delivery { tea_short: Few, jam_short: Few, is_late: Bool, is_small: Bool }

pub data Sum { about: About, cents: Cents }
pub data Period { retailer: Retailer, first_day: ShippingDay, more_days: Days }

// One with no `cents` is for all that's open on its memo.
pub data Cheque { retailer: Retailer, memo: Memo, number: Few, cents: Cents?, day: ChequeDay }

pub data Deal {
  retailer: Retailer,
  is_coupon: Bool,
  first_day: ShippingDay,
  more_days: Days,
  tea: Rate?,
  jam: Rate?,
}

pub fn Delivery.tea(self) -> Int {
  if @is_small { @tea_short } else { 100 - @tea_short }
}

pub fn Delivery.jam(self) -> Int {
  if @is_small { @jam_short } else { 40 - @jam_short }
}

// ## The entries that stand

pub data Invoice { id: Int, number: Text, shipment: Shipment, fee: BasisPoints }
pub data Receipt { id: Int, invoice: Int, delivery: Delivery }
pub data Promotion { id: Int, deal: Deal }
pub data Credit { id: Int, invoice: Int, sum: Sum }
pub data Deduction { id: Int, reference: Text, cites: Cited, sum: Sum, day: Int, deadline: Int }

pub data Settlement { id: Int, deduction: Int, reference: Text, cents: Int, is_write_off: Bool }

// A cheque that was taken for a memo, and the repayments that it recorded.
pub data Sent { cheque: Cheque, cents: Int, repayments: List<Int> }

pub type Cited = invoice(Invoice) | period(Period)

pub fn Cited.retailer(self) -> Retailer {
  match self {
    :invoice(invoice) => invoice.shipment.retailer
    :period(period) => period.retailer
  }
}

fn Cited.covers(self, invoice: Invoice) -> Bool {
  match self {
    :invoice(own) => own == invoice
    :period(period) => period.retailer == invoice.shipment.retailer
      and 0 <= invoice.shipment.day - period.first_day <= period.more_days
  }
}

pub data Filing {
  id: Int,
  deduction: Int,
  asked_for: Int,
  accepted: Int,
  settled_before: List<Settlement>,
}

// Each list has its oldest first.
pub data Model {
  today: Int = 29,
  terms: Map<Int, Terms> = Map(),
  numbers_used: List<Text> = [],  // These include the numbers of void invoices.
  invoices: List<Invoice> = [],
  receipts: List<Receipt> = [],
  promotions: List<Promotion> = [],
  credits: List<Credit> = [],
  deductions: List<Deduction> = [],
  settlements: List<Settlement> = [],
  filings: List<Filing> = [],
  sent: List<Sent> = [],  // These include the cheques whose repayments are void.
}

pub fn Model.terms_of(self, retailer: Retailer) -> Terms {
  @terms.get(retailer) else panic("each retailer has terms")
}

// ## What the evidence supports

// What the evidence shows, and how a letter says so.
pub data Shown { finding: Text, words: Text, units: Int = 0, cents: Int = 0 }

// What has become of one product's units, going through the receipts that were on time first.
data Fate { lost: Int, late: Int }

fn Model.fate(self, invoice: Int, invoiced: Int, units_in: fn(Delivery) -> Int) -> Fate {
  deliveries = @receipts.filter(each => each.invoice == invoice).map(each => each.delivery)
  var due = invoiced, late_units = 0
  for delivery in deliveries.sorted_by(each => each.is_late) {
    units = min(due, units_in(delivery))
    if delivery.is_late { late_units += units }
    due -= units
  }

  Fate { lost: if deliveries.is_empty() { 0 } else { due }, late: late_units }
}

fn money(cents: Int) -> Text { "{cents / 100}.{(cents % 100).zero_pad(2)}" }

fn counted(units: Int) -> Text {
  if units == 1 { "1 unit" } else { "{units} units" }
}

fn shortage(fate: Fate, price: Int) -> Shown {
  if fate.lost == 0 {
    return Shown { finding: "delivered_in_full", words: "was signed for" }
  }

  cents = fate.lost * price
  words = "show {counted(fate.lost)} missing, worth {money(cents)}."
  Shown { finding: "delivered_short", words, units: fate.lost, cents }
}

pub fn Model.deal(self, retailer: Retailer, is_coupon: Bool) -> Deal? {
  @promotions
    .map(each => each.deal)
    .first_where(deal => deal.retailer == retailer and deal.is_coupon == is_coupon)
}

fn Model.allowance(self, shipment: Shipment, is_coupon: Bool, tea: Fate, jam: Fate) -> Shown {
  deal = @deal(shipment.retailer, is_coupon)
    else return Shown { finding: "unknown_promotion", words: "no record of agreeing" }

  (first, last) = (deal.first_day, deal.first_day + deal.more_days)
  if not (first <= shipment.day <= last) {
    words = "from {date(first)} to {date(last)}, and we shipped on {date(shipment.day)}."
    return Shown { finding: "shipped_outside_dates", words }
  }

  var units = 0, cents = 0
  for (promoted, kept) in [(deal.tea, 100 - tea.lost), (deal.jam, 40 - jam.lost)] {
    per_unit = promoted else continue
    units += kept
    cents += kept * per_unit
  }

  if units == 0 {
    return Shown { finding: "no_qualifying_units", words: "No unit on the invoice" }
  }

  words = "covers {counted(units)} on the invoice, for an allowance of {money(cents)}."
  Shown { finding: "qualifies", words, units, cents }
}

fn late_fee(fee: BasisPoints, tea: Fate, jam: Fate) -> Shown {
  units = tea.late + jam.late
  if units == 0 {
    return Shown { finding: "delivered_on_time", words: "no invoiced unit arriving" }
  }

  cents = (tea.late * 250 + jam.late * 500) * fee / 10_000
  words = "{counted(units)} late. At the agreed {money(fee)}%, the fee is {money(cents)}."
  Shown { finding: "delivered_late", words, units, cents }
}

pub fn Model.shown_on(self, invoice: Invoice, about: About) -> Shown {
  Invoice { id, shipment, fee, .. } = invoice
  (tea, jam) = (@fate(id, 100, each => each.tea()), @fate(id, 40, each => each.jam()))
  match about {
    :oil => Shown { finding: "not_on_invoice", words: "not on the invoice" }
    :deal => @allowance(shipment, false, tea, jam)
    :coupon => @allowance(shipment, true, tea, jam)
    :delay if shipment.has_no_due_date => Shown {
      finding: "no_delivery_date",
      words: "No delivery date was agreed",
    }
    _ if @receipts.all(each => each.invoice != id) => Shown {
      finding: "no_receipt",
      words: "no signed delivery receipt",
    }
    :tea => shortage(tea, 250)
    :jam => shortage(jam, 500)
    :delay => late_fee(fee, tea, jam)
  }
}

// A billback has no finding.
pub fn Model.shown(self, deduction: Deduction) -> Shown {
  if deduction.cites is :invoice(invoice) { return @shown_on(invoice, deduction.sum.about) }

  qualifying = @invoices
    .filter(each => deduction.cites.covers(each))
    .map(each => @shown_on(each, deduction.sum.about))
    .filter(each => each.units > 0)
  (units, cents) = (qualifying.sum(each => each.units), qualifying.sum(each => each.cents))
  invoices = if qualifying.size == 1 { "1 invoice" } else { "{qualifying.size} invoices" }
  words = "covers {counted(units)} on {invoices}, for an allowance of {money(cents)}."
  Shown { finding: "", words, units, cents }
}

// ## Settlements and cheques

pub fn Model.settled(self, id: Int) -> List<Settlement> {
  @settlements.filter(each => each.deduction == id)
}

fn Model.repayments(self, id: Int) -> List<Settlement> {
  @settled(id).filter(each => not each.is_write_off)
}

fn total(settlements: [Settlement]) -> Int { settlements.sum(each => each.cents) }

pub fn Cheque.reference(self) -> Text { "CHK-{@number}" }

pub fn Model.lines(self, cheque: Cheque) -> List<Deduction> {
  @deductions.filter(each => {
    each.reference == "M-{cheque.memo}" and each.cites.retailer() == cheque.retailer
  })
}

// The harm: more shows as recovered by a memo's cheque than the retailer sent.
pub fn Model.overdrawn(self) -> Sent? {
  @sent.first_where(sent => {
    repayments = @lines(sent.cheque).flat_map(line => @repayments(line.id))
    repayments.any(each => sent.repayments.has(each.id))
      and total(repayments.filter(each => each.reference == sent.cheque.reference())) > sent.cents
  })
}

// ## How each deduction divides

// What a deduction found on one invoice when its turn came, and what it took.
pub data Turn { deduction: Deduction, invoice: Invoice, available: Int, used: Int }

pub fn Model.uncredited(self, invoice: Invoice, about: About) -> Int {
  credits = @credits.filter(each => each.invoice == invoice.id and each.sum.about == about)
  max(@shown_on(invoice, about).cents - credits.sum(each => Int(each.sum.cents)), 0)
}

// Each invoice starts with a pot, and the deductions take from the pots in turn.
fn Model.turns(self, about: About) -> List<Turn> {
  var pots = Map.of(@invoices, each => (each.id, @uncredited(each, about))), turns = List<Turn>()
  for deduction in @deductions.filter(each => each.sum.about == about) {
    var kept = deduction.sum.cents - total(@repayments(deduction.id))
    covered = @invoices.filter(each => deduction.cites.covers(each))
    for invoice in covered.sorted_by(each => each.shipment.day) {
      edit pot = pots.get(invoice.id) else panic("each invoice has a pot")
      used = min(pot, kept)
      turns.push(Turn { deduction, invoice, available: pot, used })
      pot -= used
      kept -= used
    }
  }

  turns
}

pub fn Model.turns_of(self, deduction: Deduction) -> List<Turn> {
  @turns(deduction.sum.about).filter(each => each.deduction.id == deduction.id)
}

pub data Parts { accepted: Int, recovered: Int, written_off: Int, open: Int }

pub fn Model.parts(self, deduction: Deduction) -> Parts {
  Deduction { id, sum, .. } = deduction
  recovered = total(@repayments(id))
  written_off = total(@settlements.filter(each => each.deduction == id and each.is_write_off))
  rest = sum.cents - recovered - written_off
  accepted = min(@turns_of(deduction).sum(each => each.available), rest)
  Parts { accepted, recovered, written_off, open: rest - accepted }
}

// The lines of a letter that name earlier deductions. A billback's only names billbacks.
pub fn Model.names_earlier(self, later: Deduction) -> List<Text> {
  var lines = List<Text>()
  for earlier in @deductions.filter(
    each => each.id < later.id and each.sum.about == later.sum.about
  ) {
    met = @turns_of(earlier).filter(each => later.cites.covers(each.invoice))
    cents = match (earlier.cites, later.cites) {
      (:period(_), _) => met.sum(each => each.used)
      (_, :invoice(_)) if not met.is_empty() => earlier.sum.cents - total(@repayments(earlier.id))
      else => 0
    }

    if cents == 0 { continue }
    lines.push(match later.cites {
      :invoice(_) => "You have already withheld {money(cents)} for this, under {earlier.reference}."
      :period(_) => "That includes {money(cents)} under {earlier.reference}."
    })
  }

  lines
}

// ## Filings and the work list

// What is still pursued of what a filing asked for.
fn Model.pursued(self, filing: Filing) -> Int {
  since = @settled(filing.deduction).filter(each => not filing.settled_before.has(each))
  filing.asked_for - total(since)
}

// The harm: money is shown as filed, when every letter that was sent said that it was accepted,
// repaid or written off. So all that some letter didn't ask for has to be accounted for still.
pub fn Model.has_asked_for_all(self, deduction: Deduction) -> Bool {
  accepted = @parts(deduction).accepted
  @filings.any(filing => {
    undone = total(filing.settled_before.filter(each => not @settlements.has(each)))
    filing.deduction == deduction.id and filing.accepted + undone <= accepted
  })
}

pub type Stage = to_file | filed | missed_deadline

pub fn Model.stage(self, deduction: Deduction) -> Stage {
  open = @parts(deduction).open
  if @filings.any(each => each.deduction == deduction.id and @pursued(each) >= open) {
    return :filed
  }

  if @today <= deduction.deadline { :to_file } else { :missed_deadline }
}

// The sort is stable, so those with one deadline stay in the order that they were entered.
pub fn Model.work_list(self) -> List<Deduction> {
  @deductions.filter(each => @parts(each).open > 0).sorted_by(each => each.deadline)
}

// ## New entries, and which are refused

// The fee that was last agreed holds until another is.
pub fn Model.terms_after(self, change: Terms) -> Terms {
  Terms { ..change, fee: change.fee else @terms_of(change.retailer).fee }
}

// A number means one shipment, whoever it's for.
pub fn Model.holder_of(self, number: Str) -> Retailer? {
  @invoices.first_where(each => each.number == number)?.shipment.retailer
}

// A credit has to name something that it can count against. Returns the field that doesn't.
pub fn Model.bad_field_of_credit(self, invoice: Invoice, about: About) -> Text? {
  match about {
    :oil => "ground.sku"
    :deal | :coupon if @deal(invoice.shipment.retailer, about == :coupon) is none =>
      "ground.promotion_code"
    else => none
  }
}

pub fn Model.has_deduction(self, reference: Str, cites: Cited, about: About) -> Bool {
  @deductions.any(
    each => each.reference == reference and (each.cites, each.sum.about) == (cites, about)
  )
}

// The last day of the retailer's window, for a deduction that's taken on that day.
pub fn Model.usual_deadline(self, cites: Cited, day: Int) -> Int {
  day + @terms_of(cites.retailer()).window
}

// What's neither repaid nor written off.
pub fn Model.held(self, deduction: Deduction) -> Int {
  deduction.sum.cents - total(@settled(deduction.id))
}

pub type SettlementRefusal =
  | write_off_of_accepted
  | past_cheque(Sent)
  | repeat
  | more_than_held
  | more_than_open

pub fn Model.settlement_refusal(
  self,
  deduction: Deduction,
  new: Settlement,
  include_accepted: Bool,
) -> SettlementRefusal? {
  if include_accepted and new.is_write_off { return :write_off_of_accepted }

  after = Model { ..self, settlements: @settlements + [new] }
  if after.overdrawn() is some(sent) { return :past_cheque(sent) }

  same_kind = @settled(deduction.id).filter(each => each.is_write_off == new.is_write_off)
  if same_kind.any(each => each.reference == new.reference) { return :repeat }
  if include_accepted and new.cents > @held(deduction) { return :more_than_held }
  if not include_accepted and new.cents > @parts(deduction).open { return :more_than_open }
  none
}

// The repayments of one that's paid have no ids yet.
pub type ChequeOutcome = no_lines | repeat | too_early | too_much | paid(List<Settlement>)

pub fn Model.outcome_of(self, cheque: Cheque, cents: Int) -> ChequeOutcome {
  (lines, reference) = (@lines(cheque), cheque.reference())
  if lines.is_empty() { return :no_lines }
  if lines.any(line => @repayments(line.id).any(each => each.reference == reference)) {
    return :repeat
  }

  // As an analyst would by hand, it looks at what's open on each line after paying the one before.
  var after = copy self, left = cents
  for line in lines {
    here = min(left, after.parts(line).open)
    if here == 0 { continue }
    if cheque.day < line.day { return :too_early }
    after.settlements.push(Settlement {
      id: 0,
      deduction: line.id,
      reference,
      cents: here,
      is_write_off: false,
    })

    left -= here
  }

  if left > 0 { :too_much } else { :paid(copy after.settlements[@settlements.size..]) }
}

// Returns the refusal's code.
pub fn Model.filing_refusal(self, deduction: Deduction, day: Int) -> Text? {
  if @parts(deduction).open == 0 { return "nothing_open" }
  if @stage(deduction) == :filed { return "duplicate" }
  if day > deduction.deadline { return "missed_deadline" }
  none
}

pub fn Model.can_void_invoice(self, id: Int) -> Bool {
  @receipts.all(each => each.invoice != id)
    and @credits.all(each => each.invoice != id)
    and not @deductions.any(each => each.cites is :invoice(cited) and cited.id == id)
}

pub fn Model.can_void_deduction(self, id: Int) -> Bool { @settled(id).is_empty() }
