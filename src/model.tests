// Compares the server with a plain model, after each of a random series of entries, voids and
// days. The model counts cents, units and days, and shares no code with the server.
import json
import keys
import random { Rng }
import time { Date }
import server/scenarios { Reply, move_clock }
import ./office {
  Kind, Office, created, february_deal, invoice_body, is_invalid, is_refused, jam_short, late,
  money_at, tea_short, test_keys, with_office,
}
import ./support { Finding }
import ./values { Money }

with scenarios
with Keys, keys.KeyChecks = test_keys()

// ## Steps

// Days are counted from the start of February, so 29 is 1 March.
fn date(day: Int) -> Text {
  "{Date.of(2027, 1, 31)?.plus_days(day) else panic("that's a date")}"
}

// Every invoice has 100 of TEA at 2.50 and 40 of JAM at 5.00, and none has OIL.
table About | json: Str {
  tea       | tea_short
  jam       | jam_short
  oil       | `{"reason":"shortage","sku":"OIL"}`
  deal      | february_deal
  coupon    | `{"reason":"promotion","promotion_code":"COUPON"}`
  delay     | late
}

// The ranges are narrow, so that entries often meet. A `Which` chooses among those that stand.
type Which = Int where 0 <= it <= 12
type Retailer = Int where 1 <= it <= 2
type ShippingDay = Int where 9 <= it <= 12
type Days = Int where 0 <= it <= 2
type Window = Int where 7 <= it <= 12
type Deadline = Int where 28 <= it <= 32
type Cents = Int where 1 <= it <= 4000
type Few = Int where 0 <= it <= 12
type Allowance = Int where 0 <= it <= 30
type BasisPoints = Int where 0 <= it <= 1000
type Memo = Int where 1 <= it <= 2
type ChequeDay = Int where 20 <= it <= 29

data Terms { retailer: Retailer, window: Window, fee: BasisPoints? }
data Shipment { retailer: Retailer, day: ShippingDay, has_no_due_date: Bool = false }
data Delivery { tea_short: Few, jam_short: Few, is_late: Bool, is_small: Bool }
data Sum { about: About, cents: Cents }
data Notice { sum: Sum, days_late: Days = 0, deadline: Deadline? = none, memo: Memo? = none }
data Period { retailer: Retailer, first_day: ShippingDay, more_days: Days }

// One with no `cents` is for all that it may take. One with no `cheque` has a new reference.
data Payment {
  cents: Cents?,
  is_write_off: Bool,
  include_accepted: Bool,
  days_ago: Days,
  cheque: Few? = none,
}

data Cheque { retailer: Retailer, memo: Memo, number: Few, cents: Cents?, day: ChequeDay }

data Deal {
  retailer: Retailer,
  is_coupon: Bool,
  first_day: ShippingDay,
  more_days: Days,
  tea: Allowance?,
  jam: Allowance?,
}

type Step =
  | change_terms(Terms)
  | ship(Shipment)
  | ship_again(Which, Shipment)
  | receive(Which, Delivery)
  | agree(Deal)
  | credit(Which, Sum)
  | deduct(Which, Notice)
  | bill_back(Period, Notice)
  | settle(Which, Payment)
  | repay_memo(Cheque)
  | file(Which, Days)
  | void(Kind, Which)
  | next_day
  | set_clock_back

type Steps = List<Step> where it.size <= 20

fn Delivery.tea(self) -> Int {
  if @is_small { @tea_short } else { 100 - @tea_short }
}

fn Delivery.jam(self) -> Int {
  if @is_small { @jam_short } else { 40 - @jam_short }
}

// ## The model

data Invoice { id: Int, number: Text, shipment: Shipment, fee: BasisPoints }
data Receipt { id: Int, invoice: Int, delivery: Delivery }
data Promotion { id: Int, deal: Deal }
data Credit { id: Int, invoice: Int, sum: Sum }
data Deduction { id: Int, reference: Text, cites: Cited, sum: Sum, day: Int, deadline: Int }

data Settlement { id: Int, deduction: Int, reference: Text, cents: Int, is_write_off: Bool }

// A cheque that was taken for a memo, and the repayments that it recorded.
data Sent { cheque: Cheque, cents: Int, repayments: List<Int> }

type Cited = invoice(Invoice) | period(Period)

fn Cited.retailer(self) -> Retailer {
  match self {
    :invoice(invoice) => invoice.shipment.retailer
    :period(period) => period.retailer
  }
}

fn Cited.covers(self, invoice: Invoice) -> Bool {
  match self {
    :invoice(own) => own == invoice
    :period(period) => period.retailer == invoice.shipment.retailer
      and 0 <= invoice.shipment.day - period.first_day <= period.more_days
  }
}

data Filing {
  id: Int,
  deduction: Int,
  asked_for: Int,
  accepted: Int,
  settled_before: List<Settlement>,
}

// The entries that stand, oldest first.
data Model {
  today: Int = 29,
  terms: Map<Int, Terms> = Map(),
  numbers_used: List<Text> = [],  // These include the numbers of void invoices.
  invoices: List<Invoice> = [],
  receipts: List<Receipt> = [],
  promotions: List<Promotion> = [],
  credits: List<Credit> = [],
  deductions: List<Deduction> = [],
  settlements: List<Settlement> = [],
  filings: List<Filing> = [],
  sent: List<Sent> = [],            // These include the cheques whose repayments are void.
  cheques_seen: Set<Text> = Set(),  // What has become of the cheques for memos.
}

fn Model.terms_of(self, retailer: Retailer) -> Terms {
  @terms.get(retailer) else panic("each retailer has terms")
}

// What the evidence shows, and how a letter says so.
data Shown { finding: Text, words: Text, units: Int = 0, cents: Int = 0 }

// What has become of one product's units, going through the receipts that were on time first.
data Fate { lost: Int, late: Int }

fn Model.fate(self, invoice: Int, invoiced: Int, units_in: fn(Delivery) -> Int) -> Fate {
  deliveries = @receipts.filter(each => each.invoice == invoice).map(each => each.delivery)
  var due = invoiced, late_units = 0
  for delivery in deliveries.sorted_by(each => each.is_late) {
    units = min(due, units_in(delivery))
    if delivery.is_late { late_units += units }
    due -= units
  }

  Fate { lost: if deliveries.is_empty() { 0 } else { due }, late: late_units }
}

fn counted(units: Int) -> Text {
  if units == 1 { "1 unit" } else { "{units} units" }
}

fn shortage(fate: Fate, price: Int) -> Shown {
  if fate.lost == 0 {
    return Shown { finding: "delivered_in_full", words: "was signed for" }
  }

  cents = fate.lost * price
  words = "show {counted(fate.lost)} missing, worth {Money.units(cents)}."
  Shown { finding: "delivered_short", words, units: fate.lost, cents }
}

fn Model.deal(self, retailer: Retailer, is_coupon: Bool) -> Deal? {
  @promotions
    .map(each => each.deal)
    .first_where(deal => deal.retailer == retailer and deal.is_coupon == is_coupon)
}

fn Model.allowance(self, shipment: Shipment, is_coupon: Bool, tea: Fate, jam: Fate) -> Shown {
  deal = @deal(shipment.retailer, is_coupon)
    else return Shown { finding: "unknown_promotion", words: "no record of agreeing" }

  (first, last) = (deal.first_day, deal.first_day + deal.more_days)
  if not (first <= shipment.day <= last) {
    words = "from {date(first)} to {date(last)}, and we shipped on {date(shipment.day)}."
    return Shown { finding: "shipped_outside_dates", words }
  }

  var units = 0, cents = 0
  for (promoted, kept) in [(deal.tea, 100 - tea.lost), (deal.jam, 40 - jam.lost)] {
    per_unit = promoted else continue
    units += kept
    cents += kept * per_unit
  }

  if units == 0 {
    return Shown { finding: "no_qualifying_units", words: "No unit on the invoice" }
  }

  words = "covers {counted(units)} on the invoice, for an allowance of {Money.units(cents)}."
  Shown { finding: "qualifies", words, units, cents }
}

fn late_fee(fee: BasisPoints, tea: Fate, jam: Fate) -> Shown {
  units = tea.late + jam.late
  if units == 0 {
    return Shown { finding: "delivered_on_time", words: "no invoiced unit arriving" }
  }

  cents = (tea.late * 250 + jam.late * 500) * fee / 10_000
  words =
    "{counted(units)} late. At the agreed {Money.units(fee)}%, the fee is {Money.units(cents)}."
  Shown { finding: "delivered_late", words, units, cents }
}

fn Model.shown_on(self, invoice: Invoice, about: About) -> Shown {
  Invoice { id, shipment, fee, .. } = invoice
  (tea, jam) = (@fate(id, 100, each => each.tea()), @fate(id, 40, each => each.jam()))
  match about {
    :oil => Shown { finding: "not_on_invoice", words: "not on the invoice" }
    :deal => @allowance(shipment, false, tea, jam)
    :coupon => @allowance(shipment, true, tea, jam)
    :delay if shipment.has_no_due_date => Shown {
      finding: "no_delivery_date",
      words: "No delivery date was agreed",
    }
    _ if @receipts.all(each => each.invoice != id) => Shown {
      finding: "no_receipt",
      words: "no signed delivery receipt",
    }
    :tea => shortage(tea, 250)
    :jam => shortage(jam, 500)
    :delay => late_fee(fee, tea, jam)
  }
}

// A billback has no finding.
fn Model.shown(self, deduction: Deduction) -> Shown {
  if deduction.cites is :invoice(invoice) { return @shown_on(invoice, deduction.sum.about) }

  qualifying = @invoices
    .filter(each => deduction.cites.covers(each))
    .map(each => @shown_on(each, deduction.sum.about))
    .filter(each => each.units > 0)
  (units, cents) = (qualifying.sum(each => each.units), qualifying.sum(each => each.cents))
  invoices = if qualifying.size == 1 { "1 invoice" } else { "{qualifying.size} invoices" }
  words = "covers {counted(units)} on {invoices}, for an allowance of {Money.units(cents)}."
  Shown { finding: "", words, units, cents }
}

fn Model.settled(self, id: Int) -> List<Settlement> {
  @settlements.filter(each => each.deduction == id)
}

fn Model.repayments(self, id: Int) -> List<Settlement> {
  @settled(id).filter(each => not each.is_write_off)
}

fn total(settlements: [Settlement]) -> Int { settlements.sum(each => each.cents) }

fn Cheque.reference(self) -> Text { "CHK-{@number}" }

fn Model.lines(self, cheque: Cheque) -> List<Deduction> {
  @deductions.filter(each => {
    each.reference == "M-{cheque.memo}" and each.cites.retailer() == cheque.retailer
  })
}

// The harm: more shows as recovered by a memo's cheque than the retailer sent.
fn Model.overdrawn(self) -> Sent? {
  @sent.first_where(sent => {
    repayments = @lines(sent.cheque).flat_map(line => @repayments(line.id))
    repayments.any(each => sent.repayments.has(each.id))
      and total(repayments.filter(each => each.reference == sent.cheque.reference())) > sent.cents
  })
}

// What a deduction found on one invoice when its turn came, and what it took.
data Turn { deduction: Deduction, invoice: Invoice, available: Int, used: Int }

fn Model.uncredited(self, invoice: Invoice, about: About) -> Int {
  credits = @credits.filter(each => each.invoice == invoice.id and each.sum.about == about)
  max(@shown_on(invoice, about).cents - credits.sum(each => Int(each.sum.cents)), 0)
}

// Each invoice starts with a pot, and the deductions take from the pots in turn.
fn Model.turns(self, about: About) -> List<Turn> {
  var pots = Map.of(@invoices, each => (each.id, @uncredited(each, about))), turns = List<Turn>()
  for deduction in @deductions.filter(each => each.sum.about == about) {
    var kept = deduction.sum.cents - total(@repayments(deduction.id))
    covered = @invoices.filter(each => deduction.cites.covers(each))
    for invoice in covered.sorted_by(each => each.shipment.day) {
      edit pot = pots.get(invoice.id) else panic("each invoice has a pot")
      used = min(pot, kept)
      turns.push(Turn { deduction, invoice, available: pot, used })
      pot -= used
      kept -= used
    }
  }

  turns
}

fn Model.turns_of(self, deduction: Deduction) -> List<Turn> {
  @turns(deduction.sum.about).filter(each => each.deduction.id == deduction.id)
}

data Parts { accepted: Int, recovered: Int, written_off: Int, open: Int }

fn Model.parts(self, deduction: Deduction) -> Parts {
  Deduction { id, sum, .. } = deduction
  recovered = total(@repayments(id))
  written_off = total(@settlements.filter(each => each.deduction == id and each.is_write_off))
  rest = sum.cents - recovered - written_off
  accepted = min(@turns_of(deduction).sum(each => each.available), rest)
  Parts { accepted, recovered, written_off, open: rest - accepted }
}

// The lines of a letter that name earlier deductions. A billback's only names billbacks.
fn Model.names_earlier(self, later: Deduction) -> List<Text> {
  var lines = List<Text>()
  for earlier in @deductions.filter(
    each => each.id < later.id and each.sum.about == later.sum.about
  ) {
    met = @turns_of(earlier).filter(each => later.cites.covers(each.invoice))
    amount = Money.units(match (earlier.cites, later.cites) {
      (:period(_), _) => met.sum(each => each.used)
      (_, :invoice(_)) if not met.is_empty() => earlier.sum.cents - total(@repayments(earlier.id))
      else => 0
    })

    if amount == 0 { continue }
    lines.push(match later.cites {
      :invoice(_) => "You have already withheld {amount} for this, under {earlier.reference}."
      :period(_) => "That includes {amount} under {earlier.reference}."
    })
  }

  lines
}

// ## Filings and the work list

// What is still pursued of what a filing asked for.
fn Model.pursued(self, filing: Filing) -> Int {
  since = @settled(filing.deduction).filter(each => not filing.settled_before.has(each))
  filing.asked_for - total(since)
}

// The harm: money is shown as filed, when every letter that was sent said that it was accepted,
// repaid or written off. So all that some letter didn't ask for has to be accounted for still.
fn Model.has_asked_for_all(self, deduction: Deduction) -> Bool {
  accepted = @parts(deduction).accepted
  @filings.any(filing => {
    undone = total(filing.settled_before.filter(each => not @settlements.has(each)))
    filing.deduction == deduction.id and filing.accepted + undone <= accepted
  })
}

type Stage = to_file | filed | missed_deadline

fn Model.stage(self, deduction: Deduction) -> Stage {
  open = @parts(deduction).open
  if @filings.any(each => each.deduction == deduction.id and @pursued(each) >= open) {
    return :filed
  }

  if @today <= deduction.deadline { :to_file } else { :missed_deadline }
}

// The sort is stable, so those with one deadline stay in the order that they were entered.
fn Model.work_list(self) -> List<Deduction> {
  @deductions.filter(each => @parts(each).open > 0).sorted_by(each => each.deadline)
}

// ## New entries, and which are refused

// The fee that was last agreed holds until another is.
fn Model.terms_after(self, change: Terms) -> Terms {
  Terms { ..change, fee: change.fee else @terms_of(change.retailer).fee }
}

// A number means one shipment, whoever it's for.
fn Model.holder_of(self, number: Str) -> Retailer? {
  @invoices.first_where(each => each.number == number)?.shipment.retailer
}

// A credit has to name something that it can count against. Returns the field that doesn't.
fn Model.bad_field_of_credit(self, invoice: Invoice, about: About) -> Text? {
  match about {
    :oil => "ground.sku"
    :deal | :coupon if @deal(invoice.shipment.retailer, about == :coupon) is none =>
      "ground.promotion_code"
    else => none
  }
}

fn Model.has_deduction(self, reference: Str, cites: Cited, about: About) -> Bool {
  @deductions.any(
    each => each.reference == reference and (each.cites, each.sum.about) == (cites, about)
  )
}

// The last day of the retailer's window, for a deduction that's taken on that day.
fn Model.usual_deadline(self, cites: Cited, day: Int) -> Int {
  day + @terms_of(cites.retailer()).window
}

// What the retailer still has of a deduction, and hasn't been given.
fn Model.held(self, deduction: Deduction) -> Int {
  deduction.sum.cents - total(@settled(deduction.id))
}

type SettlementRefusal =
  | write_off_of_accepted
  | past_cheque(Sent)
  | repeat
  | more_than_held
  | more_than_open

fn Model.settlement_refusal(
  self,
  deduction: Deduction,
  new: Settlement,
  include_accepted: Bool,
) -> SettlementRefusal? {
  if include_accepted and new.is_write_off { return :write_off_of_accepted }

  after = Model { ..self, settlements: @settlements + [new] }
  if after.overdrawn() is some(sent) { return :past_cheque(sent) }

  same_kind = @settled(deduction.id).filter(each => each.is_write_off == new.is_write_off)
  if same_kind.any(each => each.reference == new.reference) { return :repeat }
  if include_accepted and new.cents > @held(deduction) { return :more_than_held }
  if not include_accepted and new.cents > @parts(deduction).open { return :more_than_open }
  none
}

// The repayments of one that's paid have no ids yet.
type ChequeOutcome = no_lines | repeat | too_early | too_much | paid(List<Settlement>)

fn Model.outcome_of(self, cheque: Cheque, cents: Int) -> ChequeOutcome {
  (lines, reference) = (@lines(cheque), cheque.reference())
  if lines.is_empty() { return :no_lines }
  if lines.any(line => @repayments(line.id).any(each => each.reference == reference)) {
    return :repeat
  }

  // As an analyst would by hand, it looks at what's open on each line after paying the one before.
  var after = copy self, left = cents
  for line in lines {
    here = min(left, after.parts(line).open)
    if here == 0 { continue }
    if cheque.day < line.day { return :too_early }
    after.settlements.push(Settlement {
      id: 0,
      deduction: line.id,
      reference,
      cents: here,
      is_write_off: false,
    })

    left -= here
  }

  if left > 0 { :too_much } else { :paid(copy after.settlements[@settlements.size..]) }
}

// Returns the refusal's code.
fn Model.filing_refusal(self, deduction: Deduction, day: Int) -> Text? {
  if @parts(deduction).open == 0 { return "nothing_open" }
  if @stage(deduction) == :filed { return "duplicate" }
  if day > deduction.deadline { return "missed_deadline" }
  none
}

fn Model.can_void_invoice(self, id: Int) -> Bool {
  @receipts.all(each => each.invoice != id)
    and @credits.all(each => each.invoice != id)
    and not @deductions.any(each => each.cites is :invoice(cited) and cited.id == id)
}

fn Model.can_void_deduction(self, id: Int) -> Bool { @settled(id).is_empty() }

// ## Taking a step in both

fn chosen<T: Copy>(entries: [T], which: Which) -> T? {
  if entries.is_empty() { none } else { entries[which % entries.size] }
}

fn Model.change_terms(edit self, office: Office, terms: Terms) {
  var body =
    json.object().put("name", "Retailer {terms.retailer}").put("dispute_window_days", terms.window)
  if terms.fee is some(fee) { body = body.put("late_fee_percent", Money.units(fee)) }
  reply = office.sales.put("/retailers/{terms.retailer}", body.finish())

  agreed = @terms_after(terms)
  expect reply.status() == 200 and reply.int_at("dispute_window_days") == agreed.window
  expect agreed.fee == cents_at(reply, "late_fee_percent")
  @terms[terms.retailer] = agreed
}

fn Model.ship(edit self, office: Office, number: Str, shipment: Shipment) {
  due = if shipment.has_no_due_date { none } else { some(date(15)) }
  reply = office.try_ship(invoice_body(number, date(shipment.day), shipment.retailer, due))
  if @holder_of(number) is some(retailer) {
    expect is_refused(reply, 409, "duplicate")
    expect reply.text_at("error").contains("Retailer {retailer}")
    return
  }

  fee = @terms_of(shipment.retailer).fee else panic("the opening agrees a fee")
  @invoices.push(Invoice { id: created(reply), number, shipment, fee })
  @numbers_used.push(number)
}

data AllowanceLine is json.Json { sku: Text, allowance_per_unit: Money }

fn Model.agree(edit self, office: Office, deal: Deal) {
  var lines: List<AllowanceLine> = [AllowanceLine { sku: "OIL", allowance_per_unit: 1 }]
  for (sku, promoted) in [("TEA", deal.tea), ("JAM", deal.jam)] {
    lines.push(AllowanceLine { sku, allowance_per_unit: Money.units(promoted else continue) })
  }

  body = json.object()
    .put("retailer_id", deal.retailer)
    .put("code", if deal.is_coupon { "COUPON" } else { "FEB" })
    .put("starts_on", date(deal.first_day))
    .put("ends_on", date(deal.first_day + deal.more_days))
    .put("lines", lines)
  reply = office.sales.post("/promotions", body.finish())
  if @deal(deal.retailer, deal.is_coupon) is none {
    @promotions.push(Promotion { id: created(reply), deal })
  } else {
    expect is_refused(reply, 409, "duplicate")
  }
}

fn Model.credit(edit self, office: Office, reference: Str, invoice: Invoice, sum: Sum) {
  reply = office.credit(invoice.id, reference, sum.about.json, Money.units(sum.cents))
  match @bad_field_of_credit(invoice, sum.about) {
    some(field) => expect is_invalid(reply, field)
    none => @credits.push(Credit { id: created(reply), invoice: invoice.id, sum })
  }
}

fn Model.deduct(edit self, office: Office, unused: Str, cites: Cited, notice: Notice) {
  Notice { sum, days_late, deadline, memo } = notice
  reference = memo.map(number => "M-{number}") else "{unused}"
  (day, amount) = (20 + days_late, Money.units(sum.cents))
  dispute_by = deadline.map(last => date(last))
  reply = match cites {
    :invoice(invoice) =>
      office.deduct(invoice.id, reference, sum.about.json, amount, date(day), dispute_by)
    :period(period) => {
      code = if sum.about == :coupon { "COUPON" } else { "FEB" }
      (from, to) = (date(period.first_day), date(period.first_day + period.more_days))
      office.bill_back(reference, amount, code, from, to, date(day), dispute_by, period.retailer)
    }
  }

  if @has_deduction(reference, cites, sum.about) {
    expect is_refused(reply, 409, "duplicate")
    return
  }

  @deductions.push(Deduction {
    id: created(reply),
    reference,
    cites,
    sum,
    day,
    deadline: deadline else @usual_deadline(cites, day),
  })
}

fn Model.settle(edit self, office: Office, unused: Str, deduction: Deduction, payment: Payment) {
  Payment { is_write_off, include_accepted, .. } = payment
  reference = payment.cheque.map(number => "CHK-{number}") else "{unused}"
  (id, before) = (deduction.id, @parts(deduction))
  held = @held(deduction)
  cents: Int = payment.cents else max(if include_accepted { held } else { before.open }, 1)
  day = @today - payment.days_ago
  flag = if include_accepted { some(true) } else { none }
  reply = if is_write_off {
    office.write_off(id, reference, Money.units(cents), date(day), flag)
  } else {
    office.repay(id, reference, Money.units(cents), date(day), flag)
  }

  new = Settlement { id: 0, deduction: id, reference, cents, is_write_off }
  match @settlement_refusal(deduction, new, include_accepted) {
    some(:write_off_of_accepted) => expect is_invalid(reply, "include_accepted")
    some(:past_cheque(sent)) => {
      expect is_refused(reply, 409, "duplicate")
      expect reply.text_at("error").contains(" {Money.units(sent.cents)}")
      @cheques_seen.add("overdrawn singly")
    }
    some(:repeat) => expect is_refused(reply, 409, "duplicate")
    some(:more_than_held) => expect is_refused(reply, 409, "more_than_held")
    some(:more_than_open) => {
      expect is_refused(reply, 409, "more_than_open")
      message = reply.text_at("error")
      has_remedy = not is_write_off and before.accepted > 0
      expect message.contains("include_accepted") == has_remedy
      if has_remedy { expect message.contains(" {Money.units(before.accepted)} ") }
    }
    none => {
      @settlements.push(Settlement { ..new, id: created(reply) })
      expect @parts(deduction).accepted == before.accepted - max(cents - before.open, 0)
    }
  }
}

// Returns what became of the cheque.
fn Model.repay_memo(edit self, office: Office, cheque: Cheque) -> Text {
  (memo, day) = ("M-{cheque.memo}", date(cheque.day))
  open = @lines(cheque).sum(each => @parts(each).open)
  cents: Int = cheque.cents else max(open, 1)
  reply =
    office.repay_memo(memo, cheque.reference(), Money.units(cents), day, retailer: cheque.retailer)

  match @outcome_of(cheque, cents) {
    :no_lines => {
      expect reply.status() == 404
      "no lines"
    }
    :repeat => {
      expect is_refused(reply, 409, "duplicate")
      "a repeat"
    }
    :too_early => {
      expect is_invalid(reply, "settled_on")
      "too early"
    }
    :too_much => {
      expect is_refused(reply, 409, "more_than_open")
      expect reply.text_at("error").contains(" {Money.units(open)} ")
      "too much"
    }
    :paid(added) => {
      expect reply.status() == 201 and reply.int_at("repayments.size") == added.size
      for at, repayment in added {
        expect reply.int_at("repayments.{at}.deduction_id") == repayment.deduction
        expect cents_at(reply, "repayments.{at}.amount") == repayment.cents
        @settlements.push(Settlement { ..repayment, id: reply.int_at("repayments.{at}.id") })
      }

      repayments = @settlements.last_items(added.size).map(each => each.id)
      @sent.push(Sent { cheque, cents, repayments })
      if added.size == 1 { "one line" } else { "several lines" }
    }
  }
}

fn Model.file(edit self, office: Office, deduction: Deduction, day: Int) {
  reply = office.file(deduction.id, date(day))
  if @filing_refusal(deduction, day) is some(code) {
    expect is_refused(reply, 409, code)
    return
  }

  Parts { open, accepted, .. } = @parts(deduction)
  expect cents_at(reply, "amount") == open
  expect reply.text_at("letter").contains(@shown(deduction).words)
  @filings.push(Filing {
    id: created(reply),
    deduction: deduction.id,
    asked_for: open,
    accepted,
    settled_before: @settled(deduction.id),
  })
}

fn Model.standing(self, kind: Kind) -> List<Int> {
  match kind {
    :invoice => @invoices.map(each => each.id)
    :receipt => @receipts.map(each => each.id)
    :promotion => @promotions.map(each => each.id)
    :credit => @credits.map(each => each.id)
    :deduction => @deductions.map(each => each.id)
    :settlement => @settlements.map(each => each.id)
    :filing => @filings.map(each => each.id)
  }
}

fn Model.remove(edit self, kind: Kind, id: Int) {
  match kind {
    :invoice => @invoices.retain(each => each.id != id)
    :receipt => @receipts.retain(each => each.id != id)
    :promotion => @promotions.retain(each => each.id != id)
    :credit => @credits.retain(each => each.id != id)
    :deduction => @deductions.retain(each => each.id != id)
    :settlement => @settlements.retain(each => each.id != id)
    :filing => @filings.retain(each => each.id != id)
  }
}

fn Model.void(edit self, office: Office, kind: Kind, which: Which) {
  id = chosen(@standing(kind), which) else return
  can_void = match kind {
    :invoice => @can_void_invoice(id)
    :deduction => @can_void_deduction(id)
    :receipt | :promotion | :credit | :settlement | :filing => true
  }

  expect office.try_void(kind, id).status() == if can_void { 204 } else { 409 }
  if can_void { @remove(kind, id) }
}

fn Model.step(edit self, office: Office, reference: Str, step: Step) {
  match step {
    :change_terms(terms) => @change_terms(office, terms)
    :ship(shipment) => @ship(office, reference, shipment)
    :ship_again(which, shipment) =>
      @ship(office, chosen(@numbers_used, which) else return, shipment)
    :receive(which, delivery) => {
      invoice = (chosen(@invoices, which) else return).id
      on = date(if delivery.is_late { 16 } else { 15 })
      id = created(office.receive(invoice, reference, delivery.tea(), delivery.jam(), on))
      @receipts.push(Receipt { id, invoice, delivery })
    }
    :agree(deal) => @agree(office, deal)
    :credit(which, sum) => @credit(office, reference, chosen(@invoices, which) else return, sum)
    :deduct(which, notice) =>
      @deduct(office, reference, :invoice(chosen(@invoices, which) else return), notice)
    // A billback can only be for a promotion.
    :bill_back(period, notice) => {
      sum = Sum { ..notice.sum, about: if notice.sum.about == :coupon { :coupon } else { :deal } }
      @deduct(office, reference, :period(period), Notice { ..notice, sum })
    }
    :settle(which, payment) =>
      @settle(office, reference, chosen(@deductions, which) else return, payment)
    :repay_memo(cheque) => @cheques_seen.add(@repay_memo(office, cheque))
    :file(which, days_ago) =>
      @file(office, chosen(@deductions, which) else return, @today - days_ago)
    :void(kind, which) => @void(office, kind, which)
    :next_day => {
      move_clock(24h)
      @today += 1
    }
    // What happened first mustn't be judged by the clock, which overlapping requests also upset.
    :set_clock_back => move_clock(-10s)
  }
}

// ## Comparing them

fn cents_at(reply: Reply, path: Str) -> Int { money_at(reply, path).units }

fn Model.compare_parts(self, office: Office) {
  listed = office.analyst.get("/deductions?limit=100")
  expect listed.int_at("items.size") == @deductions.size
  for at, deduction in @deductions {
    expect listed.int_at("items.{at}.id") == deduction.id
    expect @parts(deduction) == Parts {
      accepted: cents_at(listed, "items.{at}.parts.accepted"),
      recovered: cents_at(listed, "items.{at}.parts.recovered"),
      written_off: cents_at(listed, "items.{at}.parts.written_off"),
      open: cents_at(listed, "items.{at}.parts.open"),
    }
  }
}

fn Model.compare_billback(self, office: Office, billback: Deduction, dispute: Reply) {
  (turns, about) = (@turns_of(billback), billback.sum.about)
  listed = office.analyst.get("/deductions/{billback.id}/invoices?limit=100")
  expect listed.int_at("items.size") == turns.size
  for at, turn in turns {
    (item, shown) = ("items.{at}", @shown_on(turn.invoice, about))
    expect listed.int_at("{item}.invoice_id") == turn.invoice.id
    expect listed.int_at("{item}.units") == shown.units
    expect cents_at(listed, "{item}.owed") == shown.cents
    expect cents_at(listed, "{item}.available") == turn.available
    expect cents_at(listed, "{item}.used") == turn.used
  }

  uncredited = turns.sum(each => @uncredited(each.invoice, about))
  available = turns.sum(each => each.available)
  expect cents_at(dispute, "facts.support.credited") == @shown(billback).cents - uncredited
  expect cents_at(dispute, "facts.support.withheld") == uncredited - available
}

fn Model.compare_dispute(self, office: Office, deduction: Deduction) {
  (shown, open) = (@shown(deduction), @parts(deduction).open)
  dispute = office.analyst.get("/deductions/{deduction.id}/dispute")
  match deduction.cites {
    :invoice(_) => expect dispute.text_at("facts.support.finding") == shown.finding
    :period(_) => @compare_billback(office, deduction, dispute)
  }

  expect dispute.int_at("facts.support.units") == shown.units
  expect cents_at(dispute, "facts.support.owed") == shown.cents
  expect cents_at(dispute, "amount") == open

  expect dispute.contains(`"letter"`) == (open > 0)
  if open == 0 { return }
  letter = dispute.text_at("letter")
  expect letter.starts_with("To: Retailer {deduction.cites.retailer()}\n")
  expect letter.contains(shown.words) and letter.contains("Please repay {Money.units(open)}.")

  naming = letter.lines().filter(line => line.contains(" under ") and not line.contains("credited"))
  expect naming.join("\n") == @names_earlier(deduction).join("\n")
}

// Reads a few at a time, so that a page often ends among those with one deadline.
fn Model.compare_work(self, office: Office, filter: Str, expected: [Deduction]) {
  var after = ""
  for first in 0..max(expected.size, 1) by 4 {
    page = office.analyst.get("/work-list?limit=4&after={after}&{filter}")
    on_page = expected[first..].first_items(4)
    expect page.int_at("items.size") == on_page.size
    for at, deduction in on_page {
      item = "items.{at}"
      expect page.int_at("{item}.deduction_id") == deduction.id
      expect page.text_at("{item}.reference") == deduction.reference
      match deduction.cites {
        :invoice(invoice) => expect page.text_at("{item}.invoice_number") == invoice.number
        :period(_) => expect not page.json_at(item).contains("invoice_number")
      }

      expect page.text_at("{item}.retailer") == "Retailer {deduction.cites.retailer()}"
      expect cents_at(page, "{item}.open") == @parts(deduction).open
      expect page.text_at("{item}.dispute_by") == date(deduction.deadline)
      expect page.int_at("{item}.days_left") == deduction.deadline - @today
      if page.text_at("{item}.stage") == "filed" { expect @has_asked_for_all(deduction) }
      expect page.text_at("{item}.stage") == @stage(deduction).name
    }

    has_more = first + 4 < expected.size
    expect page.contains(`"next":"`) == has_more
    if has_more { after = page.text_at("next") }
  }
}

// The whole list, and whichever of its filters has its turn.
fn Model.compare_work_list(self, office: Office, turn: Int) {
  whole = @work_list()
  @compare_work(office, "", whole)

  retailer = [none, some(1), some(2)][turn % 3]
  stage = Stage.all.get(turn % 4)
  filter = "retailer_id={retailer.map(id => "{id}") else ""}&stage={stage?.name else ""}"
  @compare_work(office, filter, whole.filter(each => {
    (retailer is none or retailer == each.cites.retailer())
      and (stage is none or stage == @stage(each))
  }))
}

// Start with deductions, so that even a short series has something to change.
fn opening() -> List<Step> {
  var steps: List<Step> = [
    :change_terms(Terms { retailer: 1, window: 10, fee: 300 }),
    :change_terms(Terms { retailer: 2, window: 9, fee: 725 }),
    :ship(Shipment { retailer: 1, day: 10 }),
    :ship(Shipment { retailer: 2, day: 10 }),
    :ship(Shipment { retailer: 1, day: 11 }),
    :deduct(1, Notice { sum: Sum { about: :deal, cents: 1500 } }),
  ]
  for about in [About.tea, :jam, :deal, :delay] {
    steps.push(:deduct(0, Notice { sum: Sum { about, cents: 1500 } }))
  }

  steps
}

// Returns the findings, stages and outcomes of cheques that were compared.
fn compare_over(steps: [Step]) -> Set<Text> {
  var seen = Set<Text>()
  with_office(office => {
    _ = office.add_retailer("ValueCo")
    var model = Model {}
    for at, step in opening() { model.step(office, "FIRST-{at}", step) }

    for at, step in steps {
      model.step(office, "REF-{at}", step)
      expect model.overdrawn() is none
      model.compare_parts(office)
      model.compare_work_list(office, at)
      for deduction in model.work_list() { seen.add(model.stage(deduction).name) }

      // A dispute takes many statements, so they take turns until the end.
      if not model.deductions.is_empty() {
        deduction = model.deductions[at % model.deductions.size]
        model.compare_dispute(office, deduction)
        seen.add(model.shown(deduction).finding)
      }
    }

    for deduction in model.deductions { model.compare_dispute(office, deduction) }
    seen.add_all(model.cheques_seen)
  })

  seen
}

test "the server agrees with a plain model" (steps: Steps) {
  set_time_limit(5m)
  _ = compare_over(steps)
}

// ## Long series

// Generated series are short, and seldom file, repay and void on one deduction. These return to the
// oldest few entries again and again.
fn draw_step(edit rng: Rng) -> Step {
  which: Which = if rng.chance(0.6) { rng.below(3) } else { rng.between(0, 12) }
  retailer: Retailer = rng.between(1, 2)
  day: ShippingDay = rng.between(9, 12)
  days: Days = rng.between(0, 2)
  sum = Sum { about: About.all[rng.below(About.all.size)], cents: rng.between(1, 4000) }

  match rng.below(40) {
    0 => :next_day
    1 => :change_terms(Terms { retailer, window: rng.between(7, 12), fee: rng.between(0, 1000) })
    2 => :ship(Shipment { retailer, day, has_no_due_date: rng.chance(0.5) })
    3..=6 => :receive(which, Delivery {
      tea_short: rng.below(13),
      jam_short: rng.below(13),
      is_late: rng.chance(0.5),
      is_small: rng.chance(0.3),
    })
    7..=9 => :agree(Deal {
      retailer,
      is_coupon: rng.chance(0.3),
      first_day: day,
      more_days: days,
      tea: if rng.chance(0.7) { rng.below(31) } else { none },
      jam: if rng.chance(0.5) { rng.below(31) } else { none },
    })
    10..=11 => :credit(which, Sum { ..sum, cents: rng.between(1, 500) })
    12..=16 => :deduct(which, Notice {
      sum,
      days_late: days,
      deadline: if rng.chance(0.4) { rng.between(28, 32) } else { none },
    })
    17..=23 => :settle(which, Payment {
      cents: if rng.chance(0.8) { rng.between(1, 700) } else { none },
      is_write_off: rng.chance(0.3),
      include_accepted: rng.chance(0.25),
      days_ago: days,
    })
    24..=29 => :file(which, days)
    30..=32 => :void(:settlement, which)
    else => :void(Kind.all[rng.below(Kind.all.size)], which)
  }
}

test "the server agrees with the model over long series, which reach every finding and stage" {
  set_time_limit(5m)
  var seen = Set<Text>()
  for seed in 1..=8 {
    var rng = random.new(u64(seed))
    seen.add_all(compare_over(List.filled_by(150, _ => draw_step(edit rng))))
  }

  for finding in Finding.all { expect seen.has(finding.name) }
  for stage in Stage.all { expect seen.has(stage.name) }
}

// These all concern the first shortage of tea. Their sums are round, so that one often makes up for
// another exactly.
fn draw_dispute_step(edit rng: Rng) -> Step {
  (which, days, cents) = (rng.below(13), rng.below(3), 100 * rng.between(1, 3))
  match rng.below(16) {
    0..=2 => :file(1, days)
    3..=6 => :settle(1, Payment {
      cents,
      is_write_off: rng.chance(0.5),
      include_accepted: false,
      days_ago: days,
    })
    7..=9 => :void(:settlement, which)
    10 => :credit(0, Sum { about: :tea, cents })
    11 => :void(:credit, which)
    12..=13 => :void(:filing, which)
    else => :set_clock_back
  }
}

test "the server agrees with the model as one dispute is filed, settled and reopened" {
  set_time_limit(5m)
  delivery = Delivery { tea_short: 2, jam_short: 0, is_late: false, is_small: false }
  var rng = random.new(u64(each(1..=3)))
  _ = compare_over(
    [Step.receive(0, delivery)] + List.filled_by(120, _ => draw_dispute_step(edit rng))
  )
}

// Three deductions are after one shortage, so what a repayment frees has somewhere to go.
fn draw_repayment_step(edit rng: Rng) -> Step {
  (deduction, days, cents) = ([1, 5, 6][rng.below(3)], rng.below(3), 500 * rng.between(1, 3))
  match rng.below(12) {
    0..=4 => :settle(deduction, Payment {
      cents: if rng.chance(0.8) { cents } else { none },
      is_write_off: rng.chance(0.2),
      include_accepted: rng.chance(0.7),
      days_ago: days,
    })
    5..=7 => :void(:settlement, rng.below(13))
    8 => :file(deduction, days)
    9 => :credit(0, Sum { about: :tea, cents: 500 })
    else => :void(:credit, rng.below(13))
  }
}

test "the server agrees with the model as one shortage is taken three times and repaid" {
  set_time_limit(5m)
  delivery = Delivery { tea_short: 8, jam_short: 0, is_late: false, is_small: false }
  again = Step.deduct(0, Notice { sum: Sum { about: :tea, cents: 1500 } })
  var rng = random.new(u64(each(1..=3)))
  _ = compare_over(
    [Step.receive(0, delivery), again, again]
      + List.filled_by(80, _ => draw_repayment_step(edit rng))
  )
}

// Promotions come and go for both retailers, whatever their dates and products.
fn draw_credit_step(edit rng: Rng) -> Step {
  is_coupon = rng.chance(0.3)
  sum = Sum { about: if is_coupon { :coupon } else { :deal }, cents: rng.between(1, 500) }
  match rng.below(8) {
    0..=1 => :agree(Deal {
      retailer: rng.between(1, 2),
      is_coupon,
      first_day: rng.between(9, 11),
      more_days: 1,
      tea: if rng.chance(0.7) { rng.below(31) } else { none },
      jam: none,
    })
    2..=5 => :credit(rng.below(3), sum)
    6 => :void(:promotion, rng.below(13))
    else => :void(:credit, rng.below(13))
  }
}

test "the server agrees with the model as promotions are credited, voided and entered again" {
  set_time_limit(5m)
  var rng = random.new(u64(each(1..=3)))
  _ = compare_over(List.filled_by(50, _ => draw_credit_step(edit rng)))
}

fn draw_invoice_step(edit rng: Rng) -> Step {
  if rng.chance(0.4) { return :void(:invoice, rng.below(13)) }
  shipment = Shipment { retailer: rng.between(1, 2), day: 10 }
  if rng.chance(0.2) { :ship(shipment) } else { :ship_again(rng.below(13), shipment) }
}

test "the server agrees with the model as invoices' numbers are used again" {
  set_time_limit(5m)
  var rng = random.new(1)
  _ = compare_over(List.filled_by(60, _ => draw_invoice_step(edit rng)))
}

fn draw_terms_step(edit rng: Rng) -> Step {
  retailer: Retailer = rng.between(1, 2)
  which: Which = rng.below(13)
  match rng.below(6) {
    0..=2 => :change_terms(Terms {
      retailer,
      window: rng.between(7, 12),
      fee: if rng.chance(0.5) { 250 * rng.below(3) } else { none },
    })
    3 => :ship(Shipment { retailer, day: 10 })
    4 => :receive(which, Delivery { tea_short: 0, jam_short: 0, is_late: true, is_small: false })
    else => :deduct(which, Notice { sum: Sum { about: :delay, cents: 2500 } })
  }
}

test "the server agrees with the model as terms change, with or without a late fee" {
  set_time_limit(5m)
  var rng = random.new(1)
  _ = compare_over(List.filled_by(60, _ => draw_terms_step(edit rng)))
}

// Most of these are after one allowance, on a few invoices whose evidence comes and goes.
fn draw_billback_step(edit rng: Rng) -> Step {
  (which, days) = (rng.below(13), rng.below(3))
  retailer: Retailer = if rng.chance(0.85) { 1 } else { 2 }
  day: ShippingDay = rng.between(9, 12)
  is_coupon = rng.chance(0.15)
  sum = Sum { about: if is_coupon { :coupon } else { :deal }, cents: 250 * rng.between(1, 16) }

  match rng.below(24) {
    0..=3 => :bill_back(Period { retailer, first_day: day, more_days: days }, Notice { sum })
    4..=5 => :deduct(which, Notice { sum: Sum { ..sum, cents: rng.between(1, 2000) } })
    6..=7 => :ship(Shipment { retailer, day })
    8 => :receive(which, Delivery {
      tea_short: rng.below(13),
      jam_short: rng.below(13),
      is_late: rng.chance(0.5),
      is_small: rng.chance(0.3),
    })
    9..=11 => :agree(Deal {
      retailer,
      is_coupon,
      first_day: rng.between(9, 10),
      more_days: 2,
      tea: rng.between(15, 30),
      jam: if rng.chance(0.5) { rng.below(31) } else { none },
    })
    12 => :credit(which, sum)
    13..=15 => :settle(which, Payment {
      cents: if rng.chance(0.7) { rng.between(1, 1500) } else { none },
      is_write_off: rng.chance(0.3),
      include_accepted: rng.chance(0.6),
      days_ago: days,
    })
    16 => :file(which, days)
    17..=19 => :void(:deduction, which)
    else => :void(Kind.all[rng.below(Kind.all.size)], which)
  }
}

test "the server agrees with the model as billbacks and deductions take the same allowances" {
  set_time_limit(5m)
  var rng = random.new(u64(each(1..=6)))
  _ = compare_over(List.filled_by(100, _ => draw_billback_step(edit rng)))
}

// Two memos' lines share grounds and allowances, with each other and with other deductions.
fn draw_memo_step(edit rng: Rng) -> Step {
  memo: Memo = if rng.chance(0.7) { 1 } else { 2 }
  if rng.chance(0.25) {
    return :repay_memo(Cheque {
      retailer: if rng.chance(0.85) { 1 } else { 2 },
      memo,
      number: rng.below(13),
      cents: if rng.chance(0.85) { rng.between(1, 4000) } else { none },
      day: if rng.chance(0.3) { rng.between(20, 22) } else { 29 },
    })
  }

  days_late: Days = rng.below(3)
  step = if rng.chance(0.6) { draw_billback_step(edit rng) } else { draw_step(edit rng) }
  match step {
    :deduct(which, notice) => :deduct(which, Notice { ..notice, days_late, memo })
    :bill_back(period, notice) => :bill_back(period, Notice { ..notice, days_late, memo })
    else => step
  }
}

test "the server agrees with the model as cheques repay whole memos" {
  set_time_limit(5m)
  var seen = Set<Text>()
  for seed in 1..=6 {
    var rng = random.new(u64(seed))
    seen.add_all(compare_over(List.filled_by(100, _ => draw_memo_step(edit rng))))
  }

  for outcome in ["no lines", "a repeat", "too early", "too much", "one line", "several lines"] {
    expect seen.has(outcome)
  }
}

// A few cheques are sent for memos, voided in parts and entered singly. Their sums are round, so
// that a part often fits exactly.
fn draw_cheque_step(edit rng: Rng) -> Step {
  (number, which) = (rng.below(2), rng.below(13))
  match rng.below(12) {
    0..=2 => :repay_memo(Cheque {
      retailer: if rng.chance(0.8) { 1 } else { 2 },
      memo: if rng.chance(0.8) { 1 } else { 2 },
      number,
      cents: 100 * rng.between(1, 9),
      day: 29,
    })
    3..=6 => :settle(rng.between(5, 10), Payment {
      cents: 100 * rng.between(1, 3),
      is_write_off: rng.chance(0.15),
      include_accepted: rng.chance(0.2),
      days_ago: 0,
      cheque: number,
    })
    else => :void(:settlement, which)
  }
}

test "the server agrees with the model as cheques are entered for memos and on their lines" {
  set_time_limit(5m)
  line = Notice { sum: Sum { about: :oil, cents: 300 }, memo: 1 }
  lines: List<Step> = [
    :deduct(0, line),
    :deduct(2, line),
    :bill_back(Period { retailer: 1, first_day: 10, more_days: 1 }, line),
    :deduct(0, Notice { ..line, sum: Sum { about: :jam, cents: 900 } }),
    :deduct(0, Notice { ..line, memo: 2 }),
    :deduct(1, line),
  ]
  var rng = random.new(u64(each(1..=3)))
  expect compare_over(lines + List.filled_by(120, _ => draw_cheque_step(edit rng)))
    .has("overdrawn singly")
}
