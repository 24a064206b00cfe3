// Takes each of a series of entries, voids and days in both the server and the plain model, and
// compares them after each. model_series.tests draws the series.
import json
import server/scenarios { Reply, move_clock }
import ./model {
  About, Cents, Cheque, Cited, Credit, Days, Deal, Deduction, Delivery, Few, Filing, Invoice, Memo,
  Model, Parts, Period, Promotion, Receipt, Retailer, Sent, Settlement, Shipment, Stage, Sum, Terms,
  date,
}
import ./office {
  Kind, Office, created, february_deal, invoice_body, is_invalid, is_refused, jam_short, late,
  money_at, tea_short, with_office,
}
import ./values { Money }

// ## Steps

// This chooses among the entries that stand.
pub type Which = Int where 0 <= it <= 12
pub type Deadline = Int where 28 <= it <= 32

pub data Notice { sum: Sum, days_late: Days = 0, deadline: Deadline? = none, memo: Memo? = none }

// One with no `cents` is for all that it may take. One with no `cheque` has a new reference.
pub data Payment {
  cents: Cents?,
  is_write_off: Bool,
  include_accepted: Bool,
  days_ago: Days,
  cheque: Few? = none,
}

pub type Step =
  | change_terms(Terms)
  | ship(Shipment)
  | ship_again(Which, Shipment)
  | receive(Which, Delivery)
  | agree(Deal)
  | credit(Which, Sum)
  | deduct(Which, Notice)
  | bill_back(Period, Notice)
  | settle(Which, Payment)
  | repay_memo(Cheque)
  | file(Which, Days)
  | void(Kind, Which)
  | next_day
  | set_clock_back

// ## Taking a step in both

data Driver {
  office: Office,
  model: Model = Model {},
  cheques_seen: Set<Text> = Set(),  // What has become of the cheques for memos.
}

table ground_of(about: About) -> Str {
  :tea    => tea_short
  :jam    => jam_short
  :oil    => `{"reason":"shortage","sku":"OIL"}`
  :deal   => february_deal
  :coupon => `{"reason":"promotion","promotion_code":"COUPON"}`
  :delay  => late
}

fn chosen<T: Copy>(entries: [T], which: Which) -> T? {
  if entries.is_empty() { none } else { entries[which % entries.size] }
}

fn Driver.change_terms(edit self, terms: Terms) {
  var body =
    json.object().put("name", "Retailer {terms.retailer}").put("dispute_window_days", terms.window)
  if terms.fee is some(fee) { body = body.put("late_fee_percent", Money.units(fee)) }
  reply = @office.sales.put("/retailers/{terms.retailer}", body.finish())

  agreed = @model.terms_after(terms)
  expect reply.status() == 200 and reply.int_at("dispute_window_days") == agreed.window
  expect agreed.fee == cents_at(reply, "late_fee_percent")
  @model.terms[terms.retailer] = agreed
}

fn Driver.ship(edit self, number: Str, shipment: Shipment) {
  due = if shipment.has_no_due_date { none } else { some(date(15)) }
  reply = @office.try_ship(invoice_body(number, date(shipment.day), shipment.retailer, due))
  if @model.holder_of(number) is some(retailer) {
    expect is_refused(reply, 409, "duplicate")
    expect reply.text_at("error").contains("Retailer {retailer}")
    return
  }

  fee = @model.terms_of(shipment.retailer).fee else panic("the opening agrees a fee")
  @model.invoices.push(Invoice { id: created(reply), number, shipment, fee })
  @model.numbers_used.push(number)
}

data RateLine is json.Json { sku: Text, allowance_per_unit: Money }

fn Driver.agree(edit self, deal: Deal) {
  var lines: List<RateLine> = [RateLine { sku: "OIL", allowance_per_unit: 1 }]
  for (sku, promoted) in [("TEA", deal.tea), ("JAM", deal.jam)] {
    lines.push(RateLine { sku, allowance_per_unit: Money.units(promoted else continue) })
  }

  body = json.object()
    .put("retailer_id", deal.retailer)
    .put("code", if deal.is_coupon { "COUPON" } else { "FEB" })
    .put("starts_on", date(deal.first_day))
    .put("ends_on", date(deal.first_day + deal.more_days))
    .put("lines", lines)
  reply = @office.sales.post("/promotions", body.finish())
  if @model.deal(deal.retailer, deal.is_coupon) is none {
    @model.promotions.push(Promotion { id: created(reply), deal })
  } else {
    expect is_refused(reply, 409, "duplicate")
  }
}

fn Driver.credit(edit self, reference: Str, invoice: Invoice, sum: Sum) {
  reply = @office.credit(invoice.id, reference, ground_of(sum.about), Money.units(sum.cents))
  match @model.bad_field_of_credit(invoice, sum.about) {
    some(field) => expect is_invalid(reply, field)
    none => @model.credits.push(Credit { id: created(reply), invoice: invoice.id, sum })
  }
}

fn Driver.deduct(edit self, unused: Str, cites: Cited, notice: Notice) {
  Notice { sum, days_late, deadline, memo } = notice
  reference = memo.map(number => "M-{number}") else "{unused}"
  (day, amount) = (20 + days_late, Money.units(sum.cents))
  dispute_by = deadline.map(last => date(last))
  reply = match cites {
    :invoice(invoice) =>
      @office.deduct(invoice.id, reference, ground_of(sum.about), amount, date(day), dispute_by)
    :period(period) => {
      code = if sum.about == :coupon { "COUPON" } else { "FEB" }
      (from, to) = (date(period.first_day), date(period.first_day + period.more_days))
      @office.bill_back(reference, amount, code, from, to, date(day), dispute_by, period.retailer)
    }
  }

  if @model.has_deduction(reference, cites, sum.about) {
    expect is_refused(reply, 409, "duplicate")
    return
  }

  @model.deductions.push(Deduction {
    id: created(reply),
    reference,
    cites,
    sum,
    day,
    deadline: deadline else @model.usual_deadline(cites, day),
  })
}

fn Driver.settle(edit self, unused: Str, deduction: Deduction, payment: Payment) {
  Payment { is_write_off, include_accepted, .. } = payment
  reference = payment.cheque.map(number => "CHK-{number}") else "{unused}"
  (id, before) = (deduction.id, @model.parts(deduction))
  held = @model.held(deduction)
  cents: Int = payment.cents else max(if include_accepted { held } else { before.open }, 1)
  day = @model.today - payment.days_ago
  flag = if include_accepted { some(true) } else { none }
  reply = if is_write_off {
    @office.write_off(id, reference, Money.units(cents), date(day), flag)
  } else {
    @office.repay(id, reference, Money.units(cents), date(day), flag)
  }

  new = Settlement { id: 0, deduction: id, reference, cents, is_write_off }
  match @model.settlement_refusal(deduction, new, include_accepted) {
    some(:write_off_of_accepted) => expect is_invalid(reply, "include_accepted")
    some(:past_cheque(sent)) => {
      expect is_refused(reply, 409, "duplicate")
      expect reply.text_at("error").contains(" {Money.units(sent.cents)}")
      @cheques_seen.add("overdrawn singly")
    }
    some(:repeat) => expect is_refused(reply, 409, "duplicate")
    some(:more_than_held) => expect is_refused(reply, 409, "more_than_held")
    some(:more_than_open) => {
      expect is_refused(reply, 409, "more_than_open")
      message = reply.text_at("error")
      has_remedy = not is_write_off and before.accepted > 0
      expect message.contains("include_accepted") == has_remedy
      if has_remedy { expect message.contains(" {Money.units(before.accepted)} ") }
    }
    none => {
      @model.settlements.push(Settlement { ..new, id: created(reply) })
      expect @model.parts(deduction).accepted == before.accepted - max(cents - before.open, 0)
    }
  }
}

// Returns what became of the cheque.
fn Driver.repay_memo(edit self, cheque: Cheque) -> Text {
  (memo, day) = ("M-{cheque.memo}", date(cheque.day))
  open = @model.lines(cheque).sum(each => @model.parts(each).open)
  cents: Int = cheque.cents else max(open, 1)
  reply =
    @office.repay_memo(memo, cheque.reference(), Money.units(cents), day, retailer: cheque.retailer)

  match @model.outcome_of(cheque, cents) {
    :no_lines => {
      expect reply.status() == 404
      "no lines"
    }
    :repeat => {
      expect is_refused(reply, 409, "duplicate")
      "a repeat"
    }
    :too_early => {
      expect is_invalid(reply, "settled_on")
      "too early"
    }
    :too_much => {
      expect is_refused(reply, 409, "more_than_open")
      expect reply.text_at("error").contains(" {Money.units(open)} ")
      "too much"
    }
    :paid(added) => {
      expect reply.status() == 201 and reply.int_at("repayments.size") == added.size
      for at, repayment in added {
        expect reply.int_at("repayments.{at}.deduction_id") == repayment.deduction
        expect cents_at(reply, "repayments.{at}.amount") == repayment.cents
        @model.settlements.push(Settlement { ..repayment, id: reply.int_at("repayments.{at}.id") })
      }

      repayments = @model.settlements.last_items(added.size).map(each => each.id)
      @model.sent.push(Sent { cheque, cents, repayments })
      if added.size == 1 { "one line" } else { "several lines" }
    }
  }
}

fn Driver.file(edit self, deduction: Deduction, day: Int) {
  reply = @office.file(deduction.id, date(day))
  if @model.filing_refusal(deduction, day) is some(code) {
    expect is_refused(reply, 409, code)
    return
  }

  Parts { open, accepted, .. } = @model.parts(deduction)
  expect cents_at(reply, "amount") == open
  expect reply.text_at("letter").contains(@model.shown(deduction).words)
  @model.filings.push(Filing {
    id: created(reply),
    deduction: deduction.id,
    asked_for: open,
    accepted,
    settled_before: @model.settled(deduction.id),
  })
}

fn Driver.standing(self, kind: Kind) -> List<Int> {
  match kind {
    :invoice => @model.invoices.map(each => each.id)
    :receipt => @model.receipts.map(each => each.id)
    :promotion => @model.promotions.map(each => each.id)
    :credit => @model.credits.map(each => each.id)
    :deduction => @model.deductions.map(each => each.id)
    :settlement => @model.settlements.map(each => each.id)
    :filing => @model.filings.map(each => each.id)
  }
}

fn Driver.remove(edit self, kind: Kind, id: Int) {
  match kind {
    :invoice => @model.invoices.retain(each => each.id != id)
    :receipt => @model.receipts.retain(each => each.id != id)
    :promotion => @model.promotions.retain(each => each.id != id)
    :credit => @model.credits.retain(each => each.id != id)
    :deduction => @model.deductions.retain(each => each.id != id)
    :settlement => @model.settlements.retain(each => each.id != id)
    :filing => @model.filings.retain(each => each.id != id)
  }
}

fn Driver.void(edit self, kind: Kind, which: Which) {
  id = chosen(@standing(kind), which) else return
  can_void = match kind {
    :invoice => @model.can_void_invoice(id)
    :deduction => @model.can_void_deduction(id)
    :receipt | :promotion | :credit | :settlement | :filing => true
  }

  expect @office.try_void(kind, id).status() == if can_void { 204 } else { 409 }
  if can_void { @remove(kind, id) }
}

fn Driver.step(edit self, reference: Str, step: Step) {
  match step {
    :change_terms(terms) => @change_terms(terms)
    :ship(shipment) => @ship(reference, shipment)
    :ship_again(which, shipment) => @ship(chosen(@model.numbers_used, which) else return, shipment)
    :receive(which, delivery) => {
      invoice = (chosen(@model.invoices, which) else return).id
      on = date(if delivery.is_late { 16 } else { 15 })
      id = created(@office.receive(invoice, reference, delivery.tea(), delivery.jam(), on))
      @model.receipts.push(Receipt { id, invoice, delivery })
    }
    :agree(deal) => @agree(deal)
    :credit(which, sum) => @credit(reference, chosen(@model.invoices, which) else return, sum)
    :deduct(which, notice) =>
      @deduct(reference, :invoice(chosen(@model.invoices, which) else return), notice)
    // A billback can only be for a promotion.
    :bill_back(period, notice) => {
      sum = Sum { ..notice.sum, about: if notice.sum.about == :coupon { :coupon } else { :deal } }
      @deduct(reference, :period(period), Notice { ..notice, sum })
    }
    :settle(which, payment) =>
      @settle(reference, chosen(@model.deductions, which) else return, payment)
    :repay_memo(cheque) => @cheques_seen.add(@repay_memo(cheque))
    :file(which, days_ago) =>
      @file(chosen(@model.deductions, which) else return, @model.today - days_ago)
    :void(kind, which) => @void(kind, which)
    :next_day => {
      move_clock(24h)
      @model.today += 1
    }
    // What happened first mustn't be judged by the clock, which overlapping requests also upset.
    :set_clock_back => move_clock(-10s)
  }
}

// ## Comparing them

fn cents_at(reply: Reply, path: Str) -> Int { money_at(reply, path).units }

fn Driver.compare_parts(self) {
  listed = @office.analyst.get("/deductions?limit=100")
  expect listed.int_at("items.size") == @model.deductions.size
  for at, deduction in @model.deductions {
    expect listed.int_at("items.{at}.id") == deduction.id
    expect @model.parts(deduction) == Parts {
      accepted: cents_at(listed, "items.{at}.parts.accepted"),
      recovered: cents_at(listed, "items.{at}.parts.recovered"),
      written_off: cents_at(listed, "items.{at}.parts.written_off"),
      open: cents_at(listed, "items.{at}.parts.open"),
    }
  }
}

fn Driver.compare_billback(self, billback: Deduction, dispute: Reply) {
  (turns, about) = (@model.turns_of(billback), billback.sum.about)
  listed = @office.analyst.get("/deductions/{billback.id}/invoices?limit=100")
  expect listed.int_at("items.size") == turns.size
  for at, turn in turns {
    (item, shown) = ("items.{at}", @model.shown_on(turn.invoice, about))
    expect listed.int_at("{item}.invoice_id") == turn.invoice.id
    expect listed.int_at("{item}.units") == shown.units
    expect cents_at(listed, "{item}.owed") == shown.cents
    expect cents_at(listed, "{item}.available") == turn.available
    expect cents_at(listed, "{item}.used") == turn.used
  }

  uncredited = turns.sum(each => @model.uncredited(each.invoice, about))
  available = turns.sum(each => each.available)
  expect cents_at(dispute, "facts.support.credited") == @model.shown(billback).cents - uncredited
  expect cents_at(dispute, "facts.support.withheld") == uncredited - available
}

fn Driver.compare_dispute(self, deduction: Deduction) {
  (shown, open) = (@model.shown(deduction), @model.parts(deduction).open)
  dispute = @office.analyst.get("/deductions/{deduction.id}/dispute")
  match deduction.cites {
    :invoice(_) => expect dispute.text_at("facts.support.finding") == shown.finding
    :period(_) => @compare_billback(deduction, dispute)
  }

  expect dispute.int_at("facts.support.units") == shown.units
  expect cents_at(dispute, "facts.support.owed") == shown.cents
  expect cents_at(dispute, "amount") == open

  expect dispute.contains(`"letter"`) == (open > 0)
  if open == 0 { return }
  letter = dispute.text_at("letter")
  expect letter.starts_with("To: Retailer {deduction.cites.retailer()}\n")
  expect letter.contains(shown.words) and letter.contains("Please repay {Money.units(open)}.")

  naming = letter.lines().filter(line => line.contains(" under ") and not line.contains("credited"))
  expect naming.join("\n") == @model.names_earlier(deduction).join("\n")
}

// Reads a few at a time, so that a page often ends among those with one deadline.
fn Driver.compare_work(self, filter: Str, expected: [Deduction]) {
  var after = ""
  for first in 0..max(expected.size, 1) by 4 {
    page = @office.analyst.get("/work-list?limit=4&after={after}&{filter}")
    on_page = expected[first..].first_items(4)
    expect page.int_at("items.size") == on_page.size
    for at, deduction in on_page {
      item = "items.{at}"
      expect page.int_at("{item}.deduction_id") == deduction.id
      expect page.text_at("{item}.reference") == deduction.reference
      match deduction.cites {
        :invoice(invoice) => expect page.text_at("{item}.invoice_number") == invoice.number
        :period(_) => expect not page.json_at(item).contains("invoice_number")
      }

      expect page.text_at("{item}.retailer") == "Retailer {deduction.cites.retailer()}"
      expect cents_at(page, "{item}.open") == @model.parts(deduction).open
      expect page.text_at("{item}.dispute_by") == date(deduction.deadline)
      expect page.int_at("{item}.days_left") == deduction.deadline - @model.today
      if page.text_at("{item}.stage") == "filed" { expect @model.has_asked_for_all(deduction) }
      expect page.text_at("{item}.stage") == @model.stage(deduction).name
    }

    has_more = first + 4 < expected.size
    expect page.contains(`"next":"`) == has_more
    if has_more { after = page.text_at("next") }
  }
}

// The whole list, and whichever of its filters has its turn.
fn Driver.compare_work_list(self, turn: Int) {
  whole = @model.work_list()
  @compare_work("", whole)

  retailer = [none, some(1), some(2)][turn % 3]
  stage = Stage.all.get(turn % 4)
  filter = "retailer_id={retailer.map(id => "{id}") else ""}&stage={stage?.name else ""}"
  @compare_work(filter, whole.filter(each => {
    (retailer is none or retailer == each.cites.retailer())
      and (stage is none or stage == @model.stage(each))
  }))
}

// Start with deductions, so that even a short series has something to change.
fn opening() -> List<Step> {
  var steps: List<Step> = [
    :change_terms(Terms { retailer: 1, window: 10, fee: 300 }),
    :change_terms(Terms { retailer: 2, window: 9, fee: 725 }),
    :ship(Shipment { retailer: 1, day: 10 }),
    :ship(Shipment { retailer: 2, day: 10 }),
    :ship(Shipment { retailer: 1, day: 11 }),
    :deduct(1, Notice { sum: Sum { about: :deal, cents: 1500 } }),
  ]
  for about in [About.tea, :jam, :deal, :delay] {
    steps.push(:deduct(0, Notice { sum: Sum { about, cents: 1500 } }))
  }

  steps
}

// Returns the findings, stages and outcomes of cheques that were compared.
pub fn compare_over(steps: [Step]) -> Set<Text> {
  var seen = Set<Text>()
  with_office(office => {
    _ = office.add_retailer("ValueCo")
    var driver = Driver { office }
    for at, step in opening() { driver.step("FIRST-{at}", step) }

    for at, step in steps {
      driver.step("REF-{at}", step)
      expect driver.model.overdrawn() is none
      driver.compare_parts()
      driver.compare_work_list(at)
      for deduction in driver.model.work_list() { seen.add(driver.model.stage(deduction).name) }

      // A dispute takes many statements, so they take turns until the end.
      if not driver.model.deductions.is_empty() {
        deduction = driver.model.deductions[at % driver.model.deductions.size]
        driver.compare_dispute(deduction)
        seen.add(driver.model.shown(deduction).finding)
      }
    }

    for deduction in driver.model.deductions { driver.compare_dispute(deduction) }
    seen.add_all(driver.cheques_seen)
  })

  seen
}
