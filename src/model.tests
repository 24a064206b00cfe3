// Compares the server with a plain model, after each of a random series of entries and voids. The
// model counts cents and units, and shares no code with the server.
import keys
import server/scenarios { Reply }
import ./office {
  Office, created, february_deal, jam_short, late, tea_short, test_keys, with_office,
}
import ./values { Money }

with scenarios
with Keys, keys.KeyChecks = test_keys()

table About | json: Str {
  tea       | tea_short
  jam       | jam_short
  deal      | february_deal
  delay     | late
}

// The first invoice was shipped on the promotion's last day, and the second on the day after.
type Invoice = Int where 1 <= it <= 2
type Cents = Int where 1 <= it <= 4000
type Few = Int where 0 <= it <= 12

data Delivery { invoice: Invoice, tea_short: Few, jam_short: Few, is_late: Bool, is_small: Bool }
data Sum { invoice: Invoice, about: About, cents: Cents }
data Payment { which: Few, cents: Cents, is_write_off: Bool }

type Step = receive(Delivery) | agree | credit(Sum) | deduct(Sum) | settle(Payment) | void(Few)
type Steps = List<Step> where it.size <= 20

type Entry = receipt(Delivery) | promotion | credit(Sum) | deduction(Sum) | settlement(Int, Payment)
data Entered { id: Int, entry: Entry }

// The entries that stand, oldest first.
data Model { entered: List<Entered> = [] }

fn Delivery.tea(self) -> Int {
  if @is_small { @tea_short } else { 100 - @tea_short }
}

fn Delivery.jam(self) -> Int {
  if @is_small { @jam_short } else { 40 - @jam_short }
}

fn Model.deliveries(self, invoice: Invoice) -> List<Delivery> {
  @entered.filter_map(each => {
    if each.entry is :receipt(delivery) and delivery.invoice == invoice { delivery } else { none }
  })
}

fn Model.owed(self, invoice: Invoice, about: About) -> Int {
  deliveries = @deliveries(invoice)
  var tea_due = 100, jam_due = 40, late_cents = 0
  for delivery in deliveries.sorted_by(each => each.is_late) {
    (tea, jam) = (min(tea_due, delivery.tea()), min(jam_due, delivery.jam()))
    if delivery.is_late { late_cents += tea * 250 + jam * 500 }
    tea_due -= tea
    jam_due -= jam
  }

  (tea_lost, jam_lost) = if deliveries.is_empty() { (0, 0) } else { (tea_due, jam_due) }
  is_promoted = invoice == 1 and @entered.any(each => each.entry is :promotion)
  match about {
    :tea => tea_lost * 250
    :jam => jam_lost * 500
    :deal => if is_promoted { (100 - tea_lost) * 20 } else { 0 }
    :delay => late_cents * 3 / 100
  }
}

fn Model.settled(self, id: Int, is_write_off: Bool) -> Int {
  @entered.sum(each => match each.entry {
    :settlement(of, payment) if of == id and payment.is_write_off == is_write_off =>
      Int(payment.cents)
    else => 0
  })
}

fn Model.deductions(self) -> List<(Int, Sum)> {
  @entered.filter_map(each => if each.entry is :deduction(sum) { (each.id, sum) } else { none })
}

// Accepted, recovered, written off and open.
fn Model.parts(self, id: Int, sum: Sum) -> (Int, Int, Int, Int) {
  var already_had = 0
  for each in @entered {
    match each.entry {
      :credit(other) if (other.invoice, other.about) == (sum.invoice, sum.about) =>
        already_had += other.cents
      :deduction(other)
        if (other.invoice, other.about) == (sum.invoice, sum.about) and each.id < id =>
          already_had += other.cents - @settled(each.id, false)
      else => {}
    }
  }

  (recovered, written_off) = (@settled(id, false), @settled(id, true))
  rest = sum.cents - recovered - written_off
  accepted = (@owed(sum.invoice, sum.about) - already_had).clamp(0, rest)
  (accepted, recovered, written_off, rest - accepted)
}

fn Model.note(edit self, reply: Reply, entry: Entry, is_allowed: Bool = true) {
  if is_allowed {
    @entered.push(Entered { id: created(reply), entry })
  } else {
    expect reply.status() == 409
  }
}

fn Model.settle(edit self, office: Office, reference: Str, payment: Payment) {
  deductions = @deductions()
  if deductions.is_empty() { return }

  (id, sum) = deductions[payment.which % deductions.size]
  amount = Money.units(payment.cents)
  reply = if payment.is_write_off {
    office.write_off(id, reference, amount)
  } else {
    office.repay(id, reference, amount)
  }

  @note(reply, :settlement(id, payment), payment.cents <= @parts(id, sum).3)
}

fn Model.void(edit self, office: Office, at: Int) {
  Entered { id, entry } = @entered[at]
  reply = match entry {
    :receipt(_) => office.shipping.post("/receipts/{id}/void", "")
    :promotion => office.sales.post("/promotions/{id}/void", "")
    :credit(_) => office.analyst.post("/credits/{id}/void", "")
    :deduction(_) => office.analyst.post("/deductions/{id}/void", "")
    :settlement(_, _) => office.analyst.post("/settlements/{id}/void", "")
  }

  is_refused = entry is :deduction(_) and @settled(id, true) + @settled(id, false) > 0
  expect reply.status() == if is_refused { 409 } else { 204 }
  if not is_refused { _ = @entered.remove(at) }
}

fn Model.step(edit self, office: Office, reference: Str, step: Step) {
  match step {
    :receive(it) => {
      on = if it.is_late { "2027-02-16" } else { "2027-02-15" }
      @note(office.receive(it.invoice, reference, it.tea(), it.jam(), on), :receipt(it))
    }
    :agree =>
      @note(office.agree("FEB"), :promotion, @entered.all(each => each.entry is not :promotion))
    :credit(sum) => {
      reply = office.credit(sum.invoice, reference, sum.about.json, Money.units(sum.cents))
      @note(reply, :credit(sum))
    }
    :deduct(sum) => {
      reply = office.deduct(sum.invoice, reference, sum.about.json, Money.units(sum.cents))
      @note(reply, :deduction(sum))
    }
    :settle(payment) => @settle(office, reference, payment)
    :void(which) => if not @entered.is_empty() { @void(office, which % @entered.size) }
  }
}

fn Model.compare(self, office: Office) {
  var open_ids = List<Int>()
  for (id, sum) in @deductions() {
    (accepted, recovered, written_off, open) = office.parts(id)
    expect (accepted.units, recovered.units, written_off.units, open.units) == @parts(id, sum)
    if open > 0 { open_ids.push(id) }
  }

  work = office.analyst.get("/work-list")
  listed = List.filled_by(work.int_at("items.size"), at => work.int_at("items.{at}.deduction_id"))
  expect listed == open_ids
}

test "the server agrees with a plain model" (steps: Steps) {
  set_time_limit(5m)
  with_office(office => {
    expect office.ship("A", "2027-02-10") == 1 and office.ship("B", "2027-02-11") == 2

    // Start with deductions, so that even a short series has something to change.
    var model = Model {}
    for about in About.all {
      model.step(office, "FIRST", :deduct(Sum { invoice: 1, about, cents: 1500 }))
    }

    for at, step in steps {
      model.step(office, "REF-{at}", step)
      model.compare(office)
    }
  })
}
