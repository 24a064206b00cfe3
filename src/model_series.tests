// The series of steps over which model_driver.tests compares the server with the plain model.
import keys
import random { Rng }
import server/scenarios
import ./model {
  About, Cheque, Days, Deal, Delivery, Memo, Period, Retailer, Shipment, ShippingDay, Stage, Sum,
  Terms,
}
import ./model_driver { Notice, Payment, Step, Which, compare_over }
import ./office { Kind, test_keys }
import ./support { Finding }

with scenarios
with Keys, keys.KeyChecks = test_keys()

type Steps = List<Step> where it.size <= 20

test "the server agrees with a plain model" (steps: Steps) {
  set_time_limit(5m)
  _ = compare_over(steps)
}

// ## Long series

// Generated series are short, and seldom file, repay and void on one deduction. These return to the
// oldest few entries again and again.
fn draw_step(edit rng: Rng) -> Step {
  which: Which = if rng.chance(0.6) { rng.below(3) } else { rng.between(0, 12) }
  retailer: Retailer = rng.between(1, 2)
  day: ShippingDay = rng.between(9, 12)
  days: Days = rng.between(0, 2)
  sum = Sum { about: About.all[rng.below(About.all.size)], cents: rng.between(1, 4000) }

  match rng.below(40) {
    0 => :next_day
    1 => :change_terms(Terms { retailer, window: rng.between(7, 12), fee: rng.between(0, 1000) })
    2 => :ship(Shipment { retailer, day, has_no_due_date: rng.chance(0.5) })
    3..=6 => :receive(which, Delivery {
      tea_short: rng.below(13),
      jam_short: rng.below(13),
      is_late: rng.chance(0.5),
      is_small: rng.chance(0.3),
    })
    7..=9 => :agree(Deal {
      retailer,
      is_coupon: rng.chance(0.3),
      first_day: day,
      more_days: days,
      tea: if rng.chance(0.7) { rng.below(31) } else { none },
      jam: if rng.chance(0.5) { rng.below(31) } else { none },
    })
    10..=11 => :credit(which, Sum { ..sum, cents: rng.between(1, 500) })
    12..=16 => :deduct(which, Notice {
      sum,
      days_late: days,
      deadline: if rng.chance(0.4) { rng.between(28, 32) } else { none },
    })
    17..=23 => :settle(which, Payment {
      cents: if rng.chance(0.8) { rng.between(1, 700) } else { none },
      is_write_off: rng.chance(0.3),
      include_accepted: rng.chance(0.25),
      days_ago: days,
    })
    24..=29 => :file(which, days)
    30..=32 => :void(:settlement, which)
    else => :void(Kind.all[rng.below(Kind.all.size)], which)
  }
}

test "the server agrees with the model over long series, which reach every finding and stage" {
  set_time_limit(5m)
  var seen = Set<Text>()
  for seed in 1..=8 {
    var rng = random.new(u64(seed))
    seen.add_all(compare_over(List.filled_by(150, _ => draw_step(edit rng))))
  }

  for finding in Finding.all { expect seen.has(finding.name) }
  for stage in Stage.all { expect seen.has(stage.name) }
}

// These all concern the first shortage of tea. Their sums are round, so that one often makes up for
// another exactly.
fn draw_dispute_step(edit rng: Rng) -> Step {
  (which, days, cents) = (rng.below(13), rng.below(3), 100 * rng.between(1, 3))
  match rng.below(16) {
    0..=2 => :file(1, days)
    3..=6 => :settle(1, Payment {
      cents,
      is_write_off: rng.chance(0.5),
      include_accepted: false,
      days_ago: days,
    })
    7..=9 => :void(:settlement, which)
    10 => :credit(0, Sum { about: :tea, cents })
    11 => :void(:credit, which)
    12..=13 => :void(:filing, which)
    else => :set_clock_back
  }
}

test "the server agrees with the model as one dispute is filed, settled and reopened" {
  set_time_limit(5m)
  delivery = Delivery { tea_short: 2, jam_short: 0, is_late: false, is_small: false }
  var rng = random.new(u64(each(1..=3)))
  _ = compare_over(
    [Step.receive(0, delivery)] + List.filled_by(120, _ => draw_dispute_step(edit rng))
  )
}

// Three deductions are after one shortage, so what a repayment frees has somewhere to go.
fn draw_repayment_step(edit rng: Rng) -> Step {
  (deduction, days, cents) = ([1, 5, 6][rng.below(3)], rng.below(3), 500 * rng.between(1, 3))
  match rng.below(12) {
    0..=4 => :settle(deduction, Payment {
      cents: if rng.chance(0.8) { cents } else { none },
      is_write_off: rng.chance(0.2),
      include_accepted: rng.chance(0.7),
      days_ago: days,
    })
    5..=7 => :void(:settlement, rng.below(13))
    8 => :file(deduction, days)
    9 => :credit(0, Sum { about: :tea, cents: 500 })
    else => :void(:credit, rng.below(13))
  }
}

test "the server agrees with the model as one shortage is taken three times and repaid" {
  set_time_limit(5m)
  delivery = Delivery { tea_short: 8, jam_short: 0, is_late: false, is_small: false }
  again = Step.deduct(0, Notice { sum: Sum { about: :tea, cents: 1500 } })
  var rng = random.new(u64(each(1..=3)))
  _ = compare_over(
    [Step.receive(0, delivery), again, again]
      + List.filled_by(80, _ => draw_repayment_step(edit rng))
  )
}

// Promotions come and go for both retailers, whatever their dates and products.
fn draw_credit_step(edit rng: Rng) -> Step {
  is_coupon = rng.chance(0.3)
  sum = Sum { about: if is_coupon { :coupon } else { :deal }, cents: rng.between(1, 500) }
  match rng.below(8) {
    0..=1 => :agree(Deal {
      retailer: rng.between(1, 2),
      is_coupon,
      first_day: rng.between(9, 11),
      more_days: 1,
      tea: if rng.chance(0.7) { rng.below(31) } else { none },
      jam: none,
    })
    2..=5 => :credit(rng.below(3), sum)
    6 => :void(:promotion, rng.below(13))
    else => :void(:credit, rng.below(13))
  }
}

test "the server agrees with the model as promotions are credited, voided and entered again" {
  set_time_limit(5m)
  var rng = random.new(u64(each(1..=3)))
  _ = compare_over(List.filled_by(50, _ => draw_credit_step(edit rng)))
}

fn draw_invoice_step(edit rng: Rng) -> Step {
  if rng.chance(0.4) { return :void(:invoice, rng.below(13)) }
  shipment = Shipment { retailer: rng.between(1, 2), day: 10 }
  if rng.chance(0.2) { :ship(shipment) } else { :ship_again(rng.below(13), shipment) }
}

test "the server agrees with the model as invoices' numbers are used again" {
  set_time_limit(5m)
  var rng = random.new(1)
  _ = compare_over(List.filled_by(60, _ => draw_invoice_step(edit rng)))
}

fn draw_terms_step(edit rng: Rng) -> Step {
  retailer: Retailer = rng.between(1, 2)
  which: Which = rng.below(13)
  match rng.below(6) {
    0..=2 => :change_terms(Terms {
      retailer,
      window: rng.between(7, 12),
      fee: if rng.chance(0.5) { 250 * rng.below(3) } else { none },
    })
    3 => :ship(Shipment { retailer, day: 10 })
    4 => :receive(which, Delivery { tea_short: 0, jam_short: 0, is_late: true, is_small: false })
    else => :deduct(which, Notice { sum: Sum { about: :delay, cents: 2500 } })
  }
}

test "the server agrees with the model as terms change, with or without a late fee" {
  set_time_limit(5m)
  var rng = random.new(1)
  _ = compare_over(List.filled_by(60, _ => draw_terms_step(edit rng)))
}

// Most of these are after one allowance, on a few invoices whose evidence comes and goes.
fn draw_billback_step(edit rng: Rng) -> Step {
  (which, days) = (rng.below(13), rng.below(3))
  retailer: Retailer = if rng.chance(0.85) { 1 } else { 2 }
  day: ShippingDay = rng.between(9, 12)
  is_coupon = rng.chance(0.15)
  sum = Sum { about: if is_coupon { :coupon } else { :deal }, cents: 250 * rng.between(1, 16) }

  match rng.below(24) {
    0..=3 => :bill_back(Period { retailer, first_day: day, more_days: days }, Notice { sum })
    4..=5 => :deduct(which, Notice { sum: Sum { ..sum, cents: rng.between(1, 2000) } })
    6..=7 => :ship(Shipment { retailer, day })
    8 => :receive(which, Delivery {
      tea_short: rng.below(13),
      jam_short: rng.below(13),
      is_late: rng.chance(0.5),
      is_small: rng.chance(0.3),
    })
    9..=11 => :agree(Deal {
      retailer,
      is_coupon,
      first_day: rng.between(9, 10),
      more_days: 2,
      tea: rng.between(15, 30),
      jam: if rng.chance(0.5) { rng.below(31) } else { none },
    })
    12 => :credit(which, sum)
    13..=15 => :settle(which, Payment {
      cents: if rng.chance(0.7) { rng.between(1, 1500) } else { none },
      is_write_off: rng.chance(0.3),
      include_accepted: rng.chance(0.6),
      days_ago: days,
    })
    16 => :file(which, days)
    17..=19 => :void(:deduction, which)
    else => :void(Kind.all[rng.below(Kind.all.size)], which)
  }
}

test "the server agrees with the model as billbacks and deductions take the same allowances" {
  set_time_limit(5m)
  var rng = random.new(u64(each(1..=6)))
  _ = compare_over(List.filled_by(100, _ => draw_billback_step(edit rng)))
}

// Two memos' lines share grounds and allowances, with each other and with other deductions.
fn draw_memo_step(edit rng: Rng) -> Step {
  memo: Memo = if rng.chance(0.7) { 1 } else { 2 }
  if rng.chance(0.25) {
    return :repay_memo(Cheque {
      retailer: if rng.chance(0.85) { 1 } else { 2 },
      memo,
      number: rng.below(13),
      cents: if rng.chance(0.85) { rng.between(1, 4000) } else { none },
      day: if rng.chance(0.3) { rng.between(20, 22) } else { 29 },
    })
  }

  days_late: Days = rng.below(3)
  step = if rng.chance(0.6) { draw_billback_step(edit rng) } else { draw_step(edit rng) }
  match step {
    :deduct(which, notice) => :deduct(which, Notice { ..notice, days_late, memo })
    :bill_back(period, notice) => :bill_back(period, Notice { ..notice, days_late, memo })
    else => step
  }
}

test "the server agrees with the model as cheques repay whole memos" {
  set_time_limit(5m)
  var seen = Set<Text>()
  for seed in 1..=6 {
    var rng = random.new(u64(seed))
    seen.add_all(compare_over(List.filled_by(100, _ => draw_memo_step(edit rng))))
  }

  for outcome in ["no lines", "a repeat", "too early", "too much", "one line", "several lines"] {
    expect seen.has(outcome)
  }
}

// A few cheques are sent for memos, voided in parts and entered singly. Their sums are round, so
// that a part often fits exactly.
fn draw_cheque_step(edit rng: Rng) -> Step {
  (number, which) = (rng.below(2), rng.below(13))
  match rng.below(12) {
    0..=2 => :repay_memo(Cheque {
      retailer: if rng.chance(0.8) { 1 } else { 2 },
      memo: if rng.chance(0.8) { 1 } else { 2 },
      number,
      cents: 100 * rng.between(1, 9),
      day: 29,
    })
    3..=6 => :settle(rng.between(5, 10), Payment {
      cents: 100 * rng.between(1, 3),
      is_write_off: rng.chance(0.15),
      include_accepted: rng.chance(0.2),
      days_ago: 0,
      cheque: number,
    })
    else => :void(:settlement, which)
  }
}

test "the server agrees with the model as cheques are entered for memos and on their lines" {
  set_time_limit(5m)
  line = Notice { sum: Sum { about: :oil, cents: 300 }, memo: 1 }
  lines: List<Step> = [
    :deduct(0, line),
    :deduct(2, line),
    :bill_back(Period { retailer: 1, first_day: 10, more_days: 1 }, line),
    :deduct(0, Notice { ..line, sum: Sum { about: :jam, cents: 900 } }),
    :deduct(0, Notice { ..line, memo: 2 }),
    :deduct(1, line),
  ]
  var rng = random.new(u64(each(1..=3)))
  expect compare_over(lines + List.filled_by(120, _ => draw_cheque_step(edit rng)))
    .has("overdrawn singly")
}
