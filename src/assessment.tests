import keys
import tasks
import server/scenarios
import ./office {
  created, is_invalid, is_refused, test_keys, with_office, tea_short, jam_short, february_deal,
  late,
}

with scenarios
with Keys, keys.KeyChecks = test_keys()

test "a shortage is accepted up to what the receipt shows, and only once" {
  with_office(office => {
    invoice = office.ship()
    _ = created(office.receive(invoice, "POD-1", tea: 90, jam: 39))
    first = office.deduct(invoice, "D-1", tea_short, 15)
    expect first.json_at("parts.accepted") == "15.00"
    expect office.parts(created(office.deduct(invoice, "D-2", tea_short, 15))) == (10, 0, 0, 5)
    expect office.parts(created(office.deduct(invoice, "D-3", tea_short, 15))) == (0, 0, 0, 15)

    // Another product's shortage, and another invoice's, are their own.
    expect office.parts(created(office.deduct(invoice, "D-4", jam_short, 15))) == (5, 0, 0, 10)
    expect office.parts(created(office.deduct(office.ship("B"), "D-1", tea_short, 1)))
      == (0, 0, 0, 1)
  })
}

test "receipts that come later, or are voided, change what's accepted" {
  with_office(office => {
    invoice = office.ship()
    short = created(office.deduct(invoice, "D-1", tea_short, 100))
    fine = created(office.deduct(invoice, "D-2", late, 10))
    _ = created(office.receive(invoice, "POD-1", tea: 60))
    expect office.parts(short) == (100, 0, 0, 0) and office.parts(fine) == (0, 0, 0, 10)

    rest = created(office.receive(invoice, "POD-2", tea: 36, jam: 0, on: "2027-02-16"))
    expect office.parts(short) == (10, 0, 0, 90) and office.parts(fine) == (2.70, 0, 0, 7.30)

    office.void(:receipt, rest)
    expect office.parts(short) == (100, 0, 0, 0) and office.parts(fine) == (0, 0, 0, 10)
  })
}

test "a promotion supports its own retailer's invoices that were shipped within its dates" {
  with_office(office => {
    ids = ["2027-01-31", "2027-02-01", "2027-02-10", "2027-02-11"].map(
      day => created(office.deduct(office.ship(day, day), "D", february_deal, 30))
    )
    other = office.add_retailer("ValueCo")
    _ = created(office.agree("FEB", from: "2027-01-01", to: "2027-12-31", retailer: other))
    expect ids.all(id => office.parts(id) == (0, 0, 0, 30))

    promotion = created(office.agree("feb"))
    expect ids.map(id => office.parts(id).0) == [0, 20, 20, 0]
    expect office.parts(created(office.deduct(2, "AGAIN", february_deal, 20))) == (0, 0, 0, 20)

    office.void(:promotion, promotion)
    expect ids.all(id => office.parts(id) == (0, 0, 0, 30))
  })
}

test "voiding a deduction frees its support for the next" {
  with_office(office => {
    invoice = office.ship()
    _ = created(office.receive(invoice, "POD-1", tea: 90))
    first = created(office.deduct(invoice, "D-1", tea_short, 25))
    second = created(office.deduct(invoice, "D-2", tea_short, 25))
    office.void(:deduction, first)
    expect office.parts(second) == (25, 0, 0, 0)
  })
}

test "a deduction that's entered again goes behind a later one, until that's entered again too" {
  with_office(office => {
    invoice = office.ship_tea("A")
    _ = office.receive_tea(invoice, 90)
    mistake = created(office.deduct(invoice, "D1", tea_short, 25, on: "2026-12-20"))
    later = created(office.deduct(invoice, "D2", tea_short, 25, on: "2026-12-20"))

    office.void(:deduction, mistake)
    first = created(office.deduct(invoice, "D1", tea_short, 25, on: "2026-12-20"))
    expect office.parts(later) == (25, 0, 0, 0) and office.parts(first) == (0, 0, 0, 25)
    expect office.letter(first).contains("You have already withheld 25.00 for this, under D2.")

    office.void(:deduction, later)
    second = created(office.deduct(invoice, "D2", tea_short, 25, on: "2026-12-20"))
    expect office.parts(first) == (25, 0, 0, 0) and office.parts(second) == (0, 0, 0, 25)
  })
}

test "a shortage is accepted once when its receipt and its deductions are entered at once" {
  with_office(office => {
    invoice = office.ship()
    ids = tasks.map_index(
      5,
      i => created(
        if i == 2 {
          office.receive(invoice, "POD", tea: 90)
        } else {
          office.deduct(invoice, "D-{i}", tea_short, 20)
        }
      ),
    )
    expect [0, 1, 3, 4].map(i => office.parts(ids[i]).0).sorted() == [0, 0, 5, 20]
  })
}

test "an allowance is accepted once when its promotion and its deductions are entered at once" {
  with_office(office => {
    invoices = [office.ship("A"), office.ship("B")]
    ids = tasks.map_index(
      5,
      i => created(
        if i == 2 {
          office.agree("FEB")
        } else {
          office.deduct(invoices[i % 2], "D-{i}", february_deal, 15)
        }
      ),
    )
    for pair in [[0, 4], [1, 3]] {
      expect pair.map(i => office.parts(ids[i]).0).sorted() == [5, 15]
    }
  })
}
