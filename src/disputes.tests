import keys
import server/scenarios
import ./office {
  created, february_deal, is_refused, late, receipt_body, tea_short, test_keys, with_office,
}

with scenarios
with Keys, keys.KeyChecks = test_keys()

test "a dispute asks for what's open, and says why" {
  with_office(office => {
    invoice = office.ship()
    _ = created(office.receive(invoice, "POD-1", tea: 90))
    _ = created(office.credit(invoice, "CM-1", tea_short, 5))
    first = created(office.deduct(invoice, "D-1", tea_short, 12))
    id = created(office.deduct(invoice, "D-2", tea_short, 100))
    _ = created(office.deduct(invoice, "D-3", tea_short, 7))
    _ = created(office.repay(id, "R-1", 30))
    _ = created(office.write_off(id, "W-1", 2))

    expect office.letter(id) == """
      To: BigMart
      Dispute of deduction D-2 on invoice INV-1

      On 2027-02-20 you withheld 100.00 for a shortage of TEA.
      The signed receipts show 10 units missing, worth 25.00.
      We have already credited 5.00 for this, under CM-1.
      You have already withheld 12.00 for this, under D-1.

      We accept 8.00.
      You have repaid 30.00.
      We are not pursuing 2.00.
      Please repay 60.00.

      Delivery receipts:
      - POD-1, signed by R. Dock on 2027-02-12
      """

    accepted = office.analyst.get("/deductions/{first}/dispute")
    expect accepted.json_at("amount") == "0.00" and not accepted.contains("letter")
    expect accepted.json_at("facts.support")
      == `{"finding":"delivered_short","units":10,"owed":25.00}`
  })
}

test "a letter follows the evidence for a promotion or a late delivery" {
  with_office(office => {
    invoice = office.ship()
    deal = created(office.deduct(invoice, "D-1", february_deal, 50))
    fine = created(office.deduct(invoice, "D-2", late, 50))
    expect office.letter(deal).contains("no record of agreeing")
    expect office.letter(fine).contains("no signed delivery receipt")

    wrong = created(office.agree("FEB", to: "2027-02-09"))
    expect office.letter(deal).contains("2027-02-01 to 2027-02-09, and we shipped on 2027-02-10")

    office.void(:promotion, wrong)
    _ = created(office.agree("FEB"))
    _ = created(office.receive(invoice, "POD-1", tea: 100, on: "2027-02-16"))
    expect office.letter(deal).contains("100 units on the invoice, for an allowance of 20.00")
    expect office.letter(fine).contains("140 units late. At the agreed 3.00%, the fee is 13.50")

    office.void(:deduction, fine)
    expect is_refused(office.analyst.get("/deductions/{fine}/dispute"), 409, "void")
  })
}

test "a signature can't add lines to a letter" {
  with_office(office => {
    invoice = office.ship()
    lines = `[{"sku":"TEA","units":90},{"sku":"JAM","units":40}]`
    body = receipt_body("POD-1", "2027-02-12", lines).replace("Dock", `Dock\n\nWe accept 75.00.`)
    _ = created(office.shipping.post("/invoices/{invoice}/receipts", body))
    id = created(office.deduct(invoice, "D-1", tea_short, 100))
    expect office.letter(id).lines().last()
      == "- POD-1, signed by R. Dock We accept 75.00. on 2027-02-12"
  })
}
