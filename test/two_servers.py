#!/usr/bin/env python3
"""Runs two copies of the built server on one database, with races and the largest requests."""
import os

from servers import (
    SHIPPED, TODAY, agree, at_once, call, credit, deduct, listed, ok, parts, receive, run, ship,
    shortage, under,
)


def races():
    invoice = ship("RACE", ["TEA"], 100, 2.5)
    receive(invoice, "POD", ["TEA"], 90)
    short = shortage("TEA")
    twins = at_once(32, lambda i: deduct(invoice, f"D-{i}", short, 10, i))
    assert sorted(parts(twin)["accepted"] for twin in twins) == [0] * 29 + [5, 10, 10]

    fine = deduct(invoice, "FINE", under("NONE"), 100)
    path = f"/deductions/{fine['id']}/repayments"
    body = {"amount": 30, "settled_on": str(TODAY)}
    statuses = at_once(16, lambda i: call("analyst", path, {**body, "reference": f"R-{i}"}, i)[0])
    assert sorted(statuses) == [201] * 3 + [409] * 13, statuses
    assert parts(fine) == {"accepted": 0, "recovered": 90, "written_off": 0, "open": 10}


def one_number_for_many_retailers():
    terms = [{"name": f"Shop {i}", "dispute_window_days": 30} for i in range(8)]
    shops = [ok("sales", "/retailers", each) for each in terms]
    for n in range(20):
        lines = [{"sku": "TEA", "units": 100, "unit_price": 2.5}]
        body = {"number": f"SAME-{n}", "shipped_on": SHIPPED, "lines": lines}
        replies = at_once(
            16, lambda i: call("shipping", "/invoices", {**body, "retailer_id": shops[i // 2]["id"]}, i)
        )
        statuses = [status for status, _ in replies]
        assert sorted(statuses) == [201] + [409] * 15, statuses
        holder = shops[statuses.index(201) // 2]["name"]
        refusals = [reply for status, reply in replies if status == 409]
        assert all(each["code"] == "duplicate" and holder in each["error"] for each in refusals), refusals


def promotion_races_its_deductions():
    invoices = [ship(f"P-{i}", ["TEA"], 100, 2.5) for i in range(16)]
    ground = under("RACE")

    def enter(i):
        if i == 16:
            agree("RACE", ["TEA"], 0.2)
        return deduct(invoices[i // 2], f"D-{i}", ground, 15, i)

    accepted = [parts(deduction)["accepted"] for deduction in at_once(32, enter)]
    assert all(sorted(accepted[i : i + 2]) == [5, 15] for i in range(0, 32, 2)), accepted


def largest_invoice():
    skus = [f"{n:064}" for n in range(1000)]
    invoice = ship("LARGEST", skus, 10**6, 10**6)
    agree("LARGEST", skus, 10**6)
    for n in range(int(os.environ.get("RECEIPTS", 10))):
        receive(invoice, f"POD-{n}", skus, 1000)

    for ground in [
        shortage(skus[-1]),
        under("LARGEST"),
        {"reason": "late_delivery"},
    ]:
        deduction = deduct(invoice, "D", ground, 10**9)
        assert deduction["parts"]["accepted"] == 10**9
        assert ok("analyst", f"/deductions/{deduction['id']}/dispute")["amount"] == 0

        repayment = {"reference": "MOST", "amount": 10**9, "settled_on": str(TODAY), "include_accepted": True}
        ok("analyst", f"/deductions/{deduction['id']}/repayments", repayment)
        assert parts(deduction) == {"accepted": 0, "recovered": 10**9, "written_off": 0, "open": 0}
        credit(invoice, "MOST", ground, 10**9)
        assert deduct(invoice, "AGAIN", ground, 10**9)["parts"]["accepted"] == 10**9
    receive(invoice, "LAST", skus, 10**6)


def promotion_on_many_invoices():
    count = int(os.environ.get("INVOICES", 300))
    ground = under("WIDE")
    ids = at_once(count, lambda i: deduct(ship(f"W-{i}", ["TEA"], 100, 2.5), "W", ground, 30, i)["id"])
    agree("WIDE", ["TEA"], 0.2)

    open_on = {work["deduction_id"]: work["open"] for work in listed("/work-list?")}
    assert all(open_on[id] == 10 for id in ids)


run([
    races,
    one_number_for_many_retailers,
    promotion_races_its_deductions,
    largest_invoice,
    promotion_on_many_invoices,
])
