#!/usr/bin/env python3
"""Enters and voids promotions and billbacks over more evidence than the gate has time for. README.md
says how to run it."""
import pathlib
import sys
import threading
import time
from concurrent.futures import ThreadPoolExecutor

sys.path.insert(0, str(pathlib.Path(__file__).resolve().parent.parent / "test"))
from servers import (
    TODAY, add_retailer, agree, at_once, bill_back, deduct, ok, parts, receive, run, ship, under,
    void,
)

SKUS = [f"{n:064}" for n in range(1000)]


def promotion_on_large_invoices():
    invoices = [ship(f"LARGE-{n}", SKUS, 100, 2.5) for n in range(50)]
    for invoice in invoices:
        for n in range(15):
            receive(invoice, f"POD-{n}", SKUS, 2)
    deductions = [deduct(invoice, "D", under("LARGE"), 10_000) for invoice in invoices]

    deal = agree("LARGE", SKUS, 0.2)
    assert all(parts(each)["accepted"] == 6000 for each in deductions)
    void("promotions", deal)
    assert all(parts(each)["accepted"] == 0 for each in deductions)


def promotion_beside_many_large_ones():
    invoices = [ship(f"SMALL-{n}", SKUS[:1], 100, 2.5) for n in range(50)]
    for n in range(500):
        agree(f"OTHER-{n}", SKUS, 0.1)
        deduct(invoices[n % 50], "D", under(f"OTHER-{n}"), 30)
    deductions = [deduct(invoice, "D", under("SMALL"), 30) for invoice in invoices]

    agree("SMALL", SKUS[:1], 0.2)
    assert all(parts(each)["accepted"] == 20 for each in deductions)


def while_others_work(job, chores):
    """Runs the job while each chore is done twice a second. None of them may fail."""
    done = threading.Event()

    def repeat(chore):
        n = 0
        while not done.wait(0.5):
            chore(n := n + 1)

    with ThreadPoolExecutor(len(chores)) as pool:
        working = [pool.submit(repeat, chore) for chore in chores]
        try:
            job()
        finally:
            done.set()
        for each in working:
            each.result()


def wide_promotion_while_others_work():
    skus = SKUS[:10]

    def enter(n):
        invoice = ship(f"WIDE-{n}", skus, 100, 2.5)
        receive(invoice, "POD", skus, 90)
        return deduct(invoice, "D", under("WIDE"), 300, n)

    deductions = at_once(10_000, enter)

    def enter_and_void():
        deal = agree("WIDE", skus, 0.2)
        assert all(parts(each)["accepted"] == 180 for each in deductions[::100])
        time.sleep(75)  # Other writes are only made to wait for a fifth of the time.
        void("promotions", deal)
        assert all(parts(each)["accepted"] == 0 for each in deductions[::100])

    def deduct_elsewhere(n):
        deduct(ship(f"ELSEWHERE-{n}", skus, 100, 2.5), "D", {"reason": "late_delivery"}, 5, n)

    def repay(n):
        body = {"reference": "R", "amount": 1, "settled_on": str(TODAY)}
        ok("analyst", f"/deductions/{deductions[-n]['id']}/repayments", body, n)

    while_others_work(enter_and_void, [deduct_elsewhere, repay])


def undoing_a_large_billback():
    """Each of these moves every invoice's allowance from one billback to the other."""
    shop, skus, count = add_retailer("Billed back"), SKUS[:10], 20_000
    agree("QUARTER", skus, 0.2, shop)
    at_once(count, lambda n: ship(f"QUARTER-{n}", skus, 100, 2.5, shop))
    owed = count * 200
    first, second = (bill_back(shop, reference, "QUARTER", owed) for reference in "AB")

    body = {"reference": "R", "amount": owed, "settled_on": str(TODAY), "include_accepted": True}
    repayment = ok("analyst", f"/deductions/{first['id']}/repayments", body)
    assert parts(second)["accepted"] == owed
    void("settlements", repayment["id"])
    assert parts(second)["accepted"] == 0
    void("deductions", first["id"])
    assert parts(second)["accepted"] == owed


run([
    promotion_on_large_invoices,
    promotion_beside_many_large_ones,
    wide_promotion_while_others_work,
    undoing_a_large_billback,
])
