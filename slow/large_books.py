#!/usr/bin/env python3
"""Enters and voids promotions over more evidence than the gate has time for. README.md says how to
run it."""
import pathlib
import sys

sys.path.insert(0, str(pathlib.Path(__file__).resolve().parent.parent / "test"))
from servers import agree, deduct, ok, parts, receive, run, ship

SKUS = [f"{n:064}" for n in range(1000)]


def promotion(code):
    return {"reason": "promotion", "promotion_code": code}


def promotion_on_large_invoices():
    invoices = [ship(f"LARGE-{n}", SKUS, 100, 2.5) for n in range(50)]
    for invoice in invoices:
        for n in range(15):
            receive(invoice, f"POD-{n}", SKUS, 2)
    deductions = [deduct(invoice, "D", promotion("LARGE"), 10_000) for invoice in invoices]

    deal = agree("LARGE", SKUS, 0.2)
    assert all(parts(each)["accepted"] == 6000 for each in deductions)
    ok("sales", f"/promotions/{deal}/void", {})
    assert all(parts(each)["accepted"] == 0 for each in deductions)


def promotion_beside_many_large_ones():
    invoices = [ship(f"SMALL-{n}", SKUS[:1], 100, 2.5) for n in range(50)]
    for n in range(500):
        agree(f"OTHER-{n}", SKUS, 0.1)
        deduct(invoices[n % 50], "D", promotion(f"OTHER-{n}"), 30)
    deductions = [deduct(invoice, "D", promotion("SMALL"), 30) for invoice in invoices]

    agree("SMALL", SKUS[:1], 0.2)
    assert all(parts(each)["accepted"] == 20 for each in deductions)


run([promotion_on_large_invoices, promotion_beside_many_large_ones])
