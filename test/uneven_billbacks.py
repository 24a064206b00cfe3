#!/usr/bin/env python3
"""Compares hundreds of uneven billbacks with a plain calculation. Every write has to be prompt."""
import os
import random

from servers import agree, bill_back, credit, listed, receive, run, ship, shipping_day, under, void

COUNT = int(os.environ.get("STORES", 400))


def day(number):
    return shipping_day(60 - number)


def accepted_cents(retailer):
    deductions = listed(f"/deductions?retailer_id={retailer}&limit=100")
    return {each["id"]: each["parts"]["accepted"] * 100 for each in deductions}


def plainly_accepted(invoices, billbacks):
    """Each invoice starts with a pot, and the billbacks take from the pots in turn."""
    pots = {id: max(each["owed"] - each["credited"], 0) for id, each in invoices.items()}
    in_order = sorted(invoices, key=lambda id: (invoices[id]["day"], id))
    accepted = {}
    for billback, (cents, period) in billbacks.items():
        accepted[billback] = 0
        for id in in_order:
            if period[0] <= invoices[id]["day"] <= period[1]:
                used = min(pots[id], cents - accepted[billback])
                pots[id] -= used
                accepted[billback] += used
    return accepted


def uneven_books():
    """Days, periods and sizes are drawn. The first billback and some invoices are so large that
    entering or voiding one moves most of the other billbacks, and by a long way."""
    rng, shop = random.Random(1), 1
    invoices, billbacks = {}, {}

    def add_invoice(number, shipped_on, units):
        id = ship(number, ["TEA"], units, 2.5, shop, shipped_on)
        invoices[id] = {"day": shipped_on, "owed": 20 * units, "credited": 0}
        return id

    def add_billback(reference, amount, period):
        id = bill_back(shop, reference, "Q4", amount, period=period)["id"]
        billbacks[id] = (100 * amount, period)

    def compare():
        assert accepted_cents(shop) == plainly_accepted(invoices, billbacks)

    def add_promotion():
        return agree("Q4", ["TEA"], 0.2, shop, (day(0), day(60)))

    promotion = add_promotion()
    for n in range(COUNT):
        add_invoice(f"U-{n}", day(rng.randrange(61)), rng.randint(1, 200))
    add_billback("MISTYPED", 15 * COUNT, (day(0), day(60)))
    for n in range(1, COUNT):
        first, last = sorted(rng.choices(range(61), k=2)) if rng.random() < 0.3 else (0, 60)
        add_billback(f"STORE-{n}", rng.randint(1, 40), (day(first), day(last)))
    compare()

    for n, units in enumerate([rng.randint(1, 200), 30 * COUNT, 200 * COUNT]):
        first = next(iter(billbacks))
        void("deductions", first)
        del billbacks[first]
        compare()

        missed = add_invoice(f"MISSED-{n}", day(0), units)
        compare()
        void("invoices", missed)
        del invoices[missed]
        compare()

        missed = add_invoice(f"MISSED-{n}", day(rng.randrange(10)), units)
        receive(missed, "POD", ["TEA"], units // 2)
        invoices[missed]["owed"] = 20 * (units // 2)
        compare()
        credit(missed, "CM", under("Q4"), units // 12 + 1)
        invoices[missed]["credited"] = 100 * (units // 12 + 1)
        compare()

    void("promotions", promotion)
    assert not any(accepted_cents(shop).values())
    add_promotion()
    compare()


run([uneven_books], time_writes=True)
