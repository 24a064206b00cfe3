#!/usr/bin/env python3
"""Compares hundreds of uneven billbacks with a plain calculation. Every write has to be prompt."""
import datetime
import random

from servers import ok, run
from stores import COUNT, agree, bill_back, credit, receive, ship, slowest, write


def day(number):
    return str(datetime.date(2026, 10, 1) + datetime.timedelta(number))


def accepted_cents(retailer):
    listed, after = {}, ""
    while after is not None:
        page = ok("analyst", f"/deductions?retailer_id={retailer}&limit=100&after={after}")
        listed.update((each["id"], each["parts"]["accepted"] * 100) for each in page["items"])
        after = page.get("next")
    return listed


def plainly_accepted(invoices, billbacks):
    """Each invoice starts with a pot, and the billbacks take from the pots in turn."""
    pots = {id: max(each["owed"] - each["credited"], 0) for id, each in invoices.items()}
    in_order = sorted(invoices, key=lambda id: (invoices[id]["day"], id))
    accepted = {}
    for billback, (cents, period) in billbacks.items():
        accepted[billback] = 0
        for id in in_order:
            if period[0] <= invoices[id]["day"] <= period[1]:
                used = min(pots[id], cents - accepted[billback])
                pots[id] -= used
                accepted[billback] += used
    return accepted


def uneven_books():
    """Days, periods and sizes are drawn. The first billback and some invoices are so large that
    entering or voiding one moves most of the other billbacks, and by a long way."""
    rng, shop = random.Random(1), 1
    invoices, billbacks = {}, {}

    def add_invoice(number, shipped_on, units):
        id = ship(shop, number, shipped_on, units)
        invoices[id] = {"day": shipped_on, "owed": 20 * units, "credited": 0}
        return id

    def add_billback(reference, amount, period):
        billbacks[bill_back(shop, reference, amount, period)["id"]] = (100 * amount, period)

    def compare():
        assert accepted_cents(shop) == plainly_accepted(invoices, billbacks)

    promotion = agree(shop)
    for n in range(COUNT):
        add_invoice(f"U-{n}", day(rng.randrange(61)), rng.randint(1, 200))
    add_billback("MISTYPED", 15 * COUNT, (day(0), day(60)))
    for n in range(1, COUNT):
        first, last = sorted(rng.choices(range(61), k=2)) if rng.random() < 0.3 else (0, 60)
        add_billback(f"STORE-{n}", rng.randint(1, 40), (day(first), day(last)))
    compare()

    for n, units in enumerate([rng.randint(1, 200), 30 * COUNT, 200 * COUNT]):
        first = next(iter(billbacks))
        write("analyst", f"/deductions/{first}/void", {})
        del billbacks[first]
        compare()

        missed = add_invoice(f"MISSED-{n}", day(0), units)
        compare()
        write("shipping", f"/invoices/{missed}/void", {})
        del invoices[missed]
        compare()

        missed = add_invoice(f"MISSED-{n}", day(rng.randrange(10)), units)
        receive(missed, units // 2)
        invoices[missed]["owed"] = 20 * (units // 2)
        compare()
        credit(missed, units // 12 + 1)
        invoices[missed]["credited"] = 100 * (units // 12 + 1)
        compare()

    write("sales", f"/promotions/{promotion}/void", {})
    assert not any(accepted_cents(shop).values())
    agree(shop)
    compare()


run([uneven_books])
print("slowest, in seconds:", slowest)
