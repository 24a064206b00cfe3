#!/usr/bin/env python3
"""Bills back one promotion store by store on the built server. Every write has to be prompt."""
import datetime
import os
import random
import time

from servers import add_retailer, ok, parts, run

COUNT = int(os.environ.get("STORES", 400))
slowest = {}


def write(role, path, body):
    started = time.monotonic()
    reply = ok(role, path, body)
    taken = time.monotonic() - started
    assert taken < 10, (path, taken)
    kind = "/".join(part for part in path.split("/") if not part.isdigit())
    slowest[kind] = max(slowest.get(kind, 0), round(taken, 2))
    return reply


def agree(retailer):
    body = {"retailer_id": retailer, "code": "Q4", "starts_on": "2026-10-01", "ends_on": "2026-11-30"}
    return write("sales", "/promotions", {**body, "lines": [{"sku": "TEA", "allowance_per_unit": 0.2}]})["id"]


def ship(retailer, number, day="2026-10-15", units=100):
    body = {"retailer_id": retailer, "number": number, "shipped_on": day}
    lines = [{"sku": "TEA", "units": units, "unit_price": 2.5}]
    return write("shipping", "/invoices", {**body, "lines": lines})["id"]


def bill_back(retailer, reference, amount=20, period=("2026-10-01", "2026-11-30")):
    body = {"retailer_id": retailer, "promotion_code": "Q4", "reference": reference, "amount": amount}
    days = {"shipped_from": period[0], "shipped_to": period[1], "deducted_on": "2026-12-20"}
    return write("analyst", "/billbacks", {**body, **days})


def receive(invoice, units):
    body = {"reference": "POD", "delivered_on": "2026-12-01", "signed_by": "R. Dock"}
    write("shipping", f"/invoices/{invoice}/receipts", {**body, "lines": [{"sku": "TEA", "units": units}]})


def credit(invoice, amount):
    ground = {"reason": "promotion", "promotion_code": "Q4"}
    body = {"reference": "CM", "ground": ground, "amount": amount, "issued_on": "2026-12-01"}
    write("analyst", f"/invoices/{invoice}/credits", body)


def divided(billback):
    return tuple(parts(billback)[name] for name in ["accepted", "recovered", "written_off", "open"])


def a_billback_for_each_invoice():
    agree(1)
    invoices = [ship(1, f"I-{n + 1}") for n in range(COUNT)]
    stores = [bill_back(1, f"STORE-{n + 1}") for n in range(COUNT)]
    assert all(divided(store) == (20, 0, 0, 0) for store in stores)

    missed = ship(1, "MISSED", "2026-10-14")
    used = ok("analyst", f"/deductions/{stores[0]['id']}/invoices?limit=2")["items"]
    assert [(each["invoice_id"], each["used"]) for each in used] == [(missed, 20), (invoices[0], 0)]

    for invoice in invoices[1:3]:
        write("shipping", f"/invoices/{invoice}/void", {})
    assert divided(stores[-1]) == (0, 0, 0, 20)

    receive(invoices[0], 90)
    assert divided(stores[-2]) == (18, 0, 0, 2)

    write("analyst", f"/deductions/{stores[0]['id']}/void", {})
    assert (divided(stores[-2]), divided(stores[-1])) == ((20, 0, 0, 0), (18, 0, 0, 2))

    credit(invoices[3], 5)
    assert divided(stores[-1]) == (13, 0, 0, 7)


def day(number):
    return str(datetime.date(2026, 10, 1) + datetime.timedelta(number))


def accepted_cents(retailer):
    listed, after = {}, ""
    while after is not None:
        page = ok("analyst", f"/deductions?retailer_id={retailer}&limit=100&after={after}")
        listed.update((each["id"], each["parts"]["accepted"] * 100) for each in page["items"])
        after = page.get("next")
    return listed


def plainly_accepted(invoices, billbacks):
    """Each invoice starts with a pot, and the billbacks take from the pots in turn."""
    pots = {id: max(each["owed"] - each["credited"], 0) for id, each in invoices.items()}
    in_order = sorted(invoices, key=lambda id: (invoices[id]["day"], id))
    accepted = {}
    for billback, (cents, period) in billbacks.items():
        accepted[billback] = 0
        for id in in_order:
            if period[0] <= invoices[id]["day"] <= period[1]:
                used = min(pots[id], cents - accepted[billback])
                pots[id] -= used
                accepted[billback] += used
    return accepted


def uneven_books():
    """Days, periods and sizes are drawn. The first billback and some invoices are so large that
    entering or voiding one moves most of the other billbacks, and by a long way."""
    rng, shop = random.Random(1), add_retailer("Uneven")
    invoices, billbacks = {}, {}

    def add_invoice(number, shipped_on, units):
        id = ship(shop, number, shipped_on, units)
        invoices[id] = {"day": shipped_on, "owed": 20 * units, "credited": 0}
        return id

    def add_billback(reference, amount, period):
        billbacks[bill_back(shop, reference, amount, period)["id"]] = (100 * amount, period)

    def compare():
        assert accepted_cents(shop) == plainly_accepted(invoices, billbacks)

    promotion = agree(shop)
    for n in range(COUNT):
        add_invoice(f"U-{n}", day(rng.randrange(61)), rng.randint(1, 200))
    add_billback("MISTYPED", 15 * COUNT, (day(0), day(60)))
    for n in range(1, COUNT):
        first, last = sorted(rng.choices(range(61), k=2)) if rng.random() < 0.3 else (0, 60)
        add_billback(f"STORE-{n}", rng.randint(1, 40), (day(first), day(last)))
    compare()

    for n, units in enumerate([rng.randint(1, 200), 30 * COUNT, 200 * COUNT]):
        first = next(iter(billbacks))
        write("analyst", f"/deductions/{first}/void", {})
        del billbacks[first]
        compare()

        missed = add_invoice(f"MISSED-{n}", day(0), units)
        compare()
        write("shipping", f"/invoices/{missed}/void", {})
        del invoices[missed]
        compare()

        missed = add_invoice(f"MISSED-{n}", day(rng.randrange(10)), units)
        receive(missed, units // 2)
        invoices[missed]["owed"] = 20 * (units // 2)
        compare()
        credit(missed, units // 12 + 1)
        invoices[missed]["credited"] = 100 * (units // 12 + 1)
        compare()

    write("sales", f"/promotions/{promotion}/void", {})
    assert not any(accepted_cents(shop).values())
    agree(shop)
    compare()


run([a_billback_for_each_invoice, uneven_books])
print("slowest, in seconds:", slowest)
