#!/usr/bin/env python3
"""Bills back one promotion store by store on the built server. Every write has to be prompt."""
import os
import time

from servers import ok, parts, run

COUNT = int(os.environ.get("STORES", 400))
slowest = {}


def write(role, path, body):
    started = time.monotonic()
    reply = ok(role, path, body)
    taken = time.monotonic() - started
    assert taken < 10, (path, taken)
    kind = "/".join(part for part in path.split("/") if not part.isdigit())
    slowest[kind] = max(slowest.get(kind, 0), round(taken, 2))
    return reply


def agree(retailer):
    body = {"retailer_id": retailer, "code": "Q4", "starts_on": "2026-10-01", "ends_on": "2026-11-30"}
    return write("sales", "/promotions", {**body, "lines": [{"sku": "TEA", "allowance_per_unit": 0.2}]})["id"]


def ship(retailer, number, day="2026-10-15", units=100):
    body = {"retailer_id": retailer, "number": number, "shipped_on": day}
    lines = [{"sku": "TEA", "units": units, "unit_price": 2.5}]
    return write("shipping", "/invoices", {**body, "lines": lines})["id"]


def bill_back(retailer, reference, amount=20, period=("2026-10-01", "2026-11-30")):
    body = {"retailer_id": retailer, "promotion_code": "Q4", "reference": reference, "amount": amount}
    days = {"shipped_from": period[0], "shipped_to": period[1], "deducted_on": "2026-12-20"}
    return write("analyst", "/billbacks", {**body, **days})


def receive(invoice, units):
    body = {"reference": "POD", "delivered_on": "2026-12-01", "signed_by": "R. Dock"}
    write("shipping", f"/invoices/{invoice}/receipts", {**body, "lines": [{"sku": "TEA", "units": units}]})


def credit(invoice, amount):
    ground = {"reason": "promotion", "promotion_code": "Q4"}
    body = {"reference": "CM", "ground": ground, "amount": amount, "issued_on": "2026-12-01"}
    write("analyst", f"/invoices/{invoice}/credits", body)


def divided(billback):
    return tuple(parts(billback)[name] for name in ["accepted", "recovered", "written_off", "open"])


def a_billback_for_each_invoice():
    agree(1)
    invoices = [ship(1, f"I-{n + 1}") for n in range(COUNT)]
    stores = [bill_back(1, f"STORE-{n + 1}") for n in range(COUNT)]
    assert all(divided(store) == (20, 0, 0, 0) for store in stores)

    missed = ship(1, "MISSED", "2026-10-14")
    used = ok("analyst", f"/deductions/{stores[0]['id']}/invoices?limit=2")["items"]
    assert [(each["invoice_id"], each["used"]) for each in used] == [(missed, 20), (invoices[0], 0)]

    for invoice in invoices[1:3]:
        write("shipping", f"/invoices/{invoice}/void", {})
    assert divided(stores[-1]) == (0, 0, 0, 20)

    receive(invoices[0], 90)
    assert divided(stores[-2]) == (18, 0, 0, 2)

    write("analyst", f"/deductions/{stores[0]['id']}/void", {})
    assert (divided(stores[-2]), divided(stores[-1])) == ((20, 0, 0, 0), (18, 0, 0, 2))

    credit(invoices[3], 5)
    assert divided(stores[-1]) == (13, 0, 0, 7)


run([a_billback_for_each_invoice])
print("slowest, in seconds:", slowest)
