"""What the scripts about many billbacks share: entries under promotion Q4, each of which is timed."""
import os
import time

from servers import ok

COUNT = int(os.environ.get("STORES", 400))
slowest = {}


def write(role, path, body):
    started = time.monotonic()
    reply = ok(role, path, body)
    taken = time.monotonic() - started
    assert taken < 10, (path, taken)
    kind = "/".join(part for part in path.split("/") if not part.isdigit())
    slowest[kind] = max(slowest.get(kind, 0), round(taken, 2))
    return reply


def agree(retailer):
    body = {"retailer_id": retailer, "code": "Q4", "starts_on": "2026-10-01", "ends_on": "2026-11-30"}
    return write("sales", "/promotions", {**body, "lines": [{"sku": "TEA", "allowance_per_unit": 0.2}]})["id"]


def ship(retailer, number, day="2026-10-15", units=100):
    body = {"retailer_id": retailer, "number": number, "shipped_on": day}
    lines = [{"sku": "TEA", "units": units, "unit_price": 2.5}]
    return write("shipping", "/invoices", {**body, "lines": lines})["id"]


def bill_back(retailer, reference, amount=20, period=("2026-10-01", "2026-11-30")):
    body = {"retailer_id": retailer, "promotion_code": "Q4", "reference": reference, "amount": amount}
    days = {"shipped_from": period[0], "shipped_to": period[1], "deducted_on": "2026-12-20"}
    return write("analyst", "/billbacks", {**body, **days})


def receive(invoice, units):
    body = {"reference": "POD", "delivered_on": "2026-12-01", "signed_by": "R. Dock"}
    write("shipping", f"/invoices/{invoice}/receipts", {**body, "lines": [{"sku": "TEA", "units": units}]})


def credit(invoice, amount):
    ground = {"reason": "promotion", "promotion_code": "Q4"}
    body = {"reference": "CM", "ground": ground, "amount": amount, "issued_on": "2026-12-01"}
    write("analyst", f"/invoices/{invoice}/credits", body)
