#!/usr/bin/env python3
"""Runs two copies of the built server on one database, with races and the largest requests."""
import datetime
import json
import os
import subprocess
import time
import urllib.error
import urllib.request
from concurrent.futures import ThreadPoolExecutor
from decimal import Decimal

ADMIN = "an-admin-token-for-this-script"
PORTS = [int(os.environ["PORT"]) + offset for offset in (0, 1)]
TODAY = datetime.datetime.now(datetime.timezone.utc).date()
SHIPPED, DUE, ARRIVED = (str(TODAY - datetime.timedelta(days)) for days in (9, 6, 3))
tokens = {"admin": ADMIN}


def call(role, path, body=None, server=0):
    request = urllib.request.Request(
        f"http://127.0.0.1:{PORTS[server % 2]}{path}",
        data=None if body is None else json.dumps(body).encode(),
        headers={"authorization": f"Bearer {tokens[role]}", "content-type": "application/json"},
    )
    try:
        reply = urllib.request.urlopen(request, timeout=60)
    except urllib.error.HTTPError as refusal:
        reply = refusal
    text = reply.read()
    return reply.status, json.loads(text, parse_float=Decimal) if text else None


def ok(role, path, body=None, server=0):
    status, reply = call(role, path, body, server)
    assert status < 300, (path, status, reply)
    return reply


def at_once(count, job):
    with ThreadPoolExecutor(16) as pool:
        return list(pool.map(job, range(count)))


def ship(number, skus, units, price):
    lines = [{"sku": sku, "units": units, "unit_price": price} for sku in skus]
    body = {"retailer_id": 1, "number": number, "shipped_on": SHIPPED, "deliver_by": DUE}
    return ok("shipping", "/invoices", {**body, "lines": lines})["id"]


def receive(invoice, reference, skus, units):
    lines = [{"sku": sku, "units": units} for sku in skus]
    body = {"reference": reference, "delivered_on": ARRIVED, "signed_by": "R. Dock", "lines": lines}
    ok("shipping", f"/invoices/{invoice}/receipts", body)


def agree(code, skus, allowance):
    lines = [{"sku": sku, "allowance_per_unit": allowance} for sku in skus]
    body = {"retailer_id": 1, "code": code, "starts_on": SHIPPED, "ends_on": SHIPPED}
    return ok("sales", "/promotions", {**body, "lines": lines})["id"]


def deduct(invoice, reference, ground, amount, server=0):
    body = {"invoice_id": invoice, "reference": reference, "ground": ground, "amount": amount}
    return ok("analyst", "/deductions", {**body, "deducted_on": ARRIVED}, server)


def parts(deduction):
    return ok("analyst", f"/deductions/{deduction['id']}")["parts"]


def races():
    invoice = ship("RACE", ["TEA"], 100, 2.5)
    receive(invoice, "POD", ["TEA"], 90)
    short = {"reason": "shortage", "sku": "TEA"}
    twins = at_once(32, lambda i: deduct(invoice, f"D-{i}", short, 10, i))
    assert sorted(parts(twin)["accepted"] for twin in twins) == [0] * 29 + [5, 10, 10]

    fine = deduct(invoice, "FINE", {"reason": "promotion", "promotion_code": "NONE"}, 100)
    path = f"/deductions/{fine['id']}/repayments"
    body = {"amount": 30, "settled_on": str(TODAY)}
    statuses = at_once(16, lambda i: call("analyst", path, {**body, "reference": f"R-{i}"}, i)[0])
    assert sorted(statuses) == [201] * 3 + [409] * 13, statuses
    assert parts(fine) == {"accepted": 0, "recovered": 90, "written_off": 0, "open": 10}


def promotion_races_its_deductions():
    invoices = [ship(f"P-{i}", ["TEA"], 100, 2.5) for i in range(16)]
    ground = {"reason": "promotion", "promotion_code": "RACE"}

    def enter(i):
        if i == 16:
            agree("RACE", ["TEA"], 0.2)
        return deduct(invoices[i // 2], f"D-{i}", ground, 15, i)

    accepted = [parts(deduction)["accepted"] for deduction in at_once(32, enter)]
    assert all(sorted(accepted[i : i + 2]) == [5, 15] for i in range(0, 32, 2)), accepted


def largest_invoice():
    skus = [f"{n:064}" for n in range(1000)]
    invoice = ship("LARGEST", skus, 10**6, 10**6)
    agree("LARGEST", skus, 10**6)
    for n in range(int(os.environ.get("RECEIPTS", 10))):
        receive(invoice, f"POD-{n}", skus, 1000)

    for ground in [
        {"reason": "shortage", "sku": skus[-1]},
        {"reason": "promotion", "promotion_code": "LARGEST"},
        {"reason": "late_delivery"},
    ]:
        deduction = deduct(invoice, "D", ground, 10**9)
        assert deduction["parts"]["accepted"] == 10**9
        assert ok("analyst", f"/deductions/{deduction['id']}/dispute")["amount"] == 0
    receive(invoice, "LAST", skus, 10**6)


def promotion_on_many_invoices():
    count = int(os.environ.get("INVOICES", 300))
    ground = {"reason": "promotion", "promotion_code": "WIDE"}
    ids = at_once(count, lambda i: deduct(ship(f"W-{i}", ["TEA"], 100, 2.5), "W", ground, 30, i)["id"])
    agree("WIDE", ["TEA"], 0.2)

    listed, after = {}, ""
    while after is not None:
        page = ok("analyst", f"/work-list?after={after}")
        listed.update((work["deduction_id"], work["open"]) for work in page["items"])
        after = page.get("next")
    assert all(listed[id] == 10 for id in ids)


def wait_until_up(port):
    for _ in range(600):
        try:
            return urllib.request.urlopen(f"http://127.0.0.1:{port}/healthz", timeout=5)
        except OSError:
            time.sleep(0.1)
    raise SystemExit("the server didn't start")


servers = [
    subprocess.Popen(
        [os.environ["PROGRAM"]],
        env={**os.environ, "PORT": str(port), "ADMIN_TOKEN": ADMIN},
        stderr=open(f"server-{port}.log", "w"),
    )
    for port in PORTS
]
try:
    for port in PORTS:
        wait_until_up(port)
    for role in ["analyst", "sales", "shipping"]:
        account = ok("admin", "/accounts", {"name": role, "role": role})["id"]
        tokens[role] = ok("admin", f"/accounts/{account}/token", {})["token"]
    ok("sales", "/retailers", {"name": "BigMart", "dispute_window_days": 30, "late_fee_percent": 100})

    for check in [races, promotion_races_its_deductions, largest_invoice, promotion_on_many_invoices]:
        started = time.monotonic()
        check()
        print(f"{check.__name__}: {time.monotonic() - started:.1f} s")
finally:
    for server in servers:
        server.terminate()
        server.wait()
