"""What the scripts share: two copies of the built server on one database, and calls to them."""
import datetime
import json
import os
import subprocess
import time
import urllib.error
import urllib.request
from concurrent.futures import ThreadPoolExecutor
from decimal import Decimal

ADMIN = "an-admin-token-for-this-script"
PORTS = [int(os.environ["PORT"]) + offset for offset in (0, 1)]
TODAY = datetime.datetime.now(datetime.timezone.utc).date()
SHIPPED, DUE, ARRIVED = (str(TODAY - datetime.timedelta(days)) for days in (9, 6, 3))
tokens = {"admin": ADMIN}


def call(role, path, body=None, server=0):
    request = urllib.request.Request(
        f"http://127.0.0.1:{PORTS[server % 2]}{path}",
        data=None if body is None else json.dumps(body).encode(),
        headers={"authorization": f"Bearer {tokens[role]}", "content-type": "application/json"},
    )
    try:
        reply = urllib.request.urlopen(request, timeout=130)
    except urllib.error.HTTPError as refusal:
        reply = refusal
    text = reply.read()
    return reply.status, json.loads(text, parse_float=Decimal) if text else None


def ok(role, path, body=None, server=0):
    status, reply = call(role, path, body, server)
    assert status < 300, (path, status, reply)
    return reply


def at_once(count, job):
    with ThreadPoolExecutor(16) as pool:
        return list(pool.map(job, range(count)))


def promptly(name, job):
    started = time.monotonic()
    result = job()
    taken = time.monotonic() - started
    print(f"  {name}: {taken:.2f} s")
    assert taken < 10, name
    return result


def add_retailer(name):
    return ok("sales", "/retailers", {"name": name, "dispute_window_days": 30})["id"]


def ship(number, skus, units, price, retailer=1):
    lines = [{"sku": sku, "units": units, "unit_price": price} for sku in skus]
    body = {"retailer_id": retailer, "number": number, "shipped_on": SHIPPED, "deliver_by": DUE}
    return ok("shipping", "/invoices", {**body, "lines": lines})["id"]


def receive(invoice, reference, skus, units):
    lines = [{"sku": sku, "units": units} for sku in skus]
    body = {"reference": reference, "delivered_on": ARRIVED, "signed_by": "R. Dock", "lines": lines}
    ok("shipping", f"/invoices/{invoice}/receipts", body)


def agree(code, skus, allowance, retailer=1):
    lines = [{"sku": sku, "allowance_per_unit": allowance} for sku in skus]
    body = {"retailer_id": retailer, "code": code, "starts_on": SHIPPED, "ends_on": SHIPPED}
    return ok("sales", "/promotions", {**body, "lines": lines})["id"]


def deduct(invoice, reference, ground, amount, server=0):
    body = {"invoice_id": invoice, "reference": reference, "ground": ground, "amount": amount}
    return ok("analyst", "/deductions", {**body, "deducted_on": ARRIVED}, server)


def bill_back(retailer, reference, code, amount, server=0):
    body = {"retailer_id": retailer, "reference": reference, "promotion_code": code, "amount": amount}
    days = {"shipped_from": SHIPPED, "shipped_to": SHIPPED, "deducted_on": ARRIVED}
    return ok("analyst", "/billbacks", {**body, **days}, server)


def parts(deduction):
    return ok("analyst", f"/deductions/{deduction['id']}")["parts"]


def wait_until_up(port):
    for _ in range(600):
        try:
            return urllib.request.urlopen(f"http://127.0.0.1:{port}/healthz", timeout=5)
        except OSError:
            time.sleep(0.1)
    raise SystemExit("the server didn't start")


def run(checks):
    servers = [
        subprocess.Popen(
            [os.environ["PROGRAM"]],
            env={**os.environ, "PORT": str(port), "ADMIN_TOKEN": ADMIN},
            stderr=open(f"server-{port}.log", "w"),
        )
        for port in PORTS
    ]
    try:
        for port in PORTS:
            wait_until_up(port)
        for role in ["analyst", "sales", "shipping"]:
            account = ok("admin", "/accounts", {"name": role, "role": role})["id"]
            tokens[role] = ok("admin", f"/accounts/{account}/token", {})["token"]
        terms = {"name": "BigMart", "dispute_window_days": 30, "late_fee_percent": 100}
        ok("sales", "/retailers", terms)

        for check in checks:
            started = time.monotonic()
            check()
            print(f"{check.__name__}: {time.monotonic() - started:.1f} s")
    finally:
        for server in servers:
            server.terminate()
            server.wait()
