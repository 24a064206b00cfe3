"""What the scripts share: two copies of the built server on one database, and calls to them."""
import datetime
import json
import os
import subprocess
import time
import urllib.error
import urllib.request
from concurrent.futures import ThreadPoolExecutor
from decimal import Decimal

ADMIN = "an-admin-token-for-this-script"
PORTS = [int(os.environ["PORT"]) + offset for offset in (0, 1)]
TODAY = datetime.datetime.now(datetime.timezone.utc).date()
SHIPPED, DUE, ARRIVED = (str(TODAY - datetime.timedelta(days)) for days in (9, 6, 3))
tokens = {"admin": ADMIN}
slowest = {}  # The longest that each kind of request took, in seconds.
is_timing_writes = False


def call(role, path, body=None, server=0):
    request = urllib.request.Request(
        f"http://127.0.0.1:{PORTS[server % 2]}{path}",
        data=None if body is None else json.dumps(body).encode(),
        headers={"authorization": f"Bearer {tokens[role]}", "content-type": "application/json"},
    )
    try:
        reply = urllib.request.urlopen(request, timeout=130)
    except urllib.error.HTTPError as refusal:
        reply = refusal
    text = reply.read()
    return reply.status, json.loads(text, parse_float=Decimal) if text else None


def ok(role, path, body=None, server=0):
    def send():
        return call(role, path, body, server)

    kind = "/".join(part for part in path.split("/") if not part.isdigit())
    status, reply = promptly(kind, send) if is_timing_writes and body is not None else send()
    assert status < 300, (path, status, reply)
    return reply


def listed(path):
    """Reads every page of a list. The path has to have a query."""
    items, after = [], ""
    while after is not None:
        page = ok("analyst", f"{path}&after={after}")
        items += page["items"]
        after = page.get("next")
    return items


def at_once(count, job):
    with ThreadPoolExecutor(16) as pool:
        return list(pool.map(job, range(count)))


def promptly(name, job):
    started = time.monotonic()
    result = job()
    taken = time.monotonic() - started
    assert taken < 10, (name, taken)
    slowest[name] = max(slowest.get(name, 0), taken)
    return result


def add_retailer(name):
    return ok("sales", "/retailers", {"name": name, "dispute_window_days": 30})["id"]


def shipping_day(days_earlier):
    return str(datetime.date.fromisoformat(SHIPPED) - datetime.timedelta(days_earlier))


def ship(number, skus, units, price, retailer=1, day=SHIPPED):
    lines = [{"sku": sku, "units": units, "unit_price": price} for sku in skus]
    body = {"retailer_id": retailer, "number": number, "shipped_on": day, "deliver_by": DUE}
    return ok("shipping", "/invoices", {**body, "lines": lines})["id"]


def receive(invoice, reference, skus, units):
    lines = [{"sku": sku, "units": units} for sku in skus]
    body = {"reference": reference, "delivered_on": ARRIVED, "signed_by": "R. Dock", "lines": lines}
    ok("shipping", f"/invoices/{invoice}/receipts", body)


def agree(code, skus, allowance, retailer=1, period=(SHIPPED, SHIPPED)):
    lines = [{"sku": sku, "allowance_per_unit": allowance} for sku in skus]
    body = {"retailer_id": retailer, "code": code, "starts_on": period[0], "ends_on": period[1]}
    return ok("sales", "/promotions", {**body, "lines": lines})["id"]


def shortage(sku):
    return {"reason": "shortage", "sku": sku}


def under(code):
    return {"reason": "promotion", "promotion_code": code}


def credit(invoice, reference, ground, amount):
    body = {"reference": reference, "ground": ground, "amount": amount, "issued_on": str(TODAY)}
    ok("analyst", f"/invoices/{invoice}/credits", body)


def deduct(invoice, reference, ground, amount, server=0):
    body = {"invoice_id": invoice, "reference": reference, "ground": ground, "amount": amount}
    return ok("analyst", "/deductions", {**body, "deducted_on": ARRIVED}, server)


def bill_back(retailer, reference, code, amount, server=0, period=(SHIPPED, SHIPPED)):
    body = {"retailer_id": retailer, "reference": reference, "promotion_code": code, "amount": amount}
    days = {"shipped_from": period[0], "shipped_to": period[1], "deducted_on": ARRIVED}
    return ok("analyst", "/billbacks", {**body, **days}, server)


def void(kind, id):
    role = {"invoices": "shipping", "receipts": "shipping", "promotions": "sales"}.get(kind, "analyst")
    ok(role, f"/{kind}/{id}/void", {})


def parts(deduction):
    return ok("analyst", f"/deductions/{deduction['id']}")["parts"]


def wait_until_up(port):
    for _ in range(600):
        try:
            return urllib.request.urlopen(f"http://127.0.0.1:{port}/healthz", timeout=5)
        except OSError:
            time.sleep(0.1)
    raise SystemExit("the server didn't start")


def run(checks, time_writes=False):
    """With `time_writes`, every write that the checks make has to be prompt."""
    global is_timing_writes
    servers = [
        subprocess.Popen(
            [os.environ["PROGRAM"]],
            env={**os.environ, "PORT": str(port), "ADMIN_TOKEN": ADMIN},
            stderr=open(f"server-{port}.log", "w"),
        )
        for port in PORTS
    ]
    try:
        for port in PORTS:
            wait_until_up(port)
        for role in ["analyst", "sales", "shipping"]:
            account = ok("admin", "/accounts", {"name": role, "role": role})["id"]
            tokens[role] = ok("admin", f"/accounts/{account}/token", {})["token"]
        terms = {"name": "BigMart", "dispute_window_days": 30, "late_fee_percent": 100}
        ok("sales", "/retailers", terms)

        is_timing_writes = time_writes
        for check in checks:
            started = time.monotonic()
            check()
            print(f"{check.__name__}: {time.monotonic() - started:.1f} s")
            for name, taken in slowest.items():
                print(f"  {name}: {taken:.2f} s")
            slowest.clear()
    finally:
        for server in servers:
            server.terminate()
            server.wait()
