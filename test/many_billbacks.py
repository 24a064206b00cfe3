#!/usr/bin/env python3
"""Bills back one promotion store by store on the built server. Every write has to be prompt."""
import os

from servers import agree, bill_back, credit, ok, parts, receive, run, ship, shipping_day, under, void

COUNT = int(os.environ.get("STORES", 400))
PERIOD = (shipping_day(60), shipping_day(0))


def divided(billback):
    return tuple(parts(billback)[name] for name in ["accepted", "recovered", "written_off", "open"])


def a_billback_for_each_invoice():
    agree("Q4", ["TEA"], 0.2, period=PERIOD)
    invoices = [ship(f"I-{n + 1}", ["TEA"], 100, 2.5) for n in range(COUNT)]
    stores = [bill_back(1, f"STORE-{n + 1}", "Q4", 20, period=PERIOD) for n in range(COUNT)]
    assert all(divided(store) == (20, 0, 0, 0) for store in stores)

    missed = ship("MISSED", ["TEA"], 100, 2.5, day=shipping_day(1))
    used = ok("analyst", f"/deductions/{stores[0]['id']}/invoices?limit=2")["items"]
    assert [(each["invoice_id"], each["used"]) for each in used] == [(missed, 20), (invoices[0], 0)]

    for invoice in invoices[1:3]:
        void("invoices", invoice)
    assert divided(stores[-1]) == (0, 0, 0, 20)

    receive(invoices[0], "POD", ["TEA"], 90)
    assert divided(stores[-2]) == (18, 0, 0, 2)

    void("deductions", stores[0]["id"])
    assert (divided(stores[-2]), divided(stores[-1])) == ((20, 0, 0, 0), (18, 0, 0, 2))

    credit(invoices[3], "CM", under("Q4"), 5)
    assert divided(stores[-1]) == (13, 0, 0, 7)


run([a_billback_for_each_invoice], time_writes=True)
