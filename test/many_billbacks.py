#!/usr/bin/env python3
"""Bills back one promotion store by store on the built server. Every write has to be prompt."""
from servers import ok, parts, run
from stores import COUNT, agree, bill_back, credit, receive, ship, slowest, write


def divided(billback):
    return tuple(parts(billback)[name] for name in ["accepted", "recovered", "written_off", "open"])


def a_billback_for_each_invoice():
    agree(1)
    invoices = [ship(1, f"I-{n + 1}") for n in range(COUNT)]
    stores = [bill_back(1, f"STORE-{n + 1}") for n in range(COUNT)]
    assert all(divided(store) == (20, 0, 0, 0) for store in stores)

    missed = ship(1, "MISSED", "2026-10-14")
    used = ok("analyst", f"/deductions/{stores[0]['id']}/invoices?limit=2")["items"]
    assert [(each["invoice_id"], each["used"]) for each in used] == [(missed, 20), (invoices[0], 0)]

    for invoice in invoices[1:3]:
        write("shipping", f"/invoices/{invoice}/void", {})
    assert divided(stores[-1]) == (0, 0, 0, 20)

    receive(invoices[0], 90)
    assert divided(stores[-2]) == (18, 0, 0, 2)

    write("analyst", f"/deductions/{stores[0]['id']}/void", {})
    assert (divided(stores[-2]), divided(stores[-1])) == ((20, 0, 0, 0), (18, 0, 0, 2))

    credit(invoices[3], 5)
    assert divided(stores[-1]) == (13, 0, 0, 7)


run([a_billback_for_each_invoice])
print("slowest, in seconds:", slowest)
