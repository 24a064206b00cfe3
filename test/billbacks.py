#!/usr/bin/env python3
"""Runs billbacks through two copies of the built server: a wide one, races, and the largest sums."""
import os

from servers import (
    add_retailer, agree, at_once, bill_back, deduct, ok, parts, promptly, receive, run, ship, under,
    void,
)


def billback_on_many_invoices():
    count = int(os.environ.get("INVOICES", 2000))
    agree("Q4", ["TEA"], 0.2)
    invoices = [ship(f"W-{n}", ["TEA"], 100, 2.5) for n in range(count)]
    first = deduct(invoices[0], "D", under("Q4"), 20)

    billback = promptly("billback", lambda: bill_back(1, "BB", "Q4", 25 * count))
    assert billback["parts"]["accepted"] == 20 * count - 20 and parts(first)["accepted"] == 20
    promptly("receipt", lambda: receive(invoices[-1], "POD", ["TEA"], 90))
    assert parts(billback)["accepted"] == 20 * count - 22

    path = f"/deductions/{billback['id']}"
    dispute = promptly("dispute", lambda: ok("analyst", f"{path}/dispute"))
    assert dispute["amount"] == 5 * count + 22
    page = promptly("page", lambda: ok("analyst", f"{path}/invoices?limit=100"))
    assert [each["used"] for each in page["items"]] == [0] + [20] * 99

    again = promptly("second billback", lambda: bill_back(1, "AGAIN", "Q4", 25 * count))
    dispute = promptly("its dispute", lambda: ok("analyst", f"/deductions/{again['id']}/dispute"))
    assert f"That includes {20 * count - 22}.00 under BB." in dispute["letter"]
    promptly("void", lambda: void("deductions", billback["id"]))
    assert parts(again)["accepted"] == 20 * count - 22


def billbacks_race_a_deduction():
    for n in range(10):
        shop = add_retailer(f"Shop {n}")
        agree("RACE", ["TEA"], 0.2, shop)
        invoices = [ship(f"R-{n}-{i}", ["TEA"], 100, 2.5, shop) for i in range(3)]

        def enter(i):
            if i == n % 3:
                return deduct(invoices[0], "D", under("RACE"), 20, i)
            return bill_back(shop, f"BB-{i}", "RACE", 60, i)

        assert sum(parts(each)["accepted"] for each in at_once(3, enter)) == 60


def invoices_race_under_a_billback():
    shop = add_retailer("Busy")
    agree("BUSY", ["TEA"], 0.2, shop)
    billback = bill_back(shop, "BB", "BUSY", 5000)
    at_once(64, lambda i: receive(ship(f"B-{i}", ["TEA"], 100, 2.5, shop), "POD", ["TEA"], 90))
    assert parts(billback)["accepted"] == 64 * 18


def largest_allowances():
    """Together, these invoices are owed more cents than 64 bits can hold."""
    shop, skus = add_retailer("Largest"), [f"{n:064}" for n in range(1000)]
    agree("LARGEST", skus, 10**6, shop)
    for n in range(100):
        ship(f"L-{n}", skus, 10**6, 10**6, shop)

    billback = bill_back(shop, "BB", "LARGEST", 10**9)
    assert billback["parts"]["accepted"] == 10**9
    support = ok("analyst", f"/deductions/{billback['id']}/dispute")["facts"]["support"]
    assert (support["units"], support["owed"]) == (10**11, 10**17), support


run([
    billback_on_many_invoices,
    billbacks_race_a_deduction,
    invoices_race_under_a_billback,
    largest_allowances,
])
