#!/usr/bin/env python3
"""Repays debit memos through two copies of the built server: long ones, races, and the largest sums."""
import os

from servers import (
    TODAY, at_once, bill_back, call, deduct, ok, parts, promptly, receive, run, ship, shortage,
    void,
)


def cheque(memo, reference, amount):
    body = {"retailer_id": 1, "memo": memo, "reference": reference}
    return {**body, "amount": amount, "settled_on": str(TODAY)}


def repay(body):
    repayments = ok("analyst", "/memo-repayments", body)["repayments"]
    return [(each["deduction_id"], each["amount"]) for each in repayments]


def memo_on_many_invoices():
    count = int(os.environ.get("INVOICES", 200))
    lines = [deduct(ship(f"W-{n}", ["TEA"], 100, 2.5), "M-3", shortage("TEA"), 10) for n in range(count)]

    body = {**cheque("M-3", "CHK-1", 10 * count - 5), "note": "\N{TEACUP WITHOUT HANDLE}" * 2000}
    repaid = promptly("cheque", lambda: repay(body))
    assert repaid == [(line["id"], 10) for line in lines[:-1]] + [(lines[-1]["id"], 5)]
    assert [parts(line)["open"] for line in lines] == [0] * (count - 1) + [5]

    last = ok("analyst", f"/deductions/{lines[-1]['id']}/settlements")["items"][0]
    void("settlements", last["id"])
    part = {"reference": "CHK-1", "amount": 5, "settled_on": str(TODAY)}
    promptly("part", lambda: ok("analyst", f"/deductions/{lines[-1]['id']}/repayments", part))


def memo_on_one_invoice():
    skus = [f"{n:064}" for n in range(int(os.environ.get("PRODUCTS", 200)))]
    invoice = ship("LONG", skus, 100, 2.5)
    receive(invoice, "POD", skus, 90)
    lines = [deduct(invoice, "LONG", shortage(sku), 30) for sku in skus]

    repaid = promptly("cheque", lambda: repay(cheque("LONG", "CHK-1", 5 * len(skus))))
    assert repaid == [(line["id"], 5) for line in lines]


def cheques_race():
    """Half of the rounds send two cheques that don't both fit, and half send one cheque twice."""
    for n in range(20):
        memo = f"RACE-{n}"
        invoice = ship(memo, ["TEA"], 100, 2.5)
        lines = [deduct(invoice, memo, shortage("TEA"), 50), bill_back(1, memo, "NONE", 97)]

        amount, references, code = [(100, "12", "more_than_open"), (40, "11", "duplicate")][n % 2]
        replies = at_once(
            2, lambda i: call("analyst", "/memo-repayments", cheque(memo, references[i], amount), i)
        )
        assert {(status, reply.get("code")) for status, reply in replies} == {(201, None), (409, code)}
        assert sum(parts(line)["open"] for line in lines) == 147 - amount


def parts_of_a_cheque_race():
    """The part that was voided fits on just one of the other lines."""
    for n in range(10):
        memo = f"MOVED-{n}"
        invoice = ship(memo, ["TEA"], 100, 2.5)
        lines = [deduct(invoice, memo, shortage(sku), 50) for sku in "ABCDE"]
        mistake = ok("analyst", "/memo-repayments", cheque(memo, "CHK-1", 80))["repayments"][1]
        void("settlements", mistake["id"])

        body = {"reference": "CHK-1", "amount": 30, "settled_on": str(TODAY)}
        replies = at_once(4, lambda i: call("analyst", f"/deductions/{lines[i + 1]['id']}/repayments", body, i))
        assert sorted(status for status, _ in replies) == [201, 409, 409, 409], replies
        assert sum(parts(line)["recovered"] for line in lines) == 80


def largest_amounts():
    invoice = ship("LARGEST", ["TEA"], 100, 2.5)
    lines = [deduct(invoice, "LARGEST", shortage(sku), 10**9)["id"] for sku in "ABC"]
    assert repay(cheque("LARGEST", "CHK-1", 1)) == [(lines[0], 1)]
    assert repay(cheque("LARGEST", "CHK-2", 10**9)) == [(lines[0], 10**9 - 1), (lines[1], 1)]


run([memo_on_many_invoices, memo_on_one_invoice, cheques_race, parts_of_a_cheque_race, largest_amounts])
