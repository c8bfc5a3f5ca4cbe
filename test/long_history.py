#!/usr/bin/env python3
"""Cashes up a café that has sold 300,000 dishes and corrected all 15,000 of its payments, and then
again while two waiters take payments."""
import time
from concurrent.futures import ThreadPoolExecutor

from cafe import PRICE, Client, Server, change, total_for

TABS = [f"t{i}" for i in range(15_000)]
DISHES = 20


def serve(tab):
    guest = f"{tab}-guest"
    orders = [change(f"{tab}-{i}", "order", name="rice", price=PRICE, shares={guest: 1}) for i in range(DISHES)]
    return [change(tab, "open_tab", table="1"), change(guest, "seat", tab=tab, name="Ann")] + orders


def pay(id, tab, amount):
    return change(id, "pay", diners=[f"{tab}-guest"], amount=amount, method="cash")


def report(owner, path, body=None):
    began = time.monotonic()
    reply = owner.call(path, body)
    assert time.monotonic() - began < 10
    return reply


def receipts_in(reports):
    return [id for report in reports for row in report["takings"] for id in row["receipts"]]


def sell_to_every_tab(owner, waiter):
    history = []
    for tab in TABS:
        history += serve(tab)
        history += [pay(f"{tab}-paid", tab, total_for(DISHES)), change(f"{tab}-closed", "close", tab=tab)]
    waiter.sync(history)
    assert [row["method"] for row in report(owner, "/takings")["takings"]] == ["cash"]


def correct_every_payment_and_cash_up(owner):
    def correct(tab):
        return owner.call("/corrections", {"id": tab, "payment": f"{tab}-paid", "method": "card"})

    with ThreadPoolExecutor(16) as pool:
        corrections = list(pool.map(correct, TABS))

    so_far, cashup = report(owner, "/takings"), report(owner, "/cashups", {"id": "first"})
    for reply in [so_far, cashup]:
        assert reply["sales"]["total"] == reply["taken"] == 3_300_000_000
        assert receipts_in([reply]) == [f"{tab}-paid" for tab in TABS]
        assert [row["method"] for row in reply["takings"]] == ["card"]
        assert len(reply["corrections"]) == len(TABS)
        assert {it["id"]: it for it in reply["corrections"]} == dict(zip(TABS, corrections))
    return cashup


def cash_up_while_payments_arrive(owner, nok, lek):
    def take_payments(waiter, ids):
        for id in ids:
            waiter.sync([pay(id, "last", 100)])

    nok.sync(serve("last"))
    ids = [f"p{i}" for i in range(200)]
    with ThreadPoolExecutor() as pool:
        shifts = [pool.submit(take_payments, nok, ids[:100]), pool.submit(take_payments, lek, ids[100:])]
        reports = [report(owner, "/cashups", {"id": f"busy-{i}"}) for i in range(5)]
        for shift in shifts:
            shift.result()

    reports.append(report(owner, "/cashups", {"id": "last"}))
    assert sorted(receipts_in(reports)) == sorted(ids)


def main():
    with Server():
        owner = Client("owner")
        nok, lek = owner.hire_waiter("nok"), owner.hire_waiter("lek")
        sell_to_every_tab(owner, nok)
        first = correct_every_payment_and_cash_up(owner)
        cash_up_while_payments_arrive(owner, nok, lek)
        assert owner.call("/cashups/first") == first


main()
