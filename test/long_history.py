#!/usr/bin/env python3
"""Cashes up a café that has sold 300,000 dishes and corrected all 15,000 of its payments, and then
again while two waiters take payments."""
import json
import os
import subprocess
import time
import urllib.request
from concurrent.futures import ThreadPoolExecutor

URL = os.environ["URL"]
TABS, DISHES, BATCH, PRICE = 15_000, 20, 200, 10_000
BILL = DISHES * PRICE * 11 // 10
PASSWORD = "a long password"


def call(token, path, body=None):
    headers = {"Content-Type": "application/json"}
    if token:
        headers["Authorization"] = f"Bearer {token}"
    data = None if body is None else json.dumps(body).encode()
    with urllib.request.urlopen(urllib.request.Request(URL + path, data, headers)) as reply:
        return json.load(reply)


def log_in(name):
    return call("", "/login", {"name": name, "password": PASSWORD})["token"]


def hire(name):
    call(owner, "/staff", {"name": name, "password": PASSWORD, "job": "waiter"})
    return log_in(name)


def change(id, type, **fields):
    return dict(id=id, type=type, at="2027-01-08T12:00:00Z", **fields)


def sync(waiter, changes):
    for start in range(0, len(changes), BATCH):
        results = call(waiter, "/sync", {"changes": changes[start : start + BATCH]})["results"]
        assert all(result["outcome"] == "applied" for result in results), results


def serve(tab):
    guest = f"{tab}-guest"
    orders = [change(f"{tab}-{i}", "order", name="rice", price=PRICE, shares={guest: 1}) for i in range(DISHES)]
    return [change(tab, "open_tab", table="1"), change(guest, "seat", tab=tab, name="Ann")] + orders


def pay(id, tab, amount):
    return change(id, "pay", diners=[f"{tab}-guest"], amount=amount, method="cash")


def correct(tab):
    return call(owner, "/corrections", {"id": tab, "payment": f"{tab}-paid", "method": "card"})


def report(path, body=None):
    began = time.monotonic()
    reply = call(owner, path, body)
    took = time.monotonic() - began
    print(f"{path}: {took:.2f} s")
    assert took < 10
    return reply


def receipts_in(reports):
    return [id for report in reports for row in report["takings"] for id in row["receipts"]]


def take_payments(waiter, ids):
    for id in ids:
        sync(waiter, [pay(id, "last", 100)])


settings = dict(os.environ, OWNER_NAME="owner", OWNER_PASSWORD=PASSWORD)
server = subprocess.Popen([os.environ["PROGRAM"]], env=settings, stdout=subprocess.PIPE)
try:
    assert server.stdout.readline(), "the server didn't start"
    owner = log_in("owner")
    nok, lek = hire("nok"), hire("lek")
    tabs = [f"t{i}" for i in range(TABS)]
    history = []
    for tab in tabs:
        history += serve(tab) + [pay(f"{tab}-paid", tab, BILL), change(f"{tab}-closed", "close", tab=tab)]
    sync(nok, history)

    assert [row["method"] for row in report("/takings")["takings"]] == ["cash"]
    with ThreadPoolExecutor(16) as pool:
        corrections = list(pool.map(correct, tabs))

    for first in [report("/takings"), report("/cashups", {"id": "first"})]:
        assert first["sales"]["total"] == first["taken"] == 3_300_000_000
        assert receipts_in([first]) == [f"{tab}-paid" for tab in tabs]
        assert [row["method"] for row in first["takings"]] == ["card"]
        assert len(first["corrections"]) == TABS
        assert {it["id"]: it for it in first["corrections"]} == dict(zip(tabs, corrections))

    sync(nok, serve("last"))
    ids = [f"p{i}" for i in range(200)]
    with ThreadPoolExecutor() as pool:
        shifts = [pool.submit(take_payments, nok, ids[:100]), pool.submit(take_payments, lek, ids[100:])]
        reports = [report("/cashups", {"id": f"busy-{i}"}) for i in range(5)]
        for shift in shifts:
            shift.result()

    reports.append(report("/cashups", {"id": "last"}))
    assert sorted(receipts_in(reports)) == sorted(ids)
    assert call(owner, "/cashups/first") == first

    server.terminate()
    assert server.wait(30) == 0, "the server didn't stop cleanly"
finally:
    server.kill()
