#!/usr/bin/env python3
"""Runs the built server on the largest tabs that its quotas allow, and kills it along the way."""
import json
import os
import subprocess
import time
import urllib.error
import urllib.request

URL = os.environ["URL"]
DINERS, DISHES, BATCH, PRICE = 100, 200, 200, 10_000
token = ""


def start():
    settings = dict(os.environ, OWNER_NAME="owner", OWNER_PASSWORD="a long password")
    server = subprocess.Popen([os.environ["PROGRAM"]], env=settings, stdout=subprocess.PIPE)
    assert server.stdout.readline(), "the server didn't start"
    return server


def call(path, body=None):
    headers = {"Content-Type": "application/json"}
    if token:
        headers["Authorization"] = f"Bearer {token}"
    data = None if body is None else json.dumps(body).encode()
    began = time.monotonic()
    try:
        with urllib.request.urlopen(urllib.request.Request(URL + path, data, headers)) as reply:
            text = reply.read()
    except urllib.error.HTTPError as refusal:
        raise SystemExit(f"{path}: {refusal.code} {refusal.read()}")
    if time.monotonic() - began > 0.1:
        print(f"{path}: {time.monotonic() - began:.2f} s, {len(text)} bytes")
    return json.loads(text)


def change(id, type, **fields):
    return dict(id=id, type=type, at="2027-01-08T12:00:00Z", **fields)


def sync(changes, outcome="applied"):
    for start in range(0, len(changes), BATCH):
        results = call("/sync", {"changes": changes[start : start + BATCH]})["results"]
        assert all(result["outcome"] == outcome for result in results), results


def seat_party(tab):
    diners = [f"{tab}-{i}".ljust(64, "x") for i in range(DINERS)]
    sync([change(tab, "open_tab", table="โ" * 100)])
    sync([change(diner, "seat", tab=tab, name="ก" * 100) for diner in diners])
    return diners


def order(id, diners):
    shares = {diner: 1 + i % 7 for i, diner in enumerate(diners)}
    return change(id.ljust(64, "x"), "order", name="ป" * 100, note="ผ" * 200, price=PRICE, shares=shares)


def pay_in_full(tab, diners, dishes):
    total = dishes * PRICE * 11 // 10
    view = call(f"/tabs/{tab}")
    assert view["sums"]["total"] == sum(bill["sums"]["total"] for bill in view["bills"]) == total
    sync([change(f"{tab}-paid", "pay", diners=diners, amount=total, method="card")])
    sync([change(f"{tab}-again", "pay", diners=diners, amount=total, method="cash")], "sent_to_owner")
    assert len(call(f"/receipts/{tab}-paid")["lines"]) == DINERS * DISHES
    sync([change(f"{tab}-closed", "close", tab=tab)])


server = start()
try:
    token = call("/login", {"name": "owner", "password": "a long password"})["token"]

    # Everyone shares every dish.
    diners = seat_party("shared")
    sync([order(f"plate-{i}", diners) for i in range(DISHES)])
    assert len(call("/kitchen")["tickets"]) == 200
    pay_in_full("shared", diners, DISHES)

    # Nobody shares any.
    diners = seat_party("apart")
    sync([order(f"own-{i}", [diners[i % DINERS]]) for i in range(DINERS * DISHES)])
    pay_in_full("apart", diners, DINERS * DISHES)

    # Everyone shares every dish and pays their own bill, and a batch has ten of those payments.
    diners = seat_party("split")
    sync([order(f"feast-{i}", diners) for i in range(DISHES)])
    payments = [
        change(f"own-bill-{i}", "pay", diners=[bill["diner"]], amount=bill["sums"]["balance"], method="cash")
        for i, bill in enumerate(call("/tabs/split")["bills"])
    ]
    for first in range(0, DINERS, 10):
        sync(payments[first : first + 10])
    sync([change("split-closed", "close", tab="split")])

    server.kill()
    server.wait()
    server = start()
    assert call("/tabs")["tabs"] == []
    assert call("/tabs/apart")["sums"]["balance"] == 0
    assert [review["subject"] for review in call("/reviews")["reviews"]] == ["shared-again", "apart-again"]

    server.terminate()
    assert server.wait(30) == 0, "the server didn't stop cleanly"
finally:
    server.kill()
