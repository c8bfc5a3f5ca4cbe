#!/usr/bin/env python3
"""Runs the built server on the largest tabs that its quotas allow, and kills it along the way."""
import json
import os
import subprocess
import time
import urllib.error
import urllib.request

URL = os.environ["URL"]
DINERS, DISHES, BATCH, PRICE = 100, 200, 200, 10_000
token = ""


def start():
    settings = dict(os.environ, OWNER_NAME="owner", OWNER_PASSWORD="a long password")
    server = subprocess.Popen([os.environ["PROGRAM"]], env=settings, stdout=subprocess.PIPE)
    assert server.stdout.readline(), "the server didn't start"
    return server


def call(path, body=None):
    headers = {"Content-Type": "application/json"}
    if token:
        headers["Authorization"] = f"Bearer {token}"
    data = None if body is None else json.dumps(body).encode()
    began = time.monotonic()
    try:
        with urllib.request.urlopen(urllib.request.Request(URL + path, data, headers)) as reply:
            text = reply.read()
    except urllib.error.HTTPError as refusal:
        raise SystemExit(f"{path}: {refusal.code} {refusal.read()}")
    if time.monotonic() - began > 0.1:
        print(f"{path}: {time.monotonic() - began:.2f} s, {len(text)} bytes")
    return json.loads(text)


def change(id, type, **fields):
    return dict(id=id, type=type, at="2027-01-08T12:00:00Z", **fields)


def sync(changes, outcome="applied"):
    for start in range(0, len(changes), BATCH):
        results = call("/sync", {"changes": changes[start : start + BATCH]})["results"]
        assert all(result["outcome"] == outcome for result in results), results


def seat_party(tab):
    diners = [f"{tab}-{i}".ljust(64, "x") for i in range(DINERS)]
    sync([change(tab, "open_tab", table="โ" * 100)])
    sync([change(diner, "seat", tab=tab, name="ก" * 100) for diner in diners])
    return diners


def order(id, diners):
    shares = {diner: 1 + i % 7 for i, diner in enumerate(diners)}
    return change(id.ljust(64, "x"), "order", name="ป" * 100, note="ผ" * 200, price=PRICE, shares=shares)


def pay_in_full(tab, diners, dishes):
    total = dishes * PRICE * 11 // 10
    view = call(f"/tabs/{tab}")
    assert view["sums"]["total"] == sum(bill["sums"]["total"] for bill in view["bills"]) == total
    sync([change(f"{tab}-paid", "pay", diners=diners, amount=total, method="card")])
    sync([change(f"{tab}-again", "pay", diners=diners, amount=total, method="cash")], "sent_to_owner")
    assert len(call(f"/receipts/{tab}-paid")["lines"]) == DINERS * DISHES
    sync([change(f"{tab}-closed", "close", tab=tab)])


server = start()
try:
    token = call("/login", {"name": "owner", "password": "a long password"})["token"]

    # Everyone shares every dish.
    diners = seat_party("shared")
    sync([order(f"plate-{i}", diners) for i in range(DISHES)])
    assert len(call("/kitchen")["tickets"]) == 200
    pay_in_full("shared", diners, DISHES)
    assert [ticket["is_closed"] for ticket in call("/kitchen")["tickets"]] == [True] * 200

    # Nobody shares any.
    diners = seat_party("apart")
    sync([order(f"own-{i}", [diners[i % DINERS]]) for i in range(DINERS * DISHES)])
    pay_in_full("apart", diners, DINERS * DISHES)

    # Everyone shares every dish and pays their own bill, and a batch has ten of those payments.
    diners = seat_party("split")
    sync([order(f"feast-{i}", diners) for i in range(DISHES)])
    payments = [
        change(f"own-bill-{i}", "pay", diners=[bill["diner"]], amount=bill["sums"]["balance"], method="cash")
        for i, bill in enumerate(call("/tabs/split")["bills"])
    ]
    for first in range(0, DINERS, 10):
        sync(payments[first : first + 10])
    sync([change("split-closed", "close", tab="split")])

    server.kill()
    server.wait()
    server = start()
    assert call("/tabs")["tabs"] == []
    assert call("/tabs/apart")["sums"]["balance"] == 0
    assert [review["subject"] for review in call("/reviews")["reviews"]] == ["shared-again", "apart-again"]

    # A waiter gives the largest tabs large discounts in every way, a full batch at a time.
    call("/staff", {"name": "nok", "password": "another long one", "job": "waiter"})
    owner, token = token, call("/login", {"name": "nok", "password": "another long one"})["token"]
    plain, lucky = seat_party("plain"), seat_party("lucky")
    sync([change(f"gift-{i}", "discount", tab="lucky", percent=50) for i in range(BATCH)], "sent_to_owner")
    plates = [order(f"given-{i}", plain) for i in range(DISHES)]
    sync(plates)
    shares = dict.fromkeys(lucky, 1)
    divisions = [change(f"cut-{i}", "divide", dish=it["id"], shares=shares) for i, it in enumerate(plates)]
    sync(divisions, "sent_to_owner")
    sync([order(f"quoted-{i}", [plain[i % DINERS]]) for i in range(DINERS * DISHES)])
    for tab, diners, dishes in [("plain", plain, DINERS * DISHES), ("lucky", lucky, DISHES)]:
        fields = dict(diners=diners, amount=dishes * PRICE * 11 // 100, method="card", discount_percent=90)
        sync([change(f"{tab}-paid", "pay", **fields)], "sent_to_owner")
        assert call(f"/tabs/{tab}")["sums"]["balance"] == 0

    sync([change(f"annex-{i}", "open_tab", table="1") for i in range(21, 101)])
    sync([change(f"off-{i}", "discount", tab=f"annex-{i}", percent=i) for i in range(21, 101)], "sent_to_owner")
    joins = [change(f"join-{i}", "join", tab="plain", into=f"annex-{i}") for i in range(21, 100)]
    moves = [change(f"move-{i}", "move", diner=diner, tab="annex-100") for i, diner in enumerate(plain)]
    sync(joins + moves, "sent_to_owner")

    token = owner
    assert [review["diners"] for review in call("/reviews")["reviews"][2:]] == [lucky] * 98

    # The largest parties walk out, and then come back and pay.
    for tab, dishes in [("left-together", DISHES), ("left-apart", DINERS * DISHES)]:
        diners, total = seat_party(tab), dishes * PRICE * 11 // 10
        sync([order(f"{tab}-{i}-", diners if dishes == DISHES else [diners[i % DINERS]]) for i in range(dishes)])
        assert call("/write_offs", dict(id=tab, diners=diners, reason="ห" * 200))["amount"] == total
        sync([change(f"{tab}-closed", "close", tab=tab)])
        assert call("/cashups", {"id": tab})["sales"]["written_off"] == total
        sync([change(f"{tab}-paid", "pay", diners=diners, amount=total, method="cash")])
        assert call("/cashups", {"id": f"{tab}-paid"})["sales"]["written_off"] == -total

    # The largest party's dishes are all canceled.
    diners = seat_party("changed")
    plates = [order(f"unwanted-{i}-", [diners[i % DINERS]]) for i in range(DINERS * DISHES)]
    sync(plates)
    sync([change(f"undo-{i}", "cancel", dish=it["id"]) for i, it in enumerate(plates)])
    for report in [call("/takings"), call("/cashups", {"id": "changed"})]:
        assert [it["dish"] for it in report["canceled"]] == [it["id"] for it in plates]

    # Payments name as many unknown diners and dishes as a batch has room for.
    strangers = [f"stranger-{i}-".ljust(64, "x") for i in range(DINERS)]
    unknown = [f"unknown-{i}-".ljust(64, "x") for i in range(60_000)]
    fields = dict(diners=strangers, amount=1, method="cash")
    sync([change("stray", "pay", dishes=unknown, **fields)], "sent_to_owner")
    sync([change(f"stray-{i}", "pay", **fields) for i in range(BATCH)], "sent_to_owner")
    assert call("/takings")["taken"] == BATCH + 1

    # Each of a waiter's orders opens a hundred full tabs that are free, for a page of reviews.
    free = [f"free-{i}-" for i in range(DINERS)]
    parties = [seat_party(tab) for tab in free]
    sync([change(f"{tab}-off", "discount", tab=tab, percent=100) for tab in free])
    token = call("/login", {"name": "nok", "password": "another long one"})["token"]
    for turn in range(100):
        sync([change(f"{tab}-closed-{turn}", "close", tab=tab) for tab in free])
        sync([order(f"round-{turn}-", [party[turn] for party in parties])], "sent_to_owner")

    token = owner
    page = call("/reviews")
    reviews = page["reviews"]
    while "next" in page:
        page = call(f"/reviews?from={page['next']}")
        reviews += page["reviews"]
    assert [it["diners"] for it in reviews[-100:]] == [sum(parties, [])] * 100

    server.terminate()
    assert server.wait(30) == 0, "the server didn't stop cleanly"
finally:
    server.kill()
