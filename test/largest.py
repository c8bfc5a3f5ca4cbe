#!/usr/bin/env python3
"""Runs the built server on the largest tabs that its quotas allow, and kills it along the way."""
from cafe import BATCH, PRICE, Client, Server, change, total_for

DINERS, DISHES = 100, 200


def seat_party(waiter, tab):
    diners = [f"{tab}-{i}".ljust(64, "x") for i in range(DINERS)]
    waiter.sync([change(tab, "open_tab", table="โ" * 100)])
    waiter.sync([change(diner, "seat", tab=tab, name="ก" * 100) for diner in diners])
    return diners


def order(id, diners):
    shares = {diner: 1 + i % 7 for i, diner in enumerate(diners)}
    return change(id.ljust(64, "x"), "order", name="ป" * 100, note="ผ" * 200, price=PRICE, shares=shares)


def shared_dishes(name, diners):
    """Fills the diners' bills with dishes that they all share."""
    return [order(f"{name}-{i}-", diners) for i in range(DISHES)]


def own_dishes(name, diners):
    """Fills the diners' bills with dishes that nobody shares."""
    return [order(f"{name}-{i}-", [diners[i % DINERS]]) for i in range(DINERS * DISHES)]


def pay_twice_and_close(waiter, tab, diners, total):
    view = waiter.call(f"/tabs/{tab}")
    assert view["sums"]["total"] == sum(bill["sums"]["total"] for bill in view["bills"]) == total
    waiter.sync([change(f"{tab}-paid", "pay", diners=diners, amount=total, method="card")])
    waiter.sync([change(f"{tab}-again", "pay", diners=diners, amount=total, method="cash")], "sent_to_owner")
    assert len(waiter.call(f"/receipts/{tab}-paid")["lines"]) == DINERS * DISHES
    waiter.sync([change(f"{tab}-closed", "close", tab=tab)])


def open_reviews(owner):
    page = owner.call("/reviews")
    reviews = page["reviews"]
    while "next" in page:
        page = owner.call(f"/reviews?from={page['next']}")
        reviews += page["reviews"]
    return reviews


def everyone_shares_every_dish(owner):
    diners = seat_party(owner, "shared")
    owner.sync(shared_dishes("plate", diners))
    assert len(owner.call("/kitchen")["tickets"]) == DISHES
    pay_twice_and_close(owner, "shared", diners, total_for(DISHES))
    assert [ticket["is_closed"] for ticket in owner.call("/kitchen")["tickets"]] == [True] * DISHES


def nobody_shares_a_dish(owner):
    diners = seat_party(owner, "apart")
    owner.sync(own_dishes("own", diners))
    pay_twice_and_close(owner, "apart", diners, total_for(DINERS * DISHES))


def everyone_pays_their_own_bill(owner):
    """They share every dish, and a batch has ten of their payments."""
    owner.sync(shared_dishes("feast", seat_party(owner, "split")))
    payments = [
        change(f"own-bill-{i}", "pay", diners=[bill["diner"]], amount=bill["sums"]["balance"], method="cash")
        for i, bill in enumerate(owner.call("/tabs/split")["bills"])
    ]
    for first in range(0, DINERS, 10):
        owner.sync(payments[first : first + 10])
    owner.sync([change("split-closed", "close", tab="split")])


def paid_tabs_survive_a_crash(server, owner):
    everyone_shares_every_dish(owner)
    nobody_shares_a_dish(owner)
    everyone_pays_their_own_bill(owner)

    server.crash_and_restart()
    assert owner.call("/tabs")["tabs"] == []
    assert owner.call("/tabs/apart")["sums"]["balance"] == 0
    assert [review["subject"] for review in open_reviews(owner)] == ["shared-again", "apart-again"]


def a_waiter_gives_large_discounts(owner, waiter):
    """They're given in every way, a full batch at a time."""
    earlier = len(open_reviews(owner))
    plain, lucky = seat_party(waiter, "plain"), seat_party(waiter, "lucky")
    waiter.sync([change(f"gift-{i}", "discount", tab="lucky", percent=50) for i in range(BATCH)], "sent_to_owner")
    assert [review["diners"] for review in open_reviews(owner)[earlier:]] == [lucky] * BATCH

    plates = shared_dishes("given", plain)
    waiter.sync(plates)
    shares = dict.fromkeys(lucky, 1)
    divisions = [change(f"cut-{i}", "divide", dish=it["id"], shares=shares) for i, it in enumerate(plates)]
    waiter.sync(divisions, "sent_to_owner")

    waiter.sync(own_dishes("quoted", plain))
    for tab, diners, dishes in [("plain", plain, DINERS * DISHES), ("lucky", lucky, DISHES)]:
        fields = dict(diners=diners, amount=total_for(dishes) // 10, method="card", discount_percent=90)
        waiter.sync([change(f"{tab}-paid", "pay", **fields)], "sent_to_owner")
        assert waiter.call(f"/tabs/{tab}")["sums"]["balance"] == 0

    percents = range(21, 101)
    waiter.sync([change(f"annex-{i}", "open_tab", table="1") for i in percents])
    waiter.sync([change(f"off-{i}", "discount", tab=f"annex-{i}", percent=i) for i in percents], "sent_to_owner")
    joins = [change(f"join-{i}", "join", tab="plain", into=f"annex-{i}") for i in percents[:-1]]
    moves = [change(f"move-{i}", "move", diner=diner, tab="annex-100") for i, diner in enumerate(plain)]
    waiter.sync(joins + moves, "sent_to_owner")


def a_party_walks_out_and_comes_back(owner, tab, dishes_for):
    diners = seat_party(owner, tab)
    plates = dishes_for(tab, diners)
    total = total_for(len(plates))
    owner.sync(plates)
    assert owner.call("/write_offs", dict(id=tab, diners=diners, reason="ห" * 200))["amount"] == total
    owner.sync([change(f"{tab}-closed", "close", tab=tab)])
    assert owner.call("/cashups", {"id": tab})["sales"]["written_off"] == total

    owner.sync([change(f"{tab}-paid", "pay", diners=diners, amount=total, method="cash")])
    assert owner.call("/cashups", {"id": f"{tab}-paid"})["sales"]["written_off"] == -total


def every_dish_is_canceled(owner):
    plates = own_dishes("unwanted", seat_party(owner, "changed"))
    owner.sync(plates)
    owner.sync([change(f"undo-{i}", "cancel", dish=it["id"]) for i, it in enumerate(plates)])
    for report in [owner.call("/takings"), owner.call("/cashups", {"id": "changed"})]:
        assert [it["dish"] for it in report["canceled"]] == [it["id"] for it in plates]


def payments_name_strangers(owner):
    """They name as many unknown diners and dishes as a batch has room for."""
    earlier = owner.call("/takings")["taken"]
    strangers = [f"stranger-{i}-".ljust(64, "x") for i in range(DINERS)]
    unknown = [f"unknown-{i}-".ljust(64, "x") for i in range(60_000)]
    fields = dict(diners=strangers, amount=1, method="cash")
    owner.sync([change("stray", "pay", dishes=unknown, **fields)], "sent_to_owner")
    owner.sync([change(f"stray-{i}", "pay", **fields) for i in range(BATCH)], "sent_to_owner")
    assert owner.call("/takings")["taken"] == earlier + BATCH + 1


def orders_open_free_tabs(owner, waiter):
    """Each of a waiter's orders opens a hundred full tabs that are free, for a page of reviews."""
    free = [f"free-{i}-" for i in range(DINERS)]
    parties = [seat_party(owner, tab) for tab in free]
    owner.sync([change(f"{tab}-off", "discount", tab=tab, percent=100) for tab in free])
    for turn in range(100):
        waiter.sync([change(f"{tab}-closed-{turn}", "close", tab=tab) for tab in free])
        waiter.sync([order(f"round-{turn}-", [party[turn] for party in parties])], "sent_to_owner")

    assert [it["diners"] for it in open_reviews(owner)[-100:]] == [sum(parties, [])] * 100


def main():
    with Server() as server:
        owner = Client("owner")
        nok = owner.hire_waiter("nok")
        paid_tabs_survive_a_crash(server, owner)  # This one needs a new café.
        a_waiter_gives_large_discounts(owner, nok)
        a_party_walks_out_and_comes_back(owner, "left-together", shared_dishes)
        a_party_walks_out_and_comes_back(owner, "left-apart", own_dishes)
        every_dish_is_canceled(owner)
        payments_name_strangers(owner)
        orders_open_free_tabs(owner, nok)


main()
