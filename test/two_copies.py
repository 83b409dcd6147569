#!/usr/bin/env python3
"""Two copies of the server share a database, and many callers enter and fetch orders at once."""
from concurrent.futures import ThreadPoolExecutor

from lib.service import running

MUGS, ORDERS = 60, 40

with running(0) as first, running(1) as second:
    tub = first.call("POST", "/things", {"kind": "container", "label": "tub"})["items"][0]["id"]
    mugs = {"kind": "stock", "label": "mug", "sku": "MUG", "inside": tub, "count": MUGS}
    second.call("POST", "/things", mugs)

    def order_and_fetch(number):
        """Returns an (item, order) for each item that this caller was sent for."""
        near, far = (first, second) if number % 2 else (second, first)
        order = {"reference": f"A{number}", "lines": [{"sku": "MUG", "quantity": 2}]}
        near.call("POST", "/orders", order)
        status, picking = far.send("POST", "/lists")
        if status != 201:
            assert (status, picking["code"]) == (409, "nothing_to_pick"), picking
            return []

        near.call("POST", f"/lists/{picking['id']}/finish")
        items = [step["thing"] for step in picking["steps"] if step["action"] == "fetch"]
        return [(item["id"], item["order_id"]) for item in items]

    with ThreadPoolExecutor(12) as callers:
        fetched = sum(callers.map(order_and_fetch, range(ORDERS)), [])

    # Every mug went to one order, and every order that was picked got two.
    assert len(fetched) == len(dict(fetched)) == MUGS, fetched
    picked = [order["id"] for order in first.call("GET", "/orders?status=picked")["items"]]
    assert sorted(order for _, order in fetched) == sorted(picked * 2)
    assert first.call("GET", "/things?sku=MUG")["items"] == []
    assert len(second.call("GET", "/shortages")["items"]) == ORDERS - MUGS // 2
