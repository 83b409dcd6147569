#!/usr/bin/env python3
"""Runs garages at the quotas through the routes that load them: one ordinary, and some cruel."""
import random
import sys

from lib.database import run_sql
from lib.garages import ON_ORDER, THINGS, Garage, follow
from lib.service import running


def ordinary(garage):
    """Rows of stacked tubs, with bags of 500 products, and an order for each item."""
    chance = random.Random(1)
    tubs = [garage.add() for _ in range(600)]
    for i in range(0, 600, 5):
        garage.stack(tubs[i:i + 5])
    garage.blocks.update((tubs[i], tubs[i - 100]) for i in range(100, 600))
    for tub in tubs:
        bags = [garage.add(None, tub) for _ in range(4)]
        garage.stack(bags)
        for bag in bags:
            items = [garage.add(f"P{chance.randrange(500)}", bag) for _ in range(7)]
            garage.blocks.update((items[i], items[j]) for i in range(7) for j in range(i) if i - j < 5)
    garage.orders = [{f"P{i % 500}": 1} for i in range(ON_ORDER)]


def one_heap(garage):
    """Every item is a candidate for every pick."""
    tub = garage.add()
    for _ in range(THINGS - 1):
        garage.add("P", tub)
    garage.orders = [{"P": ON_ORDER}]


def one_tower(garage):
    """Half of the things are stacked on a tub that holds the other half."""
    tubs = [garage.add() for _ in range(THINGS // 2)]
    garage.stack(tubs)
    for i in range(THINGS // 2):
        garage.add(f"P{i % ON_ORDER}", tubs[-1])
    garage.orders = [{f"P{i}": 1 for i in range(ON_ORDER)}]


def nested(garage):
    """Each box holds an item and the next box."""
    box = None
    for _ in range(THINGS // 2):
        box = garage.add(None, box)
        garage.add("P", box)
    garage.orders = [{"P": ON_ORDER}]


def nested_products(garage):
    """One item of each product is in the innermost of all the boxes."""
    box = None
    for _ in range(THINGS - ON_ORDER):
        box = garage.add(None, box)
    for i in range(ON_ORDER):
        garage.add(f"P{i}", box)
    garage.orders = [{f"P{i}": 1 for i in range(ON_ORDER)}]


def wide_gap(garage):
    """The whole order is one stack, which has a lid, and everything else under it."""
    pile = [garage.add("LID")] + [garage.add("P") for _ in range(ON_ORDER)]
    garage.stack(pile)
    while len(garage.things) < THINGS:
        garage.blocks.add((garage.add(), pile[-1]))
    garage.orders = [{"P": ON_ORDER}]


def wide_lid(garage):
    """The whole order is one stack, which is under everything else, and on one tub."""
    pile = [garage.add("P") for _ in range(ON_ORDER)] + [garage.add()]
    garage.stack(pile)
    while len(garage.things) < THINGS:
        garage.blocks.add((pile[0], garage.add()))
    garage.orders = [{"P": ON_ORDER}]


def false_hope(garage):
    """The tub with the most items is under a tower, and as many others are lying in bags."""
    tubs = [garage.add() for _ in range(ON_ORDER)]
    garage.stack(tubs)
    for _ in range(ON_ORDER):
        garage.add("P", tubs[-1])
        garage.add("P", garage.add())
    garage.orders = [{"P": ON_ORDER}]


garages = [ordinary, wide_gap, false_hope]
if "--all" in sys.argv:
    garages += [one_heap, one_tower, nested, nested_products, wide_lid]

with running() as server:
    for build in garages:
        print(build.__name__, flush=True)
        garage = Garage()
        build(garage)
        garage.store()

        assert server.call("GET", "/shortages") == {"items": []}
        server.call("DELETE", f"/lists/{server.call('POST', '/lists')['id']}")
        picking = server.call("POST", "/lists")
        follow(garage, picking["steps"])
        assert sum(step["action"] == "fetch" for step in picking["steps"]) == ON_ORDER
        item = picking["steps"][-1]["thing"]
        longest = {"sku": "é" * 64, "label": "é" * 100}
        assert server.call("PATCH", f"/things/{item['id']}", longest, status=409)["code"] == "set_aside"
        server.call("PATCH", f"/things/{item['id']}", longest | {"sku": item["sku"]})
        server.call("POST", f"/lists/{picking['id']}/finish")

        # Three such lists make every product that was buried a candidate for a new home.
        run_sql("""
            insert into picking_list (created_at, finished_at, buried_skus)
            select created_at, finished_at, buried_skus from picking_list, generate_series(1, 2)
            """)
        for suggestion in server.call("GET", "/suggestions")["items"][:1]:
            server.call("POST", "/moves", suggestion["move"])

        new = {"kind": "stock", "sku": "NEW", "label": "new", "count": 1_000}
        added = server.call("POST", "/things", new)["items"][0]["id"]
        first = server.call("GET", "/things?on_floor=true&limit=1")["items"][0]["id"]
        server.call("PUT", f"/things/{added}/blockers/{first}", {"how": "behind"})
        server.call("PATCH", f"/things/{added}", longest)
        server.call("GET", f"/things/{added}/steps")
        server.call("POST", "/orders", {
            "reference": "big",
            "lines": [{"sku": f"{i:064}", "quantity": 1} for i in range(ON_ORDER)],
        })

    # The longest loop is refused by the route, and by the database if the route is passed by.
    print("longest_loop", flush=True)
    garage = Garage()
    garage.stack([garage.add() for _ in range(THINGS)])
    garage.store()
    server.call("PUT", f"/things/{THINGS}/blockers/{THINGS - 2}", {"how": "behind"})
    refusal = server.call("PUT", f"/things/1/blockers/{THINGS}", {"how": "behind"}, status=409)
    assert refusal["code"] == "loop"
    run_sql(f"insert into block values (1, 'behind', {THINGS})", refused_by="no_loops")
