#!/usr/bin/env python3
"""A garage within the quotas gets its list, however long it would take to compare every item."""
import random
import sys

from lib.database import run_sql
from lib.garages import THINGS, Garage, follow
from lib.service import running


def behind_a_wall():
    """Most mugs are in a tub with a lid, behind boxes that are lifted for a hat. The rest are in bags."""
    garage = Garage()
    wall = [garage.add() for _ in range(1_000)]
    hat, tub, lid = garage.add("HAT"), garage.add(), garage.add()
    garage.blocks.update((blocked, box) for box in wall for blocked in (hat, tub))
    garage.blocks.add((tub, lid))
    for _ in range(4_999):
        garage.add("MUG", garage.add())
    while len(garage.things) < THINGS:
        garage.add("MUG", tub)
    garage.orders = [{"HAT": 1, "MUG": 4_999}]
    return garage


def pile(garage, size, reach):
    """Each box is under the `reach` that are above it. Returns the lowest."""
    boxes = [garage.add() for _ in range(size)]
    for gap in range(1, reach + 1):
        garage.blocks.update(zip(boxes[gap:], boxes))
    return boxes[-1]


def drawn(seed):
    """Some items are spread about. The rest are harder to reach, in a tub behind piles of any shape."""
    chance = random.Random(seed)
    garage = Garage()
    products, depth = chance.choice([1, 1, 3, 300]), chance.choice([1, 2, 5, 100])

    # Those piles have to be dug out anyway, for a hat. Another is on top of the tub.
    count, size, reach = chance.choice([(4_000, 1, 0), (1_000, 3, 2), (200, 15, 15), (1, 270, 270)])
    hat, tub = garage.add("HAT"), garage.add()
    piles = [pile(garage, size, reach) for _ in range(count)]
    garage.blocks.update((blocked, box) for box in piles for blocked in (hat, tub))
    garage.blocks.add((tub, pile(garage, depth * chance.choice([1, 10]), 1)))

    spread = chance.choice([3_000, 8_000]) // (depth + 1)
    for i in range(spread):
        garage.add(f"P{i % products}", pile(garage, depth, 1))

    is_bagged = chance.random() < 0.3
    for i in range((THINGS - len(garage.things)) // (2 if is_bagged else 1)):
        garage.add(f"P{i % products}", garage.add(None, tub) if is_bagged else tub)

    garage.orders = [{"HAT": 1}] + [{f"P{i % products}": 1} for i in range(spread)]
    return garage


seeds = range(12 if "--all" in sys.argv else 3)

with running() as server:
    for name, garage in [("behind_a_wall", behind_a_wall())] + [(seed, drawn(seed)) for seed in seeds]:
        print(name, flush=True)
        garage.store()
        picking = server.call("POST", "/lists")
        follow(garage, picking["steps"])
        ordered = sum(sum(order.values()) for order in garage.orders)
        assert sum(step["action"] == "fetch" for step in picking["steps"]) == ordered
        server.call("POST", f"/lists/{picking['id']}/finish")

        # Suggestions compare items too, so make every product a candidate for a new home.
        run_sql("""
            insert into picking_list (created_at, finished_at, buried_skus)
            select now(), now(), array(select distinct sku from order_line) from generate_series(1, 3)
            """)
        server.call("GET", "/suggestions")
