#!/usr/bin/env python3
"""A garage within the quotas gets its list, however long it would take to compare every item."""
from lib.garages import THINGS, Garage, follow
from lib.service import running


def behind_a_wall(garage):
    """Most mugs are in a tub with a lid, behind boxes that are lifted for a hat. The rest are in bags."""
    wall = [garage.add() for _ in range(1_000)]
    hat, tub, lid = garage.add("HAT"), garage.add(), garage.add()
    garage.blocks.update((blocked, box) for box in wall for blocked in (hat, tub))
    garage.blocks.add((tub, lid))
    for _ in range(4_999):
        garage.add("MUG", garage.add())
    while len(garage.things) < THINGS:
        garage.add("MUG", tub)
    garage.orders = [{"HAT": 1, "MUG": 4_999}]


with running() as server:
    garage = Garage()
    behind_a_wall(garage)
    garage.store()
    picking = server.call("POST", "/lists")
    follow(garage, picking["steps"])
    assert sum(step["action"] == "fetch" for step in picking["steps"]) == 5_000
