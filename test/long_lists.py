#!/usr/bin/env python3
"""The longest lists are ticked off, abandoned, reported on and closed up, in garages at the quotas."""
from lib.garages import ON_ORDER, THINGS, Garage, follow, ticks_of
from lib.service import running


def names(steps):
    return [(step["action"], step["thing"]["id"]) for step in steps]


def undoing(steps):
    return [("close" if action == "open" else "return", id) for action, id in reversed(names(steps))]


def make_list():
    """Returns the new list's path, and the list."""
    picking = server.call("POST", "/lists")
    return f"/lists/{picking['id']}", picking


def store_tower():
    """The most steps: a tower of tubs, of which the lowest each hold an item."""
    garage = Garage()
    tubs = [garage.add() for _ in range(THINGS - ON_ORDER - 1)]
    garage.stack(tubs)
    garage.blocks.update(zip(tubs[2:], tubs), zip(tubs[3:], tubs))
    items = [garage.add("P", tub) for tub in tubs[-ON_ORDER:]]
    garage.orders = [{"P": ON_ORDER}]
    garage.store()
    return garage, tubs, items


def tick_and_abandon(garage):
    """Returns the list's steps, and leaves the garage as it was."""
    path, picking = make_list()
    steps = picking["steps"]
    follow(garage, steps)
    assert names(picking["close_up"]) == undoing([step for step in steps if step["action"] != "fetch"])

    # Only the last of these is refused, so none is saved.
    refusal = server.call("POST", f"{path}/done", ticks_of(steps[:-2] + steps[-1:]), status=409)
    assert refusal["code"] == "blocked"
    ticked = server.call("POST", f"{path}/done", ticks_of(steps))
    assert (ticked["done"], ticked["steps"], ticked["close_up"]) == (steps, [], picking["close_up"])

    assert names(server.call("DELETE", path)["close_up"]) == undoing(steps)
    return steps


def tick_and_report(steps, items):
    """The next list takes the same ticks. One report finds a spare, and one doesn't. Returns its path."""
    path, _ = make_list()
    server.call("POST", f"{path}/done", ticks_of(steps))

    spare = server.call("POST", "/things", {"kind": "stock", "sku": "P", "label": "spare"})["items"][0]
    reported = server.call("POST", f"{path}/problems", {"thing": items[0], "problem": "missing"})
    assert names(reported["steps"]) == [("fetch", spare["id"])]
    assert server.call("POST", f"{path}/finish", status=409)["code"] == "not_fetched"
    reported = server.call("POST", f"{path}/problems", {"thing": items[1], "problem": "damaged"})
    assert reported["orders"] == [] and len(reported["put_back"]) == ON_ORDER
    return path


def move_and_finish(path, steps, tubs, items):
    """Moving the tubs strikes every lift, and moving the items strikes every fetch."""
    server.call("POST", "/moves", {"things": tubs, "into": None})
    assert names(server.call("GET", path)["done"]) == [step for step in names(steps) if step[0] != "lift"]
    server.call("POST", "/moves", {"things": items * 25, "into": None, "lifted": tubs})
    assert names(server.call("GET", path)["done"]) == [step for step in names(steps) if step[0] == "open"]
    server.call("POST", f"{path}/finish", {"orders": [1] * 340_000}, status=400)
    server.call("POST", f"{path}/finish")


def work_through_tower():
    garage, tubs, items = store_tower()
    steps = tick_and_abandon(garage)
    path = tick_and_report(steps, items)
    move_and_finish(path, steps, tubs, items)


def choose_hardest_replacement():
    """Thousands of spares are each under a whole pile, and the last is a step nearer."""
    garage = Garage()
    first = garage.add("P")
    pile = [garage.add() for _ in range(THINGS // 2)]
    garage.stack(pile)
    garage.blocks.update(zip(pile[2:], pile), zip(pile[3:], pile), zip(pile[4:], pile))
    garage.blocks.update((garage.add("P"), pile[-1]) for _ in range(THINGS // 2 - 2))
    nearest = garage.add("P")
    garage.blocks.add((nearest, pile[-2]))
    garage.orders = [{"P": 1}]
    garage.store()
    path, _ = make_list()
    steps = server.call("POST", f"{path}/problems", {"thing": first, "problem": "missing"})["steps"]
    follow(garage, steps)
    assert names(steps)[-1] == ("fetch", nearest) and len(steps) == len(pile)
    server.call("POST", f"{path}/done", ticks_of(steps))
    server.call("POST", f"{path}/finish")


with running() as server:
    work_through_tower()
    choose_hardest_replacement()
