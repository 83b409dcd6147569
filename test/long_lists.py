#!/usr/bin/env python3
"""The longest lists are ticked off, abandoned, reported on and closed up, in garages at the quotas."""
from lib.garages import ON_ORDER, THINGS, Garage, follow, ticks_of
from lib.service import running


def names(steps):
    return [(step["action"], step["thing"]["id"]) for step in steps]


with running() as server:
    # The most steps: a tower of tubs, of which the lowest each hold an item.
    garage = Garage()
    tubs = [garage.add() for _ in range(THINGS - ON_ORDER - 1)]
    garage.stack(tubs)
    garage.blocks.update(zip(tubs[2:], tubs), zip(tubs[3:], tubs))
    items = [garage.add("P", tub) for tub in tubs[-ON_ORDER:]]
    garage.orders = [{"P": ON_ORDER}]
    garage.store()
    picking = server.call("POST", "/lists")
    path, steps = f"/lists/{picking['id']}", picking["steps"]
    follow(garage, steps)
    assert names(picking["close_up"]) == [
        ("close" if action == "open" else "return", id)
        for action, id in reversed(names(steps)) if action != "fetch"
    ]

    # Only the last of these is refused, so none is saved.
    refusal = server.call("POST", f"{path}/done", ticks_of(steps[:-2] + steps[-1:]), status=409)
    assert refusal["code"] == "blocked"
    ticked = server.call("POST", f"{path}/done", ticks_of(steps))
    assert (ticked["done"], ticked["steps"], ticked["close_up"]) == (steps, [], picking["close_up"])

    # Abandoning undoes every step, and the next list is the same.
    assert names(server.call("DELETE", path)["close_up"]) == [
        ("close" if action == "open" else "return", id) for action, id in reversed(names(steps))
    ]
    path = f"/lists/{server.call('POST', '/lists')['id']}"
    server.call("POST", f"{path}/done", ticks_of(steps))

    spare = server.call("POST", "/things", {"kind": "stock", "sku": "P", "label": "spare"})["items"][0]
    reported = server.call("POST", f"{path}/problems", {"thing": items[0], "problem": "missing"})
    assert names(reported["steps"]) == [("fetch", spare["id"])]
    assert server.call("POST", f"{path}/finish", status=409)["code"] == "not_fetched"
    reported = server.call("POST", f"{path}/problems", {"thing": items[1], "problem": "damaged"})
    assert reported["orders"] == [] and len(reported["put_back"]) == ON_ORDER

    server.call("POST", "/moves", {"things": tubs, "into": None})
    assert names(server.call("GET", path)["done"]) == [step for step in names(steps) if step[0] != "lift"]
    server.call("POST", "/moves", {"things": items * 25, "into": None, "lifted": tubs})
    assert names(server.call("GET", path)["done"]) == [step for step in names(steps) if step[0] == "open"]
    server.call("POST", f"{path}/finish", {"orders": [1] * 340_000}, status=400)
    server.call("POST", f"{path}/finish")

    # The hardest choice: thousands of spares are each under a whole pile, and the last is a step nearer.
    garage = Garage()
    first = garage.add("P")
    pile = [garage.add() for _ in range(THINGS // 2)]
    garage.stack(pile)
    garage.blocks.update(zip(pile[2:], pile), zip(pile[3:], pile), zip(pile[4:], pile))
    garage.blocks.update((garage.add("P"), pile[-1]) for _ in range(THINGS // 2 - 2))
    nearest = garage.add("P")
    garage.blocks.add((nearest, pile[-2]))
    garage.orders = [{"P": 1}]
    garage.store()
    path = f"/lists/{server.call('POST', '/lists')['id']}"
    steps = server.call("POST", f"{path}/problems", {"thing": first, "problem": "missing"})["steps"]
    follow(garage, steps)
    assert names(steps)[-1] == ("fetch", nearest) and len(steps) == len(pile)
    server.call("POST", f"{path}/done", ticks_of(steps))
    server.call("POST", f"{path}/finish")
