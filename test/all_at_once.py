#!/usr/bin/env python3
"""Moves a garage at the quotas in one request, and cancels the largest order during its list."""
from lib.database import run_sql
from lib.garages import ON_ORDER, THINGS, Garage
from lib.service import running

with running() as server:
    # A pile with all the blocks moves whole, and then a list holds all that can be on order.
    garage = Garage()
    shelf = garage.add()
    pile = [garage.add("P") for _ in range(THINGS - 1)]
    garage.stack(pile)
    garage.blocks.update(zip(pile[2:], pile), zip(pile[3:10_000], pile))
    garage.orders = [{"P": ON_ORDER}]
    garage.store()

    # The repeats nearly fill the largest body.
    server.call("POST", "/moves", {"things": pile + [pile[0]] * 280_000, "into": shelf})
    assert len(server.call("GET", "/things?on_floor=true")["items"]) == 1
    run_sql(f"do $$ begin assert (select count(*) from block) = {len(garage.blocks)}; end $$")

    picking = server.call("POST", "/lists")
    server.call("DELETE", "/orders/1")
    held = server.call("GET", f"/lists/{picking['id']}")["put_back"]
    assert [item["id"] for item in held] == pile[:ON_ORDER]
    assert server.call("POST", f"/lists/{picking['id']}/finish") == {"put_back": held}

    # A move names the outermost of the deepest nest, and all the items in the innermost.
    garage = Garage()
    shelf = garage.add()
    outermost = box = garage.add()
    while len(garage.things) < THINGS // 2:
        box = garage.add(None, box)
    items = [garage.add("P", box) for _ in range(THINGS // 2)]
    garage.store()
    server.call("POST", "/moves", {"things": items + [outermost], "into": shelf})
    assert [thing["id"] for thing in server.call("GET", f"/things?inside={shelf}")["items"]] == [outermost]
