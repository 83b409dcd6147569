#!/usr/bin/env python3
"""No request takes long because the database's statistics are missing or old, as after a restore."""
import time

from lib.database import run_sql
from lib.garages import Garage, ticks_of
from lib.service import running

# Each of these takes a few seconds at most, and half a minute if it's planned badly.
LONGEST_SECONDS = 20


def call(method, path, body=None):
    began = time.monotonic()
    reply = server.call(method, path, body)
    assert time.monotonic() - began < LONGEST_SECONDS, (method, path)
    return reply


def build(size):
    """One tall stack of tubs and items, some of which are ordered."""
    garage = Garage()
    garage.stack([garage.add(f"P{i}" if i % 5 == 1 else None) for i in range(size)])
    garage.orders = [{sku: 1} for sku, _ in garage.things.values() if sku]
    return garage


def work_a_day(garage, analyze):
    """Calls every route that reads or writes the garage."""
    garage.store(analyze)
    lowest = len(garage.things)
    added = call("POST", "/things", {"kind": "container", "label": "tub"})["items"][0]["id"]
    call("PUT", f"/things/{added}/blockers/{lowest}", {"how": "under"})
    call("PATCH", f"/things/{added}", {"label": "crate"})
    call("DELETE", f"/things/{added}/blockers/{lowest}")
    picking = call("POST", "/lists")
    call("POST", f"/lists/{picking['id']}/done", ticks_of(picking["steps"]))
    call("DELETE", f"/lists/{picking['id']}")
    picking = call("POST", "/lists")
    call("POST", f"/lists/{picking['id']}/done", ticks_of(picking["steps"]))
    call("POST", f"/lists/{picking['id']}/problems", {"thing": 7, "problem": "missing"})
    call("PATCH", "/things/7", {"sku": "OTHER"})
    call("DELETE", "/things/7/problem")
    for path in [
        "/things", f"/things/{lowest}/blocks", f"/things/{lowest}/steps", "/orders?status=listed",
        "/things?problem=true", "/lists", f"/lists/{picking['id']}", "/shortages",
    ]:
        call("GET", path)
    call("POST", "/orders", {"reference": "late", "lines": [{"sku": "P1", "quantity": 1}]})
    call("DELETE", "/orders/1")
    call("POST", f"/lists/{picking['id']}/finish")
    call("GET", "/suggestions")
    call("DELETE", f"/things/{lowest}")
    rest = [id for id, (sku, _) in garage.things.items() if not sku and id != lowest]
    call("POST", "/moves", {"things": rest, "into": added, "lifted": list(garage.things)})


with running() as server:
    for table in ["thing", "block", "orders", "order_line", "picking_list", "tick"]:
        run_sql(f"alter table {table} set (autovacuum_enabled = false)")

    # First there are no statistics, and then those of a garage that's nearly empty.
    work_a_day(build(19_000), analyze=False)
    work_a_day(build(10), analyze=True)
    work_a_day(build(19_000), analyze=False)

    # Many products have been dug out since the statistics were taken, when no order had been picked.
    run_sql("""
        delete from orders;
        delete from picking_list;
        insert into orders (reference) select generate_series(1, 20000);
        insert into order_line select id, 'P' || id, 1 from orders;
        analyze orders, order_line;
        insert into picking_list (created_at, finished_at, buried_skus)
        select now(), now(), array(select sku from order_line) from generate_series(1, 3);
        update orders set status = 'picked', list_id = (select min(id) from picking_list)
        """)
    call("GET", "/suggestions")
