#!/usr/bin/env python3
"""No request takes long because the database's statistics are missing or old, as after a restore."""
import time

from lib.garages import run_sql
from lib.service import running

# Each of these takes a second or two at most, and half a minute if it's planned badly.
LONGEST_SECONDS = 12


def call(method, path, body=None):
    began = time.monotonic()
    reply = server.call(method, path, body)
    assert time.monotonic() - began < LONGEST_SECONDS, (method, path)
    return reply


with running() as server:
    for table in ["thing", "block", "orders", "order_line", "picking_list"]:
        run_sql(f"alter table {table} set (autovacuum_enabled = false)")

    # A thing is put under a tall stack.
    run_sql("""
        insert into thing (kind, label) select 'clutter', 'junk' from generate_series(1, 20000);
        insert into block select id + 1, 'under', id from generate_series(1, 19998) id
        """)
    call("PUT", "/things/20000/blockers/19999", {"how": "under"})

    # Many products have been dug out since the statistics were taken, when no order had been picked.
    run_sql("""
        insert into orders (reference) select generate_series(1, 15000);
        insert into order_line select id, 'P' || id, 1 from orders;
        analyze orders, order_line;
        insert into picking_list (created_at, finished_at, buried_skus)
        select now(), now(), array(select sku from order_line) from generate_series(1, 3);
        update orders set status = 'picked', list_id = 1
        """)
    call("GET", "/suggestions")
