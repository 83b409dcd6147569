#!/usr/bin/env python3
"""Once the seller is told that a helper is dismissed, no request of theirs changes anything."""
import time
from concurrent.futures import ThreadPoolExecutor

from lib.database import begin, commit, run_sql
from lib.garages import ticks_of
from lib.service import running


def sessions(condition):
    query = f"select count(*) from pg_stat_activity where datname = current_database() and {condition}"
    return int(run_sql(query))


def waiting():
    return sessions("wait_event_type = 'Lock'")


def wait_until(is_so):
    for _ in range(400):
        if is_so():
            return
        time.sleep(0.05)
    raise TimeoutError


def hold(table):
    """Returns an open transaction that holds up whoever locks or writes the table's rows."""
    session = begin(f"begin; lock {table} in exclusive mode;")
    wait_until(lambda: sessions("state = 'idle in transaction' and query like 'lock %'"))
    return session


def order_a_mug():
    server.call("POST", "/things", {"kind": "stock", "label": "mug", "sku": "MUG"})
    order = {"reference": f"A{time.monotonic_ns()}", "lines": [{"sku": "MUG", "quantity": 1}]}
    server.call("POST", "/orders", order)


def lists():
    return [server.call("GET", f"/lists/{each['id']}") for each in server.call("GET", "/lists")["items"]]


def dismiss(helper):
    """Returns the lists as the seller sees them afterward."""
    server.call("DELETE", f"/helpers/{helper['id']}")
    return lists()


with running() as server, ThreadPoolExecutor(2) as callers:
    # A request that's waiting for its turn is refused. One that has its turn is done first.
    for table, is_refused in [("garage", True), ("picking_list", False)]:
        for method, path, success in [
            ("POST", "/lists", 201),
            ("POST", "/lists/{id}/done", 200),
            ("POST", "/lists/{id}/problems", 200),
            ("POST", "/lists/{id}/finish", 200),
            ("DELETE", "/lists/{id}", 200),
        ]:
            helper = server.call("POST", "/helpers", {"name": "Hal"})
            order_a_mug()
            picking = server.call("POST", "/lists")
            order_a_mug()
            body = {
                "/lists/{id}/done": ticks_of(picking["steps"]),
                "/lists/{id}/problems": {"thing": picking["steps"][0]["thing"]["id"], "problem": "missing"},
            }.get(path)

            session = hold(table)
            request = callers.submit(server.send, method, path.format(**picking), body, helper["token"])
            wait_until(lambda: waiting() == 1)
            dismissal = callers.submit(dismiss, helper)
            wait_until(lambda: dismissal.done() or waiting() == 2)
            assert commit(session) == ""

            status, _ = request.result()
            assert dismissal.result() == lists(), (table, method, path, status)
            assert status == (401 if is_refused else success), (table, method, path, status)
