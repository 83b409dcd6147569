#!/usr/bin/env python3
"""Two programs that don't take the server's turn each write half of a loop, at the same time."""
import time

from lib.database import begin, commit, run_sql
from lib.service import running


def start_writer(level, statement):
    """Returns an open transaction, once its statement has run or is waiting for a lock."""
    name = f"writer{time.monotonic_ns()}"
    session = begin(f"set application_name = {name}; begin isolation level {level};\n{statement};")
    for _ in range(600):
        if run_sql(f"""
            select 1 from pg_stat_activity
            where application_name = '{name}' and query = $${statement};$$
              and (state = 'idle in transaction' or wait_event_type = 'Lock')
            """):
            return session
        assert session.poll() is None, session.stderr.read()
        time.sleep(0.05)
    raise TimeoutError(statement)


LEVELS = {"read committed": "no_loops", "repeatable read": "could not serialize"}
LINKS = ["insert into block values ({0}, 'under', {1})", "update thing set inside = {1} where id = {0}"]

with running() as server:
    for level, refusal in LEVELS.items():
        for link in LINKS:
            tubs = {"kind": "container", "label": "tub", "count": 4}
            a, b, c, d = (tub["id"] for tub in server.call("POST", "/things", tubs)["items"])

            # The halves share no row, so only the rule makes one wait for the other.
            run_sql(link.format(b, c) + ";" + link.format(d, a))
            first = start_writer(level, link.format(a, b))
            second = start_writer(level, link.format(c, d))
            assert commit(first) == "" and first.returncode == 0
            assert refusal in commit(second), (level, link)
            server.call("GET", f"/things/{a}/steps")
