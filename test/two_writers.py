#!/usr/bin/env python3
"""Two programs that don't take the server's turn each write half of a loop, at the same time."""
import os
import subprocess
import time

from lib.service import running

PSQL = ["psql", "-qXtA", "-v", "ON_ERROR_STOP=1", os.environ["DATABASE_URL"]]


def ask(statement):
    return subprocess.check_output(PSQL + ["-c", statement], text=True).strip()


def begin(level, statement):
    """Returns an open transaction, once its statement has run or is waiting for a lock."""
    name = f"writer{time.monotonic_ns()}"
    session = subprocess.Popen(PSQL, stdin=subprocess.PIPE, stderr=subprocess.PIPE, text=True)
    session.stdin.write(f"set application_name = {name}; begin isolation level {level};\n{statement};\n")
    session.stdin.flush()
    for _ in range(600):
        if ask(f"""
            select 1 from pg_stat_activity
            where application_name = '{name}' and query = $${statement};$$
              and (state = 'idle in transaction' or wait_event_type = 'Lock')
            """):
            return session
        assert session.poll() is None, session.stderr.read()
        time.sleep(0.05)
    raise TimeoutError(statement)


LEVELS = {"read committed": "no_loops", "repeatable read": "could not serialize"}
LINKS = ["insert into block values ({0}, 'under', {1})", "update thing set inside = {1} where id = {0}"]

with running() as server:
    for level, refusal in LEVELS.items():
        for link in LINKS:
            tubs = {"kind": "container", "label": "tub", "count": 4}
            a, b, c, d = (tub["id"] for tub in server.call("POST", "/things", tubs)["items"])

            # The halves share no row, so only the rule makes one wait for the other.
            ask(link.format(b, c) + ";" + link.format(d, a))
            first, second = begin(level, link.format(a, b)), begin(level, link.format(c, d))
            assert first.communicate("commit;", timeout=60)[1] == "" and first.returncode == 0
            assert refusal in second.communicate("commit;", timeout=60)[1], (level, link)
            server.call("GET", f"/things/{a}/steps")
