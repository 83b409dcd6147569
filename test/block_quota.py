#!/usr/bin/env python3
"""The quota of blocks can't be passed by recording a block, or by closing a gap."""
from lib.database import run_sql
from lib.service import running

with running() as server:
    server.call("POST", "/things", {"kind": "container", "label": "tub", "count": 500})

    # Tubs 1 and 2 are under 3, which is under 4, 5 and 6. The rest make that 49,999 blocks.
    run_sql("""
        insert into block values
          (1, 'under', 3), (2, 'under', 3), (3, 'under', 4), (3, 'under', 5), (3, 'under', 6);
        insert into block select low, 'behind', high
        from generate_series(11, 250) low, generate_series(251, 500) high limit 49994
        """)

    def is_over_quota(method, path, body=None):
        return server.call(method, path, body, status=409)["code"] == "over_quota"

    def blockers_of(id):
        blocks = server.call("GET", f"/things/{id}/blocks")["items"]
        return [block["blocker"] for block in blocks if block["blocked"] == id]

    server.call("PUT", "/things/7/blockers/8", {"how": "under"})
    assert is_over_quota("PUT", "/things/8/blockers/9", {"how": "under"}) and blockers_of(8) == []
    server.call("PUT", "/things/7/blockers/8", {"how": "behind"})  # A correction adds none.

    # Closing the gap turns five blocks into six. It's refused whole, and not left open.
    assert is_over_quota("DELETE", "/things/3")
    assert is_over_quota("POST", "/moves", {"things": [3], "into": None, "lifted": [4, 5, 6]})
    assert blockers_of(1) == [3] and blockers_of(3) == [4, 5, 6]

    server.call("DELETE", "/things/7/blockers/8")
    server.call("DELETE", "/things/3")
    assert blockers_of(1) == blockers_of(2) == [4, 5, 6]
