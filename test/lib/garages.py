"""Builds large garages for a script, and follows their lists."""
from .database import run_sql

THINGS, BLOCKS, ON_ORDER = 20_000, 50_000, 5_000


class Garage:
    def __init__(self):
        self.things = {}  # id: (sku, inside)
        self.blocks = set()  # (blocked, blocker)
        self.orders = []  # each is {sku: quantity}

    def add(self, sku=None, inside=None):
        self.things[len(self.things) + 1] = (sku, inside)
        return len(self.things)

    def stack(self, ids):
        """The first is on top."""
        self.blocks.update(zip(ids[1:], ids))

    def store(self, analyze=True):
        """Loads the rows directly, since a request for each would take minutes."""
        assert len(self.things) <= THINGS and len(self.blocks) <= BLOCKS

        def table(name, rows):
            lines = (",".join("" if cell is None else str(cell) for cell in row) for row in rows)
            return f"copy {name} from stdin csv;\n" + "".join(line + "\n" for line in lines) + "\\.\n"

        things = (
            (id, "stock" if sku else "container", "x" * 100, sku, inside)
            for id, (sku, inside) in self.things.items()
        )
        lines = (
            (id, sku, quantity)
            for id, order in enumerate(self.orders, 1)
            for sku, quantity in order.items()
        )
        script = (
            "delete from block; delete from thing; delete from orders; delete from picking_list;\n"
            + "select setval('orders_id_seq', 1, false);\n"
            + table("thing (id, kind, label, sku, inside)", things)
            + table("block (blocked, blocker, how)", (pair + ("under",) for pair in self.blocks))
            + table("orders (reference)", ((i,) for i in range(len(self.orders))))
            + table("order_line (order_id, sku, quantity)", lines)
            + "select setval('thing_id_seq', max(id)) from thing;\n"
            + ("analyze thing, block, orders, order_line, tick;\n" if analyze else "")
        )
        run_sql(script)


def ticks_of(steps):
    return {"steps": [{"action": step["action"], "thing": step["thing"]["id"]} for step in steps]}


def follow(garage, steps):
    blockers = {}
    for blocked, blocker in garage.blocks:
        blockers.setdefault(blocked, []).append(blocker)

    cleared, opened = set(), {None}
    for step in steps:
        id = step["thing"]["id"]
        assert garage.things[id][1] in opened and cleared.issuperset(blockers.get(id, []))
        done = opened if step["action"] == "open" else cleared
        assert id not in done
        done.add(id)
