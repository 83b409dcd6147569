// The seller records what each thing is under or behind.
import error
import graph
import json { Json }
import sql { Row }
import server/db { Page, Tx }
import server/http { SignedIn, Staff }
import server/owned
import server/row
import server/verbs { Verbs }
import ./access { ThingId, Turn }
import ./bodies { NoBody }
import ./gaps
import ./quota
import ./things
import ./ticks

pub fn add_routes(edit router: http.Router<Text>) {
  router.change("PUT /things/:id/blockers/:blocker", put_block)
  router.change("DELETE /things/:id/blockers/:blocker", remove_block)
  router.query("GET /things/:id/blocks", list_blocks)
}

pub type How = under | behind
pub How is Json
pub How is Row

// `blocked` is under or behind `blocker`.
pub data Block { blocked: ThingId, how: How, blocker: ThingId }
pub Block is Json
pub Block is Row { keyed_by = ["blocked", "blocker"] }

data NewBlock is Json { how: How }

fn put_block(
  seller: Staff<Text>,
  edit tx: Tx,
  id: ThingId,
  blocker: ThingId,
  new: NewBlock,
) -> Block {
  turn = access.take_sellers_turn(edit tx, seller)
  if things.find(edit tx, id).inside != things.find(edit tx, blocker).inside {
    fail error.conflict(
      "A thing and its blocker have to be in the same container, or both on the floor.",
      code: "not_neighbors",
    )
  }

  if would_loop(edit tx, id, blocker) {
    fail error.conflict("That would put a thing in its own way.", code: "loop")
  }

  tx.execute("""
    insert into {turn.blocks()} (blocked, how, blocker) values ({id}, {new.how}, {blocker})
    on conflict (blocked, blocker) do update set how = excluded.how
    """)
  quota.enforce(:blocks, count(edit tx))
  ticks.strike(edit tx, turn, placed: Set.of([blocker]))
  Block { blocked: id, how: new.how, blocker }
}

// Whether `blocked` is `blocker`, or is already in its way, however indirectly. A recursive query
// can be planned to read every block again at each step, so this reads them once.
fn would_loop(edit tx: Tx, blocked: ThingId, blocker: ThingId) -> Bool {
  over = tx.all<Block>("select * from {access.blocks()}").group_by(block => block.blocked)
  graph.reachable([blocker], id => (over.get(id) else []).map(block => block.blocker)).has(blocked)
}

fn count(edit tx: Tx) -> Int {
  row.required(tx.one<Int>("select count(*) from {access.blocks()}"))
}

fn remove_block(seller: Staff<Text>, edit tx: Tx, id: ThingId, blocker: ThingId, _: NoBody) {
  turn = access.take_sellers_turn(edit tx, seller)
  tx.must_change("delete from {turn.blocks()} where blocked = {id} and blocker = {blocker}")
}

// Lists both what blocks the thing, and what it blocks.
fn list_blocks(
  _: SignedIn<Text>,
  edit tx: Tx,
  id: ThingId,
  paging: owned.Wanted<1_000>,
) -> Page<Block> {
  _ = things.find(edit tx, id)
  rows = access.blocks().where("blocked = {id} or blocker = {id}")
  tx.page<Block>(rows, "blocked, blocker", paging.page())
}

// Takes things out of their stacks, before they're removed.
pub fn pull_out(edit tx: Tx, turn: Turn, leaving: [ThingId]) {
  removed = tx.execute_all<Block>("""
    delete from {turn.blocks()} where blocked = any({leaving}) or blocker = any({leaving})
    returning *
    """)
  close_gaps(edit tx, turn, removed, Set.of(leaving))
}

// Takes things out of their stacks, before they're moved. They keep the blocks between them.
pub fn pull_out_together(edit tx: Tx, turn: Turn, moving: Set<ThingId>) {
  before = tx.all<Block>(
    "select * from {access.blocks()} where blocked = any({moving}) or blocker = any({moving})"
  )

  // `any` can be planned to search the whole list for each block. A subquery is hashed so long as
  // it's small, which is why the ids are a set.
  tx.execute("""
    delete from {turn.blocks()}
    where (blocked in (select unnest({moving}::bigint[])))
      <> (blocker in (select unnest({moving}::bigint[])))
    """)
  close_gaps(edit tx, turn, before, moving)
}

// `before` has every block that named a thing that's leaving.
fn close_gaps(edit tx: Tx, turn: Turn, before: [Block], leaving: Set<ThingId>) {
  bridges = gaps.bridges(before, leaving)
  _ = tx.insert_all(turn.blocks(), bridges, on_conflict: "do nothing")
  quota.enforce(:blocks, count(edit tx))
}
