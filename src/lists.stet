// A helper makes a picking list, reads it, ticks its steps off, and finishes or abandons it.
import error
import json { Json }
import server/db { Page, Tx }
import server/http { Created, SignedIn }
import server/owned
import server/row
import server/verbs { Verbs }
import ./access { OrderId, ThingId }
import ./bodies { NoBody }
import ./closing
import ./directions { Direction }
import ./garage
import ./orders { Order }
import ./plan
import ./progress { Progress }
import ./suggestions
import ./things { Thing }
import ./ticks { Tick }
import ./under_way { Summary }

pub fn add_routes(edit router: http.Router<Text>) {
  router.change_then("POST /lists", make_list, show_new_list)
  router.change_then("POST /lists/:id/done", tick_off, show_changed)
  router.change("POST /lists/:id/finish", finish)
  router.read("GET /lists", list_lists)
  router.query("GET /lists/:id", show_list)
  router.change("DELETE /lists/:id", abandon)
}

pub data PickingList {
  id: Int,
  created_at: Moment,
  finished_at: Moment?,
  orders: List<Order>,
  done: List<Direction>,
  steps: List<Direction>,
  close_up: List<Direction>,
  put_back: List<Thing>,
}

pub PickingList is Json { writes_null = true }

// The id of a list that a request has made or changed. Its reply is worked out once that's saved.
pub type Changed = http.Noted<db.NoNote, Int>

// Takes in every waiting order that can be filled.
fn make_list(caller: SignedIn<Text>, edit tx: Tx, _: NoBody) -> Changed {
  // No other change can take the items or the orders once they've been read.
  claim before garage.load(_) { access.take_turn returned _ }
  claim before orders.waiting(_) { access.take_turn returned _ }

  turn = access.take_turn(edit tx, caller)
  loaded = garage.load(edit tx)
  picks = plan.pick(loaded, orders.waiting(edit tx))
  if picks.is_empty() {
    fail error.conflict("No waiting order can be filled. See /shortages.", code: "nothing_to_pick")
  }

  id = row.required(
    tx.execute_one<Int>("insert into {turn.lists()} (created_at) values (now()) returning id")
  )
  order_ids: List<OrderId> = picks.values()
  item_ids: List<ThingId> = loaded.ids_at(picks.keys())
  tx.execute(
    "update {turn.orders()} set status = 'listed', list_id = {id} where id = any({order_ids})"
  )
  tx.execute("""
    update {turn.things()}
    set order_id = ({order_ids}::bigint[])[array_position({item_ids}::bigint[], id)]
    where id = any({item_ids})
    """)
  http.Noted { note: (), reply: id }
}

fn show_new_list(caller: SignedIn<Text>, edit tx: Tx, id: Int) -> Created<PickingList>? {
  Created(try show_changed(caller, edit tx, id))
}

pub fn show_changed(_: SignedIn<Text>, edit tx: Tx, id: Int) -> PickingList? {
  summary = try tx.find<Summary>(access.lists(), id)
  in_full(edit tx, summary)
}

fn show_list(_: SignedIn<Text>, edit tx: Tx, id: Int) -> PickingList {
  summary = error.found(tx.find<Summary>(access.lists(), id))
  in_full(edit tx, summary)
}

fn in_full(edit tx: Tx, summary: Summary) -> PickingList {
  listed = orders.on_list(edit tx, summary.id)
  (loaded, so_far) = under_way.load(edit tx, summary.id, listed)
  left = so_far.left(loaded)
  PickingList {
    id: summary.id,
    created_at: summary.created_at,
    finished_at: summary.finished_at,
    done: directions.for_steps(loaded, so_far.done),
    steps: directions.for_steps(loaded, left),
    close_up: directions.for_steps(loaded, closing.steps(loaded, so_far.done + left, so_far.items)),
    orders: listed,
    put_back: under_way.to_put_back(edit tx, summary.id),
  }
}

data Filter is http.Query { open: Bool? }

fn list_lists(_: SignedIn<Text>, filter: Filter, paging: owned.Wanted<100>) -> Page<Summary> {
  var rows = access.lists()
  if filter.open is some(is_open) { rows = rows.where("(finished_at is null) = {is_open}") }
  db.page<Summary>(rows, "id", paging.page())
}

data Ticks is Json { steps: List<Tick> }

fn tick_off(caller: SignedIn<Text>, edit tx: Tx, id: Int, sent: Ticks) -> Changed {
  // Nothing is saved until the ticks have been accepted, and no thing or block is changed.
  claim before garage.load(_) { access.take_turn returned _ }
  claim before access.Turn.ticks(_) { Progress.accept returned _ }
  claim access.Turn.things never called and access.Turn.blocks never called

  list = under_way.take_turn_on(edit tx, caller, id)
  (loaded, so_far) = list.load(edit tx)
  accepted = so_far.accept(loaded, sent.steps)
  ticks.save(edit tx, list.turn, loaded, id, accepted)
  http.Noted { note: (), reply: id }
}

data Finished is Json { put_back: List<Thing> }

// Its orders' items have left the garage, and whatever was lifted has been put back. The reply
// names the items that it held, which are spare again where they were, unless they're marked.
fn finish(caller: SignedIn<Text>, edit tx: Tx, id: Int, _: NoBody) -> Finished {
  // Nothing is sold or picked until the replacements are known to have been fetched, and no other
  // change can add one meanwhile.
  claim before garage.load(_) { access.take_turn returned _ }
  claim before access.Turn.things(_) { Progress.check_fetched returned _ }
  claim before access.Turn.orders(_) { Progress.check_fetched returned _ }

  list = under_way.take_turn_on(edit tx, caller, id)
  (loaded, so_far) = list.load(edit tx)
  so_far.check_fetched(loaded, list.replacements(edit tx, loaded))
  put_back = under_way.to_put_back(edit tx, id)

  list.release_held(edit tx)
  ticks.forget_all(edit tx, list.turn, id)
  suggestions.record_digging(edit tx, list.turn, loaded, id, so_far.items)
  things.remove(edit tx, list.turn, loaded.ids_at(so_far.items))
  tx.execute("update {list.turn.orders()} set status = 'picked' where list_id = {id}")
  tx.execute("update {list.turn.lists()} set finished_at = now() where id = {id}")
  Finished { put_back }
}

data Abandoned is Json { close_up: List<Direction> }

// Its items are spare again, and its orders go back to waiting. The reply undoes what's been
// ticked, and returns the fetched items too, since none is leaving.
fn abandon(caller: SignedIn<Text>, edit tx: Tx, id: Int, _: NoBody) -> Abandoned {
  // No tick can be added once they've been read.
  claim before garage.load(_) { access.take_turn returned _ }
  claim before ticks.done_on(_, _, _) { access.take_turn returned _ }

  list = under_way.take_turn_on(edit tx, caller, id)
  ids = list.orders.map(order => order.id)
  list.release_held(edit tx)
  tx.execute("update {list.turn.things()} set order_id = null where order_id = any({ids})")
  tx.execute(
    "update {list.turn.orders()} set status = 'waiting', list_id = null where list_id = {id}"
  )

  // The items are read once they're released, or canceling their order would spoil a repeat.
  loaded = garage.load(edit tx)
  close_up = closing.steps(loaded, ticks.done_on(edit tx, loaded, id), items: [])
  tx.execute("delete from {list.turn.lists()} where id = {id}")
  Abandoned { close_up: directions.for_steps(loaded, close_up) }
}
