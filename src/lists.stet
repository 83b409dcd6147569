// Picking lists. A list only stores which items it has set aside or holds, which were replacements,
// and what's been ticked. Its steps are worked out on each read, so they stay right when the seller
// restacks the garage.
import error
import json { Json }
import sql { Row }
import server/db { Page, Tx }
import server/http { Created, SignedIn }
import server/owned
import server/row
import server/verbs { Verbs }
import ./access { OrderId, ThingId, Turn }
import ./bodies { NoBody }
import ./closing
import ./directions { Direction }
import ./garage { Garage, Position }
import ./orders { Order }
import ./plan
import ./progress { Progress }
import ./suggestions
import ./things { Thing }
import ./ticks

pub fn add_routes(edit router: http.Router<Text>) {
  router.change_then("POST /lists", make_list, show_new_list)
  router.change("POST /lists/:id/finish", finish)
  router.read("GET /lists", list_lists)
  router.query("GET /lists/:id", show_list)
  router.change("DELETE /lists/:id", abandon)
}

data Summary { id: Int, created_at: Moment, finished_at: Moment? }
Summary is Json { writes_null = true }
Summary is Row

pub data PickingList {
  id: Int,
  created_at: Moment,
  finished_at: Moment?,
  orders: List<Order>,
  done: List<Direction>,
  steps: List<Direction>,
  close_up: List<Direction>,
  put_back: List<Thing>,
}

pub PickingList is Json { writes_null = true }

// The id of a list that a request has made or changed. Its reply is worked out once that's saved.
pub type Changed = http.Noted<db.NoNote, Int>

// Takes in every waiting order that can be filled.
fn make_list(caller: SignedIn<Text>, edit tx: Tx, _: NoBody) -> Changed {
  // No other change can take the items or the orders once they've been read.
  claim before garage.load(_) { access.take_turn returned _ }
  claim before orders.waiting(_) { access.take_turn returned _ }

  turn = access.take_turn(edit tx, caller)
  loaded = garage.load(edit tx)
  picks = plan.pick(loaded, orders.waiting(edit tx))
  if picks.is_empty() {
    fail error.conflict("No waiting order can be filled. See /shortages.", code: "nothing_to_pick")
  }

  id = row.required(
    tx.execute_one<Int>("insert into {turn.lists()} (created_at) values (now()) returning id")
  )
  order_ids: List<OrderId> = picks.values()
  item_ids: List<ThingId> = picks.keys().map(at => loaded.spots[at].thing.id)
  tx.execute(
    "update {turn.orders()} set status = 'listed', list_id = {id} where id = any({order_ids})"
  )
  tx.execute("""
    update {turn.things()}
    set order_id = ({order_ids}::bigint[])[array_position({item_ids}::bigint[], id)]
    where id = any({item_ids})
    """)
  http.Noted { note: (), reply: id }
}

fn show_new_list(caller: SignedIn<Text>, edit tx: Tx, id: Int) -> Created<PickingList>? {
  Created(try show_changed(caller, edit tx, id))
}

pub fn show_changed(_: SignedIn<Text>, edit tx: Tx, id: Int) -> PickingList? {
  summary = try tx.find<Summary>(access.lists(), id)
  in_full(edit tx, summary)
}

fn show_list(_: SignedIn<Text>, edit tx: Tx, id: Int) -> PickingList {
  summary = error.found(tx.find<Summary>(access.lists(), id))
  in_full(edit tx, summary)
}

fn in_full(edit tx: Tx, summary: Summary) -> PickingList {
  listed = orders.on_list(edit tx, summary.id)
  loaded = garage.load(edit tx)
  so_far = progress_of(edit tx, loaded, summary.id, listed)
  left = so_far.left(loaded)
  PickingList {
    id: summary.id,
    created_at: summary.created_at,
    finished_at: summary.finished_at,
    done: directions.for_steps(loaded, so_far.done),
    steps: directions.for_steps(loaded, left),
    close_up: directions.for_steps(loaded, closing.steps(loaded, so_far.done + left, so_far.items)),
    orders: listed,
    put_back: to_put_back(edit tx, summary.id),
  }
}

pub fn progress_of(edit tx: Tx, garage: Garage, id: Int, listed: [Order]) -> Progress {
  Progress { items: set_aside_for(garage, listed), done: ticks.done_on(edit tx, garage, id) }
}

// The items that a list was sent for and that no longer have an order, unless they're missing.
fn to_put_back(edit tx: Tx, id: Int) -> List<Thing> {
  tx.all<Thing>("""
    select * from {access.things()} where held_by = {id} and problem is distinct from 'missing'
    order by id
    """)
}

// The items that have taken the place of a reported one on this list.
fn replacements_on(edit tx: Tx, garage: Garage, id: Int) -> List<Position> {
  tx.all<ThingId>("select id from {access.things()} where replacement_on = {id} order by id")
    .map(item => garage.position(item) else panic("the garage has every thing"))
}

fn release_held(edit tx: Tx, turn: Turn, id: Int) {
  tx.execute("update {turn.things()} set held_by = null where held_by = {id}")
}

fn set_aside_for(garage: Garage, listed: [Order]) -> List<Position> {
  // A list fetches all of its orders' items, and nobody else's.
  claim every at in result { at < garage.spots.size }
  claim every at, spot in garage.spots {
    result.has(at) == any order in listed { spot.thing.order_id == some(order.id) }
  }

  ids = Set.of(listed.map(order => order.id))
  var items = List<Position>()
  for at, spot in garage.spots {
    if spot.thing.order_id is some(id) and ids.has(id) { items.push(at) }
  }

  items
}

data Filter is http.Query { open: Bool? }

fn list_lists(_: SignedIn<Text>, filter: Filter, paging: owned.Wanted<100>) -> Page<Summary> {
  var rows = access.lists()
  if filter.open is some(is_open) { rows = rows.where("(finished_at is null) = {is_open}") }
  db.page<Summary>(rows, "id", paging.page())
}

pub fn check_is_open(edit tx: Tx, id: Int) {
  if error.found(tx.find<Summary>(access.lists(), id)).finished_at is not none {
    fail error.conflict("That list has been finished.", code: "finished")
  }
}

data Finished is Json { put_back: List<Thing> }

// Its orders' items have left the garage, and whatever was lifted has been put back. The reply
// names the items that it held, which are spare again where they were, unless they're marked.
fn finish(caller: SignedIn<Text>, edit tx: Tx, id: Int, _: NoBody) -> Finished {
  // Nothing is sold or picked until the replacements are known to have been fetched, and no other
  // change can add one meanwhile.
  claim before garage.load(_) { access.take_turn returned _ }
  claim before access.Turn.things(_) { Progress.check_fetched returned _ }
  claim before access.Turn.orders(_) { Progress.check_fetched returned _ }

  turn = access.take_turn(edit tx, caller)
  check_is_open(edit tx, id)
  loaded = garage.load(edit tx)
  so_far = progress_of(edit tx, loaded, id, orders.on_list(edit tx, id))
  so_far.check_fetched(loaded, replacements_on(edit tx, loaded, id))
  put_back = to_put_back(edit tx, id)

  release_held(edit tx, turn, id)
  ticks.forget_all(edit tx, turn, id)
  suggestions.record_digging(edit tx, turn, loaded, id, so_far.items)
  things.remove(edit tx, turn, so_far.items.map(at => loaded.spots[at].thing.id))
  tx.execute("update {turn.orders()} set status = 'picked' where list_id = {id}")
  tx.execute("update {turn.lists()} set finished_at = now() where id = {id}")
  Finished { put_back }
}

data Abandoned is Json { close_up: List<Direction> }

// Its items are spare again, and its orders go back to waiting. The reply undoes what's been
// ticked, and returns the fetched items too, since none is leaving.
fn abandon(caller: SignedIn<Text>, edit tx: Tx, id: Int, _: NoBody) -> Abandoned {
  // No tick can be added once they've been read.
  claim before garage.load(_) { access.take_turn returned _ }
  claim before ticks.done_on(_, _, _) { access.take_turn returned _ }

  turn = access.take_turn(edit tx, caller)
  check_is_open(edit tx, id)
  ids = orders.on_list(edit tx, id).map(order => order.id)
  release_held(edit tx, turn, id)
  tx.execute("update {turn.things()} set order_id = null where order_id = any({ids})")
  tx.execute("update {turn.orders()} set status = 'waiting', list_id = null where list_id = {id}")

  // The items are read once they're released, or canceling their order would spoil a repeat.
  loaded = garage.load(edit tx)
  close_up = closing.steps(loaded, ticks.done_on(edit tx, loaded, id), items: [])
  tx.execute("delete from {turn.lists()} where id = {id}")
  Abandoned { close_up: directions.for_steps(loaded, close_up) }
}
