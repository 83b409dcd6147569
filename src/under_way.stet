// A list that's under way. It only stores which items it has set aside or holds, which of those
// were replacements, and what's been ticked. Its steps are worked out each time from those, so they
// stay right when the seller restacks the garage.
import error
import json { Json }
import sql { Row }
import server/db { Tx }
import server/http { SignedIn }
import ./access { OrderId, ThingId, Turn }
import ./garage { Garage, Position }
import ./orders { Order }
import ./progress { Progress }
import ./things { Thing }
import ./ticks

pub data Summary { id: Int, created_at: Moment, finished_at: Moment? }
pub Summary is Json { writes_null = true }
pub Summary is Row

// A list that a request may change. It stays open until that's done, since the request has the
// turn.
pub type OpenList {
  pub readonly id: Int,
  pub readonly turn: Turn,
  pub readonly orders: List<Order>,
}

// Every change to a list that's been made begins with this.
pub fn take_turn_on(edit tx: Tx, caller: SignedIn<Text>, id: Int) -> OpenList {
  turn = access.take_turn(edit tx, caller)
  if error.found(tx.find<Summary>(access.lists(), id)).finished_at is not none {
    fail error.conflict("That list has been finished.", code: "finished")
  }

  OpenList { id, turn, orders: orders.on_list(edit tx, id) }
}

// ## How far it's got

// Reads the whole garage, with whatever the request has changed so far.
pub fn OpenList.load(self, edit tx: Tx) -> (Garage, Progress) { load(edit tx, @id, @orders) }

// This is for showing a list, which takes no turn. `listed` are its orders.
pub fn load(edit tx: Tx, id: Int, listed: [Order]) -> (Garage, Progress) {
  loaded = garage.load(edit tx)
  so_far = Progress {
    items: set_aside_for(loaded, listed),
    done: ticks.done_on(edit tx, loaded, id),
  }

  (loaded, so_far)
}

fn set_aside_for(garage: Garage, listed: [Order]) -> List<Position> {
  // A list fetches all of its orders' items, and nobody else's.
  claim every at in result { at < garage.spots.size }
  claim every at, spot in garage.spots {
    result.has(at) == any order in listed { spot.thing.order_id == some(order.id) }
  }

  ids = Set.of(listed.map(order => order.id))
  var items = List<Position>()
  for at, spot in garage.spots {
    if spot.thing.order_id is some(id) and ids.has(id) { items.push(at) }
  }

  items
}

// ## Replacements

// Sets a spare aside, in place of an item that's been reported.
pub fn OpenList.add_replacement(self, edit tx: Tx, spare: ThingId, order_id: OrderId) {
  tx.execute(
    "update {@turn.things()} set order_id = {order_id}, replacement_on = {@id} where id = {spare}"
  )
}

// These include any that have since lost their order.
pub fn OpenList.replacements(self, edit tx: Tx, garage: Garage) -> List<Position> {
  tx.all<ThingId>("select id from {access.things()} where replacement_on = {@id} order by id")
    .map(item => garage.position(item) else panic("the garage has every thing"))
}

// ## Held items

// The items that a list was sent for and that no longer have an order, unless they're missing.
pub fn to_put_back(edit tx: Tx, id: Int) -> List<Thing> {
  tx.all<Thing>("""
    select * from {access.things()} where held_by = {id} and problem is distinct from 'missing'
    order by id
    """)
}

pub fn OpenList.release_held(self, edit tx: Tx) {
  tx.execute("update {@turn.things()} set held_by = null where held_by = {@id}")
}
