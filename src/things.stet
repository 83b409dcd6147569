// The seller records what's in the garage, and what each thing is inside.
import error
import json { Json }
import sql { Row }
import unicode
import server/db { Page, Tx }
import server/http { Created, SignedIn, Staff }
import server/owned
import server/row
import server/verbs { Verbs }
import ./access { OrderId, ThingId, Turn }
import ./blocks
import ./bodies { NoBody }
import ./quota

pub fn add_routes(edit router: http.Router<Text>) {
  router.change("POST /things", add_things)
  router.read("GET /things", list_things)
  router.query("GET /things/:id", show_thing)
  router.change("PATCH /things/:id", correct)
  router.change("DELETE /things/:id", forget)
}

// Stock is for sale. Clutter, such as a bicycle, only gets in the way.
pub type Kind = container | stock | clutter
pub Kind is Json
pub Kind is Row

// What a helper found wrong with an item.
pub type Problem = missing | damaged
pub Problem is Json
pub Problem is Row

// What a person calls a thing, an order or a helper. A space at one end can't be seen, so it would
// let "Q1 " pass for a new reference.
pub type Label = Text
  where 1 <= it.char_count() <= 100 and unicode.trim(it) == it,
    "needs 1 to 100 characters, with no space at either end"

// A product's code. Items with the same one are identical. Saved orders are read through this type,
// so it can't be narrowed, and it only knows ASCII's white space.
pub type Sku = Text where 1 <= it.char_count() <= 64 and it.trim() == it

// A sku that a caller sends.
pub type NewSku = Sku where unicode.trim(it) == it, "can't have a space at either end"

pub data Thing {
  id: ThingId,
  kind: Kind,
  label: Text,
  sku: Text?,
  inside: ThingId?,           // It's none for a thing on the floor.
  order_id: OrderId? = none,  // The order that an item has been set aside for.
  held_by: Int? = none,       // The open list that was sent for an item that its order has lost.
  problem: Problem? = none,
}

pub Thing is Json { writes_null = true }
pub Thing is Row

pub fn find(edit tx: Tx, id: ThingId) -> Thing { error.found(tx.find<Thing>(access.things(), id)) }

type Copies = Int where 1 <= it <= 1_000

data NewThings is Json {
  kind: Kind,
  label: Label,
  sku: NewSku?,
  inside: ThingId?,
  count: Copies = 1,
}

data Added is Json { items: List<Thing> }

fn add_things(seller: Staff<Text>, edit tx: Tx, new: NewThings) -> Created<Added> {
  if (new.kind is :stock) != (new.sku is not none) {
    fail error.with_field(error.bad_request("Stock needs a sku, and nothing else has one."), "sku")
  }

  turn = access.take_sellers_turn(edit tx, seller)
  if new.inside is some(id) and find(edit tx, id).kind is not :container { fail not_a_container() }

  stored = row.required(tx.one<Int>("select count(*) from {access.things()}"))
  quota.enforce(:things, stored + new.count)

  Created(Added {
    items: tx.execute_all<Thing>("""
      insert into {turn.things()} (kind, label, sku, inside)
      select {new.kind}, {new.label}, {new.sku}, {new.inside} from generate_series(1, {new.count})
      returning *
      """),
  })
}

pub fn not_a_container() -> error.Error {
  error.conflict("Only a container can hold things.", code: "not_a_container")
}

data Filter is http.Query { inside: ThingId?, on_floor: Bool?, sku: Text?, problem: Bool? }

fn list_things(_: SignedIn<Text>, filter: Filter, paging: owned.Wanted<1_000>) -> Page<Thing> {
  var rows = access.things()
  if filter.inside is some(id) { rows = rows.where("inside = {id}") }
  if filter.on_floor is some(on_floor) { rows = rows.where("(inside is null) = {on_floor}") }
  if filter.sku is some(sku) { rows = rows.where("sku = {sku}") }
  if filter.problem is some(is_marked) { rows = rows.where("(problem is not null) = {is_marked}") }
  db.page<Thing>(rows, "id", paging.page())
}

fn show_thing(_: SignedIn<Text>, edit tx: Tx, id: ThingId) -> Thing { find(edit tx, id) }

// A field that's left out stays as it was.
data Correction { sku: NewSku?, label: Label? }
Correction is Json { null_is_none = false }

fn correct(seller: Staff<Text>, edit tx: Tx, id: ThingId, sent: Correction) -> Thing {
  // No list can take the item once it's been read, and a correction that's refused saves nothing.
  claim before find(_, _) { access.take_sellers_turn returned _ }
  claim before access.Turn.things(_) { Thing.corrected returned _ }
  claim access.Turn.blocks never called and access.Turn.ticks never called
  claim access.Turn.orders never called and access.Turn.order_lines never called
  claim access.Turn.lists never called

  if sent.sku is none and sent.label is none {
    fail error.bad_request("Send a sku, a label or both.")
  }

  turn = access.take_sellers_turn(edit tx, seller)
  thing = find(edit tx, id)
  corrected = thing.corrected(sent)
  tx.save(turn.things(), thing, corrected)
  corrected
}

fn Thing.corrected(self, sent: Correction) -> Thing {
  // It changes the fields that were sent, and nothing else.
  claim if succeeds {
    result == Thing { ..self, sku: sent.sku else @sku, label: sent.label else @label }
  }

  claim fails
    == (sent.sku is not none
      and (@kind is not :stock or (@order_id is not none and sent.sku != @sku)))

  // No order ends up with another product.
  claim if succeeds and result.order_id is not none { result.sku == @sku }

  var thing = copy self
  if sent.label is some(label) { thing.label = label }
  if sent.sku is some(sku) {
    if @kind is not :stock {
      fail error.with_field(error.bad_request("Only stock has a sku."), "sku")
    }

    // Its order would get a product that it didn't ask for.
    if @order_id is some(order_id) and @sku != sku { fail set_aside(order_id) }
    thing.sku = sku
  }

  thing
}

fn set_aside(order_id: OrderId) -> error.Error {
  error.conflict("It's set aside for order {order_id}.", code: "set_aside")
}

fn forget(seller: Staff<Text>, edit tx: Tx, id: ThingId, _: NoBody) {
  turn = access.take_sellers_turn(edit tx, seller)
  if find(edit tx, id).order_id is some(order_id) { fail set_aside(order_id) }

  if tx.one<Int>("select 1 from {access.things()} where inside = {id} limit 1") is not none {
    fail error.conflict("Empty it first.", code: "not_empty")
  }

  remove(edit tx, turn, [id])
}

// None of them may have anything inside.
pub fn remove(edit tx: Tx, turn: Turn, ids: [ThingId]) {
  blocks.pull_out(edit tx, turn, ids)
  tx.execute("delete from {turn.things()} where id = any({ids})")
}
