// Who is calling, and the tables that statements may reach.

import error
import keys
import sql
import server/auth
import server/db { Tx }
import server/http
import server/row
import server/row_ids { Id }
import server/tables

// ## Callers

// In order of rank, since the library knows a role by its number. The seller is its "staff".
pub type Role = helper | seller

data TokenOwner is sql.Row { id: Int }

// A helper's id as a caller is this, and then the id of their row.
const helper_prefix: Str = "helper "

// The seller's token is a setting. A helper's is stored, as its hash.
pub fn sign_in(request: http.SignInRequest, seller_token: keys.Key) -> auth.SignIn<Text> {
  proof = auth.verify_key("SELLER_TOKEN", request.bearer(), seller_token) catch e {
    return auth.key_unavailable(e)
  }

  if proof is not none {
    return auth.by_proof_lookup(proof, _ => :found("seller", Int(Role.seller)))
  }

  auth.by_hash(request.bearer(), hash => {
    helper = Helpers.whole().find_by_token<TokenOwner>("token_hash", hash) else return :unknown
    :found("{helper_prefix}{helper.id}", Int(Role.helper))
  })
}

// ## Tables
// There's one garage, and everyone who is signed in works in it.

pub type Helpers {}
Helpers is tables.Shared { name = "helper" }

pub fn helpers(_seller: http.Staff<Text>) -> sql.Writable<Helpers, sql.Everyone> { Helpers.rows() }

pub type Things {}
pub type ThingId = Id<Things>

Things is tables.Shared {
  name = "thing"
  fixed = ["kind"]
}

pub Things is row_ids.Table {
  Key = Int
  fn column() -> row_ids.Column { Things.whole().ids_in("id") }
}

pub fn things() -> sql.Rows<Things> { Things.rows().read_only() }

pub type Blocks {}
Blocks is tables.Shared { name = "block" }

pub fn blocks() -> sql.Rows<Blocks> { Blocks.rows().read_only() }

pub type Orders {}
pub type OrderId = Id<Orders>
Orders is tables.Shared { name = "orders" }

pub Orders is row_ids.Table {
  Key = Int
  fn column() -> row_ids.Column { Orders.whole().ids_in("id") }
}

pub fn orders() -> sql.Rows<Orders> { Orders.rows().read_only() }

pub type OrderLines {}

OrderLines is tables.Shared {
  name = "order_line"
  fixed = ["order_id", "sku", "quantity"]
}

pub fn order_lines() -> sql.Rows<OrderLines> { OrderLines.rows().read_only() }

pub type Lists {}
Lists is tables.Shared { name = "picking_list" }

pub fn lists() -> sql.Rows<Lists> { Lists.rows().read_only() }

pub type Ticks {}
Ticks is tables.Shared { name = "tick" }

pub fn ticks() -> sql.Rows<Ticks> { Ticks.rows().read_only() }

type Garages {}
Garages is tables.Shared { name = "garage" }

// ## Changes
// Changes take turns, across all copies of the server, so what a handler has read is still true
// when it commits. Only a Turn gives the garage's rows for writing. Take it before reading them.

pub check Turn {}

// A helper may be dismissed while they wait, so they're looked up again. The lock on their row
// makes a later dismissal wait until this change is over.
pub fn take_turn(edit tx: Tx, caller: http.SignedIn<Text>) -> Turn {
  turn = wait_for_turn(edit tx)
  if caller.role == Int(Role.seller) { return turn }

  id = caller.id.strip_prefix(helper_prefix)?.to_int() else panic("any other caller is a helper")
  if tx.one<Int>("select id from {Helpers.rows()} where id = {id} for share") is none {
    fail error.new(401, "That token has been withdrawn.")
  }

  turn
}

pub fn take_sellers_turn(edit tx: Tx, _seller: http.Staff<Text>) -> Turn { wait_for_turn(edit tx) }

fn wait_for_turn(edit tx: Tx) -> Turn {
  _ = row.required(tx.one<Int>("select id from {Garages.rows()} for update"))
  Turn {}
}

pub fn Turn.things(self) -> sql.Writable<Things, sql.Everyone> { Things.rows() }
pub fn Turn.blocks(self) -> sql.Writable<Blocks, sql.Everyone> { Blocks.rows() }
pub fn Turn.orders(self) -> sql.Writable<Orders, sql.Everyone> { Orders.rows() }
pub fn Turn.order_lines(self) -> sql.Writable<OrderLines, sql.Everyone> { OrderLines.rows() }
pub fn Turn.lists(self) -> sql.Writable<Lists, sql.Everyone> { Lists.rows() }
pub fn Turn.ticks(self) -> sql.Writable<Ticks, sql.Everyone> { Ticks.rows() }
