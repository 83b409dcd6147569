// Helpers for tests that run the real server beside an empty database.
import json
import keys { FakeKeys }
import sql
import server/db { Schema }
import server/scenarios { Reply, TestClient, as_user }
import server/test_db
import ./database
import ./main

const seller_token: Str = "the seller's token for tests"

// The test database accepts any client, so its password is empty.
pub fn fake_keys() -> FakeKeys {
  FakeKeys.with_keys([("DATABASE_URL", "".bytes), ("SELLER_TOKEN", seller_token.bytes)])
}

pub fn with_server(scene: fn()) { test_db.run(main.main, database.Migrations.steps, scene) }

pub fn with_token(name: Str, token: Str) -> TestClient {
  as_user(name).with_header("authorization", "Bearer {token}")
}

pub fn seller() -> TestClient { with_token("seller", seller_token) }

pub fn hire(name: Str) -> TestClient {
  added = seller().post("/helpers", json.object().put("name", name).finish())
  with_token(name, added.text_at("token"))
}

// ## Reading replies

pub fn is_refused(reply: Reply, code: Str) -> Bool {
  reply.status() == 409 and reply.text_at("code") == code
}

// The path to each entry of a list in a reply, such as "steps.0" and "steps.1".
fn paths_in(reply: Reply, list: Str) -> List<Text> {
  List.filled_by(reply.int_at("{list}.size"), i => "{list}.{i}")
}

pub fn ids_in(reply: Reply, list: Str = "items") -> List<Int> {
  paths_in(reply, list).map(path => reply.int_at("{path}.id"))
}

// Gives some fields of each entry, with spaces between them.
pub fn rows_in(reply: Reply, fields: [Str], list: Str = "items") -> List<Text> {
  paths_in(reply, list).map(path => fields.map(field => reply.text_at("{path}.{field}")).join(" "))
}

// Gives steps in words, such as "lift red, open blue".
pub fn steps_in(reply: Reply, list: Str = "steps") -> Text {
  rows_in(reply, ["action", "thing.label"], list).join(", ")
}

// A step as a helper ticks it.
pub data Tick { action: Text, thing: Int }
pub Tick is json.Json

pub fn ticks_in(reply: Reply, list: Str = "steps") -> List<Tick> {
  paths_in(reply, list).map(path => {
    Tick { action: reply.text_at("{path}.action"), thing: reply.int_at("{path}.thing.id") }
  })
}

// ## Things and orders
// A helper whose name begins with `try_` returns the reply, even if the request was refused.

pub fn post_thing(kind: Str, label: Str, inside: Int? = none, sku: Str? = none) -> Reply {
  body = json.object().put("kind", kind).put("label", label).put("inside", inside).put("sku", sku)
  seller().post("/things", body.finish())
}

pub fn add_box(label: Str, inside: Int? = none) -> Int {
  post_thing("container", label, inside).int_at("items.0.id")
}

pub fn add_item(sku: Str, inside: Int? = none) -> Int {
  post_thing("stock", sku, inside, sku).int_at("items.0.id")
}

pub fn add_mug(label: Str, inside: Int? = none) -> Int {
  post_thing("stock", label, inside, "MUG").int_at("items.0.id")
}

pub fn add_clutter(label: Str, inside: Int? = none) -> Int {
  post_thing("clutter", label, inside).int_at("items.0.id")
}

pub fn try_correction(id: Int, body: Str) -> Reply { seller().patch("/things/{id}", body) }

pub fn try_block(blocked: Int, how: Str, blocker: Int) -> Reply {
  seller().put("/things/{blocked}/blockers/{blocker}", json.object().put("how", how).finish())
}

pub fn block(blocked: Int, how: Str, blocker: Int) {
  expect try_block(blocked, how, blocker).status() == 200
}

// Each is like "3 under 4".
pub fn blocks_of(id: Int) -> List<Text> {
  rows_in(seller().get("/things/{id}/blocks"), ["blocked", "how", "blocker"])
}

pub fn try_move(moving: [Int], into: Int?, lifted: [Int] = []) -> Reply {
  body = json.object().put("things", moving).put("into", into).put("lifted", lifted)
  seller().post("/moves", body.finish())
}

pub fn try_order(reference: Str, wanted: [(Str, Int)]) -> Reply {
  lines = wanted.map(
    ((sku, quantity)) => json.object().put("sku", sku).put("quantity", quantity).finish()
  )
  seller().post(
    "/orders",
    `{"reference":` + json.quote(reference) + `,"lines":[` + lines.join(",") + "]}",
  )
}

pub fn order(reference: Str, wanted: [(Str, Int)]) -> Int {
  try_order(reference, wanted).int_at("id")
}

pub fn shortages() -> List<Text> {
  rows_in(seller().get("/shortages"), ["order_id", "sku", "wanted", "spare"])
}

// ## Lists

pub fn try_list(by: TestClient = seller()) -> Reply { by.post("/lists", "") }

// Returns its id.
pub fn new_list(by: TestClient = seller()) -> Int {
  list = try_list(by)
  expect list.status() == 201
  list.int_at("id")
}

pub fn try_finish(list: Int, by: TestClient = seller()) -> Reply {
  by.post("/lists/{list}/finish", "")
}

pub fn finish_list(list: Int, by: TestClient = seller()) {
  expect try_finish(list, by).status() == 200
}

pub fn show_list(id: Int) -> Reply { seller().get("/lists/{id}") }

pub fn send_ticks(list: Int, ticks: [Tick], by: TestClient = seller()) -> Reply {
  by.post("/lists/{list}/done", json.object().put("steps", ticks).finish())
}

// Takes ticks that are written out, such as ("lift", red).
pub fn try_ticks(list: Int, ticks: [(Str, Int)], by: TestClient = seller()) -> Reply {
  send_ticks(list, ticks.map(((action, thing)) => Tick { action, thing }), by)
}

pub fn try_report(list: Int, item: Int, problem: Str, by: TestClient = seller()) -> Reply {
  body = json.object().put("thing", item).put("problem", problem)
  by.post("/lists/{list}/problems", body.finish())
}

// ## Garages that many tests start from

pub data UsualList { id: Int, order: Int, red: Int, blue: Int, a: Int, steps: List<Tick> }

// Blue is under red, and holds the only mug, A. One order is for a mug.
pub fn usual_list() -> UsualList {
  (red, blue) = (add_box("red"), add_box("blue"))
  block(blue, "under", red)
  (a, for_mug) = (add_mug("A", blue), order("usual", [("MUG", 1)]))
  list = try_list()
  expect steps_in(list) == "lift red, open blue, fetch A"
  UsualList { id: list.int_at("id"), order: for_mug, red, blue, a, steps: ticks_in(list) }
}

// Ticks the first `count` of its three steps, which are to lift red, open blue and fetch A.
pub fn UsualList.tick_first(self, count: Size, by: TestClient = seller()) {
  expect send_ticks(@id, @steps[..count], by).status() == 200
}

// A tub holds a pen that's under a cup. Returns the tub, the cup and the pen.
pub fn pen_under_cup() -> (Int, Int, Int) {
  tub = add_box("tub")
  (cup, pen) = (add_item("CUP", tub), add_item("PEN", tub))
  block(pen, "under", cup)
  (tub, cup, pen)
}

// ## The database

// Writes to the database directly, as no route would.
pub fn write_sql(statement: Sql) {
  with db.Pool = db.new_pool(), db.Db = test_db.of_scene() {
    db.transaction(tx => tx.execute(db.unchecked(statement)))
  }
}

// Returns the name of the rule that refuses a statement, so that a slip in the statement can't pass
// for a refusal.
pub fn refuser(statement: Sql) -> Text {
  write_sql(statement) catch e {
    if e.cause is :foreign_key(name) | :constraint(name) | :duplicate(name) { return name }
    if e.code == "P0001" and e.status == 500 { return "no_loops" }  // Nothing else uses `raise`.
    return "{e}".trim_prefix("it broke the rule ")
  }

  "nothing"
}
