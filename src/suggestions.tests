import keys
import server/scenarios { day, kill, start, wait }
import ./scene {
  add_box, add_item, block, finish_list, new_list, order, seller, steps_in, try_list, with_server,
}

with scenarios
with Keys, keys.KeyChecks = scene.fake_keys()

fn sell(reference: Str, wanted: [(Str, Int)]) {
  _ = order(reference, wanted)
  finish_list(new_list())
}

fn count_suggestions() -> Int { seller().get("/suggestions").int_at("items.size") }

// Returns the tub on top, which has hats. The one under it has mugs.
fn stack_tubs() -> Int {
  (top, bottom) = (add_box("top"), add_box("bottom"))
  block(bottom, "under", top)
  for _ in 0..9 { _ = (add_item("HAT", top), add_item("MUG", bottom)) }
  top
}

test "a product that's dug out three times gets a home, and the move can be sent as it is" {
  with_server(() => {
    top = stack_tubs()
    sell("A1", [("MUG", 2), ("HAT", 1)])
    sell("A2", [("MUG", 1), ("HAT", 1)])
    expect count_suggestions() == 0

    sell("A3", [("MUG", 1), ("HAT", 1)])
    found = seller().get("/suggestions")
    expect found.int_at("items.size") == 1 and found.text_at("items.0.sku") == "MUG"
    expect found.int_at("items.0.move.into") == top
      and found.int_at("items.0.move.things.size") == 4

    expect seller().post("/moves", found.json_at("items.0.move")).status() == 204
    expect count_suggestions() == 0
    _ = order("A4", [("MUG", 1)])
    expect steps_in(try_list()) == "open top, fetch MUG"
  })
}

test "sales that needed no digging don't count" {
  with_server(() => {
    top = stack_tubs()
    for reference in ["A1", "A2", "A3"] { sell(reference, [("HAT", 1)]) }
    block(top, "behind", add_box("crate"))
    expect count_suggestions() == 0
  })
}

// Returns a list that holds these items, since their order has been canceled.
fn hold(wanted: [(Str, Int)]) -> Int {
  canceled = order("canceled", wanted)
  id = new_list()
  expect seller().delete("/orders/{canceled}").status() == 204
  id
}

test "held items aren't suggested, and those that are put back weren't sold or buried" {
  with_server(() => {
    _ = stack_tubs()
    for reference in ["A1", "A2"] { sell(reference, [("MUG", 1)]) }
    finish_list(hold([("MUG", 2)]))
    expect count_suggestions() == 0

    sell("A3", [("MUG", 1)])
    found = seller().get("/suggestions")
    expect found.int_at("items.0.times_buried") == 3
      and found.int_at("items.0.move.things.size") == 3

    _ = hold([("MUG", 6)])
    expect count_suggestions() == 0
  })
}

test "marked items aren't suggested" {
  with_server(() => {
    _ = stack_tubs()
    for reference in ["A1", "A2", "A3"] { sell(reference, [("MUG", 1)]) }
    _ = order("A4", [("MUG", 1)])
    var list = try_list()
    for _ in 0..3 {
      list = scene.try_report(list.int_at("id"), list.int_at("steps.2.thing.id"), "damaged")
    }

    expect scene.send_ticks(list.int_at("id"), scene.ticks_in(list)).status() == 200
    finish_list(list.int_at("id"))
    expect seller().get("/suggestions").int_at("items.0.move.things.size") == 2
  })
}

test "sales and digging stay with the sku that was sold, when an item is corrected" {
  with_server(() => {
    (red, blue) = (add_box("red"), add_box("blue"))
    block(blue, "under", red)
    for _ in 0..4 { _ = add_item("MUG", blue) }
    for reference in ["A1", "A2", "A3"] { sell(reference, [("MUG", 1)]) }
    (found, last) =
      (seller().get("/suggestions"), seller().get("/things?sku=MUG").int_at("items.0.id"))
    expect scene.rows_in(found, ["sku", "times_buried"]) == ["MUG 3"]

    expect scene.try_correction(last, `{"sku":"CUP"}`).status() == 200
    expect count_suggestions() == 0
    expect scene.rows_in(seller().get("/orders?status=picked"), ["lines.0.sku"])
      == ["MUG", "MUG", "MUG"]

    expect scene.try_correction(last, `{"sku":"MUG"}`).status() == 200
    expect seller().get("/suggestions").body == found.body
  })
}

test "digging is forgotten after 30 days" {
  with_server(() => {
    _ = stack_tubs()
    for reference in ["A1", "A2", "A3"] { sell(reference, [("MUG", 1)]) }

    // Time passes quickest while the server is off.
    for (pause, expected) in [(day * 30 - 1h, 1), (2h, 0)] {
      kill()
      wait(pause)
      start([])
      expect count_suggestions() == expected
    }
  })
}
