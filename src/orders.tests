import keys
import server/scenarios
import ./scene { hire, ids_in, is_refused, order, seller, try_list, try_order, with_server }

with scenarios
with Keys, keys.KeyChecks = scene.fake_keys()

test "the seller enters and cancels an order, and a helper can only read it" {
  with_server(() => {
    (hal, id) = (hire("hal"), order("A1", [("MUG", 2), ("HAT", 1)]))
    expect hal.get("/orders/{id}").json_at("lines")
      == `[{"sku":"HAT","quantity":1},{"sku":"MUG","quantity":2}]`
    expect ids_in(hal.get("/orders")) == [id]
    expect hal.delete("/orders/{id}").status() == 403
    expect hal.post("/orders", `{"reference":"A2","lines":[{"sku":"MUG","quantity":1}]}`).status()
      == 403

    expect seller().delete("/orders/{id}").status() == 204
    expect hal.get("/orders/{id}").status() == 404
  })
}

test "an order isn't entered twice" {
  with_server(() => {
    _ = order("A1", [("MUG", 1)])
    expect is_refused(try_order("A1", [("MUG", 1)]), "duplicate")
  })
}

test "a space at either end of a reference doesn't make a second order" {
  with_server(() => {
    id = order("Q1", [("MUG", 1)])
    for reference in ["Q1 ", " Q1", "Q1\n", "Q1\u{a0}"] {
      expect try_order(reference, [("MUG", 1)]).status() == 400
    }

    expect ids_in(seller().get("/orders")) == [id]
    expect try_order("Q 1", [("MUG", 1)]).status() == 201
  })
}

test "an order that was saved with a space in its reference is still picked" {
  with_server(() => {
    _ = (scene.add_item("MUG"), order("Q1", [("MUG", 1)]))
    scene.write_sql("update orders set reference = 'Q1 '")
    scene.write_sql("update thing set label = ' mug'")
    list = try_list()
    expect list.text_at("orders.0.reference") == "Q1 " and scene.steps_in(list) == "fetch  mug"
  })
}

test "an order that was saved with a no-break space in its sku is still picked" {
  with_server(() => {
    scene.write_sql("""
      with saved as (insert into orders (reference) values ('Q1') returning id)
      insert into order_line select id, 'MUG' || chr(160), 1 from saved
      """)
    scene.write_sql(
      "insert into thing (kind, label, sku) values ('stock', 'mug', 'MUG' || chr(160))"
    )
    list = try_list()
    expect list.text_at("orders.0.lines.0.sku") == "MUG\u{a0}"
      and scene.steps_in(list) == "fetch mug"
  })
}

test "an order asks for something, and for each product once" {
  with_server(() => {
    expect try_order("A1", []).status() == 400
    expect try_order("A1", [("MUG", 0)]).status() == 400
    expect try_order("A1", [("MUG", 1), ("MUG", 2)]).status() == 400
  })
}

test "only so many items can be on order" {
  with_server(() => {
    _ = order("A1", [("MUG", 4_999), ("HAT", 1)])
    expect is_refused(try_order("A2", [("MUG", 1)]), "over_quota")
  })
}
