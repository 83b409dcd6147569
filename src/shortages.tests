import keys
import server/scenarios
import ./scene { add_item, is_refused, order, seller, try_list, with_server }

with scenarios
with Keys, keys.KeyChecks = scene.fake_keys()

test "an order that's short waits, and is listed once there's stock" {
  with_server(() => {
    _ = add_item("MUG")
    id = order("A1", [("MUG", 2)])
    expect is_refused(try_list(), "nothing_to_pick")
    expect seller().get("/shortages").json_at("items")
      == `[{"order_id":1,"sku":"MUG","wanted":2,"spare":1}]`

    _ = add_item("MUG")
    expect seller().get("/shortages").int_at("items.size") == 0
    expect try_list().int_at("orders.0.id") == id
  })
}
