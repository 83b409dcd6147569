import keys
import tasks
import server/scenarios { Reply, kill, start }
import ./scene {
  add_box, add_item, block, blocks_of, finish_list, hire, ids_in, is_refused, new_list, order,
  pen_under_cup, seller, steps_in, try_finish, try_list, try_move, with_server,
}

with scenarios
with Keys, keys.KeyChecks = scene.fake_keys()

test "one list fetches every waiting order, and says which item is whose" {
  with_server(() => {
    (top, bottom) = (add_box("top"), add_box("bottom"))
    block(bottom, "under", top)
    _ = [add_item("MUG", top), add_item("HAT", bottom), add_item("MUG", bottom)]
    (first, second) = (order("A1", [("HAT", 1)]), order("A2", [("MUG", 1)]))

    list = try_list(hire("hal"))
    expect list.status() == 201 and steps_in(list) == "lift top, open bottom, fetch HAT, fetch MUG"
    expect list.int_at("steps.2.thing.order_id") == first
    expect list.int_at("steps.3.thing.order_id") == second
    expect ids_in(seller().get("/orders?status=listed")) == [first, second]
    expect is_refused(try_list(), "nothing_to_pick")
  })
}

test "a list's steps follow the garage when it's restacked" {
  with_server(() => {
    (tub, crate) = (add_box("tub"), add_box("crate"))
    _ = (add_item("MUG", tub), order("A1", [("MUG", 1)]))
    id = new_list()

    expect try_move([tub], crate).status() == 204
    block(crate, "behind", add_box("bike"))
    expect steps_in(seller().get("/lists/{id}")) == "lift bike, open crate, open tub, fetch MUG"
  })
}

test "an item isn't spare again until its list is over, even if its order is canceled" {
  with_server(() => {
    (mug, first) = (add_item("MUG"), order("A1", [("MUG", 1)]))
    id = new_list()
    second = order("A2", [("MUG", 1)])
    expect is_refused(try_list(), "nothing_to_pick")
    expect is_refused(seller().delete("/things/{mug}"), "set_aside")

    expect seller().delete("/lists/{id}").status() == 200
    expect ids_in(seller().get("/orders?status=waiting")) == [first, second]
    again = try_list()
    expect again.int_at("steps.0.thing.order_id") == first

    expect seller().delete("/orders/{first}").status() == 204
    expect steps_in(seller().get("/lists/{again.int_at("id")}")) == ""
    expect is_refused(try_list(), "nothing_to_pick")
    finish_list(again.int_at("id"))
    expect try_list().int_at("steps.0.thing.order_id") == second
  })
}

test "when helpers ask for a list at once, only one is sent for the item" {
  with_server(() => {
    helpers = [hire("hal"), hire("ida"), hire("jo")]
    _ = (add_item("MUG"), order("A1", [("MUG", 1)]), order("A2", [("MUG", 1)]))
    statuses = tasks.map_index(3, i => try_list(helpers[i]).status())
    expect statuses.sorted() == [201, 409, 409]
  })
}

test "a helper whose reply was lost gets the same list on a retry" {
  with_server(() => {
    hal = hire("hal").with_header("idempotency-key", "monday")
    _ = (add_item("MUG"), order("A1", [("MUG", 1)]))
    _ = simulate(only: [:lost_reply], () => try_list(hal))
    expect steps_in(try_list(hal)) == "fetch MUG"
    expect hal.get("/lists?open=true").int_at("items.size") == 1
  })
}

test "the database refuses to take an item from its order, or to give an order more or less" {
  with_server(() => {
    mugs = [add_item("MUG"), add_item("MUG"), add_item("MUG")]
    ids = [order("A1", [("MUG", 1)]), order("A2", [("MUG", 1)])]
    _ = new_list()

    expect scene.refuser("update thing set order_id = {ids.sum()} - order_id")
      == "item_keeps_its_order"
    expect scene.refuser("update thing set order_id = {ids[0]} where id = {mugs[2]}")
      == "order_gets_what_it_asked_for"
    expect scene.refuser("delete from thing where id = {mugs[0]}") == "order_gets_what_it_asked_for"
    scene.write_sql("delete from thing where id = {mugs[2]}")
  })
}

test "finishing a list removes its items for good, and closes up their stacks" {
  with_server(() => {
    (top, mug, bottom) = (add_item("HAT"), add_item("MUG"), add_item("PEN"))
    block(mug, "under", top)
    block(bottom, "under", mug)
    (hal, first) = (hire("hal"), order("A1", [("MUG", 1)]))
    id = new_list(hal)
    finish_list(id, hal)

    expect ids_in(hal.get("/things")) == [top, bottom]
      and blocks_of(top) == ["{bottom} under {top}"]
    expect hal.get("/orders/{first}").text_at("status") == "picked"
    expect steps_in(hal.get("/lists/{id}")) == "" and ids_in(hal.get("/lists?open=false")) == [id]
    expect is_refused(try_finish(id, hal), "finished")
    expect is_refused(hal.delete("/lists/{id}"), "finished")
    expect is_refused(seller().delete("/orders/{first}"), "picked")

    // A picked order no longer counts against the quota.
    _ = order("A2", [("MUG", 5_000)])
  })
}

test "a list that's finished and abandoned at once is only one or the other" {
  with_server(() => {
    (mug, first) = (add_item("MUG"), order("A1", [("MUG", 1)]))
    id = new_list()
    calls = [("POST", "/lists/{id}/finish"), ("DELETE", "/lists/{id}")]
    statuses = simulate(only: [], () => {
      tasks.map_index(2, i => seller().call(calls[i].0, calls[i].1, "").status())
    })

    outcome = (
      statuses,
      seller().get("/things/{mug}").status(),
      seller().get("/orders/{first}").text_at("status"),
    )
    expect outcome == ([200, 409], 404, "picked") or outcome == ([404, 200], 200, "waiting")
  })
}

test "a list isn't made, finished or abandoned, nor an order canceled, if it's sent a body" {
  with_server(() => {
    mugs = [add_item("MUG"), add_item("MUG")]
    ids = [order("A1", [("MUG", 1)]), order("A2", [("MUG", 1)])]
    (hal, first_only) = (hire("hal"), `{"orders": [1]}`)
    expect hal.post("/lists", first_only).status() == 400
    expect ids_in(hal.get("/orders?status=waiting")) == ids

    list = hal.post("/lists", `{}`)
    path = "/lists/{list.int_at("id")}"
    expect list.status() == 201 and ids_in(list, "orders") == ids
    expect hal.post("{path}/finish", first_only).status() == 400
    expect hal.call("DELETE", path, first_only).status() == 400
    expect seller().call("DELETE", "/orders/{ids[0]}", `{"lines": []}`).status() == 400
    expect hal.get(path).body == list.body and ids_in(hal.get("/things")) == mugs
    expect hal.post("{path}/finish", "").status() == 200
  })
}

// ## An order that's canceled while its list is open

data Trip { list: Int, tub: Int, cup: Int, pen: Int, pen_order: Int, new_cup_order: Int }

// The cup's order is canceled while the helper is out, and a new one is entered under its
// reference.
fn cancel_the_cup() -> Trip {
  (tub, cup, pen) = pen_under_cup()
  (cup_order, pen_order) = (order("A", [("CUP", 1)]), order("B", [("PEN", 1)]))
  list = try_list()
  expect steps_in(list) == "open tub, fetch CUP, fetch PEN"

  expect seller().delete("/orders/{cup_order}").status() == 204
  Trip {
    list: list.int_at("id"),
    tub,
    cup,
    pen,
    pen_order,
    new_cup_order: order("A", [("CUP", 1)]),
  }
}

test "a list holds the item of a canceled order, even after a restart" {
  with_server(() => {
    trip = cancel_the_cup()
    if each(false, true) {
      kill()
      start([])
    }

    expect is_refused(try_list(), "nothing_to_pick")
    expect scene.shortages() == ["{trip.new_cup_order} CUP 1 0"]

    (list, cup) = (seller().get("/lists/{trip.list}"), seller().get("/things/{trip.cup}"))
    expect steps_in(list) == "open tub, lift CUP, fetch PEN"
    expect list.json_at("put_back") == "[{cup.body}]"
    expect cup.json_at("order_id") == "null" and cup.int_at("held_by") == trip.list
  })
}

test "finishing tells the helper what to put back, which is then spare" {
  with_server(() => {
    trip = cancel_the_cup()
    held = seller().get("/things/{trip.cup}").body
    finished = try_finish(trip.list, hire("hal"))
    expect finished.status() == 200 and finished.body == `{"put_back":[` + held + "]}"

    cup = seller().get("/things/{trip.cup}")
    expect cup.int_at("inside") == trip.tub and cup.json_at("held_by") == "null"
    expect seller().get("/things/{trip.pen}").status() == 404
    expect seller().get("/lists/{trip.list}").json_at("put_back") == "[]"

    next = try_list()
    expect ids_in(next, "orders") == [trip.new_cup_order]
      and steps_in(next) == "open tub, fetch CUP"
  })
}

test "abandoning a list frees what it held" {
  with_server(() => {
    trip = cancel_the_cup()
    expect seller().delete("/lists/{trip.list}").status() == 200

    next = try_list()
    expect ids_in(next, "orders") == [trip.pen_order, trip.new_cup_order]
    expect steps_in(next) == "open tub, fetch CUP, fetch PEN" and next.json_at("put_back") == "[]"
  })
}

test "a held item stays held when it's moved, and can be deleted" {
  with_server(() => {
    trip = cancel_the_cup()
    expect try_move([trip.cup], none).status() == 204
    expect seller().get("/lists/{trip.list}").int_at("put_back.0.id") == trip.cup
    expect seller().delete("/things/{trip.cup}").status() == 204

    finished = try_finish(trip.list)
    expect finished.status() == 200 and finished.body == `{"put_back":[]}`
    expect seller().get("/orders/{trip.pen_order}").text_at("status") == "picked"
  })
}

test "an order that's canceled as its list is finished is either picked or put back" {
  with_server(() => {
    (mug, first) = (add_item("MUG"), order("A1", [("MUG", 1)]))
    id = new_list()
    _ = order("A2", [("MUG", 1)])
    calls = [("DELETE", "/orders/{first}"), ("POST", "/lists/{id}/finish")]
    replies = simulate(only: [], () => {
      tasks.map_index(2, i => seller().call(calls[i].0, calls[i].1, ""))
    })

    outcome = (
      replies[0].status(),
      replies[1].int_at("put_back.size"),
      seller().get("/things/{mug}").status(),
      try_list().status(),
    )
    expect outcome == (204, 1, 200, 201) or outcome == (409, 0, 404, 409)
  })
}

test "a list that's asked for as an order is canceled doesn't get that order's item" {
  with_server(() => {
    (_, first) = (add_item("MUG"), order("A1", [("MUG", 1)]))
    _ = new_list()
    _ = order("A2", [("MUG", 1)])
    calls = [("DELETE", "/orders/{first}"), ("POST", "/lists"), ("POST", "/lists")]
    statuses = simulate(only: [], () => {
      tasks.map_index(3, i => seller().call(calls[i].0, calls[i].1, "").status())
    })

    expect statuses == [204, 409, 409]
  })
}

test "a helper whose finish lost its reply is told what to put back on a retry" {
  with_server(() => {
    (trip, hal) = (cancel_the_cup(), hire("hal").with_header("idempotency-key", "monday"))
    _ = simulate(only: [:lost_reply], () => try_finish(trip.list, hal))
    expect try_finish(trip.list, hal).int_at("put_back.0.id") == trip.cup

    // A repeat never shows a thing that has since gone.
    expect seller().delete("/things/{trip.cup}").status() == 204
    expect is_refused(try_finish(trip.list, hal), "already_done")
  })
}

test "a helper whose abandoning lost its reply is told how to close up on a retry" {
  with_server(() => {
    (usual, hal) = (scene.usual_list(), hire("hal").with_header("idempotency-key", "monday"))
    usual.tick_first(3)
    _ = simulate(only: [:lost_reply], () => hal.delete("/lists/{usual.id}"))
    told = hal.delete("/lists/{usual.id}")
    expect steps_in(told, "close_up") == "return A, close blue, return red"
    expect told.json_at("close_up.0.thing") == hal.get("/things/{usual.a}").body

    expect seller().delete("/orders/{usual.order}").status() == 204
    expect hal.delete("/lists/{usual.id}").body == told.body

    // A repeat never shows a thing that has since gone.
    expect seller().delete("/things/{usual.a}").status() == 204
    expect is_refused(hal.delete("/lists/{usual.id}"), "already_done")
  })
}

test "a tick that races an abandoning is either closed up or refused" {
  with_server(() => {
    (usual, hal) = (scene.usual_list(), hire("hal"))
    replies = simulate(only: [], () => {
      tasks.map_index(2, i => {
        if i == 0 { return scene.try_ticks(usual.id, [("lift", usual.red)], hal) }
        seller().delete("/lists/{usual.id}")
      })
    })

    // A tick that's saved just before the list goes has no list to answer with.
    outcome = (replies[0].status(), steps_in(replies[1], "close_up"))
    expect outcome == (200, "return red")
      or outcome == (404, "")
      or (is_refused(replies[0], "already_done") and outcome.1 == "return red")
  })
}
