import keys
import tasks
import server/scenarios { Reply, kill, start }
import ./scene {
  UsualList, add_box, add_clutter, add_item, add_mug, block, blocks_of, finish_list, hire, ids_in,
  is_refused, new_list, order, pen_under_cup, seller, shortages, show_list, steps_in, try_finish,
  try_list, try_report, try_ticks, usual_list, with_server,
}

with scenarios
with Keys, keys.KeyChecks = scene.fake_keys()

// Mug B is in a tub that's alone on the floor. Mug C, which is returned, is beside A.
fn add_spares(usual: UsualList) -> Int {
  _ = add_mug("B", add_box("green"))
  add_mug("C", usual.blue)
}

test "a damaged mug's order gets the spare that leaves the fewest steps" {
  with_server(() => {
    (usual, hal, has_ticked) = (usual_list(), hire("hal"), each(true, false))
    _ = add_spares(usual)
    if has_ticked { usual.tick_first(2, hal) }

    list = try_report(usual.id, usual.a, "damaged", hal)
    expect list.status() == 200 and list.body == show_list(usual.id).body
    expect steps_in(list) == if has_ticked { "fetch C" } else { "open green, fetch B" }
    expect ids_in(list, "put_back") == [usual.a] and list.text_at("put_back.0.problem") == "damaged"
    expect list.json_at("put_back.0.order_id") == "null"
      and list.int_at("put_back.0.held_by") == usual.id
    expect is_refused(try_report(usual.id, usual.a, "damaged", hal), "not_on_list")
  })
}

test "a marked mug isn't spare, even after its list is over, until the seller clears it" {
  with_server(() => {
    (usual, hal) = (usual_list(), hire("hal"))
    c = add_spares(usual)
    usual.tick_first(2, hal)
    expect try_report(usual.id, usual.a, "damaged", hal).status() == 200
    expect try_ticks(usual.id, [("fetch", c)], hal).status() == 200

    finished = try_finish(usual.id, hal)
    expect finished.status() == 200 and ids_in(finished, "put_back") == [usual.a]
    expect hal.get("/things/{c}").status() == 404
    for field in ["done", "steps", "close_up"] { expect steps_in(show_list(usual.id), field) == "" }
    expect is_refused(try_ticks(usual.id, [("lift", usual.red)], hal), "finished")
    expect is_refused(try_report(usual.id, usual.a, "damaged", hal), "finished")

    a = hal.get("/things/{usual.a}")
    expect a.int_at("inside") == usual.blue and a.json_at("held_by") == "null"
    expect ids_in(hal.get("/things?problem=true")) == [usual.a]
    expect ids_in(hal.get("/things?problem=false&sku=MUG")).size == 1
    two = order("two", [("MUG", 2)])
    expect shortages() == ["{two} MUG 2 1"]

    expect hal.delete("/things/{usual.a}/problem").status() == 403
    expect hal.delete("/things/{usual.a}").status() == 403
    expect seller().delete("/things/{usual.a}/problem").status() == 204
    expect shortages() == []
  })
}

test "a damaged mug keeps its mark when it's given another sku" {
  with_server(() => {
    usual = usual_list()
    expect try_report(usual.id, usual.a, "damaged").status() == 200
    finish_list(usual.id)
    expect seller().delete("/orders/{usual.order}").status() == 204

    corrected = scene.try_correction(usual.a, `{"sku":"MUG-CHIPPED"}`)
    expect corrected.status() == 200 and corrected.text_at("problem") == "damaged"
    chipped = order("chipped", [("MUG-CHIPPED", 1)])
    expect shortages() == ["{chipped} MUG-CHIPPED 1 0"]

    expect seller().delete("/things/{usual.a}/problem").status() == 204
    expect shortages() == []
  })
}

test "a replacement goes by the skus as they've been corrected" {
  with_server(() => {
    usual = usual_list()
    (cup, mug) = (add_mug("B"), add_item("MGU", usual.blue))
    expect scene.try_correction(cup, `{"sku":"CUP"}`).status() == 200
    expect scene.try_correction(mug, `{"sku":"MUG","label":"C"}`).status() == 200
    expect steps_in(try_report(usual.id, usual.a, "missing")) == "lift red, open blue, fetch C"
  })
}

test "a missing mug that turns up is still held, and has to be put back" {
  with_server(() => {
    usual = usual_list()
    usual.tick_first(3)
    list = try_report(usual.id, usual.a, "missing")
    expect ids_in(list, "put_back") == [] and steps_in(list, "close_up") == "close blue, return red"

    for _ in 0..2 {
      expect seller().delete("/things/{usual.a}/problem").status() == 204
    }

    expect seller().delete("/things/99/problem").status() == 404
    found = show_list(usual.id)
    expect ids_in(found, "put_back") == [usual.a] and found.json_at("put_back.0.problem") == "null"
    expect steps_in(found, "close_up") == "return A, close blue, return red"
    expect shortages() == ["{usual.order} MUG 1 0"]
  })
}

test "a missing mug that turns up has to have its blocks recorded again" {
  with_server(() => {
    tub = add_box("tub")
    (mug, towel) = (add_mug("mug", tub), add_clutter("towel", tub))
    block(mug, "under", towel)
    (_, first) = (order("A1", [("MUG", 1)]), new_list())
    expect try_report(first, mug, "missing").status() == 200
    finish_list(first)
    expect seller().delete("/things/{mug}/problem").status() == 204

    next = new_list()
    expect steps_in(show_list(next)) == "open tub, fetch mug"
    block(mug, "under", towel)
    expect steps_in(show_list(next)) == "open tub, lift towel, fetch mug"
  })
}

test "an order with no spare goes back to waiting, and keeps its turn" {
  with_server(() => {
    tub = add_box("tub")
    (cup, pen) = (add_item("CUP", tub), add_item("PEN", tub))
    x = order("X", [("CUP", 1), ("PEN", 1)])
    id = new_list()
    expect try_ticks(id, [("open", tub), ("fetch", cup)]).status() == 200

    list = try_report(id, pen, "missing")
    expect ids_in(seller().get("/orders?status=waiting")) == [x]
    expect list.json_at("orders") == "[]" and steps_in(list) == ""
    expect ids_in(list, "put_back") == [cup]
      and steps_in(list, "close_up") == "return CUP, close tub"
    expect shortages() == ["{x} CUP 1 0", "{x} PEN 1 0"]

    expect ids_in(try_finish(id), "put_back") == [cup]
    _ = order("Y", [("CUP", 1), ("PEN", 1)])
    new_pen = add_item("PEN")
    next = try_list()
    expect next.int_at("orders.size") == 1 and next.int_at("orders.0.id") == x
    expect seller().get("/things/{new_pen}").int_at("order_id") == x
  })
}

test "a missing item leaves its stack, and a damaged one stays in the way" {
  with_server(() => {
    (tub, cup, pen) = pen_under_cup()
    towel = add_clutter("towel", tub)
    block(cup, "under", towel)
    _ = (order("cup", [("CUP", 1)]), order("pen", [("PEN", 1)]))
    made = try_list()
    expect steps_in(made) == "open tub, lift towel, fetch CUP, fetch PEN"

    problem = each("missing", "damaged")
    list = try_report(made.int_at("id"), cup, problem)
    expect seller().get("/things/{cup}").int_at("inside") == tub
    if problem == "missing" {
      expect blocks_of(cup) == [] and blocks_of(pen) == ["{pen} under {towel}"]
      expect steps_in(list) == "open tub, lift towel, fetch PEN"
      expect steps_in(list, "close_up") == "return towel, close tub"
    } else {
      expect steps_in(list) == "open tub, lift towel, lift CUP, fetch PEN"
      expect steps_in(list, "close_up") == "return CUP, return towel, close tub"
    }
  })
}

test "a lifted cup is still returned after another list's helper reports it missing" {
  with_server(() => {
    (tub, cup, _) = pen_under_cup()
    _ = order("pen", [("PEN", 1)])
    first = new_list()
    expect try_ticks(first, [("open", tub), ("lift", cup)]).status() == 200

    _ = order("cup", [("CUP", 1)])
    second = new_list()
    expect try_ticks(second, [("open", tub)]).status() == 200
    reported = try_report(second, cup, "missing")
    expect steps_in(reported, "close_up") == "close tub" and ids_in(reported, "put_back") == []
    expect steps_in(show_list(first)) == "fetch PEN"
    expect steps_in(show_list(first), "close_up") == "return CUP, close tub"
    expect steps_in(seller().delete("/lists/{first}"), "close_up") == "return CUP, close tub"
  })
}

test "a missing cup that's recorded in the way is lifted and returned" {
  with_server(() => {
    tub = add_box("tub")
    (pen, cup, for_cup) = (add_item("PEN", tub), add_item("CUP", tub), order("cup", [("CUP", 1)]))
    id = new_list()
    expect try_ticks(id, [("open", tub), ("fetch", cup)]).status() == 200
    expect try_report(id, cup, "missing").status() == 200

    // It was only fetched, so it stays out.
    expect steps_in(seller().delete("/lists/{id}"), "close_up") == "close tub"
    expect seller().delete("/orders/{for_cup}").status() == 204

    block(pen, "under", cup)
    _ = order("pen", [("PEN", 1)])
    list = try_list()
    expect steps_in(list) == "open tub, lift CUP, fetch PEN"
    expect steps_in(list, "close_up") == "return CUP, close tub"
  })
}

test "a mug that was lifted takes the place of one that was fetched" {
  with_server(() => {
    usual = usual_list()
    b = add_mug("B", usual.blue)
    block(usual.a, "under", b)
    ticks = [("lift", usual.red), ("open", usual.blue), ("lift", b), ("fetch", usual.a)]
    expect steps_in(try_ticks(usual.id, ticks), "close_up") == "return B, close blue, return red"

    list = try_report(usual.id, usual.a, "damaged")
    expect steps_in(list) == "fetch B"
    expect steps_in(list, "close_up") == "return A, close blue, return red"

    expect try_ticks(usual.id, [("fetch", b)]).status() == 200
    expect seller().delete("/orders/{usual.order}").status() == 204
    expect steps_in(show_list(usual.id), "close_up") == "return A, return B, close blue, return red"
  })
}

test "abandoning returns both a damaged mug and its replacement" {
  with_server(() => {
    (usual, green) = (usual_list(), add_box("green"))
    b = add_mug("B", green)
    usual.tick_first(3)
    expect try_report(usual.id, usual.a, "damaged").status() == 200
    expect try_ticks(usual.id, [("open", green), ("fetch", b)]).status() == 200

    told = seller().delete("/lists/{usual.id}")
    expect steps_in(told, "close_up") == "return B, close green, return A, close blue, return red"
    expect told.text_at("close_up.2.thing.problem") == "damaged"
    for i in 0..5 {
      expect told.json_at("close_up.{i}.thing.order_id") == "null"
      expect told.json_at("close_up.{i}.thing.held_by") == "null"
    }

    expect steps_in(try_list()) == "open green, fetch B"
  })
}

test "a spare goes to the order that was reported, ahead of an older one that's waiting" {
  with_server(() => {
    (older, a) = (order("older", [("MUG", 1), ("HAT", 1)]), add_mug("A"))
    newer = order("newer", [("MUG", 1)])
    id = new_list()
    _ = (add_mug("B"), add_item("HAT"))
    expect try_report(id, a, "missing").int_at("steps.0.thing.order_id") == newer
    expect shortages() == ["{older} MUG 1 0"]
  })
}

test "when two lists report at once, only one gets the last spare" {
  with_server(() => {
    mugs = ["A", "B", "C"].map(label => add_mug(label))
    ids = ["first", "second"].map(reference => {
      _ = order(reference, [("MUG", 1)])
      new_list()
    })

    expect try_report(ids[0], mugs[0], "lost").status() == 400
    expect try_report(99, mugs[0], "damaged").status() == 404
    for other in [mugs[1], mugs[2], 99] {
      expect is_refused(try_report(ids[0], other, "damaged"), "not_on_list")
    }

    statuses = simulate(only: [], () => {
      tasks.map_index(2, i => try_report(ids[i], mugs[i], "damaged").status())
    })

    expect statuses == [200, 200] and ids_in(seller().get("/orders?status=waiting")).size == 1
    expect ids_in(seller().get("/orders?status=listed"))
      == [seller().get("/things/{mugs[2]}").int_at("order_id")]
  })
}

test "a helper whose report lost its reply gets the list on a retry" {
  with_server(() => {
    (usual, hal) = (usual_list(), hire("hal").with_header("idempotency-key", "monday"))
    _ = add_spares(usual)
    _ = simulate(only: [:lost_reply], () => try_report(usual.id, usual.a, "damaged", hal))
    expect steps_in(try_report(usual.id, usual.a, "damaged", hal)) == "open green, fetch B"
  })
}

// ## Finishing a list that has a replacement

test "a replacement isn't sold until its fetch is ticked, even after a restart" {
  with_server(() => {
    (usual, hal, green) = (usual_list(), hire("hal"), add_box("green"))
    b = add_mug("B", green)
    usual.tick_first(3, hal)
    list = try_report(usual.id, usual.a, "damaged")
    expect is_refused(try_finish(usual.id, hal), "not_fetched")

    kill()
    start([])
    expect is_refused(try_finish(usual.id, hal), "not_fetched")
    expect show_list(usual.id).body == list.body and list.json_at("finished_at") == "null"
    expect hal.get("/orders/{usual.order}").text_at("status") == "listed"
    expect hal.get("/things/{b}").int_at("inside") == green

    expect try_ticks(usual.id, [("open", green)], hal).status() == 200
    expect is_refused(try_finish(usual.id, hal), "not_fetched")
    expect try_ticks(usual.id, [("fetch", b)], hal).status() == 200
    finished = try_finish(usual.id, hal)
    expect finished.status() == 200 and ids_in(finished, "put_back") == [usual.a]
    expect hal.get("/things/{b}").status() == 404
    expect hal.get("/orders/{usual.order}").text_at("status") == "picked"
  })
}

test "a replacement holds up a list with no ticks, until its order is canceled" {
  with_server(() => {
    (a, hat, hal) = (add_mug("A"), add_item("HAT"), hire("hal"))
    (for_mug, _) = (order("1", [("MUG", 1)]), order("2", [("HAT", 1)]))
    id = new_list(hal)
    b = add_mug("B")
    expect try_report(id, a, "damaged", hal).status() == 200
    expect is_refused(try_finish(id, hal), "not_fetched")

    expect seller().delete("/orders/{for_mug}").status() == 204
    finished = try_finish(id, hal)
    expect finished.status() == 200 and ids_in(finished, "put_back") == [a, b]
    expect hal.get("/things/{hat}").status() == 404
  })
}

test "an order with two replacements isn't sold until both are ticked" {
  with_server(() => {
    (a, b) = (add_mug("A"), add_mug("B"))
    (_, id) = (order("A1", [("MUG", 2)]), new_list())
    (c, d) = (add_mug("C"), add_mug("D"))
    expect try_report(id, a, "missing").status() == 200
    expect steps_in(try_report(id, b, "damaged")) == "fetch C, fetch D"

    expect try_ticks(id, [("fetch", c)]).status() == 200
    expect is_refused(try_finish(id), "not_fetched")
    expect try_ticks(id, [("fetch", d)]).status() == 200
    finished = try_finish(id)
    expect finished.status() == 200 and ids_in(finished, "put_back") == [b]
    expect ids_in(seller().get("/things")) == [a, b]
  })
}

test "a fetched replacement that the seller moves has to be fetched again" {
  with_server(() => {
    (usual, b) = (usual_list(), add_mug("B"))
    expect try_report(usual.id, usual.a, "damaged").status() == 200
    expect try_ticks(usual.id, [("fetch", b)]).status() == 200
    expect scene.try_move([b], usual.red).status() == 204
    expect is_refused(try_finish(usual.id), "not_fetched")
    expect steps_in(show_list(usual.id)) == "open red, fetch B"
  })
}

test "a replacement that was let go needs no tick on a later list" {
  with_server(() => {
    (usual, b) = (usual_list(), add_mug("B"))
    expect steps_in(try_report(usual.id, usual.a, "missing")) == "fetch B"
    if each(false, true) {
      expect seller().delete("/lists/{usual.id}").status() == 200
    } else {
      expect seller().delete("/orders/{usual.order}").status() == 204
      finish_list(usual.id)
      _ = order("again", [("MUG", 1)])
    }

    id = new_list()
    finish_list(id)
    expect seller().get("/things/{b}").status() == 404
  })
}

test "a report that races a finish never has its replacement sold" {
  with_server(() => {
    (usual, b, hal) = (usual_list(), add_mug("B"), hire("hal"))
    replies = simulate(only: [], () => {
      tasks.map_index(2, i => {
        if i == 0 { return try_report(usual.id, usual.a, "damaged") }
        try_finish(usual.id, hal)
      })
    })

    expect (replies[0].status() == 200 and is_refused(replies[1], "not_fetched"))
      or (is_refused(replies[0], "finished") and replies[1].status() == 200)
    expect hal.get("/things/{b}").status() == 200
  })
}
