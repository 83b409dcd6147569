import keys
import tasks
import server/scenarios { kill, start }
import ./scene {
  add_box, add_item, block, finish_list, hire, is_refused, new_list, order, pen_under_cup, seller,
  send_ticks, show_list, steps_in, try_move, try_ticks, usual_list, with_server,
}

with scenarios
with Keys, keys.KeyChecks = scene.fake_keys()

test "a helper ticks steps off, and finds their place again after a restart" {
  with_server(() => {
    (usual, hal) = (usual_list(), hire("hal"))
    expect steps_in(show_list(usual.id), "done") == ""
    expect is_refused(try_ticks(usual.id, [("open", usual.blue)]), "blocked")
    expect is_refused(try_ticks(usual.id, [("lift", usual.red), ("open", usual.red)]), "not_a_step")
    expect steps_in(show_list(usual.id), "done") == ""

    list = send_ticks(usual.id, usual.steps[..2], hal)
    expect list.status() == 200 and steps_in(list, "done") == "lift red, open blue"
    expect steps_in(list) == "fetch A" and steps_in(list, "close_up") == "close blue, return red"
    expect send_ticks(usual.id, usual.steps[..2], hal).body == list.body

    kill()
    start([])
    expect show_list(usual.id).body == list.body
    expect steps_in(hal.get("/things/{usual.a}/steps")) == "lift red, open blue, fetch A"
  })
}

test "the first tick that's refused decides the code, and no ticks change nothing" {
  with_server(() => {
    usual = usual_list()
    expect is_refused(try_ticks(usual.id, [("lift", usual.red), ("lift", 99)]), "not_a_step")
    expect is_refused(try_ticks(usual.id, [("lift", 99), ("open", usual.blue)]), "not_a_step")
    expect is_refused(try_ticks(usual.id, [("open", usual.blue), ("lift", 99)]), "blocked")
    expect try_ticks(usual.id, [("kick", usual.red)]).status() == 400
    expect try_ticks(99, []).status() == 404

    list = try_ticks(usual.id, [])
    expect list.status() == 200 and steps_in(list, "done") == ""
  })
}

test "a list that's over keeps no ticks, and takes none" {
  with_server(() => {
    usual = usual_list()
    usual.tick_first(1)
    expect seller().delete("/lists/{usual.id}").status() == 200

    id = new_list()
    expect steps_in(try_ticks(id, [("lift", usual.red)])) == "open blue, fetch A"
    finish_list(id)
    expect steps_in(show_list(id), "done") == ""
    expect is_refused(try_ticks(id, [("lift", usual.red)]), "finished")
  })
}

test "a thing that's deleted, or sold by another list, drops out of what's done" {
  with_server(() => {
    (mug, hat, lid) = (add_item("MUG"), add_item("HAT"), add_box("lid"))
    block(mug, "under", hat)
    block(hat, "under", lid)
    ids = ["MUG", "HAT"].map(sku => {
      _ = order(sku, [(sku, 1)])
      new_list()
    })

    expect try_ticks(ids[0], [("lift", lid), ("lift", hat)]).status() == 200
    expect steps_in(show_list(ids[1])) == "lift lid, fetch HAT"
    finish_list(ids[1])
    expect steps_in(show_list(ids[0]), "done") == "lift lid"
    expect seller().delete("/things/{lid}").status() == 204
    expect steps_in(show_list(ids[0]), "done") == "" and steps_in(show_list(ids[0])) == "fetch MUG"
  })
}

test "a lifted thing that's moved, and then put back in the way, has to be lifted again" {
  with_server(() => {
    usual = usual_list()
    usual.tick_first(2)
    expect try_move([usual.red], none).status() == 204
    moved = show_list(usual.id)
    expect steps_in(moved, "done") == "open blue" and steps_in(moved) == "fetch A"
    expect steps_in(moved, "close_up") == "close blue"

    block(usual.blue, "under", usual.red)
    expect steps_in(show_list(usual.id)) == "lift red, fetch A"
    expect steps_in(show_list(usual.id), "close_up") == "close blue, return red"
    expect is_refused(try_ticks(usual.id, [("fetch", usual.a)]), "blocked")
    expect steps_in(try_ticks(usual.id, [("lift", usual.red)]), "done") == "open blue, lift red"
  })
}

test "a move strikes the lifts of what it carries, and no opens or fetches" {
  with_server(() => {
    usual = usual_list()
    towel = add_box("towel", usual.blue)
    block(usual.a, "under", towel)
    ticks = [("lift", usual.red), ("open", usual.blue), ("lift", towel), ("fetch", usual.a)]
    expect try_ticks(usual.id, ticks).status() == 200

    expect is_refused(try_move([usual.blue], none), "blocked")
    expect show_list(usual.id).int_at("done.size") == 4
    expect try_move([usual.blue], none, [usual.red]).status() == 204
    expect steps_in(show_list(usual.id), "done") == "lift red, open blue, fetch A"
  })
}

test "a fetched item that's put back in the way has to be lifted" {
  with_server(() => {
    (tub, cup, pen) = pen_under_cup()
    (for_cup, _) = (order("cup", [("CUP", 1)]), order("pen", [("PEN", 1)]))
    id = new_list()
    expect try_ticks(id, [("open", tub), ("fetch", cup)]).status() == 200
    expect seller().delete("/orders/{for_cup}").status() == 204

    // Recording the block is enough, with no move.
    if each(true, false) {
      expect try_move([cup], tub).status() == 204
      expect steps_in(show_list(id), "done") == "open tub"
    }

    block(pen, "under", cup)
    list = show_list(id)
    expect steps_in(list) == "lift CUP, fetch PEN"
    expect steps_in(list, "close_up") == "return CUP, close tub"
    expect list.int_at("put_back.size") == 1 and list.int_at("put_back.0.id") == cup
    expect is_refused(try_ticks(id, [("fetch", pen)]), "blocked")
  })
}

test "a fetched item has to be fetched again if it's moved, but not if it's only carried" {
  with_server(() => {
    (tub, shelf) = (add_box("tub"), add_box("shelf"))
    (mug, _) = (add_item("MUG", tub), order("mug", [("MUG", 1)]))
    id = new_list()
    expect try_ticks(id, [("open", tub), ("fetch", mug)]).status() == 200

    // It's carried even if the move names it too.
    expect try_move([tub, mug][..each(1, 2)], shelf).status() == 204
    expect steps_in(show_list(id), "done") == "open tub, fetch MUG"

    expect try_move([mug], none).status() == 204
    expect steps_in(show_list(id), "done") == "open tub" and steps_in(show_list(id)) == "fetch MUG"
  })
}

test "a fetched item stays fetched when it's recorded under something" {
  with_server(() => {
    tub = add_box("tub")
    (mug, _) = (add_item("MUG", tub), order("mug", [("MUG", 1)]))
    id = new_list()
    expect try_ticks(id, [("open", tub), ("fetch", mug)]).status() == 200

    block(mug, "under", scene.add_clutter("towel", tub))
    list = show_list(id)
    expect steps_in(list, "done") == "open tub, fetch MUG" and steps_in(list) == ""
    expect steps_in(list, "close_up") == "close tub"
  })
}

test "recording a block again strikes its blocker's lift from every list" {
  with_server(() => {
    usual = usual_list()
    _ = (add_item("HAT", usual.blue), order("hat", [("HAT", 1)]))
    ids = [usual.id, new_list()]
    for id in ids { expect try_ticks(id, [("lift", usual.red)]).status() == 200 }

    expect is_refused(scene.try_block(usual.a, "under", usual.red), "not_neighbors")
    block(usual.red, "behind", add_box("bike"))
    for id in ids { expect steps_in(show_list(id), "done") == "lift red" }

    block(usual.blue, "under", usual.red)
    for id in ids { expect steps_in(show_list(id), "done") == "" }
  })
}

test "when helpers tick the same steps at once, each is saved once" {
  with_server(() => {
    (usual, helpers) = (usual_list(), [hire("hal"), hire("ida"), hire("jo")])
    statuses = simulate(only: [], () => {
      tasks.map_index(3, i => send_ticks(usual.id, usual.steps[..i + 1], helpers[i]).status())
    })

    expect statuses == [200, 200, 200]
    expect steps_in(show_list(usual.id), "done") == "lift red, open blue, fetch A"
  })
}
