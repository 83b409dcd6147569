import keys
import tasks
import server/scenarios { kill, start }
import ./scene {
  add_box, add_item, block, hire, is_refused, order, seller, show_list, steps_in, try_ticks,
  usual_list, with_server,
}

with scenarios
with Keys, keys.KeyChecks = scene.fake_keys()

test "a helper ticks steps off, and finds their place again after a restart" {
  with_server(() => {
    (usual, hal) = (usual_list(), hire("hal"))
    expect steps_in(show_list(usual.id), "done") == ""
    expect is_refused(try_ticks(usual.id, [("open", usual.blue)]), "blocked")
    expect is_refused(try_ticks(usual.id, [("lift", usual.red), ("open", usual.red)]), "not_a_step")
    expect steps_in(show_list(usual.id), "done") == ""

    ticks = [("lift", usual.red), ("open", usual.blue)]
    list = try_ticks(usual.id, ticks, hal)
    expect list.status() == 200 and steps_in(list, "done") == "lift red, open blue"
    expect steps_in(list) == "fetch A"
    expect try_ticks(usual.id, ticks, hal).body == list.body

    kill()
    start([])
    expect show_list(usual.id).body == list.body
    expect steps_in(hal.get("/things/{usual.a}/steps")) == "lift red, open blue, fetch A"
  })
}

test "the first tick that's refused decides the code, and no ticks change nothing" {
  with_server(() => {
    usual = usual_list()
    expect is_refused(try_ticks(usual.id, [("lift", usual.red), ("lift", 99)]), "not_a_step")
    expect is_refused(try_ticks(usual.id, [("lift", 99), ("open", usual.blue)]), "not_a_step")
    expect is_refused(try_ticks(usual.id, [("open", usual.blue), ("lift", 99)]), "blocked")
    expect try_ticks(usual.id, [("kick", usual.red)]).status() == 400
    expect try_ticks(99, []).status() == 404

    list = try_ticks(usual.id, [])
    expect list.status() == 200 and steps_in(list, "done") == ""
  })
}

test "a list that's over keeps no ticks, and takes none" {
  with_server(() => {
    usual = usual_list()
    expect try_ticks(usual.id, [("lift", usual.red)]).status() == 200
    expect seller().delete("/lists/{usual.id}").status() == 204

    id = seller().post("/lists", "").int_at("id")
    expect steps_in(try_ticks(id, [("lift", usual.red)])) == "open blue, fetch A"
    expect seller().post("/lists/{id}/finish", "").status() == 200
    expect steps_in(show_list(id), "done") == ""
    expect is_refused(try_ticks(id, [("lift", usual.red)]), "finished")
  })
}

test "a thing that's deleted, or sold by another list, drops out of what's done" {
  with_server(() => {
    (mug, hat, lid) = (add_item("MUG"), add_item("HAT"), add_box("lid"))
    block(mug, "under", hat)
    block(hat, "under", lid)
    ids = ["MUG", "HAT"].map(sku => {
      _ = order(sku, [(sku, 1)])
      seller().post("/lists", "").int_at("id")
    })

    expect try_ticks(ids[0], [("lift", lid), ("lift", hat)]).status() == 200
    expect steps_in(show_list(ids[1])) == "lift lid, fetch HAT"
    expect seller().post("/lists/{ids[1]}/finish", "").status() == 200
    expect steps_in(show_list(ids[0]), "done") == "lift lid"
    expect seller().delete("/things/{lid}").status() == 204
    expect steps_in(show_list(ids[0]), "done") == "" and steps_in(show_list(ids[0])) == "fetch MUG"
  })
}

test "when helpers tick the same steps at once, each is saved once" {
  with_server(() => {
    (usual, helpers) = (usual_list(), [hire("hal"), hire("ida"), hire("jo")])
    ticks = [("lift", usual.red), ("open", usual.blue), ("fetch", usual.a)]
    statuses = simulate(only: [], () => {
      tasks.map_index(3, i => try_ticks(usual.id, ticks[..i + 1], helpers[i]).status())
    })

    expect statuses == [200, 200, 200]
    expect steps_in(show_list(usual.id), "done") == "lift red, open blue, fetch A"
  })
}
