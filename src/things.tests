import keys
import tasks
import server/scenarios { anonymous, kill, start }
import ./scene {
  add_box, add_clutter, add_item, block, blocks_of, hire, ids_in, is_refused, order, post_thing,
  rows_in, seller, shortages, show_list, steps_in, try_correction, try_finish, try_list, usual_list,
  with_server,
}

with scenarios
with Keys, keys.KeyChecks = scene.fake_keys()

test "the seller records identical items in a bag in a tub" {
  with_server(() => {
    bag = add_box("bag", add_box("tub"))
    body = `{"kind":"stock","label":"Blue mug","sku":"MUG","inside":2,"count":3}`
    expect anonymous().post("/things", body).status() == 401

    added = seller().post("/things", body)
    expect added.status() == 201 and added.int_at("items.size") == 3
    expect added.int_at("items.2.inside") == bag and added.text_at("items.2.sku") == "MUG"
  })
}

test "only a container holds things" {
  with_server(() => {
    expect is_refused(post_thing("container", "bag", add_item("MUG")), "not_a_container")
    expect post_thing("container", "bag", 99).status() == 404
  })
}

test "stock has a sku with no space around it, and nothing else has one" {
  with_server(() => {
    expect post_thing("stock", "mug").status() == 400
    expect post_thing("stock", "mug", sku: "MUG ").status() == 400
    expect post_thing("clutter", "bicycle", sku: "BIKE").status() == 400
    expect post_thing("clutter", "bicycle").status() == 201
  })
}

test "a sku that's pasted with any kind of space doesn't make a second product" {
  with_server(() => {
    for sku in ["MUG\u{a0}", "\u{3000}MUG", "MUG\u{2009}", "MUG\n", "\u{a0}"] {
      expect post_thing("stock", "mug", sku: sku).status() == 400
      expect scene.try_order("A1", [("HAT", 1), (sku, 1)]).status() == 400
    }

    expect post_thing("stock", "mug", sku: "BLUE\u{a0}MUG").status() == 201
    expect scene.try_order("A1", [("BLUE\u{a0}MUG", 1)]).status() == 201
  })
}

test "a label has 1 to 100 characters, with no space at either end" {
  with_server(() => {
    tub = add_box("é".repeat(100))
    for label in ["", " ", "tub ", "\ttub", "é".repeat(101)[..]] {
      expect post_thing("container", label).status() == 400
      body = json.object().put("label", label).finish()
      expect seller().patch("/things/{tub}", body).status() == 400
    }
  })
}

test "things are listed by where they are, and by product" {
  with_server(() => {
    tub = add_box("tub")
    (mug, hat) = (add_item("MUG", tub), add_item("HAT"))
    expect ids_in(seller().get("/things")) == [tub, mug, hat]
    expect ids_in(seller().get("/things?inside={tub}")) == [mug]
    expect ids_in(seller().get("/things?on_floor=true")) == [tub, hat]
    expect ids_in(seller().get("/things?sku=HAT")) == [hat]
  })
}

test "the last page has no `next`, and an empty or unknown filter is ignored" {
  with_server(() => {
    (tub, mug, hat) = (add_box("tub"), add_item("MUG"), add_item("HAT"))
    first = seller().get("/things?limit=2")
    last = seller().get("/things?limit=2&after={first.text_at("next")}")
    expect ids_in(first) == [tub, mug]
    expect ids_in(last) == [hat] and not last.body.contains(`"next"`)
    for query in ["sku=", "skus=MUG"] {
      expect ids_in(seller().get("/things?{query}")) == [tub, mug, hat]
    }
  })
}

test "a repeat under a key adds nothing, and the key can't be used for another request" {
  with_server(() => {
    keyed = seller().with_header("idempotency-key", "monday")
    tub = `{"kind":"container","label":"tub"}`
    (first, again) = (keyed.post("/things", tub), keyed.post("/things", tub))
    expect first.status() == 201 and again.status() == 201 and again.body == first.body
    expect is_refused(keyed.post("/things", `{"kind":"container","label":"bag"}`), "key_reused")
    expect rows_in(seller().get("/things"), ["label"]) == ["tub"]
  })
}

test "a thing can be relabeled" {
  with_server(() => {
    tub = add_box("tub")
    expect seller().patch("/things/{tub}", `{"label":"red tub"}`).status() == 200
    expect seller().get("/things/{tub}").text_at("label") == "red tub"
    expect seller().patch("/things/99", `{"label":"red tub"}`).status() == 404
  })
}

test "a mistyped sku is corrected where the item lies, and its order can then be filled" {
  with_server(() => {
    (red, blue) = (add_box("red"), add_box("blue"))
    a = post_thing("stock", "A", blue, "MGU").int_at("items.0.id")
    towel = add_clutter("towel", blue)
    block(blue, "under", red)
    block(a, "under", towel)
    for_mug = order("A1", [("MUG", 1)])
    expect shortages() == ["{for_mug} MUG 1 0"]

    before = seller().get("/things/{a}").body
    corrected = try_correction(a, `{"sku":"MUG"}`)
    expect corrected.status() == 200 and corrected.body == before.replace("MGU", "MUG")
    expect blocks_of(a) == ["{a} under {towel}"]
    expect shortages() == [] and ids_in(seller().get("/things?sku=MGU")) == []
    expect steps_in(try_list()) == "lift red, open blue, lift towel, fetch A"
  })
}

test "one of three mugs that were added together turns out to be a cup" {
  with_server(() => {
    body = `{"kind":"stock","label":"mug","sku":"MUG","count":3}`
    ids = ids_in(seller().post("/things", body))
    for _ in 0..2 {
      expect try_correction(ids[1], `{"sku":"CUP","label":"cup"}`).status() == 200
    }

    expect rows_in(seller().get("/things?sku=CUP"), ["id", "label"]) == ["{ids[1]} cup"]
    three = order("A1", [("MUG", 3)])
    expect try_correction(ids[1], `{"label":"tea cup"}`).text_at("sku") == "CUP"

    for has_restarted in [false, true] {
      if has_restarted {
        kill()
        start([])
      }

      expect rows_in(seller().get("/things?sku=MUG"), ["id", "label"])
        == ["{ids[0]} mug", "{ids[2]} mug"]
      expect rows_in(seller().get("/things?sku=CUP"), ["id", "label"]) == ["{ids[1]} tea cup"]
      expect shortages() == ["{three} MUG 3 2"]
    }
  })
}

test "a correction that's refused changes nothing, not even the label" {
  with_server(() => {
    tub = add_box("tub")
    (mug, towel) = (scene.add_mug("mug", tub), add_clutter("towel"))
    before = seller().get("/things").body
    for id in [tub, towel] {
      expect try_correction(id, `{"label":"box","sku":"BOX"}`).status() == 400
    }

    bodies: List<Text> = [
      `{}`,
      `{"sku":""}`,
      `{"sku":"CUP","label":null}`,
      `{"sku":null,"label":"cup"}`,
      `{"sku":"CUP ","label":"cup"}`,
      `{"sku":"CUP\u00a0","label":"cup"}`,
      `{"sku":"C\u0000P","label":"cup"}`,
      `{"sku":"CUP","label":"cup "}`,
      `{"sku":"CUP","inside":null}`,
      json.object().put("sku", "é".repeat(65)).finish(),
    ]
    for body in bodies { expect try_correction(mug, body).status() == 400 }
    expect hire("hal").patch("/things/{mug}", `{"sku":"CUP"}`).status() == 403
    expect try_correction(99, `{"sku":"CUP"}`).status() == 404
    expect seller().get("/things").body == before

    longest = "é".repeat(64)
    expect try_correction(mug, json.object().put("sku", longest).finish()).text_at("sku") == longest
  })
}

test "an item keeps its sku while it's set aside, even if its order wants the other product too" {
  with_server(() => {
    (mug, _, _) = (add_item("MUG"), add_item("MUG"), add_item("CUP"))
    _ = order("A1", [("MUG", 1), ("CUP", 1)])
    list = try_list()
    for body in [`{"sku":"CUP","label":"cup"}`, `{"sku":"HAT","label":"hat"}`] {
      expect is_refused(try_correction(mug, body), "set_aside")
    }

    expect show_list(list.int_at("id")).body == list.body
    for body in [`{"sku":"MUG"}`, `{"label":"jug"}`, `{"sku":"MUG","label":"big mug"}`] {
      expect try_correction(mug, body).status() == 200
    }

    expect seller().delete("/lists/{list.int_at("id")}").status() == 200
    expect try_correction(mug, `{"sku":"CUP"}`).text_at("label") == "big mug"
  })
}

test "an item that a list holds can be corrected, and isn't spare until that list is over" {
  with_server(() => {
    usual = usual_list()
    usual.tick_first(3)
    expect seller().delete("/orders/{usual.order}").status() == 204

    before = show_list(usual.id).body
    expect try_correction(usual.a, `{"sku":"CUP"}`).int_at("held_by") == usual.id
    expect show_list(usual.id).body == before.replace("MUG", "CUP")
    for_cup = order("A1", [("CUP", 1)])
    expect shortages() == ["{for_cup} CUP 1 0"]

    expect try_finish(usual.id).text_at("put_back.0.sku") == "CUP"
    expect shortages() == []
  })
}

test "an item that's corrected as a list is made is either corrected or listed, and never both" {
  with_server(() => {
    (hal, mug, _) = (hire("hal"), add_item("MUG"), order("A1", [("MUG", 1)]))
    replies = simulate(only: [], () => {
      tasks.map_index(2, i => {
        if i == 0 { try_correction(mug, `{"sku":"CUP","label":"cup"}`) } else { try_list(hal) }
      })
    })

    stored = rows_in(seller().get("/things"), ["sku", "label"])
    if replies[0].status() == 200 {
      expect is_refused(replies[1], "nothing_to_pick") and stored == ["CUP cup"]
    } else {
      expect is_refused(replies[0], "set_aside") and stored == ["MUG MUG"]
      expect steps_in(replies[1]) == "fetch MUG"
    }
  })
}

test "a sku and a label that are corrected at once are both kept" {
  with_server(() => {
    (mug, bodies) = (add_item("MUG"), [`{"sku":"CUP"}`, `{"label":"cup"}`])
    statuses =
      simulate(only: [], () => tasks.map_index(2, i => try_correction(mug, bodies[i]).status()))
    expect statuses == [200, 200]
      and rows_in(seller().get("/things"), ["sku", "label"]) == ["CUP cup"]
  })
}

test "a sku that was saved with a space can be corrected, though the label has one too" {
  with_server(() => {
    scene.write_sql(
      "insert into thing (kind, label, sku) values ('stock', ' mug', 'MUG' || chr(160))"
    )
    expect try_correction(1, `{"sku":"MUG\u00a0"}`).status() == 400
    expect try_correction(1, `{"sku":"MUG"}`).text_at("label") == " mug"
    expect ids_in(seller().get("/things?sku=MUG")) == [1]
  })
}

test "of two additions at once, only one gets the last of the quota" {
  with_server(() => {
    scene.write_sql("""
      insert into thing (kind, label) select 'clutter', 'junk' from generate_series(2, 20000)
      """)
    replies = tasks.map_index(2, _ => post_thing("container", "tub"))
    expect replies.count(reply => reply.status() == 201) == 1
    expect replies.any(reply => is_refused(reply, "over_quota"))
  })
}

test "only an empty container can be deleted, and its stack closes up" {
  with_server(() => {
    (top, middle, bottom) = (add_box("top"), add_box("middle"), add_box("bottom"))
    block(middle, "under", top)
    block(bottom, "under", middle)
    mug = add_item("MUG", middle)
    expect is_refused(seller().delete("/things/{middle}"), "not_empty")

    for id in [mug, middle] { expect seller().delete("/things/{id}").status() == 204 }
    expect seller().delete("/things/{middle}").status() == 404
    expect blocks_of(bottom) == ["{bottom} under {top}"]
  })
}
