import keys
import tasks
import server/scenarios { anonymous }
import ./scene {
  add_box, add_item, block, blocks_of, ids_in, is_refused, post_thing, seller, with_server,
}

with scenarios
with Keys, keys.KeyChecks = scene.fake_keys()

test "the seller records identical items in a bag in a tub" {
  with_server(() => {
    bag = add_box("bag", add_box("tub"))
    body = `{"kind":"stock","label":"Blue mug","sku":"MUG","inside":2,"count":3}`
    expect anonymous().post("/things", body).status() == 401

    added = seller().post("/things", body)
    expect added.status() == 201 and added.int_at("items.size") == 3
    expect added.int_at("items.2.inside") == bag and added.text_at("items.2.sku") == "MUG"
  })
}

test "only a container holds things" {
  with_server(() => {
    expect is_refused(post_thing("container", "bag", add_item("MUG")), "not_a_container")
    expect post_thing("container", "bag", 99).status() == 404
  })
}

test "stock has a sku with no space around it, and nothing else has one" {
  with_server(() => {
    expect post_thing("stock", "mug").status() == 400
    expect post_thing("stock", "mug", sku: "MUG ").status() == 400
    expect post_thing("clutter", "bicycle", sku: "BIKE").status() == 400
    expect post_thing("clutter", "bicycle").status() == 201
  })
}

test "a sku that's pasted with any kind of space doesn't make a second product" {
  with_server(() => {
    for sku in ["MUG\u{a0}", "\u{3000}MUG", "MUG\u{2009}", "MUG\n", "\u{a0}"] {
      expect post_thing("stock", "mug", sku: sku).status() == 400
      expect scene.try_order("A1", [("HAT", 1), (sku, 1)]).status() == 400
    }

    expect post_thing("stock", "mug", sku: "BLUE\u{a0}MUG").status() == 201
    expect scene.try_order("A1", [("BLUE\u{a0}MUG", 1)]).status() == 201
  })
}

test "a label has 1 to 100 characters, with no space at either end" {
  with_server(() => {
    tub = add_box("é".repeat(100))
    for label in ["", " ", "tub ", "\ttub", "é".repeat(101)[..]] {
      expect post_thing("container", label).status() == 400
      body = json.object().put("label", label).finish()
      expect seller().patch("/things/{tub}", body).status() == 400
    }
  })
}

test "things are listed by where they are, and by product" {
  with_server(() => {
    tub = add_box("tub")
    (mug, hat) = (add_item("MUG", tub), add_item("HAT"))
    expect ids_in(seller().get("/things")) == [tub, mug, hat]
    expect ids_in(seller().get("/things?inside={tub}")) == [mug]
    expect ids_in(seller().get("/things?on_floor=true")) == [tub, hat]
    expect ids_in(seller().get("/things?sku=HAT")) == [hat]
  })
}

test "a thing can be relabeled" {
  with_server(() => {
    tub = add_box("tub")
    expect seller().patch("/things/{tub}", `{"label":"red tub"}`).status() == 200
    expect seller().get("/things/{tub}").text_at("label") == "red tub"
    expect seller().patch("/things/99", `{"label":"red tub"}`).status() == 404
  })
}

test "of two additions at once, only one gets the last of the quota" {
  with_server(() => {
    scene.write_sql("""
      insert into thing (kind, label) select 'clutter', 'junk' from generate_series(2, 20000)
      """)
    replies = tasks.map_index(2, _ => post_thing("container", "tub"))
    expect replies.count(reply => reply.status() == 201) == 1
    expect replies.any(reply => is_refused(reply, "over_quota"))
  })
}

test "only an empty container can be deleted, and its stack closes up" {
  with_server(() => {
    (top, middle, bottom) = (add_box("top"), add_box("middle"), add_box("bottom"))
    block(middle, "under", top)
    block(bottom, "under", middle)
    mug = add_item("MUG", middle)
    expect is_refused(seller().delete("/things/{middle}"), "not_empty")

    for id in [mug, middle] { expect seller().delete("/things/{id}").status() == 204 }
    expect seller().delete("/things/{middle}").status() == 404
    expect blocks_of(bottom) == ["{bottom} under {top}"]
  })
}
