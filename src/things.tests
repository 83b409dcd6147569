import keys
import server/scenarios { anonymous }
import ./scene { add_box, add_item, is_refused, post_thing, seller, with_server }

with scenarios
with Keys, keys.KeyChecks = scene.fake_keys()

test "the seller records identical items in a bag in a tub" {
  with_server(() => {
    bag = add_box("bag", add_box("tub"))
    body = `{"kind":"stock","label":"Blue mug","sku":"MUG","inside":2,"count":3}`
    expect anonymous().post("/things", body).status() == 401

    added = seller().post("/things", body)
    expect added.status() == 201 and added.int_at("items.size") == 3
    expect added.int_at("items.2.inside") == bag and added.text_at("items.2.sku") == "MUG"
  })
}

test "only a container holds things" {
  with_server(() => {
    expect is_refused(post_thing("container", "bag", add_item("MUG")), "not_a_container")
    expect post_thing("container", "bag", 99).status() == 404
  })
}

test "stock has a sku with no space around it, and nothing else has one" {
  with_server(() => {
    expect post_thing("stock", "mug").status() == 400
    expect post_thing("stock", "mug", sku: "MUG ").status() == 400
    expect post_thing("clutter", "bicycle", sku: "BIKE").status() == 400
    expect post_thing("clutter", "bicycle").status() == 201
  })
}
