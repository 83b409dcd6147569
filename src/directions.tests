import keys
import server/scenarios
import ./scene { add_box, add_item, block, hire, steps_in, with_server }

with scenarios
with Keys, keys.KeyChecks = scene.fake_keys()

test "a helper asks how to reach a thing" {
  with_server(() => {
    (hal, tub) = (hire("hal"), add_box("tub"))
    mug = add_item("MUG", add_box("bag", tub))
    block(tub, "under", add_box("crate"))
    expect steps_in(hal.get("/things/{mug}/steps")) == "lift crate, open tub, open bag, fetch MUG"
    expect hal.get("/things/99/steps").status() == 404
  })
}
