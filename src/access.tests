import keys
import server/access_test { Customer }
import server/request_search
import server/scenarios
import ./scene {
  add_box, add_item, block, finish_list, hire, order, seller, send_ticks, ticks_in, try_correction,
  try_list, try_move, try_report, with_server,
}

with scenarios
with Keys, keys.KeyChecks = scene.fake_keys()

// Gives each route something to work on.
fn set_up(name: Str) -> Customer {
  (helper, top, bottom) = (hire(name), add_box("top"), add_box("bottom"))
  block(bottom, "under", top)
  mugs = List.filled_by(4, _ => add_item("MUG", bottom))
  expect seller().post("/things", `{"kind":"clutter","label":"chair","count":2}`).status() == 201
  expect try_correction(add_item("CPU", top), `{"sku":"CUP","label":"cup"}`).status() == 200
  expect try_move([mugs[0]], top, [top]).status() == 204
  for day in 0..2 {
    _ = order("{name} {day}", [("MUG", 1)])
    list = try_list(helper)
    (id, steps) = (list.int_at("id"), ticks_in(list))
    expect send_ticks(id, steps[..1], helper).status() == 200
    if day == 1 {
      expect try_report(id, steps[steps.size - 1].thing, "damaged", helper).status() == 200
    }

    if day == 0 { finish_list(id, helper) }
  }

  _ = order("{name} waits", [("MUG", 1)])
  _ = order("{name} is short", [("HAT", 1)])
  Customer {
    people: [seller(), helper],
    refused: [
      (helper, "POST PUT PATCH DELETE /* except /lists/*"),
      (helper, "GET /helpers /suggestions"),
    ],
  }
}

test "a stranger can do nothing, and a helper can change nothing but lists" {
  set_time_limit(5m)
  access_test.run(with_server, set_up, [:shared("/*")])
}

test "no request breaks a rule of the database, or gets a 500" (seed: request_search.Seed) {
  set_time_limit(5m)
  request_search.run(with_server, seed, set_up, requests: 300)
}
