import keys
import server/scenarios
import ./scene {
  add_box, block, finish_list, new_list, seller, send_ticks, show_list, steps_in, try_ticks,
  usual_list, with_server,
}
import ./sketch { garage_of, position_of, steps_of, words_for }

fn closing_after(phrases: [Str], taken: Str, items: [Str] = []) -> Text {
  drawn = garage_of(phrases)
  leaving = items.map(label => position_of(drawn, label))
  words_for(drawn, steps(drawn, steps_of(drawn, taken), leaving))
}

test "a box is closed after its contents are dealt with, and before it's returned" {
  phrases = ["MUG1 in high", "towel in high", "MUG1 under towel", "HAT1 in low", "low under high"]
  taken = "lift high, open high, lift towel, fetch MUG1, open low, fetch HAT1"
  expect closing_after(phrases, taken, ["MUG1", "HAT1"])
    == "close low, return towel, close high, return high"
  expect closing_after(phrases, taken, ["HAT1"])
    == "close low, return MUG1, return towel, close high, return high"
}

test "the order follows the garage as it's recorded, even through things that weren't touched" {
  expect closing_after(["low under middle", "middle under high"], "lift low, lift high")
    == "return low, return high"
}

test "an item that was lifted and then fetched is returned once, unless it's leaving" {
  expect closing_after(["MUG1"], "lift MUG1, fetch MUG1") == "return MUG1"
  expect closing_after(["MUG1"], "lift MUG1, fetch MUG1", ["MUG1"]) == ""
}

test "a list says how to close up, which isn't ticked, until it's finished"
    with scenarios, Keys, keys.KeyChecks = scene.fake_keys() {
  with_server(() => {
    usual = usual_list()
    expect steps_in(show_list(usual.id), "close_up") == "close blue, return red"
    for tick in [("close", usual.blue), ("return", usual.red)] {
      expect scene.is_refused(try_ticks(usual.id, [tick]), "not_a_step")
    }

    usual.tick_first(1)
    block(usual.red, "behind", add_box("bike"))
    expect steps_in(show_list(usual.id), "close_up") == "close blue, return red, return bike"

    finish_list(usual.id)
    expect steps_in(show_list(usual.id), "close_up") == ""
  })
}

test "abandoning a list says how to undo what's been ticked, and nothing else"
    with scenarios, Keys, keys.KeyChecks = scene.fake_keys() {
  with_server(() => {
    usual = usual_list()
    var id = usual.id
    for (count, closing) in [(3, "return A, close blue, return red"), (1, "return red"), (0, "")] {
      expect send_ticks(id, usual.steps[..count]).status() == 200
      abandoned = seller().delete("/lists/{id}")
      expect abandoned.status() == 200 and steps_in(abandoned, "close_up") == closing
      expect seller().get("/orders/{usual.order}").text_at("status") == "waiting"
      expect show_list(id).status() == 404
      id = new_list()
    }
  })
}
