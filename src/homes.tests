import ./access { ThingId }
import ./sketch { garage_of }

fn advice(phrases: [Str], troubles: [(Str, Int)]) -> List<Text> {
  drawn = garage_of(phrases)
  found =
    suggest(drawn, troubles.map(((sku, times)) => Trouble { sku, times_buried: times, sold: 2 }))
  found.map(each => {
    home = if each.move.into is some(id) { labels(drawn, [id]) } else { "floor" }
    "{labels(drawn, each.move.things)} to {home} past {labels(drawn, each.move.lifted)}: "
      + "{each.steps_now} to {each.steps_after}"
  })
}

fn labels(drawn: Garage, ids: [ThingId]) -> Text {
  ids.map(id => drawn.spots[drawn.position(id) else panic("no such id")].thing.label).join(" ")
}

test "the easiest buried items go to a tub that's clear, up to as many as were sold" {
  phrases = [
    "MUG1 in low", "MUG2 in mid", "MUG3 in mid", "MUG4 in mid", "low under mid", "mid under top",
  ]
  expect advice(phrases, [("MUG", 3)]) == ["MUG2 MUG3 to top past top: 3 to 2"]
}

test "the worst product comes first, and the homes are shared out" {
  phrases = ["MUG1 in low", "HAT1 in low", "low under top", "PEN1 in other"]
  expect advice(phrases + ["PEN2 in top"], [("MUG", 3), ("HAT", 5)])
    == ["HAT1 to top past top: 3 to 2", "MUG1 to other past top: 3 to 2"]
}

test "nothing is suggested if the product is in reach, is sold out, or would be no easier" {
  expect advice(["MUG1 in low", "low under top", "MUG2 in bag", "bag in top"], [("MUG", 3)])
    .is_empty()
  expect advice(["low under top"], [("MUG", 3)]).is_empty()
  expect advice(["MUG1 under top"], [("MUG", 3)]).is_empty()
}

test "with no clear container, the floor is suggested" {
  expect advice(["MUG1 in tub", "tub behind BIKE1"], [("MUG", 3)])
    == ["MUG1 to floor past BIKE1: 3 to 1"]
}
