import ./sketch { Drawing, Few, garage_from, garage_of, position_of, steps_of }

fn mug_for(phrases: [Str], items: [Str], done: Str) -> Text {
  drawn = garage_of(phrases)
  so_far = Progress {
    items: items.map(label => position_of(drawn, label)),
    done: steps_of(drawn, done),
  }

  drawn.spots[choose(drawn, so_far, "MUG") else return "none"].thing.label
}

test "digging that's done, or has to be done anyway, costs nothing" {
  phrases = ["MUG1 in green", "MUG2 in blue", "HAT1 in blue", "blue under red"]
  expect mug_for(phrases, [], "") == "MUG1"
  expect mug_for(phrases, [], "lift red") == "MUG1"
  expect mug_for(phrases, [], "lift red, open blue") == "MUG2"
  expect mug_for(phrases, ["HAT1"], "") == "MUG2"
  expect mug_for(["HAT1"], [], "") == "none"
}

test "a spare that has to be lifted adds no step, and one that's been lifted adds its fetch" {
  phrases = ["MUG1", "HAT1 under MUG2"]
  expect mug_for(phrases, ["HAT1"], "") == "MUG2"
  expect mug_for(phrases, ["HAT1"], "lift MUG2") == "MUG1"
}

test "a tie goes to the lowest id, and not to the first in the garage" {
  expect mug_for(["a", "b", "MUG1 in b", "MUG2 in a"], [], "") == "MUG1"
}

// What's done may be anything, since the garage can have been restacked in any way since.
test "the choice is the one that trying every spare would give" (
  drawing: Drawing,
  wanted: List<Few>,
  ticks: List<(Few, Few)>,
) {
  drawn = garage_from(drawing)
  if drawn.spots.is_empty() { return }

  place = drawn.spots.size - 1
  is_mug = drawn.spots.map(spot => spot.thing.sku == "mug")
  items = wanted.map(n => Position(place - n % drawn.spots.size)).filter(at => not is_mug[at])
  done = ticks.map(((action, n)) => {
    Step { action: dig.Action.all[action % 3], at: 2 * n % drawn.spots.size }
  })

  // A mug that the list has fetched isn't spare.
  so_far = Progress {
    items,
    done: done.filter(step => step.action is not :fetch or not is_mug[step.at]),
  }

  mugs = List.filled_by(drawn.spots.size, at => Position(at)).filter(at => is_mug[at])
  expect choose(drawn, so_far, "mug") == mugs.min_by(at => {
    (Progress { ..so_far, items: items + [at] }.left(drawn).size, drawn.spots[at].thing.id)
  })
}
