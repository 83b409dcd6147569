import ./sketch { garage_of, position_of, steps_of, words_for }

fn progress_of(drawn: Garage, items: [Str], done: Str) -> Progress {
  Progress { items: items.map(label => position_of(drawn, label)), done: steps_of(drawn, done) }
}

fn left_after(phrases: [Str], items: [Str], done: Str) -> Text {
  drawn = garage_of(phrases)
  words_for(drawn, progress_of(drawn, items, done).left(drawn))
}

// The ticks that are new, or the code of the refusal.
fn ticking(phrases: [Str], items: [Str], done: Str, ticks: Str) -> Text {
  drawn = garage_of(phrases)
  sent = steps_of(drawn, ticks).map(step => Tick.of(drawn, step))
  accepted = progress_of(drawn, items, done).accept(drawn, sent) catch e { return copy e.code }

  words_for(drawn, accepted)
}

const stack: [Str] = ["MUG1 in blue", "blue under red", "red under green"]

test "what's left is what the unfetched items need, less what's done" {
  expect left_after(stack, ["MUG1"], "") == "lift green, lift red, open blue, fetch MUG1"
  expect left_after(stack, ["MUG1"], "lift green, lift red") == "open blue, fetch MUG1"
  expect left_after(stack, ["MUG1"], "fetch MUG1") == ""
}

test "what's been put in the way of a step that's done still comes first" {
  done = "lift red, open blue"
  expect left_after(stack, ["MUG1"], done) == "lift green, fetch MUG1"
  expect ticking(stack, ["MUG1"], done, "fetch MUG1") == "blocked"
  expect ticking(stack, ["MUG1"], done, "lift green, fetch MUG1") == "lift green, fetch MUG1"
}

test "a fetched item is out of the way, whether or not it's still wanted" {
  expect left_after(["MUG1 under HAT1"], ["MUG1", "HAT1"], "fetch HAT1") == "fetch MUG1"
  expect left_after(["MUG1 under HAT1"], ["MUG1"], "fetch HAT1") == "fetch MUG1"
  expect ticking(["MUG1 under HAT1"], ["MUG1"], "fetch HAT1", "lift HAT1") == "not_a_step"
}

test "a lifted item still has to be fetched, but holds nothing up" {
  (pile, items) = (["MUG1 under HAT1"], ["MUG1", "HAT1"])
  expect left_after(pile, items, "lift HAT1") == "fetch HAT1, fetch MUG1"
  expect ticking(pile, items, "lift HAT1", "fetch MUG1") == "fetch MUG1"
  expect ticking(pile, items, "", "fetch MUG1") == "blocked"
  expect ticking(pile, items, "", "lift HAT1") == "not_a_step"
}

test "ticks are taken in order, repeats are ignored, and a step needn't be first" {
  expect ticking(stack, ["MUG1"], "", "lift red, lift green") == "blocked"
  expect ticking(stack, ["MUG1"], "lift green", "lift red, lift green, lift red") == "lift red"
  expect ticking(["MUG1 in tub", "HAT1"], ["MUG1", "HAT1"], "", "fetch HAT1") == "fetch HAT1"
}
