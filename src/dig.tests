import ./sketch { garage_of, position_of, words_for }

fn steps_for(phrases: [Str], wanted: [Str]) -> Text {
  drawn = garage_of(phrases)
  words_for(drawn, steps(drawn, wanted.map(label => position_of(drawn, label))))
}

test "both kinds of link are followed, at every level" {
  phrases = [
    "MUG1 in bag",
    "bag in tub",
    "coat in tub",
    "bag under coat",
    "tub under red",
    "red behind front",
    "front under top",
    "bystander behind tub",
  ]
  expect steps_for(phrases, ["MUG1"])
    == "lift top, lift front, lift red, open tub, lift coat, open bag, fetch MUG1"
}

test "a tub is opened once, and finished with before the next" {
  phrases = ["MUG1 in low", "HAT1 in high", "MUG2 in low", "HAT2 in high", "low under high"]
  expect steps_for(phrases, ["MUG1", "HAT1", "MUG2", "HAT2"])
    == "lift high, open high, fetch HAT1, fetch HAT2, open low, fetch MUG1, fetch MUG2"
}

test "an item in the way is fetched if it's wanted, and otherwise lifted" {
  expect steps_for(["MUG1 under HAT1"], ["MUG1", "HAT1"]) == "fetch HAT1, fetch MUG1"
  expect steps_for(["MUG1 under HAT1"], ["MUG1"]) == "lift HAT1, fetch MUG1"
}

test "nothing wanted takes no steps" {
  expect steps_for(["MUG1 in tub"], []) == "" and steps_for([], []) == ""
}
