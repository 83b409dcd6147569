import ./dig
import ./sketch { Drawing, Few, garage_from, garage_of, position_of }

test "an item in a tub that's open already adds only its own step" {
  drawn = garage_of(["MUG1 in tub", "MUG2 in tub", "tub under lid", "MUG3 in bag"])
  mugs = ["MUG1", "MUG2", "MUG3"].map(label => position_of(drawn, label))
  var tally = Tally(drawn)
  expect tally.cheapest(mugs) == Cheapest { index: 2, steps: 2 }
  expect tally.cheapest(mugs, limit: 2) is none

  tally.add(mugs[0])
  expect tally.cheapest(mugs[1..]) == Cheapest { index: 0, steps: 1 }
}

test "the tally agrees with the lists that dig writes" (drawing: Drawing, toggles: List<Few>) {
  drawn = garage_from(drawing)
  if drawn.spots.is_empty() { return }

  var tally = Tally(drawn), items = List<Position>()
  for toggle in toggles {
    item: Position = drawn.spots.size - 1 - toggle % drawn.spots.size
    before = dig.steps(drawn, items).size
    if items.find(item) is some(index) {
      _ = items.remove(index)
      expect tally.remove(item) == before - dig.steps(drawn, items).size
    } else {
      items.push(item)
      added = dig.steps(drawn, items).size - before
      expect tally.added_by(item, added + 1) == added and tally.added_by(item, added) is none
      tally.add(item)
    }
  }
}

test "once its effort is spent, a tally takes the first item, and still counts its steps" {
  drawn = garage_of(["MUG1 in tub", "tub under lid", "MUG2"])
  mugs = ["MUG1", "MUG2"].map(label => position_of(drawn, label))
  var tally = Tally(drawn, effort: 20)
  expect tally.cheapest(mugs) == Cheapest { index: 1, steps: 1 }
  for _ in 0..20 { _ = tally.cheapest(mugs) }
  expect tally.is_spent() and tally.cheapest(mugs) == Cheapest { index: 0, steps: 3 }
}
