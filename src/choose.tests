import random
import ./dig
import ./sketch { Drawing, Drawn, Few, Product, garage_from, garage_of }

fn items_of(drawn: Garage, sku: Str) -> List<Position> {
  every_position = List.filled_by(drawn.spots.size, at => Position(at))
  every_position.filter(at => drawn.spots[at].thing.sku == sku)
}

fn chosen_in(needs: [Need]) -> List<Position> {
  needs.flat_map(need => copy need.items[..need.count])
}

fn choice(phrases: [Str], wanted: [(Str, Size)]) -> Text {
  drawn = garage_of(phrases)
  var needs = wanted.map(((sku, count)) => Need { items: items_of(drawn, sku), count })
  cheapest_first(drawn, edit needs)
  chosen_in(needs).map(at => drawn.spots[at].thing.label).sorted().join(" ")
}

test "the item that's least buried is chosen" {
  expect choice(["MUG1 in low", "MUG2 in high", "low under high"], [("MUG", 1)]) == "MUG2"
}

test "a buried item is chosen if its tub has to be dug out anyway" {
  phrases = ["MUG1 in easy", "MUG2 in deep", "HAT1 in deep", "deep under a", "a under b"]
  expect choice(phrases, [("MUG", 1)]) == "MUG1"
  expect choice(phrases, [("MUG", 1), ("HAT", 1)]) == "HAT1 MUG2"
}

test "an item that has to be lifted anyway is chosen over one that's lying out" {
  expect choice(["MUG1", "HAT1 under MUG2"], [("MUG", 1), ("HAT", 1)]) == "HAT1 MUG2"
}

test "an early choice is exchanged once a later one has opened a better tub" {
  phrases = [
    "MUG1 in easy", "MUG2 in deep", "deep under a", "HAT1 in deep", "HAT2 in deeper",
    "HAT3 in deeper", "deeper under deep",
  ]
  expect choice(phrases, [("MUG", 1), ("HAT", 1)]) == "HAT1 MUG2"
}

test "a tie goes to the tub that can supply the most" {
  mugs = ["MUG1 in a", "MUG2 in b", "MUG3 in c", "MUG4 in c"]
  expect choice(mugs, [("MUG", 2)]) == "MUG3 MUG4"

  mixed = ["MUG1 in a", "MUG2 in a", "MUG3 in a", "HAT1 in b", "HAT2 in c", "MUG4 in c"]
  expect choice(mixed, [("MUG", 1), ("HAT", 1)]) == "HAT2 MUG4"
}

test "a tie goes to the tub that can supply the most, when the tubs are on a shelf" {
  tubs = ["a in shelf", "b in shelf", "c in shelf"]
  bags = ["p in a", "q in b", "r in c", "s in c"]
  mugs = ["MUG1 in p", "MUG2 in q", "MUG3 in r", "MUG4 in s"]
  expect choice(tubs[..] + bags + mugs, [("MUG", 2)]) == "MUG3 MUG4"
}

fn needs_in(drawn: Garage, counts: [Few; 3]) -> List<Need> {
  Product.all.map(product => {
    items = items_of(drawn, product.name)
    Need { items, count: counts[Int(product)] % (items.size + 1) }
  })
}

test "no exchange of one item would shorten the list" (drawing: Drawing, counts: [Few; 3]) {
  drawn = garage_from(drawing)
  var needs = needs_in(drawn, counts)
  cheapest_first(drawn, edit needs)
  steps = dig.steps(drawn, chosen_in(needs)).size
  for i, need in needs {
    for chosen in 0..need.count {
      for spare in need.count..need.items.size {
        var other = copy needs
        other[i].items.swap(chosen, spare)
        expect dig.steps(drawn, chosen_in(other)).size >= steps
      }
    }
  }
}

test "enough items are chosen, wherever the effort runs out" (drawing: Drawing, counts: [Few; 3]) {
  drawn = garage_from(drawing)
  for effort in 0..100 {
    var needs = needs_in(drawn, counts)
    cheapest_first(drawn, edit needs, effort)
    expect Set.of(chosen_in(needs)).size == needs.sum(need => need.count)
  }
}

// From the outermost in.
fn containers_of(drawn: Garage, at: Position) -> List<Position> {
  container = drawn.spots[at].container else return []
  containers_of(drawn, container) + [container]
}

fn supply_of(drawn: Garage, needs: [Need], container: Position) -> Int {
  needs.sum(need => {
    min(need.count, need.items.count(item => containers_of(drawn, item).has(container)))
  })
}

// Generated drawings seldom nest deeply, so this has ten boxes, and then items among them.
fn nested_drawing(seed: u32) -> Drawing {
  var rng = random.new(seed)
  List.filled_by(24, i => Drawn {
    product: if i < 10 { none } else { Product.all[rng.below(3)] },
    inside: if rng.below(6) == 0 { none } else { Few(rng.below(12)) },
    blockers: [],
  })
}

test "ties go by what each container around an item could supply, from the outermost in" (
  seed: u32,
  counts: [Few; 3],
) {
  drawn = garage_from(nested_drawing(seed))
  var needs = needs_in(drawn, counts)
  prefer_company(drawn, edit needs)
  for need in needs {
    supplies =
      need.items.map(item => containers_of(drawn, item).map(at => supply_of(drawn, needs, at)))
    for i, later in supplies {
      for earlier in supplies[..i] {
        expect earlier.first_items(later.size) >= later.first_items(earlier.size)
      }
    }
  }
}
