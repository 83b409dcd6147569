// Chooses among identical items by how much digging they add.
import ./garage { Garage, Position }
import ./tally { Tally, most_effort }

// `count` of these identical items are needed.
pub data Need { items: List<Position>, count: Size }

// Whether the needs are the same, apart from the order of each one's items.
pub spec fn is_reordering(needs: [Need], before: [Need]) -> Bool {
  needs.size == before.size and every i, need in needs {
    need.count == before[i].count and is_permutation(need.items, before[i].items)
  }
}

// Reorders each need's items so that its first `count` are the ones to fetch. Afterward, exchanging
// one of those for another of its items wouldn't save a step, unless `effort` ran out first.
pub fn cheapest_first(garage: Garage, edit needs: List<Need>, effort: Int = most_effort) {
  require needs.all(need => need.count <= need.items.size)

  // No item is lost, repeated or given to another product.
  claim is_reordering(needs, old needs)

  prefer_company(garage, edit needs)

  // Products with little choice go first, so that the others can share digging that has to be done.
  var tally = Tally(garage, effort)
  turns = List.filled_by(needs.size, i => i).sorted_by(i => needs[i].items.size - needs[i].count)
  for i in turns { needs[i].choose(edit tally) }

  // An early choice can look poor once the later ones are made. Each exchange saves a step, so this
  // ends.
  var has_improved = true
  while has_improved and not tally.is_spent() {
    has_improved = false
    for edit need in needs {
      if need.improve(edit tally) { has_improved = true }
    }
  }
}

fn Need.choose(edit self, edit tally: Tally) {
  claim @count == old @count and is_permutation(@items, old @items)

  for chosen in 0..@count {
    best = tally.cheapest(@items[chosen..]) else panic("there are enough items")

    // A swap would disturb the order that settles ties.
    item = @items.remove(chosen + best.index)
    @items.insert(chosen, item)
    tally.add(item)
  }
}

fn Need.improve(edit self, edit tally: Tally) -> Bool {
  claim @count == old @count and is_permutation(@items, old @items)

  var has_improved = false
  for chosen in 0..@count {
    saved = tally.remove(@items[chosen])
    if tally.cheapest(@items[@count..], limit: saved) is some(better) {
      @items.swap(chosen, @count + better.index)
      has_improved = true
    }

    tally.add(@items[chosen])
  }

  has_improved
}

// Settles ties in favor of the shelf, then the tub and then the bag that could supply the most of
// what's needed. Otherwise three mugs might come from three tubs, when one tub has them all.
fn prefer_company(garage: Garage, edit needs: List<Need>) {
  claim is_reordering(needs, old needs)

  ranks = rank_containers(garage, count_supplies(garage, needs))
  for edit need in needs {
    need.items.sort_by(item => {
      if garage.spots[item].container is some(container) { ranks[container] } else { ranks.size }
    })
  }
}

// For each container, how many of the items that are needed could come out of it.
fn count_supplies(garage: Garage, needs: [Need]) -> List<Int> {
  var supplies = List.filled(garage.spots.size, 0)
  for need in needs {
    if need.count == 0 { continue }

    var held = List.filled(garage.spots.size, 0)
    for item in need.items {
      // Once a container holds enough, so do those around it.
      var at = item
      while garage.spots[at].container is some(container) and held[container] < need.count {
        held[container] += 1
        supplies[container] += 1
        at = container
      }
    }
  }

  supplies
}

// Numbers the containers from the best, by what the outermost one around each could supply, then
// the next one in, and so on. Those that tie all the way in share a number.
fn rank_containers(garage: Garage, supplies: [Int]) -> List<Int> {
  positions = List.filled_by(garage.spots.size, at => Position(at))
  contents = positions.group_by(at => garage.spots[at].container)

  var ranks = List.filled(garage.spots.size, 0), rank = 0
  var pending = ties_in(contents.get(none) else [], supplies)
  while pending.pop() is some(tie) {
    for at in tie { ranks[at] = rank }
    rank += 1
    pending.append(ties_in(tie.flat_map(at => copy contents.get(at) else []), supplies))
  }

  ranks
}

// Groups things by what they could supply, with the best last.
fn ties_in(things: [Position], supplies: [Int]) -> List<List<Position>> {
  things.sorted_by(at => supplies[at]).group_by(at => supplies[at]).values()
}
