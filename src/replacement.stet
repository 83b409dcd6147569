// Chooses the spare that takes the place of an item that's been reported.
import bitset { BitSet }
import ./dig { Step }
import ./garage { Garage, Position }
import ./progress { Progress }
import ./step_numbers { clearing, opening }

// Returns the spare that leaves the list the fewest steps, or the one with the lowest id in a tie.
// `so_far` is the list without the item that was reported.
pub fn choose(garage: Garage, so_far: Progress, sku: Text) -> Position? {
  // The order gets a spare item of the same product, whenever there is one.
  claim (result is none) == (garage.spare_count(sku) == 0)
  claim if result is some(at) { garage.spots.get(at) is some(spot) and spot.is_spare_of(sku) }

  spare = garage.spare_items()
  items = try spare.get(sku)
  added = steps_added(garage, so_far)
  items.min_by(at => (added[at], garage.id_at(at)))
}

// For each thing, how many more steps the list would have left if it had to fetch that too.
//
// A Tally searches from one item at a time, and may have to give up. This is exact in any garage,
// since each thing's digging is worked out once, from that of its container and its blockers.
fn steps_added(garage: Garage, so_far: Progress) -> List<Int> {
  left = Set.of(so_far.left(garage))
  taken = left.union(Set.of(so_far.done))

  // For each thing, `digging` has the numbers of the further steps that it takes to reach it.
  var digging = List<BitSet>(), added = List<Int>()
  for at, spot in garage.spots {
    var extra = BitSet()
    if spot.container is some(box) {
      extra.add_all(digging[box])
      if not taken.has(Step { action: :open, at: box }) { extra.add(opening(box)) }
    }

    for blocker in spot.blockers {
      extra.add_all(digging[blocker])
      if not dig.is_cleared(taken, blocker) { extra.add(clearing(blocker)) }
    }

    // Its fetch would take the place of a lift that's still to do.
    added.push(extra.count() + if left.has(Step { action: :lift, at }) { 0 } else { 1 })
    digging.push(extra)
  }

  added
}
