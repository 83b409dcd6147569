// Works out how to put the garage back after a list.
import ./dig { Step }
import ./garage { Garage, Position }

// Each box that's opened is closed, and each thing that's taken out is returned unless it's
// leaving. A missing item that was only fetched is in nobody's hands, so it isn't returned.
spec fn undoes(garage: Garage, taken: [Step], items: [Position], step: Step) -> Bool {
  spot = garage.spots.get(step.at) else return false
  match step.action {
    :close => any earlier in taken { dig.opens(earlier, step.at) }
    :return => not items.has(step.at) and any earlier in taken {
      dig.clears(earlier, step.at)
        and (earlier.action is :lift or spot.thing.problem is not some(:missing))
    }
    :lift | :open | :fetch => false
  }
}

// Whether `cover` holds or blocks a thing, by way of any chain of containers and blocks.
spec fn covers(garage: Garage, cover: Int, at: Int) -> Bool {
  claim if result { cover < at }
  decreases at

  spot = garage.spots.get(at) else return false
  (spot.container is some(box) and (box == cover or covers(garage, cover, box)))
    or any blocker in spot.blockers { blocker == cover or covers(garage, cover, blocker) }
}

// Undoes the steps that are `taken`, but for the `items` that leave with their orders. It goes by
// the garage as it's now recorded, and not by the order of the steps, which may be out of date.
pub fn steps(garage: Garage, taken: [Step], items: [Position]) -> List<Step> {
  // Nothing is left out, and nothing else is done.
  claim every step: Step { result.has(step) == undoes(garage, taken, items, step) }

  // Whatever has become of a thing since it was lifted, it isn't left out unless it's being sold.
  claim every step in taken {
    if step.action is :lift and step.at < garage.spots.size and not items.has(step.at) {
      result.has(Step { action: :return, at: step.at })
    }
  }

  // Nothing is covered before it's been dealt with. A thing only comes twice if it's a box that's
  // closed and then returned.
  claim every i, later in result {
    every j in 0..i {
      not covers(garage, result[j].at, later.at)
        and if result[j].at == later.at { result[j].action is :close and later.action is :return }
    }
  }

  (is_taken, leaving) = (Set.of(taken), Set.of(items))
  var found = List<Step>()
  for at, spot in reverse garage.spots {
    invariant every step in found { at <= step.at and undoes(garage, taken, items, step) }
    invariant every step: Step {
      if at <= step.at and undoes(garage, taken, items, step) { found.has(step) }
    }

    // A cover comes earlier in the garage than what it covers, so going backward is enough.
    invariant every i, later in found {
      every j in 0..i {
        found[j].at > later.at
          or (found[j].at == later.at and found[j].action is :close and later.action is :return)
      }
    }

    if is_taken.has(Step { action: :open, at }) { found.push(Step { action: :close, at }) }
    is_out = is_taken.has(Step { action: :lift, at })
      or (is_taken.has(Step { action: :fetch, at }) and spot.thing.problem != :missing)
    if is_out and not leaving.has(at) { found.push(Step { action: :return, at }) }
  }

  found
}
