// Works out how to put the garage back after a list.
import ./dig { Step }
import ./garage { Garage, Position }

// Undoes the steps that are `taken`, but for the `items` that leave with their orders. It goes by
// the garage as it's now recorded, and not by the order of the steps, which may be out of date.
pub fn steps(garage: Garage, taken: [Step], items: [Position]) -> List<Step> {
  (is_taken, leaving) = (Set.of(taken), Set.of(items))
  var found = List<Step>()
  for at, spot in reverse garage.spots {
    if spot.thing.problem == :missing { continue }
    if is_taken.has(Step { action: :open, at }) { found.push(Step { action: :close, at }) }
    if dig.is_cleared(is_taken, at) and not leaving.has(at) {
      found.push(Step { action: :return, at })
    }
  }

  found
}
