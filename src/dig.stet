// Works out what to lift and open, and in which order, to reach some things.
import json { Json }
import ./garage { Garage, Position }

// A box that's lifted is set down with its contents, and can still be opened there.
pub type Action = lift | open | fetch
pub Action is Json

pub data Step { action: Action, at: Position }

// Returns the steps that fetch some things, and leave some containers open.
pub fn steps(garage: Garage, to_fetch: [Position], to_open: [Position] = []) -> List<Step> {
  size = garage.spots.size
  var is_fetched = List.filled(size, false), is_opened = List.filled(size, false)
  for at in to_fetch { is_fetched[at] = true }
  for at in to_open { is_opened[at] = true }

  // Whatever is in a thing's way comes before it, so one pass backward follows every chain of
  // links.
  var is_in_way = List.filled(size, false)
  for at, spot in reverse garage.spots {
    if not (is_fetched[at] or is_opened[at] or is_in_way[at]) { continue }
    if spot.container is some(container) { is_opened[container] = true }
    for blocker in spot.blockers { is_in_way[blocker] = true }
  }

  var found = List<Step>()
  for at in 0..size {
    // Fetching a thing also clears it out of the way.
    if is_fetched[at] {
      found.push(Step { action: :fetch, at })
    } else if is_in_way[at] {
      found.push(Step { action: :lift, at })
    }

    if is_opened[at] { found.push(Step { action: :open, at }) }
  }

  found
}
