// Ties the steps that dig writes to `is_dug_out`, by induction along the garage.
part of progress

proof fn digs_out(garage: Garage, needed: [Step], taken: [Step], at: Int) {
  require any step in needed { step.at == at }

  // All that's directly in the way of a step has a step of its own.
  require every step in needed {
    garage.spots.get(step.at) is some(spot)
      and (if spot.container is some(box) {
        any other in needed { opens(other, box) }
      })
      and every blocker in spot.blockers {
        any other in needed { clears(other, blocker) }
      }
  }

  // Those that come earlier in the garage have been taken.
  require every step in needed {
    if step.at < at {
      taken.has(step) or (step.action is :lift and taken.has(Step { action: :fetch, at: step.at }))
    }
  }

  claim is_dug_out(garage, at, taken)
  decreases at

  spot = garage.spots[at]
  if spot.container is some(box) { digs_out(garage, needed, taken, box) }
  prove every blocker in spot.blockers { is_dug_out(garage, blocker, taken) } by {
    digs_out(garage, needed, taken, blocker)
  }
}
