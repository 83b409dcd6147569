// Ties the steps that dig writes to `can_reach`, by induction along the garage in each direction.
part of moves

// All that's directly in the way of a step has a step of its own.
spec fn is_complete(garage: Garage, steps: [dig.Step]) -> Bool {
  every step in steps {
    garage.spots.get(step.at) is some(spot)
      and (if spot.container is some(container) {
        any other in steps { other.at == container }
      })
      and every blocker in spot.blockers {
        any other in steps { other.at == blocker and other.action is not :open }
      }
  }
}

proof fn steps_are_enough(garage: Garage, steps: [dig.Step], asked: Move, at: Int) {
  require is_complete(garage, steps), any step in steps { step.at == at }
  require every step in steps { step.action is :open or is_picked_up(garage, step.at, asked) }
  claim can_reach(garage, at, asked)
  decreases at

  spot = garage.spots[at]
  if spot.container is some(container) { steps_are_enough(garage, steps, asked, container) }
  prove every blocker in spot.blockers { can_reach(garage, blocker, asked) } by {
    steps_are_enough(garage, steps, asked, blocker)
  }
}

spec fn is_covered(garage: Garage, step: dig.Step, asked: Move) -> Bool {
  can_reach(garage, step.at, asked)
    and (step.action is :open or is_picked_up(garage, step.at, asked))
}

proof fn step_is_needed(garage: Garage, steps: [dig.Step], asked: Move, step: dig.Step) {
  require steps.has(step), every each in steps { each.at < garage.spots.size }
  require every each in steps {
    is_covered(garage, each, asked) or any later in steps { dig.makes_way(garage, each, later) }
  }

  claim is_covered(garage, step, asked)
  decreases garage.spots.size - step.at

  if steps.first_where(each => dig.makes_way(garage, step, each)) is some(later) {
    step_is_needed(garage, steps, asked, later)
  }
}
