// Works out what to lift and open, and in which order, to reach some things.
import json { Json }
import sql { Row }
import ./garage { Garage, Position, Spot }

// A box that's lifted is set down with its contents, and can still be opened there. The last two
// are only for closing up.
pub type Action = lift | open | fetch | close | return
pub Action is Json
pub Action is Row

pub data Step { action: Action, at: Position }

// Fetching a thing clears it out of the way, just as lifting it does.
pub fn is_cleared(taken: Set<Step>, at: Position) -> Bool {
  taken.has(Step { action: :lift, at }) or taken.has(Step { action: :fetch, at })
}

pub spec fn clears(step: Step, at: Int) -> Bool { step.at == at and step.action is :lift | :fetch }
pub spec fn opens(step: Step, at: Int) -> Bool { step.at == at and step.action is :open }

// Whether a later step is held up until this one is done.
pub spec fn makes_way(garage: Garage, step: Step, later: Step) -> Bool {
  spot = garage.spots.get(later.at) else return false
  if step.action is :open { spot.container == some(step.at) } else { spot.blockers.has(step.at) }
}

// Returns the steps that fetch some things, and leave some containers open.
pub fn steps(garage: Garage, to_fetch: [Position], to_open: [Position] = []) -> List<Step> {
  require to_fetch.all(at => at < garage.spots.size), to_open.all(at => at < garage.spots.size)
  claim every step in result { step.at < garage.spots.size }

  // The steps go through the garage in its order, and only dig.
  claim every i, step in result {
    step.action is :lift | :open | :fetch and every j in 0..i { result[j].at <= step.at }
  }

  // Nothing is touched until its blockers have been cleared, and its container has been opened.
  claim every i, step in result {
    every blocker in garage.spots[step.at].blockers {
      any j in 0..i { clears(result[j], blocker) }
    }
  }

  claim every i, step in result {
    if garage.spots[step.at].container is some(container) {
      any j in 0..i { opens(result[j], container) }
    }
  }

  // Nothing is opened twice, or moved twice.
  claim every i, step in result {
    every j in 0..i {
      if result[j].at == step.at { result[j].action is not :open and step.action is :open }
    }
  }

  // All that was asked for is done, and nothing else is fetched.
  claim every at in to_fetch { result.has(Step { action: :fetch, at }) }
  claim every at in to_open { result.has(Step { action: :open, at }) }
  claim every step in result {
    if step.action is :fetch { to_fetch.has(step.at) }
  }

  // Nobody lifts or opens anything for nothing.
  claim every step in result {
    step.action is :fetch
      or (step.action is :open and to_open.has(step.at))
      or any later in result { makes_way(garage, step, later) }
  }

  var work = Work { wanted: Set.of(to_fetch), in_way: Set(), opened: Set.of(to_open) }
  work.add_digging(garage)
  work.in_order(garage.spots.size)
}

type Work { wanted: Set<Position>, in_way: Set<Position>, opened: Set<Position> }

fn Work.touches(self, at: Position) -> Bool {
  @wanted.has(at) or @in_way.has(at) or @opened.has(at)
}

spec fn Work.needs(self, step: Step) -> Bool {
  match step.action {
    :fetch => @wanted.has(step.at)
    :lift => @in_way.has(step.at)
    :open => @opened.has(step.at)
    :close | :return => false
  }
}

// Whether the work includes all that's directly in the way of this spot.
spec fn Work.uncovers(self, spot: Spot) -> Bool {
  (if spot.container is some(container) { @opened.has(container) })
    and every blocker in spot.blockers { @in_way.has(blocker) }
}

// Whatever is in a thing's way comes before it, so one pass backward follows every chain of links.
fn Work.add_digging(edit self, garage: Garage) {
  claim identical(@wanted, old @wanted)
  claim every at in old @opened { @opened.has(at) }
  claim every at, spot in garage.spots {
    if @touches(at) { @uncovers(spot) }
  }

  claim every added in @opened {
    (old @opened).has(added)
      or any at, spot in garage.spots { @touches(at) and spot.container == some(added) }
  }

  claim every added in @in_way {
    (old @in_way).has(added)
      or any at, spot in garage.spots { @touches(at) and spot.blockers.has(added) }
  }

  for at, spot in reverse garage.spots {
    if not @touches(at) { continue }
    if spot.container is some(container) { @opened.add(container) }
    @in_way.extend(spot.blockers)
  }
}

spec fn comes_before(a: Step, b: Step) -> Bool {
  a.at < b.at or (a.at == b.at and a.action is not :open and b.action is :open)
}

fn Work.in_order(self, size: Size) -> List<Step> {
  claim every step in result { step.at < size and @needs(step) }
  claim every at in @wanted {
    if at < size { result.has(Step { action: :fetch, at }) }
  }

  claim every at in @opened {
    if at < size { result.has(Step { action: :open, at }) }
  }

  claim every i, step in result {
    every at in @in_way {
      if at < step.at {
        any j in 0..i { clears(result[j], at) }
      }
    }
  }

  claim every i, step in result {
    every at in @opened {
      if at < step.at {
        any j in 0..i { opens(result[j], at) }
      }
    }
  }

  claim every at in 0..size {
    if @touches(at) {
      any step in result { step.at == at }
    }
  }

  claim every i, step in result {
    every j in 0..i { comes_before(result[j], step) }
  }

  var found = List<Step>()
  for at in 0..size {
    // Fetching a thing also clears it out of the way.
    if @wanted.has(at) {
      found.push(Step { action: :fetch, at })
    } else if @in_way.has(at) {
      found.push(Step { action: :lift, at })
    }

    if @opened.has(at) { found.push(Step { action: :open, at }) }
  }

  found
}
