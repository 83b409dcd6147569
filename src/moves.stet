// The seller records that things have been moved.
part proofs/moves

import error
import json { Json }
import server/db { Tx }
import server/http { Staff }
import server/verbs { Verbs }
import ./access { ThingId }
import ./blocks
import ./dig
import ./garage { Garage, Position }
import ./things
import ./ticks

pub fn add_routes(edit router: http.Router<Text>) { router.change("POST /moves", move) }

pub type Moving = List<ThingId> where not it.is_empty(), "can't be empty"

pub data Move {
  things: Moving,
  into: ThingId?,              // It's none for the floor.
  lifted: List<ThingId> = [],  // These were in the way, and have been put back.
}

pub Move is Json { writes_null = true }

fn move(seller: Staff<Text>, edit tx: Tx, asked: Move) {
  // Nothing is written until the move has been checked against the garage as it's stored, which
  // no other change can alter meanwhile.
  claim before garage.load(_) { access.take_sellers_turn returned _ }
  claim before access.Turn.blocks(_) {
    any garage.load(_) returned loaded {
      check_move(loaded, without_contents(loaded, asked)) returned _
    }
  }

  claim before access.Turn.things(_) {
    any garage.load(_) returned loaded {
      check_move(loaded, without_contents(loaded, asked)) returned _
    }
  }

  // Every named thing is taken from its place, unless it's inside another of them.
  claim before blocks.pull_out_together(_, _, moving) {
    any garage.load(_) returned loaded { are_outermost(loaded, moving, asked.things) }
  }

  turn = access.take_sellers_turn(edit tx, seller)
  loaded = garage.load(edit tx)
  made = without_contents(loaded, asked)
  check_move(loaded, made)
  blocks.pull_out_together(edit tx, turn, made.things)
  tx.execute("update {turn.things()} set inside = {made.into} where id = any({made.things})")
  ticks.strike(edit tx, turn, made.things, carried: with_contents(loaded, asked.things))
}

// The things, and all that's inside them at any depth.
fn with_contents(garage: Garage, ids: [ThingId]) -> List<ThingId> {
  claim every at, spot in garage.spots {
    result.has(spot.thing.id) == goes_along(garage, at, Set.of(ids))
  }

  is_going = within(garage, Set.of(ids))
  var found = List<ThingId>()
  for at, spot in garage.spots {
    if is_going[at] { found.push(spot.thing.id) }
  }

  found
}

// A thing that's inside another of the move's is carried along, just as if it hadn't been named.
fn without_contents(garage: Garage, asked: Move) -> Move {
  claim are_outermost(garage, result.things, asked.things)
  claim result.into == asked.into and result.lifted == asked.lifted

  is_going = within(garage, Set.of(asked.things))
  outermost = asked.things.filter(id => {
    not (garage.position(id) is some(at)
      and garage.spots[at].container is some(box)
      and is_going[box])
  })

  Move { ..asked, things: outermost }
}

spec fn Move.clears(self, id: ThingId) -> Bool { @things.has(id) or @lifted.has(id) }

spec fn is_cleared(garage: Garage, at: Int, asked: Move) -> Bool {
  garage.spots.get(at) is some(spot) and asked.clears(spot.thing.id)
}

// Whether a move clears all that blocks a thing or its containers, and all that blocks those.
spec fn can_reach(garage: Garage, at: Int, asked: Move) -> Bool {
  decreases at

  spot = garage.spots.get(at) else return false
  (if spot.container is some(container) { can_reach(garage, container, asked) })
    and every blocker in spot.blockers {
      is_cleared(garage, blocker, asked) and can_reach(garage, blocker, asked)
    }
}

// Whether a thing would be carried off with the `moving` things.
spec fn goes_along(garage: Garage, at: Int, moving: Set<ThingId>) -> Bool {
  decreases at

  spot = garage.spots.get(at) else return false
  moving.has(spot.thing.id)
    or (spot.container is some(container) and goes_along(garage, container, moving))
}

spec fn is_packed_in(garage: Garage, id: ThingId, boxes: Set<ThingId>) -> Bool {
  garage.position(id) is some(at)
    and garage.spots[at].container is some(container)
    and goes_along(garage, container, boxes)
}

spec fn are_outermost(garage: Garage, moving: [ThingId], named: [ThingId]) -> Bool {
  (every id in moving { named.has(id) })
    and every id in named { moving.has(id) != is_packed_in(garage, id, Set.of(named)) }
}

spec fn is_possible(garage: Garage, asked: Move) -> Bool {
  (every id in asked.things {
    garage.position(id) is some(at) and can_reach(garage, at, asked)
  })
    and if asked.into is some(id) {
      garage.position(id) is some(at)
        and garage.spots[at].thing.kind is :container
        and can_reach(garage, at, asked)
        and not goes_along(garage, at, Set.of(asked.things))
    }
}

fn check_move(garage: Garage, asked: Move) {
  // A move is accepted just when its way is clear at both ends, and it puts nothing inside itself.
  claim succeeds == is_possible(garage, asked)

  moving = asked.things.map(id => error.found(garage.position(id)))
  into = asked.into.map(id => error.found(garage.position(id)))
  if into is some(at) {
    if garage.spots[at].thing.kind is not :container { fail things.not_a_container() }
    if within(garage, Set.of(asked.things))[at] {
      fail error.conflict("That would put a container inside itself.", code: "loop")
    }
  }

  lifted = Set.of(asked.lifted)
  needed = in_the_way(garage, moving, into)
  if needed.first_where(id => not lifted.has(id)) is some(id) {
    fail error.conflict("Thing {id} has to be lifted first.", code: "blocked")
  }
}

// For each thing, whether it's one of `boxes`, or is inside one at any depth.
fn within(garage: Garage, boxes: Set<ThingId>) -> List<Bool> {
  claim result.size == garage.spots.size
  claim every at, is_within in result { is_within == goes_along(garage, at, boxes) }

  var found = List<Bool>()
  for spot in garage.spots {
    found.push(boxes.has(spot.thing.id) or (spot.container is some(at) and found[at]))
  }

  found
}

spec fn is_open_to(garage: Garage, moving: [Position], into: Position?, asked: Move) -> Bool {
  (every at in moving { can_reach(garage, at, asked) })
    and if into is some(at) { can_reach(garage, at, asked) }
}

// What has to be lifted to get some things out, and to open the container that they're going into.
pub fn in_the_way(garage: Garage, moving: [Position], into: Position?) -> List<ThingId> {
  // Lifting these clears the way, and no other way of clearing it leaves one out.
  claim every asked: Move {
    if every at in moving { is_cleared(garage, at, asked) } {
      result.all(id => asked.clears(id)) == is_open_to(garage, moving, into, asked)
    }
  }

  claim every at in moving { not result.has(garage.spots[at].thing.id) }

  to_open: List<Position> = if into is some(at) { [at] } else { [] }
  steps = dig.steps(garage, moving, to_open)
  prove every asked: Move {
    if every step in steps { step.action is :open or is_cleared(garage, step.at, asked) } {
      every step in steps { can_reach(garage, step.at, asked) }
    }
  } by {
    prove every step in steps { can_reach(garage, step.at, asked) } by {
      steps_are_enough(garage, steps, asked, step.at)
    }
  }

  prove every asked: Move {
    if (every at in moving { is_cleared(garage, at, asked) })
        and is_open_to(garage, moving, into, asked) {
      every step in steps { is_covered(garage, step, asked) }
    }
  } by {
    prove every step in steps { is_covered(garage, step, asked) } by {
      step_is_needed(garage, steps, asked, step)
    }
  }

  steps.filter(step => step.action is :lift).map(step => garage.spots[step.at].thing.id)
}
