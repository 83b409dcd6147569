// The seller records that things have been moved.
part proofs/moves

import error
import json { Json }
import server/db { Tx }
import server/http { Staff }
import server/verbs { Verbs }
import ./access { ThingId }
import ./blocks
import ./dig
import ./garage { Garage, Position }
import ./things
import ./ticks

pub fn add_routes(edit router: http.Router<Text>) { router.change("POST /moves", move) }

pub type Moving = List<ThingId> where not it.is_empty(), "can't be empty"

pub data Move {
  things: Moving,
  into: ThingId?,              // It's none for the floor.
  lifted: List<ThingId> = [],  // These were in the way, and have been put back.
}

pub Move is Json { writes_null = true }

fn move(seller: Staff<Text>, edit tx: Tx, asked: Move) {
  // Nothing is written until the move has been checked against the garage as it's stored, which
  // no other change can alter meanwhile.
  claim before garage.load(_) { access.take_sellers_turn returned _ }
  claim before access.Turn.blocks(_) {
    any garage.load(_) returned loaded { check_move(loaded, asked) returned _ }
  }

  claim before access.Turn.things(_) {
    any garage.load(_) returned loaded { check_move(loaded, asked) returned _ }
  }

  // Every named thing is taken from its place, unless it's inside another of them.
  claim before blocks.pull_out_together(_, _, moving) {
    any garage.load(_) returned loaded { are_outermost(loaded, moving, asked) }
  }

  turn = access.take_sellers_turn(edit tx, seller)
  loaded = garage.load(edit tx)
  cargo = check_move(loaded, asked)
  blocks.pull_out_together(edit tx, turn, cargo.placed)
  tx.execute("update {turn.things()} set inside = {asked.into} where id = any({cargo.placed})")
  ticks.strike(edit tx, turn, cargo.placed, cargo.carried)
}

// The things that a move puts in a new place, and the others that go along inside those.
data Cargo { placed: Set<ThingId>, carried: Set<ThingId> }

// A thing that's inside another of the move's is carried along, just as if it hadn't been named.
fn cargo_of(garage: Garage, asked: Move) -> Cargo {
  claim are_outermost(garage, result.placed, asked)
  claim every id: ThingId { result.carried.has(id) == asked.carries(garage, id) }

  named = Set.of(asked.things)
  var is_going = List<Bool>(), carried = Set<ThingId>()
  for at, spot in garage.spots {
    invariant is_going.size == at
    invariant every earlier, goes in is_going { goes == goes_along(garage, earlier, asked.things) }
    invariant every id: ThingId {
      carried.has(id)
        == (asked.carries(garage, id) and garage.position(id) is some(seen) and seen < at)
    }

    is_carried = spot.container is some(box) and is_going[box]
    if is_carried { carried.add(spot.thing.id) }
    is_going.push(is_carried or named.has(spot.thing.id))
  }

  Cargo { placed: named.difference(carried), carried }
}

// Whether a thing is one of the `named` things, or is inside one at any depth.
spec fn goes_along(garage: Garage, at: Int, named: [ThingId]) -> Bool {
  decreases at

  spot = garage.spots.get(at) else return false
  named.has(spot.thing.id)
    or (spot.container is some(container) and goes_along(garage, container, named))
}

spec fn Move.carries(self, garage: Garage, id: ThingId) -> Bool {
  garage.position(id) is some(at)
    and garage.spots[at].container is some(container)
    and goes_along(garage, container, @things)
}

spec fn Move.places(self, garage: Garage, id: ThingId) -> Bool {
  @things.has(id) and not @carries(garage, id)
}

spec fn are_outermost(garage: Garage, ids: Set<ThingId>, asked: Move) -> Bool {
  every id: ThingId { ids.has(id) == asked.places(garage, id) }
}

// Whether the seller had a thing off its stack, either to move it or to reach past it.
spec fn Move.picks_up(self, garage: Garage, id: ThingId) -> Bool {
  @places(garage, id) or @lifted.has(id)
}

spec fn is_picked_up(garage: Garage, at: Int, asked: Move) -> Bool {
  garage.spots.get(at) is some(spot) and asked.picks_up(garage, spot.thing.id)
}

// Whether a move picks up all that blocks a thing or its containers, and all that blocks those.
spec fn can_reach(garage: Garage, at: Int, asked: Move) -> Bool {
  decreases at

  spot = garage.spots.get(at) else return false
  (if spot.container is some(container) { can_reach(garage, container, asked) })
    and every blocker in spot.blockers {
      is_picked_up(garage, blocker, asked) and can_reach(garage, blocker, asked)
    }
}

spec fn is_possible(garage: Garage, asked: Move) -> Bool {
  (every id in asked.things {
    asked.carries(garage, id) or (garage.position(id) is some(at) and can_reach(garage, at, asked))
  })
    and if asked.into is some(id) {
      garage.position(id) is some(at)
        and garage.spots[at].thing.kind is :container
        and can_reach(garage, at, asked)
        and not goes_along(garage, at, asked.things)
    }
}

// Returns what the move takes, or fails if it couldn't have been made.
fn check_move(garage: Garage, asked: Move) -> Cargo {
  // A move is accepted just when its way is clear at both ends, and it puts nothing inside itself.
  claim succeeds == is_possible(garage, asked)
  claim if succeeds { are_outermost(garage, result.placed, asked) }

  cargo = cargo_of(garage, asked)
  moving = cargo.placed.keys().map(id => error.found(garage.position(id)))
  into = asked.into.map(id => error.found(garage.position(id)))
  if into is some(at) {
    box = garage.spots[at].thing
    if box.kind is not :container { fail things.not_a_container() }
    if cargo.placed.has(box.id) or cargo.carried.has(box.id) {
      fail error.conflict("That would put a container inside itself.", code: "loop")
    }
  }

  lifted = Set.of(asked.lifted)
  needed = in_the_way(garage, moving, into)
  if needed.first_where(id => not lifted.has(id)) is some(id) {
    fail error.conflict("Thing {id} has to be lifted first.", code: "blocked")
  }

  cargo
}

spec fn is_open_to(garage: Garage, moving: [Position], into: Position?, asked: Move) -> Bool {
  (every at in moving { can_reach(garage, at, asked) })
    and if into is some(at) { can_reach(garage, at, asked) }
}

// What has to be lifted to get some things out, and to open the container that they're going into.
pub fn in_the_way(garage: Garage, moving: [Position], into: Position?) -> List<ThingId> {
  // Lifting these clears the way, and no other way of clearing it leaves one out.
  claim every asked: Move {
    if every at in moving { is_picked_up(garage, at, asked) } {
      result.all(id => asked.picks_up(garage, id)) == is_open_to(garage, moving, into, asked)
    }
  }

  claim every at in moving { not result.has(garage.spots[at].thing.id) }

  to_open: List<Position> = if into is some(at) { [at] } else { [] }
  steps = dig.steps(garage, moving, to_open)
  prove every asked: Move {
    if every step in steps { step.action is :open or is_picked_up(garage, step.at, asked) } {
      every step in steps { can_reach(garage, step.at, asked) }
    }
  } by {
    prove every step in steps { can_reach(garage, step.at, asked) } by {
      steps_are_enough(garage, steps, asked, step.at)
    }
  }

  prove every asked: Move {
    if (every at in moving { is_picked_up(garage, at, asked) })
        and is_open_to(garage, moving, into, asked) {
      every step in steps { is_covered(garage, step, asked) }
    }
  } by {
    prove every step in steps { is_covered(garage, step, asked) } by {
      step_is_needed(garage, steps, asked, step)
    }
  }

  steps.filter(step => step.action is :lift).map(step => garage.id_at(step.at))
}
