// The seller records that things have been moved.
import error
import json { Json }
import server/db { Tx }
import server/http { Staff }
import server/verbs { Verbs }
import ./access { ThingId }
import ./blocks
import ./dig
import ./garage { Garage, Position }
import ./things

pub fn add_routes(edit router: http.Router<Text>) { router.change("POST /moves", move) }

pub type Moving = List<ThingId> where not it.is_empty(), "can't be empty"

pub data Move {
  things: Moving,
  into: ThingId?,              // It's none for the floor.
  lifted: List<ThingId> = [],  // These were in the way, and have been put back.
}

pub Move is Json { writes_null = true }

fn move(_: Staff<Text>, edit tx: Tx, asked: Move) {
  turn = access.take_turn(edit tx)
  check_move(garage.load(edit tx), asked)
  blocks.pull_out(edit tx, turn, asked.things)
  tx.execute("update {turn.things()} set inside = {asked.into} where id = any({asked.things})")
}

fn check_move(garage: Garage, asked: Move) {
  moving = asked.things.map(id => error.found(garage.position(id)))
  into = asked.into.map(id => error.found(garage.position(id)))
  if into is some(at) {
    if garage.spots[at].thing.kind is not :container { fail things.not_a_container() }
    if is_within(garage, at, Set.of(moving)) {
      fail error.conflict("That would put a container inside itself.", code: "loop")
    }
  }

  lifted = Set.of(asked.lifted)
  if in_the_way(garage, moving, into).first_where(id => not lifted.has(id)) is some(id) {
    fail error.conflict("Thing {id} has to be lifted first.", code: "blocked")
  }
}

// Whether a thing is one of `boxes`, or is inside one at any depth.
fn is_within(garage: Garage, start: Position, boxes: Set<Position>) -> Bool {
  var at = start
  while not boxes.has(at) { at = garage.spots[at].container else return false }
  true
}

// What has to be lifted to get some things out, and to open the container that they're going into.
pub fn in_the_way(garage: Garage, moving: [Position], into: Position?) -> List<ThingId> {
  to_open: List<Position> = if into is some(at) { [at] } else { [] }
  lifts = dig.steps(garage, moving, to_open).filter(step => step.action is :lift)
  lifts.map(step => garage.spots[step.at].thing.id)
}
