// Steps as a person reads them.
import error
import json { Json }
import server/db { Tx }
import server/http { SignedIn }
import server/verbs { Verbs }
import ./access { ThingId }
import ./dig { Action }
import ./garage { Garage, Position }
import ./things { Thing }

pub fn add_routes(edit router: http.Router<Text>) {
  router.query("GET /things/:id/steps", show_steps)
}

pub data Direction { action: Action, thing: Thing }
pub Direction is Json

pub fn to_fetch(garage: Garage, wanted: [Position]) -> List<Direction> {
  dig.steps(garage, wanted).map(step => {
    Direction { action: step.action, thing: garage.spots[step.at].thing }
  })
}

data Directions is Json { steps: List<Direction> }

fn show_steps(_: SignedIn<Text>, edit tx: Tx, id: ThingId) -> Directions {
  loaded = garage.load(edit tx)
  Directions { steps: to_fetch(loaded, [error.found(loaded.position(id))]) }
}
