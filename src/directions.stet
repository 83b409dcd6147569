// Steps as a person reads them.
import error
import json { Json }
import server/db { Tx }
import server/http { SignedIn }
import server/verbs { Verbs }
import ./access { ThingId }
import ./dig { Action, Step }
import ./garage { Garage }
import ./things { Thing }

pub fn add_routes(edit router: http.Router<Text>) {
  router.query("GET /things/:id/steps", show_steps)
}

pub data Direction { action: Action, thing: Thing }
pub Direction is Json

pub fn for_steps(garage: Garage, steps: [Step]) -> List<Direction> {
  steps.map(step => Direction { action: step.action, thing: garage.spots[step.at].thing })
}

data Directions is Json { steps: List<Direction> }

fn show_steps(_: SignedIn<Text>, edit tx: Tx, id: ThingId) -> Directions {
  loaded = garage.load(edit tx)
  Directions { steps: for_steps(loaded, dig.steps(loaded, [error.found(loaded.position(id))])) }
}
