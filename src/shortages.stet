// Says why orders would be left off the next list.
import json { Json }
import server/db { Tx }
import server/http { SignedIn }
import server/verbs { Verbs }
import ./garage
import ./orders
import ./plan { Shortage }

pub fn add_routes(edit router: http.Router<Text>) { router.query("GET /shortages", show_shortages) }

data Shortages is Json { items: List<Shortage> }

fn show_shortages(_: SignedIn<Text>, edit tx: Tx) -> Shortages {
  loaded = garage.load(edit tx)
  Shortages { items: plan.for_orders(loaded, orders.waiting(edit tx)).short }
}
