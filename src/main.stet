// A service that plans how to dig the day's orders out of a garage. NOTES.md has its rules.
// Any number of copies can share the database.

import cores
import keys
import settings
import server/config
import server/db { Db }
import server/http
import ./access { Role }
import ./blocks
import ./database
import ./directions
import ./helpers
import ./lists
import ./moves
import ./orders
import ./problems
import ./shortages
import ./suggestions
import ./things

fn add_routes(edit router: http.Router<Text>) {
  things.add_routes(edit router)
  helpers.add_routes(edit router)
  blocks.add_routes(edit router)
  directions.add_routes(edit router)
  moves.add_routes(edit router)
  orders.add_routes(edit router)
  lists.add_routes(edit router)
  problems.add_routes(edit router)
  shortages.add_routes(edit router)
  suggestions.add_routes(edit router)
  router.health("/healthz", () => true)
}

// The largest garages take a few seconds to plan, and that happens inside a transaction.
const longest_plan: Duration = 20s

// HOSTS lists the names that the server answers to, and DATABASE_URL names the database.
pub fn main() {
  host = settings.host("HOST") else "127.0.0.1"
  port = settings.port("PORT") else 8080
  seller_token = Keys.get("SELLER_TOKEN") else fail config.invalid("SELLER_TOKEN", "it isn't set")
  if not keys.has_min_size(seller_token, 16) {
    fail config.invalid("SELLER_TOKEN", "it's under 16 bytes, so it could be guessed")
  }

  // Most routes load the whole garage, and a move or an order may name thousands of things. Every
  // caller is signed in, so the limits are wide for all of them.
  http_config = http.Config { max_body: 1 << 20, cpu: longest_plan, staff_role: Int(Role.seller) }

  // Check the settings first, since a migration can't be undone.
  http_config.validate(host)

  // A plan reads the whole garage, so serializable changes would keep conflicting. They take turns
  // instead (access.Turn).
  var opened = db.open_from_settings(db.all_read_committed())
  opened.idle_transaction_timeout = longest_plan
  opened.migrate<database.Migrations>()

  cores.each(config.core_count(port), _ => {
    with Db = opened {
      http.serve(
        host,
        port,
        http_config,
        request => access.sign_in(request, seller_token),
        http.json_errors,
        add_routes,
      )
    }
  })
}
