// Tries every route that the server has, so a new one is covered as soon as it's added.
import keys
import server/scenarios { served_routes }
import server/test_db
import ./scene { add_box, add_item, block, hire, new_list, order, seller, with_server }

with scenarios
with Keys, keys.KeyChecks = scene.fake_keys()

// Gives each route something that it could change, with the ids that `path_for` uses.
fn set_up() {
  block(add_item("MUG"), "under", add_box("lid"))
  _ = (add_item("HAT"), order("listed", [("HAT", 1)]))
  _ = new_list(hire("hal"))
  _ = order("waiting", [("MUG", 1)])
}

fn path_for(pattern: Str) -> Text { pattern.replace(":id", "1").replace(":blocker", "2") }

fn writing_routes() -> List<(Text, Text)> { served_routes().filter(route => route.0 != "GET") }

fn stored() -> List<List<Text?>> {
  test_db.rows("""
    select thing::text from thing union all select block::text from block
    union all select orders::text from orders union all select picking_list::text from picking_list
    union all select tick::text from tick union all select helper::text from helper
    order by 1
    """)
}

test "no route ignores a body that it doesn't understand" {
  with_server(() => {
    set_up()
    (before, route) = (stored(), each(writing_routes()))
    bodies = [`{"orders":[1]}`, `{"x":null}`, `[]`, `null`, `1`, `""`, `{`, `{}{"x":1}`, "x=1", " "]
    for body in bodies {
      for body_type in [scenarios.BodyType.json, :form] {
        expect seller().call(route.0, path_for(route.1), body, body_type).status() == 400
      }
    }

    expect stored() == before
  })
}

const taking_a_body: List<Text> = [
  "POST /things",
  "PATCH /things/:id",
  "PUT /things/:id/blockers/:blocker",
  "POST /moves",
  "POST /orders",
  "POST /lists/:id/done",
  "POST /lists/:id/problems",
  "POST /helpers",
]

test "every other route works with no body or an empty object, whatever its content type" {
  with_server(() => {
    set_up()
    route = each(writing_routes().filter(each => not taking_a_body.has("{each.0} {each.1}")))
    (body, body_type) = each(("", scenarios.BodyType.json), (`{}`, :json), (`{ } `, :form))
    expect seller().call(route.0, path_for(route.1), body, body_type).status() is 200..=204
  })
}
