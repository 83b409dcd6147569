// The seller gives each helper a token, with which they can look at the garage and fetch orders.
import json { Json }
import sql { Row }
import server/auth
import server/db { Page, Tx }
import server/http { Staff }
import server/owned
import server/row
import server/verbs { Verbs }
import ./access
import ./bodies { NoBody }
import ./things { Label }

pub fn add_routes(edit router: http.Router<Text>) {
  // A token is never stored, so a retry can't be sent the same one. It adds another helper.
  router.change("POST /helpers", add_helper, key: :ignored)
  router.read("GET /helpers", list_helpers)
  router.change("DELETE /helpers/:id", dismiss)
}

data NewHelper is Json { name: Label }
data Helper is Json, Row { id: Int, name: Text }

fn add_helper(seller: Staff<Text>, edit tx: Tx, new: NewHelper) -> http.Response {
  token = auth.new_token()
  helper = row.required(tx.execute_one<Helper>("""
    insert into {access.helpers(seller)} (name, token_hash) values ({new.name}, {token.hash})
    returning id, name
    """))
  http.json(201, json.encode(helper)).with_token("token", token)
}

fn list_helpers(seller: Staff<Text>, paging: owned.Wanted<100>) -> Page<Helper> {
  db.page<Helper>(access.helpers(seller), "id", paging.page())
}

fn dismiss(seller: Staff<Text>, edit tx: Tx, id: Int, _: NoBody) {
  tx.must_change("delete from {access.helpers(seller)} where id = {id}")
}
