// A helper reports an item that's missing or damaged, and its order gets another.
import error
import json { Json }
import server/db { Tx }
import server/http { SignedIn, Staff }
import server/verbs { Verbs }
import ./access { ThingId }
import ./blocks
import ./bodies { NoBody }
import ./garage
import ./lists
import ./orders
import ./replacement
import ./things { Problem, Thing }
import ./under_way

pub fn add_routes(edit router: http.Router<Text>) {
  router.change_then("POST /lists/:id/problems", report, lists.show_changed)
  router.change("DELETE /things/:id/problem", clear_mark)
}

data Report is Json { thing: ThingId, problem: Problem }

fn report(caller: SignedIn<Text>, edit tx: Tx, id: Int, sent: Report) -> lists.Changed {
  // No other change can take the spare once it's been read.
  claim before garage.load(_) { access.take_turn returned _ }

  list = under_way.take_turn_on(edit tx, caller, id)
  item = tx.find<Thing>(access.things(), sent.thing) else fail not_on_list()
  order = list.orders.first_where(each => item.order_id == each.id) else fail not_on_list()
  sku = item.sku else panic("only stock is set aside")

  tx.execute("""
    update {list.turn.things()} set problem = {sent.problem}, order_id = null, held_by = {id}
    where id = {item.id}
    """)
  if sent.problem is :missing { blocks.pull_out(edit tx, list.turn, [item.id]) }

  (loaded, so_far) = list.load(edit tx)
  if replacement.choose(loaded, so_far, sku) is some(at) {
    list.add_replacement(edit tx, loaded.id_at(at), order.id)
  } else {
    orders.send_back(edit tx, list.turn, order)
  }

  http.Noted { note: (), reply: id }
}

fn not_on_list() -> error.Error {
  error.conflict("That isn't set aside for an order on this list.", code: "not_on_list")
}

// A list that holds the item goes on holding it.
fn clear_mark(seller: Staff<Text>, edit tx: Tx, id: ThingId, _: NoBody) {
  turn = access.take_sellers_turn(edit tx, seller)
  tx.must_change("update {turn.things()} set problem = null where id = {id}")
}
