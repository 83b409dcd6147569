// Remembers which products had to be dug out, and suggests homes for those that keep needing it.
import json { Json }
import server/db { Tx }
import server/http { Staff }
import server/verbs { Verbs }
import ./access { Turn }
import ./garage { Garage, Position }
import ./homes { Suggestion, Trouble }

pub fn add_routes(edit router: http.Router<Text>) {
  router.query("GET /suggestions", show_suggestions)
}

const lately: Duration = 30 * 24h
const least_times_buried = 3

// Call this as a list is finished, with the garage as it was before its items left.
pub fn record_digging(edit tx: Tx, turn: Turn, garage: Garage, list_id: Int, fetched: [Position]) {
  is_buried = garage.buried()
  skus = fetched.filter(at => is_buried[at]).filter_map(at => copy garage.spots[at].thing.sku)
  tx.execute(
    "update {turn.lists()} set buried_skus = {Set.of(skus).keys()}::text[] where id = {list_id}"
  )
}

data Suggestions is Json { items: List<Suggestion> }

fn show_suggestions(_: Staff<Text>, edit tx: Tx) -> Suggestions {
  // The two counts are made in one grouping, since a join of them can be planned to try every pair.
  troubles = tx.all<Trouble>("""
    with recent as (select id, buried_skus from {access.lists()} where finished_at > now() - {lately}),
    events as (
      select unnest(buried_skus) as sku, 1 as buried, 0 as quantity from recent
      union all
      select sku, 0, quantity
      from recent
        join {access.orders()} on orders.list_id = recent.id
        join {access.order_lines()} on order_line.order_id = orders.id)
    select sku, sum(buried) as times_buried, sum(quantity) as sold
    from events group by sku
    having sum(buried) >= {least_times_buried} and sum(quantity) > 0 order by sku
    """)
  Suggestions { items: homes.suggest(garage.load(edit tx), troubles) }
}
