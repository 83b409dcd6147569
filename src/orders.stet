// The seller enters the orders that have to be fetched.
import error
import json { Json }
import sql { Row }
import server/db { Page, Tx }
import server/http { Created, SignedIn, Staff }
import server/owned
import server/row
import server/row_ids
import server/verbs { Verbs }
import ./access { OrderId, Turn }
import ./bodies { NoBody }
import ./quota
import ./things { Label, NewSku, Sku }

pub fn add_routes(edit router: http.Router<Text>) {
  router.change("POST /orders", add_order)
  router.read("GET /orders", list_orders)
  router.query("GET /orders/:id", show_order)
  router.change("DELETE /orders/:id", cancel)
}

pub type Quantity = Int where 1 <= it <= quota.most_items_on_order

pub data Line { sku: Sku, quantity: Quantity }
pub Line is Json
pub Line is Row

pub type Lines = List<Line>
  where not it.is_empty() and has_each_sku_once(it), "needs one line for each product"

fn has_each_sku_once(lines: [Line]) -> Bool {
  Set.of(lines.map(line => line.sku)).size == lines.size
}

pub type Status = waiting | listed | picked
pub Status is Json
pub Status is Row

pub data Order {
  id: OrderId,
  reference: Text,
  lines: json.AsText<Lines>,
  status: Status = :waiting,
  list_id: Int? = none,
}

pub Order is Json { writes_null = true }
pub Order is Row
pub Order is row_ids.Searchable { skip lines }

// Each order, with its lines.
fn all() -> sql.Rows<Order> {
  """
    select id, reference, status, list_id, coalesce((
      select json_agg(json_build_object('sku', sku, 'quantity', quantity) order by sku)
      from {access.order_lines()} where order_line.order_id = orders.id), '[]') as lines
    from {access.orders()}
    """
}

// The oldest comes first.
pub fn waiting(edit tx: Tx) -> List<Order> {
  tx.all<Order>("select * from {all()} where status = 'waiting' order by id")
}

pub fn on_list(edit tx: Tx, list_id: Int) -> List<Order> {
  tx.all<Order>("select * from {all()} where list_id = {list_id} order by id")
}

type NewLines = Lines
  where it.all(line => NewSku.of(line.sku) is not none), "has a sku with a space at one end"

data NewOrder is Json { reference: Label, lines: NewLines }
data StoredLine is Row { order_id: OrderId, line: Line }

fn add_order(seller: Staff<Text>, edit tx: Tx, new: NewOrder) -> Created<Order> {
  turn = access.take_sellers_turn(edit tx, seller)
  on_order = tx.one<Int>("""
    select coalesce(sum(quantity), 0)
    from {access.order_lines()} join {access.orders()} on orders.id = order_line.order_id
    where status in ('waiting', 'listed')
    """)
  quota.enforce(:items_on_order, row.required(on_order) + new.lines.sum(line => line.quantity))

  id = tx.execute_one<OrderId>("""
    insert into {turn.orders()} (reference) values ({new.reference})
    on conflict (reference) do nothing returning id
    """)
    else fail error.conflict("An order has that reference already.", code: "duplicate")

  _ = tx.insert_all(turn.order_lines(), new.lines.map(line => StoredLine { order_id: id, line }))
  Created(find(edit tx, id))
}

fn find(edit tx: Tx, id: OrderId) -> Order { error.found(tx.find<Order>(all(), id)) }

data Filter is http.Query { status: Status? }

fn list_orders(_: SignedIn<Text>, filter: Filter, paging: owned.Wanted<100>) -> Page<Order> {
  var rows = all()
  if filter.status is some(status) { rows = rows.where("status = {status}") }
  db.page<Order>(rows, "id", paging.page())
}

fn show_order(_: SignedIn<Text>, edit tx: Tx, id: OrderId) -> Order { find(edit tx, id) }

fn cancel(seller: Staff<Text>, edit tx: Tx, id: OrderId, _: NoBody) {
  turn = access.take_sellers_turn(edit tx, seller)
  order = find(edit tx, id)
  if order.status is :picked {
    fail error.conflict("That order has been picked.", code: "picked")
  }

  hold_items(edit tx, turn, order)
  tx.execute("delete from {turn.orders()} where id = {id}")
}

// Takes an order off its list. It keeps its id, and so its turn.
pub fn send_back(edit tx: Tx, turn: Turn, order: Order) {
  hold_items(edit tx, turn, order)
  tx.execute("update {turn.orders()} set status = 'waiting', list_id = null where id = {order.id}")
}

// The helper may have fetched its items already, so they aren't spare until their list is over.
fn hold_items(edit tx: Tx, turn: Turn, order: Order) {
  tx.execute("""
    update {turn.things()} set order_id = null, held_by = {order.list_id}
    where order_id = {order.id}
    """)
}
