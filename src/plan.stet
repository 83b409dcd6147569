// Decides which orders can be filled, and which item goes to which.
import json { Json }
import ./access { OrderId }
import ./choose { Need }
import ./garage { Garage, Position }
import ./orders { Order }

// `spare` is what older orders had left.
pub data Shortage { order_id: OrderId, sku: Text, wanted: Int, spare: Int }
pub Shortage is Json

// One product's spare items, and an order for each of those that's been promised.
data Stock { items: List<Position>, promised_to: List<OrderId> = [] }

// How the stock is shared out, before any item has been chosen.
pub type Plan { products: List<Stock>, pub readonly short: List<Shortage> }

// An order is filled whole or not at all, and earlier ones are served first.
pub fn for_orders(garage: Garage, waiting: [Order]) -> Plan {
  var stock = Map<Text, Stock>(), short = List<Shortage>()
  for sku, items in garage.spare_items() { stock[sku] = Stock { items } }

  for order in waiting {
    missing = shortages(stock, order)
    if not missing.is_empty() {
      short.append(missing)
      continue
    }

    for line in order.lines.value {
      edit product = stock.get(line.sku) else panic("the order has no shortage")
      product.promised_to.grow_by(line.quantity, order.id)
    }
  }

  Plan { products: stock.values(), short }
}

fn shortages(stock: Map<Text, Stock>, order: Order) -> List<Shortage> {
  order.lines.value.filter_map(line => {
    spare = if stock.get(line.sku) is some(product) {
      product.items.size - product.promised_to.size
    } else {
      0
    }

    if line.quantity <= spare { return none }
    Shortage { order_id: order.id, sku: line.sku, wanted: line.quantity, spare }
  })
}

pub fn Plan.picks(self, garage: Garage) -> Map<Position, OrderId> {
  var needs =
    @products.map(product => Need { items: product.items, count: product.promised_to.size })
  choose.cheapest_first(garage, edit needs)

  var picks = Map<Position, OrderId>()
  for i, product in @products {
    for chosen, order_id in product.promised_to { picks[needs[i].items[chosen]] = order_id }
  }

  picks
}
