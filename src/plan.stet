// Decides which orders can be filled, and which item goes to which.
import json { Json }
import ./access { OrderId }
import ./choose { Need }
import ./garage { Garage, Position }
import ./orders { Line, Order }

// `spare` is what older orders had left.
pub data Shortage { order_id: OrderId, sku: Text, wanted: Int, spare: Int }
pub Shortage is Json

// One product's spare items, and an order for each of those that's been promised.
data Stock { items: List<Position>, promised_to: List<OrderId> = [] }

// How the stock is shared out, before any item has been chosen.
pub type Plan { products: Map<Text, Stock>, pub readonly short: List<Shortage> }
  claim every _, product in @products { product.promised_to.size <= product.items.size }

spec fn quantity_in(lines: [Line], sku: Text) -> Int {
  lines.sum(line => if line.sku == sku { line.quantity } else { 0 })
}

spec fn asked_for(order: Order, sku: Text) -> Int { quantity_in(order.lines.value, sku) }

spec fn left_by(garage: Garage, older: [Order], sku: Text) -> Int {
  garage.spare_count(sku) - older.sum(each => asked_for(each, sku))
}

spec fn can_fill(garage: Garage, older: [Order], order: Order) -> Bool {
  every line in order.lines.value { line.quantity <= left_by(garage, older, line.sku) }
}

// The orders that can be filled whole from the spare items that older ones have left.
spec fn filled(garage: Garage, waiting: [Order]) -> [Order] {
  order = waiting.last() else return []
  older = filled(garage, waiting[..waiting.size - 1])
  if can_fill(garage, older, order) { older + [order] } else { older }
}

// How many items of a product the order with this id asks for. It's 0 if that isn't among them.
spec fn owed(orders: [Order], id: OrderId, sku: Text) -> Int {
  orders.sum(order => if order.id == id { asked_for(order, sku) } else { 0 })
}

// How many items of a product are picked for an order.
spec fn given(garage: Garage, picks: Map<Position, OrderId>, id: OrderId, sku: Text) -> Int {
  picks.entry_list().count(pick => {
    pick.value == id and garage.spots.get(pick.key) is some(spot) and spot.is_spare_of(sku)
  })
}

// Says which item goes to which order.
pub fn pick(garage: Garage, waiting: [Order]) -> Map<Position, OrderId> {
  // No item is taken from an order that has it already, or from a list that holds it, and none
  // is marked.
  claim every at, _ in result { garage.spots.get(at) is some(spot) and spot.is_spare() }

  // Each order that can be filled gets just what it asked for, and no other gets anything.
  claim every id: OrderId {
    every sku: Text {
      given(garage, result, id, sku) == owed(filled(garage, waiting), id, sku)
    }
  }

  for_orders(garage, waiting).picks(garage)
}

spec fn promised(stock: Map<Text, Stock>, id: OrderId, sku: Text) -> Int {
  if stock.get(sku) is some(product) { product.promised_to.count_of(id) } else { 0 }
}

spec fn is_from(stock: Map<Text, Stock>, garage: Garage) -> Bool {
  every sku, product in stock { garage.are_spare(sku, product.items) }
}

// An order is filled whole or not at all, and earlier ones are served first.
pub fn for_orders(garage: Garage, waiting: [Order]) -> Plan {
  claim is_from(result.products, garage)
  claim every id: OrderId {
    every sku: Text {
      promised(result.products, id, sku) == owed(filled(garage, waiting), id, sku)
    }
  }

  var stock = spare_stock(garage), short = List<Shortage>()
  for i, order in waiting {
    invariant is_from(stock, garage)
    invariant every _, product in stock { product.promised_to.size <= product.items.size }
    invariant every sku: Text {
      unpromised(stock, sku) == left_by(garage, filled(garage, waiting[..i]), sku)
    }

    invariant every id: OrderId {
      every sku: Text {
        promised(stock, id, sku) == owed(filled(garage, waiting[..i]), id, sku)
      }
    }

    missing = shortages(stock, order)
    spec older = filled(garage, waiting[..i])
    prove missing.is_empty() == can_fill(garage, older, order)
    prove filled(garage, waiting[..i + 1])
      == if missing.is_empty() { older + [order] } else { older }
    if missing.is_empty() { promise(edit stock, order) } else { short.append(missing) }
  }

  Plan { products: stock, short }
}

fn spare_stock(garage: Garage) -> Map<Text, Stock> {
  claim is_from(result, garage)
  claim every _, product in result { product.promised_to.is_empty() }
  claim every sku: Text { unpromised(result, sku) == garage.spare_count(sku) }

  var stock = Map<Text, Stock>()
  for sku, items in garage.spare_items() { stock[sku] = Stock { items } }
  stock
}

fn unpromised(stock: Map<Text, Stock>, sku: Text) -> Int {
  if stock.get(sku) is some(product) { product.items.size - product.promised_to.size } else { 0 }
}

fn shortages(stock: Map<Text, Stock>, order: Order) -> List<Shortage> {
  claim result.is_empty()
    == every line in order.lines.value { line.quantity <= unpromised(stock, line.sku) }

  order.lines.value.filter_map(line => {
    spare = unpromised(stock, line.sku)
    if line.quantity <= spare { return none }
    Shortage { order_id: order.id, sku: line.sku, wanted: line.quantity, spare }
  })
}

fn promise(edit stock: Map<Text, Stock>, order: Order) {
  proved require every line in order.lines.value { line.quantity <= unpromised(stock, line.sku) }
  proved require every _, product in stock { product.promised_to.size <= product.items.size }
  claim every _, product in stock { product.promised_to.size <= product.items.size }
  claim every sku, product in stock {
    (old stock).get(sku) is some(before) and product.items == before.items
  }

  claim every sku: Text {
    unpromised(stock, sku) == unpromised(old stock, sku) - asked_for(order, sku)
  }

  claim every id: OrderId {
    every sku: Text {
      promised(stock, id, sku)
        == promised(old stock, id, sku) + if id == order.id { asked_for(order, sku) } else { 0 }
    }
  }

  lines = order.lines.value
  prove lines.all_distinct(line => line.sku)
  for i, line in lines {
    invariant every _, product in stock { product.promised_to.size <= product.items.size }
    invariant every j in i..lines.size { lines[j].quantity <= unpromised(stock, lines[j].sku) }
    invariant every sku: Text {
      unpromised(stock, sku) == unpromised(old stock, sku) - quantity_in(lines[..i], sku)
    }

    invariant every id: OrderId {
      every sku: Text {
        promised(stock, id, sku)
          == promised(old stock, id, sku)
            + if id == order.id { quantity_in(lines[..i], sku) } else { 0 }
      }
    }

    edit product = stock.get(line.sku) else panic("the order has no shortage")
    product.promised_to.grow_by(line.quantity, order.id)
  }
}

fn Plan.picks(self, garage: Garage) -> Map<Position, OrderId> {
  proved require is_from(@products, garage)
  claim every at, _ in result { garage.spots.get(at) is some(spot) and spot.is_spare() }
  claim every id: OrderId {
    every sku: Text {
      given(garage, result, id, sku) == promised(@products, id, sku)
    }
  }

  (skus, products) = (@products.keys(), @products.values())
  var needs =
    products.map(product => Need { items: product.items, count: product.promised_to.size })
  choose.cheapest_first(garage, edit needs)

  var picks = Map<Position, OrderId>()
  for i, product in products {
    invariant every at, _ in picks { garage.spots.get(at) is some(spot) and spot.is_spare() }
    invariant every at, _ in picks {
      any j in 0..i { garage.spots[at].is_spare_of(skus[j]) }
    }

    invariant every id: OrderId {
      every sku: Text {
        given(garage, picks, id, sku)
          == if skus[..i].has(sku) { promised(@products, id, sku) } else { 0 }
      }
    }

    prove @products.get(skus[i]) == some(product)
    prove not skus[..i].has(skus[i])
    prove is_permutation(needs[i].items, product.items)
    proof permutation_distinct(needs[i].items, product.items, at => at)
    prove garage.are_spare(skus[i], needs[i].items)
    hand_out(edit picks, garage, skus[i], needs[i].items, product.promised_to)
  }

  picks
}

// Gives the first of a product's items to the first of these orders, and so on.
fn hand_out(
  edit picks: Map<Position, OrderId>,
  garage: Garage,
  product: Text,
  items: [Position],
  to: [OrderId],
) {
  proved require garage.are_spare(product, items) and every at in items { not picks.has(at) }
  claim every at, _ in picks { (old picks).has(at) or items.has(at) }
  claim every id: OrderId {
    every sku: Text {
      given(garage, picks, id, sku)
        == given(garage, old picks, id, sku) + if sku == product { to.count_of(id) } else { 0 }
    }
  }

  for chosen, order_id in to {
    invariant every at, _ in picks { (old picks).has(at) or items[..chosen].has(at) }
    invariant every id: OrderId {
      every sku: Text {
        given(garage, picks, id, sku)
          == given(garage, old picks, id, sku)
            + if sku == product { to[..chosen].count_of(id) } else { 0 }
      }
    }

    picks[items[chosen]] = order_id
  }
}
