import ./orders { Line }
import ./sketch { Drawing, Product, garage_of, rows_of }
import ./things

fn order_of(id: Int, wanted: [(Str, Int)]) -> Order {
  lines = wanted.map(((sku, quantity)) => Line { sku, quantity })
  Order { id: OrderId(id), reference: "{id}", lines: json.AsText(lines) }
}

fn items_for(drawn: Garage, waiting: [Order], order_id: OrderId) -> List<things.Thing> {
  pick(drawn, waiting)
    .filter_map((at, id) => if id == order_id { copy drawn.spots[at].thing } else { none })
}

test "an order that's short holds nothing, so a later one gets the stock" {
  drawn = garage_of(["MUG1", "HAT1"])
  waiting = [
    order_of(1, [("MUG", 1), ("PEN", 2)]),
    order_of(2, [("MUG", 1)]),
    order_of(3, [("MUG", 1)]),
  ]
  made = for_orders(drawn, waiting)
  expect pick(drawn, waiting).values() == [OrderId(2)]
  expect made.short == [
    Shortage { order_id: OrderId(1), sku: "PEN", wanted: 2, spare: 0 },
    Shortage { order_id: OrderId(3), sku: "MUG", wanted: 1, spare: 0 },
  ]
}

type Wanted = Int where 0 <= it <= 2

test "each order gets exactly what it asked for from the spare items, or is short and gets nothing" (
  drawing: Drawing,
  baskets: List<[Wanted; 3]>,
) {
  (drawn_things, links) = rows_of(drawing)
  var stored = drawn_things
  for i, edit thing in stored {
    if i % 4 == 3 and thing.kind is :stock { thing.order_id = OrderId(-1) }
    if i % 8 == 1 and thing.kind is :stock { thing.held_by = 1 }
  }

  var waiting = List<Order>()
  for i, basket in baskets {
    wanted = Product.all.map(product => (product.name, Int(basket[Int(product)])))
    if basket.sum() > 0 { waiting.push(order_of(i, wanted.filter(line => line.1 > 0))) }
  }

  drawn = Garage.of(stored, links)
  made = for_orders(drawn, waiting)
  var left = stored.filter(thing => thing.order_id is none and thing.held_by is none)
  for order in waiting {
    lines = order.lines.value
    got = items_for(drawn, waiting, order.id)
    can_fill = lines.all(line => left.count(thing => thing.sku == line.sku) >= line.quantity)
    expect made.short.any(each => each.order_id == order.id) == not can_fill
    expect got.size == if can_fill { lines.sum(line => line.quantity) } else { 0 }
    expect not can_fill
      or lines.all(line => got.count(thing => thing.sku == line.sku) == line.quantity)
    expect got.all(thing => left.has(thing))
    left.retain(thing => not got.has(thing))
  }
}
