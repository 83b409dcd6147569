// Runs generated days against both the server and a model that's written from the spec's words.
// The model doesn't plan. It plays the helper, and follows each list a step at a time.
import json
import keys
import server/scenarios { Reply, kill, start }
import ./scene { add_box, add_item, ids_in, seller, try_block, try_move, with_server }

with scenarios
with Keys, keys.KeyChecks = scene.fake_keys()

type Pick = Int where 0 <= it < 12
type Product = mug | hat
type Count = Int where 1 <= it <= 2

type Action =
  | add(Product?, Pick)
  | block(Pick, Pick)
  | move(Pick, Pick, Bool)
  | delete(Pick)
  | order(Product, Count)
  | make_list
  | finish
  | abandon
  | crash

type Actions = List<Action> where it.size <= 24

data ModelThing { id: Int, sku: Text?, inside: Int? }
data ModelOrder { id: Int, sku: Text, count: Int, list: Int? = none }

type Model {
  things: List<ModelThing> = [],
  orders: List<ModelOrder> = [],  // Those that haven't been picked.
  set_aside: Set<Int> = Set(),

  // (blocked, blocker), however indirectly. So a thing that leaves only takes its own pairs away.
  blocks: Set<(Int, Int)> = Set(),
}

fn Model.pick(self, n: Pick) -> ModelThing? {
  @things.get(n % max(@things.size, 1)).map(t => copy t)
}

// Picks a container, or the floor.
fn Model.pick_place(self, n: Pick) -> Int? {
  boxes = @things.filter(thing => thing.sku is none)
  boxes.get(n % (boxes.size + 1))?.id
}

// The thing, its container, that one's container, and so on.
fn Model.chain(self, id: Int?) -> List<Int> {
  thing = @things.first_where(each => id == each.id) else return []
  [thing.id] + @chain(thing.inside)
}

fn Model.blockers(self, id: Int) -> List<Int> {
  @blocks.keys().filter(pair => pair.0 == id).map(pair => pair.1)
}

fn Model.pull_out(edit self, id: Int) { @blocks.retain(pair => pair.0 != id and pair.1 != id) }

fn Model.remove(edit self, id: Int) {
  @pull_out(id)
  @things.retain(thing => thing.id != id)
}

fn Model.block(edit self, blocked: ModelThing, blocker: ModelThing) {
  is_possible = blocked.inside == blocker.inside
    and blocked.id != blocker.id
    and not @blocks.has((blocker.id, blocked.id))
  expect try_block(blocked.id, "under", blocker.id).status() == if is_possible { 200 } else { 409 }
  if not is_possible { return }

  for low in @things.filter(each => each.id == blocked.id or @blocks.has((each.id, blocked.id))) {
    for high in [blocker.id] + @blockers(blocker.id) { @blocks.add((low.id, high)) }
  }
}

fn Model.move(edit self, id: Int, into: Int?, lifts: Bool) {
  in_way = (@chain(id) + @chain(into)).flat_map(each => @blockers(each)).filter(each => each != id)
  is_possible = not @chain(into).has(id) and (lifts or in_way.is_empty())
  lifted: List<Int> = if lifts { in_way } else { [] }
  expect try_move([id], into, lifted).status() == if is_possible { 204 } else { 409 }
  if not is_possible { return }

  @pull_out(id)
  for edit thing in @things {
    if thing.id == id { thing.inside = into }
  }
}

fn Model.make_list(edit self) {
  var spare = @things.filter(thing => not @set_aside.has(thing.id)), filled = List<Int>()
  for order in @orders {
    matching = spare.filter(thing => thing.sku == order.sku)
    if order.list is not none or matching.size < order.count { continue }
    spare.retain(thing => not matching.first_items(order.count).has(thing))
    filled.push(order.id)
  }

  list = seller().post("/lists", "")
  expect list.status() == if filled.is_empty() { 409 } else { 201 }
  if filled.is_empty() { return }

  for edit order in @orders {
    if filled.has(order.id) { order.list = list.int_at("id") }
  }

  for item in @follow(list) {
    expect not @set_aside.has(item)
    @set_aside.add(item)
  }
}

// Checks each step as a helper would find it, and returns the items that were fetched.
fn Model.follow(self, list: Reply) -> List<Int> {
  var cleared = Set<Int>(), opened = Set<Int>(), fetched = List<(ModelThing, Int)>()
  for i in 0..list.int_at("steps.size") {
    (action, id) = (list.text_at("steps.{i}.action"), list.int_at("steps.{i}.thing.id"))
    thing =
      @things.first_where(each => each.id == id) else panic("a step names a thing that's gone")
    expect @chain(id).all(each => @blockers(each).all(blocker => cleared.has(blocker)))
    expect @chain(thing.inside).all(container => opened.has(container))

    edit done = if action == "open" { opened } else { cleared }
    expect not done.has(id)
    done.add(id)
    if action == "fetch" {
      fetched.push((thing, list.int_at("steps.{i}.thing.order_id")))
    }
  }

  listed = @orders.filter(order => order.list == list.int_at("id"))
  expect fetched.size == listed.sum(order => order.count)
  for order in listed {
    expect fetched.count(((item, id)) => id == order.id and item.sku == order.sku) == order.count
  }

  fetched.map(((item, _)) => item.id)
}

fn Model.end_list(edit self, is_finished: Bool) {
  id = @orders.filter_map(order => order.list).first() else return
  items = @follow(seller().get("/lists/{id}"))
  @set_aside.retain(item => not items.has(item))
  if is_finished {
    expect seller().post("/lists/{id}/finish", "").status() == 204
    for item in items { @remove(item) }
    @orders.retain(order => order.list != id)
  } else {
    expect seller().delete("/lists/{id}").status() == 204
    for edit order in @orders {
      if order.list == id { order.list = none }
    }
  }
}

fn Model.act(edit self, action: Action, turn: Int) {
  match action {
    :add(product, place) => {
      (sku, inside) = (product.map(each => Text(each.name)), @pick_place(place))
      id = if sku is some(name) { add_item(name, inside) } else { add_box("box", inside) }
      @things.push(ModelThing { id, sku, inside })
    }
    :block(a, b) => @block(@pick(a) else return, @pick(b) else return)
    :move(n, place, lifts) => @move((@pick(n) else return).id, @pick_place(place), lifts)
    :delete(n) => {
      id = (@pick(n) else return).id
      is_free = not @set_aside.has(id) and not @things.any(thing => thing.inside == id)
      expect seller().delete("/things/{id}").status() == if is_free { 204 } else { 409 }
      if is_free { @remove(id) }
    }
    :order(product, count) => {
      id = scene.order("order {turn}", [(product.name, count)])
      @orders.push(ModelOrder { id, sku: product.name, count })
    }
    :make_list => @make_list()
    :finish => @end_list(true)
    :abandon => @end_list(false)
    :crash => {
      kill()
      start([])
    }
  }
}

fn Model.compare(self) {
  stored = seller().get("/things")
  expect ids_in(stored) == @things.map(thing => thing.id)
  for i, thing in @things {
    expect stored.json_at("items.{i}.inside") == json.encode(thing.inside)
  }

  for id in Set.of(@orders.filter_map(order => order.list)) {
    _ = @follow(seller().get("/lists/{id}"))
  }
}

// Random actions seldom build much, so each day starts with a stack of three stocked tubs.
const morning: List<Action> = [
  :add(none, 0),
  :add(none, 1),
  :add(none, 2),
  :block(0, 1),
  :block(1, 2),
  :add(:mug, 0),
  :add(:mug, 0),
  :add(:hat, 0),
  :block(3, 4),
  :block(4, 5),
  :add(:mug, 1),
  :add(:hat, 1),
  :order(:mug, 2),
]

const evening: List<Action> = [:make_list, :finish, :order(:mug, 1), :order(:hat, 1), :make_list]

fn play(actions: [Action]) {
  with_server(() => {
    var model = Model {}
    for turn, action in morning + actions + evening {
      model.act(action, turn)
      if turn >= morning.size { model.compare() }
    }
  })
}

test "the server agrees with the model, and a helper can follow every list" (actions: Actions) {
  set_time_limit(5m)
  play(actions)
}

// Generated days seldom do this.
test "a list can be followed after the middle of a stack has gone" {
  play(each([Action.move(1, 3, true)], [Action.delete(4)]))
}
