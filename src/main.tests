// Runs generated days against both the server and a model that's written from the spec's words.
// The model doesn't plan. It plays the helper, and follows each list a step at a time.
import json
import keys
import server/scenarios { Reply, kill, start }
import server/test_db
import ./scene { add_box, add_item, ids_in, seller, try_block, try_move, with_server }

with scenarios
with Keys, keys.KeyChecks = scene.fake_keys()

type Pick = Int where 0 <= it < 12
type Picks = List<Pick> where it.size <= 2
type Product = mug | hat
type How = under | behind
type Lifting = all | all_but(Pick) | nothing
type Count = Int where 1 <= it <= 2

type Action =
  | add(Product?, Pick)
  | block(Pick, How, Pick)
  | block_with_neighbor(Pick, How, Pick)
  | unblock(Pick)
  | move(Pick, Picks, Pick, Lifting)  // A thing, any others that go with it, and where to.
  | delete(Pick)
  | order(Product, Count)
  | make_list
  | finish
  | abandon
  | crash

type Actions = List<Action> where it.size <= 24

data ModelThing { id: Int, sku: Text?, inside: Int? }
data ModelBlock { blocked: Int, blocker: Int, how: How }
data ModelOrder { id: Int, sku: Text, count: Int, list: Int? = none }

type Model {
  things: List<ModelThing> = [],
  orders: List<ModelOrder> = [],  // Those that haven't been picked.
  set_aside: Set<Int> = Set(),
  blocks: List<ModelBlock> = [],
}

fn pick<T: Copy>(choices: [T], n: Pick) -> T? { copy choices.get(n % max(choices.size, 1)) }

fn Model.pick(self, n: Pick) -> ModelThing? { pick(@things, n) }

// Picks a container, or the floor.
fn Model.pick_place(self, n: Pick) -> Int? {
  boxes = @things.filter(thing => thing.sku is none)
  boxes.get(n % (boxes.size + 1))?.id
}

// The thing, its container, that one's container, and so on.
fn Model.chain(self, id: Int?) -> List<Int> {
  thing = @things.first_where(each => id == each.id) else return []
  [thing.id] + @chain(thing.inside)
}

// Those that block it, however indirectly.
fn Model.blockers(self, id: Int) -> List<Int> {
  direct = @blocks.filter(block => block.blocked == id).map(block => block.blocker)
  Set.of(direct + direct.flat_map(each => @blockers(each))).keys()
}

// All that has to be cleared to reach a thing.
fn Model.in_way(self, id: Int?) -> List<Int> { @chain(id).flat_map(each => @blockers(each)) }

fn Model.has_block(self, blocked: Int, blocker: Int) -> Bool {
  @blocks.any(block => block.blocked == blocked and block.blocker == blocker)
}

// What blocked each now blocks what it blocked. A block that's there already stays as it is.
fn Model.pull_out(edit self, leaving: [Int]) {
  before = copy self
  var links = copy @blocks
  for id in leaving {
    (below, above) =
      (links.filter(each => each.blocker == id), links.filter(each => each.blocked == id))
    links.retain(each => each.blocker != id and each.blocked != id)
    for low in below {
      for high in above {
        how: How = if low.how is :under and high.how is :under { :under } else { :behind }
        links.push(ModelBlock { blocked: low.blocked, blocker: high.blocker, how })
      }
    }
  }

  @blocks.retain(block => not leaving.has(block.blocked) and not leaving.has(block.blocker))
  for link in links.sorted_by(each => each.how is :behind) {
    if not @has_block(link.blocked, link.blocker) { @blocks.push(link) }
  }

  // Nothing that stays is forgotten.
  for thing in @things.filter(each => not leaving.has(each.id)) {
    expect @blockers(thing.id).sorted()
      == before.blockers(thing.id).filter(id => not leaving.has(id)).sorted()
  }
}

fn Model.remove(edit self, ids: [Int]) {
  @pull_out(ids)
  @things.retain(thing => not ids.has(thing.id))
}

// The reply's status, or its code if it's a 409.
fn outcome(reply: Reply) -> Text {
  if reply.status() == 409 { reply.text_at("code") } else { "{reply.status()}" }
}

fn Model.block(edit self, blocked: ModelThing, how: How, blocker: ModelThing) {
  expected = if blocked.inside != blocker.inside {
    "not_neighbors"
  } else if blocked.id == blocker.id or @blockers(blocker.id).has(blocked.id) {
    "loop"
  } else {
    "200"
  }

  expect outcome(try_block(blocked.id, how.name, blocker.id)) == expected
  if expected != "200" { return }

  @blocks.retain(block => block.blocked != blocked.id or block.blocker != blocker.id)
  @blocks.push(ModelBlock { blocked: blocked.id, blocker: blocker.id, how })
}

fn Model.unblock(edit self, n: Pick) {
  block = pick(@blocks, n) else return
  expect seller().delete("/things/{block.blocked}/blockers/{block.blocker}").status() == 204
  @blocks.retain(each => each != block)
}

fn Model.to_lift(self, moving: [Int], into: Int?) -> List<Int> {
  (moving.flat_map(id => @in_way(id)) + @in_way(into)).filter(id => not moving.has(id))
}

fn Model.move(edit self, moving: [Int], into: Int?, lifting: Lifting) {
  needed = @to_lift(moving, into)
  lifted: List<Int> = match lifting {
    :all => needed
    :all_but(n) => needed.filter(id => pick(needed, n) != id)
    :nothing => []
  }

  expected = if @chain(into).any(id => moving.has(id)) {
    "loop"
  } else if lifted != needed {
    "blocked"
  } else {
    "204"
  }

  expect outcome(try_move(moving, into, lifted)) == expected
  if expected != "204" { return }

  @pull_out(moving)
  for edit thing in @things {
    if moving.has(thing.id) { thing.inside = into }
  }
}

fn Model.make_list(edit self) {
  var spare = @things.filter(thing => not @set_aside.has(thing.id)), filled = List<Int>()
  for order in @orders {
    matching = spare.filter(thing => thing.sku == order.sku)
    if order.list is not none or matching.size < order.count { continue }
    spare.retain(thing => not matching.first_items(order.count).has(thing))
    filled.push(order.id)
  }

  list = seller().post("/lists", "")
  expect list.status() == if filled.is_empty() { 409 } else { 201 }
  if filled.is_empty() { return }

  for edit order in @orders {
    if filled.has(order.id) { order.list = list.int_at("id") }
  }

  for item in @follow(list) {
    expect not @set_aside.has(item)
    @set_aside.add(item)
  }
}

// Checks each step as a helper would find it, and returns the items that were fetched.
fn Model.follow(self, list: Reply) -> List<Int> {
  var cleared = Set<Int>(), opened = Set<Int>(), fetched = List<(ModelThing, Int)>()
  for i in 0..list.int_at("steps.size") {
    (action, id) = (list.text_at("steps.{i}.action"), list.int_at("steps.{i}.thing.id"))
    thing =
      @things.first_where(each => each.id == id) else panic("a step names a thing that's gone")
    expect @chain(id).all(each => @blockers(each).all(blocker => cleared.has(blocker)))
    expect @chain(thing.inside).all(container => opened.has(container))

    edit done = if action == "open" { opened } else { cleared }
    expect not done.has(id)
    done.add(id)
    if action == "fetch" {
      fetched.push((thing, list.int_at("steps.{i}.thing.order_id")))
    }
  }

  listed = @orders.filter(order => order.list == list.int_at("id"))
  expect fetched.size == listed.sum(order => order.count)
  for order in listed {
    expect fetched.count(((item, id)) => id == order.id and item.sku == order.sku) == order.count
  }

  fetched.map(((item, _)) => item.id)
}

fn Model.end_list(edit self, is_finished: Bool) {
  id = @orders.filter_map(order => order.list).first() else return
  items = @follow(seller().get("/lists/{id}"))
  @set_aside.retain(item => not items.has(item))
  if is_finished {
    expect seller().post("/lists/{id}/finish", "").status() == 204
    @remove(items)
    @orders.retain(order => order.list != id)
  } else {
    expect seller().delete("/lists/{id}").status() == 204
    for edit order in @orders {
      if order.list == id { order.list = none }
    }
  }
}

fn Model.act(edit self, action: Action, turn: Int) {
  match action {
    :add(product, place) => {
      (sku, inside) = (product.map(each => Text(each.name)), @pick_place(place))
      id = if sku is some(name) { add_item(name, inside) } else { add_box("box", inside) }
      @things.push(ModelThing { id, sku, inside })
    }
    :block(a, how, b) => @block(@pick(a) else return, how, @pick(b) else return)
    :block_with_neighbor(a, how, b) => {
      thing = @pick(a) else return
      neighbors = @things.filter(each => each.inside == thing.inside and each.id != thing.id)
      @block(thing, how, pick(neighbors, b) else return)
    }
    :unblock(n) => @unblock(n)
    :move(first, others, place, lifting) => {
      moving = ([first] + others).filter_map(n => @pick(n)?.id)
      if not moving.is_empty() { @move(moving, @pick_place(place), lifting) }
    }
    :delete(n) => {
      id = (@pick(n) else return).id
      is_free = not @set_aside.has(id) and not @things.any(thing => thing.inside == id)
      expect seller().delete("/things/{id}").status() == if is_free { 204 } else { 409 }
      if is_free { @remove([id]) }
    }
    :order(product, count) => {
      id = scene.order("order {turn}", [(product.name, count)])
      @orders.push(ModelOrder { id, sku: product.name, count })
    }
    :make_list => @make_list()
    :finish => @end_list(true)
    :abandon => @end_list(false)
    :crash => {
      kill()
      start([])
    }
  }
}

fn Model.compare(self) {
  stored = seller().get("/things")
  expect ids_in(stored) == @things.map(thing => thing.id)
  for i, thing in @things {
    expect stored.json_at("items.{i}.inside") == json.encode(thing.inside)
  }

  saved = test_db.rows("select concat_ws(' ', blocked, how, blocker) from block")
    .filter_map(row => copy row[0])
  expect saved.sorted()
    == @blocks.map(block => "{block.blocked} {block.how.name} {block.blocker}").sorted()

  for id in Set.of(@orders.filter_map(order => order.list)) {
    _ = @follow(seller().get("/lists/{id}"))
  }
}

// Random actions seldom build much, so each day starts with a stack of three stocked tubs.
const morning: List<Action> = [
  :add(none, 0),
  :add(none, 1),
  :add(none, 2),
  :block(0, :under, 1),
  :block(1, :under, 2),
  :add(:mug, 0),
  :add(:mug, 0),
  :add(:hat, 0),
  :block(3, :behind, 4),
  :block(4, :under, 5),
  :add(:mug, 1),
  :add(:hat, 1),
  :order(:mug, 2),
]

const evening: List<Action> = [:make_list, :finish, :order(:mug, 1), :order(:hat, 1), :make_list]

fn play(actions: [Action]) {
  with_server(() => {
    var model = Model {}
    for turn, action in morning + actions + evening {
      model.act(action, turn)
      if turn >= morning.size { model.compare() }
    }
  })
}

test "the server agrees with the model, and a helper can follow every list" (actions: Actions) {
  set_time_limit(5m)
  play(actions)
}

// Generated days seldom do this.
test "a list can be followed after the middle of a stack has gone" {
  play(each([Action.move(1, [], 3, :all)], [Action.delete(4)]))
}

test "several things move together, and a gap with two ways across it closes" {
  play([
    :add(none, 3),
    :block(0, :behind, 8),
    :block(8, :under, 2),
    :move(1, [8], 2, :nothing),
    :move(each(1, 8), [each(1, 2, 8)], each(0, 4), :all),
    :block(0, :behind, 2),
    :move(3, [0, 5], 2, :all_but(0)),
    :move(3, [0, 5], 2, :all),
    :unblock(0),
  ])
}

test "a block that's recorded already is kept when a gap closes across it" {
  play([:block(0, :behind, 2), :block(3, :under, 5), :move(1, [4], 3, :all)])
}
