// A slow, plain model of the garage, written from the spec's words. It doesn't plan or call the
// server, and it shares no code with the program, so that one slip can't be in both.
import ../scene { Tick }

pub type How = under | behind
pub type Problem = missing | damaged

// Chooses among whatever there is at the time, so it can be drawn before any id is known.
pub type Pick = Int where 0 <= it < 12

pub fn pick<T: Copy>(choices: [T], n: Pick) -> T? { copy choices.get(n % max(choices.size, 1)) }

pub data ModelThing {
  id: Int,
  sku: Text?,
  label: Text,
  inside: Int?,
  order: Int? = none,
  held_by: Int? = none,
  problem: Problem? = none,
}

pub data ModelBlock { blocked: Int, blocker: Int, how: How }
pub data ModelLine { sku: Text, count: Int }
pub data ModelOrder { id: Int, lines: List<ModelLine>, list: Int? = none, is_picked: Bool = false }

pub data Model {
  things: List<ModelThing> = [],
  blocks: List<ModelBlock> = [],
  orders: List<ModelOrder> = [],
  open_lists: List<Int> = [],
  sent_for: Map<Int, Int> = Map(),  // For each item, the last list that was told to fetch it.
  times_buried: Map<Text, Int> = Map(),
  ticked: Map<Int, List<Tick>> = Map(),  // For each open list.
  made_with: Set<(Int, Int)> = Set(),    // Each list, with each item that it had at first.

  // Each list, with each thing that the seller has set down since that list last took it out.
  set_down: Set<(Int, Int)> = Set(),
}

// ## What's in the way

// The thing, its container, that one's container, and so on.
pub fn Model.chain(self, id: Int?) -> List<Int> {
  thing = @things.first_where(each => id == each.id) else return []
  [thing.id] + @chain(thing.inside)
}

// Whether a thing is one of these, or is inside one at any depth.
pub fn Model.is_within(self, id: Int?, boxes: [Int]) -> Bool {
  @chain(id).any(each => boxes.has(each))
}

// Those that block it, however indirectly.
pub fn Model.blockers(self, id: Int) -> List<Int> {
  direct = @blocks.filter(block => block.blocked == id).map(block => block.blocker)
  Set.of(direct + direct.flat_map(each => @blockers(each))).keys()
}

// All that has to be cleared to reach a thing.
pub fn Model.in_way(self, id: Int?) -> List<Int> { @chain(id).flat_map(each => @blockers(each)) }

pub fn Model.to_lift(self, moving: [Int], into: Int?) -> List<Int> {
  (moving.flat_map(id => @in_way(id)) + @in_way(into)).filter(id => not moving.has(id))
}

// Whether these steps have cleared all that's in a thing's way, and opened all that it's inside.
pub fn Model.is_dug_out(self, id: Int, by: [Tick]) -> Bool {
  @in_way(id).all(blocker => by.any(step => step.thing == blocker and step.action != "open"))
    and @chain(id)[1..].all(box => by.has(Tick { action: "open", thing: box }))
}

// Each item is fetched, all that's in its way is cleared, and each container around it is opened.
pub fn Model.steps_for(self, items: [Int]) -> Int {
  Set.of(items + items.flat_map(id => @in_way(id))).size
    + Set.of(items.flat_map(id => copy @chain(id)[1..])).size
}

// ## Stock

pub fn Model.spare(self, sku: Str) -> List<ModelThing> {
  @things.filter(
    thing => thing.sku == sku
      and thing.order is none
      and thing.held_by is none
      and thing.problem is none
  )
}

// Returns the waiting orders that can be filled, oldest first, and what the others lack.
pub fn Model.share_out(self) -> (List<Int>, List<Text>) {
  var promised = List<ModelLine>(), filled = List<Int>(), short = List<Text>()
  for order in @orders.filter(each => each.list is none) {
    lacks = order.lines.filter_map(line => {
      spare = @spare(line.sku).size
        - promised.filter(each => each.sku == line.sku).sum(each => each.count)
      if spare < line.count { "{order.id} {line.sku} {line.count} {spare}" } else { none }
    })

    short.extend(lacks)
    if lacks.is_empty() {
      promised.extend(order.lines)
      filled.push(order.id)
    }
  }

  (filled, short)
}

// The fewest steps that fetch a spare item of this product.
pub fn Model.easiest(self, sku: Str) -> Int? {
  @spare(sku).map(item => @steps_for([item.id])).min()
}

pub fn Model.sold(self, sku: Str) -> Int {
  lines = @orders.filter(order => order.is_picked).flat_map(order => order.lines)
  lines.filter(line => line.sku == sku).sum(line => line.count)
}

// ## Lists

// The items that are set aside for a list's orders.
pub fn Model.items_of(self, list: Int) -> List<ModelThing> {
  @things.filter(thing => @orders.any(order => thing.order == order.id and order.list == list))
}

pub fn Model.done(self, list: Int) -> List<Tick> { copy @ticked.get(list) else [] }

pub fn Model.has_done(self, list: Int, action: Str, id: Int) -> Bool {
  @done(list).has(Tick { action, thing: id })
}

// What a list's unfetched items need, less what's done. A fetched item is out of the way.
pub fn Model.left(self, list: Int) -> Set<Tick> {
  unfetched = @items_of(list).map(item => item.id).filter(id => not @has_done(list, "fetch", id))
  var needed = Set<Tick>()
  for item in unfetched {
    needed.add(Tick { action: "fetch", thing: item })
    for id in @chain(item)[1..] { needed.add(Tick { action: "open", thing: id }) }
    for id in @in_way(item) {
      if unfetched.has(id) or @has_done(list, "fetch", id) { continue }
      needed.add(Tick { action: "lift", thing: id })
    }
  }

  needed.difference(Set.of(@done(list)))
}

pub fn Model.set_aside(edit self, item: Int, order: Int, list: Int) {
  edit thing = @things.first_where(each => each.id == item) else panic("there's no such item")
  expect thing.order is none and thing.problem is none
  thing.order = order

  // Whatever has become of its order, another helper may have the item in their hands.
  if @sent_for.get(item) is some(other) { expect not @open_lists.has(other) }
  @sent_for[item] = list
}

pub fn Model.release(edit self, order: Int, held_by: Int? = none) {
  for edit thing in @things {
    if thing.order == order {
      thing.order = none
      thing.held_by = held_by
    }
  }
}

pub fn Model.close(edit self, list: Int) {
  @open_lists.retain(each => each != list)
  _ = @ticked.swap_remove(list)
  for edit thing in @things {
    if thing.held_by == list { thing.held_by = none }
  }
}

// ## Changes to the garage

pub fn Model.change(edit self, id: Int, how: fn(edit ModelThing)) {
  for edit thing in @things {
    if thing.id == id { how(edit thing) }
  }
}

// The things keep the blocks between them, and lose those with things that stay.
pub fn Model.put(edit self, moving: [Int], into: Int?) {
  between = @blocks.filter(block => moving.has(block.blocked) and moving.has(block.blocker))
  @pull_out(moving)
  @blocks.extend(between)
  @record_place(moving)
  @strike("lift", @things.map(thing => thing.id).filter(id => @is_within(id, moving)))
  for edit thing in @things {
    if moving.has(thing.id) { thing.inside = into }
  }
}

pub fn Model.remove(edit self, ids: [Int]) {
  @pull_out(ids)
  @things.retain(thing => not ids.has(thing.id))
  for _, edit steps in @ticked { steps.retain(step => not ids.has(step.thing)) }
}

// What blocked each now blocks what it blocked. A block that's there already stays as it is.
pub fn Model.pull_out(edit self, leaving: [Int]) {
  before = copy self
  var links = copy @blocks
  for id in leaving {
    (below, above) =
      (links.filter(each => each.blocker == id), links.filter(each => each.blocked == id))
    links.retain(each => each.blocker != id and each.blocked != id)
    for low in below {
      for high in above {
        how: How = if low.how is :under and high.how is :under { :under } else { :behind }
        links.push(ModelBlock { blocked: low.blocked, blocker: high.blocker, how })
      }
    }
  }

  @blocks.retain(block => not leaving.has(block.blocked) and not leaving.has(block.blocker))
  for link in links.sorted_by(each => each.how is :behind) {
    if not @has_block(link.blocked, link.blocker) { @blocks.push(link) }
  }

  // Nothing that stays is forgotten.
  for thing in @things.filter(each => not leaving.has(each.id)) {
    expect @blockers(thing.id).sorted()
      == before.blockers(thing.id).filter(id => not leaving.has(id)).sorted()
  }
}

// The seller has said where these things are, so they aren't in any helper's hands.
pub fn Model.record_place(edit self, ids: [Int]) {
  for action in ["lift", "fetch"] { @strike(action, ids) }
  for list in @open_lists { @set_down.extend(ids.map(id => (list, id))) }
}

fn Model.strike(edit self, action: Str, ids: [Int]) {
  for _, edit steps in @ticked {
    steps.retain(step => not (step.action == action and ids.has(step.thing)))
  }
}

fn Model.has_block(self, blocked: Int, blocker: Int) -> Bool {
  @blocks.any(block => block.blocked == blocked and block.blocker == blocker)
}
