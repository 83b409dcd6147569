// Runs generated days against both the server and a model that's written from the spec's words.
// The model doesn't plan. It plays the helper, and follows each list a step at a time.
import json
import keys
import random
import server/scenarios { Reply, kill, start }
import ./model/checks { check_close_up, check_reach, expected_put_back, follow }
import ./model/state { How, Model, ModelBlock, ModelLine, ModelOrder, ModelThing, Problem }
import ./scene {
  Tick, add_box, add_item, finish_list, new_list, seller, show_list, ticks_in, try_block,
  try_finish, try_list, try_move, with_server,
}

with scenarios
with Keys, keys.KeyChecks = scene.fake_keys()

type Pick = Int where 0 <= it < 12
type Picks = List<Pick> where it.size <= 12
type Product = mug | hat
type Lifting = all | all_but(Pick) | nothing
type Count = Int where 0 <= it <= 2

type Action =
  | add(Product?, Pick)
  | block(Pick, How, Pick)
  | block_with_neighbor(Pick, How, Pick)
  | unblock(Pick)
  | move(Pick, Picks, Pick, Lifting)  // A thing, any others that go with it, and where to.
  | delete(Pick)
  | correct(Pick, Product?, is_relabeled: Bool)
  | order(mugs: Count, hats: Count)
  | cancel(Pick)
  | make_list
  | tick_first(Pick, Pick)  // A list, and how many of its steps.
  | tick_any(Pick, Picks)   // These may be out of order, done already, or not steps at all.
  | report(Pick, Pick, Problem)
  | clear_mark(Pick)
  | finish(Pick)
  | abandon(Pick)
  | take_suggestion(Pick)
  | crash

type Actions = List<Action> where it.size <= 24

data ModelMove is json.Json { things: List<Int>, into: Int?, lifted: List<Int> }
data ModelCorrection is json.Json { sku: Text?, label: Text? }

fn pick<T: Copy>(choices: [T], n: Pick) -> T? { copy choices.get(n % max(choices.size, 1)) }

fn Model.pick(self, n: Pick) -> ModelThing? { pick(@things, n) }

// Picks a container, or the floor.
fn Model.pick_place(self, n: Pick) -> Int? {
  boxes = @things.filter(thing => thing.sku is none)
  boxes.get(n % (boxes.size + 1))?.id
}

// The reply's status, or its code if it's a 409.
fn outcome(reply: Reply) -> Text {
  if reply.status() == 409 { reply.text_at("code") } else { "{reply.status()}" }
}

// With no sku, it adds a box.
fn Model.add(edit self, sku: Text?, inside: Int?) {
  id = if sku is some(name) { add_item(name, inside) } else { add_box("box", inside) }
  @things.push(ModelThing { id, sku, label: sku else "box", inside })
}

fn Model.delete(edit self, thing: ModelThing) {
  expected = if thing.order is not none {
    "set_aside"
  } else if @things.any(each => each.inside == thing.id) {
    "not_empty"
  } else {
    "204"
  }

  expect outcome(seller().delete("/things/{thing.id}")) == expected
  if expected == "204" { @remove([thing.id]) }
}

fn Model.clear_mark(edit self, id: Int) {
  expect seller().delete("/things/{id}/problem").status() == 204
  @change(id, thing => thing.problem = none)
}

fn Model.block(edit self, blocked: ModelThing, how: How, blocker: ModelThing) {
  expected = if blocked.inside != blocker.inside {
    "not_neighbors"
  } else if blocked.id == blocker.id or @blockers(blocker.id).has(blocked.id) {
    "loop"
  } else {
    "200"
  }

  expect outcome(try_block(blocked.id, how.name, blocker.id)) == expected
  if expected != "200" { return }

  @blocks.retain(block => block.blocked != blocked.id or block.blocker != blocker.id)
  @blocks.push(ModelBlock { blocked: blocked.id, blocker: blocker.id, how })
  @record_place([blocker.id])
}

fn Model.unblock(edit self, n: Pick) {
  block = pick(@blocks, n) else return
  expect seller().delete("/things/{block.blocked}/blockers/{block.blocker}").status() == 204
  @blocks.retain(each => each != block)
}

fn Model.move(edit self, named: [Int], into: Int?, lifting: Lifting) {
  // A thing that's inside another of them is carried along, as if it hadn't been named.
  moving = named.filter(id => not @chain(id)[1..].any(box => named.has(box)))
  needed = @to_lift(moving, into)
  lifted: List<Int> = match lifting {
    :all => needed
    :all_but(n) => needed.filter(id => pick(needed, n) != id)
    :nothing => []
  }

  expected = if @is_within(into, named) {
    "loop"
  } else if lifted != needed {
    "blocked"
  } else {
    "204"
  }

  expect outcome(try_move(named, into, lifted)) == expected
  if expected != "204" { return }

  before = copy self
  @put(moving, into)

  // Whatever the move names, no box loses its contents, and what moves together stays as stacked.
  for i, thing in before.things {
    if before.is_within(thing.inside, named) { expect @things[i].inside == thing.inside }
  }

  for block in before.blocks + @blocks {
    if before.is_within(block.blocked, named) and before.is_within(block.blocker, named) {
      expect before.blocks.has(block) and @blocks.has(block)
    }
  }
}

fn Model.place_order(edit self, reference: Str, lines: [ModelLine]) {
  reply = scene.try_order(reference, lines.map(line => (line.sku[..], line.count)))
  expect reply.status() == if lines.is_empty() { 400 } else { 201 }
  if not lines.is_empty() { @orders.push(ModelOrder { id: reply.int_at("id"), lines }) }
}

fn Model.cancel(edit self, order: ModelOrder) {
  reply = seller().delete("/orders/{order.id}")
  expect outcome(reply) == if order.is_picked { "picked" } else { "204" }
  if order.is_picked { return }

  @release(order.id, held_by: order.list)
  @orders.retain(each => each.id != order.id)
}

fn Model.make_list(edit self) {
  (filled, short) = @share_out()
  expect scene.shortages().sorted() == short.sorted()

  list = try_list()
  expect outcome(list) == if filled.is_empty() { "nothing_to_pick" } else { "201" }
  if filled.is_empty() { return }

  @open_lists.push(list.int_at("id"))
  for edit order in @orders {
    if filled.has(order.id) { order.list = list.int_at("id") }
  }

  for i, step in ticks_in(list) {
    if step.action != "fetch" { continue }
    @set_aside(step.thing, list.int_at("steps.{i}.thing.order_id"), list.int_at("id"))
    @made_with.add((list.int_at("id"), step.thing))
  }

  follow(self, list)
}

fn Model.tick(edit self, list: Int, steps: [Tick]) {
  var after = copy self, expected = "200"
  for step in steps {
    if after.done(list).has(step) { continue }
    if not after.left(list).has(step) {
      expected = "not_a_step"
    } else if not after.is_dug_out(step.thing, after.done(list)) {
      expected = "blocked"
    }

    if expected != "200" { break }
    after.ticked.get_or_insert(list, []).push(step)
  }

  reply = scene.send_ticks(list, steps)
  expect outcome(reply) == expected
  if expected != "200" { return }

  new = after.done(list).filter(step => not @done(list).has(step))
  check_reach(self, list, new)
  for step in new.filter(each => each.action != "open") {
    _ = @set_down.swap_remove((list, step.thing))
  }

  @ticked = after.ticked
  follow(self, reply)
}

fn Model.correct(edit self, thing: ModelThing, sku: Text?, label: Text?) {
  expected = if sku is none {
    if label is none { "400" } else { "200" }
  } else if thing.sku is none {
    "400"
  } else if thing.order is not none and sku != thing.sku {
    "set_aside"
  } else {
    "200"
  }

  reply = scene.try_correction(thing.id, json.encode(ModelCorrection { sku, label }))
  expect outcome(reply) == expected
  if expected != "200" { return }

  expect reply.body == seller().get("/things/{thing.id}").body
  @change(thing.id, each => {
    each = ModelThing { ..thing, sku: sku else thing.sku, label: label else thing.label }
  })
}

fn Model.report(edit self, list: Int, item: ModelThing, problem: Problem) {
  reply = scene.try_report(list, item.id, problem.name)
  is_on_list = @items_of(list).has(item)
  expect outcome(reply) == if is_on_list { "200" } else { "not_on_list" }
  if not is_on_list { return }

  (some(order), some(sku)) = (item.order, item.sku) else panic("it's set aside")
  @change(item.id, thing => thing = ModelThing { ..item, order: none, held_by: list, problem })
  if problem is :missing { @pull_out([item.id]) }

  best = @spare(sku).map(spare => spare.id).min_by(id => {
    var trial = copy self
    trial.change(id, thing => thing.order = order)
    (trial.left(list).size, id)
  })

  if best is some(id) {
    @set_aside(id, order, list)
  } else {
    @release(order, held_by: list)
    for edit each in @orders {
      if each.id == order { each.list = none }
    }
  }

  follow(self, reply)
}

fn Model.finish(edit self, id: Int) {
  follow(self, show_list(id))
  (items, put_back) = (@items_of(id), expected_put_back(self, id))
  reply = try_finish(id)

  // However an item came to be on the list later, only a tick shows that the helper knew of it.
  is_known = items.all(item => @made_with.has((id, item.id)) or @has_done(id, "fetch", item.id))
  expect outcome(reply) == if is_known { "200" } else { "not_fetched" }
  if not is_known { return }

  expect reply.json_at("put_back") == put_back
  buried = items.filter(item => not @in_way(item.id).is_empty())
  for sku in Set.of(buried.filter_map(item => item.sku)) { @times_buried.increment(sku) }

  @remove(items.map(item => item.id))
  @close(id)
  for edit order in @orders {
    if order.list == id { order.is_picked = true }
  }
}

fn Model.abandon(edit self, id: Int) {
  // Nothing is sold, so all that's been done has to be undone.
  reply = seller().delete("/lists/{id}")
  expect reply.status() == 200
  check_close_up(self, ticks_in(reply, "close_up"), @done(id), items: [])

  for order in @orders.filter(each => each.list == id) { @release(order.id) }
  @close(id)
  for edit order in @orders {
    if order.list == id { order.list = none }
  }
}

fn Model.take_suggestion(edit self, n: Pick) {
  has_home = @things.any(each => {
    each.sku is none and each.inside is none and @blockers(each.id).is_empty()
  })

  steps_after = if has_home { 2 } else { 1 }
  expected = @times_buried.filter_map((sku, times) => {
    steps = try @easiest(sku)
    is_buried = @spare(sku).all(item => not @in_way(item.id).is_empty())
    if times < 3 or not is_buried or steps <= steps_after { return none }
    "{sku} {times} {steps} {steps_after}"
  })

  found = seller().get("/suggestions")
  expect scene.rows_in(found, ["sku", "times_buried", "steps_now", "steps_after"]).sorted()
    == expected.sorted()
  if expected.is_empty() { return }

  taken = "items.{n % expected.size}"
  (sku, move) =
    (found.text_at("{taken}.sku"), json.decode<ModelMove>(found.json_at("{taken}.move")))
  first = @spare(sku).first_where(item => item.id == move.things[0]) else panic("it isn't spare")
  beside = @spare(sku).filter(item => item.inside == first.inside).map(item => item.id)
  expect @easiest(sku) == @steps_for([first.id]) and move.things.all(id => beside.has(id))
  expect Set.of(move.things).size == min(beside.size, @sold(sku))
  expect Set.of(move.lifted) == Set.of(@to_lift(move.things, move.into))

  expect seller().post("/moves", found.json_at("{taken}.move")).status() == 204
  @put(move.things, move.into)
  expect @easiest(sku) == steps_after
}

fn sku_of(product: Product?) -> Text? { product.map(each => Text(each.name)) }

// Turns an action's picks into a request. It's skipped if there's nothing to pick from.
fn Model.act(edit self, action: Action, turn: Int) {
  match action {
    :add(product, place) => @add(sku_of(product), @pick_place(place))
    :block(a, how, b) => @block(@pick(a) else return, how, @pick(b) else return)
    :block_with_neighbor(a, how, b) => {
      thing = @pick(a) else return
      neighbors = @things.filter(each => each.inside == thing.inside and each.id != thing.id)
      @block(thing, how, pick(neighbors, b) else return)
    }
    :unblock(n) => @unblock(n)
    :move(first, others, place, lifting) => {
      moving = ([first] + others).filter_map(n => @pick(n)?.id)
      if not moving.is_empty() { @move(moving, @pick_place(place), lifting) }
    }
    :delete(n) => @delete(@pick(n) else return)
    :correct(n, product, is_relabeled) => {
      label: Text? = if is_relabeled { "label {turn}" } else { none }
      @correct(@pick(n) else return, sku_of(product), label)
    }
    :order(mugs, hats) => {
      both = [ModelLine { sku: "mug", count: mugs }, ModelLine { sku: "hat", count: hats }]
      @place_order("order {turn}", both.filter(line => line.count > 0))
    }
    :cancel(n) => @cancel(pick(@orders.reversed(), n) else return)
    :make_list => @make_list()
    :tick_first(n, count) => {
      list = pick(@open_lists, n) else return
      @tick(list, ticks_in(show_list(list)).first_items(count))
    }
    :tick_any(n, picks) => {
      list = pick(@open_lists, n) else return
      stray = @things.map(thing => Tick { action: ["lift", "open"][n % 2], thing: thing.id })
      choices = ticks_in(show_list(list)) + @done(list) + stray.last_items(2)
      @tick(list, picks.filter_map(each => pick(choices, each)))
    }
    :report(n, which, problem) => {
      list = pick(@open_lists, n) else return
      @report(list, pick(@items_of(list) + @things.last_items(1), which) else return, problem)
    }
    :clear_mark(n) => {
      marked = @things.filter(thing => thing.problem is not none)
      @clear_mark(pick(marked + @things.last_items(1), n)?.id else return)
    }
    :finish(n) => @finish(pick(@open_lists, n) else return)
    :abandon(n) => @abandon(pick(@open_lists, n) else return)
    :take_suggestion(n) => @take_suggestion(n)
    :crash => {
      kill()
      start([])
    }
  }
}

// A mug is put in the bottom tub, and dug out again.
const sale: List<Action> = [:add(:mug, 0), :order(1, 0), :make_list, :finish(0)]

// Random actions seldom build much, so each day starts with a stack of three stocked tubs, out of
// which mugs have been dug often enough to want a new home.
const stack: List<Action> = [
  :add(none, 0),
  :add(none, 1),
  :add(none, 2),
  :block(0, :under, 1),
  :block(1, :under, 2),
]

const stock: List<Action> = [
  :add(:mug, 0),
  :add(:mug, 0),
  :add(:hat, 0),
  :block(3, :behind, 4),
  :block(4, :under, 5),
  :add(:mug, 1),
  :add(:hat, 1),
  :order(2, 0),
]

const morning: List<Action> = stack + sale + sale + sale + stock

const evening: List<Action> = [
  :make_list,
  :finish(0),
  :take_suggestion(0),
  :order(1, 1),
  :make_list,
]

fn play(actions: [Action]) {
  with_server(() => {
    var model = Model {}
    for turn, action in morning + actions + evening {
      model.act(action, turn)
      if turn >= morning.size { checks.compare(model) }
    }
  })
}

test "the server agrees with the model, and a helper can follow every list" (actions: Actions) {
  set_time_limit(5m)
  play(actions)
}

// Generated days seldom do this.
test "a list can be followed after the middle of a stack has gone" {
  play(each([Action.move(1, [], 3, :all)], [Action.delete(4)]))
}

test "several things move together, and a gap with two ways across it closes" {
  play([
    :add(none, 3),
    :block(0, :behind, 8),
    :block(8, :under, 2),
    :move(1, [8], 2, :nothing),
    :move(each(1, 8), [each(1, 2, 8)], each(0, 4), :all),
    :block(0, :behind, 2),
    :move(3, [0, 5], 2, :all_but(0)),
    :move(3, [0, 5], 2, :all),
    :unblock(0),
  ])
}

test "a block that's recorded already is kept when a gap closes across it" {
  play([:block(0, :behind, 2), :block(3, :under, 5), :move(1, [4], 3, :all)])
}

test "an order is canceled while it waits, while it shares a list, and after it's picked" {
  play([
    :order(1, 1),
    :order(0, 2),
    :order(0, 1),
    :make_list,
    :cancel(each(0..5)),
    :make_list,
    :abandon(1),
  ])
}

test "a suggestion is taken with items set aside, and with no tub clear" {
  play(
    each(
      [Action.take_suggestion(0)],
      [Action.make_list, :take_suggestion(0)],
      [Action.add(:hat, 3), :block(2, :behind, 8), :take_suggestion(0)],
    )
  )
}

type Seed = u32 where it < 32

// Generated lists of actions are mostly short, and stay near the morning's garage.
test "the server agrees with the model through a long day" (seed: Seed) {
  set_time_limit(5m)
  var rng = random.new(seed)
  play(List.filled_by(60, _ => draw(edit rng)))
}

// In a long day, the things of one move seldom touch each other. Here about half of the garage
// moves.
test "the server agrees with the model when many things are moved at once" (seed: Seed) {
  set_time_limit(5m)
  var rng = random.new(seed), actions = List<Action>()
  for round in 0..8 {
    if round < 4 { actions.push(:add(none, draw_pick(edit rng))) }
    for how in How.all {
      actions.push(:block_with_neighbor(draw_pick(edit rng), how, draw_pick(edit rng)))
    }

    others = List.filled_by(rng.below(9), _ => draw_pick(edit rng))
    lifting: Lifting = if rng.below(4) == 0 { :all_but(draw_pick(edit rng)) } else { :all }
    actions.push(:move(draw_pick(edit rng), others, draw_pick(edit rng), lifting))
  }

  play(actions)
}

// In a long day, an order is seldom canceled while it's listed. Here that happens to most lists.
test "the server agrees with the model when orders are canceled during their lists" (seed: Seed) {
  set_time_limit(5m)
  var rng = random.new(seed), actions = List<Action>()
  for _ in 0..6 {
    (a, b) = (draw_pick(edit rng), draw_pick(edit rng))
    actions.extend([:add(Product.all[a % 2], b), :order(1, 0), :order(b % 2, 1), :make_list])
    actions.push(:cancel(Pick(rng.below(3))))
    actions.push(match rng.below(6) {
      0 => :move(a, [], b, :all)
      1 => :delete(a)
      2 => :finish(a)
      3 => :abandon(a)
      4 => :take_suggestion(a)
      else => :cancel(0)
    })
  }

  play(actions)
}

// In a long day, a list is seldom open for long. Here the garage keeps changing under two of them.
test "the server agrees with the model while lists are worked through" (seed: Seed) {
  set_time_limit(5m)
  var rng = random.new(seed), actions = List<Action>()
  for round in 0..12 {
    (a, b, c) = (draw_pick(edit rng), draw_pick(edit rng), draw_pick(edit rng))
    if round % 6 == 0 {
      actions.extend([:add(:mug, a), :order(b % 2, 1), :make_list])
    }

    actions.push(if rng.below(2) == 0 { :tick_first(a, c % 4) } else { :tick_any(a, [b, c]) })
    actions.extend([draw_upset(edit rng), draw_upset(edit rng)])
  }

  play(actions)
}

// Items keep changing product, whether they're spare, set aside, held, marked or lifted.
test "the server agrees with the model while skus are corrected" (seed: Seed) {
  set_time_limit(5m)
  var rng = random.new(seed), actions = List<Action>()
  for round in 0..8 {
    (a, b) = (draw_pick(edit rng), draw_pick(edit rng))
    if round % 4 == 0 {
      actions.extend([:order(b % 2, 1), :make_list, :tick_first(a, b)])
    }

    actions.push(
      if round % 4 == 1 { :report(a, b, Problem.all[a % 2]) } else { draw_upset(edit rng) }
    )
    for _ in 0..2 {
      actions.push(
        :correct(draw_pick(edit rng), copy Product.all.get(rng.below(3)), rng.below(2) == 0)
      )
    }

    if round % 4 == 3 { actions.extend([:finish(a), :take_suggestion(b)]) }
  }

  play(actions)
}

// Elsewhere there's seldom a spare for a report, or a finish soon after it. Here replacements are
// ticked or not, reported again and let go, and then come up on later lists.
test "the server agrees with the model when lists with replacements are ended" (seed: Seed) {
  set_time_limit(5m)
  var rng = random.new(seed), actions = List<Action>()
  for _ in 0..4 {
    (a, b, c) = (draw_pick(edit rng), draw_pick(edit rng), draw_pick(edit rng))
    actions.extend([:add(:mug, a), :add(:mug, b), :order(1, 0), :make_list, :tick_first(0, c % 6)])
    actions.push(:report(0, 0, Problem.all[a % 2]))
    actions.push(match rng.below(6) {
      0 | 1 => :tick_first(0, b)
      2 => :cancel(0)
      3 => :abandon(0)
      4 => :report(0, 0, Problem.all[b % 2])
      else => draw_upset(edit rng)
    })

    actions.extend([:finish(0), :tick_first(0, 11), :finish(0)])
  }

  play(actions)
}

// Elsewhere few items have been fetched when the garage changes. Here one list wants all five of
// the morning's, and they keep being moved, carried and stacked, whether they're set aside or held.
test "the server agrees with the model when fetched items are put back" (seed: Seed) {
  set_time_limit(5m)
  var rng = random.new(seed), actions: List<Action> = [:order(1, 0), :order(0, 2), :make_list]
  for _ in 0..10 {
    (a, b, item) = (draw_pick(edit rng), draw_pick(edit rng), Pick(3 + rng.below(5)))
    actions.push(:tick_first(0, a % 7))
    actions.push(match rng.below(8) {
      0..=2 => :block_with_neighbor(item, How.all[a % 2], b)
      3 | 4 => :move(item, [], b, :all)
      5 => :move(a % 2, [item], b, :all)
      6 => :cancel(a % 3)
      else => :report(0, b, Problem.all[a % 2])
    })
  }

  play(actions)
}

// Elsewhere a list is seldom abandoned with ticks. Here each is, once the garage has changed.
test "the server agrees with the model when lists are abandoned partway" (seed: Seed) {
  set_time_limit(5m)
  var rng = random.new(seed), actions: List<Action> = [:order(0, 1)]
  for _ in 0..4 {
    actions.extend([:add(:mug, draw_pick(edit rng)), :make_list])
    for _ in 0..2 {
      actions.extend([:tick_first(0, draw_pick(edit rng)), draw_upset(edit rng)])
    }

    actions.push(:abandon(0))
  }

  play(actions)
}

// Elsewhere a marked item has seldom been lifted. Here the first list digs past a hat that's then
// ordered and reported, and which keeps being recorded in the way.
test "the server agrees with the model when lifted items are marked" (seed: Seed) {
  set_time_limit(5m)
  var rng = random.new(seed), actions: List<Action> = [:order(1, 0), :make_list]
  actions.extend([:tick_first(0, draw_pick(edit rng)), :order(0, 2), :make_list])
  for _ in 0..4 {
    (a, b, c) = (draw_pick(edit rng), draw_pick(edit rng), draw_pick(edit rng))
    actions.extend([:tick_first(a, b), :report(1, 0, Problem.all[b % 2])])
    actions.push(if c < 6 { :block(3 + a % 2, :under, 5) } else { draw_upset(edit rng) })
  }

  play(actions + [:abandon(draw_pick(edit rng))])
}

// Something that changes a list that's under way.
fn draw_upset(edit rng: random.Rng) -> Action {
  (a, b, c) = (draw_pick(edit rng), draw_pick(edit rng), draw_pick(edit rng))
  match rng.below(15) {
    0 => :add(none, a)
    1 | 2 => :add(Product.all[b % 2], a)
    3..=5 => :block_with_neighbor(a, How.all[c % 2], b)
    6 | 7 => :move(a, [b], c, :all)
    8 => :delete(a)
    9..=12 => :report(a, b, Problem.all[c % 2])
    13 => :clear_mark(a)
    else => if c < 8 { :cancel(a) } else { :finish(a) }
  }
}

fn draw_pick(edit rng: random.Rng) -> Pick { Pick(rng.below(12)) }

fn draw(edit rng: random.Rng) -> Action {
  (a, b, c) = (draw_pick(edit rng), draw_pick(edit rng), draw_pick(edit rng))
  how = How.all[rng.below(2)]
  match rng.below(20) {
    0 => :add(none, a)
    1..=3 => :add(Product.all[b % 2], a)
    4..=8 => :block_with_neighbor(a, how, b)
    9 => :unblock(a)
    10 => :move(a, [b], c, :all)
    11 => :move(a, [], c, if how is :under { :all } else { :all_but(b) })
    12 => :delete(a)
    13 | 14 => :order(a % 3, b % 3)
    15 => if how is :under { :cancel(a) } else { :abandon(a) }
    16 | 17 => :make_list
    18 => :finish(a)
    else => :take_suggestion(a)
  }
}
