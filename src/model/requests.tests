// Each of these sends one request, expects the answer that the model gives, and makes the same
// change to the model.
import json
import server/scenarios { Reply }
import ../scene {
  Tick, add_box, add_item, seller, show_list, ticks_in, try_block, try_finish, try_list, try_move,
}
import ./checks { check_close_up, check_reach, expected_put_back, follow }
import ./state { How, Model, ModelBlock, ModelLine, ModelOrder, ModelThing, Pick, Problem, pick }

// The reply's status, or its code if it's a 409.
fn outcome(reply: Reply) -> Text {
  if reply.status() == 409 { reply.text_at("code") } else { "{reply.status()}" }
}

// ## Things

// With no sku, it adds a box.
pub fn add(edit model: Model, sku: Text?, inside: Int?) {
  id = if sku is some(name) { add_item(name, inside) } else { add_box("box", inside) }
  model.things.push(ModelThing { id, sku, label: sku else "box", inside })
}

data ModelCorrection is json.Json { sku: Text?, label: Text? }

pub fn correct(edit model: Model, thing: ModelThing, sku: Text?, label: Text?) {
  expected = if sku is none {
    if label is none { "400" } else { "200" }
  } else if thing.sku is none {
    "400"
  } else if thing.order is not none and sku != thing.sku {
    "set_aside"
  } else {
    "200"
  }

  reply = scene.try_correction(thing.id, json.encode(ModelCorrection { sku, label }))
  expect outcome(reply) == expected
  if expected != "200" { return }

  expect reply.body == seller().get("/things/{thing.id}").body
  model.change(thing.id, each => {
    each = ModelThing { ..thing, sku: sku else thing.sku, label: label else thing.label }
  })
}

pub fn clear_mark(edit model: Model, id: Int) {
  expect seller().delete("/things/{id}/problem").status() == 204
  model.change(id, thing => thing.problem = none)
}

pub fn delete(edit model: Model, thing: ModelThing) {
  expected = if thing.order is not none {
    "set_aside"
  } else if model.things.any(each => each.inside == thing.id) {
    "not_empty"
  } else {
    "204"
  }

  expect outcome(seller().delete("/things/{thing.id}")) == expected
  if expected == "204" { model.remove([thing.id]) }
}

pub fn block(edit model: Model, blocked: ModelThing, how: How, blocker: ModelThing) {
  expected = if blocked.inside != blocker.inside {
    "not_neighbors"
  } else if blocked.id == blocker.id or model.blockers(blocker.id).has(blocked.id) {
    "loop"
  } else {
    "200"
  }

  expect outcome(try_block(blocked.id, how.name, blocker.id)) == expected
  if expected != "200" { return }

  model.blocks.retain(block => block.blocked != blocked.id or block.blocker != blocker.id)
  model.blocks.push(ModelBlock { blocked: blocked.id, blocker: blocker.id, how })
  model.record_place([blocker.id])
}

pub fn unblock(edit model: Model, n: Pick) {
  block = pick(model.blocks, n) else return
  expect seller().delete("/things/{block.blocked}/blockers/{block.blocker}").status() == 204
  model.blocks.retain(each => each != block)
}

// How much of what's in the way a move names.
pub type Lifting = all | all_but(Pick) | nothing

pub fn move(edit model: Model, named: [Int], into: Int?, lifting: Lifting) {
  // A thing that's inside another of them is carried along, as if it hadn't been named.
  moving = named.filter(id => not model.chain(id)[1..].any(box => named.has(box)))
  needed = model.to_lift(moving, into)
  lifted: List<Int> = match lifting {
    :all => needed
    :all_but(n) => needed.filter(id => pick(needed, n) != id)
    :nothing => []
  }

  expected = if model.is_within(into, named) {
    "loop"
  } else if lifted != needed {
    "blocked"
  } else {
    "204"
  }

  expect outcome(try_move(named, into, lifted)) == expected
  if expected != "204" { return }

  before = copy model
  model.put(moving, into)

  // Whatever the move names, no box loses its contents, and what moves together stays as stacked.
  for i, thing in before.things {
    if before.is_within(thing.inside, named) { expect model.things[i].inside == thing.inside }
  }

  for block in before.blocks + model.blocks {
    if before.is_within(block.blocked, named) and before.is_within(block.blocker, named) {
      expect before.blocks.has(block) and model.blocks.has(block)
    }
  }
}

data ModelMove is json.Json { things: List<Int>, into: Int?, lifted: List<Int> }

pub fn take_suggestion(edit model: Model, n: Pick) {
  has_home = model.things.any(each => {
    each.sku is none and each.inside is none and model.blockers(each.id).is_empty()
  })

  steps_after = if has_home { 2 } else { 1 }
  expected = model.times_buried.filter_map((sku, times) => {
    steps = try model.easiest(sku)
    is_buried = model.spare(sku).all(item => not model.in_way(item.id).is_empty())
    if times < 3 or not is_buried or steps <= steps_after { return none }
    "{sku} {times} {steps} {steps_after}"
  })

  found = seller().get("/suggestions")
  expect scene.rows_in(found, ["sku", "times_buried", "steps_now", "steps_after"]).sorted()
    == expected.sorted()
  if expected.is_empty() { return }

  taken = "items.{n % expected.size}"
  (sku, move) =
    (found.text_at("{taken}.sku"), json.decode<ModelMove>(found.json_at("{taken}.move")))
  first =
    model.spare(sku).first_where(item => item.id == move.things[0]) else panic("it isn't spare")
  beside = model.spare(sku).filter(item => item.inside == first.inside).map(item => item.id)
  expect model.easiest(sku) == model.steps_for([first.id]) and move.things.all(id => beside.has(id))
  expect Set.of(move.things).size == min(beside.size, model.sold(sku))
  expect Set.of(move.lifted) == Set.of(model.to_lift(move.things, move.into))

  expect seller().post("/moves", found.json_at("{taken}.move")).status() == 204
  model.put(move.things, move.into)
  expect model.easiest(sku) == steps_after
}

// ## Orders

pub fn place_order(edit model: Model, reference: Str, lines: [ModelLine]) {
  reply = scene.try_order(reference, lines.map(line => (line.sku[..], line.count)))
  expect reply.status() == if lines.is_empty() { 400 } else { 201 }
  if not lines.is_empty() {
    model.orders.push(ModelOrder { id: reply.int_at("id"), lines })
  }
}

pub fn cancel(edit model: Model, order: ModelOrder) {
  reply = seller().delete("/orders/{order.id}")
  expect outcome(reply) == if order.is_picked { "picked" } else { "204" }
  if order.is_picked { return }

  model.release(order.id, held_by: order.list)
  model.orders.retain(each => each.id != order.id)
}

// ## Lists

pub fn make_list(edit model: Model) {
  (filled, short) = model.share_out()
  expect scene.shortages().sorted() == short.sorted()

  list = try_list()
  expect outcome(list) == if filled.is_empty() { "nothing_to_pick" } else { "201" }
  if filled.is_empty() { return }

  model.open_lists.push(list.int_at("id"))
  for edit order in model.orders {
    if filled.has(order.id) { order.list = list.int_at("id") }
  }

  for i, step in ticks_in(list) {
    if step.action != "fetch" { continue }
    model.set_aside(step.thing, list.int_at("steps.{i}.thing.order_id"), list.int_at("id"))
    model.made_with.add((list.int_at("id"), step.thing))
  }

  follow(model, list)
}

pub fn tick(edit model: Model, list: Int, steps: [Tick]) {
  var after = copy model, expected = "200"
  for step in steps {
    if after.done(list).has(step) { continue }
    if not after.left(list).has(step) {
      expected = "not_a_step"
    } else if not after.is_dug_out(step.thing, after.done(list)) {
      expected = "blocked"
    }

    if expected != "200" { break }
    after.ticked.get_or_insert(list, []).push(step)
  }

  reply = scene.send_ticks(list, steps)
  expect outcome(reply) == expected
  if expected != "200" { return }

  new = after.done(list).filter(step => not model.done(list).has(step))
  check_reach(model, list, new)
  for step in new.filter(each => each.action != "open") {
    _ = model.set_down.swap_remove((list, step.thing))
  }

  model.ticked = after.ticked
  follow(model, reply)
}

pub fn report(edit model: Model, list: Int, item: ModelThing, problem: Problem) {
  reply = scene.try_report(list, item.id, problem.name)
  is_on_list = model.items_of(list).has(item)
  expect outcome(reply) == if is_on_list { "200" } else { "not_on_list" }
  if not is_on_list { return }

  (some(order), some(sku)) = (item.order, item.sku) else panic("it's set aside")
  model.change(item.id, thing => thing = ModelThing { ..item, order: none, held_by: list, problem })
  if problem is :missing { model.pull_out([item.id]) }

  best = model.spare(sku).map(spare => spare.id).min_by(id => {
    var trial = copy model
    trial.change(id, thing => thing.order = order)
    (trial.left(list).size, id)
  })

  if best is some(id) {
    model.set_aside(id, order, list)
  } else {
    model.release(order, held_by: list)
    for edit each in model.orders {
      if each.id == order { each.list = none }
    }
  }

  follow(model, reply)
}

pub fn finish(edit model: Model, id: Int) {
  follow(model, show_list(id))
  (items, put_back) = (model.items_of(id), expected_put_back(model, id))
  reply = try_finish(id)

  // However an item came to be on the list later, only a tick shows that the helper knew of it.
  is_known =
    items.all(item => model.made_with.has((id, item.id)) or model.has_done(id, "fetch", item.id))
  expect outcome(reply) == if is_known { "200" } else { "not_fetched" }
  if not is_known { return }

  expect reply.json_at("put_back") == put_back
  buried = items.filter(item => not model.in_way(item.id).is_empty())
  for sku in Set.of(buried.filter_map(item => item.sku)) { model.times_buried.increment(sku) }

  model.remove(items.map(item => item.id))
  model.close(id)
  for edit order in model.orders {
    if order.list == id { order.is_picked = true }
  }
}

pub fn abandon(edit model: Model, id: Int) {
  // Nothing is sold, so all that's been done has to be undone.
  reply = seller().delete("/lists/{id}")
  expect reply.status() == 200
  check_close_up(model, ticks_in(reply, "close_up"), model.done(id), items: [])

  for order in model.orders.filter(each => each.list == id) { model.release(order.id) }
  model.close(id)
  for edit order in model.orders {
    if order.list == id { order.list = none }
  }
}
