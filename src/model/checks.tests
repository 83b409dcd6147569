// Checks what the server shows against the model. None of these changes anything.
import json
import server/scenarios { Reply }
import server/test_db
import ../scene { Tick, ids_in, seller, show_list, ticks_in }
import ./state { Model }

// Checks every thing, order, block and open list.
pub fn compare(model: Model) {
  stored = seller().get("/things")
  expect ids_in(stored) == model.things.map(thing => thing.id)
  for i, thing in model.things {
    expect stored.json_at("items.{i}.sku") == json.encode(thing.sku)
    expect stored.text_at("items.{i}.label") == thing.label
    expect stored.json_at("items.{i}.inside") == json.encode(thing.inside)
    expect stored.json_at("items.{i}.order_id") == json.encode(thing.order)
    expect stored.json_at("items.{i}.held_by") == json.encode(thing.held_by)
    expect stored.json_at("items.{i}.problem")
      == json.encode(thing.problem.map(problem => Text(problem.name)))
  }

  entered = seller().get("/orders")
  expect ids_in(entered) == model.orders.map(order => order.id)
  for i, order in model.orders {
    status = if order.is_picked {
      "picked"
    } else if order.list is none {
      "waiting"
    } else {
      "listed"
    }

    expect entered.text_at("items.{i}.status") == status
    expect entered.json_at("items.{i}.list_id") == json.encode(order.list)
  }

  saved = test_db.rows("select concat_ws(' ', blocked, how, blocker) from block")
    .filter_map(row => copy row[0])
  expect saved.sorted()
    == model.blocks.map(block => "{block.blocked} {block.how.name} {block.blocker}").sorted()

  expect ids_in(seller().get("/lists?open=true")) == model.open_lists
  for id in model.open_lists { follow(model, show_list(id)) }
}

// Checks each step as a helper would find it, and that each order then has what it asked for.
pub fn follow(model: Model, list: Reply) {
  (id, steps) = (list.int_at("id"), ticks_in(list))
  check_reach(model, id, steps)
  expect ticks_in(list, "done") == model.done(id) and Set.of(steps) == model.left(id)

  var taken = model.done(id)
  for step in steps {
    expect model.things.any(thing => thing.id == step.thing) and model.is_dug_out(step.thing, taken)
    expect not taken.has(step)
    expect step.action == "open" or not taken.has(Tick { action: "fetch", thing: step.thing })
    taken.push(step)
  }

  items = model.items_of(id)
  expect items.all(item => taken.has(Tick { action: "fetch", thing: item.id }))
  listed = model.orders.filter(order => order.list == id)
  expect items.size == listed.sum(order => order.lines.sum(line => line.count))
  for order in listed {
    for line in order.lines {
      expect items.count(item => item.order == order.id and item.sku == line.sku) == line.count
    }
  }

  if model.done(id).is_empty() {
    expect steps.size == model.steps_for(items.map(item => item.id))
  }

  expect list.json_at("put_back") == expected_put_back(model, id)
  check_close_up(model, ticks_in(list, "close_up"), taken, items.map(item => item.id))
}

// Whatever is in `done`, these steps never reach past what the seller has set down in their way.
pub fn check_reach(model: Model, list: Int, steps: [Tick]) {
  for i, step in steps {
    for blocker in model.in_way(step.thing).filter(id => model.set_down.has((list, id))) {
      expect steps[..i].any(earlier => earlier.thing == blocker and earlier.action != "open")
    }
  }
}

// Checks that closing up leaves nothing out, and covers nothing that's still to be dealt with.
pub fn check_close_up(model: Model, closing: [Tick], taken: [Tick], items: [Int]) {
  missing = model.things.filter(thing => thing.problem == :missing).map(thing => thing.id)
  to_undo = taken.filter(step => {
    not items.has(step.thing) and not (step.action == "fetch" and missing.has(step.thing))
  })

  expected = Set.of(to_undo.map(step => {
    Tick { action: if step.action == "open" { "close" } else { "return" }, thing: step.thing }
  }))

  expect Set.of(closing) == expected and closing.size == expected.size
  for i, step in closing {
    for later in closing[i + 1..] {
      expect not model.chain(later.thing)[1..].has(step.thing)
      if step.action == "return" {
        expect later.thing != step.thing and not model.in_way(later.thing).has(step.thing)
      }
    }
  }
}

// The items that a list holds, each as a thing is shown.
pub fn expected_put_back(model: Model, list: Int) -> Text {
  held = model.things.filter(thing => thing.held_by == list and thing.problem != :missing)
  "[" + held.map(thing => seller().get("/things/{thing.id}").body).join(",") + "]"
}
