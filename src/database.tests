// Writes what no route would, and sees which of the database's rules refuses it.
import keys
import sql
import server/scenarios
import ./scene { add_box, add_item, block, order, seller, with_server, write_sql }

with scenarios
with Keys, keys.KeyChecks = scene.fake_keys()

// Returns the rule's name, so that a slip in a statement can't pass for a refusal.
fn refuser(statement: Sql) -> Text {
  write_sql(statement) catch e {
    if e.cause is :foreign_key(name) { return name }
    return "{e}".trim_prefix("it broke the rule ")
  }

  "nothing"
}

test "neither end of a block can be moved away from the other" {
  with_server(() => {
    (tub, lid, crate) = (add_box("tub"), add_box("lid"), add_box("crate"))
    bag = add_box("bag", crate)
    block(tub, "under", lid)
    for end in [tub, lid] {
      expect refuser("update thing set inside = {crate} where id = {end}")
        == "block_joins_neighbors"
    }

    expect refuser("update block set blocker = {bag}") == "block_joins_neighbors"
    expect refuser("update block set blocked = {bag}") == "block_joins_neighbors"

    // They can go together, and then neither can go back to the floor or on to another container.
    write_sql("update thing set inside = {crate} where id in ({tub}, {lid})")
    for end in [tub, lid] {
      expect refuser("update thing set inside = null where id = {end}") == "block_joins_neighbors"
      expect refuser("update thing set inside = {bag} where id = {end}") == "block_joins_neighbors"
    }
  })
}

test "only a container holds things, and it can't go without them" {
  with_server(() => {
    (tub, hat) = (add_box("tub"), add_item("HAT"))
    mug = add_item("MUG", tub)
    expect refuser("update thing set inside = {hat} where id = {mug}") == "inside_container"
    expect refuser("update thing set kind = 'clutter' where id = {tub}") == "inside_container"
    expect refuser("delete from thing where id = {tub}") == "inside_container"
  })
}

test "an order has items just while it's listed, and only of its own products" {
  with_server(() => {
    (mug, hat, pen) = (add_item("MUG"), add_item("HAT"), add_item("PEN"))
    listed = order("A1", [("MUG", 1)])
    list = seller().post("/lists", "").int_at("id")
    waiting = order("A2", [("HAT", 1)])

    expect refuser("update thing set order_id = {listed} where id = {pen}") == "was_ordered"
    statements: List<Sql> = [
      "update thing set order_id = null where id = {mug}",
      "update thing set order_id = {waiting} where id = {hat}",
      "update orders set status = 'listed', list_id = {list} where id = {waiting}",
      "update orders set status = 'waiting', list_id = null where id = {listed}",
      "update orders set status = 'picked' where id = {listed}",
      "update order_line set quantity = 2 where order_id = {listed}",
      "insert into order_line values ({listed}, 'PEN', 1)",
    ]
    for statement in statements { expect refuser(statement) == "order_gets_what_it_asked_for" }
  })
}
