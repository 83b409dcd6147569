// Writes what no route would, and sees which of the database's rules refuses it.
import keys
import sql
import server/scenarios
import server/test_db
import ./main
import ./scene {
  add_box, add_item, block, finish_list, new_list, order, refuser, seller, with_server, write_sql,
}

with scenarios
with Keys, keys.KeyChecks = scene.fake_keys()

test "neither end of a block can be moved away from the other" {
  with_server(() => {
    (tub, lid, crate) = (add_box("tub"), add_box("lid"), add_box("crate"))
    bag = add_box("bag", crate)
    block(tub, "under", lid)
    for end in [tub, lid] {
      expect refuser("update thing set inside = {crate} where id = {end}")
        == "block_joins_neighbors"
    }

    expect refuser("update block set blocker = {bag}") == "block_joins_neighbors"
    expect refuser("update block set blocked = {bag}") == "block_joins_neighbors"

    // They can go together, and then neither can go back to the floor or on to another container.
    write_sql("update thing set inside = {crate} where id in ({tub}, {lid})")
    for end in [tub, lid] {
      expect refuser("update thing set inside = null where id = {end}") == "block_joins_neighbors"
      expect refuser("update thing set inside = {bag} where id = {end}") == "block_joins_neighbors"
    }
  })
}

test "only a container holds things, and it can't go without them" {
  with_server(() => {
    (tub, hat) = (add_box("tub"), add_item("HAT"))
    mug = add_item("MUG", tub)
    expect refuser("update thing set inside = {hat} where id = {mug}") == "inside_container"
    expect refuser("update thing set kind = 'clutter' where id = {tub}") == "inside_container"
    expect refuser("delete from thing where id = {tub}") == "inside_container"
  })
}

test "an order has items just while it's listed, and only of its own products" {
  with_server(() => {
    (mug, hat, pen) = (add_item("MUG"), add_item("HAT"), add_item("PEN"))
    listed = order("A1", [("MUG", 1)])
    list = new_list()
    waiting = order("A2", [("HAT", 1)])

    expect refuser("update thing set order_id = {listed} where id = {pen}") == "was_ordered"
    statements: List<Sql> = [
      "update thing set order_id = null where id = {mug}",
      "update thing set order_id = {waiting} where id = {hat}",
      "update orders set status = 'listed', list_id = {list} where id = {waiting}",
      "update orders set status = 'waiting', list_id = null where id = {listed}",
      "update orders set status = 'picked' where id = {listed}",
      "update order_line set quantity = 2 where order_id = {listed}",
      "insert into order_line values ({listed}, 'PEN', 1)",
    ]
    for statement in statements { expect refuser(statement) == "order_gets_what_it_asked_for" }
  })
}

test "an item can't become another product while it's set aside" {
  with_server(() => {
    (mug, _, _) = (add_item("MUG"), add_item("HAT"), order("A1", [("MUG", 1), ("HAT", 1)]))
    _ = new_list()
    expect refuser("update thing set sku = 'PEN' where id = {mug}") == "was_ordered"
    expect refuser("update thing set sku = 'HAT' where id = {mug}")
      == "order_gets_what_it_asked_for"
  })
}

test "only an open list holds an item, and no order can have it meanwhile" {
  with_server(() => {
    (tub, mug, _) = (add_box("tub"), add_item("MUG"), order("A1", [("MUG", 1)]))
    list = new_list()
    expect seller().delete("/orders/1").status() == 204
    waiting = order("A2", [("MUG", 1)])

    expect refuser("update thing set order_id = {waiting} where id = {mug}")
      == "only_unordered_stock_is_held"
    expect refuser("update thing set held_by = {list} where id = {tub}")
      == "only_unordered_stock_is_held"
    expect refuser("delete from picking_list") == "held_by_list"
    expect refuser("update picking_list set finished_at = now()") == "finished_list_holds_nothing"

    finish_list(list)
    expect refuser("update thing set held_by = {list} where id = {mug}")
      == "finished_list_holds_nothing"
  })
}

test "no order has a marked item, and no step is ticked twice" {
  with_server(() => {
    usual = scene.usual_list()
    for id in [usual.a, usual.red] {
      expect refuser("update thing set problem = 'damaged' where id = {id}")
        == "only_unordered_stock_is_marked"
    }

    usual.tick_first(1)
    expect refuser("insert into tick select id + 1, list_id, action, thing from tick")
      == "ticked_once"

    expect scene.try_report(usual.id, usual.a, "damaged").status() == 200
    expect seller().delete("/lists/{usual.id}").status() == 200
    expect refuser("update thing set order_id = {usual.order} where id = {usual.a}")
      == "only_unordered_stock_is_marked"
  })
}

test "nothing can be put inside itself, however indirectly" {
  with_server(() => {
    tub = add_box("tub")
    bag = add_box("bag", tub)
    (pouch, crate, chest) = (add_box("pouch", bag), add_box("crate"), add_box("chest"))
    statements: List<Sql> = [
      "update thing set inside = id where id = {crate}",
      "update thing set inside = {pouch} where id = {tub}",
      "update thing set inside = {pouch} where id = {bag}",
      "update thing set inside = {crate + chest} - id where id in ({crate}, {chest})",
      "insert into thing (id, kind, label, inside) values (50, 'container', 'a', 50)",
      """
        insert into thing (id, kind, label, inside)
        values (50, 'container', 'a', 51), (51, 'container', 'b', 50)
        """,
    ]
    for statement in statements { expect refuser(statement) == "no_loops" }

    // Turning a nest inside out makes no loop.
    write_sql("update thing set inside = nullif(id + 1, {pouch + 1}) where id <= {pouch}")
  })
}

test "nothing can be put in its own way, however indirectly" {
  with_server(() => {
    (a, b, c, d) = (add_box("a"), add_box("b"), add_box("c"), add_box("d"))
    block(a, "under", b)
    block(b, "behind", c)
    block(c, "under", d)
    statements: List<Sql> = [
      "insert into block values ({b}, 'under', {a})",
      "insert into block values ({d}, 'behind', {a})",
      "update block set blocker = {a} where blocked = {c}",
      "update block set blocked = {d} where blocked = {a}",
    ]
    for statement in statements { expect refuser(statement) == "no_loops" }

    write_sql("insert into block values ({a}, 'under', {c}), ({b}, 'under', {d})")
  })
}

// Each of n's 12 bits says whether one thing is in the way of another. Four things can be linked
// with no loop in 543 ways (OEIS A003024), one of which has no links.
test "loops are told apart among all the ways to link four things" {
  with_server(() => {
    counts = test_db.rows("""
      with pair as (
        select tail::bigint, head::bigint, (row_number() over ())::int - 1 as place
        from generate_series(10, 40, 10) tail, generate_series(10, 40, 10) head where tail <> head)
      select count(*) from generate_series(1, 4095) n
      where not (
        select has_loop(array_agg(tail order by tail, head), array_agg(head order by tail, head))
        from pair where n >> place & 1 = 1)
      """)
    expect counts == [[some("542")]]
  })
}

// ## Upgrades

// The migrations that come before the first one with these words in it. A step's name is private.
fn migrations_before(words: Str) -> List<db.Step> {
  count = Migrations.steps.find_where(step => step.statement().with_placeholders().contains(words))
    else panic("no migration has those words")
  copy Migrations.steps[..count]
}

test "a garage that was saved before loops were checked is kept, and is checked from then on" {
  rows: List<Sql> = [
    """
      insert into thing (kind, label, inside)
      values ('container', 'tub', null), ('container', 'lid', null), ('container', 'bag', 1)
      """,
    "insert into block values (1, 'under', 2)",
  ]
  test_db.run(main.main, migrations_before("function has_loop"), inserts: rows, () => {
    expect scene.steps_in(seller().get("/things/3/steps")) == "lift lid, open tub, fetch bag"
    expect refuser("insert into block values (2, 'under', 1)") == "no_loops"
  })
}

const open_list: List<Sql> = [
  """
    with list as (insert into picking_list (created_at) values (now()) returning id),
    listed as (
      insert into orders (reference, status, list_id) select 'A1', 'listed', id from list
      returning id),
    line as (insert into order_line select id, 'MUG', 1 from listed)
    insert into thing (kind, label, sku, order_id) select 'stock', 'mug', 'MUG', id from listed
    """,
]

test "a list that was open before items could be held holds those of an order that's canceled" {
  test_db.run(main.main, migrations_before("add held_by"), inserts: open_list, () => {
    expect seller().get("/lists/1").json_at("steps.0.thing.held_by") == "null"
    expect seller().delete("/orders/1").status() == 204
    expect scene.try_finish(1).text_at("put_back.0.label") == "mug"
  })
}

test "a list that was open before there were ticks or marks can be worked through" {
  test_db.run(main.main, migrations_before("create table tick"), inserts: open_list, () => {
    expect seller().get("/lists/1").json_at("steps.0.thing.problem") == "null"
    expect scene.steps_in(scene.try_ticks(1, [("fetch", 1)]), "done") == "fetch mug"
    expect scene.steps_in(scene.try_report(1, 1, "damaged"), "close_up") == "return mug"
  })
}

test "a replacement that was made before they were recorded needs no tick" {
  reported: List<Sql> = [
    "insert into thing (kind, label, sku, held_by, problem) values ('stock', 'A', 'MUG', 1, 'damaged')",
  ]
  test_db.run(
    main.main,
    migrations_before("add replacement_on"),
    inserts: open_list + reported,
    () => {
      expect scene.try_finish(1).text_at("put_back.0.label") == "A"
      expect seller().get("/things/1").status() == 404
    },
  )
}
