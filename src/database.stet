// The tables, and the rules that the database keeps whichever route writes to them.
import sql
import server/db
import server/db_rules
import server/idempotency_sql

pub type Migrations {}

const no_loops: Sql = embed "no_loops.sql"

// At startup the server runs any of these that it hasn't run before. To change a table, add a step
// at the end, and never edit one that has run.
pub Migrations is db.Schema {
  steps = [
    db.app_id("377c3e47f8748e1e"),
    idempotency_sql.create_table,

    // A thing records only its own container, so moving a box can't leave its contents behind.
    // `inside_kind` lets the foreign key insist that what it's inside is a container.
    db.step(
      "create_thing",
      """
        create table thing (
          id bigserial primary key,
          kind text not null check (kind in ('container', 'stock', 'clutter')),
          label text not null,
          sku text,
          inside bigint,
          inside_kind text not null default 'container' check (inside_kind = 'container'),
          constraint only_stock_has_sku check ((kind = 'stock') = (sku is not null)),
          unique (id, kind),
          constraint inside_container foreign key (inside, inside_kind) references thing (id, kind));
        create index thing_by_container on thing (inside, id);
        create index thing_by_sku on thing (sku, id)
        """,
    ),

    // Every change locks this one row first.
    db.step(
      "create_garage",
      "create table garage (id int primary key check (id = 1)); insert into garage values (1)",
    ),
    db.step(
      "create_helper",
      """
        create table helper (
          id bigserial primary key,
          name text not null,
          token_hash bytea not null unique)
        """,
    ),
    db.step(
      "create_block",
      """
        create table block (
          blocked bigint not null references thing,
          how text not null check (how in ('under', 'behind')),
          blocker bigint not null references thing check (blocker <> blocked),
          primary key (blocked, blocker));
        create index block_by_blocker on block (blocker)
        """,
    ),
    db_rules.always(
      "block_joins_neighbors",
      "block",
      """
        (select inside from thing where thing.id = block.blocked) is not distinct from
        (select inside from thing where thing.id = block.blocker)
        """,
    ),
    db.step(
      "create_orders",
      """
        create table orders (id bigserial primary key, reference text not null unique);
        create table order_line (
          order_id bigint not null references orders on delete cascade,
          sku text not null,
          quantity int not null check (quantity > 0),
          primary key (order_id, sku))
        """,
    ),

    // An item has room for only one order, and can't be taken from one for another.
    db.step(
      "set_items_aside",
      """
        alter table thing
          add order_id bigint,
          add constraint only_stock_is_set_aside check (order_id is null or kind = 'stock'),
          add constraint was_ordered foreign key (order_id, sku) references order_line;
        create index thing_by_order on thing (order_id, sku)
        """,
    ),
    db_rules.on_update(
      "item_keeps_its_order",
      "thing",
      "old.order_id is null or new.order_id is null or new.order_id = old.order_id",
    ),
    db.step(
      "create_picking_list",
      """
        create table picking_list (
          id bigserial primary key,
          created_at timestamptz not null,
          finished_at timestamptz);
        alter table orders
          add status text not null default 'waiting' check (status in ('waiting', 'listed', 'picked')),
          add list_id bigint references picking_list,
          add constraint waits_for_list check ((status = 'waiting') = (list_id is null));
        create index orders_by_status on orders (status, id);
        create index orders_by_list on orders (list_id, id)
        """,
    ),
    db_rules.always(
      "order_gets_what_it_asked_for",
      "order_line",
      """
        (select count(*) from thing
          where thing.order_id = order_line.order_id and thing.sku = order_line.sku)
        = case (select status from orders where orders.id = order_line.order_id)
          when 'listed' then quantity else 0 end
        """,
    ),
    db.step(
      "remember_digging",
      """
        alter table picking_list add buried_skus text[] not null default array[]::text[];
        create index picking_list_by_finish on picking_list (finished_at)
        """,
    ),

    // A rule of db_rules would follow the links again for each row, which is too slow for a tall
    // stack. These triggers follow them once for each statement. An older build saves no loops.
    db.step("no_loops", no_loops).ignorable(),

    // An item that a list holds can't be given to an order, and the list can't end with it held.
    db.step(
      "hold_items",
      """
        alter table thing
          add held_by bigint constraint held_by_list references picking_list,
          add constraint only_unordered_stock_is_held
            check (held_by is null or (kind = 'stock' and order_id is null));
        create index thing_by_holder on thing (held_by, id) where held_by is not null
        """,
    ),
    db_rules.always(
      "finished_list_holds_nothing",
      "picking_list",
      "finished_at is null or not exists (select 1 from thing where thing.held_by = picking_list.id)",
    ),

    // The ids give the order in which a list's steps were ticked.
    db.step(
      "create_tick",
      """
        create table tick (
          id bigserial primary key,
          list_id bigint not null references picking_list on delete cascade,
          action text not null check (action in ('lift', 'open', 'fetch')),
          thing bigint not null references thing on delete cascade,
          constraint ticked_once unique (list_id, thing, action));
        create index tick_by_thing on tick (thing)
        """,
    ),
    db.step(
      "mark_problems",
      """
        alter table thing
          add problem text check (problem in ('missing', 'damaged')),
          add constraint only_unordered_stock_is_marked
            check (problem is null or (kind = 'stock' and order_id is null))
        """,
    ),

    // This names a list, and isn't a flag, so that it needn't be cleared when the item is released.
    db.step(
      "remember_replacements",
      """
        alter table thing add replacement_on bigint references picking_list on delete set null;
        create index thing_by_replacement on thing (replacement_on) where replacement_on is not null
        """,
    ),
  ]
}
