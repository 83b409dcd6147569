// The whole garage in memory, in an order in which it could be taken apart.
import graph
import server/db { Tx }
import ./access { ThingId }
import ./blocks { Block }
import ./things { Thing }

// A thing's place in `Garage.spots`. It only means anything within that one Garage.
pub type Position = Size

pub data Spot { thing: Thing, container: Position?, blockers: List<Position> }

pub type Garage { pub readonly spots: List<Spot> = [], positions: Map<ThingId, Position> = Map() }
  // Each thing comes after its container and its blockers.
  claim every at, spot in @spots {
    if spot.container is some(container) { container < at }
  }
  claim every at, spot in @spots {
    every blocker in spot.blockers { blocker < at }
  }

  // Each thing has one spot, and is found there.
  claim every id, at in @positions { at < @spots.size and @spots[at].thing.id == id }
  claim every at, spot in @spots { @positions.get(spot.thing.id) == some(at) }

  // A spot's container is the one that the seller recorded.
  claim every spot in @spots {
    match spot.container {
      some(at) => at < @spots.size and spot.thing.inside == some(@spots[at].thing.id)
      none => spot.thing.inside is none
    }
  }

spec fn Garage.is_blocked_by(self, spot: Spot, id: ThingId) -> Bool {
  any at in spot.blockers { at < @spots.size and @spots[at].thing.id == id }
}

pub fn load(edit tx: Tx) -> Garage {
  Garage.of(
    tx.all<Thing>("select * from {access.things()} order by id"),
    tx.all<Block>("select * from {access.blocks()} order by blocked, blocker"),
  )
}

// The routes and the database both refuse every loop, so one here is a bug, and panics.
pub fn Garage.of(all_things: [Thing], all_blocks: [Block]) -> Garage {
  // No recorded block is overlooked.
  claim every spot in result.spots {
    every block in all_blocks {
      if block.blocked == spot.thing.id { result.is_blocked_by(spot, block.blocker) }
    }
  }

  // No block is made up.
  claim every spot in result.spots {
    every at in spot.blockers {
      any block in all_blocks {
        block.blocked == spot.thing.id and block.blocker == result.spots[at].thing.id
      }
    }
  }

  // It holds just the things that were recorded.
  claim every spot in result.spots { all_things.has(spot.thing) }
  claim every thing in all_things {
    any spot in result.spots { spot.thing == thing }
  }

  blocker_ids = blockers_by_thing(all_blocks)
  var garage = Garage {}
  for thing in digging_order(all_things, all_blocks) {
    garage.push(thing, blocker_ids.get(thing.id) else [])
  }

  if garage.spots.size != all_things.size { panic("a container is inside itself") }
  proof pigeonhole(garage.spots, spot => spot.thing, all_things)
  garage
}

fn blockers_by_thing(all_blocks: [Block]) -> Map<ThingId, List<ThingId>> {
  claim every block in all_blocks {
    result.get(block.blocked) is some(ids) and ids.has(block.blocker)
  }

  claim every blocked, ids in result {
    every id in ids {
      any block in all_blocks { block.blocked == blocked and block.blocker == id }
    }
  }

  var found = Map<ThingId, List<ThingId>>()
  for block in all_blocks { found.get_or_insert(block.blocked, []).push(block.blocker) }
  found
}

fn Garage.push(edit self, thing: Thing, blocker_ids: [ThingId]) {
  claim @spots.size == (old @spots).size + 1 and @spots[..@spots.size - 1] == old @spots
  claim @spots.last() is some(spot)
    and spot.thing == thing
    and every id in blocker_ids { @is_blocked_by(spot, id) }
  claim @spots.last() is some(spot)
    and every at in spot.blockers { blocker_ids.has(@spots[at].thing.id) }

  if @positions.has(thing.id) { panic("a thing comes once") }
  container = thing.inside.map(id => @position(id) else panic("a container comes first"))
  blockers = blocker_ids.map(id => @position(id) else panic("a blocker comes first"))
  @positions[thing.id] = @spots.size
  @spots.push(Spot { thing, container, blockers })
}

pub fn Garage.position(self, id: ThingId) -> Position? { @positions.get(id) }
pub fn Garage.id_at(self, at: Position) -> ThingId { @spots[at].thing.id }

pub fn Garage.ids_at(self, positions: [Position]) -> List<ThingId> {
  positions.map(at => @id_at(at))
}

// For each thing, whether anything has to be lifted to reach it.
pub fn Garage.buried(self) -> List<Bool> {
  var found = List<Bool>()
  for spot in @spots {
    found.push(not spot.blockers.is_empty() or (spot.container is some(at) and found[at]))
  }

  found
}

// An item is spare if it isn't set aside for an order, held by a list, or marked.
pub spec fn Spot.is_spare(self) -> Bool {
  @thing.sku is not none
    and @thing.order_id is none
    and @thing.held_by is none
    and @thing.problem is none
}

pub spec fn Spot.is_spare_of(self, sku: Text) -> Bool { @is_spare() and @thing.sku == some(sku) }

pub spec fn Garage.spare_count(self, sku: Text) -> Int {
  @spots.count(spot => spot.is_spare_of(sku))
}

// Whether these are different spare items of one product.
pub spec fn Garage.are_spare(self, sku: Text, items: [Position]) -> Bool {
  items.all_distinct(at => at)
    and every at in items { at < @spots.size and @spots[at].is_spare_of(sku) }
}

// The spare items of each product.
pub fn Garage.spare_items(self) -> Map<Text, List<Position>> {
  claim every sku, items in result { @are_spare(sku, items) }
  claim every sku: Text { (result.get(sku)?.size else 0) == @spare_count(sku) }

  var found = Map<Text, List<Position>>()
  for at, spot in @spots {
    thing = spot.thing
    sku = thing.sku else continue
    if thing.order_id is none and thing.held_by is none and thing.problem is none {
      found.get_or_insert(sku, []).push(at)
    }
  }

  found
}

// A container's contents come right after it, so that a helper is done with one tub before the
// next.
fn digging_order(all_things: [Thing], all_blocks: [Block]) -> List<Thing> {
  claim every thing in result { all_things.has(thing) }

  edges = all_blocks.map(block => (block.blocked, block.blocker))
  :sorted(ids) = graph.dependency_order(all_things.map(thing => thing.id), edges)
    else panic("a thing blocks itself")

  by_id = Map.of(all_things, thing => (thing.id, thing))
  var contents = Map<ThingId, List<Thing>>(), to_visit = List<Thing>()
  for id in reverse ids {
    thing = by_id.get(id) else panic("a block names a thing that's there")
    if thing.inside is some(container) {
      contents.get_or_insert(container, []).push(thing)
    } else {
      to_visit.push(thing)
    }
  }

  var ordered = List<Thing>()
  while to_visit.pop() is some(thing) {
    invariant every each in to_visit { all_things.has(each) }
    invariant every _, inside in contents {
      every each in inside { all_things.has(each) }
    }

    invariant every each in ordered { all_things.has(each) }

    to_visit.append(contents.swap_remove(thing.id) else [])
    ordered.push(thing)
  }

  ordered
}
