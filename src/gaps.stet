// When a tub is pulled from the middle of a stack, what was on top of it is left on what was below.
import bitset { BitSet }
import graph
import ./access { ThingId }
import ./blocks { Block, How }
import ./quota

// Returns the blocks that join the things on either side of those that are leaving. It needs only
// the blocks that name a thing that's leaving.
pub fn bridges(before: [Block], leaving: Set<ThingId>) -> List<Block> {
  over = before.group_by(block => block.blocked)
  staying = Set.of(before.map(block => block.blocker)).difference(leaving).keys()

  // For each blocker, the things that will take its place. One that stays takes its own.
  var stand_ins = Map<ThingId, Blockers>()
  for number, id in staying {
    stand_ins[id] = Blockers { all: BitSet.of([number]), on_top: BitSet.of([number]) }
  }

  for id in blockers_first(before, leaving) {
    stand_ins[id] = gather(over.get(id) else [], stand_ins)
  }

  var found = List<Block>()
  for blocked, direct in over {
    if leaving.has(blocked) { continue }

    across = gather(direct.filter(block => leaving.has(block.blocker)), stand_ins)
    for number in across.all.iter() {
      how: How = if across.on_top.has(number) { :under } else { :behind }
      found.push(Block { blocked, how, blocker: staying[number] })
    }

    // One gap can multiply the blocks around it, so stop before they fill memory.
    quota.enforce(:blocks, found.size)
  }

  found
}

// These hold places in the list of blockers that stay. They're bits because thousands of things
// that leave may each have thousands.
data Blockers { all: BitSet = BitSet(), on_top: BitSet = BitSet() }

// A thing is only under another if it's under at every link between them. Otherwise it's behind.
fn gather(direct: [Block], stand_ins: Map<ThingId, Blockers>) -> Blockers {
  var found = Blockers {}
  for block in direct {
    next = stand_ins.get(block.blocker) else panic("a blocker comes first")
    found.all.add_all(next.all)
    if block.how is :under { found.on_top.add_all(next.on_top) }
  }

  found
}

fn blockers_first(before: [Block], leaving: Set<ThingId>) -> List<ThingId> {
  edges = before.map(block => (block.blocked, block.blocker))
  :sorted(ids) = graph.dependency_order(leaving.keys(), edges) else panic("a thing blocks itself")
  ids.filter(id => leaving.has(id))
}
