// When a tub is pulled from the middle of a stack, what was on top of it is left on what was below.
part proofs/gaps

import bitset { BitSet }
import graph
import ./access { ThingId }
import ./blocks { Block, How }
import ./quota

// The blocks as they were, and which of them to follow: all, or just those that say `under`.
spec data Links { before: [Block], leaving: Set<ThingId>, is_under_only: Bool }

spec fn Links.follows(self, block: Block) -> Bool { block.how is :under or not @is_under_only }

// Whether a chain of blocks runs from a thing to one that stays, through at most `width` that
// leave.
spec fn Links.leads_within(self, start: ThingId, end: ThingId, width: Int) -> Bool {
  decreases width

  if not @leaving.has(start) { return start == end }
  width > 0 and any block in @before {
    block.blocked == start and @follows(block) and @leads_within(block.blocker, end, width - 1)
  }
}

spec data Width { things: Int }

spec fn Links.leads(self, start: ThingId, end: ThingId) -> Bool {
  opaque
  any width: Width { @leads_within(start, end, width.things) }
}

// Whether `high` blocks `low` by way of things that are all leaving, while those two stay.
spec fn Links.spans(self, low: ThingId, high: ThingId) -> Bool {
  not @leaving.has(low) and not @leaving.has(high) and any block in @before {
    block.blocked == low
      and @leaving.has(block.blocker)
      and @follows(block)
      and @leads(block.blocker, high)
  }
}

spec fn joins(blocks: [Block], low: ThingId, high: ThingId) -> Bool {
  any block in blocks { block.blocked == low and block.blocker == high }
}

// Returns the blocks that join the things on either side of those that are leaving. It needs only
// the blocks that name a thing that's leaving.
pub fn bridges(before: [Block], leaving: Set<ThingId>) -> List<Block> {
  spec any_links = Links { before, leaving, is_under_only: false }
  spec under_links = Links { before, leaving, is_under_only: true }

  // Every gap is closed, however wide it is.
  claim if succeeds {
    every low in before {
      every high in before {
        if any_links.spans(low.blocked, high.blocker) { joins(result, low.blocked, high.blocker) }
      }
    }
  }

  // No block is made up, and one says `under` just if some way across was under at every link.
  claim if succeeds {
    every bridge in result {
      any_links.spans(bridge.blocked, bridge.blocker)
        and (bridge.how is :under) == under_links.spans(bridge.blocked, bridge.blocker)
    }
  }

  over = before.group_by(block => block.blocked)
  staying = Set.of(before.map(block => block.blocker)).difference(leaving).keys()
  prove every id in staying { not leaving.has(id) }
  prove every block in before { leaving.has(block.blocker) or staying.has(block.blocker) }
  prove staying.all_distinct(id => id)
  prove is_grouping(over, before)
  stand_ins = find_stand_ins(before, leaving, staying, over)

  var found = List<Block>()
  for blocked, direct in over {
    invariant every bridge in found {
      any_links.spans(bridge.blocked, bridge.blocker)
        and (bridge.how is :under) == under_links.spans(bridge.blocked, bridge.blocker)
    }

    invariant every low in before {
      every high in staying {
        if not _rest.has(low.blocked) and any_links.spans(low.blocked, high) {
          joins(found, low.blocked, high)
        }
      }
    }

    if leaving.has(blocked) { continue }

    gone = direct.filter(block => leaving.has(block.blocker))
    across = gather(gone, stand_ins)
    prove every block in gone {
      before.has(block) and block.blocked == blocked and leaving.has(block.blocker)
    }

    prove every block in before {
      if block.blocked == blocked and leaving.has(block.blocker) { gone.has(block) }
    }

    prove every number, high in staying {
      across.all.has(number) == any_links.spans(blocked, high)
        and across.on_top.has(number) == under_links.spans(blocked, high)
    } by {
      prove every block in gone {
        stand_ins.get(block.blocker) is some(next)
          and next.all.has(number) == any_links.leads(block.blocker, high)
          and next.on_top.has(number) == under_links.leads(block.blocker, high)
      }

      spans_by(any_links, gone, blocked, high)
      spans_by(under_links, gone, blocked, high)
    }

    found.append(across.over(blocked, staying))

    // One gap can multiply the blocks around it, so stop before they fill memory.
    quota.enforce(:blocks, found.size)
  }

  found
}

// For each blocker, the things that will take its place. One that stays takes its own.
fn find_stand_ins(
  before: [Block],
  leaving: Set<ThingId>,
  staying: [ThingId],
  over: Map<ThingId, List<Block>>,
) -> Map<ThingId, Blockers> {
  proved require is_grouping(over, before)
  proved require staying.all_distinct(id => id) and every id in staying { not leaving.has(id) }
  claim every id, blockers in result { stands_in(before, leaving, staying, id, blockers) }

  spec any_links = Links { before, leaving, is_under_only: false }
  spec under_links = Links { before, leaving, is_under_only: true }
  var stand_ins = Map<ThingId, Blockers>()
  for number, id in staying {
    invariant every each, blockers in stand_ins {
      stands_in(before, leaving, staying, each, blockers)
    }

    prove every end in staying {
      any_links.leads(id, end) == (id == end) and under_links.leads(id, end) == (id == end)
    } by {
      leads_one_step(any_links, id, end)
      leads_one_step(under_links, id, end)
    }

    stand_ins[id] = Blockers { all: BitSet.of([number]), on_top: BitSet.of([number]) }
  }

  for id in blockers_first(before, leaving) {
    invariant every each, blockers in stand_ins {
      stands_in(before, leaving, staying, each, blockers)
    }

    found = gather(over.get(id) else [], stand_ins)
    prove leaving.has(id)
    prove every number, end in staying { found.all.has(number) == any_links.leads(id, end) } by {
      leads_one_step(any_links, id, end)
    }

    prove every number, end in staying {
      found.on_top.has(number) == under_links.leads(id, end)
    } by {
      leads_one_step(under_links, id, end)
    }

    stand_ins[id] = found
  }

  stand_ins
}

// These hold places in the list of blockers that stay. They're bits because thousands of things
// that leave may each have thousands.
data Blockers { all: BitSet = BitSet(), on_top: BitSet = BitSet() }

// The blocks that put these over a thing.
fn Blockers.over(self, blocked: ThingId, staying: [ThingId]) -> List<Block> {
  claim every number, id in staying {
    if @all.has(number) { joins(result, blocked, id) }
  }

  claim every block in result {
    block.blocked == blocked and any number, id in staying {
      block.blocker == id and @all.has(number) and (block.how is :under) == @on_top.has(number)
    }
  }

  @all.list().map(number => {
    how: How = if @on_top.has(number) { :under } else { :behind }
    Block { blocked, how, blocker: staying[number] }
  })
}

// A thing is only under another if it's under at every link between them. Otherwise it's behind.
fn gather(direct: [Block], stand_ins: Map<ThingId, Blockers>) -> Blockers {
  claim every block in direct { stand_ins.has(block.blocker) }
  claim every number: Int {
    result.all.has(number) == any block in direct {
      stand_ins.get(block.blocker) is some(next) and next.all.has(number)
    }
  }

  claim every number: Int {
    result.on_top.has(number) == any block in direct {
      block.how is :under and stand_ins.get(block.blocker) is some(next) and next.on_top.has(number)
    }
  }

  var found = Blockers {}
  for block in direct {
    next = stand_ins.get(block.blocker) else panic("a blocker comes first")
    found.all.add_all(next.all)
    if block.how is :under { found.on_top.add_all(next.on_top) }
  }

  found
}

fn blockers_first(before: [Block], leaving: Set<ThingId>) -> List<ThingId> {
  edges = before.map(block => (block.blocked, block.blocker))
  :sorted(ids) = graph.dependency_order(leaving.keys(), edges) else panic("a thing blocks itself")
  ids.filter(id => leaving.has(id))
}
