// When a tub is pulled from the middle of a stack, what was on top of it is left on what was below.
import graph
import ./access { ThingId }
import ./blocks { Block, How }
import ./quota

// Returns the blocks that join the things on either side of those that are leaving. It needs only
// the blocks that name a thing that's leaving.
pub fn bridges(before: [Block], leaving: Set<ThingId>) -> List<Block> {
  var over = Map<ThingId, List<(ThingId, How)>>()
  for block in before {
    over.get_or_insert(block.blocked, []).push((block.blocker, block.how))
  }

  var found = List<Block>()
  for blocked, direct in over {
    if leaving.has(blocked) { continue }

    reached = graph.reachable(direct.filter(((id, _)) => leaving.has(id)), ((id, how)) => {
      if not leaving.has(id) { return [] }
      (over.get(id) else return []).map(((next, next_how)) => (next, chained(how, next_how)))
    })

    for (blocker, how) in reached {
      is_also_under = how is :behind and reached.has((blocker, :under))
      if not leaving.has(blocker) and not is_also_under {
        found.push(Block { blocked, how, blocker })
      }
    }

    // One gap can multiply the blocks around it, so stop before they fill memory.
    quota.enforce(:blocks, found.size)
  }

  found
}

table chained(near: How, far: How) -> How {
  :under | :under => :under
  _      | _      => :behind
}
