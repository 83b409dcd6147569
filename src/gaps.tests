import error

fn link(blocked: Int, how: How, blocker: Int) -> Block {
  Block { blocked: ThingId(blocked), how, blocker: ThingId(blocker) }
}

fn ids(numbers: [Int]) -> Set<ThingId> { Set.of(numbers.map(n => ThingId(n))) }

test "a stack closes up over several that leave" {
  stack = [link(1, :under, 2), link(2, :under, 3), link(3, :under, 4)]
  expect bridges(stack, ids([2, 3])) == [link(1, :under, 4)]
  expect bridges(stack, ids([1, 4])).is_empty()
}

test "what was on the tub in front is now in front" {
  expect bridges([link(1, :behind, 2), link(2, :under, 3)], ids([2])) == [link(1, :behind, 3)]
}

test "two ways across a gap make one block" {
  before = [link(1, :behind, 2), link(1, :under, 3), link(2, :under, 4), link(3, :under, 4)]
  expect bridges(before, ids([2, 3])) == [link(1, :under, 4)]
}

test "a gap that would make too many blocks is refused" {
  before = List.filled_by(300, i => link(1 + i, :under, 0))
    + List.filled_by(300, i => link(0, :under, 1_000 + i))
  expect bridges(before, ids([0])) fails error.Error { status: 409, .. }
}

type Few = Int where 0 <= it < 7

fn is_in_way(links: [Block], blocked: ThingId, blocker: ThingId) -> Bool {
  links.any(each => {
    each.blocked == blocked and (each.blocker == blocker or is_in_way(links, each.blocker, blocker))
  })
}

test "the things that stay are in each other's way exactly as before" (
  pairs: List<(Few, How, Few)>,
  gone: List<Few>,
) {
  // Higher numbers block lower ones, so there's no loop.
  var before = List<Block>()
  for (a, how, b) in pairs {
    if a != b { before.push_unique(link(min(a, b), how, max(a, b))) }
  }

  leaving = ids(gone.map(n => Int(n)))
  after = bridges(before, leaving)
    + before.filter(each => not leaving.has(each.blocked) and not leaving.has(each.blocker))
  staying = ids([0, 1, 2, 3, 4, 5, 6]).difference(leaving)
  for a in staying {
    for b in staying { expect is_in_way(after, a, b) == is_in_way(before, a, b) }
  }
}
