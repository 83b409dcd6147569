import keys
import tasks
import server/scenarios
import ./scene { add_box, add_item, block, blocks_of, is_refused, seller, try_block, with_server }

with scenarios
with Keys, keys.KeyChecks = scene.fake_keys()

test "a block is recorded, corrected and removed" {
  with_server(() => {
    (top, middle, bottom) = (add_box("top"), add_box("middle"), add_box("bottom"))
    block(middle, "under", top)
    block(bottom, "under", middle)
    block(bottom, "behind", middle)
    expect blocks_of(middle) == ["{middle} under {top}", "{bottom} behind {middle}"]

    expect seller().delete("/things/{middle}/blockers/{top}").status() == 204
    expect seller().delete("/things/{middle}/blockers/{top}").status() == 404
    expect blocks_of(top).is_empty()
  })
}

test "nothing blocks itself, however indirectly" {
  with_server(() => {
    (a, b, c) = (add_box("a"), add_box("b"), add_box("c"))
    block(a, "under", b)
    block(b, "behind", c)
    expect is_refused(try_block(a, "under", a), "loop")
    expect is_refused(try_block(c, "under", a), "loop")
    block(a, "behind", c)  // A second way to the same thing isn't a loop.
  })
}

test "of two blocks at once that would make a loop, only one is recorded" {
  with_server(() => {
    tubs = [add_box("a"), add_box("b")]
    statuses = tasks.map_index(2, i => try_block(tubs[i], "under", tubs[1 - i]).status())
    expect statuses.sorted() == [200, 409]
  })
}

test "a block joins neighbors, and the database insists on that too" {
  with_server(() => {
    tub = add_box("tub")
    mug = add_item("MUG", tub)
    expect is_refused(try_block(tub, "under", mug), "not_neighbors")
    expect try_block(tub, "under", 99).status() == 404
    expect scene.refuser("insert into block values ({mug}, 'under', {tub})")
      == "block_joins_neighbors"

    // The other way around is also a loop, which is found first.
    expect scene.refuser("insert into block values ({tub}, 'under', {mug})") == "no_loops"
  })
}
