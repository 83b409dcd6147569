import keys
import tasks
import server/scenarios
import ./scene {
  add_box, add_clutter, add_item, block, blocks_of, ids_in, is_refused, rows_in, seller, steps_in,
  try_move, with_server,
}

with scenarios
with Keys, keys.KeyChecks = scene.fake_keys()

test "a box takes its contents with it, stacked as they were" {
  with_server(() => {
    (tub, crate) = (add_box("tub"), add_box("crate"))
    bag = add_box("bag", tub)
    mug = add_item("MUG", bag)
    block(mug, "under", add_item("HAT", bag))

    expect try_move([bag], crate).status() == 204
    expect steps_in(seller().get("/things/{mug}/steps"))
      == "open crate, open bag, lift HAT, fetch MUG"
    expect try_move([bag], none).status() == 204
    expect steps_in(seller().get("/things/{mug}/steps")) == "open bag, lift HAT, fetch MUG"
  })
}

test "a move with no `into` goes to the floor" {
  with_server(() => {
    mug = add_item("MUG", add_box("tub"))
    expect seller().post("/moves", json.object().put("things", [mug]).finish()).status() == 204
    expect seller().get("/things/{mug}").json_at("inside") == "null"
  })
}

test "a move has to clear the way at both ends" {
  with_server(() => {
    (tub, crate, lid, bike) = (add_box("tub"), add_box("crate"), add_box("lid"), add_box("bike"))
    mug = add_item("MUG", tub)
    block(tub, "under", lid)
    block(crate, "behind", bike)

    expect is_refused(try_move([mug], crate, [lid]), "blocked")
    expect try_move([mug], crate, [bike]).text_at("error") == "Thing {lid} has to be lifted first."
    expect seller().get("/things/{mug}").int_at("inside") == tub
    expect try_move([mug], crate, [lid, bike]).status() == 204
  })
}

test "a stack closes up behind a tub that's moved" {
  with_server(() => {
    (top, middle, bottom) = (add_box("top"), add_box("middle"), add_box("bottom"))
    block(middle, "under", top)
    block(bottom, "under", middle)
    expect try_move([middle], none, [top]).status() == 204
    expect blocks_of(middle).is_empty() and blocks_of(bottom) == ["{bottom} under {top}"]
  })
}

test "a stack that's moved whole is still stacked" {
  with_server(() => {
    (shelf, red, blue) = (add_box("shelf"), add_box("red"), add_box("blue"))
    mug = add_item("MUG", blue)
    block(blue, "under", red)

    expect try_move([red, blue], shelf).status() == 204
    expect blocks_of(blue) == ["{blue} under {red}"]
    expect steps_in(seller().get("/things/{mug}/steps"))
      == "open shelf, lift red, open blue, fetch MUG"
  })
}

test "the middle of a pile keeps its own block, and the rest closes up behind it" {
  with_server(() => {
    (shelf, a, b, c, d) = (add_box("shelf"), add_box("a"), add_box("b"), add_box("c"), add_box("d"))
    block(d, "under", c)
    block(c, "behind", b)
    block(b, "under", a)

    expect try_move([b, c], shelf, [a]).status() == 204
    expect ids_in(seller().get("/things?inside={shelf}")) == [b, c]
    expect [b, c].all(id => blocks_of(id) == ["{c} behind {b}"])
    expect [a, d].all(id => blocks_of(id) == ["{d} behind {a}"])
  })
}

test "a move makes no new block between its things" {
  with_server(() => {
    (shelf, a, b, c) = (add_box("shelf"), add_box("a"), add_box("b"), add_box("c"))
    block(c, "under", b)
    block(b, "under", a)

    expect try_move([a, c], shelf, [b]).status() == 204
    expect [a, b, c].all(id => blocks_of(id).is_empty())
  })
}

test "naming a box and its contents doesn't unpack it" {
  with_server(() => {
    (shelf, tub) = (add_box("shelf"), add_box("tub"))
    bag = add_box("bag", tub)
    expect try_move(each([tub, bag], [bag, tub]), shelf).status() == 204
    expect rows_in(seller().get("/things?on_floor=false"), ["label", "inside"])
      == ["tub {shelf}", "bag {tub}"]
  })
}

test "a named thing that's carried keeps its blocks, and nothing is lifted for it" {
  with_server(() => {
    (shelf, tub) = (add_box("shelf"), add_box("tub"))
    (bag, towel) = (add_box("bag", tub), add_clutter("towel", tub))
    hat = add_item("HAT", bag)
    block(bag, "under", towel)

    expect try_move([hat, tub], shelf).status() == 204
    expect rows_in(seller().get("/things?on_floor=false"), ["label", "inside"])
      == ["tub {shelf}", "bag {tub}", "towel {tub}", "HAT {bag}"]
    expect blocks_of(bag) == ["{bag} under {towel}"]
    expect steps_in(seller().get("/things/{hat}/steps"))
      == "open shelf, open tub, lift towel, open bag, fetch HAT"
  })
}

test "things only go into a container that isn't moving with them" {
  with_server(() => {
    tub = add_box("tub")
    pouch = add_box("pouch", add_box("bag", tub))
    expect is_refused(try_move([tub], tub), "loop") and is_refused(try_move([tub], pouch), "loop")
    expect is_refused(try_move([tub], add_item("MUG")), "not_a_container")
    expect try_move([], tub).status() == 400
    expect try_move([tub], 99).status() == 404 and try_move([99], tub).status() == 404
  })
}

test "of two tubs that are put into each other at once, only one goes in" {
  with_server(() => {
    tubs = [add_box("a"), add_box("b")]
    expect tasks.map_index(2, i => try_move([tubs[i]], tubs[1 - i]).status()).sorted() == [204, 409]
  })
}
