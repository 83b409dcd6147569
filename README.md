# Dig Out the Order

An HTTP service on Postgres that knows which boxes are inside, under and behind others in a seller's garage. It turns the waiting orders into one list of things to lift, open and fetch, choosing among identical items by the digging that they add. A helper can tick the steps off, report an item that's missing or damaged, and see how to put the garage back. It also suggests new homes for popular products that keep getting buried.

## Running it
`stet build` writes the program to tmp/main. It needs Postgres 14 or later, and creates its own tables.

    export SELLER_TOKEN=$(openssl rand -hex 16)
    sh kit/bin/with-database tmp/main &

That starts a development database too, unless `DATABASE_URL` names one. It listens on `HOST` and `PORT`, or 127.0.0.1:8080. If it's reached by a domain name, list that in `HOSTS`. Any number of copies can share a database.

## A day's work
On an empty database:

    api() { curl -s -H "Authorization: Bearer $SELLER_TOKEN" -X "$1" "127.0.0.1:8080$2" ${3:+--json} ${3:+"$3"}; echo; }

    api POST /things '{"kind":"container","label":"red tub"}'
    api POST /things '{"kind":"container","label":"blue tub"}'
    api PUT /things/2/blockers/1 '{"how":"under"}'
    api POST /things '{"kind":"stock","label":"mug","sku":"MUG","inside":1}'
    api POST /things '{"kind":"container","label":"bag","inside":2}'
    api POST /things '{"kind":"stock","label":"mug","sku":"MUG","inside":4,"count":3}'
    api POST /things '{"kind":"stock","label":"hat","sku":"HAT","inside":4}'
    api POST /orders '{"reference":"A1","lines":[{"sku":"MUG","quantity":1},{"sku":"HAT","quantity":1}]}'
    api POST /lists
    api POST /lists/1/finish

The list's steps are to lift the red tub, open the blue tub, open the bag, and fetch a mug and the hat. The mug in the red tub is left alone, since the bag has to be opened anyway.

## The API
Every route but `GET /healthz` needs a bearer token. The seller can call them all, and a helper those marked H.

| Route | | What it does |
|-|-|-|
| `POST /things` | | Adds `count` (or one) of `{kind, label, sku, inside}`. The kind is `container`, `stock` (which has a `sku`) or `clutter`. With no `inside`, it's on the floor |
| `GET /things` | H | Lists things. Filters: `inside`, `on_floor`, `sku`, `problem` (true or false) |
| `GET /things/:id` | H | Shows a thing. Its `order_id` is the order that it's set aside for, `held_by` is the list that holds it, and `problem` is its mark |
| `PATCH /things/:id` | | Corrects its `{sku, label}`. Send either or both, and no null. Only stock has a `sku` |
| `DELETE /things/:id` | | Forgets a thing that's empty and isn't set aside |
| `DELETE /things/:id/problem` | | Clears its mark, if it has one. A list that holds it goes on holding it |
| `PUT /things/:id/blockers/:blocker` | | Records that it's `{"how":"under"}` or `{"how":"behind"}` a thing in the same place |
| `DELETE /things/:id/blockers/:blocker` | | Removes that block |
| `GET /things/:id/blocks` | H | Lists what blocks it, and what it blocks |
| `GET /things/:id/steps` | H | Gives the steps that fetch it |
| `POST /moves` | | Records that `{things}` went `{into}` a container, or null for the floor. `{lifted}` has to name all that was in the way at both ends |
| `POST /orders` | | Adds `{reference, lines: [{sku, quantity}]}` |
| `GET /orders`, `GET /orders/:id` | H | Shows orders. Filter: `status`, which is `waiting`, `listed` or `picked` |
| `DELETE /orders/:id` | | Cancels an order that hasn't been picked |
| `GET /shortages` | H | Says which waiting orders can't be filled, and what they lack |
| `POST /lists` | H | Makes one list for all the waiting orders that can be filled, and sets their items aside |
| `GET /lists`, `GET /lists/:id` | H | Shows lists. Filter: `open`. A single list has its `orders`, the steps that are `done`, the `steps` that are left and those that `close_up`, each `{action, thing}`, and the things to `put_back` |
| `POST /lists/:id/done` | H | Ticks off `{steps: [{action, thing}]}`, where each `thing` is an id, in the order they were done. Answers with the list |
| `POST /lists/:id/problems` | H | Reports that a `{thing}` that's set aside for one of its orders has a `{problem}`, which is `missing` or `damaged`. Answers with the list |
| `POST /lists/:id/finish` | H | Records that its orders' items have left, and that all else was put back. A replacement's fetch has to have been ticked. Answers with `{put_back}`, as it stood just before |
| `DELETE /lists/:id` | H | Abandons an open list, so its orders wait again. Answers with `{close_up}` |
| `GET /suggestions` | | Suggests new homes. Each has a `move`, to send to `POST /moves` once it's been done |
| `POST /helpers` | | Adds `{name}`, and shows their `token` once |
| `GET /helpers`, `DELETE /helpers/:id` | | Lists helpers, or withdraws one's token |

Things that go in the same move keep the blocks between them, and lose those with things that stay. To set things down apart, move them one at a time, or remove the block afterward. A thing that's inside another of the move's `things`, at any depth, is carried along as if it hadn't been named: it keeps its container and its blocks, and nothing has to be lifted for it. To unpack a box, make two moves.

Correcting a sku changes just that item, which keeps its id, its container, its blocks and any mark. From then on it's the new product. Orders' lines, past sales and the times that a product was buried stay as they were. A correction that's refused changes nothing, not even the label.

An item that's set aside for an order can't be given another sku (`set_aside`), since the order would get the wrong product. Abandon the list first. Or, to keep the list going, report the item as `damaged` so that its order gets a spare if there is one, and then correct it and clear its mark.

When an order on an open list is canceled, that list holds its items until it's finished or abandoned, since the helper may have fetched them already. They have no `order_id`, and are in the list's `put_back`, in order of id. No list fetches them, and shortages and suggestions don't count them as spare. The seller can still move or delete one. Afterward they're spare where they're recorded, and don't count as sold or buried.

Ticks are optional, apart from a replacement's fetch, and change no thing, block or other list. A list's `steps` are what its unfetched items need as the garage is now recorded, less what's `done`. A tick that's in `done` already is ignored. Any other has to be in `steps` (or it gets `not_a_step`), with nothing left that has to come before it (`blocked`). If one is refused, none is saved. A move strikes from `done` the lifts of all that it moves or carries, and the fetch of an item that it moves. An item that's only carried keeps its fetch, since it isn't really in there. Recording a block strikes its blocker's lift and fetch. A thing that's deleted or sold drops out of `done`.

**Helpers: tick what you've done before you report a problem.** The service only knows what's been ticked. Otherwise it may send you to another tub when a spare is in the one you've opened, and what you've lifted or opened may drop out of `close_up`.

A reported item is marked with its `problem`, and the list holds it as it would a canceled order's. It's never spare while it's marked, even after the list is over. A damaged item keeps its place and its blocks. A missing one stays recorded in its container, but leaves its stack, and is left out of `put_back`. It's only in a `close_up` if that list lifts it, in `done` or `steps`. Its order at once gets the identical spare that leaves the list the fewest `steps`, or the lowest id in a tie, ahead of any waiting order. If there's none, the order goes back to waiting, with its id and its turn, and the list holds its other items.

While a replacement is set aside for one of a list's orders and its fetch isn't in `done`, a finish gets `not_fetched` and changes nothing. That's whoever reported, and even on a list with no ticks. Read the list again, and tick your way to the replacement.

`close_up` says how to put the garage back after `done` and `steps`, and isn't ticked. It has a `close` for each container that's opened, and a `return` for each thing that's lifted or fetched and isn't set aside for the list's orders. Its order is digging in reverse, as the garage is now recorded. Read it before you finish, since a finished list has no `done` or `close_up`. It has no lifts or opens, so it doesn't dig to anything that the seller has moved or covered since.

Abandoning a list answers with a `close_up` of the same form and order. It undoes just what's in `done`, and returns fetched items too, since none is being sold. Keep it, since the list is then gone.

A lift or a fetch is only struck by a move of the thing, or by recording it as a blocker. The service can't know that someone else has put it back, so it stays in `done`. **Helpers who share a stack: close up once both of you have finished fetching.**

Lists of things, blocks, orders, lists and helpers come as `{items, next}`. Pass `next` as `after` for the following page, and `limit` for shorter ones. A write that's repeated with the same `Idempotency-Key` header is done once, apart from `POST /helpers`.

A POST or a DELETE that takes no body gets 400 and changes nothing if it's sent one, other than `{}`.

An error is `{error, code}`. The codes for a 409 are `blocked`, `loop`, `not_neighbors`, `not_a_container`, `not_empty`, `set_aside`, `duplicate`, `picked`, `finished`, `not_a_step`, `not_on_list`, `not_fetched`, `nothing_to_pick` and `over_quota`. The quotas are 20,000 things, 50,000 blocks, and 5,000 items on orders that haven't been picked. At those sizes a list takes one to five seconds, and ticking all of it or reporting an item takes about one.

## What's proved, checked and tested
**Proved.** The rules below are proved of the code that works out each answer. They share three limits:
- They go by the record, and take ticks at their word. A thing that's ticked as lifted or fetched counts as out of the way, even if someone has put it back. Work that isn't in `done` or `steps` isn't closed up.
- The code around them is only tested. That's reading the right rows, with the oldest order first, handing them to the proved code, saving its answer, and writing the reply.
- No proof rules out a panic, which fails the request and saves nothing.

The steps (src/dig.stet and src/garage.stet)
- Nothing is lifted, opened or fetched before everything that blocks it has been cleared, and its container has been opened.
- No container is opened twice, and nothing is lifted or fetched twice.
- A list fetches every item that's set aside for its orders and hasn't been ticked as fetched, and no other.
- Nothing is lifted or opened unless another step needs it, or it's the container that a move fills.
- No recorded block is overlooked, and none is made up.

A list that's under way (src/progress.stet and src/closing.stet), whatever has been ticked
- No step touches a thing until the ticks and the earlier steps have dug it out. A thing is dug out once everything in its way, however indirectly, has been cleared, and every container around it has been opened.
- No step repeats one that's done, so no container is opened again. A fetched item isn't lifted.
- Every unfetched item is still fetched, and each step that's left is one that those items need.
- A tick is accepted if it's a repeat, or if it's one of the list's steps and earlier ticks have dug its thing out. Any other is refused, and then none is saved. Ticks change no thing or block. Refusing a tick of a thing that doesn't exist is only tested, as are the codes and the order of `done`.
- A finish sells nothing until it has checked the list's replacements. That check passes just if each one that's still set aside has its fetch in `done`. Recording and finding which items are replacements is only tested.
- Closing up closes each opened container once, and returns each lifted or fetched thing once. It leaves out items that are set aside for the list's orders, and missing ones that were only fetched, and does nothing else. That it covers both `done` and `steps`, or just `done` with nothing set aside when a list is abandoned, is only tested.
- Nothing is closed or returned before what it holds or blocks, however indirectly, and a box is closed before it's returned.

Which item goes to which order (src/plan.stet, src/choose.stet and src/replacement.stet)
- Orders are served in turn. Each is filled if the spare items that earlier ones left are enough for all of it, and otherwise it waits.
- An order that's filled gets exactly the products and quantities that it asked for, and any other gets nothing.
- Only spare items are picked, and each goes to one order. An item is spare if it isn't set aside, held or marked. That the chosen items add little digging is only tested.
- A reported item's replacement is a spare of the same product, and one is found whenever there is one. That it leaves the fewest steps, with the lowest id in a tie, is only tested.

Moves (src/moves.stet)
- If a move names both a box and something in it, only the box has to be dug out, and the thing inside isn't taken from its stack. That it stays in the box is only tested.
- A move passes its check if its things exist, it names all that's in the way at both ends, and it goes to the floor or into a container that isn't moving with it. Any other is refused, and changes no thing or block.

Stacks (src/gaps.stet)
- When things leave the middle of a stack, what blocked them now blocks what they blocked, however many leave. No other block is made. That each move, sale, deletion and missing item closes its gap this way is only tested.
- A new block says `under` if some way across the gap was `under` at every link, and otherwise `behind`. Keeping a block that's recorded already is only tested.
- The change is refused instead if it would pass the quota of blocks. When that happens is only tested.

Correcting a sku or a label (src/things.stet)
- The corrected thing differs only in the fields that were sent, so it keeps its id, its container, its order, its hold and its mark. That no other thing changes is only tested.
- An item that's set aside keeps its sku, and only stock can be given one. No other correction is refused, so long as the thing exists and what's sent is within the limits. Those limits and the codes are only tested.
- A correction that's refused saves nothing, and no correction changes a block, a tick, an order or a list.

Taking turns
- A move, a new list, ticks, a report, a finish and an abandoning ask for the garage's lock before they load the garage, and a correction does before it reads its thing. The lock itself, and its use by other changes, are only tested.

**Checked on every call** that loads the garage: each thing is placed once, after its container and its blockers. If the rows had a loop, the request would fail instead of giving steps.

**Checked by the database,** whichever route or program writes:
- An item is set aside for at most one order, and can't be switched to another without being released.
- A listed order has exactly the products and quantities that it asked for, and any other has no items.
- A list can only hold an item while it's open, and a held item has no order.
- A marked item has no order.
- A list's `done` has each step at most once, and only names things that exist.
- Only containers hold things, and a block joins two things in the same place.
- Nothing is inside itself or in its own way, however indirectly, even if two writers each add half of a loop (src/no_loops.sql).

**Only tested,** by examples, by generated days against a model, and by scripts that run the largest garages and race two copies:
- A box carries its contents when it's moved, and things that move together keep the blocks between them.
- A block that would make a loop gets a 409, before the database has to refuse it.
- No exchange of one item for an identical spare would shorten a new list, and ties go to the containers that could supply the most. A list isn't always the shortest possible, and in an extreme garage comparing is cut short (NOTES.md).
- Large garages get a list in a few seconds, whatever their shape or the database's statistics.
- Finishing and abandoning lists, canceling orders, and the shortages that are shown. That includes a canceled order's items becoming held, and what's in `put_back`.
- Which lifts and fetches a move or a block strikes from `done`.
- What a report saves: the mark, the hold, a missing item leaving its stack, and an order going back to waiting. Finding and clearing marks.
- That a corrected item counts as its new product everywhere, and that past sales and digging stay with the old one.
- That no route which writes ignores a body.
- The suggestions, the quotas, the limits on labels and skus, who may call what, and that a dismissed helper changes nothing more.

NOTES.md has the decisions that the brief left open.
