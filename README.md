# Dig Out the Order

This is an HTTP service for an online seller who keeps stock in a garage, in bags inside tubs that are stacked under and behind other tubs. The seller records what contains and what blocks each thing, and enters the day's orders. The service turns those into one list of things to lift, open and fetch, choosing among identical items by the digging that they add.

A helper follows the list, ticks its steps off, reports any item that's missing or damaged, and is told how to put the garage back. The service also suggests new homes for popular products that keep getting buried.

## Running it
The service keeps its data in Postgres 14 or later, and creates its own tables. To try it, run this in the project's folder. It starts a development database too, and the first build can take a few minutes.

```sh
export SELLER_TOKEN=$(openssl rand -hex 16)
stet run > server.log 2>&1 &
until curl -sf -o /dev/null 127.0.0.1:8080/healthz; do sleep 1; done
```

To run it on your own database, set `DATABASE_URL` and start tmp/main, which `stet build` writes.

| Setting | What it's for |
|-|-|
| `SELLER_TOKEN` | This is the seller's bearer token. It needs at least 16 bytes. |
| `DATABASE_URL` | This names the database. |
| `HOST`, `PORT` | The service listens here, or else on 127.0.0.1:8080. |
| `HOSTS` | If the service is reached by a domain name, list that name here. |

Any number of copies can share a database. **Stop older copies before an upgrade,** since they would go on writing without the newer rules. `GET /healthz` doesn't ask the database, so it answers 200 even when that's down.

## A day's work
This example needs an empty database, curl 7.82 or later, and jq. Run it in the same shell.

First the seller records two tubs, with the blue one under the red one. The red tub has a mug, and the blue one has a bag with two more mugs and a hat. Each `add` prints the new ids.

```sh
api() { curl -s -H "Authorization: Bearer $SELLER_TOKEN" -X "$1" "127.0.0.1:8080$2" ${3:+--json} ${3:+"$3"}; }
add() { api POST /things "$1" | jq -r '.items[] | "\(.id) \(.label)"'; }

add '{"kind":"container","label":"red tub"}'
add '{"kind":"container","label":"blue tub"}'
add '{"kind":"stock","label":"mug","sku":"MUG","inside":1}'
add '{"kind":"container","label":"bag","inside":2}'
add '{"kind":"stock","label":"mug","sku":"MUG","inside":4,"count":2}'
add '{"kind":"stock","label":"hat","sku":"HAT","inside":4}'
api PUT /things/2/blockers/1 '{"how":"under"}' | jq -c .
```
```text
1 red tub
2 blue tub
3 mug
4 bag
5 mug
6 mug
7 hat
{"blocked":2,"how":"under","blocker":1}
```

Next the seller enters an order for a mug and a hat, makes a list and reads it. The mug in the red tub is left alone, since the bag has to be opened anyway.

```sh
show() { jq -r ".$1"'[] | "\(.action) \(.thing.id) \(.thing.label)"'; }

api POST /orders '{"reference":"A1","lines":[{"sku":"MUG","quantity":1},{"sku":"HAT","quantity":1}]}' | jq -r .status
api POST /lists | jq -r '"list \(.id)"'
api GET /lists/1 | show steps
```
```text
waiting
list 1
lift 1 red tub
open 2 blue tub
open 4 bag
fetch 5 mug
fetch 7 hat
```

Whoever is fetching ticks off the digging, and is shown what's left.

```sh
api POST /lists/1/done '{"steps":[{"action":"lift","thing":1},{"action":"open","thing":2},{"action":"open","thing":4}]}' | show steps
```
```text
fetch 5 mug
fetch 7 hat
```

They tick the fetches, read how to put the garage back, and finish the list. The order is then picked, and its items have left the record.

```sh
api POST /lists/1/done '{"steps":[{"action":"fetch","thing":5},{"action":"fetch","thing":7}]}' | show close_up
api POST /lists/1/finish | jq -c .
api GET /orders/1 | jq -r .status
```
```text
close 4 bag
close 2 blue tub
return 1 red tub
{"put_back":[]}
picked
```

## The API
Every route but `GET /healthz` needs a bearer token. The seller can call them all, and a helper can call those marked H.

| Route | | What it does |
|-|-|-|
| `POST /things` | | Adds `count` (or one) of `{kind, label, sku, inside}`. The kind is `container`, `stock` (which has a `sku`) or `clutter`. With no `inside`, it's on the floor |
| `GET /things` | H | Lists things. Filters: `inside`, `on_floor`, `sku`, `problem` (true or false) |
| `GET /things/:id` | H | Shows a thing. Its `order_id` is the order that it's set aside for, `held_by` is the list that holds it, and `problem` is its mark |
| `PATCH /things/:id` | | Corrects its `{sku, label}`. Send either or both, and no null. Only stock has a `sku` |
| `DELETE /things/:id` | | Forgets a thing that's empty and isn't set aside |
| `DELETE /things/:id/problem` | | Clears its mark, if it has one. A list that holds it goes on holding it |
| `PUT /things/:id/blockers/:blocker` | | Records that it's `{"how":"under"}` or `{"how":"behind"}` a thing in the same place |
| `DELETE /things/:id/blockers/:blocker` | | Removes that block |
| `GET /things/:id/blocks` | H | Lists what blocks it, and what it blocks |
| `GET /things/:id/steps` | H | Gives the steps that fetch it |
| `POST /moves` | | Records that `{things}` went `{into}` a container, or to the floor. `{lifted}` has to name all that was in the way at both ends |
| `POST /orders` | | Adds `{reference, lines: [{sku, quantity}]}` |
| `GET /orders`, `GET /orders/:id` | H | Shows orders. Filter: `status`, which is `waiting`, `listed` or `picked` |
| `DELETE /orders/:id` | | Cancels an order that hasn't been picked |
| `GET /shortages` | H | Says which waiting orders can't be filled, and what they lack |
| `POST /lists` | H | Makes one list for all the waiting orders that can be filled, and sets their items aside |
| `GET /lists`, `GET /lists/:id` | H | Shows lists. Filter: `open`. A single list has its `orders`, the steps that are `done`, the `steps` that are left and those that `close_up`, each `{action, thing}`, and the things to `put_back` |
| `POST /lists/:id/done` | H | Ticks off `{steps: [{action, thing}]}`, where each `thing` is an id, in the order they were done. Answers with the list |
| `POST /lists/:id/problems` | H | Reports that a `{thing}` that's set aside for one of its orders has a `{problem}`, which is `missing` or `damaged`. Answers with the list |
| `POST /lists/:id/finish` | H | Records that its orders' items have left, and that all else was put back. A replacement's fetch has to have been ticked. Answers with `{put_back}`, as it stood just before |
| `DELETE /lists/:id` | H | Abandons an open list, so its orders wait again. Answers with `{close_up}` |
| `GET /suggestions` | | Suggests new homes. Each has a `move`, to send to `POST /moves` once it's been done |
| `POST /helpers` | | Adds `{name}`, and shows their `token` once |
| `GET /helpers`, `DELETE /helpers/:id` | | Lists helpers, or withdraws one's token |

### Moves
A move with no `into`, or a null one, goes to the floor. Things that go in the same move keep the blocks between them, and lose those with things that stay. To set things down apart, move them one at a time, or remove the block afterward.

A thing that's inside another of the move's `things`, at any depth, is carried along as if it hadn't been named. It keeps its container and its blocks, and nothing has to be lifted for it. To move a box and unpack it, make two moves.

### Corrections
Correcting a sku changes just that item, which keeps its id, its container, its blocks and any mark. From then on it's the new product. Orders' lines, past sales and the times that a product was buried stay as they were.

An item that's set aside for an order can't be given another sku (`set_aside`), since the order would get the wrong product. Abandon the list first. Or, to keep the list going, report the item as `damaged` so that its order gets a spare if there is one, and then correct it and clear its mark.

### Ticks
Ticks are optional, apart from a replacement's fetch, and they change no thing, block or other list. A list's `steps` are what its unfetched items need as the garage is now recorded, less what's `done`. A tick that's in `done` already is ignored. Any other has to be in `steps` (or it gets `not_a_step`), with nothing left that has to come before it (or it gets `blocked`). If one is refused, none is saved.

A step leaves an open list's `done` in just three ways:
- A move strikes the lifts of all that it moves or carries, and the fetch of an item that it moves. An item that's only carried keeps its fetch, since it isn't really in there.
- Recording a block strikes its blocker's lift and fetch. The thing that's blocked keeps its ticks.
- A thing that's deleted or sold drops out.

### Missing and damaged items
**Helpers should tick what they've done before they report a problem.** The service only knows what's been ticked. Otherwise it may send them to another tub when a spare is in the one they've opened, and what they've lifted or opened may drop out of `close_up`.

A reported item is marked with its `problem`, and the list holds it as it would a canceled order's. It's never spare while it's marked, even after the list is over. A damaged item keeps its place and its blocks. A missing one stays recorded in its container, but leaves its stack and is left out of `put_back`. When it turns up, clear its mark and record its blocks again.

The item's order at once gets a replacement, ahead of any waiting order. That's the identical spare that leaves the list the fewest `steps`, or the one with the lowest id in a tie. If there's none, the order goes back to waiting, with its id and its turn, and the list holds its other items.

While a replacement is set aside for one of a list's orders and its fetch isn't in `done`, a finish gets `not_fetched` and changes nothing. That holds whoever made the report, and even on a list with no ticks. Read the list again, and tick your way to the replacement.

### Canceled orders
When an order on an open list is canceled, that list holds its items until it's finished or abandoned, since the helper may have fetched them already. They have no `order_id`, and are in the list's `put_back`, in order of id. No list fetches them, and shortages and suggestions don't count them as spare. The seller can still move or delete one. Afterward they're spare where they're recorded, and don't count as sold or buried.

Steps that weren't ticked before their order was canceled may drop out of `close_up`, even if the helper has done them.

### Closing up
`close_up` says how to put the garage back after `done` and `steps`, and isn't ticked. It has a `close` for each container that's opened, and a `return` for each thing that's lifted or fetched and isn't set aside for the list's orders. A missing item is only returned if the list lifts it.

Its order is digging in reverse, as the garage is now recorded. It has no lifts or opens, so it doesn't dig to anything that the seller has moved or covered since. Read it before you finish, since a finished list has no `done`, `steps` or `close_up`.

Abandoning a list answers with a `close_up` of the same form and order. It undoes just what's in `done`, and returns fetched items too, since none is being sold. Keep that answer, since the list is then gone.

### Several lists at once
Several lists can be open at once, but they don't know what each other's helpers have lifted or fetched. One may say to lift and return an item that another's helper has taken. A lift also stays in `done` after someone else has put the thing back, so **helpers who share a stack should close up once both have finished fetching.**

### Pages and filters
Lists of things, blocks, orders, lists and helpers come as `{items, next}`. Pass `next` as `after` for the following page, and pass `limit` for shorter pages. The last page has no `next`. An unknown filter, or an empty `sku`, is ignored.

### Repeating a request
A write that's repeated with the same `Idempotency-Key` header is done once, apart from `POST /helpers`. A key lasts a day, and after that the write is done again. A different request under a key that's in use gets `key_reused`.

A repeat gets `already_done` if the answer can't be given again, as when it names a thing or an order that has since gone. A finish's or an abandoning's answer of over 1 MiB isn't kept, so its `put_back` or `close_up` is only sent once.

### Errors and limits
An error's answer has a message in `error`, and a 400 may name the `field` that's at fault. A 401, a 403, a 404 and most 400s have no `code`. A 409 has one, such as `blocked`, `loop`, `not_neighbors`, `not_a_container`, `not_empty`, `set_aside`, `duplicate`, `picked`, `finished`, `not_a_step`, `not_on_list`, `not_fetched`, `nothing_to_pick`, `over_quota`, `already_done` or `key_reused`.

A POST or a DELETE that takes no body gets 400 and changes nothing if it's sent one, other than `{}`.

The quotas are 20,000 things, 50,000 blocks, and 5,000 items on orders that haven't been picked. At those sizes a list takes one to five seconds, and ticking all of it or reporting an item takes about one.

NOTES.md has the rules that must always hold, and the smaller decisions that the brief left open.

## What's proved, checked and tested
`stet prove --thorough` proves the claims, and `stet test --thorough --scripts` runs the tests.

### Proved
These rules are proved of the code that works out each answer, and not of the code that loads its rows or saves its result. No proof rules out a panic, which fails the request.

The proofs go by the record, and take ticks at their word. A thing that's ticked as lifted or fetched counts as out of the way, even if someone has put it back, and work that isn't in `done` or `steps` isn't closed up.

**The steps, before any is ticked** (src/dig.stet, src/garage.stet and src/under_way.stet)
- Nothing is lifted, opened or fetched before everything that blocks it has been cleared, and its container has been opened.
- No container is opened twice, and nothing is lifted or fetched twice.
- A list fetches every item that's set aside for its orders, and no other.
- Nothing is lifted or opened unless another step needs it, or it's the container that a move fills.
- No recorded block is overlooked, and none is made up.

**A list that's under way, whatever has been ticked** (src/progress.stet and src/lists.stet)
- No step touches a thing until the ticks and the earlier steps have dug it out. A thing is dug out once everything in its way, however indirectly, has been cleared, and every container around it has been opened.
- No step repeats one that's done, so no container is opened again. A fetched item isn't lifted.
- Every unfetched item is still fetched, and each step that's left is one that those items need.
- A tick is accepted if it's a repeat, or if it's one of the list's steps and earlier ticks have dug its thing out. Any other is refused, including one of a thing that doesn't exist, and then none is saved. Ticks change no thing or block.
- A finish sells nothing until it has checked the replacements that it found. That check passes just if each one that's still set aside has its fetch in `done`.

**Closing up after a given set of steps** (src/closing.stet)
- Each opened container is closed once, and each lifted or fetched thing is returned once. Items that are being sold are left out, as are missing ones that were only fetched. Nothing else is done.
- Nothing is closed or returned before what it holds or blocks, however indirectly, and a box is closed before it's returned.

**Which item goes to which order** (src/plan.stet, src/choose.stet and src/replacement.stet)
- Orders are served in turn. Each is filled if the spare items that earlier ones left are enough for all of it, and otherwise it waits.
- An order that's filled gets exactly the products and quantities that it asked for, and any other gets nothing.
- Only spare items are picked, and each goes to one order. An item is spare if it isn't set aside, held or marked.
- A reported item's replacement is a spare of the same product, and one is found whenever there is one.

**Moves** (src/moves.stet)
- If a move names both a box and something in it, only the box has to be dug out, and the thing inside isn't taken from its stack.
- A move passes its check if the things that it moves exist, it names all that's in the way at both ends, and it goes to the floor or into a container that isn't moving with it. Any other is refused, and changes no thing or block.

**Stacks, when a change isn't refused** (src/gaps.stet)
- When things leave the middle of a stack, what blocked them now blocks what they blocked, however many leave. No other block is made.
- A new block says `under` if some way across the gap was `under` at every link, and otherwise `behind`.

**Corrections** (src/things.stet)
- The corrected thing differs only in the fields that were sent, so it keeps its id, its container, its order, its hold and its mark.
- An item that's set aside keeps its sku, and only stock can be given one. No other correction is refused, so long as the thing exists and what's sent is within the limits.
- A correction that's refused saves nothing, and no correction changes a block, a tick, an order or a list.

**Taking turns**
- A move, a new list, ticks, a report, a finish and an abandoning ask for the garage's lock before they load the garage, and a correction does before it reads its thing.

### Checked as it runs
Every call that loads the garage checks that each thing is placed once, after its container and its blockers. If the rows had a loop, the request would fail instead of giving steps.

The database checks these rules, whichever route or program writes:
- An item is set aside for at most one order, and can't be switched to another without being released.
- A listed order has exactly the products and quantities that it asked for, and any other has no items.
- A list can only hold an item while it's open, and a held item has no order.
- A marked item has no order.
- A list's `done` has each step at most once, and only names things that exist.
- Only containers hold things, and a block joins two things in the same place.
- Nothing is inside itself or in its own way, however indirectly, even if two writers each add half of a loop (src/no_loops.sql).

### Only tested
The rest is tested by examples, by generated days against a model, and by scripts that run the largest garages and race two copies.
- **The code around the proofs** reads the right rows, with the oldest order first, hands them to the proved code, saves its answer and writes the reply.
- **The lock** makes changes take turns, and every change to the garage takes it.
- **Moves** carry a box's contents, even those that they name, and keep the blocks between things that go together.
- **Stacks** close up after each move, sale, deletion and missing item, and keep any block that's recorded already. A block that would make a loop gets a 409, before the database has to refuse it.
- **The choice of items** leaves no exchange of one item for an identical spare that would shorten a new list, and ties go to the containers that could supply the most. A list isn't always the shortest possible, and in an extreme garage comparing is cut short (NOTES.md).
- **Ticks** stay in the order in which they were made, and a move or a block strikes the right ones.
- **Reports** save the mark and the hold, and send an order with no spare back to waiting. Marks can be found and cleared.
- **Replacements** leave the fewest steps, with the lowest id in a tie. They're recorded, and a finish finds them.
- **Closing up** is given both `done` and `steps`, or just `done` with nothing being sold when a list is abandoned.
- **Finishing, abandoning and canceling** sell, release or hold the right items, and `put_back` and the shortages show the right ones.
- **Corrections** change no other thing. A corrected item counts as its new product everywhere, and past sales and digging stay with the old one.
- **Suggestions** follow the rules in NOTES.md, and their moves are accepted.
- **Refusals** have the right codes. The quotas and the limits on labels and skus are kept, and no route that writes ignores a body.
- **Callers** can only use their own routes, and a dismissed helper changes nothing more. A repeat under a key is done once.
- **Large garages** of many shapes get a list in a few seconds, even if the database's statistics are old.
