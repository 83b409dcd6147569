# Notes

## Open questions about the spec
None.

## Rules that must always hold
1. Nobody is told to move or open a thing before everything that blocks it has been cleared, and its container has been opened, however a list changes along the way.
2. A picking list opens each container at most once, counting what's been ticked.
3. No item goes to two orders.
4. An order on a list gets exactly what it asked for, even after one of its items is reported, or a sku is corrected.
5. Moving a box carries all of its contents with it, whatever else the move names.
6. Everything can be dug out: nothing is inside itself or blocks itself, however indirectly.
7. Taking something out of a stack doesn't make the service forget that the rest is still stacked.
8. Things that move together keep the blocks between them.
9. No list fetches an item that another open list was sent for, even if its order has been canceled or has gone back to waiting.
10. No item that's marked missing or damaged goes to an order.
11. Closing up leaves nothing out, and never covers what's still to be returned or closed.
12. Correcting a sku never moves anything, or changes a block.
13. A correction that's refused changes nothing, not even the label.
14. No replacement is sold unless its fetch is ticked.
15. Nobody is told to reach past an item that the seller has recorded back in the way.
16. Closing up returns everything that the list shows as lifted, unless it's being sold.

## Other rules
- There's one garage. Every helper can see all of it, and can tick, report on, finish or abandon any list.
- Once a helper's dismissal has been answered, they change nothing more. A change of theirs that's under way is finished first, and one that's waiting for its turn gets 401.
- A block joins two things in the same container, or two on the floor. What's in the way of a bag from outside is in the way of its tub, and is recorded there.
- Each lift, open and fetch counts as one step. Weights, sizes and capacities aren't known.
- A box that's lifted is set down with its contents, and can be opened there. A wanted item that's in the way is fetched, and not lifted first.
- The oldest order that can be filled whole gets the stock. An order that can't be filled waits and has nothing set aside, so later, smaller orders can pass it, for as long as stock only trickles in.
- A list needn't be the shortest possible. Each item is chosen for adding the fewest steps, and no exchange of one item for an identical spare would shorten the list. It can still be much longer than the best: for ten mugs, it opens ten bags (20 steps) and not the one covered tub that has them all (12).
- Between items that add equal digging, the one whose outermost container could supply the most of the list is chosen, and so on inward: shelf, then tub, then bag.
- Comparing items stops after a few seconds' work, as it may with thousands of identical items behind thousands of blocks. The rest of the list, or of the suggestions, then takes the first items that will do. The list can still be followed, but may be longer, and the reply doesn't say so.
- Several lists can be open at once. A list keeps its items and its ticks, but its `steps` and `close_up` are worked out on each read, so they follow any restacking. A finished list has none of them.
- What's in the way is followed through steps that are done. If a box is recorded on top of one that's been lifted, it has to be lifted before anything that's recorded under either can be ticked.
- An item that was lifted, and has since been set aside for the list, is out of the way already. Its fetch needn't be ticked before what was under it.
- The first tick that's refused decides the code. A tick of a `close`, a `return` or a thing that doesn't exist gets `not_a_step`, and a report of such a thing gets `not_on_list`. Sending no ticks changes nothing.
- A move or a block strikes a lift or a fetch from every list's `done`. An item that a move names along with a box around it is only carried, and keeps its fetch. So does one that's recorded as blocked. Recording a block counts even if it was recorded already. A block that's made by a gap closing strikes nothing, and nor does putting a thing back, as after a move's `lifted` or in another list's closing up.
- `close_up` has no lifts or opens, even if what it returns or closes has been moved or covered since.
- A missing item has left its stack. So if it's returned, that's before its container is closed, but may be after what used to be on top of it.
- The spare that replaces a reported item is chosen after a missing item's gap has closed. Every spare is compared, however large the garage, and the list's other items stay as they are.
- Ticks and reports answer with the list as it stands just afterward, which may include someone else's change. A repeat under its `Idempotency-Key` gets the list as it is then, or 409 `already_done` if it's been abandoned.
- Clearing a mark doesn't put a missing item back in its stack, or on its order.
- An item that a list holds can have its sku corrected. It stays held, and is a spare of the new product once that list is over.
- A correction changes no open list's items or ticks. An order that went back to waiting for want of a spare can only get the corrected item on a later list.
- An item only counts as a replacement on the list where it became one. If that's abandoned, the next list can sell it without a tick. One that was chosen before the service recorded replacements doesn't count.
- A list is finished whole. It stays open even if all of its orders are canceled or have gone back to waiting.
- The answer to abandoning a list shows each thing as it stands just afterward, so the list's items have no `order_id` or `held_by`.
- A finish that's repeated under its `Idempotency-Key` gets the same `put_back`, and an abandoning the same `close_up`. If a thing or an order that the reply names has since gone, or the reply was over 1 MiB, it gets 409 `already_done`.
- The seller's own move has to name everything that was lifted to make it. Adding or deleting a thing only corrects the record, and needs no digging.
- A thing that's moved, even within its container, loses its blocks with the things that stay. Record its new blocks afterward. A recorded block between two things of one move stays, with its `how`, and the move makes no new one between them. That goes for a suggested move too.
- When a thing is moved, sold, deleted or reported missing, what blocked it now blocks what it blocked: `under` if both links were, and otherwise `behind`. If there are several ways across the gap, `under` wins, but a block that's recorded already stays as it is. If that would pass the quota of blocks, the change is refused until some are removed. That goes for a finish and a report too, though their items have gone.
- A product counts as buried on a list if, when that was finished, any of its items there was blocked, or was inside something that was.
- A product is popular and keeps getting buried if it was buried on at least 3 lists that were finished in the last 30 days, and its spare items are all buried now.
- A suggestion moves the product's easiest item and those in the same container, up to as many as were sold in the 30 days. Its home is the unblocked container on the floor that holds the fewest things, counting earlier suggestions, or the floor if there's none. It's only made if it saves a step. At most 20 are shown, by times buried × steps saved.
- Skus and references are compared exactly, including case and characters that can't be seen. A reference can't be used again unless its order was canceled. An order has one line for each product.
- A label, a reference or a name has up to 100 characters, and a sku up to 64. One with white space at either end is refused, and not trimmed. Any that were saved with a space earlier stay as they are, so stock with such a sku has to be corrected before a new order can have it. Sending that sku back unchanged is refused too.
- Where no body is taken, `{}` may have white space in or around it, and any content type. `null`, `[]` and white space alone get 400.
- One request adds up to 1,000 things.
- Finished lists and picked orders are kept for good.
