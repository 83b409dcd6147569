# Notes

## Open questions about the spec
None.

## Rules that must always hold
1. Nobody is told to move or open a thing before its container has been opened and everything that blocks it has been cleared. That holds however a list changes along the way, even if the seller records a lifted or fetched thing back in the way.
2. A picking list opens each container at most once, counting what's been ticked.
3. No item goes to two orders. No list fetches an item that another open list was sent for, even if its order has been canceled or has gone back to waiting.
4. An order on a list gets exactly what it asked for, and nothing that's marked missing or damaged, even after one of its items is reported or a sku is corrected.
5. No replacement is sold unless its fetch is ticked.
6. Moving a box carries all of its contents with it, whatever else the move names.
7. The service never forgets that things are still stacked. When something is taken out of a stack, the rest stays stacked, and things that move together keep the blocks between them.
8. Everything can be dug out: nothing is inside itself or blocks itself, however indirectly.
9. Closing up leaves nothing out, and never covers what's still to be returned or closed. Everything that the list shows as lifted is returned, unless it's being sold.
10. A correction never moves anything or changes a block. One that's refused changes nothing, not even the label.

## Other rules
### Callers
- There's one garage. Every helper can see all of it, and can tick, report on, finish or abandon any list.
- Once a helper's dismissal has been answered, they change nothing more. A change of theirs that's under way is finished first, and one that's waiting for its turn gets 401.

### Things and blocks
- If something outside a tub is in the way of a bag inside it, the seller records it as blocking the tub.
- Adding or deleting a thing only corrects the record, and needs no digging.
- A thing loses its blocks with the things that stay even if it's moved within its container. A move makes no new block between its own things.
- When a thing is moved, sold, deleted or reported missing, what blocked it now blocks what it blocked: `under` if both links were, and otherwise `behind`. If there are several ways across the gap, `under` wins, but a block that's recorded already stays as it is. If that would pass the quota of blocks, the change is refused until some are removed. That goes for a finish and a report too, though their items have gone.
- An item that a list holds can have its sku corrected. It stays held, and is a spare of the new product once that list is over.

### Making a list
- Each lift, open and fetch counts as one step. Weights, sizes and capacities aren't known.
- A box that's lifted is set down with its contents, and can be opened there. A wanted item that's in the way is fetched, and not lifted first.
- Later, smaller orders can keep passing an order that can't be filled whole, for as long as stock only trickles in.
- Each item is chosen for adding the fewest steps, so a list can be much longer than the best: for ten mugs, it opens ten bags (20 steps) and not the one covered tub that has them all (12).
- Between items that add equal digging, the one whose outermost container could supply the most of the list is chosen, and so on inward: shelf, then tub, then bag.
- Comparing items stops after a few seconds' work, as it may with thousands of identical items behind thousands of blocks. The rest of the list, or of the suggestions, then takes the first items that will do. The list can still be followed, but may be longer, and the reply doesn't say so.

### Ticks and reports
- What's in the way is followed through steps that are done. If a box is recorded on top of one that's been lifted, it has to be lifted before anything that's recorded under either can be ticked.
- An item that was lifted, and has since been set aside for the list, is out of the way already. Its fetch needn't be ticked before what was under it.
- The first tick that's refused decides the code. A tick of a `close`, a `return` or a thing that doesn't exist gets `not_a_step`, and a report of such a thing gets `not_on_list`. Sending no ticks changes nothing.
- What a move or a block strikes is struck from every list's `done`. Recording a block counts even if it was recorded already. A block that's made by a gap closing strikes nothing, and nor does naming a thing in a move's `lifted`.
- Ticks and reports answer with the list as it stands just afterward, which may include someone else's change. A repeat under its `Idempotency-Key` gets the list as it is then, or 409 `already_done` if it's been abandoned.
- The spare that replaces a reported item is chosen after a missing item's gap has closed. Every spare is compared, however large the garage, and the list's other items stay as they are.
- An item only counts as a replacement on the list where it became one. If that's abandoned, the next list can sell it without a tick. One that was chosen before the service recorded replacements doesn't count.
- An order that went back to waiting for want of a spare can only be filled by a later list, even if its item's mark is cleared or a sku is corrected.

### Ending a list
- A list is finished whole. It stays open even if all of its orders are canceled or have gone back to waiting.
- A missing item has left its stack. So if it's returned, that's before its container is closed, but may be after what used to be on top of it.
- The answer to abandoning a list shows each thing as it stands just afterward, so the list's items have no `order_id` or `held_by`.
- Finished lists and picked orders are kept for good.

### Suggestions
- A product counts as buried on a list if, when that was finished, any of its items there was blocked, or was inside something that was.
- A product is popular and keeps getting buried if it was buried on at least 3 lists that were finished in the last 30 days, and its spare items are all buried now.
- A suggestion moves the product's easiest item and those in the same container, up to as many as were sold in the 30 days. Its home is the unblocked container on the floor that holds the fewest things, counting earlier suggestions, or the floor if there's none. It's only made if it saves a step. At most 20 are shown, by times buried × steps saved.

### What a request may send
- Skus and references are compared exactly, including case and characters that can't be seen. A reference can't be used again unless its order was canceled. An order has one line for each product.
- A label, a reference or a name has up to 100 characters, and a sku up to 64. One with white space at either end is refused, and not trimmed. That goes for a sku that's already stored with such a space, so its stock has to be corrected before a new order can have it.
- Where no body is taken, `{}` may have white space in or around it, and any content type. `null`, `[]` and white space alone get 400.
- One request adds up to 1,000 things.
