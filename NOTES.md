# Notes

## Open questions about the spec
- **Can something block a thing in another container?** Decided: no. A block joins two things in the same container, or two on the floor. What's in the way of a bag from outside is in the way of its tub, and is recorded there.
- **Does "nothing is moved until it's cleared" cover the seller's own moves?** Decided: yes. A move has to name everything that was lifted to make it. Adding or deleting a thing only corrects the record, and needs no digging.
- **Must a list be the shortest possible?** Decided: no, since that's as hard as set cover. Each item is chosen for adding the fewest steps, and no exchange of one item for an identical spare would shorten the list.
- **Who gets the stock when there isn't enough?** Decided: the oldest order that can be filled whole. An order that can't be filled waits and holds nothing, so later, smaller orders can pass it.
- **What is "popular and keeps getting buried"?** Decided: a product that was buried on at least 3 lists that were finished in the last 30 days, and whose spare items are all buried now.

## Rules that must always hold
1. Nobody is told to move or open a thing before everything that blocks it has been cleared, and its container has been opened.
2. A picking list opens each container at most once.
3. No item goes to two orders.
4. An order on a list gets exactly what it asked for.
5. Moving a box carries all of its contents with it.
6. Everything can be dug out: nothing is inside itself or blocks itself, however indirectly.
7. Taking something out of a stack doesn't make the service forget that the rest is still stacked.
