# Reviews

## 2027-01-08, at 33aabcb
**No bug was found.** The gaps below are for the owner to decide.

### What was tried
All of it was on the built program, with Postgres.
- 173 random days of 260 changes each, against a model written for this review. Things, blocks, steps, ticks, closing up, replacements, corrections, shortages and suggestions all agreed.
- Odd skus (`NULL`, quotes, braces, control characters, 64 emoji) from order to suggestion. Bad bodies, ids and pages. The edges of the 30 days and of the quotas.
- Every route but `/healthz` as a stranger, a helper and a dismissed helper. Repeats under an `Idempotency-Key`, including another caller's.
- Twelve callers on two copies for a minute, while one copy was killed and the database's connections were cut. No item was lost, added twice or given to two orders.
- Seven garages at or near the quotas, with fresh and old statistics, and one with 300,000 past orders. No request took over 5 seconds, even with 20 callers on one list.

### Gaps for the owner to decide
Each was seen, and follows the rules as they're written. The worst is first. "The usual list" is: lift red, open blue, fetch mug A.

1. **A finish can sell an item that nobody fetched.** A helper ticks all of the usual list. The seller reports A damaged, as README.md advises for correcting its sku, so the order gets mug B from another tub. The helper, who hasn't read the list again, finishes and gets 200. The order is picked, and B is deleted though it's still in its tub. The only sign is A in `put_back`. Should a finish be refused if the list has changed since it was read?
2. **A fetched item that's put back isn't lifted again.** In a tub, a pen is under a cup, and each has an order. "Open tub" and "fetch cup" are ticked, and the cup's order is canceled. The seller moves the cup into the tub, and records the pen under it. The list says just "fetch pen", and accepts that tick, which goes against the sense of rule 1 in NOTES.md. Should a move or a block strike a held item's fetch, as it does a lift?
3. **Closing up can leave out what a helper has really done,** which goes against the sense of rule 11.
   - A helper does the usual list, and its order is canceled before they tick. Their ticks get 409 `not_a_step`, and `close_up` is empty, with red off and blue open. They can't see a cancel coming, as they can their own report.
   - "Open tub", "lift towel" and "fetch mug" are ticked, and the seller moves the tub onto a shelf. "Return towel" drops out of `close_up`, though the towel may still be out.
4. **Abandoning a list forgets what was fetched.** The usual list is all ticked, and is abandoned, which is README.md's other advice for correcting a sku. The reply is an empty 204, and the helper's list is then a 404, with no `close_up` or `put_back`. The next list sends someone to blue for A, which is in the first helper's hands.
5. **One list doesn't know what another has taken.** A pen is under a cup, and list 1 has ticked "fetch cup". List 2, for the pen, says "lift cup" and "return cup". A helper who obeys would put a sold item back.
6. **A missing item that turns up has lost its place in the stack.** A mug under a towel is reported missing, and its mark is later cleared. The next list fetches it without lifting the towel. README.md doesn't tell the seller to record its blocks again.
7. **An order can go back to waiting while its list holds a sound, identical item.** Two orders are for the only two mugs. One is canceled, and the other's mug is reported damaged. The list has no steps, both mugs are in `put_back`, and the order is short with 0 spare.

These were seen too, and the owner has settled them already:
- A lift stays done after another list has put the thing back.
- Ten mugs take 20 steps where 12 would do.
- Small orders can keep passing an older, larger one.
- The quota of blocks can refuse a finish or a report.

### Small things
- README.md says that an error is `{error, code}`, but a 401, a 403, a 404 and most 400s have no `code`.
- `GET /things?sku=`, with an empty sku, lists everything, including containers. So does a misspelled filter, such as `?skus=cup`.
