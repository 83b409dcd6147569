# Reviews

## 2027-01-08, at 33aabcb
**No bug was found.** The gaps below are for the owner to decide.

### What was tried
All of it was on the built program, with Postgres.
- 173 random days of 260 changes each, against a model written for this review. Things, blocks, steps, ticks, closing up, replacements, corrections, shortages and suggestions all agreed.
- Odd skus (`NULL`, quotes, braces, control characters, 64 emoji) from order to suggestion. Bad bodies, ids and pages. The edges of the 30 days and of the quotas.
- Every route but `/healthz` as a stranger, a helper and a dismissed helper. Repeats under an `Idempotency-Key`, including another caller's.
- Twelve callers on two copies for a minute, while one copy was killed and the database's connections were cut. No item was lost, added twice or given to two orders.
- Seven garages at or near the quotas, with fresh and old statistics, and one with 300,000 past orders. No request took over 5 seconds, even with 20 callers on one list.

### Gaps for the owner to decide
Each was seen, and follows the rules as they're written. The worst is first. "The usual list" is: lift red, open blue, fetch mug A.

1. **A finish can sell an item that nobody fetched.** A helper ticks all of the usual list. The seller reports A damaged, as README.md advises for correcting its sku, so the order gets mug B from another tub. The helper, who hasn't read the list again, finishes and gets 200. The order is picked, and B is deleted though it's still in its tub. The only sign is A in `put_back`. Should a finish be refused if the list has changed since it was read?
2. **A fetched item that's put back isn't lifted again.** In a tub, a pen is under a cup, and each has an order. "Open tub" and "fetch cup" are ticked, and the cup's order is canceled. The seller moves the cup into the tub, and records the pen under it. The list says just "fetch pen", and accepts that tick, which goes against the sense of rule 1 in NOTES.md. Should a move or a block strike a held item's fetch, as it does a lift?
3. **Closing up can leave out what a helper has really done,** which goes against the sense of rule 11.
   - A helper does the usual list, and its order is canceled before they tick. Their ticks get 409 `not_a_step`, and `close_up` is empty, with red off and blue open. They can't see a cancel coming, as they can their own report.
   - "Open tub", "lift towel" and "fetch mug" are ticked, and the seller moves the tub onto a shelf. "Return towel" drops out of `close_up`, though the towel may still be out.
4. **Abandoning a list forgets what was fetched.** The usual list is all ticked, and is abandoned, which is README.md's other advice for correcting a sku. The reply is an empty 204, and the helper's list is then a 404, with no `close_up` or `put_back`. The next list sends someone to blue for A, which is in the first helper's hands.
5. **One list doesn't know what another has taken.** A pen is under a cup, and list 1 has ticked "fetch cup". List 2, for the pen, says "lift cup" and "return cup". A helper who obeys would put a sold item back.
6. **A missing item that turns up has lost its place in the stack.** A mug under a towel is reported missing, and its mark is later cleared. The next list fetches it without lifting the towel. README.md doesn't tell the seller to record its blocks again.
7. **An order can go back to waiting while its list holds a sound, identical item.** Two orders are for the only two mugs. One is canceled, and the other's mug is reported damaged. The list has no steps, both mugs are in `put_back`, and the order is short with 0 spare.

These were seen too, and the owner has settled them already:
- A lift stays done after another list has put the thing back.
- Ten mugs take 20 steps where 12 would do.
- Small orders can keep passing an older, larger one.
- The quota of blocks can refuse a finish or a report.

### Small things
- README.md says that an error is `{error, code}`, but a 401, a 403, a 404 and most 400s have no `code`.
- `GET /things?sku=`, with an empty sku, lists everything, including containers. So does a misspelled filter, such as `?skus=cup`.

## 2027-01-08, at 77874a9
**No bug was found.** This review looked where the one above didn't. The code hasn't changed since, so those gaps still stand.

### What was tried
All of it was on the running program, with Postgres 15.
- Upgrades from the first release (c8d96c4) and from b060e3d, with a list open, a helper's token, saved keys and skus with spaces. Then `pg_dump` and a restore, in a schema other than public. Nothing was lost.
- A copy that froze while it had the garage's lock. Reads went on, the next write waited 20 seconds, and only one list was made. A restart of Postgres under an open list kept its ticks.
- Four readers against six writers for a minute, which was 111,000 requests. None got a 5xx, and each of 14,000 lists that were shown agreed with its orders.
- 425 suggestions in 150 random garages, all carried out in a random order. Each move was accepted, and `steps_now` and `steps_after` were right.
- Five lopsided garages of 19,000 things, such as half of one sku or all behind one thing, and a small garage that grew to that size under a running server. The longest list with the longest labels and skus, which is a 36 MB reply. No request took over 3 seconds.
- Every paged route at five page sizes, odd filters and bodies, and README.md's "A day's work". Its `with-database` line wasn't run.

### Gaps for the owner to decide
Each was seen. The worst is first.

1. **An item in one helper's hands can be marked missing by another.** A pen is under a spare cup, and list 1 has ticked "lift cup". The cup is ordered, and list 2 says to fetch it from the tub. Its helper doesn't find it, and reports it missing. "Return cup" drops out of list 1's `close_up`, though the lift is still in `done`, and the cup's order is short. Should a list say that another has lifted its item, or should `close_up` return a missing item whose lift is ticked?
2. **A finish ignores its body.** A list has orders 1 and 2, and a helper who has packed only the first sends `{"orders": [1]}` with the finish. That gets 200, both are picked, and both items are deleted for good. `POST /lists` ignores such a body too. Lists are finished whole, but on a route that takes a body an unknown field gets 400. Should it here?
3. **A move with no `into` goes to the floor.** For a mug in a tub, `{"things": [mug]}` gets 204, and its tub is forgotten. README.md gives only null for the floor. Should leaving it out get 400?
4. **An `Idempotency-Key` lasts a day,** and README.md gives no limit. Three cups were added under a key, whose record was then made 25 hours old. The repeat got 201, and there were six cups.
5. **An older order can lose its turn to a newer one.** Orders 1 and 2 are listed for the only two mugs, and nothing is ticked. Order 1's mug is reported damaged. Order 1 goes back to waiting, and order 2 keeps the sound mug.
6. **A missing item that's recorded in the way is lifted, and never returned.** The seller finds a missing cup, and records a pen under it, but doesn't clear its mark. The pen's list has "lift cup", and its `close_up` is just "close tub".
7. **An older build still runs on a newer database.** b060e3d finished a list that had ticks, and the current build then showed that finished list with a `done` and a `close_up`. With an item marked and held, the first release got 400 for a new list and 500 for a finish. README.md doesn't say to stop older copies on an upgrade.
8. **A product on the floor behind just one thing gets no suggestion,** if there's an unblocked tub, since going into that saves no step. With the tub deleted, a move to open floor is suggested, which saves one.

### Small things
- `GET /healthz` answers 200 while the database is down and a write gets 503.
- README.md's codes for a 409 leave out `already_done` and `key_reused`.
- The last page of a list has no `next` at all, where README.md says `{items, next}`.
