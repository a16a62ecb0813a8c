# Notes

## Rules that must always hold
1. A screen is never reclaimed while a reorder for its design is pending, whatever its color, spoiled or not, and however late the reorder came. A hold ends only when its reorder is fulfilled or canceled.
2. A screen starts clean, and never skips a stage, repeats one or goes back. It keeps its design until it's reclaimed, and any color that it has is one of that design's.
3. A screen never moves before it has had its drying time, and whoever tries is told when it will be ready.
4. A refused move changes nothing. A move that's made is in the history once and for good, with the time when it was made, and nothing else is.
5. A reclaim that names a design never touches a screen that has another, or none. Reclaiming a whole design moves each of its screens that a move to clean would, lists exactly those in `reclaimed`, and says why it leaves the others.
6. The reclaim queue calls a screen washable exactly when reclaiming it would be allowed, and names every order that holds one.
7. The press queue calls an order ready exactly when each screen that it needs is there, unspoiled and ready to print from.
8. Nobody sees or changes anything without a token, and only managers enter or close orders and set drying times. Nothing is saved with a token once it has been revoked or replaced, even by a request that had already begun.
9. No design or screen is added whose name or label matches a stored one, even when two managers enter them at once.
10. A bad request never gets 500. Apart from the health check, no request succeeds with a query name that its route doesn't take, and no write with a field that it doesn't take.

## Other rules
These are the ones that neither SPEC.md nor README.md gives.

### Moves and orders
- Drying times start at 30 minutes for clean, an hour for coated, 30 minutes for exposed and none for printed. A change applies to screens that are already drying. A new screen is dry.
- A hold stops only reclaiming, and a hold or a drying time stops a manager too. Printing a reorder from a held screen isn't a move. Any refused move of a held screen has `held_by`, whatever its `code`.
- A move to clean compares only the design, so it reclaims a screen that has been printed with the same one again. A `design_id` or a `color` that's unknown, missing or out of place gets 400, before any 404 or 409.
- A design's reclaim is saved whole or not at all, and each screen gets the history row that a move would give it. Its lists are in order of id and aren't paged, and `refused` and `held_by` are left out when empty. A screen that's exposed while it's under way may be in neither list.
- A reorder is accepted even if its design has no screens left. A closed order stays closed, and still makes later ones reorders.

### Colors and spoiled screens
- Two of a design's colors can't match. When the list is replaced, a color that stays keeps its stored spelling, and leaving out one that a screen has gets 409, with `color_in_use`.
- A screen's color is shown in its design's spelling, and a history row keeps the color that the screen had then. A correction is checked as an exposure is, so it can't take a color away.
- A screen can be given a color or marked as spoiled only while it's exposed or printed, even if it's drying or held. Otherwise that gets 409, with `no_stencil`. Neither is a move, and reclaiming clears both. A spoiled screen still has to go through every stage.

### The queues
- Within each status, the reclaim queue lists screens in the order that they were printed, and then by id. One that's both drying and held is `held`.
- The press queue lists orders by id, first orders too, and orders for one design share its screens. An order has an entry for each color, or one with a null color if its design has none.
- An entry names the unspoiled screen of that color that's ready first, with the lowest id among equals, or else has only its `color`. A printed screen is ready, and an exposed one has a `ready_at` until it's dry.
- An order is `missing` if any entry has no screen. Otherwise it's `drying` until its entries' latest `ready_at`, and only then has one of its own.

### Names and accounts
- To compare names, labels or colors, Unicode's default ignorable characters are left out, a run of white space counts as one space, and none counts at either end. Case is ignored, and so is how an accent was typed. A match gets 409, with `name_taken` or `label_taken`.
- Any name that's left empty by that rule gets 400, including an account's or a customer's, though one that's already stored still works. A name is shown as it was typed, and its invisible characters count toward its length.
- Nothing is renamed or deleted, apart from a design's colors, so someone who leaves stays in the history.
- Tokens don't expire. A manager can replace or revoke anyone's but the admin's. A read that's already under way can still finish.

### Requests
- A request gets 401 for its token, then 403 for its role, then 413 for its size. Next, a name that the route doesn't take gets 400, with `unknown_name` and that name as its `field`, unless it's empty. That comes before any other refusal, and before a retry is answered.
- No write takes a query, and one that takes no body accepts `{}`. A read ignores its body. The drying times are all listed, whatever the `limit` and `after`.
- A refused move doesn't use up its `Idempotency-Key`. Sending a used key with a different request gets 409, with `key_reused`.
- `GET /healthz` says that the server is up, even if the database isn't.
- Times are the database's, in UTC and whole milliseconds.
