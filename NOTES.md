# Notes

## Open questions about the spec
None.

## Rules that must always hold
1. A screen is never reclaimed while a reorder for its design is pending, even one that was entered after the worker looked at the queue. A hold ends only when its reorder is fulfilled or canceled.
2. A screen starts clean, and never skips a stage, repeats one or goes back. It keeps its design until it's reclaimed.
3. A screen never moves before it has had its drying time, and whoever tries is told when it will be ready. A move's time is when it was made, and can't be changed.
4. A refused move leaves the screen and its history unchanged. A move that's made is in the history once, for good, and nothing else is.
5. The reclaim queue says that a screen can be washed exactly when reclaiming it would be allowed, and names every order that holds one.
6. Nobody sees or changes anything without a token, and only managers enter or close orders and set drying times.
7. Once a token has been revoked or replaced, nothing more is saved with it, even by a request that had already begun.
8. No design or screen is added whose name or label matches a stored one, however that one was spelled, even when two managers enter them at once.
9. A bad request is never answered with 500, whoever sends it.
10. An order is called ready exactly when each screen that it needs is there, unspoiled and ready to print from.
11. A screen's color, if it has one, is one of its design's, even when both are changed at once.
12. A reorder holds every printed screen with its design, whatever its color, and spoiled or not.
13. A screen is in a design's `reclaimed` list exactly when that request reclaimed it.
14. Reclaiming a design never touches a screen that has another design, or none.
15. Apart from the health check, no request succeeds with a query name that its route doesn't take, and no write with a field that it doesn't take.
16. A move that names a design never reclaims a screen that has another.
17. Reclaiming a design leaves its screens that are held, drying or only exposed, says why, reclaims the rest and gets 200.

## Other rules
- Managers can move screens too, and a hold or a drying time stops them as it does a worker.
- Drying times start at 30 minutes for clean, an hour for coated, 30 minutes for exposed and none for printed. Each can be set from none up to 366 days.
- A new drying time applies to screens that are already drying, so the time that a refusal gave can change.
- A new screen is clean and dry, so it can be coated at once.
- A first order holds nothing, and every later order for its design is a reorder, whoever the customer is.
- A reorder doesn't stop a screen from being coated, exposed or printed.
- Printing a reorder from a held screen isn't a move. The screen stays printed, and is held until a manager closes the reorder.
- A reorder is accepted even if its design's screens have already been reclaimed.
- A closed order stays closed. To undo that, enter a reorder.
- Within each status, the reclaim queue lists the screen that was printed first at the top, and breaks a tie by id.
- Each page of either queue is read afresh, and a reclaim is always checked anew.
- A move to clean may have a `design_id`. If it would otherwise be made but the screen has another design, it gets 409 with `wrong_design`. An id that's no design's gets 400, before any 404 or 409. Only the design is compared, so a screen that has been printed with the same one again is reclaimed.
- Any refused move of one held screen has `held_by`, whatever its `code`.
- A screen that's both drying and held is `held` in the reclaim queue. Reclaiming it is refused as `still_drying`, with both `ready_at` and `held_by`.
- Two designs' names, or two screens' labels, match if they're the same by this rule. Invisible characters (Unicode's default ignorable code points) are left out. Then any run of Unicode white space counts as one space, and none counts at either end. Case is ignored, and so is whether an accented letter was typed as one character or two. A match gets 409, with `name_taken` or `label_taken`.
- A design's name, a label, an account's name or a customer is blank, and gets 400, if that rule leaves nothing of it. Each is stored and shown as it was typed, and can have up to 200 characters, counting invisible ones.
- Twins and blank names that were stored earlier stay as they are, and keep working. Twins stay separate.
- Nothing is renamed or deleted, apart from a design's colors. When someone leaves, revoke their token, and their name stays in the history.
- Tokens don't expire. Any manager can replace or revoke anyone's, except the admin's, which is the setting ADMIN_TOKEN.
- A body of over 65,536 bytes gets 413, and saves nothing. A missing or ended token gets 401 instead, and a worker on a manager's route 403.
- A query name that a route doesn't take, even one with no value, gets 400 with `unknown_name` and that `field`, and saves nothing. A write takes none. A 401, 403 or 413 comes first, and any other refusal by the route comes after, even of a used `Idempotency-Key`.
- A write that takes no body accepts an empty one or `{}`, and refuses any other as the other writes do. A read ignores its body.
- The drying times accept any `limit` and `after`, and are always all listed.
- `GET /healthz` ignores its query, and says that the server is up, even if the database isn't.
- Times are the database's, in UTC and whole milliseconds.

### Colors
- A design has up to 12 colors, in printing order. Each is checked and compared as a design's name is. A bad name, two that match or a longer list gets 400.
- When a design's colors are replaced, one that matches a color already there keeps its stored spelling. Leaving out one that a screen now has, spoiled or not, gets 409 with `color_in_use`, and changes nothing.
- Exposing a screen with a design that has colors needs a `color` that matches one. A missing or unknown one gets 400, as does a `color` with any other design or move. Like a bad `design_id`, that comes before a move's 404 or 409.
- A screen exposed before its design had colors has none, and fills none of that design's needs until a manager gives it one. Otherwise a screen keeps its color until it's corrected or reclaimed.
- A correction is checked as an exposure is. So it can't take a color away, and sending none for a design without colors gets 200 and changes nothing.
- A screen's color is shown in its design's spelling. A history row shows, for good, the color that the screen had when it was exposed, printed or washed out.

### Spoiled stencils
- A screen isn't spoiled at first, or after it's reclaimed. A spoiled one still goes through every stage, and there's no way to scrap it.
- Only an exposed or printed screen can be marked or given a color, even if it's drying or held. Any other gets 409 with `no_stencil`, whichever color was named.
- Neither is a move, so the screen's stage, times, history and holds stay as they are.

### Reclaiming a design
- It reclaims each of the design's screens that a move to clean would, whatever its color, spare or spoiled. Each ends up as after that move, with the same history row.
- The others stay as they are, and are listed by id in `refused`, each with what that move would have been told. The reorders that hold them are named once, in the reply's own `held_by`. Either field is left out if it would be empty.
- It gets 200 even if it reclaims nothing. So a retry with the same `Idempotency-Key` gets that reply again, and a new try needs a new key.
- A screen that's exposed with the design while the request is under way may be in neither list.

### The press queue
- It lists every pending order by id, first orders too. An order has an entry for each of its design's colors, in order, or one with a null color if there are none.
- An entry names an unspoiled screen with that design and color. If there's none, all but its `color` is null.
- A printed screen is ready, since its drying time only delays washing. An exposed one is ready once it's dry, and until then the entry has its `ready_at`.
- Of several screens, an entry names the ready one with the lowest id. If none is ready, it names the first that will be, and breaks a tie by lowest id.
- An order is `missing` if any entry has no screen. Otherwise it's `drying` if any is drying, and else `ready`. Only a `drying` order has a `ready_at`, which is its entries' latest.
- Orders for one design share its screens, and nothing is refused because of this list.
