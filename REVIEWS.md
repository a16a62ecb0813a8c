# Reviews

## 2027-01-06, at c3da8fd
**No bug found.**

### What was tried
Two built copies ran on one Postgres database.
- **Odd input:** NULs, half a surrogate pair, names of 200 and 201 characters, twelve colors such as `NULL` and `{a,b}`, huge ids, misspelled fields, damaged `after` values, an oversized body and each end of the drying times. None got 500.
- **Rules that meet:** reclaiming designs with mixes of held, drying, exposed and spoiled screens, and reclaiming one over and over until its `ready_at`.
- **Callers at once:** 16 callers made 95,000 moves, reclaims, reorders, queue reads and changes of color, drying time and token, on 14 screens. There was no 500 or deadlock, no held screen was washed, and each history had as many rows as the replies reported moves.
- **Strangers and repeats:** no token, an ended one, and one `Idempotency-Key` across callers, requests and copies. A retry whose token ends while it's under way gets 409 with `already_done`, not 401. With the new token it gets the first reply.
- **A restart:** a copy was killed while reclaiming 3,000 screens, and none was saved. Two retries at once got the same reply, and each screen got one history row.
- **Size:** pages with twelve colors of the longest names, 20,000 pending orders (under 1.5 s a page), and 5,000 reorders holding 100 screens (under 3 s for the whole queue).

### For the owner to decide
Each was seen, and could hurt a user, but follows a rule that was chosen or a usual convention. The worst is first.
1. **Should more look-alike names match?** With `Joe's Diner` printed, `Joe’s Diner` gets 201. That's the curly apostrophe that phones type. A reorder for the second doesn't hold the first's screen, which is listed as `washable` and can be reclaimed. The same goes for `5-K Run` and `5–K Run`, and for `Işık Spor` and `IŞIK SPOR`, since case is ignored by Unicode's default rules and not Turkish ones. README.md names none of these. It does warn of twins stored earlier, which lose a screen in the same way.
2. **Should a pending first order hold a printed screen?** It doesn't, so reclaiming the design gets 200 and leaves that order `missing`. That includes a repeat job whose first order was never entered here, if the manager forgets `is_reorder`.
3. **Should a design's reclaim refuse a body or a query?** Sent with `{"color": "Red"}`, or with `?color=`, it ignores that and reclaims every color, which can't be undone. An unknown field in an order gets 400.
4. **Should it get 200 when it leaves screens?** It does, even if all are held. A worker who goes by the status would wash a held screen. This is the open question in NOTES.md.
5. **Is a day long enough for an `Idempotency-Key`?** README.md gives no limit. With a key aged by 24 hours in the database, the retry ran afresh and reclaimed a screen that had been printed since.
6. **Should there be a way to scrap a spoiled exposure?** A design's reclaim leaves it, with `wrong_stage`. To wash it, someone has to record a printing that never happened, and a pending reorder then holds the useless screen.
7. **Are two gaps that README.md names acceptable?** A screen whose reorder was canceled between two pages of the reclaim queue was on neither. And giving a design its first colors made its order `missing`, though its screen was still printed.

## 2027-01-06, at 01d541f
**No bug found.** This review looked where the one above didn't, and that one's questions are still open.

### What was tried
- **Upgrades:** the first release (9216134) and the last before colors (301a565) each filled a database, the first with twins and a blank name. Three new copies then started at once beside the old one. Holds, tokens and stored replies carried over, and a name that the old copy added afterwards couldn't be doubled.
- **A failing database:** eight callers retried by `Idempotency-Key` while its connections were cut at random. About 4,800 tries got 503, and four got a 500 that said the write may have been done. Each of 534 reorders and 2,136 moves was saved exactly once. With the database down, a good token gets 503 and not 401.
- **A frozen copy:** one was paused while reclaiming 1,000 screens. A reorder through another copy got 201 after 3 s. The reclaim then got 503, and none was washed.
- **A backup:** after a dump and a restore, both queues and the history were the same, and the hold still held.
- **Years of records:** with 50,000 designs, 200,000 closed orders, 4,000 screens and a million history rows, loaded by SQL, each read and write that was tried took under 0.3 s. Paging through about 4,000 screens printed at the same moment gave each once. Reclaiming a design with 20,000 screens took 12 s.
- **Odd requests:** repeated fields, fractions, deep nesting, odd headers and keys, one list's `after` on another, a worker's `HEAD` or escaped path to a manager's route, control characters in a customer, and names that grow the most when normalized. None got 500, or got past a role.
- **Waiting:** a move refused as `still_drying` succeeds later under the same key. Ten callers repeating a held reclaim didn't delay a change of drying time.

### For the owner to decide
Each was seen, but follows a rule that was chosen or a usual convention. The worst is first.
1. **Should a list refuse a filter that it doesn't have?** `GET /reclaim-queue?status=washable` gets 200 and lists held screens too, though each says `held`. `?design_id=` is also ignored, there and on `/screens`. Both filters work on `/press-queue` and `/orders`, so it's easy to expect them, and to take the wrong screens to the sink.
2. **Should a move to clean be able to name the design that the worker saw?** A screen was printed with one job. Bo reclaimed it, and printed it with another. Ann's late `{"to": "clean"}`, meant for the first job, got 200 and reclaimed the second. Sending `design_id` with it gets 400. A reorder's hold would still apply.
3. **Should the records say who closed an order or added an account?** A manager added a second manager and kept its token. After the first one's token was revoked, the second canceled a reorder, which ends a hold. Neither the order nor the account shows who did it. Account names can repeat too, even `admin`.
4. **Should restoring a backup end the tokens?** A manager's token that was revoked after the dump worked again after the restore, and canceled a reorder. README.md doesn't warn of that.
5. **Should control characters count in a name?** They do, so `"Fun Run\u001d"` gets 201 beside `"Fun Run"`, and `"\u0001"` isn't blank. That's another way to the twins of the first review's question 1. The rule can also match too much: `Rugby` with Scotland's flag gets `name_taken` after `Rugby` with England's.
6. **Should an `ADMIN_TOKEN` that ends in a newline be refused at startup?** One read from a file often does. The server starts without complaint, and the admin gets 401.

## The owner's answers, 2027-01-07
None of the questions above is still open.
- A name that a route doesn't take is now refused, and a move to clean can name its design.
- Reclaiming a design and matching names stay as built. README.md gives the limits of matching, and warns of old keys, restored backups, `ADMIN_TOKEN`'s spelling and managers who leave.
- Everything else stays as it is.
