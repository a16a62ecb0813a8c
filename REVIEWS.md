# Reviews

## 2027-01-06, at c3da8fd
**No bug found.**

### What was tried
Two built copies ran on one Postgres database.
- **Odd input:** NULs, half a surrogate pair, names of 200 and 201 characters, twelve colors such as `NULL` and `{a,b}`, huge ids, misspelled fields, damaged `after` values, an oversized body and each end of the drying times. None got 500.
- **Rules that meet:** reclaiming designs with mixes of held, drying, exposed and spoiled screens, and reclaiming one over and over until its `ready_at`.
- **Callers at once:** 16 callers made 95,000 moves, reclaims, reorders, queue reads and changes of color, drying time and token, on 14 screens. There was no 500 or deadlock, no held screen was washed, and each history had as many rows as the replies reported moves.
- **Strangers and repeats:** no token, an ended one, and one `Idempotency-Key` across callers, requests and copies. A retry whose token ends while it's under way gets 409 with `already_done`, not 401. With the new token it gets the first reply.
- **A restart:** a copy was killed while reclaiming 3,000 screens, and none was saved. Two retries at once got the same reply, and each screen got one history row.
- **Size:** pages with twelve colors of the longest names, 20,000 pending orders (under 1.5 s a page), and 5,000 reorders holding 100 screens (under 3 s for the whole queue).

### For the owner to decide
Each was seen, and could hurt a user, but follows a rule that was chosen or a usual convention. The worst is first.
1. **Should more look-alike names match?** With `Joe's Diner` printed, `Joe’s Diner` gets 201. That's the curly apostrophe that phones type. A reorder for the second doesn't hold the first's screen, which is listed as `washable` and can be reclaimed. The same goes for `5-K Run` and `5–K Run`, and for `Işık Spor` and `IŞIK SPOR`, since case is ignored by Unicode's default rules and not Turkish ones. README.md names none of these. It does warn of twins stored earlier, which lose a screen in the same way.
2. **Should a pending first order hold a printed screen?** It doesn't, so reclaiming the design gets 200 and leaves that order `missing`. That includes a repeat job whose first order was never entered here, if the manager forgets `is_reorder`.
3. **Should a design's reclaim refuse a body or a query?** Sent with `{"color": "Red"}`, or with `?color=`, it ignores that and reclaims every color, which can't be undone. An unknown field in an order gets 400.
4. **Should it get 200 when it leaves screens?** It does, even if all are held. A worker who goes by the status would wash a held screen. This is the open question in NOTES.md.
5. **Is a day long enough for an `Idempotency-Key`?** README.md gives no limit. With a key aged by 24 hours in the database, the retry ran afresh and reclaimed a screen that had been printed since.
6. **Should there be a way to scrap a spoiled exposure?** A design's reclaim leaves it, with `wrong_stage`. To wash it, someone has to record a printing that never happened, and a pending reorder then holds the useless screen.
7. **Are two gaps that README.md names acceptable?** A screen whose reorder was canceled between two pages of the reclaim queue was on neither. And giving a design its first colors made its order `missing`, though its screen was still printed.
