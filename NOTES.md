# Notes

## Open questions about the spec
- **Does a design's first order hold its screens?** The spec only says that a reorder does, so a first order holds nothing. So that a repeat can't lose its screens by being entered the wrong way, every later order for a design counts as a reorder, whoever the customer is.
- **Does a new drying time apply to screens that are already drying?** Here it does, so a manager can allow for a damp day or correct a slip. The time that a refusal gave can therefore change.
- **What happens to a spoiled screen?** Stages can't be skipped, so one that was badly coated, or exposed with the wrong design, has to be recorded through to printed before it can be reclaimed.

## Rules that must always hold
1. A screen is never reclaimed while a reorder for its design is pending, even one that was entered after the worker looked at the queue.
2. A screen never skips a stage, repeats one or goes back.
3. A screen never moves before it has had its drying time, and whoever tries is told when it will be ready.
4. A refused move leaves the screen and its history unchanged. A move that's made is in the history once, for good.
5. The queue says that a screen can be washed exactly when reclaiming it would be allowed, and names every order that holds one.
6. Nobody sees or changes anything without a token, and only managers enter or close orders and set drying times.
