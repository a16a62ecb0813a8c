# Screen Reclaim Queue

An HTTP service on Postgres that tracks a print shop's mesh screens. It enforces drying times, keeps a screen from being washed while a reorder needs it, and shows which screens each order still needs. A screen goes round four stages, and the last move is reclaiming it:

    clean → coated → exposed → printed → clean

NOTES.md has the rules, including those that the spec left open.

## Running it
Postgres 14 or later has to be installed. This builds the server, and runs it at 127.0.0.1:8080 on a development database:

    export ADMIN_TOKEN=$(openssl rand -hex 16)
    stet build
    sh kit/bin/with-database tmp/main &

In production, build it with `stet release`, and set `ADMIN_TOKEN`, `DATABASE_URL`, and if you need them `HOST`, `PORT` and `HOSTS` (the names that it answers to). It creates its own tables, and several copies can share a database. At startup it indexes any names that an earlier release stored, at a few thousand a second. A copy of that release still accepts look-alike names for as long as it runs. Stop any copy from before colors too: it exposes screens without one, and the database refuses it if it moves a screen that has one or reclaims a spoiled one.

Restoring a backup brings back any token that was ended since, so end those again. Account names can repeat, and nothing records who added an account or closed an order. So check the accounts when a manager leaves.

`ADMIN_TOKEN` should be printable ASCII, with no space or newline at either end. It signs in the first manager, who gives everyone else a token. Once the server is up:

    call() { curl -s -H "Authorization: Bearer $1" "127.0.0.1:8080$2" "${@:3}"; echo; }

    call $ADMIN_TOKEN /accounts --json '{"name": "Ann", "role": "worker"}'
    ANN=$(call $ADMIN_TOKEN /accounts/2/token -X POST | cut -d '"' -f 4)
    call $ADMIN_TOKEN /designs --json '{"name": "Fun Run", "colors": ["White", "Red"]}'
    call $ADMIN_TOKEN /screens --json '{"label": "A1"}'

    call $ANN /screens/1/moves --json '{"to": "coated"}'
    call $ANN /screens/1/moves --json '{"to": "exposed", "design_id": 1, "color": "Red"}'   # 409, with ready_at

    call $ADMIN_TOKEN /drying-times/coated -X PUT --json '{"seconds": 0}'
    call $ADMIN_TOKEN /drying-times/exposed -X PUT --json '{"seconds": 0}'
    call $ANN /screens/1/moves --json '{"to": "exposed", "design_id": 1, "color": "Red"}'
    call $ANN /screens/1/moves --json '{"to": "printed"}'

    call $ADMIN_TOKEN /orders --json '{"customer": "Harriers", "design_id": 1, "is_reorder": true}'
    call $ANN /press-queue                                                  # White is missing
    call $ANN /reclaim-queue                                                # A1 is held by Harriers
    call $ANN /screens/1/moves --json '{"to": "clean", "design_id": 1}'     # 409, with held_by
    call $ANN /designs/1/reclaim -X POST                                    # 200, but A1 is in refused
    call $ADMIN_TOKEN /orders/1/fulfill -X POST
    call $ANN /designs/1/reclaim -X POST                                    # A1 is in reclaimed

## Routes
All but `GET /healthz` need a bearer token.

| Route | Who | Takes or gives |
|-|-|-|
| `GET /reclaim-queue` | anyone | Each printed screen, with its `color`, `spoiled`, `status` (`washable`, `drying` or `held`, in that order), `ready_at` and `held_by` |
| `GET /press-queue` | anyone | Each pending order, with its `status` (`ready`, `drying` or `missing`), `ready_at` and `screens`, which has a `color`, `screen_id`, `label` and `ready_at` for each color. It takes `?status=` and `?design_id=` |
| `POST /screens/:id/moves` | anyone | `to`. If that's `exposed`, a `design_id` too, and a `color` if the design has any. If it's `clean`, optionally the `design_id` that you mean to wash out |
| `POST /designs/:id/reclaim` | anyone | No body. It reclaims the design's screens, and gives them as `reclaimed`, in order of id and not paged |
| `PUT /screens/:id/spoiled` | anyone | `spoiled`, true or false |
| `GET /screens`, `/screens/:id`, `/screens/:id/history` | anyone | The list takes `?stage=`. A screen's `ready_at` is null once it's dry |
| `GET /orders`, `/orders/:id` | anyone | The list takes `?status=` (`pending`, `fulfilled` or `canceled`) and `?design_id=` |
| `GET /designs`, `/drying-times`, `/me` | anyone | |
| `POST /screens`, `POST /designs` | managers | A screen's `label`, or a design's `name` and optionally its `colors`, up to 12 in printing order |
| `PUT /designs/:id/colors` | managers | `colors`, which replaces the list. Leaving out one that a screen has gets 409, with `color_in_use` |
| `PUT /screens/:id/color` | managers | `color`, to set or correct a screen's |
| `POST /orders` | managers | `customer`, `design_id`, and optionally `is_reorder` |
| `POST /orders/:id/fulfill`, `/orders/:id/cancel` | managers | Either ends a reorder's hold |
| `PUT /drying-times/:stage` | managers | The `seconds` that a screen has to stay in that stage |
| `GET /accounts`, `POST /accounts` | managers | `name`, and a `role` of `worker` or `manager` |
| `POST /accounts/:id/token`, `DELETE /accounts/:id/token` | managers | A new token is shown once, and ends the last one |

A refused move gets 409, with the screen's `stage` and `next_stage`, and a `code`: `wrong_stage`, `still_drying` with `ready_at`, `held` with `held_by`, or else `wrong_design` if a move to clean names a design that the screen doesn't have. **Name the design when you reclaim a screen,** or a late move can wash the next job's. If the database's clock is set back in the middle of a move, that can get a 409 with only an `error`, and can be tried again.

Reclaiming a design leaves any screen that's held, still drying or only exposed, and still gets 200. **So only wash the screens in `reclaimed`.** If any are left, the reply also has `refused`, with each one's `screen_id`, `label` and what a move would have been told. If reorders hold them, it names those once, in `held_by`:

    {"reclaimed": [],
     "refused": [{"screen_id": 1, "label": "A1", "error": "A reorder for the screen's design is pending.",
                  "code": "held", "stage": "printed", "next_stage": "clean"}],
     "held_by": [{"order_id": 1, "customer": "Harriers"}]}

To try those again later, use a new `Idempotency-Key`, or none. The request takes about a millisecond for each screen, and like any other has 30 seconds.

Both `PUT`s on a screen need it to be exposed or printed, and otherwise get 409, with `no_stencil`. **Once a design is given colors, the screens that it already had don't count in the press queue until each is given its color.** They're still held.

A design's name or a screen's label that matches a stored one gets 409, with `name_taken` or `label_taken`. Case, invisible characters, and the kind or number of spaces between words make no difference. Misspellings aren't caught, and nor are letters of other alphabets that look alike. Curly and straight apostrophes, kinds of dash, control characters and Turkish capitals (`Işık` and `IŞIK`) can each make a separate design. Emoji that differ only by invisible characters, such as Scotland's flag and England's, match. Twins that were stored earlier stay separate designs. **A reorder for one look-alike doesn't hold the other's screens.**

A body of over 65,536 bytes gets 413.

A query name that a route doesn't take, or a field that a write doesn't, gets 400, with the `code` `unknown_name` and that name as its `field`. No write takes a query. Reclaiming a design, closing an order and changing a token take an empty body or `{}`. Only the health check ignores its query.

A list has up to 100 `items`, or `?limit=`. If it has a `next`, pass that as `?after=` for the rest. To retry a write safely, send the same `Idempotency-Key` header each time. A key lasts 24 hours, and a later retry runs afresh. A retry of `POST /accounts/:id/token` is the exception, and makes another token.

Each page of the reclaim queue is read afresh, so a screen whose hold starts or ends between two pages can be on both or on neither. If thousands of reorders hold a page's screens, use a smaller `limit`. The press queue's `?status=` looks at every design that has a pending order, which takes a second or two if there are 20,000.

## What's proved, and what isn't
**Proved,** with two limits that apply to the whole list:
- The proofs take the database's answers on trust. That the SQL finds, locks and writes the right rows is only tested, and so is which orders are saved as reorders.
- They say nothing of the reply to a request that fails, as with a 400, a 404, a lost connection or a refused commit. That a good request doesn't fail is only tested.

*Moving a screen*
- A move is allowed exactly when it's to the next stage, the screen has had its drying time, and it doesn't reclaim a screen that has a pending reorder, or another design than the move names.
- An allowed move is saved once, and gets 200. A refused one changes none of the shop's records, and gets 409.
- A refusal's JSON has the right `code`, `stage` and `next_stage`, and the code is only `wrong_design` if nothing else stops the move. If the screen is printed, `held_by` has exactly its design's pending reorders.
- A move to the next stage that comes too early is told the first moment at which the screen is dry, as `ready_at`. The reclaim queue and the screen itself show that same time.

*Reclaiming a design*
- Each of its screens that a move could reclaim is reclaimed once, and none of the shop's other records change. So it never reclaims one that's held, wet or not yet printed. Finding the design's screens, and no others, is only tested.
- `reclaimed` lists those screens, as the database gives them back afterwards. `refused` lists each of the others, with the right `code` and `ready_at`. If any screen is printed, `held_by` has the design's pending reorders.

*The queues*
- The reclaim queue calls a printed screen `washable` exactly when reclaiming it would be allowed, `held` exactly when it lists a reorder, and otherwise `drying`. That it finds the same reorders as a move does is only tested.
- In the press queue, an order has an entry for each color. An entry names a screen exactly when one was found with that design and color. It has a `ready_at` exactly when that screen is too wet to print from, and that's the time that a move would be told.
- An order is `ready` exactly when every entry has a screen and no `ready_at`, and `missing` exactly when one has no screen. Otherwise it's `drying`, until its entries' latest time. Leaving out spoiled screens, picking the best of several and `?status=` are only tested.
- Each queue shows all that its query found, in the same order.

*Colors and names*
- A screen is only exposed as one of its design's colors, or with none if the design has none. A correction is only saved after the same check. That the screen gets the color that was sent, and that an unknown one is refused, are only tested.
- A design's colors are only replaced after a search finds no screen with a dropped color. Which colors count as dropped is only tested.
- A design or a screen is only added after a search finds no matching name. Which names match is only tested.

*Tokens and taking turns*
- Every route but `GET /healthz` needs a token. Every route that writes is for managers only, apart from a move, a design's reclaim and a mark of spoiled. Telling a manager's token from a worker's is only tested.
- Every request runs a second check of its token before it writes. That this stops a revoked or replaced token is only tested. The admin's always passes, since it's a setting.
- A reclaim asks for its design's lock before it reads the reorders, and an order asks for it before it's saved. So do an exposure, a correction and a change of colors. That the lock makes them take turns is only tested.

**Checked by the database at each commit,** whichever route or program writes:
- A screen starts clean, is never deleted and keeps its id. Its stage changes only to the next one, and only after its drying time.
- A move is dated by the database's clock, between the start of its transaction and the commit. That time doesn't change until the next move.
- A screen keeps its design from exposure until it's reclaimed, and isn't reclaimed while that design has a pending reorder.
- A screen's color is one of its design's. Only an exposed or printed screen has one, or is spoiled.
- Each move adds one row to the history, with its stages, design, color and time. No other row is added, and none is changed or deleted. So a transaction can move a screen just once.
- A new order is a reorder if its design already has a first order, or any order with a lower id. An order is never deleted, keeps its design and whether it's a reorder, and stays closed once it's closed.

The database doesn't know who is writing. So plain SQL can still close an order, set a drying time, add a twin, change a name or a label, give a design too many colors, clear a screen's color, or record a move as anyone's, and the tables' owner can drop the rules. It can shorten a screen's drying by dating a move from the start of a long transaction. If it gives a history row an id of its own that's too high, that screen's later moves get 500. Rows that were stored before a rule was added aren't checked again, and a screen whose history lacks its last move can be given that row.

**Only tested:**
- The SQL, including which screens and reorders are found, what a move writes and the queues' order, and the JSON of everything but a refused move. Random sequences of actions are compared with a plain model of the shop: the reply to each move, whether or not it names a design, and each design's reclaim, the designs' colors, the screens, their histories, the reclaim queue's order, statuses, times and holders, and the press queue, whole and by each status.
- That the database's rules refuse what's listed above, and accept a real move.
- The locks that make a reclaim and a reorder take turns, even if another program enters the reorder. Each is stalled halfway while the other arrives, and two real copies of the server are raced.
- That a change to a design's colors takes turns with an exposure or a correction, in the same two ways, and that a mark takes turns with a move.
- That a design's reclaim takes turns with a move, a reorder or another reclaim, in the same two ways, and with a correction or a new drying time. It leaves a screen that gets another design while it waits.
- That a late move which names its design leaves the next job's screen, when its body is held up and when two real copies are raced.
- That a reorder holds a screen whatever its color, and spoiled or not, and that a design's list of colors is checked and keeps its spellings.
- Which names match or are blank. Every Unicode character is tried inside a name, and random spellings are entered beside those that an earlier release stored. Twins are also entered at once, by two managers and through two real copies.
- That a bad request doesn't get 500. Every route but the health check is sent oversized and broken bodies by each kind of caller, and a search generates other requests.
- That a request with a name that its route doesn't take is refused and saves nothing, and that a 401, 403 or 413 comes first. src/routes.stet takes each route's names from its handler's types, and every route is sent other names in its query, and every write in its body.
- Finding whose a token is, and their role, and that only managers list accounts. A read that's under way when its token is revoked can finish.
- That nothing is saved with a token once it has been revoked or replaced, even by a request that began earlier.
- That no token is stored or logged, that no reply depends on someone else's, and that a caller without one can't tell what the shop holds.
- That a retried move is made once, through crashes and lost replies. So is a design's reclaim, which is saved whole or not at all.
