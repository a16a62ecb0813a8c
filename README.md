# Screen Reclaim Queue

A print shop reuses its mesh screens. Each is coated with emulsion, exposed with a design, used for printing, and then reclaimed, which means washed clean:

    clean → coated → exposed → printed → clean

This HTTP service tracks those screens in Postgres. It makes each one wait out its drying time, and won't let one be reclaimed while a reorder for its design is pending. Its reclaim queue shows workers which screens they can wash now, and its press queue shows which orders have the screens that they need.

SPEC.md is the owner's brief, NOTES.md has the finer rules, and AGENTS.md is for whoever changes the code.

## Try it
You need Stet, curl, and Postgres 14 or later. Run these commands in bash, from the project's folder. The first ones start the server on a new, empty database, with its log in tmp/server.log.

    export ADMIN_TOKEN=$(openssl rand -hex 16)
    stet build
    DATA=$(mktemp -d) sh kit/bin/with-database tmp/main > tmp/server.log 2>&1 &
    until curl -s -o /dev/null 127.0.0.1:8080/healthz; do sleep 1; done
    call() { curl -s -H "Authorization: Bearer $1" -H "Content-Type: application/json" "127.0.0.1:8080$2" "${@:3}"; echo; }

`ADMIN_TOKEN` signs in the first manager, who gives a worker a token and turns off two drying times so that you needn't wait. Ann then prints two designs, and a customer reorders one of them.

    call $ADMIN_TOKEN /accounts -d '{"name": "Ann", "role": "worker"}'
    ANN=$(call $ADMIN_TOKEN /accounts/2/token -X POST | cut -d '"' -f 4)
    call $ADMIN_TOKEN /drying-times/coated -X PUT -d '{"seconds": 0}'
    call $ADMIN_TOKEN /drying-times/exposed -X PUT -d '{"seconds": 0}'
    call $ADMIN_TOKEN /designs -d '{"name": "Fun Run"}'
    call $ADMIN_TOKEN /designs -d '{"name": "Chess Club"}'
    for n in 1 2; do
      call $ADMIN_TOKEN /screens -d '{"label": "A'$n'"}'
      call $ANN /screens/$n/moves -d '{"to": "coated"}'
      call $ANN /screens/$n/moves -d '{"to": "exposed", "design_id": '$n'}'
      call $ANN /screens/$n/moves -d '{"to": "printed"}'
    done
    call $ADMIN_TOKEN /orders -d '{"customer": "Harriers", "design_id": 1, "is_reorder": true}'
    call $ANN /reclaim-queue

The queue answers that A2 can be washed, and that the Harriers' reorder holds A1:

    {"items": [
      {"screen_id": 2, "label": "A2", "design_id": 2, "design_name": "Chess Club", "color": null,
       "spoiled": false, "status": "washable", "ready_at": null, "held_by": []},
      {"screen_id": 1, "label": "A1", "design_id": 1, "design_name": "Fun Run", "color": null,
       "spoiled": false, "status": "held", "ready_at": null,
       "held_by": [{"order_id": 1, "customer": "Harriers"}]}]}

So Ann can reclaim A2 at once, but A1 only after a manager closes the reorder.

    call $ANN /screens/2/moves -d '{"to": "clean", "design_id": 2}'   # A2 is clean
    call $ANN /screens/1/moves -d '{"to": "clean", "design_id": 1}'   # refused, as held
    call $ADMIN_TOKEN /orders/1/fulfill -X POST
    call $ANN /screens/1/moves -d '{"to": "clean", "design_id": 1}'   # A1 is clean
    kill $!                                                           # stops the server

## Routes
Every route but `GET /healthz` needs a bearer token.

| Route | Who | What it takes or gives |
|-|-|-|
| `GET /reclaim-queue` | anyone | Each printed screen, as `washable`, `drying` or `held`, in that order |
| `GET /press-queue` | anyone | Each pending order, as `ready`, `drying` or `missing`, with its `screens`. It takes `?status=` and `?design_id=` |
| `POST /screens/:id/moves` | anyone | `to`. An exposure needs a `design_id`, and a `color` if the design has any. A move to `clean` may have the `design_id` that you mean to wash out |
| `POST /designs/:id/reclaim` | anyone | No body. It reclaims each of the design's screens that a move could |
| `PUT /screens/:id/spoiled` | anyone | `spoiled`, true or false |
| `GET /screens`, `/screens/:id`, `/screens/:id/history` | anyone | The list takes `?stage=`. A screen's `ready_at` is null once it's dry |
| `GET /orders`, `/orders/:id` | anyone | The list takes `?status=` (`pending`, `fulfilled` or `canceled`) and `?design_id=` |
| `GET /designs`, `/drying-times`, `/me` | anyone | The designs, the four drying times, or your own account |
| `POST /screens`, `POST /designs` | managers | A screen's `label`, or a design's `name` and any `colors`, in printing order |
| `PUT /designs/:id/colors` | managers | `colors`, which replaces the list |
| `PUT /screens/:id/color` | managers | `color`, to set or correct a screen's |
| `POST /orders` | managers | `customer`, `design_id`, and optionally `is_reorder` |
| `POST /orders/:id/fulfill`, `/orders/:id/cancel` | managers | No body. Either ends a reorder's hold |
| `PUT /drying-times/:stage` | managers | The `seconds` that a screen has to stay in that stage |
| `GET /accounts`, `POST /accounts` | managers | `name`, and a `role` of `worker` or `manager` |
| `POST /accounts/:id/token`, `DELETE /accounts/:id/token` | managers | No body. A new token is shown once, and ends the last one |

A refused move gets 409, with the screen's `stage` and `next_stage`. Its `code` is the first that applies of `wrong_stage`, `still_drying` (with `ready_at`), `held` (with `held_by`) and `wrong_design`.

A design's reclaim lists the screens that it reclaimed in `reclaimed`. Any others are in `refused`, each with its `screen_id`, its `label` and what a move would have been told. The reorders that hold them are named once, in `held_by`.

A list gives up to 100 `items`, or fewer with `?limit=`. If it has a `next`, pass that as `?after=` for the rest. To retry a write safely, send the same `Idempotency-Key` header each time.

## Warnings and limits
### In the shop
- **Name the design when you reclaim a screen,** or a late request can wash out the next job.
- **After reclaiming a design, wash only the screens in `reclaimed`.** The reply is 200 even if every screen was refused. To try those again, use a new `Idempotency-Key`, or none.
- **A first order holds nothing.** Every later order for its design is a reorder. Send `is_reorder` for a repeat job whose first order was never entered here.
- **A reorder for one design doesn't hold a look-alike's screens.** A name that differs only in case, spacing or invisible characters is refused as taken. But a misspelling, a curly apostrophe, another kind of dash, a control character, a Turkish capital (`Işık` and `IŞIK`) or a similar letter from another alphabet makes a separate design. Some different emoji do match, such as Scotland's flag and England's.
- Once a design is given colors, its existing screens don't count in the press queue until each is given its color. They're still held.
- Each page of a queue is read afresh, so a screen whose hold starts or ends between two pages can be on both or on neither.
- When a manager leaves, revoke their token and check the accounts. Account names can repeat, and nothing records who added an account or closed an order.

### Sizes and times
- A name can have 200 characters, a design 12 colors, and a body 65,536 bytes. A drying time can be up to 366 days.
- An `Idempotency-Key` lasts 24 hours, and a later retry runs afresh. A retry of `POST /accounts/:id/token` always makes another token.
- A request has 30 seconds, and reclaiming a design takes about a millisecond for each screen.
- If thousands of reorders hold the reclaim queue's screens, use a smaller `limit`. The press queue's `?status=` takes a second or two if 20,000 designs have pending orders.

### In production
- Build with `stet release`, and set `ADMIN_TOKEN` and `DATABASE_URL`. You can also set `HOST`, `PORT` and `HOSTS`, the names that the server answers to. It creates its own tables, and several copies can share a database.
- The server won't start unless `ADMIN_TOKEN` has at least 16 bytes. Use printable ASCII, with no space or newline at either end.
- Restoring a backup brings back any token that was ended since, so end those again.
- When you upgrade, stop the old copies, since early releases accept look-alike names and don't know about colors or spoiled screens. Startup indexes their names, at a few thousand a second. Any look-alikes that they stored stay separate.
- If the database's clock is set back during a move, that can get a 409 with only an `error`. Try it again.
- Plain SQL can still close an order, set a drying time, add or change a name, give a design too many colors, clear a screen's color, record a move as anyone's, or shorten a drying time by dating a move from the start of a long transaction. A history row with too high an id makes its screen's later moves get 500. The tables' owner can drop the database's rules, and rows from before a rule aren't checked against it.

## What's proved, and what's only tested
The proofs take the database's answers on trust, and say nothing of the reply to a request that fails, as with a 400 or a lost connection. Within those limits, `stet prove` shows that:
- A move is saved exactly when it's to the next stage, the screen has had its drying time, and it doesn't reclaim a screen that's held or has another design than the one named. Any other move changes none of the shop's records, and is told why. One that's too early is told when the screen will be dry.
- Of the screens found for a design, its reclaim saves just those that a move could reclaim, and explains each of the others.
- The reclaim queue calls a screen `washable` exactly when the reorders that it found and the drying time would let it be reclaimed.
- The press queue calls an order `ready` exactly when it names, for each of the design's colors, a screen that's ready to print from.
- A screen is only exposed with a color from its design's list, or with none if that's empty.
- Every route but the health check needs a token, and a request runs a second check of it before it writes. Every route that writes is for managers, apart from moving screens, reclaiming a design and marking a screen as spoiled.

The rest is only tested, by `stet test --scripts`:
- The SQL is tested, including which screens and reorders it finds and what it writes. Random days in a shop are compared with a plain model.
- Races test that the locks make people take turns, so that a reorder entered at the last moment still holds its screen. They're run in a simulation, and between two real copies of the server.
- Tests cover telling whose a token is and their role, that a revoked one saves nothing, which names match, that a good request succeeds and a bad one never gets 500, and that a retry is saved once through crashes.
- The database also checks the stages' order, the drying times, the holds, the colors and the history at each commit, whichever program writes. Those rules are in src/database.stet, and are tested with plain SQL.
