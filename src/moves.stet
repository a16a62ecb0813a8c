// Moving a screen to its next stage, and reclaiming a design's screens together. A move locks all
// that it depends on before reading it, so what it has checked is still true when it commits.
import error
import format { Flat }
import json { Json }
import server/db { Tx }
import server/http
import server/row_ids { Id }
import ./access { Bearer, Employee, Screens }
import ./colors
import ./holds { Hold }
import ./names { Name }
import ./routes
import ./screens { Screen, ScreenView, Stencil }
import ./stages { Refusal, Stage }

pub fn add_routes(edit router: http.Router<Bearer>) {
  routes.change(edit router, "POST /screens/:id/moves", move_screen)
  routes.change(edit router, "POST /designs/:id/reclaim", reclaim_design)
}

// ## What's asked for

// The caller names the stage, so two workers who make the same move don't move the screen twice.
data MoveBody is Json { to: Stage, design_id: Int? = none, color: Name? = none }

type Move =
  | coat
  | expose(design_id: Int, color: Name?)
  | print
  | reclaim(expected_design_id: Int?)  // the design that the worker means to wash out

// Fails with 400 if the body lacks a field that its move needs, or has one that it doesn't take.
fn MoveBody.move(self) -> Move {
  move: Move = match (@to, @design_id) {
    (:coated, none) => :coat
    (:exposed, some(design_id)) => :expose(design_id, @color)
    (:printed, none) => :print
    (:clean, expected) => :reclaim(expected)
    else =>
      fail error.bad_request("Send a design_id to expose a screen, and none to coat or print one.")
  }

  error.check(@color is none or move is :expose(_, _), "Only send a color to expose a screen.")
  move
}

// Fails with 400 unless the design exists, and has the color that it's to be exposed as.
fn Move.check_design_and_color(self, edit tx: Tx) {
  match self {
    :expose(design_id, color) => {
      check_design_exists(edit tx, design_id)
      _ = colors.choose(colors.list(edit tx, design_id), color)
    }
    :reclaim(some(design_id)) => check_design_exists(edit tx, design_id)
    :coat | :print | :reclaim(none) => {}
  }
}

fn check_design_exists(edit tx: Tx, id: Int) {
  found = tx.one<Int>("select id from {access.designs()} where id = {id}")
  _ = error.check_field("design_id", found, "isn't a design's id")
}

fn Move.expects_other_design(self, screen: Screen) -> Bool {
  self is :reclaim(some(expected)) and screen.design_id != expected
}

// Returns what's exposed, printed or washed out. An exposure's color is checked again, under its
// design's lock. That waits until the move is allowed, since a refused one may hold another
// design's lock, and two of those could deadlock.
fn Move.choose_stencil(self, edit tx: Tx, screen: Screen) -> Stencil {
  :expose(design_id, color) = self else return screen.stencil()
  Stencil { design_id, color: colors.lock_and_choose(edit tx, design_id, color) }
}

// ## The reply

type Outcome = moved(ScreenView) | refused(Refused)

Outcome is http.Reply {
  fn respond(take self) -> http.Response {
    claim match old self {
      :moved(screen) => result.status == 200 and result.bytes() == some(json.encode(screen).bytes)
      :refused(refused) =>
        result.status == 409 and result.bytes() == some(json.encode(refused).bytes)
    }

    match self {
      :moved(screen) => http.json(200, json.encode(screen))
      :refused(refused) => http.json(409, json.encode(refused))
    }
  }
}

// This has the fields of any other error, and the facts that explain it.
data Refused is Json {
  error: Literal,
  code: Literal,
  stage: Stage,
  next_stage: Stage,
  ready_at: Moment?,
  held_by: List<Hold>?,
}

spec fn gives_reason(refused: Refused, refusal: Refusal) -> Bool {
  match refusal {
    :wrong_stage => refused.code == "wrong_stage" and refused.ready_at is none
    :still_drying(at) => refused.code == "still_drying" and refused.ready_at == at
    :held => refused.code == "held" and refused.ready_at is none
  }
}

// A move that the rules allow is made. Any other is told their reason, the screen's stage and its
// next, and every reorder that holds it. Only an early one is given a time. The stages' reasons
// come first, and the only other is for reclaiming a design that the screen lacks.
spec fn is_right_reply(reply: Outcome, screen: Screen, holders: [Hold], body: MoveBody) -> Bool {
  refusal = stages.refusal(screen.condition, not holders.is_empty(), body.to, screen.now)
  names_other_design =
    body.to is :clean and body.design_id is not none and body.design_id != screen.design_id
  if refusal is none and not names_other_design { return reply is :moved(_) }

  :refused(refused) = reply else return false
  has_right_reason = match refusal {
    some(reason) => gives_reason(refused, reason)
    none => refused.code == "wrong_design" and refused.ready_at is none
  }

  has_right_reason
    and lists_exactly(refused.held_by, holders)
    and refused.stage == screen.condition.stage
    and refused.next_stage == screen.condition.stage.next()
}

// ## The route

fn move_screen(employee: Employee, edit tx: Tx, id: Int, body: MoveBody) -> Outcome {
  // What's saved is the move that was asked for, and only if the rules allow it for the screen and
  // the reorders that were read under their locks.
  claim before save_move(_, _, saved_screen, saved_to, _) {
    saved_to == body.to
      and (any lock_screen(_, _, locked_id) returned locked {
        locked_id == id and locked == saved_screen
      })
      and any holds.lock_if_printed(_, checked, held_id) returned found {
        checked == [saved_screen]
          and held_id == saved_screen.design_id
          and stages.refusal(
            saved_screen.condition,
            not found.is_empty(),
            body.to,
            saved_screen.now,
          ) is none
      }
  }

  // An exposure is of the design that was sent, and its color was chosen under that design's lock.
  // Any other move's design and color are the screen's own.
  claim before save_move(_, _, saved_screen, _, stencil) {
    if body.to is :exposed {
      stencil.design_id == body.design_id
        and any colors.lock_and_choose(_, locked_id, sent) returned chosen {
          body.design_id == locked_id and sent == body.color and chosen == stencil.color
        }
    } else {
      stencil.design_id == saved_screen.design_id and stencil.color == saved_screen.color
    }
  }

  // The harm: a worker says which job they're washing, and another job's stencil goes.
  claim before save_move(_, _, saved_screen, _, _) {
    if body.to is :clean and body.design_id is some(meant) { saved_screen.design_id == meant }
  }

  // The reply is what the rules say of the screen that was asked for, and of its reorders.
  claim if succeeds {
    any lock_screen(_, _, locked_id) returned locked {
      locked_id == id and any holds.lock_if_printed(_, checked, held_id) returned found {
        checked == [locked]
          and held_id == locked.design_id
          and is_right_reply(result, locked, found, body)
      }
    }
  }

  // A refused move writes nothing, and any other is saved once.
  claim never uses db.Db.write except [save_move]
  claim if succeeds {
    save_move.calls.size == if result is :moved(_) { 1 } else { 0 }
  }

  move = body.move()
  move.check_design_and_color(edit tx)

  screen = lock_screen(edit tx, employee, id)
  held_by = holds.lock_if_printed(edit tx, [screen], screen.design_id)
  if stages.refusal(screen.condition, not held_by.is_empty(), body.to, screen.now) is some(why) {
    return :refused(explain(why, screen, held_by))
  }

  if move.expects_other_design(screen) { return :refused(wrong_design(screen)) }

  stencil = move.choose_stencil(edit tx, screen)
  save_move(edit tx, employee, screen, body.to, stencil)
  :moved(screens.find(edit tx, id).view())
}

// Keeps the screen and its drying time from changing until the commit, and returns them.
fn lock_screen(edit tx: Tx, employee: Employee, id: Int) -> Screen {
  claim before screens.find(_, _) { access.lock_drying_time returned _ }
  claim if succeeds {
    any screens.find(_, found_id) returned found { found_id == id and result == found }
  }

  stage = error.found(
    tx.one<Stage>("select stage from {access.screens_to_move(employee)} where id = {id} for update")
  )
  access.lock_drying_time(edit tx, stage)
  screens.find(edit tx, id)
}

// `stencil` is what the move exposes, prints or washes out. The history keeps it either way.
fn save_move(edit tx: Tx, employee: Employee, screen: Screen, to: Stage, stencil: Stencil) {
  // The mark belongs to the stencil, and is washed out with it.
  (kept, spoiled) = if to == :clean { (Stencil {}, false) } else { (stencil, screen.spoiled) }
  tx.must_change("""
    update {access.screens_to_move(employee)}
    set stage = {to}, design_id = {kept.design_id}, color = {kept.color}, spoiled = {spoiled},
      moved_at = {screen.now}
    where id = {screen.id}
    """)
  tx.execute("""
    insert into {access.own_stage_changes(employee)}
      (screen_id, from_stage, to_stage, design_id, color, moved_at)
    values ({screen.id}, {screen.condition.stage}, {to}, {stencil.design_id}, {stencil.color},
      {screen.now})
    """)
}

fn Refused.new(screen: Screen, code: Literal, message: Literal) -> Refused {
  stage = screen.condition.stage
  Refused { error: message, code, stage, next_stage: stage.next(), ready_at: none, held_by: none }
}

fn explain(refusal: Refusal, screen: Screen, take held_by: List<Hold>) -> Refused {
  refused = match refusal {
    :wrong_stage => Refused(screen, "wrong_stage", "That isn't the screen's next stage.")
    :still_drying(_) => Refused(screen, "still_drying", "The screen hasn't had its drying time.")
    :held => Refused(screen, "held", "A reorder for the screen's design is pending.")
  }

  ready_at = if refusal is :still_drying(at) { some(at) } else { none }
  Refused { ..refused, ready_at, held_by: unless_empty(held_by) }
}

// For a reclaim that nothing else stops, so the screen is dry and isn't held.
fn wrong_design(screen: Screen) -> Refused {
  Refused(screen, "wrong_design", "The screen has another design.")
}

// ## Reclaiming a design's screens

// The same reorders hold all of a design's printed screens, so they're named once, and not under
// each. A list that's none is left out.
data DesignReclaimed is Json {
  reclaimed: List<ScreenView>,
  refused: List<RefusedScreen>?,
  held_by: List<Hold>?,
}

data RefusedScreen is Json { screen_id: Id<Screens>, label: Text, why: Flat<Refused> }

// A reply leaves out a list that would be empty.
fn unless_empty<T>(take items: List<T>) -> List<T>? {
  if items.is_empty() { none } else { items }
}

spec fn lists_exactly<T: Exact + Equal>(shown: List<T>?, items: [T]) -> Bool {
  if shown is some(list) { list == items and not items.is_empty() } else { items.is_empty() }
}

// Reclaims each of the design's screens that a move would, and says why it leaves the others.
fn reclaim_design(employee: Employee, edit tx: Tx, id: Int) -> DesignReclaimed {
  // Of the screens and reorders that were read under their locks, it washes out the screens that
  // the rules let go, and the reply has those, an explanation for each other, and the reorders.
  claim if succeeds {
    any holds.lock_if_printed(_, checked, held_id) returned found {
      held_id == id
        and (any lock_screens_of(_, _, locked_id) returned listed {
          locked_id == id and listed == checked
        })
        and (any wash_out(_, _, saved) returned shown {
          saved == checked.filter(screen => reclaim_refusal(screen, found) is none)
            and result.reclaimed == shown
        })
        and lists_exactly(result.refused, checked.filter_map(it => explain_if_refused(it, found)))
        and lists_exactly(result.held_by, found)
    }
  }

  claim never uses db.Db.write except [wash_out]
  claim wash_out.calls.size <= 1

  // The harms: a stencil is washed out that's wet, hasn't been printed or is needed for a reorder.
  claim before wash_out(_, _, saved) {
    every screen in saved {
      screen.condition.stage is :printed
        and screen.condition.drying_until(screen.now) is none
        and any holds.lock_and_list(_, held_id) returned found {
          held_id == id and found.is_empty()
        }
    }
  }

  _ = error.found(tx.one<Int>("select id from {access.designs()} where id = {id}"))
  locked = lock_screens_of(edit tx, employee, id)
  held_by = holds.lock_if_printed(edit tx, locked, id)

  washable = locked.filter(screen => reclaim_refusal(screen, held_by) is none)
  refused = locked.filter_map(screen => explain_if_refused(screen, held_by))
  DesignReclaimed {
    reclaimed: wash_out(edit tx, employee, washable),
    refused: unless_empty(refused),
    held_by: unless_empty(held_by),
  }
}

// Moves the screens to clean, and returns them as they then are.
fn wash_out(edit tx: Tx, employee: Employee, washable: [Screen]) -> List<ScreenView> {
  // Each is saved once, with its own design and color, and nothing else is written.
  claim before save_move(_, _, saved_screen, saved_to, stencil) {
    washable.get(save_move.calls.size) == some(saved_screen)
      and saved_to is :clean
      and stencil.design_id == saved_screen.design_id
      and stencil.color == saved_screen.color
  }

  claim if succeeds { save_move.calls.size == washable.size }
  claim never uses db.Db.write except [save_move]

  // Just those are read back, once they've all been saved.
  claim before screens.find_all(_, _) { save_move.calls.size == washable.size }
  claim if succeeds {
    any screens.find_all(_, ids) returned found {
      ids == washable.map(screen => screen.id.value)
        and result == found.map(screen => screen.view())
    }
  }

  for screen in washable {
    save_move(edit tx, employee, screen, :clean, screen.stencil())
  }

  screens.find_all(edit tx, washable.map(screen => screen.id.value)).map(screen => screen.view())
}

fn reclaim_refusal(screen: Screen, held_by: [Hold]) -> Refusal? {
  stages.refusal(screen.condition, not held_by.is_empty(), :clean, screen.now)
}

fn explain_if_refused(screen: Screen, held_by: [Hold]) -> RefusedScreen? {
  // A screen is explained exactly when it's refused, and one that's drying is told its time.
  claim match stages.refusal(screen.condition, not held_by.is_empty(), :clean, screen.now) {
    some(refusal) => result is some(refused)
      and refused.screen_id == screen.id
      and gives_reason(refused.why.value, refusal)
    none => result is none
  }

  refusal = try reclaim_refusal(screen, held_by)
  RefusedScreen {
    screen_id: screen.id,
    label: screen.label,
    why: Flat(explain(refusal, screen, [])),
  }
}

// Like `lock_screen`, for each screen that has the design, in order of id. Postgres leaves out one
// that loses the design while this waits for it. They're read by id and not by design, since one
// that has been exposed meanwhile isn't locked.
fn lock_screens_of(edit tx: Tx, employee: Employee, design_id: Int) -> List<Screen> {
  claim before screens.find_all(_, wanted) {
    access.lock_drying_time(_, Stage.printed) returned _
      and any db.Tx.all<Int>(_, _) returned found { wanted == found }
  }

  claim if succeeds {
    any screens.find_all(_, _) returned found { result == found }
  }

  ids = tx.all<Int>("""
    select id from {access.screens_to_move(employee)} where design_id = {design_id}
    order by id for update
    """)
  access.lock_drying_time(edit tx, :printed)
  screens.find_all(edit tx, ids)
}
