// Moving a screen to its next stage, and reclaiming a design's screens together. A move locks all
// that it depends on before reading it, so what it has checked is still true when it commits.
import error
import format { Flat }
import json { Json }
import server/db { Tx }
import server/http
import server/row_ids { Id }
import ./access { Bearer, Employee, Screens }
import ./colors
import ./holds { Hold }
import ./names { Name }
import ./routes
import ./screens { Screen, ScreenView }
import ./stages { Refusal, Stage }

pub fn add_routes(edit router: http.Router<Bearer>) {
  routes.change(edit router, "POST /screens/:id/moves", move_screen)
  routes.change(edit router, "POST /designs/:id/reclaim", reclaim_design)
}

// The caller names the stage, so two workers who make the same move don't move the screen twice.
// The design is the one to expose. In a move to clean, it's the one that they mean to wash out.
data Move is Json { to: Stage, design_id: Int? = none, color: Name? = none }

type Outcome = moved(ScreenView) | refused(Refused)

Outcome is http.Reply {
  fn respond(take self) -> http.Response {
    claim match old self {
      :moved(screen) => result.status == 200 and result.bytes() == some(json.encode(screen).bytes)
      :refused(refused) =>
        result.status == 409 and result.bytes() == some(json.encode(refused).bytes)
    }

    match self {
      :moved(screen) => http.json(200, json.encode(screen))
      :refused(refused) => http.json(409, json.encode(refused))
    }
  }
}

// This has the fields of any other error, and the facts that explain it.
data Refused is Json {
  error: Literal,
  code: Literal,
  stage: Stage,
  next_stage: Stage,
  ready_at: Moment?,
  held_by: List<Hold>?,
}

spec fn gives_reason(refused: Refused, refusal: Refusal) -> Bool {
  match refusal {
    :wrong_stage => refused.code == "wrong_stage" and refused.ready_at is none
    :still_drying(at) => refused.code == "still_drying" and refused.ready_at == at
    :held => refused.code == "held" and refused.ready_at is none
    :wrong_design => refused.code == "wrong_design" and refused.ready_at is none
  }
}

// A move that the rules allow is made. Any other is told their reason, the screen's stage and its
// next, and every reorder that holds it. Only an early one is given a time.
spec fn is_right_reply(reply: Outcome, screen: Screen, holders: [Hold], move: Move) -> Bool {
  refusal = move_refusal(screen, holders, move) else return reply is :moved(_)
  :refused(refused) = reply else return false
  gives_reason(refused, refusal)
    and lists_exactly(refused.held_by, holders)
    and refused.stage == screen.condition.stage
    and refused.next_stage == screen.condition.stage.next()
}

fn move_screen(employee: Employee, edit tx: Tx, id: Int, move: Move) -> Outcome {
  // What's saved is the move that was asked for, and only if the rules allow it for the screen and
  // the reorders that were read under their locks.
  claim before save_move(_, _, saved_screen, saved_move, _) {
    saved_move == move
      and (any lock_screen(_, _, locked_id) returned locked {
        locked_id == id and locked == saved_screen
      })
      and any holds.lock_if_printed(_, checked, held_id) returned found {
        checked == [saved_screen]
          and held_id == saved_screen.design_id
          and stages.refusal(
            saved_screen.condition,
            not found.is_empty(),
            move.to,
            saved_screen.now,
          ) is none
      }
  }

  // An exposure's color was chosen under its design's lock. Any other move's is the screen's own.
  claim before save_move(_, _, saved_screen, _, saved_color) {
    if move.to is :exposed {
      any colors.lock_and_choose(_, locked_id, sent) returned chosen {
        move.design_id == locked_id and sent == move.color and chosen == saved_color
      }
    } else {
      saved_color == saved_screen.color
    }
  }

  // The harm: a worker says which job they're washing, and another job's stencil goes.
  claim before save_move(_, _, saved_screen, _, _) {
    if move.to is :clean and move.design_id is some(meant) { saved_screen.design_id == meant }
  }

  // The reply is what the rules say of the screen that was asked for, and of its reorders.
  claim if succeeds {
    any lock_screen(_, _, locked_id) returned locked {
      locked_id == id and any holds.lock_if_printed(_, checked, held_id) returned found {
        checked == [locked]
          and held_id == locked.design_id
          and is_right_reply(result, locked, found, move)
      }
    }
  }

  // A refused move writes nothing, and any other is saved once.
  claim never uses db.Db.write except [save_move]
  claim if succeeds {
    save_move.calls.size == if result is :moved(_) { 1 } else { 0 }
  }

  check_design(edit tx, move)
  screen = lock_screen(edit tx, employee, id)
  held_by = holds.lock_if_printed(edit tx, [screen], screen.design_id)
  if move_refusal(screen, held_by, move) is some(refusal) {
    return :refused(explain(refusal, screen, held_by))
  }

  color = lock_color(edit tx, screen, move)
  save_move(edit tx, employee, screen, move, color)
  :moved(screens.find(edit tx, id).view())
}

fn move_refusal(screen: Screen, held_by: [Hold], move: Move) -> Refusal? {
  // The stages' refusals come first. The only other is for reclaiming a design that the screen
  // lacks.
  claim match stages.refusal(screen.condition, not held_by.is_empty(), move.to, screen.now) {
    some(refusal) => result == some(refusal)
    none => if move.to is not :clean
        or move.design_id is none
        or move.design_id == screen.design_id {
      result is none
    } else {
      result is some(:wrong_design)
    }
  }

  refusal = stages.refusal(screen.condition, not held_by.is_empty(), move.to, screen.now)
  if refusal is not none or move.to != :clean { return refusal }
  meant = try move.design_id
  if screen.design_id == meant { none } else { :wrong_design }
}

fn check_design(edit tx: Tx, move: Move) {
  error.check(
    move.to == :clean or (move.design_id is not none) == (move.to == :exposed),
    "Send a design_id to expose a screen, and none to coat or print one.",
  )
  error.check(move.color is none or move.to == :exposed, "Only send a color to expose a screen.")
  if move.design_id is some(design_id) {
    found = tx.one<Int>("select id from {access.designs()} where id = {design_id}")
    _ = error.check_field("design_id", found, "isn't a design's id")
    if move.to == :exposed {
      _ = colors.choose(colors.list(edit tx, design_id), move.color)
    }
  }
}

// Keeps the screen and its drying time from changing until the commit, and returns them.
fn lock_screen(edit tx: Tx, employee: Employee, id: Int) -> Screen {
  claim before screens.find(_, _) { access.lock_drying_time returned _ }
  claim if succeeds {
    any screens.find(_, found_id) returned found { found_id == id and result == found }
  }

  stage = error.found(
    tx.one<Stage>("select stage from {access.screens_to_move(employee)} where id = {id} for update")
  )
  access.lock_drying_time(edit tx, stage)
  screens.find(edit tx, id)
}

// Returns the color that's exposed, printed or washed out. An exposure's is checked again, under
// its design's lock. That waits until the move is allowed, since a refused one may hold another
// design's lock, and two of those could deadlock.
fn lock_color(edit tx: Tx, screen: Screen, move: Move) -> Text? {
  if move.to != :exposed { return screen.color }
  design_id = move.design_id else panic("an exposure has a design")
  colors.lock_and_choose(edit tx, design_id, move.color)
}

fn save_move(edit tx: Tx, employee: Employee, screen: Screen, move: Move, color: Text?) {
  design_id = match move.to {
    :exposed => move.design_id
    :printed => screen.design_id
    :clean | :coated => none
  }

  // The color and the mark belong to the stencil, and are washed out with it.
  has_stencil = design_id is not none
  kept_color = if has_stencil { color } else { none }
  spoiled = has_stencil and screen.spoiled
  tx.must_change("""
    update {access.screens_to_move(employee)}
    set stage = {move.to}, design_id = {design_id}, color = {kept_color}, spoiled = {spoiled},
      moved_at = {screen.now}
    where id = {screen.id}
    """)
  tx.execute("""
    insert into {access.own_stage_changes(employee)}
      (screen_id, from_stage, to_stage, design_id, color, moved_at)
    values ({screen.id}, {screen.condition.stage}, {move.to}, {design_id else screen.design_id},
      {color}, {screen.now})
    """)
}

fn explain(refusal: Refusal, screen: Screen, take held_by: List<Hold>) -> Refused {
  code: Literal = match refusal {
    :wrong_stage => "wrong_stage"
    :still_drying(_) => "still_drying"
    :held => "held"
    :wrong_design => "wrong_design"
  }

  message: Literal = match refusal {
    :wrong_stage => "That isn't the screen's next stage."
    :still_drying(_) => "The screen hasn't had its drying time."
    :held => "A reorder for the screen's design is pending."
    :wrong_design => "The screen has another design."
  }

  stage = screen.condition.stage
  ready_at = if refusal is :still_drying(at) { some(at) } else { none }
  Refused {
    error: message,
    code,
    stage,
    next_stage: stage.next(),
    ready_at,
    held_by: unless_empty(held_by),
  }
}

// ## Reclaiming a design's screens

// The same reorders hold all of a design's printed screens, so they're named once, and not under
// each. A list that's none is left out.
data DesignReclaimed is Json {
  reclaimed: List<ScreenView>,
  refused: List<RefusedScreen>?,
  held_by: List<Hold>?,
}

data RefusedScreen is Json { screen_id: Id<Screens>, label: Text, why: Flat<Refused> }

// A reply leaves out a list that would be empty.
fn unless_empty<T>(take items: List<T>) -> List<T>? {
  if items.is_empty() { none } else { items }
}

spec fn lists_exactly<T: Exact + Equal>(shown: List<T>?, items: [T]) -> Bool {
  if shown is some(list) { list == items and not items.is_empty() } else { items.is_empty() }
}

// Reclaims each of the design's screens that a move would, and says why it leaves the others.
fn reclaim_design(employee: Employee, edit tx: Tx, id: Int) -> DesignReclaimed {
  // Of the screens and reorders that were read under their locks, it washes out the screens that
  // the rules let go, and the reply has those, an explanation for each other, and the reorders.
  claim if succeeds {
    any holds.lock_if_printed(_, checked, held_id) returned found {
      held_id == id
        and (any lock_screens_of(_, _, locked_id) returned listed {
          locked_id == id and listed == checked
        })
        and (any wash_out(_, _, saved) returned shown {
          saved == checked.filter(screen => reclaim_refusal(screen, found) is none)
            and result.reclaimed == shown
        })
        and lists_exactly(result.refused, checked.filter_map(it => explain_if_refused(it, found)))
        and lists_exactly(result.held_by, found)
    }
  }

  claim never uses db.Db.write except [wash_out]
  claim wash_out.calls.size <= 1

  // The harms: a stencil is washed out that's wet, hasn't been printed or is needed for a reorder.
  claim before wash_out(_, _, saved) {
    every screen in saved {
      screen.condition.stage is :printed
        and screen.condition.drying_until(screen.now) is none
        and any holds.lock_and_list(_, held_id) returned found {
          held_id == id and found.is_empty()
        }
    }
  }

  _ = error.found(tx.one<Int>("select id from {access.designs()} where id = {id}"))
  locked = lock_screens_of(edit tx, employee, id)
  held_by = holds.lock_if_printed(edit tx, locked, id)

  washable = locked.filter(screen => reclaim_refusal(screen, held_by) is none)
  refused = locked.filter_map(screen => explain_if_refused(screen, held_by))
  DesignReclaimed {
    reclaimed: wash_out(edit tx, employee, washable),
    refused: unless_empty(refused),
    held_by: unless_empty(held_by),
  }
}

// Moves the screens to clean, and returns them as they then are.
fn wash_out(edit tx: Tx, employee: Employee, washable: [Screen]) -> List<ScreenView> {
  // Each is saved once, with its own color, and nothing else is written.
  claim before save_move(_, _, saved_screen, saved_move, saved_color) {
    washable.get(save_move.calls.size) == some(saved_screen)
      and saved_move == Move { to: :clean }
      and saved_color == saved_screen.color
  }

  claim if succeeds { save_move.calls.size == washable.size }
  claim never uses db.Db.write except [save_move]

  // Just those are read back, once they've all been saved.
  claim before screens.find_all(_, _) { save_move.calls.size == washable.size }
  claim if succeeds {
    any screens.find_all(_, ids) returned found {
      ids == washable.map(screen => screen.id.value)
        and result == found.map(screen => screen.view())
    }
  }

  for screen in washable {
    save_move(edit tx, employee, screen, Move { to: :clean }, screen.color)
  }

  screens.find_all(edit tx, washable.map(screen => screen.id.value)).map(screen => screen.view())
}

fn reclaim_refusal(screen: Screen, held_by: [Hold]) -> Refusal? {
  stages.refusal(screen.condition, not held_by.is_empty(), :clean, screen.now)
}

fn explain_if_refused(screen: Screen, held_by: [Hold]) -> RefusedScreen? {
  // A screen is explained exactly when it's refused, and one that's drying is told its time.
  claim match stages.refusal(screen.condition, not held_by.is_empty(), :clean, screen.now) {
    some(refusal) => result is some(refused)
      and refused.screen_id == screen.id
      and gives_reason(refused.why.value, refusal)
    none => result is none
  }

  refusal = try reclaim_refusal(screen, held_by)
  RefusedScreen {
    screen_id: screen.id,
    label: screen.label,
    why: Flat(explain(refusal, screen, [])),
  }
}

// Like `lock_screen`, for each screen that has the design, in order of id. Postgres leaves out one
// that loses the design while this waits for it. They're read by id and not by design, since one
// that has been exposed meanwhile isn't locked.
fn lock_screens_of(edit tx: Tx, employee: Employee, design_id: Int) -> List<Screen> {
  claim before screens.find_all(_, wanted) {
    access.lock_drying_time(_, Stage.printed) returned _
      and any db.Tx.all<Int>(_, _) returned found { wanted == found }
  }

  claim if succeeds {
    any screens.find_all(_, _) returned found { result == found }
  }

  ids = tx.all<Int>("""
    select id from {access.screens_to_move(employee)} where design_id = {design_id}
    order by id for update
    """)
  access.lock_drying_time(edit tx, :printed)
  screens.find_all(edit tx, ids)
}
