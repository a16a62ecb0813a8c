// Moving one screen to its next stage.
import error
import json { Json }
import server/db { Tx }
import server/http
import ./access { Bearer, Employee }
import ./colors
import ./holds { Hold }
import ./names { Name }
import ./refusals { Refused, gives_reason, lists_exactly }
import ./routes
import ./screens { Screen, ScreenView, Stencil }
import ./stage_changes { lock_screen, save_move }
import ./stages { Stage }

pub fn add_routes(edit router: http.Router<Bearer>) {
  routes.change(edit router, "POST /screens/:id/moves", move_screen)
}

// ## What's asked for

// The caller names the stage, so two workers who make the same move don't move the screen twice.
data MoveBody is Json { to: Stage, design_id: Int? = none, color: Name? = none }

type Move =
  | coat
  | expose(design_id: Int, color: Name?)
  | print
  | reclaim(expected_design_id: Int?)  // the design that the worker means to wash out

// Fails with 400 if the body lacks a field that its move needs, or has one that it doesn't take.
fn MoveBody.move(self) -> Move {
  move: Move = match (@to, @design_id) {
    (:coated, none) => :coat
    (:exposed, some(design_id)) => :expose(design_id, @color)
    (:printed, none) => :print
    (:clean, expected) => :reclaim(expected)
    else =>
      fail error.bad_request("Send a design_id to expose a screen, and none to coat or print one.")
  }

  error.check(@color is none or move is :expose(_, _), "Only send a color to expose a screen.")
  move
}

// Fails with 400 unless the design exists, and has the color that it's to be exposed as.
fn Move.check_design_and_color(self, edit tx: Tx) {
  match self {
    :expose(design_id, color) => {
      check_design_exists(edit tx, design_id)
      _ = colors.choose(colors.list(edit tx, design_id), color)
    }
    :reclaim(some(design_id)) => check_design_exists(edit tx, design_id)
    :coat | :print | :reclaim(none) => {}
  }
}

fn check_design_exists(edit tx: Tx, id: Int) {
  found = tx.one<Int>("select id from {access.designs()} where id = {id}")
  _ = error.check_field("design_id", found, "isn't a design's id")
}

fn Move.expects_other_design(self, screen: Screen) -> Bool {
  self is :reclaim(some(expected)) and screen.design_id != expected
}

// Returns what's exposed, printed or washed out. An exposure's color is checked again, under its
// design's lock. That waits until the move is allowed, since a refused one may hold another
// design's lock, and two of those could deadlock.
fn Move.choose_stencil(self, edit tx: Tx, screen: Screen) -> Stencil {
  :expose(design_id, color) = self else return screen.stencil()
  Stencil { design_id, color: colors.lock_and_choose(edit tx, design_id, color) }
}

// ## The reply

type Outcome = moved(ScreenView) | refused(Refused)

Outcome is http.Reply {
  fn respond(take self) -> http.Response {
    claim match old self {
      :moved(screen) => result.status == 200 and result.bytes() == some(json.encode(screen).bytes)
      :refused(refused) =>
        result.status == 409 and result.bytes() == some(json.encode(refused).bytes)
    }

    match self {
      :moved(screen) => http.json(200, json.encode(screen))
      :refused(refused) => http.json(409, json.encode(refused))
    }
  }
}

// A move that the rules allow is made. Any other is told their reason, the screen's stage and its
// next, and every reorder that holds it. Only an early one is given a time. The stages' reasons
// come first, and the only other is for reclaiming a design that the screen lacks.
spec fn is_right_reply(reply: Outcome, screen: Screen, holders: [Hold], body: MoveBody) -> Bool {
  refusal = stages.refusal(screen.condition, not holders.is_empty(), body.to, screen.now)
  names_other_design =
    body.to is :clean and body.design_id is not none and body.design_id != screen.design_id
  if refusal is none and not names_other_design { return reply is :moved(_) }

  :refused(refused) = reply else return false
  has_right_reason = match refusal {
    some(reason) => gives_reason(refused, reason)
    none => refused.code == "wrong_design" and refused.ready_at is none
  }

  has_right_reason
    and lists_exactly(refused.held_by, holders)
    and refused.stage == screen.condition.stage
    and refused.next_stage == screen.condition.stage.next()
}

// ## The route

fn move_screen(employee: Employee, edit tx: Tx, id: Int, body: MoveBody) -> Outcome {
  // What's saved is the move that was asked for, and only if the rules allow it for the screen and
  // the reorders that were read under their locks.
  claim before save_move(_, _, saved_screen, saved_to, _) {
    saved_to == body.to
      and (any lock_screen(_, _, locked_id) returned locked {
        locked_id == id and locked == saved_screen
      })
      and any holds.lock_if_printed(_, checked, held_id) returned found {
        checked == [saved_screen]
          and held_id == saved_screen.design_id
          and stages.refusal(
            saved_screen.condition,
            not found.is_empty(),
            body.to,
            saved_screen.now,
          ) is none
      }
  }

  // An exposure is of the design that was sent, and its color was chosen under that design's lock.
  // Any other move's design and color are the screen's own.
  claim before save_move(_, _, saved_screen, _, stencil) {
    if body.to is :exposed {
      stencil.design_id == body.design_id
        and any colors.lock_and_choose(_, locked_id, sent) returned chosen {
          body.design_id == locked_id and sent == body.color and chosen == stencil.color
        }
    } else {
      stencil.design_id == saved_screen.design_id and stencil.color == saved_screen.color
    }
  }

  // The harm: a worker says which job they're washing, and another job's stencil goes.
  claim before save_move(_, _, saved_screen, _, _) {
    if body.to is :clean and body.design_id is some(meant) { saved_screen.design_id == meant }
  }

  // The reply is what the rules say of the screen that was asked for, and of its reorders.
  claim if succeeds {
    any lock_screen(_, _, locked_id) returned locked {
      locked_id == id and any holds.lock_if_printed(_, checked, held_id) returned found {
        checked == [locked]
          and held_id == locked.design_id
          and is_right_reply(result, locked, found, body)
      }
    }
  }

  // A refused move writes nothing, and any other is saved once.
  claim never uses db.Db.write except [save_move]
  claim if succeeds {
    save_move.calls.size == if result is :moved(_) { 1 } else { 0 }
  }

  move = body.move()
  move.check_design_and_color(edit tx)

  screen = lock_screen(edit tx, employee, id)
  held_by = holds.lock_if_printed(edit tx, [screen], screen.design_id)
  if stages.refusal(screen.condition, not held_by.is_empty(), body.to, screen.now) is some(why) {
    return :refused(refusals.explain(why, screen, held_by))
  }

  if move.expects_other_design(screen) { return :refused(refusals.wrong_design(screen)) }

  stencil = move.choose_stencil(edit tx, screen)
  save_move(edit tx, employee, screen, body.to, stencil)
  :moved(screens.find(edit tx, id).view())
}
