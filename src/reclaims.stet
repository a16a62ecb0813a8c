// Reclaiming a design's screens in one request.
import error
import format { Flat }
import json { Json }
import server/db { Tx }
import server/http
import server/row_ids { Id }
import ./access { Bearer, Employee, Screens }
import ./holds { Hold }
import ./refusals { Refused, gives_reason, lists_exactly, unless_empty }
import ./routes
import ./screens { Screen, ScreenView }
import ./stage_changes { lock_screens_of, save_move }
import ./stages { Refusal }

pub fn add_routes(edit router: http.Router<Bearer>) {
  routes.change(edit router, "POST /designs/:id/reclaim", reclaim_design)
}

// The same reorders hold all of a design's printed screens, so they're named once, and not under
// each. A list that's none is left out.
data DesignReclaimed is Json {
  reclaimed: List<ScreenView>,
  refused: List<RefusedScreen>?,
  held_by: List<Hold>?,
}

data RefusedScreen is Json { screen_id: Id<Screens>, label: Text, why: Flat<Refused> }

// Reclaims each of the design's screens that a move would, and says why it leaves the others.
fn reclaim_design(employee: Employee, edit tx: Tx, id: Int) -> DesignReclaimed {
  // Of the screens and reorders that were read under their locks, it washes out the screens that
  // the rules let go, and the reply has those, an explanation for each other, and the reorders.
  claim if succeeds {
    any holds.lock_if_printed(_, checked, held_id) returned found {
      held_id == id
        and (any lock_screens_of(_, _, locked_id) returned listed {
          locked_id == id and listed == checked
        })
        and (any wash_out(_, _, saved) returned shown {
          saved == checked.filter(screen => reclaim_refusal(screen, found) is none)
            and result.reclaimed == shown
        })
        and lists_exactly(result.refused, checked.filter_map(it => explain_if_refused(it, found)))
        and lists_exactly(result.held_by, found)
    }
  }

  claim never uses db.Db.write except [wash_out]
  claim wash_out.calls.size <= 1

  // The harms: a stencil is washed out that's wet, hasn't been printed or is needed for a reorder.
  claim before wash_out(_, _, saved) {
    every screen in saved {
      screen.condition.stage is :printed
        and screen.condition.drying_until(screen.now) is none
        and any holds.lock_and_list(_, held_id) returned found {
          held_id == id and found.is_empty()
        }
    }
  }

  _ = error.found(tx.one<Int>("select id from {access.designs()} where id = {id}"))
  locked = lock_screens_of(edit tx, employee, id)
  held_by = holds.lock_if_printed(edit tx, locked, id)

  washable = locked.filter(screen => reclaim_refusal(screen, held_by) is none)
  refused = locked.filter_map(screen => explain_if_refused(screen, held_by))
  DesignReclaimed {
    reclaimed: wash_out(edit tx, employee, washable),
    refused: unless_empty(refused),
    held_by: unless_empty(held_by),
  }
}

// Moves the screens to clean, and returns them as they then are.
fn wash_out(edit tx: Tx, employee: Employee, washable: [Screen]) -> List<ScreenView> {
  // Each is saved once, with its own design and color, and nothing else is written.
  claim before save_move(_, _, saved_screen, saved_to, stencil) {
    washable.get(save_move.calls.size) == some(saved_screen)
      and saved_to is :clean
      and stencil.design_id == saved_screen.design_id
      and stencil.color == saved_screen.color
  }

  claim if succeeds { save_move.calls.size == washable.size }
  claim never uses db.Db.write except [save_move]

  // Just those are read back, once they've all been saved.
  claim before screens.find_all(_, _) { save_move.calls.size == washable.size }
  claim if succeeds {
    any screens.find_all(_, ids) returned found {
      ids == washable.map(screen => screen.id.value)
        and result == found.map(screen => screen.view())
    }
  }

  for screen in washable {
    save_move(edit tx, employee, screen, :clean, screen.stencil())
  }

  screens.find_all(edit tx, washable.map(screen => screen.id.value)).map(screen => screen.view())
}

fn reclaim_refusal(screen: Screen, held_by: [Hold]) -> Refusal? {
  stages.refusal(screen.condition, not held_by.is_empty(), :clean, screen.now)
}

fn explain_if_refused(screen: Screen, held_by: [Hold]) -> RefusedScreen? {
  // A screen is explained exactly when it's refused, and one that's drying is told its time.
  claim match stages.refusal(screen.condition, not held_by.is_empty(), :clean, screen.now) {
    some(refusal) => result is some(refused)
      and refused.screen_id == screen.id
      and gives_reason(refused.why.value, refusal)
    none => result is none
  }

  refusal = try reclaim_refusal(screen, held_by)
  RefusedScreen {
    screen_id: screen.id,
    label: screen.label,
    why: Flat(refusals.explain(refusal, screen, [])),
  }
}
