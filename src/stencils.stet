// Correcting what's known of an exposed or printed screen's stencil. Nothing here is a move, so
// neither a drying time nor a hold stops it, and it isn't in the history.
import error
import json { Json }
import sql
import server/db { Tx }
import server/http
import ./access { Bearer, Manager, Employee, Screens }
import ./colors
import ./names { Name }
import ./routes
import ./screens { ScreenView }

pub fn add_routes(edit router: http.Router<Bearer>) {
  routes.change(edit router, "PUT /screens/:id/color", correct_color)
  routes.change(edit router, "PUT /screens/:id/spoiled", mark_spoiled)
}

data NewColor is Json { color: Name? }

fn correct_color(manager: Manager, edit tx: Tx, id: Int, new: NewColor) -> ScreenView {
  // Nothing is written until the color has been checked against the locked screen's design.
  claim before db.Db.write() {
    any lock_stencil(_, _, locked_id) returned design_id {
      locked_id == id and colors.lock_and_choose(_, design_id, new.color) returned _
    }
  }

  all = access.screens_for_manager(manager)
  design_id = lock_stencil(edit tx, all, id)
  color = colors.lock_and_choose(edit tx, design_id, new.color)
  tx.must_change("update {all} set color = {color} where id = {id}")
  screens.find(edit tx, id).view()
}

data Mark is Json { spoiled: Bool }

fn mark_spoiled(employee: Employee, edit tx: Tx, id: Int, mark: Mark) -> ScreenView {
  all = access.screens_to_mark(employee)
  _ = lock_stencil(edit tx, all, id)
  tx.must_change("update {all} set spoiled = {mark.spoiled} where id = {id}")
  screens.find(edit tx, id).view()
}

data Locked is sql.Row { id: Int, design_id: Int? }

// Keeps the screen from moving until the commit, and returns its design's id. It has one exactly
// while it's exposed or printed.
fn lock_stencil(edit tx: Tx, all: sql.Writable<Screens, sql.Everyone>, id: Int) -> Int {
  error.found(tx.find_for_update<Locked>(all, id)).design_id
    else fail error.conflict("The screen isn't exposed or printed.", code: "no_stencil")
}
