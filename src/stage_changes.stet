// Locking screens, and saving their moves. No other file can write a move, and package.stet lets
// only moves.stet and reclaims.stet call this one. Those lock all that a move depends on before
// reading it, so what they have checked is still true when they commit.
import error
import server/db { Tx }
import ./access { Employee }
import ./screens { Screen, Stencil }
import ./stages { Stage }

// Keeps the screen and its drying time from changing until the commit, and returns them.
pub fn lock_screen(edit tx: Tx, employee: Employee, id: Int) -> Screen {
  claim before screens.find(_, _) { access.lock_drying_time returned _ }
  claim if succeeds {
    any screens.find(_, found_id) returned found { found_id == id and result == found }
  }

  stage = error.found(
    tx.one<Stage>("select stage from {access.screens_to_move(employee)} where id = {id} for update")
  )
  access.lock_drying_time(edit tx, stage)
  screens.find(edit tx, id)
}

// Like `lock_screen`, for each screen that has the design, in order of id. Postgres leaves out one
// that loses the design while this waits for it. They're read by id and not by design, since one
// that has been exposed meanwhile isn't locked.
pub fn lock_screens_of(edit tx: Tx, employee: Employee, design_id: Int) -> List<Screen> {
  claim before screens.find_all(_, wanted) {
    access.lock_drying_time(_, Stage.printed) returned _
      and any db.Tx.all<Int>(_, _) returned found { wanted == found }
  }

  claim if succeeds {
    any screens.find_all(_, _) returned found { result == found }
  }

  ids = tx.all<Int>("""
    select id from {access.screens_to_move(employee)} where design_id = {design_id}
    order by id for update
    """)
  access.lock_drying_time(edit tx, :printed)
  screens.find_all(edit tx, ids)
}

// `stencil` is what the move exposes, prints or washes out. The history keeps it either way.
pub fn save_move(edit tx: Tx, employee: Employee, screen: Screen, to: Stage, stencil: Stencil) {
  // The mark belongs to the stencil, and is washed out with it.
  (kept, spoiled) = if to == :clean { (Stencil {}, false) } else { (stencil, screen.spoiled) }
  tx.must_change("""
    update {access.screens_to_move(employee)}
    set stage = {to}, design_id = {kept.design_id}, color = {kept.color}, spoiled = {spoiled},
      moved_at = {screen.now}
    where id = {screen.id}
    """)
  tx.execute("""
    insert into {access.own_stage_changes(employee)}
      (screen_id, from_stage, to_stage, design_id, color, moved_at)
    values ({screen.id}, {screen.condition.stage}, {to}, {stencil.design_id}, {stencil.color},
      {screen.now})
    """)
}
