// A pending reorder holds every printed screen that has its design.
import json { Json }
import sql { Row }
import server/db { Tx }
import server/row
import server/row_ids { Id }
import ./access { Orders }
import ./screens { Screen }

pub data Hold is Json, Row { order_id: Id<Orders>, customer: Text }

pub fn pending_reorders() -> sql.Rows<Orders> {
  access.orders().where("is_reorder and status = 'pending'")
}

// Returns what holds the design's screens, oldest first. Entering an order takes the same lock, so
// this sees any that was on its way in, and no other can be entered until the commit.
pub fn lock_and_list(edit tx: Tx, design_id: Int) -> List<Hold> {
  claim before db.Tx.all(_, _) { access.lock_design(_, design_id) returned some(_) }
  claim if succeeds {
    any db.Tx.all<Hold>(_, _) returned found { result == found }
  }

  _ = row.required(access.lock_design(edit tx, design_id))
  tx.all<Hold>("""
    select id as order_id, customer from {pending_reorders()} where design_id = {design_id}
    order by id
    """)
}

// Like `lock_and_list`, for these screens, which all have the design. Only a printed screen can be
// held, so if none is printed, this finds nothing and takes no lock.
pub fn lock_if_printed(edit tx: Tx, screens: [Screen], design_id: Int?) -> List<Hold> {
  claim if succeeds {
    if screens.any(screen => screen.condition.stage is :printed) {
      any lock_and_list(_, held_id) returned found { design_id == held_id and result == found }
    } else {
      result.is_empty()
    }
  }

  if not screens.any(screen => screen.condition.stage is :printed) { return [] }
  lock_and_list(edit tx, design_id else panic("a printed screen has a design"))
}
