// Customers' orders and reorders, which managers enter and close.
import error
import json { Json }
import sql { Row }
import server/db { Page, Tx }
import server/http { Created, SignedIn }
import server/row
import server/row_ids { Id }
import ./access { Bearer, Manager, Orders }
import ./names { Name }
import ./routes { Paging }

pub fn add_routes(edit router: http.Router<Bearer>) {
  routes.read(edit router, "GET /orders", list_orders)
  routes.read(edit router, "GET /orders/:id", show_order)
  routes.change(edit router, "POST /orders", enter_order)
  routes.change(edit router, "POST /orders/:id/fulfill", fulfill_order)
  routes.change(edit router, "POST /orders/:id/cancel", cancel_order)
}

type Status = pending | fulfilled | canceled
Status is Json
Status is Row

data Order is Json, Row {
  id: Id<Orders>,
  customer: Text,
  design_id: Int,
  is_reorder: Bool,
  status: Status,
  entered_at: Moment,
}

data Filter is http.Query { status: Status? = none, design_id: Int? = none }

fn list_orders(_: SignedIn<Bearer>, filter: Filter, paging: Paging) -> Page<Order> {
  var wanted = access.orders()
  if filter.status is some(status) { wanted = wanted.where("status = {status}") }
  if filter.design_id is some(design_id) { wanted = wanted.where("design_id = {design_id}") }
  db.page<Order>(wanted, "id", paging.page())
}

fn show_order(_: SignedIn<Bearer>, id: Int) -> Order {
  error.found(db.find<Order>(access.orders(), id))
}

// `is_reorder` is only needed if the design's first order was never entered here.
data NewOrder is Json { customer: Name, design_id: Int, is_reorder: Bool = false }

fn enter_order(manager: Manager, edit tx: Tx, new: NewOrder) -> Created<Order> {
  // An order is only saved under its design's lock, which a reclaim takes too.
  claim before db.Tx.execute_one(_, _) { access.lock_design(_, new.design_id) returned some(_) }
  claim never uses db.Db.write except [db.Tx.execute_one]

  design_id = error.check_field(
    "design_id",
    access.lock_design(edit tx, new.design_id),
    "isn't a design's id",
  )

  orders = access.orders_for_manager(manager)
  earlier = tx.one<Int>("select id from {orders} where design_id = {design_id} limit 1")
  is_reorder = new.is_reorder or earlier is not none
  Created(row.required(tx.execute_one<Order>("""
    insert into {orders} (customer, design_id, is_reorder)
    values ({new.customer}, {design_id}, {is_reorder})
    returning *
    """)))
}

fn fulfill_order(manager: Manager, edit tx: Tx, id: Int) -> Order {
  close_order(manager, edit tx, id, :fulfilled)
}

fn cancel_order(manager: Manager, edit tx: Tx, id: Int) -> Order {
  close_order(manager, edit tx, id, :canceled)
}

fn close_order(manager: Manager, edit tx: Tx, id: Int, status: Status) -> Order {
  orders = access.orders_for_manager(manager)
  order = error.found(tx.find_for_update<Order>(orders, id))
  if order.status != :pending {
    fail error.conflict("That order is already {order.status}.", code: "order_closed")
  }

  closed = Order { ..order, status }
  tx.save(orders, order, closed)
  closed
}
