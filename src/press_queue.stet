// The press queue: which pending orders can be printed, and which screens must be made first.
import json { Json }
import sql { Row }
import server/db { Page, Tx }
import server/http { SignedIn }
import server/row
import ./access { Bearer }
import ./clock
import ./designs
import ./routes { Paging }
import ./stages { Condition }

pub fn add_routes(edit router: http.Router<Bearer>) {
  routes.query(edit router, "GET /press-queue", show_queue)
}

// ## What's read

data Pending is Row {
  id: Int,
  customer: Text,
  design_id: Int,
  design_name: Text,
  colors: List<Text>,
}

fn pending_orders() -> sql.Rows<Pending> {
  """
    select customer_order.id, customer_order.customer, customer_order.design_id,
      design.name as design_name, design.colors
    from {access.orders()} join {designs.rows()} design on design.id = customer_order.design_id
    where customer_order.status = 'pending'
    """
}

data Usable is Row {
  id: Int,
  label: Text,
  design_id: Int,
  color: Text?,
  condition: Condition,
  ready_at: Moment?,  // for sorting and filtering. What's shown is by the rule that a move uses.
}

// For each design and color, the unspoiled screen that's ready first. Those that are ready now tie.
fn best_screens(now: Moment) -> sql.Rows<Usable> {
  """
    select distinct on (screen.design_id, screen.color)
      screen.id, screen.label, screen.design_id, screen.color, screen.stage, screen.moved_at,
      drying_time.seconds as drying_seconds,
      case when screen.stage = 'exposed'
        and screen.moved_at + drying_time.seconds * interval '1 second' > {now}
        then screen.moved_at + drying_time.seconds * interval '1 second' end as ready_at
    from {access.screens()} join {access.drying_times()} on drying_time.stage = screen.stage
    where screen.design_id is not null and not screen.spoiled
    order by screen.design_id, screen.color, ready_at nulls first, screen.id
    """
}

// ## What's shown

data Entry { color: Text?, screen_id: Int?, label: Text?, ready_at: Moment? }
Entry is Json { writes_null = true }

spec fn fits(screen: Usable, design_id: Int, color: Text?) -> Bool {
  screen.design_id == design_id and screen.color == color
}

// It has been printed from, or a worker who tried wouldn't be told to wait.
spec fn can_print(screen: Usable, now: Moment) -> Bool {
  screen.condition.stage is :printed
    or stages.refusal(screen.condition, false, screen.condition.stage.next(), now) is none
}

fn entry_for(design_id: Int, color: Text?, best: [Usable], now: Moment) -> Entry {
  claim result.color == color
  claim (result.screen_id is none) == every screen in best { not fits(screen, design_id, color) }
  claim if result.screen_id is none { result.label is none and result.ready_at is none }
  claim if result.screen_id is some(id) {
    any screen in best {
      fits(screen, design_id, color)
        and screen.id == id
        and result.label == screen.label
        and (result.ready_at is none) == can_print(screen, now)
        and if result.ready_at is some(at) {
          stages.refusal(screen.condition, false, screen.condition.stage.next(), now)
            == some(:still_drying(at))
        }
    }
  }

  screen = best.first_where(screen => screen.design_id == design_id and screen.color == color)
    else return Entry { color, screen_id: none, label: none, ready_at: none }

  // A printed screen's drying time only delays washing it.
  is_printed = screen.condition.stage == :printed
  ready_at = if is_printed { none } else { screen.condition.drying_until(now) }
  Entry { color, screen_id: screen.id, label: screen.label, ready_at }
}

type Status = ready | drying | missing
Status is Json
Status is Row

data QueuedOrder {
  order_id: Int,
  customer: Text,
  design_id: Int,
  design_name: Text,
  status: Status,
  ready_at: Moment?,  // It's none unless the order is drying.
  screens: List<Entry>,
}

QueuedOrder is Json { writes_null = true }

fn Pending.queued(self, best: [Usable], now: Moment) -> QueuedOrder {
  claim result.order_id == @id
  claim if @colors.is_empty() {
    result.screens == [entry_for(@design_id, none, best, now)]
  } else {
    result.screens == @colors.map(color => entry_for(@design_id, color, best, now))
  }

  claim (result.status is :missing) == result.screens.any(entry => entry.screen_id is none)
  claim (result.status is :ready)
    == result.screens.all(entry => entry.screen_id is not none and entry.ready_at is none)
  claim (result.status is :drying) == (result.ready_at is not none)
  claim if result.ready_at is some(latest) {
    result.screens.any(entry => entry.ready_at == latest) and every entry in result.screens {
      if entry.ready_at is some(at) { at <= latest }
    }
  }

  // The harm: the press is set up for an order, and one of its screens is gone or wet.
  claim if result.status is :ready {
    (any screen in best { screen.design_id == @design_id and can_print(screen, now) })
      and every color in @colors {
        any screen in best { fits(screen, @design_id, color) and can_print(screen, now) }
      }
  }

  needed: List<Text?> = if @colors.is_empty() { [none] } else { @colors.map(color => some(color)) }
  screens = needed.map(color => entry_for(@design_id, color, best, now))
  is_missing = screens.any(entry => entry.screen_id is none)
  ready_at = if is_missing { none } else { screens.filter_map(entry => entry.ready_at).max() }
  QueuedOrder {
    order_id: @id,
    customer: @customer,
    design_id: @design_id,
    design_name: @design_name,
    status: if is_missing { :missing } else if ready_at is none { :ready } else { :drying },
    ready_at,
    screens,
  }
}

// ## Filtering
// This is done in SQL, so that a page is full however many orders are left out.

data DesignId is Row { id: Int }

// An order's status depends only on its design, so it's worked out once for each. This has to agree
// with `Pending.queued`.
fn designs_with_status(
  orders: sql.Rows<Pending>,
  status: Status,
  now: Moment,
) -> sql.Rows<DesignId> {
  """
    select pending.design_id as id from {orders} pending group by pending.design_id
    having {status} = (
      select case
        when bool_or(best.id is null) then 'missing'
        when bool_or(best.ready_at is not null) then 'drying'
        else 'ready' end
      from {access.designs()}
      left join {access.design_colors()} on design_color.design_id = design.id
      left join {best_screens(now)} best on best.design_id = pending.design_id
        and best.color is not distinct from design_color.name
      where design.id = pending.design_id)
    """
}

data Filter is http.Query { status: Status? = none, design_id: Int? = none }

fn Filter.orders(self, now: Moment) -> sql.Rows<Pending> {
  var wanted = pending_orders()
  if @design_id is some(design_id) { wanted = wanted.where("design_id = {design_id}") }
  if @status is some(status) {
    // Without `is true` this is a join, which Postgres may work out again for every order.
    matching = designs_with_status(wanted, status, now)
    wanted = wanted.where("(design_id in (select id from {matching})) is true")
  }

  wanted
}

// The statements share a snapshot. The time is read after that's taken, so no move in it is later.
fn show_queue(
  _: SignedIn<Bearer>,
  edit tx: Tx,
  filter: Filter,
  paging: Paging,
) -> Page<QueuedOrder> {
  // The page has each order that was found, in that order, judged by the screens that were found.
  claim if succeeds {
    any db.Tx.page<Pending>(_, _, _, _) returned found {
      any db.Tx.all<Usable>(_, _) returned best {
        any db.Tx.one<Moment>(_, _) returned some(now) {
          result.items == found.items.map(order => order.queued(best, now))
            and result.next == found.next
        }
      }
    }
  }

  now = row.required(tx.one<Moment>("select {clock.now}"))
  page = tx.page<Pending>(filter.orders(now), "id", paging.page())
  design_ids = page.items.map(order => order.design_id)
  best = tx.all<Usable>("select * from {best_screens(now)} where design_id = any({design_ids})")
  Page { items: page.items.map(order => order.queued(best, now)), next: page.next }
}
