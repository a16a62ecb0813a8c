// The reclaim queue: which printed screens can be washed now, and which are held by whose orders.
import json { Json }
import sql { Row }
import server/db { Page }
import server/http { SignedIn }
import ./access { Bearer }
import ./clock
import ./holds { Hold }
import ./routes { Paging }
import ./stages { Condition, WashStatus }

pub fn add_routes(edit router: http.Router<Bearer>) {
  // A page lists every reorder under each screen that it holds, which can come to tens of
  // megabytes.
  router.with(
    http.Options { cpu: 1s },
    group => routes.read(edit group, "GET /reclaim-queue", show_queue),
  )
}

data Printed is Row {
  id: Int,
  label: Text,
  design_id: Int,
  design_name: Text,
  color: Text?,
  spoiled: Bool,
  condition: Condition,
  now: Moment,
  is_held: Bool,
  held_by: json.AsText<List<Hold>>,
}

// The rows share one time. If each read the clock, a screen could be called washable below one that
// was printed before it and is called drying.
fn printed_screens() -> sql.Rows<Printed> {
  """
    select screen.id, screen.label, screen.design_id, design.name as design_name,
      screen.color, screen.spoiled, screen.stage, screen.moved_at, drying_time.seconds as drying_seconds,
      {clock.statement_start} as now,
      screen.design_id in (select customer_order.design_id from {holds.pending_reorders()}) as is_held,
      (select coalesce(json_agg(
          json_build_object('order_id', customer_order.id, 'customer', customer_order.customer)
          order by customer_order.id), '[]')
        from {holds.pending_reorders()} where customer_order.design_id = screen.design_id) as held_by
    from {access.screens()}
    join {access.designs()} on design.id = screen.design_id
    join {access.drying_times()} on drying_time.stage = screen.stage
    where screen.stage = 'printed'
    """
}

data Entry {
  screen_id: Int,
  label: Text,
  design_id: Int,
  design_name: Text,
  color: Text?,
  spoiled: Bool,
  status: WashStatus,
  ready_at: Moment?,  // It's none once the screen is dry.
  held_by: List<Hold>,
}

Entry is Json { writes_null = true }

fn Printed.entry(self) -> Entry {
  claim (result.status is :held) == (not result.held_by.is_empty())
  claim result.held_by == @held_by.value
  claim if @condition.stage is :printed {
    (result.status is :washable)
      == (stages.refusal(@condition, not result.held_by.is_empty(), :clean, @now) is none)
  }

  // Its time is the one that reclaiming it would be given, so `drying` always comes with one.
  claim if @condition.stage is :printed {
    match stages.refusal(@condition, not result.held_by.is_empty(), :clean, @now) {
      some(:still_drying(at)) => result.ready_at == at
      else => result.ready_at is none
    }
  }

  claim result.screen_id == @id and result.label == @label

  Entry {
    screen_id: @id,
    label: @label,
    design_id: @design_id,
    design_name: @design_name,
    color: @color,
    spoiled: @spoiled,
    status: stages.wash_status(@condition, not @held_by.value.is_empty(), @now),
    ready_at: @condition.drying_until(@now),
    held_by: @held_by.value,
  }
}

// All printed screens have the same drying time, so this order puts the washable ones first, then
// those that are drying, and the held ones last.
fn show_queue(_: SignedIn<Bearer>, paging: Paging) -> Page<Entry> {
  // The page has an entry for each row that the query found, in its order.
  claim if succeeds {
    any db.page<Printed>(_, _, _) returned found {
      result.items == found.items.map(screen => screen.entry()) and result.next == found.next
    }
  }

  page = db.page<Printed>(printed_screens(), "is_held, moved_at, id", paging.page())
  Page { items: page.items.map(screen => screen.entry()), next: page.next }
}
