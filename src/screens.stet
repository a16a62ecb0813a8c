// The shop's screens, and the stage that each is in.
import error
import json { Json }
import sql { Row }
import server/db { Page, Tx }
import server/http { Created, SignedIn }
import server/row_ids { Id }
import ./access { Bearer, Manager, Screens }
import ./clock
import ./names { Name }
import ./routes { Paging }
import ./stages { Condition, Stage }

pub fn add_routes(edit router: http.Router<Bearer>) {
  routes.read(edit router, "GET /screens", list_screens)
  routes.query(edit router, "GET /screens/:id", show_screen)
  routes.change(edit router, "POST /screens", add_screen)
}

// A screen as it was at `now`, by the database's clock.
pub data Screen is Row {
  id: Id<Screens>,
  label: Text,
  design_id: Int?,
  color: Text?,
  spoiled: Bool,
  condition: Condition,
  now: Moment,
}

// What's fixed in a screen's emulsion. A clean or coated screen has neither a design nor a color.
pub data Stencil { design_id: Int? = none, color: Text? = none }

pub fn Screen.stencil(self) -> Stencil { Stencil { design_id: @design_id, color: @color } }

pub fn rows() -> sql.Rows<Screen> {
  """
    select screen.*, drying_time.seconds as drying_seconds, {clock.now} as now
    from {access.screens()} join {access.drying_times()} using (stage)
    """
}

pub fn find(edit tx: Tx, id: Int) -> Screen { error.found(tx.find<Screen>(rows(), id)) }

// In order of id.
pub fn find_all(edit tx: Tx, ids: [Int]) -> List<Screen> {
  tx.all<Screen>("select * from {rows()} where id = any({ids}) order by id")
}

pub data ScreenView {
  id: Id<Screens>,
  label: Text,
  stage: Stage,
  design_id: Int?,
  color: Text?,
  spoiled: Bool,
  moved_at: Moment?,
  ready_at: Moment?,  // It's none once the screen is dry.
}

pub ScreenView is Json { writes_null = true }

pub fn Screen.view(self) -> ScreenView {
  // Its time is the one that its next move would be given.
  claim match stages.refusal(@condition, false, @condition.stage.next(), @now) {
    some(:still_drying(at)) => result.ready_at == at
    else => result.ready_at is none
  }

  ScreenView {
    id: @id,
    label: @label,
    stage: @condition.stage,
    design_id: @design_id,
    color: @color,
    spoiled: @spoiled,
    moved_at: @condition.moved_at,
    ready_at: @condition.drying_until(@now),
  }
}

data Filter is http.Query { stage: Stage? = none }

fn list_screens(_: SignedIn<Bearer>, filter: Filter, paging: Paging) -> Page<ScreenView> {
  var wanted = rows()
  if filter.stage is some(stage) { wanted = wanted.where("stage = {stage}") }
  page = db.page<Screen>(wanted, "id", paging.page())
  Page { items: page.items.map(screen => screen.view()), next: page.next }
}

fn show_screen(_: SignedIn<Bearer>, edit tx: Tx, id: Int) -> ScreenView { find(edit tx, id).view() }

data NewScreen is Json { label: Name }

fn add_screen(manager: Manager, edit tx: Tx, new: NewScreen) -> Created<ScreenView> {
  claim before db.Db.write() { names.is_taken(_, _, new.label) returned false }

  taken = error.conflict("A screen already has that label.", code: "label_taken")
  if names.is_taken(edit tx, names.of_screens(), new.label) { fail taken }

  // The key goes in twice. `match_key` is for searches, and the unique `label_key` stops a twin
  // that's being entered at the same time. `names.Stored` says why one column can't do both.
  key = names.key(new.label)
  id = tx.execute_one<Int>("""
    insert into {access.screens_for_manager(manager)} (label, label_key, match_key)
    values ({new.label}, {key}, {key})
    on conflict (label_key) do nothing returning id
    """)
    else fail taken

  Created(find(edit tx, id).view())
}
