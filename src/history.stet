// Each screen's stage changes, oldest first.
import json { Json }
import sql { Row }
import server/db { Page, Tx }
import server/http { SignedIn }
import ./access { Bearer }
import ./routes { Paging }
import ./screens
import ./stages { Stage }

pub fn add_routes(edit router: http.Router<Bearer>) {
  routes.query(edit router, "GET /screens/:id/history", list_changes)
}

data StageChange is Row {
  id: Int,
  from_stage: Stage,
  to_stage: Stage,
  design_id: Int?,  // the design that was exposed, printed or washed out
  color: Text?,     // the color that the screen had then
  moved_by: Int,
  moved_by_name: Text,
  moved_at: Moment,
}

StageChange is Json { writes_null = true }

fn list_changes(_: SignedIn<Bearer>, edit tx: Tx, id: Int, paging: Paging) -> Page<StageChange> {
  screen = screens.find(edit tx, id)
  changes: sql.Rows<StageChange> = """
    select stage_change.*, account.name as moved_by_name
    from {access.stage_changes()} join {access.account_names()} on account.id = stage_change.moved_by
    where stage_change.screen_id = {screen.id}
    """
  tx.page<StageChange>(changes, "id", paging.page())
}
