// How long a screen has to dry in each stage before it can move on.
import json { Json }
import sql { Row }
import server/db { Tx }
import server/http { SignedIn }
import ./access { Bearer, Manager }
import ./routes { Paging }
import ./stages { DryingSeconds, Stage }

pub fn add_routes(edit router: http.Router<Bearer>) {
  routes.read(edit router, "GET /drying-times", list_drying_times)
  routes.change(edit router, "PUT /drying-times/:stage", set_drying_time)
}

data DryingTime is Json, Row { stage: Stage, seconds: DryingSeconds }
data DryingTimes is Json { items: List<DryingTime> }

// It accepts `limit` and `after`, as every list does, but always gives all four. Without `Paging`,
// those would be refused as unknown names. `Later` leaves them unread, so no value is refused.
fn list_drying_times(_: SignedIn<Bearer>, _: http.Later<Paging>) -> DryingTimes {
  times = db.all<DryingTime>("select * from {access.drying_times()}")
  DryingTimes { items: times.sorted_by(time => Int(time.stage)) }
}

data NewTime is Json { seconds: DryingSeconds }

fn set_drying_time(manager: Manager, edit tx: Tx, stage: Stage, new: NewTime) -> DryingTime {
  times = access.drying_times_for_manager(manager)
  tx.must_change("update {times} set seconds = {new.seconds} where stage = {stage}")
  DryingTime { stage, seconds: new.seconds }
}
