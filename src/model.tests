// Runs generated actions on both the server and a plain model of the shop, and compares them after
// each. The model is written from SPEC.md and NOTES.md, and calls none of the server's code.
import json
import server/scenarios { Reply, kill, move_clock, start }
import ./shop {
  admin, expose, given_design, given_printed, given_screen, move, order, reorder, set_drying,
  skip_drying, with_server,
}

with scenarios

const stage_names: [Str; 4] = ["clean", "coated", "exposed", "printed"]
const printed = 3

type StageNumber = Int where 0 <= it <= 3
type Id = Int where 1 <= it <= 2  // of a screen or a design

// The calls themselves take far less than a minute in all, so the model counts only whole ones.
type Minutes = Int where 0 <= it <= 3

type Action =
  | advance(screen: Id, design: Id)
  | move_to(screen: Id, stage: StageNumber, design: Id)
  | enter(design: Id, is_reorder: Bool)
  | close_oldest(is_canceled: Bool)
  | set_time(stage: StageNumber, minutes: Minutes)
  | pass(minutes: Minutes)
  | restart

type Actions = List<Action> where it.size <= 16

data ModelScreen { stage: Int, design: Int, minutes_in_stage: Int = 0, moves: Int }
data ModelOrder { id: Int, design: Int, is_reorder: Bool, is_pending: Bool = true }
data Model { screens: List<ModelScreen>, orders: List<ModelOrder> = [], drying: List<Int> }

fn Model.holders(self, screen: ModelScreen) -> List<Int> {
  @orders
    .filter(it => it.design == screen.design and it.is_reorder and it.is_pending)
    .map(it => it.id)
}

fn Model.answer(self, screen: ModelScreen, to: Int) -> Text {
  if to != (screen.stage + 1) % 4 { return "wrong_stage" }
  if screen.minutes_in_stage < @drying[screen.stage] { return "still_drying" }
  if screen.stage == printed and not @holders(screen).is_empty() { return "held" }
  "moved"
}

fn answer_of(reply: Reply) -> Text {
  if reply.status() == 200 { "moved" } else { reply.text_at("code") }
}

fn Model.try_move(edit self, id: Int, to: Int, design: Int) {
  expected = @answer(@screens[id - 1], to)
  is_exposure = stage_names[to] == "exposed"
  reply = if is_exposure { expose(admin(), id, design) } else { move(admin(), id, stage_names[to]) }
  expect answer_of(reply) == expected
  if expected != "moved" { return }

  edit screen = @screens[id - 1]
  screen.stage = to
  screen.minutes_in_stage = 0
  screen.moves += 1
  if is_exposure { screen.design = design }
}

fn Model.act(edit self, action: Action) {
  match action {
    :advance(id, design) => @try_move(id, (@screens[id - 1].stage + 1) % 4, design)
    :move_to(id, stage, design) => @try_move(id, stage, design)
    :enter(design, is_marked) => {
      reply = if is_marked { reorder("Harriers", design) } else { order("Harriers", design) }
      is_reorder = is_marked or @orders.any(it => it.design == design)
      @orders.push(ModelOrder { id: reply.int_at("id"), design, is_reorder })
    }
    :close_oldest(is_canceled) => if @orders.find_where(it => it.is_pending) is some(at) {
      verb = if is_canceled { "cancel" } else { "fulfill" }
      expect admin().post("/orders/{@orders[at].id}/{verb}", "").status() == 200
      @orders[at].is_pending = false
    }
    :set_time(stage, minutes) => {
      set_drying(stage_names[stage], 1m * minutes)
      @drying[stage] = minutes
    }
    :pass(minutes) => {
      move_clock(1m * minutes)
      for edit screen in @screens { screen.minutes_in_stage += minutes }
    }
    :restart => {
      kill()
      start([])
    }
  }
}

data QueueHold is json.Json { order_id: Int }
data QueueEntry is json.Json { screen_id: Int, status: Text, held_by: List<QueueHold> }

fn Model.compare(self) {
  screens = admin().get("/screens")
  queue = json.decode<List<QueueEntry>>(admin().get("/reclaim-queue").json_at("items"))
  expect queue.size == @screens.count(screen => screen.stage == printed)
  for at, screen in @screens {
    expect screens.text_at("items.{at}.stage") == stage_names[screen.stage]
    expect admin().get("/screens/{at + 1}/history").int_at("items.size") == screen.moves
    if screen.stage != printed { continue }

    entry = queue.first_where(it => it.screen_id == at + 1) else panic("it isn't in the queue")
    expect entry.held_by.map(it => it.order_id) == @holders(screen)
    expect (entry.status == "washable") == (@answer(screen, 0) == "moved")
  }
}

test "the server agrees with a plain model of the shop" (actions: Actions) {
  set_time_limit(120s)
  with_server(() => {
    skip_drying()
    _ = (given_design("Fun Run"), given_design("Chess Club"))
    _ = (given_printed("A1", 1), move(admin(), given_screen("A2"), "coated"))
    set_drying("coated", 1m)
    var model = Model {
      screens: [
        ModelScreen { stage: printed, design: 1, moves: 3 },
        ModelScreen { stage: 1, design: 0, moves: 1 },
      ],
      drying: [0, 1, 0, 0],
    }

    for action in actions {
      model.act(action)
      model.compare()
    }
  })
}
