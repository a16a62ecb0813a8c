// Runs generated actions on both the server and a plain model of the shop, and compares them after
// each. The model is written from SPEC.md and NOTES.md, and calls none of the server's code.
import json { Json }
import server/scenarios { Reply, kill, move_clock, start }
import ./shop {
  admin, expose, given_design, given_screen, move, order, reorder, set_drying, skip_drying,
  with_server,
}

with scenarios

// ## What the server sends

data Hold is Json { order_id: Int, customer: Text }

data Refused is Json {
  code: Text,
  stage: Text,
  next_stage: Text,
  ready_at: Moment?,
  held_by: List<Hold>?,
}

data ShownScreen is Json {
  id: Int,
  stage: Text,
  design_id: Int?,
  moved_at: Moment?,
  ready_at: Moment?,
}

data Change is Json { from_stage: Text, to_stage: Text, design_id: Int?, moved_at: Moment }

data QueueEntry is Json {
  screen_id: Int,
  design_id: Int?,
  status: Text,
  ready_at: Moment?,
  held_by: List<Hold>,
}

data QueuePage is Json { items: List<QueueEntry>, next: Text? }

// The pages are small, so that the order has to hold from one to the next.
fn read_queue() -> List<QueueEntry> {
  var entries = List<QueueEntry>(), after = ""
  loop {
    page = json.decode<QueuePage>(admin().get("/reclaim-queue?limit=2&after={after}").body)
    entries.extend(page.items)
    after = page.next else return entries
  }
}

// ## The model

const stage_names: [Str; 4] = ["clean", "coated", "exposed", "printed"]
const clean = 0
const coated = 1
const exposed = 2
const printed = 3

type StageNumber = Int where 0 <= it <= 3
type ScreenId = Int where 1 <= it <= 4
type DesignId = Int where 1 <= it <= 2

// The calls themselves take far less than a minute in all, so the model counts only whole ones.
type Minutes = Int where 0 <= it <= 3

type Action =
  | advance(screen: ScreenId, design: DesignId)
  | move_to(screen: ScreenId, stage: StageNumber, design: DesignId)
  | enter(design: DesignId, is_reorder: Bool)
  | close_oldest(is_canceled: Bool)
  | set_time(stage: StageNumber, minutes: Minutes)
  | pass(minutes: Minutes)
  | restart

type Actions = List<Action> where it.size <= 16

data ModelScreen {
  id: Int,
  stage: Int = clean,
  design: Int? = none,
  minutes_in_stage: Int = 0,
  history: List<Change> = [],
}

data ModelOrder { hold: Hold, design: Int, is_reorder: Bool, is_pending: Bool = true }
data Model { screens: List<ModelScreen>, orders: List<ModelOrder> = [], drying: List<Int> }

fn ModelScreen.moved_at(self) -> Moment? { @history.last()?.moved_at }

fn Model.holders(self, screen: ModelScreen) -> List<Hold> {
  if screen.stage != printed { return [] }
  @orders
    .filter(it => it.design == screen.design and it.is_reorder and it.is_pending)
    .map(it => it.hold)
}

fn Model.ready_at(self, screen: ModelScreen) -> Moment? {
  if screen.minutes_in_stage >= @drying[screen.stage] { return none }
  (try screen.moved_at()) + 1m * @drying[screen.stage]
}

fn Model.refusal(self, screen: ModelScreen, to: Int) -> Refused? {
  (next, ready_at, holders) = ((screen.stage + 1) % 4, @ready_at(screen), @holders(screen))
  code = if to != next {
    "wrong_stage"
  } else if ready_at is not none {
    "still_drying"
  } else if not holders.is_empty() {
    "held"
  } else {
    return none
  }

  Refused {
    code,
    stage: stage_names[screen.stage],
    next_stage: stage_names[next],
    ready_at: if to == next { ready_at } else { none },
    held_by: if holders.is_empty() { none } else { holders },
  }
}

fn Model.shown(self, screen: ModelScreen) -> ShownScreen {
  ShownScreen {
    id: screen.id,
    stage: stage_names[screen.stage],
    design_id: screen.design,
    moved_at: screen.moved_at(),
    ready_at: @ready_at(screen),
  }
}

fn Model.status(self, screen: ModelScreen) -> Text {
  if @refusal(screen, clean) is none { return "washable" }
  if @holders(screen).is_empty() { "drying" } else { "held" }
}

fn Model.queue(self) -> List<QueueEntry> {
  oldest_first = @screens
    .filter(screen => screen.stage == printed)
    .sorted_by(screen => screen.moved_at() else panic("a printed screen has moved"))

  var entries = List<QueueEntry>()
  for status in ["washable", "drying", "held"] {
    for screen in oldest_first.filter(screen => @status(screen) == status) {
      entries.push(QueueEntry {
        screen_id: screen.id,
        design_id: screen.design,
        status,
        ready_at: @ready_at(screen),
        held_by: @holders(screen),
      })
    }
  }

  entries
}

// ## Acting on both

fn Model.try_move(edit self, id: Int, to: Int, design: Int) {
  reply = if to == exposed {
    expose(admin(), id, design)
  } else {
    move(admin(), id, stage_names[to])
  }

  if @refusal(@screens[id - 1], to) is some(refused) {
    expect reply.status() == 409 and json.decode<Refused>(reply.body) == refused
    return
  }

  // The model takes a move's exact time from the reply, and works out every other time from that.
  expect reply.status() == 200 and reply.is_time_near("moved_at", 0s)
  edit screen = @screens[id - 1]
  if to == exposed { screen.design = design }
  screen.history.push(Change {
    from_stage: stage_names[screen.stage],
    to_stage: stage_names[to],
    design_id: screen.design,
    moved_at: json.decode<Moment>(reply.json_at("moved_at")),
  })

  if to == clean { screen.design = none }
  screen.stage = to
  screen.minutes_in_stage = 0
  expect json.decode<ShownScreen>(reply.body) == @shown(@screens[id - 1])
}

fn Model.act(edit self, action: Action) {
  match action {
    :advance(id, design) => @try_move(id, (@screens[id - 1].stage + 1) % 4, design)
    :move_to(id, stage, design) => @try_move(id, stage, design)
    :enter(design, is_marked) => {
      customer = "Club {@orders.size}"
      reply = if is_marked { reorder(customer, design) } else { order(customer, design) }
      is_reorder = is_marked or @orders.any(it => it.design == design)
      hold = Hold { order_id: reply.int_at("id"), customer }
      @orders.push(ModelOrder { hold, design, is_reorder })
    }
    :close_oldest(is_canceled) => if @orders.find_where(it => it.is_pending) is some(at) {
      verb = if is_canceled { "cancel" } else { "fulfill" }
      expect admin().post("/orders/{@orders[at].hold.order_id}/{verb}", "").status() == 200
      @orders[at].is_pending = false
    }
    :set_time(stage, minutes) => {
      set_drying(stage_names[stage], 1m * minutes)
      @drying[stage] = minutes
    }
    :pass(minutes) => {
      move_clock(1m * minutes)
      for edit screen in @screens { screen.minutes_in_stage += minutes }
    }
    :restart => {
      kill()
      start([])
    }
  }
}

fn Model.compare(self) {
  expect read_queue() == @queue()
  expect json.decode<List<ShownScreen>>(admin().get("/screens").json_at("items"))
    == @screens.map(screen => @shown(screen))
  for screen in @screens {
    history = admin().get("/screens/{screen.id}/history")
    expect json.decode<List<Change>>(history.json_at("items")) == screen.history
  }
}

// Screens 3, 2 and 1 were printed in that order, a minute apart, so the queue's order isn't their
// ids'. Screen 1 is still drying, and so is screen 4, which is coated.
fn set_up_shop() -> Model {
  skip_drying()
  _ = (given_design("Fun Run"), given_design("Chess Club"))
  var model = Model {
    screens: List.filled_by(4, at => ModelScreen { id: given_screen("A{at + 1}") }),
    drying: [0, 0, 0, 0],
  }

  for (id, design) in [(3, 1), (2, 2), (1, 2)] {
    model.act(:pass(1))
    for _ in 0..3 { model.act(:advance(id, design)) }
  }

  model.act(:advance(4, 1))
  for stage in [coated, printed] { model.act(:set_time(stage, 1)) }
  model
}

fn check_against_model(actions: [Action]) {
  with_server(() => {
    began = Clock.monotonic()
    var model = set_up_shop()
    for action in actions {
      model.act(action)
      model.compare()
    }

    expect Clock.monotonic() - began < 1m  // Or the model would have to count that time too.
  })
}

test "the server agrees with a plain model of the shop" (actions: Actions) {
  set_time_limit(120s)
  check_against_model(actions)
}

// A quick run tries few sequences, so this one is sure to meet each status and each refusal.
test "the server agrees with the model on a day that has everything" {
  check_against_model([
    :enter(1, true),  // The queue now has one screen of each status.
    :advance(1, 1),
    :advance(3, 1),
    :move_to(3, coated, 1),
    :enter(2, false),
    :enter(2, false),  // Screen 1 is both drying and held.
    :enter(2, true),
    :advance(1, 1),
    :move_to(1, exposed, 1),
    :close_oldest(false),
    :set_time(printed, 3),
    :pass(1),
    :advance(4, 2),
    :move_to(4, clean, 2),  // A reorder doesn't hold a screen that's only exposed.
    :advance(4, 2),
    :advance(3, 1),
    :restart,
    :close_oldest(true),
    :close_oldest(true),
    :close_oldest(false),
    :pass(2),
    :advance(1, 1),
  ])
}
