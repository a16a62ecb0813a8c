// Runs generated actions on both the server and a plain model of the shop, and compares them after
// each. The model is written from SPEC.md, README.md and NOTES.md, and calls none of the server's
// code.
import json { Json }
import server/scenarios { Reply, kill, move_clock, start }
import ./shop {
  admin, column, given_design, given_screen, order, reorder, set_color, set_colors, set_drying,
  set_spoiled, skip_drying, time_at, with_server,
}

with scenarios

// ## What the server sends

data Hold is Json { order_id: Int, customer: Text }

data Refused is Json {
  code: Text,
  stage: Text,
  next_stage: Text,
  ready_at: Moment?,
  held_by: List<Hold>?,
}

data ShownScreen is Json {
  id: Int,
  stage: Text,
  design_id: Int?,
  color: Text?,
  spoiled: Bool,
  moved_at: Moment?,
  ready_at: Moment?,
}

data LeftScreen is Json { screen_id: Int, code: Text, stage: Text, ready_at: Moment? }

data Reclaimed is Json {
  reclaimed: List<ShownScreen>,
  refused: List<LeftScreen> = [],
  held_by: List<Hold> = [],
}

data Change is Json {
  from_stage: Text,
  to_stage: Text,
  design_id: Int?,
  color: Text?,
  moved_at: Moment,
}

data QueueEntry is Json {
  screen_id: Int,
  design_id: Int?,
  color: Text?,
  spoiled: Bool,
  status: Text,
  ready_at: Moment?,
  held_by: List<Hold>,
}

data Need is Json { color: Text?, screen_id: Int?, label: Text?, ready_at: Moment? }

data PressEntry is Json {
  order_id: Int,
  design_id: Int,
  status: Text,
  ready_at: Moment?,
  screens: List<Need>,
}

data PageEnd is Json { next: Text? }

// The pages are small, so that the order has to hold from one to the next.
fn read_list<T: Json + Owned>(path: Str, filter: Str = "") -> List<T> {
  var entries = List<T>(), after = ""
  loop {
    page = admin().get("{path}?limit=2&after={after}{filter}")
    entries.append(json.decode<List<T>>(page.json_at("items")))
    after = json.decode<PageEnd>(page.body).next else return entries
  }
}

// ## The model

const stage_names: [Str; 4] = ["clean", "coated", "exposed", "printed"]
const clean = 0
const coated = 1
const exposed = 2
const printed = 3

type StageNumber = Int where 0 <= it <= 3
type ScreenId = Int where 1 <= it <= 4
type DesignId = Int where 1 <= it <= 2

// Each of the three colors can be typed in two ways.
const spellings: [Str; 6] = ["Red", "Sky Blue", "Gold", " RED", "sky  blue", "gold\u{200b}"]
type Spelling = Int where 0 <= it <= 5
type Spellings = List<Spelling> where it.size <= 3

fn is_same_color(a: Int, b: Int) -> Bool { a % 3 == b % 3 }

fn spelled(color: Int?) -> Text? { "{spellings[try color]}" }

// The calls themselves take far less than a minute in all, so the model counts only whole ones.
type Minutes = Int where 0 <= it <= 3

type Action =
  | advance(screen: ScreenId, design: DesignId)
  | move_to(screen: ScreenId, stage: StageNumber, design: DesignId)
  | expose_as(screen: ScreenId, design: DesignId, color: Spelling?)
  | wash(screen: ScreenId, design: DesignId)
  | reclaim(design: DesignId)
  | recolor(screen: ScreenId, color: Spelling)
  | mark(screen: ScreenId, spoiled: Bool)
  | list_colors(design: DesignId, colors: Spellings)
  | enter(design: DesignId, is_reorder: Bool)
  | close_oldest(is_canceled: Bool)
  | set_time(stage: StageNumber, minutes: Minutes)
  | pass(minutes: Minutes)
  | restart

type Actions = List<Action> where it.size <= 16

data ModelScreen {
  id: Int,
  stage: Int = clean,
  design: Int? = none,
  color: Int? = none,
  spoiled: Bool = false,
  minutes_in_stage: Int = 0,
  history: List<Change> = [],
}

data ModelOrder { hold: Hold, design: Int, is_reorder: Bool, is_pending: Bool = true }

data Model {
  screens: List<ModelScreen>,
  orders: List<ModelOrder> = [],
  drying: List<Int>,
  colors: List<List<Int>> = [[], []],
}

fn ModelScreen.moved_at(self) -> Moment? { @history.last()?.moved_at }

fn Model.holders(self, screen: ModelScreen) -> List<Hold> {
  if screen.stage != printed { return [] }
  @orders
    .filter(it => it.design == screen.design and it.is_reorder and it.is_pending)
    .map(it => it.hold)
}

fn Model.ready_at(self, screen: ModelScreen) -> Moment? {
  if screen.minutes_in_stage >= @drying[screen.stage] { return none }
  (try screen.moved_at()) + 1m * @drying[screen.stage]
}

// `meant` is the design that a move to clean names, if any.
fn Model.refusal(self, screen: ModelScreen, to: Int, meant: Int? = none) -> Refused? {
  (next, ready_at, holders) = ((screen.stage + 1) % 4, @ready_at(screen), @holders(screen))
  code = if to != next {
    "wrong_stage"
  } else if ready_at is not none {
    "still_drying"
  } else if not holders.is_empty() {
    "held"
  } else if meant is not none and meant != screen.design {
    "wrong_design"
  } else {
    return none
  }

  Refused {
    code,
    stage: stage_names[screen.stage],
    next_stage: stage_names[next],
    ready_at: if to == next { ready_at } else { none },
    held_by: if holders.is_empty() { none } else { holders },
  }
}

fn Model.shown(self, screen: ModelScreen) -> ShownScreen {
  ShownScreen {
    id: screen.id,
    stage: stage_names[screen.stage],
    design_id: screen.design,
    color: spelled(screen.color),
    spoiled: screen.spoiled,
    moved_at: screen.moved_at(),
    ready_at: @ready_at(screen),
  }
}

fn Model.status(self, screen: ModelScreen) -> Text {
  if @refusal(screen, clean) is none { return "washable" }
  if @holders(screen).is_empty() { "drying" } else { "held" }
}

fn Model.queue(self) -> List<QueueEntry> {
  oldest_first = @screens
    .filter(screen => screen.stage == printed)
    .sorted_by(screen => screen.moved_at() else panic("a printed screen has moved"))

  var entries = List<QueueEntry>()
  for status in ["washable", "drying", "held"] {
    for screen in oldest_first.filter(screen => @status(screen) == status) {
      entries.push(QueueEntry {
        screen_id: screen.id,
        design_id: screen.design,
        color: spelled(screen.color),
        spoiled: screen.spoiled,
        status,
        ready_at: @ready_at(screen),
        held_by: @holders(screen),
      })
    }
  }

  entries
}

fn Model.stored_color(self, design: Int, typed: Int) -> Int? {
  @colors[design - 1].first_where(color => is_same_color(color, typed))
}

fn Model.need(self, design: Int, color: Int?) -> Need {
  var need = Need { color: spelled(color), screen_id: none, label: none, ready_at: none }
  for screen in @screens {
    if screen.design != design or screen.color != color or screen.spoiled { continue }
    ready_at = if screen.stage == printed { none } else { @ready_at(screen) }
    found = Need { color: spelled(color), screen_id: screen.id, label: "A{screen.id}", ready_at }
    at = ready_at else return found
    if need.ready_at is some(earliest) and earliest <= at { continue }
    need = found
  }

  need
}

fn Model.press_entry(self, pending: ModelOrder) -> PressEntry {
  var screens = @colors[pending.design - 1].map(color => @need(pending.design, color))
  if screens.is_empty() { screens.push(@need(pending.design, none)) }

  var status = "ready"
  if screens.any(need => need.ready_at is not none) { status = "drying" }
  if screens.any(need => need.screen_id is none) { status = "missing" }
  latest = screens.filter_map(need => need.ready_at).sorted().last()
  PressEntry {
    order_id: pending.hold.order_id,
    design_id: pending.design,
    status,
    ready_at: if status == "drying" { latest } else { none },
    screens,
  }
}

// ## Acting on both

// An exposure is as the design's first color that's missing a screen, or else as its last.
fn Model.try_move(edit self, id: Int, to: Int, design: Int) {
  colors = @colors[design - 1]
  color = colors.first_where(it => @need(design, it).screen_id is none) else colors.last()
  @try_move_as(id, to, design, if to == exposed { color } else { none })
}

fn Model.try_move_as(edit self, id: Int, to: Int, design: Int, typed: Int?) {
  reply = if to == exposed {
    shop.expose(admin(), id, design, typed.map(it => spellings[it]))
  } else {
    shop.move(admin(), id, stage_names[to])
  }

  color = if typed is some(it) { @stored_color(design, it) } else { none }
  needs_color = typed is not none or (to == exposed and not @colors[design - 1].is_empty())
  if needs_color and color is none {
    expect reply.status() == 400
    return
  }

  @follow_move(reply, @refusal(@screens[id - 1], to), id, to, design, color)
}

fn Model.try_wash(edit self, id: Int, design: Int) {
  refusal = @refusal(@screens[id - 1], clean, design)
  @follow_move(shop.wash(admin(), id, design), refusal, id, clean, design, none)
}

fn Model.follow_move(
  edit self,
  reply: Reply,
  refusal: Refused?,
  id: Int,
  to: Int,
  design: Int,
  color: Int?,
) {
  if refusal is some(refused) {
    expect reply.status() == 409 and json.decode<Refused>(reply.body) == refused
    return
  }

  expect reply.status() == 200
  @make_move(id, to, design, color, time_of_move(reply, "moved_at"))
  expect json.decode<ShownScreen>(reply.body) == @shown(@screens[id - 1])
}

// The model takes a move's exact time from the reply, and works out every other time from that.
fn time_of_move(reply: Reply, path: Str) -> Moment {
  expect reply.is_time_near(path, 0s)
  time_at(reply, path)
}

fn Model.make_move(edit self, id: Int, to: Int, design: Int, color: Int?, moved_at: Moment) {
  edit screen = @screens[id - 1]
  if to == exposed {
    screen.design = design
    screen.color = color
  }

  screen.history.push(Change {
    from_stage: stage_names[screen.stage],
    to_stage: stage_names[to],
    design_id: screen.design,
    color: spelled(screen.color),
    moved_at,
  })

  if to == clean {
    screen.design = none
    screen.color = none
    screen.spoiled = false
  }

  screen.stage = to
  screen.minutes_in_stage = 0
}

fn Model.try_reclaim(edit self, design: Int) {
  reply = shop.reclaim(admin(), design)
  expect reply.status() == 200

  var expected = Reclaimed { reclaimed: [] }
  for screen in @screens.filter(screen => screen.design == design) {
    if @refusal(screen, clean) is some(why) {
      expected.refused.push(LeftScreen {
        screen_id: screen.id,
        code: why.code,
        stage: why.stage,
        ready_at: why.ready_at,
      })

      if why.held_by is some(holders) { expected.held_by = holders }
    } else {
      moved_at = time_of_move(reply, "reclaimed.{expected.reclaimed.size}.moved_at")
      @make_move(screen.id, clean, design, none, moved_at)
      expected.reclaimed.push(@shown(@screens[screen.id - 1]))
    }
  }

  expect json.decode<Reclaimed>(reply.body) == expected
}

fn is_conflict(reply: Reply, code: Str) -> Bool {
  reply.status() == 409 and reply.text_at("code") == code
}

fn Model.try_recolor(edit self, id: Int, typed: Int) {
  reply = set_color(id, spellings[typed])
  design = @screens[id - 1].design else {
    expect is_conflict(reply, "no_stencil")
    return
  }

  color = @stored_color(design, typed) else {
    expect reply.status() == 400
    return
  }

  @screens[id - 1].color = color
  expect json.decode<ShownScreen>(reply.body) == @shown(@screens[id - 1])
}

fn Model.try_mark(edit self, id: Int, spoiled: Bool) {
  reply = set_spoiled(id, spoiled)
  if @screens[id - 1].stage < exposed {
    expect is_conflict(reply, "no_stencil")
    return
  }

  @screens[id - 1].spoiled = spoiled
  expect json.decode<ShownScreen>(reply.body) == @shown(@screens[id - 1])
}

fn Model.try_colors(edit self, design: Int, typed: [Spelling]) {
  reply = set_colors(design, typed.map(it => spellings[it]))
  in_use = @screens.filter(screen => screen.design == design).filter_map(screen => screen.color)
  if typed.any(a => typed.count(b => is_same_color(a, b)) > 1) {
    expect reply.status() == 400
  } else if in_use.any(used => not typed.any(it => is_same_color(it, used))) {
    expect is_conflict(reply, "color_in_use")
  } else {
    expect reply.status() == 200
    @colors[design - 1] = typed.map(it => @stored_color(design, it) else it)
  }
}

fn Model.act(edit self, action: Action) {
  match action {
    :advance(id, design) => @try_move(id, (@screens[id - 1].stage + 1) % 4, design)
    :move_to(id, stage, design) => @try_move(id, stage, design)
    :expose_as(id, design, color) => @try_move_as(id, exposed, design, color)
    :wash(id, design) => @try_wash(id, design)
    :reclaim(design) => @try_reclaim(design)
    :recolor(id, color) => @try_recolor(id, color)
    :mark(id, spoiled) => @try_mark(id, spoiled)
    :list_colors(design, colors) => @try_colors(design, colors)
    :enter(design, is_marked) => {
      customer = "Club {@orders.size}"
      reply = if is_marked { reorder(customer, design) } else { order(customer, design) }
      is_reorder = is_marked or @orders.any(it => it.design == design)
      hold = Hold { order_id: reply.int_at("id"), customer }
      @orders.push(ModelOrder { hold, design, is_reorder })
    }
    :close_oldest(is_canceled) => if @orders.find_where(it => it.is_pending) is some(at) {
      verb = if is_canceled { "cancel" } else { "fulfill" }
      expect admin().post("/orders/{@orders[at].hold.order_id}/{verb}", "").status() == 200
      @orders[at].is_pending = false
    }
    :set_time(stage, minutes) => {
      set_drying(stage_names[stage], 1m * minutes)
      @drying[stage] = minutes
    }
    :pass(minutes) => {
      move_clock(1m * minutes)
      for edit screen in @screens { screen.minutes_in_stage += minutes }
    }
    :restart => {
      kill()
      start([])
    }
  }
}

fn Model.compare(self) {
  expect read_list<QueueEntry>("/reclaim-queue") == @queue()
  press_queue = @orders.filter(it => it.is_pending).map(it => @press_entry(it))
  expect read_list<PressEntry>("/press-queue") == press_queue
  for status in ["ready", "drying", "missing"] {
    expect read_list<PressEntry>("/press-queue", "&status={status}")
      == press_queue.filter(entry => entry.status == status)
  }

  expect column(admin().get("/designs"), "items", "colors")
    == @colors.map(colors => json.encode(colors.map(it => spellings[it])))
  expect json.decode<List<ShownScreen>>(admin().get("/screens").json_at("items"))
    == @screens.map(screen => @shown(screen))
  for screen in @screens {
    history = admin().get("/screens/{screen.id}/history")
    expect json.decode<List<Change>>(history.json_at("items")) == screen.history
  }
}

// Screens 3, 2 and 1 were printed in that order, a minute apart, so the queue's order isn't their
// ids'. Screen 1 is still drying, and so is screen 4, which is coated.
fn set_up_shop() -> Model {
  skip_drying()
  _ = (given_design("Fun Run"), given_design("Chess Club"))
  var model = Model {
    screens: List.filled_by(4, at => ModelScreen { id: given_screen("A{at + 1}") }),
    drying: [0, 0, 0, 0],
  }

  for (id, design) in [(3, 1), (2, 2), (1, 2)] {
    model.act(:pass(1))
    for _ in 0..3 { model.act(:advance(id, design)) }
  }

  model.act(:advance(4, 1))
  for stage in [coated, printed] { model.act(:set_time(stage, 1)) }
  model
}

fn check_against_model(actions: [Action]) {
  with_server(() => {
    began = Clock.monotonic()
    var model = set_up_shop()
    for action in actions {
      model.act(action)
      model.compare()
    }

    expect Clock.monotonic() - began < 1m  // Or the model would have to count that time too.
  })
}

test "the server agrees with a plain model of the shop" (actions: Actions) {
  set_time_limit(120s)
  check_against_model(actions)
}

// Both designs have an order. The second has two colors and a screen for each, one of them drying.
const colored_start: List<Action> = [
  :enter(1, false),
  :enter(2, false),
  :list_colors(2, [0, 1]),
  :recolor(1, 0),
  :set_time(coated, 0),
  :set_time(exposed, 2),
  :advance(4, 2),
]

test "the server agrees with the model of a shop that has colors and orders" (actions: Actions) {
  set_time_limit(120s)
  check_against_model(colored_start + actions)
}

// A quick run tries few sequences, so this one is sure to meet each status and each refusal.
test "the server agrees with the model on a day that has everything" {
  check_against_model([
    :enter(1, true),  // The queue now has one screen of each status.
    :advance(1, 1),
    :advance(3, 1),
    :move_to(3, coated, 1),
    :enter(2, false),
    :enter(2, false),  // Screen 1 is both drying and held.
    :enter(2, true),
    :advance(1, 1),
    :move_to(1, exposed, 1),
    :close_oldest(false),
    :set_time(printed, 3),
    :pass(1),
    :advance(4, 2),
    :move_to(4, clean, 2),  // A reorder doesn't hold a screen that's only exposed.
    :advance(4, 2),
    :advance(3, 1),
    :restart,
    :close_oldest(true),
    :close_oldest(true),
    :close_oldest(false),
    :pass(2),
    :advance(1, 1),
  ])
}

test "the server agrees with the model on a day of colors and spoiled screens" {
  check_against_model(
    colored_start + [
      :list_colors(2, [3, 0]),
      :list_colors(2, [3, 2]),
      :list_colors(2, [4, 2, 3]),
      :recolor(2, 5),
      :recolor(3, 0),
      :pass(1),
      :advance(3, 1),  // The first design's only screen is washed.
      :mark(3, true),
      :recolor(3, 0),
      :advance(3, 1),
      :expose_as(3, 1, 0),
      :expose_as(3, 2, none),
      :expose_as(3, 2, 4),  // Screen 4 has this color too, and will be ready first.
      :mark(4, true),
      :mark(4, false),
      :pass(1),
      :pass(1),  // Both are ready, so the lower id is named.
      :enter(2, false),
      :mark(1, true),
      :advance(1, 1),
      :close_oldest(false),
      :close_oldest(true),
      :close_oldest(true),
      :advance(1, 1),
      :list_colors(2, [5, 1]),
    ]
  )
}

test "the server agrees with the model on a day of reclaiming whole designs" {
  check_against_model(
    colored_start + [
      :enter(2, false),
      :reclaim(2),  // Screen 1 is drying, 2 is held, and 4 is only exposed.
      :reclaim(1),
      :close_oldest(false),
      :close_oldest(false),
      :close_oldest(true),
      :mark(1, true),
      :reclaim(2),  // Only screen 2 goes.
      :set_time(clean, 1),
      :pass(2),
      :advance(4, 2),
      :pass(1),
      :reclaim(2),
      :reclaim(2),
    ]
  )
}

test "the server agrees with the model on a day of moves that name their design" {
  check_against_model(
    colored_start + [
      :wash(1, 1),  // It's drying, and screen 4 is only exposed.
      :wash(4, 1),
      :wash(2, 1),
      :mark(3, true),
      :wash(3, 2),
      :enter(2, false),  // This holds screen 2, but not screen 3.
      :wash(2, 1),
      :wash(3, 2),
      :wash(3, 1),
      :wash(3, 1),
      :close_oldest(false),
      :close_oldest(false),
      :close_oldest(true),
      :pass(1),
      :wash(1, 2),
      :wash(2, 2),  // The design has colors, and this screen has none.
    ]
  )
}
