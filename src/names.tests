import json
import sim
import sql
import tasks
import unicode
import server/scenarios { Reply, TestClient }
import server/test_db
import ./races { while_stalled }
import ./shop { admin, given_design, given_screen, hire, order, with_server, with_upgraded_server }

with scenarios

// Designs' names and screens' labels follow one rule.
table Kind | path: Str  | field: Str | code: Str {
  design   | "/designs" | "name"     | "name_taken"
  screen   | "/screens" | "label"    | "label_taken"
}

fn Kind.add(self, name: Str, by: TestClient = admin()) -> Reply {
  by.post(@path, json.object().put(@field, name).finish())
}

fn Kind.is_taken(self, reply: Reply) -> Bool {
  reply.status() == 409 and reply.text_at("code") == @code
}

fn Kind.refuses(self, name: Str) -> Bool { @is_taken(@add(name)) }

fn Kind.listed(self) -> List<Text> {
  page = admin().get(@path)
  List.filled_by(page.int_at("items.size"), i => page.text_at("items.{i}.{@field}"))
}

// What the releases before `match_key` wrote. Their key ignored only case and the spaces at either
// end.
fn Kind.old_insert(self, name: Str) -> Sql {
  match self {
    :design => "insert into design (name, name_key) values ({name}, {unicode.name_key(name)})"
    :screen => "insert into screen (label, label_key) values ({name}, {unicode.name_key(name)})"
  }
}

test "a design can't be entered again with other spaces or invisible characters" {
  with_server(() => {
    _ = given_design("Fun Run")
    twins: [Str; 7] = [
      "Fun  Run",
      "fun\u{a0}run",
      "Fun\tRun",
      "Fun Run\u{200b}",
      "\u{feff}Fun Run",
      "Fu\u{ad}n Run",
      "Fun \u{200b} Run",
    ]
    for twin in twins { expect Kind.design.refuses(twin) }
    expect Kind.design.listed() == ["Fun Run"]
  })
}

test "a space counts and an invisible character doesn't, and a name is shown as it was typed" {
  with_server(() => {
    _ = given_design("Fun Run")
    expect Kind.design.add("FunRun").status() == 201
    expect Kind.design.refuses("Fun\u{200b}Run")
    added = Kind.design.add(" Spring  Fair")
    expect added.status() == 201 and added.text_at("name") == " Spring  Fair"
    expect Kind.design.listed() == ["Fun Run", "FunRun", " Spring  Fair"]
  })
}

test "a screen's label can't be entered again with other spaces" {
  with_server(() => {
    _ = given_screen("A 1")
    expect Kind.screen.refuses("a  1") and Kind.screen.refuses("A\u{a0}1")
    expect Kind.screen.add("A1").status() == 201
  })
}

// Sends `name` in each field that takes one, and returns those fields with their replies.
fn send_everywhere(name: Str, design: Int) -> List<(Text, Reply)> {
  account = json.object().put("name", name).put("role", "worker").finish()
  [
    ("name", Kind.design.add(name)),
    ("label", Kind.screen.add(name)),
    ("name", admin().post("/accounts", account)),
    ("customer", order(name, design)),
  ]
}

test "a name with nothing but spaces and invisible characters is blank" {
  with_server(() => {
    design = given_design("Fun Run")
    for (field, reply) in send_everywhere(each("\u{200b}", " \u{ad}\u{a0}"), design) {
      expect reply.status() == 400 and reply.text_at("field") == field
    }
  })
}

test "the limit of 200 characters counts those that are invisible" {
  with_server(() => {
    design = given_design("Fun Run")
    longest = "A" + "\u{200b}".repeat(199)
    for (field, reply) in send_everywhere("{longest}\u{200b}", design) {
      expect reply.status() == 400 and reply.text_at("field") == field
    }

    for (field, reply) in send_everywhere(longest, design) {
      expect reply.status() == 201 and reply.text_at(field) == longest
    }
  })
}

const old_names: [Str; 4] = ["Fun Run", "Fun  Run", "Spring\u{a0}Fair", "\u{200b}"]

test "twins and blank names that were stored earlier keep working, and can't be matched" {
  first_orders: Sql = """
    insert into customer_order (customer, design_id, is_reorder)
    select name, id, false from design order by id
    """
  rows = Kind.all.flat_map(kind => old_names.map(name => kind.old_insert(name))) + [first_orders]

  with_upgraded_server(rows, () => {
    for kind in Kind.all {
      expect kind.refuses("Spring Fair") and kind.refuses("Fun   Run")
      expect kind.listed() == old_names.map(name => "{name}")
    }

    orders = admin().get("/orders")
    expect orders.int_at("items.size") == 4
    for i, name in old_names {
      expect orders.text_at("items.{i}.customer") == name
      expect orders.int_at("items.{i}.design_id") == i + 1

      entered = order("Harriers", i + 1)
      expect entered.status() == 201 and entered.json_at("is_reorder") == "true"
      expect admin().get("/orders?design_id={i + 1}").int_at("items.size") == 2
      expect shop.move(admin(), i + 1, "coated").text_at("label") == name
    }
  })
}

test "a name can't match one that a copy from before match keys has stored since the upgrade" {
  kind = each(Kind.all)
  with_server(() => {
    with db.Pool = db.new_pool(), db.Db = test_db.of_scene() {
      _ = db.execute(db.unchecked(kind.old_insert("Spring\u{a0}Fair")))
    }

    expect kind.refuses("Spring Fair")
    expect kind.add("Spring").status() == 201
  })
}

test "startup gives every stored name its key, however many there are" {
  set_time_limit(120s)
  many: List<Sql> = [
    "insert into design (name, name_key) select 'A  ' || n, 'a  ' || n from generate_series(1, 1001) n",
    "insert into screen (label, label_key) select name, name_key from design",
  ]

  with_upgraded_server(many, () => {
    expect test_db.rows("select id from design where match_key is distinct from 'a ' || id")
      .is_empty()
    expect test_db.rows("select id from screen where match_key is distinct from 'a ' || id")
      .is_empty()
    for kind in Kind.all { expect kind.refuses("a 1001") }
  })
}

// Both are stalled after anything that they read, and before they write.
test "of two managers who enter twins at once, one is refused" {
  kind = each(Kind.all)
  with_server(() => {
    (meg, max) = (hire("meg", "manager"), hire("max", "manager"))
    (first, second) = while_stalled(
      "lock table design, screen in share mode",
      () => tasks.all(() => kind.add("Fun Run", meg), () => kind.add("Fun  Run", max)),
    )

    (added, refused) = if first.status() == 201 { (first, second) } else { (second, first) }
    expect added.status() == 201 and kind.is_taken(refused)
    expect kind.listed().size == 1
  })
}

// ## Any spelling
// A name is drawn as pieces, so the test knows how it reads without using the unicode library.

// Unicode's White_Space and Default_Ignorable_Code_Point, as the first and last of each range.
const spaces: [(u32, u32); 10] = [
  (0x9, 0xd),
  (0x20, 0x20),
  (0x85, 0x85),
  (0xa0, 0xa0),
  (0x1680, 0x1680),
  (0x2000, 0x200a),
  (0x2028, 0x2029),
  (0x202f, 0x202f),
  (0x205f, 0x205f),
  (0x3000, 0x3000),
]

const invisibles: [(u32, u32); 17] = [
  (0xad, 0xad),
  (0x34f, 0x34f),
  (0x61c, 0x61c),
  (0x115f, 0x1160),
  (0x17b4, 0x17b5),
  (0x180b, 0x180f),
  (0x200b, 0x200f),
  (0x202a, 0x202e),
  (0x2060, 0x206f),
  (0x3164, 0x3164),
  (0xfe00, 0xfe0f),
  (0xfeff, 0xfeff),
  (0xffa0, 0xffa0),
  (0xfff0, 0xfff8),
  (0x1bca0, 0x1bca3),
  (0x1d173, 0x1d17a),
  (0xe0000, 0xe0fff),
]

test "inside a name, a character is left out or counts as a space only if Unicode says so" {
  set_time_limit(120s)
  for code in u32(0)..=0x10ffff {
    char = Char.of(code) else continue
    found = key("1{char}2")
    expect (found == "12") == invisibles.any(((first, last)) => first <= code <= last)
    expect (found == "1 2") == spaces.any(((first, last)) => first <= code <= last)
  }
}

fn draw_char(ranges: [(u32, u32)]) -> Text {
  (first, last) = ranges[Sim.below(ranges.size)]
  char = Char.of(first + u32(Sim.below(last - first + 1))) else panic("no range has a surrogate")
  "{char}"
}

// There are few letters, so that names often match.
const plain_letters: [Str; 2] = ["e", "E"]
const accented_letters: [Str; 4] = ["é", "É", "e\u{301}", "E\u{200d}\u{301}"]

data Spelling { typed: Text, words: List<Text> }

fn draw_spelling() -> Spelling {
  var typed = "", reads = ""
  for _ in 0..Sim.below(7) {
    (piece, seen): (Text, Str) = match Sim.below(6) {
      0 => (plain_letters[Sim.below(plain_letters.size)], "e")
      1 => (accented_letters[Sim.below(accented_letters.size)], "é")
      2 | 3 => (draw_char(spaces), " ")
      else => (draw_char(invisibles), "")
    }

    typed.add(piece)
    reads.add(seen)
  }

  Spelling { typed, words: reads.words().map(word => "{word}") }
}

test "a name is added exactly when it has words, and no stored name has the same" (kind: Kind) {
  set_time_limit(120s)
  var stored = List<Spelling>()
  for _ in 0..8 {
    old = draw_spelling()
    key = unicode.name_key(old.typed)
    if key != "" and stored.all(other => unicode.name_key(other.typed) != key) { stored.push(old) }
  }

  entered = List.filled_by(30, _ => draw_spelling())
  with_upgraded_server(stored.map(old => kind.old_insert(old.typed)), () => {
    var expected = copy stored
    for new in entered {
      reply = kind.add(new.typed)
      if new.words.is_empty() {
        expect reply.status() == 400 and reply.text_at("field") == kind.field
      } else if expected.any(other => other.words == new.words) {
        expect kind.is_taken(reply)
      } else {
        expect reply.status() == 201
        expected.push(new)
      }
    }

    expect kind.listed() == expected.map(name => name.typed)
  })
}
