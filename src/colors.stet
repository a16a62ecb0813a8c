// A design's ink colors. It needs one screen for each.
import error
import server/db { Tx }
import server/row
import ./access { Manager }
import ./names { Name }

// In printing order.
pub type Colors = List<Name>
  where it.size <= 12 and not has_twins(it), "must have up to 12 names, and no two that match"

fn has_twins(colors: [Name]) -> Bool {
  Set.of(colors.map(color => names.key(color))).size < colors.size
}

// Returns the color that matches `name`, in its own spelling.
fn matching(colors: [Text], name: Str) -> Text? {
  wanted = names.key(name)
  colors.first_where(color => names.key(color) == wanted)
}

spec fn is_one_of(color: Text?, colors: [Text]) -> Bool {
  if color is some(name) { colors.has(name) } else { colors.is_empty() }
}

// Returns the color for a screen whose design has `colors`, given the one that was sent. It's none
// only if the design has none.
pub fn choose(colors: [Text], sent: Name?) -> Text? {
  claim succeeds == match sent {
    some(name) => colors.any(color => names.key(color) == names.key(name))
    none => colors.is_empty()
  }

  claim if succeeds { is_one_of(result, colors) }
  claim if succeeds and result is some(color) {
    sent is some(name) and names.key(color) == names.key(name)
  }

  name = sent else {
    error.check(colors.is_empty(), "The design has colors, so send one of them as color.")
    return none
  }

  error.check_field("color", matching(colors, name), "isn't one of the design's colors")
}

// Returns the colors that are wanted, with any that's already stored in its stored spelling.
fn respell(wanted: Colors, stored: [Text]) -> List<Text> {
  wanted.map(name => matching(stored, name) else name)
}

pub fn list(edit tx: Tx, design_id: Int) -> List<Text> {
  tx.all<Text>(
    "select name from {access.design_colors()} where design_id = {design_id} order by position"
  )
}

// Like `choose`, and keeps the design's colors from changing until the commit.
pub fn lock_and_choose(edit tx: Tx, design_id: Int, sent: Name?) -> Text? {
  claim before list(_, _) { access.lock_design(_, design_id) returned some(_) }
  claim if succeeds {
    any list(_, listed_id) returned found { listed_id == design_id and is_one_of(result, found) }
  }

  _ = row.required(access.lock_design(edit tx, design_id))
  choose(list(edit tx, design_id), sent)
}

// Fails with 404 if there's no such design.
pub fn replace_all(edit tx: Tx, manager: Manager, design_id: Int, wanted: Colors) {
  // Nothing is written until the colors that go were found to be unused, under the design's lock.
  claim before is_any_in_use(_, _, _) { access.lock_design(_, design_id) returned some(_) }
  claim before db.Db.write() { is_any_in_use(_, design_id, _) returned false }

  _ = error.found(access.lock_design(edit tx, design_id))
  stored = list(edit tx, design_id)
  kept = respell(wanted, stored)
  dropped = stored.filter(color => not kept.has(color))
  if is_any_in_use(edit tx, design_id, dropped) {
    fail error.conflict("A screen has a color that was left out.", code: "color_in_use")
  }

  tx.execute("""
    delete from {access.design_colors_for_manager(manager)}
    where design_id = {design_id} and name = any({dropped})
    """)
  save(edit tx, manager, design_id, kept)
}

fn is_any_in_use(edit tx: Tx, design_id: Int, colors: [Text]) -> Bool {
  tx.one<Int>("""
    select id from {access.screens()} where design_id = {design_id} and color = any({colors}) limit 1
    """)
    is not none
}

// Adds the colors that the design lacks, and puts them all in this order.
pub fn save(edit tx: Tx, manager: Manager, design_id: Int, colors: [Text]) {
  for position, name in colors {
    tx.execute("""
      insert into {access.design_colors_for_manager(manager)} (design_id, name, position)
      values ({design_id}, {name}, {position})
      on conflict (design_id, name) do update set position = excluded.position
      """)
  }
}
