// A design's ink colors. It needs one screen for each.
import server/db { Tx }
import ./access { Manager }
import ./names { Name }

// In printing order.
pub type Colors = List<Name>
  where it.size <= 12 and not has_twins(it), "must have up to 12 names, and no two that match"

fn has_twins(colors: [Name]) -> Bool {
  Set.of(colors.map(color => names.key(color))).size < colors.size
}

pub fn save(edit tx: Tx, manager: Manager, design_id: Int, colors: [Text]) {
  for position, name in colors {
    tx.execute("""
      insert into {access.design_colors_for_manager(manager)} (design_id, name, position)
      values ({design_id}, {name}, {position})
      """)
  }
}
