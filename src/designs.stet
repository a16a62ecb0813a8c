// The designs that are exposed on screens, and that customers order.
import error
import json { Json }
import sql { Row }
import server/db { Page, Tx }
import server/http { Created, SignedIn }
import server/row_ids { Id }
import ./access { Bearer, Designs, Manager }
import ./colors { Colors }
import ./names { Name }
import ./routes { Paging }

pub fn add_routes(edit router: http.Router<Bearer>) {
  routes.read(edit router, "GET /designs", list_designs)
  routes.change(edit router, "POST /designs", add_design)
  routes.change(edit router, "PUT /designs/:id/colors", set_colors)
}

pub data Design is Json, Row { id: Id<Designs>, name: Text, colors: List<Text> }

pub fn rows() -> sql.Rows<Design> {
  """
    select design.id, design.name, array(
      select design_color.name from {access.design_colors()}
      where design_color.design_id = design.id order by design_color.position) as colors
    from {access.designs()}
    """
}

fn list_designs(_: SignedIn<Bearer>, paging: Paging) -> Page<Design> {
  db.page<Design>(rows(), "id", paging.page())
}

data NewDesign is Json { name: Name, colors: Colors = [] }

// If a design could be entered twice, a reorder for one copy wouldn't hold the other's screens.
fn add_design(manager: Manager, edit tx: Tx, new: NewDesign) -> Created<Design> {
  claim before db.Db.write() { names.is_taken(_, _, new.name) returned false }

  taken = error.conflict("A design already has that name.", code: "name_taken")
  if names.is_taken(edit tx, names.of_designs(), new.name) { fail taken }

  // The key goes in twice. `match_key` is for searches, and the unique `name_key` stops a twin
  // that's being entered at the same time. `names.Stored` says why one column can't do both.
  key = names.key(new.name)
  id = tx.execute_one<Id<Designs>>("""
    insert into {access.designs_for_manager(manager)} (name, name_key, match_key)
    values ({new.name}, {key}, {key})
    on conflict (name_key) do nothing returning id
    """)
    else fail taken

  colors.save(edit tx, manager, id.value, new.colors)
  Created(Design { id, name: new.name, colors: new.colors })
}

data NewColors is Json { colors: Colors }

fn set_colors(manager: Manager, edit tx: Tx, id: Int, new: NewColors) -> Design {
  colors.replace_all(edit tx, manager, id, new.colors)
  error.found(tx.find<Design>(rows(), id))
}
