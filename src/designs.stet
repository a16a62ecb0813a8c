// The designs that are exposed on screens, and that customers order.
import error
import json { Json }
import sql { Row }
import server/db { Page, Tx }
import server/http { Created, SignedIn }
import server/row_ids { Id }
import server/verbs { Verbs }
import ./access { Bearer, Designs, Manager }
import ./inputs { Paging }
import ./names { Name }

pub fn add_routes(edit router: http.Router<Bearer>) {
  router.read("GET /designs", list_designs)
  router.change("POST /designs", add_design)
}

data Design is Json, Row { id: Id<Designs>, name: Text }

fn list_designs(_: SignedIn<Bearer>, paging: Paging) -> Page<Design> {
  db.page<Design>(access.designs(), "id", paging.page())
}

data NewDesign is Json { name: Name }

// If a design could be entered twice, a reorder for one copy wouldn't hold the other's screens.
fn add_design(manager: Manager, edit tx: Tx, new: NewDesign) -> Created<Design> {
  claim before db.Db.write() { names.is_taken(_, _, new.name) returned false }

  taken = error.conflict("A design already has that name.", code: "name_taken")
  if names.is_taken(edit tx, names.of_designs(), new.name) { fail taken }

  key = names.key(new.name)
  added = tx.execute_one<Design>("""
    insert into {access.designs_for_manager(manager)} (name, name_key, match_key)
    values ({new.name}, {key}, {key})
    on conflict (name_key) do nothing returning *
    """)
  Created(added else fail taken)
}
