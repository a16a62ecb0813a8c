// An HTTP service that tracks a print shop's screens. Any number of copies can share the database.
// NOTES.md lists the rules that must always hold, and README.md says what's proved and what's
// tested.

import cores
import keys
import settings
import system
import server/config
import server/db { Db }
import server/http
import ./access { Bearer, Role }
import ./accounts
import ./database
import ./designs
import ./drying
import ./history
import ./moves
import ./names
import ./orders
import ./press_queue
import ./reclaim_queue
import ./reclaims
import ./screens
import ./stage_changes
import ./stencils

// No route saves a move without the checks that these two make.
claim never uses stage_changes.save_move except [moves.move_screen, reclaims.reclaim_design]

// No request writes until it holds its token, so none can save anything after that's revoked.
claim before db.Db.write() inside http.run_route, names.fill_keys {
  access.hold_token returned _ or access.designs_without_keys returned _
}

// The only other writes are startup's, which no request can set off.
claim never uses access.designs_without_keys except [names.fill_keys]
claim before names.fill_keys() { http.serve never called }

fn add_routes(edit router: http.Router<Bearer>) {
  // Every route but the health check needs a token, and the only changes that a worker may ask for
  // are a move, a design's reclaim and a mark of spoiled. This covers routes that are added later.
  claim before http.Router.adds(_, route, _) {
    route.entry is :staff
      or (route.entry is :credential
        and (not route.writes
          or route.text == "POST /screens/:id/moves"
          or route.text == "POST /designs/:id/reclaim"
          or route.text == "PUT /screens/:id/spoiled"))
      or (route.text == "GET /healthz" and not route.writes)
  }

  accounts.add_routes(edit router)
  designs.add_routes(edit router)
  drying.add_routes(edit router)
  screens.add_routes(edit router)
  moves.add_routes(edit router)
  reclaims.add_routes(edit router)
  stencils.add_routes(edit router)
  history.add_routes(edit router)
  orders.add_routes(edit router)
  reclaim_queue.add_routes(edit router)
  press_queue.add_routes(edit router)
  router.health("/healthz", () => true)
}

// HOSTS lists the names that the server answers to, and DATABASE_URL names the database.
pub fn main() {
  system.private_file_modes()
  host = settings.host("HOST") else "127.0.0.1"
  port = settings.port("PORT") else 8080
  admin_token = Keys.get("ADMIN_TOKEN") else fail config.invalid("ADMIN_TOKEN", "it isn't set")
  if not keys.has_min_size(admin_token, 16) {
    fail config.invalid("ADMIN_TOKEN", "it's under 16 bytes, so it could be guessed")
  }

  http_config = http.Config {
    max_body: 65_536,
    // A design's reclaim isn't paged, and a retry needs it all.
    max_kept_response: system.no_limit,
    staff_role: Int(Role.manager),
  }

  // Check the settings first, since a migration can't be undone.
  http_config.validate(host)

  // Moves take locks, and read what was committed while they waited. A serializable transaction
  // could instead save a move on what it had read before a manager's change was answered.
  var opened = db.open_from_settings(db.all_read_committed())
  opened.migrate<database.Migrations>()
  with Db = opened { names.fill_keys() }

  cores.each(config.core_count(port), _ => {
    with Db = opened {
      http.serve(
        host,
        port,
        http_config,
        request => access.sign_in(request, admin_token),
        http.json_errors,
        add_routes,
      )
    }
  })
}
