stet 55 sha384:26ddffcae810c9e652173bd82c143449b901fbec22662ef3d37be99e9c436ea6b13803723d2f2c6d0cbd96cded67af8a

// All that this program may access. If its code needs more, stet check says what to add.
limits src/main.stet
  may listen on ($HOST or 127.0.0.1):($PORT or 8080)
  may connect to $DATABASE_URL

  // One file says which rows a statement can reach. Plain SQL can reach any (stet doc POSTGRES).
  only src/access may use server/tables
  only src/stage_changes may use src/access.screens_to_move, src/access.own_stage_changes
  only src/moves, src/reclaims may use src/stage_changes.stet
  only src/stencils may use src/access.screens_to_mark
  only src/names may use src/access.designs_without_keys, src/access.screens_without_keys
  nobody may use db.unchecked

  // A route that's added in another way would ignore what its handler doesn't read.
  only src/routes may use verbs.Verbs.read, verbs.Verbs.query, verbs.Verbs.change
  only src/routes may use http.Request.any_sent
