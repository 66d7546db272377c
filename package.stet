stet 55 sha384:26ddffcae810c9e652173bd82c143449b901fbec22662ef3d37be99e9c436ea6b13803723d2f2c6d0cbd96cded67af8a

// All that this program may access. If its code needs more, stet check says what to add.
limits src/main.stet
  may listen on ($HOST or 127.0.0.1):($PORT or 8080)
  may connect to $DATABASE_URL

  // One file says which rows a statement can reach.
  only src/access may use server/tables
  only src/dispatch may use src/access.tickets_to_move, src/locked_team.LockedTeam.update
  only src/dispatch may use src/access.agents_to_serve, src/access.assignments_to_count
  only src/history may use src/access.events_to_record
  only src/locked_team may use src/access.teams_to_lock

  // Each of these limits how many connections wait for one team.
  only src/team_routes, src/dispatch may use src/locked_team.wait_for_lock

  // db_group.key counts as unchecked, since it can name any team's rows.
  only src/locked_team may use db.unchecked
