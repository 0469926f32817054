stet 55 sha384:26ddffcae810c9e652173bd82c143449b901fbec22662ef3d37be99e9c436ea6b13803723d2f2c6d0cbd96cded67af8a

// All that this program may access. If its code needs more, stet check says what to add.
limits src/main.stet
  may listen on ($HOST or 127.0.0.1):($PORT or 8080)
  may read $BACKUP_SENT
  // `including` lets an operator link a subfolder to another disk, which they name in MORE_DATA.
  may edit ($DATA or data) including $MORE_DATA
  // So the rules that are proved in src/state_rules.stet cover every change.
  nobody may use saved_state.Tx.skip_proof
  // So no route can demote the owner.
  only src/ownership may use members.allowed_by_app
  only src/main may use src/ownership.stet
  // An error's message is logged. The one for too_early has a puzzle's name, and no other text.
  only src/too_early may use error.any_text
  // Only the routes for accounts take a caller with no role. They can't read the tables outside
  // a write.
  only src/accounts may use http.Anyone.admit, http.SignedIn.admit
  nobody may use http.IfSignedIn.admit, http.Visitor.admit, http.MaybeStaff.admit
  only src/type_routes, src/room_routes, src/game_routes, src/result_routes may use saved_state.Database.read
  only src/type_routes, src/room_routes, src/game_routes, src/result_routes may use saved_state.Database.state
