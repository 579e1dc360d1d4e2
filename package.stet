stet 55 sha384:26ddffcae810c9e652173bd82c143449b901fbec22662ef3d37be99e9c436ea6b13803723d2f2c6d0cbd96cded67af8a

// All that this program may access. If its code needs more, stet check says what to add.
limits src/main.stet
  may listen on ($HOST or 127.0.0.1):($PORT or 8080)
  may read $BACKUP_SENT
  // `including` lets an operator link a subfolder to another disk, which they name in MORE_DATA.
  may edit ($DATA or data) including $MORE_DATA
  // These callers include people who haven't been let in, so their routes stay apart from the
  // ones that read the State.
  only src/accounts may use http.SignedIn.admit, http.Anyone.admit
  nobody may use http.IfSignedIn.admit, http.Visitor.admit, http.MaybeStaff.admit
  only src/properties, src/cells, src/visits, src/revisions, src/amendments may use saved_state.Database.read, saved_state.Database.state
  nobody may use saved_state.Tx.skip_proof
  // It would get around room.write.
  nobody may use saved_state.Database.change
  // The head admin is chosen only at the start, and the library's check of ranks is skipped only
  // for them.
  only src/main may use src/access.HeadAdmin.new
  only src/accounts may use members.allowed_by_app
