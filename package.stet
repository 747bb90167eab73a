stet 55 sha384:26ddffcae810c9e652173bd82c143449b901fbec22662ef3d37be99e9c436ea6b13803723d2f2c6d0cbd96cded67af8a

// All that this program may access. If its code needs more, stet check says what to add.
limits src/main.stet
  may listen on ($HOST or 127.0.0.1):($PORT or 8080)
  may read $BACKUP_SENT
  // `including` lets an operator link a subfolder to another disk, which they name in MORE_DATA.
  may edit ($DATA or data) including $MORE_DATA
  nobody may use saved_state.Tx.skip_proof
  // Once a round has closed, these two open anyone's offer. No guest's route may reach them.
  only src/entries, src/upgrade_rules may use src/access.unsealed
  only src/old_charges, src/reports may use src/access.settled_offer
  only src/settlement may use src/entries.entries_for
  only src/bookings may use src/booking_edits.stet, src/booking_views.desk_view
  only src/main may use src/old_charges.stet
  // This lowers any role, whoever asks, so it's only for replacing the manager at a start.
  only src/accounts may use members.allowed_by_app
  only src/main may use src/accounts.install_manager
