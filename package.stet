stet 55 sha384:26ddffcae810c9e652173bd82c143449b901fbec22662ef3d37be99e9c436ea6b13803723d2f2c6d0cbd96cded67af8a

// All that this program may access.
limits src/main.stet
  may listen on ($HOST or 127.0.0.1):($PORT or 8080)
  may connect to $DATABASE_URL
  may connect to $SMTP

  // One file says which rows a statement can reach. Plain SQL can reach any.
  only src/access may use server/tables
  only src/storage may use db.unchecked, server/db_group

  // Besides storage.stet, all that writes to a history is a new vehicle and a flag's notified_at.
  only src/storage, src/vehicles may use src/access.vehicles_to_edit
  only src/storage may use src/access.visit_changes_to_add
  only src/notices may use src/access.flags_to_notify
