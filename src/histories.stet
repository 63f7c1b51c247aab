// Loads a vehicle's history, changes it and saves it. Every such change goes through here.
import error
import server/db { Tx }
import server/db_group
import ./access
import ./coverage { Terms }
import ./history { Change, History, Vin }

fn tables(edit found: History, edit stored: db_group.Tables) {
  stored.required_row("vehicle (vin)", edit found.vehicle)
  stored.rows("claim (vin, id)", edit found.claims)
  stored.rows("visit (vin, id)", edit found.visits)
  stored.rows("flag (vin, id)", edit found.flags)
}

pub fn new_claim_id(edit tx: Tx) -> Int { db_group.next_id(edit tx, "claim (id)") }
pub fn new_visit_id(edit tx: Tx) -> Int { db_group.next_id(edit tx, "visit (id)") }

// Returns the history as it's saved. Fails with 404 if there's no such vehicle.
pub fn update(edit tx: Tx, vin: Vin, change: Change) -> ignorable History {
  terms = error.found(tx.one<Terms>("""
    select * from {access.programs()}
    where id = (select program_id from {access.vehicles()} where vin = {vin})
    """))
  now = Clock.now()
  (_, saved) = db_group.update(
    edit tx,
    db_group.key([vin]),
    history.blank,
    tables,
    found => found.is_valid(terms),
    found => found.apply(change, terms, now),
  )
  saved
}
