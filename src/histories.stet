// Loads a vehicle's history, changes it and saves it. Every such change goes through here.
import error
import server/db { Tx }
import server/db_group
import server/row
import ./access
import ./coverage { Terms }
import ./history { Change, History, Vin }

fn tables(edit found: History, edit stored: db_group.Tables) {
  stored.required_row("vehicle (vin)", edit found.vehicle)
  stored.rows("claim (vin, id)", edit found.claims)
  stored.rows("visit (vin, id)", edit found.visits)
  stored.rows("flag (vin, id)", edit found.flags)
}

pub fn new_claim_id(edit tx: Tx) -> Int { db_group.next_id(edit tx, "claim (id)") }
pub fn new_visit_id(edit tx: Tx) -> Int { db_group.next_id(edit tx, "visit (id)") }

// Returns the history as it's saved. Fails with 404 if there's no such vehicle.
pub fn update(edit tx: Tx, vin: Vin, change: Change) -> ignorable History {
  terms = terms_after(edit tx, vin, change)
  now = Clock.now()
  (_, saved) = db_group.update(
    edit tx,
    db_group.key([vin]),
    history.blank,
    tables,
    found => found.is_valid(terms),
    found => found.apply(change, terms, now),
  )
  saved
}

// Returns the terms of the program that the vehicle will be in once the change is made.
fn terms_after(edit tx: Tx, vin: Vin, change: Change) -> Terms {
  current = error.found(tx.one<Int>("select program_id from {access.vehicles()} where vin = {vin}"))
  program_id = if change is :correct_vehicle(vehicle) { vehicle.program_id } else { current }
  row.required(tx.one<Terms>("select * from {access.programs()} where id = {program_id}"))
}
