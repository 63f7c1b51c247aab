// The routes that register vehicles, correct them and show them.
import error
import json { Json }
import time { Date }
import server/db { Page, Tx }
import server/http { Created }
import server/owned
import server/row_ids
import server/verbs { Verbs }
import ./access { Adviser, Officer }
import ./coverage { Day }
import ./history { Vehicle, Vin }
import ./inputs
import ./programs
import ./reports { Enrolled, Summary }
import ./storage
import ./visits

pub fn add_routes(edit router: http.Router<Text>) {
  router.change("POST /vehicles", register)
  router.query("GET /vehicles", list)
  router.query("GET /vehicles/:vin", show)
  router.change("PUT /vehicles/:vin", correct)
}

data NewVehicle is Json { vin: Vin, program_id: Int, delivered_on: Day }

data Registered is Json { vin: Text }
Registered is row_ids.Searchable { skip vin }  // It's the caller's own text.

fn register(_: Adviser, edit tx: Tx, new: NewVehicle) -> Created<Registered> {
  inputs.require_not_future("delivered_on", new.delivered_on)
  programs.require_exists(edit tx, new.program_id)
  vin = tx.execute_one<Text>("""
    insert into {access.vehicles_to_edit()} (vin, program_id, delivered_on)
    values ({new.vin}, {new.program_id}, {new.delivered_on})
    on conflict (vin) do nothing returning vin
    """)
    else fail error.conflict("That vehicle is already registered.", code: "vin_taken")

  Created(Registered { vin })
}

data Corrected is Json { is_flagged: Bool }

// This moves the vehicle's window or its thresholds, so it's for an officer.
fn correct(officer: Officer, edit tx: Tx, vin: Vin, vehicle: Vehicle) -> Corrected {
  inputs.require_not_future("delivered_on", vehicle.delivered_on)
  programs.require_exists(edit tx, vehicle.program_id)
  saved = storage.update(edit tx, officer.caller, vin, :correct_vehicle(vehicle))
  Corrected { is_flagged: saved.is_flagged }
}

data Filter is http.Query {
  program_id: Int? = none,
  is_flagged: Bool? = none,
  is_in_shop: Bool? = none,
  due_by: Date? = none,
}

fn list(_: Adviser, edit tx: Tx, filter: Filter, paging: owned.Wanted<100>) -> Page<Summary> {
  var rows = reports.enrolled()
  if filter.program_id is some(program_id) { rows = rows.where("program_id = {program_id}") }
  if filter.is_flagged is some(is_flagged) { rows = rows.where("is_flagged = {is_flagged}") }
  if filter.is_in_shop is some(is_in_shop) { rows = rows.where("is_in_shop = {is_in_shop}") }
  if filter.due_by is some(due_by) {
    // A Date may be in the year 0, which Postgres can't read as text.
    rows = rows.where("flag_due_on <= date '1970-01-01' + {due_by.day_number()}::int")
  }

  page = tx.page<Enrolled>(rows, "vin", paging.page())
  Page { items: reports.summaries(edit tx, page.items, visits.today(Clock.now())), next: page.next }
}

fn show(_: Adviser, edit tx: Tx, vin: Vin) -> reports.Report { reports.report(edit tx, vin) }
