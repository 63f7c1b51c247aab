// Warranty programs. A claims officer gives each its coverage window and its two thresholds.
import error
import format
import json { Json }
import sql { Row }
import server/db { Page, Tx }
import server/http { Created }
import server/owned
import server/row
import server/verbs { Verbs }
import ./access { Adviser, Officer }
import ./coverage { Months, Terms, Threshold }
import ./inputs { Name }
import ./storage

pub fn add_routes(edit router: http.Router<Text>) {
  router.change("POST /programs", add_program)
  router.query("GET /programs", list_programs)
  router.query("GET /programs/:id", show_program)

  // New terms can flag all of a program's vehicles.
  router.with(
    http.Options { time_limit: 10m, cpu: 2s },
    slow => slow.change("PUT /programs/:id", change_program),
  )
}

data Settings is Json {
  name: Name,
  coverage_months: Months,
  attempt_threshold: Threshold,
  day_threshold: Threshold,
}

data Added is Json, Row { id: Int }

fn add_program(officer: Officer, edit tx: Tx, new: Settings) -> Created<Added> {
  Created(row.required(tx.execute_one<Added>("""
    insert into {access.programs_to_edit(officer)}
      (name, coverage_months, attempt_threshold, day_threshold)
    values ({new.name}, {new.coverage_months}, {new.attempt_threshold}, {new.day_threshold})
    returning id
    """)))
}

data Changed is Json { newly_flagged: Int }

fn change_program(officer: Officer, edit tx: Tx, id: Int, new: Settings) -> Changed {
  Settings { name, coverage_months, attempt_threshold, day_threshold } = new
  newly_flagged = storage.set_terms(edit tx, officer, id, Terms {
    coverage_months,
    attempt_threshold,
    day_threshold,
  })

  tx.must_change("update {access.programs_to_edit(officer)} set name = {name} where id = {id}")
  Changed { newly_flagged }
}

data Program is Row { id: Int, name: Text, terms: Terms }
data ProgramView is Json { id: Int, name: Text, terms: format.Flat<Terms> }

fn Program.view(self) -> ProgramView {
  ProgramView { id: @id, name: @name, terms: format.Flat(@terms) }
}

fn list_programs(_: Adviser, edit tx: Tx, paging: owned.Wanted<100>) -> Page<ProgramView> {
  page = tx.page<Program>(access.programs(), "id", paging.page())
  Page { items: page.items.map(program => program.view()), next: page.next }
}

fn show_program(_: Adviser, edit tx: Tx, id: Int) -> ProgramView {
  error.found(tx.find<Program>(access.programs(), id)).view()
}

// Fails with 400 unless a request's `program_id` names a program.
pub fn require_exists(edit tx: Tx, program_id: Int) {
  found = tx.one<Int>("select id from {access.programs()} where id = {program_id}")
  _ = error.check_field("program_id", found, "must be a program's id")
}
