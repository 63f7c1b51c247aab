// The routes by which advisers log warranty claims and repair visits, correct them, and see a
// visit's changes.
import json { Json }
import server/db { Page, Tx }
import server/http { Created }
import server/owned
import server/verbs { Verbs }
import ./access { Adviser }
import ./coverage { Day }
import ./defect_names { TypedName }
import ./history { Claim, Vin }
import ./inputs { Prose }
import ./reports { EntryView }
import ./storage
import ./visits { Outcome, Visit }

pub fn add_routes(edit router: http.Router<Text>) {
  router.change("POST /vehicles/:vin/claims", log_claim)
  router.change("POST /vehicles/:vin/visits", log_visit)
  router.change("PUT /vehicles/:vin/visits/:id", correct_visit)
  router.change("DELETE /vehicles/:vin/visits/:id", void_visit)
  router.change("POST /vehicles/:vin/defects/rename", rename_defect)
  router.query("GET /vehicles/:vin/visits/:id/changes", list_changes)
}

data NewClaim is Json { complaint: Prose }
data Logged is Json { id: Int }

fn log_claim(caller: Adviser, edit tx: Tx, vin: Vin, new: NewClaim) -> Created<Logged> {
  id = storage.new_claim_id(edit tx)
  storage.update(edit tx, caller, vin, :log_claim(id, Claim { complaint: new.complaint }))
  Created(Logged { id })
}

data VisitDetails is Json {
  claim_id: Int,
  defect: TypedName,
  date_in: Day,
  date_out: Day?,
  outcome: Outcome,
}

// Fails with 400 if the defect's name is too long, or the dates can't be right.
fn VisitDetails.to_visit(self, edit tx: Tx, vin: Vin) -> Visit {
  defect = defect_names.accept(edit tx, vin, "defect", @defect)
  if (@date_out is none) != (@outcome == :in_shop) {
    fail inputs.invalid("date_out", "must be left out if the outcome is in_shop, and only then")
  }

  if @date_out is some(date_out) {
    inputs.require_not_future("date_out", date_out)
    if date_out.day_number() < @date_in.day_number() {
      fail inputs.invalid("date_out", "can't be before date_in")
    }
  } else {
    inputs.require_not_future("date_in", @date_in)
  }

  Visit { claim_id: @claim_id, defect, date_in: @date_in, date_out: @date_out, outcome: @outcome }
}

data Recounted is Json { id: Int, is_flagged: Bool }

fn log_visit(caller: Adviser, edit tx: Tx, vin: Vin, details: VisitDetails) -> Created<Recounted> {
  visit = details.to_visit(edit tx, vin)
  id = storage.new_visit_id(edit tx)
  saved = storage.update(edit tx, caller, vin, :log_visit(id, visit))
  Created(Recounted { id, is_flagged: saved.is_flagged })
}

fn correct_visit(
  caller: Adviser,
  edit tx: Tx,
  vin: Vin,
  id: Int,
  details: VisitDetails,
) -> Recounted {
  saved = storage.update(edit tx, caller, vin, :correct_visit(id, details.to_visit(edit tx, vin)))
  Recounted { id, is_flagged: saved.is_flagged }
}

fn void_visit(caller: Adviser, edit tx: Tx, vin: Vin, id: Int) -> Recounted {
  saved = storage.update(edit tx, caller, vin, :void_visit(id))
  Recounted { id, is_flagged: saved.is_flagged }
}

data Rename is Json { from: TypedName, to: TypedName }
data Renamed is Json { renamed: Int, is_flagged: Bool }

fn rename_defect(caller: Adviser, edit tx: Tx, vin: Vin, names: Rename) -> Renamed {
  from = defect_names.accept(edit tx, vin, "from", names.from)
  to = defect_names.accept(edit tx, vin, "to", names.to)
  saved = storage.update(edit tx, caller, vin, :rename_defect(from, to))
  Renamed { renamed: saved.visits_changed, is_flagged: saved.is_flagged }
}

fn list_changes(
  _: Adviser,
  edit tx: Tx,
  vin: Vin,
  id: Int,
  paging: owned.Wanted<100>,
) -> Page<EntryView> {
  reports.visit_changes(edit tx, vin, id, paging.page())
}
