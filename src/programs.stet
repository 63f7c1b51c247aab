// Warranty programs. A claims officer gives each its coverage window and its two thresholds.
import json { Json }
import sql { Row }
import server/db { Tx }
import server/http { Created }
import server/row
import server/verbs { Verbs }
import ./access { Officer }
import ./coverage { Months, Threshold }

pub fn add_routes(edit router: http.Router<Text>) { router.change("POST /programs", add_program) }

type Name = Text where not it.is_blank() and it.char_count() <= 100, "must have 1 to 100 characters"

data Settings is Json, Row {
  name: Name,
  coverage_months: Months,
  attempt_threshold: Threshold,
  day_threshold: Threshold,
}

data Added is Json, Row { id: Int }

fn add_program(officer: Officer, edit tx: Tx, new: Settings) -> Created<Added> {
  Created(row.required(tx.execute_one<Added>("""
    insert into {access.programs_to_edit(officer)}
      (name, coverage_months, attempt_threshold, day_threshold)
    values ({new.name}, {new.coverage_months}, {new.attempt_threshold}, {new.day_threshold})
    returning id
    """)))
}
