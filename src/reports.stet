// What callers are shown of a vehicle.
import error
import json { Json }
import sql { Row }
import server/db { Tx }
import ./access
import ./coverage { Terms, Window }
import ./history { Vehicle, Vin }

// A vehicle, with what its program says.
pub data Enrolled is Row { vin: Text, vehicle: Vehicle, terms: Terms }

pub fn enrolled() -> sql.Rows<Enrolled> {
  """
    select vin, program_id, delivered_on, coverage_months, attempt_threshold, day_threshold
    from {access.vehicles()} join {access.programs()} on program.id = vehicle.program_id
    """
}

pub data Summary is Json {
  vin: Text,
  program_id: Int,
  window: Window,
  attempt_threshold: Int,
  day_threshold: Int,
}

pub fn report(edit tx: Tx, vin: Vin) -> Summary {
  found = error.found(tx.one<Enrolled>("select * from {enrolled()} where vin = {vin}"))
  Summary {
    vin,
    program_id: found.vehicle.program_id,
    window: coverage.window(found.vehicle.delivered_on, found.terms.coverage_months),
    attempt_threshold: found.terms.attempt_threshold,
    day_threshold: found.terms.day_threshold,
  }
}
