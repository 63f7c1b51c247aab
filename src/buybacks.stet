// The routes by which claims officers review flags.
import json { Json }
import server/db { Tx }
import server/http
import server/verbs { Verbs }
import ./access { Officer }
import ./histories
import ./history { Reversal, Vin }
import ./inputs { Prose }

pub fn add_routes(edit router: http.Router<Text>) {
  router.change("POST /vehicles/:vin/flags/:id/reversal", reverse_flag)
}

data NewReversal is Json { reason: Prose }

fn reverse_flag(officer: Officer, edit tx: Tx, vin: Vin, id: Int, new: NewReversal) {
  reversal = Reversal {
    reversed_by: access.account_id(officer),
    reversed_at: Clock.now(),
    reason: new.reason,
  }

  histories.update(edit tx, vin, :reverse_flag(id, reversal))
}
