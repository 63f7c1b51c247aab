// The routes by which claims officers review flags.
import csv
import error
import json { Json }
import sql { Row }
import time { Date }
import server/db { Tx }
import server/http
import server/sheets
import server/verbs { Verbs }
import ./access { Officer }
import ./history { Flag, Reversal, Vin }
import ./inputs { Prose }
import ./reports { Enrolled, Summary }
import ./storage
import ./totals { Rule }
import ./visits

pub fn add_routes(edit router: http.Router<Text>) {
  router.change("POST /vehicles/:vin/flags/:id/reversal", reverse_flag)
  router.with(
    http.Options { time_limit: 10m },
    slow => slow.query("GET /flagged-vehicles.csv", export),
  )
}

data NewReversal is Json { reason: Prose }

fn reverse_flag(officer: Officer, edit tx: Tx, vin: Vin, id: Int, new: NewReversal) {
  reversal = Reversal {
    reversed_by: access.account_id(officer.caller),
    reversed_at: Clock.now(),
    reason: new.reason,
  }

  storage.update(edit tx, officer.caller, vin, :reverse_flag(id, reversal))
}

// ## The export

const vehicles_per_batch = 100

data Flagged is Row { enrolled: Enrolled, flag_id: Int, flag: Flag }

// The totals are as they are now, and the visit is as it was when the flag was raised.
data Line is csv.Csv {
  vin: Text,
  program_id: Int,
  window_first_day: Date,
  window_last_day: Date,
  days_out_of_service: Int,
  day_threshold: Int,
  most_attempted_defect: Text?,
  most_attempts: Int,
  attempt_threshold: Int,
  flag_id: Int,
  flagged_at: Moment,
  rule: Rule,
  visit_id: Int,
  visit_defect: Text,
  visit_date_in: Date,
  visit_date_out: Date?,
}

fn export(_: Officer, edit tx: Tx) -> http.Response {
  today = visits.today(Clock.now())
  var sheet = csv.Writer.for_people(','), after = ""
  sheet.write_header<Line>()
  loop {
    batch = tx.all<Flagged>("""
      select enrolled.*, standing.id as flag_id, visit_id, defect, date_in, date_out, rule, total,
        threshold, raised_at, reversal
      from (
        select * from {access.flags()} where reversal is null and vin > {after}
        order by vin limit {vehicles_per_batch}
      ) standing join {reports.enrolled()} enrolled using (vin)
      order by vin
      """)
    last = batch.last() else return sheets.download("flagged-vehicles.csv", sheet)
    after = last.enrolled.vin

    for at, summary in reports.summaries(edit tx, batch.map(flagged => flagged.enrolled), today) {
      sheet.write_record(line_for(batch[at], summary)) catch e {
        fail error.other("can't write a line: {e}")
      }
    }
  }
}

fn line_for(flagged: Flagged, summary: Summary) -> Line {
  // A line never understates the buyer's case, or overstates it.
  claim result.days_out_of_service == summary.days_out_of_service
  claim every _, count in summary.attempts { count <= result.most_attempts }
  claim if result.most_attempted_defect is some(defect) {
    summary.attempts.get(defect) == some(result.most_attempts)
  } else {
    summary.attempts.is_empty() and result.most_attempts == 0
  }

  attempts = summary.attempts.entry_list()
  most_attempted = attempts.max_by(by_defect => by_defect.value)
  crossing = flagged.flag.crossing
  Line {
    vin: summary.vin,
    program_id: summary.program_id,
    window_first_day: summary.window.first_day,
    window_last_day: summary.window.last_day,
    days_out_of_service: summary.days_out_of_service,
    day_threshold: summary.day_threshold,
    most_attempted_defect: most_attempted?.key,
    most_attempts: most_attempted?.value else 0,
    attempt_threshold: summary.attempt_threshold,
    flag_id: flagged.flag_id,
    flagged_at: flagged.flag.raised_at,
    rule: crossing.rule,
    visit_id: crossing.visit_id,
    visit_defect: crossing.defect,
    visit_date_in: crossing.date_in,
    visit_date_out: crossing.date_out,
  }
}
