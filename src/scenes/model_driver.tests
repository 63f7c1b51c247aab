// Takes steps on both the real server and the plain model in ../model.tests, and compares them.
// against_model.tests chooses the steps.
import json
import server/scenarios { Reply, TestClient, wait }
import ../model { Delivery, Fleet }
import ../samples { Defect, Stay, date }
import ../totals
import ../visits
import ./helpers {
  Car, add_account, expect_renamed, expect_repeat_of, exported, new_car, set_clock, terms,
  with_server,
}

// No generated history has this many attempts or days, even with overlaps counted twice.
const out_of_reach = 1000

pub type CarAt = Int where 0 <= it <= 1
pub type ProgramId = Int where 1 <= it <= 2
pub type Nth = Int where 0 <= it <= 5
pub type FewAttempts = Int where 1 <= it <= 4
pub type FewDays = Int where 1 <= it <= 25

pub type Step =
  | log(CarAt, Stay)
  | correct(CarAt, Nth, Stay)
  // These two send the defect and the day in of a visit that's already there.
  | log_again(CarAt, like: Nth, samples.Nights)
  | correct_to_match(CarAt, Nth, like: Nth, samples.Nights)
  | void(CarAt, Nth)
  | rename(CarAt, from: Defect, to: Defect)
  | move(CarAt, ProgramId, Delivery)
  | reverse_last_flag(CarAt)
  | set_terms(ProgramId, model.Months, FewAttempts, FewDays)
  | days_pass(FewDays)
  | terms_out_of_reach
  // Sets both thresholds of the car's program just above its totals.
  | terms_above(CarAt, model.Months)
  // Sets one at its total, and the other out of reach, so that the recount can only go by that one.
  | terms_at(CarAt, model.Months, totals.Rule)

// By 13:00 UTC on this day, the last that a generated visit can have has begun somewhere.
const first_today = 44

// Takes each step on the server and in the model, and then compares all that a caller is shown.
// Entries never change, so they're only compared at the end.
pub fn play(steps: [Step]) {
  with_server(() => {
    set_today(first_today)
    olga = add_account("olga", :officer)
    program = model.Program { months: 1, attempts: 3, days: 20 }
    var fleet = Fleet {
      programs: [program, program],
      cars: [model.Car {}, model.Car {}],
      today: first_today,
    }

    for _ in fleet.programs {
      expect olga.post("/programs", terms(1, 3, 20)).status() == 201
    }

    cars = [1, 2].map(number => new_car(olga, number, delivered_on: "01-01"))
    expect cars.map(car => car.claim_id) == [1, 2]

    for step in steps {
      take_step(olga, cars, edit fleet, step)
      _ = fleet.raise_flags()
      expect_shown(olga, cars, fleet)
    }

    for at, modeled in fleet.cars { expect_entries(cars[at], modeled) }
  })
}

fn set_today(today: Int) { set_clock("{"{date(today)}".trim_prefix("2026-")}T13:00") }

// If the model refuses a stay, checks that the reply does too, for the same reason.
fn is_refused(reply: Reply, modeled: model.Car, stay: Stay, own_id: Int? = none) -> Bool {
  if modeled.repeated_by(stay, own_id) is some(other) {
    expect_repeat_of(other, reply)
    return true
  }

  others = modeled.still_open_with(stay, own_id)
  if others.is_empty() { return false }
  expect reply.status() == 409 and reply.text_at("code") == "visit_still_open"
  expect others.any(other => reply.text_at("error").starts_with("Visit {other} "))
  true
}

// `cars` are the server's, in the same order as the model's.
fn take_step(client: TestClient, cars: [Car], edit fleet: Fleet, step: Step) {
  match step {
    :log(at, stay) => {
      reply = client.post("{cars[at].path}/visits", details_of(cars[at], stay))
      if is_refused(reply, fleet.cars[at], stay) { return }
      id = reply.int_at("id")
      fleet.cars[at].save(model.Logged { id, stay: Stay { ..stay, is_void: false } }, "logged")
    }
    :correct(at, nth, stay) => {
      id = fleet.cars[at].visits.get(nth)?.id else return
      reply = client.put("{cars[at].path}/visits/{id}", details_of(cars[at], stay))
      if is_refused(reply, fleet.cars[at], stay, id) { return }
      expect reply.status() == 200
      fleet.cars[at].save(model.Logged { id, stay: Stay { ..stay, is_void: false } }, "corrected")
    }
    :log_again(at, nth, nights) => {
      stay = fleet.cars[at].visits.get(nth)?.stay else return
      take_step(client, cars, edit fleet, :log(at, Stay { ..stay, nights }))
    }
    :correct_to_match(at, corrected, nth, nights) => {
      stay = fleet.cars[at].visits.get(nth)?.stay else return
      take_step(client, cars, edit fleet, :correct(at, corrected, Stay { ..stay, nights }))
    }
    :void(at, nth) => {
      model.Logged { id, stay } = fleet.cars[at].visits.get(nth) else return
      expect cars[at].void(id).status() == 200
      fleet.cars[at].save(model.Logged { id, stay: Stay { ..stay, is_void: true } }, "voided")
    }
    :rename(at, from, to) => {
      reply = cars[at].rename(from.name, to.name)
      var after = fleet.cars[at]
      renamed = after.rename(from, to)
      if not fleet.cars[at].visits.any(logged => logged.stay.defect == from) {
        expect reply.status() == 400 and reply.text_at("field") == "from"
      } else if after.clash() is some(code) {
        expect reply.status() == 409 and reply.text_at("code") == code
      } else {
        fleet.cars[at] = after
        _ = fleet.raise_flags()
        expect_renamed(renamed, reply, fleet.cars[at].is_flagged())
      }
    }
    :move(at, program_id, delivery) => {
      expect cars[at].move(program_id, "{date(model.first_day(delivery))}").status() == 200
      fleet.cars[at].program_id = program_id
      fleet.cars[at].delivery = delivery
    }
    :reverse_last_flag(at) => {
      is_due = fleet.cars[at].tally(fleet.program_of(fleet.cars[at]), fleet.today).first_to_cross
        is not none
      last = fleet.cars[at].flags.size - 1
      edit flag = fleet.cars[at].flags.get(last) else return
      id = cars[at].page().int_at("flags.{last}.id")
      reply = cars[at].reverse_flag(id)
      expect reply.status() == if is_due or flag.is_reversed { 409 } else { 204 }
      if not is_due { flag.is_reversed = true }
    }
    :set_terms(id, months, attempts, days) =>
      set_terms(client, edit fleet, id, model.Program { months, attempts, days })
    :days_pass(days) => {
      fleet.today += days
      set_today(fleet.today)
      wait(6s)  // The server looks for what's due every five.
    }
    :terms_out_of_reach => for id in 1..=2 {
      set_terms(client, edit fleet, id, model.Program {
        months: 1,
        attempts: out_of_reach,
        days: out_of_reach,
      })
    }
    :terms_above(at, months) => set_terms(
      client,
      edit fleet,
      fleet.cars[at].program_id,
      just_above(fleet.cars[at], months, fleet.today),
    )
    :terms_at(at, months, rule) => {
      above = just_above(fleet.cars[at], months, fleet.today)
      program = match rule {
        :attempts => model.Program {
          months,
          attempts: max(above.attempts - 1, 1),
          days: out_of_reach,
        }
        :days_out_of_service => model.Program {
          months,
          attempts: out_of_reach,
          days: max(above.days - 1, 1),
        }
      }

      set_terms(client, edit fleet, fleet.cars[at].program_id, program)
    }
  }
}

// A visit can't be sent as void.
fn details_of(car: Car, stay: Stay) -> Text {
  json.encode(visits.Visit { ..stay.to_visit(), claim_id: car.claim_id, is_void: false })
    .replace(`,"is_void":false`, "")
}

fn just_above(modeled: model.Car, months: model.Months, today: Int) -> model.Program {
  tally = modeled.tally(model.Program { months, attempts: 1, days: 1 }, today)
  model.Program { months, attempts: tally.most_attempts() + 1, days: tally.days_out.size + 1 }
}

fn set_terms(client: TestClient, edit fleet: Fleet, id: Int, program: model.Program) {
  reply = client.put("/programs/{id}", terms(program.months, program.attempts, program.days))
  fleet.programs[id - 1] = program
  expect reply.status() == 200 and reply.int_at("newly_flagged") == fleet.raise_flags()
}

fn expect_shown(client: TestClient, cars: [Car], fleet: Fleet) {
  listed = client.get("/vehicles")
  var lines = exported(client)
  for at, modeled in fleet.cars {
    (program, page) = (fleet.program_of(modeled), cars[at].page())
    expect_totals(page, "", modeled, program, fleet.today)
    expect_totals(listed, "items.{at}.", modeled, program, fleet.today)

    expect page.int_at("visits.size") == modeled.visits.size
    expect page.int_at("flags.size") == modeled.flags.size
    for nth, flag in modeled.flags {
      shown = json.parse(page.json_at("flags.{nth}"))
      crossing = shown.at("crossing").decode<totals.Crossing>()
      visits.Visit { defect, date_in, date_out, .. } = flag.visit.stay.to_visit()
      expect (crossing.visit_id, crossing.defect) == (flag.visit.id, defect)
      expect (crossing.date_in, crossing.date_out) == (date_in, date_out)
      expect (crossing.rule.name, crossing.total, crossing.threshold)
        == (flag.rule, flag.total, flag.threshold)
      expect page.json_at("flags.{nth}").contains("reversed_by") == flag.is_reversed
    }

    if modeled.is_flagged() {
      expect_line(lines.remove(0), page, modeled.tally(program, fleet.today))
    }
  }

  expect lines.is_empty()
}

fn expect_entries(car: Car, modeled: model.Car) {
  for logged in modeled.visits {
    page = car.entries(logged.id)
    expected = modeled.entries.filter(entry => entry.visit.id == logged.id)
    expect page.int_at("items.size") == expected.size
    for at, entry in expected {
      shown = json.decode<visits.Visit>(page.json_at("items.{at}.visit"))
      expect page.text_at("items.{at}.action") == entry.action
      expect shown == visits.Visit { ..entry.visit.stay.to_visit(), claim_id: shown.claim_id }
    }
  }
}

fn expect_totals(reply: Reply, at: Str, modeled: model.Car, program: model.Program, today: Int) {
  tally = modeled.tally(program, today)
  expect reply.int_at("{at}program_id") == modeled.program_id
  expect reply.text_at("{at}window.first_day") == "{date(model.first_day(modeled.delivery))}"
  expect reply.text_at("{at}window.last_day")
    == "{date(model.last_day(modeled.delivery, program.months))}"
  expect json.decode<Map<Text, Int>>(reply.json_at("{at}attempts"))
    == Map.of(tally.attempts, defect => (copy defect.name, tally.attempts_at(defect)))
  expect reply.int_at("{at}days_out_of_service") == tally.days_out.size
  expect reply.int_at("{at}attempt_threshold") == program.attempts
  expect reply.int_at("{at}day_threshold") == program.days
  expect reply.json_at("{at}is_flagged") == "{modeled.is_flagged()}"
  expect reply.json_at("{at}is_in_shop") == "{modeled.is_in_shop()}"
  if modeled.flag_due_on(program) is some(due) {
    expect reply.text_at("{at}flag_due_on") == "{date(due)}"
  } else {
    shown = if at.is_empty() { reply.body } else { reply.json_at(at.trim_suffix(".")) }
    expect not shown.contains("flag_due_on")
  }
}

// A line of the export says what the vehicle's page does. Of defects that tie, it may name any.
fn expect_line(line: Str, page: Reply, tally: model.Tally) {
  cells = line.split(',').list()
  most_attempted = Defect.from_name(cells[6]).map(defect => tally.attempts_at(defect)) else 0
  expect most_attempted == tally.most_attempts() and cells[7] == "{most_attempted}"

  flag = "flags.{page.int_at("flags.size") - 1}"
  paths: List<Text> = [
    "vin",
    "program_id",
    "window.first_day",
    "window.last_day",
    "days_out_of_service",
    "day_threshold",
    "attempt_threshold",
    "{flag}.id",
    "{flag}.raised_at",
    "{flag}.crossing.rule",
    "{flag}.crossing.visit_id",
    "{flag}.crossing.defect",
    "{flag}.crossing.date_in",
  ]
  date_out = json.parse(page.json_at("{flag}.crossing")).at("date_out").opt_text() else ""
  expect (cells[..6] + cells[8..]).join(",")
    == (paths.map(path => page.json_at(path).replace("\"", "")) + [date_out]).join(",")
}
