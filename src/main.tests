// These tests run the real server beside an empty database, on a simulated network and clock. The
// clock starts on 2027-03-01.
import json
import tasks
import server/scenarios {
  FakeResponse, PeerRequest, Peers, Reply, TestClient, anonymous, as_user, becomes_true, checkpoint,
  consistently, day, kill, last_as_reply, mail_relay_address, move_clock, set_peer, start, wait,
}
import ./model { Delivery, Fleet }
import ./samples { Defect, Stay, date }
import ./scenes/helpers {
  add_account, expect_renamed, expect_repeat_of, exported, is_flagged, listed, set_clock,
  with_server,
}
import ./totals
import ./visits

with scenarios

fn terms(months: Int = 12, attempts: Int = 3, days: Int = 30) -> Text {
  json.object()
    .text("name", "Standard")
    .int("coverage_months", months)
    .int("attempt_threshold", attempts)
    .int("day_threshold", days)
    .finish()
}

fn register(
  client: TestClient,
  new_vin: Str,
  program_id: Int = 1,
  delivered_on: Str = "2026-01-01",
) -> Reply {
  body = json.object()
    .text("vin", new_vin)
    .int("program_id", program_id)
    .text("delivered_on", delivered_on)
  client.post("/vehicles", body.finish())
}

fn log_claim(client: TestClient, vehicle: Str) -> Reply {
  client.post("{vehicle}/claims", `{"complaint":"It stalls at lights."}`)
}

fn rename(client: TestClient, vehicle: Str, from: Str, to: Str) -> Reply {
  client.post("{vehicle}/defects/rename", json.object().text("from", from).text("to", to).finish())
}

// ## The server against a plain model

const vins: List<Text> = ["1HGCM82633A000001", "1HGCM82633A000002"]

// No generated history has this many attempts or days, even with overlaps counted twice.
const out_of_reach = 1000

type CarAt = Int where 0 <= it <= 1
type ProgramId = Int where 1 <= it <= 2
type Nth = Int where 0 <= it <= 5
type FewAttempts = Int where 1 <= it <= 4
type FewDays = Int where 1 <= it <= 25

type Step =
  | log(CarAt, Stay)
  | correct(CarAt, Nth, Stay)
  // These two send the defect and the day in of a visit that's already there.
  | log_again(CarAt, like: Nth, samples.Nights)
  | correct_to_match(CarAt, Nth, like: Nth, samples.Nights)
  | void(CarAt, Nth)
  | rename(CarAt, from: Defect, to: Defect)
  | move(CarAt, ProgramId, Delivery)
  | reverse_last_flag(CarAt)
  | set_terms(ProgramId, model.Months, FewAttempts, FewDays)
  | days_pass(FewDays)
  | terms_out_of_reach
  // Sets both thresholds of the car's program just above its totals.
  | terms_above(CarAt, model.Months)
  // Sets one at its total, and the other out of reach, so that the recount can only go by that one.
  | terms_at(CarAt, model.Months, totals.Rule)

// By 13:00 UTC on this day, the last that a generated visit can have has begun somewhere.
const first_today = 44

// Takes each step on the server and in the model, and then compares all that a caller is shown.
// Entries never change, so they're only compared at the end.
fn play(steps: [Step]) {
  with_server(() => {
    set_today(first_today)
    olga = add_account("olga", :officer)
    program = model.Program { months: 1, attempts: 3, days: 20 }
    var fleet = Fleet {
      programs: [program, program],
      cars: [model.Car {}, model.Car {}],
      today: first_today,
    }

    for _ in fleet.programs {
      expect olga.post("/programs", terms(1, 3, 20)).status() == 201
    }

    for at, own_vin in vins {
      expect register(olga, own_vin).status() == 201
      expect log_claim(olga, "/vehicles/{own_vin}").int_at("id") == at + 1
    }

    for step in steps {
      take_step(olga, edit fleet, step)
      _ = fleet.raise_flags()
      expect_shown(olga, fleet)
    }

    for at, own_car in fleet.cars { expect_entries(olga, vins[at], own_car) }
  })
}

fn set_today(today: Int) { set_clock("{"{date(today)}".trim_prefix("2026-")}T13:00") }

// If the model refuses a stay, checks that the reply does too, for the same reason.
fn is_refused(reply: Reply, own_car: model.Car, stay: Stay, own_id: Int? = none) -> Bool {
  if own_car.repeated_by(stay, own_id) is some(other) {
    expect_repeat_of(other, reply)
    return true
  }

  others = own_car.still_open_with(stay, own_id)
  if others.is_empty() { return false }
  expect reply.status() == 409 and reply.text_at("code") == "visit_still_open"
  expect others.any(other => reply.text_at("error").starts_with("Visit {other} "))
  true
}

fn take_step(client: TestClient, edit fleet: Fleet, step: Step) {
  match step {
    :log(at, stay) => {
      reply = client.post("/vehicles/{vins[at]}/visits", details_of(at, stay))
      if is_refused(reply, fleet.cars[at], stay) { return }
      id = reply.int_at("id")
      fleet.cars[at].save(model.Logged { id, stay: Stay { ..stay, is_void: false } }, "logged")
    }
    :correct(at, nth, stay) => {
      id = fleet.cars[at].visits.get(nth)?.id else return
      reply = client.put("/vehicles/{vins[at]}/visits/{id}", details_of(at, stay))
      if is_refused(reply, fleet.cars[at], stay, id) { return }
      expect reply.status() == 200
      fleet.cars[at].save(model.Logged { id, stay: Stay { ..stay, is_void: false } }, "corrected")
    }
    :log_again(at, nth, nights) => {
      stay = fleet.cars[at].visits.get(nth)?.stay else return
      take_step(client, edit fleet, :log(at, Stay { ..stay, nights }))
    }
    :correct_to_match(at, corrected, nth, nights) => {
      stay = fleet.cars[at].visits.get(nth)?.stay else return
      take_step(client, edit fleet, :correct(at, corrected, Stay { ..stay, nights }))
    }
    :void(at, nth) => {
      model.Logged { id, stay } = fleet.cars[at].visits.get(nth) else return
      expect client.delete("/vehicles/{vins[at]}/visits/{id}").status() == 200
      fleet.cars[at].save(model.Logged { id, stay: Stay { ..stay, is_void: true } }, "voided")
    }
    :rename(at, from, to) => {
      reply = rename(client, "/vehicles/{vins[at]}", from.name, to.name)
      var after = fleet.cars[at]
      renamed = after.rename(from, to)
      if not fleet.cars[at].visits.any(logged => logged.stay.defect == from) {
        expect reply.status() == 400 and reply.text_at("field") == "from"
      } else if after.clash() is some(code) {
        expect reply.status() == 409 and reply.text_at("code") == code
      } else {
        fleet.cars[at] = after
        _ = fleet.raise_flags()
        expect_renamed(renamed, reply, fleet.cars[at].is_flagged())
      }
    }
    :move(at, program_id, delivery) => {
      body = json.object()
        .int("program_id", program_id)
        .text("delivered_on", "{date(model.first_day(delivery))}")
      expect client.put("/vehicles/{vins[at]}", body.finish()).status() == 200
      fleet.cars[at].program_id = program_id
      fleet.cars[at].delivery = delivery
    }
    :reverse_last_flag(at) => {
      is_due = fleet.cars[at].tally(fleet.program_of(fleet.cars[at]), fleet.today).first_to_cross
        is not none
      last = fleet.cars[at].flags.size - 1
      edit flag = fleet.cars[at].flags.get(last) else return
      id = client.get("/vehicles/{vins[at]}").int_at("flags.{last}.id")
      reply = client.post("/vehicles/{vins[at]}/flags/{id}/reversal", `{"reason":"A mistake."}`)
      expect reply.status() == if is_due or flag.is_reversed { 409 } else { 204 }
      if not is_due { flag.is_reversed = true }
    }
    :set_terms(id, months, attempts, days) =>
      set_terms(client, edit fleet, id, model.Program { months, attempts, days })
    :days_pass(days) => {
      fleet.today += days
      set_today(fleet.today)
      wait(6s)  // The server looks for what's due every five.
    }
    :terms_out_of_reach => for id in 1..=2 {
      set_terms(client, edit fleet, id, model.Program {
        months: 1,
        attempts: out_of_reach,
        days: out_of_reach,
      })
    }
    :terms_above(at, months) => set_terms(
      client,
      edit fleet,
      fleet.cars[at].program_id,
      just_above(fleet.cars[at], months, fleet.today),
    )
    :terms_at(at, months, rule) => {
      above = just_above(fleet.cars[at], months, fleet.today)
      program = match rule {
        :attempts => model.Program {
          months,
          attempts: max(above.attempts - 1, 1),
          days: out_of_reach,
        }
        :days_out_of_service => model.Program {
          months,
          attempts: out_of_reach,
          days: max(above.days - 1, 1),
        }
      }

      set_terms(client, edit fleet, fleet.cars[at].program_id, program)
    }
  }
}

// Each car has one claim. A visit can't be sent as void.
fn details_of(at: CarAt, stay: Stay) -> Text {
  json.encode(visits.Visit { ..stay.to_visit(), claim_id: at + 1, is_void: false })
    .replace(`,"is_void":false`, "")
}

fn just_above(own_car: model.Car, months: model.Months, today: Int) -> model.Program {
  tally = own_car.tally(model.Program { months, attempts: 1, days: 1 }, today)
  model.Program { months, attempts: tally.most_attempts() + 1, days: tally.days_out.size + 1 }
}

fn set_terms(client: TestClient, edit fleet: Fleet, id: Int, program: model.Program) {
  reply = client.put("/programs/{id}", terms(program.months, program.attempts, program.days))
  fleet.programs[id - 1] = program
  expect reply.status() == 200 and reply.int_at("newly_flagged") == fleet.raise_flags()
}

fn expect_shown(client: TestClient, fleet: Fleet) {
  listed = client.get("/vehicles")
  var lines = exported(client)
  for at, own_car in fleet.cars {
    (program, page) = (fleet.program_of(own_car), client.get("/vehicles/{vins[at]}"))
    expect_totals(page, "", own_car, program, fleet.today)
    expect_totals(listed, "items.{at}.", own_car, program, fleet.today)

    expect page.int_at("visits.size") == own_car.visits.size
    expect page.int_at("flags.size") == own_car.flags.size
    for nth, flag in own_car.flags {
      shown = json.parse(page.json_at("flags.{nth}"))
      crossing = shown.at("crossing").decode<totals.Crossing>()
      visits.Visit { defect, date_in, date_out, .. } = flag.visit.stay.to_visit()
      expect (crossing.visit_id, crossing.defect) == (flag.visit.id, defect)
      expect (crossing.date_in, crossing.date_out) == (date_in, date_out)
      expect (crossing.rule.name, crossing.total, crossing.threshold)
        == (flag.rule, flag.total, flag.threshold)
      expect page.json_at("flags.{nth}").contains("reversed_by") == flag.is_reversed
    }

    if own_car.is_flagged() {
      expect_line(lines.remove(0), page, own_car.tally(program, fleet.today))
    }
  }

  expect lines.is_empty()
}

fn expect_entries(client: TestClient, own_vin: Str, own_car: model.Car) {
  for logged in own_car.visits {
    page = client.get("/vehicles/{own_vin}/visits/{logged.id}/changes")
    expected = own_car.entries.filter(entry => entry.visit.id == logged.id)
    expect page.int_at("items.size") == expected.size
    for at, entry in expected {
      shown = json.decode<visits.Visit>(page.json_at("items.{at}.visit"))
      expect page.text_at("items.{at}.action") == entry.action
      expect shown == visits.Visit { ..entry.visit.stay.to_visit(), claim_id: shown.claim_id }
    }
  }
}

fn expect_totals(reply: Reply, at: Str, own_car: model.Car, program: model.Program, today: Int) {
  tally = own_car.tally(program, today)
  expect reply.int_at("{at}program_id") == own_car.program_id
  expect reply.text_at("{at}window.first_day") == "{date(model.first_day(own_car.delivery))}"
  expect reply.text_at("{at}window.last_day")
    == "{date(model.last_day(own_car.delivery, program.months))}"
  expect json.decode<Map<Text, Int>>(reply.json_at("{at}attempts"))
    == Map.of(tally.attempts, defect => (copy defect.name, tally.attempts_at(defect)))
  expect reply.int_at("{at}days_out_of_service") == tally.days_out.size
  expect reply.int_at("{at}attempt_threshold") == program.attempts
  expect reply.int_at("{at}day_threshold") == program.days
  expect reply.json_at("{at}is_flagged") == "{own_car.is_flagged()}"
  expect reply.json_at("{at}is_in_shop") == "{own_car.is_in_shop()}"
  if own_car.flag_due_on(program) is some(due) {
    expect reply.text_at("{at}flag_due_on") == "{date(due)}"
  } else {
    shown = if at.is_empty() { reply.body } else { reply.json_at(at.trim_suffix(".")) }
    expect not shown.contains("flag_due_on")
  }
}

// A line of the export says what the vehicle's page does. Of defects that tie, it may name any.
fn expect_line(line: Str, page: Reply, tally: model.Tally) {
  cells = line.split(',').list()
  most_attempted = Defect.from_name(cells[6]).map(defect => tally.attempts_at(defect)) else 0
  expect most_attempted == tally.most_attempts() and cells[7] == "{most_attempted}"

  flag = "flags.{page.int_at("flags.size") - 1}"
  paths: List<Text> = [
    "vin",
    "program_id",
    "window.first_day",
    "window.last_day",
    "days_out_of_service",
    "day_threshold",
    "attempt_threshold",
    "{flag}.id",
    "{flag}.raised_at",
    "{flag}.crossing.rule",
    "{flag}.crossing.visit_id",
    "{flag}.crossing.defect",
    "{flag}.crossing.date_in",
  ]
  date_out = json.parse(page.json_at("{flag}.crossing")).at("date_out").opt_text() else ""
  expect (cells[..6] + cells[8..]).join(",")
    == (paths.map(path => page.json_at(path).replace("\"", "")) + [date_out]).join(",")
}

type Steps = List<Step> where it.size <= 12
type Stays = List<Stay> where it.size <= 5

// Logs the stays, and then voids those that are void. One that's refused takes no place.
fn logging(at: CarAt, stays: Stays) -> List<Step> {
  var steps = stays.map(stay => Step.log(at, stay))
  var accepted = model.Car {}
  for stay in stays {
    if accepted.repeated_by(stay) is not none or not accepted.still_open_with(stay).is_empty() {
      continue
    }

    nth = accepted.visits.size
    accepted.save(model.Logged { id: nth, stay: Stay { ..stay, is_void: false } }, "logged")
    if stay.is_void { steps.push(:void(at, nth)) }
  }

  steps
}

test "the page, the list and the export agree with a plain model" (
  first: Stays,
  second: Stays,
  steps: Steps,
) {
  play(logging(0, first) + logging(1, second) + steps)
}

// Brings the first car to the line by new terms alone. The second has a standing flag throughout,
// which mustn't hide the first from the recount.
fn closing_in(
  stays: Stays,
  months: model.Months,
  rule: totals.Rule,
  was_reversed: Bool,
) -> List<Step> {
  var steps: List<Step> = [
    :log(1, kept_stay(:leak, 0, 9)),
    :terms_at(1, 1, :days_out_of_service),
    :terms_out_of_reach,
  ]
  steps.append(logging(0, stays))
  if was_reversed {
    steps.append([:terms_at(0, 1, rule), :terms_above(0, 1), :reverse_last_flag(0)])
  }

  steps + [:terms_above(0, months), :terms_at(0, months, rule)]
}

test "new terms flag a vehicle that only just reaches them" (
  stays: Stays,
  months: model.Months,
  rule: totals.Rule,
  was_reversed: Bool,
) {
  play(closing_in(stays, months, rule, was_reversed))
}

test "a vehicle that's left in the shop is flagged when the model's is" (
  stays: Stays,
  open: Stay,
  delivery: Delivery,
  days: FewDays,
) {
  var steps: List<Step> = [:terms_out_of_reach, :move(0, 1, delivery)]
  steps.append([:log(0, Stay { ..open, outcome: :in_shop })])
  steps.append(stays.map(stay => Step.log(0, stay)))
  play(steps + [:terms_above(0, 2), :days_pass(1), :days_pass(days)])
}

// `twin` begins on the same day as one of the stays, so that some renames would make a repeat.
test "defects that are merged are counted, flagged or refused as the model's are" (
  stays: Stays,
  twin: Stay,
  to: Defect,
) {
  day_in = stays.first()?.day_in else twin.day_in
  var steps: List<Step> = [:terms_out_of_reach]
  steps.append(logging(0, stays))
  steps.append([:log(0, Stay { ..twin, day_in }), :terms_above(0, 2)])
  play(steps + Defect.all.map(from => Step.rename(0, from, to)))
}

fn kept_stay(defect: Defect, day_in: samples.NearJanuary, nights: samples.Nights) -> Stay {
  Stay { defect, day_in, nights, is_void: false }
}

test "new terms see past overlaps, void visits and a reversed flag" {
  stays: Stays = each(
    [kept_stay(:leak, 3, 0), kept_stay(:leak, 5, 0)],
    [kept_stay(:leak, 3, 0), kept_stay(:leak, 3, 0)],
    [kept_stay(:leak, 3, 1), kept_stay(:leak, 4, 0)],
    [kept_stay(:leak, -1, 5)],
    [kept_stay(:leak, 3, 4), kept_stay(:leak, 4, 3), kept_stay(:brakes, 7, 2)],
    [
      kept_stay(:leak, -2, 4),
      Stay { ..kept_stay(:leak, 9, 9), is_void: true },
      kept_stay(:leak, 30, 3),
    ],
  )
  play(closing_in(stays, 1, each(totals.Rule.all), each(false, true)))
}

test "a window that grows over a visit raises a flag, with the thresholds unchanged" {
  stays: Stays = each(
    [kept_stay(:leak, 1, 0), kept_stay(:leak, 2, 0), kept_stay(:leak, 31, 0)],
    [kept_stay(:leak, 0, 9), kept_stay(:brakes, 22, 9)],
  )
  play(logging(0, stays) + [:set_terms(1, 1, 3, 20), :set_terms(1, 2, 3, 20)])
}
