// These tests run the real server beside an empty database, on a simulated network and clock. The
// clock starts on 2027-03-01.
import json
import tasks
import time { Date }
import unicode
import server/db { Schema }
import server/scenarios {
  FakeResponse, PeerRequest, Peers, Reply, TestClient, anonymous, as_user, becomes_true, checkpoint,
  consistently, day, kill, last_as_reply, mail_relay_address, move_clock, set_peer, start, wait,
}
import server/test_db
import ./model { Delivery, Fleet }
import ./samples { Defect, Stay, date }
import ./scenes/helpers {
  Car, add_account, expect_renamed, expect_repeat_of, expect_still_open, exported, is_flagged,
  listed, new_car, set_clock, with_server,
}
import ./totals
import ./visits

with scenarios

// ## Programs

fn terms(months: Int = 12, attempts: Int = 3, days: Int = 30) -> Text {
  json.object()
    .text("name", "Standard")
    .int("coverage_months", months)
    .int("attempt_threshold", attempts)
    .int("day_threshold", days)
    .finish()
}

// ## Vehicles

const vin: Str = "1HGCM82633A004352"
const car: Str = "/vehicles/1HGCM82633A004352"

fn register(
  client: TestClient,
  new_vin: Str,
  program_id: Int = 1,
  delivered_on: Str = "2026-01-01",
) -> Reply {
  body = json.object()
    .text("vin", new_vin)
    .int("program_id", program_id)
    .text("delivered_on", delivered_on)
  client.post("/vehicles", body.finish())
}

// Runs a scene with an adviser and an officer. `car` is covered for all of 2026 by program 1, whose
// thresholds are 3 attempts and 30 days, and has claim 1.
fn with_car(scene: fn(TestClient, TestClient)) {
  with_server(() => {
    (ann, olga) = (add_account("ann", :adviser), add_account("olga", :officer))
    expect olga.post("/programs", terms()).status() == 201
    expect register(ann, vin).status() == 201
    expect log_claim(ann, car).int_at("id") == 1
    scene(ann, olga)
  })
}

// ## Claims and visits

fn log_claim(client: TestClient, vehicle: Str) -> Reply {
  client.post("{vehicle}/claims", `{"complaint":"It stalls at lights."}`)
}

fn visit(defect: Str, date_in: Str, date_out: Str, claim_id: Int = 1) -> Text {
  json.object()
    .int("claim_id", claim_id)
    .text("defect", defect)
    .text("date_in", date_in)
    .text("date_out", date_out)
    .text("outcome", "not_repaired")
    .finish()
}

fn log_visit(client: TestClient, defect: Str, date_in: Str, date_out: Str) -> Reply {
  client.post("{car}/visits", visit(defect, date_in, date_out))
}

// ## Flags

test "a defect's name that's pasted with invisible characters is the same defect" {
  with_car((ann, _) => {
    expect not is_flagged(log_visit(ann, "stalling", "2026-02-01", "2026-02-01"))
    expect not is_flagged(log_visit(ann, "stalling\u{200b}", "2026-03-01", "2026-03-01"))
    expect is_flagged(log_visit(ann, "stal\u{ad}ling", "2026-04-01", "2026-04-01"))
    expect ann.get(car).json_at("attempts") == `{"stalling":3}`
  })
}

// ## Corrections

// Logs visit 1, which is long enough to raise flag 1.
fn flag_car(client: TestClient) {
  expect is_flagged(log_visit(client, "leak", "2026-05-01", "2026-05-30"))
}

// ## Repeats

fn entries(client: TestClient, visit_id: Int) -> Reply {
  client.get("{car}/visits/{visit_id}/changes")
}

fn actions(client: TestClient, visit_id: Int) -> List<Text> {
  page = entries(client, visit_id)
  List.filled_by(page.int_at("items.size"), at => page.text_at("items.{at}.action"))
}

// Like `with_car`, but `car` has claims 1 and 2, and is covered for 18 months from 2026-01-15, with
// thresholds of 4 attempts and 30 days.
fn with_two_claims(scene: fn(TestClient, TestClient)) {
  with_server(() => {
    (ann, olga) = (add_account("ann", :adviser), add_account("olga", :officer))
    expect olga.post("/programs", terms(18, 4, 30)).status() == 201
    expect register(ann, vin, delivered_on: "2026-01-15").status() == 201
    for id in 1..=2 { expect log_claim(ann, car).int_at("id") == id }
    scene(ann, olga)
  })
}

fn correct_visit(client: TestClient, id: Int, defect: Str, date_in: Str, date_out: Str) -> Reply {
  client.put("{car}/visits/{id}", visit(defect, date_in, date_out))
}

// ## The record of changes

// ## Reversals

fn reverse_flag(client: TestClient, reason: Str = "It was another car.") -> Reply {
  client.post("{car}/flags/1/reversal", json.object().text("reason", reason).finish())
}

// ## Names that the page shows

fn in_march(scene: fn(Car, TestClient)) { helpers.with_car(now: "03-10T13:00", scene) }

fn rename(client: TestClient, vehicle: Str, from: Str, to: Str) -> Reply {
  client.post("{vehicle}/defects/rename", json.object().text("from", from).text("to", to).finish())
}

// Saves one-day visits under just this name, as an earlier build may have.
fn Car.save_each(self, defect: Str, days: [Str]) {
  with db.Pool = db.new_pool(), db.Db = test_db.of_scene() {
    for on in days {
      date = Date.parse("2026-{on}") else panic("not a date")
      db.transaction(tx => tx.execute("""
        with logged as (
          insert into visit (vin, claim_id, defect, date_in, date_out, outcome, is_void)
          values ({@vin}, {@claim_id}, {defect}, {date}, {date}, 'repaired', false) returning *)
        insert into visit_change (visit_id, action, claim_id, defect, date_in, date_out, outcome, is_void)
          select id, 'logged', claim_id, defect, date_in, date_out, outcome, is_void from logged
        """))
    }
  }
}

// Returns each defect's attempts, fewest first.
fn Car.attempts(self) -> List<Int> {
  json.decode<Map<Text, Int>>(@page().json_at("attempts")).values().sorted()
}

fn expect_too_long(field: Str, reply: Reply) {
  expect reply.status() == 400 and reply.text_at("field") == field
  expect reply.text_at("error") == "{field}: must have 1 to 100 characters"
}

const mirror: Str = "Außenspiegel schließt nicht, großes Geräusch außen bei Kälte und Nässe, Fußraum wird regelmäßig naß"

test "a name that grew past 100 characters as it was saved can be sent back" {
  in_march((a, _) => {
    (typed, shown) = each(
      (copy mirror, unicode.lower(mirror).replace("ß", "ss")),
      ("İ".repeat(100), "i\u{307}".repeat(100)),
    )
    is_by_earlier_build = each(false, true)
    if is_by_earlier_build { a.save_each(shown, ["02-01"]) } else { a.log_each(typed, ["02-01"]) }

    expect a.defects() == [shown]
    expect a.log(shown, "02-08", "02-08").status() == 201 and a.attempts() == [2]
    expect a.correct(1, shown, "02-01", "02-02").status() == 200
    expect_renamed(0, a.rename(shown, shown))
    expect_renamed(2, a.rename(shown, "mirror"))
    expect_too_long("defect", a.log("x".repeat(101), "02-15", "02-15"))
  })
}

// Each of these is saved as more than one character.
const growing: Str = "ßẞİŉǰΐﬃﬆᾷ\u{958}\u{344}\u{fb2c}\u{1d160}"

test "every name that a vehicle's page shows is accepted for it, and no other that's too long" (
  start: Text,
  pick: Size,
) {
  filler = growing.char_list()[pick % growing.char_count()]
  chars = start.char_list().first_items(50) + List.filled(100, filler)
  in_march((a, _) => {
    a.log_each(Text.from_chars(chars[..100]), ["02-01"])
    shown = a.defects()[0]
    a.log_each(shown, ["02-08", "02-15", "02-22"])
    expect a.correct(1, shown, "02-01", "02-02").status() == 200 and a.attempts() == [4]
    a.log_each("noise", ["02-23"])
    expect_renamed(1, a.rename("noise", shown), flagged: true)

    // Now only the flag shows it.
    expect_renamed(5, a.rename(shown, "mirror"), flagged: true)
    expect_renamed(5, a.rename("mirror", a.crossing().defect), flagged: true)

    for (own_car, name) in [(a, shown + "7"), (a, shown + "\u{0}"), (new_car(a.client, 2), shown)] {
      if name.char_count() <= 100 { continue }
      expect_too_long("defect", own_car.log(name, "03-01", "03-01"))
      expect_too_long("defect", own_car.correct(1, name, "03-01", "03-01"))
      expect_too_long("from", own_car.rename(name, "mirror"))
      expect_too_long("to", own_car.rename("mirror", name))
    }
  })
}

test "a long name that was saved with an invisible character can be sent back to correct its visit" {
  in_march((a, _) => {
    name = "ss".repeat(99)
    a.save_each("{name}\u{200b}", ["02-01"])
    expect a.correct(1, a.defects()[0], "02-01", "02-01").status() == 200
    expect a.defects() == [name]
  })
}

// ## Names that look alike

fn expect_one_flag(own_car: Car, date_in: Str) {
  expect own_car.attempts() == [4] and own_car.page().int_at("flags.size") == 1
  expect own_car.crossing().rule == :attempts and "{own_car.crossing().date_in}" == "2026-{date_in}"
}

test "two spellings that look alike are one defect, in either order" {
  pairs: List<(Text, Text)> = [
    ("won't start", "won’t start"),
    ("ABS", "ＡＢＳ"),
    ("ブレーキ", "ﾌﾞﾚｰｷ"),
    ("IŞIK", "ışık"),
    ("FREN SESİ", "fren sesi"),
    ("check-engine light", "check–engine light"),
    (`"eco" light`, "“eco” light"),
  ]
  in_march(
    (a, _) => for at, (first, second) in pairs + pairs.map(pair => (pair.1, pair.0)) {
      b = new_car(a.client, 2 + at)
      b.log_each(first, ["02-01", "02-08"])
      expect not is_flagged(b.log(second, "02-15", "02-15"))
      expect is_flagged(b.log(second, "02-22", "02-22"))
      expect_one_flag(b, "02-22")
    }
  )
}

test "an accent still counts, and a hyphen isn't a space" {
  in_march((a, _) => {
    (first, second) = each(("ΘΟΡΥΒΟΣ", "θόρυβος"), ("air bag", "air-bag"))
    a.log_each(first, ["02-01", "02-08"])
    a.log_each(second, ["02-15", "02-22"])
    expect a.attempts() == [2, 2] and a.page().int_at("flags.size") == 0
  })
}

test "another spelling is a repeat, and finds the defect to rename" {
  in_march((a, _) => {
    a.log_each("won't start", ["02-01"])
    expect_repeat_of(1, a.log("won’t start", "02-01", "02-01"))
    expect_renamed(1, a.rename("won’t start", "no start"))
  })
}

test "a new visit adds to the attempts that an earlier build saved, in either spelling" {
  in_march((a, _) => {
    a.save_each("won’t start", ["02-01", "02-08", "02-15"])
    a.log_each(each("won’t start", "won't start"), ["02-22"])
    expect_one_flag(a, "02-22")
  })
}

test "a rename merges two spellings that an earlier build saved" {
  in_march((a, _) => {
    a.save_each("won't start", ["02-01", "02-08"])
    a.save_each("won’t start", ["02-15", "02-22"])

    // The third spelling is neither of those.
    (from, to) = each(
      ("won’t start", "won't start"),
      ("won't start", "won’t start"),
      ("won‘t start", "won't start"),
      ("won't start", "won‘t start"),
    )
    expect_renamed(2, a.rename(from, to), flagged: true)
    expect_one_flag(a, "02-22")
    for id in 1..=4 {
      page = a.client.get("{a.path}/visits/{id}/changes")
      expect page.json_at("items.{page.int_at("items.size") - 1}.visit")
        == a.page().json_at("visits.{id - 1}")
    }
  })
}

test "callers who log two spellings at once start one count" {
  in_march((a, _) => {
    (names, days) = (["won't start", "won’t start"], ["02-01", "02-08"])
    simulate(only: [], () => {
      _ = tasks.map_index(2, i => a.log(names[i], days[i], days[i]))
    })

    expect a.attempts() == [2]
  })
}

// How the last build saved a name that has no invisible character.
fn as_saved_before(typed: Str) -> Text { unicode.words(unicode.name_key(typed)).join(" ") }

test "no request starts a second count with a name that looks alike" (
  pieces: samples.Pieces,
  is_by_earlier_build: Bool,
) {
  [first, second, third] = samples.spellings(pieces) else panic("there are three")
  in_march((a, _) => {
    if is_by_earlier_build {
      a.save_each(as_saved_before(first), ["02-01"])
    } else {
      a.log_each(first, ["02-01"])
    }

    expect a.log(second, "03-01").int_at("id") == 2
    a.log_each("{second}7", ["02-08", "02-15"])
    expect a.attempts() == [2, 2]

    expect_repeat_of(1, a.log(third, "02-01", "02-01"))
    expect_still_open(2, a.log(third, "03-02", "03-02"))
    expect a.correct(1, third, "02-01", "02-01").status() == 200 and a.actions(1) == ["logged"]
    expect_renamed(0, a.rename(second, third))

    expect a.correct(3, third, "02-08", "02-08").status() == 200 and a.attempts() == [1, 3]
    expect_renamed(1, a.rename("{first}7", third), flagged: true)
    expect_one_flag(a, "03-01")
    expect_renamed(4, a.rename(second, "noise"), flagged: true)
  })
}

type Standing = counts | is_void | is_before_delivery

test "a vehicle that already has two spellings gets no further count, and no repeat" (
  pieces: samples.Pieces,
  first_is: Standing,
  pick: u8,
) {
  names = samples.spellings(pieces).map(name => as_saved_before(name))
  sent = names[Int(pick) % 3]
  in_march((a, _) => {
    first_day = if first_is == :is_before_delivery { "01-01" } else { "02-01" }
    a.save_each(names[0], [first_day])
    a.save_each(names[1], ["02-08"])
    if first_is == :is_void {
      expect a.client.delete("{a.path}/visits/1").status() == 200
    } else {
      // A correction that sends back what the page shows leaves the visit as it is.
      expect a.correct(1, names[0], first_day, first_day).status() == 200
      expect a.actions(1) == ["logged"]
      expect_repeat_of(1, a.log(sent, first_day, first_day))
    }

    expect_repeat_of(2, a.log(sent, "02-08", "02-08"))

    before = a.attempts()
    a.log_each(sent, ["02-15"])
    a.log_each("noise", ["02-22"])
    expect a.rename("noise", sent).int_at("renamed") == 1
    expect a.attempts().size == before.size and a.attempts().sum() == before.sum() + 2
  })
}

// ## The server against a plain model

const vins: List<Text> = ["1HGCM82633A000001", "1HGCM82633A000002"]

// No generated history has this many attempts or days, even with overlaps counted twice.
const out_of_reach = 1000

type CarAt = Int where 0 <= it <= 1
type ProgramId = Int where 1 <= it <= 2
type Nth = Int where 0 <= it <= 5
type FewAttempts = Int where 1 <= it <= 4
type FewDays = Int where 1 <= it <= 25

type Step =
  | log(CarAt, Stay)
  | correct(CarAt, Nth, Stay)
  // These two send the defect and the day in of a visit that's already there.
  | log_again(CarAt, like: Nth, samples.Nights)
  | correct_to_match(CarAt, Nth, like: Nth, samples.Nights)
  | void(CarAt, Nth)
  | rename(CarAt, from: Defect, to: Defect)
  | move(CarAt, ProgramId, Delivery)
  | reverse_last_flag(CarAt)
  | set_terms(ProgramId, model.Months, FewAttempts, FewDays)
  | days_pass(FewDays)
  | terms_out_of_reach
  // Sets both thresholds of the car's program just above its totals.
  | terms_above(CarAt, model.Months)
  // Sets one at its total, and the other out of reach, so that the recount can only go by that one.
  | terms_at(CarAt, model.Months, totals.Rule)

// By 13:00 UTC on this day, the last that a generated visit can have has begun somewhere.
const first_today = 44

// Takes each step on the server and in the model, and then compares all that a caller is shown.
// Entries never change, so they're only compared at the end.
fn play(steps: [Step]) {
  with_server(() => {
    set_today(first_today)
    olga = add_account("olga", :officer)
    program = model.Program { months: 1, attempts: 3, days: 20 }
    var fleet = Fleet {
      programs: [program, program],
      cars: [model.Car {}, model.Car {}],
      today: first_today,
    }

    for _ in fleet.programs {
      expect olga.post("/programs", terms(1, 3, 20)).status() == 201
    }

    for at, own_vin in vins {
      expect register(olga, own_vin).status() == 201
      expect log_claim(olga, "/vehicles/{own_vin}").int_at("id") == at + 1
    }

    for step in steps {
      take_step(olga, edit fleet, step)
      _ = fleet.raise_flags()
      expect_shown(olga, fleet)
    }

    for at, own_car in fleet.cars { expect_entries(olga, vins[at], own_car) }
  })
}

fn set_today(today: Int) { set_clock("{"{date(today)}".trim_prefix("2026-")}T13:00") }

// If the model refuses a stay, checks that the reply does too, for the same reason.
fn is_refused(reply: Reply, own_car: model.Car, stay: Stay, own_id: Int? = none) -> Bool {
  if own_car.repeated_by(stay, own_id) is some(other) {
    expect_repeat_of(other, reply)
    return true
  }

  others = own_car.still_open_with(stay, own_id)
  if others.is_empty() { return false }
  expect reply.status() == 409 and reply.text_at("code") == "visit_still_open"
  expect others.any(other => reply.text_at("error").starts_with("Visit {other} "))
  true
}

fn take_step(client: TestClient, edit fleet: Fleet, step: Step) {
  match step {
    :log(at, stay) => {
      reply = client.post("/vehicles/{vins[at]}/visits", details_of(at, stay))
      if is_refused(reply, fleet.cars[at], stay) { return }
      id = reply.int_at("id")
      fleet.cars[at].save(model.Logged { id, stay: Stay { ..stay, is_void: false } }, "logged")
    }
    :correct(at, nth, stay) => {
      id = fleet.cars[at].visits.get(nth)?.id else return
      reply = client.put("/vehicles/{vins[at]}/visits/{id}", details_of(at, stay))
      if is_refused(reply, fleet.cars[at], stay, id) { return }
      expect reply.status() == 200
      fleet.cars[at].save(model.Logged { id, stay: Stay { ..stay, is_void: false } }, "corrected")
    }
    :log_again(at, nth, nights) => {
      stay = fleet.cars[at].visits.get(nth)?.stay else return
      take_step(client, edit fleet, :log(at, Stay { ..stay, nights }))
    }
    :correct_to_match(at, corrected, nth, nights) => {
      stay = fleet.cars[at].visits.get(nth)?.stay else return
      take_step(client, edit fleet, :correct(at, corrected, Stay { ..stay, nights }))
    }
    :void(at, nth) => {
      model.Logged { id, stay } = fleet.cars[at].visits.get(nth) else return
      expect client.delete("/vehicles/{vins[at]}/visits/{id}").status() == 200
      fleet.cars[at].save(model.Logged { id, stay: Stay { ..stay, is_void: true } }, "voided")
    }
    :rename(at, from, to) => {
      reply = rename(client, "/vehicles/{vins[at]}", from.name, to.name)
      var after = fleet.cars[at]
      renamed = after.rename(from, to)
      if not fleet.cars[at].visits.any(logged => logged.stay.defect == from) {
        expect reply.status() == 400 and reply.text_at("field") == "from"
      } else if after.clash() is some(code) {
        expect reply.status() == 409 and reply.text_at("code") == code
      } else {
        fleet.cars[at] = after
        _ = fleet.raise_flags()
        expect_renamed(renamed, reply, fleet.cars[at].is_flagged())
      }
    }
    :move(at, program_id, delivery) => {
      body = json.object()
        .int("program_id", program_id)
        .text("delivered_on", "{date(model.first_day(delivery))}")
      expect client.put("/vehicles/{vins[at]}", body.finish()).status() == 200
      fleet.cars[at].program_id = program_id
      fleet.cars[at].delivery = delivery
    }
    :reverse_last_flag(at) => {
      is_due = fleet.cars[at].tally(fleet.program_of(fleet.cars[at]), fleet.today).first_to_cross
        is not none
      last = fleet.cars[at].flags.size - 1
      edit flag = fleet.cars[at].flags.get(last) else return
      id = client.get("/vehicles/{vins[at]}").int_at("flags.{last}.id")
      reply = client.post("/vehicles/{vins[at]}/flags/{id}/reversal", `{"reason":"A mistake."}`)
      expect reply.status() == if is_due or flag.is_reversed { 409 } else { 204 }
      if not is_due { flag.is_reversed = true }
    }
    :set_terms(id, months, attempts, days) =>
      set_terms(client, edit fleet, id, model.Program { months, attempts, days })
    :days_pass(days) => {
      fleet.today += days
      set_today(fleet.today)
      wait(6s)  // The server looks for what's due every five.
    }
    :terms_out_of_reach => for id in 1..=2 {
      set_terms(client, edit fleet, id, model.Program {
        months: 1,
        attempts: out_of_reach,
        days: out_of_reach,
      })
    }
    :terms_above(at, months) => set_terms(
      client,
      edit fleet,
      fleet.cars[at].program_id,
      just_above(fleet.cars[at], months, fleet.today),
    )
    :terms_at(at, months, rule) => {
      above = just_above(fleet.cars[at], months, fleet.today)
      program = match rule {
        :attempts => model.Program {
          months,
          attempts: max(above.attempts - 1, 1),
          days: out_of_reach,
        }
        :days_out_of_service => model.Program {
          months,
          attempts: out_of_reach,
          days: max(above.days - 1, 1),
        }
      }

      set_terms(client, edit fleet, fleet.cars[at].program_id, program)
    }
  }
}

// Each car has one claim. A visit can't be sent as void.
fn details_of(at: CarAt, stay: Stay) -> Text {
  json.encode(visits.Visit { ..stay.to_visit(), claim_id: at + 1, is_void: false })
    .replace(`,"is_void":false`, "")
}

fn just_above(own_car: model.Car, months: model.Months, today: Int) -> model.Program {
  tally = own_car.tally(model.Program { months, attempts: 1, days: 1 }, today)
  model.Program { months, attempts: tally.most_attempts() + 1, days: tally.days_out.size + 1 }
}

fn set_terms(client: TestClient, edit fleet: Fleet, id: Int, program: model.Program) {
  reply = client.put("/programs/{id}", terms(program.months, program.attempts, program.days))
  fleet.programs[id - 1] = program
  expect reply.status() == 200 and reply.int_at("newly_flagged") == fleet.raise_flags()
}

fn expect_shown(client: TestClient, fleet: Fleet) {
  listed = client.get("/vehicles")
  var lines = exported(client)
  for at, own_car in fleet.cars {
    (program, page) = (fleet.program_of(own_car), client.get("/vehicles/{vins[at]}"))
    expect_totals(page, "", own_car, program, fleet.today)
    expect_totals(listed, "items.{at}.", own_car, program, fleet.today)

    expect page.int_at("visits.size") == own_car.visits.size
    expect page.int_at("flags.size") == own_car.flags.size
    for nth, flag in own_car.flags {
      shown = json.parse(page.json_at("flags.{nth}"))
      crossing = shown.at("crossing").decode<totals.Crossing>()
      visits.Visit { defect, date_in, date_out, .. } = flag.visit.stay.to_visit()
      expect (crossing.visit_id, crossing.defect) == (flag.visit.id, defect)
      expect (crossing.date_in, crossing.date_out) == (date_in, date_out)
      expect (crossing.rule.name, crossing.total, crossing.threshold)
        == (flag.rule, flag.total, flag.threshold)
      expect page.json_at("flags.{nth}").contains("reversed_by") == flag.is_reversed
    }

    if own_car.is_flagged() {
      expect_line(lines.remove(0), page, own_car.tally(program, fleet.today))
    }
  }

  expect lines.is_empty()
}

fn expect_entries(client: TestClient, own_vin: Str, own_car: model.Car) {
  for logged in own_car.visits {
    page = client.get("/vehicles/{own_vin}/visits/{logged.id}/changes")
    expected = own_car.entries.filter(entry => entry.visit.id == logged.id)
    expect page.int_at("items.size") == expected.size
    for at, entry in expected {
      shown = json.decode<visits.Visit>(page.json_at("items.{at}.visit"))
      expect page.text_at("items.{at}.action") == entry.action
      expect shown == visits.Visit { ..entry.visit.stay.to_visit(), claim_id: shown.claim_id }
    }
  }
}

fn expect_totals(reply: Reply, at: Str, own_car: model.Car, program: model.Program, today: Int) {
  tally = own_car.tally(program, today)
  expect reply.int_at("{at}program_id") == own_car.program_id
  expect reply.text_at("{at}window.first_day") == "{date(model.first_day(own_car.delivery))}"
  expect reply.text_at("{at}window.last_day")
    == "{date(model.last_day(own_car.delivery, program.months))}"
  expect json.decode<Map<Text, Int>>(reply.json_at("{at}attempts"))
    == Map.of(tally.attempts, defect => (copy defect.name, tally.attempts_at(defect)))
  expect reply.int_at("{at}days_out_of_service") == tally.days_out.size
  expect reply.int_at("{at}attempt_threshold") == program.attempts
  expect reply.int_at("{at}day_threshold") == program.days
  expect reply.json_at("{at}is_flagged") == "{own_car.is_flagged()}"
  expect reply.json_at("{at}is_in_shop") == "{own_car.is_in_shop()}"
  if own_car.flag_due_on(program) is some(due) {
    expect reply.text_at("{at}flag_due_on") == "{date(due)}"
  } else {
    shown = if at.is_empty() { reply.body } else { reply.json_at(at.trim_suffix(".")) }
    expect not shown.contains("flag_due_on")
  }
}

// A line of the export says what the vehicle's page does. Of defects that tie, it may name any.
fn expect_line(line: Str, page: Reply, tally: model.Tally) {
  cells = line.split(',').list()
  most_attempted = Defect.from_name(cells[6]).map(defect => tally.attempts_at(defect)) else 0
  expect most_attempted == tally.most_attempts() and cells[7] == "{most_attempted}"

  flag = "flags.{page.int_at("flags.size") - 1}"
  paths: List<Text> = [
    "vin",
    "program_id",
    "window.first_day",
    "window.last_day",
    "days_out_of_service",
    "day_threshold",
    "attempt_threshold",
    "{flag}.id",
    "{flag}.raised_at",
    "{flag}.crossing.rule",
    "{flag}.crossing.visit_id",
    "{flag}.crossing.defect",
    "{flag}.crossing.date_in",
  ]
  date_out = json.parse(page.json_at("{flag}.crossing")).at("date_out").opt_text() else ""
  expect (cells[..6] + cells[8..]).join(",")
    == (paths.map(path => page.json_at(path).replace("\"", "")) + [date_out]).join(",")
}

type Steps = List<Step> where it.size <= 12
type Stays = List<Stay> where it.size <= 5

// Logs the stays, and then voids those that are void. One that's refused takes no place.
fn logging(at: CarAt, stays: Stays) -> List<Step> {
  var steps = stays.map(stay => Step.log(at, stay))
  var accepted = model.Car {}
  for stay in stays {
    if accepted.repeated_by(stay) is not none or not accepted.still_open_with(stay).is_empty() {
      continue
    }

    nth = accepted.visits.size
    accepted.save(model.Logged { id: nth, stay: Stay { ..stay, is_void: false } }, "logged")
    if stay.is_void { steps.push(:void(at, nth)) }
  }

  steps
}

test "the page, the list and the export agree with a plain model" (
  first: Stays,
  second: Stays,
  steps: Steps,
) {
  play(logging(0, first) + logging(1, second) + steps)
}

// Brings the first car to the line by new terms alone. The second has a standing flag throughout,
// which mustn't hide the first from the recount.
fn closing_in(
  stays: Stays,
  months: model.Months,
  rule: totals.Rule,
  was_reversed: Bool,
) -> List<Step> {
  var steps: List<Step> = [
    :log(1, kept_stay(:leak, 0, 9)),
    :terms_at(1, 1, :days_out_of_service),
    :terms_out_of_reach,
  ]
  steps.append(logging(0, stays))
  if was_reversed {
    steps.append([:terms_at(0, 1, rule), :terms_above(0, 1), :reverse_last_flag(0)])
  }

  steps + [:terms_above(0, months), :terms_at(0, months, rule)]
}

test "new terms flag a vehicle that only just reaches them" (
  stays: Stays,
  months: model.Months,
  rule: totals.Rule,
  was_reversed: Bool,
) {
  play(closing_in(stays, months, rule, was_reversed))
}

test "a vehicle that's left in the shop is flagged when the model's is" (
  stays: Stays,
  open: Stay,
  delivery: Delivery,
  days: FewDays,
) {
  var steps: List<Step> = [:terms_out_of_reach, :move(0, 1, delivery)]
  steps.append([:log(0, Stay { ..open, outcome: :in_shop })])
  steps.append(stays.map(stay => Step.log(0, stay)))
  play(steps + [:terms_above(0, 2), :days_pass(1), :days_pass(days)])
}

// `twin` begins on the same day as one of the stays, so that some renames would make a repeat.
test "defects that are merged are counted, flagged or refused as the model's are" (
  stays: Stays,
  twin: Stay,
  to: Defect,
) {
  day_in = stays.first()?.day_in else twin.day_in
  var steps: List<Step> = [:terms_out_of_reach]
  steps.append(logging(0, stays))
  steps.append([:log(0, Stay { ..twin, day_in }), :terms_above(0, 2)])
  play(steps + Defect.all.map(from => Step.rename(0, from, to)))
}

fn kept_stay(defect: Defect, day_in: samples.NearJanuary, nights: samples.Nights) -> Stay {
  Stay { defect, day_in, nights, is_void: false }
}

test "new terms see past overlaps, void visits and a reversed flag" {
  stays: Stays = each(
    [kept_stay(:leak, 3, 0), kept_stay(:leak, 5, 0)],
    [kept_stay(:leak, 3, 0), kept_stay(:leak, 3, 0)],
    [kept_stay(:leak, 3, 1), kept_stay(:leak, 4, 0)],
    [kept_stay(:leak, -1, 5)],
    [kept_stay(:leak, 3, 4), kept_stay(:leak, 4, 3), kept_stay(:brakes, 7, 2)],
    [
      kept_stay(:leak, -2, 4),
      Stay { ..kept_stay(:leak, 9, 9), is_void: true },
      kept_stay(:leak, 30, 3),
    ],
  )
  play(closing_in(stays, 1, each(totals.Rule.all), each(false, true)))
}

test "a window that grows over a visit raises a flag, with the thresholds unchanged" {
  stays: Stays = each(
    [kept_stay(:leak, 1, 0), kept_stay(:leak, 2, 0), kept_stay(:leak, 31, 0)],
    [kept_stay(:leak, 0, 9), kept_stay(:brakes, 22, 9)],
  )
  play(logging(0, stays) + [:set_terms(1, 1, 3, 20), :set_terms(1, 2, 3, 20)])
}
