// What the scenes in this folder share. A scene runs the real server beside a database of its own,
// on a simulated network and clock. The clock starts on 2027-03-01.
//
// Put a new test in the file for its subject, and begin it with `with_car`. A helper that only one
// file needs stays in that file.
import json
import sql
import time
import server/db { Schema }
import server/scenarios { Reply, TestClient, as_user, checkpoint, mail_relay_address, move_clock }
import server/test_db
import ../access { Role }
import ../database
import ../main
import ../totals

// ## Dates

// A date in a scene is written as "03-10", which is in 2026, or in full for another year.
pub fn full_date(day: Str) -> Text {
  if day.size == 5 { "2026-{day}" } else { day }
}

// Sets the clock to a time in 2026, in UTC, such as "03-10T13:00".
pub fn set_clock(to: Str) {
  moment = time.parse("2026-{to}:00Z") else panic("not a time")
  move_clock(moment - Moment.from_ms(checkpoint().at))
}

// ## Beginning a scene

const admin_token: Str = "the admin's token for tests"

// Runs a scene with nothing but the first admin. To test an upgrade, give the number of migrations
// that an earlier build had, and the rows that it saved.
pub fn with_server(migrations: Int? = none, saved: [Sql] = [], scene: fn()) {
  steps = database.Migrations.steps
  settings: List<Text> = [
    "ADMIN_TOKEN={admin_token}",
    "SMTP={mail_relay_address("smtp")}",
    "MAIL_FROM=tracker@example.com",
    "CASE_DESK=desk@example.com",
  ]
  test_db.run(
    main.main,
    steps[..(migrations else steps.size)],
    settings: settings.map(line => line[..]),
    inserts: saved,
    scene,
  )
}

// Runs a scene with vehicle 1, whose client is the adviser Ann, and with the officer Olga. They
// have accounts 2 and 3. The vehicle is in program 1, whose day threshold is 30, and has claim 1.
pub fn with_car(
  months: Int = 18,
  attempts: Int = 4,
  delivered_on: Str = "01-15",
  now: Str? = none,
  scene: fn(Car, TestClient),
) {
  with_server(() => {
    if now is some(time_of_day) { set_clock(time_of_day) }
    (ann, olga) = (add_account("ann", :adviser), add_account("olga", :officer))
    expect olga.post("/programs", terms(months, attempts)).status() == 201
    car = new_car(ann, 1, delivered_on: delivered_on)
    expect car.claim_id == 1
    scene(car, olga)
  })
}

// Runs a scene from 03-10 13:00, with three vehicles. The first two have visits open from 03-01 and
// 03-06, and the third only a closed one.
pub fn with_three_cars(scene: fn(Car, Car, Car, TestClient)) {
  with_car(now: "03-10T13:00", (a, olga) => {
    (b, c) = (new_car(a.client, 2), new_car(a.client, 3))
    expect a.log("gearbox", "03-01").status() == 201 and a.due() == "03-30"
    expect b.log("gearbox", "03-06").status() == 201 and b.due() == "04-04"
    expect c.log("gearbox", "03-01", "03-02").status() == 201
    scene(a, b, c, olga)
  })
}

// ## Accounts and programs

pub fn with_token(name: Str, token: Str) -> TestClient {
  as_user(name).with_header("authorization", "Bearer {token}")
}

pub fn admin() -> TestClient { with_token("admin", admin_token) }

pub fn add_account(name: Str, role: Role) -> TestClient {
  body = json.object().text("name", name).text("role", role.name).finish()
  id = admin().post("/accounts", body).int_at("id")
  with_token(name, admin().post("/accounts/{id}/token", "").text_at("token"))
}

// Returns the body that adds or changes a program.
pub fn terms(months: Int = 18, attempts: Int = 4, days: Int = 30) -> Text {
  json.object()
    .text("name", "Standard")
    .int("coverage_months", months)
    .int("attempt_threshold", attempts)
    .int("day_threshold", days)
    .finish()
}

// ## Vehicles

// A vehicle, the client who sends its requests, and the claim that its visits are for.
pub data Car { client: TestClient, vin: Text, path: Text, claim_id: Int }

pub fn vin_of(number: Int) -> Text { "1HGCM82633A{number.zero_pad(6)}" }

// This sends nothing, so the vehicle and its claim may not exist.
pub fn car_numbered(client: TestClient, number: Int) -> Car {
  Car { client, vin: vin_of(number), path: "/vehicles/{vin_of(number)}", claim_id: 1 }
}

pub fn register(
  client: TestClient,
  vin: Str,
  program_id: Int = 1,
  delivered_on: Str = "01-15",
) -> Reply {
  body = json.object()
    .text("vin", vin)
    .int("program_id", program_id)
    .text("delivered_on", full_date(delivered_on))
  client.post("/vehicles", body.finish())
}

// Registers a vehicle, and logs a claim for it.
pub fn new_car(
  client: TestClient,
  number: Int,
  program_id: Int = 1,
  delivered_on: Str = "01-15",
) -> Car {
  expect register(client, vin_of(number), program_id, delivered_on).status() == 201
  car_numbered(client, number).with_new_claim()
}

pub fn Car.with_new_claim(self) -> Car { Car { ..self, claim_id: @log_claim().int_at("id") } }

// The same vehicle, with another client sending its requests.
pub fn Car.by(self, client: TestClient) -> Car { Car { ..self, client } }

// The same vehicle, with one idempotency key on all of its requests.
pub fn Car.retrying(self) -> Car { @by(@client.with_header("idempotency-key", "k")) }

// ## Changing a vehicle

pub fn Car.log_claim(self, complaint: Str = "It stalls at lights.") -> Reply {
  @client.post("{@path}/claims", json.object().text("complaint", complaint).finish())
}

// Returns a visit's body. With no day out, the visit is open.
pub fn Car.details(self, defect: Str, day_in: Str, day_out: Str? = none) -> Text {
  body = json.object()
    .int("claim_id", @claim_id)
    .text("defect", defect)
    .text("date_in", full_date(day_in))
  last = day_out else return body.text("outcome", "in_shop").finish()
  body.text("date_out", full_date(last)).text("outcome", "repaired").finish()
}

pub fn Car.log(self, defect: Str, day_in: Str, day_out: Str? = none) -> Reply {
  @client.post("{@path}/visits", @details(defect, day_in, day_out))
}

// Logs a one-day visit on each of the days.
pub fn Car.log_each(self, defect: Str, days: [Str]) {
  for on in days { expect @log(defect, on, on).status() == 201 }
}

// Logs a visit that's long enough to raise a flag.
pub fn Car.raise_flag(self) { expect is_flagged(@log("leak", "05-01", "05-30")) }

pub fn Car.correct(self, id: Int, defect: Str, day_in: Str, day_out: Str? = none) -> Reply {
  @client.put("{@path}/visits/{id}", @details(defect, day_in, day_out))
}

pub fn Car.void(self, id: Int) -> Reply { @client.delete("{@path}/visits/{id}") }

pub fn Car.rename(self, from: Str, to: Str) -> Reply {
  @client.post("{@path}/defects/rename", json.object().text("from", from).text("to", to).finish())
}

// This and the next are for an officer, as in `car.by(olga).move(2, "01-15")`.
pub fn Car.move(self, program_id: Int, delivered_on: Str) -> Reply {
  body = json.object().int("program_id", program_id).text("delivered_on", full_date(delivered_on))
  @client.put(@path, body.finish())
}

pub fn Car.reverse_flag(self, id: Int, reason: Str = "It was another car.") -> Reply {
  @client.post("{@path}/flags/{id}/reversal", json.object().text("reason", reason).finish())
}

// ## Reading a vehicle

pub fn Car.page(self) -> Reply { @client.get(@path) }
pub fn Car.days(self) -> Int { @page().int_at("days_out_of_service") }
pub fn Car.is_in_shop(self) -> Bool { @page().json_at("is_in_shop") == "true" }

pub fn Car.due(self) -> Text? {
  json.parse(@page().body).at("flag_due_on").opt_text().map(due => copy due.trim_prefix("2026-"))
}

// Returns each visit's defect, in the page's order.
pub fn Car.defects(self) -> List<Text> {
  page = @page()
  List.filled_by(page.int_at("visits.size"), at => page.text_at("visits.{at}.defect"))
}

pub fn Car.crossing(self, nth: Int = 0) -> totals.Crossing {
  json.decode<totals.Crossing>(@page().json_at("flags.{nth}.crossing"))
}

pub fn Car.entries(self, visit_id: Int) -> Reply {
  @client.get("{@path}/visits/{visit_id}/changes")
}

pub fn Car.actions(self, visit_id: Int) -> List<Text> {
  page = @entries(visit_id)
  List.filled_by(page.int_at("items.size"), at => page.text_at("items.{at}.action"))
}

// ## Replies

pub fn is_flagged(reply: Reply) -> Bool { reply.json_at("is_flagged") == "true" }

pub fn expect_repeat_of(id: Int, reply: Reply) {
  expect reply.status() == 409 and reply.text_at("code") == "repeated_visit"
  expect reply.text_at("error").starts_with("Visit {id} ")
}

pub fn expect_still_open(other_id: Int, reply: Reply) {
  expect reply.status() == 409 and reply.text_at("code") == "visit_still_open"
  expect reply.text_at("error").starts_with("Visit {other_id} ")
}

pub fn expect_renamed(visits_changed: Int, reply: Reply, flagged: Bool = false) {
  expect reply.status() == 200 and reply.int_at("renamed") == visits_changed
  expect is_flagged(reply) == flagged
}

// ## The list and the export

// Returns the VINs on the first page of the list.
pub fn listed(client: TestClient, query: Str) -> List<Text> {
  page = client.get("/vehicles?{query}")
  List.filled_by(page.int_at("items.size"), at => page.text_at("items.{at}.vin"))
}

// Returns the export's lines after its header, with no quotes around their cells.
pub fn exported(client: TestClient) -> List<Text> {
  client.get("/flagged-vehicles.csv").body.lines()[1..].map(line => line.replace("\"", ""))
}

// ## Mail

pub const to_desk: Str = "MAIL desk@example.com"

// Returns the ids of the flags that the relay has been sent since then, in order of id.
pub fn mailed_flags(since: scenarios.Checkpoint) -> List<Int> {
  since.outgoing_calls(to_desk).map(call => flag_in(call.body)).sorted()
}

fn flag_in(mail_text: Str) -> Int {
  (_, rest) = mail_text.cut_text("(flag ")
  (rest else "").cut(')').0.to_int() else panic("a mail names its flag")
}

pub fn waiting_flags() -> Int {
  test_db.rows("select id from flag where notified_at is null").size
}

pub fn message_ids(since: scenarios.Checkpoint) -> List<Text> {
  since.outgoing_calls(to_desk).map(call => call.header("message-id"))
}
