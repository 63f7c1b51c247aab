// These tests run the real server beside an empty database, on a simulated network and clock. The
// clock starts on 2027-03-01.
import json
import keys { FakeKeys }
import server/db { Schema }
import server/scenarios { Reply, TestClient, anonymous, as_user }
import server/test_db

with scenarios

const admin_token: Str = "the admin's token for tests"

// The test database accepts any client, so its password is empty.
with Keys, KeyChecks =
  FakeKeys.with_keys([("DATABASE_URL", "".bytes), ("ADMIN_TOKEN", admin_token.bytes)])

fn with_server(scene: fn()) { test_db.run(main, database.Migrations.steps, scene) }

// ## Accounts

fn with_token(name: Str, token: Str) -> TestClient {
  as_user(name).with_header("authorization", "Bearer {token}")
}

fn admin() -> TestClient { with_token("admin", admin_token) }

fn add_account(name: Str, role: Role) -> TestClient {
  body = json.object().text("name", name).text("role", role.name).finish()
  id = admin().post("/accounts", body).int_at("id")
  with_token(name, admin().post("/accounts/{id}/token", "").text_at("token"))
}

test "only an admin hands out tokens, and a new token ends the last one" {
  with_server(() => {
    olga = add_account("olga", :officer)
    expect olga.post("/accounts/2/token", "").status() == 403
    expect olga.post("/accounts", `{"name":"eve","role":"admin"}`).status() == 403
    expect admin().post("/accounts/2/token", "").status() == 201
    expect olga.post("/programs", terms()).status() == 401
  })
}

// ## Programs

fn terms(months: Int = 12, attempts: Int = 3, days: Int = 30) -> Text {
  json.object()
    .text("name", "Standard")
    .int("coverage_months", months)
    .int("attempt_threshold", attempts)
    .int("day_threshold", days)
    .finish()
}

test "only an officer adds a program, and its terms have to be positive" {
  with_server(() => {
    (ann, olga) = (add_account("ann", :adviser), add_account("olga", :officer))
    expect anonymous().post("/programs", terms()).status() == 401
    expect ann.post("/programs", terms()).status() == 403
    for bad in [terms(months: 0), terms(attempts: 0), terms(days: -1)] {
      expect olga.post("/programs", bad).status() == 400
    }

    expect olga.post("/programs", terms()).int_at("id") == 1
    expect ann.get("/programs").int_at("items.0.coverage_months") == 12
    expect ann.get("/programs/1").int_at("day_threshold") == 30
    expect ann.get("/programs/2").status() == 404
  })
}

// ## Vehicles

const vin: Str = "1HGCM82633A004352"
const car: Str = "/vehicles/1HGCM82633A004352"

fn register(
  client: TestClient,
  new_vin: Str,
  program_id: Int = 1,
  delivered_on: Str = "2026-01-01",
) -> Reply {
  body = json.object()
    .text("vin", new_vin)
    .int("program_id", program_id)
    .text("delivered_on", delivered_on)
  client.post("/vehicles", body.finish())
}

// Runs a scene with an adviser and an officer. `car` is covered for all of 2026 by program 1, whose
// thresholds are 3 attempts and 30 days.
fn with_car(scene: fn(TestClient, TestClient)) {
  with_server(() => {
    (ann, olga) = (add_account("ann", :adviser), add_account("olga", :officer))
    expect olga.post("/programs", terms()).status() == 201
    expect register(ann, vin).status() == 201
    scene(ann, olga)
  })
}

test "a vehicle gets its window from its program and its day of delivery" {
  with_car((ann, _) => {
    shown = ann.get(car)
    expect shown.text_at("window.first_day") == "2026-01-01"
    expect shown.text_at("window.last_day") == "2026-12-31"
    expect anonymous().get(car).status() == 401
    expect ann.get("/vehicles/1HGCM82633A000000").status() == 404
  })
}

test "a vehicle is registered once, with a real VIN, program and day" {
  with_car((ann, _) => {
    other = "1HGCM82633A000001"
    expect register(ann, vin).text_at("code") == "vin_taken"
    expect register(ann, vin.lower_ascii()).text_at("field") == "vin"
    expect register(ann, other, program_id: 2).text_at("field") == "program_id"
    expect register(ann, other, delivered_on: "2027-03-02").text_at("field") == "delivered_on"
    expect register(ann, other, delivered_on: "0026-01-01").text_at("field") == "delivered_on"
    expect register(ann, other, delivered_on: "2027-03-01").status() == 201
  })
}
