// These tests run the real server beside an empty database, on a simulated network and clock. The
// clock starts on 2027-03-01.
import json
import keys { FakeKeys }
import server/db { Schema }
import server/scenarios { Reply, TestClient, anonymous, as_user }
import server/test_db

with scenarios

const admin_token: Str = "the admin's token for tests"

// The test database accepts any client, so its password is empty.
with Keys, KeyChecks =
  FakeKeys.with_keys([("DATABASE_URL", "".bytes), ("ADMIN_TOKEN", admin_token.bytes)])

fn with_server(scene: fn()) { test_db.run(main, database.Migrations.steps, scene) }

// ## Accounts

fn with_token(name: Str, token: Str) -> TestClient {
  as_user(name).with_header("authorization", "Bearer {token}")
}

fn admin() -> TestClient { with_token("admin", admin_token) }

fn add_account(name: Str, role: Role) -> TestClient {
  body = json.object().text("name", name).text("role", role.name).finish()
  id = admin().post("/accounts", body).int_at("id")
  with_token(name, admin().post("/accounts/{id}/token", "").text_at("token"))
}

test "only an admin hands out tokens, and a new token ends the last one" {
  with_server(() => {
    olga = add_account("olga", :officer)
    expect olga.post("/accounts/2/token", "").status() == 403
    expect olga.post("/accounts", `{"name":"eve","role":"admin"}`).status() == 403
    expect admin().post("/accounts/2/token", "").status() == 201
    expect olga.post("/programs", terms()).status() == 401
  })
}

// ## Programs

fn terms(months: Int = 12, attempts: Int = 3, days: Int = 30) -> Text {
  json.object()
    .text("name", "Standard")
    .int("coverage_months", months)
    .int("attempt_threshold", attempts)
    .int("day_threshold", days)
    .finish()
}

test "only an officer adds a program, and its terms have to be positive" {
  with_server(() => {
    (ann, olga) = (add_account("ann", :adviser), add_account("olga", :officer))
    expect anonymous().post("/programs", terms()).status() == 401
    expect ann.post("/programs", terms()).status() == 403
    for bad in [terms(months: 0), terms(attempts: 0), terms(days: -1)] {
      expect olga.post("/programs", bad).status() == 400
    }

    expect olga.post("/programs", terms()).int_at("id") == 1
  })
}
