// Accounts, their tokens, and what each role may do.
import server/access_test { Customer }
import server/scenarios
import server/test_db
import ./helpers { add_account, admin, new_car, terms, with_server, with_token }

with scenarios

test "only an admin hands out tokens, and a new token ends the last one" {
  with_server(() => {
    olga = add_account("olga", :officer)
    expect olga.post("/accounts/2/token", "").status() == 403
    expect olga.post("/accounts", `{"name":"eve","role":"admin"}`).status() == 403
    expect admin().post("/accounts/2/token", "").status() == 201
    expect olga.post("/programs", terms()).status() == 401
  })
}

test "the first admin's new token ends their last, but not ADMIN_TOKEN" {
  with_server(() => {
    first = with_token("first", admin().post("/accounts/1/token", "").text_at("token"))
    second = with_token("second", admin().post("/accounts/1/token", "").text_at("token"))
    body = `{"name":"ann","role":"adviser"}`
    expect first.post("/accounts", body).status() == 401
    expect second.post("/accounts", body).status() == 201
    expect admin().post("/accounts", body).status() == 201
    expect admin().post("/accounts/99/token", "").status() == 404
  })
}

// Passes through each state of a flag, so that every route has a request that works.
fn set_up_dealer(name: Str) -> Customer {
  (adviser, officer) = (add_account(name, :adviser), add_account("{name}-officer", :officer))
  program_id = officer.post("/programs", terms()).int_at("id")
  car = new_car(adviser, program_id, program_id)
  visit_id = car.log("leak", "05-01", "05-30").int_at("id")
  _ = car.rename("leak", "leak")
  _ = car.correct(visit_id, "leak", "05-01", "05-30")

  // With no `date_out` at all, the search finds no new visit that's accepted.
  open = car.details("leak", "05-01").replace(`"outcome"`, `"date_out":null,"outcome"`)
  _ = adviser.put("{car.path}/visits/{visit_id}", open)
  _ = car.void(visit_id)
  _ = car.void(adviser.post("{car.path}/visits", open).int_at("id"))
  _ = car.by(officer).reverse_flag(car.page().int_at("flags.0.id"))

  Customer {
    people: [officer, adviser],
    never_changes: [
      ([adviser], "select * from program"),
      ([adviser], "select id, reversal from flag where reversal is not null"),
      ([adviser, officer], "select id, name, role, token_hash::text from account"),
    ],
    refused: [(adviser, "POST PUT /programs/*"), (adviser, "POST /vehicles/:vin/flags/*")],
  }
}

// This finds each route by itself, including any that are added later.
test "no route lets a stranger in, or an adviser do an officer's work" {
  set_time_limit(5m)
  access_test.run(
    scene => with_server(scene),
    set_up_dealer,
    [:shared("/*"), :untested("/accounts/*")],
    read_rows: test_db.rows,
  )
}
