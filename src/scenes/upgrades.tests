// Upgrades: what the service makes of a database that an earlier build left.
import json
import sql
import server/db
import server/scenarios { TestClient, becomes_true }
import server/test_db
import ./helpers {
  Car, add_account, admin, car_numbered, expect_renamed, expect_repeat_of, is_flagged, message_ids,
  terms, waiting_flags, with_car, with_server,
}

with scenarios

// ## From before repeats were refused

// How many migrations the last build that accepted repeats had.
const steps_with_repeats = 15

// Like `with_car`, but that build has saved two claims, and one stay as visits 1 to 4, which raised
// flag 1. `later` is what it did after that.
fn with_saved_repeats(later: [Sql] = [], scene: fn(Car, TestClient)) {
  saved: Sql = """
    insert into program (name, coverage_months, attempt_threshold, day_threshold) values ('Standard', 18, 4, 30);
    insert into vehicle values ('1HGCM82633A000001', 1, '2026-01-15');
    insert into claim (vin, complaint) select vin, 'It stalls.' from vehicle, generate_series(1, 2);
    with logged as (
      insert into visit (vin, claim_id, defect, date_in, date_out, outcome, is_void)
      select vin, 1, 'stalling', '2026-03-02', '2026-03-04', 'not_repaired', false from vehicle, generate_series(1, 4)
      returning *)
    insert into flag (vin, visit_id, defect, date_in, date_out, rule, total, threshold, raised_at)
      select vin, id, defect, date_in, date_out, 'attempts', 4, 4, now() from logged where id = 4
    """
  with_server(
    steps_with_repeats,
    [saved] + later,
    () => scene(car_numbered(add_account("ann", :adviser), 1), add_account("olga", :officer)),
  )
}

test "a visit that an earlier build saved begins with its details at the upgrade, by nobody" {
  later: List<Sql> = [
    "update visit set claim_id = 2, defect = 'brakes', date_out = '2026-03-09', outcome = 'repaired' where id = 2",
    "update visit set is_void = true where id = 3",
  ]
  with_saved_repeats(later, (car, _) => {
    for id in 1..=4 {
      shown = car.page().json_at("visits.{id - 1}")
      expected = json.object()
        .int("id", id)
        .text("action", "logged")
        .put("visit", json.decode<json.RawJson>(shown))
      expect car.entries(id).json_at("items") == "[{expected.finish()}]"
    }
  })
}

test "saved repeats still count, block nothing else, and can be voided" {
  with_saved_repeats((car, olga) => {
    expect car.page().int_at("attempts.stalling") == 4 and is_flagged(car.page())
    for id in 1..=4 { expect car.actions(id) == ["logged"] }
    expect car.log("brakes", "04-01", "04-01").status() == 201
    expect car.correct(5, "brakes", "04-02", "04-02").status() == 200
    expect car.log_claim().status() == 201
    expect car.by(olga).move(1, "01-16").status() == 200

    for id in 2..=4 {
      expect car.void(id).status() == 200
      expect car.actions(id) == ["logged", "voided"]
    }

    expect car.page().int_at("attempts.stalling") == 1
    expect car.by(olga).reverse_flag(1).status() == 204
  })
}

test "a saved repeat can be corrected, but no other can join it" {
  with_saved_repeats((car, _) => {
    expect car.correct(2, "stalling", "03-02", "03-09").status() == 200
    expect car.days() == 8
    expect_repeat_of(1, car.log("stalling", "03-02", "03-04"))

    expect car.correct(3, "stalling", "04-01", "04-01").status() == 200
    expect_repeat_of(3, car.correct(2, "stalling", "04-01", "04-01"))
    expect_repeat_of(1, car.correct(3, "stalling", "03-02", "03-04"))
    expect car.void(4).status() == 200
    expect_repeat_of(1, car.correct(4, "stalling", "03-02", "03-04"))
  })
}

test "new terms count saved repeats" {
  with_saved_repeats((car, olga) => {
    expect olga.put("/programs/1", terms(18, 5, 30)).int_at("newly_flagged") == 0
    expect car.by(olga).reverse_flag(1).status() == 204
    expect olga.put("/programs/1", terms(18, 4, 30)).int_at("newly_flagged") == 1
    expect car.page().int_at("flags.1.crossing.visit_id") == 4
  })
}

test "saved repeats are renamed together, but no other visit can join them" {
  with_saved_repeats((car, _) => {
    expect car.log("brakes", "03-02", "03-02").int_at("id") == 5
    expect_repeat_of(5, car.rename("stalling", "brakes"))
    expect_repeat_of(1, car.rename("brakes", "stalling"))
    expect_renamed(0, car.rename("stalling", "stalling"), flagged: true)
    expect_renamed(4, car.rename("stalling", "stalls"), flagged: true)
    expect car.page().int_at("attempts.stalls") == 4
  })
}

test "a name that an earlier build saved with an invisible character stays apart from a rename" {
  later: List<Sql> = ["update visit set defect = 'stal' || chr(173) || 'ling' where id = 1"]
  with_saved_repeats(later, (car, _) => {
    expect_renamed(3, car.rename("stalling", "stalls"), flagged: true)
    expect car.page().text_at("visits.0.defect") == "stal\u{ad}ling"
  })
}

// That build may have tried it already. It made the id from the flag's and the database's.
test "a mail that an earlier build left waiting has the id that it gave it" {
  later: List<Sql> = ["update st_database set id = 'a known database'"]
  with_saved_repeats(later, (_, _) => {
    expect becomes_true(5s, () => waiting_flags() == 0)
    expect message_ids(scenarios.Checkpoint {})
      == ["<a0ba9f5b7756af536f6a0e79252f7bff@example.com>"]
  })
}

// ## From later builds

// How many migrations the last build without open visits had.
const steps_before_open_visits = 22

test "a visit that an earlier build saved as awaiting parts stays closed, with the same entries" {
  saved: Sql = """
    insert into program values (1, 'Standard', 18, 4, 30);
    insert into vehicle values ('1HGCM82633A000001', 1, '2026-01-15');
    insert into claim values (1, '1HGCM82633A000001', 'It grinds.');
    with logged as (
      insert into visit values (1, '1HGCM82633A000001', 1, 'gearbox', '2026-03-01', '2026-03-05', 'awaiting_parts', false)
      returning *)
    insert into visit_change (visit_id, action, changed_by, claim_id, defect, date_in, date_out, outcome, is_void)
      select id, 'logged', 1, claim_id, defect, date_in, date_out, outcome, is_void from logged
    """
  with_server(steps_before_open_visits, [saved], () => {
    car = car_numbered(admin(), 1)
    (shown, page) = (car.page(), car.entries(1))
    expect shown.int_at("days_out_of_service") == 5 and car.actions(1) == ["logged"]
    expect page.int_at("items.0.changed_by") == 1
    expect page.json_at("items.0.visit") == shown.json_at("visits.0")
  })
}

test "a name or a reason that an earlier build saved can still be read" {
  with_car((car, _) => {
    car.raise_flag()
    expect car.void(1).status() == 200
    blank: Str = "\u{200b}"
    with db.Pool = db.new_pool(), db.Db = test_db.of_scene() {
      db.transaction(tx => {
        tx.execute("update program set name = {blank}")
        tx.execute("""
          update flag set reversal = jsonb_build_object(
            'reversed_by', 3, 'reversed_at', '2027-03-01T09:00:00Z', 'reason', {blank}::text)
          """)
      })
    }

    expect car.client.get("/programs").text_at("items.0.name") == blank
    expect car.page().text_at("flags.0.reversal.reason") == blank
    car.raise_flag()
  })
}
