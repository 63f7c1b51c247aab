// Logging claims and visits, correcting them, and refusing a repeat.
import tasks
import server/db
import server/scenarios
import server/test_db
import ./helpers { Car, car_numbered, expect_repeat_of, register, with_car }

with scenarios

test "a complaint can have 2,000 characters, and no more" {
  with_car((car, _) => {
    expect car.log_claim("é".repeat(2000)).status() == 201
    refused = car.log_claim("é".repeat(2001))
    expect refused.status() == 400 and refused.text_at("field") == "complaint"
  })
}

// test/two_servers.py logs them all by requests.
test "a vehicle with 1,000 claims takes no more, but still takes a visit" {
  with_car((car, _) => {
    with db.Pool = db.new_pool(), db.Db = test_db.of_scene() {
      db.transaction(tx => tx.execute("""
        insert into claim (vin, complaint) select vin, 'It leaks.' from vehicle, generate_series(2, 999)
        """))
    }

    expect car.log_claim().int_at("id") == 1000
    refused = car.log_claim()
    expect refused.status() == 409 and refused.text_at("code") == "too_many"
    expect refused.text_at("error") == "A vehicle can have at most 1000 claims and 1000 visits."
    expect car.log("leak", "02-01", "02-01").status() == 201
  })
}

test "the totals run across claims, and a defect's case doesn't matter" {
  with_car(months: 12, delivered_on: "01-01", (car, _) => {
    expect car.log("stalling", "02-01", "02-05").status() == 201
    expect car.with_new_claim().log(" Stalling", "02-05", "02-06").status() == 201
    expect car.log("stalling", "2027-01-01", "2027-02-28").status() == 201

    shown = car.page()
    expect shown.json_at("attempts") == `{"stalling":2}`
    expect shown.int_at("days_out_of_service") == 6
    expect shown.int_at("claims.size") == 2 and shown.int_at("visits.size") == 3
    expect shown.text_at("visits.1.date_in") == "2026-02-05"
  })
}

test "a visit needs a defect, possible dates and one of the vehicle's own claims" {
  with_car((car, _) => {
    expect car.log(" ", "02-01", "02-01").text_at("field") == "defect"
    expect car.log("leak", "02-02", "02-01").text_at("field") == "date_out"
    expect car.log("leak", "2027-03-01", "2027-03-02").text_at("field") == "date_out"

    other = car_numbered(car.client, 2)
    expect other.log_claim().status() == 404
    expect register(car.client, other.vin).status() == 201
    expect Car { ..other, claim_id: car.claim_id }.log("leak", "02-01", "02-01").text_at("field")
      == "claim_id"
    expect car.page().int_at("visits.size") == 0 and other.page().int_at("visits.size") == 0
  })
}

test "a retry doesn't count an attempt twice, even if a reply is lost" {
  with_car((car, _) => {
    retrying = car.retrying()
    _ = simulate(only: [:lost_reply], () => retrying.log("leak", "02-01", "02-01"))
    expect retrying.log("leak", "02-01", "02-01").status() == 201
    expect car.page().int_at("attempts.leak") == 1
    expect car.actions(car.page().int_at("visits.0.id")) == ["logged"]
  })
}

test "a void visit counts again once it's corrected, but only through its own vehicle" {
  with_car((car, _) => {
    other = car_numbered(car.client, 2)
    expect register(car.client, other.vin).status() == 201
    expect car.log("leak", "05-01", "05-02").status() == 201
    expect other.void(1).status() == 404
    expect other.correct(1, "leak", "05-01", "05-02").status() == 404

    expect car.void(1).status() == 200
    expect car.correct(1, "leak", "05-01", "05-02").status() == 200
    expect car.days() == 2
  })
}

// ## Repeats

test "one stay that's entered again and again is one attempt, and raises no flag" {
  with_car((car, _) => {
    id = car.log("stalling", "03-02", "03-04").int_at("id")
    for _ in 0..3 { expect_repeat_of(id, car.log("stalling", "03-02", "03-04")) }

    expect_repeat_of(id, car.with_new_claim().log(" STALLING", "03-02", "03-09"))

    shown = car.page()
    expect shown.int_at("visits.size") == 1 and shown.json_at("attempts") == `{"stalling":1}`
    expect shown.int_at("days_out_of_service") == 3 and shown.int_at("flags.size") == 0
    expect car.actions(id) == ["logged"]
  })
}

test "other overlaps are accepted, but a correction can't make a repeat" {
  with_car((car, _) => {
    expect car.log("stalling", "03-02", "03-04").status() == 201
    expect car.log("brakes", "03-02", "03-04").status() == 201
    expect car.log("stalling", "03-04", "03-06").status() == 201
    shown = car.page()
    expect shown.int_at("attempts.stalling") == 2 and shown.int_at("attempts.brakes") == 1
    expect shown.int_at("days_out_of_service") == 5

    expect_repeat_of(1, car.correct(3, "stalling", "03-02", "03-06"))
    expect_repeat_of(1, car.correct(2, "stalling", "03-02", "03-04"))
    expect car.page().body == shown.body
    expect car.actions(2) == ["logged"] and car.actions(3) == ["logged"]

    expect car.correct(1, "stalling", "03-02", "03-08").status() == 200
    expect car.days() == 7
  })
}

test "a void visit can be logged again, and then can't be brought back until that one is void" {
  with_car((car, _) => {
    expect car.log("stalling", "03-02", "03-04").int_at("id") == 1
    expect car.void(1).status() == 200
    expect car.log("stalling", "03-02", "03-04").int_at("id") == 2
    expect_repeat_of(2, car.correct(1, "stalling", "03-02", "03-04"))

    expect car.void(2).status() == 200
    expect car.correct(1, "stalling", "03-02", "03-04").status() == 200
    expect car.page().int_at("attempts.stalling") == 1
    expect car.actions(1) == ["logged", "voided", "corrected"]
  })
}

test "a repeat that's wrong in another way gets that refusal, and a retry gets its first reply" {
  with_car((car, _) => {
    retrying = car.retrying()
    for _ in 0..2 {
      reply = retrying.log("stalling", "03-02", "03-04")
      expect reply.status() == 201 and reply.int_at("id") == 1
    }

    expect car.actions(1) == ["logged"]

    expect car.log("brakes", "03-02", "03-04").int_at("id") == 2
    no_such_claim = Car { ..car, claim_id: 2 }
    expect no_such_claim.log("stalling", "03-02", "03-04").text_at("field") == "claim_id"
    expect no_such_claim.correct(2, "stalling", "03-02", "03-04").text_at("field") == "claim_id"
    expect car.log("stalling", "03-02", "03-01").text_at("field") == "date_out"
    expect car.correct(9, "stalling", "03-02", "03-04").status() == 404
  })
}

test "of eight callers who send one visit at once, one logs it" {
  with_car((car, olga) => {
    clients = [car.client, olga]
    replies = tasks.map_index(8, i => car.by(clients[i % 2]).log("stalling", "03-02", "03-04"))
    shown = car.page()
    expect shown.int_at("visits.size") == 1 and replies.count(reply => reply.status() == 201) == 1
    for refused in replies.filter(reply => reply.status() != 201) {
      expect_repeat_of(shown.int_at("visits.0.id"), refused)
    }
  })
}

test "a correction that races with another, or with a new visit, makes no repeat" {
  with_car((car, olga) => {
    expect car.log("stalling", "03-02", "03-04").status() == 201
    expect car.void(1).status() == 200
    expect car.log("brakes", "03-02", "03-04").status() == 201

    is_new = each(false, true)
    statuses = simulate(only: [], () => tasks.map_index(2, i => {
      if i == 0 {
        car.correct(1, "stalling", "03-02", "03-04").status()
      } else if is_new {
        car.by(olga).log("stalling", "03-02", "03-04").status()
      } else {
        car.by(olga).correct(2, "stalling", "03-02", "03-04").status()
      }
    }))

    expect statuses == [200, 409] or statuses == [409, if is_new { 201 } else { 200 }]
    expect car.page().int_at("attempts.stalling") == 1
  })
}
