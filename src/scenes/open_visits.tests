// Visits whose vehicle is still in the shop, and the day that its flag is due.
import tasks
import server/scenarios { becomes_true, checkpoint, last_as_reply }
import ./helpers {
  Car, expect_repeat_of, expect_still_open, exported, is_flagged, new_car, set_clock, terms,
  to_desk, waiting_flags, with_car,
}

with scenarios

test "an open visit gains a day at 12:00 UTC, with no entry, and closing it today changes no total" {
  with_car(now: "03-10T13:00", (car, olga) => {
    expect car.log("gearbox", "03-01").status() == 201
    expect car.page().int_at("attempts.gearbox") == 1 and car.days() == 10
    expect car.page().text_at("visits.0.outcome") == "in_shop"
      and not car.page().contains("date_out")

    for (now, days) in [("03-11T11:59", 10), ("03-11T12:00", 11), ("03-12T00:00", 11)] {
      set_clock(now)
      expect car.days() == days
        and olga.get("/vehicles").int_at("items.0.days_out_of_service") == days
    }

    expect car.actions(1) == ["logged"]
    expect car.correct(1, "gearbox", "03-01", "03-11").status() == 200
    expect car.page().int_at("attempts.gearbox") == 1 and car.days() == 11
    set_clock("03-15T13:00")
    expect car.days() == 11

    for _ in 0..2 { expect car.correct(1, "gearbox", "03-01").status() == 200 }
    expect car.days() == 15 and car.actions(1) == ["logged", "corrected", "corrected"]
  })
}

test "a visit has no day out just when it's open, and its day in has begun somewhere" {
  with_car(now: "03-10T13:00", (car, olga) => {
    set_clock("03-10T09:00")
    (open, closed) = (car.details("leak", "03-01"), car.details("leak", "03-01", "03-02"))
    with_null = closed.replace(`"2026-03-02"`, "null")
    for bad in [
      closed.replace("repaired", "in_shop"),
      open.replace("in_shop", "awaiting_parts"),
      with_null,
    ] {
      refused = olga.post("{car.path}/visits", bad)
      expect refused.status() == 400 and refused.text_at("field") == "date_out"
    }

    refused = car.log("leak", "03-11")
    expect refused.status() == 400 and refused.text_at("field") == "date_in"
    set_clock("03-10T11:00")
    expect car.log("leak", "03-11").status() == 201
    expect car.page().int_at("attempts.leak") == 1 and car.days() == 1 and car.due() == "04-09"

    expect olga.put("{car.path}/visits/1", with_null).text_at("field") == "date_out"
    expect olga.put("{car.path}/visits/1", with_null.replace("repaired", "in_shop")).status() == 200
    expect car.days() == 9
  })
}

test "an open visit is an attempt at once, and its flag, mail and line have no day out" {
  with_car(now: "03-10T13:00", (car, olga) => {
    since = checkpoint()
    for on in ["02-01", "02-08", "02-15"] { expect not is_flagged(car.log("stalling", on, on)) }
    expect is_flagged(car.log("stalling", "03-10"))
    crossing = car.page().json_at("flags.0.crossing")
    expect car.page().text_at("flags.0.crossing.rule") == "attempts"
      and not crossing.contains("date_out")

    expect becomes_true(5s, () => waiting_flags() == 0)
    notice = last_as_reply(since.outgoing_calls(to_desk))
    expect notice.contains("The vehicle is still in the shop.") and not notice.contains("Out:")

    expect car.correct(4, "stalling", "03-10", "03-10").status() == 200
    expect car.page().json_at("flags.0.crossing") == crossing
    expect exported(olga)[0].ends_with(",attempts,4,stalling,2026-03-10,")
  })
}

test "an open visit stops counting when the window closes, and counts on if new terms extend it" {
  with_car(now: "03-10T13:00", (a, olga) => {
    expect olga.put("/programs/1", terms(2, 4, 30)).status() == 200
    expect a.log("gearbox", "03-01").status() == 201 and a.days() == 10
    expect a.due() is none

    set_clock("05-01T13:00")
    b = new_car(a.client, 2)
    expect b.log("gearbox", "03-15").status() == 201
    expect a.days() == 14 and not is_flagged(a.page()) and a.is_in_shop()
    expect b.days() == 0 and b.page().json_at("attempts") == `{}`

    expect olga.put("/programs/1", terms(18, 4, 30)).int_at("newly_flagged") == 2
    expect a.page().int_at("flags.0.crossing.total") == 62
    expect b.page().int_at("flags.0.crossing.total") == 48
  })
}

test "the day that a flag is due follows every change at once" {
  with_car(now: "03-10T13:00", (car, olga) => {
    expect car.due() is none
    expect car.log("gearbox", "03-01").status() == 201 and car.due() == "03-30"
    expect olga.get("/vehicles").text_at("items.0.flag_due_on") == "2026-03-30"
    expect car.log("brakes", "02-01", "02-10").status() == 201 and car.due() == "03-20"
    expect car.by(olga).void(2).status() == 200 and car.due() == "03-30"
    expect car.correct(1, "gearbox", "03-01", "03-10").status() == 200 and car.due() is none
    expect car.correct(1, "gearbox", "03-02").status() == 200 and car.due() == "03-31"

    expect olga.put("/programs/1", terms(2, 4, 30)).status() == 200 and car.due() is none
    expect olga.put("/programs/1", terms(18, 4, 40)).status() == 200 and car.due() == "04-10"

    expect olga.post("/programs", terms(18, 4, 15)).int_at("id") == 2
    expect car.by(olga).move(2, "03-05").status() == 200
    expect car.due() == "03-19"

    // A flagged vehicle has none, until its flag is reversed.
    expect olga.put("/programs/2", terms(18, 4, 6)).int_at("newly_flagged") == 1
    expect olga.put("/programs/2", terms(18, 4, 7)).status() == 200 and car.due() is none
    expect car.by(olga).reverse_flag(1).status() == 204
    expect car.due() == "03-11"
  })
}

// ## An open visit with a later one

test "an open visit can't have a later one for its defect, from either side" {
  with_car(now: "03-10T13:00", (car, _) => {
    expect car.log("stalling", "03-01").int_at("id") == 1
    expect_still_open(1, car.log("stalling", "03-05", "03-06"))
    expect_still_open(1, car.log("stalling", "02-20"))
    expect_repeat_of(1, car.log("stalling", "03-01", "03-02"))

    earlier = car.log("stalling", "02-01", "02-02").int_at("id")
    expect_still_open(1, car.correct(earlier, "stalling", "02-01"))
    expect_still_open(1, car.correct(earlier, "stalling", "03-02", "03-02"))
    expect_still_open(earlier, car.correct(1, "stalling", "01-31"))
    expect car.actions(1) == ["logged"] and car.actions(earlier) == ["logged"]

    expect car.correct(1, "stalling", "03-01", "03-03").status() == 200
    expect car.log("stalling", "03-05", "03-06").status() == 201
    expect car.page().int_at("attempts.stalling") == 3 and car.days() == 7
  })
}

test "an open visit doesn't clash with itself, a void visit or another defect's" {
  with_car(now: "03-10T13:00", (car, olga) => {
    expect car.log("stalling", "03-01").int_at("id") == 1
    expect car.correct(1, "stalling", "03-02").status() == 200
    expect car.log("brakes", "03-05").int_at("id") == 2
    expect_still_open(1, car.correct(2, "stalling", "03-05"))

    expect car.by(olga).void(1).status() == 200
    expect car.correct(2, "stalling", "03-05").status() == 200
    expect_still_open(2, car.correct(1, "stalling", "03-02"))
    expect car.by(olga).void(2).status() == 200
    expect car.correct(1, "stalling", "03-02").status() == 200
  })
}

test "every other refusal comes before the one for an open visit" {
  with_car(now: "03-10T13:00", (car, _) => {
    for on in ["02-01", "02-08"] { expect car.log("stalling", on, on).status() == 201 }
    expect car.log("stalling", "03-01").int_at("id") == 3
    expect_repeat_of(2, car.log("stalling", "02-08"))
    expect_repeat_of(2, car.correct(1, "stalling", "02-08"))
    expect car.correct(9, "stalling", "03-05").status() == 404
    expect car.log("stalling", "03-12").text_at("field") == "date_in"
    expect Car { ..car, claim_id: 9 }.log("stalling", "03-05").text_at("field") == "claim_id"
  })
}

test "of eight callers who each open a visit for one defect at once, one does" {
  with_car(now: "03-10T13:00", (car, _) => {
    replies = tasks.map_index(8, i => car.log("stalling", "03-0{i + 1}"))
    shown = car.page()
    expect shown.int_at("visits.size") == 1 and replies.count(reply => reply.status() == 201) == 1
    for refused in replies.filter(reply => reply.status() != 201) {
      expect_still_open(shown.int_at("visits.0.id"), refused)
    }
  })
}

test "a visit that's opened again as a later one is logged leaves no such pair" {
  with_car(now: "03-10T13:00", (car, _) => {
    expect car.log("stalling", "03-01", "03-02").status() == 201
    statuses = simulate(only: [], () => tasks.map_index(2, i => {
      if i == 0 {
        car.correct(1, "stalling", "03-01").status()
      } else {
        car.log("stalling", "03-05", "03-06").status()
      }
    }))

    expect statuses == [200, 409] or statuses == [409, 201]
  })
}
