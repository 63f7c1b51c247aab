// Programs, and the recount when their terms change.
import tasks
import server/scenarios { anonymous }
import ./helpers { add_account, admin, is_flagged, new_car, terms, with_car, with_server }

with scenarios

test "only an officer adds a program, and its terms have to be positive" {
  with_server(() => {
    (ann, olga) = (add_account("ann", :adviser), add_account("olga", :officer))
    expect anonymous().post("/programs", terms()).status() == 401
    expect ann.post("/programs", terms()).status() == 403
    for bad in [terms(months: 0), terms(attempts: 0), terms(days: -1)] {
      expect olga.post("/programs", bad).status() == 400
    }

    expect olga.post("/programs", terms(months: 12)).int_at("id") == 1
    expect ann.get("/programs").int_at("items.0.coverage_months") == 12
    expect ann.get("/programs/1").int_at("day_threshold") == 30
    expect ann.get("/programs/2").status() == 404
  })
}

test "a program can be given a new name, with the same terms" {
  with_car((_, olga) => {
    changed = olga.put("/programs/1", terms().replace("Standard", "Extended"))
    expect changed.status() == 200 and changed.int_at("newly_flagged") == 0

    expected =
      `{"id":1,"name":"Extended","coverage_months":18,"attempt_threshold":4,"day_threshold":30}`
    expect olga.get("/programs/1").body == expected
    expect olga.get("/programs").json_at("items") == "[{expected}]"
  })
}

test "a program's name and terms can be at their limits, and no larger" {
  with_server(() => {
    longest = "é".repeat(100)
    for (field, name, body) in [
      ("name", longest + "é", terms(1200, 100_000, 100_000)),
      ("coverage_months", longest, terms(1201, 100_000, 100_000)),
      ("attempt_threshold", longest, terms(1200, 100_001, 100_000)),
      ("day_threshold", longest, terms(1200, 100_000, 100_001)),
    ] {
      refused = admin().post("/programs", body.replace("Standard", name))
      expect refused.status() == 400 and refused.text_at("field") == field
    }

    largest = terms(1200, 100_000, 100_000).replace("Standard", longest)
    expect admin().post("/programs", largest).status() == 201
  })
}

// ## New terms

test "new terms flag the program's vehicles that reach them, and no others" {
  with_car(delivered_on: "01-01", (car, olga) => {
    expect olga.post("/programs", terms()).int_at("id") == 2
    other = new_car(car.client, 2, program_id: 2)
    for (date_in, date_out) in [("02-01", "02-05"), ("03-01", "03-05")] {
      expect not is_flagged(car.log("leak", date_in, date_out))
      expect not is_flagged(other.log("leak", date_in, date_out))
    }

    stricter = each(terms(attempts: 2), terms(days: 10))
    expect car.client.put("/programs/1", stricter).status() == 403
    expect olga.put("/programs/3", stricter).status() == 404
    expect olga.put("/programs/1", terms(months: 2, attempts: 2, days: 10)).int_at("newly_flagged")
      == 0
    expect olga.put("/programs/1", stricter).int_at("newly_flagged") == 1
    expect olga.put("/programs/1", stricter).int_at("newly_flagged") == 0
    expect olga.put("/programs/1", terms()).int_at("newly_flagged") == 0
    expect is_flagged(car.page()) and not is_flagged(other.page())
  })
}

test "a visit that races with new terms or a new program is counted under them" {
  with_car((car, olga) => {
    expect olga.post("/programs", terms(attempts: 1)).int_at("id") == 2
    (path, body) = each(
      ("/programs/1", terms(attempts: 1)),
      (car.path, `{"program_id":2,"delivered_on":"2026-01-15"}`),
    )
    statuses = simulate(only: [], () => tasks.map_index(2, i => {
      if i == 0 {
        olga.put(path, body).status()
      } else {
        car.log("leak", "02-01", "02-01").status()
      }
    }))

    expect statuses == [200, 201]
    expect car.page().int_at("flags.size") == 1
  })
}
