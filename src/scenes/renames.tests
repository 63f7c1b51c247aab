// Renaming a defect. defect_names.tests has the renames that depend on how a name is spelled.
import tasks
import server/scenarios { anonymous, becomes_true, checkpoint }
import server/test_db
import ./helpers {
  add_account, car_numbered, expect_renamed, expect_repeat_of, expect_still_open, mailed_flags,
  new_car, set_clock, with_car,
}

with scenarios

test "a rename adds one wording's attempts to another's, on the record, for one vehicle" {
  with_car((a, _) => {
    (b, bob) = (new_car(a.client, 2), add_account("bob", :adviser))
    a.log_each("stalls", ["02-01", "02-08"])
    a.log_each("stalling", ["02-15"])
    b.log_each("stalls", ["02-01"])

    expect_renamed(2, a.by(bob).rename(" STALLS ", "Stalling"))
    expect a.page().json_at("attempts") == `{"stalling":3}` and a.days() == 3
    for id in 1..=2 {
      expect a.actions(id) == ["logged", "corrected"]
      page = a.by(bob).entries(id)
      expect page.int_at("items.0.changed_by") == 2 and page.int_at("items.1.changed_by") == 4
      expect page.json_at("items.1.visit") == a.page().json_at("visits.{id - 1}")
    }

    expect a.actions(3) == ["logged"]
    expect b.page().text_at("visits.0.defect") == "stalls" and b.actions(4) == ["logged"]
  })
}

test "a rename is counted once, and the flag that it raises outlasts the next rename" {
  with_car((car, _) => {
    since = checkpoint()
    car.log_each("stalls", ["02-01", "02-22"])
    car.log_each("stalling", ["02-08", "02-15", "03-01"])

    expect_renamed(2, car.rename("stalls", "stalling"), flagged: true)
    expect car.page().json_at("attempts") == `{"stalling":5}`
      and car.page().int_at("flags.size") == 1
    crossing = car.crossing()
    expect crossing.rule == :attempts and crossing.total == 4 and crossing.defect == "stalling"
    expect crossing.visit_id == 2 and "{crossing.date_in}" == "2026-02-22"
    expect becomes_true(5s, () => mailed_flags(since) == [1])

    expect_renamed(5, car.rename("stalling", "engine stalls"), flagged: true)
    expect car.crossing() == crossing and car.page().int_at("flags.size") == 1
  })
}

test "a rename takes in visits that are void or outside the window, and they still don't count" {
  with_car((car, _) => {
    expect car.log("noise", "02-01", "02-03").status() == 201
    expect car.void(1).status() == 200
    car.log_each("noise", ["01-10"])
    expect car.log("noise", "02-10", "02-11").status() == 201
    before = car.page().json_at("visits")

    expect_renamed(3, car.rename("noise", "rattle"))
    expect car.page().json_at("visits") == before.replace("noise", "rattle")
    expect car.actions(1) == ["logged", "voided", "corrected"]
    expect car.page().json_at("attempts") == `{"rattle":1}` and car.days() == 2
  })
}

test "an open visit that's renamed stays open, with the same day due" {
  with_car(now: "03-10T13:00", (car, _) => {
    expect car.log("gear box", "03-01").status() == 201
    expect_renamed(1, car.rename("gear box", "gearbox"))
    expect car.page().text_at("visits.0.outcome") == "in_shop" and car.is_in_shop()
    expect car.days() == 10 and car.due() == "03-30"

    // Its flag is now waiting to be raised.
    set_clock("03-30T12:00")
    expect_renamed(1, car.rename("gearbox", "transmission"), flagged: true)
  })
}

test "a rename needs two good names and a visit with the first, and the same name changes nothing" {
  with_car((car, _) => {
    car.log_each("stalling", ["02-01"])
    for (from, to, field) in [
      ("wipers", "stalling", "from"),
      ("wipers", "wipers", "from"),
      ("\u{200b}", "stalling", "from"),
      ("stalling", " ", "to"),
      ("stalling", "x".repeat(101), "to"),
    ] {
      refused = car.rename(from, to)
      expect refused.status() == 400 and refused.text_at("field") == field
    }

    expect_renamed(0, car.rename("Stalling", "stalling"))
    expect_renamed(0, car.rename("stalling", "stal\u{ad}ling"))
    expect car.actions(1) == ["logged"]
    expect car_numbered(car.client, 0).rename("Stalling", "stalling").status() == 404
    expect car.by(anonymous()).rename("Stalling", "stalling").status() == 401
  })
}

test "a retry of a rename gets the first reply" {
  with_car((car, _) => {
    car.log_each("leak", ["02-01"])
    retrying = car.retrying()
    for _ in 0..2 { expect_renamed(1, retrying.rename("leak", "oil leak")) }

    expect car.actions(1) == ["logged", "corrected"]
  })
}

test "a rename that would make a repeat changes no visit, until one of the pair is void" {
  with_car((car, _) => {
    car.log_each("stalls", ["02-01", "02-08"])
    car.log_each("stalling", ["02-08", "02-15"])
    before = car.page().body
    expect_repeat_of(3, car.rename("stalls", "stalling"))
    expect car.page().body == before and car.actions(1) == ["logged"]

    expect car.void(each(2, 3)).status() == 200
    expect_renamed(2, car.rename("stalls", "stalling"))
    expect car.page().json_at("attempts") == `{"stalling":3}`
  })
}

test "a rename can't leave an open visit with a later one, from either side, and a repeat comes first" {
  with_car(now: "03-10T13:00", (car, _) => {
    expect car.log("stalls", "03-01").int_at("id") == 1
    car.log_each("stalling", ["03-05", "02-01"])
    before = car.page().body
    expect_still_open(2, car.rename("stalls", "stalling"))
    expect_still_open(1, car.rename("stalling", "stalls"))
    expect car.page().body == before and car.actions(3) == ["logged"]

    expect car.log("stalls", "02-01", "02-01").int_at("id") == 4
    expect_repeat_of(3, car.rename("stalls", "stalling"))

    expect car.void(4).status() == 200
    expect car.correct(1, "stalls", "03-01", "03-02").status() == 200
    expect_renamed(2, car.rename("stalls", "stalling"))
  })
}

test "of two callers who rename one defect at once, one renames every visit" {
  with_car((car, olga) => {
    car.log_each("stalls", ["02-01", "02-08"])
    (clients, names) = ([car.client, olga], ["stalling", "dies"])
    statuses = simulate(
      only: [],
      () => tasks.map_index(2, i => car.by(clients[i]).rename("stalls", names[i]).status()),
    )

    expect statuses == [200, 400] or statuses == [400, 200]
    name = if statuses[0] == 200 { names[0] } else { names[1] }
    expect car.defects() == [name, name]
    for id in 1..=2 { expect car.actions(id) == ["logged", "corrected"] }
  })
}

test "a rename that races with a new visit makes no repeat, and leaves no open visit behind" {
  with_car(now: "03-10T13:00", (car, olga) => {
    car.log_each("stalls", ["02-01", "02-08"])
    details = each(car.details("stalling", "02-08", "02-08"), car.details("stalling", "02-05"))
    statuses = simulate(only: [], () => tasks.map_index(2, i => {
      if i == 0 {
        car.rename("stalls", "stalling").status()
      } else {
        olga.post("{car.path}/visits", details).status()
      }
    }))

    expect statuses == [200, 409] or statuses == [409, 201]
    expect car.defects().count(name => name == "stalls") == if statuses[0] == 200 { 0 } else { 2 }
  })
}

test "whatever fails, a rename changes every visit or none, and its retry adds no entry" {
  with_car((car, _) => {
    car.log_each("stalls", ["02-01", "02-08"])
    retrying = car.retrying()
    _ = simulate(() => retrying.rename("stalls", "stalling"))
    expect test_db.rows("select distinct defect from visit").size == 1

    expect_renamed(2, retrying.rename("stalls", "stalling"))
    for id in 1..=2 { expect car.actions(id) == ["logged", "corrected"] }
  })
}
