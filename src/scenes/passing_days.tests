// The flags that are raised as days pass, with no request.
import server/scenarios { becomes_true, checkpoint, kill, last_as_reply, set_peer, start, wait }
import server/test_db
import ./helpers {
  exported, is_flagged, listed, mailed_flags, new_car, set_clock, terms, to_desk, waiting_flags,
  with_car, with_three_cars,
}

with scenarios

// Sets the clock, and lets the minute pass that a flag and its mail may take.
fn wait_a_minute_from(from: Str) {
  set_clock(from)
  wait(1m)
}

test "a car that's left in the shop is flagged on the day that it's due, and the desk is mailed" {
  with_car(now: "03-10T13:00", (car, olga) => {
    since = checkpoint()
    expect car.log("gearbox", "03-01").status() == 201
    expect car.days() == 10 and car.is_in_shop() and car.due() == "03-30"

    wait_a_minute_from("03-30T11:58")
    expect car.days() == 29 and not is_flagged(car.page())
    wait(59s)
    expect test_db.rows("select id from flag").is_empty()
    wait(61s)
    expect mailed_flags(since) == [1]
    expect last_as_reply(since.outgoing_calls(to_desk)).contains("still in the shop")
    crossing = car.crossing()
    expect crossing.rule == :days_out_of_service and crossing.total == 30
    expect crossing.date_out is none and car.due() is none

    wait_a_minute_from("04-02T13:00")
    [line] = exported(olga) else panic("one vehicle is flagged")
    expect car.days() == 33 and line.starts_with("{car.vin},1,2026-01-15,2027-07-14,33,")
    expect line.ends_with(",gearbox,2026-03-01,") and car.actions(1) == ["logged"]

    flags = car.page().json_at("flags")
    expect car.correct(1, "gearbox", "03-01", "04-02").status() == 200
    expect car.days() == 33 and not car.is_in_shop() and car.page().json_at("flags") == flags
    expect car.actions(1) == ["logged", "corrected"] and mailed_flags(since) == [1]
  })
}

test "days that two open visits share count once, and the earlier visit crosses the line" {
  with_car(now: "03-10T13:00", (car, _) => {
    expect car.log("brakes", "02-01", "02-10").status() == 201
    expect car.log("noise", "03-03", "03-05").status() == 201
    expect car.log("brakes", "03-08").status() == 201
    expect car.log("gearbox", "03-01").int_at("id") == 4
    expect car.page().int_at("attempts.brakes") == 2 and car.days() == 20 and car.due() == "03-20"

    wait_a_minute_from("03-20T12:00")
    expect car.crossing().total == 30 and car.crossing().visit_id == 4
  })
}

test "new terms move the day of a flag, and each vehicle goes by its own program's" {
  with_three_cars((a, b, c, olga) => {
    expect olga.put("/programs/1", terms(18, 4, 15)).int_at("newly_flagged") == 0
    expect a.due() == "03-15" and b.due() == "03-20"
    expect olga.post("/programs", terms(18, 4, 8)).int_at("id") == 2
    expect c.by(olga).move(2, "01-15").status() == 200
    expect c.log("gearbox", "03-10").status() == 201 and c.due() == "03-15"

    wait_a_minute_from("03-15T12:00")
    expect listed(olga, "is_flagged=true") == [a.vin, c.vin]
    expect a.crossing().threshold == 15 and c.crossing().threshold == 8
  })
}

test "a flag that fell due while the service was down is raised once it starts" {
  with_car(now: "03-10T13:00", (car, olga) => {
    since = checkpoint()
    expect car.log("gearbox", "03-01").status() == 201
    wait_a_minute_from("03-20T13:00")
    kill()
    set_clock("04-05T13:00")
    start([])
    wait(1m)
    expect mailed_flags(since) == [1] and car.crossing().total == 36

    flags = car.page().json_at("flags")
    expect car.by(olga).reverse_flag(1).status() == 409
    expect car.correct(1, "gearbox", "03-01", "03-20").status() == 200
    expect car.days() == 20 and car.page().json_at("flags") == flags
    expect car.by(olga).reverse_flag(1).status() == 204

    expect is_flagged(car.correct(1, "gearbox", "03-01"))
    expect car.page().int_at("flags.size") == 2 and car.crossing(1).total == 36
  })
}

test "a visit that's closed or voided on the eve of its flag raises none" {
  with_car(now: "03-10T13:00", (a, olga) => {
    b = new_car(a.client, 2)
    expect a.log("gearbox", "03-01").status() == 201 and b.log("gearbox", "03-01").status() == 201
    set_clock("03-29T18:00")
    expect a.correct(1, "gearbox", "03-01", "03-29").status() == 200
    expect b.by(olga).void(2).status() == 200

    wait_a_minute_from("04-05T13:00")
    expect a.days() == 29 and b.days() == 0
    for left in [a, b] {
      expect not is_flagged(left.page()) and not left.is_in_shop() and left.due() is none
    }
  })
}

test "no request fails while a flag is waiting, and one that's accepted settles it" {
  with_three_cars((a, b, c, olga) => {
    expect olga.post("/programs", terms()).int_at("id") == 2
    set_clock("04-05T13:00")
    expect a.days() == 36 and not is_flagged(a.page()) and a.due() == "03-30"
    expect olga.put("/programs/2", terms(days: 5)).status() == 200
    expect c.by(olga).log_claim().status() == 201
    expect listed(olga, "is_flagged=false&due_by=2026-04-04") == [a.vin, b.vin]

    expect a.by(olga).log_claim().status() == 201 and is_flagged(a.page())
    expect not is_flagged(b.correct(2, "gearbox", "03-06", "03-07"))
    wait(1m)
    expect a.page().int_at("flags.size") == 1 and b.page().int_at("flags.size") == 0
  })
}

test "a flag that fell due while the database was down is raised soon after it's back" {
  with_car(now: "03-10T13:00", (car, _) => {
    expect car.log("gearbox", "03-01").status() == 201
    set_peer("sql", :down)
    set_clock("03-30T12:00")
    wait(3m)
    set_peer("sql", :ok)
    wait(15s)
    expect is_flagged(car.page())
  })
}

test "whatever fails as a day turns, a vehicle that's due gets one flag and its mail" {
  with_car(now: "03-10T13:00", (car, _) => {
    since = checkpoint()
    expect car.log("gearbox", "03-01").status() == 201
    set_clock("03-30T12:00")
    simulate(() => wait(6s))
    expect becomes_true(1m, () => is_flagged(car.page()))
    expect becomes_true(15m, () => waiting_flags() == 0)
    expect car.page().int_at("flags.size") == 1 and not mailed_flags(since).is_empty()
  })
}
