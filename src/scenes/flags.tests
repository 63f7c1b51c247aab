// The changes that raise a flag, and reversing one. passing_days.tests has the flags that time
// raises.
import tasks
import server/scenarios
import ../samples
import ./helpers { is_flagged, with_car }

with scenarios

test "the third attempt at one defect raises a flag, and a fourth raises no other" {
  with_car(months: 12, attempts: 3, delivered_on: "01-01", (car, _) => {
    expect not is_flagged(car.log("leak", "02-01", "02-01"))
    expect not is_flagged(car.log("leak", "03-01", "03-01"))
    expect not is_flagged(car.log("brakes", "04-01", "04-01"))
    expect not is_flagged(car.log("leak", "2027-01-01", "2027-01-01"))
    expect not is_flagged(car.page())
    expect is_flagged(car.log("leak", "12-31", "2027-01-01"))
    expect is_flagged(car.log("leak", "01-05", "01-05"))

    shown = car.page()
    expect is_flagged(shown) and shown.int_at("flags.size") == 1
    expect shown.int_at("flags.0.crossing.visit_id") == 5
    expect shown.text_at("flags.0.crossing.rule") == "attempts"
  })
}

test "the thirtieth day out of service raises a flag" {
  with_car((car, _) => {
    expect not is_flagged(car.log("leak", "05-01", "05-20"))
    expect not is_flagged(car.log("brakes", "05-10", "05-29"))
    expect is_flagged(car.log("wipers", "05-29", "05-30"))

    shown = car.page()
    expect shown.text_at("flags.0.crossing.rule") == "days_out_of_service"
    expect shown.int_at("flags.0.crossing.visit_id") == 3
    expect shown.int_at("flags.0.crossing.total") == 30
  })
}

test "visits that are logged at the same time raise exactly one flag" {
  with_car(attempts: 3, delivered_on: "01-01", (car, olga) => {
    (at_once, clients) = (each(3, 5), [car.client, olga])
    flagged = tasks.map_index(
      at_once,
      i => is_flagged(car.by(clients[i % 2]).log("leak", "{samples.date(i)}", "{samples.date(i)}")),
    )
    expect flagged.count(is_set => not is_set) == 2
    expect car.page().int_at("flags.size") == 1
  })
}

test "a correction can raise a flag, and later ones leave it as it was" {
  with_car((car, _) => {
    expect not is_flagged(car.log("leak", "05-01", "05-29"))
    expect is_flagged(car.correct(1, "leak", "05-01", "05-30"))
    crossing = car.page().json_at("flags.0.crossing")

    expect is_flagged(car.correct(1, "brakes", "06-01", "06-02"))
    expect car.days() == 2
    expect is_flagged(car.void(1))

    shown = car.page()
    expect shown.int_at("days_out_of_service") == 0 and shown.json_at("attempts") == `{}`
    expect is_flagged(shown) and shown.int_at("flags.size") == 1
    expect shown.json_at("flags.0.crossing") == crossing
  })
}

// ## Reversals

test "only an officer reverses a flag, with a reason, once the totals are under the line" {
  with_car((car, olga) => {
    expect car.by(olga).reverse_flag(1).status() == 404
    car.raise_flag()
    expect car.by(olga).reverse_flag(1).text_at("code") == "threshold_reached"
    expect is_flagged(car.void(1))
    expect car.reverse_flag(1).status() == 403
    expect car.by(olga).reverse_flag(1, each("", " \u{a0}")).text_at("field") == "reason"
    expect is_flagged(car.page())

    expect car.by(olga).reverse_flag(1).status() == 204
    expect car.by(olga).reverse_flag(1, "Again.").text_at("code") == "already_reversed"
    shown = car.page()
    expect not is_flagged(shown) and shown.int_at("flags.0.crossing.visit_id") == 1
    expect shown.text_at("flags.0.reversal.reason") == "It was another car."
    expect shown.int_at("flags.0.reversal.reversed_by") == 3
  })
}

test "a vehicle is flagged again after a reversal, even by a visit that races with it" {
  with_car((car, olga) => {
    car.raise_flag()
    expect car.void(1).status() == 200
    statuses = simulate(only: [], () => tasks.map_index(2, i => {
      if i == 0 {
        car.by(olga).reverse_flag(1).status()
      } else {
        car.log("brakes", "07-01", "07-30").status()
      }
    }))

    shown = car.page()
    expect statuses == [204, 201] or statuses == [409, 201]
    expect is_flagged(shown)
    expect shown.int_at("flags.size") == if statuses[0] == 204 { 2 } else { 1 }
  })
}
