// Registering and correcting vehicles, the list, and the export.
import csv
import server/scenarios { anonymous }
import ./helpers {
  car_numbered, exported, is_flagged, listed, register, terms, vin_of, with_car, with_three_cars,
}

with scenarios

test "a vehicle gets its window from its program and its day of delivery" {
  with_car(months: 12, delivered_on: "01-01", (car, _) => {
    shown = car.page()
    expect shown.text_at("window.first_day") == "2026-01-01"
    expect shown.text_at("window.last_day") == "2026-12-31"
    expect car.by(anonymous()).page().status() == 401
    expect car_numbered(car.client, 0).page().status() == 404
  })
}

test "a vehicle is registered once, with a real VIN, program and day" {
  with_car((car, _) => {
    (ann, other) = (car.client, vin_of(2))
    expect register(ann, car.vin).text_at("code") == "vin_taken"
    expect register(ann, car.vin.lower_ascii()).text_at("field") == "vin"
    expect register(ann, other, program_id: 2).text_at("field") == "program_id"
    expect register(ann, other, delivered_on: "2027-03-02").text_at("field") == "delivered_on"
    expect register(ann, other, delivered_on: "0026-01-01").text_at("field") == "delivered_on"
    expect register(ann, other, delivered_on: "2027-03-01").status() == 201
  })
}

test "an officer's correction of a vehicle is counted under its new program and window" {
  with_car(months: 12, delivered_on: "01-01", (car, olga) => {
    expect olga.post("/programs", terms(months: 12, days: 10)).int_at("id") == 2
    expect not is_flagged(car.log("leak", "2027-01-01", "2027-01-10"))
    expect not is_flagged(car.by(olga).move(1, "02-01"))
    expect car.days() == 10

    expect car.move(2, "02-01").status() == 403
    expect car.by(olga).move(3, "02-01").status() == 400
    expect is_flagged(car.by(olga).move(2, "02-01"))
  })
}

// ## The list

test "vehicles are listed a page at a time with their totals, and can be filtered" {
  with_car((car, _) => {
    expect register(car.client, vin_of(0)).status() == 201
    car.raise_flag()

    first = car.client.get("/vehicles?limit=1")
    expect first.int_at("items.0.days_out_of_service") == 0
    second = car.client.get("/vehicles?limit=1&after={first.text_at("next")}")
    expect second.text_at("items.0.vin") == car.vin
      and second.int_at("items.0.days_out_of_service") == 30

    flagged = car.client.get("/vehicles?is_flagged=true")
    expect flagged.int_at("items.size") == 1 and flagged.text_at("items.0.vin") == car.vin
    expect car.client.get("/vehicles?is_flagged=false").int_at("items.size") == 1
    expect car.client.get("/vehicles?program_id=2").int_at("items.size") == 0
  })
}

test "the list can keep the vehicles that are in the shop, or due by a day" {
  with_three_cars((a, b, c, olga) => {
    expect listed(olga, "program_id=1&is_in_shop=true") == [a.vin, b.vin]
    expect listed(olga, "program_id=1&is_in_shop=false") == [c.vin]
    expect listed(olga, "program_id=1&due_by=2026-03-30") == [a.vin]
    expect listed(olga, "due_by=9999-12-31") == [a.vin, b.vin]
    for query in [
      "due_by=2026-03-29", "due_by=0000-01-01", "due_by=2026-04-04&is_in_shop=false",
      "is_in_shop=true&program_id=2",
    ] {
      expect listed(olga, query).is_empty()
    }

    both = "is_in_shop=true&due_by=2026-04-04&is_flagged=false&limit=1"
    expect listed(olga, both) == [a.vin]
    expect listed(olga, "{both}&after={olga.get("/vehicles?{both}").text_at("next")}") == [b.vin]

    for (filter, bad) in [("due_by", "soon"), ("due_by", "2026-02-30"), ("is_in_shop", "maybe")] {
      refused = olga.get("/vehicles?{filter}={bad}")
      expect refused.status() == 400 and refused.text_at("field") == filter
    }

    expect a.by(olga).void(1).status() == 200
    expect not a.is_in_shop() and listed(olga, "is_in_shop=true") == [b.vin]
    expect olga.get("/vehicles").json_at("items.1.is_in_shop") == "true"
  })
}

// ## The export

test "the export has the flagged vehicles, with their totals and the visit that crossed" {
  with_car(months: 12, attempts: 3, delivered_on: "01-01", (car, olga) => {
    expect register(car.client, vin_of(0)).status() == 201
    expect car.client.get("/flagged-vehicles.csv").status() == 403
    expect exported(olga).is_empty()

    car.raise_flag()
    car.log_each("=1+1", ["06-01", "06-02"])

    [line] = exported(olga) else panic("one vehicle is flagged")
    expect line.starts_with("{car.vin},1,2026-01-01,2026-12-31,32,30,'=1+1,2,3,1,2027-03-01T")
    expect line.ends_with(",days_out_of_service,1,leak,2026-05-01,2026-05-30")

    expect car.void(1).status() == 200
    expect exported(olga).size == 1
    expect car.by(olga).reverse_flag(1).status() == 204
    expect exported(olga).is_empty()
  })
}

const header: Str = "vin,program_id,window_first_day,window_last_day,days_out_of_service,day_threshold,most_attempted_defect,most_attempts,attempt_threshold,flag_id,flagged_at,rule,visit_id,visit_defect,visit_date_in,visit_date_out"

test "the export begins with a byte order mark and its header, and keeps a name in one cell" {
  with_car((car, olga) => {
    expect olga.get("/flagged-vehicles.csv").body == "\u{feff}{header}\r\n"

    name = `rattle, "loud"`
    expect is_flagged(car.log(name, "05-01", "05-30"))
    [columns, cells] =
      csv.rows(olga.get("/flagged-vehicles.csv").body, ',') else panic("one vehicle is flagged")
    expect cells.size == 16
    for at, column in columns {
      expect (cells[at] == name) == (column == "most_attempted_defect" or column == "visit_defect")
    }
  })
}
