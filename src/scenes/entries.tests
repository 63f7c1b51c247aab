// The record of a visit's changes, which has an entry for each.
import json
import tasks
import server/scenarios { anonymous, wait }
import ./helpers { add_account, new_car, with_car }

with scenarios

test "a visit's entries say who changed it, when, and what its page then showed" {
  with_car((car, _) => {
    bob = add_account("bob", :adviser)
    began = Clock.now()
    expect car.log("stalling", "03-01", "03-25").status() == 201
    var shown = [car.page().json_at("visits.0")].map(text => copy text)
    wait(1m)
    for _ in 0..2 {
      expect car.by(bob).correct(1, "stalling", "03-01", "03-05").status() == 200
    }

    shown.push(car.page().json_at("visits.0"))
    wait(1m)
    for _ in 0..2 { expect car.by(bob).void(1).status() == 200 }
    shown.push(car.page().json_at("visits.0"))

    page = car.entries(1)
    expect car.actions(1) == ["logged", "corrected", "voided"]
    expected = [(2, "2026-03-25", false), (4, "2026-03-05", false), (4, "2026-03-05", true)]
    for at, (account_id, date_out, is_void) in expected {
      expect page.int_at("items.{at}.id") == at + 1
      expect page.int_at("items.{at}.changed_by") == account_id
      changed_at = json.decode<Moment>(page.json_at("items.{at}.changed_at"))
      expect (changed_at - began).seconds() / 60 == at
      expect page.json_at("items.{at}.visit") == shown[at]
      expect page.text_at("items.{at}.visit.date_out") == date_out
      expect page.json_at("items.{at}.visit.is_void") == "{is_void}"
    }

    expect new_car(car.client, 2).entries(1).status() == 404
    expect car.entries(2).status() == 404
    expect car.by(anonymous()).entries(1).status() == 401
  })
}

test "a change of claim alone has an entry, but respelling a defect or a late retry has none" {
  with_car((car, _) => {
    retrying = car.retrying()
    expect car.log("stalling", "03-02", "03-04").status() == 201
    expect car.correct(1, " STALLING", "03-02", "03-04").status() == 200
    expect retrying.void(1).status() == 200
    expect car.correct(1, "stalling", "03-02", "03-04").status() == 200
    expect retrying.void(1).status() == 200
    expect car.actions(1) == ["logged", "voided", "corrected"]

    expect car.with_new_claim().correct(1, "stalling", "03-02", "03-04").status() == 200
    expect car.entries(1).int_at("items.3.visit.claim_id") == 2
  })
}

test "a visit's entries are listed a page at a time" {
  set_time_limit(120s)
  with_car((car, _) => {
    details = car.details("stalling", "03-02", "03-04")
    by_turns = [details.replace("repaired", "not_repaired"), details]
    expect car.client.post("{car.path}/visits", details).status() == 201
    for turn in 0..150 {
      expect car.client.put("{car.path}/visits/1", by_turns[turn % 2]).status() == 200
    }

    first = car.entries(1)
    second = car.client.get("{car.path}/visits/1/changes?after={first.text_at("next")}")
    expect first.int_at("items.size") == 100 and second.int_at("items.size") == 51
    expect first.int_at("items.99.id") == 100 and second.int_at("items.0.id") == 101
    expect second.json_at("items.50.visit") == car.page().json_at("visits.0")
    expect json.parse(second.body).at("next").opt_text() is none
  })
}

test "callers who change a visit at once each get an entry, unless they change nothing" {
  with_car((car, olga) => {
    expect car.log("stalling", "03-02", "03-04").status() == 201
    date_out = each("03-05", "03-06")
    statuses = simulate(only: [], () => tasks.map_index(2, i => {
      if i == 0 {
        car.correct(1, "stalling", "03-02", "03-05").status()
      } else {
        car.by(olga).correct(1, "stalling", "03-02", date_out).status()
      }
    }))

    (page, last) = (car.entries(1), if date_out == "03-05" { 1 } else { 2 })
    expect statuses == [200, 200] and page.int_at("items.size") == last + 1
    expect page.json_at("items.{last}.visit") == car.page().json_at("visits.0")
  })
}
