// The checks on text that several routes share.
import json
import server/scenarios
import ./helpers { admin, is_flagged, terms, with_car }

with scenarios

test "a reason that shows nothing is no reason, and a defect needs a name that shows" {
  with_car((car, olga) => {
    car.raise_flag()
    expect car.void(1).status() == 200
    expect car.by(olga).reverse_flag(1, "\u{200b}").status() == 400
    expect is_flagged(car.page())
    expect car.log("\u{200b}", "02-01", "02-01").text_at("field") == "defect"
  })
}

test "a NUL in a complaint or a program's name is refused, and the reply names the field" {
  with_car((car, olga) => {
    refused = car.log_claim("a\u{0}b")
    expect refused.status() == 400 and refused.text_at("field") == "complaint"
    expect olga.post("/programs", terms().replace("Standard", `a\u0000b`)).text_at("field")
      == "name"
  })
}

test "a NUL in any text of any request is left out of a defect's name, or refused by its field" {
  with_car((car, _) => {
    car.raise_flag()
    expect car.void(1).status() == 200
    requests: List<(Text, Text, Text)> = [
      ("POST", "/accounts", `{"name":"bob","role":"adviser"}`),
      ("POST", "/programs", terms()),
      ("PUT", "/programs/1", terms()),
      (
        "POST",
        "/vehicles",
        `{"vin":"1HGCM82633A000002","program_id":1,"delivered_on":"2026-01-01"}`,
      ),
      ("PUT", car.path, `{"program_id":1,"delivered_on":"2026-01-01"}`),
      ("POST", "{car.path}/claims", `{"complaint":"It leaks."}`),
      ("POST", "{car.path}/flags/1/reversal", `{"reason":"A mistake."}`),
      ("POST", "{car.path}/visits", car.details("leak", "02-01", "02-01")),
      ("PUT", "{car.path}/visits/1", car.details("leak", "03-01", "03-01")),
      ("POST", "{car.path}/defects/rename", `{"from":"leak","to":"leak"}`),
    ]

    // A new route has to be listed. The one for a new token has no body.
    expect scenarios.served_routes().count(((method, _)) => method == "POST" or method == "PUT")
      == requests.size + 1

    for (method, path, body) in requests {
      for member in json.parse(body).root().entries() {
        field = member.name
        if not body.contains(`"` + field + `":"`) { continue }
        with_nul = body.replace(`"` + field + `":"`, `"` + field + `":"\u0000`)
        reply = admin().call(method, path, with_nul)
        if field == "defect" or field == "from" or field == "to" {
          expect reply.status() == if path.ends_with("/visits") { 201 } else { 200 }
        } else {
          expect reply.status() == 400 and reply.text_at("field") == field
        }
      }
    }

    expect car.page().json_at("attempts") == `{"leak":2}`
  })
}
