import json
import tasks
import server/scenarios { TestClient }
import /src/office {
  add_company, close_on, extend, file, join_group, periods_of, refusal, rows, with_clients,
  with_office,
}

with scenarios

const last_quarter = "vat 2026-10-01 2026-12-31"  // It's due on 2027-02-07.

fn deadlines(clerk: TestClient, code: Str) -> List<Text> {
  rows(clerk.get("/companies/{code}/periods/vat?from=2026-07-01"), "periods", "deadline status")
}

const unextended: List<Text> = ["2026-11-07 missed", "2027-02-07 missed", "2027-05-07 due"]
const extended: List<Text> = ["2026-11-07 missed", "2027-03-05 due", "2027-05-07 due"]

test "an extension moves the deadlines that it names, and no others" {
  with_office(cleo => {
    for code in ["a", "b", "c"] { add_company(cleo, code, "vat") }
    named = ["a {last_quarter} 2027-03-05", "b {last_quarter} 2027-03-05"]
    expect extend(cleo, named.map(name => name[..])).status() == 201
    expect deadlines(cleo, "a") == extended and deadlines(cleo, "b") == extended
    expect deadlines(cleo, "c") == unextended
    expect rows(cleo.get("/due?through=2027-03-31"), "returns", "company") == ["a", "b"]

    expect file(cleo, "a {last_quarter}", "2027-03-01").status() == 201
    expect deadlines(cleo, "a")[1] == "2027-03-05 filed"
  })
}

test "if one deadline can't be moved, none is" {
  with_office(cleo => {
    for code in ["a", "b"] { add_company(cleo, code, "vat") }
    add_company(cleo, "c", "accounts")
    for (other, expected) in [
      ("a {last_quarter} 2027-03-06", "400 repeated"),
      ("z {last_quarter} 2027-03-05", "409 unknown_company"),
      ("c {last_quarter} 2027-03-05", "409 unknown_period"),
      ("b {last_quarter} 2027-02-07", "409 not_later"),
      ("b {last_quarter} 2027-03-10", "409 too_long"),
      ("b vat 2026-07-01 2026-09-30 2026-11-20", "409 requested_late"),
      ("c accounts 2026-01-01 2026-12-31 2027-10-01", "409 not_extendable"),
    ] {
      reply = extend(cleo, ["a {last_quarter} 2027-03-05", other])
      expect refusal(reply) == expected and reply.text_at("field") == "deadlines[1]"
    }

    expect refusal(extend(cleo, ["a {last_quarter} 2027-03-05"], "2027-03-02"))
      == "409 request_date"
    expect deadlines(cleo, "a") == unextended
  })
}

test "a group's deadline is extended at the parent" {
  with_office(cleo => {
    for code in ["sub", "top"] { add_company(cleo, code, "vat") }
    expect join_group(cleo, "sub", "top", "2025-02-10").status() == 200
    expect refusal(extend(cleo, ["sub {last_quarter} 2027-03-05"])) == "409 unknown_period"
    expect extend(cleo, ["top {last_quarter} 2027-03-05"]).status() == 201
    expect deadlines(cleo, "sub") == extended
  })
}

test "an extension is requested today unless it says otherwise, and the ordinary deadline is still shown" {
  with_office(cleo => {
    add_company(cleo, "acme", "vat")
    body = `{"reason":"A flood.","deadlines":[{"company":"acme","report":"vat",`
      + `"start":"2027-01-01","end":"2027-03-31","until":"2027-05-20"}]}`
    recorded = cleo.post("/extensions", body)
    expect recorded.text_at("requested_on") == "2027-03-01"
    expect rows(recorded, "deadlines", "start end until") == ["2027-01-01 2027-03-31 2027-05-20"]
    shown = cleo.get("/companies/acme/periods/vat?from=2027-01-01")
    expect rows(shown, "periods", "ordinary_deadline deadline") == ["2027-05-07 2027-05-20"]
  })
}

test "an extension doesn't follow a period that's reshaped" {
  with_office(cleo => {
    add_company(cleo, "acme", "vat")
    path = "/extensions/{extend(cleo, ["acme {last_quarter} 2027-03-05"]).text_at("id")}"
    expect cleo.get(path).json_at("deadlines.0.lapsed") == "false"
    expect close_on(cleo, "acme", "2026-12-20").status() == 200
    expect deadlines(cleo, "acme") == ["2026-11-07 missed", "2027-01-27 missed"]
    expect cleo.get(path).json_at("deadlines.0.lapsed") == "true"
  })
}

test "a revoked extension is kept, but moves nothing and doesn't count toward the limit" {
  with_office(cleo => {
    add_company(cleo, "acme", "vat")
    for _ in 0..3 {
      id = extend(cleo, ["acme {last_quarter} 2027-03-05"]).text_at("id")
      expect cleo.post("/extensions/{id}/revocation", `{"reason":"Refused."}`).status() == 200
      expect refusal(cleo.post("/extensions/{id}/revocation", `{"reason":"Again."}`))
        == "409 revoked"
    }

    expect deadlines(cleo, "acme") == unextended
    expect rows(cleo.get("/companies/acme/extensions"), "extensions", "revoked.reason")
      == ["Refused.", "Refused.", "Refused."]
  })
}

test "one extension of two quarters counts once for each" {
  with_office(cleo => {
    add_company(cleo, "acme", "vat")
    for day in ["10", "11"] {
      both = extend(cleo, [
        "acme {last_quarter} 2027-02-{day}",
        "acme vat 2027-01-01 2027-03-31 2027-05-{day}",
      ])
      expect both.status() == 201
    }

    expect refusal(extend(cleo, ["acme {last_quarter} 2027-02-12"])) == "409 too_often"
    expect cleo.get("/companies/acme/extensions").int_at("extensions.size") == 2
  })
}

test "clerks who extend a deadline at once can't go over its limit" {
  with_office(cleo => {
    add_company(cleo, "acme", "vat")
    expect extend(cleo, ["acme {last_quarter} 2027-02-20"]).status() == 201
    replies = simulate(only: [], () => {
      tasks.map_index(2, i => extend(cleo, ["acme {last_quarter} 2027-03-0{i + 1}"], "2027-02-20"))
    })

    expect replies.map(reply => reply.status()).sorted() == [201, 409]
  })
}

fn lapsed(reply: scenarios.Reply) -> List<Text> {
  json.decode<List<Text>>(reply.json_at("extensions.lapsed"))
}

// Whether each deadline of a company's first extension has lapsed, as its list has it.
fn marks(clerk: TestClient, code: Str) -> List<Text> {
  listed = clerk.get("/companies/{code}/extensions")
  expect listed.json_at("extensions.0")
    == clerk.get("/extensions/{listed.text_at("extensions.0.id")}").body
  List.filled_by(listed.int_at("extensions.0.deadlines.size"), at => {
    listed.json_at("extensions.0.deadlines.{at}.lapsed")
  })
}

test "the change that makes an extension lapse names it, and the company's list marks it" {
  with_clients("", pat => {
    add_company(pat, "a", "accounts", incorporated: "2025-04-01", year_end: "03-31")
    id = extend(pat, ["a accounts 2025-04-01 2026-03-31 2027-03-01"], "2026-12-01").text_at("id")
    expect lapsed(pat.patch("/companies/a", `{"name":"A Ltd"}`)).is_empty()
    expect lapsed(pat.patch("/companies/a", `{"incorporated":"2025-04-02"}`)) == [id]
    expect marks(pat, "a") == ["true"]
    expect periods_of(pat, "a", "accounts", "status")[0] == "missed"

    expect lapsed(pat.patch("/companies/a", `{"incorporated":"2025-04-03"}`)).is_empty()
    expect lapsed(pat.patch("/companies/a", `{"incorporated":"2025-04-01"}`)).is_empty()
    expect marks(pat, "a") == ["false"]
    expect periods_of(pat, "a", "accounts", "status deadline")[0] == "due 2027-03-01"
  })
}

test "a change to a parent names its member's extension once, and not a revoked one" {
  with_clients("m", pat => {
    add_company(pat, "p", incorporated: "2024-01-01")
    expect join_group(pat, "m", "p", "2024-01-01").status() == 200
    both = [
      "m accounts 2025-01-01 2025-12-31 2026-11-30",
      "m accounts 2026-01-01 2026-12-31 2027-11-30",
    ]
    id = extend(pat, both, "2026-09-01").text_at("id")
    other = extend(pat, ["m accounts 2024-01-01 2024-12-31 2025-11-30"], "2025-09-01").text_at("id")
    expect pat.post("/extensions/{other}/revocation", `{"reason":"Refused."}`).status() == 200
    expect lapsed(pat.post("/companies/p/liabilities", `{"report":"accounts"}`)) == [id]
  })
}

test "deleting a parent names the extension of a period that its group had cut short" {
  with_clients("m p x", pat => {
    expect join_group(pat, "m", "p", "2026-07-01").status() == 200
    both = [
      "x accounts 2026-01-01 2026-12-31 2027-10-15",
      "m accounts 2026-01-01 2026-06-30 2027-04-15",
    ]
    id = extend(pat, both, "2027-01-07").text_at("id")
    expect lapsed(pat.delete("/companies/p")) == [id]
    expect marks(pat, each("m", "x")) == ["false", "true"]

    // It's named again when another of its deadlines lapses.
    expect lapsed(close_on(pat, "x", "2026-12-31")).is_empty()
    expect lapsed(close_on(pat, "x", "2026-12-30")) == [id]
  })
}
