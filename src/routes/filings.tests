import tasks
import server/scenarios
import /src/office {
  add_company, close_on, file, join_group, periods_of, refusal, rows, signed_in, with_office,
}

with scenarios

test "a filing is on time up to its deadline" {
  with_office(cleo => {
    add_company(cleo, "acme", "accounts")
    expect periods_of(cleo, "acme", "accounts", "deadline status")
      == ["2026-09-30 missed", "2027-09-30 due", "2028-09-30 due"]

    (filed_on, status) = each(("2026-09-30", "filed"), ("2026-10-01", "filed_late"))
    id = file(cleo, "acme accounts 2025-02-10 2025-12-31", filed_on).text_at("id")
    expect periods_of(cleo, "acme", "accounts", "status") == [status, "due", "due"]
    expect cleo.get("/filings/{id}").text_at("filed_on") == filed_on
    expect rows(cleo.get("/companies/acme/filings"), "filings", "id") == [id]
  })
}

test "a filing has to be for a whole period that's over, and can't be in the future" {
  with_office(cleo => {
    add_company(cleo, "acme", "vat")
    for (name, filed_on, code) in [
      ("nobody vat 2026-10-01 2026-12-31", "2027-01-05", "unknown_company"),
      ("acme tea 2026-10-01 2026-12-31", "2027-01-05", "unknown_report"),
      ("acme vat 2026-10-02 2026-12-31", "2027-01-05", "unknown_period"),
      ("acme vat 2026-10-01 2026-12-30", "2027-01-05", "unknown_period"),
      ("acme vat 2026-10-01 2026-12-31", "2026-12-30", "filing_date"),
      ("acme vat 2026-10-01 2026-12-31", "2027-03-02", "filing_date"),
    ] {
      expect refusal(file(cleo, name, filed_on)) == "409 {code}"
    }

    expect file(cleo, "acme vat 2026-10-01 2026-12-31", each("2026-12-31", "2027-03-01")).status()
      == 201
  })
}

test "a group's return is filed by the parent, and covers its members' days" {
  with_office(cleo => {
    for code in ["sub", "top"] { add_company(cleo, code, "accounts") }
    expect join_group(cleo, "sub", "top", "2026-04-01").status() == 200
    expect refusal(file(cleo, "sub accounts 2026-04-01 2026-12-31", "2027-02-01"))
      == "409 unknown_period"

    filed =
      file(cleo, "top accounts 2026-01-01 2026-12-31", "2027-02-01", ["sub 2026-04-01 2026-12-31"])
    expect rows(filed, "members", "company start end") == ["sub 2026-04-01 2026-12-31"]
    expect periods_of(cleo, "sub", "accounts", "end status")
      == ["2025-12-31 missed", "2026-03-31 missed", "2026-12-31 filed", "2027-12-31 due"]
  })
}

test "a group's filing has to list just the days that the calendar gives its members" {
  with_office(cleo => {
    for code in ["a", "b", "top"] { add_company(cleo, code, "vat") }
    for code in ["a", "b"] {
      expect join_group(cleo, code, "top", "2026-11-01").status() == 200
    }

    name = "top vat 2026-10-01 2026-12-31"
    (a, b) = ("a 2026-11-01 2026-12-31", "b 2026-11-01 2026-12-31")
    expect refusal(file(cleo, name, "2027-01-05", [a])) == "409 wrong_members"
    expect refusal(file(cleo, name, "2027-01-05", [a, "b 2026-10-01 2026-12-31"]))
      == "409 wrong_members"
    expect file(cleo, name, "2027-01-05", [b, a]).status() == 201
  })
}

test "when two clerks record the same filing, only one is saved" {
  with_office(cleo => {
    add_company(cleo, "acme", "vat")
    statuses = simulate(only: [], () => {
      tasks.map_index(2, _ => file(cleo, "acme vat 2026-10-01 2026-12-31", "2027-01-05").status())
    })

    expect statuses.sorted() == [201, 409]
  })
}

const mistake = `{"reason":"It was for another client."}`

test "a partner voids a filing, which is kept, and its period is missed again" {
  with_office(cleo => {
    add_company(cleo, "acme", "accounts")
    name = "acme accounts 2025-02-10 2025-12-31"
    path = "/filings/{file(cleo, name, "2026-03-01").text_at("id")}/void"
    expect cleo.post(path, mistake).status() == 403

    pat = signed_in("pat")
    expect pat.post(path, mistake).text_at("voided.reason") == "It was for another client."
    expect refusal(pat.post(path, mistake)) == "409 superseded"
    expect periods_of(cleo, "acme", "accounts", "status") == ["missed", "due", "due"]
    expect file(cleo, name, "2026-03-02").status() == 201
    expect rows(cleo.get("/companies/acme/filings"), "filings", "status") == ["voided", "current"]
  })
}

test "voiding a filing withdraws its amendment" {
  with_office(cleo => {
    add_company(cleo, "acme", "accounts")
    id = file(cleo, "acme accounts 2025-02-10 2025-12-31", "2026-03-01").text_at("id")
    amendment = close_on(cleo, "acme", "2025-11-30").text_at("amendments.raised.0")
    expect signed_in("pat").post("/filings/{id}/void", mistake).status() == 200
    expect cleo.get("/amendments/{amendment}").text_at("status") == "withdrawn"
    expect periods_of(cleo, "acme", "accounts", "status") == ["missed"]
  })
}
