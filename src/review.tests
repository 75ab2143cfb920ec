import tasks
import server/scenarios { TestClient }
import ./office {
  add_company, close_on, end_year_on, file, join_group, periods_of, refusal, rows, with_office,
}

with scenarios

fn standings(clerk: TestClient, code: Str) -> List<Text> {
  rows(clerk.get("/companies/{code}/filings"), "filings", "start end status")
}

test "a change that reshapes a filed period raises one amendment, and undoing it withdraws that" {
  with_office(cleo => {
    add_company(cleo, "acme", "accounts")
    expect file(cleo, "acme accounts 2025-02-10 2025-12-31", "2026-03-01").status() == 201
    expect close_on(cleo, "acme", "2027-12-31").int_at("amendments.raised.size") == 0

    id = end_year_on(cleo, "acme", "2025-06-30").text_at("amendments.raised.0")
    expect standings(cleo, "acme") == ["2025-02-10 2025-12-31 needs_amending"]
    expect periods_of(cleo, "acme", "accounts", "end status")
      == ["2025-06-30 needs_amending", "2026-06-30 due", "2027-06-30 due"]
    expect refusal(file(cleo, "acme accounts 2025-02-10 2025-06-30", "2027-03-01"))
      == "409 needs_amending"
    expect end_year_on(cleo, "acme", "2025-09-30").int_at("amendments.raised.size") == 0

    path = "/companies/acme/year-end-changes"
    expect cleo.delete("{path}/2025-06-30").int_at("amendments.withdrawn.size") == 0
    expect cleo.delete("{path}/2025-09-30").text_at("amendments.withdrawn.0") == id
    expect standings(cleo, "acme") == ["2025-02-10 2025-12-31 current"]
  })
}

test "joining a group in the past contradicts the filings of both the member and the parent" {
  with_office(cleo => {
    for code in ["sub", "top"] {
      add_company(cleo, code, "vat")
      expect file(cleo, "{code} vat 2026-07-01 2026-09-30", "2026-10-05").status() == 201
      expect file(cleo, "{code} vat 2026-10-01 2026-12-31", "2027-01-05").status() == 201
    }

    expect join_group(cleo, "sub", "top", "2026-10-01").int_at("amendments.raised.size") == 2
    expect standings(cleo, each("sub", "top"))
      == ["2026-07-01 2026-09-30 current", "2026-10-01 2026-12-31 needs_amending"]
  })
}

test "removing a membership contradicts the former parent's filing" {
  with_office(cleo => {
    for code in ["sub", "top"] { add_company(cleo, code, "accounts") }
    id = join_group(cleo, "sub", "top", "2025-02-10").text_at("company.memberships.0.id")
    members = ["sub 2025-02-10 2025-12-31"]
    expect file(cleo, "top accounts 2025-02-10 2025-12-31", "2026-03-01", members).status() == 201
    expect cleo.delete("/companies/sub/memberships/{id}").int_at("amendments.raised.size") == 1
    expect periods_of(cleo, "top", "accounts", "status") == ["needs_amending", "due", "due"]
    expect periods_of(cleo, "sub", "accounts", "status") == ["missed", "due", "due"]
  })
}

test "a filing that races with a closure is either refused or marked for amending" {
  with_office(cleo => {
    add_company(cleo, "acme", "vat")
    statuses = simulate(only: [], () => tasks.map_index(2, i => {
      if i == 0 { return close_on(cleo, "acme", "2026-11-30").status() }
      file(cleo, "acme vat 2026-10-01 2026-12-31", "2027-01-05").status()
    }))

    if statuses == [200, 201] {
      expect standings(cleo, "acme") == ["2026-10-01 2026-12-31 needs_amending"]
    } else {
      expect statuses == [200, 409] and standings(cleo, "acme").is_empty()
    }
  })
}
