import server/scenarios
import /src/office {
  add_company, close_on, end_year_on, file, join_group, periods_of, refusal, rows, with_clients,
  with_office,
}

with scenarios

test "the first period runs from incorporation, and the last is the one in progress" {
  with_office(cleo => {
    add_company(cleo, "acme", "accounts")
    expect cleo.patch("/companies/acme", `{"first_year_end":"04-05"}`).status() == 200
    expect periods_of(cleo, "acme", "accounts", "start end")
      == ["2025-02-10 2025-04-05", "2025-04-06 2026-04-05", "2026-04-06 2027-04-05"]
    expect periods_of(cleo, "acme", "vat", "start end").is_empty()
    expect cleo.get("/companies/acme/periods/tea").status() == 404
    expect cleo.get("/companies/nobody/periods/vat").status() == 404
  })
}

test "a gap in liability makes short periods, and liabilities that meet don't" {
  with_office(cleo => {
    add_company(cleo, "acme")
    for liability in [
      `{"report":"vat","start":"2026-08-15","end":"2026-11-30"}`,
      `{"report":"vat","start":"2026-01-20","end":"2026-04-01"}`,
      `{"report":"vat","start":"2026-12-01","end":"2026-12-31"}`,
    ] {
      expect cleo.post("/companies/acme/liabilities", liability).status() == 200
    }

    expect periods_of(cleo, "acme", "vat", "start end") == [
      "2026-01-20 2026-03-31",
      "2026-04-01 2026-04-01",
      "2026-08-15 2026-09-30",
      "2026-10-01 2026-12-31",
    ]
  })
}

test "a window chooses periods, and doesn't cut them" {
  with_office(cleo => {
    add_company(cleo, "acme", "vat")
    listed = cleo.get("/companies/acme/periods/vat?from=2030-03-31&through=2030-04-01")
    expect rows(listed, "periods", "start end")
      == ["2030-01-01 2030-03-31", "2030-04-01 2030-06-30"]
  })
}

test "a window from a future day needs no last day" {
  with_clients("p", pat => {
    path = "/companies/p/periods/accounts"
    expect rows(pat.get("{path}?from=2028-03-01"), "periods", "start end status deadline")
      == ["2028-01-01 2028-12-31 due 2029-09-30"]
    expect refusal(pat.get("{path}?from=2028-03-01&through=2028-02-01")) == "400 backwards"
    expect rows(pat.get("{path}?from=2026-03-01"), "periods", "start")
      == ["2026-01-01", "2027-01-01"]
  })
}

// Today is 2027-01-07. An empty one is left out.
const window_ends = [
  "", "1600-01-01", "2026-12-31", "2027-01-07", "2027-01-08", "2028-01-01", "2199-12-31",
]

test "a window is refused only if it's given backwards, and otherwise has each year that it touches" {
  with_clients("p", pat => {
    for from in window_ends {
      for through in window_ends {
        reply = pat.get("/companies/p/periods/accounts?from={from}&through={through}")
        if through != "" and through < from {
          expect refusal(reply) == "400 backwards"
          continue
        }

        var expected = List<Text>()
        for year in 2024..=2199 {
          start = "{year}-01-01"
          has_begun = if through == "" { year <= 2027 or start <= from } else { start <= through }
          if has_begun and from <= "{year}-12-31" { expected.push(start) }
        }

        expect rows(reply, "periods", "start") == expected
      }
    }
  })
}

test "a changed year end makes a short year, and undoing it restores the long one" {
  with_office(cleo => {
    add_company(cleo, "acme", "accounts")
    for date in ["2027-02-15", "2025-06-30"] {
      expect end_year_on(cleo, "acme", date).status() == 200
    }

    expect periods_of(cleo, "acme", "accounts", "end")
      == ["2025-06-30", "2026-06-30", "2027-02-15", "2028-02-15"]

    expect cleo.delete("/companies/acme/year-end-changes/2025-06-30").status() == 200
    expect cleo.delete("/companies/acme/year-end-changes/2025-06-30").status() == 404
    expect periods_of(cleo, "acme", "accounts", "end")
      == ["2025-12-31", "2026-12-31", "2027-02-15", "2028-02-15"]
    expect refusal(end_year_on(cleo, "acme", "2025-02-09")) == "409 before_incorporation"
  })
}

test "a changed year end leaves calendar quarters alone" {
  with_office(cleo => {
    add_company(cleo, "acme", "vat")
    before = periods_of(cleo, "acme", "vat", "start end")
    expect end_year_on(cleo, "acme", "2026-05-20").status() == 200
    expect periods_of(cleo, "acme", "vat", "start end") == before
  })
}

test "a parent files for a member while it's in the group, by the parent's year" {
  with_office(cleo => {
    for code in ["sub", "top"] { add_company(cleo, code, "accounts") }
    expect cleo.patch("/companies/top", `{"first_year_end":"03-31"}`).status() == 200
    expect join_group(cleo, "sub", "top", "2025-09-01", "2026-10-15").status() == 200
    expect periods_of(cleo, "sub", "accounts", "start end filer") == [
      "2025-02-10 2025-08-31 sub",
      "2025-09-01 2026-03-31 top",
      "2026-04-01 2026-10-15 top",
      "2026-10-16 2026-12-31 sub",
      "2027-01-01 2027-12-31 sub",
    ]
  })
}

test "the duty passes a parent that isn't liable, and comes back if the chain is broken" {
  with_office(cleo => {
    for code in ["sub", "top"] { add_company(cleo, code, "accounts") }
    add_company(cleo, "mid")
    expect join_group(cleo, "sub", "mid", "2025-05-01").status() == 200
    expect join_group(cleo, "mid", "top", "2026-02-01").status() == 200
    expect close_on(cleo, "mid", "2026-08-31").status() == 200
    expect periods_of(cleo, "sub", "accounts", "end filer")
      == ["2025-12-31 sub", "2026-01-31 sub", "2026-08-31 top", "2026-12-31 sub", "2027-12-31 sub"]
  })
}

test "a short period has an early deadline, and a member's has the group's" {
  with_office(cleo => {
    for code in ["sub", "top"] { add_company(cleo, code, "vat") }
    expect join_group(cleo, "sub", "top", "2026-11-10", "2026-11-30").status() == 200
    listed = cleo.get("/companies/sub/periods/vat?from=2026-10-01&through=2026-12-31")
    expect rows(listed, "periods", "end filer deadline")
      == ["2026-11-09 sub 2026-12-16", "2026-11-30 top 2027-02-07", "2026-12-31 sub 2027-02-07"]
  })
}

test "a group's filing is shown for each company, but its members only for the parent" {
  with_office(cleo => {
    for code in ["sub", "top"] { add_company(cleo, code, "vat") }
    expect join_group(cleo, "sub", "top", "2026-11-10").status() == 200
    share = "sub 2026-11-10 2026-12-31"
    id = file(cleo, "top vat 2026-10-01 2026-12-31", "2027-01-05", [share]).text_at("id")

    window = "periods/vat?from=2026-12-31&through=2026-12-31"
    (of_top, of_sub) = (cleo.get("/companies/top/{window}"), cleo.get("/companies/sub/{window}"))
    expect rows(of_top, "periods", "filing") == [id] and rows(of_sub, "periods", "filing") == [id]
    expect rows(of_top, "periods.0.members", "company start end") == [share]
    expect of_sub.int_at("periods.0.members.size") == 0
  })
}
