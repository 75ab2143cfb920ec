// Long years, as the office's staff see them. Today is 2027-01-06 in each of these tests.
import json
import tasks
import server/scenarios { Reply, TestClient }
import ./office {
  add_company, annual_report, close_on, end_year_on, extend, file, join_group, lengthen_to,
  periods_of, refusal, rows, with_reports,
}

with scenarios

const tax = `{"code":"tax","name":"Tax","frequency":"yearly","basis":"financial_year",`
  + `"long_years":"split","terms":{"deadline":{"months":12}}}`

const vat = `{"code":"vat","name":"VAT","frequency":"quarterly","basis":"financial_year",`
  + `"terms":{"deadline":{"months":1}}}`

// Gives the scene a partner. Both companies are liable for all three reports.
fn with_acme_and_newco(scene: fn(TestClient)) {
  with_reports([annual_report("accounts", max_days: 120), tax, vat], today: "2027-01-06", pat => {
    add_company(pat, "acme", "accounts tax vat", incorporated: "2024-01-01")
    add_company(pat, "newco", "accounts tax vat", incorporated: "2025-03-10", year_end: "03-31")
    scene(pat)
  })
}

fn undo(clerk: TestClient, code: Str, date: Str) -> Reply {
  clerk.delete("/companies/{code}/year-end-changes/{date}")
}

// All of a company's changes of year end, and then those that lengthen.
fn changes_of(clerk: TestClient, code: Str) -> Text {
  shown = clerk.get("/companies/{code}")
  "{shown.json_at("year_end_changes")} {shown.json_at("lengthened")}"
}

test "a lengthened year runs on to its new end, and later ones end on the anniversaries" {
  with_acme_and_newco(pat => {
    expect lengthen_to(pat, "acme", "2026-03-31").status() == 200
    expect changes_of(pat, "acme") == `["2026-03-31"] ["2026-03-31"]`
    expect periods_of(pat, "acme", "accounts", "start end deadline") == [
      "2024-01-01 2024-12-31 2025-09-30",
      "2025-01-01 2026-03-31 2026-12-31",
      "2026-04-01 2027-03-31 2027-12-31",
    ]

    expect periods_of(pat, "acme", "tax", "start end deadline")[1..3]
      == ["2025-01-01 2025-12-31 2026-12-31", "2026-01-01 2026-03-31 2027-03-31"]
    expect periods_of(pat, "acme", "vat", "start end")[7..9]
      == ["2025-10-01 2025-12-31", "2026-01-01 2026-03-31"]
  })
}

test "a long first year begins with the incorporation" {
  with_acme_and_newco(pat => {
    missed = "/missed?company=newco&report=accounts"
    expect rows(pat.get(missed), "returns", "end") == ["2025-03-31", "2026-03-31"]
    expect lengthen_to(pat, "newco", "2026-03-31").status() == 200
    expect periods_of(pat, "newco", "accounts", "start end")[0] == "2025-03-10 2026-03-31"
    expect rows(pat.get(missed), "returns", "end") == ["2026-03-31"]
    expect periods_of(pat, "newco", "tax", "start end deadline status")[..2]
      == ["2025-03-10 2026-03-09 2027-03-09 due", "2026-03-10 2026-03-31 2027-03-31 due"]
    expect periods_of(pat, "newco", "vat", "start end")[0] == "2025-03-10 2025-03-31"
  })
}

test "a long year needs a year end to drop, and has at most 18 months" {
  with_acme_and_newco(pat => {
    expect refusal(lengthen_to(pat, "acme", "2026-07-01")) == "409 year_too_long"
    for date in ["2024-01-01", "2024-09-30", "2024-12-31"] {
      expect refusal(lengthen_to(pat, "acme", date)) == "409 nothing_to_lengthen"
    }

    expect refusal(lengthen_to(pat, "acme", "2023-12-31")) == "409 before_incorporation"
    expect changes_of(pat, "acme") == "[] []"
    expect lengthen_to(pat, "acme", "2026-06-30").status() == 200

    add_company(pat, "late", incorporated: "2024-08-31", year_end: "06-30")
    expect refusal(lengthen_to(pat, "late", "2026-03-01")) == "409 year_too_long"
    expect lengthen_to(pat, "late", "2026-02-28").status() == 200
  })
}

test "which year end is dropped follows from the records, which can't spoil a long year" {
  with_acme_and_newco(pat => {
    expect lengthen_to(pat, "acme", "2026-03-31").status() == 200
    expect refusal(pat.patch("/companies/acme", `{"first_year_end":"06-30"}`))
      == "409 year_too_long"
    expect refusal(end_year_on(pat, "acme", "2025-06-30")) == "409 nothing_to_lengthen"
    expect refusal(pat.patch("/companies/acme", `{"incorporated":"2026-01-01"}`))
      == "409 nothing_to_lengthen"
    expect pat.patch("/companies/acme", `{"first_year_end":"10-31"}`).status() == 200
    expect periods_of(pat, "acme", "accounts", "start end")[1] == "2024-11-01 2026-03-31"
    expect periods_of(pat, "acme", "tax", "start end")[1..3]
      == ["2024-11-01 2025-10-31", "2025-11-01 2026-03-31"]
  })
}

test "a change isn't undone if that would make a later year too long" {
  with_acme_and_newco(pat => {
    expect end_year_on(pat, "acme", "2024-06-30").status() == 200
    expect lengthen_to(pat, "acme", "2026-09-30").status() == 200
    expect refusal(undo(pat, "acme", "2024-06-30")) == "409 year_too_long"
    expect undo(pat, "acme", "2026-09-30").status() == 200
    expect changes_of(pat, "acme") == `["2024-06-30"] []`
  })
}

test "posting a date again replaces whether it lengthens" {
  with_acme_and_newco(pat => {
    expect end_year_on(pat, "acme", "2025-03-31").status() == 200
    for date in ["2026-06-30", "2025-03-31", "2025-03-31"] {
      expect lengthen_to(pat, "acme", date).status() == 200
    }

    expect changes_of(pat, "acme") == `["2025-03-31","2026-06-30"] ["2025-03-31","2026-06-30"]`
    expect end_year_on(pat, "acme", "2026-06-30").status() == 200
    expect changes_of(pat, "acme") == `["2025-03-31","2026-06-30"] ["2025-03-31"]`
  })
}

test "the earliest year that's wrong gives the code, whichever was recorded first" {
  with_acme_and_newco(pat => {
    // Each refused change would also leave the later year wrong in the other way.
    expect lengthen_to(pat, "acme", "2027-03-31").status() == 200
    expect refusal(lengthen_to(pat, "acme", "2026-07-31")) == "409 year_too_long"
    expect refusal(lengthen_to(pat, "acme", "2024-06-30")) == "409 nothing_to_lengthen"
  })
}

test "a closure cuts a long year, but doesn't excuse one that's too long" {
  with_acme_and_newco(pat => {
    last_day = each("2025-06-30", "2026-01-31")
    expect close_on(pat, "acme", last_day).status() == 200
    expect refusal(lengthen_to(pat, "acme", "2026-07-01")) == "409 year_too_long"
    expect lengthen_to(pat, "acme", "2026-06-30").status() == 200
    expect periods_of(pat, "acme", "accounts", "end") == ["2024-12-31", last_day]
  })
}

test "a report keeps long years whole unless it says otherwise" {
  with_acme_and_newco(pat => {
    expect rows(pat.get("/reports"), "reports", "code long_years")
      == ["accounts whole", "tax split", "vat whole"]
  })
}

test "a long year of up to 12 months isn't split" {
  with_acme_and_newco(pat => {
    end = each("2025-12-31", "2026-03-09")
    expect lengthen_to(pat, "newco", end).status() == 200
    expect periods_of(pat, "newco", "tax", "start end")[0] == "2025-03-10 {end}"
    expect periods_of(pat, "newco", "tax", "end") == periods_of(pat, "newco", "accounts", "end")
  })
}

test "a long year is split 12 months after its first day, whenever the liability starts" {
  with_acme_and_newco(pat => {
    add_company(pat, "late", incorporated: "2025-03-10", year_end: "03-31")
    expect pat.post("/companies/late/liabilities", `{"report":"tax","start":"2025-09-01"}`).status()
      == 200
    expect lengthen_to(pat, "late", "2026-03-31").status() == 200
    expect periods_of(pat, "late", "tax", "start end")
      == ["2025-09-01 2026-03-09", "2026-03-10 2026-03-31", "2026-04-01 2027-03-31"]
  })
}

fn set_long_years(partner: TestClient, report: Str, long_years: Str) -> Reply {
  partner.patch("/reports/{report}", json.object().put("long_years", long_years).finish())
}

test "long_years can be changed on a report that's in use, unless it has a long year" {
  with_acme_and_newco(pat => {
    for long_years in ["whole", "split"] {
      expect set_long_years(pat, "tax", long_years).text_at("long_years") == long_years
    }

    expect lengthen_to(pat, "acme", "2026-03-31").status() == 200
    expect refusal(set_long_years(pat, "tax", "whole")) == "409 in_use"
    expect refusal(set_long_years(pat, "vat", "split")) == "409 in_use"
    expect set_long_years(pat, "tax", "split").status() == 200
    expect pat.patch("/reports/tax", `{"name":"Levy"}`).text_at("long_years") == "split"

    expect undo(pat, "acme", "2026-03-31").status() == 200
    expect set_long_years(pat, "tax", "whole").status() == 200
    expect set_long_years(pat, "tax", "half").status() == 400
  })
}

test "a long year holds long_years only on the reports that its company has a liability for" {
  with_acme_and_newco(pat => {
    add_company(pat, "other", "accounts", incorporated: "2024-01-01")
    expect lengthen_to(pat, "other", "2026-03-31").status() == 200
    expect set_long_years(pat, "tax", "whole").status() == 200
    expect pat.post("/companies/other/liabilities", `{"report":"tax","end":"2024-06-30"}`).status()
      == 200
    expect refusal(set_long_years(pat, "tax", "split")) == "409 in_use"
  })
}

test "a change of long_years that races with a lengthening either comes first or is refused" {
  with_acme_and_newco(pat => {
    statuses = simulate(only: [], () => tasks.map_index(2, i => {
      if i == 0 { return lengthen_to(pat, "acme", "2026-03-31").status() }
      set_long_years(pat, "tax", "whole").status()
    }))

    end = periods_of(pat, "acme", "tax", "end")[1]
    if statuses == [200, 200] {
      expect end == "2026-03-31"
    } else {
      expect statuses == [200, 409] and end == "2025-12-31"
    }
  })
}

// Returns the one amendment that a change raised.
fn raised_by(clerk: TestClient, change: Reply) -> Reply {
  expect change.int_at("amendments.raised.size") == 1
  clerk.get("/amendments/{change.text_at("amendments.raised.0")}")
}

test "a long year that ends with a filed one is that filing's correction" {
  with_acme_and_newco(pat => {
    expect file(pat, "newco accounts 2025-04-01 2026-03-31", "2026-06-01").status() == 201
    amendment = raised_by(pat, lengthen_to(pat, "newco", "2026-03-31"))
    expect rows(amendment, "returns", "start end") == ["2025-03-10 2026-03-31"]
    expect periods_of(pat, "newco", "accounts", "start end status")[0]
      == "2025-03-10 2026-03-31 needs_amending"
  })
}

test "lengthening a filed year raises an amendment with no returns, until it's undone" {
  with_acme_and_newco(pat => {
    for report in ["accounts", "tax"] {
      expect file(pat, "acme {report} 2025-01-01 2025-12-31", "2026-03-01").status() == 201
    }

    amendment = raised_by(pat, lengthen_to(pat, "acme", "2026-06-30"))
    expect amendment.text_at("report") == "accounts" and amendment.int_at("returns.size") == 0
    expect amendment.text_at("cause.changed") == "year_end"
    expect periods_of(pat, "acme", "accounts", "start end status deadline")[1]
      == "2025-01-01 2026-06-30 due 2027-03-31"
    expect periods_of(pat, "acme", "tax", "start end status")[1] == "2025-01-01 2025-12-31 filed"

    expect end_year_on(pat, "acme", "2026-06-30").status() == 200
    expect pat.get("/amendments/{amendment.text_at("id")}").text_at("status") == "withdrawn"
    expect changes_of(pat, "acme") == `["2026-06-30"] []`
    expect periods_of(pat, "acme", "accounts", "start end status")[1..3]
      == ["2025-01-01 2025-12-31 filed", "2026-01-01 2026-06-30 due"]
  })
}

test "undoing a filed long year raises an amendment" {
  with_acme_and_newco(pat => {
    expect lengthen_to(pat, "acme", "2026-03-31").status() == 200
    expect file(pat, "acme accounts 2025-01-01 2026-03-31", "2026-06-01").status() == 201
    amendment = raised_by(pat, undo(pat, "acme", "2026-03-31"))
    expect rows(amendment, "returns", "start end") == ["2025-01-01 2025-12-31"]
  })
}

test "a member follows its filer's long year" {
  with_acme_and_newco(pat => {
    add_company(pat, "sub", "accounts", incorporated: "2024-01-01")
    expect join_group(pat, "sub", "acme", "2025-07-01").status() == 200
    expect lengthen_to(pat, "acme", "2026-03-31").status() == 200
    expect periods_of(pat, "sub", "accounts", "start end filer")[1..3]
      == ["2025-01-01 2025-06-30 sub", "2025-07-01 2026-03-31 acme"]
    expect rows(
      pat.get("/companies/acme/periods/accounts"),
      "periods.1.members",
      "company start end",
    ) == ["sub 2025-07-01 2026-03-31"]
  })
}

test "a member follows its own long year only while it files for itself" {
  with_acme_and_newco(pat => {
    add_company(pat, "sub", "accounts", incorporated: "2024-01-01", year_end: "09-30")
    expect lengthen_to(pat, "sub", "2026-03-31").status() == 200
    expect join_group(pat, "sub", "acme", "2024-12-01", "2025-01-31").status() == 200
    expect periods_of(pat, "sub", "accounts", "end filer")[1..5]
      == ["2024-11-30 sub", "2024-12-31 acme", "2025-01-31 acme", "2026-03-31 sub"]
  })
}

test "an extension lapses while its year is lengthened" {
  with_acme_and_newco(pat => {
    id = extend(pat, ["acme accounts 2025-01-01 2025-12-31 2027-01-20"], "2026-09-01").text_at("id")
    extended = "2025-12-31 due 2027-01-20"
    expect periods_of(pat, "acme", "accounts", "end status deadline")[1] == extended

    expect lengthen_to(pat, "acme", "2026-03-31").status() == 200
    expect pat.get("/extensions/{id}").json_at("deadlines.0.lapsed") == "true"
    expect periods_of(pat, "acme", "accounts", "end status deadline")[1]
      == "2026-03-31 missed 2026-12-31"

    expect undo(pat, "acme", "2026-03-31").status() == 200
    expect periods_of(pat, "acme", "accounts", "end status deadline")[1] == extended
  })
}
