// Helpers for tests that run the real server on a simulated network, disk and clock.
import json { Json }
import server/scenarios { Reply, TestClient, anonymous, as_user, move_clock }
import ./main
import ./samples { day }

// A scene begins on this day, a Monday, unless it's given another.
const opening_day = "2027-03-01"

pub fn with_server(scene: fn()) {
  scenarios.run(main.main, settings: ["PARTNER_NAME=pat", "PARTNER_PASSWORD=pat password"], scene)
}

// Defines a report that's due 9 months after each financial year, and that a parent files for its
// group. It can be extended by `max_days`, if that's given.
pub fn annual_report(code: Str, max_days: Int? = none) -> Text {
  var terms = json.object().object("deadline", json.object().put("months", 9))
  if max_days is some(days) {
    terms = terms.object("extensions", json.object().put("max_days", days))
  }

  json.object()
    .put("code", code)
    .put("name", code)
    .put("frequency", "yearly")
    .put("basis", "financial_year")
    .put("consolidated", true)
    .object("terms", terms)
    .finish()
}

// The other scenes are built on this one. It defines the reports, and gives the scene a partner.
pub fn with_reports(reports: [Text], today: Str = opening_day, scene: fn(TestClient)) {
  with_server(() => {
    if today != opening_day { move_clock(24h * (day(today) - day(opening_day))) }
    pat = signed_in("pat")
    for report in reports { expect pat.post("/reports", report).status() == 201 }
    scene(pat)
  })
}

// "vat" is due a month and 7 days after each calendar quarter, and a parent files it for its group.
// It can be extended twice, by 30 days in all, and "accounts" can't be.
pub fn usual_reports() -> List<Text> {
  vat = `{"code":"vat","name":"VAT","frequency":"quarterly","basis":"calendar_year",`
    + `"consolidated":true,"terms":{"deadline":{"months":1,"days":7},`
    + `"extensions":{"max_days":30,"max_count":2}}}`
  [vat, annual_report("accounts")]
}

// Runs a scene with the usual reports and no companies, and gives it a clerk.
pub fn with_office(scene: fn(TestClient)) {
  with_reports(usual_reports(), pat => {
    _ = hire(pat, "cleo", "clerk")
    scene(signed_in("cleo"))
  })
}

// Runs a scene on 2027-01-07, and gives it a partner. The only report is "accounts", which can be
// extended here. Each of `codes` was incorporated on 2024-01-01, and is liable for it.
pub fn with_clients(codes: Str, scene: fn(TestClient)) {
  with_reports([annual_report("accounts", max_days: 90)], today: "2027-01-07", pat => {
    for code in codes.words() {
      add_company(pat, code, "accounts", incorporated: "2024-01-01")
    }

    scene(pat)
  })
}

pub fn signed_in(name: Str) -> TestClient {
  as_user(name)
    .with_login(anonymous().post("/login", "name={name}&password={name}+password", :form))
}

// The status and the error's code, as in "409 taken".
pub fn refusal(reply: Reply) -> Text { "{reply.status()} {reply.text_at("error")}" }

// Has a partner add an account, and returns its id.
pub fn hire(partner: TestClient, name: Str, role: Str) -> Text {
  person = json.object().put("name", name).put("password", "{name} password").put("role", role)
  partner.post("/staff", person.finish()).text_at("id")
}

// `liable_for` has the codes of the reports that it's liable for all its life, with spaces between.
pub fn add_company(
  clerk: TestClient,
  code: Str,
  liable_for: Str = "",
  incorporated: Str = "2025-02-10",
  year_end: Str = "12-31",
) {
  company = json.object()
    .put("code", code)
    .put("name", code)
    .put("incorporated", incorporated)
    .put("first_year_end", year_end)
  expect clerk.post("/companies", company.finish()).status() == 201
  for report in liable_for.words() {
    liability = json.object().put("report", report).finish()
    expect clerk.post("/companies/{code}/liabilities", liability).status() == 200
  }
}

// Has a line for each item of a list in a reply, with the fields that `fields` names.
pub fn rows(reply: Reply, list: Str, fields: Str) -> List<Text> {
  List.filled_by(reply.int_at("{list}.size"), at => {
    fields.words().map(field => reply.text_at("{list}.{at}.{field}")).join(" ")
  })
}

pub fn periods_of(clerk: TestClient, code: Str, report: Str, fields: Str) -> List<Text> {
  rows(clerk.get("/companies/{code}/periods/{report}"), "periods", fields)
}

pub fn end_year_on(clerk: TestClient, code: Str, date: Str) -> Reply {
  change = json.object().put("year_ends_on", date).finish()
  clerk.post("/companies/{code}/year-end-changes", change)
}

pub fn lengthen_to(clerk: TestClient, code: Str, date: Str) -> Reply {
  change = json.object().put("year_ends_on", date).put("lengthens", true).finish()
  clerk.post("/companies/{code}/year-end-changes", change)
}

pub fn close_on(clerk: TestClient, code: Str, last_day: Str) -> Reply {
  clerk.put("/companies/{code}/closure", json.object().put("last_day", last_day).finish())
}

pub fn merge(clerk: TestClient, code: Str, successor: Str, last_day: Str) -> Reply {
  closure = json.object().put("last_day", last_day).put("merged_into", successor)
  clerk.put("/companies/{code}/closure", closure.finish())
}

pub fn join_group(
  clerk: TestClient,
  code: Str,
  parent: Str,
  start: Str,
  end: Str? = none,
) -> Reply {
  var membership = json.object().put("parent", parent).put("start", start)
  if end is some(date) { membership = membership.put("end", date) }
  clerk.post("/companies/{code}/memberships", membership.finish())
}

// `name` is a company, a report, and a period's first and last days, with spaces between them.
pub fn return_named(name: Str) -> json.Writer {
  [company, report, start, end] = name.words().list() else panic("a name has four words")
  json.object().put("company", company).put("report", report).put("start", start).put("end", end)
}

data Member is Json { company: Text, start: Text, end: Text }

// Each of `members` is a company, and its first and last days in the return.
pub fn file(clerk: TestClient, name: Str, filed_on: Str, members: [Str] = []) -> Reply {
  shares = members.map(member => {
    [company, start, end] = member.words().list() else panic("a member has three words")
    Member { company, start, end }
  })

  clerk.post(
    "/filings",
    return_named(name).put("members", shares).put("filed_on", filed_on).finish(),
  )
}

// Completes an amendment. `returns` is JSON.
pub fn amend(clerk: TestClient, id: Str, returns: Str, filed_on: Str = opening_day) -> Reply {
  clerk.post("/amendments/{id}/completion", "\{\"returns\":{returns},\"filed_on\":\"{filed_on}\"}")
}

// Completes an amendment with the returns that it asks for.
pub fn amend_as_asked(clerk: TestClient, id: Str, filed_on: Str = opening_day) {
  returns = clerk.get("/amendments/{id}").json_at("returns")
  expect amend(clerk, id, returns, filed_on).status() == 200
}

// Each of `deadlines` is a return's name, and then the day that it's extended until.
pub fn extend(clerk: TestClient, deadlines: [Str], requested_on: Str = "2027-02-01") -> Reply {
  named = deadlines.map(deadline => {
    (name, until) = deadline.cut_last(' ')
    return_named(name).put("until", until else panic("it ends with a date")).finish()
  })

  rest = "\"reason\":\"A flood.\",\"requested_on\":\"{requested_on}\""
  clerk.post("/extensions", "\{\"deadlines\":[{named.join(",")}],{rest}}")
}
