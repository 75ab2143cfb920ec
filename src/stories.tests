// Longer stories, in which one change shows up in several places at once. Today is 2027-01-07.
import json
import server/scenarios { Reply, TestClient, kill, start }
import ./office { annual_report, close_on, extend, file, join_group, refusal, rows, with_clients }

with scenarios

fn year(number: Int) -> Text { "{number}-01-01 {number}-12-31" }

fn ids(reply: Reply, list: Str) -> List<Text> { json.decode<List<Text>>(reply.json_at(list)) }

// Follows `next` through pages of one, and returns each item as JSON.
fn one_by_one(clerk: TestClient, path: Str, list: Str) -> List<Text> {
  var found = List<Text>(), cursor = ""
  loop {
    page = clerk.get("{path}&limit=1&cursor={cursor}")
    expect page.int_at("{list}.size") == 1
    found.push(page.json_at("{list}.0"))
    if not page.body.contains(`"next"`) { return found }
    cursor = page.text_at("next")
  }
}

fn amendments(clerk: TestClient, query: Str) -> List<Text> {
  rows(clerk.get("/amendments?{query}"), "amendments", "id")
}

// All that the office can see of "m" and "p".
fn everything(clerk: TestClient) -> List<Text> {
  var paths: List<Text> = ["/companies", "/reports", "/due", "/missed", "/amendments"]
  for code in ["m", "p"] {
    for part in ["periods/accounts", "filings", "extensions"] {
      paths.push("/companies/{code}/{part}")
    }

    for list in ["due", "missed", "amendments"] { paths.push("/{list}?company={code}") }
  }

  paths.map(path => clerk.get(path).body)
}

test "closing a parent raises, lapses and strands at once, and can be undone even after a crash" {
  with_clients("m p", pat => {
    expect join_group(pat, "m", "p", "2024-01-01").status() == 200
    for number in [2024, 2025] {
      filed = file(pat, "p accounts {year(number)}", "{number + 1}-06-01", ["m {year(number)}"])
      expect filed.status() == 201
    }

    extension = extend(pat, ["p accounts {year(2026)} 2027-10-31"], "2027-01-07").text_at("id")
    closed = close_on(pat, "p", "2025-06-30")
    [id] = ids(closed, "amendments.raised") else panic("just one is raised")
    expect ids(closed, "extensions.lapsed") == [extension]
    expect ids(closed, "stranded_members") == ["m"]

    if each(false, true) {
      before = everything(pat)
      kill()
      start([])
      expect everything(pat) == before
    }

    amendment = pat.get("/amendments/{id}")
    expect rows(amendment, "returns", "start end") == ["2025-01-01 2025-06-30"]
    expect rows(amendment, "returns.0.members", "company start end") == ["m 2025-01-01 2025-06-30"]
    expect amendments(pat, "company=m") == [id]
    expect rows(pat.get("/missed?company=m"), "returns", "company start end")
      == ["m 2025-07-01 2025-12-31"]

    undone = pat.delete("/companies/p/closure")
    expect ids(undone, "amendments.withdrawn") == [id]
    expect ids(undone, "extensions.lapsed").is_empty() and not undone.contains("stranded_members")
    expect amendments(pat, "company=p&status=withdrawn") == [id]
    expect amendments(pat, "company=m&status=withdrawn").is_empty()
  })
}

test "only the replies that show an extension mark its lapses, even once it's revoked" {
  with_clients("a", pat => {
    both = ["a accounts {year(2025)} 2026-11-30", "a accounts {year(2026)} 2027-11-30"]
    first = extend(pat, both.map(it => it[..]), "2026-09-01")
    second = extend(pat, ["a accounts {year(2027)} 2028-10-31"], "2027-01-07")
    expect ids(close_on(pat, "a", "2026-06-30"), "extensions.lapsed")
      == [first.text_at("id"), second.text_at("id")]

    revoked = pat.post("/extensions/{second.text_at("id")}/revocation", `{"reason":"Refused."}`)
    expect revoked.status() == 200
    for reply in [first, second, revoked] { expect not reply.contains("lapsed") }

    listed = pat.get("/companies/a/extensions")
    marks = ["0.deadlines.0", "0.deadlines.1", "1.deadlines.0"].map(
      deadline => listed.json_at("extensions.{deadline}.lapsed")
    )
    expect marks == ["false", "true", "true"]
    expect one_by_one(pat, "/companies/a/extensions?", "extensions")
      == [listed.json_at("extensions.0"), listed.json_at("extensions.1")]
  })
}

test "a filing that's wrong in several ways is refused for its status, its members, then its date" {
  with_clients("m p", pat => {
    membership = join_group(pat, "m", "p", "2024-01-01").text_at("company.memberships.0.id")
    (name, member) = ("p accounts {year(2024)}", "m {year(2024)}")
    expect refusal(file(pat, name, "2027-02-01")) == "409 wrong_members"
    expect refusal(file(pat, name, "2027-02-01", [member])) == "409 filing_date"
    expect file(pat, name, "2025-06-01", [member]).status() == 201
    expect refusal(file(pat, name, "2027-02-01")) == "409 already_filed"

    ended = `{"parent":"p","start":"2024-01-01","end":"2024-06-30"}`
    [id] = ids(pat.put("/companies/m/memberships/{membership}", ended), "amendments.raised")
      else panic("just one is raised")
    expect pat.get("/amendments/{id}").json_at("cause") == `{"company":"m","changed":"membership"}`
    expect refusal(file(pat, name, "2027-02-01")) == "409 needs_amending"
  })
}

test "an extension's codes are checked first, and then each deadline, which has to be a return's" {
  with_clients("a", pat => {
    too_long = "a accounts {year(2026)} 2028-06-30"
    for (other, expected) in [
      ("z accounts 2026-01-01 2026-12-31 2027-10-31", "409 unknown_company deadlines[1]"),
      ("a accounts 2026-02-01 2026-12-31 2027-10-31", "409 too_long deadlines[0]"),
    ] {
      reply = extend(pat, [too_long, other], "2027-01-07")
      expect "{refusal(reply)} {reply.text_at("field")}" == expected
    }

    for days in [
      "2026-02-01 2026-12-31",
      "2026-01-01 2026-11-30",
      "2025-01-01 2026-12-31",
      "2023-01-01 2023-12-31",
    ] {
      expect refusal(extend(pat, ["a accounts {days} 2027-10-31"], "2027-01-07"))
        == "409 unknown_period"
    }

    expect extend(pat, ["a accounts {year(2198)} 2199-10-31"], "2027-01-07").status() == 201
  })
}

fn remove_liability(clerk: TestClient, code: Str, at: Int) -> Reply {
  id = clerk.get("/companies/{code}").text_at("liabilities.{at}.id")
  clerk.delete("/companies/{code}/liabilities/{id}")
}

test "a member's list follows its group's amendments for each report" {
  with_clients("m p", pat => {
    expect pat.post("/reports", annual_report("levy", max_days: 90)).status() == 201
    for code in ["m", "p"] {
      expect pat.post("/companies/{code}/liabilities", `{"report":"levy"}`).status() == 200
    }

    for report in ["accounts", "levy"] {
      for number in [2024, 2025] {
        expect file(pat, "p {report} {year(number)}", "{number + 1}-06-01").status() == 201
      }
    }

    [on_accounts, on_levy] =
      ids(join_group(pat, "m", "p", "2025-01-01"), "amendments.raised") else panic("two are raised")
    listed = pat.get("/amendments?company=m")
    expect rows(listed, "amendments", "id") == [on_accounts, on_levy]
    expect one_by_one(pat, "/amendments?company=m", "amendments")
      == [listed.json_at("amendments.0"), listed.json_at("amendments.1")]
    expect amendments(pat, "company=m&report=levy") == [on_levy]

    expect ids(remove_liability(pat, "m", 1), "amendments.withdrawn") == [on_levy]
    [id] = ids(remove_liability(pat, "p", 0), "amendments.raised") else panic("just one is raised")
    expect pat.get("/amendments/{id}").json_at("cause") == `{"company":"p","changed":"liability"}`
    expect amendments(pat, "company=m").is_empty()
    expect rows(pat.get("/amendments?company=p"), "amendments", "id report start")
      == ["{on_accounts} accounts 2025-01-01", "{id} accounts 2024-01-01"]
  })
}
