// Tests of the server as a whole. The first two find each route by themselves.
import json
import tasks
import server/access_test { Customer }
import server/request_search
import server/scenarios { Reply, TestClient }
import ./office {
  add_company, amend, end_year_on, extend, file, hire, join_group, lengthen_to, merge, rows,
  signed_in, usual_reports, with_office, with_reports,
}

with scenarios

fn with_usual_reports(scene: fn()) { with_reports(usual_reports(), _ => scene()) }

// Nobody is liable for this one, so all of it can still be corrected.
fn define_spare_report(partner: TestClient, code: Str) {
  report =
    `{"code":"CODE","name":"Spare","frequency":"half_yearly","basis":"calendar_year","terms":`
      + `{"deadline":{"days":5,"skips_weekend":true},`
      + `"extensions":{"max_days":5,"max_count":2,"after_deadline":true}}}`
  expect partner.post("/reports", report.replace("CODE", code)).status() == 201
  correction =
    `{"frequency":"monthly","basis":"financial_year","consolidated":false,"long_years":"split"}`
  expect partner.patch("/reports/{code}", correction).status() == 200
}

// Adds a clerk, who records a small group with a filing of each kind.
fn set_up_clerk(name: Str) -> Customer {
  pat = signed_in("pat")
  _ = hire(pat, name, "clerk")
  same_password =
    json.object().put("old_password", "{name} password").put("new_password", "{name} password")
  expect signed_in(name).put("/me/password", same_password.finish()).status() == 200
  clerk = signed_in(name)
  define_spare_report(pat, name)
  (top, sub, gone) = ("{name}-top", "{name}-sub", "{name}-gone")
  for code in [top, sub, gone] { add_company(clerk, code, "vat") }
  terms = `{"from":"2027-06-30","terms":{"deadline":{"days":20}}}`
  expect pat.post("/reports/vat/revisions", terms).status() == 200
  expect end_year_on(clerk, top, "2026-06-30").status() == 200
  expect lengthen_to(clerk, sub, "2026-03-31").status() == 200
  expect extend(clerk, ["{top} vat 2026-10-01 2026-12-31 2027-03-05"]).status() == 201
  for code in [top, sub, gone] {
    expect file(clerk, "{code} vat 2026-07-01 2026-09-30", "2026-10-05").status() == 201
  }

  amendment = merge(clerk, gone, top, "2026-06-30").text_at("amendments.raised.0")
  expect amend(clerk, amendment, "[]").status() == 200
  expect join_group(clerk, sub, top, "2026-08-01").status() == 200
  Customer {
    people: [pat, clerk],
    refused: [
      (clerk, "POST PATCH DELETE /reports/*"),
      (clerk, "POST PUT /staff/*"),
      (clerk, "POST /filings/:id/void"),
      (clerk, "DELETE /companies/:code"),
    ],
  }
}

test "strangers get nothing, and clerks can't do what partners do" {
  set_time_limit(5m)
  access_test.run(with_usual_reports, set_up_clerk, [:shared("/*")])
}

test "no sequence of requests breaks a rule" (seed: request_search.Seed) {
  set_time_limit(120s)
  request_search.run(with_usual_reports, seed, set_up_clerk)
}

fn backdate(clerk: TestClient, member: Str) -> Reply {
  join_group(clerk.with_header("idempotency-key", member), member, "top", "2026-10-01")
}

fn contradicted(clerk: TestClient) -> List<Text> {
  rows(clerk.get("/amendments"), "amendments", "company").sorted()
}

// This runs many times, with a crash, a power loss or a disk fault at each write in turn.
test "whatever fails, a change is saved with its amendments or not at all" {
  with_office(cleo => {
    codes = ["a", "b", "top"]
    for code in codes {
      add_company(cleo, code, "vat")
      expect file(cleo, "{code} vat 2026-10-01 2026-12-31", "2027-01-05").status() == 201
    }

    replies = simulate(() => tasks.map_index(2, i => backdate(cleo, codes[i])))
    var expected = List<Text>()
    for i, reply in replies {
      has_joined = cleo.get("/companies/{codes[i]}").int_at("memberships.size") == 1
      if reply.end is :status(200) { expect has_joined }
      if has_joined { expected.push(codes[i]) }
    }

    if not expected.is_empty() { expected.push("top") }
    expect contradicted(cleo) == expected

    // A clerk who got no reply tries again.
    for i in 0..2 { expect backdate(cleo, codes[i]).status() == 200 }
    expect contradicted(cleo) == ["a", "b", "top"]
  })
}
