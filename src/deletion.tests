// Deleting a company, as the office's staff see it.
import tasks
import server/scenarios { TestClient, anonymous, kill, start }
import ./office {
  add_company, amend_as_asked, annual_report, close_on, extend, file, hire, join_group, lengthen_to,
  merge, periods_of, refusal, rows, signed_in, with_reports,
}

with scenarios

const today = "2027-01-06"

// Gives the scene a partner. The company "acne" is a duplicate of "acme".
fn with_duplicate(scene: fn(TestClient)) {
  with_reports([annual_report("accounts", max_days: 120)], today, pat => {
    for code in ["acme", "acne"] {
      add_company(pat, code, "accounts", incorporated: "2024-01-01")
    }

    add_company(pat, "sub", "accounts", incorporated: "2024-07-01", year_end: "06-30")
    scene(pat)
  })
}

test "a deleted company leaves every list, and its code is unknown" {
  with_duplicate(pat => {
    expect pat.get("/missed").int_at("returns.size") == 5
    last_stood = pat.get("/companies/acne").body
    deleted = pat.delete("/companies/acne")
    expect deleted.status() == 200 and deleted.json_at("company") == last_stood
    expect deleted.json_at("amendments") == `{"raised":[],"withdrawn":[]}`
    expect rows(pat.get("/companies"), "companies", "code") == ["acme", "sub"]
    expect rows(pat.get("/missed"), "returns", "company end")
      == ["acme 2024-12-31", "sub 2025-06-30", "acme 2025-12-31"]
    expect rows(pat.get("/due?through=2027-12-31"), "returns", "company") == ["sub", "acme"]
    for part in ["", "/filings", "/extensions", "/periods/accounts"] {
      expect pat.get("/companies/acne{part}").status() == 404
    }

    for list in ["due", "missed", "amendments"] {
      expect pat.get("/{list}?company=acne").status() == 404
    }

    expect pat.delete("/companies/acne").status() == 404
    expect refusal(join_group(pat, "sub", "acne", "2025-01-01")) == "409 unknown_company"
    expect refusal(merge(pat, "sub", "acne", "2025-12-31")) == "409 unknown_company"
  })
}

test "only a partner deletes a company" {
  with_duplicate(pat => {
    _ = hire(pat, "cleo", "clerk")
    expect signed_in("cleo").delete("/companies/acne").status() == 403
    expect anonymous().delete("/companies/acne").status() == 401
    expect pat.get("/companies/acne").status() == 200
  })
}

test "a deleted company stays gone, and its code starts afresh" {
  with_duplicate(pat => {
    expect lengthen_to(pat, "acne", "2026-03-31").status() == 200
    expect close_on(pat, "acne", "2026-10-31").status() == 200
    expect pat.delete("/companies/acne").status() == 200
    kill()
    start([])
    expect pat.get("/companies/acne").status() == 404

    add_company(pat, "acne", incorporated: "2025-03-10", year_end: "03-31")
    expect pat.get("/companies/acne").body
      == `{"code":"acne","name":"acne","incorporated":"2025-03-10","first_year_end":"03-31",`
        + `"year_end_changes":[],"lengthened":[],"liabilities":[],"memberships":[]}`
    expect periods_of(pat, "acne", "accounts", "start").is_empty()

    // Its long year no longer holds the report.
    expect pat.patch("/reports/accounts", `{"long_years":"split"}`).status() == 200
  })
}

test "memberships of a deleted company's group go, and the others stay" {
  with_duplicate(pat => {
    expect join_group(pat, "sub", "acne", "2025-01-01", "2025-12-31").status() == 200
    second = join_group(pat, "sub", "acme", "2026-01-01").json_at("company.memberships.1")
    expect pat.delete("/companies/acne").status() == 200
    expect pat.get("/companies/sub").json_at("memberships") == "[{second}]"
    expect periods_of(pat, "sub", "accounts", "start end filer deadline status")[..3] == [
      "2024-07-01 2025-06-30 sub 2026-03-31 missed",
      "2025-07-01 2025-12-31 sub 2026-09-30 missed",
      "2026-01-01 2026-12-31 acme 2027-09-30 due",
    ]
  })
}

// From 2025, sub is in acne's group and acne is in acme's.
fn nest(clerk: TestClient) {
  expect join_group(clerk, "sub", "acne", "2025-01-01").status() == 200
  expect join_group(clerk, "acne", "acme", "2025-01-01").status() == 200
}

test "a deleted company's members aren't passed on to its parent" {
  with_duplicate(pat => {
    nest(pat)
    periods = "/companies/acme/periods/accounts"
    expect rows(pat.get(periods), "periods.1.members", "company") == ["acne", "sub"]
    expect pat.delete("/companies/acne").text_at("company.memberships.0.parent") == "acme"
    expect pat.get(periods).int_at("periods.1.members.size") == 0
    expect pat.get("/companies/sub").int_at("memberships.size") == 0
    expect periods_of(pat, "sub", "accounts", "start end filer status deadline")[1]
      == "2025-07-01 2026-06-30 sub due 2027-03-31"
  })
}

test "a successor can't be deleted before the company that merged into it" {
  with_duplicate(pat => {
    merged = merge(pat, "sub", "acne", "2025-12-31").json_at("company")
    refused = pat.delete("/companies/acne")
    expect refusal(refused) == "409 in_use" and refused.text_at("message").contains("merged")
    expect pat.get("/companies/sub").body == merged
    expect pat.get("/missed?company=acne").int_at("returns.size") == 4
    expect pat.delete("/companies/sub").status() == 200
    expect rows(pat.get("/missed?company=acne"), "returns", "company") == ["acne", "acne"]
    expect pat.delete("/companies/acne").status() == 200
  })
}

const mistake = `{"reason":"A mistake."}`

test "a company with a filing can't be deleted, even once that's voided" {
  with_duplicate(pat => {
    nest(pat)
    id = file(pat, "acne accounts 2024-01-01 2024-12-31", "2025-03-01").text_at("id")
    if each(false, true) {
      expect pat.post("/filings/{id}/void", mistake).status() == 200
    }

    before = pat.get("/companies").body
    refused = pat.delete("/companies/acne")
    expect refusal(refused) == "409 in_use" and refused.text_at("message").contains("filings")
    expect pat.get("/companies").body == before

    // A code that only begins the same way isn't held.
    add_company(pat, "acn", "accounts", incorporated: "2024-01-01")
    expect pat.delete("/companies/acn").status() == 200
  })
}

test "a company that an extension names can't be deleted, even once that's revoked" {
  with_duplicate(pat => {
    deadlines = [
      "acme accounts 2025-01-01 2025-12-31 2027-01-20",
      "acne accounts 2025-01-01 2025-12-31 2027-01-20",
    ]

    path = "/extensions/{extend(pat, deadlines, "2026-09-01").text_at("id")}"
    if each(false, true) {
      expect pat.post("{path}/revocation", mistake).status() == 200
    }

    refused = pat.delete("/companies/acne")
    expect refusal(refused) == "409 in_use" and refused.text_at("message").contains("extension")
    expect rows(pat.get(path), "deadlines", "company") == ["acme", "acne"]
  })
}

const group_year = "acme accounts 2025-01-01 2025-12-31"

test "a deletion raises and withdraws amendments on other companies' filings" {
  with_duplicate(pat => {
    own = file(pat, "sub accounts 2024-07-01 2025-06-30", "2025-09-01").text_at("id")
    nest(pat)
    on_own = pat.get("/filings/{own}").text_at("amendment")
    members = ["acne 2025-01-01 2025-12-31", "sub 2025-01-01 2025-12-31"]
    filed = file(pat, group_year, "2026-03-01", members)

    deleted = pat.delete("/companies/acne")
    expect deleted.json_at("amendments.withdrawn") == "[\"{on_own}\"]"
    expect pat.get("/filings/{own}").text_at("status") == "current"
    expect deleted.int_at("amendments.raised.size") == 1
    id = deleted.text_at("amendments.raised.0")
    amendment = pat.get("/amendments/{id}")
    expect amendment.json_at("cause") == `{"company":"acne","changed":"deletion"}`
    expect amendment.json_at("returns")
      == `[{"start":"2025-01-01","end":"2025-12-31","members":[]}]`

    amend_as_asked(pat, id, today)
    expect periods_of(pat, "acme", "accounts", "status")[1] == "amended"
    expect pat.get("/filings/{filed.text_at("id")}").json_at("members") == filed.json_at("members")
  })
}

// Has acme file 2025 for itself and acne. Returns the path of acne's membership.
fn file_for_acne(clerk: TestClient) -> Text {
  id = join_group(clerk, "acne", "acme", "2025-01-01").text_at("company.memberships.0.id")
  expect file(clerk, group_year, "2026-03-01", ["acne 2025-01-01 2025-12-31"]).status() == 201
  "/companies/acne/memberships/{id}"
}

fn only_amendment(clerk: TestClient) -> Text {
  [id] = rows(clerk.get("/amendments"), "amendments", "id") else panic("just one is open")
  id
}

test "what a group filed for a deleted member doesn't count for the next company with its code" {
  with_duplicate(pat => {
    membership = file_for_acne(pat)
    if each(false, true) { expect pat.delete(membership).status() == 200 }
    expect pat.delete("/companies/acne").status() == 200
    kill()
    start([])

    add_company(pat, "acne", "accounts", incorporated: "2024-01-01")
    expect pat.get("/amendments?company=acne").int_at("amendments.size") == 0
    expect join_group(pat, "acne", "acme", "2025-01-01").int_at("amendments.withdrawn.size") == 0
    expect periods_of(pat, "acne", "accounts", "filer status")[1] == "acme needs_amending"
    expect rows(pat.get("/amendments?company=acne"), "amendments", "company") == ["acme"]

    // The correction is for the new company, so its own amendment can be withdrawn as usual.
    amend_as_asked(pat, only_amendment(pat), today)
    expect periods_of(pat, "acne", "accounts", "filer status")[1] == "acme amended"
    expect close_on(pat, "acne", "2025-06-30").int_at("amendments.raised.size") == 1
    expect pat.delete("/companies/acne/closure").int_at("amendments.withdrawn.size") == 1
  })
}

test "nor does it count if that filing was amended, and is brought back" {
  with_duplicate(pat => {
    expect pat.delete(file_for_acne(pat)).status() == 200
    amend_as_asked(pat, only_amendment(pat), today)
    correction = pat.get("/companies/acme/filings").text_at("filings.1.id")
    expect pat.delete("/companies/acne").status() == 200
    add_company(pat, "acne", "accounts", incorporated: "2024-01-01")
    expect pat.post("/filings/{correction}/void", mistake).status() == 200

    expect join_group(pat, "acne", "acme", "2025-01-01").int_at("amendments.withdrawn.size") == 0
    expect rows(pat.get("/companies/acme/filings"), "filings", "status")
      == ["needs_amending", "voided"]
  })
}

test "a deletion that races with a new use of the company never leaves that dangling" {
  with_duplicate(pat => {
    _ = hire(pat, "cleo", "clerk")
    cleo = signed_in("cleo")
    use = each("join", "merge", "file", "extend")
    statuses = simulate(only: [], () => tasks.map_index(2, i => {
      if i == 0 { return pat.delete("/companies/acne").status() }
      reply = match use {
        "join" => join_group(cleo, "sub", "acne", "2025-01-01")
        "merge" => merge(cleo, "sub", "acne", "2025-12-31")
        "file" => file(cleo, "acne accounts 2024-01-01 2024-12-31", "2025-03-01")
        else => extend(cleo, ["acne accounts 2025-01-01 2025-12-31 2027-01-20"], "2026-09-01")
      }

      reply.status()
    }))

    if statuses == [200, 409] or (use == "join" and statuses == [200, 200]) {
      expect pat.get("/companies/acne").status() == 404
      expect not pat.get("/companies/sub").contains("acne")
    } else {
      expect use != "join" and statuses == [409, if use == "merge" { 200 } else { 201 }]
      expect pat.get("/companies/acne").status() == 200
    }
  })
}

test "whatever fails, a company goes with its group's memberships and amendments or not at all" {
  with_duplicate(pat => {
    nest(pat)
    members = ["acne 2025-01-01 2025-12-31", "sub 2025-01-01 2025-12-31"]
    expect file(pat, group_year, "2026-03-01", members).status() == 201
    once = pat.with_header("idempotency-key", "once")
    reply = simulate(() => once.delete("/companies/acne"))
    is_gone = pat.get("/companies/acne").status() == 404
    if reply.end is :status(200) { expect is_gone }
    expect pat.get("/companies/sub").int_at("memberships.size") == if is_gone { 0 } else { 1 }
    expect pat.get("/amendments").int_at("amendments.size") == if is_gone { 1 } else { 0 }

    // A partner who got no reply tries again, and a late try spares the next company with the code.
    expect once.delete("/companies/acne").status() == 200
    add_company(pat, "acne", incorporated: "2025-03-10", year_end: "03-31")
    expect once.delete("/companies/acne").status() == 200
    expect pat.get("/companies/acne").status() == 200
  })
}
