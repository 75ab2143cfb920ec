import tasks
import server/scenarios { Reply, TestClient }
import /src/office {
  add_company, amend, amend_as_asked, close_on, end_year_on, file, join_group, merge, periods_of,
  refusal, rows, signed_in, with_office,
}

with scenarios

// Files Acme's accounts for 2025, and then ends that year in June. Returns the amendment's id.
fn shorten_filed_year(clerk: TestClient) -> Text {
  add_company(clerk, "acme", "accounts")
  expect file(clerk, "acme accounts 2025-02-10 2025-12-31", "2026-03-01").status() == 201
  end_year_on(clerk, "acme", "2025-06-30").text_at("amendments.raised.0")
}

const short_year = `[{"start":"2025-02-10","end":"2025-06-30"}]`

test "completing an amendment files the short period, and keeps the original filing" {
  with_office(cleo => {
    id = shorten_filed_year(cleo)
    add_company(cleo, "other")
    expect rows(cleo.get("/amendments"), "amendments", "id company end cause.changed")
      == ["{id} acme 2025-12-31 year_end"]
    expect cleo.get("/amendments?{each("company=other", "report=vat")}").int_at("amendments.size")
      == 0
    expect rows(cleo.get("/amendments/{id}"), "returns", "start end") == ["2025-02-10 2025-06-30"]

    expect refusal(amend(cleo, id, short_year, each("2026-02-28", "2027-03-02")))
      == "409 filing_date"
    expect amend(cleo, id, short_year).text_at("status") == "completed"
    expect cleo.get("/amendments").int_at("amendments.size") == 0
    expect cleo.get("/amendments?status=completed").text_at("amendments.0.id") == id
    expect periods_of(cleo, "acme", "accounts", "status") == ["amended", "due", "due"]
    expect rows(cleo.get("/companies/acme/filings"), "filings", "end status")
      == ["2025-12-31 amended", "2025-06-30 current"]

    // The correction is a filing like any other.
    undone = cleo.delete("/companies/acme/year-end-changes/2025-06-30")
    expect undone.int_at("amendments.raised.size") == 1
  })
}

test "an amendment isn't completed with returns that have been reshaped since" {
  with_office(cleo => {
    id = shorten_filed_year(cleo)
    expect close_on(cleo, "acme", "2025-10-31").status() == 200
    expect refusal(amend(cleo, id, short_year)) == "409 wrong_returns"
    both = `[{"start":"2025-07-01","end":"2025-10-31"},{"start":"2025-02-10","end":"2025-06-30"}]`
    expect amend(cleo, id, both).status() == 200
    expect periods_of(cleo, "acme", "accounts", "status") == ["amended", "amended"]
  })
}

test "after a backdated membership, the member retracts its return and the parent corrects its own" {
  with_office(cleo => {
    for code in ["sub", "top"] {
      add_company(cleo, code, "accounts")
      expect file(cleo, "{code} accounts 2025-02-10 2025-12-31", "2026-03-01").status() == 201
    }

    expect join_group(cleo, "sub", "top", "2025-02-10").status() == 200
    for (code, size) in [("sub", 0), ("top", 1)] {
      id = cleo.get("/amendments?company={code}").text_at("amendments.0.id")
      shown = cleo.get("/amendments/{id}")
      expect shown.text_at("cause.company") == "sub" and shown.int_at("returns.size") == size
      amend_as_asked(cleo, id)
    }

    expect periods_of(cleo, "sub", "accounts", "filer status")
      == ["top amended", "top due", "top due"]
  })
}

test "when two clerks complete the same amendment, only one does" {
  with_office(cleo => {
    id = shorten_filed_year(cleo)
    statuses =
      simulate(only: [], () => tasks.map_index(2, _ => amend(cleo, id, short_year).status()))
    expect statuses.sorted() == [200, 409]
    expect cleo.get("/companies/acme/filings").int_at("filings.size") == 2
  })
}

test "a successor's list has the amendments of the company that it absorbed" {
  with_office(cleo => {
    for code in ["gone", "top"] { add_company(cleo, code, "accounts") }
    expect file(cleo, "gone accounts 2025-02-10 2025-12-31", "2026-03-01").status() == 201
    id = merge(cleo, "gone", "top", "2025-08-31").text_at("amendments.raised.0")
    expect rows(cleo.get("/amendments?company={each("gone", "top")}"), "amendments", "id") == [id]
  })
}

test "a mistyped code isn't told that nothing needs amending" {
  with_office(cleo => {
    _ = shorten_filed_year(cleo)
    expect cleo.get("/amendments?{each("company=acne", "report=acounts")}").status() == 404
  })
}

fn incorporate_on(clerk: TestClient, date: Str) -> Reply {
  clerk.patch("/companies/acme", json.object().put("incorporated", date).finish())
}

fn add_acme(clerk: TestClient) {
  add_company(clerk, "acme", "accounts")
  expect incorporate_on(clerk, "2025-02-01").status() == 200
}

// Files it on time, and returns the filing's id.
fn file_first_year(clerk: TestClient) -> Text {
  file(clerk, "acme accounts 2025-02-01 2025-12-31", "2026-03-01").text_at("id")
}

// Acme's periods that end before 2026, with their statuses.
fn early_periods(clerk: TestClient) -> List<Text> {
  rows(
    clerk.get("/companies/acme/periods/accounts?through=2025-07-01"),
    "periods",
    "start end status",
  )
}

fn missed(clerk: TestClient) -> List<Text> { rows(clerk.get("/missed"), "returns", "start end") }

fn open_amendments(clerk: TestClient) -> List<Text> {
  rows(clerk.get("/amendments"), "amendments", "id")
}

fn asked_for(clerk: TestClient, id: Str) -> List<Text> {
  rows(clerk.get("/amendments/{id}"), "returns", "start end")
}

const amended_on = "2026-12-01"

test "a filed period that grows at its start needs amending, and isn't missed" {
  with_office(cleo => {
    add_acme(cleo)
    _ = file_first_year(cleo)
    id = incorporate_on(cleo, "2025-01-31").text_at("amendments.raised.0")
    expect early_periods(cleo) == ["2025-01-31 2025-12-31 needs_amending"]
    expect open_amendments(cleo) == [id] and asked_for(cleo, id) == ["2025-01-31 2025-12-31"]
    expect missed(cleo).is_empty()
    expect refusal(file(cleo, "acme accounts 2025-01-31 2025-12-31", "2026-12-01"))
      == "409 needs_amending"

    amend_as_asked(cleo, id, amended_on)
    expect early_periods(cleo) == ["2025-01-31 2025-12-31 amended"]
  })
}

test "when a period grows at its start, a new one before it is still missed" {
  with_office(cleo => {
    add_acme(cleo)
    _ = file_first_year(cleo)
    id = incorporate_on(cleo, "2024-12-20").text_at("amendments.raised.0")
    expect early_periods(cleo)
      == ["2024-12-20 2024-12-31 missed", "2025-01-01 2025-12-31 needs_amending"]
    expect asked_for(cleo, id) == ["2025-01-01 2025-12-31"]
  })
}

test "a filed period that grows at its end is missed" {
  with_office(cleo => {
    add_acme(cleo)
    expect end_year_on(cleo, "acme", "2025-06-30").status() == 200
    expect file(cleo, "acme accounts 2025-02-01 2025-06-30", "2026-03-01").status() == 201
    id = cleo.delete("/companies/acme/year-end-changes/2025-06-30").text_at("amendments.raised.0")
    expect early_periods(cleo) == ["2025-02-01 2025-12-31 missed"]
    expect asked_for(cleo, id).is_empty()
  })
}

fn void(partner: TestClient, filing: Str) {
  reply = partner.post("/filings/{filing}/void", `{"reason":"The reference was wrong."}`)
  expect reply.text_at("id") == filing and reply.text_at("status") == "voided"
}

// One field of each of Acme's filings, oldest first.
fn filings(clerk: TestClient, field: Str) -> List<Text> {
  rows(clerk.get("/companies/acme/filings"), "filings", field)
}

// Files Acme's first year, ends a year on each of these days, and completes the amendment. Returns
// the ids of that filing and of its corrections.
fn correct_first_year(clerk: TestClient, year_ends: [Str]) -> (Text, List<Text>) {
  add_acme(clerk)
  original = file_first_year(clerk)
  for date in year_ends { expect end_year_on(clerk, "acme", date).status() == 200 }
  amend_as_asked(clerk, open_amendments(clerk)[0], amended_on)
  (original, filings(clerk, "id").filter(id => id != original))
}

fn amendment_of(clerk: TestClient, filing: Str) -> Text {
  clerk.get("/filings/{filing}").text_at("amendment")
}

fn undo_september(clerk: TestClient) -> Reply {
  clerk.delete("/companies/acme/year-end-changes/2025-09-30")
}

test "voiding a correction brings back the filing that it amends, with a new amendment" {
  with_office(cleo => {
    (original, corrections) = correct_first_year(cleo, ["2025-09-30"])
    first = amendment_of(cleo, original)
    void(signed_in("pat"), corrections[0])
    expect early_periods(cleo) == ["2025-02-01 2025-09-30 needs_amending"]
    expect missed(cleo).is_empty() and filings(cleo, "status") == ["needs_amending", "voided"]

    id = amendment_of(cleo, original)
    pat = cleo.get("/filings/{corrections[0]}").text_at("voided.recorded.by")
    expect rows(cleo.get("/amendments"), "amendments", "id cause.company cause.changed raised.by")
      == ["{id} acme year_end {pat}"]
    expect asked_for(cleo, id) == ["2025-02-01 2025-09-30"]
    expect cleo.get("/amendments/{first}").text_at("status") == "completed"

    amend_as_asked(cleo, id, amended_on)
    expect early_periods(cleo) == ["2025-02-01 2025-09-30 amended"]
  })
}

test "a filing that was brought back is current once the records agree with it" {
  with_office(cleo => {
    (original, corrections) = correct_first_year(cleo, ["2025-09-30"])
    void(signed_in("pat"), corrections[0])
    id = amendment_of(cleo, original)
    expect undo_september(cleo).json_at("amendments.withdrawn") == "[\"{id}\"]"
    expect filings(cleo, "status") == ["current", "voided"]
    expect early_periods(cleo) == ["2025-02-01 2025-12-31 filed"]
  })
}

test "voiding two corrections in turn raises one amendment, which comes to ask for both" {
  with_office(cleo => {
    (original, corrections) = correct_first_year(cleo, ["2025-06-30", "2025-12-31"])
    pat = signed_in("pat")
    void(pat, corrections[0])
    expect early_periods(cleo)
      == ["2025-02-01 2025-06-30 needs_amending", "2025-07-01 2025-12-31 amended"]
    id = amendment_of(cleo, original)
    expect asked_for(cleo, id) == ["2025-02-01 2025-06-30"]

    void(pat, corrections[1])
    expect open_amendments(cleo) == [id]
    expect asked_for(cleo, id) == ["2025-02-01 2025-06-30", "2025-07-01 2025-12-31"]
  })
}

test "a voided filing isn't brought back" {
  with_office(cleo => {
    (original, corrections) = correct_first_year(cleo, ["2025-06-30", "2025-12-31"])
    pat = signed_in("pat")
    for id in [corrections[0], original, corrections[1]] { void(pat, id) }
    expect filings(cleo, "status") == ["voided", "voided", "voided"]
    expect open_amendments(cleo).is_empty()
    expect missed(cleo) == ["2025-02-01 2025-06-30", "2025-07-01 2025-12-31"]
  })
}

test "a filing isn't brought back if another's amendment takes the voided correction's return" {
  with_office(cleo => {
    (_, corrections) = correct_first_year(cleo, ["2025-09-30"])
    expect undo_september(cleo).status() == 200
    again = file_first_year(cleo)
    expect end_year_on(cleo, "acme", "2025-09-30").status() == 200
    expect filings(cleo, "status") == ["amended", "current", "needs_amending"]

    void(signed_in("pat"), corrections[0])
    expect filings(cleo, "status") == ["amended", "voided", "needs_amending"]
    id = amendment_of(cleo, again)
    expect open_amendments(cleo) == [id] and asked_for(cleo, id) == ["2025-02-01 2025-09-30"]

    expect undo_september(cleo).status() == 200
    expect early_periods(cleo) == ["2025-02-01 2025-12-31 filed"]
    expect filings(cleo, "status") == ["amended", "voided", "current"]
  })
}

test "a filing comes back with the cause of the amendment that last replaced it" {
  with_office(cleo => {
    (original, corrections) = correct_first_year(cleo, ["2025-09-30"])
    pat = signed_in("pat")
    void(pat, corrections[0])
    expect undo_september(cleo).status() == 200
    amend_as_asked(
      cleo,
      incorporate_on(cleo, "2025-01-31").text_at("amendments.raised.0"),
      amended_on,
    )
    void(pat, filings(cleo, "id")[2])
    expect rows(cleo.get("/amendments"), "amendments", "filing cause.changed")
      == ["{original} life"]
  })
}

test "voiding a correction that itself needs amending brings nothing back" {
  with_office(cleo => {
    (_, corrections) = correct_first_year(cleo, ["2025-09-30"])
    expect end_year_on(cleo, "acme", "2025-06-30").status() == 200
    void(signed_in("pat"), corrections[0])
    expect filings(cleo, "status") == ["amended", "voided"] and open_amendments(cleo).is_empty()
  })
}

test "voiding a correction's own correction brings back only the first correction" {
  with_office(cleo => {
    _ = correct_first_year(cleo, ["2025-09-30"])
    amend_as_asked(
      cleo,
      incorporate_on(cleo, "2025-01-31").text_at("amendments.raised.0"),
      amended_on,
    )
    void(signed_in("pat"), filings(cleo, "id")[2])
    expect filings(cleo, "status") == ["amended", "needs_amending", "voided"]
    expect early_periods(cleo) == ["2025-01-31 2025-09-30 needs_amending"]
  })
}

test "when a filing's two corrections are voided at once, it comes back once" {
  with_office(cleo => {
    (original, corrections) = correct_first_year(cleo, ["2025-06-30", "2025-12-31"])
    pat = signed_in("pat")
    _ = simulate(only: [], () => tasks.map_index(2, i => void(pat, corrections[i])))
    id = amendment_of(cleo, original)
    expect open_amendments(cleo) == [id] and asked_for(cleo, id).size == 2
  })
}
