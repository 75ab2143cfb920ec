import server/scenarios { anonymous, kill, start }
import /src/office { add_company, refusal, rows, signed_in, with_office, with_server }

with scenarios

const vat = `{"code":"vat","name":"VAT return","frequency":"quarterly","basis":"calendar_year",`
  + `"terms":{"deadline":{"days":20}}}`

test "a partner defines a report, whose code is then taken even after a crash" {
  with_server(() => {
    pat = signed_in("pat")
    expect anonymous().post("/reports", vat).status() == 401
    expect pat.post("/reports", vat).text_at("frequency") == "quarterly"
    kill()
    start([])
    expect refusal(pat.post("/reports", vat)) == "409 taken"
  })
}

test "a report with a bad field is refused" {
  with_server(() => {
    (good, bad) =
      each((`"vat"`, `"V/T"`), ("VAT return", " "), ("quarterly", "weekly"), ("20", "-1"))
    expect signed_in("pat").post("/reports", vat.replace(good, bad)).status() == 400
  })
}

test "a clerk can read reports, but not define them" {
  with_office(cleo => {
    expect rows(cleo.get("/reports"), "reports", "code frequency")
      == ["accounts yearly", "vat quarterly"]
    expect cleo.post("/reports", vat).status() == 403
    expect cleo.patch("/reports/vat", `{"name":"Sales tax"}`).status() == 403
    expect cleo.post("/reports/vat/revisions", revision("2026-01-01", 1)).status() == 403
    expect cleo.delete("/reports/vat/revisions/2026-01-01").status() == 403
  })
}

test "how a report cuts periods is fixed once a company is liable for it" {
  with_office(cleo => {
    pat = signed_in("pat")
    add_company(cleo, "acme", "vat")
    for correction in [
      `{"frequency":"monthly"}`,
      `{"basis":"financial_year"}`,
      `{"consolidated":false}`,
    ] {
      expect refusal(pat.patch("/reports/vat", correction)) == "409 in_use"
      expect pat.patch("/reports/accounts", correction).status() == 200
    }

    expect pat.patch("/reports/vat", `{"name":"Sales tax"}`).text_at("name") == "Sales tax"
  })
}

fn revision(from: Str, days: Int) -> Text {
  deadline = json.object().put("days", days)
  json.object()
    .put("from", from)
    .object("terms", json.object().object("deadline", deadline))
    .finish()
}

test "a revision sets the deadlines of the periods that end on or after its day" {
  with_office(cleo => {
    pat = signed_in("pat")
    add_company(cleo, "acme", "vat")
    for (from, days) in [("2026-10-01", 5), ("2026-06-30", 9), ("2026-06-30", 10)] {
      expect pat.post("/reports/vat/revisions", revision(from, days)).status() == 200
    }

    path = "/companies/acme/periods/vat?from=2026-01-01&through=2026-12-31"
    expect rows(cleo.get(path), "periods", "deadline")
      == ["2026-05-07", "2026-07-10", "2026-10-10", "2027-01-05"]
    expect pat.delete("/reports/vat/revisions/2026-06-30").int_at("revisions.size") == 1
    expect rows(cleo.get(path), "periods", "deadline")
      == ["2026-05-07", "2026-08-07", "2026-11-07", "2027-01-05"]
  })
}

test "a report has at most 200 revisions, which can still be replaced" {
  with_office(_ => {
    pat = signed_in("pat")
    for year in 2000..2200 {
      expect pat.post("/reports/vat/revisions", revision("{year}-01-01", 5)).status() == 200
    }

    expect refusal(pat.post("/reports/vat/revisions", revision("1999-01-01", 5))) == "409 too_many"
    expect pat.post("/reports/vat/revisions", revision("2000-01-01", 6)).status() == 200
  })
}
