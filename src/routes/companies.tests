import server/scenarios
import /src/office { add_company, refusal, signed_in, with_office, with_server }

with scenarios

const acme = `{"code":"acme","name":"Acme","incorporated":"2025-02-10","first_year_end":"06-30"}`

test "a company is recorded once, and can be corrected" {
  with_server(() => {
    pat = signed_in("pat")
    expect pat.post("/companies", acme).status() == 201
    expect refusal(pat.post("/companies", acme)) == "409 taken"
    expect pat.patch("/companies/acme", `{"incorporated":"2025-02-11"}`).status() == 200
    expect pat.patch("/companies/nobody", `{"name":"Nobody"}`).status() == 404

    shown = pat.get("/companies/acme")
    expect shown.text_at("incorporated") == "2025-02-11"
    expect shown.text_at("first_year_end") == "06-30"
  })
}

test "a company with a bad date is refused" {
  with_server(() => {
    (good, bad) = each(("2025-02-10", "2025-02-30"), ("2025", "0225"), ("06-30", "06-31"))
    expect signed_in("pat").post("/companies", acme.replace(good, bad)).status() == 400
  })
}

test "companies are listed by code, a page at a time" {
  with_server(() => {
    pat = signed_in("pat")
    for code in ["c", "a", "b"] { add_company(pat, code) }
    first = pat.get("/companies?limit=2")
    expect first.int_at("companies.size") == 2 and first.text_at("companies.0.code") == "a"
    second = pat.get("/companies?limit=2&cursor={first.text_at("next")}")
    expect second.int_at("companies.size") == 1 and second.text_at("companies.0.code") == "c"
  })
}

test "a liability is added, ended and removed" {
  with_office(cleo => {
    add_company(cleo, "acme")
    added = cleo.post("/companies/acme/liabilities", `{"report":"vat"}`)
    path = "/companies/acme/liabilities/{added.text_at("company.liabilities.0.id")}"
    ended = cleo.put(path, `{"report":"vat","end":"2026-05-31"}`)
    expect ended.text_at("company.liabilities.0.end") == "2026-05-31"
    expect cleo.delete(path).int_at("company.liabilities.size") == 0
    expect cleo.delete(path).status() == 404
  })
}

test "a liability has to be for a known report, and for days that have none yet" {
  with_office(cleo => {
    add_company(cleo, "acme")
    path = "/companies/acme/liabilities"
    expect cleo.post(path, `{"report":"vat","end":"2026-05-31"}`).status() == 200
    expect refusal(cleo.post(path, `{"report":"vat","start":"2026-05-31"}`)) == "409 overlap"
    expect refusal(cleo.post(path, `{"report":"tea"}`)) == "409 unknown_report"
    backwards = `{"report":"vat","start":"2026-09-02","end":"2026-09-01"}`
    expect refusal(cleo.post(path, backwards)) == "400 backwards"
    expect cleo.post(path, `{"report":"vat","start":"2026-06-01"}`).status() == 200
    expect cleo.post(path, `{"report":"accounts"}`).int_at("company.liabilities.size") == 3
  })
}
