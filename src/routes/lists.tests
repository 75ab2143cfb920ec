import server/scenarios { TestClient, kill, start, wait }
import /src/office { end_year_on, file, join_group, merge, rows, signed_in, take_on, with_office }

with scenarios

fn listed(clerk: TestClient, path: Str) -> List<Text> {
  rows(clerk.get(path), "returns", "deadline company report")
}

test "a return is due through its deadline, then missed, until it's filed" {
  with_office(cleo => {
    take_on(cleo, "acme", "accounts")
    expect listed(cleo, "/missed") == ["2026-09-30 acme accounts"]
    expect listed(cleo, "/due").is_empty() and listed(cleo, "/due?through=2027-09-29").is_empty()
    expect listed(cleo, "/due?through=2027-09-30") == ["2027-09-30 acme accounts"]

    wait(24h * 213)
    later = signed_in("cleo")
    expect later.get("/due").text_at("today") == "2027-09-30"
    expect listed(later, "/due") == ["2027-09-30 acme accounts"]
    wait(24h)
    expect listed(later, "/due").is_empty()
    expect listed(later, "/missed") == ["2026-09-30 acme accounts", "2027-09-30 acme accounts"]

    expect file(later, "acme accounts 2025-02-10 2025-12-31", "2027-10-01").status() == 201
    expect listed(later, "/missed") == ["2027-09-30 acme accounts"]
  })
}

test "a group has one return, and a successor's list has the returns that it took over" {
  with_office(cleo => {
    for code in ["gone", "sub", "top"] { take_on(cleo, code, "accounts") }
    expect join_group(cleo, "sub", "top", "2025-02-10").status() == 200
    expect merge(cleo, "gone", "top", "2025-08-31").status() == 200
    expect rows(cleo.get("/missed?company=top"), "returns", "deadline company responsible")
      == ["2026-05-31 gone top", "2026-09-30 top top"]
    expect listed(cleo, "/missed?company=gone") == ["2026-05-31 gone accounts"]
    expect listed(cleo, each("/missed?company=sub", "/missed?report=vat")).is_empty()
    expect cleo.get(each("/missed?company=nobody", "/due?report=tea")).status() == 404
  })
}

test "the pages of a list add up to the whole of it, in order" {
  with_office(cleo => {
    for (code, report) in [("c", "vat"), ("a", "vat"), ("b", "accounts")] {
      take_on(cleo, code, report)
    }

    whole = listed(cleo, "/missed")
    expect whole.size == 17 and whole.is_sorted()

    var paged = List<Text>(), cursor = ""
    loop {
      page = cleo.get("/missed?limit=3&cursor={cursor}")
      paged.append(rows(page, "returns", "deadline company report"))
      if not page.body.contains(`"next"`) { break }
      cursor = page.text_at("next")
    }

    expect paged == whole
    expect cleo.get("/missed?cursor=nonsense").status() == 400
  })
}

test "the missed list can stop at an earlier deadline, and a last page that's full has no next" {
  with_office(cleo => {
    take_on(cleo, "acme", "vat")
    expect listed(cleo, "/missed?through=2025-08-06") == ["2025-05-07 acme vat"]
    page = cleo.get("/missed?through=2025-08-07&limit=2")
    expect rows(page, "returns", "start end") == ["2025-02-10 2025-03-31", "2025-04-01 2025-06-30"]
    expect not page.body.contains(`"next"`)
  })
}

test "a page has the first of the returns that share a deadline, whichever report they're for" {
  with_office(cleo => {
    // Both reports are now due on the day that the year ends, and "accounts" is searched first.
    for report in ["accounts", "vat"] {
      same_terms = `{"frequency":"yearly","terms":{"deadline":{}}}`
      expect signed_in("pat").patch("/reports/{report}", same_terms).status() == 200
    }

    for code in ["b", "c", "d"] { take_on(cleo, code, "accounts") }
    take_on(cleo, "a", "vat")
    expect listed(cleo, "/missed?limit=1") == ["2025-12-31 a vat"]
  })
}

test "the due list looks 90 days ahead unless it's told otherwise" {
  with_office(cleo => {
    take_on(cleo, "acme", "accounts")
    wait(24h * 122)
    expect listed(signed_in("cleo"), "/due").is_empty()
    wait(24h)
    expect listed(signed_in("cleo"), "/due") == ["2027-09-30 acme accounts"]
  })
}

test "today is the date in the office's time zone" {
  with_office(cleo => {
    expect cleo.get("/due").text_at("today") == "2027-03-01"
    kill()
    start(["TIME_ZONE=Pacific/Honolulu"])
    expect cleo.get("/due").text_at("today") == "2027-02-28"
  })
}

// "a" has merged into "b", which merges into "c" at the end of today. "d" is on its own.
fn with_mergers(scene: fn(TestClient)) {
  with_office(cleo => {
    for code in ["a", "b", "c", "d"] {
      take_on(cleo, code, "accounts")
      expect cleo.post("/companies/{code}/liabilities", `{"report":"vat"}`).status() == 200
      expect file(cleo, "{code} accounts 2025-02-10 2025-12-31", "2026-03-01").status() == 201
      expect end_year_on(cleo, code, "2025-06-30").int_at("amendments.raised.size") == 1
    }

    expect merge(cleo, "a", "b", "2027-02-15").status() == 200
    expect merge(cleo, "b", "c", "2027-03-01").status() == 200
    scene(cleo)
  })
}

const lists = [("/due", "returns"), ("/missed", "returns"), ("/amendments", "amendments")]

test "each of a company's lists has its own part of the office's, and what it has taken over" {
  with_mergers(cleo => {
    (path, list) = each(lists)

    // Whose rows are on the lists of "a", "b", "c" and "d", today and then tomorrow.
    for companies in [["a", "a b", "c", "d"], ["a", "b", "a b c", "d"]] {
      whole = rows(cleo.get(path), list, "company report start")
      for at, code in ["a", "b", "c", "d"] {
        for report in ["", "accounts", "vat"] {
          expected = whole.filter(row => {
            companies[at].words().any(company => row.starts_with("{company} {report}"))
          })

          expect report != "" or not expected.is_empty()
          found = cleo.get("{path}?company={code}&report={report}")
          expect rows(found, list, "company report start") == expected
        }
      }

      wait(24h)
    }
  })
}

test "every list refuses a code that it doesn't know" {
  with_mergers(cleo => {
    for (path, _) in lists {
      for filter in ["company=z", "report=tea", "company=a&report=tea", "company=z&report=vat"] {
        expect cleo.get("{path}?{filter}").status() == 404
      }
    }
  })
}
