import server/scenarios { TestClient, kill, start, wait }
import /src/office {
  add_company, amend_as_asked, end_year_on, file, join_group, merge, rows, signed_in, with_clients,
  with_office,
}

with scenarios

fn listed(clerk: TestClient, path: Str) -> List<Text> {
  rows(clerk.get(path), "returns", "deadline company report")
}

test "a return is due through its deadline, then missed, until it's filed" {
  with_office(cleo => {
    add_company(cleo, "acme", "accounts")
    expect listed(cleo, "/missed") == ["2026-09-30 acme accounts"]
    expect listed(cleo, "/due").is_empty() and listed(cleo, "/due?through=2027-09-29").is_empty()
    expect listed(cleo, "/due?through=2027-09-30") == ["2027-09-30 acme accounts"]

    wait(24h * 213)
    later = signed_in("cleo")
    expect later.get("/due").text_at("today") == "2027-09-30"
    expect listed(later, "/due") == ["2027-09-30 acme accounts"]
    wait(24h)
    expect listed(later, "/due").is_empty()
    expect listed(later, "/missed") == ["2026-09-30 acme accounts", "2027-09-30 acme accounts"]

    expect file(later, "acme accounts 2025-02-10 2025-12-31", "2027-10-01").status() == 201
    expect listed(later, "/missed") == ["2027-09-30 acme accounts"]
  })
}

test "a group has one return, and a successor's list has the returns that it took over" {
  with_office(cleo => {
    for code in ["gone", "sub", "top"] { add_company(cleo, code, "accounts") }
    expect join_group(cleo, "sub", "top", "2025-02-10").status() == 200
    expect merge(cleo, "gone", "top", "2025-08-31").status() == 200
    expect rows(cleo.get("/missed?company=top"), "returns", "deadline company responsible")
      == ["2026-05-31 gone top", "2026-09-30 top top"]
    expect listed(cleo, "/missed?company=gone") == ["2026-05-31 gone accounts"]
    expect listed(cleo, "/missed?company=sub") == ["2026-09-30 top accounts"]
    expect listed(cleo, "/missed?report=vat").is_empty()
    expect cleo.get(each("/missed?company=nobody", "/due?report=tea")).status() == 404
  })
}

// Follows `next` to the end of a list of returns.
fn paged(clerk: TestClient, path: Str, fields: Str) -> List<Text> {
  var found = List<Text>(), cursor = ""
  loop {
    page = clerk.get("{path}&cursor={cursor}")
    found.append(rows(page, "returns", fields))
    if not page.body.contains(`"next"`) { return found }
    cursor = page.text_at("next")
  }
}

test "the pages of a list add up to the whole of it, in order" {
  with_office(cleo => {
    for (code, report) in [("c", "vat"), ("a", "vat"), ("b", "accounts")] {
      add_company(cleo, code, report)
    }

    whole = listed(cleo, "/missed")
    expect whole.size == 17 and whole.is_sorted()

    expect paged(cleo, "/missed?limit=3", "deadline company report") == whole
    expect cleo.get("/missed?cursor=nonsense").status() == 400
  })
}

test "the missed list can stop at an earlier deadline, and a last page that's full has no next" {
  with_office(cleo => {
    add_company(cleo, "acme", "vat")
    expect listed(cleo, "/missed?through=2025-08-06") == ["2025-05-07 acme vat"]
    page = cleo.get("/missed?through=2025-08-07&limit=2")
    expect rows(page, "returns", "start end") == ["2025-02-10 2025-03-31", "2025-04-01 2025-06-30"]
    expect not page.body.contains(`"next"`)
  })
}

test "a page has the first of the returns that share a deadline, whichever report they're for" {
  with_office(cleo => {
    // Both reports are now due on the day that the year ends, and "accounts" is searched first.
    for report in ["accounts", "vat"] {
      same_terms = `{"frequency":"yearly","terms":{"deadline":{}}}`
      expect signed_in("pat").patch("/reports/{report}", same_terms).status() == 200
    }

    for code in ["b", "c", "d"] { add_company(cleo, code, "accounts") }
    add_company(cleo, "a", "vat")
    expect listed(cleo, "/missed?limit=1") == ["2025-12-31 a vat"]
  })
}

test "the due list looks 90 days ahead unless it's told otherwise" {
  with_office(cleo => {
    add_company(cleo, "acme", "accounts")
    wait(24h * 122)
    expect listed(signed_in("cleo"), "/due").is_empty()
    wait(24h)
    expect listed(signed_in("cleo"), "/due") == ["2027-09-30 acme accounts"]
  })
}

test "today is the date in the office's time zone" {
  with_office(cleo => {
    expect cleo.get("/due").text_at("today") == "2027-03-01"
    kill()
    start(["TIME_ZONE=Pacific/Honolulu"])
    expect cleo.get("/due").text_at("today") == "2027-02-28"
  })
}

// "a" has merged into "b", which merges into "c" at the end of today. "d" is on its own.
fn with_mergers(scene: fn(TestClient)) {
  with_office(cleo => {
    for code in ["a", "b", "c", "d"] {
      add_company(cleo, code, "accounts vat")
      expect file(cleo, "{code} accounts 2025-02-10 2025-12-31", "2026-03-01").status() == 201
      expect end_year_on(cleo, code, "2025-06-30").int_at("amendments.raised.size") == 1
    }

    expect merge(cleo, "a", "b", "2027-02-15").status() == 200
    expect merge(cleo, "b", "c", "2027-03-01").status() == 200
    scene(cleo)
  })
}

const lists = [("/due", "returns"), ("/missed", "returns"), ("/amendments", "amendments")]

test "each of a company's lists has its own part of the office's, and what it has taken over" {
  with_mergers(cleo => {
    (path, list) = each(lists)

    // Whose rows are on the lists of "a", "b", "c" and "d", today and then tomorrow.
    for companies in [["a", "a b", "c", "d"], ["a", "b", "a b c", "d"]] {
      whole = rows(cleo.get(path), list, "company report start")
      for at, code in ["a", "b", "c", "d"] {
        for report in ["", "accounts", "vat"] {
          expected = whole.filter(row => {
            companies[at].words().any(company => row.starts_with("{company} {report}"))
          })

          expect report != "" or not expected.is_empty()
          found = cleo.get("{path}?company={code}&report={report}")
          expect rows(found, list, "company report start") == expected
        }
      }

      wait(24h)
    }
  })
}

test "every list refuses a code that it doesn't know" {
  with_mergers(cleo => {
    for (path, _) in lists {
      for filter in ["company=z", "report=tea", "company=a&report=tea", "company=z&report=vat"] {
        expect cleo.get("{path}?{filter}").status() == 404
      }
    }
  })
}

fn years(clerk: TestClient, path: Str) -> List<Text> {
  rows(clerk.get(path), "returns", "company start end")
}

fn amendments(clerk: TestClient, query: Str) -> List<Text> {
  rows(clerk.get("/amendments?{query}"), "amendments", "id")
}

test "a member's lists have its group's returns, and their amendments while those are open" {
  with_clients("m p", pat => {
    expect file(pat, "p accounts 2024-01-01 2024-12-31", "2025-06-01").status() == 201
    id = join_group(pat, "m", "p", "2024-01-01").text_at("amendments.raised.0")
    expect years(pat, "/missed?company=m") == ["p 2025-01-01 2025-12-31"]
    expect pat.get("/missed?company=m").body == pat.get("/missed").body
    expect years(pat, "/due?company=m&through=2027-12-31") == ["p 2026-01-01 2026-12-31"]
    expect amendments(pat, "company=m") == [id]
    expect pat.get("/amendments?company=m").body == pat.get("/amendments").body

    amend_as_asked(pat, id, "2027-01-07")
    expect amendments(pat, each("company=m", "company=m&status=completed")).is_empty()
    expect amendments(pat, "company=p&status=completed") == [id]
  })
}

test "a member's list has just the returns that it's in, and its successor's has them too" {
  with_clients("m p x", pat => {
    expect join_group(pat, "m", "p", "2025-07-01", "2025-12-31").status() == 200
    expect paged(pat, "/missed?company=m&limit={each(1, 100)}", "company start end")
      == ["m 2024-01-01 2024-12-31", "m 2025-01-01 2025-06-30", "p 2025-01-01 2025-12-31"]
    expect years(pat, "/missed?company=p") == ["p 2024-01-01 2024-12-31", "p 2025-01-01 2025-12-31"]

    expect merge(pat, "m", "x", "2025-12-31").status() == 200
    expect rows(pat.get("/missed?company=x"), "returns", "company start end responsible") == [
      "m 2024-01-01 2024-12-31 x",
      "x 2024-01-01 2024-12-31 x",
      "m 2025-01-01 2025-06-30 x",
      "p 2025-01-01 2025-12-31 p",
      "x 2025-01-01 2025-12-31 x",
    ]
  })
}

test "a nested group's return is on its members' lists, and just once on its filer's" {
  with_clients("low mid top", pat => {
    expect join_group(pat, "low", "mid", "2024-01-01").status() == 200
    expect join_group(pat, "mid", "top", "2024-01-01").status() == 200
    of_top: List<Text> = ["top 2024-01-01 2024-12-31", "top 2025-01-01 2025-12-31"]
    expect years(pat, "/missed?company=low") == of_top

    expect merge(pat, "mid", "top", "2025-06-30").status() == 200
    expect years(pat, "/missed?company=top") == of_top
    expect years(pat, "/missed?company=low") == [of_top[0], "low 2025-07-01 2025-12-31", of_top[1]]
  })
}

test "an amendment is on a company's list for the returns that it asks for, not for what was filed" {
  with_clients("joins leaves p x", pat => {
    joined = join_group(pat, "leaves", "p", "2024-01-01")
    members = ["leaves 2024-01-01 2024-12-31"]
    expect file(pat, "p accounts 2024-01-01 2024-12-31", "2025-06-01", members).status() == 201
    id = join_group(pat, "joins", "p", "2024-12-31").text_at("amendments.raised.0")
    membership = joined.text_at("company.memberships.0.id")
    expect pat.delete("/companies/leaves/memberships/{membership}").status() == 200
    expect amendments(pat, "company=joins&report=accounts") == [id]
    expect amendments(pat, each("company=leaves", "company=x")).is_empty()

    // A successor answers for it from the day after the merger.
    expect merge(pat, "joins", "x", "2027-01-07").status() == 200
    expect amendments(pat, "company=x").is_empty()
    expect merge(pat, "joins", "x", "2027-01-06").status() == 200
    expect amendments(pat, "company=x") == [id]
  })
}
