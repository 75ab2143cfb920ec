import json
import tasks
import server/scenarios { wait }
import ./office {
  add_company, close_on, end_year_on, join_group, merge, periods_of, refusal, with_clients,
  with_office,
}

with scenarios

test "a closure makes a short last period, until it's undone" {
  with_office(cleo => {
    add_company(cleo, "acme", "accounts")
    expect refusal(close_on(cleo, "acme", "2025-02-09")) == "409 before_incorporation"
    expect close_on(cleo, "acme", "2026-03-15").text_at("company.last_day") == "2026-03-15"
    expect periods_of(cleo, "acme", "accounts", "end") == ["2025-12-31", "2026-03-15"]
    expect refusal(cleo.patch("/companies/acme", `{"incorporated":"2026-03-16"}`))
      == "409 before_incorporation"

    expect cleo.delete("/companies/acme/closure").status() == 200
    expect periods_of(cleo, "acme", "accounts", "end") == ["2025-12-31", "2026-12-31", "2027-12-31"]
  })
}

test "once a merger takes effect, the successor answers for the absorbed company's returns" {
  with_office(cleo => {
    for code in ["a", "b", "c"] { add_company(cleo, code, "accounts") }
    expect merge(cleo, "a", "b", "2026-03-15").status() == 200
    expect merge(cleo, "b", "c", "2027-03-01").status() == 200
    expect periods_of(cleo, "a", "accounts", "end") == ["2025-12-31", "2026-03-15"]
    expect periods_of(cleo, "c", "accounts", "end") == ["2025-12-31", "2026-12-31", "2027-12-31"]

    expect cleo.get("/companies/a/periods/accounts").text_at("responsible") == "b"
    wait(24h)
    expect cleo.get("/companies/a/periods/accounts").text_at("responsible") == "c"
  })
}

test "a successor has to exist on the day after the merger, whichever company is changed" {
  with_office(cleo => {
    for code in ["a", "b"] { add_company(cleo, code) }
    expect refusal(merge(cleo, "a", "nobody", "2026-03-15")) == "409 unknown_company"
    expect refusal(merge(cleo, "a", "a", "2026-03-15")) == "409 no_successor"
    expect merge(cleo, "a", "b", "2026-03-15").status() == 200

    expect refusal(merge(cleo, "b", "a", "2026-03-14")) == "409 no_successor"
    expect refusal(close_on(cleo, "b", "2026-03-15")) == "409 no_successor"
    expect refusal(cleo.patch("/companies/b", `{"incorporated":"2026-03-17"}`))
      == "409 no_successor"
    expect cleo.patch("/companies/b", `{"incorporated":"2026-03-16"}`).status() == 200
  })
}

test "a company is in one group at a time" {
  with_office(cleo => {
    for code in ["a", "b", "c"] { add_company(cleo, code) }
    expect refusal(join_group(cleo, "a", "nobody", "2026-01-01")) == "409 unknown_company"
    id = join_group(cleo, "a", "b", "2026-01-01").text_at("company.memberships.0.id")
    expect refusal(join_group(cleo, "a", "c", "2026-07-01")) == "409 overlap"

    path = "/companies/a/memberships/{id}"
    expect cleo.put(path, `{"parent":"b","start":"2026-01-01","end":"2026-06-30"}`).status() == 200
    expect join_group(cleo, "a", "c", "2026-07-01").status() == 200
    expect cleo.delete(path).text_at("company.memberships.0.parent") == "c"
  })
}

test "a group can be turned upside down, but isn't a circle on any day" {
  with_office(cleo => {
    for code in ["a", "b", "c"] { add_company(cleo, code) }
    expect refusal(join_group(cleo, "a", "a", "2026-01-01")) == "409 circular_group"
    expect join_group(cleo, "a", "b", "2026-01-01", "2026-06-30").status() == 200
    expect join_group(cleo, "b", "c", "2026-06-30").status() == 200
    expect refusal(join_group(cleo, "c", "a", "2026-01-01")) == "409 circular_group"
    expect join_group(cleo, "c", "a", "2026-01-01", "2026-06-29").status() == 200
    expect join_group(cleo, "c", "a", "2026-07-01").status() == 200
  })
}

test "two clerks can't make a circle between them" {
  with_office(cleo => {
    codes = ["a", "b"]
    for code in codes { add_company(cleo, code) }
    statuses = simulate(only: [], () => {
      tasks.map_index(2, i => join_group(cleo, codes[i], codes[1 - i], "2026-01-01").status())
    })

    expect statuses.sorted() == [200, 409]
  })
}

test "a company's lists have a quota" {
  with_office(cleo => {
    add_company(cleo, "acme")
    for year in 1..=100 {
      for day in ["06-30", "12-31"] {
        expect end_year_on(cleo, "acme", "{2025 + year}-{day}").status() == 200
      }
    }

    expect refusal(end_year_on(cleo, "acme", "2199-12-31")) == "409 too_many"
  })
}

test "a merger's reply names the members that it leaves without their parent" {
  with_clients("low mid top", pat => {
    id = join_group(pat, "low", "mid", "2024-01-01").text_at("company.memberships.0.id")
    expect join_group(pat, "mid", "top", "2024-01-01").status() == 200
    expect merge(pat, "mid", "top", "2025-06-30").json_at("stranded_members") == `["low"]`
    expect periods_of(pat, "low", "accounts", "end filer")[1..3]
      == ["2025-06-30 top", "2025-12-31 low"]

    ended = `{"parent":"mid","start":"2024-01-01","end":"2025-06-30"}`
    expect pat.put("/companies/low/memberships/{id}", ended).status() == 200
    expect merge(pat, "mid", "top", "2025-06-30").json_at("stranded_members") == "[]"
  })
}

test "a closure's reply names each stranded member once, in order, and no other reply does" {
  with_clients("twice later gone p", pat => {
    expect join_group(pat, "twice", "p", "2024-01-01", "2025-07-01").status() == 200
    expect join_group(pat, "twice", "p", "2026-01-01").status() == 200
    expect join_group(pat, "later", "p", "2030-01-01").status() == 200
    expect join_group(pat, "gone", "p", "2024-01-01").status() == 200
    expect close_on(pat, "gone", "2025-06-30").json_at("stranded_members") == "[]"
    expect close_on(pat, "p", "2025-06-30").json_at("stranded_members") == `["later","twice"]`
    expect not pat.patch("/companies/p", `{"name":"P Ltd"}`).contains("stranded_members")
    expect not pat.delete("/companies/p/closure").contains("stranded_members")
  })
}

// A day of one week, so that lives, memberships and the closure often meet. The last has no end.
type Weekday = Int where 1 <= it <= 7
data Days { start: Weekday, end: Weekday } where start <= end

fn date(day: Weekday) -> Text { "2025-01-0{day}" }
fn Days.has(self, day: Int) -> Bool { @start <= day <= @end }

fn Days.last_date(self) -> Text? {
  if @end == 7 { none } else { date(@end) }
}

type LastDay = Int where 1 <= it <= 6
data Joining { days: Days, is_elsewhere: Bool }
type Joinings = List<Joining> where it.size <= 3
data Member { life: Days, joinings: Joinings }

test "a closure names just the companies that outlive it as its members" (
  members: [Member; 3],
  last_day: LastDay,
  is_merger: Bool,
) {
  with_clients("p q", pat => {
    var expected = Set<Text>()
    for at, Member { life, joinings } in members {
      code = ["c", "a", "b"][at]
      add_company(pat, code, incorporated: date(life.start))
      if life.last_date() is some(end) { expect close_on(pat, code, end).status() == 200 }
      for Joining { days, is_elsewhere } in joinings {
        parent = if is_elsewhere { "q" } else { "p" }

        // It's refused if it overlaps another.
        joined = join_group(pat, code, parent, date(days.start), days.last_date())
        if joined.status() != 200 or is_elsewhere { continue }
        for day in last_day + 1..=7 {
          if life.has(day) and days.has(day) { expected.add(code) }
        }
      }
    }

    closed = if is_merger {
      merge(pat, "p", "q", date(last_day))
    } else {
      close_on(pat, "p", date(last_day))
    }

    expect closed.json_at("stranded_members") == json.encode(expected.keys().sorted())
  })
}
