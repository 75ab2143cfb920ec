// A company's own lists, against what the server says of its periods, in generated offices.
import json { Json }
import server/scenarios { TestClient }
import ./model { Who }
import ./office { add_company, amend_as_asked, end_year_on, file, join_group, merge, with_office }

with scenarios

// Some are at the edge of a quarter, so that a member has just one day of a return.
table When | date: Str {
  founding | "2025-02-10"
  summer   | "2025-06-30"
  year_end | "2025-12-31"
  new_year | "2026-01-01"
  autumn   | "2026-11-15"
  next     | "2027-04-01"
}

type Step =
  | join(Who, parent: Who, When, When?)
  | merge(Who, successor: Who, When)
  | end_year(Who, When)
  | file_missed(Who)
  | amend_oldest

type Steps = List<Step> where it.size <= 8

// The parts of the replies that these tests read.
data Share is Json { company: Text, start: Text, end: Text }

data Period {
  start: Text,
  end: Text,
  filer: Text,
  members: List<Share>,
  status: Text,
  filing: Text?,
}

data Periods is Json { responsible: Text, periods: List<Period> }
data Row is Json { company: Text, report: Text, start: Text, end: Text, responsible: Text }
data Listed is Json { id: Text, company: Text, filing: Text }
data Asked is Json { members: List<Share> }

const reports = ["accounts", "vat"]

fn periods(clerk: TestClient, code: Str, report: Str) -> Periods {
  json.decode<Periods>(clerk.get("/companies/{code}/periods/{report}?through=2027-06-30").body)
}

fn returns(clerk: TestClient, list: Str, company: Str = "") -> List<Row> {
  reply = clerk.get("/{list}?company={company}&through=2029-12-31&limit=1000")
  json.decode<List<Row>>(reply.json_at("returns"))
}

fn amendments(clerk: TestClient, company: Str = "") -> List<Listed> {
  json.decode<List<Listed>>(clerk.get("/amendments?company={company}").json_at("amendments"))
}

// The server may refuse a change to a company, and then the office stays as it was.
fn follow(clerk: TestClient, step: Step) {
  match step {
    :join(who, parent, start, end) =>
      _ = join_group(clerk, who.name, parent.name, start.date, end.map(each => each.date))
    :merge(who, successor, when) => _ = merge(clerk, who.name, successor.name, when.date)
    :end_year(who, when) => _ = end_year_on(clerk, who.name, when.date)
    :file_missed(who) => for report in reports {
      for each in periods(clerk, who.name, report).periods.first_items(4) {
        if each.filer != who.name or each.status != "missed" { continue }
        members = each.members.map(it => "{it.company} {it.start} {it.end}")
        name = "{who.name} {report} {each.start} {each.end}"
        expect file(clerk, name, each.end, members.map(it => it[..])).status() == 201
      }
    }
    :amend_oldest => amend_as_asked(clerk, amendments(clerk).first()?.id else return)
  }
}

// It begins with "a" in the group of "b", whose filings that has contradicted.
fn with_history(steps: [Step], scene: fn(TestClient)) {
  with_office(cleo => {
    for who in Who.all { add_company(cleo, who.name, "accounts vat") }

    opening: List<Step> = [:file_missed(:b), :join(:a, :b, :summer, :new_year)]
    for step in opening + steps { follow(cleo, step) }
    scene(cleo)
  })
}

test "a company's lists show each of its periods that's due, missed or needs amending" (
  steps: Steps,
) {
  with_history(steps, cleo => {
    for who in Who.all {
      (due, missed) = (returns(cleo, "due", who.name), returns(cleo, "missed", who.name))
      to_amend = amendments(cleo, who.name)
      for report in reports {
        for period in periods(cleo, who.name, report).periods {
          if period.status == "needs_amending" {
            expect to_amend.any(each => each.filing == period.filing)
          } else if period.status is "due" | "missed" {
            expect (if period.status == "due" { due } else { missed }).any(row => {
              (row.company, row.report) == (period.filer, report)
                and row.start <= period.start
                and period.end <= row.end
            })
          }
        }
      }
    }
  })
}

test "a company's amendments are those that it answers for, or is a member in" (steps: Steps) {
  with_history(steps, cleo => {
    responsible = Who.all.map(who => (who.name, periods(cleo, who.name, "accounts").responsible))
    involved = amendments(cleo).map(each => {
      asked = json.decode<List<Asked>>(cleo.get("/amendments/{each.id}").json_at("returns"))
      (each, [each.company] + asked.flat_map(it => it.members.map(member => member.company)))
    })

    for who in Who.all {
      answers_for = responsible.filter(((code, by)) => code == who.name or by == who.name)
      expected = involved.filter(((_, codes)) => answers_for.any(((code, _)) => codes.has(code)))
      expect amendments(cleo, who.name) == expected.map(((each, _)) => each)
    }
  })
}
