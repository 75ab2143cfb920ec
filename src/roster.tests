import ./company { Liability, Membership }
import ./samples { terms }

test "a duty climbs the deepest group that the office can have" {
  life = Span { start: 0, end: 99 }
  var companies = Map<Text, Company>()
  for level in 0..5_000 {
    companies["{level}"] = Company {
      name: "Company",
      life,
      first_year_end: december_31,
      liabilities: [Liability { id: "", report: "vat", span: life }],
      memberships: if level == 0 {
        []
      } else {
        [Membership { id: "", parent: "{level - 1}", span: life }]
      },
    }
  }

  report = Report {
    name: "VAT",
    frequency: :yearly,
    basis: :calendar_year,
    consolidated: true,
    terms: terms(),
  }

  expect Roster { report_code: "vat", report, companies }.duties("4999")
    == [Duty { span: life, filer: "0" }]
}
