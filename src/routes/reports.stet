// The routes that define reports.
import error
import json { Json }
import server/http { Created, Reply, Request, Response }
import server/verbs { Verbs }
import /src/access { Partner }
import /src/names { Code, Name }
import /src/report { Basis, Frequency, Report, Terms }
import /src/state { database }

pub fn add_routes(edit router: http.Router<Text>) { router.write("POST /reports", create) }

data NewReport is Json {
  code: Code,
  name: Name,
  frequency: Frequency,
  basis: Basis,
  consolidated: Bool = false,
  terms: Terms,
}

data ReportView is Json {
  code: Text,
  name: Text,
  frequency: Frequency,
  basis: Basis,
  consolidated: Bool,
  terms: Terms,
}

fn view(code: Str, report: Report) -> ReportView {
  Report { name, frequency, basis, consolidated, terms } = report
  ReportView { code, name, frequency, basis, consolidated, terms }
}

fn create(caller: Partner, request: Request, new: NewReport) -> Response {
  NewReport { code, name, frequency, basis, consolidated, terms } = new
  database.write(request, caller, (state, _) => {
    if state.reports.has(code) { fail error.conflict("that code is in use", code: "taken") }
    report = Report { name, frequency, basis, consolidated, terms }
    state.reports.insert(code, report)
    Created(view(code, report)).respond()
  })
}
