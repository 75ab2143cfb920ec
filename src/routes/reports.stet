// The routes that define reports.
import error
import json { Json }
import server/http { Created, Reply, Request, Response }
import server/verbs { Verbs }
import /src/access { Partner }
import /src/names { Code, Name }
import /src/report { Basis, Frequency, Report }
import /src/state { database }

pub fn add_routes(edit router: http.Router<Text>) { router.write("POST /reports", create) }

data NewReport is Json {
  code: Code,
  name: Name,
  frequency: Frequency,
  basis: Basis,
  consolidated: Bool = false,
}

data ReportView is Json {
  code: Text,
  name: Text,
  frequency: Frequency,
  basis: Basis,
  consolidated: Bool,
}

fn view(code: Str, report: Report) -> ReportView {
  Report { name, frequency, basis, consolidated } = report
  ReportView { code, name, frequency, basis, consolidated }
}

fn create(caller: Partner, request: Request, new: NewReport) -> Response {
  NewReport { code, name, frequency, basis, consolidated } = new
  database.write(request, caller, (state, _) => {
    if state.reports.has(code) { fail error.conflict("that code is in use", code: "taken") }
    report = Report { name, frequency, basis, consolidated }
    state.reports.insert(code, report)
    Created(view(code, report)).respond()
  })
}
