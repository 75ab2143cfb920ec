// Says whether a span is one of a company's returns, without cutting all the periods before it.
import ./company { Company }
import ./cycle { Cycle }
import ./days { Span }
import ./extension { Target }
import ./report { Report }
import ./roster { Roster }
import ./state { State }

// What one company's returns for one report depend on.
pub type Schedule {
  runs: List<Span>,  // the days on which it files for itself
  cycle: Cycle,
}

pub fn Schedule.new(roster: Roster, code: Str) -> Schedule {
  claim every span: Span {
    result.is_period(span) == roster.records().is_period(code, span, code)
  }

  duties = roster.duties(code)
  runs = duties.filter(duty => duty.filer == code).map(duty => duty.span)
  prove every span: Span {
    if roster.records().is_period(code, span, code) {
      any run in runs { run.contains(span) }
    }
  } by {
    prove roster.records().filer(code, span.start) == code
    prove duties.count(duty => duty.span.has(span.start)) == 1
    prove any duty in duties { duty.filer == code and duty.span.contains(span) }
  }

  Schedule { runs, cycle: roster.cycle(code) }
}

pub spec fn Schedule.is_period(self, span: Span) -> Bool {
  opaque
  any run in @runs {
    run.contains(span)
      and (span.start == run.start or @cycle.ends_on(span.start - 1))
      and (span.end == run.end or @cycle.ends_on(span.end))
      and every day in span.start..span.end { not @cycle.ends_on(day) }
  }
}

pub fn Schedule.has(self, span: Span) -> Bool {
  claim result == @is_period(span)

  @runs.any(run => {
    run.contains(span)
      and (span.start == run.start or @cycle.end_from(span.start - 1) < span.start)
      and span.end == min(@cycle.end_from(span.start), run.end)
  })
}

// Tests many targets against the stored records. A request can name thousands, so this loads each
// family and report, and works out each company's runs, only the first time that they're needed.
pub type Schedules {
  companies: Map<Text, Company> = Map(),
  reports: Map<Text, Report> = Map(),
  runs: Map<(Text, Text), List<Span>> = Map(),  // by company and report
}

pub fn Schedules.new() -> Schedules { Schedules {} }

// Whether a target names one of its company's returns. Its company and report have to be on record,
// and `state` has to be the same in every call.
pub fn Schedules.has(edit self, state: State, target: Target) -> Bool {
  Target { company, report: report_code, span } = target
  if not @companies.has(company) {
    for code, record in take state.families([company]) { @companies[code] = record }
  }

  report = @reports.get_or_insert_by(report_code, () => state.report(report_code))
  roster = Roster { report_code, report, companies: @companies }
  runs = @runs.get_or_insert_by((company, report_code), () => Schedule(roster, company).runs)
  Schedule { runs, cycle: roster.cycle(company) }.has(span)
}
