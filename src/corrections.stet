// Works out which returns an open amendment asks for.
import ./calendar { Calendar }
import ./days { Day, Span }
import ./extension { Target }
import ./filing { Coverage, Filing }
import ./own_returns { Family, own_returns }
import ./returns { covers, falls_to_amendment, files, period_is_found }
import ./state { State }

spec fn is_left_to(state: State, filing: Filing, target: Target) -> Bool {
  covers(filing, target) and every id: Text { not files(state, id, target) }
}

// Whether the filing `id` has an open amendment, which has to file this period if it's a return.
pub spec fn asks_for(state: State, id: Str, target: Target) -> Bool {
  state.filings.row(id) is some(filing)
    and filing.standing is :needs_amending(_)
    and is_left_to(state, filing, target)
}

// Returns a company's periods that are left to any of its amendments, and begin by `through`.
// `falls_to_amendment` says which of those each amendment asks for.
pub fn periods_to_amend(
  state: State,
  calendar: Calendar,
  company: Str,
  through: Day,
  today: Day,
) -> List<Span> {
  spec report = calendar.roster.report_code
  claim every span in result {
    calendar.records().is_period(company, span, company)
      and every id: Text { not files(state, id, Target { company, report, span }) }
  }

  claim every id: Text {
    every span: Span {
      if span.start <= through
          and calendar.records().is_period(company, span, company)
          and asks_for(state, id, Target { company, report, span }) {
        result.has(span)
      }
    }
  }

  own = own_returns(state, calendar, company, through, today)

  // Each period that begins by `through` was cut.
  prove every span: Span {
    if span.start <= through and calendar.records().is_period(company, span, company) {
      any each in own { each.span == span }
    }
  } by {
    prove calendar.records().filer(company, span.start) == company
    period_is_found(calendar.records(), company, span, own)
  }

  prove every id: Text {
    every each in own {
      if asks_for(state, id, Target { company, report, span: each.span }) {
        each.status is :needs_amending
      }
    }
  }

  own.filter(each => each.status is :needs_amending).map(each => each.span)
}

// Returns the unfiled returns that have to replace a contradicted filing. There are none if its
// days have all become another company's duty, or nobody's, or part of a period that ends later.
pub fn corrections(state: State, filing: Filing, today: Day) -> List<Coverage> {
  claim every coverage in result {
    state.agrees_with(coverage) and is_left_to(state, filing, Target.of(coverage))
  }

  // No return that has left the due and missed lists for this filing's amendment is lost.
  claim every id: Text {
    every coverage: Coverage {
      if state.filings.row(id) == filing
          and filing.standing is :needs_amending(_)
          and state.agrees_with(coverage)
          and is_left_to(state, filing, Target.of(coverage)) {
        result.any(each => each.span == coverage.span)
      }
    }
  }

  Coverage { company, span, .. } = filing.coverage
  family = Family(state, company, filing.coverage.report)
  calendar = family.calendar()
  waiting = periods_to_amend(state, calendar, company, span.end, today)
  prove every coverage: Coverage {
    if state.agrees_with(coverage) and covers(filing, Target.of(coverage)) {
      calendar.records().is_period(company, coverage.span, company)
    }
  } by {
    prove calendar.records().has_return(coverage)
  }

  waiting
    .filter(each => falls_to_amendment(each, span))
    .map(each => calendar.coverage(company, each))
}
