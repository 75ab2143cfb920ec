// Cuts companies' lives into the periods of one report. Periods aren't stored. They're worked out
// from the records each time, so they can't fall out of step with them.
import ./company { Company }
import ./cycle { most_months }
import ./days { Day, Span, distant_future, is_within_months }
import ./filing { Coverage, Share }
import ./records { Records, filer_files_for_itself, times_listed }
import ./report { Report }
import ./roster { Duty, Roster }

pub type Calendar {
  pub readonly roster: Roster,
  shares: Map<Text, List<Share>>,  // the members' duties, by the parent that files them
}
  claim every filer: Text {
    every member: Text {
      every day: Int {
        times_listed(@shares.get(filer) else [], member, day)
          == if member != filer and @roster.records().filer(member, day) == filer { 1 } else { 0 }
      }
    }
  }

// `companies` has to have whole families, as `State.families` returns them.
pub fn Calendar.new(report_code: Str, report: Report, companies: Map<Text, Company>) -> Calendar {
  claim identical(result.records(), Records {
    report_code,
    report,
    companies: SpecMap.of(companies),
  })

  roster = Roster { report_code, report, companies }
  var shares = Map<Text, List<Share>>()
  codes = companies.keys().sorted()
  for done, code in codes {
    invariant every filer: Text {
      every member: Text {
        every day: Int {
          times_listed(shares.get(filer) else [], member, day)
            == if codes[..done].has(member)
                and member != filer
                and roster.records().filer(member, day) == filer {
                  1
                } else {
                  0
                }
        }
      }
    }

    duties = roster.duties(code)
    spec earlier = shares
    for at, duty in duties {
      invariant every filer: Text {
        every member: Text {
          every day: Int {
            times_listed(shares.get(filer) else [], member, day)
              == times_listed(earlier.get(filer) else [], member, day)
                + if member == code
                    and member != filer
                    and roster.records().filer(member, day) == filer {
                      duties[..at].count(each => each.span.has(day))
                    } else {
                      0
                    }
          }
        }
      }

      if duty.filer == code { continue }
      shares.get_or_insert(duty.filer, []).push(Share { company: code, span: duty.span })
    }
  }

  Calendar { roster, shares }
}

pub spec fn Calendar.records(self) -> Records { @roster.records() }

// Returns a company's periods that begin on or before `through`, in order. While a parent files for
// it, they follow that parent's year.
pub fn Calendar.periods(self, code: Str, through: Day) -> List<Duty> {
  // Each day of liability is in exactly one period, and no other day is in any.
  claim every day: Int {
    if day <= through {
      result.count(period => period.span.has(day))
        == if @records().is_liable(code, day) { 1 } else { 0 }
    }
  }

  // Each has the right filer, and begins and ends on the right days.
  claim every period in result { @records().is_period(code, period.span, period.filer) }

  // No duty is handed to a company that doesn't have to file.
  claim every period in result {
    every day in period.span.start..=period.span.end { @records().is_liable(period.filer, day) }
  }

  // None is longer than 18 months, or than 12 for a report that splits long years.
  claim every period in result {
    if @records().companies.get(period.filer) is some(filer)
        and filer.years().has_no_overlong_year() {
      is_within_months(period.span.start, period.span.end, most_months(@roster.report.long_years))
    }
  }

  duties = @roster.duties(code)
  var periods = List<Duty>()
  for at, duty in duties {
    invariant every day: Int {
      if day <= through {
        periods.count(period => period.span.has(day))
          == duties[..at].count(done => done.span.has(day))
      }
    }

    invariant every period in periods { @records().is_period(code, period.span, period.filer) }

    spans = @roster.cycle(duty.filer).cut(duty.span, through)
    periods.append(spans.map(span => Duty { span, filer: duty.filer }))
  }

  periods
}

// Returns those of `periods` that the company files for itself.
pub fn Calendar.own_periods(self, code: Str, through: Day) -> List<Span> {
  claim every span in result { @records().is_period(code, span, code) }
  claim every day: Int {
    if day <= through {
      result.count(span => span.has(day)) == if @records().filer(code, day) == code { 1 } else { 0 }
    }
  }

  periods = @periods(code, through)
  own = periods.filter_map(period => if period.filer == code { period.span } else { none })
  prove every day: Int {
    own.count(span => span.has(day))
      == periods.count(period => period.filer == code and period.span.has(day))
  }

  own
}

// Returns what a company's return for `span` has to account for.
pub fn Calendar.coverage(self, code: Str, span: Span) -> Coverage {
  claim result.company == code and result.report == @roster.report_code and result.span == span
  claim @records().are_shares(result.members, code, span)

  var members = List<Share>()
  if @shares.get(code) is some(shares) { members = within(shares, span) }

  Coverage { company: code, report: @roster.report_code, span, members }
}

fn within(shares: [Share], span: Span) -> List<Share> {
  claim every member: Text {
    every day: Int {
      times_listed(result, member, day)
        == if span.has(day) { times_listed(shares, member, day) } else { 0 }
    }
  }

  shares.filter_map(share => Share { ..share, span: try share.span.overlap(span) })
}

// A day that a member hands to its group isn't lost, and isn't filed twice. Just one of the
// parent's returns has that day, and lists the member for it once. No other return lists it.
pub proof fn no_day_is_lost_in_a_group(
  calendar: Calendar,
  member: Str,
  day: Day,
  filer: Str,
  other: Str,
  span: Span,
) {
  require member != filer and calendar.records().filer(member, day) == filer
  claim every through in day..=distant_future {
    if calendar.own_periods(filer, through) returns spans {
      spans.count(each => each.has(day)) == 1
    }
  }

  claim times_listed(calendar.coverage(other, span).members, member, day)
    == if other == filer and span.has(day) { 1 } else { 0 }

  filer_files_for_itself(calendar.records(), member, day)
}
