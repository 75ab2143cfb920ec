// Why a company's returns depend only on its own family. Only proofs use this.
import ./company { Company, max_companies }
import ./days { Span }
import ./extension { Target }
import ./filing { Coverage }
import ./records { Companies, Records, Reports, applies, is_return }

// Whether `part` has some of `all`, and no membership links one of those to one of the rest.
pub spec fn are_whole_families(part: Companies, all: Companies) -> Bool {
  (every code: Text {
    if part.has(code) { part.get(code) == all.get(code) }
  })
    and every code: Text {
      if all.get(code) is some(company) {
        every membership in company.memberships { part.has(membership.parent) == part.has(code) }
      }
    }
}

// A calendar of whole families has the same returns for them as one of the whole office.
pub proof fn family_is_enough(office: Records, part: Companies) {
  require are_whole_families(part, office.companies)
  claim every coverage: Coverage {
    if part.has(coverage.company) {
      Records { ..office, companies: part }.has_return(coverage) == office.has_return(coverage)
    }
  }

  claim every code: Text {
    every span: Span {
      if part.has(code) {
        Records { ..office, companies: part }.is_period(code, span, code)
          == office.is_period(code, span, code)
      }
    }
  }

  claim every filer: Text {
    every code: Text {
      every day: Int {
        if part.has(code) and office.filer(code, day) == filer {
          Records { ..office, companies: part }.filer(code, day) == filer
        }
      }
    }
  } by {
    chain_keeps_to_its_side(Side { part, is_inside: true }, office, code, day, max_companies)
  }

  returns_are_alike(Side { part, is_inside: true }, Records { ..office, companies: part }, office)
}

pub spec fn has_no_members(parent: Str, companies: Companies) -> Bool {
  every code: Text {
    if companies.get(code) is some(company) {
      every each in company.memberships { each.parent != parent }
    }
  }
}

// A change to some companies can reach only their families, past and present, and only by a
// consolidated report. `before` has them as they were, including any that it removed.
pub proof fn change_stays_in_family(office: Records, part: Companies, before: Companies) {
  require are_whole_families(part, office.companies)
  require every code: Text {
    if before.get(code) is some(company) {
      (part.has(code)
          or (not office.companies.has(code) and has_no_members(code, office.companies)))
        and every each in company.memberships { part.has(each.parent) or before.has(each.parent) }
    }
  }

  spec earlier = Records { ..office, companies: office.companies.union(before) }
  claim every coverage: Coverage {
    if not before.has(coverage.company)
        and not (part.has(coverage.company) and office.report.consolidated) {
      earlier.has_return(coverage) == office.has_return(coverage)
    }
  }

  claim every code: Text {
    every span: Span {
      if not before.has(code) and not (part.has(code) and office.report.consolidated) {
        earlier.is_period(code, span, code) == office.is_period(code, span, code)
      }
    }
  }

  reached = if office.report.consolidated { part.union(before) } else { before }
  returns_are_alike(Side { part: reached, is_inside: false }, earlier, office)
}

// Whether `later` has the same companies, but for new ones that aren't yet liable or in a group.
pub spec fn only_adds_companies(earlier: Companies, later: Companies) -> Bool {
  every code: Text {
    later.get(code) == earlier.get(code)
      or (not earlier.has(code)
        and later.get(code) is some(new)
        and new.liabilities.is_empty()
        and new.memberships.is_empty())
  }
}

// Adding a company contradicts no filing, and makes no extension lapse.
pub proof fn new_companies_keep_returns(reports: Reports, earlier: Companies, later: Companies) {
  require only_adds_companies(earlier, later)
  claim every coverage: Coverage {
    is_return(coverage, reports, earlier) == is_return(coverage, reports, later)
  } by {
    if reports.get(coverage.report) is some(report) {
      one = Records { report_code: coverage.report, report, companies: earlier }
      returns_are_alike(Side { part: Companies(), is_inside: false }, one, Records {
        ..one,
        companies: later,
      })
    }
  }

  claim every target: Target {
    applies(target, reports, earlier) == applies(target, reports, later)
  } by {
    if reports.get(target.report) is some(report) {
      one = Records { report_code: target.report, report, companies: earlier }
      returns_are_alike(Side { part: Companies(), is_inside: false }, one, Records {
        ..one,
        companies: later,
      })
    }
  }
}

pub spec fn is_unused(report: Str, companies: Companies) -> Bool {
  every code: Text {
    if companies.get(code) is some(company) {
      every each in company.liabilities { each.report != report }
    }
  }
}

pub spec fn has_no_long_years(report: Str, companies: Companies) -> Bool {
  every code: Text {
    if companies.get(code) is some(company) and not company.lengthened.is_empty() {
      every each in company.liabilities { each.report != report }
    }
  }
}

// Nor does changing reports, if each keeps its periods or has nobody liable for it.
pub proof fn changed_reports_keep_returns(earlier: Reports, later: Reports, companies: Companies) {
  require every code: Text {
    if earlier.get(code) is some(report) {
      later.get(code) is some(changed)
        and (changed.has_periods_of(report) or is_unused(code, companies))
        and (changed.long_years == report.long_years or has_no_long_years(code, companies))
    }
  }

  claim every coverage: Coverage {
    if is_return(coverage, earlier, companies) { is_return(coverage, later, companies) }
  } by {
    if earlier.get(coverage.report) is some(report)
        and later.get(coverage.report) is some(changed) {
      one = Records { report_code: coverage.report, report, companies }
      if changed.has_periods_of(report) {
        returns_are_alike(Side { part: Companies(), is_inside: false }, one, Records {
          ..one,
          report: changed,
        })
      } else {
        prove not one.is_liable(coverage.company, coverage.span.start)
      }
    }
  }
}

// The companies that are in `part`, or else all those that aren't.
pub spec data Side { part: Companies, is_inside: Bool }

pub spec fn Side.has(self, code: Str) -> Bool { @part.has(code) == @is_inside }

// Whether no chain of parents leads into this side or out of it.
spec fn Side.is_closed(self, records: Records) -> Bool {
  every code: Text {
    every day: Int {
      if records.parent(code, day) is some(parent) { @has(parent) == @has(code) }
    }
  }
}

// Whether two sets of records say the same of the companies on this side.
pub spec fn Side.is_alike(self, one: Records, other: Records) -> Bool {
  @is_closed(one) and @is_closed(other) and every code: Text {
    if @has(code) {
      every day: Int {
        one.is_liable(code, day) == other.is_liable(code, day)
          and one.parent(code, day) == other.parent(code, day)
          and (not one.is_liable(code, day)
            or every end: Int { one.ends_part(code, end) == other.ends_part(code, end) })
      }
    }
  }
}

// If they do, then those companies have the same returns in both, whatever the rest are like.
pub proof fn returns_are_alike(side: Side, one: Records, other: Records) {
  require side.is_alike(one, other)
  claim every coverage: Coverage {
    if side.has(coverage.company) { one.has_return(coverage) == other.has_return(coverage) }
  }

  claim every code: Text {
    every span: Span {
      if side.has(code) {
        one.is_period(code, span, code) == other.is_period(code, span, code)
      }
    }
  }

  claim every filer: Text {
    every code: Text {
      every day: Int {
        if side.has(filer) {
          (one.filer(code, day) == filer) == (other.filer(code, day) == filer)
        }
      }
    }
  }

  prove every filer: Text {
    every code: Text {
      every day: Int {
        if side.has(filer) {
          (one.filer(code, day) == filer) == (other.filer(code, day) == filer)
        }
      }
    }
  } by {
    chains_are_alike(side, one, other, code, day, max_companies)

    // In neither does a company on the other side file through this one.
    chain_keeps_to_its_side(side, one, code, day, max_companies)
    chain_keeps_to_its_side(side, other, code, day, max_companies)
  }
}

proof fn chains_are_alike(
  side: Side,
  one: Records,
  other: Records,
  code: Str,
  day: Int,
  levels: Int,
) {
  require side.is_alike(one, other)
  claim if side.has(code) {
    one.has_top(code, day, levels) == other.has_top(code, day, levels)
      and one.highest_liable(code, day, levels) == other.highest_liable(code, day, levels)
  }

  decreases levels

  if levels > 0 and one.parent(code, day) is some(parent) {
    chains_are_alike(side, one, other, parent, day, levels - 1)
  }
}

proof fn chain_keeps_to_its_side(side: Side, records: Records, code: Str, day: Int, levels: Int) {
  require side.is_closed(records)
  claim if records.highest_liable(code, day, levels) is some(top) {
    side.has(top) == side.has(code)
  }

  decreases levels

  if levels > 0 and records.parent(code, day) is some(parent) {
    chain_keeps_to_its_side(side, records, parent, day, levels - 1)
  }
}
