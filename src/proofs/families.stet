// Why a company's returns depend only on its own family.
import /src/company { max_companies }
import /src/days { Span }
import /src/filing { Coverage }
import /src/records { Companies, Records }
import ./alike { Side, chain_keeps_to_its_side, returns_are_alike }

// Whether `part` has some of `all`, and no membership links one of those to one of the rest.
pub spec fn are_whole_families(part: Companies, all: Companies) -> Bool {
  (every code: Text {
    if part.has(code) { part.get(code) == all.get(code) }
  })
    and every code: Text {
      if all.get(code) is some(company) {
        every membership in company.memberships { part.has(membership.parent) == part.has(code) }
      }
    }
}

// A calendar of whole families has the same returns for them as one of the whole office.
pub proof fn family_is_enough(office: Records, part: Companies) {
  require are_whole_families(part, office.companies)
  claim every coverage: Coverage {
    if part.has(coverage.company) {
      Records { ..office, companies: part }.has_return(coverage) == office.has_return(coverage)
    }
  }

  claim every code: Text {
    every span: Span {
      if part.has(code) {
        Records { ..office, companies: part }.is_period(code, span, code)
          == office.is_period(code, span, code)
      }
    }
  }

  claim every filer: Text {
    every code: Text {
      every day: Int {
        if part.has(code) and office.filer(code, day) == filer {
          Records { ..office, companies: part }.filer(code, day) == filer
        }
      }
    }
  } by {
    chain_keeps_to_its_side(Side { part, is_inside: true }, office, code, day, max_companies)
  }

  returns_are_alike(Side { part, is_inside: true }, Records { ..office, companies: part }, office)
}

pub spec fn has_no_members(parent: Str, companies: Companies) -> Bool {
  every code: Text {
    if companies.get(code) is some(company) {
      every each in company.memberships { each.parent != parent }
    }
  }
}

// A change to some companies can reach only their families, past and present, and only by a
// consolidated report. `before` has them as they were, including any that it removed.
pub proof fn change_stays_in_family(office: Records, part: Companies, before: Companies) {
  require are_whole_families(part, office.companies)
  require every code: Text {
    if before.get(code) is some(company) {
      (part.has(code)
          or (not office.companies.has(code) and has_no_members(code, office.companies)))
        and every each in company.memberships { part.has(each.parent) or before.has(each.parent) }
    }
  }

  spec earlier = Records { ..office, companies: office.companies.union(before) }
  claim every coverage: Coverage {
    if not before.has(coverage.company)
        and not (part.has(coverage.company) and office.report.consolidated) {
      earlier.has_return(coverage) == office.has_return(coverage)
    }
  }

  claim every code: Text {
    every span: Span {
      if not before.has(code) and not (part.has(code) and office.report.consolidated) {
        earlier.is_period(code, span, code) == office.is_period(code, span, code)
      }
    }
  }

  reached = if office.report.consolidated { part.union(before) } else { before }
  returns_are_alike(Side { part: reached, is_inside: false }, earlier, office)
}
