// Why a member's family has each return that lists it.
part of group_amendments

proof fn member_is_in_family(
  state: State,
  family: Records,
  coverage: Coverage,
  members: Set<Text>,
) {
  require is_for_member(state, coverage, members), coverage.report == family.report_code
  require state.reports.row(family.report_code) == family.report
  require are_whole_families(family.companies, state.companies.contents())
  require every member in members { family.companies.has(member) }
  claim not members.has(coverage.company)
  claim family.is_period(coverage.company, coverage.span, coverage.company)
  claim any member: Text {
    any day in coverage.span.start..=coverage.span.end {
      members.has(member) and family.filer(member, day) == coverage.company
    }
  }

  office = Records { ..family, companies: state.companies.contents() }
  family_is_enough(office, family.companies)
  if coverage.members.first_where(each => members.has(each.company)) is some(share) {
    prove office.has_return(coverage)
    prove times_listed(coverage.members, share.company, share.span.start) >= 1
    prove office.filer(share.company, share.span.start) == coverage.company
    prove family.filer(share.company, share.span.start) == coverage.company
    prove family.has_return(coverage)
  }
}
