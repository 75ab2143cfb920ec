// The stored data, and the rules that every change to it has to pass.
part rules/reports, rules/companies, rules/filings, rules/amendments, rules/extensions

import error
import server/saved_state { Tx }
import server/store
import ./access { partner_role }
import ./amendment { Amendment }
import ./company { Company, max_companies }
import ./company_change { CompanyChange }
import ./days { Day }
import ./extension { Extension, Grant }
import ./filing { Coverage, Filing, Share, Stamp }
import ./proofs/changed_reports { has_no_long_years, is_unused }
import ./proofs/families { are_whole_families }
import ./records { Companies, is_return }
import ./report { Report }
import ./review

// Reports and companies are kept by their codes, and the rest by generated ids.
pub type State {
  pub reports: store.Table<Text, Report> = store.Table(),
  pub companies: store.Table<Text, Company, store.InMemory, CompanyIndexes> = store.Table(),
  pub filings: store.Table<Text, Filing, store.InMemory, FilingIndexes> = store.Table(),
  pub amendments: store.Table<Text, Amendment, store.InMemory, AmendmentIndexes> = store.Table(),
  pub extensions: store.Table<Text, Extension, store.InMemory, ExtensionIndexes> = store.Table(),
}

pub State is store.Tables

pub data CompanyIndexes {
  successor: store.Index<Text>,
  parent: store.Index<Text>,
  report: store.Index<Text>,
  long_year_report: store.Index<Text>,  // the same, for a company that has a long year
}

pub CompanyIndexes is store.Indexes<Text, Company> {
  fn add_keys(edit self, _code: Text, company: Company) {
    claim every key: Text {
      @successor.has(key) == ((old @successor).has(key) or company.merged_into == key)
    }

    claim every key: Text {
      @parent.has(key)
        == ((old @parent).has(key) or company.memberships.any(each => each.parent == key))
    }

    claim every key: Text {
      @report.has(key)
        == ((old @report).has(key) or company.liabilities.any(each => each.report == key))
    }

    claim every key: Text {
      @long_year_report.has(key)
        == ((old @long_year_report).has(key)
          or (not company.lengthened.is_empty()
            and company.liabilities.any(each => each.report == key)))
    }

    if company.merged_into is some(successor) { @successor.add(successor) }
    for membership in company.memberships { @parent.add(membership.parent) }
    for liability in company.liabilities { @report.add(liability.report) }
    if not company.lengthened.is_empty() {
      for liability in company.liabilities { @long_year_report.add(liability.report) }
    }
  }
}

pub data FilingIndexes {
  filer: store.Index<(Text, Text)>,         // a company and a report
  current: store.Index<(Text, Text, Day)>,  // those, and a current filing's last day
}

pub FilingIndexes is store.Indexes<Text, Filing> {
  fn add_keys(edit self, _id: Text, filing: Filing) {
    Coverage { company, report, span, .. } = filing.coverage
    @filer.add((company, report))

    // The store refuses any change that would leave a return with two current filings.
    if filing.standing is :current { @current.add_unique((company, report, span.end)) }
  }
}

pub data AmendmentIndexes { progress: store.Index<Text> }

pub AmendmentIndexes is store.Indexes<Text, Amendment> {
  fn add_keys(edit self, _id: Text, amendment: Amendment) {
    @progress.add(amendment.outcome.progress().name)
  }
}

pub data ExtensionIndexes {
  company: store.Index<Text>,
  in_force: store.Index<(Text, Text)>,  // a company and a report, unless it's revoked
}

pub ExtensionIndexes is store.Indexes<Text, Extension> {
  fn add_keys(edit self, _id: Text, extension: Extension) {
    claim every key: Text {
      @company.has(key)
        == ((old @company).has(key) or extension.grants.any(each => each.target.company == key))
    }

    claim every key: (Text, Text) {
      @in_force.has(key)
        == ((old @in_force).has(key)
          or (extension.revoked is none
            and extension.grants.any(each => (each.target.company, each.target.report) == key)))
    }

    for grant in extension.grants {
      @company.add(grant.target.company)
      if extension.revoked is none { @in_force.add((grant.target.company, grant.target.report)) }
    }
  }
}

pub fn State.check_known(self, company: Str, report: Str) {
  if not @companies.has(company) {
    fail error.conflict("there's no such company", code: "unknown_company")
  }

  if not @reports.has(report) {
    fail error.conflict("there's no such report", code: "unknown_report")
  }
}

pub fn State.is_in_use(self, report: Str) -> Bool {
  claim if not result { is_unused(report, @companies.contents()) }

  @companies.count_by(it => it.report, report) > 0
}

// Whether a company with a liability for this report has a long year.
pub fn State.has_long_years(self, report: Str) -> Bool {
  claim if not result { has_no_long_years(report, @companies.contents()) }

  @companies.count_by(it => it.long_year_report, report) > 0
}

// A record that keeps a company from being deleted.
pub type Hold = merger | filing | extension

pub spec fn State.has_filings(self, code: Str) -> Bool {
  any id: Text { @filings.row(id)?.coverage.company == code }
}

// Whether a company has merged into this one, or it has a filing, or an extension names it.
pub spec fn State.is_held(self, code: Str) -> Bool {
  (any other: Text {
    @companies.row(other) is some(company) and company.merged_into == code
  })
    or @has_filings(code)
    or any id: Text {
      @extensions.row(id) is some(row) and row.grants.any(each => each.target.company == code)
    }
}

pub fn State.hold_on(self, code: Str) -> Hold? {
  claim (result is not none) == @is_held(code)

  if @companies.count_by(it => it.successor, code) > 0 { return :merger }
  if not @filings.all_by(it => it.filer).under(code).keys().is_empty() { return :filing }
  if @extensions.count_by(it => it.company, code) > 0 { return :extension }
  none
}

// Whether each of these members is on record, and was entered before the filing `id` was.
pub spec fn predate(companies: Companies, members: [Share], id: Str) -> Bool {
  opaque
  every share in members {
    companies.get(share.company) is some(member) and member.entry_id <= id
  }
}

// Whether the filing `id` lists a member that has since been deleted, even if another company has
// that code now. One change can ask this of hundreds of filings with hundreds of members, so only a
// member that it didn't reach is copied from the store.
pub fn State.lists_deleted_member(self, id: Str, filing: Filing, change: CompanyChange) -> Bool {
  claim if are_whole_families(SpecMap.of(change.reached), @companies.contents()) {
    result == not predate(@companies.contents(), filing.coverage.members, id)
  }

  filing.coverage.members.any(share => {
    if change.reached.get(share.company) is some(member) { return member.entry_id > id }
    entry_id = @companies.get(share.company)?.entry_id else return true
    entry_id > id
  })
}

// For a stored parent, successor, filer or extended company. None of those is ever removed.
pub fn State.company(self, code: Str) -> Company {
  @companies.get(code) else panic("a row names a company that isn't stored")
}

// For an id that came from a stored row. Filings are never removed.
pub fn State.filing(self, id: Str) -> Filing {
  @filings.get(id) else panic("a row names a filing that isn't stored")
}

// The same goes for extensions.
pub fn State.extension(self, id: Str) -> Extension {
  @extensions.get(id) else panic("an index names an extension that isn't stored")
}

// Nor are reports ever removed.
pub fn State.report(self, code: Str) -> Report {
  @reports.get(code) else panic("a row names a report that isn't stored")
}

// Returns these companies, and all that memberships have ever linked to them, however indirectly.
// Nothing else can affect their periods.
pub fn State.families(self, take codes: List<Text>) -> Map<Text, Company> {
  claim every code in old codes { result.has(code) }
  claim are_whole_families(SpecMap.of(result), @companies.contents())

  var found = Map<Text, Company>()
  while codes.pop() is some(code) {
    invariant every wanted in old codes { found.has(wanted) or codes.has(wanted) }
    invariant every each: Text {
      if found.has(each) { found.get(each) == @companies.row(each) }
    }

    invariant every member: Text {
      if @companies.row(member) is some(row) {
        every link in row.memberships {
          (not found.has(member) or found.has(link.parent) or codes.has(link.parent))
            and (not found.has(link.parent) or found.has(member) or codes.has(member))
        }
      }
    }

    if found.has(code) { continue }
    company = @company(code)
    codes.append(company.memberships.map(membership => membership.parent))
    codes.append(@companies.all_with_key(it => it.parent, code).keys())
    found[code] = company
  }

  found
}

pub spec fn State.agrees_with(self, coverage: Coverage) -> Bool {
  is_return(coverage, @reports.contents(), @companies.contents())
}

pub fn State.withdraw(edit self, amendment: Str, stamp: Stamp) {
  is_stored = @amendments.update(amendment, row => { row.outcome = :withdrawn(stamp) })
  if not is_stored { panic("a filing names an amendment that isn't stored") }
}

pub proof fn new_state_is_valid() {
  claim State {}.is_in_step() and State {}.is_paired() and State {}.has_no_overlong_year()
  claim State {}.is_linked()
}

pub const database = saved_state.Database<State>.new()

pub State is saved_state.Stored {
  keeps_members = true

  // This runs after every change, whichever route made it. If a rule is broken, nothing is saved.
  //
  // Each table's rules are in its file in rules/, and all are checked as the server runs. One with
  // `keeps_rule` is also proved of every route. One with `guard_rule` is proved only as far as a
  // `proved require` says, there or here, which takes it on trust that the data was sound before.
  fn rules(before: State, after: State, edit tx: Tx) {
    // A new table won't compile until it's listed here. Give it a file in rules/ too.
    State { reports: _, companies: _, filings: _, amendments: _, extensions: _ } = after

    report_rules(before, after, edit tx)
    company_rules(before, after, edit tx)
    filing_rules(before, after, edit tx)
    amendment_rules(before, after, edit tx)
    extension_rules(before, after, edit tx)

    // These are about all the rows, and not just the changed ones. This function needs such a line
    // of its own, or those in rules/ would have to be proved here, and not of each route.
    if not tx.skips_proof {
      // No route leaves a filing current once the records contradict it.
      proved require if before.is_in_step() { after.is_in_step() }

      // Nor does one leave a company with a year of over 18 months.
      proved require if before.has_no_overlong_year() { after.has_no_overlong_year() }

      // Nor with a parent or a successor that isn't on record.
      proved require if before.is_linked() { after.is_linked() }
    }
  }
}
