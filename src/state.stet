// The stored data, and the rules that every change to it has to pass.
import error
import server/saved_state { Tx }
import server/store
import ./access { partner_role }
import ./amendment { Amendment }
import ./company { Company, max_companies }
import ./company_change { CompanyChange }
import ./days { Day }
import ./extension { Extension, Grant }
import ./filing { Coverage, Filing, Share, Stamp }
import ./proofs/changed_reports { has_no_long_years, is_unused }
import ./proofs/families { are_whole_families }
import ./records { Companies, is_return }
import ./report { Report }
import ./review

// Reports and companies are kept by their codes, and the rest by generated ids.
pub type State {
  pub reports: store.Table<Text, Report> = store.Table(),
  pub companies: store.Table<Text, Company, store.InMemory, CompanyIndexes> = store.Table(),
  pub filings: store.Table<Text, Filing, store.InMemory, FilingIndexes> = store.Table(),
  pub amendments: store.Table<Text, Amendment, store.InMemory, AmendmentIndexes> = store.Table(),
  pub extensions: store.Table<Text, Extension, store.InMemory, ExtensionIndexes> = store.Table(),
}

pub State is store.Tables

pub data CompanyIndexes {
  successor: store.Index<Text>,
  parent: store.Index<Text>,
  report: store.Index<Text>,
  long_year_report: store.Index<Text>,  // the same, for a company that has a long year
}

pub CompanyIndexes is store.Indexes<Text, Company> {
  fn add_keys(edit self, _code: Text, company: Company) {
    claim every key: Text {
      @successor.has(key) == ((old @successor).has(key) or company.merged_into == key)
    }

    claim every key: Text {
      @parent.has(key)
        == ((old @parent).has(key) or company.memberships.any(each => each.parent == key))
    }

    claim every key: Text {
      @report.has(key)
        == ((old @report).has(key) or company.liabilities.any(each => each.report == key))
    }

    claim every key: Text {
      @long_year_report.has(key)
        == ((old @long_year_report).has(key)
          or (not company.lengthened.is_empty()
            and company.liabilities.any(each => each.report == key)))
    }

    if company.merged_into is some(successor) { @successor.add(successor) }
    for membership in company.memberships { @parent.add(membership.parent) }
    for liability in company.liabilities { @report.add(liability.report) }
    if not company.lengthened.is_empty() {
      for liability in company.liabilities { @long_year_report.add(liability.report) }
    }
  }
}

pub data FilingIndexes {
  filer: store.Index<(Text, Text)>,         // a company and a report
  current: store.Index<(Text, Text, Day)>,  // those, and a current filing's last day
}

pub FilingIndexes is store.Indexes<Text, Filing> {
  fn add_keys(edit self, _id: Text, filing: Filing) {
    Coverage { company, report, span, .. } = filing.coverage
    @filer.add((company, report))

    // The store refuses any change that would leave a return with two current filings.
    if filing.standing is :current { @current.add_unique((company, report, span.end)) }
  }
}

pub data AmendmentIndexes { progress: store.Index<Text> }

pub AmendmentIndexes is store.Indexes<Text, Amendment> {
  fn add_keys(edit self, _id: Text, amendment: Amendment) {
    @progress.add(amendment.outcome.progress().name)
  }
}

pub data ExtensionIndexes {
  company: store.Index<Text>,
  in_force: store.Index<(Text, Text)>,  // a company and a report, unless it's revoked
}

pub ExtensionIndexes is store.Indexes<Text, Extension> {
  fn add_keys(edit self, _id: Text, extension: Extension) {
    claim every key: Text {
      @company.has(key)
        == ((old @company).has(key) or extension.grants.any(each => each.target.company == key))
    }

    claim every key: (Text, Text) {
      @in_force.has(key)
        == ((old @in_force).has(key)
          or (extension.revoked is none
            and extension.grants.any(each => (each.target.company, each.target.report) == key)))
    }

    for grant in extension.grants {
      @company.add(grant.target.company)
      if extension.revoked is none { @in_force.add((grant.target.company, grant.target.report)) }
    }
  }
}

pub fn State.check_known(self, company: Str, report: Str) {
  if not @companies.has(company) {
    fail error.conflict("there's no such company", code: "unknown_company")
  }

  if not @reports.has(report) {
    fail error.conflict("there's no such report", code: "unknown_report")
  }
}

pub fn State.is_in_use(self, report: Str) -> Bool {
  claim if not result { is_unused(report, @companies.contents()) }

  @companies.count_by(it => it.report, report) > 0
}

// Whether a company with a liability for this report has a long year.
pub fn State.has_long_years(self, report: Str) -> Bool {
  claim if not result { has_no_long_years(report, @companies.contents()) }

  @companies.count_by(it => it.long_year_report, report) > 0
}

// A record that keeps a company from being deleted.
pub type Hold = merger | filing | extension

pub spec fn State.has_filings(self, code: Str) -> Bool {
  any id: Text { @filings.row(id)?.coverage.company == code }
}

// Whether a company has merged into this one, or it has a filing, or an extension names it.
pub spec fn State.is_held(self, code: Str) -> Bool {
  (any other: Text {
    @companies.row(other) is some(company) and company.merged_into == code
  })
    or @has_filings(code)
    or any id: Text {
      @extensions.row(id) is some(row) and row.grants.any(each => each.target.company == code)
    }
}

pub fn State.hold_on(self, code: Str) -> Hold? {
  claim (result is not none) == @is_held(code)

  if @companies.count_by(it => it.successor, code) > 0 { return :merger }
  if not @filings.all_by(it => it.filer).under(code).keys().is_empty() { return :filing }
  if @extensions.count_by(it => it.company, code) > 0 { return :extension }
  none
}

// Whether each of these members is on record, and was entered before the filing `id` was.
pub spec fn predate(companies: Companies, members: [Share], id: Str) -> Bool {
  opaque
  every share in members {
    companies.get(share.company) is some(member) and member.entry_id <= id
  }
}

// Whether the filing `id` lists a member that has since been deleted, even if another company has
// that code now. One change can ask this of hundreds of filings with hundreds of members, so only a
// member that it didn't reach is copied from the store.
pub fn State.lists_deleted_member(self, id: Str, filing: Filing, change: CompanyChange) -> Bool {
  claim if are_whole_families(SpecMap.of(change.reached), @companies.contents()) {
    result == not predate(@companies.contents(), filing.coverage.members, id)
  }

  filing.coverage.members.any(share => {
    if change.reached.get(share.company) is some(member) { return member.entry_id > id }
    entry_id = @companies.get(share.company)?.entry_id else return true
    entry_id > id
  })
}

// For a stored parent, successor, filer or extended company. None of those is ever removed.
pub fn State.company(self, code: Str) -> Company {
  @companies.get(code) else panic("a row names a company that isn't stored")
}

// For an id that came from a stored row. Filings are never removed.
pub fn State.filing(self, id: Str) -> Filing {
  @filings.get(id) else panic("a row names a filing that isn't stored")
}

// The same goes for extensions.
pub fn State.extension(self, id: Str) -> Extension {
  @extensions.get(id) else panic("an index names an extension that isn't stored")
}

// Nor are reports ever removed.
pub fn State.report(self, code: Str) -> Report {
  @reports.get(code) else panic("a row names a report that isn't stored")
}

// Returns these companies, and all that memberships have ever linked to them, however indirectly.
// Nothing else can affect their periods.
pub fn State.families(self, take codes: List<Text>) -> Map<Text, Company> {
  claim every code in old codes { result.has(code) }
  claim are_whole_families(SpecMap.of(result), @companies.contents())

  var found = Map<Text, Company>()
  while codes.pop() is some(code) {
    invariant every wanted in old codes { found.has(wanted) or codes.has(wanted) }
    invariant every each: Text {
      if found.has(each) { found.get(each) == @companies.row(each) }
    }

    invariant every member: Text {
      if @companies.row(member) is some(row) {
        every link in row.memberships {
          (not found.has(member) or found.has(link.parent) or codes.has(link.parent))
            and (not found.has(link.parent) or found.has(member) or codes.has(member))
        }
      }
    }

    if found.has(code) { continue }
    company = @company(code)
    codes.append(company.memberships.map(membership => membership.parent))
    codes.append(@companies.all_with_key(it => it.parent, code).keys())
    found[code] = company
  }

  found
}

pub spec fn State.agrees_with(self, coverage: Coverage) -> Bool {
  is_return(coverage, @reports.contents(), @companies.contents())
}

// Whether every current filing is exactly one of the returns that the records call for.
pub spec fn State.is_in_step(self) -> Bool {
  every id: Text {
    if @filings.row(id) is some(filing) and filing.standing is :current {
      @agrees_with(filing.coverage)
    }
  }
}

pub fn State.withdraw(edit self, amendment: Str, stamp: Stamp) {
  is_stored = @amendments.update(amendment, row => { row.outcome = :withdrawn(stamp) })
  if not is_stored { panic("a filing names an amendment that isn't stored") }
}

// A filing that needs amending names its open amendment, and an amended one names its completed
// one.
fn State.is_filing_paired(self, id: Str) -> Bool {
  match @filings.get(id)?.standing {
    some(:needs_amending(named)) =>
      @amendments.get(named) is some(row) and row.filing == id and row.outcome is :open
    some(:amended(named)) =>
      @amendments.get(named) is some(row) and row.filing == id and row.outcome is :completed(_)
    some(:current) | some(:voided(_)) | none => true
  }
}

// The same from the other side, so that no amendment is left open with nothing to amend. A
// completed one's filing may have been brought back since.
fn State.is_amendment_paired(self, id: Str) -> Bool {
  amendment = @amendments.get(id) else return true
  standing = @filings.get(amendment.filing)?.standing else return false
  match amendment.outcome {
    :open => standing is :needs_amending(named) and named == id
    :completed(_) | :withdrawn(_) => true
  }
}

pub spec fn State.is_paired(self) -> Bool {
  every id: Text { @is_filing_paired(id) and @is_amendment_paired(id) }
}

pub spec fn State.has_no_overlong_year(self) -> Bool {
  every code: Text {
    if @companies.row(code) is some(company) { company.years().has_no_overlong_year() }
  }
}

// Whether every parent and successor is on record.
pub spec fn State.is_linked(self) -> Bool {
  every code: Text {
    if @companies.row(code) is some(company) {
      (every each in company.memberships { @companies.contents().has(each.parent) })
        and if company.merged_into is some(successor) { @companies.contents().has(successor) }
    }
  }
}

pub proof fn new_state_is_valid() {
  claim State {}.is_in_step() and State {}.is_paired() and State {}.has_no_overlong_year()
  claim State {}.is_linked()
}

// Whether a grant is later than the ordinary deadline, by no more than its report allows.
pub fn State.allows(self, grant: Grant) -> Bool {
  report = @reports.get(grant.target.report) else return false
  rule = report.terms_for(grant.target.span.end).extensions else return false
  0 < grant.until - report.ordinary_deadline(grant.target.span.end) <= rule.max_days
}

// Whether a change voids a current correction of the filing `original`.
fn voids_correction_of(before: State, after: State, original: Str) -> Bool {
  not after.filings.all_changes(before.filings, (_, old_filing, new_filing) => {
    not (old_filing is some(earlier)
      and earlier.amends == original
      and earlier.standing is :current
      and new_filing?.standing is some(:voided(_)))
  })
}

// The companies that a change has edited or removed, as they were before it.
fn changed_companies(before: State, after: State) -> Map<Text, Company> {
  var changed = Map<Text, Company>()
  _ = after.companies.all_changes(before.companies, (code, old_company, _) => {
    if old_company is some(earlier) { changed[code] = earlier }
    true
  })

  changed
}

pub const database = saved_state.Database<State>.new()

const max_reports = 100

pub State is saved_state.Stored {
  keeps_members = true

  // This runs after every change, whichever route made it. If a rule is broken, nothing is saved.
  fn rules(before: State, after: State, edit tx: Tx) {
    // A new table won't compile until it's listed here.
    State { reports, companies, filings, amendments, extensions } = after

    by_partner = reports.all_changes(before.reports, (_, _, _) => tx.role >= partner_role)
    kept_by_partner = tx.keeps_rule("only a partner defines a report", by_partner)
    proved require kept_by_partner

    // Otherwise one edit would reshape every client's filed periods.
    same_periods = reports.all_changes(before.reports, (code, old_report, new_report) => {
      earlier = old_report else return true
      later = new_report else return false
      (later.has_periods_of(earlier) or not after.is_in_use(code))
        and (later.long_years == earlier.long_years or not after.has_long_years(code))
    })

    kept_same_periods = tx.keeps_rule("a report that's in use keeps its periods", same_periods)
    proved require kept_same_periods

    sound_years = companies.all_changes(before.companies, (_, _, new_company) => {
      company = new_company else return true
      company.years().first_flaw() is none
    })

    tx.guard_rule("a long year drops a year end, and has at most 18 months", sound_years)

    // A link can be broken by saving the company at one end, or by removing the one at the other.
    are_linked = companies.all_changes(before.companies, (code, _, new_company) => {
      company = new_company
        else return companies.count_by(it => it.parent, code) == 0
          and companies.count_by(it => it.successor, code) == 0
      company.memberships.all(membership => companies.has(membership.parent))
        and (company.merged_into.map(successor => companies.has(successor)) else true)
    })

    tx.guard_rule("every parent and successor is on record", are_linked)

    leaves_nothing = companies.all_changes(before.companies, (code, _, new_company) => {
      new_company is not none or after.hold_on(code) is none
    })

    kept_nothing_left =
      tx.keeps_rule("a deleted company leaves no filing or extension", leaves_nothing)
    proved require kept_nothing_left

    // They're reviewed together, so that a group is gone through once however many of it changed.
    change = CompanyChange(after, changed_companies(before, after))

    is_for_same_members = filings.all_changes(before.filings, (id, old_filing, new_filing) => {
      if old_filing is none { return true }
      later = new_filing else return true
      later.standing is not :current or not after.lists_deleted_member(id, later, change)
    })

    kept_same_members =
      tx.keeps_rule("a filing for a deleted member is never current again", is_for_same_members)
    proved require kept_same_members

    is_unaltered = filings.all_changes(before.filings, (_, old_filing, new_filing) => {
      earlier = old_filing else return true
      new_filing is some(later) and later == Filing { ..earlier, standing: later.standing }
    })

    kept_unaltered = tx.keeps_rule("what was filed is never rewritten or deleted", is_unaltered)
    proved require kept_unaltered

    voided_by_partner = filings.all_changes(before.filings, (_, _, new_filing) => {
      new_filing?.standing is not some(:voided(_)) or tx.role >= partner_role
    })

    kept_voided_by_partner = tx.keeps_rule("only a partner voids a filing", voided_by_partner)
    proved require kept_voided_by_partner

    stays_voided = filings.all_old_rows(before.filings, row => row.standing is not :voided(_))
    tx.guard_rule("a voided filing stays voided", stays_voided)

    stays_amended = filings.all_changes(before.filings, (id, old_filing, new_filing) => {
      if old_filing?.standing is not some(:amended(_)) { return true }
      new_filing?.standing is some(:needs_amending(_)) and voids_correction_of(before, after, id)
    })

    tx.guard_rule("an amended filing comes back only when its correction is voided", stays_amended)

    // A correction is never called late, so nothing else may pass for one.
    is_correction = filings.all_changes(before.filings, (_, old_filing, new_filing) => {
      if old_filing is not none { return true }
      original = new_filing?.amends else return true
      before.filings.get(original)?.standing is some(:needs_amending(_))
        and filings.get(original)?.standing is some(:amended(_))
    })

    tx.guard_rule("a correction is filed only by completing an amendment", is_correction)

    ends_once = amendments.all_changes(before.amendments, (_, old_row, new_row) => {
      later = new_row else return false
      earlier = old_row else return later.outcome is :open
      earlier.outcome is :open and later == Amendment { ..earlier, outcome: later.outcome }
    })

    tx.guard_rule("an amendment begins open, ends once, and is kept", ends_once)

    is_reviewed = change.before.is_empty() or review.out_of_step(after, change).is_empty()
    tx.guard_rule("a change that contradicts a filing marks it for amending", is_reviewed)

    // A pair can be broken from either side.
    are_paired = filings.all_changes(before.filings, (id, _, _) => after.is_filing_paired(id))
      and amendments.all_changes(before.amendments, (id, _, _) => after.is_amendment_paired(id))
      and amendments.all_changes(before.amendments, (id, _, new_row) => {
        row = new_row else return true
        row.outcome is not :completed(_)
          or (filings.get(row.filing)?.standing is some(:amended(named)) and named == id)
      })
      and amendments.all_old_rows(before.amendments, row => after.is_filing_paired(row.filing))
      and filings.all_old_rows(before.filings, row => {
        if row.standing is :needs_amending(id) { after.is_amendment_paired(id) } else { true }
      })

    tx.guard_rule("a filing and its amendment agree", are_paired)

    is_only_revoked = extensions.all_changes(before.extensions, (_, old_row, new_row) => {
      earlier = old_row else return true
      new_row is some(later)
        and earlier.revoked is none
        and later == Extension { ..earlier, revoked: later.revoked }
    })

    kept_only_revoked =
      tx.keeps_rule("an extension is only ever revoked, and just once", is_only_revoked)
    proved require kept_only_revoked

    // A rule that's tightened later leaves earlier extensions alone.
    is_allowed = extensions.all_changes(before.extensions, (_, old_row, new_row) => {
      old_row is not none
        or (new_row is some(new) and new.grants.all(grant => before.allows(grant)))
    })

    kept_allowed = tx.keeps_rule("an extension is no longer than its report allows", is_allowed)
    proved require kept_allowed

    tx.guard_rule(
      "there are at most 100 reports",
      reports.size() <= max_reports,
      message: "There are too many reports.",
    )

    tx.guard_rule(
      "there are at most 5,000 companies",
      companies.size() <= max_companies,
      message: "There are too many companies.",
    )

    if not tx.skips_proof {
      // No route leaves a filing current once the records contradict it.
      proved require if before.is_in_step() { after.is_in_step() }

      // Nor does one leave a company with a year of over 18 months.
      proved require if before.has_no_overlong_year() { after.has_no_overlong_year() }

      // Nor with a parent or a successor that isn't on record.
      proved require if before.is_linked() { after.is_linked() }

      // Nor can one break the rules on amendments, starting from rows that the routes have saved.
      proved require if before.is_paired() { after.is_paired() }
      proved require if before.is_paired() {
        are_paired and stays_voided and stays_amended and is_correction and ends_once
      }
    }
  }
}
