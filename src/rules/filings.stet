// The rules on filings. They're all proved, though the last only in part. One more is only checked,
// by `FilingIndexes`: that no return has two current filings.
part of state

fn filing_rules(before: State, after: State, edit tx: Tx) {
  filings = after.filings

  // It has all the companies that changed, so that a group is gone through only once.
  change = CompanyChange(after, changed_companies(before, after))

  is_for_same_members = filings.all_changes(before.filings, (id, old_filing, new_filing) => {
    if old_filing is none { return true }
    later = new_filing else return true
    later.standing is not :current or not after.lists_deleted_member(id, later, change)
  })

  kept_same_members =
    tx.keeps_rule("a filing for a deleted member is never current again", is_for_same_members)
  proved require kept_same_members

  is_unaltered = filings.all_changes(before.filings, (_, old_filing, new_filing) => {
    earlier = old_filing else return true
    new_filing is some(later) and later == Filing { ..earlier, standing: later.standing }
  })

  kept_unaltered = tx.keeps_rule("what was filed is never rewritten or deleted", is_unaltered)
  proved require kept_unaltered

  voided_by_partner = filings.all_changes(before.filings, (_, _, new_filing) => {
    new_filing?.standing is not some(:voided(_)) or tx.role >= partner_role
  })

  kept_voided_by_partner = tx.keeps_rule("only a partner voids a filing", voided_by_partner)
  proved require kept_voided_by_partner

  stays_voided = filings.all_old_rows(before.filings, row => row.standing is not :voided(_))
  tx.guard_rule("a voided filing stays voided", stays_voided)

  stays_amended = filings.all_changes(before.filings, (id, old_filing, new_filing) => {
    if old_filing?.standing is not some(:amended(_)) { return true }
    new_filing?.standing is some(:needs_amending(_)) and voids_correction_of(before, after, id)
  })

  tx.guard_rule("an amended filing comes back only when its correction is voided", stays_amended)

  // A correction is never called late, so nothing else may pass for one.
  is_correction = filings.all_changes(before.filings, (_, old_filing, new_filing) => {
    if old_filing is not none { return true }
    original = new_filing?.amends else return true
    before.filings.get(original)?.standing is some(:needs_amending(_))
      and filings.get(original)?.standing is some(:amended(_))
  })

  tx.guard_rule("a correction is filed only by completing an amendment", is_correction)

  // Those three are proved where each filing was paired with its amendment, as the routes leave
  // them.
  if not tx.skips_proof {
    proved require if before.is_paired() { stays_voided and stays_amended and is_correction }
  }

  // This also refuses to leave an amendment open once its filing fits again, which isn't proved.
  // The rest is proved as `is_in_step`.
  is_reviewed = change.before.is_empty() or review.out_of_step(after, change).is_empty()
  tx.guard_rule("a change that contradicts a filing marks it for amending", is_reviewed)
}

// Whether every current filing is exactly one of the returns that the records call for.
pub spec fn State.is_in_step(self) -> Bool {
  every id: Text {
    if @filings.row(id) is some(filing) and filing.standing is :current {
      @agrees_with(filing.coverage)
    }
  }
}

// Whether a change voids a current correction of the filing `original`.
fn voids_correction_of(before: State, after: State, original: Str) -> Bool {
  not after.filings.all_changes(before.filings, (_, old_filing, new_filing) => {
    not (old_filing is some(earlier)
      and earlier.amends == original
      and earlier.standing is :current
      and new_filing?.standing is some(:voided(_)))
  })
}

// The companies that a change has edited or removed, as they were before it.
fn changed_companies(before: State, after: State) -> Map<Text, Company> {
  var changed = Map<Text, Company>()
  _ = after.companies.all_changes(before.companies, (code, old_company, _) => {
    if old_company is some(earlier) { changed[code] = earlier }
    true
  })

  changed
}
