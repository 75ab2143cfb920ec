// The rules on amendments. Both are proved, starting from rows that the routes have saved.
part of state

fn amendment_rules(before: State, after: State, edit tx: Tx) {
  State { filings, amendments, .. } = after

  ends_once = amendments.all_changes(before.amendments, (_, old_row, new_row) => {
    later = new_row else return false
    earlier = old_row else return later.outcome is :open
    earlier.outcome is :open and later == Amendment { ..earlier, outcome: later.outcome }
  })

  tx.guard_rule("an amendment begins open, ends once, and is kept", ends_once)

  // Each row that was saved agrees with the row that it now names.
  new_rows_agree = filings.all_changes(before.filings, (id, _, _) => after.is_filing_paired(id))
    and amendments.all_changes(before.amendments, (id, _, _) => after.is_amendment_paired(id))

  // The change that completes an amendment marks its filing as amended by it. Only a later one may
  // bring that filing back.
  completions_amend = amendments.all_changes(before.amendments, (id, _, new_row) => {
    row = new_row else return true
    row.outcome is not :completed(_)
      or (filings.get(row.filing)?.standing is some(:amended(named)) and named == id)
  })

  // The row that an edited one used to name may not have changed, and mustn't be left pointing at
  // it.
  old_partners_agree = amendments.all_old_rows(
    before.amendments,
    row => after.is_filing_paired(row.filing),
  )
    and filings.all_old_rows(before.filings, row => {
      if row.standing is :needs_amending(id) { after.is_amendment_paired(id) } else { true }
    })

  are_paired = new_rows_agree and completions_amend and old_partners_agree
  tx.guard_rule("a filing and its amendment agree", are_paired)

  if not tx.skips_proof {
    proved require if before.is_paired() { after.is_paired() }
    proved require if before.is_paired() { are_paired }
    proved require if before.is_paired() { ends_once }
  }
}

// A filing that needs amending names its open amendment, and an amended one names its completed
// one.
fn State.is_filing_paired(self, id: Str) -> Bool {
  match @filings.get(id)?.standing {
    some(:needs_amending(named)) =>
      @amendments.get(named) is some(row) and row.filing == id and row.outcome is :open
    some(:amended(named)) =>
      @amendments.get(named) is some(row) and row.filing == id and row.outcome is :completed(_)
    some(:current) | some(:voided(_)) | none => true
  }
}

// The same from the other side, so that no amendment is left open with nothing to amend. A
// completed one's filing may have been brought back since.
fn State.is_amendment_paired(self, id: Str) -> Bool {
  amendment = @amendments.get(id) else return true
  standing = @filings.get(amendment.filing)?.standing else return false
  match amendment.outcome {
    :open => standing is :needs_amending(named) and named == id
    :completed(_) | :withdrawn(_) => true
  }
}

pub spec fn State.is_paired(self) -> Bool {
  every id: Text { @is_filing_paired(id) and @is_amendment_paired(id) }
}
