// The rules on extensions. Both are proved.
part of state

fn extension_rules(before: State, after: State, edit tx: Tx) {
  extensions = after.extensions

  is_only_revoked = extensions.all_changes(before.extensions, (_, old_row, new_row) => {
    earlier = old_row else return true
    new_row is some(later)
      and earlier.revoked is none
      and later == Extension { ..earlier, revoked: later.revoked }
  })

  kept_only_revoked =
    tx.keeps_rule("an extension is only ever revoked, and just once", is_only_revoked)
  proved require kept_only_revoked

  // A rule that's tightened later leaves earlier extensions alone.
  is_allowed = extensions.all_changes(before.extensions, (_, old_row, new_row) => {
    old_row is not none or (new_row is some(new) and new.grants.all(grant => before.allows(grant)))
  })

  kept_allowed = tx.keeps_rule("an extension is no longer than its report allows", is_allowed)
  proved require kept_allowed
}

// Whether a grant is later than the ordinary deadline, by no more than its report allows.
pub fn State.allows(self, grant: Grant) -> Bool {
  report = @reports.get(grant.target.report) else return false
  rule = report.terms_for(grant.target.span.end).extensions else return false
  0 < grant.until - report.ordinary_deadline(grant.target.span.end) <= rule.max_days
}
