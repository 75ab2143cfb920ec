// The rules on reports. The limit on their number is only checked, and the others are proved.
part of state

const max_reports = 100

fn report_rules(before: State, after: State, edit tx: Tx) {
  reports = after.reports

  by_partner = reports.all_changes(before.reports, (_, _, _) => tx.role >= partner_role)
  kept_by_partner = tx.keeps_rule("only a partner defines a report", by_partner)
  proved require kept_by_partner

  // Otherwise one edit would reshape every client's filed periods.
  same_periods = reports.all_changes(before.reports, (code, old_report, new_report) => {
    earlier = old_report else return true
    later = new_report else return false
    (later.has_periods_of(earlier) or not after.is_in_use(code))
      and (later.long_years == earlier.long_years or not after.has_long_years(code))
  })

  kept_same_periods = tx.keeps_rule("a report that's in use keeps its periods", same_periods)
  proved require kept_same_periods

  tx.guard_rule(
    "there are at most 100 reports",
    reports.size() <= max_reports,
    message: "There are too many reports.",
  )
}
