# Notes

## Rules that must always hold
1. For each report, every day that a company is liable is in exactly one of its periods, and no
   other day is in any.
2. A duty never vanishes into a group. It moves only to a parent that is itself liable on that day.
3. No financial year is longer than 18 months, whatever is recorded, corrected or undone.
4. Changing a report never reshapes a period.
5. What we filed is never rewritten or deleted. A voided filing stays voided, and an amended one comes
   back only when a partner voids one of its corrections.
6. No return has two current filings.
7. When a change no longer agrees with a filing, that same change raises an amendment.
8. No unfiled return drops off the lists. One that `needs_amending` is among the `returns` of an open
   amendment. Any other is listed as due until its deadline, and as missed after it. The return or its
   amendment is also on the own list of each company that has a day in it, whoever files it.
9. An extension moves only the deadlines that it names, and never makes one earlier.
10. No change to a company makes an unrevoked extension lapse without naming it in the reply.
11. No company is ever left with a parent or a successor that isn't on record.
12. A company that's entered under a deleted one's code inherits nothing from it. So a filing that lists
    a deleted member never agrees with the records again, and has to be amended or voided.
13. Only a partner defines a report's rules, and only the office's staff see or record anything.

## Other rules that a user would notice
Periods and deadlines
- A year end on a month's last day stays on the last day, as do the quarters and months that it's divided
  into. As a `first_year_end`, `02-28` and `02-29` both mean the end of February. A year end that's
  changed to February 28 of a leap year stays on the 28th.
- Two liabilities for one report can't share a day. If they meet, the period isn't cut there.
- A period that ends with its month counts its deadline in whole months: a month after June 30 is July 31.
- Public holidays don't move a deadline. Only a weekend can, and only to the Monday after.
- Correcting a report's `terms` moves past deadlines too.
- Reports can't be deleted. To change how one that's in use cuts periods, define a new one, and move the
  liabilities to it from a date.

Long years
- Only yearly reports by the financial year follow a long year. Any other ends its periods as it would if the
  change didn't lengthen.
- Which year end a long year drops follows from the records as they stand. It can't be a recorded change, but
  it can be after the company has closed. A closure doesn't excuse a year that's too long.
- A lengthened first year is a long year, even if it has under 12 months.
- If several years are wrong, the earliest gives the refusal's code. A change of year end before the
  incorporation gets `before_incorporation` ahead of those.
- A year's first N months are counted from its first day, whenever the liability or the membership starts. They
  end just before the same day of the month, N months later, or on that month's last day if it has no such day.
- Any long year of a company with a liability for a report holds its `long_years`, even one that's outside that
  liability's days, and even if long years don't affect that kind of report.

Groups and mergers
- A company has one parent at a time, for all consolidated reports. Groups can be nested, but can't form
  a circle on any day.
- A member files for itself on any day that no company above it is liable, or that its parent doesn't exist.
- A member's periods follow its filer's years, long ones included, and have the deadline and status of the
  group's return. Only that return is listed as due or missed, and only it can be filed or extended.
- Members who come and go don't cut the parent's periods, and nor does absorbing another company.
- Once a group's amendment is completed or withdrawn, it's only on the lists of its filer and whoever answers
  for that.
- A successor has to exist on the day after the merger. From then it's `responsible` for the absorbed
  company's returns, which are still filed under that company's code.
- A closed company's unfiled returns stay on the lists.

Filings and amendments
- A filing is dated from its period's last day to today. One on the deadline is on time, and a later one
  makes its period `filed_late`.
- A filing is contradicted if its period, its filer or its members' days change. Its amendment is withdrawn
  if the records come to agree with it again.
- A return that an amendment asks for is filed by completing that amendment, and is then `amended`, which says
  nothing of lateness. Any other is due or missed by its own deadline, as a filed year is once it's lengthened.
- An amendment has no deadline, and stays on the list until it's completed or withdrawn. Completing one with no
  `returns` records that its filing was taken back. A clerk may do that, and is trusted with the dates of
  whatever is filed in its place.
- An amendment's `cause` keeps the code that the company had at the time. For a deletion, `changed` is `deletion`.
- If voiding a `current` correction would leave its return due or missed, the filing that it `amends`
  `needs_amending` again, unless that was voided too. Its new amendment has the `cause` of the one that last
  replaced the filing, and is `raised` by the partner who voids.

Extensions
- An extension is refused as a whole if any of its deadlines can't be moved.
- Its `until` is taken as given, even on a weekend, and stands if the report's rule is tightened later.
- Its `requested_on` is taken on trust, however long ago it is.
- It names a period by its first and last day. Once that has lapsed, the new period has its ordinary deadline
  until someone extends it. A lapsed extension applies again if its period comes back.
- A change names the extensions that it makes lapse oldest first, even where the return was filed or the
  deadline has passed.
- A revoked one doesn't count toward `max_count`. A later one stands, even if it was only requested in time
  because of the revoked one.

Staff
- Partners can do all that clerks can, but can't change their own access.
- A partner chooses a new account's first password. A forgotten one can't be reset, so disable the account
  and add another.
