# Notes

## Open questions
None.

## Rules that must always hold
1. For each report, every day that a company is liable is in exactly one of its periods, and no
   other day is in any. That goes for the days of a long year too.
2. A duty never vanishes into a group. It moves only to a parent that is itself liable on that day.
3. What we filed is never rewritten or deleted. A voided filing stays voided, and an amended one comes
   back only when a partner voids one of its corrections.
4. When a change no longer agrees with a filing, that same change raises an amendment.
5. An extension moves only the deadlines that it names, and never makes one earlier.
6. A return that nobody filed is listed as due until its deadline, and as missed after it.
7. Only a partner defines a report's rules, and only the office's staff see or record anything.
8. Each return that `needs_amending` is among the `returns` of an open amendment on the list.
9. No return has two current filings.
10. No financial year is longer than 18 months, whatever is recorded, corrected or undone.
11. Changing a report, even its `long_years`, never reshapes a period.
12. No company is ever left with a parent or a successor that isn't on record.
13. A company that's entered under a deleted one's code inherits nothing from it.
14. If one of a company's periods is due, missed or needs amending, that company's own list shows the
    return or its amendment, whoever files it.
15. No change to a company makes an unrevoked extension lapse without naming it in the reply.

## Other rules that a user would notice
Periods
- A year end on a month's last day stays on the last day, as do the quarters and months that it's divided
  into. As a `first_year_end`, `02-28` and `02-29` both mean the end of February. A year end that's
  changed to February 28 of a leap year stays on the 28th.
- A period that ends with its month counts its deadline in whole months: a month after June 30 is July 31.
- A short period's deadline is counted from its own last day.
- Two liabilities for one report can't share a day. If they meet, the period isn't cut there.
- Correcting a report's `terms` moves past deadlines too. A revision leaves earlier periods alone.
- Once a company is liable for a report, its frequency can't change, and nor can its basis or whether groups
  file it together. Define a new report, and move the liabilities to it from a date.
- Public holidays don't move a deadline. Only a weekend can, and only to the Monday after.

Long years
- A change that `lengthens` drops the last year end before it, and that year runs on to the change. It's a
  long year even if it's a first year of under 12 months. Which end is dropped follows from the records as they stand.
- Any change to a company is refused if it would leave a long year with no year end to drop, or only a
  recorded one (`nothing_to_lengthen`), or over 18 months, even if the company closes sooner (`year_too_long`).
  The earliest such year gives the code. A change of year end before the incorporation is `before_incorporation` first.
- A year end can be dropped even if the company closed before it, so a closure never causes `nothing_to_lengthen`.
- A year's first N months end just before the same day of the month, N months after its first day, or on
  that month's last day if it has no such day.
- Only yearly reports by the financial year follow a long year. A `split` one cuts it after 12 months,
  counted from the year's first day, whenever the liability or the membership starts.
- A member follows its filer's long years, and its own only while it files for itself.
- A report's `long_years` can't change while a company with a liability for it has a long year, even one
  that's outside that liability's days, and even if the report is of a kind that long years don't affect.
- Where a filed year is lengthened, the longer return is due or missed by its own deadline, and the
  amendment has no returns.

Groups and mergers
- A company has one parent at a time, for all consolidated reports. Groups can be nested, but can't form
  a circle on any day.
- A parent that isn't liable is passed over, for the one above it. If none is liable, or the parent doesn't
  exist on that day, the member files for itself.
- A member's periods follow its filer's year, and have the deadline and status of the group's return. Only
  that return is listed as due or missed, and only it can be filed or extended.
- A group's amendment is on a member's list for the `returns` that it asks for now, and not for who was in
  its filing. Once it's completed or withdrawn, it's only on the lists of its filer and whoever answers for that.
- Members who come and go don't cut the parent's periods, and nor does absorbing another company.
- A successor has to exist on the day after the merger. From then it's `responsible` for the absorbed
  company's returns, which are still filed under that company's code.
- A merger doesn't pass a group's members on to the successor. Once their parent has ended, they file for
  themselves until a clerk records their new membership. `stranded_members` has only its direct members,
  whether or not they're liable for a report, and only the reply to recording the closure has it.
- A closed company's unfiled returns stay on the lists.

Filings and amendments
- A filing is dated from its period's last day to today. One on the deadline is on time.
- A filing is contradicted if its period, its filer or its members' days change. It has one open amendment
  at most, which is withdrawn if the records come to agree with it again.
- A return that lies within a contradicted filing, or has the same last day and starts earlier,
  `needs_amending` unless it has a current filing of its own. It's filed by completing the amendment, and
  is then `amended`. Any other return with a day outside that filing is due or missed as usual.
- An amendment with no `returns` still has to be completed, which records that its filing was taken back.
  A clerk may do that, and is trusted with the dates of whatever is filed in its place.
- If voiding a `current` correction would leave its return due or missed, the filing that it `amends`
  `needs_amending` again, unless that was voided too. Its new amendment is like any other. It has the
  `cause` of the one that last replaced the filing, and is `raised` by the partner who voids.
- A completed amendment stays completed, and voiding one of its corrections leaves the others as they are.
  Only the request that voids a correction can bring a filing back, so undoing the change doesn't.
- An amendment has no deadline. It stays on the list until it's completed or withdrawn. `amended` says
  nothing of lateness.
- A period that was filed late is no longer listed as missed. Its status is `filed_late`.

Extensions
- An extension is refused as a whole if any of its deadlines can't be moved.
- Its `until` is taken as given, even on a weekend, and stands if the report's rule is tightened later.
- It names a period by its first and last day, and lapses if that's reshaped. The new period has its ordinary
  deadline until someone extends it. A lapsed extension applies again if its period comes back.
- A change names the extensions that it makes lapse, oldest first, even where the return was filed or the
  deadline has passed. It names one again if another of its deadlines lapses, and not when one comes back.
- A revoked one doesn't count toward `max_count`. A later one stands, even if it was only requested in time
  because of the revoked one.
- `requested_on` is taken on trust, however long ago it is.

Deleting a company
- A company is `in_use` if another has merged into it or is recorded to, if it has a filing of its own, even a
  voided one, or if an extension names it, even a revoked or lapsed one.
- A deletion raises and withdraws amendments on other companies' filings, as any change does. Their `cause` has
  the deleted code, and `changed` is `deletion`.
- A filing that lists a deleted member keeps that code, and never agrees with the records again, even if a new
  company has the same code and days. Its amendment has to be completed, or the filing voided.
- An amendment's `cause` keeps the code that the company had at the time.

Staff and limits
- Partners can do all that clerks can, but can't change their own access.
- A partner chooses a new account's first password. A forgotten one can't be reset, so disable the account
  and add another.
- Dates are in the years 1600 to 2199. A deadline is up to 60 months and 1,000 days after its period.
- There can be 100 reports with 200 revisions each, and 5,000 companies, each with 200 liabilities, 200
  memberships and 200 changes of year end. An extension names up to 1,000 deadlines.
- A group with too many filings can't be changed, even to make it smaller or to delete one of its companies.
  README.md gives the limit, and those on the amendments of one change and on the members in their filings.
- Reports can't be deleted, and neither a report's code nor a company's can change.
