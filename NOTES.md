# Notes

## Open questions
SPEC.md is a brief. These are the choices that its owner is likeliest to want otherwise.

- **Can a financial year be made longer?** The brief names only short periods, so a changed year end
  always cuts the year short. A year of up to 18 months, which some countries allow, can't be recorded.
- **Does an extension follow a period that is reshaped?** No. It names a period by its first and last
  day, so the new period has its ordinary deadline until someone records an extension for it.
- **Can a report's frequency change?** Not once a company is liable for it, and nor can its basis or
  whether groups file it together. Define a new report, and move the liabilities to it from a date.
- **Do public holidays move a deadline?** No. Only a weekend can, and only to the Monday after.
- **Does a merger pass the members of a group on to the successor?** No. Once their parent has ended,
  they file for themselves until a clerk records their new membership.
- **Does an amendment have a deadline?** No. It stays on the list until it's completed.

## Rules that must always hold
1. For each report, every day that a company is liable is in exactly one of its periods, and no
   other day is in any.
2. A duty never vanishes into a group. It moves only to a parent that is itself liable on that day.
3. What we filed is never rewritten or deleted.
4. When a change no longer agrees with a filing, that same change raises an amendment.
5. An extension moves only the deadlines that it names, and never makes one earlier.
6. A return that nobody filed is listed as due until its deadline, and as missed after it.
7. Only a partner defines a report's rules, and only the office's staff see or record anything.
