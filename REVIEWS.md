# Reviews

## 2027-01-07, at 11b5df3: no bug found

Tried on the built server, over HTTP:
- 334 random histories of four companies and four reports, against a day-by-day calendar written for this review.
  They mixed long years, month ends and leap days, nested groups, mergers, deleting and re-entering, filing, amending,
  voiding and extending. Periods, members, deadlines, statuses and the lists, in pages as small as one, all agreed.
- A stranger, a clerk on partners' routes, a disabled account, odd paths, cursors and text, and repeated
  `Idempotency-Key`s, also after a restart and after the deleted code was used again.
- Two partners demoting each other at once, eight filings of one return at once, a deletion racing a merger,
  a kill during writes, and a second server on the same data.
- Large offices. `/due` took 1.7 s for 5,000 companies with six monthly reports since 1990. A chain of 2,000 parents
  worked. A group with 615,600 filings could still be changed, in 0.8 s, so I didn't reach README.md's limit on those.

### For the owner to decide
I saw each of these, and each could hurt a user. All but the last follow from README.md or NOTES.md. The report is
`accounts`: yearly, consolidated, and due in 9 months.

1. **A member's own lists look clean while its days are unfiled.** `m` has missed 2024 and 2025, and `p` has filed
   just 2024. Put `m` in `p`'s group from 2024-01-01. `/missed?company=m` and `/amendments?company=m` are now empty,
   though `m`'s periods say `needs_amending` and `missed`. Should a member's lists show its group's returns?
2. **An amendment hides lateness, and has no deadline.** A company is liable from 2024-12-31, and files that one day
   late. Move the liability's start back to 2024-01-01. The 365 days that nobody filed are never on `/missed`. Complete
   the amendment in 2027, and the year is `amended`, with no sign of lateness in its status. Should it count as late?
3. **A clerk can turn a late filing into one on time.** 2024 was filed on 2025-11-01, and is `filed_late`. With
   `max_days` of 90, an extension to 2025-12-01 gets `requested_late`. With a `requested_on` of 1999-01-01, long before
   the company existed, it's accepted, and the year is `filed`. Should that date have a limit, or need a partner?
4. **Undoing a mistake can leave a year that was filed on time as `missed`.** It then has to be recorded again.
   Should the first filing come back?
   - File 2024, lengthen it to 2025-03-31, complete the amendment (it has no returns), and undo the change.
   - File 2024, move the incorporation from 2024-01-01 to 2024-02-01, complete the amendment, move it back, and void
     the correction. Voiding it before moving the date back would have brought the first filing back.
5. **A duplicate with a filing can never be deleted,** even once that's voided: it gets `in_use`. That's the first open
   question in NOTES.md. A duplicate that was picked in place of the right company is likely to have one.
6. **A very large group meets a limit that README.md doesn't give.** A parent has 3,500 members, and has filed six
   monthly consolidated reports for ten years, which is only 720 filings. Deleting one member gets 422 `over_cpu`, and
   closing one on 2017-11-30 gets 413 `too_large`, though neither would raise over 720 amendments. Nothing is saved.
   With 2,000 members the deletion worked. I don't count it as a bug, since the spec's office has hundreds of companies.
