# Reviews

## 2027-01-07, at 11b5df3: no bug found

Tried on the built server, over HTTP:
- 334 random histories of four companies and four reports, against a day-by-day calendar written for this review.
  They mixed long years, month ends and leap days, nested groups, mergers, deleting and re-entering, filing, amending,
  voiding and extending. Periods, members, deadlines, statuses and the lists, in pages as small as one, all agreed.
- A stranger, a clerk on partners' routes, a disabled account, odd paths, cursors and text, and repeated
  `Idempotency-Key`s, also after a restart and after the deleted code was used again.
- Two partners demoting each other at once, eight filings of one return at once, a deletion racing a merger,
  a kill during writes, and a second server on the same data.
- Large offices. `/due` took 1.7 s for 5,000 companies with six monthly reports since 1990. A chain of 2,000 parents
  worked. A group with 615,600 filings could still be changed, in 0.8 s, so I didn't reach README.md's limit on those.

### For the owner to decide
I saw each of these, and each could hurt a user. All but the last follow from README.md or NOTES.md. The report is
`accounts`: yearly, consolidated, and due in 9 months.

1. **A member's own lists look clean while its days are unfiled.** `m` has missed 2024 and 2025, and `p` has filed
   just 2024. Put `m` in `p`'s group from 2024-01-01. `/missed?company=m` and `/amendments?company=m` are now empty,
   though `m`'s periods say `needs_amending` and `missed`. Should a member's lists show its group's returns?
2. **An amendment hides lateness, and has no deadline.** A company is liable from 2024-12-31, and files that one day
   late. Move the liability's start back to 2024-01-01. The 365 days that nobody filed are never on `/missed`. Complete
   the amendment in 2027, and the year is `amended`, with no sign of lateness in its status. Should it count as late?
3. **A clerk can turn a late filing into one on time.** 2024 was filed on 2025-11-01, and is `filed_late`. With
   `max_days` of 90, an extension to 2025-12-01 gets `requested_late`. With a `requested_on` of 1999-01-01, long before
   the company existed, it's accepted, and the year is `filed`. Should that date have a limit, or need a partner?
4. **Undoing a mistake can leave a year that was filed on time as `missed`.** It then has to be recorded again.
   Should the first filing come back?
   - File 2024, lengthen it to 2025-03-31, complete the amendment (it has no returns), and undo the change.
   - File 2024, move the incorporation from 2024-01-01 to 2024-02-01, complete the amendment, move it back, and void
     the correction. Voiding it before moving the date back would have brought the first filing back.
5. **A duplicate with a filing can never be deleted,** even once that's voided: it gets `in_use`. That's the first open
   question in NOTES.md. A duplicate that was picked in place of the right company is likely to have one.
6. **A very large group meets a limit that README.md doesn't give.** A parent has 3,500 members, and has filed six
   monthly consolidated reports for ten years, which is only 720 filings. Deleting one member gets 422 `over_cpu`, and
   closing one on 2017-11-30 gets 413 `too_large`, though neither would raise over 720 amendments. Nothing is saved.
   With 2,000 members the deletion worked. I don't count it as a bug, since the spec's office has hundreds of companies.

## 2027-01-07, at a08c64a: one minor bug

Tried on the built server, where the review above didn't look:
- Upgrades. 178 random histories were begun on the releases aaf9d2d and e37a2b5, and carried on by this one. Every
  company, filing and amendment came through, and the statuses, `/missed` and the open amendments kept agreeing.
- Mistyped, repeated and null fields, odd dates and year ends, time zones, staff names and passwords, sessions after a
  new password, and a company's filings and extensions in pages of one.
- Reading the lists and periods while a parent was deleted and re-entered 674 times. No read failed or mixed two states.
- A data folder behind a link, and a journal that was cut short, corrupted or removed. Where data was lost, the server
  refused to start, except for a journal cut short after a kill. Then it logged a torn end, and served what was left.
- Groups of 150 to 900 members with up to 100 reports, making a change and then undoing it.

### Bug: a group within README.md's limit accepts a mistake, and refuses to undo it
- **Input.** There are six monthly consolidated reports, and 14 yearly ones that aren't consolidated. `p` and `m000` to
  `m499` were incorporated on 2017-01-01 with a first year end of 12-31, and are liable for all 20. The 500 are in `p`'s
  group from that day. `p` has filed the monthly reports through 2026-12-31, which is 720 filings. Send
  `PUT /companies/m003/closure` with a `last_day` of 2017-01-20. It takes 0.3 s, and raises 720 amendments. Then send
  `DELETE /companies/m003/closure`.
- **The right answer** is 200, with those 720 `withdrawn`. README.md allows 640 members with those filings, and 50,000
  amendments in a change. Its limit depends on the machine, but this one does the same undoing for 900 members that
  have just the six reports. And e37a2b5, from before companies could be deleted, does it for this input in 0.3 s.
- **What it did.** It gave 422 `over_cpu`, in six tries out of six on an idle machine. The member stayed closed, and the
  720 amendments open. Smaller groups come close: 150 members that are liable for 100 reports took 0.9 s.
- It's minor, since nothing is lost, and moving `last_day` on three years at a time gets around it.

### For the owner to decide
I saw each of these. The six questions above still stand, and `accounts` is as it is there.

7. **A clerk can replace a filing, though only a partner may void one.** 2024 was filed on 2025-11-01, and is
   `filed_late`. A clerk removes the liability, completes the amendment (it has no returns), adds the liability again,
   and files 2024 with a date of 2025-09-01. The year is now `filed`, and the first filing is kept as `amended`. Should
   completing an amendment with no returns need a partner?
8. **A small correction ends an extension without saying so.** A first year of 2025-04-01..2026-03-31 is extended to
   2027-03-01, and is `due`. Correct the incorporation to 2025-04-02, and it's `missed` since 2026-12-31. The reply
   doesn't mention the extension, and the company's list of extensions doesn't mark it `lapsed`. Extending again gets
   `requested_late` unless it's backdated. Should a change's reply name the extensions that it makes lapse?
9. **Merging a holding company into its own parent drops its members from the group.** `low` is in `mid`'s group, and
   `mid` in `top`'s. Merge `mid` into `top` on 2025-06-30. `low` now has a `missed` return of its own for the rest of
   2025, and `top`'s return leaves those days out. `low` still shows an open membership of `mid`. NOTES.md has that
   rule, but nothing prompts the clerk. Should the members pass to the successor, or the reply name them?
