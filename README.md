# Company Filing Calendar

This is an HTTP service for one accounting office, which files regular reports for many client companies.
It works out what each company has to file and by when, and lists what is due, what was missed and what
has to be filed again. Partners define the reports. Clerks record what happens to the companies, such as
a changed year end, a merger or a closure, and what was filed.

## The words that it uses

- A **report** is something that has to be filed regularly, such as annual accounts. A company is **liable**
  for a report on the days that it has to account for.
- A **period** is a run of those days that is accounted for at once, such as a year or a quarter. The service
  cuts periods from what the clerks have recorded, so a closure or a changed year end can make a short one.
- A **return** is what one company has to file for one of its periods, and it has a deadline. A parent company
  can file one return for its whole **group**. It is then the **filer** for the group's **members**, who have
  periods for those days but no returns of their own.
- A **filing** is the record that a return was filed. It's never rewritten, but a partner can **void** one that
  was recorded by mistake.
- An **amendment** is the job of replacing a filing that no longer fits, because a later change has reshaped
  its period or its group. The service raises it. A clerk completes it by recording the filings that take the
  old one's place, which are its **corrections**.
- An **extension** moves the deadlines of the returns that it names. It **lapses** for a return whose period
  is reshaped.

## Running it

Build the server, and start it with a name and a password for the first partner:

```sh
stet build
PARTNER_NAME=pat PARTNER_PASSWORD='a long password' tmp/main
```

It listens on `HOST` and `PORT`, which are 127.0.0.1 and 8080 unless you set them, and keeps its data in the
folder that `DATA` names, or else in data/. `TIME_ZONE` decides what day it is. That's UTC unless you name a zone
such as `Europe/Berlin`.

Then run this in another shell. It defines a report, adds a company, files its first year's accounts, and then
changes the year end under that filing.

```sh
TOKEN=$(curl -s 127.0.0.1:8080/login --json '{"name":"pat","password":"a long password"}' |
  sed 's/.*"token":"\([^"]*\)".*/\1/')
api() { route=$1; shift; curl -s "127.0.0.1:8080$route" -H "Authorization: Bearer $TOKEN" "$@"; echo; }

api /reports --json '{"code":"accounts","name":"Annual accounts","frequency":"yearly",
  "basis":"financial_year","terms":{"deadline":{"months":9},"extensions":{"max_days":90}}}'
api /companies --json '{"code":"acme","name":"Acme Ltd","incorporated":"2024-02-10","first_year_end":"12-31"}'
api /companies/acme/liabilities --json '{"report":"accounts"}'
api /filings --json '{"company":"acme","report":"accounts","start":"2024-02-10","end":"2024-12-31",
  "filed_on":"2025-06-01"}'
api /companies/acme/year-end-changes --json '{"year_ends_on":"2024-09-30"}'

api /companies/acme/periods/accounts
api /amendments
api /missed
```

The first of those three replies has a short first period that ends on 2024-09-30, and then years that end in
September. The second has one open amendment, for the filing that no longer fits. The third begins with the year
to 2025-09-30, which nobody has filed.

To run the tests, use `stet test --scripts`. To prove the claims, use `stet prove`.

## Routes

Bodies are JSON, and a field with a `?` may be left out. Dates are `YYYY-MM-DD`, and a range includes
both of its ends. Every route needs a token, apart from `/login` and `/healthz`, and those marked **P**
need a partner's. A long list takes `limit` (100, and up to 1,000) and `cursor`, which is the `next` of
the page before. A refusal is `{"error": code, "message": …}`, with 400 for a malformed request and 409
for one that contradicts the records. A write that repeats an `Idempotency-Key` isn't done twice.

| Staff | |
|-|-|
| `POST /login`, `POST /logout` | `name, password` to log in |
| `PUT /me/password` | `old_password, new_password` |
| `GET /staff` | |
| **P** `POST /staff` | `name, password, role`, which is `clerk` or `partner` |
| **P** `PUT /staff/:id/access` | `role, disabled` |

| Reports | |
|-|-|
| `GET /reports` | |
| **P** `POST /reports` | `code, name, frequency, basis, consolidated?, long_years?, terms` |
| **P** `PATCH /reports/:code` | Any of those but `code` |
| **P** `POST /reports/:code/revisions` | `from, terms`, for the periods that end on or after `from` |
| **P** `DELETE /reports/:code/revisions/:from` | |

- `frequency` is `monthly`, `quarterly`, `half_yearly` or `yearly`, and `basis` says whether those divide
  the `calendar_year` or the company's `financial_year`. A parent files a `consolidated` report for its group.
  None of those three can change while a company is liable for the report.
- `long_years` is `whole` unless given, or `split`, which cuts a long year after its first 12 months. It affects
  only yearly reports by the financial year. Changing it gets 409 `in_use` while a company with a liability
  for the report has a long year.
- `terms.deadline` is `months?, days?, skips_weekend?`, counted from the period's last day.
- `terms.extensions?` is `max_days` in all, `max_count?` (1), and `after_deadline?`, which lets one be
  requested once the deadline has passed. Without it, the report's deadlines can't be extended.

| Companies | |
|-|-|
| `GET /companies`, `GET /companies/:code` | |
| `POST /companies` | `code, name, incorporated, first_year_end` as `MM-DD` |
| `PATCH /companies/:code` | Any of those but `code` |
| **P** `DELETE /companies/:code` | For one that was entered by mistake. Replies with it as it last stood |
| `POST /companies/:code/liabilities` | `report, start?, end?`. A company has periods only while it's liable |
| `POST /companies/:code/memberships` | `parent, start, end?` |
| `PUT` or `DELETE` either of those, at `/:id` | Replaces or removes it. To end one, send its other fields too |
| `POST /companies/:code/year-end-changes` | `year_ends_on, lengthens?`. Posting a date again replaces it, and `DELETE` at `/:date` undoes it |
| `PUT /companies/:code/closure` | `last_day, merged_into?`. `DELETE` undoes it |

A change of year end cuts the year short, unless it `lengthens`. Then the year end before it is dropped, and
that year runs on, for up to 18 months in all. A company's `lengthened` has those of its `year_end_changes`.
Any change that would leave a long year with no year end to drop gets 409 `nothing_to_lengthen`, and one that
would make it longer than 18 months gets 409 `year_too_long`.

A closure or a merger doesn't pass a group's members on, so they file for themselves until a clerk records
their new membership. Only the reply to recording it has `stranded_members`. Those are the companies that exist
and are still its direct members on some day after its last, whether or not they're liable for a report.

Deleting a company also removes other companies' memberships of its group, and frees its code. It gets 409
`in_use` if another company has merged into it or is recorded to, if it has a filing, even a voided one, or if an
extension names it, even a revoked or lapsed one. A group's filing that lists it as a member is kept, and needs
amending.

Each change to a company, deleting included, replies with the ids of the `amendments` that it `raised` or has
`withdrawn`. Its `extensions.lapsed` has those of the unrevoked extensions with a deadline that it made lapse,
by reshaping that period, whichever company they name.

| The calendar | |
|-|-|
| `GET /companies/:code/periods/:report` | `from?, through?` (today, or `from` if that's later). Each has its `filer`, `members`, `deadline` and `status` |
| `GET /due` | `through?` (90 days from today), `company?, report?`. The earliest deadline is first |
| `GET /missed` | The same, for deadlines that have passed |
| `POST /filings` | `company, report, start, end, filed_on, reference?`, and for a group its period's `members` |
| `GET /filings/:id`, `GET /companies/:code/filings` | |
| **P** `POST /filings/:id/void` | `reason`. Voiding a correction can bring back the filing that it `amends`, with a new amendment |
| `GET /amendments` | `status?` (`open`, or `completed` or `withdrawn`), `company?, report?` |
| `GET /amendments/:id` | An open one has the `returns` that have to replace its filing |
| `POST /amendments/:id/completion` | Those `returns`, and `filed_on, reference?` |
| `POST /extensions` | `reason, requested_on?` (today), and `deadlines`, each `company, report, start, end, until` |
| `GET /extensions/:id`, `GET /companies/:code/extensions` | Both say which deadlines have `lapsed` |
| `POST /extensions/:id/revocation` | `reason` |

On the lists of what's due, missed or to be amended, a `company` also gets the rows of the companies
that it has absorbed and now answers for. It also gets each group return that has any of them as a member,
under its filer's code, and each open amendment that asks for one. An unknown `company` or `report` gets 404.

A period's `status` is `due`, `missed`, `filed`, `filed_late`, `needs_amending` or `amended`.

## Limits

Dates are in the years 1600 to 2199, and a deadline is up to 60 months and 1,000 days after its period. There can
be 100 reports with 200 revisions each. There can be 5,000 companies, each with 200 liabilities, 200 memberships
and 200 changes of year end. An extension names up to 1,000 deadlines.

**A group is limited to about 460,000 filings,** which is 640 members with six monthly reports for ten
years. Each change to a company rechecks the filings of all that memberships link it to, and is refused
with 422 `over_cpu` if that takes a second, so the number depends on the machine. Even a change that
would make the group smaller, or delete one of its companies, is then refused. So is one that raises or withdraws
over about 50,000 amendments. If deleting a parent would, remove some of its group's memberships first.

**A change is limited to about 1,400 members in each of 720 filings,** which is ten years of six monthly reports.
What counts is the members listed in all the filings whose amendments it raises or withdraws, about a million,
since each is saved again whole. Past that it may get 422 `over_cpu` or 413 `too_large`, as closing one of 3,500
members usually does. Undoing a change takes about as long as making it, so one that only just fit may be too
large to undo at once. Either way, move its date a few years at a time.

With 800 companies, six reports and 130,000 filings over ten years, each list took about 0.1 s, in 100 MB of memory.

## What is proved

The proofs are about calls that return, so they don't rule out a request that panics or is refused. They take
the libraries on trust, including the store's. Each heading here comes again under "What is only tested", with
what its proofs leave out.

**Periods and deadlines** are proved against the day-by-day meaning of the records in src/records.stet.
- Every day that a company is liable for a report is in exactly one of its periods, and no other day is
  in any, as far ahead as they're asked for. A period ends just where its filer changes, its liability
  ends or a part of its filer's year does. That includes long years, whole or split.
- No period is longer than 18 months, or 12 for a `split` report, given the limit on long years below.
- A duty moves only for a consolidated report, and then to the highest liable company in the chain of
  parents. The chain stops at a parent that doesn't exist on that day. Each day that leaves a member is in
  exactly one of its filer's returns, which lists the member for it once.
- A return's deadline is the exact date that the terms in force give it, unless extensions that name it
  and aren't revoked are later. Then it's the latest of those.
- A return's status is the one that the stored filings give it. So it's due until its deadline and missed
  after it, unless it's filed, or a filing that needs amending has all of its days or the same last day.

**The lists**
- A page of the due or missed list has only returns with that status, in order, and skips none. A company's
  skips none that's for one of its days, whoever files it.
- The search for a member's amendments finds each open one that asks for a group return with that member, unless
  the member already answers for its filer.

**Amending and voiding**
- The returns that an open amendment asks for are just those with no current filing that lie within its
  filing or have the same last day. So they include each one that `needs_amending` because of that filing.
- Voiding a `current` correction doesn't leave its return due or missed, where the filing that it corrects is
  `amended` or `needs_amending`, and has all of the return's days or the same last day. (Voiding a correction
  that itself needs amending can leave its return missed.)

**Changing or deleting a company**
- The extensions that a change names as lapsed are just the unrevoked ones, anywhere in the office, with a
  deadline whose period was a return before the change and isn't after it.
- The check on long years passes just those that have a year end to drop and are at most 18 months long.
- A company counts as in use just when another has merged into it, it has a filing, or an extension names it.
  Deleting it is then refused. (Deleting any other can still fail if its group is very large.)
- Deleting removes that company and the memberships of its group, and leaves the rest of every company as it was.

**What every route keeps true** is proved on the assumption that any data from an earlier version is sound.
- No filing is left current once the records contradict it. One that needs amending has exactly one open
  amendment, and it's `amended` only by a completed one.
- An amendment ends once and is kept, and a correction is filed only by completing one. A voided filing
  stays voided. An amended one comes back only in a change that voids a current correction of it.
- No filing is deleted, and what it says was filed never changes. Only a partner voids one.
- No company is left with a long year of over 18 months, or with a parent or a successor that isn't on record.
- No deleted company leaves a filing of its own, or an extension that names it. While its code is unused, a
  group's filing that lists it never becomes current again.
- Only a partner changes a report. While a company is liable for it, its `frequency`, `basis` and `consolidated`
  can't change, and nor can its `long_years` while such a company has a long year.
- An extension is no longer than its report allowed when it was recorded. After that it can only be
  revoked, and just once. The function that decides on `max_count` and `after_deadline` is proved too.
- All but `/login` and `/healthz` need a token.

## What is checked on every change

Three rules aren't proved, but a change that breaks one isn't saved. No return has two current filings, there
are at most 100 reports, and there are at most 5,000 companies. The proved rules in `State.rules` are checked
then too, though contradicted filings are only looked for when a company changes.

## What is only tested

It's only tested that a route records what it was sent, knows today's date, and replies with what was worked
out. The code and its claims share `date_of`, `Span.has`, `Span.contains`, `Company.years` and the months in each
frequency, so those are only tested too. So is all of the following.

**Periods and deadlines**
- A circle of memberships is refused.
- A member's period shows the deadline and status of its group's return.
- The right periods are shown for `from` and `through`.

**The lists**
- Following `next` reaches all the rest, no return is listed twice, and each says who is `responsible`.
- A company's due and missed lists have the returns of those that it has absorbed, and nobody else's.
- The search for a member's amendments finds no others, and its list has both those and the ones that it answers for.
- The list of amendments shows each one that's raised.

**Amending and voiding**
- Completing an amendment files all the returns that it asks for.
- Voiding brings nothing back needlessly, and the new amendment has the right `cause` and `raised`.

**Changing or deleting a company**
- Each lapsed extension is named once, and an extension shows the right deadlines as `lapsed`.
- A closure names the right `stranded_members`.
- A refused long year or deletion gets the right code and message, and only a partner may delete.
- A new company with a deleted one's code starts with an empty record, and a group's filing tells the two apart.

**What every route keeps true**
- No amendment is raised needlessly, and one is withdrawn when the records agree again.
- A return can't be filed with an impossible date.
- A report can be changed whenever the rules above allow it.
- A deadline's earlier extensions are counted correctly, and the route obeys the decision on `max_count` and
  `after_deadline`.
- Only a partner manages the staff.

Some tests compare the code with a separate model that goes a day at a time, on generated histories of four
companies and two reports. They cover which changes to a company are refused, periods, long years, deadlines,
revisions, extensions, lapses, statuses, amendments, voiding, deleting, and the pages of the due and missed lists.

The model doesn't go through HTTP, but other tests do. They cover requests and replies, who may call each route,
clerks who act at once, and crashes and disk faults. In generated offices, they check each company's lists against
its periods, and a closure's `stranded_members`. The scripts in test/ give the built server the largest inputs, and
time how long a large group takes to undo a mistake.
