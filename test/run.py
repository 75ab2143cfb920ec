#!/usr/bin/env python3
"""Checks the built server on real sockets and files, with the largest inputs that it allows.

It runs in an empty folder, with the program's path in PROGRAM and a free port in PORT.
"""
import datetime
import http.client
import json
import os
import subprocess
import time

LOGIN = {"name": "pat", "password": "a long password"}


class Server:
    def __init__(self, data="data"):
        settings = {"PARTNER_NAME": LOGIN["name"], "PARTNER_PASSWORD": LOGIN["password"], "DATA": data}
        with open("server.log", "a") as log:
            self.process = subprocess.Popen(
                [os.environ["PROGRAM"]], env=os.environ | settings, stdout=subprocess.PIPE, stderr=log
            )
        assert self.process.stdout.readline(), "the server didn't start"
        self.connection = http.client.HTTPConnection("127.0.0.1", int(os.environ["PORT"]))
        self.headers = {"Content-Type": "application/json"}

    def __enter__(self):
        return self

    def __exit__(self, *_):
        self.process.kill()
        self.process.wait()

    def log_in(self):
        self.headers["Authorization"] = "Bearer " + self.call("POST", "/login", LOGIN)["token"]

    def call(self, method, path, body=None, status=200):
        self.connection.request(method, path, body and json.dumps(body), self.headers)
        reply = self.connection.getresponse()
        text = reply.read()
        assert reply.status == status, (method, path, reply.status, text[:500])
        return json.loads(text)


def report(code, frequency):
    extensions = {"max_days": 30, "max_count": 10, "after_deadline": True}
    terms = {"deadline": {"days": 20}, "extensions": extensions}
    return {
        "code": code,
        "name": code,
        "frequency": frequency,
        "basis": "financial_year",
        "consolidated": True,
        "terms": terms,
    }


def company(code, incorporated="2016-01-01"):
    return {"code": code, "name": code, "incorporated": incorporated, "first_year_end": "12-31"}


def file_through(server, code, last_day, report_code="vat"):
    for period in server.call("GET", f"/companies/{code}/periods/{report_code}?through={last_day}")["periods"]:
        filing = {key: period[key] for key in ["start", "end", "members"]}
        filing |= {"company": code, "report": report_code, "filed_on": period["end"]}
        server.call("POST", "/filings", filing, 201)


def fill_office(server):
    """Adds as many companies as are allowed. The first 200 are a group with ten years of returns."""
    server.call("POST", "/reports", report("vat", "quarterly"), 201)
    for number in range(5000):
        server.call("POST", "/companies", company(f"c{number}"), 201)
        if number < 1200:
            server.call("POST", f"/companies/c{number}/liabilities", {"report": "vat"})
        if 0 < number < 200:
            membership = {"parent": "c0", "start": "2016-01-01"}
            server.call("POST", f"/companies/c{number}/memberships", membership)

    server.call("POST", "/companies", company("one-more"), 409)
    file_through(server, "c0", "2025-12-31")


def try_largest_extension(server):
    quarter = {"report": "vat", "start": "2016-01-01", "end": "2016-03-31", "until": "2016-05-01"}
    deadlines = [quarter | {"company": f"c{number}"} for number in range(200, 1200)]
    server.call("POST", "/extensions", {"deadlines": deadlines, "reason": "A flood."}, 201)
    missed = server.call("GET", "/missed?limit=1000")["returns"]
    assert [each["deadline"] for each in missed] == ["2016-05-01"] * 1000


def try_widest_dates(server):
    server.call("POST", "/reports", report("payroll", "monthly"), 201)
    server.call("PATCH", "/companies/c4999", {"incorporated": "1600-01-01"})
    server.call("POST", "/companies/c4999/liabilities", {"report": "payroll"})
    periods = server.call("GET", "/companies/c4999/periods/payroll?through=2199-12-31")["periods"]
    assert len(periods) == 600 * 12
    assert len(server.call("GET", "/due?through=2199-12-31&limit=1000")["returns"]) == 1000


def days_after(date, days):
    return str(datetime.date.fromisoformat(date) + datetime.timedelta(days))


def try_most_corrections(server):
    """Cuts a filed year at as many year ends as are allowed, amends it, and voids each correction."""
    server.call("POST", "/reports", report("accounts", "yearly"), 201)
    server.call("POST", "/companies/c4998/liabilities", {"report": "accounts"})
    year = {"company": "c4998", "report": "accounts", "start": "2016-01-01", "end": "2016-12-31"}
    original = server.call("POST", "/filings", year | {"filed_on": "2017-01-05"}, 201)["id"]
    for days in range(200):
        change = {"year_ends_on": days_after(year["end"], -days)}
        server.call("POST", "/companies/c4998/year-end-changes", change)

    def amendment():
        return "/amendments/" + server.call("GET", f"/filings/{original}")["amendment"]

    returns = server.call("GET", amendment())["returns"]
    assert len(returns) == 200
    completion = {"returns": returns, "filed_on": "2018-01-05"}
    server.call("POST", amendment() + "/completion", completion)
    for correction in server.call("GET", "/companies/c4998/filings?limit=1000")["filings"][1:]:
        server.call("POST", f"/filings/{correction['id']}/void", {"reason": "A mistake."})
    assert server.call("GET", amendment())["returns"] == returns
    server.call("POST", amendment() + "/completion", completion)


def try_most_long_years(server):
    """Gives the oldest company as many long years as are allowed, and extends 1,000 of its returns."""
    path = "/companies/c4997"
    server.call("POST", "/reports", report("tax", "yearly") | {"long_years": "split"}, 201)
    server.call("PATCH", path, {"incorporated": "1600-01-01"})
    for code in ["accounts", "tax"]:
        server.call("POST", path + "/liabilities", {"report": code})
    for year in range(1900, 2200, 3):
        for end in [f"{year + 1}-06-30", f"{year + 2}-12-31"]:
            server.call("POST", path + "/year-end-changes", {"year_ends_on": end, "lengthens": True})

    server.call("PATCH", path, {"first_year_end": "12-30"})  # June has no 31st, so that's 18 months too.
    assert server.call("PATCH", path, {"first_year_end": "12-29"}, 409)["error"] == "year_too_long"
    assert server.call("PATCH", "/reports/tax", {"long_years": "whole"}, 409)["error"] == "in_use"
    deadlines = []
    for code, count in [("accounts", 300 + 200), ("tax", 300 + 400)]:
        periods = server.call("GET", f"{path}/periods/{code}?through=2199-12-31")["periods"]
        assert len(periods) == count
        deadlines += [
            {"company": "c4997", "report": code, "start": period["start"], "end": period["end"]}
            | {"until": days_after(period["deadline"], 1)}
            for period in periods[:-1]
        ]

    server.call("POST", "/extensions", {"deadlines": deadlines[-1000:], "reason": "A flood."}, 201)


def try_largest_deletion(server):
    """Deletes a member and then the parent of a group that has as many companies as are allowed."""
    members = [f"c{number}" for number in range(1, 5000)]
    server.call("POST", "/companies", company("c0"), 201)
    for code in members:
        server.call("POST", "/companies", company(code), 201)
        server.call("POST", f"/companies/{code}/memberships", {"parent": "c0", "start": "2016-01-01"})

    # Its parent isn't liable at first, so c1 files for itself.
    server.call("POST", "/reports", report("vat", "monthly"), 201)
    server.call("POST", "/companies/c1/liabilities", {"report": "vat"})
    file_through(server, "c1", "2025-12-31")
    raised = server.call("POST", "/companies/c0/liabilities", {"report": "vat"})["amendments"]["raised"]
    assert len(raised) == 10 * 12

    # A deletion makes room for just one more.
    server.call("DELETE", "/companies/" + members.pop())
    server.call("POST", "/companies", company("one-more"), 201)
    server.call("POST", "/companies", company("two-more"), 409)

    closed = server.call("PUT", "/companies/c0/closure", {"last_day": "2030-12-31"})
    assert closed["stranded_members"] == sorted(members)

    assert server.call("DELETE", "/companies/c0")["amendments"]["withdrawn"] == raised
    assert all(server.call("GET", f"/companies/{code}")["memberships"] == [] for code in members)


def try_many_extensions(server, companies, reports, months_at_once, months, times):
    """Gives each of the first `months` deadlines another day, `times` over, 1,000 at a time."""
    assert companies * reports * months_at_once == 1000
    codes = [f"c{number}" for number in range(companies)]
    report_codes = [f"r{number}" for number in range(reports)]
    for report_code in report_codes:
        server.call("POST", "/reports", report(report_code, "monthly"), 201)
    for code in codes:
        server.call("POST", "/companies", company(code, "2006-01-01"), 201)
        for report_code in report_codes:
            server.call("POST", f"/companies/{code}/liabilities", {"report": report_code})

    path = f"/companies/{codes[-1]}/periods/{report_codes[-1]}?through=2099-12-31"
    periods = server.call("GET", path)["periods"]
    for first in range(0, months, months_at_once):
        for days in range(1, times + 1):
            deadlines = [
                {"company": code, "report": report_code, "start": period["start"], "end": period["end"]}
                | {"until": days_after(period["deadline"], days)}
                for code in codes
                for report_code in report_codes
                for period in periods[first : first + months_at_once]
            ]
            server.call("POST", "/extensions", {"deadlines": deadlines, "reason": "As usual."}, 201)

    expected = [days_after(each["deadline"], times) for each in periods[:months]]
    expected += [each["deadline"] for each in periods[months:]]
    assert [each["deadline"] for each in server.call("GET", path)["periods"]] == expected
    missed = server.call("GET", f"/missed?through={expected[0]}&limit=1000")["returns"]
    assert [each["deadline"] for each in missed] == [expected[0]] * companies * reports


def try_many_lapses(server):
    """Has a new parent take over the first report of all that `try_many_extensions` extended."""
    codes = [each["code"] for each in server.call("GET", "/companies?limit=1000")["companies"]]
    server.call("POST", "/companies", company("p", "2006-01-01"), 201)
    for code in codes:
        joined = server.call("POST", f"/companies/{code}/memberships", {"parent": "p", "start": "2006-01-01"})
        assert joined["extensions"]["lapsed"] == []

    lapsed = server.call("POST", "/companies/p/liabilities", {"report": "r0"})["extensions"]["lapsed"]
    listed, page = [], {"next": ""}
    while "next" in page:
        page = server.call("GET", "/companies/c0/extensions?limit=1000&cursor=" + page["next"])
        listed += page["extensions"]

    assert lapsed == [each["id"] for each in listed] != []
    assert all(it["lapsed"] == (it["report"] == "r0") for each in listed for it in each["deadlines"])


def fill_group(server, members, yearly_reports):
    """Has "p" file six monthly reports for its members for ten years. Each files the yearly ones itself."""
    monthly = [report(f"monthly-{number}", "monthly") for number in range(6)]
    yearly = [report(f"yearly-{number}", "yearly") | {"consolidated": False} for number in range(yearly_reports)]
    for each in monthly + yearly:
        server.call("POST", "/reports", each | {"terms": {"deadline": {"months": 1}}}, 201)
    for code in ["p"] + [f"m{number:03}" for number in range(members)]:
        server.call("POST", "/companies", company(code, "2017-01-01"), 201)
        for each in monthly + yearly:
            server.call("POST", f"/companies/{code}/liabilities", {"report": each["code"]})
        if code != "p":
            server.call("POST", f"/companies/{code}/memberships", {"parent": "p", "start": "2017-01-01"})
    for each in monthly:
        file_through(server, "p", "2026-12-31", each["code"])


def check_undoing(server, mistake, undoing):
    """Undoing has to withdraw all that the mistake raised, and take about as long. Returns how many."""
    seconds = {"mistake": [], "undoing": []}

    def timed(name, request):
        start = time.monotonic()
        reply = server.call(*request)
        seconds[name].append(time.monotonic() - start)
        return reply["amendments"]

    # A busy machine only makes a try slower, so this compares the best ones.
    for _ in range(5):
        raised = timed("mistake", mistake)["raised"]
        assert timed("undoing", undoing) == {"raised": [], "withdrawn": raised}
    assert min(seconds["undoing"]) < 2 * min(seconds["mistake"]), (mistake, seconds)
    return len(raised)


def try_mistaken_closure(server):
    path = "/companies/m003/closure"
    closing, reopening = ("PUT", path, {"last_day": "2017-01-20"}), ("DELETE", path)
    raised = server.call(*closing)["amendments"]["raised"]
    listed = server.call("GET", "/amendments?company=m005&limit=1000")["amendments"]
    assert [each["id"] for each in listed] == raised
    listed = server.call("GET", "/amendments?company=m003")["amendments"]
    assert [each["end"] for each in listed] == ["2017-01-31"] * 6
    assert server.call(*reopening)["amendments"]["withdrawn"] == raised
    assert check_undoing(server, closing, reopening) == 720


def try_every_mistake(server):
    """Makes each kind of change that contradicts filings, to a member and to the parent, and undoes it."""
    for code in ["m003", "p"]:
        path = f"/companies/{code}"
        record = server.call("GET", path)
        liability = f"{path}/liabilities/{record['liabilities'][0]['id']}"
        mistakes = [
            (("PUT", path + "/closure", {"last_day": "2017-01-20"}), ("DELETE", path + "/closure")),
            (("PATCH", path, {"incorporated": "2026-06-15"}), ("PATCH", path, {"incorporated": "2017-01-01"})),
            (("PUT", liability, {"report": "monthly-0", "end": "2017-01-20"}), ("PUT", liability, {"report": "monthly-0"})),
        ]
        if code == "p":
            changes = path + "/year-end-changes"
            mistakes.append((("POST", changes, {"year_ends_on": "2017-01-20"}), ("DELETE", changes + "/2017-01-20")))
        else:
            membership = f"{path}/memberships/{record['memberships'][0]['id']}"
            joined = {"parent": "p", "start": "2017-01-01"}
            mistakes.append((("PUT", membership, joined | {"end": "2017-01-20"}), ("PUT", membership, joined)))

        for mistake, undoing in mistakes:
            assert check_undoing(server, mistake, undoing) >= 120


with Server() as server:
    server.log_in()
    fill_office(server)
    try_largest_extension(server)
    try_widest_dates(server)
    try_most_corrections(server)
    try_most_long_years(server)
    closed = server.call("PUT", "/companies/c1/closure", {"last_day": "2020-12-31"})
    assert len(closed["amendments"]["raised"]) == 5 * 4

# That server was killed, and all that it acknowledged is still there.
with Server() as server:
    server.log_in()
    listed = server.call("GET", "/amendments")["amendments"]
    assert [each["id"] for each in listed] == closed["amendments"]["raised"]
    server.process.terminate()
    assert server.process.wait(10) == 0, "the server didn't stop cleanly"

with Server("deletion") as server:
    server.log_in()
    try_largest_deletion(server)

with Server("group") as server:
    server.log_in()
    fill_group(server, members=500, yearly_reports=14)
    try_mistaken_closure(server)

# Nor does undoing cost more for the size of the members' records, so these have all 100 reports.
with Server("long-records") as server:
    server.log_in()
    fill_group(server, members=100, yearly_reports=94)
    try_every_mistake(server)

# The largest extension is accepted however it's made up, and after twenty years of them.
for number, shape in enumerate([
    dict(companies=1000, reports=1, months_at_once=1, months=240, times=1),
    dict(companies=10, reports=100, months_at_once=1, months=24, times=2),
    dict(companies=50, reports=2, months_at_once=10, months=240, times=3),
    dict(companies=1, reports=1, months_at_once=1000, months=1000, times=10),
]):
    with Server(f"extensions-{number}") as server:
        server.log_in()
        try_many_extensions(server, **shape)
        try_many_lapses(server)
