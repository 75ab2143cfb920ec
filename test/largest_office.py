#!/usr/bin/env python3
"""Checks the built server with the largest office, and the largest inputs that it allows."""
from server import Server, company, days_after, file_through, report


def fill_office(server):
    """Adds as many companies as are allowed. The first 200 are a group with ten years of returns."""
    server.call("POST", "/reports", report("vat", "quarterly"), 201)
    for number in range(5000):
        server.call("POST", "/companies", company(f"c{number}"), 201)
        if number < 1200:
            server.call("POST", f"/companies/c{number}/liabilities", {"report": "vat"})
        if 0 < number < 200:
            membership = {"parent": "c0", "start": "2016-01-01"}
            server.call("POST", f"/companies/c{number}/memberships", membership)

    server.call("POST", "/companies", company("one-more"), 409)
    file_through(server, "c0", "2025-12-31")


def try_largest_extension(server):
    quarter = {"report": "vat", "start": "2016-01-01", "end": "2016-03-31", "until": "2016-05-01"}
    deadlines = [quarter | {"company": f"c{number}"} for number in range(200, 1200)]
    server.call("POST", "/extensions", {"deadlines": deadlines, "reason": "A flood."}, 201)
    missed = server.call("GET", "/missed?limit=1000")["returns"]
    assert [each["deadline"] for each in missed] == ["2016-05-01"] * 1000


def try_widest_dates(server):
    server.call("POST", "/reports", report("payroll", "monthly"), 201)
    server.call("PATCH", "/companies/c4999", {"incorporated": "1600-01-01"})
    server.call("POST", "/companies/c4999/liabilities", {"report": "payroll"})
    periods = server.call("GET", "/companies/c4999/periods/payroll?through=2199-12-31")["periods"]
    assert len(periods) == 600 * 12
    assert len(server.call("GET", "/due?through=2199-12-31&limit=1000")["returns"]) == 1000


def try_most_corrections(server):
    """Cuts a filed year at as many year ends as are allowed, amends it, and voids each correction."""
    server.call("POST", "/reports", report("accounts", "yearly"), 201)
    server.call("POST", "/companies/c4998/liabilities", {"report": "accounts"})
    year = {"company": "c4998", "report": "accounts", "start": "2016-01-01", "end": "2016-12-31"}
    original = server.call("POST", "/filings", year | {"filed_on": "2017-01-05"}, 201)["id"]
    for days in range(200):
        change = {"year_ends_on": days_after(year["end"], -days)}
        server.call("POST", "/companies/c4998/year-end-changes", change)

    def amendment():
        return "/amendments/" + server.call("GET", f"/filings/{original}")["amendment"]

    returns = server.call("GET", amendment())["returns"]
    assert len(returns) == 200
    completion = {"returns": returns, "filed_on": "2018-01-05"}
    server.call("POST", amendment() + "/completion", completion)
    for correction in server.call("GET", "/companies/c4998/filings?limit=1000")["filings"][1:]:
        server.call("POST", f"/filings/{correction['id']}/void", {"reason": "A mistake."})
    assert server.call("GET", amendment())["returns"] == returns
    server.call("POST", amendment() + "/completion", completion)


def try_most_long_years(server):
    """Gives the oldest company as many long years as are allowed, and extends 1,000 of its returns."""
    path = "/companies/c4997"
    server.call("POST", "/reports", report("tax", "yearly") | {"long_years": "split"}, 201)
    server.call("PATCH", path, {"incorporated": "1600-01-01"})
    for code in ["accounts", "tax"]:
        server.call("POST", path + "/liabilities", {"report": code})
    for year in range(1900, 2200, 3):
        for end in [f"{year + 1}-06-30", f"{year + 2}-12-31"]:
            server.call("POST", path + "/year-end-changes", {"year_ends_on": end, "lengthens": True})

    server.call("PATCH", path, {"first_year_end": "12-30"})  # June has no 31st, so that's 18 months too.
    assert server.call("PATCH", path, {"first_year_end": "12-29"}, 409)["error"] == "year_too_long"
    assert server.call("PATCH", "/reports/tax", {"long_years": "whole"}, 409)["error"] == "in_use"
    deadlines = []
    for code, count in [("accounts", 300 + 200), ("tax", 300 + 400)]:
        periods = server.call("GET", f"{path}/periods/{code}?through=2199-12-31")["periods"]
        assert len(periods) == count
        deadlines += [
            {"company": "c4997", "report": code, "start": period["start"], "end": period["end"]}
            | {"until": days_after(period["deadline"], 1)}
            for period in periods[:-1]
        ]

    server.call("POST", "/extensions", {"deadlines": deadlines[-1000:], "reason": "A flood."}, 201)


with Server() as server:
    server.log_in()
    fill_office(server)
    try_largest_extension(server)
    try_widest_dates(server)
    try_most_corrections(server)
    try_most_long_years(server)
    closed = server.call("PUT", "/companies/c1/closure", {"last_day": "2020-12-31"})
    assert len(closed["amendments"]["raised"]) == 5 * 4

# That server was killed, and all that it acknowledged is still there.
with Server() as server:
    server.log_in()
    listed = server.call("GET", "/amendments")["amendments"]
    assert [each["id"] for each in listed] == closed["amendments"]["raised"]
    server.process.terminate()
    assert server.process.wait(10) == 0, "the server didn't stop cleanly"
