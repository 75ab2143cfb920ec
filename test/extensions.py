#!/usr/bin/env python3
"""Records many of the largest extensions, and makes them lapse."""
from server import Server, company, days_after, report


def try_many_extensions(server, companies, reports, months_at_once, months, times):
    """Gives each of the first `months` deadlines another day, `times` over, 1,000 at a time."""
    assert companies * reports * months_at_once == 1000
    codes = [f"c{number}" for number in range(companies)]
    report_codes = [f"r{number}" for number in range(reports)]
    for report_code in report_codes:
        server.call("POST", "/reports", report(report_code, "monthly"), 201)
    for code in codes:
        server.call("POST", "/companies", company(code, "2006-01-01"), 201)
        for report_code in report_codes:
            server.call("POST", f"/companies/{code}/liabilities", {"report": report_code})

    path = f"/companies/{codes[-1]}/periods/{report_codes[-1]}?through=2099-12-31"
    periods = server.call("GET", path)["periods"]
    for first in range(0, months, months_at_once):
        for days in range(1, times + 1):
            deadlines = [
                {"company": code, "report": report_code, "start": period["start"], "end": period["end"]}
                | {"until": days_after(period["deadline"], days)}
                for code in codes
                for report_code in report_codes
                for period in periods[first : first + months_at_once]
            ]
            server.call("POST", "/extensions", {"deadlines": deadlines, "reason": "As usual."}, 201)

    expected = [days_after(each["deadline"], times) for each in periods[:months]]
    expected += [each["deadline"] for each in periods[months:]]
    assert [each["deadline"] for each in server.call("GET", path)["periods"]] == expected
    missed = server.call("GET", f"/missed?through={expected[0]}&limit=1000")["returns"]
    assert [each["deadline"] for each in missed] == [expected[0]] * companies * reports


def try_many_lapses(server):
    """Has a new parent take over the first report of all that `try_many_extensions` extended."""
    codes = [each["code"] for each in server.call("GET", "/companies?limit=1000")["companies"]]
    server.call("POST", "/companies", company("p", "2006-01-01"), 201)
    for code in codes:
        joined = server.call("POST", f"/companies/{code}/memberships", {"parent": "p", "start": "2006-01-01"})
        assert joined["extensions"]["lapsed"] == []

    lapsed = server.call("POST", "/companies/p/liabilities", {"report": "r0"})["extensions"]["lapsed"]
    listed, page = [], {"next": ""}
    while "next" in page:
        page = server.call("GET", "/companies/c0/extensions?limit=1000&cursor=" + page["next"])
        listed += page["extensions"]

    assert lapsed == [each["id"] for each in listed] != []
    assert all(it["lapsed"] == (it["report"] == "r0") for each in listed for it in each["deadlines"])


# The largest extension is accepted however it's made up, and after twenty years of them.
for number, shape in enumerate([
    dict(companies=1000, reports=1, months_at_once=1, months=240, times=1),
    dict(companies=10, reports=100, months_at_once=1, months=24, times=2),
    dict(companies=50, reports=2, months_at_once=10, months=240, times=3),
    dict(companies=1, reports=1, months_at_once=1000, months=1000, times=10),
]):
    with Server(f"extensions-{number}") as server:
        server.log_in()
        try_many_extensions(server, **shape)
        try_many_lapses(server)
