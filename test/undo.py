#!/usr/bin/env python3
"""Checks that a large group can undo its mistakes."""
import time

from server import Server, company, file_through, report


def fill_group(server, members, yearly_reports):
    """Has "p" file six monthly reports for its members for ten years. Each files the yearly ones itself."""
    monthly = [report(f"monthly-{number}", "monthly") for number in range(6)]
    yearly = [report(f"yearly-{number}", "yearly") | {"consolidated": False} for number in range(yearly_reports)]
    for each in monthly + yearly:
        server.call("POST", "/reports", each | {"terms": {"deadline": {"months": 1}}}, 201)
    for code in ["p"] + [f"m{number:03}" for number in range(members)]:
        server.call("POST", "/companies", company(code, "2017-01-01"), 201)
        for each in monthly + yearly:
            server.call("POST", f"/companies/{code}/liabilities", {"report": each["code"]})
        if code != "p":
            server.call("POST", f"/companies/{code}/memberships", {"parent": "p", "start": "2017-01-01"})
    for each in monthly:
        file_through(server, "p", "2026-12-31", each["code"])


def check_undoing(server, mistake, undoing):
    """Undoing has to withdraw all that the mistake raised, and take about as long. Returns how many."""
    seconds = {"mistake": [], "undoing": []}

    def timed(name, request):
        start = time.monotonic()
        reply = server.call(*request)
        seconds[name].append(time.monotonic() - start)
        return reply["amendments"]

    # A busy machine only makes a try slower, so this compares the best ones.
    for tries in range(1, 16):
        raised = timed("mistake", mistake)["raised"]
        assert timed("undoing", undoing) == {"raised": [], "withdrawn": raised}
        if tries >= 5 and min(seconds["undoing"]) < 2 * min(seconds["mistake"]):
            return len(raised)
    raise AssertionError(f"undoing {mistake} is slow: {seconds}")


def try_mistaken_closure(server):
    path = "/companies/m003/closure"
    closing, reopening = ("PUT", path, {"last_day": "2017-01-20"}), ("DELETE", path)
    raised = server.call(*closing)["amendments"]["raised"]
    listed = server.call("GET", "/amendments?company=m005&limit=1000")["amendments"]
    assert [each["id"] for each in listed] == raised
    listed = server.call("GET", "/amendments?company=m003")["amendments"]
    assert [each["end"] for each in listed] == ["2017-01-31"] * 6
    assert server.call(*reopening)["amendments"]["withdrawn"] == raised
    assert check_undoing(server, closing, reopening) == 720


def try_every_mistake(server):
    """Makes each kind of change that contradicts filings, to a member and to the parent, and undoes it."""
    for code in ["m003", "p"]:
        path = f"/companies/{code}"
        record = server.call("GET", path)
        liability = f"{path}/liabilities/{record['liabilities'][0]['id']}"
        liable = {"report": "monthly-0"}
        mistakes = [
            (("PUT", path + "/closure", {"last_day": "2017-01-20"}), ("DELETE", path + "/closure")),
            (("PATCH", path, {"incorporated": "2026-06-15"}), ("PATCH", path, {"incorporated": "2017-01-01"})),
            (("PUT", liability, liable | {"end": "2017-01-20"}), ("PUT", liability, liable)),
        ]
        if code == "p":
            changes = path + "/year-end-changes"
            mistakes.append((("POST", changes, {"year_ends_on": "2017-01-20"}), ("DELETE", changes + "/2017-01-20")))
        else:
            membership = f"{path}/memberships/{record['memberships'][0]['id']}"
            joined = {"parent": "p", "start": "2017-01-01"}
            mistakes.append((("PUT", membership, joined | {"end": "2017-01-20"}), ("PUT", membership, joined)))

        for mistake, undoing in mistakes:
            assert check_undoing(server, mistake, undoing) >= 120


with Server() as server:
    server.log_in()
    fill_group(server, members=500, yearly_reports=14)
    try_mistaken_closure(server)

# Nor does undoing cost more for the size of the members' records, so these have all 100 reports.
with Server("long-records") as server:
    server.log_in()
    fill_group(server, members=100, yearly_reports=94)
    try_every_mistake(server)
