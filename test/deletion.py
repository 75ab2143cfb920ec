#!/usr/bin/env python3
"""Closes and deletes the parent of the largest group."""
from server import Server, company, file_through, report


def try_largest_deletion(server):
    """Deletes a member and then the parent of a group that has as many companies as are allowed."""
    members = [f"c{number}" for number in range(1, 5000)]
    server.call("POST", "/companies", company("c0"), 201)
    for code in members:
        server.call("POST", "/companies", company(code), 201)
        server.call("POST", f"/companies/{code}/memberships", {"parent": "c0", "start": "2016-01-01"})

    # Its parent isn't liable at first, so c1 files for itself.
    server.call("POST", "/reports", report("vat", "monthly"), 201)
    server.call("POST", "/companies/c1/liabilities", {"report": "vat"})
    file_through(server, "c1", "2025-12-31")
    raised = server.call("POST", "/companies/c0/liabilities", {"report": "vat"})["amendments"]["raised"]
    assert len(raised) == 10 * 12

    # A deletion makes room for just one more.
    server.call("DELETE", "/companies/" + members.pop())
    server.call("POST", "/companies", company("one-more"), 201)
    server.call("POST", "/companies", company("two-more"), 409)

    closed = server.call("PUT", "/companies/c0/closure", {"last_day": "2030-12-31"})
    assert closed["stranded_members"] == sorted(members)

    assert server.call("DELETE", "/companies/c0")["amendments"]["withdrawn"] == raised
    assert all(server.call("GET", f"/companies/{code}")["memberships"] == [] for code in members)


with Server() as server:
    server.log_in()
    try_largest_deletion(server)
