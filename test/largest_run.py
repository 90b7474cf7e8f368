#!/usr/bin/env -S python3 -B
"""Sends the built server a run that fills its quota of lines, with the longest names and the
largest amounts, from four branches at once. Then kills it, and checks what the cutoff releases. In
the next run, one branch is held for every page that its quota allows.
"""
from full_run import (
    BRANCHES, CLIENT, all_pages, check_lines, page_lines, release_run, run, send_run, totals,
)
from harness import NEXT_WEEK, WEEK


def paid_again():
    """Returns 10,000 released lines, each with its old place, and a new page of its own."""
    released = ((line, old) for old in all_pages() for line in page_lines(BRANCHES[0], *old))
    pages = ((2**63 - 1 - batch, page) for batch in range(1_000) for page in range(1, 11))
    return [(line, old, new) for (line, old), new in zip(released, pages)]


def hold_next_run(server):
    payroll, client = server.log_in("payroll"), server.log_in(BRANCHES[1])
    payroll.expect("OK", f"OPEN {NEXT_WEEK}")
    client.expect("OK", f"BRANCH {NEXT_WEEK} 1000 {totals(10_000)}")
    for line, _, (batch, page) in paid_again():
        if page == 1:
            cover = f"BATCH {NEXT_WEEK} {batch} {CLIENT} {totals(10)}"
            client.expect("OK", cover, *[totals(1)] * 10, "END")
        client.expect("OK", f"PAGE {NEXT_WEEK} {batch} {page} {totals(1)}", line, "END")
    assert payroll.listing(f"CUTOFF {NEXT_WEEK}")[0] == f"OK {totals(0)}"


def check_held(server):
    status = server.log_in(BRANCHES[1]).listing(f"STATUS {NEXT_WEEK} {BRANCHES[1]}")
    assert status[0] == "OK held"
    assert status[1 + 1_000 :] == [
        f"SEND PAGE {new[0]} {new[1]} paid {line.split()[0]} 2027-01-04 09:00 "
        f"{WEEK} {BRANCHES[0]} {old[0]} {old[1]}"
        for line, old, new in paid_again()
    ]


run([send_run, release_run, hold_next_run], [check_lines, check_held])
