#!/usr/bin/env python3
"""Releases a run whose 200,000 lines are all one worker's, and reverses them all in the next. Then
kills the server, and looks that worker up, and another who has no pay.

The test runner sets PROGRAM and PORT.
"""
import sys
import time
from concurrent.futures import ThreadPoolExecutor
from datetime import datetime, timedelta

sys.dont_write_bytecode = True  # so that the import leaves nothing in test/
from largest_run import (
    BATCHES, BRANCH_LINES, BRANCHES, CENTS, CLIENT, LINES, NEXT_WEEK, PAGES, WEEK, Client, all_pages,
    run,
)

WORKER = "W" * 32


def totals(lines, sign=1):
    """Each line has 0.01 hours, so that one can start every minute."""
    return f"{lines} {sign * lines / 100:.2f} {sign * lines * CENTS}"


def page_shifts(branch, batch, page):
    first = BRANCHES.index(branch) * BRANCH_LINES + ((batch - 1) * PAGES + page - 1) * LINES
    starts = (datetime(2026, 8, 1) + timedelta(minutes=first + i) for i in range(LINES))
    return [f"{WORKER} {start:%Y-%m-%d %H:%M}" for start in starts]


def release(week, command, sign):
    def send(branch):
        client = Client(branch)
        client.expect("OK", f"BRANCH {week} {BATCHES} {totals(BRANCH_LINES, sign)}")
        for batch, page in all_pages():
            if page == 1:
                cover = f"{command} {week} {batch} {CLIENT} {totals(PAGES * LINES)}"
                client.expect("OK", cover, *[totals(LINES)] * PAGES, "END")
            lines = [f"{shift} 0.01 {CENTS}" for shift in page_shifts(branch, batch, page)]
            client.expect("OK", f"PAGE {week} {batch} {page} {totals(LINES)}", *lines, "END")

    Client("payroll").expect("OK", f"OPEN {week}")
    with ThreadPoolExecutor() as pool:
        list(pool.map(send, BRANCHES))
    released = Client("payroll").listing(f"CUTOFF {week}")[0]
    assert released == f"OK {totals(len(BRANCHES) * BRANCH_LINES, sign)}"


def pay_and_reverse():
    release(WEEK, "BATCH", 1)
    release(NEXT_WEEK, "REVERSE", -1)


def expected_lookup(branches):
    paid, taken_back = [], []
    for branch in branches:
        paid.append(f"RUN {WEEK} {branch} {totals(BRANCH_LINES)}")
        taken_back.append(f"RUN {NEXT_WEEK} {branch} {totals(BRANCH_LINES, -1)}")
        for batch, page in all_pages():
            for shift in page_shifts(branch, batch, page):
                paid.append(f"LINE {shift} 0.01 {CENTS} {CLIENT} {batch} {page}")
                taken_back.append(f"REVERSAL {shift} -0.01 -{CENTS} {CLIENT} {batch} {page} {WEEK}")
    return [f"OK {2 * len(branches) * BRANCH_LINES} 0.00 0", *paid, *taken_back]


def check_lookups():
    assert Client("payroll").listing(f"WORKER {WORKER}") == expected_lookup(BRANCHES)
    assert Client(BRANCHES[1]).listing(f"WORKER {WORKER}") == expected_lookup(BRANCHES[1:2])
    assert Client("latecomer").listing(f"WORKER {WORKER}") == ["OK 0 0.00 0"]


def check_speed():
    """These take about 0.1 s. If each read every stored row, they'd take minutes."""
    payroll, began = Client("payroll"), time.monotonic()
    for _ in range(1_000):
        payroll.expect("OK 0 0.00 0", f"WORKER {WORKER[:-1]}")
        assert payroll.read_line() == "END"
    assert time.monotonic() - began < 10, "a lookup is slowed by other workers' pay"


run([pay_and_reverse], [check_lookups, check_speed])
