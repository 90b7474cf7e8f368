#!/usr/bin/env -S python3 -B
"""Releases a run whose 200,000 lines are all one worker's, and reverses them all in the next. Then
kills the server, and looks that worker up, and another who has no pay.
"""
import time
from datetime import datetime, timedelta

from full_run import (
    BATCHES, BRANCH_LINES, BRANCHES, CENTS, CLIENT, LINES, PAGES, all_pages, open_and_send, run,
)
from harness import NEXT_WEEK, WEEK

WORKER = "W" * 32


def totals(lines, sign=1):
    """Each line has 0.01 hours, so that one can start every minute."""
    return f"{lines} {sign * lines / 100:.2f} {sign * lines * CENTS}"


def page_shifts(branch, batch, page):
    first = BRANCHES.index(branch) * BRANCH_LINES + ((batch - 1) * PAGES + page - 1) * LINES
    starts = (datetime(2026, 8, 1) + timedelta(minutes=first + i) for i in range(LINES))
    return [f"{WORKER} {start:%Y-%m-%d %H:%M}" for start in starts]


def release(server, week, command, sign):
    def send(client, branch):
        client.expect("OK", f"BRANCH {week} {BATCHES} {totals(BRANCH_LINES, sign)}")
        for batch, page in all_pages():
            if page == 1:
                cover = f"{command} {week} {batch} {CLIENT} {totals(PAGES * LINES)}"
                client.expect("OK", cover, *[totals(LINES)] * PAGES, "END")
            lines = [f"{shift} 0.01 {CENTS}" for shift in page_shifts(branch, batch, page)]
            client.expect("OK", f"PAGE {week} {batch} {page} {totals(LINES)}", *lines, "END")

    open_and_send(server, week, send)
    released = server.log_in("payroll").listing(f"CUTOFF {week}")[0]
    assert released == f"OK {totals(len(BRANCHES) * BRANCH_LINES, sign)}"


def pay_and_reverse(server):
    release(server, WEEK, "BATCH", 1)
    release(server, NEXT_WEEK, "REVERSE", -1)


def expected_lookup(branches):
    paid, taken_back = [], []
    for branch in branches:
        paid.append(f"RUN {WEEK} {branch} {totals(BRANCH_LINES)}")
        taken_back.append(f"RUN {NEXT_WEEK} {branch} {totals(BRANCH_LINES, -1)}")
        for batch, page in all_pages():
            for shift in page_shifts(branch, batch, page):
                paid.append(f"LINE {shift} 0.01 {CENTS} {CLIENT} {batch} {page}")
                taken_back.append(f"REVERSAL {shift} -0.01 -{CENTS} {CLIENT} {batch} {page} {WEEK}")
    return [f"OK {2 * len(branches) * BRANCH_LINES} 0.00 0", *paid, *taken_back]


def check_lookups(server):
    assert server.log_in("payroll").listing(f"WORKER {WORKER}") == expected_lookup(BRANCHES)
    assert server.log_in(BRANCHES[1]).listing(f"WORKER {WORKER}") == expected_lookup(BRANCHES[1:2])
    assert server.log_in("latecomer").listing(f"WORKER {WORKER}") == ["OK 0 0.00 0"]


def check_speed(server):
    """These take about 0.1 s. If each read every stored row, they'd take minutes."""
    payroll, began = server.log_in("payroll"), time.monotonic()
    for _ in range(1_000):
        payroll.expect("OK 0 0.00 0", f"WORKER {WORKER[:-1]}")
        assert payroll.read_line() == "END"
    assert time.monotonic() - began < 10, "a lookup is slowed by other workers' pay"


run([pay_and_reverse], [check_lookups, check_speed])
