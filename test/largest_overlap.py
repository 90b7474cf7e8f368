#!/usr/bin/env -S python3 -B
"""Releases full_run.py's run. In a later one, each branch fills its quotas with one worker's lines,
which all overlap, for the largest verdicts.
"""
from datetime import datetime, timedelta

from full_run import (
    BATCHES, BRANCH_LINES, CENTS, CLIENT, HOURS, check_lines, open_and_send, page_lines,
    release_run, run, send_run, totals,
)
from harness import WEEK

LATER_WEEK = "2027-02-21"  # The lines take five weeks to start, and none may be after its run.


def start_time(minute):
    """Minute 0 is the last minute of the lines that the first run released."""
    return f"{datetime(2027, 1, 11, 8, 59) + timedelta(minutes=minute):%Y-%m-%d %H:%M}"


def crowded_page(minute):
    """Each minute has a line. There are five to a page, and 1,000 pages to a batch."""
    return f"{minute // 5_000 + 1} {minute % 5_000 // 5 + 1}"


def send_overlaps(client, branch):
    """Returns what the cutoff should say of the branch."""
    worker = page_lines(branch, 1, 1)[0].split()[0]
    client.expect("OK", f"BRANCH {LATER_WEEK} {BATCHES} {totals(BRANCH_LINES)}")
    expected = [f"HELD {branch} {totals(BRANCH_LINES)}"]
    for minute in range(0, BRANCH_LINES, 5):
        if minute % 5_000 == 0:
            cover = f"BATCH {LATER_WEEK} {minute // 5_000 + 1} {CLIENT} {totals(5_000)}"
            client.expect("OK", cover, *[totals(5)] * 1_000, "END")
        lines = [f"{worker} {start_time(minute + i)} {HOURS} {CENTS}" for i in range(5)]
        client.expect("OK", f"PAGE {LATER_WEEK} {crowded_page(minute)} {totals(5)}", *lines, "END")

        first = max(minute - HOURS * 60 + 1, 0)
        in_run = f"{start_time(first)} {LATER_WEEK} {crowded_page(first)}"
        other = in_run if minute > 0 else f"2027-01-04 09:00 {WEEK} 1 1"
        why = f"overlaps {worker} {start_time(minute)} {other}"
        expected.append(f"WHY {branch} PAGE {crowded_page(minute)} {why}")
    return expected


def hold_later_run(server):
    held = [line for lines in open_and_send(server, LATER_WEEK, send_overlaps) for line in lines]
    assert server.log_in("payroll").listing(f"CUTOFF {LATER_WEEK}") == [
        f"OK {totals(0)}",
        *held,
        "HELD latecomer 0 0.00 0",
        "WHY latecomer BRANCH missing",
    ]


run([send_run, release_run, hold_later_run], [check_lines])
