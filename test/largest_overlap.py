#!/usr/bin/env python3
"""Releases largest_run.py's first run. In a later one, each branch fills its quotas with one
worker's lines, which all overlap, for the largest verdicts.

The test runner sets PROGRAM and PORT.
"""
import sys
from concurrent.futures import ThreadPoolExecutor
from datetime import datetime, timedelta

sys.dont_write_bytecode = True  # so that the import leaves nothing in test/
from largest_run import (
    BATCHES, BRANCH_LINES, BRANCHES, CENTS, CLIENT, HOURS, THIRD_WEEK, WEEK, Client, check_lines,
    page_lines, release_run, run, send_run, totals,
)


def start_time(minute):
    """Minute 0 is the last minute of the lines that the first run released."""
    return f"{datetime(2027, 1, 11, 8, 59) + timedelta(minutes=minute):%Y-%m-%d %H:%M}"


def crowded_page(minute):
    """Each minute has a line. There are five to a page, and 1,000 pages to a batch."""
    return f"{minute // 5_000 + 1} {minute % 5_000 // 5 + 1}"


def send_overlaps(branch):
    """Returns what the cutoff should say of the branch."""
    client, worker = Client(branch), page_lines(branch, 1, 1)[0].split()[0]
    client.expect("OK", f"BRANCH {THIRD_WEEK} {BATCHES} {totals(BRANCH_LINES)}")
    expected = [f"HELD {branch} {totals(BRANCH_LINES)}"]
    for minute in range(0, BRANCH_LINES, 5):
        if minute % 5_000 == 0:
            cover = f"BATCH {THIRD_WEEK} {minute // 5_000 + 1} {CLIENT} {totals(5_000)}"
            client.expect("OK", cover, *[totals(5)] * 1_000, "END")
        lines = [f"{worker} {start_time(minute + i)} {HOURS} {CENTS}" for i in range(5)]
        client.expect("OK", f"PAGE {THIRD_WEEK} {crowded_page(minute)} {totals(5)}", *lines, "END")

        first = max(minute - HOURS * 60 + 1, 0)
        in_run = f"{start_time(first)} {THIRD_WEEK} {crowded_page(first)}"
        other = in_run if minute > 0 else f"2027-01-04 09:00 {WEEK} 1 1"
        why = f"overlaps {worker} {start_time(minute)} {other}"
        expected.append(f"WHY {branch} PAGE {crowded_page(minute)} {why}")
    return expected


def hold_third_run():
    Client("payroll").expect("OK", f"OPEN {THIRD_WEEK}")
    with ThreadPoolExecutor() as pool:
        held = [line for lines in pool.map(send_overlaps, BRANCHES) for line in lines]
    assert Client("payroll").listing(f"CUTOFF {THIRD_WEEK}") == [
        f"OK {totals(0)}",
        *held,
        "HELD latecomer 0 0.00 0",
        "WHY latecomer BRANCH missing",
    ]


if __name__ == "__main__":
    run([send_run, release_run, hold_third_run], [check_lines])
