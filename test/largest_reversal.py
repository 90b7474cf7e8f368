#!/usr/bin/env -S python3 -B
"""Releases full_run.py's run, and corrects half of its lines in the next. The third reverses every
payment, which is the largest change that the server saves. Then kills the server, and checks what
the first and the third runs list.
"""
from full_run import (
    BATCHES, BRANCH_LINES, BRANCHES, CENTS, CLIENT, HOURS, LINES, PAGES, all_pages, check_lines,
    open_and_send, page_lines, release_run, run, send_run, totals,
)
from harness import NEXT_WEEK, WEEK

THIRD_WEEK = "2027-01-24"


def net_totals(paid, reversed_):
    return f"{paid + reversed_} {(paid - reversed_) * HOURS}.00 {(paid - reversed_) * CENTS}"


def longest_number(batch):
    return 2**63 - batch


def release_again(server, week, reversed_batches, paid_batches):
    """Each branch reverses that many of the first run's batches, and pays that many again."""
    paid, reversed_ = paid_batches * PAGES * LINES, reversed_batches * PAGES * LINES
    batches = [("REVERSE", old, longest_number(old)) for old in range(1, reversed_batches + 1)]
    batches += [("BATCH", old, longest_number(BATCHES + old)) for old in range(1, paid_batches + 1)]

    def send(client, branch):
        client.expect("OK", f"BRANCH {week} {len(batches)} {net_totals(paid, reversed_)}")
        for command, old, new in batches:
            cover = f"{command} {week} {new} {CLIENT} {totals(PAGES * LINES)}"
            client.expect("OK", cover, *[totals(LINES)] * PAGES, "END")
            for page in range(1, PAGES + 1):
                header = f"PAGE {week} {new} {page} {totals(LINES)}"
                client.expect("OK", header, *page_lines(branch, old, page), "END")

    open_and_send(server, week, send)
    assert server.log_in("payroll").listing(f"CUTOFF {week}") == [
        f"OK {net_totals(len(BRANCHES) * paid, len(BRANCHES) * reversed_)}",
        *(f"RELEASED {branch} {net_totals(paid, reversed_)}" for branch in BRANCHES),
        "HELD latecomer 0 0.00 0",
        "WHY latecomer BRANCH missing",
    ]


def pay_correct_and_reverse(server):
    send_run(server)
    release_run(server)
    release_again(server, NEXT_WEEK, reversed_batches=BATCHES // 2, paid_batches=BATCHES // 2)
    release_again(server, THIRD_WEEK, reversed_batches=BATCHES, paid_batches=0)


def check_reversals(server):
    expected = sorted(
        f"REVERSAL {line.split()[0]} 2027-01-04 09:00 -{HOURS}.00 -{CENTS} {CLIENT} "
        f"{longest_number(batch)} {page} {NEXT_WEEK if batch <= BATCHES // 2 else WEEK}"
        for batch, page in all_pages()
        for line in page_lines(BRANCHES[0], batch, page)
    )
    listed = server.log_in("payroll").listing(f"LINES {THIRD_WEEK} {BRANCHES[0]}")
    assert listed == [f"OK {net_totals(0, BRANCH_LINES)}", *expected]


run([pay_correct_and_reverse], [check_lines, check_reversals])
