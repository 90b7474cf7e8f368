#!/usr/bin/env python3
"""Sends the built server a run that fills its quota of lines, with the longest names and the largest
amounts, from four branches at once. Then kills it, and checks what the cutoff releases. In the
next run, one branch is held for every page that its quota allows.

The test runner sets PROGRAM and PORT.
"""
import os
import secrets
import socket
import subprocess
import time
from concurrent.futures import ThreadPoolExecutor

WEEK, NEXT_WEEK, THIRD_WEEK = "2027-01-10", "2027-01-17", "2027-02-21"
BATCHES, PAGES, LINES = 10, 10, 500  # in a branch, a batch and a page
BRANCH_LINES = BATCHES * PAGES * LINES
HOURS, CENTS = 168, 100_000_000
BRANCHES = [f"branch-{i}".ljust(32, "x") for i in range(4)]
CLIENT = "C" * 32
TOKENS = {name: secrets.token_hex(16) for name in ["payroll", "latecomer", *BRANCHES]}


class Client:
    def __init__(self, name):
        connection = socket.create_connection(("127.0.0.1", int(os.environ["PORT"])), timeout=60)
        self.stream = connection.makefile("rw")
        self.expect(f"OK {name}", f"LOGIN {TOKENS[name]}")

    def send(self, *lines):
        self.stream.write("\n".join(lines) + "\n")
        self.stream.flush()
        return self.read_line()

    def read_line(self):
        line = self.stream.readline()
        assert line, "the server closed the connection"
        return line.rstrip("\n")

    def expect(self, expected, *lines):
        reply = self.send(*lines)
        assert reply == expected, f"{lines[0]} gave {reply}"

    def listing(self, request):
        began = time.monotonic()
        first = self.send(request)
        assert first.startswith("OK"), f"{request} gave {first}"
        lines = [first, *iter(self.read_line, "END")]
        print(f"{request.split()[0]} took {time.monotonic() - began:.2f} s")
        return lines


def start_server():
    tokens = ",".join(f"{name}:{token}" for name, token in TOKENS.items())
    server = subprocess.Popen(
        [os.environ["PROGRAM"], "--listen", f"127.0.0.1:{os.environ['PORT']}"],
        env={**os.environ, "TOKENS": tokens, "DATA": "data"},
        stdout=subprocess.PIPE,
    )
    assert server.stdout.readline().startswith(b"listening on")
    return server


def totals(lines):
    return f"{lines} {lines * HOURS}.00 {lines * CENTS}"


def page_lines(branch, batch, page):
    workers = (f"{BRANCHES.index(branch)}-{batch}-{page}-{i}-".ljust(32, "W") for i in range(LINES))
    return [f"{worker} 2027-01-04 09:00 {HOURS}.00 {CENTS}" for worker in workers]


def all_pages():
    return [(batch, page) for batch in range(1, BATCHES + 1) for page in range(1, PAGES + 1)]


def send_file(branch):
    client = Client(branch)
    client.expect("OK", f"BRANCH {WEEK} {BATCHES} {totals(BRANCH_LINES)}")
    for batch, page in all_pages():
        if page == 1:
            cover = f"BATCH {WEEK} {batch} {CLIENT} {totals(PAGES * LINES)}"
            client.expect("OK", cover, *[totals(LINES)] * PAGES, "END")
        header = f"PAGE {WEEK} {batch} {page} {totals(LINES)}"
        client.expect("OK", header, *page_lines(branch, batch, page), "END")


def send_run():
    Client("payroll").expect("OK", f"OPEN {WEEK}")
    with ThreadPoolExecutor() as pool:
        list(pool.map(send_file, BRANCHES))

    latecomer = Client("latecomer")
    latecomer.expect("OK", f"BATCH {WEEK} 1 {CLIENT} 1 8 100", "1 8 100", "END")
    latecomer.expect("ERR over_quota", f"PAGE {WEEK} 1 1 1 8 100", "A 2027-01-04 09:00 8 100", "END")


def release_run():
    payroll = Client("payroll")
    assert payroll.listing(f"STATUS {WEEK} {BRANCHES[0]}")[0] == "OK balanced"
    assert payroll.listing(f"CUTOFF {WEEK}") == [
        f"OK {totals(len(BRANCHES) * BRANCH_LINES)}",
        *(f"RELEASED {branch} {totals(BRANCH_LINES)}" for branch in BRANCHES),
        "HELD latecomer 0 0.00 0",
        "WHY latecomer PAGE 1 1 missing",
        "WHY latecomer BRANCH missing",
    ]


def check_lines():
    payroll = Client("payroll")
    for branch in BRANCHES:
        expected = sorted(
            f"LINE {line} {CLIENT} {batch} {page}"
            for batch, page in all_pages()
            for line in page_lines(branch, batch, page)
        )
        assert payroll.listing(f"LINES {WEEK} {branch}") == [f"OK {totals(BRANCH_LINES)}", *expected]


def paid_again():
    """Returns 10,000 released lines, each with its old place, and a new page of its own."""
    released = ((line, old) for old in all_pages() for line in page_lines(BRANCHES[0], *old))
    pages = ((2**63 - 1 - batch, page) for batch in range(1_000) for page in range(1, 11))
    return [(line, old, new) for (line, old), new in zip(released, pages)]


def hold_next_run():
    payroll, client = Client("payroll"), Client(BRANCHES[1])
    payroll.expect("OK", f"OPEN {NEXT_WEEK}")
    client.expect("OK", f"BRANCH {NEXT_WEEK} 1000 {totals(10_000)}")
    for line, _, (batch, page) in paid_again():
        if page == 1:
            cover = f"BATCH {NEXT_WEEK} {batch} {CLIENT} {totals(10)}"
            client.expect("OK", cover, *[totals(1)] * 10, "END")
        client.expect("OK", f"PAGE {NEXT_WEEK} {batch} {page} {totals(1)}", line, "END")
    assert payroll.listing(f"CUTOFF {NEXT_WEEK}")[0] == f"OK {totals(0)}"


def check_held():
    status = Client(BRANCHES[1]).listing(f"STATUS {NEXT_WEEK} {BRANCHES[1]}")
    assert status[0] == "OK held"
    assert status[1 + 1_000 :] == [
        f"SEND PAGE {new[0]} {new[1]} paid {line.split()[0]} 2027-01-04 09:00 "
        f"{WEEK} {BRANCHES[0]} {old[0]} {old[1]}"
        for line, old, new in paid_again()
    ]


def run(stages, checks):
    """Kills and restarts the server after each stage."""
    server = start_server()
    try:
        for stage in stages:
            stage()
            server.kill()
            server.wait()
            server = start_server()
        for check in checks:
            check()
        server.terminate()
        assert server.wait(timeout=20) == 0, "the server didn't stop cleanly"
    finally:
        server.kill()


if __name__ == "__main__":
    run([send_run, release_run, hold_next_run], [check_lines, check_held])
