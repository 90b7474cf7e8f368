"""A run that fills its quota of lines, with the longest names and the largest amounts. The
largest_*.py scripts build on it.
"""
from concurrent.futures import ThreadPoolExecutor

from harness import WEEK, Server

BATCHES, PAGES, LINES = 10, 10, 500  # in a branch, a batch and a page
BRANCH_LINES = BATCHES * PAGES * LINES
HOURS, CENTS = 168, 100_000_000
BRANCHES = [f"branch-{i}".ljust(32, "x") for i in range(4)]
CLIENT = "C" * 32


def totals(lines):
    return f"{lines} {lines * HOURS}.00 {lines * CENTS}"


def page_lines(branch, batch, page):
    workers = (f"{BRANCHES.index(branch)}-{batch}-{page}-{i}-".ljust(32, "W") for i in range(LINES))
    return [f"{worker} 2027-01-04 09:00 {HOURS}.00 {CENTS}" for worker in workers]


def all_pages():
    return [(batch, page) for batch in range(1, BATCHES + 1) for page in range(1, PAGES + 1)]


def open_and_send(server, week, send):
    """Opens the run, and returns send(client, branch) for each branch. They all send at once."""
    server.log_in("payroll").expect("OK", f"OPEN {week}")
    with ThreadPoolExecutor() as pool:
        return list(pool.map(lambda branch: send(server.log_in(branch), branch), BRANCHES))


def send_file(client, branch):
    client.expect("OK", f"BRANCH {WEEK} {BATCHES} {totals(BRANCH_LINES)}")
    for batch, page in all_pages():
        if page == 1:
            cover = f"BATCH {WEEK} {batch} {CLIENT} {totals(PAGES * LINES)}"
            client.expect("OK", cover, *[totals(LINES)] * PAGES, "END")
        header = f"PAGE {WEEK} {batch} {page} {totals(LINES)}"
        client.expect("OK", header, *page_lines(branch, batch, page), "END")


def send_run(server):
    open_and_send(server, WEEK, send_file)

    latecomer = server.log_in("latecomer")
    latecomer.expect("OK", f"BATCH {WEEK} 1 {CLIENT} 1 8 100", "1 8 100", "END")
    page = [f"PAGE {WEEK} 1 1 1 8 100", "A 2027-01-04 09:00 8 100", "END"]
    latecomer.expect("ERR over_quota", *page)


def release_run(server):
    payroll = server.log_in("payroll")
    assert payroll.listing(f"STATUS {WEEK} {BRANCHES[0]}")[0] == "OK balanced"
    assert payroll.listing(f"CUTOFF {WEEK}") == [
        f"OK {totals(len(BRANCHES) * BRANCH_LINES)}",
        *(f"RELEASED {branch} {totals(BRANCH_LINES)}" for branch in BRANCHES),
        "HELD latecomer 0 0.00 0",
        "WHY latecomer PAGE 1 1 missing",
        "WHY latecomer BRANCH missing",
    ]


def check_lines(server):
    payroll = server.log_in("payroll")
    for branch in BRANCHES:
        expected = sorted(
            f"LINE {line} {CLIENT} {batch} {page}"
            for batch, page in all_pages()
            for line in page_lines(branch, batch, page)
        )
        listed = payroll.listing(f"LINES {WEEK} {branch}")
        assert listed == [f"OK {totals(BRANCH_LINES)}", *expected]


def run(stages, checks):
    """Calls each with the server, which is killed and restarted after each stage."""
    with Server(["latecomer", *BRANCHES]) as server:
        for stage in stages:
            stage(server)
            server.kill()
            server.start()
        for check in checks:
            check(server)
        server.stop()
