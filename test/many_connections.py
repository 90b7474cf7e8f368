#!/usr/bin/env python3
"""Branches log in more times than the built server has room for, and close no connection. Payroll
still has to be able to close the run.

The test runner sets PROGRAM and PORT.
"""
import contextlib
import os
import secrets
import socket
import subprocess
import time

WEEK = "2027-01-10"
BRANCHES = ["north", "south", *(f"branch-{i}" for i in range(11))]
TOKENS = {name: secrets.token_hex(16) for name in ["payroll", *BRANCHES]}
MEMORY, MORE_THAN_FIT = "128M", 200  # That has room for 128 connections.
PER_BRANCH = 16
IDLE_SECONDS = 7  # The listener takes a connection to be idle after 5.


def ask(stream, request):
    stream.write(request + "\n")
    stream.flush()
    return stream.readline().rstrip("\n")


def log_in(name):
    connection = socket.create_connection(("127.0.0.1", int(os.environ["PORT"])), timeout=60)
    stream = connection.makefile("rw")
    return stream, ask(stream, f"LOGIN {TOKENS[name]}")


def ask_as(name, request):
    stream, reply = log_in(name)
    with stream:
        assert reply == f"OK {name}", f"{name}'s LOGIN gave {reply}"
        return ask(stream, request)


def leave_connections_idle():
    assert ask_as("north", f"BRANCH {WEEK} 0 0 0 0") == "OK"

    leaked = [log_in(branch) for branch in BRANCHES for _ in range(PER_BRANCH)]
    assert len(leaked) >= MORE_THAN_FIT
    time.sleep(IDLE_SECONDS)
    assert ask_as("payroll", f"CUTOFF {WEEK}") == "OK 0 0.00 0"


def keep_connections_busy():
    logins = [log_in("north") for _ in range(MORE_THAN_FIT)]
    working = [stream for stream, reply in logins if reply == "OK north"]
    for stream in working:
        assert ask(stream, f"DROP {WEEK} 1") == "ERR no_such_batch"

    assert ask_as("south", f"BRANCH {WEEK} 0 0 0 0") == "OK"
    assert ask_as("payroll", f"CUTOFF {WEEK}") == "OK 0 0.00 0"
    replies = [reply for _, reply in logins]
    assert replies == ["OK north"] * PER_BRANCH + ["ERR busy"] * (MORE_THAN_FIT - PER_BRANCH)

    working.pop().close()
    for stream in working:
        assert ask(stream, f"DROP {WEEK} 1") == "ERR run_closed"
    again = [log_in("north") for _ in range(2)]
    assert [reply for _, reply in again] == ["OK north", "ERR busy"]


def go_on_using_refused_connections():
    working = [log_in("north")[0] for _ in range(PER_BRANCH)]
    time.sleep(IDLE_SECONDS)

    refused = []
    for _ in range(MORE_THAN_FIT):
        stream, reply = log_in("north")
        assert reply == "ERR busy"
        refused.append(stream)
        for each in refused:
            with contextlib.suppress(ConnectionError):  # The server has closed it.
                assert ask(each, f"DROP {WEEK} 1") == ""

    assert ask_as("payroll", f"CUTOFF {WEEK}") == "OK 0 0.00 0"
    for stream in working:
        assert ask(stream, f"DROP {WEEK} 1") == "ERR run_closed"


tokens = ",".join(f"{name}:{token}" for name, token in TOKENS.items())
for scenario in [leave_connections_idle, keep_connections_busy, go_on_using_refused_connections]:
    server = subprocess.Popen(
        [os.environ["PROGRAM"], "--listen", f"127.0.0.1:{os.environ['PORT']}"],
        env={**os.environ, "TOKENS": tokens, "DATA": scenario.__name__, "STET_MEMORY": MEMORY},
        stdout=subprocess.PIPE,
    )
    try:
        assert server.stdout.readline().startswith(b"listening on")
        assert ask_as("payroll", f"OPEN {WEEK}") == "OK"
        scenario()
    finally:
        server.kill()
        server.wait()
