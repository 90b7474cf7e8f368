#!/usr/bin/env python3
"""A branch logs in again and again without closing a connection, until the built server has no room
for another. Payroll still has to be able to close the run.

The test runner sets PROGRAM and PORT.
"""
import os
import secrets
import socket
import subprocess
import time

WEEK = "2027-01-10"
TOKENS = {name: secrets.token_hex(16) for name in ["payroll", "north"]}
MEMORY, MORE_THAN_FIT = "128M", 200  # That has room for 128 connections.
IDLE_SECONDS = 7  # The listener takes a connection to be idle after 5.


def ask(stream, request):
    stream.write(request + "\n")
    stream.flush()
    return stream.readline().rstrip("\n")


def log_in(name):
    connection = socket.create_connection(("127.0.0.1", int(os.environ["PORT"])), timeout=60)
    stream = connection.makefile("rw")
    return stream, ask(stream, f"LOGIN {TOKENS[name]}")


def ask_as(name, request):
    stream, reply = log_in(name)
    with stream:
        assert reply == f"OK {name}", f"{name}'s LOGIN gave {reply}"
        return ask(stream, request)


tokens = ",".join(f"{name}:{token}" for name, token in TOKENS.items())
server = subprocess.Popen(
    [os.environ["PROGRAM"], "--listen", f"127.0.0.1:{os.environ['PORT']}"],
    env={**os.environ, "TOKENS": tokens, "DATA": "data", "STET_MEMORY": MEMORY},
    stdout=subprocess.PIPE,
)
try:
    assert server.stdout.readline().startswith(b"listening on")
    assert ask_as("payroll", f"OPEN {WEEK}") == "OK"
    assert ask_as("north", f"BRANCH {WEEK} 0 0 0 0") == "OK"

    leaked = [log_in("north") for _ in range(MORE_THAN_FIT)]
    time.sleep(IDLE_SECONDS)
    assert ask_as("payroll", f"CUTOFF {WEEK}") == "OK 0 0.00 0"
finally:
    server.kill()
