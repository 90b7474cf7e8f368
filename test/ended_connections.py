#!/usr/bin/env python3
"""A client goes on writing to connections that the built server has ended. Payroll and the other
branches still have to be able to log in.

The test runner sets PROGRAM and PORT.
"""
import contextlib
import os
import secrets
import socket
import subprocess
import time
from concurrent.futures import ThreadPoolExecutor

TOKENS = {name: secrets.token_hex(16) for name in ["payroll", "north", "south"]}
MEMORY = "128M"  # That has room for 128 connections.

# Each has whether north logs in first, what's sent, and the last reply.
ENDINGS = [
    (True, "FOO", "ERR unknown_command"),
    (True, "A" * 300, "ERR too_long"),
    (False, f"LOGIN {'0' * 32}", "ERR bad_token"),
    (False, "FOO", "ERR login_first"),
]


@contextlib.contextmanager
def running_server(port):
    tokens = ",".join(f"{name}:{token}" for name, token in TOKENS.items())
    server = subprocess.Popen(
        [os.environ["PROGRAM"], "--listen", f"127.0.0.1:{port}"],
        env={**os.environ, "TOKENS": tokens, "DATA": f"data-{port}", "STET_MEMORY": MEMORY},
        stdout=subprocess.PIPE,
    )
    try:
        assert server.stdout.readline().startswith(b"listening on")
        yield
    finally:
        server.kill()
        server.wait()


def connect(port):
    return socket.create_connection(("127.0.0.1", port), timeout=60)


def ask(connection, request):
    connection.sendall(f"{request}\n".encode())
    with connection.makefile() as stream:
        return stream.readline().rstrip("\n")


def log_in(port, name):
    connection = connect(port)
    reply = ask(connection, f"LOGIN {TOKENS[name]}")
    assert reply == f"OK {name}", f"{name}'s LOGIN gave {reply}"
    return connection


def get_ended(port, ending):
    logs_in, request, expected = ending
    connection = log_in(port, "north") if logs_in else connect(port)
    reply = ask(connection, request)
    assert reply == expected, f"{request[:20]} gave {reply}"
    return connection


def write_to_each(connections):
    """Returns those that still took a byte."""
    still_open = []
    for connection in connections:
        try:
            connection.sendall(b"x")
            still_open.append(connection)
        except ConnectionError:
            connection.close()
    return still_open


def check_logins(port):
    for name in ["payroll", "south"]:
        log_in(port, name).close()


def end_fifty_a_second(port, ending):
    with running_server(port):
        ended, began = [], time.monotonic()
        for tick in range(20 * 50):
            time.sleep(max(began + tick / 50 - time.monotonic(), 0))
            if tick % 25 == 0:
                check_logins(port)
            ended.append(get_ended(port, ending))
            if tick % 10 == 0:
                ended = write_to_each(ended)


first_port = int(os.environ["PORT"])
with ThreadPoolExecutor() as pool:
    list(pool.map(end_fifty_a_second, range(first_port, first_port + len(ENDINGS)), ENDINGS))
