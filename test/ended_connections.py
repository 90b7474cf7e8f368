#!/usr/bin/env python3
"""A client goes on writing to connections that the built server has ended. Payroll and the other
branches still have to be able to log in.

The test runner sets PROGRAM and PORT.
"""
import contextlib
import os
import secrets
import socket
import subprocess
import time
from concurrent.futures import ThreadPoolExecutor

CROWD = [f"branch-{i}" for i in range(13)]
TOKENS = {name: secrets.token_hex(16) for name in ["payroll", "north", "south", *CROWD]}
MEMORY, MORE_THAN_FIT = "128M", 200  # That has room for 128 connections.
IDLE_SECONDS = 7  # The listener takes a connection to be idle after 5.

# Each has whether north logs in first, what's sent, and the last reply.
ENDINGS = [
    (True, "FOO", "ERR unknown_command"),
    (True, "A" * 300, "ERR too_long"),
    (False, f"LOGIN {'0' * 32}", "ERR bad_token"),
    (False, "FOO", "ERR login_first"),
]

RARER_ENDINGS = [
    (True, "", "ERR unknown_command"),
    (True, "PAGE" + "\nx" * 501, "ERR too_long"),
    (True, "PAGE\n" + "A" * 300, "ERR too_long"),
    (False, "A" * 300, "ERR too_long"),
    (False, "GET / HTTP/1.1\r", ""),
]


@contextlib.contextmanager
def running_server(port):
    tokens = ",".join(f"{name}:{token}" for name, token in TOKENS.items())
    server = subprocess.Popen(
        [os.environ["PROGRAM"], "--listen", f"127.0.0.1:{port}"],
        env={**os.environ, "TOKENS": tokens, "DATA": f"data-{port}", "STET_MEMORY": MEMORY},
        stdout=subprocess.PIPE,
    )
    try:
        assert server.stdout.readline().startswith(b"listening on")
        yield
    finally:
        server.kill()
        server.wait()


def connect(port):
    return socket.create_connection(("127.0.0.1", port), timeout=60)


def ask(connection, request):
    connection.sendall(f"{request}\n".encode())
    with connection.makefile() as stream:
        return stream.readline().rstrip("\n")


def log_in(port, name):
    connection = connect(port)
    reply = ask(connection, f"LOGIN {TOKENS[name]}")
    assert reply == f"OK {name}", f"{name}'s LOGIN gave {reply}"
    return connection


def get_ended(port, ending):
    logs_in, request, expected = ending
    connection = log_in(port, "north") if logs_in else connect(port)
    reply = ask(connection, request)
    assert reply == expected, f"{request[:20]} gave {reply}"
    return connection


def write_to_each(connections):
    """Returns those that still took a byte."""
    still_open = []
    for connection in connections:
        try:
            connection.sendall(b"x")
            still_open.append(connection)
        except ConnectionError:
            connection.close()
    return still_open


def check_logins(port):
    for name in ["payroll", "south"]:
        log_in(port, name).close()


def end_fifty_a_second(port, ending):
    with running_server(port):
        ended, began = [], time.monotonic()
        for tick in range(20 * 50):
            time.sleep(max(began + tick / 50 - time.monotonic(), 0))
            if tick % 25 == 0:
                check_logins(port)
            ended.append(get_ended(port, ending))
            if tick % 10 == 0:
                ended = write_to_each(ended)


def end_in_bursts(port):
    with running_server(port):
        for ending in ENDINGS + RARER_ENDINGS:
            ended = []
            for _ in range(MORE_THAN_FIT):
                ended = write_to_each([*ended, get_ended(port, ending)])
            check_logins(port)


def evict_slow_senders(port):
    """Branches fill the server with requests that never finish, and some are ended to make room."""
    with running_server(port), ThreadPoolExecutor() as pool:
        slow = []
        for i in range(MORE_THAN_FIT):
            connection = connect(port)
            if ask(connection, f"LOGIN {TOKENS[CROWD[i % len(CROWD)]]}") != "ERR busy":
                slow.append(connection)
        assert len(slow) < MORE_THAN_FIT

        def trickle(connections, seconds):
            for _ in range(seconds * 5):
                connections = write_to_each(connections)
                time.sleep(0.2)
            return connections

        slow = trickle(slow, IDLE_SECONDS)
        login = pool.submit(log_in, port, "payroll")
        slow = trickle(slow, 4)
        login.result(timeout=0)


first_port = int(os.environ["PORT"])
with ThreadPoolExecutor(len(ENDINGS) + 1) as pool:
    eviction = pool.submit(evict_slow_senders, first_port + len(ENDINGS))
    list(pool.map(end_fifty_a_second, range(first_port, first_port + len(ENDINGS)), ENDINGS))
    eviction.result()
end_in_bursts(first_port)
