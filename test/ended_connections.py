#!/usr/bin/env -S python3 -B
"""A client goes on writing to connections that the built server has ended. Payroll and the other
branches still have to be able to log in.
"""
import time
from concurrent.futures import ThreadPoolExecutor

from harness import IDLE_SECONDS, MORE_THAN_FIT, SMALL_MEMORY, Server

CROWD = [f"branch-{i}" for i in range(13)]

# Each has whether north logs in first, what's sent, and the last reply.
ENDINGS = [
    (True, "FOO", "ERR unknown_command"),
    (True, "A" * 300, "ERR too_long"),
    (False, f"LOGIN {'0' * 32}", "ERR bad_token"),
    (False, "FOO", "ERR login_first"),
]

RARER_ENDINGS = [
    (True, "", "ERR unknown_command"),
    (True, "PAGE" + "\nx" * 501, "ERR too_long"),
    (True, "PAGE\n" + "A" * 300, "ERR too_long"),
    (False, "A" * 300, "ERR too_long"),
    (False, "GET / HTTP/1.1\r", ""),
]


def small_server(port_offset):
    return Server(["north", "south", *CROWD], SMALL_MEMORY, port_offset)


def get_ended(server, ending):
    logs_in, request, expected = ending
    connection = server.log_in("north") if logs_in else server.connect()
    connection.expect(expected, request)
    return connection


def write_to_each(connections):
    """Returns those that still took a byte."""
    still_open = []
    for connection in connections:
        try:
            connection.write("x")
            still_open.append(connection)
        except ConnectionError:
            connection.close()
    return still_open


def check_logins(server):
    for name in ["payroll", "south"]:
        server.log_in(name).close()


def end_fifty_a_second(port_offset, ending):
    with small_server(port_offset) as server:
        ended, began = [], time.monotonic()
        for tick in range(20 * 50):
            time.sleep(max(began + tick / 50 - time.monotonic(), 0))
            if tick % 25 == 0:
                check_logins(server)
            ended.append(get_ended(server, ending))
            if tick % 10 == 0:
                ended = write_to_each(ended)


def end_in_bursts(port_offset):
    with small_server(port_offset) as server:
        for ending in ENDINGS + RARER_ENDINGS:
            ended = []
            for _ in range(MORE_THAN_FIT):
                ended = write_to_each([*ended, get_ended(server, ending)])
            check_logins(server)


def evict_slow_senders(port_offset):
    """Branches fill the server with requests that never finish, and some are ended to make room."""
    with small_server(port_offset) as server, ThreadPoolExecutor() as pool:
        slow = []
        for i in range(MORE_THAN_FIT):
            connection, reply = server.try_log_in(CROWD[i % len(CROWD)])
            if reply != "ERR busy":
                slow.append(connection)
        assert len(slow) < MORE_THAN_FIT

        def trickle(connections, seconds):
            for _ in range(seconds * 5):
                connections = write_to_each(connections)
                time.sleep(0.2)
            return connections

        slow = trickle(slow, IDLE_SECONDS)
        login = pool.submit(server.log_in, "payroll")
        slow = trickle(slow, 4)
        login.result(timeout=0)


with ThreadPoolExecutor(len(ENDINGS) + 1) as pool:
    eviction = pool.submit(evict_slow_senders, port_offset=len(ENDINGS))
    list(pool.map(end_fifty_a_second, range(len(ENDINGS)), ENDINGS))
    eviction.result()
end_in_bursts(port_offset=0)
