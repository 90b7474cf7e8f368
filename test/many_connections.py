#!/usr/bin/env -S python3 -B
"""Branches log in more times than the built server has room for, and close no connection. Payroll
still has to be able to close the run.
"""
import contextlib
import time

from harness import IDLE_SECONDS, MORE_THAN_FIT, SMALL_MEMORY, WEEK, Server

BRANCHES = ["north", "south", *(f"branch-{i}" for i in range(11))]
PER_BRANCH = 16


def ask_as(server, name, request):
    with contextlib.closing(server.log_in(name)) as client:
        return client.ask(request)


def leave_connections_idle(server):
    assert ask_as(server, "north", f"BRANCH {WEEK} 0 0 0 0") == "OK"

    leaked = [server.try_log_in(branch) for branch in BRANCHES for _ in range(PER_BRANCH)]
    assert len(leaked) >= MORE_THAN_FIT
    time.sleep(IDLE_SECONDS)
    assert ask_as(server, "payroll", f"CUTOFF {WEEK}") == "OK 0 0.00 0"


def keep_connections_busy(server):
    logins = [server.try_log_in("north") for _ in range(MORE_THAN_FIT)]
    working = [client for client, reply in logins if reply == "OK north"]
    for client in working:
        assert client.ask(f"DROP {WEEK} 1") == "ERR no_such_batch"

    assert ask_as(server, "south", f"BRANCH {WEEK} 0 0 0 0") == "OK"
    assert ask_as(server, "payroll", f"CUTOFF {WEEK}") == "OK 0 0.00 0"
    replies = [reply for _, reply in logins]
    assert replies == ["OK north"] * PER_BRANCH + ["ERR busy"] * (MORE_THAN_FIT - PER_BRANCH)

    working.pop().close()
    for client in working:
        assert client.ask(f"DROP {WEEK} 1") == "ERR run_closed"
    again = [server.try_log_in("north") for _ in range(2)]
    assert [reply for _, reply in again] == ["OK north", "ERR busy"]


def go_on_using_refused_connections(server):
    working = [server.try_log_in("north")[0] for _ in range(PER_BRANCH)]
    time.sleep(IDLE_SECONDS)

    refused = []
    for _ in range(MORE_THAN_FIT):
        client, reply = server.try_log_in("north")
        assert reply == "ERR busy"
        refused.append(client)
        for each in refused:
            with contextlib.suppress(ConnectionError):  # The server has closed it.
                assert each.ask(f"DROP {WEEK} 1") == ""

    assert ask_as(server, "payroll", f"CUTOFF {WEEK}") == "OK 0 0.00 0"
    for client in working:
        assert client.ask(f"DROP {WEEK} 1") == "ERR run_closed"


for scenario in [leave_connections_idle, keep_connections_busy, go_on_using_refused_connections]:
    with Server(BRANCHES, SMALL_MEMORY) as server:
        assert ask_as(server, "payroll", f"OPEN {WEEK}") == "OK"
        scenario(server)
