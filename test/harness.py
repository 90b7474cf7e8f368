"""Starts the built server and talks to it. The test runner sets PROGRAM and PORT."""
import os
import secrets
import socket
import subprocess
import tempfile
import time

WEEK, NEXT_WEEK = "2027-01-10", "2027-01-17"
SMALL_MEMORY, MORE_THAN_FIT = "128M", 200  # That has room for 128 connections.
IDLE_SECONDS = 7  # The listener takes a connection to be idle after 5.


class Server:
    """Runs for the length of a `with`, on new data. Servers that run together need a
    `port_offset` each."""

    def __init__(self, branches, memory=None, port_offset=0):
        self.port = int(os.environ["PORT"]) + port_offset
        self.tokens = {name: secrets.token_hex(16) for name in ["payroll", *branches]}
        self.settings = {
            "TOKENS": ",".join(f"{name}:{token}" for name, token in self.tokens.items()),
            "DATA": tempfile.mkdtemp(prefix="data-", dir="."),
        }
        if memory:
            self.settings["STET_MEMORY"] = memory

    def __enter__(self):
        self.start()
        return self

    def __exit__(self, *_):
        self.kill()

    def start(self):
        self.process = subprocess.Popen(
            [os.environ["PROGRAM"], "--listen", f"127.0.0.1:{self.port}"],
            env={**os.environ, **self.settings},
            stdout=subprocess.PIPE,
        )
        assert self.process.stdout.readline().startswith(b"listening on")

    def kill(self):
        self.process.kill()
        self.process.wait()

    def stop(self):
        self.process.terminate()
        assert self.process.wait(timeout=20) == 0, "the server didn't stop cleanly"

    def connect(self):
        return Client(self.port)

    def try_log_in(self, name):
        """Returns a new connection, and the reply to its LOGIN."""
        client = self.connect()
        return client, client.ask(f"LOGIN {self.tokens[name]}")

    def log_in(self, name):
        client, reply = self.try_log_in(name)
        assert reply == f"OK {name}", f"{name}'s LOGIN gave {reply!r}"
        return client


class Client:
    def __init__(self, port):
        self.connection = socket.create_connection(("127.0.0.1", port), timeout=60)
        self.replies = self.connection.makefile()

    def close(self):
        self.replies.close()
        self.connection.close()

    def write(self, text):
        self.connection.sendall(text.encode())

    def read_line(self):
        """Returns an empty string if the server has closed the connection."""
        return self.replies.readline().rstrip("\n")

    def ask(self, *lines):
        """Sends a request, and returns the first line of its reply."""
        self.write("\n".join(lines) + "\n")
        return self.read_line()

    def expect(self, expected, *lines):
        reply = self.ask(*lines)
        assert reply == expected, f"{lines[0][:100]!r} gave {reply!r}"

    def listing(self, request):
        """Returns all of the reply's lines but its END."""
        began = time.monotonic()
        lines = [self.ask(request)]
        assert lines[0].startswith("OK"), f"{request} gave {lines[0]!r}"
        for line in iter(self.read_line, "END"):
            assert line, "the server closed the connection"
            lines.append(line)
        print(f"{request.split()[0]} took {time.monotonic() - began:.2f} s")
        return lines
