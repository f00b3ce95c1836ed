#!/usr/bin/env python3
"""Cuts the built server off from its database, and asks for /healthz five seconds after each change."""
import contextlib
import os
import socket
import threading
import time
import urllib.parse
from concurrent.futures import ThreadPoolExecutor

from served import call, ok, running

DATABASE = urllib.parse.urlsplit(os.environ["DATABASE_URL"])


class Relay:
    """Passes connections on to the database. One that an outage touches never works again."""

    def __init__(self):
        self.listener = socket.create_server(("127.0.0.1", 0))
        self.outage = None
        self.working = set()
        self.silent = []  # kept so that they stay open
        threading.Thread(target=self.accept, daemon=True).start()

    def url(self):
        user = DATABASE.netloc.rpartition("@")[0]
        return DATABASE._replace(netloc=f"{user}@127.0.0.1:{self.listener.getsockname()[1]}").geturl()

    def accept(self):
        while True:
            client, _ = self.listener.accept()
            if self.outage:
                self.cut(client)
                continue
            server = socket.create_connection((DATABASE.hostname, DATABASE.port))
            self.working |= {client, server}
            for ends in [(client, server), (server, client)]:
                threading.Thread(target=self.forward, args=ends, daemon=True).start()

    def forward(self, source, sink):
        with contextlib.suppress(OSError):
            while (data := source.recv(65536)) and source in self.working:
                sink.sendall(data)
            if source in self.working:
                sink.shutdown(socket.SHUT_WR)

    def cut(self, end):
        if self.outage == "silent":
            self.silent.append(end)
        else:
            with contextlib.suppress(OSError):
                end.shutdown(socket.SHUT_RDWR)

    def begin(self, outage):
        self.outage, ends, self.working = outage, self.working, set()
        for end in ends:
            self.cut(end)


def health():
    began = time.monotonic()
    status, _ = call("GET", "/healthz", token=None)
    assert time.monotonic() - began < 5
    return status


relay = Relay()
with running(copies=1, DATABASE_URL=relay.url()):
    for outage in ["closed", "silent"]:
        with ThreadPoolExecutor(16) as pool:  # This leaves idle connections for the outage to spoil.
            list(pool.map(lambda _: ok("GET", "/meetings"), range(64)))
        assert health() == 200
        relay.begin(outage)
        time.sleep(5)
        assert health() == 503, outage
        relay.outage = None
        time.sleep(5)
        assert health() == 200, outage
