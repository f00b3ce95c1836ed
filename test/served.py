"""Starts the built server and calls it, for the scripts beside this file."""
import contextlib
import json
import os
import subprocess
import time
import urllib.error
import urllib.request

TOKEN = "the-admin-token-for-this-script"
PORTS = [int(os.environ["PORT"]) + copy for copy in range(2)]


def call(method, path, body=None, copy=0, token=TOKEN):
    request = urllib.request.Request(
        f"http://127.0.0.1:{PORTS[copy]}{path}",
        data=None if body is None else json.dumps(body).encode(),
        headers={"Content-Type": "application/json", **({"Authorization": f"Bearer {token}"} if token else {})},
        method=method,
    )
    try:
        with urllib.request.urlopen(request, timeout=60) as reply:
            return reply.status, reply.read()
    except urllib.error.HTTPError as refusal:
        return refusal.code, refusal.read()


def ok(method, path, **body):
    status, reply = call(method, path, body or None)
    assert status in (200, 201), (method, path, status, reply)
    return json.loads(reply)


def timed(method, path, **body):
    began = time.monotonic()
    reply = ok(method, path, **body)
    print(f"{method} {path} took {time.monotonic() - began:.2f} s")
    return reply


def add(path, **body):
    return ok("POST", path, **body)["id"]


def wait_until_up(copy, token):
    for _ in range(600):
        try:
            if call("GET", "/me", copy=copy, token=token)[0] == 200:
                return
        except OSError:
            pass
        time.sleep(0.1)
    raise SystemExit("the server didn't start")


@contextlib.contextmanager
def running(copies, admin_token=TOKEN, **settings):
    servers = []
    try:
        for port in PORTS[:copies]:
            env = {**os.environ, "PORT": str(port), "ADMIN_TOKEN": admin_token, **settings}
            with open(f"server-{port}.log", "w") as log:
                servers.append(subprocess.Popen([os.environ["PROGRAM"]], env=env, stdout=log, stderr=log))
        for copy in range(copies):
            wait_until_up(copy, admin_token)
        yield
    finally:
        for server in servers:
            server.terminate()
        for server in servers:
            server.wait()
